// Lays out the ticket, with the working beside each figure so that it can be checked by hand.
import printf
import ./grain { Bushels, DeductionKind, Dollars, Load, Payment, Settlement, Deduction, Terms }
import ./layout { add_amount, add_bushels, add_pounds, load_count, price_shown, row_title, short }
import ./load_row { RepeatKey, Row }
import ./payable {
  PaidLines, Verdict, cents_for, line_with, owed, paid_rows, sum_of, verdict_below,
}
import ./refusal { Refusal }

// Whose grain one of a day's tickets is for, and of what crop.
pub data Account { farmer: Text, crop: Text }

pub type Ticket {
  pub readonly text: Text,
  pub readonly refusals: List<Refusal>,
  pub readonly totals: Totals,
}

// Sums of the loads' printed figures. `deducted` is in the stated order.
pub type Totals {
  pub readonly loads: Int = 0,
  delivered: Int = 0,
  deducted: [Int; 3] = [0, 0, 0],
  payable: Int = 0,
  pub readonly bushels: Bushels = 0,
  pub readonly amount: Dollars = 0,
}
  claim @deducted[0] + @deducted[1] + @deducted[2] + @payable == @delivered

fn Totals.add(edit self, settlement: Settlement) {
  @loads += 1
  @delivered += settlement.delivered
  for at, deduction in settlement.deductions { @deducted[at] += deduction.pounds }
  @payable += settlement.payable
  @bushels += settlement.bushels
  if settlement.payment is some(payment) { @amount += payment.amount }
}

table label(kind: DeductionKind) -> Str {
  :dockage  => "Dockage"
  :moisture => "Moisture shrink"
  :handling => "Handling loss"
}

fn terms_section(terms: Terms, account: Account?) -> Text {
  var text = "GRAIN TICKET\n"
  if account is some(named) {
    text += printf.replace_control_chars("Farmer {named.farmer}, crop {named.crop}") + "\n"
  }

  if terms.pricing is some(pricing) {
    drying = price_shown(pricing.drying_per_point)
    text += "Price {price_shown(pricing.price)} a bushel, drying {drying} a point\n"
  }

  order = terms.order.map(kind => kind.name).join(", ")
  text += """
    Standard moisture {short(terms.standard)}%, shrink {short(terms.shrink_per_point)}% a point
    Handling loss {short(terms.handling)}%, {short(terms.pounds_per_bushel)} lb a bushel
    Order of deductions: {order}
    Rounded to the nearest pound and 0.01 bushel, with halves going up

    """
  if terms.moisture_step is some(step) {
    text += "Moisture is rounded up to a multiple of {short(step)}%\n"
  }

  text
}

fn deduction_working(deduction: Deduction, load: Load, terms: Terms) -> Text {
  share = "{short(deduction.rate)}% of {deduction.base.with_commas()}"
  if deduction.kind is not :moisture { return share }

  points = grain.points_over_standard(load, terms)
  if points == 0 { return "not above the standard" }
  "{share} ({short(points)} over x {short(terms.shrink_per_point)}%)"
}

fn payment_working(payment: Payment, bushels: Bushels, load: Load, terms: Terms) -> Text {
  product = "{bushels.text().with_commas()} x {price_shown(payment.price)}"
  points = grain.points_over_standard(load, terms)
  if points > 0 and terms.pricing is some(pricing) {
    drying = "{short(points)} over x {price_shown(pricing.drying_per_point)}"
    floor = if payment.drying_exceeds_price { ", but not below 0" } else { "" }
    return "{product} ({price_shown(pricing.price)} less {drying}{floor})"
  }

  product
}

fn settled_lines(load: Load, settlement: Settlement, terms: Terms) -> Text {
  charged = grain.charged_moisture(load.moisture, terms)
  taken_as = if charged == load.moisture { "" } else { " (taken as {short(charged)}%)" }
  var text = "  Moisture {short(load.moisture)}%{taken_as}, dockage {short(load.dockage)}%\n"
  add_pounds(edit text, "Loaded", load.loaded)
  add_pounds(edit text, "Empty", load.empty)
  add_pounds(edit text, "Delivered", settlement.delivered)
  for deduction in settlement.deductions {
    working = deduction_working(deduction, load, terms)
    add_pounds(edit text, label(deduction.kind), deduction.pounds, working)
  }

  add_pounds(edit text, "Payable weight", settlement.payable)
  division = "{settlement.payable.with_commas()} / {short(terms.pounds_per_bushel)}"
  add_bushels(edit text, settlement.bushels, division)
  if settlement.payment is some(payment) {
    add_amount(edit text, payment.amount, payment_working(payment, settlement.bushels, load, terms))
  }

  text
}

fn totals_section(totals: Totals, refused: Size, terms: Terms) -> Text {
  var text = "\nTotal of {load_count(totals.loads, refused)}\n"
  add_pounds(edit text, "Delivered", totals.delivered)
  for at, kind in terms.order { add_pounds(edit text, label(kind), totals.deducted[at]) }
  add_pounds(edit text, "Payable weight", totals.payable)
  add_bushels(edit text, totals.bushels, "the sum of the loads' bushels")
  if terms.pricing is not none {
    add_amount(edit text, totals.amount, "the sum of the loads' amounts")
  }

  text
}

fn Ticket.add(edit self, row: Row, verdict: Verdict, terms: Terms) {
  claim @text.bytes == (old @text).bytes + section_of(row, verdict, terms)
  claim @refusals == old @refusals + announcement_of(row, verdict)
  claim if verdict is :paid(_, paid) {
    is_sum(@totals, old @totals, paid)
  } else {
    @totals == old @totals
  }

  match verdict {
    :paid(load, settlement) => {
      @text += "\n{row_title(row)}\n"
      @text += settled_lines(load, settlement, terms)
      @totals.add(settlement)
    }
    :refused(reason) => {
      refused = Refusal(row, reason.wording())
      @text += refused.section()
      @refusals.push(refused)
    }
  }
}

spec fn is_sum(after: Totals, before: Totals, paid: Settlement) -> Bool {
  after.loads == before.loads + 1
    and after.delivered == before.delivered + paid.delivered
    and after.deducted[0] == before.deducted[0] + paid.deductions[0].pounds
    and after.deducted[1] == before.deducted[1] + paid.deductions[1].pounds
    and after.deducted[2] == before.deducted[2] + paid.deductions[2].pounds
    and after.payable == before.payable + paid.payable
    and after.bushels.units == before.bushels.units + paid.bushels.units
    and after.amount.units == before.amount.units + grain.cents_due(paid)
}

spec fn are_totals_of(totals: Totals, rows: [Row], terms: Terms) -> Bool {
  totals.loads == rows.count(row => owed(row, terms) is not none)
    and totals.delivered == sum_of(rows, terms, paid => paid.delivered)
    and totals.deducted[0] == sum_of(rows, terms, paid => paid.deductions[0].pounds)
    and totals.deducted[1] == sum_of(rows, terms, paid => paid.deductions[1].pounds)
    and totals.deducted[2] == sum_of(rows, terms, paid => paid.deductions[2].pounds)
    and totals.payable == sum_of(rows, terms, paid => paid.payable)
    and totals.bushels.units == sum_of(rows, terms, paid => paid.bushels.units)
    and totals.amount.units == sum_of(rows, terms, paid => grain.cents_due(paid))
}

// A row's place on the ticket: its title, and then either its figures or a refusal.
spec fn section_of(row: Row, verdict: Verdict, terms: Terms) -> [u8] {
  match verdict {
    :paid(load, settlement) =>
      "\n{row_title(row)}\n".bytes + settled_lines(load, settlement, terms).bytes
    :refused(reason) => Refusal(row, reason.wording()).section().bytes
  }
}

spec fn announcement_of(row: Row, verdict: Verdict) -> [Refusal] {
  if verdict is :refused(reason) { [Refusal(row, reason.wording())] } else { [] }
}

spec fn sections(rows: [Row], terms: Terms) -> [u8] {
  last = rows.last() else return []
  above = rows[..rows.size - 1]
  sections(above, terms) + section_of(last, verdict_below(above, last, terms), terms)
}

spec fn announcements(rows: [Row], terms: Terms) -> [Refusal] {
  last = rows.last() else return []
  above = rows[..rows.size - 1]
  announcements(above, terms) + announcement_of(last, verdict_below(above, last, terms))
}

spec fn weighed_in(row: Row) -> Int {
  if row.readings is :possible(load, _) { load.loaded - load.empty } else { 0 }
}

pub fn write(rows: [Row], terms: Terms, account: Account? = none) -> Ticket {
  claim are_totals_of(result.totals, paid_rows(rows, terms), terms)
  claim result.totals.amount.units == cents_for(rows, terms)

  // Between the terms and the totals, each row has one section, in order, and nothing else does.
  claim result.text.bytes
    == terms_section(terms, account).bytes
      + sections(rows, terms)
      + totals_section(result.totals, result.refusals.size, terms).bytes

  // Each refused row is announced once, and every other row is paid.
  claim result.refusals == announcements(rows, terms)
  claim result.totals.loads + result.refusals.size == rows.size

  // The buyer never pays for more grain than the possible loads left on the scale.
  claim 0 <= result.totals.payable <= rows.sum(row => weighed_in(row))

  var ticket = Ticket { text: terms_section(terms, account), refusals: [], totals: Totals {} }

  var paid_lines = PaidLines()
  for at, row in rows {
    invariant are_totals_of(ticket.totals, paid_rows(rows[..at], terms), terms)
    invariant ticket.text.bytes == terms_section(terms, account).bytes + sections(rows[..at], terms)
    invariant ticket.refusals == announcements(rows[..at], terms)
    invariant ticket.totals.loads + ticket.refusals.size == at
    invariant 0 <= ticket.totals.payable <= rows[..at].sum(done => weighed_in(done))
    invariant every key: RepeatKey {
      paid_lines.line_of(key) == line_with(key, paid_rows(rows[..at], terms))
    }

    ticket.add(row, paid_lines.judge(row, terms), terms)
  }

  ticket.text += totals_section(ticket.totals, ticket.refusals.size, terms)
  ticket
}
