// Lays out the ticket, with the working beside each figure so that it can be checked by hand.
import printf
import ./grain {
  Bushels, DeductionKind, Dollars, Load, Moisture, Payment, Settlement, Deduction, Terms,
}
import ./layout { add_amount, add_bushels, add_pounds, load_count, price_shown, row_title, short }
import ./loads { Account, Row }
import ./refusal { Refusal }

pub type Ticket {
  pub readonly text: Text,
  pub readonly refusals: List<Refusal>,
  pub readonly totals: Totals,
  paid_lines: Map<List<Text>, Size>,  // the number of each paid line, by its cells
}

// Sums of the loads' printed figures. `deducted` is in the stated order.
pub type Totals {
  pub readonly loads: Int = 0,
  delivered: Int = 0,
  deducted: [Int; 3] = [0, 0, 0],
  payable: Int = 0,
  pub readonly bushels: Bushels = 0,
  pub readonly amount: Dollars = 0,
}
  claim @deducted[0] + @deducted[1] + @deducted[2] + @payable == @delivered

fn Totals.add(edit self, settlement: Settlement) {
  @loads += 1
  @delivered += settlement.delivered
  for at, deduction in settlement.deductions { @deducted[at] += deduction.pounds }
  @payable += settlement.payable
  @bushels += settlement.bushels
  if settlement.payment is some(payment) { @amount += payment.amount }
}

table label(kind: DeductionKind) -> Str {
  :dockage  => "Dockage"
  :moisture => "Moisture shrink"
  :handling => "Handling loss"
}

fn terms_section(terms: Terms, account: Account?) -> Text {
  var text = "GRAIN TICKET\n"
  if account is some(named) {
    text += printf.replace_control_chars("Farmer {named.farmer}, crop {named.crop}") + "\n"
  }

  if terms.pricing is some(pricing) {
    drying = price_shown(pricing.drying_per_point)
    text += "Price {price_shown(pricing.price)} a bushel, drying {drying} a point\n"
  }

  order = terms.order.map(kind => kind.name).join(", ")
  text += """
    Standard moisture {short(terms.standard)}%, shrink {short(terms.shrink_per_point)}% a point
    Handling loss {short(terms.handling)}%, {short(terms.pounds_per_bushel)} lb a bushel
    Order of deductions: {order}
    Rounded to the nearest pound and 0.01 bushel, with halves going up

    """
  if terms.moisture_step is some(step) {
    text += "Moisture is rounded up to a multiple of {short(step)}%\n"
  }

  text
}

fn deduction_working(deduction: Deduction, load: Load, terms: Terms) -> Text {
  share = "{short(deduction.rate)}% of {deduction.base.with_commas()}"
  if deduction.kind is not :moisture { return share }

  points = grain.points_over_standard(load, terms)
  if points == 0 { return "not above the standard" }
  "{share} ({short(points)} over x {short(terms.shrink_per_point)}%)"
}

fn payment_working(payment: Payment, bushels: Bushels, load: Load, terms: Terms) -> Text {
  product = "{bushels.text().with_commas()} x {price_shown(payment.price)}"
  points = grain.points_over_standard(load, terms)
  if points > 0 and terms.pricing is some(pricing) {
    drying = "{short(points)} over x {price_shown(pricing.drying_per_point)}"
    floor = if payment.drying_exceeds_price { ", but not below 0" } else { "" }
    return "{product} ({price_shown(pricing.price)} less {drying}{floor})"
  }

  product
}

fn settled_lines(load: Load, settlement: Settlement, terms: Terms) -> Text {
  charged = grain.charged_moisture(load.moisture, terms)
  taken_as = if charged == load.moisture { "" } else { " (taken as {short(charged)}%)" }
  var text = "  Moisture {short(load.moisture)}%{taken_as}, dockage {short(load.dockage)}%\n"
  add_pounds(edit text, "Loaded", load.loaded)
  add_pounds(edit text, "Empty", load.empty)
  add_pounds(edit text, "Delivered", settlement.delivered)
  for deduction in settlement.deductions {
    working = deduction_working(deduction, load, terms)
    add_pounds(edit text, label(deduction.kind), deduction.pounds, working)
  }

  add_pounds(edit text, "Payable weight", settlement.payable)
  division = "{settlement.payable.with_commas()} / {short(terms.pounds_per_bushel)}"
  add_bushels(edit text, settlement.bushels, division)
  if settlement.payment is some(payment) {
    add_amount(edit text, payment.amount, payment_working(payment, settlement.bushels, load, terms))
  }

  text
}

fn totals_section(totals: Totals, refused: Size, terms: Terms) -> Text {
  var text = "\nTotal of {load_count(totals.loads, refused)}\n"
  add_pounds(edit text, "Delivered", totals.delivered)
  for at, kind in terms.order { add_pounds(edit text, label(kind), totals.deducted[at]) }
  add_pounds(edit text, "Payable weight", totals.payable)
  add_bushels(edit text, totals.bushels, "the sum of the loads' bushels")
  if terms.pricing is not none {
    add_amount(edit text, totals.amount, "the sum of the loads' amounts")
  }

  text
}

// Why a row on a ticket isn't paid.
pub type Reason = impossible(Text) | too_wet(Moisture) | row_of_totals | repeats(line: Size)

pub fn Reason.wording(self) -> Text {
  match self {
    :impossible(fault) => fault
    :too_wet(moisture) => "at {short(moisture)}% moisture, shrink would be more than the load"
    :row_of_totals => "this is a row of totals, not a load"
    :repeats(line) => "this line repeats line {line}"
  }
}

pub fn is_name_for_totals(name: Str) -> Bool {
  ["total", "totals", "subtotal", "grand total"].any(word => name.equals_no_case_ascii(word))
}

// Whether a row is paid, or else repeats one that is.
pub fn is_payable(row: Row, terms: Terms) -> Bool {
  claim result == (owed(row, terms) is not none)

  :possible(load) = row.readings else return false
  _ = grain.settle(load, terms) catch grain.TooWet {} { return false }
  not is_name_for_totals(row.name)
}

fn Ticket.refuse(edit self, row: Row, reason: Reason) {
  refused = Refusal(row, reason.wording())
  @text += refused.section()
  @refusals.push(refused)
}

fn Ticket.add(edit self, row: Row, terms: Terms) {
  spec expected = reason_to_refuse(row, (old @paid_lines).get(row.cells), terms)

  claim @text.bytes == (old @text).bytes + section_of(row, expected, terms)
  claim @refusals == (old @refusals) + announcement_of(row, expected)
  claim if expected is none {
    owed(row, terms) is some(paid) and is_sum(@totals, old @totals, paid)
  } else {
    @totals == old @totals
  }

  claim every cells: List<Text> {
    @paid_lines.get(cells)
      == if expected is none and cells == row.cells {
        row.line
      } else {
        (old @paid_lines).get(cells)
      }
  }

  load = match row.readings {
    :possible(load) => load
    :impossible(reason) => return @refuse(row, :impossible(reason))
  }

  settlement = grain.settle(load, terms) catch grain.TooWet {} {
    return @refuse(row, :too_wet(grain.charged_moisture(load.moisture, terms)))
  }

  if is_name_for_totals(row.name) { return @refuse(row, :row_of_totals) }
  if @paid_lines.get(row.cells) is some(line) { return @refuse(row, :repeats(line)) }

  @paid_lines[row.cells] = row.line
  @text += "\n{row_title(row)}\n"
  @text += settled_lines(load, settlement, terms)
  @totals.add(settlement)
}

// The names are README.md's, and are written out so that they don't move with the code's.
pub spec fn is_named_as_totals(name: Str) -> Bool {
  name.equals_no_case_ascii("total")
    or name.equals_no_case_ascii("totals")
    or name.equals_no_case_ascii("subtotal")
    or name.equals_no_case_ascii("grand total")
}

// What a row has to be paid unless it's a repeat, or none if it has to be refused anyway.
spec fn owed(row: Row, terms: Terms) -> Settlement? {
  :possible(load) = row.readings else return none
  if is_named_as_totals(row.name) { return none }
  if grain.settle(load, terms) returns settlement { settlement } else { none }
}

// The number of the line in `paid` that has these cells.
spec fn line_with(cells: [Text], paid: [Row]) -> Size? {
  paid.first_where(row => row.cells == cells)?.line
}

// Why a row has to be refused, if it does. `original` is the paid line above it that has the same
// cells. A fault in its readings comes first.
spec fn reason_to_refuse(row: Row, original: Size?, terms: Terms) -> Reason? {
  match row.readings {
    :impossible(reason) => :impossible(reason)
    :possible(load) if grain.settle(load, terms) fails =>
      :too_wet(grain.charged_moisture(load.moisture, terms))
    :possible(_) if is_named_as_totals(row.name) => :row_of_totals
    :possible(_) => if original is some(line) { :repeats(line) } else { none }
  }
}

pub spec fn paid_rows(rows: [Row], terms: Terms) -> [Row] {
  last = rows.last() else return []
  above = paid_rows(rows[..rows.size - 1], terms)
  if reason_to_refuse(last, line_with(last.cells, above), terms) is none {
    above + [last]
  } else {
    above
  }
}

// The sum of one figure over the rows. A row that's owed nothing adds nothing.
spec fn sum_of(rows: [Row], terms: Terms, figure: fn(Settlement) -> Int) -> Int {
  rows.sum(row => if owed(row, terms) is some(settlement) { figure(settlement) } else { 0 })
}

// What a ticket for these rows has to come to.
pub spec fn cents_for(rows: [Row], terms: Terms) -> Int {
  sum_of(paid_rows(rows, terms), terms, paid => grain.cents_due(paid))
}

spec fn is_sum(after: Totals, before: Totals, paid: Settlement) -> Bool {
  after.loads == before.loads + 1
    and after.delivered == before.delivered + paid.delivered
    and after.deducted[0] == before.deducted[0] + paid.deductions[0].pounds
    and after.deducted[1] == before.deducted[1] + paid.deductions[1].pounds
    and after.deducted[2] == before.deducted[2] + paid.deductions[2].pounds
    and after.payable == before.payable + paid.payable
    and after.bushels.units == before.bushels.units + paid.bushels.units
    and after.amount.units == before.amount.units + grain.cents_due(paid)
}

spec fn are_totals_of(totals: Totals, rows: [Row], terms: Terms) -> Bool {
  totals.loads == rows.count(row => owed(row, terms) is not none)
    and totals.delivered == sum_of(rows, terms, paid => paid.delivered)
    and totals.deducted[0] == sum_of(rows, terms, paid => paid.deductions[0].pounds)
    and totals.deducted[1] == sum_of(rows, terms, paid => paid.deductions[1].pounds)
    and totals.deducted[2] == sum_of(rows, terms, paid => paid.deductions[2].pounds)
    and totals.payable == sum_of(rows, terms, paid => paid.payable)
    and totals.bushels.units == sum_of(rows, terms, paid => paid.bushels.units)
    and totals.amount.units == sum_of(rows, terms, paid => grain.cents_due(paid))
}

// A row's place on the ticket: its title, and then either its figures or a refusal.
spec fn section_of(row: Row, reason: Reason?, terms: Terms) -> [u8] {
  if reason is some(why) {
    Refusal(row, why.wording()).section().bytes
  } else if row.readings is :possible(load) and owed(row, terms) is some(settlement) {
    "\n{row_title(row)}\n".bytes + settled_lines(load, settlement, terms).bytes
  } else {
    []
  }
}

spec fn announcement_of(row: Row, reason: Reason?) -> [Refusal] {
  if reason is some(why) { [Refusal(row, why.wording())] } else { [] }
}

spec fn reason_below(above: [Row], row: Row, terms: Terms) -> Reason? {
  reason_to_refuse(row, line_with(row.cells, paid_rows(above, terms)), terms)
}

spec fn sections(rows: [Row], terms: Terms) -> [u8] {
  last = rows.last() else return []
  above = rows[..rows.size - 1]
  sections(above, terms) + section_of(last, reason_below(above, last, terms), terms)
}

spec fn announcements(rows: [Row], terms: Terms) -> [Refusal] {
  last = rows.last() else return []
  above = rows[..rows.size - 1]
  announcements(above, terms) + announcement_of(last, reason_below(above, last, terms))
}

spec fn weighed_in(row: Row) -> Int {
  if row.readings is :possible(load) { load.loaded - load.empty } else { 0 }
}

pub fn write(rows: [Row], terms: Terms, account: Account? = none) -> Ticket {
  claim are_totals_of(result.totals, paid_rows(rows, terms), terms)
  claim result.totals.amount.units == cents_for(rows, terms)

  // Between the terms and the totals, each row has one section, in order, and nothing else does.
  claim result.text.bytes
    == terms_section(terms, account).bytes
      + sections(rows, terms)
      + totals_section(result.totals, result.refusals.size, terms).bytes

  // Each refused row is announced once, and every other row is paid.
  claim result.refusals == announcements(rows, terms)
  claim result.totals.loads + result.refusals.size == rows.size

  // The buyer never pays for more grain than the possible loads left on the scale.
  claim 0 <= result.totals.payable <= rows.sum(row => weighed_in(row))

  var ticket = Ticket {
    text: terms_section(terms, account),
    refusals: [],
    totals: Totals {},
    paid_lines: Map(),
  }

  for at, row in rows {
    invariant are_totals_of(ticket.totals, paid_rows(rows[..at], terms), terms)
    invariant ticket.text.bytes == terms_section(terms, account).bytes + sections(rows[..at], terms)
    invariant ticket.refusals == announcements(rows[..at], terms)
    invariant ticket.totals.loads + ticket.refusals.size == at
    invariant 0 <= ticket.totals.payable <= rows[..at].sum(done => weighed_in(done))
    invariant every cells: List<Text> {
      ticket.paid_lines.get(cells) == line_with(cells, paid_rows(rows[..at], terms))
    }

    ticket.add(row, terms)
  }

  ticket.text += totals_section(ticket.totals, ticket.refusals.size, terms)
  ticket
}

// The buyer never pays for one line twice, for a row of totals, or on moisture that no grain has.
pub proof fn nothing_is_overpaid(rows: [Row], terms: Terms) {
  spec paid = paid_rows(rows, terms)

  claim every at in 0..paid.size {
    every above in 0..at { paid[above].cells != paid[at].cells }
  }

  claim every row in paid {
    not is_named_as_totals(row.name)
      and row.readings is :possible(load)
      and 1 <= load.moisture <= 60
  }

  if rows.size > 0 { nothing_is_overpaid(rows[..rows.size - 1], terms) }
}

pub proof fn only_payable_rows_are_paid(rows: [Row], terms: Terms) {
  claim every row in paid_rows(rows, terms) { rows.has(row) and is_payable(row, terms) }

  if rows.size > 0 { only_payable_rows_are_paid(rows[..rows.size - 1], terms) }
}

// The farmer loses no load to the rule on repeats: a line with its cells is always paid.
pub proof fn every_load_is_paid(rows: [Row], terms: Terms) {
  claim every row in rows {
    owed(row, terms) is none or any paid in paid_rows(rows, terms) { paid.cells == row.cells }
  }

  if rows.size > 0 { every_load_is_paid(rows[..rows.size - 1], terms) }
}

// The same rows are paid with a repeat as without it, whether or not its original was paid. It
// may spell its farmer and crop another way.
pub proof fn a_repeat_changes_nothing(
  above: [Row],
  original: Row,
  repeat: Row,
  below: [Row],
  terms: Terms,
) {
  require above.has(original),
    repeat == Row { ..original, line: repeat.line, account: repeat.account }

  claim paid_rows(above + [repeat] + below, terms) == paid_rows(above + below, terms)

  if below.size > 0 {
    a_repeat_changes_nothing(above, original, repeat, below[..below.size - 1], terms)
  } else {
    every_load_is_paid(above, terms)
  }
}
