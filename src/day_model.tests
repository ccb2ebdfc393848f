// Checks a whole printed day. Apart from its money, each ticket has to be what the five options
// print for the same file with everyone else's lines left blank, and one spelling of the farmer and
// the crop. The money is worked out by hand, with none of the program's code.
import server/scenarios
import ./main { run_day, with_tool }
import ./samples { heading }
import ./ticket_model {
  Buyer, Line, RealMoisture, Slip, Truck, in_bushels, moisture_by_hand, orders, printed_lines,
  run_ticket, shortened, written,
}

table Farmer  | text: Str     | person: Int {
  hill        | "Hill Farm"   | 1
  hill_upper  | "HILL FARM"   | 1
  ridge       | "Ridge, Inc"  | 2
  ridge_lower | "ridge, inc"  | 2
  total_ag    | "Total Ag"    | 3
  nobody      | ""            | 0
  totals      | "Grand TOTAL" | 0
}

const crop_names: List<Text> = ["Wheat", "corn"]

// `place` is in crop_names, or is -1 if the crop has no terms.
table Crop    | text: Str | place: Int {
  corn        | "corn"    | 1
  corn_upper  | "CORN"    | 1
  wheat       | "wheat"   | 0
  wheat_upper | "WHEAT"   | 0
  oats        | "Oats"    | -1
  nothing     | ""        | -1
}

type AnyPrice = Int where 0 <= it <= 1_000_000  // in ten-thousandths of a dollar
type Offer { buyer: Buyer, order: u8, price: AnyPrice, drying: AnyPrice }
type Entry { farmer: Farmer, crop: Crop, line: Line }

fn Offer.stated_order(self) -> Text { orders[Int(@order) % orders.size] }

fn Offer.five_terms(self) -> List<Text> {
  [
    written(@buyer.standard),
    written(@buyer.shrink),
    written(@buyer.handling),
    written(@buyer.per_bushel, 2),
    @stated_order(),
  ]
}

fn terms_text(offers: [Offer; 2]) -> Text {
  var text = "crop,moisture-step,price,drying,standard,shrink,handling,pounds-per-bushel,order\n"
  for at, offer in offers {
    terms = offer.five_terms().map(term => "\"{term}\"").join(",")
    step = offer.buyer.step.map(points => written(points.units)) else ""
    text += "{crop_names[at]},{step},{written(offer.price)},{written(offer.drying)},{terms}\n"
  }

  text
}

fn day_text(entries: [Entry]) -> Text {
  var text = "farmer,crop,{heading}"
  for entry in entries {
    if entry.line is not :blank(_) {
      text += "\"{entry.farmer.text}\",{entry.crop.text},{entry.line.text()}"
    }

    text += "\n"
  }

  text
}

// The same line, with its farmer and crop in another case if they have one.
fn Entry.respelled(self) -> Entry {
  farmer = Farmer.all.first_where(other => other != @farmer and other.person == @farmer.person)
  crop = Crop.all.first_where(other => other != @crop and other.place == @crop.place)
  Entry { farmer: farmer else @farmer, crop: crop else @crop, line: @line }
}

fn Entry.why_no_ticket(self) -> Text? {
  match @line {
    :spoiled(_, _, :unclosed_quote) => "a quote isn't closed"
    :spoiled(_, _, :two_loads_joined_by_cr) => "a CR isn't followed by an LF"
    :spoiled(_, _, :missing_cell) => "the line has 6 cells, and the heading has 7"
    :spoiled(_, _, :extra_cell) => "the line has 8 cells, and the heading has 7"
    _ if @farmer is :nobody => "the load has no farmer"
    _ if @farmer is :totals => "this is a row of totals, not a load"
    _ if @crop.place < 0 => "there are no terms for crop \"{@crop.text}\""
    else => none
  }
}

fn Entry.has_ticket(self) -> Bool { @line is not :blank(_) and @why_no_ticket() is none }

fn Entry.is_on(self, farmer: Farmer, crop: Int) -> Bool {
  @has_ticket() and @farmer.person == farmer.person and @crop.place == crop
}

fn in_dollars(cents: Int) -> Text { "${(cents / 100).with_commas()}.{(cents % 100).zero_pad(2)}" }

fn as_price(units: Int, places: Int = 4) -> Text {
  if places > 2 and units % 10 == 0 { return as_price(units / 10, places - 1) }
  "${written(units, places)}"
}

// The bushels on a section's last line, in hundredths.
fn printed_bushels(section: Str) -> Int? {
  figure = try (try section.lines().last()).strip_prefix("  Payable bushels")
  (try figure.words().first()).replace(",", "").replace(".", "").to_int()
}

// Returns a load's cents, and the line that shows them.
fn amount_by_hand(bushels: Int, reading: Int, offer: Offer) -> (Int, Text) {
  points = max(moisture_by_hand(reading, offer.buyer) - offer.buyer.standard, 0)
  is_all_taken = points * offer.drying > offer.price * 10_000
  price = if is_all_taken { 0 } else { offer.price * 10_000 - points * offer.drying }
  cents = Int((i128(bushels) * price + 50_000_000) / 100_000_000)

  var working = "{in_bushels(bushels).trim_suffix(" bu")} x {as_price(price, 8)}"
  if points > 0 {
    working += " ({as_price(offer.price)} less {shortened(points)} over x {as_price(offer.drying)}"
    working += if is_all_taken { ", but not below 0)" } else { ")" }
  }

  (cents, "Amount due {in_dollars(cents)} {working}")
}

// What became of one line. A refused one has no bushels or cents.
type Outcome { entry: Entry, is_paid: Bool = false, bushels: Int = 0, cents: Int = 0 }
type WorkedDay { pages: List<Text> = [], stderr: Text = "", outcomes: List<Outcome> = [] }

fn WorkedDay.add_ticket(edit self, entries: [Entry], farmer: Farmer, crop: Int, offer: Offer) {
  own = entries.filter(entry => entry.is_on(farmer, crop))
  if own.is_empty() { return }

  spelled_alike = entries.map(entry => if entry.is_on(farmer, crop) {
    Entry { ..own[0], line: entry.line }
  } else {
    Entry { ..entry, line: :blank(:nothing) }
  })

  plain = run_ticket(day_text(spelled_alike), offer.buyer, offer.stated_order())
  var sections = plain.stdout.trim_end().split_text("\n\n").map(section => Text(section))
  sections[0] = "GRAIN TICKET\nFarmer {farmer.text}, crop {crop_names[crop]}\n"
    + "Price {as_price(offer.price)} a bushel, drying {as_price(offer.drying)} a point"
    + sections[0].trim_prefix("GRAIN TICKET")

  var total = 0
  for at, entry in own {
    if entry.line is :load(_, truck) and printed_bushels(sections[at + 1]) is some(bushels) {
      (cents, line) = amount_by_hand(bushels, truck.moisture, offer)
      sections[at + 1] += "\n{line}"
      total += cents
      @outcomes.push(Outcome { entry, is_paid: true, bushels, cents })
    } else {
      @outcomes.push(Outcome { entry })
    }
  }

  sections[own.size + 1] += "\nAmount due {in_dollars(total)} the sum of the loads' amounts\n"
  @pages.push(sections.join("\n\n"))
  @stderr += plain.stderr
}

fn WorkedDay.add_lines_with_no_ticket(edit self, entries: [Entry]) {
  var sections = ""
  for at, entry in entries {
    title = entry.line.title(at + 2) else continue
    reason = entry.why_no_ticket() else continue
    sections += "\n{title}\nREFUSED: {reason}\n"
    @stderr += "grain-ticket: {title}: {reason}\n"
    @outcomes.push(Outcome { entry })
  }

  if not sections.is_empty() { @pages.push("NOT ON ANY TICKET\n{sections}") }
}

fn sums_by_hand(title: Str, outcomes: [Outcome], has_bushels: Bool = false) -> Text {
  paid = outcomes.count(outcome => outcome.is_paid)
  var text = "\n{title} {paid.with_noun("load")}"
  if paid < outcomes.size {
    text += ", leaving out {(outcomes.size - paid).with_commas()} REFUSED"
  }

  if has_bushels {
    text += "\nPayable bushels {in_bushels(outcomes.sum(outcome => outcome.bushels))}"
  }

  text + "\nAmount due {in_dollars(outcomes.sum(outcome => outcome.cents))}\n"
}

fn WorkedDay.add_summary(edit self, farmers: [Farmer]) {
  on_tickets = @outcomes.filter(outcome => outcome.entry.has_ticket())
  var page = "DAY SUMMARY\n"
  for place, name in crop_names {
    own = on_tickets.filter(outcome => outcome.entry.crop.place == place)
    if not own.is_empty() { page += sums_by_hand("Crop {name},", own, has_bushels: true) }
  }

  for farmer in farmers {
    own = on_tickets.filter(outcome => outcome.entry.farmer.person == farmer.person)
    page += sums_by_hand("Farmer {farmer.text},", own)
  }

  @pages.push(page + sums_by_hand("Total of", @outcomes))
}

fn expect_day_to_check_out(entries: [Entry], offers: [Offer; 2]) {
  var farmers = List<Farmer>(), worked = WorkedDay {}
  for entry in entries {
    if entry.has_ticket() and farmers.all(farmer => farmer.person != entry.farmer.person) {
      farmers.push(entry.farmer)
      for crop, offer in offers { worked.add_ticket(entries, entry.farmer, crop, offer) }
    }
  }

  worked.add_lines_with_no_ticket(entries)
  worked.add_summary(farmers)

  result = run_day(day_text(entries), terms_text(offers))
  expect result.stdout.split_text("\u{c}\n").map(page => printed_lines(page))
    == worked.pages.map(page => printed_lines(page))
  expect result.stderr == worked.stderr
  expect result.exit_code == if worked.stderr.is_empty() { 0 } else { 1 }
}

test "a printed day checks out by hand" (entries: List<Entry>, offers: [Offer; 2]) with scenarios {
  repeats = entries.first_items(2) + entries.last_items(2).map(entry => entry.respelled())
  with_tool(() => expect_day_to_check_out(entries + repeats, offers))
}

// Generated days may miss a combination, so this one has them all, twice.
test "each kind of line is placed for each farmer and crop" with scenarios {
  buyer = Buyer { standard: 150_001, shrink: 24_003, handling: 5007, per_bushel: 5601 }
  offers = [
    Offer { buyer, order: 0, price: 42_501, drying: 403 },
    Offer {
      buyer: Buyer { ..buyer, shrink: 10_000, step: :half },
      order: 5,
      price: 101_000,
      drying: 5500,
    },
  ]

  truck = Truck { empty: 26_000, grain: 64_000, moisture: 185_432, dockage: 21_234 }
  var lines: List<Line> = [:totals(:total, 1, truck), :blank(:commas)]
  for moisture in [RealMoisture(120_000), 185_432, 600_000] {
    lines.push(:load(:ann, Truck { ..truck, moisture }))
  }

  for slip in Slip.all { lines.push(:spoiled(:ann, truck, slip)) }

  var entries = List<Entry>()
  for line in lines {
    for crop in Crop.all {
      for farmer in reverse Farmer.all { entries.push(Entry { farmer, crop, line }) }
    }
  }

  with_tool(() => expect_day_to_check_out(entries + entries, offers))
}
