// Checks printed tickets as a farmer would, from SPEC.md's words and with none of the program's
// code. Keep it that way, or one slip could change both.
import server/scenarios { CommandResult, run_command }
import ./main { with_tool }
import ./samples { heading }

// A percentage is a count of ten-thousandths here, and a rate is a count of hundred-millionths, so
// that it can hold one percentage times another.
type AnyPercent = Int where 0 <= it <= 1_000_000
pub type RealMoisture = Int where 10_000 <= it <= 600_000     // Slips give the other readings.
type RealStandard = AnyPercent where it == 0 or it >= 10_000  // Any other gives no ticket.
type Weight = Int where 1 <= it <= 500_000
type BushelWeight = Int where 1 <= it <= 10_000
type ShrinkRate = Int where 0 <= it <= 30_000  // Higher rates would only refuse more of the loads.
pub data Truck { empty: Weight, grain: Weight, moisture: RealMoisture, dockage: AnyPercent }

pub data Buyer {
  standard: RealStandard,
  shrink: ShrinkRate,
  handling: AnyPercent,
  per_bushel: BushelWeight,
  step: StepSize? = none,
}

pub table StepSize | units: Int {
  tenth            | 1000
  quarter          | 2500
  half             | 5000
  point            | 10_000
}

// What can go wrong with a truck's line.
pub type Slip =
  | weights_swapped
  | no_grain
  | too_heavy
  | no_empty_weight
  | part_of_a_pound
  | moisture_under_1
  | moisture_over_60
  | moisture_over_100
  | five_decimals
  | negative_dockage
  | no_dockage
  | no_name
  | missing_cell
  | extra_cell
  | unclosed_quote
  | two_loads_joined_by_cr

pub table Blank | text: Str {
  nothing       | ""
  spaces        | " \t "
  commas        | ",,,,"
  both          | " , ,"
}

// With so few, loads often share a name.
pub table Name | text: Str {
  ann          | "ann"
  total_ag     | "Total Ag 7"
  ag_total     | "Ag total"
  subtotals    | "subtotals"
}

pub table TotalsName | text: Str {
  total              | "total"
  totals             | "totals"
  subtotal           | "subtotal"
  grand_total        | "grand total"
}

pub type Line =
  | load(Name, Truck)
  | spoiled(Name, Truck, Slip)
  | totals(TotalsName, capitals: u16, Truck)
  | blank(Blank)

type LoadFile { above_heading: List<Blank>, lines: List<Line>, has_crlf: Bool, ends_line: Bool }

const whole_load = 10_000_000_000  // 100%, as a rate

pub const orders: List<Text> = [
  "dockage,moisture,handling",
  "dockage,handling,moisture",
  "moisture,dockage,handling",
  "moisture,handling,dockage",
  "handling,dockage,moisture",
  "handling,moisture,dockage",
]

pub fn written(units: Int, places: Int = 4) -> Text {
  digits = units.zero_pad(places + 1)
  "{digits[..digits.size - places]}.{digits[digits.size - places..]}"
}

pub fn shortened(units: Int, places: Int = 4) -> Text {
  if places == 0 { return "{units}" }
  if units % 10 == 0 { shortened(units / 10, places - 1) } else { written(units, places) }
}

pub fn in_bushels(hundredths: Int) -> Text {
  "{(hundredths / 100).with_commas()}.{(hundredths % 100).zero_pad(2)} bu"
}

fn divide_to_nearest(numerator: Int, denominator: Int) -> Int {
  numerator / denominator + if 2 * (numerator % denominator) >= denominator { 1 } else { 0 }
}

table title_of(word: Str) -> Str {
  "dockage"  => "Dockage"
  "moisture" => "Moisture shrink"
  else       => "Handling loss"
}

// Each bit of `capitals` gives the case of one letter.
fn TotalsName.spelled(self, capitals: u16) -> Text {
  List
    .filled_by(@text.size, at => {
      letter = @text[at..at + 1]
      if ((capitals >> at) & 1) == 1 { letter.upper_ascii() } else { Text(letter) }
    })
    .join("")
}

fn cells_of(name: Str, truck: Truck) -> List<Text> {
  loaded = truck.empty + truck.grain
  [name, "{loaded}", "{truck.empty}", written(truck.moisture), written(truck.dockage)]
}

// Returns a truck's line with a slip in it, and the reason that it has to be refused for.
fn spoil(name: Name, truck: Truck, slip: Slip) -> (Text, Text) {
  not_pounds = "isn't whole pounds from 1 to 1,000,000"
  not_percent = "isn't a percentage from 0 to 100, with up to 4 decimals"
  not_moisture = "isn't a percentage from 1 to 60, with up to 4 decimals"
  loaded = (truck.empty + truck.grain).with_commas()
  empty = truck.empty.with_commas()

  var cells = cells_of(name.text, truck)
  match slip {
    :weights_swapped => cells.swap(1, 2)
    :no_grain => cells[1] = cells[2]
    :too_heavy => cells[1] = "{1_000_000 + truck.grain}"
    :no_empty_weight => cells[2] = "0"
    :part_of_a_pound => cells[2] += ".5"
    :moisture_under_1 => cells[3] = written(truck.moisture % 10_000)
    :moisture_over_60 => cells[3] = written(600_001 + truck.dockage % 400_000)
    :moisture_over_100 => cells[3] = written(1_000_001 + truck.moisture)
    :five_decimals => cells[3] += "1"
    :negative_dockage => cells[4] = "-{written(truck.dockage + 1)}"
    :no_dockage => cells[4] = ""
    :no_name => cells[0] = " "
    :missing_cell => cells.truncate(4)
    :extra_cell => cells.push("")
    :unclosed_quote => cells[0] = "\"{cells[0]}"
    :two_loads_joined_by_cr => cells[4] += "\r{cells_of(name.text, truck).join(",")}"
  }

  reason: Text = match slip {
    :weights_swapped => "loaded weight {empty} isn't above empty weight {loaded}"
    :no_grain => "loaded weight {empty} isn't above empty weight {empty}"
    :too_heavy => "loaded weight \"{cells[1]}\" {not_pounds}"
    :no_empty_weight | :part_of_a_pound => "empty weight \"{cells[2]}\" {not_pounds}"
    :moisture_under_1 | :moisture_over_60 | :moisture_over_100 | :five_decimals =>
      "moisture \"{cells[3]}\" {not_moisture}"
    :negative_dockage | :no_dockage => "dockage \"{cells[4]}\" {not_percent}"
    :no_name => "the load has no name"
    :missing_cell | :extra_cell => "the line has {cells.size} cells, and the heading has 5"
    :unclosed_quote => "a quote isn't closed"
    :two_loads_joined_by_cr => "a CR isn't followed by an LF"
  }

  (cells.join(","), reason)
}

pub fn Line.text(self) -> Text {
  match self {
    :load(name, truck) => cells_of(name.text, truck).join(",")
    :spoiled(name, truck, slip) => spoil(name, truck, slip).0
    :totals(name, capitals, truck) => cells_of(name.spelled(capitals), truck).join(",")
    :blank(blank) => blank.text
  }
}

// Returns none for a line that isn't printed.
pub fn Line.title(self, number: Int) -> Text? {
  match self {
    :blank(_) => none
    :spoiled(_, _, :no_name | :unclosed_quote | :two_loads_joined_by_cr) => "Line {number}"
    :load(name, _) | :spoiled(name, _, _) => "Load {name.text} (line {number})"
    :totals(name, capitals, _) => "Load {name.spelled(capitals)} (line {number})"
  }
}

fn LoadFile.text(self) -> Text {
  var lines = @above_heading.map(blank => Text(blank.text))
  lines.push(heading.trim())
  for line in @lines { lines.push(line.text()) }
  if @ends_line { lines.push("") }
  lines.join(if @has_crlf { "\r\n" } else { "\n" })
}

fn LoadFile.number_of(self, at: Int) -> Int { @above_heading.size + 2 + at }

// Enters a line again, above or below itself. Both numbers wrap around the file.
type Repeat { line: u8, place: u8 }

fn LoadFile.with_repeats(self, repeats: [Repeat]) -> LoadFile {
  if @lines.is_empty() { return self }
  var lines = copy @lines
  for repeat in repeats {
    lines.insert(Int(repeat.place) % (lines.size + 1), @lines[Int(repeat.line) % @lines.size])
  }

  LoadFile { ..self, lines }
}

// Runs the command on a file, with the buyer's terms as its options.
pub fn run_ticket(file: Str, buyer: Buyer, order: Str) -> CommandResult {
  var arguments = "- --standard {written(buyer.standard)} --shrink {written(buyer.shrink)} "
    + "--handling {written(buyer.handling)} --pounds-per-bushel {written(buyer.per_bushel, 2)} "
    + "--order {order}"
  if buyer.step is some(step) { arguments += " --moisture-step {written(step.units)}" }
  run_command(arguments, input: file)
}

// Counts up in steps until it reaches the reading. Dry grain stays dry.
pub fn moisture_by_hand(reading: Int, buyer: Buyer) -> Int {
  step = buyer.step else return reading
  var taken = 0
  while taken < reading { taken += step.units }
  if taken > buyer.standard and reading <= buyer.standard { reading } else { taken }
}

fn terms_by_hand(buyer: Buyer, order: Str) -> List<Text> {
  var lines: List<Text> = [
    "GRAIN TICKET",
    "Standard moisture {shortened(buyer.standard)}%, shrink {shortened(buyer.shrink)}% a point",
    "Handling loss {shortened(buyer.handling)}%, {shortened(buyer.per_bushel, 2)} lb a bushel",
    "Order of deductions: {order.replace(",", ", ")}",
    "Rounded to the nearest pound and 0.01 bushel, with halves going up",
  ]

  if buyer.step is some(step) {
    lines.push("Moisture is rounded up to a multiple of {shortened(step.units)}%")
  }

  lines
}

// `figures` are the ones from Delivered on, with the bushels in hundredths.
type WorkedLoad { lines: List<Text>, figures: List<Int> }

// Returns none for a load that has to be refused.
fn load_by_hand(truck: Truck, buyer: Buyer, order: Str) -> WorkedLoad? {
  moisture = moisture_by_hand(truck.moisture, buyer)
  change = if moisture > truck.moisture { " (taken as {shortened(moisture)}%)" } else { "" }
  var lines: List<Text> = [
    "Moisture {shortened(truck.moisture)}%{change}, dockage {shortened(truck.dockage)}%",
    "Loaded {(truck.empty + truck.grain).with_commas()} lb",
    "Empty {truck.empty.with_commas()} lb",
    "Delivered {truck.grain.with_commas()} lb",
  ]

  var figures: List<Int> = [truck.grain], left: Int = truck.grain
  points = max(moisture - buyer.standard, 0)
  for word in order.split(',') {
    rate = match word {
      "dockage" => truck.dockage * 10_000
      "moisture" => points * buyer.shrink
      else => buyer.handling * 10_000
    }

    if rate > whole_load { return none }
    share = "{shortened(rate, 8)}% of {left.with_commas()}"
    working = match word {
      "moisture" if points == 0 => "not above the standard"
      "moisture" => "{share} ({shortened(points)} over x {shortened(buyer.shrink)}%)"
      else => share
    }

    pounds = divide_to_nearest(left * rate, whole_load)
    lines.push("{title_of(word)} {pounds.with_commas()} lb {working}")
    figures.push(pounds)
    left -= pounds
  }

  bushels = divide_to_nearest(left * 10_000, buyer.per_bushel)
  division = "{left.with_commas()} / {shortened(buyer.per_bushel, 2)}"
  lines.push("Payable weight {left.with_commas()} lb")
  lines.push("Payable bushels {in_bushels(bushels)} {division}")
  WorkedLoad { lines, figures: figures + [left, bushels] }
}

fn totals_by_hand(paid: [WorkedLoad], refused: Int, order: Str) -> List<Text> {
  sums = List.filled_by(6, row => paid.sum(load => load.figures[row]))
  left_out = if refused > 0 { ", leaving out {refused} REFUSED" } else { "" }
  var lines: List<Text> = [
    "Total of {paid.size.with_noun("load")}{left_out}",
    "Delivered {sums[0].with_commas()} lb",
  ]

  for at, word in order.split(',').list() {
    lines.push("{title_of(word)} {sums[at + 1].with_commas()} lb")
  }

  lines.push("Payable weight {sums[4].with_commas()} lb")
  lines.push("Payable bushels {in_bushels(sums[5])} the sum of the loads' bushels")
  lines
}

// A section's lines, with one space between words. ticket.tests checks the columns.
pub fn printed_lines(section: Str) -> List<Text> {
  section.lines().map(line => line.words().list().join(" "))
}

// This reads only the print, so that it holds even if the arithmetic above is wrong.
fn expect_to_add_back(section: Str) {
  weights = section.lines().filter_map(line => {
    words = line.words().list()
    unit_at = try words.find("lb")
    words[unit_at - 1].replace(",", "").to_int()
  })

  from_delivered = weights.last_items(5)
  expect from_delivered[1..].sum() == from_delivered[0]
}

type Verdict = paid(WorkedLoad) | refused(reason: Text)

fn verdict_by_hand(truck: Truck, buyer: Buyer, order: Str) -> Verdict {
  if load_by_hand(truck, buyer, order) is some(worked) { return :paid(worked) }
  moisture = moisture_by_hand(truck.moisture, buyer)
  :refused("at {shortened(moisture)}% moisture, shrink would be more than the load")
}

// Returns a line's title and what becomes of it, or none if it gets no place on the ticket.
fn line_by_hand(line: Line, number: Int, buyer: Buyer, order: Str) -> (Text, Verdict)? {
  title = try line.title(number)
  match line {
    :blank(_) => none
    :spoiled(name, truck, slip) => (title, :refused(spoil(name, truck, slip).1))
    :load(_, truck) => (title, verdict_by_hand(truck, buyer, order))
    :totals(_, _, truck) => {
      verdict = verdict_by_hand(truck, buyer, order)
      if verdict is :refused(_) { return (title, verdict) }
      (title, :refused("this is a row of totals, not a load"))
    }
  }
}

// Of identical lines that could be paid, only the first is.
fn unless_repeated(verdict: Verdict, file: LoadFile, at: Int) -> Verdict {
  if verdict is :paid(_) and file.lines[..at].find(file.lines[at]) is some(first) {
    return :refused("this line repeats line {file.number_of(first)}")
  }

  verdict
}

fn expect_ticket_to_check_out(file: LoadFile, buyer: Buyer, order: Str) {
  result = run_ticket(file.text(), buyer, order)
  sections = result.stdout.split_text("\n\n").list()
  expect sections.size == file.lines.count(line => line is not :blank(_)) + 2
  expect printed_lines(sections[0]) == terms_by_hand(buyer, order)

  var paid = List<WorkedLoad>(), refusals = List<Text>()
  for at, line in file.lines {
    (title, verdict) = line_by_hand(line, file.number_of(at), buyer, order) else continue
    section = sections[1 + paid.size + refusals.size]
    printed = printed_lines(section)
    expect printed[0] == title
    match unless_repeated(verdict, file, at) {
      :paid(worked) => {
        expect printed[1..] == worked.lines
        expect_to_add_back(section)
        paid.push(worked)
      }
      :refused(reason) => {
        expect printed[1..] == ["REFUSED: {reason}"]
        refusals.push("grain-ticket: {title}: {reason}\n")
      }
    }
  }

  totals = sections[sections.size - 1]
  expect printed_lines(totals) == totals_by_hand(paid, refusals.size, order)
  expect_to_add_back(totals)
  expect result.stderr == refusals.join("")
  expect result.exit_code == if refusals.is_empty() { 0 } else { 1 }
}

test "a printed ticket checks out by hand" (file: LoadFile, repeats: List<Repeat>, buyer: Buyer)
    with scenarios {
  entered = file.with_repeats(repeats)
  with_tool(() => for order in orders { expect_ticket_to_check_out(entered, buyer, order) })
}

// Generated files may miss a kind of line, so this one has them all, twice.
test "each kind of slip is refused, and the loads around it are paid" with scenarios {
  buyer = Buyer { standard: 150_001, shrink: 24_003, handling: 5007, per_bushel: 5601 }
  truck = Truck { empty: 26_000, grain: 54_000, moisture: 185_432, dockage: 21_234 }
  too_wet = Truck { ..truck, moisture: 600_000 }
  var lines: List<Line> = [:load(:ann, too_wet), :totals(:total, 0, too_wet)]
  for name in TotalsName.all { lines.push(:totals(name, 0b101, truck)) }
  for name in Name.all { lines.push(:load(name, truck)) }
  for at, slip in Slip.all {
    lines += [:spoiled(:ann, truck, slip), :load(:ann, Truck { ..truck, grain: 50_000 + at })]
  }

  for at, blank in Blank.all {
    lines += [:blank(blank), :load(:ann, Truck { ..truck, moisture: 10_000 + at })]
  }

  file = LoadFile {
    above_heading: Blank.all,
    lines: lines + lines,
    has_crlf: each(false, true),
    ends_line: each(false, true),
  }

  with_tool(() => for order in orders { expect_ticket_to_check_out(file, buyer, order) })
}

// Generated readings seldom fall beside a multiple, the standard, or the most shrink there can be.
test "each step is right at its edges" with scenarios {
  buyer = Buyer {
    standard: each(RealStandard(0), 10_000, 150_000, 155_000, 155_500),
    shrink: 23_000,
    handling: 5007,
    per_bushel: 5601,
    step: each(StepSize.all),
  }

  var lines = List<Line>()
  for edge in [10_001, 150_000, 155_000, 155_500, 160_000, 580_000, 585_000, 590_000, 599_999] {
    for moisture in edge - 1..=edge + 1 {
      lines.push(:load(:ann, Truck { empty: 26_000, grain: 54_000, moisture, dockage: 21_234 }))
    }
  }

  file = LoadFile { above_heading: [], lines, has_crlf: false, ends_line: true }
  with_tool(() => expect_ticket_to_check_out(file, buyer, orders[0]))
}
