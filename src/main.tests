// These tests run the real main on a simulated machine.
import server/scenarios { CommandResult, run_command, start_command, write_file }
import ./samples { day_heading, heading, three_crops }

const wet_line = "101,80000,26000,18.5,2\n"
const rates = "--standard 15 --shrink 1.4 --handling 0.5 --pounds-per-bushel 56"
const corn_options = "{rates} --order dockage,moisture,handling"

fn with_tool(scene: fn()) {
  scenarios.run(main, autostart: false, files: [("loads.csv", "{heading}{wet_line}")], scene)
}

fn stopped_with(message: Str) -> CommandResult {
  CommandResult { exit_code: 2, stderr: "grain-ticket: {message}\n" }
}

test "a file or standard input gives the same ticket" with scenarios {
  with_tool(() => {
    result = run_command("loads.csv {corn_options}")
    expect result.exit_code == 0 and result.stderr == ""
    expect result.stdout.contains("  Payable bushels       894.20 bu   50,075 / 56\n")
    expect run_command("- {corn_options}", input: "{heading}{wet_line}") == result
  })
}

test "a refused load is reported, and the others are still paid" with scenarios {
  with_tool(() => {
    result = run_command("- {corn_options}", input: "{heading}100,500,900,15,1\n{wet_line}")
    expect result.exit_code == 1
    expect result.stderr
      == "grain-ticket: Load 100 (line 2): loaded weight 500 isn't above empty weight 900\n"
    expect result.stdout.contains("894.20 bu")
  })
}

test "the order has to name each deduction once" with scenarios {
  order = each(
    "dockage,moisture",
    "dockage,moisture,dockage",
    "dockage,moisture,handling,handling",
    "dockage,moisture,spills",
  )
  with_tool(() => {
    expect run_command("loads.csv {rates} --order {order}") == stopped_with(
      "--order must name dockage, moisture and handling once each, with commas between (see --help)"
    )
  })
}

test "terms that are missing, repeated or impossible give no ticket" with scenarios {
  with_tool(() => {
    expect run_command("loads.csv {rates}") == stopped_with("--order is needed (see --help)")
    expect run_command("loads.csv {corn_options} --shrink 2")
      == stopped_with("--shrink was given twice (see --help)")
    expect run_command("loads.csv {corn_options.replace("1.4", "-1.4")}")
      == stopped_with("--shrink must be 0 to 100 (see --help)")
    expect run_command("loads.csv {corn_options.replace("56", "0")}")
      == stopped_with("--pounds-per-bushel must be more than 0 (see --help)")
  })
}

test "terms with too many decimals are refused, and never rounded" with scenarios {
  (option, value, places) = each(
    ("--standard", "15.00001", 4),
    ("--shrink", "1.40001", 4),
    ("--handling", "0.50001", 4),
    ("--pounds-per-bushel", "56.001", 2),
  )
  var words = corn_options.words().list()
  at = try words.find(option)
  words[at + 1] = value
  with_tool(() => {
    expect run_command("loads.csv {words.join(" ")}") == stopped_with(
      "{option} has to be a number with at most {places} decimal places (see --help)"
    )
  })
}

test "--moisture-step rounds moisture up" with scenarios {
  step = each("0.5", ".50")
  with_tool(() => {
    result = run_command(
      "- {corn_options} --moisture-step {step}",
      input: "{heading}101,80000,26000,18.2,2",
    )
    expect result.exit_code == 0 and result.stderr == ""
    expect result.stdout.contains("Moisture is rounded up to a multiple of 0.5%\n")
    expect result.stdout.contains("  Moisture 18.2% (taken as 18.5%), dockage 2%\n")
    expect result.stdout.contains("  Payable bushels       894.20 bu   50,075 / 56\n")
  })
}

test "a step has to be one of the four, given once, beside the five options" with scenarios {
  with_tool(() => {
    for step in ["0.3", "0", "-0.5", "0.05", "0.2", "0.5001", "0.75", "2"] {
      expect run_command("loads.csv {corn_options} --moisture-step {step}")
        == stopped_with("--moisture-step: must be 0.1, 0.25, 0.5 or 1 (see --help)")
    }

    expect run_command("loads.csv {corn_options} --moisture-step 0.50001") == stopped_with(
      "--moisture-step has to be a number with at most 4 decimal places (see --help)"
    )
    expect run_command("loads.csv {corn_options} --moisture-step 1 --moisture-step 1")
      == stopped_with("--moisture-step was given twice (see --help)")
    expect run_command("loads.csv --moisture-step 1")
      == stopped_with("--standard is needed (see --help)")
  })
}

test "a file that can't be read gives no ticket" with scenarios {
  with_tool(() => {
    expect run_command("missing {corn_options}")
      == stopped_with("\"missing\": no such file or folder")
    expect run_command("- {corn_options}", input: wet_line)
      == stopped_with("line 1: there's no column headed load")
  })
}

test "two files that were joined give no ticket if their columns differ" with scenarios {
  other_file = "load,loaded,empty,dockage,moisture\n102,80000,26000,2,18.5\n"
  with_tool(() => {
    expect run_command("- {corn_options}", input: "{heading}{wet_line}{other_file}")
      == stopped_with("line 3: this heading's columns aren't the same as the first heading's")
  })
}

test "spaces outside its quotes don't hide a later heading" with scenarios {
  other_file = """
    "load", "loaded", "empty", "dockage", "moisture"
    2, 80000, 26000, 2, 18.5
    """
  other_day = """
    "farmer", "load", "crop", "loaded", "empty", "moisture", "dockage"
    Bob, 2, corn, 80000, 26000, 18.5, 2
    """
  stopped = stopped_with("line 3: this heading can't be split: an unquoted cell contains a quote")
  with_tool(() => {
    expect run_command("- {corn_options}", input: "{heading}{wet_line}{other_file}") == stopped
    expect run_day(day_file + other_day) == stopped
  })
}

test "joined files give no ticket if their ignored columns are in another order" with scenarios {
  joined = """
    load,loaded,empty,moisture,dockage,date,time
    1,80000,26000,18.5,2,1/5,9:00
    load,loaded,empty,moisture,dockage,time,date
    1,80000,26000,18.5,2,9:00,1/5
    """
  with_tool(() => {
    expect run_command("- {corn_options}", input: joined)
      == stopped_with("line 3: this heading's columns aren't the same as the first heading's")
  })
}

test "a reader that goes away ends the tool with 141" with scenarios {
  with_tool(() => {
    process = start_command("loads.csv {corn_options}")
    process.close_output()
    expect process.wait_for_exit(1m) == 141
  })
}

const day_file = "{day_heading}101,Hill Farm,corn,80000,26000,18.5,2\n"

fn run_day(file: Str, terms_file: Str = three_crops) -> CommandResult {
  write_file("terms.csv", terms_file)
  run_command("- --terms terms.csv", input: file)
}

test "--terms settles a day, from a file or standard input" with scenarios {
  with_tool(() => {
    result = run_day(day_file)
    expect result.exit_code == 0 and result.stderr == ""
    expect result.stdout.starts_with("GRAIN TICKET\nFarmer Hill Farm, crop corn\n")
    expect result.stdout.ends_with("Total of 1 load\n  Amount due         $3,675.16\n")

    write_file("day.csv", day_file)
    expect run_command("day.csv --terms terms.csv") == result
  })
}

test "without --terms, loads of two crops give no ticket" with scenarios {
  others = "102,Creek Farm,corn,61240,24180,13.9,0.8\n103,Hill Farm,soybeans,80000,26000,15,1\n"
  with_tool(() => {
    expect run_command("- {corn_options}", input: day_file + others) == stopped_with(
      "line 2 has crop \"corn\" and line 4 has \"soybeans\", so give each its terms with --terms"
    )
  })
}

test "farmers may share a ticket, and only paid loads' crops count" with scenarios {
  joined = """
    date,load,farmer,crop,loaded,empty,moisture,dockage
    1/5,101,Hill Farm,corn,80000,26000,18.5,2
    1/5,102,Creek Farm,CORN,61240,24180,13.9,0.8
    \u{feff}"DATE", Load ,Farmer,Crop,loaded,empty,moisture,dockage
    1/6,103,Hill Farm,,70000,26000,16,1
    1/6,104,Hill Farm,soybeans,80000,26000,0.15,1
    ,Total,,all,291240,102180,16,1
    """
  with_tool(() => {
    result = run_command("- {corn_options}", input: joined)
    expect result.exit_code == 1
    expect result.stdout.contains("Total of 3 loads, leaving out 3 REFUSED\n")
    expect result.stdout.ends_with(" 2,310.54 bu   the sum of the loads' bushels\n")
    expect result == run_command("- {corn_options}", input: joined.replace("rop,", "rate,"))
  })
}

test "a line with no ticket is reported, and the others are still paid" with scenarios {
  with_tool(() => {
    result = run_day("{day_file}102,Hill Farm,oats,50000,20000,12,1")
    expect result.exit_code == 1
    expect result.stderr
      == "grain-ticket: Load 102 (line 3): there are no terms for crop \"oats\"\n"
    expect result.stdout.ends_with("leaving out 1 REFUSED\n  Amount due         $3,675.16\n")
  })
}

test "--terms can't be given with another term, twice or as -" with scenarios {
  with_tool(() => {
    for option in "{corn_options} --moisture-step 0.5".words().list().chunks(2) {
      expect run_command("loads.csv --terms terms.csv {option.join(" ")}")
        == stopped_with("--terms can't be given with {option[0]} (see --help)")
    }

    expect run_command("loads.csv --terms a --terms b")
      == stopped_with("--terms was given twice (see --help)")
    expect run_command("loads.csv --terms -", input: three_crops) == stopped_with(
      "--terms: - isn't accepted in place of a file. "
        + "For a file with that name, write ./- (see --help)"
    )
  })
}

test "bad terms give no output, even if no load has their crop" with scenarios {
  wheat_again = "Wheat,13.5,1.2,0.25,60,\"dockage,handling,moisture\",6.1,0\n"
  with_tool(() => {
    expect run_day(day_file, three_crops + wheat_again)
      == stopped_with("terms.csv: line 5: crop \"Wheat\" already has terms on line 4")
    expect run_day(day_file, three_crops.replace("4.25", "425")) == stopped_with(
      "terms.csv: line 2: price \"425\" isn't dollars from 0 to 100, with up to 4 decimals"
    )
    expect run_command("loads.csv --terms missing")
      == stopped_with("\"missing\": no such file or folder")
  })
}

test "a bad step gives no output, even if no load has its crop" with scenarios {
  terms_file = """
    crop,standard,shrink,handling,pounds-per-bushel,order,price,drying,moisture-step
    corn,15,1.4,0.5,56,"dockage,moisture,handling",4.25,0.04,0.5
    oats,14,1.2,0,32,"dockage,moisture,handling",3.5,0.03,0
    """
  with_tool(() => {
    expect run_day(day_file, terms_file)
      == stopped_with("terms.csv: line 3: moisture-step \"0\" isn't 0.1, 0.25, 0.5 or 1")
  })
}

test "a misspelled heading for the step gives no output" with scenarios {
  name = each("moisture_step", "moisture step")
  terms_file = """
    crop,standard,shrink,handling,pounds-per-bushel,order,price,drying,{name}
    corn,15,1.4,0.5,56,"dockage,moisture,handling",4.25,0.04,1
    """
  with_tool(() => {
    expect run_day(day_file.replace("18.5", "18.2"), terms_file) == stopped_with(
      "terms.csv: line 1: heading \"{name}\" has step in it, but isn't moisture-step"
    )
  })
}

test "a standard that was saved as a fraction gives no output" with scenarios {
  with_tool(() => {
    expect run_day(day_file, three_crops.replace("15,1.4,0.5", "0.15,0.014,0.005"))
      == stopped_with("terms.csv: line 2: standard \"0.15\" isn't 0, or a percentage from 1 to 100")
    expect run_command("loads.csv {corn_options.replace("15", "0.9999")}")
      == stopped_with("--standard: must be 0, or a percentage from 1 to 100 (see --help)")
  })
}

test "a standard of 0 buys dry matter, and one of 1 is believed" with scenarios {
  terms_file = """
    crop,standard,shrink,handling,pounds-per-bushel,order,price,drying,note
    silage,0,1,0,100,"dockage,moisture,handling",6,0,dry matter
    meal,1%,1,0,100,"dockage,moisture,handling",10,0,no step
    """
  file = """
    load,farmer,crop,loaded,empty,moisture,dockage
    101,Hill Farm,silage,80000,26000,60,0
    102,Hill Farm,meal,76000,26000,11,0
    """
  with_tool(() => {
    result = run_day(file, terms_file)
    expect result.exit_code == 0 and result.stderr == ""
    expect result.stdout.contains(" 32,400 lb   60% of 54,000 (60 over x 1%)\n")
    expect result.stdout.contains(" 5,000 lb   10% of 50,000 (10 over x 1%)\n")
    expect result.stdout.ends_with("Total of 2 loads\n  Amount due         $5,796.00\n")
  })
}

test "a day's file with no column of farmers gives no output" with scenarios {
  with_tool(() => {
    expect run_day("load,crop,loaded,empty,moisture,dockage\n101,corn,80000,26000,18.5,2\n")
      == stopped_with("line 1: there's no column headed farmer")
  })
}

// The rest checks printed tickets as a farmer would, from SPEC.md's words and with none of the
// program's code. A percentage is a count of ten-thousandths here, and a rate is a count of
// hundred-millionths, so that it can hold one percentage times another.
type AnyPercent = Int where 0 <= it <= 1_000_000
type RealMoisture = Int where 10_000 <= it <= 600_000         // Slips give the other readings.
type RealStandard = AnyPercent where it == 0 or it >= 10_000  // Any other gives no ticket.
type Weight = Int where 1 <= it <= 500_000
type BushelWeight = Int where 1 <= it <= 10_000
type ShrinkRate = Int where 0 <= it <= 30_000  // Higher rates would only refuse more of the loads.
type Truck { empty: Weight, grain: Weight, moisture: RealMoisture, dockage: AnyPercent }

type Buyer {
  standard: RealStandard,
  shrink: ShrinkRate,
  handling: AnyPercent,
  per_bushel: BushelWeight,
  step: Step? = none,
}

table Step | units: Int {
  tenth    | 1000
  quarter  | 2500
  half     | 5000
  point    | 10_000
}

// What can go wrong with a truck's line.
type Slip =
  | weights_swapped
  | no_grain
  | too_heavy
  | no_empty_weight
  | part_of_a_pound
  | moisture_under_1
  | moisture_over_60
  | moisture_over_100
  | five_decimals
  | negative_dockage
  | no_dockage
  | no_name
  | missing_cell
  | extra_cell
  | unclosed_quote
  | two_loads_joined_by_cr

table Blank | text: Str {
  nothing   | ""
  spaces    | " \t "
  commas    | ",,,,"
  both      | " , ,"
}

// With so few, loads often share a name.
table Name  | text: Str {
  ann       | "ann"
  total_ag  | "Total Ag 7"
  ag_total  | "Ag total"
  subtotals | "subtotals"
}

table TotalsName | text: Str {
  total          | "total"
  totals         | "totals"
  subtotal       | "subtotal"
  grand_total    | "grand total"
}

type Line =
  | load(Name, Truck)
  | spoiled(Name, Truck, Slip)
  | totals(TotalsName, capitals: u16, Truck)
  | blank(Blank)

type LoadFile { above_heading: List<Blank>, lines: List<Line>, has_crlf: Bool, ends_line: Bool }

const whole_load = 10_000_000_000  // 100%, as a rate

const orders: List<Text> = [
  "dockage,moisture,handling",
  "dockage,handling,moisture",
  "moisture,dockage,handling",
  "moisture,handling,dockage",
  "handling,dockage,moisture",
  "handling,moisture,dockage",
]

fn written(units: Int, places: Int = 4) -> Text {
  digits = units.zero_pad(places + 1)
  "{digits[..digits.size - places]}.{digits[digits.size - places..]}"
}

fn shortened(units: Int, places: Int = 4) -> Text {
  if places == 0 { return "{units}" }
  if units % 10 == 0 { shortened(units / 10, places - 1) } else { written(units, places) }
}

fn in_bushels(hundredths: Int) -> Text {
  "{(hundredths / 100).with_commas()}.{(hundredths % 100).zero_pad(2)} bu"
}

fn divide_to_nearest(numerator: Int, denominator: Int) -> Int {
  numerator / denominator + if 2 * (numerator % denominator) >= denominator { 1 } else { 0 }
}

table title_of(word: Str) -> Str {
  "dockage"  => "Dockage"
  "moisture" => "Moisture shrink"
  else       => "Handling loss"
}

// Each bit of `capitals` gives the case of one letter.
fn TotalsName.spelled(self, capitals: u16) -> Text {
  List
    .filled_by(@text.size, at => {
      letter = @text[at..at + 1]
      if ((capitals >> at) & 1) == 1 { letter.upper_ascii() } else { Text(letter) }
    })
    .join("")
}

fn cells_of(name: Str, truck: Truck) -> List<Text> {
  loaded = truck.empty + truck.grain
  [name, "{loaded}", "{truck.empty}", written(truck.moisture), written(truck.dockage)]
}

// Returns a truck's line with a slip in it, and the reason that it has to be refused for.
fn spoil(name: Name, truck: Truck, slip: Slip) -> (Text, Text) {
  not_pounds = "isn't whole pounds from 1 to 1,000,000"
  not_percent = "isn't a percentage from 0 to 100, with up to 4 decimals"
  not_moisture = "isn't a percentage from 1 to 60, with up to 4 decimals"
  loaded = (truck.empty + truck.grain).with_commas()
  empty = truck.empty.with_commas()

  var cells = cells_of(name.text, truck)
  match slip {
    :weights_swapped => cells.swap(1, 2)
    :no_grain => cells[1] = cells[2]
    :too_heavy => cells[1] = "{1_000_000 + truck.grain}"
    :no_empty_weight => cells[2] = "0"
    :part_of_a_pound => cells[2] += ".5"
    :moisture_under_1 => cells[3] = written(truck.moisture % 10_000)
    :moisture_over_60 => cells[3] = written(600_001 + truck.dockage % 400_000)
    :moisture_over_100 => cells[3] = written(1_000_001 + truck.moisture)
    :five_decimals => cells[3] += "1"
    :negative_dockage => cells[4] = "-{written(truck.dockage + 1)}"
    :no_dockage => cells[4] = ""
    :no_name => cells[0] = " "
    :missing_cell => cells.truncate(4)
    :extra_cell => cells.push("")
    :unclosed_quote => cells[0] = "\"{cells[0]}"
    :two_loads_joined_by_cr => cells[4] += "\r{cells_of(name.text, truck).join(",")}"
  }

  reason: Text = match slip {
    :weights_swapped => "loaded weight {empty} isn't above empty weight {loaded}"
    :no_grain => "loaded weight {empty} isn't above empty weight {empty}"
    :too_heavy => "loaded weight \"{cells[1]}\" {not_pounds}"
    :no_empty_weight | :part_of_a_pound => "empty weight \"{cells[2]}\" {not_pounds}"
    :moisture_under_1 | :moisture_over_60 | :moisture_over_100 | :five_decimals =>
      "moisture \"{cells[3]}\" {not_moisture}"
    :negative_dockage | :no_dockage => "dockage \"{cells[4]}\" {not_percent}"
    :no_name => "the load has no name"
    :missing_cell | :extra_cell => "the line has {cells.size} cells, and the heading has 5"
    :unclosed_quote => "a quote isn't closed"
    :two_loads_joined_by_cr => "a CR isn't followed by an LF"
  }

  (cells.join(","), reason)
}

fn Line.text(self) -> Text {
  match self {
    :load(name, truck) => cells_of(name.text, truck).join(",")
    :spoiled(name, truck, slip) => spoil(name, truck, slip).0
    :totals(name, capitals, truck) => cells_of(name.spelled(capitals), truck).join(",")
    :blank(blank) => blank.text
  }
}

// Returns none for a line that isn't printed.
fn Line.title(self, number: Int) -> Text? {
  match self {
    :blank(_) => none
    :spoiled(_, _, :no_name | :unclosed_quote | :two_loads_joined_by_cr) => "Line {number}"
    :load(name, _) | :spoiled(name, _, _) => "Load {name.text} (line {number})"
    :totals(name, capitals, _) => "Load {name.spelled(capitals)} (line {number})"
  }
}

fn LoadFile.text(self) -> Text {
  var lines = @above_heading.map(blank => Text(blank.text))
  lines.push(heading.trim())
  for line in @lines { lines.push(line.text()) }
  if @ends_line { lines.push("") }
  lines.join(if @has_crlf { "\r\n" } else { "\n" })
}

fn LoadFile.number_of(self, at: Int) -> Int { @above_heading.size + 2 + at }

// Enters a line again, above or below itself. Both numbers wrap around the file.
type Repeat { line: u8, place: u8 }

fn LoadFile.with_repeats(self, repeats: [Repeat]) -> LoadFile {
  if @lines.is_empty() { return self }
  var lines = copy @lines
  for repeat in repeats {
    lines.insert(Int(repeat.place) % (lines.size + 1), @lines[Int(repeat.line) % @lines.size])
  }

  LoadFile { ..self, lines }
}

fn Buyer.step_option(self) -> Text {
  if @step is some(step) { " --moisture-step {written(step.units)}" } else { "" }
}

// Counts up in steps until it reaches the reading. Dry grain stays dry.
fn moisture_by_hand(reading: Int, buyer: Buyer) -> Int {
  step = buyer.step else return reading
  var taken = 0
  while taken < reading { taken += step.units }
  if taken > buyer.standard and reading <= buyer.standard { reading } else { taken }
}

fn terms_by_hand(buyer: Buyer, order: Str) -> List<Text> {
  var lines: List<Text> = [
    "GRAIN TICKET",
    "Standard moisture {shortened(buyer.standard)}%, shrink {shortened(buyer.shrink)}% a point",
    "Handling loss {shortened(buyer.handling)}%, {shortened(buyer.per_bushel, 2)} lb a bushel",
    "Order of deductions: {order.replace(",", ", ")}",
    "Rounded to the nearest pound and 0.01 bushel, with halves going up",
  ]

  if buyer.step is some(step) {
    lines.push("Moisture is rounded up to a multiple of {shortened(step.units)}%")
  }

  lines
}

// `figures` are the ones from Delivered on, with the bushels in hundredths.
type WorkedLoad { lines: List<Text>, figures: List<Int> }

// Returns none for a load that has to be refused.
fn load_by_hand(truck: Truck, buyer: Buyer, order: Str) -> WorkedLoad? {
  moisture = moisture_by_hand(truck.moisture, buyer)
  change = if moisture > truck.moisture { " (taken as {shortened(moisture)}%)" } else { "" }
  var lines: List<Text> = [
    "Moisture {shortened(truck.moisture)}%{change}, dockage {shortened(truck.dockage)}%",
    "Loaded {(truck.empty + truck.grain).with_commas()} lb",
    "Empty {truck.empty.with_commas()} lb",
    "Delivered {truck.grain.with_commas()} lb",
  ]

  var figures: List<Int> = [truck.grain], left: Int = truck.grain
  points = max(moisture - buyer.standard, 0)
  for word in order.split(',') {
    rate = match word {
      "dockage" => truck.dockage * 10_000
      "moisture" => points * buyer.shrink
      else => buyer.handling * 10_000
    }

    if rate > whole_load { return none }
    share = "{shortened(rate, 8)}% of {left.with_commas()}"
    working = match word {
      "moisture" if points == 0 => "not above the standard"
      "moisture" => "{share} ({shortened(points)} over x {shortened(buyer.shrink)}%)"
      else => share
    }

    pounds = divide_to_nearest(left * rate, whole_load)
    lines.push("{title_of(word)} {pounds.with_commas()} lb {working}")
    figures.push(pounds)
    left -= pounds
  }

  bushels = divide_to_nearest(left * 10_000, buyer.per_bushel)
  division = "{left.with_commas()} / {shortened(buyer.per_bushel, 2)}"
  lines.push("Payable weight {left.with_commas()} lb")
  lines.push("Payable bushels {in_bushels(bushels)} {division}")
  WorkedLoad { lines, figures: figures + [left, bushels] }
}

fn totals_by_hand(paid: [WorkedLoad], refused: Int, order: Str) -> List<Text> {
  sums = List.filled_by(6, row => paid.sum(load => load.figures[row]))
  left_out = if refused > 0 { ", leaving out {refused} REFUSED" } else { "" }
  var lines: List<Text> = [
    "Total of {paid.size.with_noun("load")}{left_out}",
    "Delivered {sums[0].with_commas()} lb",
  ]

  for at, word in order.split(',').list() {
    lines.push("{title_of(word)} {sums[at + 1].with_commas()} lb")
  }

  lines.push("Payable weight {sums[4].with_commas()} lb")
  lines.push("Payable bushels {in_bushels(sums[5])} the sum of the loads' bushels")
  lines
}

// A section's lines, with one space between words. ticket.tests checks the columns.
fn printed_lines(section: Str) -> List<Text> {
  section.lines().map(line => line.words().list().join(" "))
}

// This reads only the print, so that it holds even if the arithmetic above is wrong.
fn expect_to_add_back(section: Str) {
  weights = section.lines().filter_map(line => {
    words = line.words().list()
    unit_at = try words.find("lb")
    words[unit_at - 1].replace(",", "").to_int()
  })

  from_delivered = weights.last_items(5)
  expect from_delivered[1..].sum() == from_delivered[0]
}

type Verdict = paid(WorkedLoad) | refused(reason: Text)

fn verdict_by_hand(truck: Truck, buyer: Buyer, order: Str) -> Verdict {
  if load_by_hand(truck, buyer, order) is some(worked) { return :paid(worked) }
  moisture = moisture_by_hand(truck.moisture, buyer)
  :refused("at {shortened(moisture)}% moisture, shrink would be more than the load")
}

// Returns a line's title and what becomes of it, or none if it gets no place on the ticket.
fn line_by_hand(line: Line, number: Int, buyer: Buyer, order: Str) -> (Text, Verdict)? {
  title = try line.title(number)
  match line {
    :blank(_) => none
    :spoiled(name, truck, slip) => (title, :refused(spoil(name, truck, slip).1))
    :load(_, truck) => (title, verdict_by_hand(truck, buyer, order))
    :totals(_, _, truck) => {
      verdict = verdict_by_hand(truck, buyer, order)
      if verdict is :refused(_) { return (title, verdict) }
      (title, :refused("this is a row of totals, not a load"))
    }
  }
}

// Of identical lines that could be paid, only the first is.
fn unless_repeated(verdict: Verdict, file: LoadFile, at: Int) -> Verdict {
  if verdict is :paid(_) and file.lines[..at].find(file.lines[at]) is some(first) {
    return :refused("this line repeats line {file.number_of(first)}")
  }

  verdict
}

fn expect_ticket_to_check_out(file: LoadFile, buyer: Buyer, order: Str) {
  arguments = "- --standard {written(buyer.standard)} --shrink {written(buyer.shrink)} "
    + "--handling {written(buyer.handling)} --pounds-per-bushel {written(buyer.per_bushel, 2)} "
    + "--order {order}{buyer.step_option()}"
  result = run_command(arguments, input: file.text())
  sections = result.stdout.split_text("\n\n").list()
  expect sections.size == file.lines.count(line => line is not :blank(_)) + 2
  expect printed_lines(sections[0]) == terms_by_hand(buyer, order)

  var paid = List<WorkedLoad>(), refusals = List<Text>()
  for at, line in file.lines {
    (title, verdict) = line_by_hand(line, file.number_of(at), buyer, order) else continue
    section = sections[1 + paid.size + refusals.size]
    printed = printed_lines(section)
    expect printed[0] == title
    match unless_repeated(verdict, file, at) {
      :paid(worked) => {
        expect printed[1..] == worked.lines
        expect_to_add_back(section)
        paid.push(worked)
      }
      :refused(reason) => {
        expect printed[1..] == ["REFUSED: {reason}"]
        refusals.push("grain-ticket: {title}: {reason}\n")
      }
    }
  }

  totals = sections[sections.size - 1]
  expect printed_lines(totals) == totals_by_hand(paid, refusals.size, order)
  expect_to_add_back(totals)
  expect result.stderr == refusals.join("")
  expect result.exit_code == if refusals.is_empty() { 0 } else { 1 }
}

test "a printed ticket checks out by hand" (file: LoadFile, repeats: List<Repeat>, buyer: Buyer)
    with scenarios {
  entered = file.with_repeats(repeats)
  with_tool(() => for order in orders { expect_ticket_to_check_out(entered, buyer, order) })
}

// Generated files may miss a kind of line, so this one has them all, twice.
test "each kind of slip is refused, and the loads around it are paid" with scenarios {
  buyer = Buyer { standard: 150_001, shrink: 24_003, handling: 5007, per_bushel: 5601 }
  truck = Truck { empty: 26_000, grain: 54_000, moisture: 185_432, dockage: 21_234 }
  too_wet = Truck { ..truck, moisture: 600_000 }
  var lines: List<Line> = [:load(:ann, too_wet), :totals(:total, 0, too_wet)]
  for name in TotalsName.all { lines.push(:totals(name, 0b101, truck)) }
  for name in Name.all { lines.push(:load(name, truck)) }
  for at, slip in Slip.all {
    lines += [:spoiled(:ann, truck, slip), :load(:ann, Truck { ..truck, grain: 50_000 + at })]
  }

  for at, blank in Blank.all {
    lines += [:blank(blank), :load(:ann, Truck { ..truck, moisture: 10_000 + at })]
  }

  file = LoadFile {
    above_heading: Blank.all,
    lines: lines + lines,
    has_crlf: each(false, true),
    ends_line: each(false, true),
  }

  with_tool(() => for order in orders { expect_ticket_to_check_out(file, buyer, order) })
}

// Generated readings seldom fall beside a multiple, the standard, or the most shrink there can be.
test "each step is right at its edges" with scenarios {
  buyer = Buyer {
    standard: each(RealStandard(0), 10_000, 150_000, 155_000, 155_500),
    shrink: 23_000,
    handling: 5007,
    per_bushel: 5601,
    step: each(Step.all),
  }

  var lines = List<Line>()
  for edge in [10_001, 150_000, 155_000, 155_500, 160_000, 580_000, 585_000, 590_000, 599_999] {
    for moisture in edge - 1..=edge + 1 {
      lines.push(:load(:ann, Truck { empty: 26_000, grain: 54_000, moisture, dockage: 21_234 }))
    }
  }

  file = LoadFile { above_heading: [], lines, has_crlf: false, ends_line: true }
  with_tool(() => expect_ticket_to_check_out(file, buyer, orders[0]))
}

// The rest checks a whole day. Apart from its money, each ticket has to be what the five options
// print for the same file with everyone else's lines left blank, and one spelling of the farmer and
// the crop. The money is worked out by hand.
table Farmer  | text: Str     | person: Int {
  hill        | "Hill Farm"   | 1
  hill_upper  | "HILL FARM"   | 1
  ridge       | "Ridge, Inc"  | 2
  ridge_lower | "ridge, inc"  | 2
  total_ag    | "Total Ag"    | 3
  nobody      | ""            | 0
  totals      | "Grand TOTAL" | 0
}

const crop_names: List<Text> = ["Wheat", "corn"]

// `place` is in crop_names, or is -1 if the crop has no terms.
table Crop    | text: Str | place: Int {
  corn        | "corn"    | 1
  corn_upper  | "CORN"    | 1
  wheat       | "wheat"   | 0
  wheat_upper | "WHEAT"   | 0
  oats        | "Oats"    | -1
  nothing     | ""        | -1
}

type AnyPrice = Int where 0 <= it <= 1_000_000  // in ten-thousandths of a dollar
type Offer { buyer: Buyer, order: u8, price: AnyPrice, drying: AnyPrice }
type Entry { farmer: Farmer, crop: Crop, line: Line }

fn Offer.five_terms(self) -> List<Text> {
  [
    written(@buyer.standard),
    written(@buyer.shrink),
    written(@buyer.handling),
    written(@buyer.per_bushel, 2),
    orders[Int(@order) % orders.size],
  ]
}

fn terms_text(offers: [Offer; 2]) -> Text {
  var text = "crop,moisture-step,price,drying,standard,shrink,handling,pounds-per-bushel,order\n"
  for at, offer in offers {
    terms = offer.five_terms().map(term => "\"{term}\"").join(",")
    step = offer.buyer.step.map(points => written(points.units)) else ""
    text += "{crop_names[at]},{step},{written(offer.price)},{written(offer.drying)},{terms}\n"
  }

  text
}

fn day_text(entries: [Entry]) -> Text {
  var text = "farmer,crop,{heading}"
  for entry in entries {
    if entry.line is not :blank(_) {
      text += "\"{entry.farmer.text}\",{entry.crop.text},{entry.line.text()}"
    }

    text += "\n"
  }

  text
}

// The same line, with its farmer and crop in another case if they have one.
fn Entry.respelled(self) -> Entry {
  farmer = Farmer.all.first_where(other => other != @farmer and other.person == @farmer.person)
  crop = Crop.all.first_where(other => other != @crop and other.place == @crop.place)
  Entry { farmer: farmer else @farmer, crop: crop else @crop, line: @line }
}

fn Entry.why_no_ticket(self) -> Text? {
  match @line {
    :spoiled(_, _, :unclosed_quote) => "a quote isn't closed"
    :spoiled(_, _, :two_loads_joined_by_cr) => "a CR isn't followed by an LF"
    :spoiled(_, _, :missing_cell) => "the line has 6 cells, and the heading has 7"
    :spoiled(_, _, :extra_cell) => "the line has 8 cells, and the heading has 7"
    _ if @farmer is :nobody => "the load has no farmer"
    _ if @farmer is :totals => "this is a row of totals, not a load"
    _ if @crop.place < 0 => "there are no terms for crop \"{@crop.text}\""
    else => none
  }
}

fn Entry.has_ticket(self) -> Bool { @line is not :blank(_) and @why_no_ticket() is none }

fn Entry.is_on(self, farmer: Farmer, crop: Int) -> Bool {
  @has_ticket() and @farmer.person == farmer.person and @crop.place == crop
}

fn in_dollars(cents: Int) -> Text { "${(cents / 100).with_commas()}.{(cents % 100).zero_pad(2)}" }

fn as_price(units: Int, places: Int = 4) -> Text {
  if places > 2 and units % 10 == 0 { return as_price(units / 10, places - 1) }
  "${written(units, places)}"
}

// The bushels on a section's last line, in hundredths.
fn printed_bushels(section: Str) -> Int? {
  figure = try (try section.lines().last()).strip_prefix("  Payable bushels")
  (try figure.words().first()).replace(",", "").replace(".", "").to_int()
}

// Returns a load's cents, and the line that shows them.
fn amount_by_hand(bushels: Int, reading: Int, offer: Offer) -> (Int, Text) {
  points = max(moisture_by_hand(reading, offer.buyer) - offer.buyer.standard, 0)
  is_all_taken = points * offer.drying > offer.price * 10_000
  price = if is_all_taken { 0 } else { offer.price * 10_000 - points * offer.drying }
  cents = Int((i128(bushels) * price + 50_000_000) / 100_000_000)

  var working = "{in_bushels(bushels).trim_suffix(" bu")} x {as_price(price, 8)}"
  if points > 0 {
    working += " ({as_price(offer.price)} less {shortened(points)} over x {as_price(offer.drying)}"
    working += if is_all_taken { ", but not below 0)" } else { ")" }
  }

  (cents, "Amount due {in_dollars(cents)} {working}")
}

// What became of one line. A refused one has no bushels or cents.
type Outcome { entry: Entry, is_paid: Bool = false, bushels: Int = 0, cents: Int = 0 }
type WorkedDay { pages: List<Text> = [], stderr: Text = "", outcomes: List<Outcome> = [] }

fn WorkedDay.add_ticket(edit self, entries: [Entry], farmer: Farmer, crop: Int, offer: Offer) {
  own = entries.filter(entry => entry.is_on(farmer, crop))
  if own.is_empty() { return }

  terms = offer.five_terms()
  arguments = "- --standard {terms[0]} --shrink {terms[1]} --handling {terms[2]} "
    + "--pounds-per-bushel {terms[3]} --order {terms[4]}{offer.buyer.step_option()}"
  spelled_alike = entries.map(entry => if entry.is_on(farmer, crop) {
    Entry { ..own[0], line: entry.line }
  } else {
    Entry { ..entry, line: :blank(:nothing) }
  })

  plain = run_command(arguments, input: day_text(spelled_alike))
  var sections = plain.stdout.trim_end().split_text("\n\n").map(section => Text(section))
  sections[0] = "GRAIN TICKET\nFarmer {farmer.text}, crop {crop_names[crop]}\n"
    + "Price {as_price(offer.price)} a bushel, drying {as_price(offer.drying)} a point"
    + sections[0].trim_prefix("GRAIN TICKET")

  var total = 0
  for at, entry in own {
    if entry.line is :load(_, truck) and printed_bushels(sections[at + 1]) is some(bushels) {
      (cents, line) = amount_by_hand(bushels, truck.moisture, offer)
      sections[at + 1] += "\n{line}"
      total += cents
      @outcomes.push(Outcome { entry, is_paid: true, bushels, cents })
    } else {
      @outcomes.push(Outcome { entry })
    }
  }

  sections[own.size + 1] += "\nAmount due {in_dollars(total)} the sum of the loads' amounts\n"
  @pages.push(sections.join("\n\n"))
  @stderr += plain.stderr
}

fn WorkedDay.add_lines_with_no_ticket(edit self, entries: [Entry]) {
  var sections = ""
  for at, entry in entries {
    title = entry.line.title(at + 2) else continue
    reason = entry.why_no_ticket() else continue
    sections += "\n{title}\nREFUSED: {reason}\n"
    @stderr += "grain-ticket: {title}: {reason}\n"
    @outcomes.push(Outcome { entry })
  }

  if not sections.is_empty() { @pages.push("NOT ON ANY TICKET\n{sections}") }
}

fn sums_by_hand(title: Str, outcomes: [Outcome], has_bushels: Bool = false) -> Text {
  paid = outcomes.count(outcome => outcome.is_paid)
  var text = "\n{title} {paid.with_noun("load")}"
  if paid < outcomes.size {
    text += ", leaving out {(outcomes.size - paid).with_commas()} REFUSED"
  }

  if has_bushels {
    text += "\nPayable bushels {in_bushels(outcomes.sum(outcome => outcome.bushels))}"
  }

  text + "\nAmount due {in_dollars(outcomes.sum(outcome => outcome.cents))}\n"
}

fn WorkedDay.add_summary(edit self, farmers: [Farmer]) {
  on_tickets = @outcomes.filter(outcome => outcome.entry.has_ticket())
  var page = "DAY SUMMARY\n"
  for place, name in crop_names {
    own = on_tickets.filter(outcome => outcome.entry.crop.place == place)
    if not own.is_empty() { page += sums_by_hand("Crop {name},", own, has_bushels: true) }
  }

  for farmer in farmers {
    own = on_tickets.filter(outcome => outcome.entry.farmer.person == farmer.person)
    page += sums_by_hand("Farmer {farmer.text},", own)
  }

  @pages.push(page + sums_by_hand("Total of", @outcomes))
}

fn expect_day_to_check_out(entries: [Entry], offers: [Offer; 2]) {
  var farmers = List<Farmer>(), worked = WorkedDay {}
  for entry in entries {
    if entry.has_ticket() and farmers.all(farmer => farmer.person != entry.farmer.person) {
      farmers.push(entry.farmer)
      for crop, offer in offers { worked.add_ticket(entries, entry.farmer, crop, offer) }
    }
  }

  worked.add_lines_with_no_ticket(entries)
  worked.add_summary(farmers)

  result = run_day(day_text(entries), terms_text(offers))
  expect result.stdout.split_text("\u{c}\n").map(page => printed_lines(page))
    == worked.pages.map(page => printed_lines(page))
  expect result.stderr == worked.stderr
  expect result.exit_code == if worked.stderr.is_empty() { 0 } else { 1 }
}

test "a printed day checks out by hand" (entries: List<Entry>, offers: [Offer; 2]) with scenarios {
  repeats = entries.first_items(2) + entries.last_items(2).map(entry => entry.respelled())
  with_tool(() => expect_day_to_check_out(entries + repeats, offers))
}

// Generated days may miss a combination, so this one has them all, twice.
test "each kind of line is placed for each farmer and crop" with scenarios {
  buyer = Buyer { standard: 150_001, shrink: 24_003, handling: 5007, per_bushel: 5601 }
  offers = [
    Offer { buyer, order: 0, price: 42_501, drying: 403 },
    Offer {
      buyer: Buyer { ..buyer, shrink: 10_000, step: :half },
      order: 5,
      price: 101_000,
      drying: 5500,
    },
  ]

  truck = Truck { empty: 26_000, grain: 64_000, moisture: 185_432, dockage: 21_234 }
  var lines: List<Line> = [:totals(:total, 1, truck), :blank(:commas)]
  for moisture in [RealMoisture(120_000), 185_432, 600_000] {
    lines.push(:load(:ann, Truck { ..truck, moisture }))
  }

  for slip in Slip.all { lines.push(:spoiled(:ann, truck, slip)) }

  var entries = List<Entry>()
  for line in lines {
    for crop in Crop.all {
      for farmer in reverse Farmer.all { entries.push(Entry { farmer, crop, line }) }
    }
  }

  with_tool(() => expect_day_to_check_out(entries + entries, offers))
}
