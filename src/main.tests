// These tests run the real main on a simulated machine.
import server/scenarios { CommandResult, run_command, start_command }

const heading = "load,loaded,empty,moisture,dockage\n"
const wet_load = "101,80000,26000,18.5,2\n"
const rates = "--standard 15 --shrink 1.4 --handling 0.5 --pounds-per-bushel 56"
const corn = "{rates} --order dockage,moisture,handling"

fn with_tool(scene: fn()) {
  scenarios.run(main, autostart: false, files: [("loads.csv", "{heading}{wet_load}")], scene)
}

fn stopped_with(message: Str) -> CommandResult {
  CommandResult { exit_code: 2, stderr: "grain-ticket: {message}\n" }
}

test "a file or standard input gives the same ticket" with scenarios {
  with_tool(() => {
    result = run_command("loads.csv {corn}")
    expect result.exit_code == 0 and result.stderr == ""
    expect result.stdout.contains("  Payable bushels       894.20 bu   50,075 / 56\n")
    expect run_command("- {corn}", input: "{heading}{wet_load}") == result
  })
}

test "a refused load is reported, and the others are still paid" with scenarios {
  with_tool(() => {
    result = run_command("- {corn}", input: "{heading}100,500,900,15,1\n{wet_load}")
    expect result.exit_code == 1
    expect result.stderr
      == "grain-ticket: Load 100 (line 2): loaded weight 500 isn't above empty weight 900\n"
    expect result.stdout.contains("894.20 bu")
  })
}

test "the order has to name each deduction once" with scenarios {
  order = each(
    "dockage,moisture",
    "dockage,moisture,dockage",
    "dockage,moisture,handling,handling",
    "dockage,moisture,spills",
  )
  with_tool(() => {
    expect run_command("loads.csv {rates} --order {order}") == stopped_with(
      "--order must name dockage, moisture and handling once each, with commas between (see --help)"
    )
  })
}

test "terms that are missing, repeated or impossible give no ticket" with scenarios {
  with_tool(() => {
    expect run_command("loads.csv {rates}") == stopped_with("--order is needed (see --help)")
    expect run_command("loads.csv {corn} --shrink 2")
      == stopped_with("--shrink was given twice (see --help)")
    expect run_command("loads.csv {corn.replace("1.4", "-1.4")}")
      == stopped_with("--shrink must be 0 to 100 (see --help)")
    expect run_command("loads.csv {corn.replace("56", "0")}")
      == stopped_with("--pounds-per-bushel must be more than 0 (see --help)")
  })
}

test "a file that can't be read gives no ticket" with scenarios {
  with_tool(() => {
    expect run_command("missing {corn}") == stopped_with("\"missing\": no such file or folder")
    expect run_command("- {corn}", input: wet_load)
      == stopped_with("line 1: there's no column headed load")
  })
}

test "a reader that goes away ends the tool with 141" with scenarios {
  with_tool(() => {
    process = start_command("loads.csv {corn}")
    process.close_output()
    expect process.wait_for_exit(1m) == 141
  })
}

// The rest checks printed tickets as a farmer would, from SPEC.md's words and with none of the
// program's code. A percentage is a count of ten-thousandths here, and a rate is a count of
// hundred-millionths, so that it can hold one percentage times another.
type AnyPercent = Int where 0 <= it <= 1_000_000
type Weight = Int where 1 <= it <= 500_000
type BushelWeight = Int where 1 <= it <= 10_000
type ShrinkRate = Int where 0 <= it <= 30_000  // Higher rates would only refuse more of the loads.
type Truck { empty: Weight, grain: Weight, moisture: AnyPercent, dockage: AnyPercent }

type Buyer {
  standard: AnyPercent,
  shrink: ShrinkRate,
  handling: AnyPercent,
  per_bushel: BushelWeight,
}

const whole_load = 10_000_000_000  // 100%, as a rate

const orders: List<Text> = [
  "dockage,moisture,handling",
  "dockage,handling,moisture",
  "moisture,dockage,handling",
  "moisture,handling,dockage",
  "handling,dockage,moisture",
  "handling,moisture,dockage",
]

fn written(units: Int, places: Int = 4) -> Text {
  digits = units.zero_pad(places + 1)
  "{digits[..digits.size - places]}.{digits[digits.size - places..]}"
}

fn shortened(units: Int, places: Int = 4) -> Text {
  if places == 0 { return "{units}" }
  if units % 10 == 0 { shortened(units / 10, places - 1) } else { written(units, places) }
}

fn in_bushels(hundredths: Int) -> Text {
  "{(hundredths / 100).with_commas()}.{(hundredths % 100).zero_pad(2)} bu"
}

fn divide_to_nearest(numerator: Int, denominator: Int) -> Int {
  numerator / denominator + if 2 * (numerator % denominator) >= denominator { 1 } else { 0 }
}

table title_of(word: Str) -> Str {
  "dockage"  => "Dockage"
  "moisture" => "Moisture shrink"
  else       => "Handling loss"
}

fn terms_by_hand(buyer: Buyer, order: Str) -> List<Text> {
  [
    "GRAIN TICKET",
    "Standard moisture {shortened(buyer.standard)}%, shrink {shortened(buyer.shrink)}% a point",
    "Handling loss {shortened(buyer.handling)}%, {shortened(buyer.per_bushel, 2)} lb a bushel",
    "Order of deductions: {order.replace(",", ", ")}",
    "Rounded to the nearest pound and 0.01 bushel, with halves going up",
  ]
}

// `figures` are the ones from Delivered on, with the bushels in hundredths.
type WorkedLoad { lines: List<Text>, figures: List<Int> }

// Returns none for a load that has to be refused.
fn load_by_hand(truck: Truck, buyer: Buyer, order: Str) -> WorkedLoad? {
  var lines: List<Text> = [
    "Moisture {shortened(truck.moisture)}%, dockage {shortened(truck.dockage)}%",
    "Loaded {(truck.empty + truck.grain).with_commas()} lb",
    "Empty {truck.empty.with_commas()} lb",
    "Delivered {truck.grain.with_commas()} lb",
  ]

  var figures: List<Int> = [truck.grain], left: Int = truck.grain
  points = max(truck.moisture - buyer.standard, 0)
  for word in order.split(',') {
    rate = match word {
      "dockage" => truck.dockage * 10_000
      "moisture" => points * buyer.shrink
      else => buyer.handling * 10_000
    }

    if rate > whole_load { return none }
    share = "{shortened(rate, 8)}% of {left.with_commas()}"
    working = match word {
      "moisture" if points == 0 => "not above the standard"
      "moisture" => "{share} ({shortened(points)} over x {shortened(buyer.shrink)}%)"
      else => share
    }

    pounds = divide_to_nearest(left * rate, whole_load)
    lines.push("{title_of(word)} {pounds.with_commas()} lb {working}")
    figures.push(pounds)
    left -= pounds
  }

  bushels = divide_to_nearest(left * 10_000, buyer.per_bushel)
  division = "{left.with_commas()} / {shortened(buyer.per_bushel, 2)}"
  lines.push("Payable weight {left.with_commas()} lb")
  lines.push("Payable bushels {in_bushels(bushels)} {division}")
  WorkedLoad { lines, figures: figures + [left, bushels] }
}

fn totals_by_hand(paid: [WorkedLoad], refused: Int, order: Str) -> List<Text> {
  sums = List.filled_by(6, row => paid.sum(load => load.figures[row]))
  left_out = if refused > 0 { ", leaving out {refused} REFUSED" } else { "" }
  var lines: List<Text> = [
    "Total of {paid.size.with_noun("load")}{left_out}",
    "Delivered {sums[0].with_commas()} lb",
  ]

  for at, word in order.split(',').list() {
    lines.push("{title_of(word)} {sums[at + 1].with_commas()} lb")
  }

  lines.push("Payable weight {sums[4].with_commas()} lb")
  lines.push("Payable bushels {in_bushels(sums[5])} the sum of the loads' bushels")
  lines
}

// A section's lines, with one space between words. ticket.tests checks the columns.
fn printed_lines(section: Str) -> List<Text> {
  section.lines().map(line => line.words().list().join(" "))
}

// This reads only the print, so that it holds even if the arithmetic above is wrong.
fn expect_to_add_back(section: Str) {
  weights = section.lines().filter_map(line => {
    words = line.words().list()
    unit_at = try words.find("lb")
    words[unit_at - 1].replace(",", "").to_int()
  })

  from_delivered = weights.last_items(5)
  expect from_delivered[1..].sum() == from_delivered[0]
}

fn expect_ticket_to_check_out(trucks: [Truck], buyer: Buyer, order: Str) {
  var input = Text(heading)
  for at, truck in trucks {
    input += "T{at},{truck.empty + truck.grain},{truck.empty},"
    input += "{written(truck.moisture)},{written(truck.dockage)}\n"
  }

  arguments = "- --standard {written(buyer.standard)} --shrink {written(buyer.shrink)} "
    + "--handling {written(buyer.handling)} --pounds-per-bushel {written(buyer.per_bushel, 2)} "
    + "--order {order}"
  result = run_command(arguments, input: input)
  sections = result.stdout.split_text("\n\n").list()
  expect sections.size == trucks.size + 2
  expect printed_lines(sections[0]) == terms_by_hand(buyer, order)

  var paid = List<WorkedLoad>(), refused = 0
  for at, truck in trucks {
    section = sections[at + 1]
    printed = printed_lines(section)
    expect printed[0] == "Load T{at} (line {at + 2})"
    expected = load_by_hand(truck, buyer, order) else {
      reason = "at {shortened(truck.moisture)}% moisture, shrink would be more than the load"
      expect printed[1..] == ["REFUSED: {reason}"]
      refused += 1
      continue
    }

    expect printed[1..] == expected.lines
    expect_to_add_back(section)
    paid.push(expected)
  }

  totals = sections[trucks.size + 1]
  expect printed_lines(totals) == totals_by_hand(paid, refused, order)
  expect_to_add_back(totals)
  expect result.stderr.lines().size == refused
  expect result.exit_code == if refused > 0 { 1 } else { 0 }
}

test "a printed ticket checks out by hand" (trucks: List<Truck>, buyer: Buyer) with scenarios {
  with_tool(() => for order in orders { expect_ticket_to_check_out(trucks, buyer, order) })
}
