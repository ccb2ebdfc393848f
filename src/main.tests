// These tests run the real main on a simulated machine.
import server/scenarios { CommandResult, run_command, start_command }

const heading = "load,loaded,empty,moisture,dockage\n"
const wet_load = "101,80000,26000,18.5,2\n"
const rates = "--standard 15 --shrink 1.4 --handling 0.5 --pounds-per-bushel 56"
const corn = "{rates} --order dockage,moisture,handling"

fn with_tool(scene: fn()) {
  scenarios.run(main, autostart: false, files: [("loads.csv", "{heading}{wet_load}")], scene)
}

fn stopped_with(message: Str) -> CommandResult {
  CommandResult { exit_code: 2, stderr: "grain-ticket: {message}\n" }
}

test "a file or standard input gives the same ticket" with scenarios {
  with_tool(() => {
    result = run_command("loads.csv {corn}")
    expect result.exit_code == 0 and result.stderr == ""
    expect result.stdout.contains("  Payable bushels       894.20 bu   50,075 / 56\n")
    expect run_command("- {corn}", input: "{heading}{wet_load}") == result
  })
}

test "a refused load is reported, and the others are still paid" with scenarios {
  with_tool(() => {
    result = run_command("- {corn}", input: "{heading}100,500,900,15,1\n{wet_load}")
    expect result.exit_code == 1
    expect result.stderr
      == "grain-ticket: Load 100 (line 2): loaded weight 500 isn't above empty weight 900\n"
    expect result.stdout.contains("894.20 bu")
  })
}

test "the order has to name each deduction once" with scenarios {
  order = each(
    "dockage,moisture",
    "dockage,moisture,dockage",
    "dockage,moisture,handling,handling",
    "dockage,moisture,spills",
  )
  with_tool(() => {
    expect run_command("loads.csv {rates} --order {order}") == stopped_with(
      "--order must name dockage, moisture and handling once each, with commas between (see --help)"
    )
  })
}

test "terms that are missing, repeated or impossible give no ticket" with scenarios {
  with_tool(() => {
    expect run_command("loads.csv {rates}") == stopped_with("--order is needed (see --help)")
    expect run_command("loads.csv {corn} --shrink 2")
      == stopped_with("--shrink was given twice (see --help)")
    expect run_command("loads.csv {corn.replace("1.4", "-1.4")}")
      == stopped_with("--shrink must be 0 to 100 (see --help)")
    expect run_command("loads.csv {corn.replace("56", "0")}")
      == stopped_with("--pounds-per-bushel must be more than 0 (see --help)")
  })
}

test "a file that can't be read gives no ticket" with scenarios {
  with_tool(() => {
    expect run_command("missing {corn}") == stopped_with("\"missing\": no such file or folder")
    expect run_command("- {corn}", input: wet_load)
      == stopped_with("line 1: there's no column headed load")
  })
}

test "a reader that goes away ends the tool with 141" with scenarios {
  with_tool(() => {
    process = start_command("loads.csv {corn}")
    process.close_output()
    expect process.wait_for_exit(1m) == 141
  })
}

// The rest checks printed tickets as a farmer would, from SPEC.md's words and with none of the
// program's code. A percentage is a count of ten-thousandths here, and a rate is a count of
// hundred-millionths, so that it can hold one percentage times another.
type AnyPercent = Int where 0 <= it <= 1_000_000
type Weight = Int where 1 <= it <= 500_000
type BushelWeight = Int where 1 <= it <= 10_000
type ShrinkRate = Int where 0 <= it <= 30_000  // Higher rates would only refuse more of the loads.
type Truck { empty: Weight, grain: Weight, moisture: AnyPercent, dockage: AnyPercent }

type Buyer {
  standard: AnyPercent,
  shrink: ShrinkRate,
  handling: AnyPercent,
  per_bushel: BushelWeight,
  order: AnyOrder,
}

const whole_load = 10_000_000_000  // 100%, as a rate

table AnyOrder | words: Str {
  dmh          | "dockage,moisture,handling"
  dhm          | "dockage,handling,moisture"
  mdh          | "moisture,dockage,handling"
  mhd          | "moisture,handling,dockage"
  hdm          | "handling,dockage,moisture"
  hmd          | "handling,moisture,dockage"
}

fn written(units: Int, places: Int = 4) -> Text {
  digits = units.zero_pad(places + 1)
  "{digits[..digits.size - places]}.{digits[digits.size - places..]}"
}

fn divide_to_nearest(numerator: Int, denominator: Int) -> Int {
  numerator / denominator + if 2 * (numerator % denominator) >= denominator { 1 } else { 0 }
}

// A line's first word in lower case, and its figure. Bushels are in hundredths.
type Figure = (Text, Int)

// Returns the figures from Delivered on, or none for a load that has to be refused.
fn figures_by_hand(truck: Truck, buyer: Buyer) -> List<Figure>? {
  var figures: List<Figure> = [("delivered", truck.grain)], left: Int = truck.grain
  for word in buyer.order.words.split(',') {
    var rate = 0
    if word == "dockage" { rate = truck.dockage * 10_000 }
    if word == "handling" { rate = buyer.handling * 10_000 }
    if word == "moisture" and truck.moisture > buyer.standard {
      rate = (truck.moisture - buyer.standard) * buyer.shrink
    }

    if rate > whole_load { return none }
    pounds = divide_to_nearest(left * rate, whole_load)
    figures.push((word, pounds))
    left -= pounds
  }

  figures.push(("payable", left))
  figures.push(("payable", divide_to_nearest(left * 10_000, buyer.per_bushel)))
  figures
}

fn printed_figures(section: Str) -> List<Figure> {
  section.lines().filter_map(line => {
    words = line.words().list()
    unit_at = try words.find_where(word => word == "lb" or word == "bu")
    digits = words[unit_at - 1].replace(",", "").replace(".", "")
    some((words[0].lower_ascii(), digits.to_int() else panic("a figure is a number")))
  })
}

fn expect_to_add_back(figures: [Figure]) {
  expect figures[1..5].sum(figure => figure.1) == figures[0].1
}

test "a printed ticket checks out by hand" (trucks: List<Truck>, buyer: Buyer) with scenarios {
  var input = Text(heading)
  for at, truck in trucks {
    input += "T{at},{truck.empty + truck.grain},{truck.empty},"
    input += "{written(truck.moisture)},{written(truck.dockage)}\n"
  }

  arguments = "- --standard {written(buyer.standard)} --shrink {written(buyer.shrink)} "
    + "--handling {written(buyer.handling)} --pounds-per-bushel {written(buyer.per_bushel, 2)} "
    + "--order {buyer.order.words}"
  with_tool(() => {
    result = run_command(arguments, input: input)
    sections = result.stdout.split_text("\n\n").list()
    expect sections.size == trucks.size + 2

    var sums = [0; 6], refused = 0
    for at, truck in trucks {
      section = sections[at + 1]
      expect section.starts_with("Load T{at} (line {at + 2})\n")
      printed = printed_figures(section)
      expected = figures_by_hand(truck, buyer) else {
        expect section.contains("REFUSED") and printed.is_empty()
        refused += 1
        continue
      }

      expect printed[0].1 == truck.empty + truck.grain and printed[1].1 == truck.empty
      expect printed[2..] == expected
      expect_to_add_back(printed[2..])
      for row, figure in expected { sums[row] += figure.1 }
    }

    totals = printed_figures(sections[trucks.size + 1])
    expect totals.map(figure => figure.1) == sums
    expect_to_add_back(totals)
    expect result.stderr.lines().size == refused
    expect result.exit_code == if refused > 0 { 1 } else { 0 }
  })
}
