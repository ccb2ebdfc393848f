// These tests run the real main on a simulated machine.
import server/scenarios { CommandResult, run_command, start_command, write_file }
import ./samples { day_heading, heading, three_crops }

const wet_line = "101,80000,26000,18.5,2\n"
const rates = "--standard 15 --shrink 1.4 --handling 0.5 --pounds-per-bushel 56"
const corn_options = "{rates} --order dockage,moisture,handling"

pub fn with_tool(scene: fn()) {
  scenarios.run(main, autostart: false, files: [("loads.csv", "{heading}{wet_line}")], scene)
}

fn stopped_with(message: Str) -> CommandResult {
  CommandResult { exit_code: 2, stderr: "grain-ticket: {message}\n" }
}

fn lines_with(words: [Str], text: Str) -> List<Text> {
  text.lines().filter(line => words.any(word => line.contains(word))).map(line => Text(line))
}

test "a file or standard input gives the same ticket" with scenarios {
  with_tool(() => {
    result = run_command("loads.csv {corn_options}")
    expect result.exit_code == 0 and result.stderr == ""
    expect result.stdout.contains("  Payable bushels       894.20 bu   50,075 / 56\n")
    expect run_command("- {corn_options}", input: "{heading}{wet_line}") == result
  })
}

test "a refused load is reported, and the others are still paid" with scenarios {
  with_tool(() => {
    result = run_command("- {corn_options}", input: "{heading}100,500,900,15,1\n{wet_line}")
    expect result.exit_code == 1
    expect result.stderr
      == "grain-ticket: Load 100 (line 2): loaded weight 500 isn't above empty weight 900\n"
    expect result.stdout.contains("894.20 bu")
  })
}

test "the order has to name each deduction once" with scenarios {
  order = each(
    "dockage,moisture",
    "dockage,moisture,dockage",
    "dockage,moisture,handling,handling",
    "dockage,moisture,spills",
  )
  with_tool(() => {
    expect run_command("loads.csv {rates} --order {order}") == stopped_with(
      "--order must name dockage, moisture and handling once each, with commas between (see --help)"
    )
  })
}

test "terms that are missing, repeated or impossible give no ticket" with scenarios {
  with_tool(() => {
    expect run_command("loads.csv {rates}") == stopped_with("--order is needed (see --help)")
    expect run_command("loads.csv {corn_options} --shrink 2")
      == stopped_with("--shrink was given twice (see --help)")
    expect run_command("loads.csv {corn_options.replace("1.4", "-1.4")}")
      == stopped_with("--shrink must be 0 to 100 (see --help)")
    expect run_command("loads.csv {corn_options.replace("56", "0")}")
      == stopped_with("--pounds-per-bushel must be more than 0 (see --help)")
  })
}

test "terms with too many decimals are refused, and never rounded" with scenarios {
  (option, value, places) = each(
    ("--standard", "15.00001", 4),
    ("--shrink", "1.40001", 4),
    ("--handling", "0.50001", 4),
    ("--pounds-per-bushel", "56.001", 2),
  )
  var words = corn_options.words().list()
  at = try words.find(option)
  words[at + 1] = value
  with_tool(() => {
    expect run_command("loads.csv {words.join(" ")}") == stopped_with(
      "{option} has to be a number with at most {places} decimal places (see --help)"
    )
  })
}

test "a reading may have further zeros or an exponent, and a weight only zeros" with scenarios {
  lines = """
    1,"80,000",26000.0,18.50000,2
    2,80000,26000,1e1,2
    3,80000,26.000,18.5,2
    4,8e4,26000,18.5,2
    5,80000,26000,18.50001,2
    """
  with_tool(() => {
    result = run_command("- {corn_options}", input: heading + lines)
    expect result.exit_code == 1 and result.stderr.contains("26.000")
    expect lines_with([", dockage", "REFUSED", "Payable bushels"], result.stdout) == [
      "  Moisture 18.5%, dockage 2%",
      "  Payable bushels       894.20 bu   50,075 / 56",
      "  Moisture 10%, dockage 2%",
      "  Payable bushels       940.27 bu   52,655 / 56",
      "  REFUSED: empty weight \"26.000\" isn't whole pounds from 1 to 1,000,000",
      "  REFUSED: loaded weight \"8e4\" isn't whole pounds from 1 to 1,000,000",
      "  REFUSED: moisture \"18.50001\" isn't a percentage from 1 to 60, with up to 4 decimals",
      "Total of 2 loads, leaving out 3 REFUSED",
      "  Payable bushels     1,834.47 bu   the sum of the loads' bushels",
    ]
  })
}

test "--moisture-step rounds moisture up" with scenarios {
  step = each("0.5", ".50")
  with_tool(() => {
    result = run_command(
      "- {corn_options} --moisture-step {step}",
      input: "{heading}101,80000,26000,18.2,2",
    )
    expect result.exit_code == 0 and result.stderr == ""
    expect result.stdout.contains("Moisture is rounded up to a multiple of 0.5%\n")
    expect result.stdout.contains("  Moisture 18.2% (taken as 18.5%), dockage 2%\n")
    expect result.stdout.contains("  Payable bushels       894.20 bu   50,075 / 56\n")
  })
}

test "a step has to be one of the four, given once, beside the five options" with scenarios {
  with_tool(() => {
    for step in ["0.3", "0", "-0.5", "0.05", "0.2", "0.5001", "0.75", "2"] {
      expect run_command("loads.csv {corn_options} --moisture-step {step}")
        == stopped_with("--moisture-step: must be 0.1, 0.25, 0.5 or 1 (see --help)")
    }

    expect run_command("loads.csv {corn_options} --moisture-step 0.50001") == stopped_with(
      "--moisture-step has to be a number with at most 4 decimal places (see --help)"
    )
    expect run_command("loads.csv {corn_options} --moisture-step 1 --moisture-step 1")
      == stopped_with("--moisture-step was given twice (see --help)")
    expect run_command("loads.csv --moisture-step 1")
      == stopped_with("--standard is needed (see --help)")
  })
}

test "a file that can't be read gives no ticket" with scenarios {
  with_tool(() => {
    expect run_command("missing {corn_options}")
      == stopped_with("\"missing\": no such file or folder")
    expect run_command("- {corn_options}", input: wet_line)
      == stopped_with("line 1: there's no column headed load")
  })
}

test "two files that were joined give no ticket if their columns differ" with scenarios {
  other_file = "load,loaded,empty,dockage,moisture\n102,80000,26000,2,18.5\n"
  with_tool(() => {
    expect run_command("- {corn_options}", input: "{heading}{wet_line}{other_file}")
      == stopped_with("line 3: this heading's columns aren't the same as the first heading's")
  })
}

test "spaces outside its quotes don't hide a later heading" with scenarios {
  other_file = """
    "load", "loaded", "empty", "dockage", "moisture"
    2, 80000, 26000, 2, 18.5
    """
  other_day = """
    "farmer", "load", "crop", "loaded", "empty", "moisture", "dockage"
    Bob, 2, corn, 80000, 26000, 18.5, 2
    """
  stopped = stopped_with("line 3: this heading can't be split: an unquoted cell contains a quote")
  with_tool(() => {
    expect run_command("- {corn_options}", input: "{heading}{wet_line}{other_file}") == stopped
    expect run_day(day_file + other_day) == stopped
  })
}

test "joined files give no ticket if their ignored columns are in another order" with scenarios {
  joined = """
    load,loaded,empty,moisture,dockage,date,time
    1,80000,26000,18.5,2,1/5,9:00
    load,loaded,empty,moisture,dockage,time,date
    1,80000,26000,18.5,2,9:00,1/5
    """
  with_tool(() => {
    expect run_command("- {corn_options}", input: joined)
      == stopped_with("line 3: this heading's columns aren't the same as the first heading's")
  })
}

test "a later heading with just three names is found, though one is stuck to a load"
    with scenarios {
  lines = "1,80000,26000,18.5,2load,gross,tare,dockage,moisture\n2,80000,26000,2,18.5\n"
  with_tool(() => {
    expect run_command("- {corn_options}", input: heading + lines)
      == stopped_with("line 2: this heading's columns aren't the same as the first heading's")
  })
}

test "a load's note doesn't make it a heading, even if its moisture is unreal" with scenarios {
  file = """
    load,loaded,empty,moisture,dockage,note
    1,80000,26000,0.185,2,"loaded, empty, moisture, dockage"
    2,80000,26000,18.5,2,"loaded, empty, moisture, dockage"
    """
  with_tool(() => {
    result = run_command("- {corn_options}", input: file)
    expect result.exit_code == 1 and result.stderr.contains("Load 1 (line 2): moisture \"0.185\"")
    expect result.stdout.contains("Total of 1 load, leaving out 1 REFUSED\n")
    expect result.stdout.ends_with(" 894.20 bu   the sum of the loads' bushels\n")
  })
}

test "a reader that goes away ends the tool with 141" with scenarios {
  with_tool(() => {
    process = start_command("loads.csv {corn_options}")
    process.close_output()
    expect process.wait_for_exit(1m) == 141
  })
}

const day_file = "{day_heading}101,Hill Farm,corn,80000,26000,18.5,2\n"

pub fn run_day(file: Str, terms_file: Str = three_crops) -> CommandResult {
  write_file("terms.csv", terms_file)
  run_command("- --terms terms.csv", input: file)
}

test "--terms settles a day, from a file or standard input" with scenarios {
  with_tool(() => {
    result = run_day(day_file)
    expect result.exit_code == 0 and result.stderr == ""
    expect result.stdout.starts_with("GRAIN TICKET\nFarmer Hill Farm, crop corn\n")
    expect result.stdout.ends_with("Total of 1 load\n  Amount due         $3,675.16\n")

    write_file("day.csv", day_file)
    expect run_command("day.csv --terms terms.csv") == result
  })
}

test "without --terms, loads of two crops give no ticket" with scenarios {
  others = "102,Creek Farm,corn,61240,24180,13.9,0.8\n103,Hill Farm,soybeans,80000,26000,15,1\n"
  with_tool(() => {
    expect run_command("- {corn_options}", input: day_file + others) == stopped_with(
      "line 2 has crop \"corn\" and line 4 has \"soybeans\", so give each its terms with --terms"
    )
  })
}

test "loads that fill different columns of crops have to name the same crop" with scenarios {
  file = """
    load,loaded,empty,moisture,dockage,crop,Crop
    1,80000,26000,18.5,2,corn,
    2,61240,24180,13.9,0.8,,CORN
    """
  with_tool(() => {
    result = run_command("- {corn_options}", input: file)
    expect result.exit_code == 0 and result.stderr == ""
    expect result.stdout.ends_with(" 1,547.41 bu   the sum of the loads' bushels\n")
    expect run_command("- {corn_options}", input: file.replace("CORN", "oats")) == stopped_with(
      "line 2 has crop \"corn\" and line 3 has \"oats\", so give each its terms with --terms"
    )
  })
}

test "farmers may share a ticket, and only paid loads' crops count" with scenarios {
  joined = """
    date,load,farmer,crop,loaded,empty,moisture,dockage
    1/5,101,Hill Farm,corn,80000,26000,18.5,2
    1/5,102,Creek Farm,CORN,61240,24180,13.9,0.8
    \u{feff}"DATE", Load ,Farmer,Crop,loaded,empty,moisture,dockage
    1/6,103,Hill Farm,,70000,26000,16,1
    1/6,104,Hill Farm,soybeans,80000,26000,0.15,1
    ,Total,,all,291240,102180,16,1
    """
  with_tool(() => {
    result = run_command("- {corn_options}", input: joined)
    expect result.exit_code == 1
    expect result.stdout.contains("Total of 3 loads, leaving out 3 REFUSED\n")
    expect result.stdout.ends_with(" 2,310.54 bu   the sum of the loads' bushels\n")
    expect result == run_command("- {corn_options}", input: joined.replace("rop,", "rate,"))
  })
}

test "a line with no ticket is reported, and the others are still paid" with scenarios {
  with_tool(() => {
    result = run_day("{day_file}102,Hill Farm,oats,50000,20000,12,1")
    expect result.exit_code == 1
    expect result.stderr
      == "grain-ticket: Load 102 (line 3): there are no terms for crop \"oats\"\n"
    expect result.stdout.ends_with("leaving out 1 REFUSED\n  Amount due         $3,675.16\n")
  })
}

test "a day reports its refusals in the printed order, with no control codes" with scenarios {
  lines = """
    1,Hill\u{1b}Farm,CORN,80000,26000,18.5,2
    load,farmer,crop,loaded,empty,moisture,dockage
    1,HILL\u{1b}FARM,corn,80000,26000,18.5,2
    2,Creek Farm,Oats\u{1b},50000,20000,12,1
    """
  with_tool(() => {
    result = run_day(day_heading + lines)
    expect result.exit_code == 1
    expect result.stderr.lines() == [
      "grain-ticket: Load 1 (line 4): this line repeats line 2",
      "grain-ticket: Load load (line 3): there are no terms for crop \"crop\"",
      "grain-ticket: Load 2 (line 5): there are no terms for crop \"Oats\u{fffd}\"",
    ]
    expect lines_with(["Farmer", "Oats"], result.stdout) == [
      "Farmer Hill\u{fffd}Farm, crop corn",
      "  REFUSED: there are no terms for crop \"Oats\u{fffd}\"",
      "Farmer Hill\u{fffd}Farm, 1 load, leaving out 1 REFUSED",
    ]
    expect result.stdout.ends_with("leaving out 3 REFUSED\n  Amount due         $3,675.16\n")
  })
}

test "terms with only headings refuse every load" with scenarios {
  with_tool(() => {
    result = run_day("{day_heading}1,Hill Farm,Corn,80000,26000,18.5,2\n", three_crops.lines()[0])
    expect result.exit_code == 1
    expect result.stderr == "grain-ticket: Load 1 (line 2): there are no terms for crop \"Corn\"\n"
    expect result.stdout == """
      NOT ON ANY TICKET

      Load 1 (line 2)
        REFUSED: there are no terms for crop "Corn"
      \u{c}
      DAY SUMMARY

      Total of 0 loads, leaving out 1 REFUSED
        Amount due             $0.00

      """
  })
}

test "a price may have an exponent, and a step charges no drying on dry grain" with scenarios {
  terms_file = """
    crop,standard,shrink,handling,pounds-per-bushel,order,price,drying,moisture-step
    corn,15.5,1.4,0.5,56,"dockage,moisture,handling",425e-2,0.04,1
    """
  lines = """
    1,Hill Farm,corn,80000,26000,14.2,2
    2,Hill Farm,corn,80000,26000,15.2,2
    3,Hill Farm,corn,80000,26000,15.5,2
    4,Hill Farm,corn,80000,26000,15.6,2
    """
  with_tool(() => {
    result = run_day(day_heading + lines, terms_file)
    expect result.exit_code == 0 and result.stderr == ""
    expect lines_with([", dockage", " x $"], result.stdout) == [
      "  Moisture 14.2% (taken as 15%), dockage 2%",
      "  Amount due         $3,996.15      940.27 x $4.25",
      "  Moisture 15.2%, dockage 2%",
      "  Amount due         $3,996.15      940.27 x $4.25",
      "  Moisture 15.5%, dockage 2%",
      "  Amount due         $3,996.15      940.27 x $4.25",
      "  Moisture 15.6% (taken as 16%), dockage 2%",
      "  Amount due         $3,949.55      933.70 x $4.23 ($4.25 less 0.5 over x $0.04)",
    ]
    expect result.stdout.ends_with("Total of 4 loads\n  Amount due        $15,938.00\n")
  })
}

test "--terms can't be given with another term, twice or as -" with scenarios {
  with_tool(() => {
    for option in "{corn_options} --moisture-step 0.5".words().list().chunks(2) {
      expect run_command("loads.csv --terms terms.csv {option.join(" ")}")
        == stopped_with("--terms can't be given with {option[0]} (see --help)")
    }

    expect run_command("loads.csv --terms a --terms b")
      == stopped_with("--terms was given twice (see --help)")
    expect run_command("loads.csv --terms -", input: three_crops) == stopped_with(
      "--terms: - isn't accepted in place of a file. "
        + "For a file with that name, write ./- (see --help)"
    )
  })
}

test "bad terms give no output, even if no load has their crop" with scenarios {
  wheat_again = "Wheat,13.5,1.2,0.25,60,\"dockage,handling,moisture\",6.1,0\n"
  with_tool(() => {
    expect run_day(day_file, three_crops + wheat_again)
      == stopped_with("terms.csv: line 5: crop \"Wheat\" already has terms on line 4")
    expect run_day(day_file, three_crops.replace("4.25", "425")) == stopped_with(
      "terms.csv: line 2: price \"425\" isn't dollars from 0 to 100, with up to 4 decimals"
    )
    expect run_command("loads.csv --terms missing")
      == stopped_with("\"missing\": no such file or folder")
  })
}

test "a bad step gives no output, even if no load has its crop" with scenarios {
  terms_file = """
    crop,standard,shrink,handling,pounds-per-bushel,order,price,drying,moisture-step
    corn,15,1.4,0.5,56,"dockage,moisture,handling",4.25,0.04,0.5
    oats,14,1.2,0,32,"dockage,moisture,handling",3.5,0.03,0
    """
  with_tool(() => {
    expect run_day(day_file, terms_file)
      == stopped_with("terms.csv: line 3: moisture-step \"0\" isn't 0.1, 0.25, 0.5 or 1")
  })
}

test "a misspelled heading for the step gives no output" with scenarios {
  name = each("moisture_step", "moisture step")
  terms_file = """
    crop,standard,shrink,handling,pounds-per-bushel,order,price,drying,{name}
    corn,15,1.4,0.5,56,"dockage,moisture,handling",4.25,0.04,1
    """
  with_tool(() => {
    expect run_day(day_file.replace("18.5", "18.2"), terms_file) == stopped_with(
      "terms.csv: line 1: heading \"{name}\" has step in it, but isn't moisture-step"
    )
  })
}

test "a standard that was saved as a fraction gives no output" with scenarios {
  with_tool(() => {
    expect run_day(day_file, three_crops.replace("15,1.4,0.5", "0.15,0.014,0.005"))
      == stopped_with("terms.csv: line 2: standard \"0.15\" isn't 0, or a percentage from 1 to 100")
    expect run_command("loads.csv {corn_options.replace("15", "0.9999")}")
      == stopped_with("--standard: must be 0, or a percentage from 1 to 100 (see --help)")
  })
}

test "a standard of 0 buys dry matter, and one of 1 is believed" with scenarios {
  terms_file = """
    crop,standard,shrink,handling,pounds-per-bushel,order,price,drying,note
    silage,0,1,0,100,"dockage,moisture,handling",6,0,dry matter
    meal,1%,1,0,100,"dockage,moisture,handling",10,0,no step
    """
  file = """
    load,farmer,crop,loaded,empty,moisture,dockage
    101,Hill Farm,silage,80000,26000,60,0
    102,Hill Farm,meal,76000,26000,11,0
    """
  with_tool(() => {
    result = run_day(file, terms_file)
    expect result.exit_code == 0 and result.stderr == ""
    expect result.stdout.contains(" 32,400 lb   60% of 54,000 (60 over x 1%)\n")
    expect result.stdout.contains(" 5,000 lb   10% of 50,000 (10 over x 1%)\n")
    expect result.stdout.ends_with("Total of 2 loads\n  Amount due         $5,796.00\n")
  })
}

test "a day's file with no column of farmers gives no output" with scenarios {
  with_tool(() => {
    expect run_day("load,crop,loaded,empty,moisture,dockage\n101,corn,80000,26000,18.5,2\n")
      == stopped_with("line 1: there's no column headed farmer")
  })
}
