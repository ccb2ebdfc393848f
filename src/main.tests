// These tests run the real main on a simulated machine.
import server/scenarios { CommandResult, run_command, start_command }

const heading = "load,loaded,empty,moisture,dockage\n"
const wet_load = "101,80000,26000,18.5,2\n"
const rates = "--standard 15 --shrink 1.4 --handling 0.5 --pounds-per-bushel 56"
const corn = "{rates} --order dockage,moisture,handling"

fn with_tool(scene: fn()) {
  scenarios.run(main, autostart: false, files: [("loads.csv", "{heading}{wet_load}")], scene)
}

fn stopped_with(message: Str) -> CommandResult {
  CommandResult { exit_code: 2, stderr: "grain-ticket: {message}\n" }
}

test "a file or standard input gives the same ticket" with scenarios {
  with_tool(() => {
    result = run_command("loads.csv {corn}")
    expect result.exit_code == 0 and result.stderr == ""
    expect result.stdout.contains("  Payable bushels       894.20 bu   50,075 / 56\n")
    expect run_command("- {corn}", input: "{heading}{wet_load}") == result
  })
}

test "a refused load is reported, and the others are still paid" with scenarios {
  with_tool(() => {
    result = run_command("- {corn}", input: "{heading}100,500,900,15,1\n{wet_load}")
    expect result.exit_code == 1
    expect result.stderr
      == "grain-ticket: Load 100 (line 2): loaded weight 500 isn't above empty weight 900\n"
    expect result.stdout.contains("894.20 bu")
  })
}

test "the order has to name each deduction once" with scenarios {
  order = each(
    "dockage,moisture",
    "dockage,moisture,dockage",
    "dockage,moisture,handling,handling",
    "dockage,moisture,spills",
  )
  with_tool(() => {
    expect run_command("loads.csv {rates} --order {order}") == stopped_with(
      "--order must name dockage, moisture and handling once each, with commas between (see --help)"
    )
  })
}

test "terms that are missing, repeated or impossible give no ticket" with scenarios {
  with_tool(() => {
    expect run_command("loads.csv {rates}") == stopped_with("--order is needed (see --help)")
    expect run_command("loads.csv {corn} --shrink 2")
      == stopped_with("--shrink was given twice (see --help)")
    expect run_command("loads.csv {corn.replace("1.4", "-1.4")}")
      == stopped_with("--shrink must be 0 to 100 (see --help)")
    expect run_command("loads.csv {corn.replace("56", "0")}")
      == stopped_with("--pounds-per-bushel must be more than 0 (see --help)")
  })
}

test "a file that can't be read gives no ticket" with scenarios {
  with_tool(() => {
    expect run_command("missing {corn}") == stopped_with("\"missing\": no such file or folder")
    expect run_command("- {corn}", input: wet_load)
      == stopped_with("line 1: there's no column headed load")
  })
}

test "a reader that goes away ends the tool with 141" with scenarios {
  with_tool(() => {
    process = start_command("loads.csv {corn}")
    process.close_output()
    expect process.wait_for_exit(1m) == 141
  })
}
