import ./loads
import ./samples { steep }

// Returns why there's no ticket, if there isn't.
fn fault_in(crop_headings: Str, lines: [Text]) -> Text? {
  file = "{crop_headings},load,farmer,loaded,empty,moisture,dockage\n{lines.join("\n")}"
  check(loads.read(file), steep) catch BadFile { reason } { return reason }
  none
}

fn mixed(line: Int, crop: Str, other_line: Int, other: Str) -> Text {
  "line {line} has crop \"{crop}\" and line {other_line} has \"{other}\", "
    + "so give each its terms with --terms"
}

fn loads_of(crops: [Str]) -> List<Text> { crops.map(crop => "{crop},A,Ann,80000,26000,18.5,2") }

// `kind` is 0 for a cell that names no crop.
table Crop   | cell: Str    | name: Str   | kind: Int {
  corn       | "corn"       | "corn"      | 1
  corn_upper | "\" CORN \"" | "CORN"      | 1
  soybeans   | "Soybeans"   | "Soybeans"  | 2
  seed_corn  | "corn seed"  | "corn seed" | 3
  nothing    | ""           | ""          | 0
  spaces     | " "          | ""          | 0
}

table Rest     | cells: Str                   | is_paid: Bool {
  ann          | "A,Ann,80000,26000,18.5,2"   | true
  bob          | "B,Bob,61240,24180,13.9,0.8" | true
  bad_moisture | "A,Ann,80000,26000,0.15,2"   | false
  too_wet      | "A,Ann,80000,26000,56,2"     | false
  totals       | "Total,,141240,50180,16,1"   | false
  missing_cell | "A,80000,26000,18.5,2"       | false
}

test "there's no ticket just when two paid loads name different crops" (
  entries: List<(Crop, Rest)>,
) {
  var named = List<(Int, Crop)>()
  for at, (crop, rest) in entries {
    if rest.is_paid and crop.kind != 0 { named.push((at + 2, crop)) }
  }

  lines = entries.map(((crop, rest)) => "{crop.cell},{rest.cells}")
  expected = named
    .first_where(((_, crop)) => crop.kind != named[0].1.kind)
    .map(((line, crop)) => mixed(named[0].0, named[0].1.name, line, crop.name))
  expect fault_in(each("crop", "CROP"), lines) == expected
  expect fault_in("crop year", lines) is none
}

test "loads have to agree in each column of crops, and on the first crop that they name" {
  expect fault_in("crop,Crop", loads_of(["corn,2026", "corn,", ",", "CORN,2026"])) is none
  expect fault_in("crop,Crop", loads_of(["corn,", ",corn"])) is none
  expect fault_in("crop,Crop", loads_of(["corn,corn", "corn,oats"])) == mixed(2, "corn", 3, "oats")
  expect fault_in("crop,Crop", loads_of(["corn,", ",oats"])) == mixed(2, "corn", 3, "oats")
}

test "a crop can't send control codes to the terminal" {
  expect fault_in("crop", loads_of(["corn", "\u{1b}[2J"])) == mixed(2, "corn", 3, "\u{fffd}[2J")
}
