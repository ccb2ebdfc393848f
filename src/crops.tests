import ./sheet { BadFile }

const heading = "crop,standard,shrink,handling,pounds-per-bushel,order,price,drying\n"
const corn_line = "corn,15,1.4,0.5,56,\"dockage,moisture,handling\",4.25,0.04\n"

fn corn_with(column: Str, cell: Str) -> Text {
  var cells = split_cells(corn_line.trim())
  cells[find_column(split_cells(heading.trim()), column)] = cell
  heading + cells.map(text => "\"{text}\"").join(",")
}

test "a spreadsheet's file is read, whatever its columns' order" {
  file = "\u{feff}\r\nPrice,Drying,CROP,Note,Order,Pounds-Per-Bushel,Handling,Shrink,Standard\r\n"
    + ",,,\r\n$2.0025,$0.2, Feed oats ,salvage,\"handling, moisture,dockage\",32.5,0.5%,1%,14%"
  terms = Terms {
    standard: 14,
    shrink_per_point: 1,
    handling: 0.5,
    pounds_per_bushel: 32.5,
    order: [:handling, :moisture, :dockage],
    pricing: Pricing { price: 2.0025, drying_per_point: 0.2 },
  }

  expect read(file).by_name.keys() == ["feed oats"]
  expect read(file).by_name.values() == [Crop { line: 4, name: "Feed oats", terms }]
}

test "a price is read back as it was written" (price: Price) {
  limit = each(Price(0), 100, price)
  crops = read(corn_with("price", "{each("", "$")}{limit}"))
  expect crops.by_name["corn"].terms.pricing == Pricing { price: limit, drying_per_point: 0.04 }
}

test "dollars have to be in their range, and are never rounded" {
  column = each("price", "drying")
  cell = each("", "$", "$$4", "4$", "4%", "-0.01", "$-1", "100.0001", "4.25001", "4,25")
  reason = "line 2: {column} \"{cell}\" isn't dollars from 0 to 100, with up to 4 decimals"
  expect read(corn_with(column, cell)) fails BadFile { reason: "{reason}" }
}

test "a percentage follows its option's rule" {
  column = each("standard", "shrink", "handling")
  cell = each("", "$1", "1%%", "-1", "100.0001", "1.00001")
  expect read(corn_with(column, cell)) fails BadFile {
    reason: "line 2: {column} \"{cell}\" isn't a percentage from 0 to 100, with up to 4 decimals",
  }
}

type Fraction = FourPlaces where 0 < it < 1

test "a standard above 0 and below 1 is a bad line" (fraction: Fraction) {
  cell = "{each(Fraction(0.0001), 0.9999, fraction)}{each("", "%")}"
  expect read(corn_with("standard", cell)) fails BadFile {
    reason: "line 2: standard \"{cell}\" isn't 0, or a percentage from 1 to 100",
  }
}

test "any other standard is read back as it was written" (any_standard: Standard) {
  standard = each(Standard(0), 1, 100, any_standard)
  crops = read(corn_with("standard", "{standard}{each("", "%")}"))
  expect crops.by_name["corn"].terms.standard == standard
}

test "the pounds per bushel follow their option's rule" {
  cell = each("", "0", "-56", "56.001", "56%")
  expect read(corn_with("pounds-per-bushel", cell)) fails BadFile {
    reason: "line 2: pounds-per-bushel \"{cell}\" isn't a number above 0, with up to 2 decimals",
  }
}

test "the order follows its option's rule" {
  cell = each("", "dockage,moisture", "dockage,moisture,dockage", "Dockage,moisture,handling")
  expect read(corn_with("order", cell)) fails BadFile {
    reason: "line 2: order \"{cell}\" doesn't name dockage, moisture and handling once each",
  }
}

fn step_of(cell: Str) -> MoistureStep? {
  read("Moisture-Step,{heading}\"{cell}\",{corn_line}").by_name["corn"].terms.moisture_step
}

test "a crop has a step only if its cell has one" {
  expect read(heading + corn_line).by_name["corn"].terms.moisture_step is none
  expect step_of("") is none and step_of(" ") is none
  expect step_of("0.10") == 0.1 and step_of(".25") == 0.25
  expect step_of("0.5%") == 0.5 and step_of("1") == 1
}

test "any other step is a bad line" {
  cell = each("0", "0.3", "0.75", "2", "-0.5", "0.50001", "0,5", "%", "half")
  expect step_of(cell) fails BadFile {
    reason: "line 2: moisture-step \"{cell}\" isn't 0.1, 0.25, 0.5 or 1",
  }
}

test "there's one column of steps at most" {
  expect read("moisture-step,MOISTURE-STEP,{heading}") fails BadFile {
    reason: "line 1: more than one column is headed moisture-step",
  }
}

test "any other heading with step in it is a bad line, even beside the right one" {
  name = each("Moisture_Step", "STEP", "moisture-steps", "moisture - step", "Stephen's note")
  beside = each("", "moisture-step,")
  expect read("{beside}{name},{heading}") fails BadFile {
    reason: "line 1: heading \"{name}\" has step in it, but isn't moisture-step",
  }
}

test "other extra columns are ignored, whatever is under them" {
  expect read("moisture,steep,{heading}1,no step,{corn_line}").by_name.values()
    == read(heading + corn_line).by_name.values()
}

test "one bad line spoils the file" {
  (line, reason) = each(
    (corn_line.replace("corn", " "), "the crop has no name"),
    (corn_line.replace("corn", "CORN"), "crop \"CORN\" already has terms on line 2"),
    (corn_line.replace("\"", ""), "the line has 10 cells, and the heading has 8"),
    (Text("oats"), "the line has 1 cell, and the heading has 8"),
    (Text("\"oats"), "a quote isn't closed"),
  )
  expect read("{heading}{corn_line}\n{line}") fails BadFile { reason: "line 4: {reason}" }
}

test "a file needs text and its headings, but no crops" {
  expect read([0xff]) fails BadFile { reason: "the file isn't UTF-8 text" }
  expect read("\n") fails BadFile { reason: "the file is empty" }
  expect read(heading.replace(",drying", "")) fails BadFile {
    reason: "line 1: there's no column headed drying",
  }

  expect read(heading).by_name.is_empty()
}
