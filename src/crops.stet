// Reads the file of terms: a CSV file with a heading line, and then a crop on each line.
import ./grain {
  FourPlaces, MoistureStep, Order, Percent, PoundsPerBushel, Price, Pricing, Standard, Terms,
  TwoPlaces,
}
import ./sheet { BadLine, bad_line, find_column, is_headed, percent_in, split_cells }

pub data Crop { line: Size, name: Text, terms: Terms }

// The crops are in the file's order.
pub type Crops { pub readonly by_name: Map<Text, Crop> }
  claim every key, crop in @by_name { key == crop.name.lower_ascii() }

// Where each column is, and how many there are.
type Columns {
  count: Size,
  crop: Size,
  standard: Size,
  shrink: Size,
  handling: Size,
  pounds_per_bushel: Size,
  order: Size,
  price: Size,
  drying: Size,
  moisture_step: Size?,
}
  claim every at in [
    @crop,
    @standard,
    @shrink,
    @handling,
    @pounds_per_bushel,
    @order,
    @price,
    @drying,
  ] {
    at < @count
  }
  claim if @moisture_step is some(at) { at < @count }

// This column is optional, so a misspelled heading would otherwise pass for an extra column.
fn find_step_column(headings: [Text]) -> Size? {
  misspelled = headings.first_where(heading => {
    heading.lower_ascii().contains("step") and not heading.equals_no_case_ascii("moisture-step")
  })

  if misspelled is some(heading) {
    fail BadLine { reason: "heading \"{heading}\" has step in it, but isn't moisture-step" }
  }

  if not headings.any(heading => heading.equals_no_case_ascii("moisture-step")) { return none }
  find_column(headings, "moisture-step")
}

fn read_columns(line: Str) -> Columns {
  // No term is taken from another's column.
  claim if succeeds {
    cells = split_cells(line)
    result.count == cells.size
      and is_headed(cells, result.crop, "crop")
      and is_headed(cells, result.standard, "standard")
      and is_headed(cells, result.shrink, "shrink")
      and is_headed(cells, result.handling, "handling")
      and is_headed(cells, result.pounds_per_bushel, "pounds-per-bushel")
      and is_headed(cells, result.order, "order")
      and is_headed(cells, result.price, "price")
      and is_headed(cells, result.drying, "drying")
  }

  // A column of steps is never overlooked.
  claim if succeeds {
    cells = split_cells(line)
    if result.moisture_step is some(at) {
      is_headed(cells, at, "moisture-step")
    } else {
      every cell in cells { not cell.equals_no_case_ascii("moisture-step") }
    }
  }

  // Nor is one that's headed another way: any heading that speaks of a step is the one that's read.
  claim if succeeds {
    every at, cell in split_cells(line) {
      if cell.lower_ascii().contains("step") { result.moisture_step == at }
    }
  }

  headings = split_cells(line)
  Columns {
    count: headings.size,
    crop: find_column(headings, "crop"),
    standard: find_column(headings, "standard"),
    shrink: find_column(headings, "shrink"),
    handling: find_column(headings, "handling"),
    pounds_per_bushel: find_column(headings, "pounds-per-bushel"),
    order: find_column(headings, "order"),
    price: find_column(headings, "price"),
    drying: find_column(headings, "drying"),
    moisture_step: find_step_column(headings),
  }
}

fn read_percent(cell: Str, what: Str) -> Percent {
  sheet.parse_percent(cell)
    else fail BadLine { reason: sheet.not_a_percentage(cell, what, "0 to 100") }
}

fn read_standard(cell: Str) -> Standard {
  Standard.of(read_percent(cell, "standard"))
    else fail BadLine { reason: "standard \"{cell}\" isn't 0, or a percentage from 1 to 100" }
}

fn read_pounds_per_bushel(cell: Str) -> PoundsPerBushel {
  if TwoPlaces.read(cell) is some(number) and PoundsPerBushel.of(number) is some(pounds) {
    return pounds
  }

  fail BadLine {
    reason: "pounds-per-bushel \"{cell}\" isn't a number above 0, with up to 2 decimals",
  }
}

fn read_order(cell: Str) -> Order {
  grain.parse_order(cell) else fail BadLine {
    reason: "order \"{cell}\" doesn't name dockage, moisture and handling once each",
  }
}

fn read_moisture_step(cells: [Text], columns: Columns) -> MoistureStep? {
  cell = cells[try columns.moisture_step]
  if cell.is_empty() { return none }
  if sheet.parse_percent(cell) is some(number) and MoistureStep.of(number) is some(step) {
    return step
  }

  fail BadLine { reason: "moisture-step \"{cell}\" isn't 0.1, 0.25, 0.5 or 1" }
}

fn read_price(cell: Str, what: Str) -> Price {
  if FourPlaces.read(cell.trim_prefix("$")) is some(number) and Price.of(number) is some(price) {
    return price
  }

  fail BadLine { reason: "{what} \"{cell}\" isn't dollars from 0 to 100, with up to 4 decimals" }
}

spec fn dollars_in(cell: Text) -> FourPlaces? { FourPlaces.read(cell.trim_prefix("$")) }

spec fn is_step_as_written(step: MoistureStep?, cells: [Text], columns: Columns) -> Bool {
  if columns.moisture_step is some(at) and cells.get(at) is some(cell) and cell.size > 0 {
    step is some(points) and percent_in(cell) == points
  } else {
    step is none
  }
}

spec fn is_as_written(crop: Crop, cells: [Text], columns: Columns) -> Bool {
  cells.size == columns.count
    and cells[columns.crop] == crop.name
    and percent_in(cells[columns.standard]) == crop.terms.standard
    and percent_in(cells[columns.shrink]) == crop.terms.shrink_per_point
    and percent_in(cells[columns.handling]) == crop.terms.handling
    and TwoPlaces.read(cells[columns.pounds_per_bushel]) == crop.terms.pounds_per_bushel
    and is_step_as_written(crop.terms.moisture_step, cells, columns)
    and crop.terms.pricing is some(pricing)
    and dollars_in(cells[columns.price]) == pricing.price
    and dollars_in(cells[columns.drying]) == pricing.drying_per_point
}

fn read_crop(line: Size, text: Str, columns: Columns) -> Crop {
  claim if succeeds {
    result.line == line and is_as_written(result, split_cells(text), columns)
  }

  cells = split_cells(text)
  sheet.check_cell_count(cells, columns.count)
  name = cells[columns.crop]
  if name.is_empty() { fail BadLine { reason: "the crop has no name" } }

  terms = Terms {
    standard: read_standard(cells[columns.standard]),
    shrink_per_point: read_percent(cells[columns.shrink], "shrink"),
    handling: read_percent(cells[columns.handling], "handling"),
    pounds_per_bushel: read_pounds_per_bushel(cells[columns.pounds_per_bushel]),
    order: read_order(cells[columns.order]),
    moisture_step: read_moisture_step(cells, columns),
    pricing: Pricing {
      price: read_price(cells[columns.price], "price"),
      drying_per_point: read_price(cells[columns.drying], "drying"),
    },
  }

  Crop { line, name, terms }
}

// Whether the line at `at` is blank, or is a crop that's kept under its name.
spec fn is_kept(lines: [Str], at: Int, columns: Columns, crops: Map<Text, Crop>) -> Bool {
  not sheet.is_filled(lines[at])
    or (read_crop(at + 1, lines[at], columns) returns crop
      and crops.get(crop.name.lower_ascii()) == crop)
}

// One bad line spoils the whole file, whether or not any load has its crop.
pub fn read(file: [u8]) -> Crops {
  claim never panics

  // No line is skipped as bad, and none replaces another's terms.
  claim if succeeds {
    all = sheet.lines_of(file)
    top = sheet.find_heading(all)
    every at in top + 1..all.size { is_kept(all, at, read_columns(all[top]), result.by_name) }
  }

  lines = sheet.lines_of(file)
  heading_at = sheet.find_heading(lines)
  columns = read_columns(lines[heading_at]) catch e { fail bad_line(heading_at + 1, e.reason) }

  var crops = Map<Text, Crop>()
  for at in heading_at + 1..lines.size {
    invariant every done in heading_at + 1..at { is_kept(lines, done, columns, crops) }

    if sheet.is_empty_row(lines[at]) { continue }
    crop = read_crop(at + 1, lines[at], columns) catch e { fail bad_line(at + 1, e.reason) }
    key = crop.name.lower_ascii()
    if crops.get(key) is some(first) {
      fail bad_line(at + 1, "crop \"{crop.name}\" already has terms on line {first.line}")
    }

    crops[key] = crop
  }

  Crops { by_name: crops }
}
