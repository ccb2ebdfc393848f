// Reads one line of a file of loads.
import ./grain { Load, Moisture, Percent, ScaleWeight, max_pounds }
import ./load_columns { Columns, Scope, read_columns }
import ./sheet { not_a_percentage, parse_percent, percent_in, split_cells }

// The name, farmer and crops are as the line spells them, and are empty if it doesn't give them.
pub data Row {
  line: Size,
  name: Text = "",
  farmer: Text = "",
  crops: List<Text> = [],  // its cell in each column that's headed `crop`
  readings: Readings,
}

pub type Readings = possible(Load, RepeatKey) | impossible(Fault, reason: Text)

// Loads with the same key are repeats. It has every cell of the line, with a day's farmer and crop
// in lower case. It's frozen so that a batch and a ticket can share it without copying the cells.
pub type RepeatKey { cells: Frozen<List<Text>> }

pub type Fault =
  | malformed        // The line can't be split into a cell for each heading.
  | unreal_moisture  // Its only fault is moisture from 0 to 100 that no grain has.
  | bad_cell         // Anything else is wrong with its name or its readings.

// The first crop that a row names, or "" if it names none.
pub fn Row.crop(self) -> Str {
  claim if @crops.find_where(cell => cell.size > 0) is some(at) {
    result == @crops[at]
  } else {
    result == ""
  }

  @crops.first_where(cell => not cell.is_empty()) else ""
}

// Commas count only between thousands, since 800,5 may mean 800.5. Zeros may follow a point, except
// as in 26.000, which may mean 26,000.
fn parse_weight(cell: Str) -> ScaleWeight? {
  (digits, decimals) = cell.cut('.')
  pounds = try digits.replace(",", "").to_int()
  if digits.has(',') and digits != pounds.with_commas() { return none }
  if decimals is some(places) {
    if places.bytes.any(digit => digit != '0') { return none }
    if places.size == 3 and pounds < 1000 { return none }
  }

  ScaleWeight.of(pounds)
}

// Why a line that has a cell for each heading isn't a load.
data BadLoad { fault: Fault = :bad_cell, reason: Text }

fn read_weight(cell: Str, what: Str) -> ScaleWeight {
  parse_weight(cell) else fail BadLoad {
    reason: "{what} \"{cell}\" isn't whole pounds from 1 to {max_pounds.with_commas()}",
  }
}

// Returns the moisture and the dockage. If both are bad, the moisture is reported.
fn read_percentages(moisture_cell: Str, dockage_cell: Str) -> (Moisture, Percent) {
  percent = parse_percent(moisture_cell)
  dockage = parse_percent(dockage_cell)
  if percent is some(number) and Moisture.of(number) is some(moisture) {
    if dockage is some(share) { return (moisture, share) }
    fail BadLoad { reason: not_a_percentage(dockage_cell, "dockage", "0 to 100") }
  }

  fail BadLoad {
    fault: if percent is none or dockage is none { :bad_cell } else { :unreal_moisture },
    reason: not_a_percentage(moisture_cell, "moisture", "1 to 60"),
  }
}

// The whole number that a cell holds, if any commas in it are between thousands, and a point in it
// can't be.
spec fn pounds_in(cell: Text) -> Int? {
  (whole, fraction) = cell.bytes.cut('.')
  pounds = try parsed_int(whole.replace(",", ""))
  is_grouped = not whole.has(',') or whole == decimal_with_commas(pounds)
  is_whole = if fraction is some(zeros) {
    (every digit in zeros { digit == '0' }) and (zeros.size != 3 or pounds >= 1000)
  } else {
    true
  }

  if is_grouped and is_whole { pounds } else { none }
}

// Whether a line's cells hold a load that could be real. The limits are README.md's, and are
// written out so that they don't move with the types'.
spec fn is_possible(cells: [Text], columns: Columns) -> Bool {
  cells.size == columns.headings.size
    and cells[columns.name].size > 0
    and pounds_in(cells[columns.loaded]) is some(loaded)
    and pounds_in(cells[columns.empty]) is some(empty)
    and 1 <= empty < loaded <= 1_000_000
    and percent_in(cells[columns.moisture]) is some(moisture)
    and 1 <= moisture <= 60
    and percent_in(cells[columns.dockage]) is some(dockage)
    and 0 <= dockage <= 100
}

spec fn is_as_written(load: Load, cells: [Text], columns: Columns) -> Bool {
  pounds_in(cells[columns.loaded]) == load.loaded
    and pounds_in(cells[columns.empty]) == load.empty
    and percent_in(cells[columns.moisture]) == load.moisture
    and percent_in(cells[columns.dockage]) == load.dockage
}

fn read_load(cells: [Text], columns: Columns) -> Load {
  require cells.size == columns.headings.size

  if cells[columns.name].is_empty() { fail BadLoad { reason: "the load has no name" } }
  loaded = read_weight(cells[columns.loaded], "loaded weight")
  empty = read_weight(cells[columns.empty], "empty weight")
  if loaded <= empty {
    fail BadLoad {
      reason: "loaded weight {loaded.with_commas()} isn't above empty weight {empty.with_commas()}",
    }
  }

  (moisture, dockage) = read_percentages(cells[columns.moisture], cells[columns.dockage])
  Load { loaded, empty, moisture, dockage }
}

fn repeat_key(take cells: List<Text>, columns: Columns) -> RepeatKey {
  require cells.size == columns.headings.size

  claim result.cells.size == columns.headings.size
  claim every at in 0..columns.headings.size {
    result.cells[at].bytes == as_compared(old cells, at, columns)
  }

  for done, column in columns.caseless {
    invariant every at in 0..cells.size {
      written = (old cells)[at]
      cells[at].bytes
        == if columns.caseless[..done].any(folded => folded == at) {
          written.lower_ascii().bytes
        } else {
          written.bytes
        }
    }

    cells[column] = cells[column].lower_ascii()
  }

  RepeatKey { cells: Frozen.of(cells) }
}

// A cell as it's compared with a paid line's.
spec fn as_compared(cells: [Text], at: Int, columns: Columns) -> [u8] {
  if columns.caseless.any(column => column == at) {
    cells[at].lower_ascii().bytes
  } else {
    cells[at].bytes
  }
}

pub fn read_row(line: Size, text: Str, columns: Columns) -> Row {
  // An impossible reading never becomes a load, and a possible one is never turned away.
  claim (result.readings is :possible(_, _))
    == (split_cells(text) returns all and is_possible(all, columns))

  // The load has the cells, the name and the readings that its line has, unrounded.
  claim if result.readings is :possible(found, key) {
    all = split_cells(text)
    key.cells.size == all.size
      and (every at in 0..all.size { key.cells[at].bytes == as_compared(all, at, columns) })
      and result.name == all[columns.name]
      and is_as_written(found, all, columns)
  }

  // A line with a cell for each heading has the farmer and the crops under theirs, whatever its
  // readings. Any other is malformed, and has neither.
  claim if split_cells(text) returns all and all.size == columns.headings.size {
    result.readings is not :impossible(:malformed, _)
      and result.farmer == (if columns.farmer is some(at) { all[at] } else { "" })
      and result.crops == columns.crops.map(at => all[at])
  } else {
    result.readings is :impossible(:malformed, _) and result.farmer == "" and result.crops == []
  }

  cells = split_cells(text) catch e {
    return Row { line, readings: :impossible(:malformed, e.reason) }
  }

  name: Text = cells.get(columns.name) else ""
  sheet.check_cell_count(cells, columns.headings.size) catch e {
    return Row { line, name, readings: :impossible(:malformed, e.reason) }
  }

  farmer: Text = if columns.farmer is some(at) { cells[at] } else { "" }
  crops = columns.crops.map(at => cells[at])
  load = read_load(cells, columns) catch e {
    return Row { line, name, farmer, crops, readings: :impossible(e.fault, e.reason) }
  }

  Row { line, name, farmer, crops, readings: :possible(load, repeat_key(cells, columns)) }
}

// Two loads are taken for repeats exactly when they differ in nothing but the case of a day's
// farmer and crop.
pub proof fn only_the_case_of_an_account_is_ignored(
  one: Str,
  other: Str,
  heading: Str,
  scope: Scope,
) {
  claim if read_columns(heading, scope) returns columns
      and read_row(1, one, columns).readings is :possible(_, one_key)
      and read_row(2, other, columns).readings is :possible(_, other_key) {
    a = split_cells(one)
    b = split_cells(other)
    (one_key == other_key) == every at in 0..columns.headings.size {
      as_compared(a, at, columns) == as_compared(b, at, columns)
    }
  }
}
