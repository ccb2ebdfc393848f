// Reads the file of truckloads: a CSV file with a heading line, and then a load on each line.
import unicode
import ./grain { FourPlaces, Load, Moisture, Percent, ScaleWeight, max_pounds }
import ./sheet {
  BadFile, BadLine, bad_line, find_column, has_one_column, is_empty_row, is_filled, is_headed,
  not_a_percentage, parse_percent, percent_in, split_cells,
}

pub type Readings = possible(Load) | impossible(reason: Text)

// A day's file mixes farmers and crops, so it needs a column for each.
pub type Scope = one_ticket | whole_day

// Whose grain a line is, and of what crop. Each account gets a ticket of its own.
pub data Account { farmer: Text, crop: Text }

// `cells` has every column, without the quotes and spaces around each cell. It's empty if the line
// can't be split, and `name` is empty then or if the line has none. A row has an `account` if it's
// from a day's file, and has a cell for each heading. If it's a possible load too, `cells` has its
// farmer and crop in lower case, since rows with the same `cells` are repeats. A possible load that
// isn't from a day's file has `crops` instead: its cell in each column that's headed `crop`.
pub data Row {
  line: Size,
  name: Text,
  cells: List<Text>,
  readings: Readings,
  account: Account? = none,
  crops: List<Text> = [],
}

// Where each column is, and how many there are.
type Columns {
  count: Size,
  name: Size,
  loaded: Size,
  empty: Size,
  moisture: Size,
  dockage: Size,
  account: AccountColumns?,
  crops: List<Size>,
}
  claim every at in [@name, @loaded, @empty, @moisture, @dockage] { at < @count }
  claim if @account is some(at) { at.farmer < @count and at.crop < @count }
  claim every at in @crops { at < @count }

type AccountColumns { farmer: Size, crop: Size }

fn Columns.scope(self) -> Scope {
  if @account is none { :one_ticket } else { :whole_day }
}

fn find_crop_columns(headings: [Text]) -> List<Size> {
  claim every at: Size {
    result.has(at) == (at < headings.size and headings[at].equals_no_case_ascii("crop"))
  }

  var found = List<Size>()
  for at, heading in headings {
    if heading.equals_no_case_ascii("crop") { found.push(at) }
  }

  found
}

fn read_columns(line: Str, scope: Scope) -> Columns {
  claim succeeds
    == (split_cells(line) returns cells
      and every wanted in ["load", "loaded", "empty", "moisture", "dockage"] {
        has_one_column(cells, wanted)
      }
      and (scope is :one_ticket
        or (has_one_column(cells, "farmer") and has_one_column(cells, "crop"))))

  // No reading is taken from another's column.
  claim if succeeds {
    cells = split_cells(line)
    result.count == cells.size
      and is_headed(cells, result.name, "load")
      and is_headed(cells, result.loaded, "loaded")
      and is_headed(cells, result.empty, "empty")
      and is_headed(cells, result.moisture, "moisture")
      and is_headed(cells, result.dockage, "dockage")
  }

  claim if succeeds { result.scope() == scope }
  claim if succeeds and result.account is some(at) {
    cells = split_cells(line)
    is_headed(cells, at.farmer, "farmer") and is_headed(cells, at.crop, "crop")
  }

  claim if succeeds and scope is :one_ticket {
    result.crops == find_crop_columns(split_cells(line))
  }

  headings = split_cells(line)
  Columns {
    count: headings.size,
    name: find_column(headings, "load"),
    loaded: find_column(headings, "loaded"),
    empty: find_column(headings, "empty"),
    moisture: find_column(headings, "moisture"),
    dockage: find_column(headings, "dockage"),
    account: match scope {
      :one_ticket => none
      :whole_day => AccountColumns {
        farmer: find_column(headings, "farmer"),
        crop: find_column(headings, "crop"),
      }
    },
    crops: if scope is :one_ticket { find_crop_columns(headings) } else { [] },
  }
}

// Commas count only between thousands, since 800,5 may mean 800.5. Zeros may follow a point, except
// as in 26.000, which may mean 26,000.
fn parse_weight(cell: Str) -> ScaleWeight? {
  (digits, decimals) = cell.cut('.')
  pounds = try digits.replace(",", "").to_int()
  if digits.has(',') and digits != pounds.with_commas() { return none }
  if decimals is some(places) {
    if places.bytes.any(digit => digit != '0') { return none }
    if places.size == 3 and pounds < 1000 { return none }
  }

  ScaleWeight.of(pounds)
}

fn read_weight(cell: Str, what: Str) -> ScaleWeight {
  parse_weight(cell) else fail BadLine {
    reason: "{what} \"{cell}\" isn't whole pounds from 1 to {max_pounds.with_commas()}",
  }
}

fn parse_moisture(cell: Str) -> Moisture? { Moisture.of(try parse_percent(cell)) }

fn read_moisture(cell: Str) -> Moisture {
  parse_moisture(cell) else fail not_a_percentage(cell, "moisture", "1 to 60")
}

fn read_dockage(cell: Str) -> Percent {
  parse_percent(cell) else fail not_a_percentage(cell, "dockage", "0 to 100")
}

// The whole number that a cell holds, if any commas in it are between thousands, and a point in it
// can't be.
spec fn pounds_in(cell: Text) -> Int? {
  (whole, fraction) = cell.bytes.cut('.')
  pounds = try parsed_int(whole.replace(",", ""))
  is_grouped = not whole.has(',') or whole == decimal_with_commas(pounds)
  is_whole = if fraction is some(zeros) {
    (every digit in zeros { digit == '0' }) and (zeros.size != 3 or pounds >= 1000)
  } else {
    true
  }

  if is_grouped and is_whole { pounds } else { none }
}

// Whether a line's cells hold a load that could be real. The limits are README.md's, and are
// written out so that they don't move with the types'.
spec fn is_possible(cells: [Text], columns: Columns) -> Bool {
  cells.size == columns.count
    and cells[columns.name].size > 0
    and pounds_in(cells[columns.loaded]) is some(loaded)
    and pounds_in(cells[columns.empty]) is some(empty)
    and 1 <= empty < loaded <= 1_000_000
    and percent_in(cells[columns.moisture]) is some(moisture)
    and 1 <= moisture <= 60
    and percent_in(cells[columns.dockage]) is some(dockage)
    and 0 <= dockage <= 100
}

spec fn is_as_written(load: Load, cells: [Text], columns: Columns) -> Bool {
  pounds_in(cells[columns.loaded]) == load.loaded
    and pounds_in(cells[columns.empty]) == load.empty
    and percent_in(cells[columns.moisture]) == load.moisture
    and percent_in(cells[columns.dockage]) == load.dockage
}

fn read_load(cells: [Text], columns: Columns) -> Load {
  sheet.check_cell_count(cells, columns.count)
  if cells[columns.name].is_empty() { fail BadLine { reason: "the load has no name" } }
  loaded = read_weight(cells[columns.loaded], "loaded weight")
  empty = read_weight(cells[columns.empty], "empty weight")
  if loaded <= empty {
    fail BadLine {
      reason: "loaded weight {loaded.with_commas()} isn't above empty weight {empty.with_commas()}",
    }
  }

  moisture = read_moisture(cells[columns.moisture])
  dockage = read_dockage(cells[columns.dockage])
  Load { loaded, empty, moisture, dockage }
}

fn read_account(cells: [Text], columns: Columns) -> Account? {
  at = try columns.account
  if cells.size != columns.count { return none }
  Account { farmer: cells[at.farmer], crop: cells[at.crop] }
}

fn fold_account_case(take cells: List<Text>, columns: Columns) -> List<Text> {
  if columns.account is some(at) {
    cells[at.farmer] = cells[at.farmer].lower_ascii()
    cells[at.crop] = cells[at.crop].lower_ascii()
  }

  cells
}

// A cell as it's compared with a paid line's. Case is ignored only in a day's farmer and crop.
spec fn as_compared(cells: [Text], at: Int, columns: Columns) -> [u8] {
  if columns.account is some(named) and (at == named.farmer or at == named.crop) {
    cells[at].lower_ascii().bytes
  } else {
    cells[at].bytes
  }
}

fn read_row(line: Size, text: Str, columns: Columns) -> Row {
  // An impossible reading never becomes a load, and a possible one is never turned away.
  claim (result.readings is :possible(_))
    == (split_cells(text) returns all and is_possible(all, columns))

  // The load has the cells, the name and the readings that its line has, unrounded.
  claim if result.readings is :possible(found) {
    all = split_cells(text)
    result.cells.size == all.size
      and (every at in 0..all.size { result.cells[at].bytes == as_compared(all, at, columns) })
      and result.name == all[columns.name]
      and is_as_written(found, all, columns)
      and result.crops == columns.crops.map(at => all[at])
  }

  // A line of a day's file has the farmer and the crop under those headings, whatever its readings.
  claim if columns.account is some(at)
      and split_cells(text) returns all
      and all.size == columns.count {
    result.account is some(named) and named.farmer == all[at.farmer] and named.crop == all[at.crop]
  } else {
    result.account is none
  }

  cells = split_cells(text) catch e {
    return Row { line, name: "", cells: [], readings: :impossible(e.reason) }
  }

  name: Text = cells.get(columns.name) else ""
  account = read_account(cells, columns)
  load = read_load(cells, columns) catch e {
    return Row { line, name, cells, readings: :impossible(e.reason), account }
  }

  crops = columns.crops.map(at => cells[at])
  Row {
    line,
    name,
    cells: fold_account_case(cells, columns),
    readings: :possible(load),
    account,
    crops,
  }
}

// Two loads are taken for repeats exactly when they differ in nothing but the case of a day's
// farmer and crop.
pub proof fn only_the_case_of_an_account_is_ignored(
  one: Str,
  other: Str,
  heading: Str,
  scope: Scope,
) {
  claim if read_columns(heading, scope) returns columns
      and read_row(1, one, columns).readings is :possible(_)
      and read_row(2, other, columns).readings is :possible(_) {
    a = split_cells(one)
    b = split_cells(other)
    (read_row(1, one, columns).cells == read_row(2, other, columns).cells)
      == every at in 0..columns.count { as_compared(a, at, columns) == as_compared(b, at, columns) }
  }
}

fn is_padding(char: Char) -> Bool {
  char.is_space() or char is '"' | '\'' | '‘' | '’' | '“' | '”' | '\u{feff}'
}

const letters = ascii_set_where(byte => byte.is_letter())

// The word between two commas, or "" if there's more there than padding. It may be stuck to the end
// of a number, a quoted cell or a byte-order mark.
fn name_in(piece: Str) -> Str {
  text = unicode.trim_where(piece, is_padding)
  var before = text.trim_end_chars(letters)
  word = text.last_bytes(text.size - before.size)
  if before.next_back() is none | some('0'..='9' | '%' | '"' | '\u{feff}') { word } else { "" }
}

// Whether a line names three of the columns. It isn't split as CSV, since a heading may be
// stuck to the last line of a file that had no line ending.
fn is_like_a_heading(line: Str, scope: Scope) -> Bool {
  names = line.split(',').map(piece => name_in(piece))
  headings = ["load", "loaded", "empty", "moisture", "dockage", "farmer", "crop"]
  headings.first_items(if scope is :whole_day { 7 } else { 5 })
      .count(wanted => names.any(name => name.equals_no_case_ascii(wanted)))
    >= 3
}

// Whether a line has a name, weights and percentages, even if no grain has that moisture. Such a
// line isn't a heading, whatever its notes say.
fn is_like_a_load(line: Str, columns: Columns) -> Bool {
  cells = split_cells(line) catch BadLine { .. } { return false }
  cells.size == columns.count
    and not cells[columns.name].is_empty()
    and parse_weight(cells[columns.loaded]) is some(loaded)
    and parse_weight(cells[columns.empty]) is some(empty)
    and empty < loaded
    and parse_percent(cells[columns.moisture]) is not none
    and parse_percent(cells[columns.dockage]) is not none
}

// Files that were joined leave a heading among the loads.
fn is_a_later_heading(row: Row, line: Str, columns: Columns) -> Bool {
  // A load never stops the ticket.
  claim if result { row.readings is :impossible(_) }

  row.readings is :impossible(_)
    and is_like_a_heading(line, columns.scope())
    and not is_like_a_load(line, columns)
}

// A program that doesn't expect a byte-order mark may save it inside a cell's quotes.
fn without_mark(cell: Str) -> Str {
  unicode.trim_where(cell, char => char.is_space() or char == '\u{feff}')
}

// Whether two headings match in every cell, but for the case of A to Z and byte-order marks.
spec fn is_same_heading(line: Str, first: [Text]) -> Bool {
  split_cells(line) returns later and later.size == first.size and every at in 0..first.size {
    without_mark(first[at]).equals_no_case_ascii(without_mark(later[at]))
  }
}

// Under other columns, loads would be read from the wrong ones. Even the ignored columns count,
// since they tell a repeat from a new load.
fn check_later_heading(line: Str, first: [Text]) {
  claim succeeds == is_same_heading(line, first)

  later = split_cells(line) catch e {
    fail BadLine { reason: "this heading can't be split: {e.reason}" }
  }

  differs = BadLine { reason: "this heading's columns aren't the same as the first heading's" }
  if later.size != first.size { fail differs }
  for at, cell in first {
    if not without_mark(cell).equals_no_case_ascii(without_mark(later[at])) { fail differs }
  }
}

// The numbers of the filled lines from `first` to `last`. Lines are numbered from 1.
spec fn filled_lines(lines: [Str], first: Int, last: Int) -> [Int] {
  range_list(first, last + 1)
    .filter(number => lines.get(number - 1) is some(line) and is_filled(line))
}

spec fn keeps_columns(lines: [Str], at: Int, first: [Text], columns: Columns) -> Bool {
  not is_filled(lines[at])
    or not is_a_later_heading(read_row(at + 1, lines[at], columns), lines[at], columns)
    or is_same_heading(lines[at], first)
}

fn read_rows(lines: [Str], scope: Scope) -> List<Row> {
  spec heading = lines.find_where(line => is_filled(line))

  // No load is read from a file in which a later heading differs from the first. Nothing else
  // below the first heading can stop the file from being read.
  claim succeeds
    == (heading is some(top)
      and read_columns(lines[top], scope) returns first
      and every at in top + 1..lines.size {
        keeps_columns(lines, at, split_cells(lines[top]), first)
      })

  // Each filled line after the heading gives one row, in order, and no other line gives any.
  claim if succeeds {
    heading is some(top)
      and result.map(row => Int(row.line)) == filled_lines(lines, top + 2, lines.size)
  }

  // A row is read from its own line, under that heading.
  claim if succeeds {
    heading is some(top) and every row in result {
      row == read_row(row.line, lines[row.line - 1], read_columns(lines[top], scope))
    }
  }

  heading_at = sheet.find_heading(lines)
  headings = split_cells(lines[heading_at]) catch e { fail bad_line(heading_at + 1, e.reason) }
  columns = read_columns(lines[heading_at], scope) catch e {
    fail bad_line(heading_at + 1, e.reason)
  }

  var rows = List<Row>()
  for at in heading_at + 1..lines.size {
    invariant rows.map(row => Int(row.line)) == filled_lines(lines, heading_at + 2, at)
    invariant every row in rows {
      1 <= row.line <= lines.size and row == read_row(row.line, lines[row.line - 1], columns)
    }

    invariant every done in heading_at + 1..at { keeps_columns(lines, done, headings, columns) }

    if is_empty_row(lines[at]) { continue }
    row = read_row(at + 1, lines[at], columns)
    if is_a_later_heading(row, lines[at], columns) {
      check_later_heading(lines[at], headings) catch e { fail bad_line(at + 1, e.reason) }
    }

    rows.push(row)
  }

  rows
}

// Returns a row for every line after the heading, apart from the empty ones.
pub fn read(file: [u8], scope: Scope = :one_ticket) -> List<Row> {
  claim never panics
  claim succeeds == (file.utf8() is some(text) and read_rows(text.lines(), scope) succeeds)
  claim if succeeds {
    file.utf8() is some(text) and result == read_rows(text.lines(), scope)
  }

  read_rows(sheet.lines_of(file), scope)
}
