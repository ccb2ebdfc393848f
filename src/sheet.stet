// What the files of loads and of terms have in common: CSV, with a heading line to name the
// columns.
import csv
import printf
import unicode
import ./grain { FourPlaces, Percent }

// Nothing can be read from the file.
pub data BadFile { reason: Text }

pub data BadLine { reason: Text }

pub fn bad_line(line: Size, reason: Str) -> BadFile {
  BadFile { reason: "line {line}: {printf.replace_control_chars(reason)}" }
}

pub fn lines_of(file: [u8]) -> List<Str> {
  text = file.utf8() else fail BadFile { reason: "the file isn't UTF-8 text" }
  text.lines()  // This drops a byte-order mark.
}

pub fn find_heading(lines: [Str]) -> Size {
  lines.find_where(line => not is_empty_row(line)) else fail BadFile { reason: "the file is empty" }
}

// Each line is split by itself. If a quoted cell could span lines, two stray quotes, such as ditto
// marks, would swallow the loads between them.
pub fn split_cells(line: Str) -> List<Text> {
  var reader = csv.reader(line, ',')
  _ = reader.next() catch e { fail BadLine { reason: "{e.kind.message()}" } }
  reader.row.map(cell => Text(unicode.trim(cell)))
}

pub fn check_cell_count(cells: [Text], headings: Size) {
  if cells.size != headings {
    fail BadLine {
      reason: "the line has {cells.size.with_noun("cell")}, and the heading has {headings}",
    }
  }
}

pub spec fn has_one_column(headings: [Text], wanted: Str) -> Bool {
  headings.count(heading => heading.equals_no_case_ascii(wanted)) == 1
}

pub fn find_column(headings: [Text], wanted: Str) -> Size {
  claim succeeds == has_one_column(headings, wanted)
  claim if succeeds { is_headed(headings, result, wanted) }

  at = headings.find_where(heading => heading.equals_no_case_ascii(wanted))
    else fail BadLine { reason: "there's no column headed {wanted}" }

  if headings.count(heading => heading.equals_no_case_ascii(wanted)) > 1 {
    fail BadLine { reason: "more than one column is headed {wanted}" }
  }

  at
}

// Whether the column at `at` has this heading, and no other column does.
pub spec fn is_headed(headings: [Text], at: Int, wanted: Str) -> Bool {
  0 <= at < headings.size
    and headings[at].equals_no_case_ascii(wanted)
    and has_one_column(headings, wanted)
}

pub fn parse_percent(cell: Str) -> Percent? {
  Percent.of(try FourPlaces.read(cell.trim_suffix("%")))
}

pub fn not_a_percentage(cell: Str, what: Str, range: Str) -> Text {
  "{what} \"{cell}\" isn't a percentage from {range}, with up to 4 decimals"
}

pub spec fn percent_in(cell: Text) -> FourPlaces? { FourPlaces.read(cell.trim_suffix("%")) }

// A spreadsheet saves an empty row as a line of commas.
pub fn is_empty_row(line: Str) -> Bool {
  claim result == not is_filled(line)

  line.bytes.all(byte => byte is ',' | ' ' | '\t')
}

// Whether a line has anything on it but commas, spaces and tabs.
pub spec fn is_filled(line: [u8]) -> Bool {
  any byte in line { byte != ',' and byte != ' ' and byte != '\t' }
}
