// Files that were joined leave a heading among the loads. This finds it, and compares it with the
// first.
import unicode
import ./load_columns { Scope }
import ./load_row { Row }
import ./sheet { BadLine, split_cells }

fn is_padding(char: Char) -> Bool {
  char.is_space() or char is '"' | '\'' | '‘' | '’' | '“' | '”' | '\u{feff}'
}

const letters = ascii_set_where(byte => byte.is_letter())

// The word between two commas, or "" if there's more there than padding. It may be stuck to the end
// of a number, a quoted cell or a byte-order mark.
fn name_in(piece: Str) -> Str {
  text = unicode.trim_where(piece, is_padding)
  var before = text.trim_end_chars(letters)
  word = text.last_bytes(text.size - before.size)
  if before.next_back() is none | some('0'..='9' | '%' | '"' | '\u{feff}') { word } else { "" }
}

// Whether a line names three of the columns. It isn't split as CSV, since a heading may be
// stuck to the last line of a file that had no line ending.
fn is_like_a_heading(line: Str, scope: Scope) -> Bool {
  names = line.split(',').map(piece => name_in(piece))
  scope.usual_names.count(usual => names.any(name => name.equals_no_case_ascii(usual))) >= 3
}

// A line with a name, weights and percentages isn't a heading, whatever its notes say, even if no
// grain has that moisture.
pub fn is_a_later_heading(row: Row, line: Str, scope: Scope) -> Bool {
  // A load never stops the ticket.
  claim if result { row.readings is :impossible(_, _) }

  row.readings is :impossible(:malformed | :bad_cell, _) and is_like_a_heading(line, scope)
}

// A program that doesn't expect a byte-order mark may save it inside a cell's quotes.
fn without_mark(cell: Str) -> Str {
  unicode.trim_where(cell, char => char.is_space() or char == '\u{feff}')
}

// Whether two headings match in every cell, but for the case of A to Z and byte-order marks.
pub spec fn is_same_heading(line: Str, first: [Text]) -> Bool {
  split_cells(line) returns later and later.size == first.size and every at in 0..first.size {
    without_mark(first[at]).equals_no_case_ascii(without_mark(later[at]))
  }
}

// Under other columns, loads would be read from the wrong ones. Even the ignored columns count,
// since they tell a repeat from a new load.
pub fn check_later_heading(line: Str, first: [Text]) {
  claim succeeds == is_same_heading(line, first)

  later = split_cells(line) catch e {
    fail BadLine { reason: "this heading can't be split: {e.reason}" }
  }

  differs = BadLine { reason: "this heading's columns aren't the same as the first heading's" }
  if later.size != first.size { fail differs }
  for at, cell in first {
    if not without_mark(cell).equals_no_case_ascii(without_mark(later[at])) { fail differs }
  }
}
