// Reads the file of truckloads: a CSV file with a heading line, and then a load on each line.
import ./later_heading { check_later_heading, is_a_later_heading, is_same_heading }
import ./load_columns { Columns, Scope, read_columns }
import ./load_row { Row, read_row }
import ./sheet { bad_line, is_empty_row, is_filled }

// The numbers of the filled lines from `first` to `last`. Lines are numbered from 1.
spec fn filled_lines(lines: [Str], first: Int, last: Int) -> [Int] {
  range_list(first, last + 1)
    .filter(number => lines.get(number - 1) is some(line) and is_filled(line))
}

// Whether the line at `at` is a later heading that doesn't match the first.
spec fn is_a_different_heading(lines: [Str], at: Int, columns: Columns, scope: Scope) -> Bool {
  is_filled(lines[at])
    and is_a_later_heading(read_row(at + 1, lines[at], columns), lines[at], scope)
    and not is_same_heading(lines[at], columns.headings)
}

fn read_rows(lines: [Str], scope: Scope) -> List<Row> {
  spec heading = lines.find_where(line => is_filled(line))

  // No load is read from a file in which a later heading differs from the first. Nothing else
  // below the first heading can stop the file from being read.
  claim succeeds
    == (heading is some(top)
      and read_columns(lines[top], scope) returns first
      and every at in top + 1..lines.size { not is_a_different_heading(lines, at, first, scope) })

  // Each filled line after the heading gives one row, in order, and no other line gives any.
  claim if succeeds {
    heading is some(top)
      and result.map(row => Int(row.line)) == filled_lines(lines, top + 2, lines.size)
  }

  // A row is read from its own line, under that heading.
  claim if succeeds {
    heading is some(top) and every row in result {
      row == read_row(row.line, lines[row.line - 1], read_columns(lines[top], scope))
    }
  }

  heading_at = sheet.find_heading(lines)
  columns = read_columns(lines[heading_at], scope) catch e {
    fail bad_line(heading_at + 1, e.reason)
  }

  var rows = List<Row>()
  for at in heading_at + 1..lines.size {
    invariant rows.map(row => Int(row.line)) == filled_lines(lines, heading_at + 2, at)
    invariant every row in rows {
      1 <= row.line <= lines.size and row == read_row(row.line, lines[row.line - 1], columns)
    }

    invariant every done in heading_at + 1..at {
      not is_a_different_heading(lines, done, columns, scope)
    }

    if is_empty_row(lines[at]) { continue }
    row = read_row(at + 1, lines[at], columns)
    if is_a_later_heading(row, lines[at], scope) {
      check_later_heading(lines[at], columns.headings) catch e { fail bad_line(at + 1, e.reason) }
    }

    rows.push(row)
  }

  rows
}

// Returns a row for every line after the heading, apart from the empty ones.
pub fn read(file: [u8], scope: Scope = :one_ticket) -> List<Row> {
  claim never panics
  claim succeeds == (file.utf8() is some(text) and read_rows(text.lines(), scope) succeeds)
  claim if succeeds {
    file.utf8() is some(text) and result == read_rows(text.lines(), scope)
  }

  read_rows(sheet.lines_of(file), scope)
}
