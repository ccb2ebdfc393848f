// The five options are one crop's terms, so a ticket that's made from them can't pay for two.
import printf
import ./grain { Terms }
import ./load_row { Row }
import ./payable { is_payable, paid_rows }
import ./sheet { BadFile }

// The crop that a row names in one of its columns of crops, or "" if it names none there. Merged
// sheets may each fill a column of their own, so the first stands for the first that's filled.
fn crop_in(row: Row, column: Size) -> Str {
  claim if row.crops.get(column) is some(cell) and cell.size > 0 { result == cell }
  claim result.size == 0 or row.crops.any(cell => cell == result)

  if column > 0 { return row.crops.get(column) else "" }
  row.crops.first_where(crop => not crop.is_empty()) else ""
}

spec fn differ_in(a: Row, b: Row, column: Size) -> Bool {
  crop_in(a, column).size > 0
    and crop_in(b, column).size > 0
    and not crop_in(a, column).equals_no_case_ascii(crop_in(b, column))
}

spec fn name_different_crops(a: Row, b: Row) -> Bool {
  any column in 0..a.crops.size { differ_in(a, b, column) }
}

// Whether no two of the loads that a ticket pays name different crops.
pub spec fn holds(rows: [Row], terms: Terms) -> Bool {
  paid = paid_rows(rows, terms)
  every a in paid {
    every b in paid { not name_different_crops(a, b) }
  }
}

fn shown(row: Row, column: Size) -> Text { printf.replace_control_chars(crop_in(row, column)) }

fn check_column(rows: [read Row], column: Size, terms: Terms) {
  claim succeeds == every a in rows {
    every b in rows {
      not (is_payable(a, terms) and is_payable(b, terms) and differ_in(a, b, column))
    }
  }

  first = rows.first_where(row => {
    not crop_in(row, column).is_empty() and is_payable(row, terms)
  }) else return

  other = rows.first_where(row => {
    crop = crop_in(row, column)
    not crop.is_empty()
      and not crop.equals_no_case_ascii(crop_in(first, column))
      and is_payable(row, terms)
  }) else return

  fail BadFile {
    reason: "line {first.line} has crop \"{shown(first, column)}\" and line {other.line} has "
      + "\"{shown(other, column)}\", so give each its terms with --terms",
  }
}

pub fn check(rows: [Row], terms: Terms) {
  claim if succeeds { holds(rows, terms) }

  // A line that would be refused never stops the ticket.
  claim if fails {
    any a in rows {
      any b in rows {
        is_payable(a, terms) and is_payable(b, terms) and name_different_crops(a, b)
      }
    }
  }

  proof payable.only_payable_rows_are_paid(rows, terms)

  // Without this, each short line would be looked at again for each column of crops.
  var with_crops = List<read Row>()
  for at, row in rows {
    invariant every kept in with_crops { rows.has(kept) }
    invariant every done in rows[..at] { done.crops.size == 0 or with_crops.has(done) }

    if not row.crops.is_empty() { with_crops.push(row) }
  }

  columns = with_crops.max_by(row => row.crops.size)?.crops.size else 0
  for column in 0..columns {
    invariant every done in 0..column {
      every a in paid_rows(rows, terms) {
        every b in paid_rows(rows, terms) { not differ_in(a, b, done) }
      }
    }

    check_column(with_crops, column, terms)
  }
}
