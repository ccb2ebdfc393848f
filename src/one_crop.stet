// The five options are one crop's terms, so a ticket that's made from them can't pay for two.
import printf
import ./grain { Terms }
import ./load_row { Row }
import ./payable { is_payable, paid_rows }
import ./sheet { BadFile }

// Where two loads' crops are compared. Merged sheets may each fill a column of their own, so
// agreeing in each column isn't enough.
type Place = first_named | column(Size)

// The crop that a row names in one place, or "" if it names none there.
fn crop_in(row: Row, place: Place) -> Str {
  claim if place is :first_named { result == row.crop() }
  claim if place is :column(at) and row.crops.get(at) is some(cell) { result == cell }
  claim result.size == 0 or row.crops.any(cell => cell == result)

  match place {
    :first_named => row.crop()
    :column(at) => row.crops.get(at) else ""
  }
}

spec fn differ_in(a: Row, b: Row, place: Place) -> Bool {
  crop_in(a, place).size > 0
    and crop_in(b, place).size > 0
    and not crop_in(a, place).equals_no_case_ascii(crop_in(b, place))
}

spec fn name_different_crops(a: Row, b: Row) -> Bool {
  differ_in(a, b, :first_named) or any at in 0..a.crops.size { differ_in(a, b, :column(at)) }
}

// Whether no two of the loads that a ticket pays name different crops.
pub spec fn holds(rows: [Row], terms: Terms) -> Bool {
  paid = paid_rows(rows, terms)
  every a in paid {
    every b in paid { not name_different_crops(a, b) }
  }
}

fn shown(row: Row, place: Place) -> Text { printf.replace_control_chars(crop_in(row, place)) }

fn check_place(rows: [read Row], place: Place, terms: Terms) {
  claim succeeds == every a in rows {
    every b in rows {
      not (is_payable(a, terms) and is_payable(b, terms) and differ_in(a, b, place))
    }
  }

  first = rows.first_where(row => {
    not crop_in(row, place).is_empty() and is_payable(row, terms)
  }) else return

  other = rows.first_where(row => {
    crop = crop_in(row, place)
    not crop.is_empty()
      and not crop.equals_no_case_ascii(crop_in(first, place))
      and is_payable(row, terms)
  }) else return

  fail BadFile {
    reason: "line {first.line} has crop \"{shown(first, place)}\" and line {other.line} has "
      + "\"{shown(other, place)}\", so give each its terms with --terms",
  }
}

pub fn check(rows: [Row], terms: Terms) {
  claim if succeeds { holds(rows, terms) }

  // A line that would be refused never stops the ticket.
  claim if fails {
    any a in rows {
      any b in rows {
        is_payable(a, terms) and is_payable(b, terms) and name_different_crops(a, b)
      }
    }
  }

  proof payable.only_payable_rows_are_paid(rows, terms)

  // Without this, each bad line would be looked at again for each column of crops.
  var with_crops = List<read Row>()
  for at, row in rows {
    invariant every kept in with_crops { rows.has(kept) }
    invariant every done in rows[..at] {
      done.crops.size == 0 or done.readings is :impossible(_, _) or with_crops.has(done)
    }

    if row.readings is :possible(_, _) and not row.crops.is_empty() { with_crops.push(row) }
  }

  check_place(with_crops, :first_named, terms)

  columns = with_crops.max_by(row => row.crops.size)?.crops.size else 0
  for column in 0..columns {
    invariant every done in 0..column {
      every a in paid_rows(rows, terms) {
        every b in paid_rows(rows, terms) { not differ_in(a, b, :column(done)) }
      }
    }

    check_place(with_crops, :column(column), terms)
  }
}
