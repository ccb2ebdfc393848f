// The five options are one crop's terms, so a ticket that's made from them can't pay for two.
import ./grain { Terms }
import ./loads { Row }
import ./ticket

// The crop that a row names in one of its columns of crops, or "" if it names none there. Merged
// sheets may each fill a column of their own, so the first stands for the first that's filled.
fn crop_in(row: Row, column: Size) -> Str {
  if column > 0 { return row.crops.get(column) else "" }
  row.crops.first_where(crop => not crop.is_empty()) else ""
}

spec fn name_different_crops(a: Row, b: Row) -> Bool {
  any column in 0..a.crops.size {
    crop_in(a, column).size > 0
      and crop_in(b, column).size > 0
      and not crop_in(a, column).equals_no_case_ascii(crop_in(b, column))
  }
}

// Whether no two of the loads that a ticket pays name different crops.
pub spec fn holds(rows: [Row], terms: Terms) -> Bool {
  paid = ticket.paid_rows(rows, terms)
  every a in paid {
    every b in paid { not name_different_crops(a, b) }
  }
}
