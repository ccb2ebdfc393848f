// How numbers, titles and lines of figures are written, on any page.
import printf
import ./grain { Bushels, Dollars }
import ./load_row { Row }

pub fn short<D: Decimal>(number: D) -> Text { number.text().without_trailing_zeros() }

// Enough spaces to fill out a column, which is at most 16 wide.
fn padding(shown: Str, width: Size) -> Str { "                "[..max(width - shown.size, 0)] }

// Most of a ticket is these lines, so they're added in place, with no text made along the way.
fn add_figure(edit text: Text, title: Str, figure: Str, unit: Str, working: Str) {
  text.add("  {title}{padding(title, 16)}{padding(figure, 12)}{figure}")
  if not working.is_empty() {
    text.add(" {unit}{padding(unit, 2)}   {working}")
  } else if not unit.is_empty() {
    text.add(" {unit}")
  }

  text.push('\n')
}

pub fn add_pounds(edit text: Text, title: Str, pounds: Int, working: Str = "") {
  add_figure(edit text, title, pounds.with_commas(), "lb", working)
}

pub fn add_bushels(edit text: Text, bushels: Bushels, working: Str = "") {
  add_figure(edit text, "Payable bushels", bushels.text().with_commas(), "bu", working)
}

pub fn add_amount(edit text: Text, amount: Dollars, working: Str = "") {
  add_figure(edit text, "Amount due", "${amount.text().with_commas()}", "", working)
}

// A price has two decimals, or more if it needs them.
pub fn price_shown<D: Decimal>(price: D) -> Text {
  digits = short(price)
  (dollars, decimals) = digits.cut('.')
  "${dollars}.{(decimals else "").pad_end(2, '0')}"
}

pub fn load_count(paid: Int, refused: Int) -> Text {
  left_out = if refused > 0 { ", leaving out {refused.with_commas()} REFUSED" } else { "" }
  "{paid.with_noun("load")}{left_out}"
}

pub fn row_title(row: Row) -> Text {
  if row.name.is_empty() { return "Line {row.line}" }
  "Load {printf.replace_control_chars(row.name)} (line {row.line})"
}
