// Decides which of a ticket's rows are paid, and why the others are refused.
import ./grain { Load, Moisture, Settlement, Terms }
import ./layout { short }
import ./load_row { RepeatKey, Row }

pub type Verdict = paid(Load, Settlement) | refused(Reason)

// Why a row on a ticket isn't paid.
pub type Reason = impossible(Text) | too_wet(Moisture) | row_of_totals | repeats(line: Size)

pub fn Reason.wording(self) -> Text {
  match self {
    :impossible(fault) => fault
    :too_wet(moisture) => "at {short(moisture)}% moisture, shrink would be more than the load"
    :row_of_totals => "this is a row of totals, not a load"
    :repeats(line) => "this line repeats line {line}"
  }
}

pub fn is_name_for_totals(name: Str) -> Bool {
  ["total", "totals", "subtotal", "grand total"].any(word => name.equals_no_case_ascii(word))
}

// What becomes of a row, unless it's a repeat.
fn judge_alone(row: Row, terms: Terms) -> Verdict {
  claim result == verdict_of(row, none, terms)

  load = match row.readings {
    :possible(load, _) => load
    :impossible(_, reason) => return :refused(:impossible(reason))
  }

  settlement = grain.settle(load, terms) catch grain.TooWet {} {
    return :refused(:too_wet(grain.charged_moisture(load.moisture, terms)))
  }

  if is_name_for_totals(row.name) { return :refused(:row_of_totals) }
  :paid(load, settlement)
}

// Whether a row is paid, or else repeats one that is.
pub fn is_payable(row: Row, terms: Terms) -> Bool {
  claim result == (owed(row, terms) is not none)

  judge_alone(row, terms) is :paid(_, _)
}

// The lines that one ticket has paid so far.
pub type PaidLines { by_key: Map<RepeatKey, Size> }

pub fn PaidLines.new() -> PaidLines { PaidLines { by_key: Map() } }

pub spec fn PaidLines.line_of(self, key: RepeatKey?) -> Size? { @by_key.get(try key) }

// Gives the verdict on a ticket's next row, and remembers the row if it's paid.
pub fn PaidLines.judge(edit self, row: Row, terms: Terms) -> Verdict {
  claim result == verdict_of(row, (old self).line_of(repeat_key_of(row)), terms)
  claim every key: RepeatKey {
    @line_of(key)
      == if result is :paid(_, _) and key == repeat_key_of(row) {
        row.line
      } else {
        (old self).line_of(key)
      }
  }

  verdict = judge_alone(row, terms)
  if verdict is :paid(_, _) and row.readings is :possible(_, key) {
    if @by_key.get(key) is some(line) { return :refused(:repeats(line)) }
    @by_key[key] = row.line
  }

  verdict
}

// The names are README.md's, and are written out so that they don't move with the code's.
pub spec fn is_named_as_totals(name: Str) -> Bool {
  name.equals_no_case_ascii("total")
    or name.equals_no_case_ascii("totals")
    or name.equals_no_case_ascii("subtotal")
    or name.equals_no_case_ascii("grand total")
}

// What a row has to be paid unless it's a repeat, or none if it has to be refused anyway.
pub spec fn owed(row: Row, terms: Terms) -> Settlement? {
  :possible(load, _) = row.readings else return none
  if is_named_as_totals(row.name) { return none }
  if grain.settle(load, terms) returns settlement { settlement } else { none }
}

spec fn repeat_key_of(row: Row) -> RepeatKey? {
  if row.readings is :possible(_, key) { key } else { none }
}

// The number of the line in `paid` that has this key.
pub spec fn line_with(key: RepeatKey?, paid: [Row]) -> Size? {
  if key is none { return none }
  paid.first_where(row => repeat_key_of(row) == key)?.line
}

// What has to become of a row. `original` is the paid line above it that has the same cells. A
// fault in its readings comes first.
spec fn verdict_of(row: Row, original: Size?, terms: Terms) -> Verdict {
  match row.readings {
    :impossible(_, reason) => :refused(:impossible(reason))
    :possible(load, _) if grain.settle(load, terms) returns settlement => {
      if is_named_as_totals(row.name) { return :refused(:row_of_totals) }
      if original is some(line) { :refused(:repeats(line)) } else { :paid(load, settlement) }
    }
    :possible(load, _) => :refused(:too_wet(grain.charged_moisture(load.moisture, terms)))
  }
}

pub spec fn paid_rows(rows: [Row], terms: Terms) -> [Row] {
  last = rows.last() else return []
  above = paid_rows(rows[..rows.size - 1], terms)
  verdict = verdict_of(last, line_with(repeat_key_of(last), above), terms)
  if verdict is :paid(_, _) { above + [last] } else { above }
}

pub spec fn verdict_below(above: [Row], row: Row, terms: Terms) -> Verdict {
  verdict_of(row, line_with(repeat_key_of(row), paid_rows(above, terms)), terms)
}

// The sum of one figure over the rows. A row that's owed nothing adds nothing.
pub spec fn sum_of(rows: [Row], terms: Terms, figure: fn(Settlement) -> Int) -> Int {
  rows.sum(row => if owed(row, terms) is some(settlement) { figure(settlement) } else { 0 })
}

// What a ticket for these rows has to come to.
pub spec fn cents_for(rows: [Row], terms: Terms) -> Int {
  sum_of(paid_rows(rows, terms), terms, paid => grain.cents_due(paid))
}

// The buyer never pays for one line twice, for a row of totals, or on moisture that no grain has.
pub proof fn nothing_is_overpaid(rows: [Row], terms: Terms) {
  spec paid = paid_rows(rows, terms)

  claim every at in 0..paid.size {
    every above in 0..at { repeat_key_of(paid[above]) != repeat_key_of(paid[at]) }
  }

  claim every row in paid {
    not is_named_as_totals(row.name)
      and row.readings is :possible(load, _)
      and 1 <= load.moisture <= 60
  }

  if rows.size > 0 { nothing_is_overpaid(rows[..rows.size - 1], terms) }
}

pub proof fn only_payable_rows_are_paid(rows: [Row], terms: Terms) {
  claim every row in paid_rows(rows, terms) { rows.has(row) and is_payable(row, terms) }

  if rows.size > 0 { only_payable_rows_are_paid(rows[..rows.size - 1], terms) }
}

// The farmer loses no load to the rule on repeats: a line with its cells is always paid.
pub proof fn every_load_is_paid(rows: [Row], terms: Terms) {
  claim every row in rows {
    owed(row, terms) is none
      or any paid in paid_rows(rows, terms) { repeat_key_of(paid) == repeat_key_of(row) }
  }

  if rows.size > 0 { every_load_is_paid(rows[..rows.size - 1], terms) }
}

// The same rows are paid with a repeat as without it, whether or not its original was paid. It
// may spell its farmer and crop another way.
pub proof fn a_repeat_changes_nothing(
  above: [Row],
  original: Row,
  repeat: Row,
  below: [Row],
  terms: Terms,
) {
  require above.has(original),
    repeat == Row { ..original, line: repeat.line, farmer: repeat.farmer, crops: repeat.crops }

  claim paid_rows(above + [repeat] + below, terms) == paid_rows(above + below, terms)

  if below.size > 0 {
    a_repeat_changes_nothing(above, original, repeat, below[..below.size - 1], terms)
  } else {
    every_load_is_paid(above, terms)
  }
}
