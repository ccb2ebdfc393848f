// A row that isn't paid, as it's shown on a page and repeated on standard error.
import printf
import ./layout { row_title }
import ./load_row { Row }

pub type Refusal { title: Text, reason: Text }

pub fn Refusal.new(row: Row, reason: Str) -> Refusal {
  Refusal { title: row_title(row), reason: printf.replace_control_chars(reason) }
}

pub fn Refusal.section(self) -> Text { "\n{@title}\n  REFUSED: {@reason}\n" }

pub fn Refusal.message(self) -> Text { "{@title}: {@reason}" }

// Both name the row and give the reason, and the page marks it as refused.
pub proof fn a_refusal_names_its_row_and_reason(row: Row, reason: Str) {
  claim Refusal(row, reason).section().bytes
    == "\n{row_title(row)}\n  REFUSED: {printf.replace_control_chars(reason)}\n".bytes
  claim Refusal(row, reason).message().bytes
    == "{row_title(row)}: {printf.replace_control_chars(reason)}".bytes
}
