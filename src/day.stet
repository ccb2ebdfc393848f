// Lays out a day: its tickets, the lines that are on none of them, and the summary.
import ./batches { Batch }
import ./crops { Crops }
import ./loads { Account, Row }
import ./summary { Summary }
import ./ticket { reason_shown, row_title }

// `refusals` has a message for each line that the text shows as refused.
pub type Day { pub readonly text: Text, pub readonly refusals: List<Text>, summary: Summary }

const page_break = "\u{c}\n"

// A line that's on no ticket, as it's shown.
type Stray { title: Text, reason: Text }

fn as_stray(row: Row, known: Crops) -> Stray? {
  refusal = try batches.why_no_ticket(row, known)
  Stray { title: row_title(row), reason: reason_shown(refusal) }
}

fn Day.add_ticket(edit self, batch: Batch) {
  account = Account { farmer: batch.farmer.name, crop: batch.crop.name }
  written = ticket.write(batch.rows, batch.crop.terms, account)
  @text += written.text
  @text += page_break
  @refusals.extend(written.refusals)
  @summary.add(account, written)
}

fn Day.add_strays(edit self, strays: [Stray]) {
  if strays.is_empty() { return }

  @text += "NOT ON ANY TICKET\n"
  for stray in strays {
    @text += "\n{stray.title}\n  REFUSED: {stray.reason}\n"
    @refusals.push("{stray.title}: {stray.reason}")
  }

  @text += page_break
}

// The sum over the paid loads of the batches that are wanted.
spec fn cents_of(all: [Batch], is_wanted: fn(Batch) -> Bool) -> Int {
  all.sum(batch => if is_wanted(batch) {
    ticket.cents_for(batch.rows, batch.crop.terms)
  } else {
    0
  })
}

spec fn is_summary_of(sums: Summary, all: [Batch]) -> Bool {
  sums.day_cents() == cents_of(all, _ => true) and every name: Text {
    sums.crop_cents(name) == cents_of(all, batch => batch.crop.name == name)
      and sums.farmer_cents(name) == cents_of(all, batch => batch.farmer.name == name)
  }
}

pub fn write(rows: [Row], known: Crops) -> Day {
  claim is_summary_of(result.summary, batches.split(rows, known))

  var day = Day { text: "", refusals: [], summary: Summary() }
  all = batches.split(rows, known)
  for at, batch in all {
    invariant is_summary_of(day.summary, all[..at])

    day.add_ticket(batch)
  }

  strays = rows.filter_map(row => as_stray(row, known))
  day.add_strays(strays)
  day.text += day.summary.page(known, on_no_ticket: strays.size)
  day
}
