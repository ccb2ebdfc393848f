// Lays out a day: its tickets, the lines that are on none of them, and the summary.
import ./batches { Batch }
import ./crops { Crops }
import ./load_row { Row }
import ./payable
import ./refusal { Refusal }
import ./summary { Summary }
import ./ticket { Account, Ticket }

// `refusals` are in the order that the text shows them.
pub type Day { pub readonly text: Text, pub readonly refusals: List<Refusal>, summary: Summary }

const page_break = "\u{c}\n"

// The refusals of the rows that are on no ticket.
fn strays_in(rows: [Row], known: Crops) -> List<Refusal> {
  claim result.size == rows.count(row => not batches.has_a_ticket(row, known))

  rows.filter_map(row => Refusal(row, (try batches.why_no_ticket(row, known)).wording()))
}

fn account_of(batch: Batch) -> Account {
  Account { farmer: batch.farmer.name, crop: batch.crop.name }
}

fn ticket_for(batch: Batch) -> Ticket {
  ticket.write(batch.rows, batch.crop.terms, account_of(batch))
}

spec fn ticket_pages(tickets: [Ticket]) -> [u8] {
  tickets.flat_map(written => written.text.bytes + page_break.bytes)
}

spec fn stray_sections(strays: [Refusal]) -> [u8] {
  strays.flat_map(stray => stray.section().bytes)
}

spec fn strays_page(strays: [Refusal]) -> [u8] {
  if strays.size == 0 { return [] }
  "NOT ON ANY TICKET\n".bytes + stray_sections(strays) + page_break.bytes
}

fn Day.add_ticket(edit self, account: Account, written: Ticket) {
  @text += written.text
  @text += page_break
  @refusals.extend(written.refusals)
  @summary.add(account, written)
}

fn Day.add_strays(edit self, take strays: List<Refusal>) {
  claim @text.bytes == (old @text).bytes + strays_page(strays)
  claim @refusals.size == (old @refusals).size + strays.size

  if strays.is_empty() { return }

  @text += "NOT ON ANY TICKET\n"
  for stray in strays { @text += stray.section() }

  @text += page_break
  @refusals.append(strays)
}

// The sum over the paid loads of the batches that are wanted.
spec fn cents_of(all: [Batch], is_wanted: fn(Batch) -> Bool) -> Int {
  all.sum(batch => if is_wanted(batch) {
    payable.cents_for(batch.rows, batch.crop.terms)
  } else {
    0
  })
}

spec fn is_summary_of(sums: Summary, all: [Batch]) -> Bool {
  sums.day_cents() == cents_of(all, _ => true) and every name: Text {
    sums.crop_cents(name) == cents_of(all, batch => batch.crop.name == name)
      and sums.farmer_cents(name) == cents_of(all, batch => batch.farmer.name == name)
  }
}

spec fn is_laid_out(day: Day, tickets: [Ticket], strays: [Refusal], summary_page: [u8]) -> Bool {
  day.text.bytes == ticket_pages(tickets) + strays_page(strays) + summary_page
    and day.refusals.size == tickets.sum(written => written.refusals.size) + strays.size
}

pub fn write(rows: [Row], known: Crops) -> Day {
  claim is_summary_of(result.summary, batches.split(rows, known))

  // The text has each batch's ticket, then each line that has none, then the summary.
  claim any tickets: [Ticket] {
    sorted = batches.split(rows, known)
    left_out = strays_in(rows, known)
    tickets.size == sorted.size
      and every at in 0..sorted.size { identical(tickets[at], ticket_for(sorted[at])) }
      and is_laid_out(result, tickets, left_out, result.summary.page(known, left_out.size))
  }

  var day = Day { text: "", refusals: [], summary: Summary() }
  all = batches.split(rows, known)
  spec var added: List<Ticket> = []
  for at, batch in all {
    invariant is_summary_of(day.summary, all[..at])
    invariant added.size == at
      and every done in 0..at { identical(added[done], ticket_for(all[done])) }
    invariant day.text.bytes == ticket_pages(added)
    invariant day.refusals.size == added.sum(done => done.refusals.size)

    written = ticket_for(batch)
    day.add_ticket(account_of(batch), written)
    spec added += [written]
  }

  strays = strays_in(rows, known)
  on_no_ticket = strays.size
  day.add_strays(strays)
  summary_page = day.summary.page(known, on_no_ticket)
  day.text += summary_page
  day
}
