// Sorts a day's lines by farmer and crop, into a batch for each ticket.
import ./crops { Crop, Crops }
import ./load_row { Row }
import ./payable
import ./ticket { Account }

// A farmer is ordered and spelled by their first line that's on a ticket.
pub data Farmer { line: Size, name: Text }

pub data Batch { farmer: Farmer, crop: Crop, rows: List<Row> }

pub spec fn has_a_ticket(row: Row, known: Crops) -> Bool {
  row.readings is not :impossible(:malformed, _)
    and row.farmer.size > 0
    and not payable.is_named_as_totals(row.farmer)
    and known.by_name.has(row.crop().lower_ascii())
}

// Why a row belongs on no ticket.
pub type NoTicket = malformed(Text) | no_farmer | row_of_totals | no_terms(crop: Text)

pub fn NoTicket.wording(self) -> Text {
  match self {
    :malformed(fault) => fault
    :no_farmer => "the load has no farmer"
    :row_of_totals => payable.Reason.row_of_totals.wording()
    :no_terms(crop) => "there are no terms for crop \"{crop}\""
  }
}

pub fn why_no_ticket(row: Row, known: Crops) -> NoTicket? {
  claim (result is none) == has_a_ticket(row, known)

  if row.readings is :impossible(:malformed, reason) { return :malformed(reason) }
  if row.farmer.is_empty() { return :no_farmer }
  if payable.is_name_for_totals(row.farmer) { return :row_of_totals }
  if not known.by_name.has(row.crop().lower_ascii()) { return :no_terms(row.crop()) }
  none
}

// The account whose ticket a row belongs on, in lower case.
fn key_of(row: Row, known: Crops) -> Account? {
  if why_no_ticket(row, known) is not none { return none }
  Account { farmer: row.farmer.lower_ascii(), crop: row.crop().lower_ascii() }
}

fn farmer_of(row: Row) -> Farmer { Farmer { line: row.line, name: row.farmer } }

// Whether a row names a batch's farmer and crop, in any case.
spec fn is_for(row: Row, batch: Batch) -> Bool {
  row.farmer.lower_ascii() == batch.farmer.name.lower_ascii()
    and row.crop().lower_ascii() == batch.crop.name.lower_ascii()
}

// Whether a batch has its crop's terms, and all of its own rows, in order, and nobody else's.
spec fn is_whole(batch: Batch, rows: [Row], known: Crops) -> Bool {
  known.by_name.get(batch.crop.name.lower_ascii()) == batch.crop
    and batch.rows.size > 0
    and batch.rows == rows.filter(row => has_a_ticket(row, known) and is_for(row, batch))
}

proof fn a_group_is_a_whole_batch(batch: Batch, key: Account, rows: [Row], known: Crops) {
  require batch.rows.size > 0, batch.rows == rows.filter(row => key_of(row, known) == key)
  require batch.farmer.name.lower_ascii() == key.farmer, known.by_name.get(key.crop) == batch.crop

  claim is_whole(batch, rows, known)
  claim every row in rows { batch.rows.has(row) == (key_of(row, known) == key) }
}

fn gather(rows: [Row], known: Crops) -> List<Batch> {
  claim every batch in result { is_whole(batch, rows, known) }
  claim every row in rows {
    result.count(batch => batch.rows.has(row)) == if has_a_ticket(row, known) { 1 } else { 0 }
  }

  var batches = List<Batch>(), farmers = Map<Text, Farmer>()

  // The groups come in the order of their first rows.
  groups = rows.group_by(row => key_of(row, known)).into_list()
  spec all = groups
  prove every i in 0..all.size {
    every j in 0..i { all[j].0 != all[i].0 }
  }

  prove every row in rows {
    any entry in all { entry.0 == key_of(row, known) }
  }

  for at, (key, group) in take groups {
    invariant every name, first in farmers { first.name.lower_ascii() == name }
    invariant every done in batches { is_whole(done, rows, known) }
    invariant every row in rows {
      batches.count(done => done.rows.has(row))
        == if has_a_ticket(row, known) and all[..at].any(entry => entry.0 == key_of(row, known)) {
          1
        } else {
          0
        }
    }

    account = key else continue
    prove group == rows.filter(row => key_of(row, known) == key)
    prove key_of(group[0], known) == key
    farmer = farmers.get_or_insert(account.farmer, farmer_of(group[0]))
    batch = Batch { farmer, crop: known.by_name[account.crop], rows: group }
    proof a_group_is_a_whole_batch(batch, account, rows, known)
    batches.push(batch)
  }

  batches
}

// Returns the batches in the order that their tickets are printed.
pub fn split(rows: [Row], known: Crops) -> List<Batch> {
  claim every batch in result { is_whole(batch, rows, known) }

  // No row is lost, or is on two tickets.
  claim every row in rows {
    result.count(batch => batch.rows.has(row)) == if has_a_ticket(row, known) { 1 } else { 0 }
  }

  var batches = gather(rows, known)
  batches.sort_by(batch => (batch.farmer.line, batch.crop.line))
  batches
}
