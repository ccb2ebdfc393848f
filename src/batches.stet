// Sorts a day's lines by farmer and crop, into a batch for each ticket.
import ./crops { Crop, Crops }
import ./loads { Account, Row }
import ./ticket { Refusal }

// A farmer is ordered and spelled by their first line that's on a ticket.
pub data Farmer { line: Size, name: Text }

pub data Batch { farmer: Farmer, crop: Crop, rows: List<Row> }

// Why a row belongs on no ticket, or none if it belongs on one.
pub fn why_no_ticket(row: Row, known: Crops) -> Refusal? {
  account = row.account else {
    return if row.readings is :impossible(reason) { :impossible(reason) } else { :no_farmer }
  }

  if account.farmer.is_empty() { return :no_farmer }
  if ticket.is_name_for_totals(account.farmer) { return :row_of_totals }
  if not known.by_name.has(account.crop.lower_ascii()) { return :no_terms(account.crop) }
  none
}

// The account whose ticket a row belongs on, in lower case.
fn key_of(row: Row, known: Crops) -> Account? {
  if why_no_ticket(row, known) is not none { return none }
  account = try row.account
  Account { farmer: account.farmer.lower_ascii(), crop: account.crop.lower_ascii() }
}

fn farmer_of(row: Row) -> Farmer {
  account = row.account else panic("a row that's on a ticket has an account")
  Farmer { line: row.line, name: account.farmer }
}

// Returns the batches in the order that their tickets are printed.
pub fn split(rows: [Row], known: Crops) -> List<Batch> {
  var batches = List<Batch>(), farmers = Map<Text, Farmer>()

  // The groups come in the order of their first rows.
  groups = rows.group_by(row => key_of(row, known))
  for key, group in take groups {
    account = key else continue
    farmer = farmers.get_or_insert(account.farmer, farmer_of(group[0]))
    batches.push(Batch { farmer, crop: known.by_name[account.crop], rows: group })
  }

  batches.sort_by(batch => (batch.farmer.line, batch.crop.line))
  batches
}
