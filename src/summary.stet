// Adds up a day's tickets by crop and by farmer.
import printf
import ./crops { Crops }
import ./grain { Bushels, Dollars }
import ./layout { add_amount, add_bushels, load_count }
import ./ticket { Account, Ticket }

type Tally { paid: Int = 0, refused: Int = 0, bushels: Bushels = 0, amount: Dollars = 0 }

fn Tally.add(edit self, written: Ticket) {
  @paid += written.totals.loads
  @refused += written.refusals.size
  @bushels += written.totals.bushels
  @amount += written.totals.amount
}

// The keys are names as the tickets spell them.
pub type Summary { by_crop: Map<Text, Tally>, by_farmer: Map<Text, Tally>, day: Tally }
  claim @day.amount.units == @by_crop.values().sum(tally => tally.amount.units)
  claim @day.amount.units == @by_farmer.values().sum(tally => tally.amount.units)

spec fn cents_in(tallies: Map<Text, Tally>, name: Text) -> Int {
  if tallies.get(name) is some(tally) { tally.amount.units } else { 0 }
}

pub spec fn Summary.crop_cents(self, name: Text) -> Int { cents_in(@by_crop, name) }
pub spec fn Summary.farmer_cents(self, name: Text) -> Int { cents_in(@by_farmer, name) }
pub spec fn Summary.day_cents(self) -> Int { @day.amount.units }

pub fn Summary.new() -> Summary { Summary { by_crop: Map(), by_farmer: Map(), day: Tally {} } }

pub fn Summary.add(edit self, account: Account, written: Ticket) {
  spec cents = written.totals.amount.units

  claim @day_cents() == (old self).day_cents() + cents
  claim every name: Text {
    @crop_cents(name) == (old self).crop_cents(name) + if name == account.crop { cents } else { 0 }
  }

  claim every name: Text {
    @farmer_cents(name)
      == (old self).farmer_cents(name) + if name == account.farmer { cents } else { 0 }
  }

  @by_crop.get_or_insert(account.crop, Tally {}).add(written)
  @by_farmer.get_or_insert(account.farmer, Tally {}).add(written)
  @day.add(written)
}

fn title(kind: Str, name: Str, tally: Tally) -> Text {
  "\n{kind} {printf.replace_control_chars(name)}, {load_count(tally.paid, tally.refused)}\n"
}

// `on_no_ticket` is the number of lines that were refused without reaching a ticket.
pub fn Summary.page(self, known: Crops, on_no_ticket: Size) -> Text {
  var text = "DAY SUMMARY\n"
  for _, crop in known.by_name {
    tally = @by_crop.get(crop.name) else continue
    text += title("Crop", crop.name, tally)
    add_bushels(edit text, tally.bushels)
    add_amount(edit text, tally.amount)
  }

  for farmer, tally in @by_farmer {
    text += title("Farmer", farmer, tally)
    add_amount(edit text, tally.amount)
  }

  text += "\nTotal of {load_count(@day.paid, @day.refused + on_no_ticket)}\n"
  add_amount(edit text, @day.amount)
  text
}
