// The arithmetic of one truckload: from its readings and the buyer's terms to payable bushels.
must only panic explicitly

// No truck weighs this much, so a higher reading is a slip of the finger.
pub const max_pounds = 1_000_000

pub type Pounds = Int where 0 <= it <= max_pounds
pub type ScaleWeight = Int where 1 <= it <= max_pounds
pub type Percent = Decimal(4) where 0 <= it <= 100
pub type PoundsPerBushel = Decimal(2) where it > 0
pub type Bushels = Decimal(2)

// The percentage that a deduction takes. It has enough places to hold points of moisture times the
// shrink per point exactly, so that only the pounds are rounded.
pub type Rate = Decimal(8) where 0 <= it <= 100

const whole = 10_000_000_000  // 100%, in a Rate's units

pub type Deduction = dockage | moisture | handling

// There are three deductions, so three different ones are each of them once.
pub type Order = [Deduction; 3] where it[0] != it[1] and it[0] != it[2] and it[1] != it[2]

pub data Terms {
  standard: Percent,
  shrink_per_point: Percent,
  handling: Percent,
  pounds_per_bushel: PoundsPerBushel,
  order: Order,
}

pub data Load { loaded: ScaleWeight, empty: ScaleWeight, moisture: Percent, dockage: Percent }
  where empty < loaded

// One deduction: `rate` percent of `base`, which comes to `pounds`.
pub data Step { deduction: Deduction, base: Pounds, rate: Rate, pounds: Pounds }

pub type Settlement {
  pub readonly delivered: Pounds,
  pub readonly steps: [Step; 3],
  pub readonly payable: Pounds,
  pub readonly bushels: Bushels,
}
  claim @steps[0].pounds + @steps[1].pounds + @steps[2].pounds + @payable == @delivered

// The load's moisture shrink would be more than its whole weight.
pub data TooWet {}

pub fn points_over_standard(load: Load, terms: Terms) -> Percent {
  if load.moisture > terms.standard { load.moisture - terms.standard } else { 0 }
}

fn rate_of(deduction: Deduction, load: Load, terms: Terms) -> Rate {
  units = match deduction {
    :dockage => load.dockage.units * 10_000
    :moisture => points_over_standard(load, terms).units * terms.shrink_per_point.units
    :handling => terms.handling.units * 10_000
  }

  if units > whole { fail TooWet {} }
  Rate.units(units)
}

fn deduct(deduction: Deduction, base: Pounds, load: Load, terms: Terms) -> Step {
  rate = rate_of(deduction, load, terms)
  Step { deduction, base, rate, pounds: (base * rate.units + whole / 2) / whole }
}

fn to_bushels(pounds: Pounds, per_bushel: PoundsPerBushel) -> Bushels {
  hundredths = pounds.mul_div(10_000, per_bushel.units, :half_up)
    else panic("a truckload's bushels fit in an Int")
  Bushels.units(hundredths)
}

// Each deduction is rounded before it's subtracted, so the ticket's figures are the ones that were
// really used, and no remainder is left to hide.
pub fn settle(load: Load, terms: Terms) -> Settlement {
  delivered = load.loaded - load.empty
  first = deduct(terms.order[0], delivered, load, terms)
  second = deduct(terms.order[1], first.base - first.pounds, load, terms)
  third = deduct(terms.order[2], second.base - second.pounds, load, terms)
  payable = third.base - third.pounds
  bushels = to_bushels(payable, terms.pounds_per_bushel)
  Settlement { delivered, steps: [first, second, third], payable, bushels }
}
