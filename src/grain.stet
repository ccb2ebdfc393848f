// The arithmetic of one truckload: from its readings and the buyer's terms to payable bushels,
// and what they're worth.
must only panic explicitly

// No truck weighs this much, so a higher reading is a slip of the finger.
pub const max_pounds = 1_000_000

pub type Pounds = Int where 0 <= it <= max_pounds
pub type ScaleWeight = Int where 1 <= it <= max_pounds
pub type TwoPlaces = Decimal(2)
pub type FourPlaces = Decimal(4)
pub type Percent = FourPlaces where 0 <= it <= 100
pub type PoundsPerBushel = TwoPlaces where it > 0
pub type Bushels = Decimal(2)

// No grain is drier or wetter than this. A spreadsheet may save 18.5% as 0.185.
pub type Moisture = FourPlaces where 1 <= it <= 60

// A spreadsheet may save a standard of 15% as 0.15 too. A standard of 0 is for buying dry matter.
pub type Standard = Percent where it == 0 or it >= 1, "must be 0, or a percentage from 1 to 100"

pub type MoistureStep = FourPlaces
  where it == 0.1 or it == 0.25 or it == 0.5 or it == 1, "must be 0.1, 0.25, 0.5 or 1"

// The percentage that a deduction takes. It has enough places to hold points of moisture times the
// shrink per point exactly, so that only the pounds are rounded.
pub type Rate = Decimal(8) where 0 <= it <= 100

const whole = 10_000_000_000  // 100%, in a Rate's units

pub type DeductionKind = dockage | moisture | handling

// There are three deductions, so three different ones are each of them once.
pub type Order = [DeductionKind; 3] where it[0] != it[1] and it[0] != it[2] and it[1] != it[2]

// Reads an order such as "dockage,moisture,handling".
pub fn parse_order(text: Str) -> Order? {
  [a, b, c] = text.split(',').map(word => DeductionKind.from_name(word.trim())) else return none
  Order.of([try a, try b, try c])
}

pub type Dollars = Decimal(2)
pub type Price = FourPlaces where 0 <= it <= 100  // dollars a bushel

// A price less drying. It has enough places that it's never rounded.
pub type LoadPrice = Decimal(8) where 0 <= it <= 100

pub data Pricing { price: Price, drying_per_point: Price }

pub data Terms {
  standard: Standard,
  shrink_per_point: Percent,
  handling: Percent,
  pounds_per_bushel: PoundsPerBushel,
  order: Order,
  moisture_step: MoistureStep? = none,  // Without it, moisture is charged as it was read.
  pricing: Pricing? = none,             // Without it, a load is settled only in bushels.
}

pub data Load { loaded: ScaleWeight, empty: ScaleWeight, moisture: Moisture, dockage: Percent }
  where empty < loaded

// One deduction: `rate` percent of `base`, which comes to `pounds`.
pub data Deduction { kind: DeductionKind, base: Pounds, rate: Rate, pounds: Pounds }

pub data Payment { price: LoadPrice, drying_exceeds_price: Bool, amount: Dollars }

pub type Settlement {
  pub readonly delivered: Pounds,
  pub readonly deductions: [Deduction; 3],
  pub readonly payable: Pounds,
  pub readonly bushels: Bushels,
  pub readonly payment: Payment?,
}
  claim @deductions[0].pounds + @deductions[1].pounds + @deductions[2].pounds + @payable
    == @delivered

// The load's moisture shrink would be more than its whole weight.
pub data TooWet {}

// The moisture that shrink and drying are worked from.
pub fn charged_moisture(reading: Moisture, terms: Terms) -> Moisture {
  claim never panics

  // It's never below the reading, and is less than one step above it.
  claim if terms.moisture_step is some(size) {
    reading.units <= result.units < reading.units + size.units
  } else {
    result == reading
  }

  // It's a multiple of the step, unless the next one would make dry grain wet.
  claim if terms.moisture_step is some(size) {
    next = reading.units.ceil_div(size.units) * size.units
    result.units == if reading.units <= terms.standard.units < next { reading.units } else { next }
  }

  step = terms.moisture_step else return reading
  rounded = Moisture.units(reading.units.round_up(step.units))

  // Grain at or below the standard gets no shrink, so a step can't carry it over.
  if reading <= terms.standard < rounded { reading } else { rounded }
}

pub fn points_over_standard(load: Load, terms: Terms) -> Percent {
  moisture = charged_moisture(load.moisture, terms)
  if moisture > terms.standard { moisture - terms.standard } else { 0 }
}

fn rate_of(kind: DeductionKind, load: Load, terms: Terms) -> Rate {
  units = match kind {
    :dockage => load.dockage.units * 10_000
    :moisture => points_over_standard(load, terms).units * terms.shrink_per_point.units
    :handling => terms.handling.units * 10_000
  }

  if units > whole { fail TooWet {} }
  Rate.units(units)
}

fn deduct(kind: DeductionKind, base: Pounds, load: Load, terms: Terms) -> Deduction {
  rate = rate_of(kind, load, terms)
  Deduction { kind, base, rate, pounds: (base * rate.units + whole / 2) / whole }
}

fn to_bushels(pounds: Pounds, per_bushel: PoundsPerBushel) -> Bushels {
  hundredths = pounds.mul_div(10_000, per_bushel.units, :half_up)
    else panic("a truckload's bushels fit in an Int")
  Bushels.units(hundredths)
}

fn pay_for(bushels: Bushels, points_over: Percent, pricing: Pricing) -> Payment {
  less_drying = pricing.price.units * 10_000 - points_over.units * pricing.drying_per_point.units
  price = LoadPrice.units(max(less_drying, 0))
  cents = bushels.units.mul_div(price.units, 100_000_000, :half_up)
    else panic("a truckload's cents fit in an Int")
  Payment { price, drying_exceeds_price: less_drying < 0, amount: Dollars.units(cents) }
}

// How far above the standard a load is charged, in ten-thousandths of a point.
spec fn stated_points(load: Load, terms: Terms) -> Int {
  if load.moisture <= terms.standard { return 0 }
  step = terms.moisture_step else return load.moisture.units - terms.standard.units
  load.moisture.units.ceil_div(step.units) * step.units - terms.standard.units
}

// The rate that SPEC.md gives each deduction, in hundred-millionths of a percent.
spec fn stated_rate(kind: DeductionKind, load: Load, terms: Terms) -> Int {
  match kind {
    :dockage => 10_000 * load.dockage.units
    :moisture => stated_points(load, terms) * terms.shrink_per_point.units
    :handling => 10_000 * terms.handling.units
  }
}

// A load's price, in hundred-millionths of a dollar.
spec fn stated_price(pricing: Pricing, load: Load, terms: Terms) -> Int {
  drying = stated_points(load, terms) * pricing.drying_per_point.units
  max(10_000 * pricing.price.units - drying, 0)
}

pub spec fn cents_due(settlement: Settlement) -> Int {
  if settlement.payment is some(payment) { payment.amount.units } else { 0 }
}

// Whether `rounded` is the whole number nearest to the fraction, with a half going up.
spec fn is_nearest(rounded: Int, numerator: Int, denominator: Int) -> Bool {
  -denominator < 2 * (rounded * denominator - numerator) <= denominator
}

spec fn is_as_stated(
  deduction: Deduction,
  kind: DeductionKind,
  base: Int,
  load: Load,
  terms: Terms,
) -> Bool {
  deduction.kind == kind
    and deduction.base == base
    and deduction.rate.units == stated_rate(kind, load, terms)
    and is_nearest(deduction.pounds, base * deduction.rate.units, 100 * 100_000_000)
}

// Each deduction is rounded before it's subtracted, so the ticket's figures are the ones that were
// really used, and no remainder is left to hide.
pub fn settle(load: Load, terms: Terms) -> Settlement {
  claim never panics
  claim fails == (stated_rate(:moisture, load, terms) > 100 * 100_000_000)
  claim if succeeds { result.delivered == load.loaded - load.empty }

  // Each deduction comes off the weight left by the one before, in the stated order.
  claim if succeeds {
    [a, b, c] = result.deductions
    is_as_stated(a, terms.order[0], result.delivered, load, terms)
      and is_as_stated(b, terms.order[1], result.delivered - a.pounds, load, terms)
      and is_as_stated(c, terms.order[2], result.delivered - a.pounds - b.pounds, load, terms)
  }

  claim if succeeds { 0 <= result.payable <= load.loaded - load.empty }
  claim if load.moisture <= terms.standard {
    succeeds and every taken in result.deductions { taken.kind != :moisture or taken.pounds == 0 }
  }

  // Both units are hundredths.
  claim if succeeds {
    is_nearest(result.bushels.units, result.payable * 100 * 100, terms.pounds_per_bushel.units)
  }

  claim if succeeds { (result.payment is none) == (terms.pricing is none) }
  claim if succeeds and terms.pricing is some(offer) {
    result.payment is some(paid)
      and paid.price.units == stated_price(offer, load, terms)
      and is_nearest(paid.amount.units, result.bushels.units * paid.price.units, 100_000_000)
  }

  // Drying never leaves the farmer owing, never raises the price, and isn't charged on dry grain.
  claim if succeeds and terms.pricing is some(offer) and result.payment is some(paid) {
    paid.amount >= 0
      and paid.price.units <= 10_000 * offer.price.units
      and (load.moisture > terms.standard or paid.price.units == 10_000 * offer.price.units)
  }

  delivered = load.loaded - load.empty
  first = deduct(terms.order[0], delivered, load, terms)
  second = deduct(terms.order[1], first.base - first.pounds, load, terms)
  third = deduct(terms.order[2], second.base - second.pounds, load, terms)
  payable = third.base - third.pounds
  bushels = to_bushels(payable, terms.pounds_per_bushel)
  payment =
    terms.pricing.map(pricing => pay_for(bushels, points_over_standard(load, terms), pricing))
  Settlement { delivered, deductions: [first, second, third], payable, bushels, payment }
}

// Drier grain earns nothing extra. `other` may be the standard itself.
pub proof fn dry_grain_is_all_paid_alike(load: Load, other: Moisture, terms: Terms) {
  require load.moisture <= terms.standard, other <= terms.standard

  claim settle(load, terms) == settle(Load { ..load, moisture: other }, terms)
}

// A crop's terms give just the pounds and bushels that they would as options.
pub proof fn a_price_changes_no_weight(load: Load, terms: Terms) {
  spec as_options = Terms { ..terms, pricing: none }

  claim (settle(load, terms) succeeds) == (settle(load, as_options) succeeds)
  claim if settle(load, terms) returns priced {
    settle(load, as_options) == Settlement { ..priced, payment: none }
  }
}

// A step is the same as retyping the reading: nothing else is worked from another figure.
pub proof fn a_step_changes_only_the_moisture(load: Load, terms: Terms) {
  spec retyped = Load { ..load, moisture: charged_moisture(load.moisture, terms) }
  spec no_step = Terms { ..terms, moisture_step: none }

  claim (settle(load, terms) succeeds) == (settle(retyped, no_step) succeeds)
  claim if settle(load, terms) returns stepped { settle(retyped, no_step) == stepped }
}

pub proof fn a_multiple_is_paid_as_with_no_step(load: Load, terms: Terms) {
  require terms.moisture_step is some(step) and load.moisture.units % step.units == 0

  spec no_step = Terms { ..terms, moisture_step: none }

  claim (settle(load, terms) succeeds) == (settle(load, no_step) succeeds)
  claim if settle(load, terms) returns stepped { settle(load, no_step) == stepped }
}

// Rounding can't turn less grain, more water or more chaff into more bushels or more dollars.
pub proof fn a_worse_load_never_pays_more(better: Load, worse: Load, terms: Terms) {
  require worse.loaded - worse.empty <= better.loaded - better.empty
  require worse.moisture >= better.moisture, worse.dockage >= better.dockage

  // If the worse load is refused, it's paid nothing.
  claim if settle(worse, terms) succeeds {
    settle(worse, terms).payable <= settle(better, terms).payable
      and settle(worse, terms).bushels <= settle(better, terms).bushels
  }

  claim if settle(worse, terms) succeeds {
    cents_due(settle(worse, terms)) <= cents_due(settle(better, terms))
  }

  wetter_grain_is_charged_no_less(better, worse, terms)
  if settle(worse, terms) succeeds {
    more = settle(better, terms).deductions
    less = settle(worse, terms).deductions
    a_worse_deduction_leaves_no_more(more[0], less[0])
    a_worse_deduction_leaves_no_more(more[1], less[1])
    a_worse_deduction_leaves_no_more(more[2], less[2])
  }
}

proof fn wetter_grain_is_charged_no_less(better: Load, worse: Load, terms: Terms) {
  require worse.moisture >= better.moisture

  claim 0 <= stated_points(better, terms) <= stated_points(worse, terms)
}

proof fn a_worse_deduction_leaves_no_more(better: Deduction, worse: Deduction) {
  require worse.base <= better.base, worse.rate >= better.rate
  require is_nearest(better.pounds, better.base * better.rate.units, whole)
  require is_nearest(worse.pounds, worse.base * worse.rate.units, whole)

  claim worse.base - worse.pounds <= better.base - better.pounds

  // The worse deduction leaves no more before rounding, and rounding both alike can't reverse that.
  prove worse.base * (whole - worse.rate.units) <= better.base * (whole - better.rate.units)
}
