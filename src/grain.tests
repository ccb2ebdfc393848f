// The expected figures were worked out by hand.

import ./samples { corn, priced, steep, wet_load }

fn deducted(load: Load, terms: Terms) -> List<Int> {
  settle(load, terms).deductions.map(deduction => Int(deduction.pounds))
}

test "each deduction comes off what the one before left" {
  // 2% of 54,000, then 4.9% of 52,920, then 0.5% of 50,327.
  expect deducted(wet_load, corn) == [1080, 2593, 252]

  settlement = settle(wet_load, corn)
  expect settlement.delivered == 54_000
  expect settlement.payable == 50_075
  expect settlement.bushels == 894.20
}

test "the deductions follow the stated order" {
  // 0.5% of 54,000, then 4.9% of 53,730, then 2% of 51,097.
  backward = Terms { ..corn, order: [:handling, :moisture, :dockage] }
  expect deducted(wet_load, backward) == [270, 2633, 1022]
}

test "dry grain is paid as if it were at the standard" {
  at_standard = settle(Load { ..wet_load, moisture: 15 }, corn)
  expect at_standard.deductions[1].pounds == 0
  expect settle(Load { ..wet_load, moisture: 9 }, corn) == at_standard
}

test "part of a point is charged in proportion" {
  expect deducted(Load { ..wet_load, moisture: 15.1, dockage: 0 }, corn) == [0, 76, 270]
}

test "half a pound and half a hundredth of a bushel round up" {
  small = Load { loaded: 200, empty: 100, moisture: 15, dockage: 0 }
  expect deducted(small, corn) == [0, 0, 1]
  expect deducted(small, Terms { ..corn, handling: 0.4999 }) == [0, 0, 0]
  expect to_bushels(4, 32) == 0.13
}

test "shrink may take the whole load, but no more" {
  expect settle(Load { ..wet_load, moisture: 55 }, steep).payable == 0
  expect settle(Load { ..wet_load, moisture: 55.0001 }, steep) fails TooWet {}
}

test "the heaviest load and the lightest bushel don't overflow" {
  heaviest = Load { loaded: max_pounds, empty: 1, moisture: 1, dockage: 0 }
  expect settle(heaviest, Terms { ..corn, handling: 0, pounds_per_bushel: 0.01 }).bushels
    == 99_999_900
  expect settle(Load { ..heaviest, dockage: 100 }, corn).payable == 0
}

test "drying comes off the price in proportion, and only above the standard" {
  terms = priced(4.25, 0.04)
  expect settle(wet_load, terms).payment
    == Payment { price: 4.11, drying_exceeds_price: false, amount: 3675.16 }
  expect settle(Load { ..wet_load, moisture: 15.25 }, terms).payment?.price == 4.24
  expect settle(Load { ..wet_load, moisture: 9 }, terms).payment?.price == 4.25
  expect settle(wet_load, corn).payment is none
}

test "a load's price isn't rounded" {
  barely_wet = Load { ..wet_load, moisture: 15.0001 }
  expect settle(barely_wet, priced(4.25, 0.0001)).payment?.price == 4.24999999
}

test "half a cent rounds up" {
  expect pay_for(2, 0, Pricing { price: 2.0025, drying_per_point: 0 }).amount == 4.01
  expect pay_for(2, 0.0001, Pricing { price: 2.0025, drying_per_point: 0.0001 }).amount == 4
}

test "drying may take the whole price, but no more" {
  expect settle(wet_load, priced(3.5, 1)).payment
    == Payment { price: 0, drying_exceeds_price: false, amount: 0 }
  expect settle(wet_load, priced(3.4999, 1)).payment
    == Payment { price: 0, drying_exceeds_price: true, amount: 0 }
}

test "the most bushels at the highest price don't overflow" {
  heaviest = Load { loaded: max_pounds, empty: 1, moisture: 1, dockage: 0 }
  terms = Terms { ..priced(100, 100), handling: 0, pounds_per_bushel: 0.01 }
  expect settle(heaviest, terms).payment?.amount == 9_999_990_000
}

test "moisture is rounded up to a multiple of the step" {
  expect charged_moisture(18.2, corn) == 18.2
  expect charged_moisture(18.2, Terms { ..corn, moisture_step: 0.1 }) == 18.2
  expect charged_moisture(18.2, Terms { ..corn, moisture_step: 0.25 }) == 18.25
  expect charged_moisture(18.2, Terms { ..corn, moisture_step: 0.5 }) == 18.5
  expect charged_moisture(18.2, Terms { ..corn, moisture_step: 1 }) == 19

  stepped = Terms { ..corn, moisture_step: each(MoistureStep(0.1), 0.25, 0.5, 1) }
  expect charged_moisture(1, stepped) == 1
  expect charged_moisture(14.9999, stepped) == 15
  expect charged_moisture(59.9999, stepped) == 60
  expect charged_moisture(60, stepped) == 60
}

test "shrink and drying are worked from the rounded moisture" {
  terms = priced(4.25, 0.04)
  expect settle(Load { ..wet_load, moisture: 18.0001 }, Terms { ..terms, moisture_step: 0.5 })
    == settle(wet_load, terms)
}

test "a step never carries dry grain over the standard" {
  terms = Terms { ..priced(4.25, 0.04), standard: 15.5, moisture_step: 1 }
  expect charged_moisture(14.2, terms) == 15
  expect charged_moisture(15.5001, terms) == 16

  load = Load { ..wet_load, moisture: each(Moisture(15.0001), 15.2, 15.5) }
  expect charged_moisture(load.moisture, terms) == load.moisture
  expect settle(load, terms).deductions[1].pounds == 0
  expect settle(load, terms).payment?.price == 4.25
}
