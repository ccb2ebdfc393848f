// The terms and loads that several files of tests use.
import ./grain { Load, Price, Pricing, Terms }

pub const corn = Terms {
  standard: 15,
  shrink_per_point: 1.4,
  handling: 0.5,
  pounds_per_bushel: 56,
  order: [:dockage, :moisture, :handling],
}

// Shrink takes the whole load at 55% moisture.
pub const steep = Terms { ..corn, shrink_per_point: 2.5 }

pub fn priced(price: Price, drying_per_point: Price) -> Terms {
  Terms { ..corn, pricing: Pricing { price, drying_per_point } }
}

pub const three_crops = """
  crop,standard,shrink,handling,pounds-per-bushel,order,price,drying
  corn,15,1.4,0.5,56,"dockage,moisture,handling",4.25,0.04
  soybeans,13,1.5,0,60,"moisture,dockage,handling",10.1,0.055
  wheat,13.5,1.2,0.25,60,"dockage,handling,moisture",6,0

  """

pub const heading = "load,loaded,empty,moisture,dockage\n"
pub const day_heading = "load,farmer,crop,loaded,empty,moisture,dockage\n"

pub const wet_load = Load { loaded: 80_000, empty: 26_000, moisture: 18.5, dockage: 2 }
