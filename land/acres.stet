// Nominal acreage, as an exact fraction.

part proofs/fractions

import ./rect { cells_per_mile }

pub const per_section = 640
pub const cells_per_section = cells_per_mile * cells_per_mile

// A number of acres, in lowest terms.
pub data Acres { numerator: Int, denominator: Int } where numerator >= 0 and denominator >= 1

pub spec fn Acres.is_in_lowest_terms(self) -> Bool {
  every factor: Int {
    if factor > 1 { @numerator % factor != 0 or @denominator % factor != 0 }
  }
}

// A cell is 640 / 2^32 of an acre, which is this in lowest terms.
const one_cell = Acres { numerator: 5, denominator: cells_per_section / 128 }

pub fn of_cells(cells: Int) -> Acres {
  require cells >= 0
  claim result.numerator * cells_per_section == cells * per_section * result.denominator
  claim result.is_in_lowest_terms()

  numerator = cells.checked_mul(one_cell.numerator) else too_much_land()
  common = numerator.gcd(one_cell.denominator)
  proof reduces_fully(numerator, one_cell.denominator, common)
  Acres { numerator: numerator / common, denominator: one_cell.denominator / common }
}

// The Earth's whole surface is under 200 million square miles.
pub fn too_much_land() -> never { panic("more than 400 million sections") }

// Writes the acreage as a deed would, such as "80", "2 1/2" or "5/8".
export fn Acres.text(self) -> Text {
  (whole, rest) = (@numerator / @denominator, @numerator % @denominator)
  if rest == 0 { return "{whole}" }
  if whole == 0 { "{rest}/{@denominator}" } else { "{whole} {rest}/{@denominator}" }
}
