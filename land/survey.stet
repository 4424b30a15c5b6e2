// How the public land survey names a square mile.

import ./rect { Rect }

pub table Latitude | letter: Str {
  north            | "N"
  south            | "S"
}

pub table Longitude | letter: Str {
  east              | "E"
  west              | "W"
}

// Townships and ranges are counted from 1, outward from the base line and the meridian.
pub type Ordinal = Int where 1 <= it

// A block of 36 sections, such as Township 15 South, Range 20 West. All of Kansas is counted from
// the Sixth Principal Meridian.
pub data Township { number: Ordinal, north_south: Latitude, range: Ordinal, east_west: Longitude }

pub type SectionNumber = Int where 1 <= it <= 36

// Sections that have no township are all taken to be in the same one.
pub data Section { township: Township?, number: SectionNumber }

// A rectangle of land, and the section that it's in.
pub data Tract { section: Section, rect: Rect }

// One cell of one section. Claims about land are made of every such spot.
pub data Spot { section: Section, x: Int, y: Int }

pub spec fn Tract.holds(self, spot: Spot) -> Bool {
  @section == spot.section and @rect.holds(spot.x, spot.y)
}

// Sections are listed township by township, and then by number.
pub fn Section.sort_key(self) -> (Int, Int, Int, Int, Int) {
  township = @township else return (0, 0, 0, 0, @number)
  (Int(township.north_south), township.number, Int(township.east_west), township.range, @number)
}

pub fn Township.abbreviation(self) -> Text {
  "T{@number}{@north_south.letter} R{@range}{@east_west.letter}"
}
