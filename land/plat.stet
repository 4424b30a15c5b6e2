// Where the government lots are on the standard plat, along a township's north and west lines.

import ./rect { Part }
import ./survey { SectionNumber }

// No section has more lots than Sec 6.
pub type LotNumber = Int where 1 <= it <= 7

// Returns the two quarters that name a lot's nominal forty, or none if there's no such lot.
pub table forty(section: SectionNumber, lot: LotNumber) -> List<Part>? {
  1..=6                     | 1 => [:northeast, :northeast]
  1..=6                     | 2 => [:northwest, :northeast]
  1..=6                     | 3 => [:northeast, :northwest]
  1..=6                     | 4 => [:northwest, :northwest]
  6                         | 5 => [:southwest, :northwest]
  6                         | 6 => [:northwest, :southwest]
  6                         | 7 => [:southwest, :southwest]
  7 or 18 or 19 or 30 or 31 | 1 => [:northwest, :northwest]
  7 or 18 or 19 or 30 or 31 | 2 => [:southwest, :northwest]
  7 or 18 or 19 or 30 or 31 | 3 => [:northwest, :southwest]
  7 or 18 or 19 or 30 or 31 | 4 => [:southwest, :southwest]
  _                         | _ => none
}

// Lots run west along the township's north line, and then south along its west line. This gives a
// lot's column and row among its section's forties, from the southwest.
spec fn position(section: Int, lot: Int) -> (Int, Int)? {
  if section <= 6 and lot <= 4 { return (4 - lot, 3) }

  // Sections are numbered back and forth in rows of six, from the northeast.
  is_on_west_line = section % 12 is 6 | 7
  row = if section == 6 { 7 - lot } else { 4 - lot }
  if is_on_west_line and row >= 0 { (0, row) } else { none }
}

pub proof fn lots_line_the_township(section: SectionNumber, lot: LotNumber) {
  spec side = rect.cells_per_mile / 4
  claim (forty(section, lot) is none) == (position(section, lot) is none)
  claim if forty(section, lot) is some(parts) and position(section, lot) is some((column, row)) {
    rect.named_by(parts) is some(named)
      and (named.west, named.south) == (column * side, row * side)
      and (named.width(), named.height()) == (side, side)
  }
}
