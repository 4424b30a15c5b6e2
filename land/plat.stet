// Where the government lots are on the standard plat, along a township's north and west lines.

import ./rect { Part }
import ./survey { SectionNumber }

// No section has more lots than Sec 6.
pub type LotNumber = Int where 1 <= it <= 7

// Returns the two quarters that name a lot's nominal forty, or none if there's no such lot.
pub table forty(section: SectionNumber, lot: LotNumber) -> List<Part>? {
  1..=6                     | 1 => [:northeast, :northeast]
  1..=6                     | 2 => [:northwest, :northeast]
  1..=6                     | 3 => [:northeast, :northwest]
  1..=6                     | 4 => [:northwest, :northwest]
  6                         | 5 => [:southwest, :northwest]
  6                         | 6 => [:northwest, :southwest]
  6                         | 7 => [:southwest, :southwest]
  7 or 18 or 19 or 30 or 31 | 1 => [:northwest, :northwest]
  7 or 18 or 19 or 30 or 31 | 2 => [:southwest, :northwest]
  7 or 18 or 19 or 30 or 31 | 3 => [:northwest, :southwest]
  7 or 18 or 19 or 30 or 31 | 4 => [:southwest, :southwest]
  _                         | _ => none
}
