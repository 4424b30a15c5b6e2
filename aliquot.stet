// Reads land descriptions such as "N/2 SW/4 Sec 12", for a records program in C.
//
// Descriptions are taken as bytes and not as text, so that one which isn't UTF-8 is flagged like
// any other mistake, and doesn't stop the caller.

import ./land/acres { Acres }
import ./land/ground { Ground, are_apart, named_in }
import ./land/survey { Spot, Township, Tract }
import ./wording/clauses
import ./wording/flag { Flag }
import ./wording/parser
import ./wording/writer

// Some ground, as rectangles that don't overlap, with its nominal acreage and a compact
// description.
pub data Land { tracts: List<Tract>, acres: Acres, wording: Text }

// Says whether the land is a true account of the ground.
spec fn Land.shows(self, ground: Ground) -> Bool {
  (every spot: Spot { named_in(@tracts, spot) == ground.holds(spot) })
    and are_apart(@tracts)
    and ground.measures(@acres)
    and writer.names_exactly(@wording, ground)
}

fn Land.of(ground: Ground) -> Land {
  claim result.shows(ground)

  Land { tracts: ground.tracts(), acres: ground.acres(), wording: writer.write(ground) }
}

// Returns the land that one description names. `home` is its township, if it names none.
export fn read_land(description: [u8], home: Township?) -> Land fails Flag {
  Land.of(clauses.ground_of(parser.parse(description, home)))
}
