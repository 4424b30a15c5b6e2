// Shows what the library makes of a description as text, for the tests' tables.

import ./aliquot { Holdings, read_land }
import ./land/survey { Township }
import ./wording/flag { Flag }

// Returns the problem and the text at fault, as in "unknown_word [river]".
pub fn flagged(flag: Flag, text: Str) -> Text {
  "{flag.problem.name} [{text[flag.span.start..flag.span.end]}]"
}

// Returns the acreage, as in "2 1/2", or else the flag.
pub fn acreage(text: Str) -> Text {
  read_land(text, none).acres.text() catch flag { flagged(flag, text) }
}

// This fails if the description is flagged.
pub fn rewritten(text: Str) -> Text { read_land(text, none).wording }

// Returns the acreage and the wording, as in "160, Sec 12: NE/4", or else the flag.
pub fn reading(text: Str) -> Text {
  land = read_land(text, none) catch flag { return flagged(flag, text) }
  "{land.acres.text()}, {land.wording}"
}

// Says which of the parcels have the well, as in "in [0], partly [1], 10 outside", or gives its
// flag.
pub fn well_site(parcels: [Text], well: Str) -> Text {
  holdings = holdings_of(parcels)
  site = holdings.locate_well(well) catch flag { return flagged(flag, well) }
  "in {site.containing}, partly {site.partly}, {site.acres_outside.text()} outside"
}

pub fn holdings_of(parcels: [Text], home: Township? = none) -> Holdings {
  var holdings = Holdings(home)
  for parcel in parcels { _ = holdings.add(parcel) }
  holdings
}
