// Reads land descriptions such as "N/2 SW/4 Sec 12", for a records program in C.
//
// Descriptions are taken as bytes and not as text, so that one which isn't UTF-8 is flagged like
// any other mistake, and doesn't stop the caller.

// A panic would end the caller's process.
must only panic explicitly

import ./land/acres { Acres }
import ./land/ground { Ground, are_apart, named_in }
import ./land/survey { Spot, Township, Tract }
import ./wording/clauses { Clause }
import ./wording/flag { Flag, Span }
import ./wording/parser
import ./wording/plain
import ./wording/stated
import ./wording/tokens
import ./wording/unclear
import ./wording/writer

// Some ground, as rectangles that don't overlap, with its nominal acreage and a compact
// description.
pub data Land { tracts: List<Tract>, acres: Acres, wording: Text }

// Says whether the land is a true account of the ground.
spec fn Land.shows(self, ground: Ground) -> Bool {
  (every spot: Spot { named_in(@tracts, spot) == ground.holds(spot) })
    and are_apart(@tracts)
    and ground.measures(@acres)
    and writer.names_exactly(@wording, ground)
}

fn Land.of(ground: Ground) -> Land {
  proved require ground.is_unmixed()
  claim result.shows(ground)

  Land { tracts: ground.tracts(), acres: ground.acres(), wording: writer.write(ground) }
}

fn read_ground(description: [u8], home: Township?) -> Ground fails Flag {
  claim succeeds
    == (parser.parse(description, home) returns parsed
      and clauses.are_clear(parsed)
      and stated.check(parsed, clauses.ground_of(parsed)) succeeds)
  claim if succeeds and parser.parse(description, home) returns parsed {
    every spot: Spot { result.holds(spot) == clauses.describe(parsed, spot) }
  }

  claim if succeeds and parser.parse(description, home) returns parsed { stated.all_agree(parsed) }

  // A comma adds, and "of" takes one part inside another. "Said" may get a list flagged, but never
  // makes it other land than "the" would.
  spec meant = plain.list_in(tokens.split(description))
  claim if meant is some(list) and succeeds {
    every spot: Spot { result.holds(spot) == list.holds(spot, home) }
  }

  claim if meant is some(list) and list.fits() and not plain.has_said(tokens.split(description)) {
    succeeds
  }

  claim if unclear.is_anywhere_in(tokens.split(description)) { fails }

  // A well whose tract had no ground would be inside every parcel.
  claim if succeeds {
    any spot: Spot { result.holds(spot) }
  }

  claim if succeeds { result.is_unmixed() }
  claim if succeeds and home is not none { result.has_all_townships() }

  checked_ground(parser.parse(description, home))
}

fn checked_ground(parsed: [Clause]) -> Ground fails Flag {
  ground = clauses.ground_of(parsed)
  stated.check(parsed, ground)
  ground
}

// A Kansas well form writes "NE, NE, SW" for ten acres, but in a deed the commas would add.
fn read_well(description: [u8], home: Township?) -> Ground fails Flag {
  claim succeeds
    == (read_ground(description, home) succeeds
      and parser.parse(description, home) returns parsed
      and every clause in parsed { clause.comma_pair is none })
  claim if read_ground(description, home) fails flag { fails flag }
  claim if succeeds { identical(result, read_ground(description, home)) }

  // A well is never spread over the tracts of a plain list, and one of a single tract is read.
  claim if plain.list_in(tokens.split(description)) is some(list) {
    succeeds == (list.chains.size == 1 and read_ground(description, home) succeeds)
  }

  parsed = parser.parse(description, home)
  ground = checked_ground(parsed)
  for clause in parsed {
    if clause.comma_pair is some(span) { fail Flag { problem: :unclear_well_comma, span } }
  }

  ground
}

// Returns the land that one description names. `home` is its township, if it names none.
export fn read_land(description: [u8], home: Township?) -> Land fails Flag {
  claim succeeds == (read_ground(description, home) succeeds)
  claim if succeeds { result.shows(read_ground(description, home)) }

  Land.of(read_ground(description, home))
}

// The parcels that a family holds. They're numbered from 0, in the order that they were added.
pub type Holdings { home: Township?, parcels: List<Ground> = [], combined: Ground = Ground() }
  claim every spot: Spot {
    @combined.holds(spot) == any parcel in @parcels { parcel.holds(spot) }
  }
  claim @combined.is_unmixed()
  claim if @home is not none { @combined.has_all_townships() }

// `home` is the township of any description that names none. Without one, either every description
// has to name its township, or none may.
export fn Holdings.new(home: Township?) -> Holdings {
  claim result.parcels.size == 0 and result.home == home

  Holdings { home }
}

// Adds a parcel, and returns its number. A description that's flagged changes nothing.
export fn Holdings.add(edit self, description: [u8]) -> Size fails Flag {
  claim succeeds == (read_ground(description, @home) returns ground and (old self).accepts(ground))
  claim if read_ground(description, @home) fails flag { fails flag }
  claim if fails { identical(self, old self) }
  claim @home == old @home
  claim if succeeds {
    result == old @parcels.size
      and identical(@parcels, old @parcels + [read_ground(description, @home)])
  }

  parcel = read_ground(description, @home)
  @check_townships(parcel, description)
  @combined.add_all(parcel)
  @parcels.push(parcel)
  @parcels.size - 1
}

fn Holdings.check_townships(self, ground: Ground, description: [u8]) fails Flag {
  // "Sec 12" may or may not be the same square mile as "Sec 12-15S-20W".
  if not @combined.is_empty() and ground.names_townships() != @combined.names_townships() {
    fail Flag { problem: :mixed_townships, span: Span { start: 0, end: description.size } }
  }
}

// Holdings only refuse land if they have no home township, and just one of the two names townships.
spec fn Holdings.accepts(self, ground: Ground) -> Bool {
  @home is not none
    or (@combined.has_all_townships() and ground.has_all_townships())
    or (@combined.has_no_townships() and ground.has_no_townships())
}

export fn Holdings.parcel_count(self) -> Size { @parcels.size }

// Returns one parcel's land, or none if no parcel has that number.
export fn Holdings.parcel(self, number: Int) -> Land? {
  claim (result is not none) == (0 <= number < @parcels.size)
  claim if result is some(land) { land.shows(@parcels[number]) }

  Land.of(try @parcels.get(number))
}

// Returns the land of all the parcels together, in which ground that they share is counted once.
export fn Holdings.whole(self) -> Land {
  claim result.shows(@combined)

  Land.of(@combined)
}

// The land that two parcels share. `first` is the lower of their numbers.
pub data Overlap { first: Size, second: Size, land: Land }

// Returns each pair of parcels that share ground, once, in order of their numbers.
export fn Holdings.overlaps(self) -> List<Overlap> {
  claim every overlap in result { @has_overlap(overlap) }
  claim every first in 0..@parcels.size { @lists_overlaps(result, first, @parcels.size) }
  claim pairs_rise(result)

  var found = List<Overlap>()
  for first in 0..@parcels.size { found.append(@overlaps_after(first)) }

  found
}

fn Holdings.overlaps_after(self, first: Size) -> List<Overlap> {
  require first < @parcels.size
  claim every overlap in result { @has_overlap(overlap) }
  claim @lists_overlaps(result, first, @parcels.size)
  claim every overlap in result { overlap.first == first }
  claim pairs_rise(result)

  var found = List<Overlap>()
  for second in first + 1..@parcels.size {
    common = @parcels[first].shared_with(@parcels[second])
    if not common.is_empty() { found.push(Overlap { first, second, land: Land.of(common) }) }
  }

  found
}

// Says whether the two parcels do share ground, and the overlap's land is all of that.
spec fn Holdings.has_overlap(self, overlap: Overlap) -> Bool {
  overlap.first < overlap.second < @parcels.size
    and meet(@parcels[overlap.first], @parcels[overlap.second])
    and overlap.land.shows(@parcels[overlap.first].shared_with(@parcels[overlap.second]))
}

// Says whether the list has a parcel's overlaps with all the later ones up to `end`.
spec fn Holdings.lists_overlaps(self, overlaps: [Overlap], first: Int, end: Int) -> Bool {
  every second in first + 1..end {
    if 0 <= first and second < @parcels.size and meet(@parcels[first], @parcels[second]) {
      any overlap in overlaps { overlap.first == first and overlap.second == second }
    }
  }
}

// Says whether the pairs are in order, with none listed twice.
spec fn pairs_rise(overlaps: [Overlap]) -> Bool {
  every j, later in overlaps {
    every i in 0..j {
      overlaps[i].first < later.first
        or (overlaps[i].first == later.first and overlaps[i].second < later.second)
    }
  }
}

spec fn meet(a: Ground, b: Ground) -> Bool {
  any spot: Spot { a.holds(spot) and b.holds(spot) }
}

// Where a well's tract lies. Both lists are of parcel numbers, in order.
pub data WellSite {
  // The parcels that have all of the tract. There can be several, if they overlap.
  containing: List<Size>,
  // The parcels that have only some of it, so that the well may or may not be on them.
  partly: List<Size>,
  // How much of the tract is in no parcel.
  acres_outside: Acres,
}

// Says which parcels have the tract that a well is described as being in.
export fn Holdings.locate_well(self, description: [u8]) -> WellSite fails Flag {
  claim succeeds == (read_well(description, @home) returns ground and @accepts(ground))
  claim if read_ground(description, @home) fails flag { fails flag }
  claim if succeeds { @is_site(result, read_ground(description, @home)) }

  tract = read_well(description, @home)
  @check_townships(tract, description)
  @site_of(tract)
}

fn Holdings.site_of(self, tract: Ground) -> WellSite {
  claim @is_site(result, tract)

  var containing = List<Size>(), partly = List<Size>()
  for number, parcel in @parcels {
    if tract.is_inside(parcel) {
      containing.push(number)
    } else if tract.overlaps(parcel) {
      partly.push(number)
    }
  }

  WellSite { containing, partly, acres_outside: tract.without(@combined).acres() }
}

spec fn Holdings.is_site(self, site: WellSite, tract: Ground) -> Bool {
  (every n: Size {
    site.containing.has(n) == (n < @parcels.size and contains(@parcels[n], tract))
  })
    and (every n: Size {
      site.partly.has(n)
        == (n < @parcels.size and meet(tract, @parcels[n]) and not contains(@parcels[n], tract))
    })
    and numbers_rise(site.containing)
    and numbers_rise(site.partly)
    and tract.without(@combined).measures(site.acres_outside)
}

// Says whether the numbers are in order, with none listed twice.
spec fn numbers_rise(numbers: [Size]) -> Bool {
  every j in 0..numbers.size {
    every i in 0..j { numbers[i] < numbers[j] }
  }
}

spec fn contains(parcel: Ground, tract: Ground) -> Bool {
  every spot: Spot {
    if tract.holds(spot) { parcel.holds(spot) }
  }
}
