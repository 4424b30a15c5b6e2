// A second reader of the wording that the library writes, so that a slip which the writer and the
// parser share is caught. It calls none of the library's code, and knows only that one form.

import ./land/survey { Tract }

// In 65,536ths of a mile. `place` is a township and a section, such as "T15S R20W 12".
data Plot { place: Text, west: Int, south: Int, east: Int, north: Int }

// What stands between two semicolons.
data Grant { plots: List<Plot>, exceptions: List<Plot> }

fn Plot.has(self, place: Str, x: Int, y: Int) -> Bool {
  @west <= x < @east and @south <= y < @north and @place == place
}

fn Grant.has(self, place: Str, x: Int, y: Int) -> Bool {
  @plots.any(plot => plot.has(place, x, y)) and not @exceptions.any(plot => plot.has(place, x, y))
}

// Reads "All" or "N/2 SW/4".
fn read_plot(name: Str, place: Str) -> Plot {
  var plot = Plot { place, west: 0, south: 0, east: 65_536, north: 65_536 }
  if name == "All" { return plot }

  for word in reverse name.split(' ').list() {
    expect word is "N/2" | "S/2" | "E/2" | "W/2" | "NE/4" | "NW/4" | "SE/4" | "SW/4"
    if word.has('N') { plot.south = (plot.south + plot.north) / 2 }
    if word.has('S') { plot.north = (plot.south + plot.north) / 2 }
    if word.has('E') { plot.west = (plot.west + plot.east) / 2 }
    if word.has('W') { plot.east = (plot.west + plot.east) / 2 }
  }

  plot
}

fn read_list(names: Str, places: [Text]) -> List<Plot> {
  places.flat_map(place => names.split_text(", ").map(name => read_plot(name, place)))
}

// Reads "T15S R20W Secs 1, 2: N/2; Sec 3: NE/4; SW/4 less SW/4 SW/4 SW/4".
fn read_grants(wording: Str) -> List<Grant> {
  var grants = List<Grant>(), township = "", places = List<Text>()
  for clause in wording.split_text("; ") {
    (heading, body) = clause.cut_text(": ")
    if body is not none {
      (named, numbers) = heading.cut_text(if heading.has(',') { "Secs " } else { "Sec " })
      if not named.is_empty() { township = named }
      places = (numbers else panic("a heading has no section")).split_text(", ")
        .map(number => "{township}{number}")
    }

    (granted, excepted) = (body else clause).cut_text(" less ")
    expect if excepted is none { places.size > 0 } else { places.size == 1 }
    grants.push(Grant {
      plots: read_list(granted, places),
      exceptions: if excepted is some(names) { read_list(names, places) } else { [] },
    })
  }

  grants
}

// Returns a tract's township as "T15S R20W", or "" if it has none.
pub fn township_of(tract: Tract) -> Text {
  township = tract.section.township else return ""
  north_south = if township.north_south is :north { "N" } else { "S" }
  east_west = if township.east_west is :east { "E" } else { "W" }
  "T{township.number}{north_south} R{township.range}{east_west}"
}

fn plot_of(tract: Tract) -> Plot {
  place = "{township_of(tract)} {tract.section.number}"
  rect = tract.rect
  Plot {
    place: place.trim(),
    west: rect.west,
    south: rect.south,
    east: rect.east,
    north: rect.north,
  }
}

// Expects the wording to name just the tracts' ground, with no two clauses naming the same.
pub fn expect_same_ground(wording: Str, tracts: [Tract]) {
  (grants, held) = (read_grants(wording), tracts.map(plot_of))
  every_plot = held + grants.flat_map(grant => grant.plots + grant.exceptions)
  for place, plots in every_plot.group_by(plot => plot.place) {
    // Nothing changes between one edge and the next, so it's enough to look where edges cross.
    columns = Set.of(plots.map(plot => plot.west) + plots.map(plot => plot.east))
    rows = Set.of(plots.map(plot => plot.south) + plots.map(plot => plot.north))
    for x in columns {
      for y in rows {
        expect grants.count(grant => grant.has(place, x, y))
          == held.count(plot => plot.has(place, x, y))
      }
    }
  }
}
