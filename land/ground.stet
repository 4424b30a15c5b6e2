// Any shape of ground, in any number of sections.

import ./acres { Acres }
import ./region { Region, count_covered }
import ./survey { Section, Spot, Tract }

pub type Ground { pub readonly regions: Map<Section, Region> = Map() }
  claim every _, region in @regions { region.pieces.size > 0 }

pub spec fn Ground.holds(self, spot: Spot) -> Bool {
  @regions.get(spot.section) is some(region) and region.holds(spot.x, spot.y)
}

pub fn Ground.new() -> Ground {
  claim every spot: Spot { not result.holds(spot) }

  Ground {}
}

pub spec fn named_in(tracts: [Tract], spot: Spot) -> Bool {
  any tract in tracts { tract.holds(spot) }
}

pub fn Ground.of(tracts: [Tract]) -> Ground {
  claim every spot: Spot { result.holds(spot) == named_in(tracts, spot) }
  claim if tracts.first() is some(first) {
    result.holds(Spot { section: first.section, x: first.rect.west, y: first.rect.south })
  }

  var ground = Ground()
  for tract in tracts { ground.add(tract) }

  ground
}

fn Ground.add(edit self, tract: Tract) {
  claim every spot: Spot {
    @holds(spot) == ((old self).holds(spot) or tract.holds(spot))
  }

  @regions.get_or_insert(tract.section, Region()).add(tract.rect)
}

// Adds a tract, and keeps the ground's area up to date without visiting its other sections.
pub fn Ground.add_counting(edit self, tract: Tract, edit area: Int) {
  claim every spot: Spot {
    @holds(spot) == ((old self).holds(spot) or tract.holds(spot))
  }

  claim if old area == (old self).cell_count() { area == @cell_count() }

  before = @area_in(tract.section)
  @add(tract)
  area = area.checked_add(@area_in(tract.section) - before) else acres.too_much_land()
}

fn Ground.area_in(self, section: Section) -> Int {
  if @regions.get(section) is some(region) { region.area() } else { 0 }
}

pub fn Ground.is_empty(self) -> Bool {
  claim result == every spot: Spot { not @holds(spot) }

  prove every section, region in @regions {
    @holds(Spot { section, x: region.pieces[0].west, y: region.pieces[0].south })
  }

  @regions.is_empty()
}

pub spec fn Ground.has_all_townships(self) -> Bool {
  every spot: Spot {
    if @holds(spot) { spot.section.township is not none }
  }
}

pub spec fn Ground.has_no_townships(self) -> Bool {
  every spot: Spot {
    if @holds(spot) { spot.section.township is none }
  }
}

// A section with no township may be the same square mile as one that has a township, so ground
// with both kinds could be counted twice, and has no wording.
pub spec fn Ground.is_unmixed(self) -> Bool { @has_all_townships() or @has_no_townships() }

pub fn Ground.names_townships(self) -> Bool {
  claim result == not @has_no_townships()

  prove every section, region in @regions {
    @holds(Spot { section, x: region.pieces[0].west, y: region.pieces[0].south })
  }

  @regions.any((section, _) => section.township is not none)
}

pub fn Ground.add_all(edit self, other: Ground) {
  claim every spot: Spot {
    @holds(spot) == ((old self).holds(spot) or other.holds(spot))
  }

  for section, region in other.regions {
    invariant every spot: Spot {
      @holds(spot)
        == ((old self).holds(spot) or (other.holds(spot) and not _rest.has(spot.section)))
    }

    @regions.get_or_insert(section, Region()).add_all(region)
  }
}

pub fn Ground.without(self, other: Ground) -> Ground {
  claim every spot: Spot {
    result.holds(spot) == (@holds(spot) and not other.holds(spot))
  }

  var left = Ground()
  for section, region in @regions {
    invariant every spot: Spot {
      left.holds(spot) == (@holds(spot) and not other.holds(spot) and not _rest.has(spot.section))
    }

    rest = if other.regions.get(section) is some(hole) { region.without(hole) } else { region }
    if not rest.is_empty() { left.regions[section] = rest }
  }

  left
}

pub fn Ground.shared_with(self, other: Ground) -> Ground {
  claim every spot: Spot { result.holds(spot) == (@holds(spot) and other.holds(spot)) }

  var both = Ground()
  for section, region in @regions {
    invariant every spot: Spot {
      both.holds(spot) == (@holds(spot) and other.holds(spot) and not _rest.has(spot.section))
    }

    if other.regions.get(section) is some(theirs) {
      common = region.shared_with(theirs)
      if not common.is_empty() { both.regions[section] = common }
    }
  }

  both
}

pub fn Ground.is_inside(self, other: Ground) -> Bool {
  claim result == every spot: Spot {
    if @holds(spot) { other.holds(spot) }
  }

  @without(other).is_empty()
}

pub fn Ground.overlaps(self, other: Ground) -> Bool {
  claim result == any spot: Spot { @holds(spot) and other.holds(spot) }

  not @shared_with(other).is_empty()
}

// Counts each cell of each section once, if the ground has it.
pub spec fn Ground.cell_count(self) -> Int {
  @regions.values().sum(region => count_covered(region.pieces))
}

// Says whether the ground has just that many acres, at 640 to the section and in lowest terms.
pub spec fn Ground.measures(self, size: Acres) -> Bool {
  size.numerator * acres.cells_per_section == @cell_count() * 640 * size.denominator
    and size.is_in_lowest_terms()
}

pub fn Ground.acres(self) -> Acres {
  claim @measures(result)

  acres.of_cells(@area())
}

// Returns how many cells the ground has.
pub fn Ground.area(self) -> Int {
  claim result == @cell_count()

  Int.of(@regions.values().sum(region => i128(region.area()))) else acres.too_much_land()
}

// Returns the ground as rectangles that don't overlap.
pub fn Ground.tracts(self) -> List<Tract> {
  claim every spot: Spot { named_in(result, spot) == @holds(spot) }
  claim are_apart(result)

  var tracts = List<Tract>()
  for section, region in @regions {
    invariant every spot: Spot {
      named_in(tracts, spot) == (@holds(spot) and not _rest.has(spot.section))
    }

    invariant every tract in tracts { not _rest.has(tract.section) }

    tracts.append(tracts_in(section, region))
  }

  tracts
}

fn tracts_in(section: Section, region: Region) -> List<Tract> {
  claim every spot: Spot {
    named_in(result, spot) == (spot.section == section and region.holds(spot.x, spot.y))
  }

  claim every tract in result { tract.section == section }
  claim are_apart(result)

  region.pieces.map(rect => Tract { section, rect })
}

pub spec fn are_apart(tracts: [Tract]) -> Bool {
  every j in 0..tracts.size {
    every i in 0..j {
      tracts[i].section != tracts[j].section or not tracts[i].rect.overlaps(tracts[j].rect)
    }
  }
}
