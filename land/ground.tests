import ./rect { Part }
import ./survey { SectionNumber, Township }

fn tract(parts: [Part], number: SectionNumber, township: Township? = none) -> Tract {
  Tract {
    section: Section { township, number },
    rect: rect.of_parts(parts) else panic("too small"),
  }
}

test "ground that's named twice is counted once" {
  ground = Ground.of([tract([:north], 12), tract([:east], 12), tract([:northeast], 12)])
  expect ground.acres().text() == "480"
}

test "the same part of another section or township is other ground" {
  township = Township { number: 15, north_south: :south, range: 20, east_west: :west }
  var ground = Ground.of([tract([:north], 12)])
  others = Ground.of([tract([:north], 13), tract([:north], 12, township)])
  expect not ground.overlaps(others)

  ground.add_all(others)
  expect ground.acres().text() == "960"
  expect others.is_inside(ground) and not ground.is_inside(others)
}

test "a section drops out when none of it is left" {
  both = Ground.of([tract([:north], 12), tract([:north], 13)])
  first = Ground.of([tract([], 12), tract([:south], 13)])
  expect both.without(first).tracts() == [tract([:north], 13)]
  expect both.shared_with(first).tracts() == [tract([:north], 12)]
  expect both.without(both).is_empty()
}
