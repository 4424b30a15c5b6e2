const mile = cells_per_mile

test "the north half of the southwest quarter" {
  expect of_parts([:north, :southwest])
    == Rect { west: 0, south: mile / 4, east: mile / 2, north: mile / 2 }
}

test "the order of parts matters" {
  expect of_parts([:southwest, :north])
    == Rect { west: 0, south: mile / 2, east: mile / 2, north: mile * 3 / 4 }
}

test "sixteen halvings reach a cell, and one more is refused" {
  corner = List.filled(16, Part.southwest)
  expect of_parts(corner) == Rect { west: 0, south: 0, east: 1, north: 1 }
  expect of_parts(corner + [each(Part.all)]) is none

  strip = List.filled(16, Part.north)
  expect of_parts(strip + [Part.east]) is not none
  expect of_parts(strip + [Part.south]) is none
}

test "different quarters only touch" {
  quarters = Part.all.filter(part => part.is_quarter())
  (a, b) = (each(quarters), each(quarters))
  first = of_parts([a]) else panic("a quarter exists")
  second = of_parts([b]) else panic("a quarter exists")
  expect first.overlaps(second) == (a == b)
}
