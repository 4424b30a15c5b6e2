// These tests use a section's sixteen forties, and a set of them is one bit for each.
const forty = whole_section.width() / 4

fn region_of(forties: Int) -> Region {
  var region = Region()
  for at in 0..16 {
    (west, south) = (at % 4 * forty, at / 4 * forty)
    if (forties >> at) % 2 == 1 {
      region.add(Rect { west, south, east: west + forty, north: south + forty })
    }
  }

  region
}

fn bits_of(box: Rect) -> Int {
  var bits = 0
  for x in box.west / forty..box.east / forty {
    for y in box.south / forty..box.north / forty { bits |= 1 << (4 * y + x) }
  }

  bits
}

// The 49 boxes that are made of whole forties.
fn every_box() -> List<Int> {
  runs = [(0, 4), (0, 2), (2, 4), (0, 1), (1, 2), (2, 3), (3, 4)]
  var boxes = List<Int>()
  for (west, east) in runs {
    for (south, north) in runs {
      boxes.push(bits_of(Rect {
        west: west * forty,
        south: south * forty,
        east: east * forty,
        north: north * forty,
      }))
    }
  }

  boxes
}

// Tries every box for the lowest forty, with no assumption about middle lines.
fn fewest_without_holes(forties: Int, boxes: [Int]) -> Int {
  if forties == 0 { return 0 }
  lowest = forties & -forties
  fitting = boxes.filter(box => (box & lowest) != 0 and (box & forties) == box)
  1
    + (fitting.map(box => fewest_without_holes(forties - box, boxes)).min()
      else panic("a forty is a box"))
}

test "tiles are the region, and no plain list or single box with holes is shorter" (bits: u16) {
  (forties, boxes) = (Int(bits), every_box())
  var covered = 0, named = 0
  for tile in tiles(region_of(forties)) {
    var left = bits_of(tile.box)
    expect (covered & left) == 0
    for hole in tile.holes {
      expect (left & bits_of(hole)) == bits_of(hole)
      left -= bits_of(hole)
    }

    covered |= left
    named += 1 + tile.holes.size
  }

  expect covered == forties
  expect named <= fewest_without_holes(forties, boxes)
  for box in boxes.filter(box => (box & forties) == forties) {
    expect named <= 1 + fewest_without_holes(box - forties, boxes)
  }
}

test "a box's name names that box" (parts: List<Part>) {
  box = rect.of_parts(parts.first_items(16)) else panic("sixteen parts always fit")
  expect rect.of_parts(parts_of(box)) == box
  expect parts_of(box).size <= parts.size
  expect parts_of(box).size == cost_of_naming(box, holes: 0).parts
}
