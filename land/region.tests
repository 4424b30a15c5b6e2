// A rectangle of a few cells, so that generated ones often overlap or touch.
type Small = Int where 0 <= it <= 3
data Patch { west: Small, south: Small, extra_width: Small, extra_height: Small }

const board = 7

fn Patch.has(self, x: Int, y: Int) -> Bool {
  @west <= x <= @west + @extra_width and @south <= y <= @south + @extra_height
}

fn region_of(patches: [Patch]) -> Region {
  var region = Region()
  for patch in patches {
    region.add(Rect {
      west: patch.west,
      south: patch.south,
      east: patch.west + patch.extra_width + 1,
      north: patch.south + patch.extra_height + 1,
    })
  }

  region
}

// Counts the pieces that have a cell, which should never be more than one.
fn Region.times(self, x: Int, y: Int) -> Int {
  @pieces.count(piece => piece.west <= x < piece.east and piece.south <= y < piece.north)
}

fn once_if(is_held: Bool) -> Int {
  if is_held { 1 } else { 0 }
}

test "regions combine cell by cell" (these: List<Patch>, those: List<Patch>) {
  (a, b) = (region_of(these), region_of(those))
  var either = copy a
  either.add_all(b)
  (only_a, both) = (a.without(b), a.shared_with(b))

  expect a.is_empty() == these.is_empty()
  for x in 0..board {
    for y in 0..board {
      in_a = these.any(patch => patch.has(x, y))
      in_b = those.any(patch => patch.has(x, y))
      expect either.times(x, y) == once_if(in_a or in_b)
      expect only_a.times(x, y) == once_if(in_a and not in_b)
      expect both.times(x, y) == once_if(in_a and in_b)
    }
  }
}

test "the area counts each cell once" (patches: List<Patch>) {
  var cells = 0
  for x in 0..board {
    for y in 0..board { cells += once_if(patches.any(patch => patch.has(x, y))) }
  }

  expect region_of(patches).area() == cells
}
