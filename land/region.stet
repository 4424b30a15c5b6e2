// Any shape of ground within one section, as rectangles that don't overlap.

part proofs/counting

import ./rect { Rect, cells_per_mile }

pub type Region { pub readonly pieces: List<Rect> = [] }
  claim are_apart(@pieces)

pub spec fn are_apart(pieces: [Rect]) -> Bool {
  every j in 0..pieces.size {
    every i in 0..j { not pieces[i].overlaps(pieces[j]) }
  }
}

pub spec fn covered(pieces: [Rect], x: Int, y: Int) -> Bool {
  any piece in pieces { piece.holds(x, y) }
}

// Says whether the cell in column x and row y is in the region.
pub spec fn Region.holds(self, x: Int, y: Int) -> Bool { covered(@pieces, x, y) }

// Visits each cell of the section once, and counts those that any piece covers.
pub spec fn count_covered(pieces: [Rect]) -> Int {
  range_list(0, cells_per_mile).sum(y => count_in_row(pieces, y, cells_per_mile))
}

pub spec fn count_in_row(pieces: [Rect], y: Int, width: Int) -> Int {
  range_list(0, width).count(x => covered(pieces, x, y))
}

pub fn Region.new() -> Region { Region {} }

// Says whether two lists of rectangles cover exactly the same ground.
pub fn cover_the_same(first: [Rect], second: [Rect]) -> Bool {
  claim result == every x: Int {
    every y: Int { covered(first, x, y) == covered(second, x, y) }
  }

  (a, b) = (Region.of(first), Region.of(second))
  a.without(b).is_empty() and b.without(a).is_empty()
}

fn Region.of(rects: [Rect]) -> Region {
  claim every x: Int {
    every y: Int { result.holds(x, y) == covered(rects, x, y) }
  }

  var region = Region()
  for rect in rects { region.add(rect) }

  region
}

pub fn Region.is_empty(self) -> Bool {
  claim result == every x: Int {
    every y: Int { not @holds(x, y) }
  }

  prove if @pieces.size > 0 { @holds(@pieces[0].west, @pieces[0].south) }
  @pieces.is_empty()
}

// Returns how many cells the region has.
pub fn Region.area(self) -> Int {
  claim result == count_covered(@pieces)
  claim 0 <= result <= cells_per_mile * cells_per_mile

  proof areas_add_up(@pieces)
  proof count_is_bounded(@pieces)
  @pieces.sum(piece => piece.area())
}

pub fn Region.add(edit self, rect: Rect) {
  claim every x: Int {
    every y: Int { @holds(x, y) == ((old self).holds(x, y) or rect.holds(x, y)) }
  }

  var pieces = outside(@pieces, rect)
  pieces.push(rect)
  @pieces = pieces
}

pub fn Region.add_all(edit self, other: Region) {
  claim every x: Int {
    every y: Int {
      @holds(x, y) == ((old self).holds(x, y) or other.holds(x, y))
    }
  }

  for at, piece in other.pieces {
    invariant every x: Int {
      every y: Int {
        @holds(x, y) == ((old self).holds(x, y) or covered(other.pieces[..at], x, y))
      }
    }

    @add(piece)
  }
}

pub fn Region.without(self, other: Region) -> Region {
  claim every x: Int {
    every y: Int {
      result.holds(x, y) == (@holds(x, y) and not other.holds(x, y))
    }
  }

  var pieces = @pieces
  for at, hole in other.pieces {
    invariant every x: Int {
      every y: Int {
        covered(pieces, x, y) == (@holds(x, y) and not covered(other.pieces[..at], x, y))
      }
    }

    pieces = outside(pieces, hole)
  }

  Region { pieces }
}

pub fn Region.shared_with(self, other: Region) -> Region {
  claim every x: Int {
    every y: Int { result.holds(x, y) == (@holds(x, y) and other.holds(x, y)) }
  }

  @without(@without(other))
}

// Returns what's left of the pieces once a hole is cut out of them.
fn outside(pieces: [Rect], hole: Rect) -> List<Rect> {
  proved require are_apart(pieces)
  claim are_apart(result)
  claim every piece in result { not piece.overlaps(hole) }
  claim every x: Int {
    every y: Int {
      covered(result, x, y) == (covered(pieces, x, y) and not hole.holds(x, y))
    }
  }

  var left = List<Rect>()
  for at, piece in pieces {
    invariant every kept in left {
      every later in at..pieces.size { not kept.overlaps(pieces[later]) }
    }

    if piece.overlaps(hole) { left.append(frame(piece, hole)) } else { left.push(piece) }
  }

  left
}

// Returns the parts of a piece that are north, south, west and east of a hole in it.
fn frame(piece: Rect, hole: Rect) -> List<Rect> {
  proved require piece.overlaps(hole)
  claim are_apart(result)
  claim every side in result { side.is_inside(piece) and not side.overlaps(hole) }
  claim every x: Int {
    every y: Int {
      covered(result, x, y) == (piece.holds(x, y) and not hole.holds(x, y))
    }
  }

  var sides = List<Rect>()
  if hole.north < piece.north { sides.push(Rect { ..piece, south: hole.north }) }
  if piece.south < hole.south { sides.push(Rect { ..piece, north: hole.south }) }

  band = Rect { ..piece, south: max(piece.south, hole.south), north: min(piece.north, hole.north) }
  if piece.west < hole.west { sides.push(Rect { ..band, east: hole.west }) }
  if hole.east < piece.east { sides.push(Rect { ..band, west: hole.east }) }
  sides
}
