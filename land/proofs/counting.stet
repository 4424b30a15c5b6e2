// Shows that adding up the areas of pieces that are apart counts each cell once.

part of region

proof fn areas_add_up(pieces: [Rect]) {
  require are_apart(pieces)
  claim count_covered(pieces) == pieces.sum(piece => piece.area())

  if pieces.last() is some(last) {
    areas_add_up(pieces[..pieces.size - 1])
    rows_gain_the_last_piece(pieces, cells_per_mile)
  }
}

spec fn count_in_rows(pieces: [Rect], height: Int) -> Int {
  range_list(0, height).sum(y => count_in_row(pieces, y, cells_per_mile))
}

// How many of the numbers from `from` up to `to` are below the limit.
spec fn count_below(limit: Int, from: Int, to: Int) -> Int { max(0, min(limit, to) - from) }

proof fn rows_gain_the_last_piece(pieces: [Rect], height: Int) {
  require are_apart(pieces), pieces.size > 0, height >= 0

  spec last = pieces[pieces.size - 1]
  claim count_in_rows(pieces, height)
    == count_in_rows(pieces[..pieces.size - 1], height)
      + last.width() * count_below(height, last.south, last.north)

  if height > 0 {
    rows_gain_the_last_piece(pieces, height - 1)
    row_gains_the_last_piece(pieces, height - 1, cells_per_mile)
  }
}

proof fn row_gains_the_last_piece(pieces: [Rect], y: Int, width: Int) {
  require are_apart(pieces), pieces.size > 0, width >= 0

  spec last = pieces[pieces.size - 1]
  spec gain = if last.south <= y < last.north {
    count_below(width, last.west, last.east)
  } else {
    0
  }

  claim count_in_row(pieces, y, width) == count_in_row(pieces[..pieces.size - 1], y, width) + gain

  if width > 0 {
    row_gains_the_last_piece(pieces, y, width - 1)

    spec earlier = pieces[..pieces.size - 1]

    // The pieces are apart, so a cell of the last one hasn't been counted yet.
    prove not (covered(earlier, width - 1, y) and last.holds(width - 1, y))
  }
}

proof fn count_is_bounded(pieces: [Rect]) {
  claim 0 <= count_covered(pieces) <= cells_per_mile * cells_per_mile
}

// Pieces that are apart cover a box if their areas inside it add up to its own.
pub proof fn equal_areas_fill(pieces: [Rect], box: Rect) {
  require every piece in pieces { piece.overlaps(box) }
  require pieces.sum(piece => piece.area_inside(box)) == box.area()
  claim every x: Int {
    every y: Int {
      if are_apart(pieces) and box.holds(x, y) { covered(pieces, x, y) }
    }
  } by {
    // A cell that they left out would be one more piece, with no room for it.
    if not covered(pieces, x, y) {
      spec inside = pieces.map(piece => clipped(piece, box))
      spec cell = Rect { west: x, south: y, east: x + 1, north: y + 1 }
      prove every piece in pieces { clipped(piece, box).area() == piece.area_inside(box) }
      prove inside.sum(piece => piece.area()) == box.area()
      prove are_apart(inside)
      areas_fit(inside + [cell], box)
    }
  }
}

spec fn clipped(piece: Rect, box: Rect) -> Rect {
  if not piece.overlaps(box) { return piece }
  Rect {
    west: max(piece.west, box.west),
    south: max(piece.south, box.south),
    east: min(piece.east, box.east),
    north: min(piece.north, box.north),
  }
}

proof fn areas_fit(pieces: [Rect], box: Rect) {
  require are_apart(pieces), every piece in pieces { piece.is_inside(box) }
  claim pieces.sum(piece => piece.area()) <= box.area()

  // Both sides are counts of cells, and the box has each cell that the pieces have.
  areas_add_up(pieces)
  areas_add_up([box])
  prove every y in 0..cells_per_mile {
    count_in_row(pieces, y, cells_per_mile) <= count_in_row([box], y, cells_per_mile)
  }
}
