// Shows that adding up the areas of pieces that are apart counts each cell once.

part of region

proof fn areas_add_up(pieces: [Rect]) {
  require are_apart(pieces)
  claim count_covered(pieces) == pieces.sum(piece => piece.area())

  if pieces.last() is some(last) {
    areas_add_up(pieces[..pieces.size - 1])
    rows_gain_the_last_piece(pieces, cells_per_mile)
  }
}

spec fn count_in_rows(pieces: [Rect], height: Int) -> Int {
  range_list(0, height).sum(y => count_in_row(pieces, y, cells_per_mile))
}

// How many of the numbers from `from` up to `to` are below the limit.
spec fn count_below(limit: Int, from: Int, to: Int) -> Int { max(0, min(limit, to) - from) }

proof fn rows_gain_the_last_piece(pieces: [Rect], height: Int) {
  require are_apart(pieces), pieces.size > 0, height >= 0

  spec last = pieces[pieces.size - 1]
  claim count_in_rows(pieces, height)
    == count_in_rows(pieces[..pieces.size - 1], height)
      + last.width() * count_below(height, last.south, last.north)

  if height > 0 {
    rows_gain_the_last_piece(pieces, height - 1)
    row_gains_the_last_piece(pieces, height - 1, cells_per_mile)
  }
}

proof fn row_gains_the_last_piece(pieces: [Rect], y: Int, width: Int) {
  require are_apart(pieces), pieces.size > 0, width >= 0

  spec last = pieces[pieces.size - 1]
  spec gain = if last.south <= y < last.north {
    count_below(width, last.west, last.east)
  } else {
    0
  }

  claim count_in_row(pieces, y, width) == count_in_row(pieces[..pieces.size - 1], y, width) + gain

  if width > 0 {
    row_gains_the_last_piece(pieces, y, width - 1)

    spec earlier = pieces[..pieces.size - 1]

    // The pieces are apart, so a cell of the last one hasn't been counted yet.
    prove not (covered(earlier, width - 1, y) and last.holds(width - 1, y))
  }
}

proof fn count_is_bounded(pieces: [Rect]) {
  claim 0 <= count_covered(pieces) <= cells_per_mile * cells_per_mile
}
