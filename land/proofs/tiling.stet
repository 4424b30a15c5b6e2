// What makes a plan right for a region, whatever it costs.

part of tiling

spec fn are_right(plans: Plans, region: Region) -> Bool {
  every box, chosen in plans { chosen.is_right(box, region) }
}

// Any box may be named as ground, since its gaps are then excepted.
spec fn Plan.is_right(self, box: Rect, region: Region) -> Bool {
  is_ground_right = match @ground.move {
    :skip => is_throughout(box, region, is_held: false)
    :name => true
    :halve(_, _) => @ground.move.splits(box)
  }

  are_gaps_right = match @gaps.move {
    :skip => is_throughout(box, region, is_held: true)
    :name => is_throughout(box, region, is_held: false)
    :halve(_, _) => @gaps.move.splits(box)
  }

  is_ground_right and are_gaps_right
}

spec fn Move.splits(self, box: Rect) -> Bool {
  self is :halve(first, second) and make_up(first, second, box)
}

spec fn make_up(first: Rect, second: Rect, box: Rect) -> Bool {
  every x: Int {
    every y: Int { box.holds(x, y) == (first.holds(x, y) or second.holds(x, y)) }
  }
}

spec fn is_throughout(box: Rect, region: Region, is_held: Bool) -> Bool {
  every x: Int {
    every y: Int { not box.holds(x, y) or region.holds(x, y) == is_held }
  }
}

// Says whether the pieces are apart, and have just the region's cells in the box.
spec fn match_in(box: Rect, pieces: [Rect], region: Region) -> Bool {
  are_apart(pieces) and every x: Int {
    every y: Int {
      not box.holds(x, y) or covered(pieces, x, y) == region.holds(x, y)
    }
  }
}

spec fn gain_the_ground(before: [Tile], after: [Tile], box: Rect, region: Region) -> Bool {
  every x: Int {
    every y: Int {
      tiled(after, x, y) == (tiled(before, x, y) or (box.holds(x, y) and region.holds(x, y)))
    }
  }
}

spec fn gain_the_gaps(before: [Rect], after: [Rect], box: Rect, region: Region) -> Bool {
  every x: Int {
    every y: Int {
      covered(after, x, y)
        == (covered(before, x, y) or (box.holds(x, y) and not region.holds(x, y)))
    }
  }
}
