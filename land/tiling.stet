// Finds the fewest halves and quarters that make up a region.
//
// Each such part is a box that comes from halving the section again and again. Boxes that fill a
// larger one without overlapping always leave one of its two middle lines uncrossed, so it's enough
// to try both ways of halving each box, and to remember the best for boxes that come up again.

part proofs/tiling

import ./rect { Part, Rect, named_by, whole_section }
import ./region { Region, are_apart, covered, equal_areas_fill }

// A box, less some smaller boxes inside it.
pub data Tile { box: Rect, holes: List<Rect> }

pub spec fn tiled(found: [Tile], x: Int, y: Int) -> Bool {
  any tile in found { tile.box.holds(x, y) and not covered(tile.holes, x, y) }
}

// Returns tiles that don't overlap and together are the region. They have as few boxes and holes as
// can be, then as few holes, and then the shortest names.
pub fn tiles(region: Region) -> List<Tile> {
  claim every x: Int {
    every y: Int { tiled(result, x, y) == region.holds(x, y) }
  }

  var plans = Plans(), found = List<Tile>()
  _ = plan(edit plans, whole_section, region.pieces)
  collect_tiles(plans, whole_section, edit found)
  found
}

// Returns the parts that name a box, in the order that they're written. Quarters go on the
// outside, as in "N/2 SW/4" and not "W/2 N/2 S/2".
pub fn parts_of(box: Rect) -> List<Part> {
  claim named_by(result) == box

  var parts = List<Part>(), outer = whole_section
  while outer != box {
    invariant named_by(parts.reversed()) == outer

    (part, inner) = next_part(outer, box)
    parts.push(part)
    outer = inner
  }

  parts.reversed()
}

const quarters_first: List<Part> = [
  :northeast,
  :northwest,
  :southeast,
  :southwest,
  :north,
  :south,
  :east,
  :west,
]

fn next_part(outer: Rect, box: Rect) -> (Part, Rect) {
  for part in quarters_first {
    if outer.part(part) is some(inner) and box.is_inside(inner) { return (part, inner) }
  }

  panic("a box comes from halving the section")
}

// The fields are compared in order. `parts` counts the halves and quarters in all the names.
data Cost { boxes: Int = 0, holes: Int = 0, parts: Int = 0 }
Cost is Ordered

fn Cost.plus(self, other: Cost) -> Cost {
  Cost {
    boxes: add(@boxes, other.boxes),
    holes: add(@holes, other.holes),
    parts: add(@parts, other.parts),
  }
}

fn add(a: Int, b: Int) -> Int {
  a.checked_add(b) else panic("a section has only 2^32 cells to name")
}

fn cost_of_naming(box: Rect, holes: Int) -> Cost {
  Cost {
    boxes: 1,
    holes,
    parts: (whole_section.width() / min(box.width(), box.height())).trailing_zeros(),
  }
}

type Move = skip | name | halve(Rect, Rect)
data Choice { cost: Cost, move: Move }

// The best way to list the region's ground in a box, and the best way to list the rest as holes.
data Plan { ground: Choice, gaps: Choice }
type Plans = Map<Rect, Plan>

// `candidates` includes every piece of the region that overlaps the box.
fn plan(edit plans: Plans, box: Rect, candidates: [Rect]) -> Plan {
  claim every region: Region {
    if are_right(old plans, region) and match_in(box, candidates, region) {
      are_right(plans, region)
    }
  }

  if plans.get(box) is some(known) { return known }

  pieces = candidates.filter(piece => piece.overlaps(box))
  nothing = Choice { cost: Cost {}, move: :skip }
  best = if pieces.is_empty() {
    Plan { ground: nothing, gaps: Choice { cost: cost_of_naming(box, holes: 1), move: :name } }
  } else if pieces.sum(piece => i128(piece.area_inside(box))) == box.area() {
    proof equal_areas_fill(pieces, box)
    Plan { ground: Choice { cost: cost_of_naming(box, holes: 0), move: :name }, gaps: nothing }
  } else {
    plan_mixed(edit plans, box, pieces)
  }

  plans[box] = best
  best
}

// Plans a box that's partly in the region.
fn plan_mixed(edit plans: Plans, box: Rect, pieces: [Rect]) -> Plan {
  claim every region: Region {
    if are_right(old plans, region) and match_in(box, pieces, region) { are_right(plans, region) }
  }

  claim result.gaps.move.splits(box)
  claim result.ground.move is :name or result.ground.move.splits(box)

  var options = List<Plan>()
  for (first, second) in useful_halves(box, pieces) {
    // allow(may-not-terminate): each level halves the box, so there are at most 32.
    (a, b) = (plan(edit plans, first, pieces), plan(edit plans, second, pieces))
    options.push(Plan {
      ground: Choice { cost: a.ground.cost.plus(b.ground.cost), move: :halve(first, second) },
      gaps: Choice { cost: a.gaps.cost.plus(b.gaps.cost), move: :halve(first, second) },
    })
  }

  halved = cheapest(options.map(option => option.ground))
  gaps = cheapest(options.map(option => option.gaps))
  with_holes = Choice { cost: cost_of_naming(box, holes: 0).plus(gaps.cost), move: :name }
  Plan { ground: cheapest([halved, with_holes]), gaps }
}

fn cheapest(choices: [Choice]) -> Choice {
  choices.min_by(choice => choice.cost) else panic("a box that's partly covered has an edge in it")
}

// If no piece has an edge across the box, halving it that way would only say everything twice.
fn useful_halves(box: Rect, pieces: [Rect]) -> List<(Rect, Rect)> {
  claim every pair in result { make_up(pair.0, pair.1, box) }

  var halves = List<(Rect, Rect)>()
  if pieces.any(piece => box.south < piece.south or piece.north < box.north) {
    halves.push((half(box, :north), half(box, :south)))
  }

  if pieces.any(piece => box.west < piece.west or piece.east < box.east) {
    halves.push((half(box, :east), half(box, :west)))
  }

  halves
}

fn half(box: Rect, side: Part) -> Rect {
  box.part(side) else panic("a box with an edge across it is at least two cells wide")
}

fn planned(plans: Plans, box: Rect) -> Plan {
  plans.get(box) else panic("both halves of a halved box were planned")
}

fn collect_tiles(plans: Plans, box: Rect, edit found: List<Tile>) {
  claim every region: Region {
    if are_right(plans, region) { gain_the_ground(old found, found, box, region) }
  }

  match planned(plans, box).ground.move {
    :skip => {}
    :name => {
      var holes = List<Rect>()
      collect_holes(plans, box, edit holes)
      found.push(Tile { box, holes })
    }
    :halve(first, second) => {
      // allow(may-not-terminate): each level halves the box, so there are at most 32.
      collect_tiles(plans, first, edit found)
      collect_tiles(plans, second, edit found)
    }
  }
}

fn collect_holes(plans: Plans, box: Rect, edit holes: List<Rect>) {
  claim every region: Region {
    if are_right(plans, region) { gain_the_gaps(old holes, holes, box, region) }
  }

  match planned(plans, box).gaps.move {
    :skip => {}
    :name => holes.push(box)
    :halve(first, second) => {
      // allow(may-not-terminate): each level halves the box, so there are at most 32.
      collect_holes(plans, first, edit holes)
      collect_holes(plans, second, edit holes)
    }
  }
}
