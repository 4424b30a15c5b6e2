// Rectangles within one section, and the halves and quarters that descriptions cut from them.

// A section is a grid with this many cells on each side, so a cell is just under an inch wide. At
// that size the acreage of 400 million sections is still an exact fraction of 64-bit numbers.
export const cells_per_mile = 65_536

// A distance in cells from the section's west or south line.
pub type Offset = Int where 0 <= it <= cells_per_mile

// The cells from `west` up to `east`, and from `south` up to `north`.
pub data Rect { west: Offset, south: Offset, east: Offset, north: Offset }
  where west < east and south < north

pub const whole_section = Rect { west: 0, south: 0, east: cells_per_mile, north: cells_per_mile }

// Says whether the cell in column x and row y is in the rectangle.
pub spec fn Rect.holds(self, x: Int, y: Int) -> Bool { @west <= x < @east and @south <= y < @north }

pub fn Rect.width(self) -> Offset { @east - @west }
pub fn Rect.height(self) -> Offset { @north - @south }
pub fn Rect.area(self) -> Int { @width() * @height() }

// Rectangles that only share an edge or a corner don't overlap.
pub fn Rect.overlaps(self, other: Rect) -> Bool {
  claim result == any x: Int {
    any y: Int { @holds(x, y) and other.holds(x, y) }
  }

  // If they share any cell, they share this one.
  spec x_shared = max(@west, other.west)
  spec y_shared = max(@south, other.south)
  prove (@holds(x_shared, y_shared) and other.holds(x_shared, y_shared))
    == (x_shared < min(@east, other.east) and y_shared < min(@north, other.north))

  @west < other.east and other.west < @east and @south < other.north and other.south < @north
}

pub fn Rect.is_inside(self, other: Rect) -> Bool {
  claim result == every x: Int {
    every y: Int { not @holds(x, y) or other.holds(x, y) }
  }

  // If any cell is outside, one of these corners is.
  prove @holds(@west, @south) and @holds(@east - 1, @north - 1)

  other.west <= @west and @east <= other.east and other.south <= @south and @north <= other.north
}

// Returns how many of the rectangle's cells are also in the other one.
pub fn Rect.area_inside(self, other: Rect) -> Int {
  if not @overlaps(other) { return 0 }
  (min(@east, other.east) - max(@west, other.west))
    * (min(@north, other.north) - max(@south, other.south))
}

// What a part keeps of one axis. The low half is the west or the south one.
pub type Share = low | high | both

pub table Part | abbreviation: Str | across: Share | up: Share {
  north        | "N/2"             | :both         | :high
  south        | "S/2"             | :both         | :low
  east         | "E/2"             | :high         | :both
  west         | "W/2"             | :low          | :both
  northeast    | "NE/4"            | :high         | :high
  northwest    | "NW/4"            | :low          | :high
  southeast    | "SE/4"            | :high         | :low
  southwest    | "SW/4"            | :low          | :low
}

pub fn Part.is_quarter(self) -> Bool { @across != :both and @up != :both }

// Returns a half or a quarter of the rectangle, or none if that would split a cell.
pub fn Rect.part(self, part: Part) -> Rect? {
  claim if @width() % 2 == 0 and @height() % 2 == 0 { result is not none }
  claim if result is some(piece) {
    @west <= piece.west and piece.east <= @east and @south <= piece.south and piece.north <= @north
  }

  // It reaches the sides that it's named for, and goes exactly halfway to the opposite ones.
  claim if result is some(piece) {
    match part {
      :north | :northeast | :northwest => piece.north == @north and 2 * piece.height() == @height()
      :south | :southeast | :southwest => piece.south == @south and 2 * piece.height() == @height()
      :east | :west => piece.height() == @height()
    }
  }

  claim if result is some(piece) {
    match part {
      :east | :northeast | :southeast => piece.east == @east and 2 * piece.width() == @width()
      :west | :northwest | :southwest => piece.west == @west and 2 * piece.width() == @width()
      :north | :south => piece.width() == @width()
    }
  }

  (west, east) = try narrow(@west, @east, part.across)
  (south, north) = try narrow(@south, @north, part.up)
  Rect { west, south, east, north }
}

fn narrow(from: Offset, to: Offset, share: Share) -> (Offset, Offset)? {
  if share == :both { return (from, to) }
  if (to - from) % 2 != 0 { return none }

  middle = (from + to) / 2
  if share == :low { (from, middle) } else { (middle, to) }
}

// Returns the rectangle that a chain of parts names, or none if it's too small. The parts are in
// the order that they're written.
pub fn of_parts(parts: [Part]) -> Rect? {
  claim result == named_by(parts)

  var rect: Rect? = whole_section
  for part in reverse parts {
    if rect is some(outer) { rect = outer.part(part) }
  }

  rect
}

// "A of B" is part A of whatever B names, and no parts at all is the whole section.
pub spec fn named_by(parts: [Part]) -> Rect? {
  inner = parts.first() else return whole_section
  outer = named_by(parts[1..]) else return none
  outer.part(inner)
}

// Any chain of up to 16 parts names a rectangle.
pub proof fn sixteen_parts_fit(parts: [Part]) {
  require parts.size <= 16

  spec side = 1 << (16 - parts.size)
  claim named_by(parts) is some(rect) and rect.width() % side == 0 and rect.height() % side == 0

  if parts.size > 0 { sixteen_parts_fit(parts[1..]) }
}
