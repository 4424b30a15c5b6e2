// A plain model of descriptions, written from the spec's words. It shares no code with the
// library: a section is 8 by 8 squares of ten acres, and land is a set of squares.

import ./land/survey { Tract }

pub table Word | short: Str | terse: Str | long: Str {
  n            | "N/2"      | "N½"       | "north half"
  s            | "S/2"      | "S2"       | "South One-Half"
  e            | "E/2"      | "E 1/2"    | "east half"
  w            | "W/2"      | "W2"       | "West Half (W/2)"
  ne           | "NE/4"     | "NE¼"      | "northeast quarter"
  nw           | "NW/4"     | "NW4"      | "North-West Quarter"
  se           | "SE/4"     | "SE4"      | "Southeast Quarter (SE/4)"
  sw           | "SW/4"     | "S.W. 1/4" | "southwest quarter"
}

pub type Words = List<Word> where it.size <= 3
pub type Number = Int where 1 <= it <= 2
pub type Style = short | terse | long

// Some words, each inside the next, in one section.
pub data Call { words: Words, section: Number, style: Style }
pub type Calls = List<Call> where 1 <= it.size <= 6

pub data Square { section: Int, x: Int, y: Int }

pub fn spell(words: [Word], style: Style) -> Text {
  match style {
    :short => words.map(word => word.short).join(" ")
    :terse => words.map(word => word.terse).join("")
    :long => words.map(word => word.long).join(" of the ")
  }
}

pub fn Call.text(self) -> Text {
  if @words.is_empty() { return "all of Section {@section}" }
  match @style {
    :short => "{spell(@words, @style)} Sec {@section}"
    :terse => "{spell(@words, @style)} §{@section}"
    :long => "the {spell(@words, @style)} of section {@section}"
  }
}

// Zooms in on each word's part in turn, and sees whether the square stays in view.
fn Call.has(self, square: Square) -> Bool {
  var x = square.x, y = square.y
  for word in reverse @words {
    if word.name.has('n') { y = 2 * y - 8 }
    if word.name.has('s') { y = 2 * y }
    if word.name.has('e') { x = 2 * x - 8 }
    if word.name.has('w') { x = 2 * x }
  }

  square.section == @section and 0 <= x < 8 and 0 <= y < 8
}

pub fn every_square() -> List<Square> {
  List.filled_by(128, i => Square { section: i / 64 + 1, x: i % 8, y: i / 8 % 8 })
}

pub fn text_of(calls: [Call]) -> Text { calls.map(call => call.text()).join(", ") }

pub fn squares_of(calls: [Call]) -> Set<Square> {
  Set.of(every_square().filter(square => calls.any(call => call.has(square))))
}

// Names just one square, by three quarters.
pub fn call_of(square: Square) -> Call {
  quarters = [Word.sw, :se, :nw, :ne]
  words = [1, 2, 4].map(size => quarters[square.x / size % 2 + square.y / size % 2 * 2])
  Call { words, section: square.section, style: :short }
}

// Returns the words for a lot's forty. Lots run west along a township's north line, and then south
// along its west line.
pub fn lot_words(section: Int, lot: Int) -> List<Word>? {
  north: List<List<Word>> = [[:ne, :ne], [:nw, :ne], [:ne, :nw], [:nw, :nw]]
  west: List<List<Word>> = [[:nw, :nw], [:sw, :nw], [:nw, :sw], [:sw, :sw]]
  var forties = List<List<Word>>()
  if section <= 6 { forties += north }
  if section is 6 | 7 | 18 | 19 | 30 | 31 { forties += west }
  forties.dedup()
  copy forties.get(lot - 1)
}

// Expects the tracts to cover each of the squares once, and nothing else.
pub fn expect_tiling(tracts: [Tract], squares: Set<Square>) {
  side = 65_536 / 8
  var seen = Set<Square>()
  for tract in tracts {
    rect = tract.rect
    expect [rect.west, rect.south, rect.east, rect.north].all(edge => edge % side == 0)
    for x in rect.west / side..rect.east / side {
      for y in rect.south / side..rect.north / side {
        square = Square { section: tract.section.number, x, y }
        expect not seen.has(square)
        seen.add(square)
      }
    }
  }

  expect seen == squares
}
