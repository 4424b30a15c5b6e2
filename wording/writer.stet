// Writes ground as a compact description, such as "T15S R20W Sec 12: N/2, SE/4; Secs 13, 14: All".

import /land/ground { Ground }
import /land/rect { Rect }
import /land/region { Region }
import /land/survey { Section, SectionNumber, Spot }
import /land/tiling { Tile }
import ./clauses
import ./parser

// No ground is written as "".
pub fn write(ground: Ground) -> Text {
  proved require ground.is_unmixed()
  claim names_exactly(result, ground)

  text = compose(ground)
  back = read_back(text) else panic("a description that the library wrote was flagged")
  if not back.is_inside(ground) or not ground.is_inside(back) {
    panic("a description that the library wrote names other ground")
  }

  text
}

// Says whether the text reads back, with no flag, as just that ground.
pub spec fn names_exactly(text: Str, ground: Ground) -> Bool {
  read_back(text) is some(back) and every spot: Spot { back.holds(spot) == ground.holds(spot) }
}

fn read_back(text: Str) -> Ground? {
  if text.is_empty() { return Ground() }
  clauses.ground_of(parser.parse(text, none)) catch _ { none }
}

fn compose(ground: Ground) -> Text {
  sections = ground.regions.keys().sorted_by(section => section.sort_key())
  var townships = List<Text>()
  for group in sections.chunks_by(section => section.township) {
    body = township_body(ground, group)
    townships.push(
      if group[0].township is some(township) { "{township.abbreviation()} {body}" } else { body }
    )
  }

  townships.join("; ")
}

// Sections that hold the same land, and the wording of that land.
data Heading { numbers: List<SectionNumber>, wording: Text }

fn township_body(ground: Ground, sections: [Section]) -> Text {
  var headings = List<Heading>()
  for section in sections {
    tiles =
      tiling.tiles(ground.regions.get(section) else panic("the section is one of the ground's"))
    wording = section_body(tiles)

    // Under a heading of several sections, it would be unclear which one an exception is in.
    can_share = tiles.all(tile => tile.holes.is_empty())
    if can_share and headings.find_where(heading => heading.wording == wording) is some(at) {
      headings[at].numbers.push(section.number)
    } else {
      headings.push(Heading { numbers: [section.number], wording })
    }
  }

  headings.map(heading => heading.text()).join("; ")
}

fn Heading.text(self) -> Text {
  label = if @numbers.size == 1 { "Sec" } else { "Secs" }
  "{label} {@numbers.map(number => "{number}").join(", ")}: {@wording}"
}

// A tile with holes gets a clause of its own, so that a reader sees what each exception is from.
fn section_body(tiles: [Tile]) -> Text {
  plain = tiles.filter(tile => tile.holes.is_empty()).map(tile => tile.box)
  var clause_texts = List<Text>()
  if not plain.is_empty() { clause_texts.push(listed(plain)) }
  for tile in tiles {
    if not tile.holes.is_empty() {
      clause_texts.push("{name(tile.box)} less {listed(tile.holes)}")
    }
  }

  clause_texts.join("; ")
}

// Lists the largest first.
fn listed(boxes: [Rect]) -> Text { boxes.sorted_by(box => -box.area()).map(name).join(", ") }

fn name(box: Rect) -> Text {
  parts = tiling.parts_of(box)
  if parts.is_empty() { "All" } else { parts.map(part => part.abbreviation).join(" ") }
}
