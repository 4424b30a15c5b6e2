// Writes two passages in a row, in every pair of layouts, since one may run into the other. However
// that reads, it has to be flagged or be just the land that the two passages mean.

import ./aliquot { read_land }
import ./model { Call, Number, Square, Words }

// With no words, it's all of its sections.
data Passage { words: Words, sections: Sections, layout: Layout, exception: Exception = :absent }

table Sections | text: Str      | dashed: Str        | numbers: List<Number> {
  first        | "Sec 1"        | "1-15S-20W"        | [1]
  second       | "Sec 2"        | "2-15S-20W"        | [2]
  both         | "Secs 1 and 2" | "Sec 1, 2-15S-20W" | [1, 2]
}

table Layout | pattern: Str {
  trailing   | "TRACT of PLACE"
  colon      | "PLACE: TRACT"
  comma      | "PLACE, TRACT"
  own_line   | "PLACE\nTRACT"
}

// One that's placed is in the passage's last section, and one that isn't is in all of them.
table Exception   | pattern: Str {
  absent          | ""
  unplaced        | " less NE NE"
  placed          | " less NE NE Sec #"
  placed_by_comma | " less NE NE, Sec #"
  placed_below    | " less NE NE\nSec #"
}

fn Passage.last_section(self) -> Number { @sections.numbers[@sections.numbers.size - 1] }

fn Passage.text(self, is_dashed: Bool) -> Text {
  tract: Text = if @words.is_empty() { "All" } else { model.spell(@words, :short) }
  place = if is_dashed { @sections.dashed } else { @sections.text }
  @layout.pattern.replace("TRACT", tract).replace("PLACE", place)
    + @exception.pattern.replace("#", "{@last_section()}")
}

fn Passage.squares(self) -> Set<Square> {
  excepted_from: List<Number> = match @exception {
    :absent => []
    :unplaced => @sections.numbers
    :placed | :placed_by_comma | :placed_below => [@last_section()]
  }

  squares_of(@words, @sections.numbers).difference(squares_of([:ne, :ne], excepted_from))
}

fn squares_of(words: Words, sections: [Number]) -> Set<Square> {
  model.squares_of(sections.map(section => Call { words, section, style: :short }))
}

fn expect_read_as_meant(first: Passage, joiner: Str, second: Passage, is_dashed: Bool) {
  text = "{first.text(is_dashed)}{joiner}{second.text(is_dashed)}"
  land = read_land(text, none) catch flag {
    if joiner == "; " and are_plain(first, second) { panic("flagged as {flag.problem}: {text}") }
    return
  }

  meant = first.squares().union(second.squares())
  if land.acres.numerator != 10 * meant.size { panic("read as {land.wording}: {text}") }
  model.expect_tiling(land.tracts, meant)
}

// Says whether the two have to be read when a semicolon is between them.
fn are_plain(first: Passage, second: Passage) -> Bool {
  first.layout == second.layout
    and first.layout is not :comma
    and (first.sections, second.sections) is (:first, :second)
}

fn joiners(first: Passage, second: Passage) -> List<Text> {
  if second.layout is :own_line { return ["; ", ";\n", "\n", ",\n", " and\n"] }

  // After an exception, a comma or an "and" leads to more exceptions, unless a heading ends them.
  if first.exception is not :absent and second.layout is :trailing { return ["; ", "\n"] }
  ["; ", "\n", ", ", " and ", ",\n"]
}

test "two passages in any layouts are the land that they mean, or are flagged" {
  first = Passage {
    words: if each(true, false) { [] } else { [:n] },
    sections: each(Sections.all),
    layout: each(Layout.all),
    exception: each(Exception.all),
  }

  second = Passage {
    words: if each(true, false) { [] } else { [:e] },
    sections: each(Sections.all),
    layout: each(Layout.all),
  }

  for joiner in joiners(first, second) {
    for is_dashed in [false, true] { expect_read_as_meant(first, joiner, second, is_dashed) }
  }
}
