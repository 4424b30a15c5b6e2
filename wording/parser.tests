import /land/rect { Part }
import /land/survey { Tract }
import /outcomes { flagged }

// Names a tract of up to two parts, which is all that these tests need.
fn name(tract: Tract) -> Text {
  var chains: List<List<Part>> = [[]]
  for outer in reverse Part.all { chains.push([outer]) }
  for outer in reverse Part.all {
    for inner in Part.all { chains.push([inner, outer]) }
  }

  chain = chains.first_where(chain => rect.of_parts(chain) == tract.rect) else panic("too deep")
  words = if chain.is_empty() { "All" } else { chain.map(part => part.abbreviation).join(" ") }
  township = tract.section.township else return "{words} {tract.section.number}"
  "{words} {tract.section.number} {township.abbreviation()}"
}

fn shown(clause: Clause) -> Text {
  clause.grants.map(name).join(" + ")
    + clause.exceptions.map(exception => " - {name(exception.tract)}").join("")
}

// Returns each tract with its section, or else the problem and the text that's flagged.
fn parsed(text: Str) -> Text {
  parse(text, none).map(shown).join("; ") catch flag { flagged(flag, text) }
}

// Commas and "of".
test parsed {
  "the north half of the southwest quarter of section 12" => "N/2 SW/4 12"
  "NE/4, SW/4 Sec 12"                                     => "NE/4 12 + SW/4 12"
  "NE/4 of SW/4 Sec 12"                                   => "NE/4 SW/4 12"
  "NE/4, NW/4 of SW/4, of Sec 12."                        => "NE/4 12 + NW/4 SW/4 12"
  "NE/4, NW/4, and S/2 SW/4 in Sec 12;"                   => "NE/4 12 + NW/4 12 + S/2 SW/4 12"
  "the NE/4 and the N/2 of the SE/4, Sec 12"              => "NE/4 12 + N/2 SE/4 12"
  "N/2 SE/4 and all of the NE/4 of Sec 12"                => "N/2 SE/4 12 + NE/4 12"
  "all\nof the NE/4 Sec 12"                               => "NE/4 12"
  "all the\nNE/4 Sec 12"                                  => "NE/4 12"
}

// Sections and townships, after their tracts or before them.
test parsed {
  "Section 12"                                 => "All 12"
  "All of Secs 11 and 12"                      => "All 11 + All 12"
  "Sec 11, Sec 12, NE/4 Sec 13"                => "All 11 + All 12 + NE/4 13"
  "N/2 of Sections 11, 12"                     => "N/2 11 + N/2 12"
  "NE/4 Sec 11 and all of Sec 12"              => "NE/4 11 + All 12"
  "NE/4; and SW/4; all in Sec 12"              => "NE/4 12; SW/4 12"
  "NE/4 Sec 11\nSW/4 Sec 12"                   => "NE/4 11; SW/4 12"
  "Sec 11: NE/4; SW/4, Sec 12: All"            => "NE/4 11; SW/4 11; All 12"
  "Sec 11 NE/4\nSec 12: S/2"                   => "NE/4 11; S/2 12"
  "Sec 11: All, Sec 12: NE/4"                  => "All 11; NE/4 12"
  "Sec 11: All\nSec 12: NE/4"                  => "All 11; NE/4 12"
  "Lot 3, Sec 6"                               => "NE/4 NW/4 6"
  "NE 4-15S-20W"                               => "NE/4 4 T15S R20W"
  "N/2 Sec 1; S/2 Sec 2, all in T15S R20W"     => "N/2 1 T15S R20W; S/2 2 T15S R20W"
  "N/2 1-15S-20W, S/2 1-16S-20W"               => "N/2 1 T15S R20W + S/2 1 T16S R20W"
  "Sec 1, T15S, R20W: N/2"                     => "N/2 1 T15S R20W"
  "Sec 1: N/2; Sec 2: S/2, T15S R20W"          => "N/2 1 T15S R20W; S/2 2 T15S R20W"
  "T15S R20W: N/2 Sec 1; T1S R2E Sec 2: S/2"   => "N/2 1 T15S R20W; S/2 2 T1S R2E"
  "T15S R20W\nSec 1: N/2\nT1S R2E\nSec 2: S/2" => "N/2 1 T15S R20W; S/2 2 T1S R2E"
}

// What's flagged.
test parsed {
  ""                                     => "incomplete []"
  "Sec 12:"                              => "incomplete []"
  "NE/4, of SW/4 Sec 12"                 => "unclear_punctuation [,]"
  "NE/4,, SW/4 Sec 12"                   => "unclear_punctuation [,]"
  "NE/4 Sec 12,"                         => "unclear_punctuation [,]"
  "NE/4. SW/4 Sec 12"                    => "unclear_punctuation [.]"
  "NE/4: SW/4 Sec 12"                    => "unclear_punctuation [:]"
  "Sec 12 - NE/4"                        => "unclear_punctuation [-]"
  "Secs 1-3"                             => "unclear_punctuation [-]"
  "NE/4 and NW/4 of SW/4 Sec 12"         => "unclear_and [NW/4 of SW/4]"
  "N/2 of NE/4 and SE/4 Sec 12"          => "unclear_and [SE/4]"
  "NE/4, SW/4, all of Sec 12"            => "unclear_whole [all]"
  "NE/4, NW/4, all of the SW/4 Sec 12"   => "unclear_whole [all of the SW/4]"
  "NE/4 of Sec 11 and Sec 12"            => "unclear_whole [Sec]"
  "Sec 11, Sec 12: NE/4"                 => "unclear_whole [Sec 11]"
  "NE/4; Sec 12"                         => "unclear_whole [Sec]"
  "NE/4 Sec 11 SW/4 Sec 12"              => "misplaced_word [SW]"
  "All\nSec 12: NE/4"                    => "misplaced_word [Sec]"
  "Sec 11: N/2; All\nSec 12: NE/4"       => "unclear_whole [All]"
  "Sec 12: All\nNE/4"                    => "unclear_line_break [NE]"
  "All\nthe NE/4 Sec 12"                 => "unclear_line_break [the]"
  "N/2 SW/4"                             => "missing_section [N/2 SW/4]"
  "Sec 12, NE/4"                         => "unclear_heading [Sec 12, NE/4]"
  "All of Sec 12, NE/4"                  => "missing_section [NE/4]"
  "NE/4, Sec 12: SW/4"                   => "missing_section [NE/4]"
  "T15S R20W Sec 1: N/2; T16S R20W: S/2" => "missing_section [S/2]"
  "N/2 1-15S-20W; S/2 Sec 2"             => "missing_township [S/2]"
  "Sec 1: N/2; T15S R20W Sec 2: S/2"     => "missing_township [N/2]"
  "Sec 1: N/2; Sec 2-15S-20W: S/2"       => "missing_township [N/2]"
  "Sec 11: NE/4, SW/4 of Sec 12"         => "mixed_order [Sec 12]"
  "T15S R20W: N/2 Sec 1, T16S R20W"      => "mixed_order [, T16S R20W]"
  "T15S R20W Sec 1-16S-20W: N/2"         => "mixed_order [T15S R20W Sec 1-16S-20W:]"
  "Block 3, Sec 6"                       => "unknown_word [Block]"
  "NE/4 Sec 12 lying along the river"    => "unknown_word [lying]"
}

// Center spots, mineral fractions, distances and areas aren't halves and quarters.
test parsed {
  "C NE NE Sec 12"                        => "unknown_word [C]"
  "1/2 of the NE/4 Sec 12"                => "misplaced_word [1]"
  "the north 330 feet of the NE/4 Sec 12" => "wrong_fraction [north]"
  "the north 40 acres of the NE/4 Sec 12" => "wrong_fraction [north]"
}

expect parse("1/2 of the NE/4 Sec 12", none) fails Flag { span: Span { start: 0, end: 1 }, .. }

// Exceptions.
test parsed {
  "All less NE/4 of Sec 12"                            => "All 12 - NE/4 12"
  "Sec 12, except the NE/4 and the SW/4"               => "All 12 - NE/4 12 - SW/4 12"
  "N/2 Sec 12 less and except: NE/4, and save and except W/2 NW/4" => "N/2 12 - NE/4 12 - W/2 NW/4 12"
  "NE/4 Sec 12 less the N/2 thereof and the SE/4 thereof" => "NE/4 12 - N/2 NE/4 12 - SE/4 NE/4 12"
  "N/2 Sec 11 less NE/4; S/2 Sec 12"                   => "N/2 11 - NE/4 11; S/2 12"
  "Sec 11: N/2 less NE/4, Sec 12: S/2"                 => "N/2 11 - NE/4 11; S/2 12"
  "Sec 11: N/2; Sec 12: S/2; less NE/4 of said Sec 11" => "N/2 11; S/2 12;  - NE/4 11"
  "Secs 11, 12 less NE/4 of Secs 11, 12"               => "All 11 + All 12 - NE/4 11 - NE/4 12"
  "N/2 Sec 1 less NE/4, T15S R20W"                     => "N/2 1 T15S R20W - NE/4 1 T15S R20W"
  "N/2 1-1S-2W less NE/4 Sec 1; 1-3S-4W"               => "N/2 1 T1S R2W - NE/4 1 T1S R2W; All 1 T3S R4W"
  "1-1S-2W, 1-3S-4W less NE/4 1-3S-4W"                 => "All 1 T1S R2W + All 1 T3S R4W - NE/4 1 T3S R4W"
  "N/2 Sec 12 less the NE/4 of said section."          => "N/2 12 - NE/4 12"
  "Secs 11, 12 less the NE/4 of said section"          => "missing_section [the NE/4]"
  "Secs 1, 2 less NE/4 of said section, NW/4 Sec 2"    => "missing_section [NE/4]"
  "1-1S-2W, 6-1S-1W less NE/4 of said section, NW/4 1-1S-2W" => "missing_section [NE/4]"
  "1-1S-2W less NE/4 of said section, NW/4 1-1S-2W"    => "All 1 T1S R2W - NE/4 1 T1S R2W - NW/4 1 T1S R2W"
  "1-1S-2W less NE/4 of said section, T3S R4W"         => "exception_outside [NE/4]"
  "1-1S-2W, 6-1S-1W less NE/4, T1S R2W"                => "All 1 T1S R2W + All 6 T1S R1W - NE/4 1 T1S R2W"
  "NE/4 Secs 1, 2 less the N/2 thereof in Sec 1"       => "NE/4 1 + NE/4 2 - N/2 NE/4 1"
  "NE/4 Secs 1, 2 less N/2 thereof and SE NE Sec 1"    => "missing_section [N/2 thereof]"
  "NE/4 less N/2 thereof and SE NE Sec 1"              => "NE/4 1 - N/2 NE/4 1 - SE/4 NE/4 1"
  "less NE/4 Sec 12"                                   => "misplaced_word [less]"
  "Sec 12 less"                                        => "incomplete []"
  "Sec 12 less Sec 12: NE/4"                           => "misplaced_word [Sec]"
  "Sec 11: N/2 less all Sec 12: NE/4"                  => "misplaced_word [Sec]"
  "Secs 11, 12 less NE/4"                              => "missing_section [NE/4]"
  "1-1S-2W, 1-3S-4W less NE/4 Sec 1"                   => "missing_township [NE/4]"
  "N/2 Sec 11 less NE/4 Sec 12"                        => "exception_outside [NE/4]"
  "N/2 1-1S-2W less NE/4, T3S R4W"                     => "exception_outside [NE/4]"
  "NE/4, SW/4 Sec 12 less the N/2 thereof"             => "unclear_thereof [the N/2 thereof]"
  "N/2 Sec 12 less the NE/4 and the SW/4 thereof"      => "unclear_thereof [the SW/4 thereof]"
}

test "a section heading lasts past a township that follows one of its tracts" {
  start = "T15S R20W Sec 12: N/2 less NE/4 of Sec 12, T15S R20W"
  expect parsed("{start}; SW/4; NE/4 Sec 13") == "mixed_order [Sec 13]"
  expect parsed("{start}; SW/4") == "N/2 12 T15S R20W - NE/4 12 T15S R20W; SW/4 12 T15S R20W"
  expect parsed("Sec 12: N/2, T15S R20W; SW/4; NE/4 Sec 13, T15S R20W") == "mixed_order [Sec 13]"
  expect parsed("Sec 12-15S-20W: N/2, T16S R20W") == "mixed_order [, T16S R20W]"
  expect parsed("Sec 12: N/2, T15S R20W; SW/4; Sec 13: NE/4, T16S R20W")
    == "N/2 12 T15S R20W; SW/4 12 T15S R20W; NE/4 13 T16S R20W"
}

test "the home township is only for descriptions that name none" {
  home = Township { number: 15, north_south: :south, range: 20, east_west: :west }
  expect parse("N/2 Sec 1", home).map(shown) == ["N/2 1 T15S R20W"]
  expect parse("N/2 1-16S-20W", home).map(shown) == ["N/2 1 T16S R20W"]
  expect parse("N/2 1-16S-20W; S/2 Sec 2", home) fails Flag { problem: :missing_township, .. }
}

test "a tract may be as small as a cell, and no smaller" {
  expect parse("NE".repeat(16) + " Sec 1", none) succeeds
  expect parse("NE".repeat(17) + " Sec 1", none) fails Flag { problem: :too_small, .. }
}
