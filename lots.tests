// Descriptions that name government lots.

import ./aliquot { Holdings, read_land }
import ./land/survey { Township }
import ./model
import ./outcomes { holdings_of, reading, well_site }
import ./wording/flag { Flag }

// Grants and exceptions.
test reading {
  "Lots 1 and 2 and the S/2 of the NE/4 of Sec 1-15S-20W" => "160, T15S R20W Sec 1: NE/4"
  "S/2 of the NE/4 and Lots One (1) and Two (2), 1-15S-20W" => "160, T15S R20W Sec 1: NE/4"
  "Sec 6: Lots 1-7, S/2 NE/4, SE/4 NW/4, E/2 SW/4, SE/4" => "640, Sec 6: All"
  "Lots 1 through 4 Sec 30"            => "160, Sec 30: W/2 W/2"
  "Lots 1, 2, 3-15S-20W"               => "80, T15S R20W Sec 3: N/2 NE/4"
  "Sec 3 Government Lots 1, 2, 4S-20W" => "80, T4S R20W Sec 3: N/2 NE/4"
  "Lot 1 of Secs 6 and 7"              => "80, Sec 6: NE/4 NE/4; Sec 7: NW/4 NW/4"
  "Lot 4; SE/4 Sec 31"                 => "200, Sec 31: SE/4, SW/4 SW/4"
  "Lot 5 of Secs 6 and 7"              => "no_such_lot [Lot 5]"
  "Lot 1 Sec 12"                       => "no_such_lot [Lot 1]"
  "Lot 8 Sec 6"                        => "no_such_lot [Lot 8]"
  "All of Lots 3-5 Sec 7"              => "no_such_lot [Lots 3-5]"
  "Lots 4-1 Sec 1"                     => "wrong_lot_numbers [4-1]"
  "Lots 1-4-15S-20W"                   => "wrong_lot_numbers [Lots 1]"
  "Lot 1"                              => "missing_section [Lot 1]"
  "NE/4 of the government survey"      => "unknown_word [government]"
  "NE/4 Sec 1 less Lot 1"              => "120, Sec 1: S/2 NE/4, NW/4 NE/4"
  "Sec 18 less Lots 1-4"               => "480, Sec 18: E/2, E/2 W/2"
  "SE/4 Sec 1 less Lot 1"              => "exception_outside [Lot 1]"
  "Sec 12 less Lot 1"                  => "no_such_lot [Lot 1]"
  "Secs 6 and 7 less Lot 5"            => "missing_section [Lot 5]"
  "Lots 1-4 Sec 1 less Lot 2"          => "nothing_left [Lot 2]"
  "Lots 1-4 Sec 1; less Lots 2-4"      => "40, Sec 1: NE/4 NE/4"
}

test "a lot is its forty in the section that it ends up in, however that's given" {
  layout = each(
    "TRACT of Sec #",
    "TRACT, #-15S-20W",
    "TRACT-#-15S-20W",
    "SE TRACT Sec #",
    "Sec #: TRACT",
    "Sec 6: SE; Sec # SE; TRACT; Sec 7: SE",
    "SE Sec 6; TRACT; SE, all in Sec #; SE Sec 7",
    "TRACT less the N/2 thereof in Sec #",
    "Sec # less TRACT",
    "Sec # less TRACT of said section",
    "All less TRACT Sec #",
    "Secs 6, 7, #; less TRACT of Sec #",
  )

  for section in 1..=36 {
    text = layout.replace("#", "{section}")
    for lot in 0..=8 {
      found = reading(text.replace("TRACT", "Lot {lot}"))
      if model.lot_words(section, lot) is some(words) {
        land = read_land(text.replace("TRACT", model.spell(words, :short)), none)
        expect found == "{land.acres.text()}, {land.wording}"
      } else {
        expect found == "no_such_lot [Lot {lot}]"
      }
    }
  }
}

test "under two sections, it's that lot of each, and so is 'thereof'" {
  (first, second, lot) = (each(1, 6, 7, 12), each(2..=36), each(1..=7))
  if first == second { return }

  found = reading("Lot {lot} of Secs {first}, {second} less the N/2 thereof in Sec {second}")
  if model.lot_words(first, lot) is some(a) and model.lot_words(second, lot) is some(b) {
    expect found
      == reading("{model.spell(a, :short)} Sec {first}; S/2 {model.spell(b, :short)} Sec {second}")
  } else {
    expect found == "no_such_lot [Lot {lot}]"
  }
}

// Parts of a lot.
test reading {
  "N/2 of Lot 1 Sec 1"                      => "20, Sec 1: N/2 NE/4 NE/4"
  "NE Government Lot 1 Sec 7"               => "10, Sec 7: NE/4 NW/4 NW/4"
  "Lot 2 Sec 7 less the N/2 thereof"        => "20, Sec 7: S/2 SW/4 NW/4"
  "N/2 of Lot 2 Sec 7 less the E/2 thereof" => "10, Sec 7: NW/4 SW/4 NW/4"
  "NE/4 Sec 1 less Lots 1 and 2 thereof"    => "80, Sec 1: S/2 NE/4"
  "SW/4 Sec 1 less Lot 1 thereof"           => "exception_outside [Lot 1 thereof]"
  "the N/2 of Lot 5 Sec 7"                  => "no_such_lot [Lot 5]"
  "N/2 of Lots 1 and 2 Sec 7"               => "unclear_part_of_lots [N/2 of Lots 1 and 2]"
  "NE Lots 1-2 Sec 7"                       => "unclear_part_of_lots [NE Lots 1-2]"
  "Lots 1, 2 Sec 7 less the N/2 thereof"    => "unclear_thereof [the N/2 thereof]"
}

test "a lot counts as two of each side's sixteen halvings" {
  part = each("NE ", "N/2 ", "W/2 ")
  expect read_land("{part.repeat(14)}Lot 1 Sec 1", none)
    == read_land("{part.repeat(14)}NE NE Sec 1", none)
  for text in ["{part.repeat(15)}Lot 1 Sec 1", "Lot 1 Sec 1 less {part.repeat(15)}thereof"] {
    expect read_land(text, none) fails Flag { problem: :too_small, .. }
  }
}

// A lot never moves.
test reading {
  "Lots 3 and 4 of the SW/4 Sec 19"              => "80, Sec 19: W/2 SW/4"
  "N/2 of Lot 1 of the E/2 of the Northeast Quarter (NE/4) Sec 1" => "20, Sec 1: N/2 NE/4 NE/4"
  "Lot 1 of the NE/4 Sec 1 less the N/2 thereof" => "20, Sec 1: S/2 NE/4 NE/4"
  "Lots 3 and 4 of the SW/4 Sec 5"               => "lot_outside [Lots 3 and 4 of the SW/4]"
  "Lots 1-3 of the NE/4 Sec 1"                   => "lot_outside [Lots 1-3 of the NE/4]"
  "Lot 1 of the NE/4 Secs 6 and 7"               => "lot_outside [Lot 1 of the NE/4]"
  "N/2 of Lot 1 of N/2 NE NE Sec 1"              => "lot_outside [Lot 1 of N/2 NE NE]"
  "Sec 7 less Lot 1 of the NE/4"                 => "lot_outside [Lot 1 of the NE/4]"
  "Lots 1 and 5 of the SW/4 Sec 7"               => "no_such_lot [Lots 1 and 5]"
  "Lot 1 of Lot 1 Sec 1"                         => "misplaced_word [Lot]"
  "Sec 1: Lot 1 of the NE/4 of\nLot 2"           => "misplaced_word [Lot]"
}

// Parentheses.
test reading {
  "Lot 4 (SW/4 SW/4) Sec 19"                                  => "40, Sec 19: SW/4 SW/4"
  "Lot Four (4) (the S/2 of the W/2 SW/4) of the SW/4 Sec 19" => "40, Sec 19: SW/4 SW/4"
  "Lots 1 and 2 (N/2 NE/4) Secs 1 and 6"                      => "160, Secs 1, 6: N/2 NE/4"
  "Lots 1-3 (N/2 NE/4, NE/4 NW/4) Sec 1"                      => "120, Sec 1: N/2 NE/4, NE/4 NW/4"
  "N/2 of Lot 1 (NE NE) Sec 1"                                => "20, Sec 1: N/2 NE/4 NE/4"
  "Lot 4 (SW/4 SW/4) Sec 5"                                   => "restated_differently [(SW/4 SW/4)]"
  "Lot 4 (SW/4) Sec 19"                                       => "restated_differently [(SW/4)]"
  "Lots 1 and 2 (NW NE) Sec 1"                                => "restated_differently [(NW NE)]"
  "Lot 1 (NE NE) Secs 6 and 7"                                => "restated_differently [(NE NE)]"
  "Sec 7 less Lot 1 (NE NE)"                                  => "restated_differently [(NE NE)]"
  "N/2 of Lot 1 (N/2 NE NE) Sec 1"                            => "restated_differently [(N/2 NE NE)]"
  "Lot 5 (SW NW) Sec 7"                                       => "no_such_lot [Lot 5]"
  "Lots 1 (NE NE) and 2 (NW NE) Sec 1"                        => "wrong_lot_numbers [Lots 1]"
  "Lot 1 (NE NE) SE/4 Sec 1"                                  => "unclear_after_lot [SE]"
  "Lot 1 (NE NE Lot 2) Sec 1"                                 => "misplaced_word [Lot]"
  "Lot 1 (39.87) Sec 1"                                       => "misplaced_word [39]"
  "Sec 1: Lot 1 (NE NE"                                       => "incomplete []"
}

// "And" beside a whole lot adds, unless an "of" may reach across it.
test reading {
  "N/2 of Lot 1, Lot 2 Sec 7"                   => "60, Sec 7: SW/4 NW/4, N/2 NW/4 NW/4"
  "Lot 1 and E/2 NE/4 Sec 1"                    => "80, Sec 1: E/2 NE/4"
  "Lot 1 and S/2 of NE/4 Sec 1"                 => "120, Sec 1: S/2 NE/4, NE/4 NE/4"
  "Lot 2 and S/2 of Lot 2 Sec 7"                => "40, Sec 7: SW/4 NW/4"
  "Sec 1: All and Lot 1"                        => "640, Sec 1: All"
  "N/2 and Lot 1 Sec 1"                         => "320, Sec 1: N/2"
  "Lot 1 of the NW/4 and SE/4 Sec 7"            => "200, Sec 7: SE/4, NW/4 NW/4"
  "Lots 3, 4 and Lots 1, 2 of the NW/4 Sec 7"   => "160, Sec 7: W/2 W/2"
  "E/2 NW/4 and Lots 1 and 2 of the NW/4 Sec 7" => "160, Sec 7: NW/4"
  "N/2 Lot 1 and Lot 2 Sec 7"                   => "60, Sec 7: SW/4 NW/4, N/2 NW/4 NW/4"
  "N/2 of Lot 1 and said Lot 2 Sec 7"           => "60, Sec 7: SW/4 NW/4, N/2 NW/4 NW/4"
  "N/2 of Lot 1 and all of Lot 2 Sec 7"         => "60, Sec 7: SW/4 NW/4, N/2 NW/4 NW/4"
  "N/2 of Lot 1 Sec 7 and Lot 2 Sec 7"          => "60, Sec 7: SW/4 NW/4, N/2 NW/4 NW/4"
  "N/2 of Lot 1 and Lot 2 Sec 7"                => "unclear_and [Lot 2]"
  "Sec 7 less N/2 of Lot 1 and Lots 2, 3"       => "unclear_and [Lots 2, 3]"
  "E/2 and Lot 1 of the NW/4 Sec 7"             => "unclear_and [Lot 1 of the NW/4]"
  "E/2 and Lots 1 and 2 of the NW/4 Sec 7"      => "unclear_and [Lots 1 and 2 of the NW/4]"
}

// Otherwise a lot counts as one part.
test reading {
  "N/2 of Lot 1 and SE/4 Sec 7"               => "unclear_and [SE/4]"
  "SE/4 and N/2 of Lot 1 Sec 7"               => "unclear_and [N/2 of Lot 1]"
  "N/2 of Lot 1 and S/2 of Lot 1 Sec 7"       => "40, Sec 7: NW/4 NW/4"
  "W/2 NW/4 and the S/2 of Lot 1 Sec 7"       => "80, Sec 7: W/2 NW/4"
  "W/2 and the SE/4 of Lot 1 Sec 6"           => "330, Sec 6: W/2, SE/4 NE/4 NE/4"
  "W/2 and the SE/4 of Lot 1; SE/4 Secs 6, 7" => "unclear_overlap [W/2 and the SE/4 of Lot 1]"
  "Sec 7: N/2 Lot 1 and E/2 NW NW"            => "unclear_overlap [N/2 Lot 1 and E/2 NW NW]"
}

// "Said".
test reading {
  "N/2 of Lot 1 and the S/2 of said Lot 1 Sec 7"    => "40, Sec 7: NW/4 NW/4"
  "Lots 1-4 Sec 7 less the W/2 of said Lot 2"       => "140, Sec 7: W/2 W/2 less W/2 SW/4 NW/4"
  "Lot 2 Sec 6, said Lot 1 Sec 7"                   => "80, Sec 6: NW/4 NE/4; Sec 7: NW/4 NW/4"
  "Lots 1, 2 of the NE/4, S/2 of said NE/4 Sec 1"   => "160, Sec 1: NE/4"
  "Lot 1 Sec 1, said NE/4 Sec 2"                    => "200, Sec 1: NE/4 NE/4; Sec 2: NE/4"
  "Lot 1 Sec 1, SE/4 Sec 7, Lot 1 of said Sec 7"    => "240, Sec 1: NE/4 NE/4; Sec 7: SE/4, NW/4 NW/4"
  "Lot 1 Sec 1, SE/4 Sec 7, said Lot 1 of Sec 7"    => "unclear_said [said Lot 1]"
  "N/2 Lot 1 Sec 6, S/2 of said Lot 1, SE/4 Sec 7"  => "unclear_said [S/2 of said Lot 1]"
  "Lots 1-3 Sec 1; said Government Lots 4, 2 Sec 2" => "unclear_said [said Government Lots 4, 2]"
  "N/2 Lot 1 Sec 6, said N/2 Lot 1 Sec 7"           => "unclear_said [said N/2 Lot 1]"
  "NE/4 of Lot 4, S/2 of said NE/4 Sec 1"           => "unclear_said [S/2 of said NE/4]"
  "NE/4 SW/4, Lot 1 of said NE/4 Sec 1"             => "unclear_said [Lot 1 of said NE/4]"
  "Lot 1 of the NE/4 Sec 1, S/2 of said NE/4 Sec 2" => "unclear_said [S/2 of said NE/4]"
  "Lot 2 (NW NE) Sec 1, S/2 of said NE/4 Sec 2"     => "unclear_said [S/2 of said NE/4]"
  "SE/4 1-1S-2W; Lot 1 of said Sec 1; NE 2-3S-4W"   => "unclear_said [Lot 1]"
}

// Punctuation.
test reading {
  "Lots 1 & 2 S2 NE4 Sec 1"  => "unclear_after_lot [S]"
  "Lot One (1) NE/4 Sec 1"   => "unclear_after_lot [NE]"
  "Lot 1 Lot 2 Sec 1"        => "unclear_after_lot [Lot]"
  "Sec 1: All\nLot 1"        => "unclear_line_break [Lot]"
  "Sec 2, Lot 1; SW/4 Sec 1" => "unclear_heading [Sec 2, Lot 1]"
  "Lot 1, all of Sec 1"      => "unclear_whole [all]"
  "Lot 1 of Sec 1 and Sec 2" => "unclear_whole [Sec]"
}

test "an unclear mark beside a lot is flagged as it is between two parts" {
  names = ["N/2", "NE", "Lot 1", "Government Lot Two (2)", "Lots 3-4"]
  (before, first, second) = (each("Sec 1: ", "Sec 1 less "), each(names), each(names))
  for mark in [". ", "-", " / ", ": ", ",, ", ", of ", " + "] {
    expect reading("{before}{first}{mark}{second}").starts_with("unclear_punctuation")
  }

  for line_break in ["\n", "\nthe "] {
    expect reading("{before}{first}{line_break}{second}").starts_with("unclear_line_break")
  }
}

const parcels: List<Text> = ["Lots 1 and 2 Sec 2", "E/2 NE/4 Sec 2"]

test "a lot overlaps the quarters that name the same ground" {
  holdings = holdings_of(parcels)
  expect holdings.overlaps().map(overlap => overlap.land.acres.text()) == ["40"]
  expect holdings.whole().acres.text() == "120"
}

test well_site {
  parcels, "SW Lot 1 Sec 2"                    => "in [0, 1], partly [], 0 outside"
  parcels, "Lots 1, 2 Sec 2"                   => "in [0], partly [1], 0 outside"
  parcels, "Lot 1 and Lot 2 Sec 2"             => "in [0], partly [1], 0 outside"
  parcels, "Lots 1, 2 (NE NE and NW NE) Sec 2" => "in [0], partly [1], 0 outside"
  parcels, "Lots 1, 2 (NE NE, NW NE) Sec 2"    => "unclear_well_comma [NE NE, NW NE]"
  parcels, "SW, Lot 1 Sec 2"                   => "unclear_well_comma [SW, Lot 1]"
  parcels, "Lot 1, Lot 2 Sec 2"                => "unclear_well_comma [Lot 1, Lot 2]"
  parcels, "Lots 1, 2, NE Sec 2"               => "unclear_well_comma [Lots 1, 2, NE]"
}

test "parcels and wells that name lots are in the home township" {
  var holdings = Holdings(Township { number: 15, north_south: :south, range: 20, east_west: :west })
  _ = holdings.add("Lots 3 and 4 and the E/2 SW/4 Sec 30, containing 156.32 acres")
  _ = holdings.add("W/2 30-15S-20W less Lot 4")
  expect holdings.overlaps().map(overlap => overlap.land.acres.text()) == ["120"]

  whole = holdings.whole()
  expect whole.acres.text() == "320" and whole.wording == "T15S R20W Sec 30: W/2"

  inside = holdings.locate_well("SE Lot 4 Sec 30")
  expect inside.containing == [0] and inside.partly == []

  across = holdings.locate_well("Lot 4 Sec 30 and Lot 1 Sec 31")
  expect across.containing == [] and across.partly == [0] and across.acres_outside.text() == "40"
}
