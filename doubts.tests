// Wordings that fit the grammar but have a second meaning, and their clear neighbors.

import ./aliquot { read_land }
import ./land/survey { Township }
import ./outcomes { acreage, rewritten, well_site }

// "And" between tracts that share ground.
test acreage {
  "N/2 and the SE/4 of the NE/4 Sec 12"             => "unclear_overlap [N/2 and the SE/4 of the NE/4]"
  "N/2 and S/2 NE/4 Sec 12"                         => "unclear_overlap [N/2 and S/2 NE/4]"
  "Sec 12: N/2 & E/2 W/2"                           => "unclear_overlap [N/2 & E/2 W/2]"
  "Sec 1; SW/4, N/2 NE/4\nAND said E2 NW NE Sec 12" => "unclear_overlap [N/2 NE/4\nAND said E2 NW NE]"
  "Sec 12: All and the NE/4"                        => "unclear_overlap [All and the NE/4]"
  "N/2, SE/4 NE/4 Sec 12"                           => "320"
  "N/2, and SE/4 NE/4 Sec 12"                       => "320"
  "N/2; and SE/4 NE/4 Sec 12"                       => "320"
  "N/2 Sec 12 and SE/4 NE/4 Sec 12"                 => "320"
  "N/2 and all of the SE/4 NE/4 Sec 12"             => "320"
  "N/2 plus SE/4 NE/4 Sec 12"                       => "320"
  "SE/4 NE/4 and N/2 Sec 12"                        => "320"
  "N/2 and E/2 Sec 12"                              => "480"
  "NE/4 and the N/2 of the SE/4 Sec 12"             => "240"
}

const quarters: List<Text> = ["NE/4 Sec 12", "SW/4 Sec 12"]

// Commas in a well's description.
test well_site {
  quarters, "NE, NE, SW Sec 12"                        => "unclear_well_comma [NE, NE]"
  quarters, "N/2, NE, SW Sec 12"                       => "unclear_well_comma [N/2, NE]"
  quarters, "NE NE SW Sec 12"                          => "in [1], partly [], 0 outside"
  quarters, "NE SW, Sec 12"                            => "in [1], partly [], 0 outside"
  quarters, "NE SW and NW SW Sec 12"                   => "in [1], partly [], 0 outside"
  quarters, "NE SW; NW SW Sec 12"                      => "in [1], partly [], 0 outside"
  quarters, "NE SW Section Twelve (12), NW SW Sec 12"  => "in [1], partly [], 0 outside"
  quarters, "SW Sec 12 less N/2 thereof, SE/4 thereof" => "in [1], partly [], 0 outside"
  quarters, "Sec 12: All, NE/4"                        => "in [], partly [0, 1], 320 outside"
}

expect acreage("NE, NE, SW Sec 12") == "320"

// A comma after a section that stands alone.
test acreage {
  "Sec 11, NE/4; SW/4 Sec 12"                   => "unclear_heading [Sec 11, NE/4]"
  "Sec 11, NE/4, SW/4 Sec 12"                   => "unclear_heading [Sec 11, NE/4]"
  "Secs 11, 12; less Sec 11, NE/4, SW/4 Sec 12" => "unclear_heading [Sec 11, NE/4]"
  "All of Sec 11, NE/4; SW/4 Sec 12"            => "960"
  "Sec 11; NE/4, SW/4 Sec 12"                   => "960"
  "Sec 11, NE/4 Sec 12"                         => "800"
}

test "a section before a tract is whole only if it can't be that tract's heading" {
  (township, heading) =
    each(("", ""), ("", "T15S R20W "), ("-15S-20W", ""), (", T15S R20W, Ellis County, Kansas", ""))

  before = heading + each("", "All of Sec 1{township}, ", "N/2 Sec 1{township} less NE/4; ")
  section = each("Sec 11", "said Section Eleven (11)", "Secs 10 and 11") + township
  (comma, tract) = (each(", ", ",\n"), each("NE/4", "the north half", "all of the N/2 of the NE/4"))
  last = "SW/4 Sec 12{township}"
  added = read_land("{before}all of {section}; {tract} Sec 12{township}; {last}", none)

  for joiner in ["; ", ", ", " and the "] {
    rest = "{tract}{joiner}{last}"
    expect acreage("{before}{section}{comma}{rest}") == "unclear_heading [{section}{comma}{tract}]"
    expect read_land("{before}all of {section}{comma}{rest}", none) == added
    expect read_land("{before}{section}{comma}and {rest}", none) == added
  }

  for lead_in in [" ", " of ", ", ", ", in said "] {
    placed = "{tract}{lead_in}Sec 12{township}"
    expect read_land("{before}{section}{comma}{placed}; {last}", none) == added
  }
}

// A second word for excepting.
test acreage {
  "Sec 12 less the NE/4 except the SW/4"                      => "unclear_exception [except]"
  "Sec 12 except NE/4, less SW/4"                             => "unclear_exception [less]"
  "Sec 12 less NE/4 and except SW/4, save and except NW/4"    => "unclear_exception [save and except]"
  "Sec 12 less NE/4 and except SW/4, except NW/4"             => "unclear_exception [except]"
  "Sec 12 less NE/4 and except SW/4, less NW/4"               => "160"
  "Sec 12 less and except the NE/4, less and except the SW/4" => "320"
  "Sec 12 less the NE/4 and except the SW/4"                  => "320"
  "Sec 12 less the NE/4; except the SW/4"                     => "320"
}

const excepting_phrases: List<Text> = [
  "less", "except", "excepting", "excluding", "save", "less and except", "save & except",
]

test "a second exception is taken out only if it can't be an exception from the first" {
  (first, second) = (each(excepting_phrases), each(excepting_phrases).upper_ascii())
  grant = each("Sec 12", "Sec 12;", "Sec 1: N/2 save NE/4\nSec 12: All,")
  start = "{grant} {first} the NE/4"
  both_out = read_land("{grant} less NE/4, SW/4", none).acres.text()

  for joiner in [" and ", ", and ", " & ", "; "] {
    expect acreage("{start}{joiner}{second} the SW/4 of Sec 12") == both_out
  }

  begins_alike = first.cut(' ').0.equals_no_case_ascii(second.cut(' ').0)
  for joiner in [" ", ", ", "\n", " plus "] {
    expect acreage("{start}{joiner}{second} the SW/4 of Sec 12")
      == if begins_alike { both_out } else { "unclear_exception [{second}]" }
  }
}

const two_townships: Text = "T15S R20W Sec 1: N/2; T16S R20W Sec 2: S/2"

test "a township between an exception and a section heading is flagged" {
  expect acreage("{two_townships}; less NE NE, T15S R20W Sec 3: N/2")
    == "unclear_township [T15S R20W]"

  land = read_land("{two_townships}; less NE NE 1-15S-20W; T15S R20W Sec 3: N/2", none)
  expect land.acres.text() == "920"
  expect land.wording == "T15S R20W Sec 1: N/2 less NE/4 NE/4; Sec 3: N/2; T16S R20W Sec 2: S/2"
}

test "an exception's township is read only if it can't move the next section heading" {
  lead_in = each(", ", " ", " in ", ", all in ", " of Sec 1, ", " Sec 1-")
  start = "{two_townships}; less NE NE{lead_in}"
  township = each("T15S R20W", "15S-20W", "Township 15 South,\nRange 20 West, Ellis County")
  heading = each("Sec 3: N/2", "Sections 3 and 4: All; Sec 5: N/2")
  apart = read_land("{two_townships}; {heading}; less NE NE 1-15S-20W", none)

  for joiner in [" ", ", ", " and ", ", and "] {
    expect acreage("{start}{township}{joiner}{heading}") == "unclear_township [{township}]"
  }

  for joiner in ["; ", "\n", ",\n"] {
    expect read_land("{start}{township}{joiner}{heading}", none) == apart
  }

  for set_off in ["; all in ", ",\n"] {
    expect read_land("{two_townships}; less NE NE{set_off}{township} {heading}", none) == apart
  }

  // The heading's own township means the same whichever it's for.
  expect read_land("{two_townships}; less SE SE, T16S R20W {heading}", none)
    == read_land("{two_townships} less SE SE; {heading}", none)
}

// Nebraska's abbreviation.
test acreage {
  "NE/4 12-1N-20W, Harlan County, NE; NW/4 13-1N-20W" => "unclear_state [NE]"
  "NE/4 12-15S-20W, Ellis County, NE/4 13-15S-20W"    => "320"
  "NE/4 12-15S-20W, Ellis County; NE 13-15S-20W"      => "320"
}

test "a county changes no land, and is flagged only if its state may follow as NE" {
  (start, rest) = each(
    ("S/2 12-1N-20W", " 13-1N-20W"),
    ("S/2 12-1N-20W", "; NW/4 13-1N-20W"),
    ("Sec 1; S/2 Sec 12, all in T1N R20W of the 6th P.M.", " NW/4 13-1N-20W"),
    ("12-1N-20W less S/2, T1N R20W", ""),
    ("Sec 12: S/2, T1N R20W", "."),
    ("T1N R20W", ", NW/4 Sec 13"),
  )

  county = each(", Harlan County", " in HARLAN COUNTY")
  comma = each(",", ", ", ",\n")
  for state in ["NE", "Ne"] {
    expect acreage("{start}{county}{comma}{state}{rest}") == "unclear_state [{state}]"
  }

  for tract in ["NE/4", "NE4", "NE¼", "NE 1/4", "NE quarter", "NENE", "the NE", "and NE", "NW"] {
    expect acreage("{start}{county}{comma}{tract}{rest}") == acreage("{start}, {tract}{rest}")
  }

  expect acreage("{start}{county}, Kansas, NE{rest}") == acreage("{start}, NE{rest}")
}

// A closing "all in".
test acreage {
  "NE/4 of Sec 11 and the NW/4 of Sec 12, all in Secs 11 and 12, T15S R20W" => "unclear_all_in [all in]"
  "NE/4 Sec 12 less NE NE Sec 12; all in Sec 12, T15S R20W" => "unclear_all_in [all in]"
  "NE/4 Sec 12, all in said Sec 12"                 => "unclear_all_in [all in]"
  "NE/4 Sec 12, all in 12-15S-20W"                  => "unclear_all_in [all in]"
  "NE/4 Sec 11\nNW/4 Sec 12\nAll in Secs 11 and 12" => "unclear_all_in [All in]"
  "NE/4 Sec 11; all in Sec 12"                      => "unclear_all_in [all in]"
  "NE/4 Sec 12, all, in Sec 12"                     => "unclear_all_in [all, in]"
  "NE/4 Sec 12 less NE NE; and all in Sec 12"       => "unclear_all_in [all in]"
  "Secs 11, 12: All; less NE Sec 11, all in Sec 12" => "unclear_all_in [all in]"
  "Lot 1 Sec 1, a/k/a NE NE, all in Sec 1"          => "unclear_all_in [all in]"
  "Lot 1, a/k/a NE NE, all in Sec 1"                => "40"
  "NE/4 and the SW/4, all in Sec 12"                => "320"
  "NE/4 of Sec 11 and the NW/4 of Sec 12, all in T15S R20W" => "320"
  "NE/4 Sec 12 less NE NE; all in Sec 12"           => "120"
  "All in Sec 12"                                   => "640"
  "NE/4 Sec 11; all of Sec 12"                      => "800"
  "Sec 11: NE/4; Sec 12: All in T15S R20W"          => "800"
}

// An "All" that waits for its section.
test acreage {
  "Sec 11, All; SW/4 Sec 12"                       => "unplaced_all [All]"
  "Sec 11, all, and the SW/4 of Sec 12"            => "unplaced_all [all]"
  "Sec 11, All, containing 640 acres; SW/4 Sec 12, containing 160 acres" => "unplaced_all [All]"
  "Sec 11, T15S R20W, All; SW/4 Sec 12, T15S R20W" => "unplaced_all [All]"
  "All; SW/4 Sec 12"                               => "unplaced_all [All]"
  "Sec 11, All less N/2; Lot 1 Sec 2"              => "unplaced_all [All]"
  "N/2, S/2, a/k/a All; SW/4 Sec 12"               => "unplaced_all [All]"
  "Sec 11: All; Sec 12: SW/4"                      => "800"
  "All except the NE/4 of Sec 12"                  => "480"
  "All; less the NE/4 of Sec 11; SW/4 Sec 12"      => "640"
}

// A heading of several sections after an exception.
test acreage {
  "12-15S-20W: N/2 less NE NE Sec 12, 13-15S-20W: NE/4"       => "unclear_first_section [Sec 12, 13-15S-20W:]"
  "12-15S-20W: N/2 less NE NE Sec 12 and 13-15S-20W: NE/4"    => "unclear_first_section [Sec 12 and 13-15S-20W:]"
  "12-15S-20W: N/2 less NE NE, Sec 12, 13-15S-20W: NE/4"      => "unclear_first_section [Sec 12, 13-15S-20W:]"
  "12-15S-20W: N/2 less NE NE Sec 12,\n1-16S-20W: SW/4"       => "unclear_first_section [Sec 12,\n1-16S-20W:]"
  "N/2 Sec 12; less NE NE\nSecs 12, 13: SE/4"                 => "unclear_first_section [Secs 12, 13:]"
  "Sec 1: NE less N/2 thereof and Secs 1, 2: SE"              => "unclear_first_section [Secs 1, 2:]"
  "1-1S-2W: N/2 less NE T1S R2W Sec 1, 2-1S-2W: NE"           => "unclear_first_section [Sec 1, 2-1S-2W:]"
  "Secs 11, 12: N/2 less NE NE Sec 12, 13: NE/4"              => "missing_section [NE NE]"
  "12-15S-20W: N/2 less NE NE Sec 12; 13-15S-20W: NE/4"       => "440"
  "12-15S-20W: N/2 less NE NE Sec 12, Sec 13-15S-20W: NE/4"   => "440"
  "Sec 12: N/2 less NE NE, Secs 13 and 14: NE/4"              => "600"
  "12-15S-20W: N/2 less NE NE; Secs 12, 13-15S-20W: SE/4"     => "600"
  "Sec 12: N/2 less NE NE, Secs 13 and 12: SE/4"              => "600"
  "Sec 12: N/2 less NE NE of said section, Secs 12, 13: SE/4" => "600"
  "T1S R2W Sec 1: N/2 less NE, T1S R2W Secs 1, 2: SE"         => "480"
  "Sec 1: N/2 less NE; all in T1S R2W, Secs 1, 2-2S-2W: SE"   => "480"
  "Sec 11: N/2; Sec 12: N/2 less NE NE, Secs 11, 13: SE/4"    => "920"
  "Sec 12: N/2 less NE NE, Sec 12: SE/4"                      => "440"
}

// A section straight before a heading.
test acreage {
  "Sec 11 Sec 12: NE/4"                   => "unclear_whole [Sec 11]"
  "Sec 11, Sec 12 Sec 13: NE/4"           => "unclear_whole [Sec 12]"
  "11-15S-20W 12-15S-20W: NE/4"           => "unclear_whole [11-15S-20W]"
  "All of Sec 10, Sec 11 Sec 12: NE/4"    => "unclear_whole [Sec 11]"
  "Secs 10, 11; less Sec 11 Sec 12: NE/4" => "unclear_whole [Sec 11]"
  "N/2, S/2, a/k/a Sec 11 Sec 12: NE/4"   => "unclear_whole [Sec 11]"
  "All of Sec 11, Sec 12: NE/4"           => "unclear_whole [All of Sec 11]"
  "All of Sec 11 Sec 12: NE/4"            => "800"
  "Sec 11; Sec 12: NE/4"                  => "800"
  "Sec 11\nSec 12: NE/4"                  => "800"
}

// A line of sections between an exception and a grant.
test acreage {
  "Secs 11 and 12\nN/2 less NE NE\nSec 12\nSW/4"           => "unclear_section_line [Sec 12]"
  "Secs 11 and 12: N/2 less NE NE\nSec 12\nSW/4"           => "unclear_section_line [Sec 12]"
  "Secs 1, 2: N/2 less NE NE,\nSecs 1 and 2\nthe SW/4"     => "unclear_section_line [Secs 1 and 2]"
  "Secs 1, 2: N/2; less NE NE\n2-15S-20W\nall of the SW"   => "unclear_section_line [2-15S-20W]"
  "Secs 1, 2: SE less N/2 thereof\nsaid Sec 2\nLot 1"      => "unclear_section_line [said Sec 2]"
  "Secs 1, 2: N/2 less NE\nSec 2 containing 160 acres\nSW" => "unclear_section_line [Sec 2]"
  "Secs 1, 2: N/2 less NE NE Sec 1\nSec 2\nSW/4"           => "unclear_section_line [Sec 2]"
  "T1S R2W Secs 1, 2: N/2 less NE\nT1S R2W Sec 2\nSW"      => "unclear_section_line [T1S R2W Sec 2]"
  "Secs 1, 2: N/2 less NE NE of said\nSec 2\nSW/4"         => "unclear_section_line [Sec 2]"
  "Secs 1, 2: N/2 less NE NE Sec 2,\n1-15S-20W\nSW/4"      => "unclear_section_line [1-15S-20W]"
  "Secs 11 and 12\nN/2 less NE NE Sec 12\nSW/4"            => "920"
  "Secs 11 and 12\nN/2 less NE NE\nSec 12"                 => "600"
  "N/2 less NE NE\nSec 12\nSW/4\nSec 13"                   => "440"
  "Sec 12\nN/2 less NE NE\nSec 12\nSW/4"                   => "440"
  "Secs 1, 2\nN/2 less NE NE\nof Sec 2\nSW/4"              => "920"
  "Secs 1, 2\nN/2 less NE NE\nSec 2;\nSW/4"                => "920"
  "Secs 1, 2\nN/2 less NE NE Sec 1;\nSec 2\nSW/4"          => "760"
  "Secs 1, 2\nN/2 less NE NE Secs 1, 2\nSec 2:\nSW/4"      => "720"
  "Secs 1, 2\nN/2 less NE NE\nSec 2\nSec 3: SW/4"          => "760"
  "Secs 1, 2\nN/2 less NE NE\nSec 2\nAll in T15S R20W"     => "600"
}

// README.md's limits.
test acreage {
  "the N/2 and the SE/4 of the SW/4 of Sec 12"         => "360"
  "N/2 SW/4, SE/4 SW/4 of Sec 12"                      => "120"
  "N/2 plus the SE/4 of the NE/4 Sec 12"               => "320"
  "Sec 12-1N-20W, Harlan County NE; NW/4"              => "320"
  "NE/4 12-1N-20E, Beaver County"                      => "160"
  "Lot 1 1-15S-20W a/k/a NE NE Sec 1, 2-15S-20W: SW/4" => "360"
  "Lot 1 1-15S-20W a/k/a NE NE Sec 1; 2-15S-20W: SW/4" => "200"
  "Sec 11: N/2; Sec 12: N/2; less NE NE\nSec 11\nSW/4" => "760"
  "Sec 11, Sec 12\nN/2; E/2 of Sec 13"                 => "1760"
}

// More of those limits, each followed by what to write instead.
test rewritten {
  "Sec 11: NE/4\nSec 12: NE/4\nLess and except the N/2 thereof" => "Sec 11: NE/4; Sec 12: S/2 NE/4"
  "Sec 11: NE/4\nSec 12: NE/4; less N/2 NE/4 of Secs 11 and 12" => "Secs 11, 12: S/2 NE/4"
  "Sec 12: All less N/2 NE/4; E/2 E/2"                 => "Sec 12: All less NW/4 NE/4"
  "Sec 12: All less NW/4 NE/4, E/2 E/2"                => "Sec 12: W/2, W/2 SE/4, SW/4 NE/4"
  "Sec 12 less the NE/4 less the SW/4"                 => "Sec 12: NW/4, SE/4"
  "Sec 12 less N/2 NE/4, SE/4 NE/4"                    => "Sec 12: S/2, NW/4, SW/4 NE/4"
  "N/2 of Sec 11\nSec 12"                              => "Sec 11: N/2; Sec 12: All"
  "N/2 of Secs 11 and 12"                              => "Secs 11, 12: N/2"
  "NE/4 of Section 12\n12-15S-20W"                     => "T15S R20W Sec 12: All"
  "Sec 12, the NE/4 of said Sec 12"                    => "Sec 12: All"
  "NE/4 Sec 12, 15, 20"                                => "Secs 12, 15, 20: NE/4"
  "NE/4 12-15S-20W"                                    => "T15S R20W Sec 12: NE/4"
  "Sec 11, N/2\nSec 12, S/2\nSec 13"                   => "Sec 11: All; Sec 12: N/2; Sec 13: S/2"
  "Sec 11: N/2\nSec 12: S/2\nSec 13: All"              => "Sec 11: N/2; Sec 12: S/2; Sec 13: All"
  "Lots 1, 3-4-15S-20W"                                => "T15S R20W Sec 4: NE/4 NE/4, NE/4 NW/4"
  "Lots 1, 3-4 of 5-15S-20W"                           => "T15S R20W Sec 5: N/2 NW/4, NE/4 NE/4"
  "NE/4\tSW/4 Sec 12"                                  => "Sec 12: NE/4 SW/4"
  "NE/4,\tSW/4 Sec 12"                                 => "Sec 12: NE/4, SW/4"
  "NE; NE; SW Sec 12"                                  => "Sec 12: NE/4, SW/4"
  "NE NE SW Sec 12"                                    => "Sec 12: NE/4 NE/4 SW/4"
  "Sec 11: N/2; Sec 12: N/2; less NE NE\nSec 11\nSW/4" => "Sec 11: N/2 less NE/4 NE/4; Sec 12: N/2, SW/4"
}

test "a township reaches back across a semicolon, whatever the home township" {
  home = Township { number: 15, north_south: :south, range: 20, east_west: :west }
  expect read_land("NE/4 Sec 1; SW/4 2-16S-20W", home).wording
    == "T16S R20W Sec 1: NE/4; Sec 2: SW/4"
}
