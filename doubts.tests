// Wordings that fit the grammar but have a second meaning, and their clear neighbors. Those about
// headings are in headings.tests.

import ./aliquot { read_land }
import ./outcomes { acreage }

// "And" between tracts that share ground.
test acreage {
  "N/2 and the SE/4 of the NE/4 Sec 12"             => "unclear_overlap [N/2 and the SE/4 of the NE/4]"
  "N/2 and S/2 NE/4 Sec 12"                         => "unclear_overlap [N/2 and S/2 NE/4]"
  "Sec 12: N/2 & E/2 W/2"                           => "unclear_overlap [N/2 & E/2 W/2]"
  "Sec 1; SW/4, N/2 NE/4\nAND said E2 NW NE Sec 12" => "unclear_overlap [N/2 NE/4\nAND said E2 NW NE]"
  "Sec 12: All and the NE/4"                        => "unclear_overlap [All and the NE/4]"
  "N/2, SE/4 NE/4 Sec 12"                           => "320"
  "N/2, and SE/4 NE/4 Sec 12"                       => "320"
  "N/2; and SE/4 NE/4 Sec 12"                       => "320"
  "N/2 Sec 12 and SE/4 NE/4 Sec 12"                 => "320"
  "N/2 and all of the SE/4 NE/4 Sec 12"             => "320"
  "N/2 plus SE/4 NE/4 Sec 12"                       => "320"
  "SE/4 NE/4 and N/2 Sec 12"                        => "320"
  "N/2 and E/2 Sec 12"                              => "480"
  "NE/4 and the N/2 of the SE/4 Sec 12"             => "240"
}

// A second word for excepting.
test acreage {
  "Sec 12 less the NE/4 except the SW/4"                      => "unclear_exception [except]"
  "Sec 12 except NE/4, less SW/4"                             => "unclear_exception [less]"
  "Sec 12 less NE/4 and except SW/4, save and except NW/4"    => "unclear_exception [save and except]"
  "Sec 12 less NE/4 and except SW/4, except NW/4"             => "unclear_exception [except]"
  "Sec 12 less NE/4 and except SW/4, less NW/4"               => "160"
  "Sec 12 less and except the NE/4, less and except the SW/4" => "320"
  "Sec 12 less the NE/4 and except the SW/4"                  => "320"
  "Sec 12 less the NE/4; except the SW/4"                     => "320"
}

const excepting_phrases: List<Text> = [
  "less", "except", "excepting", "excluding", "save", "less and except", "save & except",
]

test "a second exception is taken out only if it can't be an exception from the first" {
  (first, second) = (each(excepting_phrases), each(excepting_phrases).upper_ascii())
  grant = each("Sec 12", "Sec 12;", "Sec 1: N/2 save NE/4\nSec 12: All,")
  start = "{grant} {first} the NE/4"
  both_out = read_land("{grant} less NE/4, SW/4", none).acres.text()

  for joiner in [" and ", ", and ", " & ", "; "] {
    expect acreage("{start}{joiner}{second} the SW/4 of Sec 12") == both_out
  }

  begins_alike = first.cut(' ').0.equals_no_case_ascii(second.cut(' ').0)
  for joiner in [" ", ", ", "\n", " plus "] {
    expect acreage("{start}{joiner}{second} the SW/4 of Sec 12")
      == if begins_alike { both_out } else { "unclear_exception [{second}]" }
  }
}

// Nebraska's abbreviation.
test acreage {
  "NE/4 12-1N-20W, Harlan County, NE; NW/4 13-1N-20W" => "unclear_state [NE]"
  "NE/4 12-15S-20W, Ellis County, NE/4 13-15S-20W"    => "320"
  "NE/4 12-15S-20W, Ellis County; NE 13-15S-20W"      => "320"
}

test "a county changes no land, and is flagged only if its state may follow as NE" {
  (start, rest) = each(
    ("S/2 12-1N-20W", " 13-1N-20W"),
    ("S/2 12-1N-20W", "; NW/4 13-1N-20W"),
    ("Sec 1; S/2 Sec 12, all in T1N R20W of the 6th P.M.", " NW/4 13-1N-20W"),
    ("12-1N-20W less S/2, T1N R20W", ""),
    ("Sec 12: S/2, T1N R20W", "."),
    ("T1N R20W", ", NW/4 Sec 13"),
  )

  county = each(", Harlan County", " in HARLAN COUNTY")
  comma = each(",", ", ", ",\n")
  for state in ["NE", "Ne"] {
    expect acreage("{start}{county}{comma}{state}{rest}") == "unclear_state [{state}]"
  }

  for tract in ["NE/4", "NE4", "NE¼", "NE 1/4", "NE quarter", "NENE", "the NE", "and NE", "NW"] {
    expect acreage("{start}{county}{comma}{tract}{rest}") == acreage("{start}, {tract}{rest}")
  }

  expect acreage("{start}{county}, Kansas, NE{rest}") == acreage("{start}, NE{rest}")
}

// A closing "all in".
test acreage {
  "NE/4 of Sec 11 and the NW/4 of Sec 12, all in Secs 11 and 12, T15S R20W" => "unclear_all_in [all in]"
  "NE/4 Sec 12 less NE NE Sec 12; all in Sec 12, T15S R20W" => "unclear_all_in [all in]"
  "NE/4 Sec 12, all in said Sec 12"                 => "unclear_all_in [all in]"
  "NE/4 Sec 12, all in 12-15S-20W"                  => "unclear_all_in [all in]"
  "NE/4 Sec 11\nNW/4 Sec 12\nAll in Secs 11 and 12" => "unclear_all_in [All in]"
  "NE/4 Sec 11; all in Sec 12"                      => "unclear_all_in [all in]"
  "NE/4 Sec 12, all, in Sec 12"                     => "unclear_all_in [all, in]"
  "NE/4 Sec 12 less NE NE; and all in Sec 12"       => "unclear_all_in [all in]"
  "Secs 11, 12: All; less NE Sec 11, all in Sec 12" => "unclear_all_in [all in]"
  "Lot 1 Sec 1, a/k/a NE NE, all in Sec 1"          => "unclear_all_in [all in]"
  "Lot 1, a/k/a NE NE, all in Sec 1"                => "40"
  "NE/4 and the SW/4, all in Sec 12"                => "320"
  "NE/4 of Sec 11 and the NW/4 of Sec 12, all in T15S R20W" => "320"
  "NE/4 Sec 12 less NE NE; all in Sec 12"           => "120"
  "All in Sec 12"                                   => "640"
  "NE/4 Sec 11; all of Sec 12"                      => "800"
  "Sec 11: NE/4; Sec 12: All in T15S R20W"          => "800"
}

// An "All" that waits for its section.
test acreage {
  "Sec 11, All; SW/4 Sec 12"                       => "unplaced_all [All]"
  "Sec 11, all, and the SW/4 of Sec 12"            => "unplaced_all [all]"
  "Sec 11, All, containing 640 acres; SW/4 Sec 12, containing 160 acres" => "unplaced_all [All]"
  "Sec 11, T15S R20W, All; SW/4 Sec 12, T15S R20W" => "unplaced_all [All]"
  "All; SW/4 Sec 12"                               => "unplaced_all [All]"
  "Sec 11, All less N/2; Lot 1 Sec 2"              => "unplaced_all [All]"
  "N/2, S/2, a/k/a All; SW/4 Sec 12"               => "unplaced_all [All]"
  "Sec 11: All; Sec 12: SW/4"                      => "800"
  "All except the NE/4 of Sec 12"                  => "480"
  "All; less the NE/4 of Sec 11; SW/4 Sec 12"      => "640"
}
