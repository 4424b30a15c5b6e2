// Sections and townships that may or may not be headings, and their clear neighbors.

import ./aliquot { read_land }
import ./outcomes { acreage }

// A comma after a section that stands alone.
test acreage {
  "Sec 11, NE/4; SW/4 Sec 12"                   => "unclear_heading [Sec 11, NE/4]"
  "Sec 11, NE/4, SW/4 Sec 12"                   => "unclear_heading [Sec 11, NE/4]"
  "Secs 11, 12; less Sec 11, NE/4, SW/4 Sec 12" => "unclear_heading [Sec 11, NE/4]"
  "All of Sec 11, NE/4; SW/4 Sec 12"            => "960"
  "Sec 11; NE/4, SW/4 Sec 12"                   => "960"
  "Sec 11, NE/4 Sec 12"                         => "800"
}

test "a section before a tract is whole only if it can't be that tract's heading" {
  (township, heading) =
    each(("", ""), ("", "T15S R20W "), ("-15S-20W", ""), (", T15S R20W, Ellis County, Kansas", ""))

  before = heading + each("", "All of Sec 1{township}, ", "N/2 Sec 1{township} less NE/4; ")
  section = each("Sec 11", "said Section Eleven (11)", "Secs 10 and 11") + township
  (comma, tract) = (each(", ", ",\n"), each("NE/4", "the north half", "all of the N/2 of the NE/4"))
  last = "SW/4 Sec 12{township}"
  added = read_land("{before}all of {section}; {tract} Sec 12{township}; {last}", none)

  for joiner in ["; ", ", ", " and the "] {
    rest = "{tract}{joiner}{last}"
    expect acreage("{before}{section}{comma}{rest}") == "unclear_heading [{section}{comma}{tract}]"
    expect read_land("{before}all of {section}{comma}{rest}", none) == added
    expect read_land("{before}{section}{comma}and {rest}", none) == added
  }

  for lead_in in [" ", " of ", ", ", ", in said "] {
    placed = "{tract}{lead_in}Sec 12{township}"
    expect read_land("{before}{section}{comma}{placed}; {last}", none) == added
  }
}

// A section straight before a heading.
test acreage {
  "Sec 11 Sec 12: NE/4"                   => "unclear_whole [Sec 11]"
  "Sec 11, Sec 12 Sec 13: NE/4"           => "unclear_whole [Sec 12]"
  "11-15S-20W 12-15S-20W: NE/4"           => "unclear_whole [11-15S-20W]"
  "All of Sec 10, Sec 11 Sec 12: NE/4"    => "unclear_whole [Sec 11]"
  "Secs 10, 11; less Sec 11 Sec 12: NE/4" => "unclear_whole [Sec 11]"
  "N/2, S/2, a/k/a Sec 11 Sec 12: NE/4"   => "unclear_whole [Sec 11]"
  "All of Sec 11, Sec 12: NE/4"           => "unclear_whole [All of Sec 11]"
  "All of Sec 11 Sec 12: NE/4"            => "800"
  "Sec 11; Sec 12: NE/4"                  => "800"
  "Sec 11\nSec 12: NE/4"                  => "800"
}

test "a heading's tract is in each of its sections, whatever joins them, or it's flagged" {
  (before, section, after, township) = each(
    ("", "Sec #", "", ""),
    ("", "Section #", ", all in T15S R20W", "T15S R20W "),
    ("", "#-15S-20W", "", "T15S R20W "),
    ("", "Sec. #, T. 15 S., R. 20 W.", "", "T15S R20W "),
    ("T15S R20W ", "§#", "", "T15S R20W "),
  )

  gaps = [" ", "\t", ", ", ",\n", " and ", " & ", ", and "]
  var heading = section.replace("#", "1")
  for number in ["2", "3"] { heading += each(gaps) + section.replace("#", number) }

  meant = "{township}Secs 1, 2, 3: NE/4"
  wording = read_land("{before}{heading}: NE/4{after}", none).wording catch _ { "flagged" }
  expect wording == meant or wording == "flagged"
}

// A heading of several sections after an exception.
test acreage {
  "12-15S-20W: N/2 less NE NE Sec 12, 13-15S-20W: NE/4"       => "unclear_first_section [Sec 12, 13-15S-20W:]"
  "12-15S-20W: N/2 less NE NE Sec 12 and 13-15S-20W: NE/4"    => "unclear_first_section [Sec 12 and 13-15S-20W:]"
  "12-15S-20W: N/2 less NE NE, Sec 12, 13-15S-20W: NE/4"      => "unclear_first_section [Sec 12, 13-15S-20W:]"
  "12-15S-20W: N/2 less NE NE Sec 12,\n1-16S-20W: SW/4"       => "unclear_first_section [Sec 12,\n1-16S-20W:]"
  "N/2 Sec 12; less NE NE\nSecs 12, 13: SE/4"                 => "unclear_first_section [Secs 12, 13:]"
  "Sec 1: NE less N/2 thereof and Secs 1, 2: SE"              => "unclear_first_section [Secs 1, 2:]"
  "1-1S-2W: N/2 less NE T1S R2W Sec 1, 2-1S-2W: NE"           => "unclear_first_section [Sec 1, 2-1S-2W:]"
  "Secs 11, 12: N/2 less NE NE Sec 12, 13: NE/4"              => "missing_section [NE NE]"
  "12-15S-20W: N/2 less NE NE Sec 12; 13-15S-20W: NE/4"       => "440"
  "12-15S-20W: N/2 less NE NE Sec 12, Sec 13-15S-20W: NE/4"   => "440"
  "Sec 12: N/2 less NE NE, Secs 13 and 14: NE/4"              => "600"
  "12-15S-20W: N/2 less NE NE; Secs 12, 13-15S-20W: SE/4"     => "600"
  "Sec 12: N/2 less NE NE, Secs 13 and 12: SE/4"              => "600"
  "Sec 12: N/2 less NE NE of said section, Secs 12, 13: SE/4" => "600"
  "T1S R2W Sec 1: N/2 less NE, T1S R2W Secs 1, 2: SE"         => "480"
  "Sec 1: N/2 less NE; all in T1S R2W, Secs 1, 2-2S-2W: SE"   => "480"
  "Sec 11: N/2; Sec 12: N/2 less NE NE, Secs 11, 13: SE/4"    => "920"
  "Sec 12: N/2 less NE NE, Sec 12: SE/4"                      => "440"
}

// A line of sections between an exception and a grant.
test acreage {
  "Secs 11 and 12\nN/2 less NE NE\nSec 12\nSW/4"           => "unclear_section_line [Sec 12]"
  "Secs 11 and 12: N/2 less NE NE\nSec 12\nSW/4"           => "unclear_section_line [Sec 12]"
  "Secs 1, 2: N/2 less NE NE,\nSecs 1 and 2\nthe SW/4"     => "unclear_section_line [Secs 1 and 2]"
  "Secs 1, 2: N/2; less NE NE\n2-15S-20W\nall of the SW"   => "unclear_section_line [2-15S-20W]"
  "Secs 1, 2: SE less N/2 thereof\nsaid Sec 2\nLot 1"      => "unclear_section_line [said Sec 2]"
  "Secs 1, 2: N/2 less NE\nSec 2 containing 160 acres\nSW" => "unclear_section_line [Sec 2]"
  "Secs 1, 2: N/2 less NE NE Sec 1\nSec 2\nSW/4"           => "unclear_section_line [Sec 2]"
  "T1S R2W Secs 1, 2: N/2 less NE\nT1S R2W Sec 2\nSW"      => "unclear_section_line [T1S R2W Sec 2]"
  "Secs 1, 2: N/2 less NE NE of said\nSec 2\nSW/4"         => "unclear_section_line [Sec 2]"
  "Secs 1, 2: N/2 less NE NE Sec 2,\n1-15S-20W\nSW/4"      => "unclear_section_line [1-15S-20W]"
  "Secs 11 and 12\nN/2 less NE NE Sec 12\nSW/4"            => "920"
  "Secs 11 and 12\nN/2 less NE NE\nSec 12"                 => "600"
  "N/2 less NE NE\nSec 12\nSW/4\nSec 13"                   => "440"
  "Sec 12\nN/2 less NE NE\nSec 12\nSW/4"                   => "440"
  "Secs 1, 2\nN/2 less NE NE\nof Sec 2\nSW/4"              => "920"
  "Secs 1, 2\nN/2 less NE NE\nSec 2;\nSW/4"                => "920"
  "Secs 1, 2\nN/2 less NE NE Sec 1;\nSec 2\nSW/4"          => "760"
  "Secs 1, 2\nN/2 less NE NE Secs 1, 2\nSec 2:\nSW/4"      => "720"
  "Secs 1, 2\nN/2 less NE NE\nSec 2\nSec 3: SW/4"          => "760"
  "Secs 1, 2\nN/2 less NE NE\nSec 2\nAll in T15S R20W"     => "600"
}

const two_townships: Text = "T15S R20W Sec 1: N/2; T16S R20W Sec 2: S/2"

test "a township between an exception and a section heading is flagged" {
  expect acreage("{two_townships}; less NE NE, T15S R20W Sec 3: N/2")
    == "unclear_township [T15S R20W]"

  land = read_land("{two_townships}; less NE NE 1-15S-20W; T15S R20W Sec 3: N/2", none)
  expect land.acres.text() == "920"
  expect land.wording == "T15S R20W Sec 1: N/2 less NE/4 NE/4; Sec 3: N/2; T16S R20W Sec 2: S/2"
}

test "an exception's township is read only if it can't move the next section heading" {
  lead_in = each(", ", " ", " in ", ", all in ", " of Sec 1, ", " Sec 1-")
  start = "{two_townships}; less NE NE{lead_in}"
  township = each("T15S R20W", "15S-20W", "Township 15 South,\nRange 20 West, Ellis County")
  heading = each("Sec 3: N/2", "Sections 3 and 4: All; Sec 5: N/2")
  apart = read_land("{two_townships}; {heading}; less NE NE 1-15S-20W", none)

  for joiner in [" ", ", ", " and ", ", and "] {
    expect acreage("{start}{township}{joiner}{heading}") == "unclear_township [{township}]"
  }

  for joiner in ["; ", "\n", ",\n"] {
    expect read_land("{start}{township}{joiner}{heading}", none) == apart
  }

  for set_off in ["; all in ", ",\n"] {
    expect read_land("{two_townships}; less NE NE{set_off}{township} {heading}", none) == apart
  }

  // The heading's own township means the same whichever it's for.
  expect read_land("{two_townships}; less SE SE, T16S R20W {heading}", none)
    == read_land("{two_townships} less SE SE; {heading}", none)
}
