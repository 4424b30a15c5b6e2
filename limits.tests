// Cases from README.md's limits. These are read with no flag, though a paper may mean other
// land. Most are followed by what to write instead.

import ./aliquot { read_land }
import ./land/survey { Township }
import ./outcomes { acreage, reading }

// Lists.
test reading {
  "the N/2 and the SE/4 of the SW/4 of Sec 12" => "360, Sec 12: N/2, SE/4 SW/4"
  "N/2 SW/4, SE/4 SW/4 of Sec 12"              => "120, Sec 12: N/2 SW/4, SE/4 SW/4"
  "N/2 plus the SE/4 of the NE/4 Sec 12"       => "320, Sec 12: N/2"
  "NE; NE; SW Sec 12"                          => "320, Sec 12: NE/4, SW/4"
  "NE NE SW Sec 12"                            => "10, Sec 12: NE/4 NE/4 SW/4"
  "NE/4\tSW/4 Sec 12"                          => "40, Sec 12: NE/4 SW/4"
  "NE/4,\tSW/4 Sec 12"                         => "320, Sec 12: NE/4, SW/4"
}

// Sections and townships.
test reading {
  "N/2 of Sec 11\nSec 12"                 => "960, Sec 11: N/2; Sec 12: All"
  "N/2 of Secs 11 and 12"                 => "640, Secs 11, 12: N/2"
  "NE/4 of Section 12\n12-15S-20W"        => "640, T15S R20W Sec 12: All"
  "Sec 12, the NE/4 of said Sec 12"       => "640, Sec 12: All"
  "NE/4 Sec 12, 15, 20"                   => "480, Secs 12, 15, 20: NE/4"
  "NE/4 12-15S-20W"                       => "160, T15S R20W Sec 12: NE/4"
  "NE/4 12-1N-20E, Beaver County"         => "160, T1N R20E Sec 12: NE/4"
  "Sec 12-1N-20W, Harlan County NE; NW/4" => "320, T1N R20W Sec 12: N/2"
}

test "a township reaches back across a semicolon, whatever the home township" {
  home = Township { number: 15, north_south: :south, range: 20, east_west: :west }
  expect read_land("NE/4 Sec 1; SW/4 2-16S-20W", home).wording
    == "T16S R20W Sec 1: NE/4; Sec 2: SW/4"
}

// Headings.
test reading {
  "Sec 11, N/2\nSec 12, S/2\nSec 13"                   => "1280, Sec 11: All; Sec 12: N/2; Sec 13: S/2"
  "Sec 11: N/2\nSec 12: S/2\nSec 13: All"              => "1280, Sec 11: N/2; Sec 12: S/2; Sec 13: All"
  "Sec 11: N/2; Sec 12: N/2; less NE NE\nSec 11\nSW/4" => "760, Sec 11: N/2 less NE/4 NE/4; Sec 12: N/2, SW/4"
  "Sec 11, Sec 12\nN/2; E/2 of Sec 13"                 => "1760, Secs 11, 12: All; Sec 13: N/2, SE/4"
  "Lot 1 1-15S-20W a/k/a NE NE Sec 1, 2-15S-20W: SW/4" => "360, T15S R20W Sec 1: SW/4, NE/4 NE/4; Sec 2: SW/4"
  "Lot 1 1-15S-20W a/k/a NE NE Sec 1; 2-15S-20W: SW/4" => "200, T15S R20W Sec 1: NE/4 NE/4; Sec 2: SW/4"
}

// Exceptions.
test reading {
  "Sec 11: NE/4\nSec 12: NE/4\nLess and except the N/2 thereof" => "240, Sec 11: NE/4; Sec 12: S/2 NE/4"
  "Sec 11: NE/4\nSec 12: NE/4; less N/2 NE/4 of Secs 11 and 12" => "160, Secs 11, 12: S/2 NE/4"
  "Sec 12: All less N/2 NE/4; E/2 E/2"                          => "600, Sec 12: All less NW/4 NE/4"
  "Sec 12: All less NW/4 NE/4, E/2 E/2"                         => "440, Sec 12: W/2, W/2 SE/4, SW/4 NE/4"
  "Sec 12 less the NE/4 less the SW/4"                          => "320, Sec 12: NW/4, SE/4"
  "Sec 12 less N/2 NE/4, SE/4 NE/4"                             => "520, Sec 12: S/2, NW/4, SW/4 NE/4"
}

// Lots.
test reading {
  "Lots 1, 3-4-15S-20W"      => "80, T15S R20W Sec 4: NE/4 NE/4, NE/4 NW/4"
  "Lots 1, 3-4 of 5-15S-20W" => "120, T15S R20W Sec 5: N/2 NW/4, NE/4 NE/4"
}

// Stated acreage.
expect acreage("NE/4 and S/2 of Sec 12, containing 320 acres") == "480"
