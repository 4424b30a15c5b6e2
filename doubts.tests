// Wordings that fit the grammar but have a second meaning, and their clear neighbors.

import ./aliquot { read_land }

// Returns the acreage, or else the problem and the text that's flagged.
fn reading(text: Str) -> Text {
  read_land(text, none).acres.text() catch flag {
    "{flag.problem.name} [{text[flag.span.start..flag.span.end]}]"
  }
}

// "And" between tracts that share ground.
test reading {
  "N/2 and the SE/4 of the NE/4 Sec 12"             => "unclear_overlap [N/2 and the SE/4 of the NE/4]"
  "N/2 and S/2 NE/4 Sec 12"                         => "unclear_overlap [N/2 and S/2 NE/4]"
  "Sec 12: N/2 & E/2 W/2"                           => "unclear_overlap [N/2 & E/2 W/2]"
  "Sec 1; SW/4, N/2 NE/4\nAND said E2 NW NE Sec 12" => "unclear_overlap [N/2 NE/4\nAND said E2 NW NE]"
  "Sec 12: All and the NE/4"                        => "unclear_overlap [All and the NE/4]"
  "N/2, SE/4 NE/4 Sec 12"                           => "320"
  "N/2, and SE/4 NE/4 Sec 12"                       => "320"
  "N/2; and SE/4 NE/4 Sec 12"                       => "320"
  "N/2 Sec 12 and SE/4 NE/4 Sec 12"                 => "320"
  "N/2 and all of the SE/4 NE/4 Sec 12"             => "320"
  "N/2 plus SE/4 NE/4 Sec 12"                       => "320"
  "SE/4 NE/4 and N/2 Sec 12"                        => "320"
  "N/2 and E/2 Sec 12"                              => "480"
  "NE/4 and the N/2 of the SE/4 Sec 12"             => "240"
}
