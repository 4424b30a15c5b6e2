// Descriptions that name the same land twice, with "a/k/a".

import ./outcomes { reading, well_site }
import ./model { Calls, Call }

test reading {
  "Lots 1, 2, S/2 NE/4, a/k/a NE/4, Sec 1-15S-20W"       => "160, T15S R20W Sec 1: NE/4"
  "Lots 1, 2, S/2 NE/4, a/k/a N/2, Sec 1-15S-20W"        => "described_differently [N/2]"
  "Lots 1, 2, S/2 NE/4, a/k/a NE/4, Sec 7-15S-20W"       => "described_differently [NE/4]"
  "NE/4 and NW/4 AKA the N/2 of Sec 12"                  => "320, Sec 12: N/2"
  "N/2 NE/4 Sec 1\nalso described as Lots 1 and 2 Sec 1" => "80, Sec 1: N/2 NE/4"
  "N/2, S/2, aka all of Sec 12"                          => "640, Sec 12: All"
  "Sec 1: N/2, S/2 aka All\nSec 2: NE/4"                 => "800, Sec 1: All; Sec 2: NE/4"
  "Lot 1 aka NE NE, aka N/2 E/2 NE Sec 1"                => "40, Sec 1: NE/4 NE/4"
  "Lot 1 aka NE NE, aka NE Sec 1"                        => "described_differently [NE]"
  "SW/4, Lot 1 aka NE NE Sec 1"                          => "described_differently [NE NE]"
  "NE/4; NW/4 aka N/2 Sec 1"                             => "described_differently [N/2]"
  "NE NE aka Lot 1 Sec 12"                               => "no_such_lot [Lot 1]"
  "NE, NW aka N/2 Sec 1; said N/2 Sec 2"                 => "unclear_said [said N/2]"
  "NE/4 1-1S-2W, Aka County"                             => "160, T1S R2W Sec 1: NE/4"
}

// Its section and township.
test reading {
  "Lot 1 aka NE NE; SW/4 Sec 1"            => "200, Sec 1: SW/4, NE/4 NE/4"
  "Secs 1, 6: Lot 1 aka NE NE"             => "80, Secs 1, 6: NE/4 NE/4"
  "Lot 1 Sec 1 aka NE NE, T1S R2W"         => "40, T1S R2W Sec 1: NE/4 NE/4"
  "Lot 1, 1-1S-2W, aka NE NE; SW 2-3S-4W"  => "200, T1S R2W Sec 1: NE/4 NE/4; T3S R4W Sec 2: SW/4"
  "Secs 6, 7: Lot 1 aka NE NE"             => "described_differently [NE NE]"
  "Lot 1 Sec 1 aka NE NE Sec 2"            => "described_differently [NE NE]"
  "Lot 1 Sec 1 aka NE NE Secs 1, 2"        => "described_differently [NE NE]"
  "Lot 1 Sec 1, Lot 1 Sec 2 aka NE NE"     => "described_differently [NE NE]"
  "Lot 1 1-1S-2W aka NE NE 1-3S-4W"        => "described_differently [NE NE]"
  "Sec 1: Lot 1 aka NE NE Sec 2"           => "mixed_order [Sec 2]"
  "T1S R2W Sec 1: Lot 1 aka NE NE T3S R4W" => "mixed_order [T3S R4W]"
  "Lot 1 aka NE NE"                        => "missing_section [Lot 1]"
}

// What may come before it and after it.
test reading {
  "Lots 1, 2, S/2 NE aka NE Sec 1 less E/2 E/2 NE" => "120, Sec 1: W/2 NE/4, W/2 E/2 NE/4"
  "Lot 1 aka NE NE Sec 1, less the N/2 thereof"    => "20, Sec 1: S/2 NE/4 NE/4"
  "Sec 1: Lot 1 aka NE NE, Sec 2: SW/4"            => "200, Sec 1: NE/4 NE/4; Sec 2: SW/4"
  "NE, NW aka N/2 Sec 1 less the N/2 thereof"      => "unclear_thereof [the N/2 thereof]"
  "Lot 1 aka NE NE, SW/4 Sec 1"                    => "misplaced_restatement [aka NE NE,]"
  "N/2 Sec 1 aka NE and NW Sec 1"                  => "misplaced_restatement [aka NE and]"
  "NE/4 Sec 1 less Lot 1 a/k/a NE NE"              => "misplaced_restatement [a/k/a]"
  "NE/4 Sec 1 less Lots 1, 2, a/k/a S/2 NE"        => "misplaced_restatement [a/k/a]"
  "NE/4 Sec 1; less Lot 1\naka NE NE Sec 1"        => "misplaced_restatement [aka]"
  "Lot 1; also described as NE NE Sec 1"           => "misplaced_restatement [also described as]"
  "Lot 1 and aka NE NE Sec 1"                      => "misplaced_restatement [aka]"
  "Sec 1: aka NE NE"                               => "misplaced_restatement [aka]"
  "Lot 1 Sec 1 aka"                                => "incomplete []"
}

const parcels: List<Text> = ["Lots 1 and 2 Sec 2", "E/2 NE/4 Sec 2"]

test well_site {
  parcels, "Lot 1, a/k/a NE NE Sec 2"         => "in [0, 1], partly [], 0 outside"
  parcels, "NE NE, NW NE, a/k/a N/2 NE Sec 2" => "unclear_well_comma [NE NE, NW NE]"
}

fn expect_restated(calls: [Call], again: Call, lead: Str) {
  found = reading("{model.text_of(calls)}{lead}{again.text()}")
  if model.squares_of(calls) == model.squares_of([again]) {
    expect found == reading(model.text_of(calls))
  } else {
    expect found.starts_with("described_differently")
  }
}

test "a restatement leaves the land as it was, or is flagged if it differs at all" (
  others: Calls,
  again: Call,
) {
  lead = each(" ", ", ") + each("a/k/a ", "aka ", "also described as ")
  pieces = model.squares_of([again]).map(model.call_of)
  expect_restated(pieces, again, lead)
  expect_restated(others, again, lead)
  expect_restated(pieces + others, again, lead)
  if pieces.size > 1 { expect_restated(pieces[1..], again, lead) }
}
