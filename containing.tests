// Descriptions that state an acreage, as in "containing 160 acres, more or less".

import ./outcomes { acreage, reading, well_site }

// A figure for the tract just before it.
test reading {
  "NE/4, containing 160 acres, in Sec 12"              => "160, Sec 12: NE/4"
  "NE/4 Sec 12 containing 152 acres"                   => "160, Sec 12: NE/4"
  "NE/4 Sec 12 containing 168 acres more or less"      => "160, Sec 12: NE/4"
  "NE/4 Sec 12 containing 151.99 acres"                => "acreage_differs [151.99]"
  "NE/4 Sec 12 containing 168.01 acres"                => "acreage_differs [168.01]"
  "NE/4 Sec 12 containing 1,600.0 acres"               => "acreage_differs [1,600.0]"
  "Sec 3: SE/4, Lots 1 and 2, containing 79.6 acres"   => "240, Sec 3: SE/4, N/2 NE/4"
  "Sec 3: SE/4, Lots 1 and 2, containing 40 acres"     => "acreage_differs [40]"
  "All of Secs 11 and 12, containing 1,280 acres"      => "1280, Secs 11, 12: All"
  "NE/4 of Secs 11 and 12, containing 160 acres"       => "acreage_differs [160]"
  "NE NE NE NE Sec 12, containing 2.5 acres"           => "2 1/2, Sec 12: NE/4 NE/4 NE/4 NE/4"
  "Sec 1 containing 640 acres, more or less, less N/2" => "320, Sec 1: S/2"
  "NE Sec 1 less the N/2 thereof containing 80 acres"  => "80, Sec 1: S/2 NE/4"
  "NE Sec 1 less the N/2 thereof containing 320 acres" => "acreage_differs [320]"
  "Lot 1, containing 39 acres, aka NE NE Sec 1"        => "40, Sec 1: NE/4 NE/4"
  "Lot 1 aka NE NE, containing 41 acres, in Sec 1"     => "40, Sec 1: NE/4 NE/4"
  "Lot 1 aka NE NE Sec 1, containing 80 acres"         => "acreage_differs [80]"
}

// A figure for its clause's land up to there.
test acreage {
  "Lots 3 and 4 and the E/2 SW/4 Sec 30, containing 156.32 acres"    => "160"
  "Sec 11: NE/4, N/2 SE/4, containing 240 acres; Sec 12: S/2"        => "560"
  "the N/2 and the SE/4 of the SW/4 of Sec 12, containing 360 acres" => "360"
  "the N/2 and the SE/4 of the SW/4 of Sec 12, containing 120 acres" => "acreage_differs [120]"
  "NE, NW, containing 320 acres, SE Sec 1"                           => "480"
  "NE, NW, containing 480 acres, SE Sec 1"                           => "acreage_differs [480]"
  "N/2, E/2 Sec 1, containing 480 acres; Sec 2"                      => "1120"
  "N/2, E/2 Sec 1, containing 640 acres; Sec 2"                      => "acreage_differs [640]"
  "NE Sec 1, containing 120 acres, less NE NE"                       => "acreage_differs [120]"
  "NE Sec 1 less NE NE, containing 120 acres, and SW NE"             => "80"
  "NE Sec 1 less NE NE, containing 80 acres, and SW NE"              => "acreage_differs [80]"
  "NE Sec 1 less NE NE, containing 160 acres"                        => "acreage_differs [160]"
  "Sec 1 less Lots 1-3, containing 520 acres; Sec 2"                 => "1160"
  "NE, NW aka N/2 Sec 1, containing 280 acres, less NE NE"           => "acreage_differs [280]"
  "NE; SW Sec 1; less NE NE, containing 280 acres; Sec 2"            => "920"
  "NE; SW Sec 1; less NE NE, containing 0 acres; Sec 2"              => "acreage_differs [0]"
}

// A figure for the whole description.
test acreage {
  "NE/4 Sec 11, containing 160 acres; S/2 Sec 12, containing 320 acres" => "480"
  "NE/4 Sec 11; S/2 Sec 12, containing 480 acres"                       => "480"
  "NE/4 Sec 11; S/2 12-1S-2W, containing 480 acres, more or less."      => "480"
  "NE/4 Sec 11; S/2 Sec 12 less SE SE, containing 440 acres;"           => "440"
  "NE/4 Sec 11, containing 480 acres; S/2 Sec 12"                       => "acreage_differs [480]"
  "NE/4 Sec 11; S/2 Sec 12, containing 480 acres; Sec 13"               => "acreage_differs [480]"
  "NE/4 Sec 11; S/2 Sec 12, containing 480 acres, all in T15S R20W"     => "acreage_differs [480]"
  "NE/4 Sec 11; S/2 Sec 12, all in T15S R20W, containing 480 acres"     => "480"
  "NE/4, containing 16 acres, in Sec 12, containing 160 acres"          => "acreage_differs [16]"
}

test "a lease's usual wording is read" {
  lease =
    "NE/4 of Section 12, T15S R20W, Ellis County, Kansas, and containing 160 acres, more or less."
  expect reading(lease) == "160, T15S R20W Sec 12: NE/4"
}

// Phrases that are malformed, or follow no tract.
test reading {
  "containing 160 acres"                            => "incomplete []"
  "NE/4 Sec 12, containing 160"                     => "misplaced_acreage [containing]"
  "NE/4 Sec 12, containing acres"                   => "misplaced_acreage [containing]"
  "NE/4 Sec 12, 160 acres"                          => "no_such_section [160]"
  "NE/4 Sec 12, containing 156,32 acres"            => "misplaced_acreage [containing]"
  "NE NE Sec 12, containing forty acres"            => "misplaced_acreage [containing]"
  "NE NE NE NE Sec 12, containing 2 1/2 acres"      => "misplaced_acreage [containing]"
  "NE/4 Sec 12, containing 160 acres, more"         => "unknown_word [more]"
  "NE/4 Sec 12; containing 160 acres"               => "misplaced_acreage [160]"
  "containing 640 acres Sec 12"                     => "misplaced_acreage [640]"
  "Sec 12, containing 640 acres: All"               => "misplaced_acreage [640]"
  "NE/4 Sec 1 less containing 40 acres NE NE"       => "misplaced_acreage [40]"
  "NE/4 containing 40 acres of the SW/4 Sec 12"     => "misplaced_acreage [40]"
  "Sec 1 containing 640 acres containing 640 acres" => "misplaced_acreage [containing]"
  "NE/4 1-1S-2W, Containing County"                 => "160, T1S R2W Sec 1: NE/4"
}

test "a phrase is checked after a tract or a piece of its place, and is flagged anywhere else" {
  before = each("", "All less ", "N/2 NE/4 aka ")

  // A star follows each word that a phrase may follow. Commas go with the next word, so that the
  // phrase's own never doubles one.
  marked =
    "Lots 1 and 2 of the NE /4* of Sec 3* ,T15S R20W* of the 6th P.M* in Ellis County* ,Kansas*"
  words = marked.words().list()
  for at, word in words {
    head = before + words[..=at].join(" ").replace("*", "")
    tail = words[at + 1..].join(" ").replace("*", "") + "."
    right = reading("{head}, containing 80 acres {tail}")
    wrong = reading("{head}, containing 90 acres {tail}")
    if word.ends_with("*") {
      expect right == reading("{head} {tail}") and wrong == "acreage_differs [90]"
    } else {
      expect right == "misplaced_acreage [80]"
    }
  }
}

// A true figure doesn't settle unclear wording.
test reading {
  "NE/4,, containing 160 acres Sec 12"                => "unclear_punctuation [,]"
  "NE/4 Sec 12, containing 160 acres,"                => "unclear_punctuation [,]"
  "NE/4, containing 40 acres, of the SW/4 Sec 12"     => "unclear_punctuation [,]"
  "NE/4 containing 160 acres\nSW/4 Sec 12"            => "unclear_line_break [SW]"
  "NE/4 containing 160 acres and NW/4 of SW/4 Sec 12" => "unclear_and [NW/4 of SW/4]"
  "Sec 1 less NE and containing 160 acres except SW"  => "unclear_exception [except]"
}

const parcels: List<Text> = ["Lots 1 and 2 Sec 2", "E/2 NE/4 Sec 2"]

test well_site {
  parcels, "NE NE, containing 40 acres, Sec 2" => "in [0, 1], partly [], 0 outside"
  parcels, "NE NE Sec 2, containing 10 acres"  => "acreage_differs [10]"
  parcels, "NE containing 160 acres, SW Sec 2" => "unclear_well_comma [NE containing 160 acres, SW]"
}
