// Descriptions in which "said" points back at an earlier tract.

import ./aliquot { read_land }
import ./outcomes { acreage }

test acreage {
  "the N/2 of the NE/4 of the SW/4 and the SE/4 of said NE/4, Sec 12" => "unclear_said [the SE/4 of said NE/4]"
  "the NE/4 SW/4 of Sec 11, the W/2 of said SW/4, and the NW/4 of Sec 12" => "unclear_said [the W/2 of said SW/4]"
  "NE/4 11-15S-20W; SW/4 of said Sec 11; NW/4 2-16S-20W"              => "unclear_said [SW/4]"
  "NE/4, NE/4 SW/4 Sec 12 less the N/2 of said NE/4"                  => "unclear_said [the N/2 of said NE/4]"
  "Sec 12 less N/2 NE/4 SW/4 and the SE/4 of said NE/4"               => "unclear_said [the SE/4 of said NE/4]"
  "the N/2 of the NE/4 and the SE/4 of said NE/4, Sec 12"             => "120"
  "NE/4 Sec 11 and the SW/4 of said Sec 11, T15S R20W"                => "320"
  "Sec 11: NE/4 less N/2 of said NE/4; Sec 12: NE/4 less N/2 of SAID NE/4" => "160"
  "NE/4, said SW/4 of Sec 12"                                         => "320"
  "NE/4 of the SW/4, N/2 of said NE/4 of Sec 12"                      => "unclear_said [N/2 of said NE/4]"
  "the N/2 of said NE/4 of said Sec 12"                               => "80"
}

// The rest writes deeds whose third tract points back at their second, and compares each with the
// same deed written out in full.

data Place { section: Int, township: Int }

const places: List<Place> = [
  Place { section: 1, township: 15 },
  Place { section: 2, township: 15 },
  Place { section: 1, township: 16 },
  Place { section: 2, township: 16 },
]

fn Place.text(self) -> Text { "Sec {@section}, T{@township}S R20W" }

// The first two tracts are the same `parts`, in the `earlier` place and then the `meant` one. The
// third is added or excepted by `joiner`, and so is a fourth, in the `later` place.
data Deed { parts: List<Text>, earlier: Place, meant: Place, joiner: Text, later: Place }

fn Deed.chain(self, from: Size = 0) -> Text { @parts[from..].join(" of the ") }

// Returns the deed's land in the library's wording, or none if it's flagged.
fn Deed.read(self, third: Str) -> Text? {
  // The last two tracts may share ground, so as grants they need a comma between them.
  comma = if @joiner == ", and" { "," } else { "" }
  text = "the {@chain()} of {@earlier.text()} and the {@chain()} of {@meant.text()}"
    + "{@joiner} the N/2 of {third}{comma} and the SE/4 of the {@chain()} of {@later.text()}"
  read_land(text, none).wording catch _ { none }
}

// `pointer` stands for the second tract's parts, from one of them outward. Unless it's plain what
// that means, the deed may be flagged.
fn Deed.expect_meant(self, pointer: Str, from: Size, is_plain: Bool) {
  found = @read(pointer)
  if found is not none or is_plain {
    expect found == @read("the {@chain(from)} of {@meant.text()}")
  }
}

fn Deed.is_in_one_place(self) -> Bool { @earlier == @meant and @meant == @later }

fn each_deed() -> Deed {
  Deed {
    parts: each("NE/4", "NE/4 SW/4", "NE/4 NE/4", "W/2 NE/4 SW/4")
      .split(' ')
      .map(part => copy part),
    earlier: each(places),
    meant: each(places),
    joiner: each(", and", ", less"),
    later: each(places),
  }
}

test "a said part is the one that was last named, or is flagged" {
  deed = each_deed()
  for at, part in deed.parts {
    is_outermost = deed.parts.find(part) == deed.parts.size - 1
    deed.expect_meant("said {part}", at, is_outermost and deed.is_in_one_place())
    deed.expect_meant("said {part} of {deed.meant.text()}", at, is_outermost)
  }

  deed.expect_meant("said {deed.chain()}", 0, deed.is_in_one_place())
}

test "a said section is the one that was last named, or is flagged" {
  deed = each_deed()
  start = "the {deed.chain()} of said"
  deed.expect_meant(
    "{start} Sec {deed.meant.section}",
    0,
    deed.meant.township == deed.later.township,
  )
  deed.expect_meant("{start} {deed.meant.text()}", 0, is_plain: true)
}

test "a said section with no number is the one that was last named, or is flagged" {
  deed = each_deed()
  is_plain = deed.joiner == ", less" and deed.earlier == deed.meant
  deed.expect_meant("the {deed.chain()} of {each("said", "the")} section", 0, is_plain)
}
