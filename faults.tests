// Which flag a description gets when it has more than one fault.

import ./aliquot { Holdings }
import ./outcomes { reading }
import ./wording/flag { Flag }

// Ground that a lot shares is only found once all of the wording has been read.
test reading {
  "N/2 and the SE/4 of the NE/4 Sec 12 by the river" => "unclear_overlap [N/2 and the SE/4 of the NE/4]"
  "W/2 and the SE/4 of Lot 1 Sec 7 by the river"     => "unknown_word [by]"
}

test "an unclear exception is flagged ahead of a wrong figure that comes before it" {
  expect reading("NE/4 Sec 12, containing 10 acres; SE/4 Sec 13 less N/2")
    == "exception_outside [N/2]"
}

test "a wrong figure is flagged ahead of a well's comma" {
  expect Holdings(none).locate_well("NE, SW Sec 12, containing 10 acres") fails Flag {
    problem: :acreage_differs,
    ..,
  }
}

test "a wrong figure is flagged ahead of mixed townships" {
  var holdings = Holdings(none)
  _ = holdings.add("NE/4 12-15S-20W")
  expect holdings.add("NE/4 Sec 12, containing 10 acres") fails Flag {
    problem: :acreage_differs,
    ..,
  }

  expect holdings.add("NE/4 Sec 12, containing 160 acres") fails Flag {
    problem: :mixed_townships,
    ..,
  }
}
