import ./model { Call, Calls, Square }

fn acreage(description: Str) -> Text {
  read_land(description, none).acres.text() catch flag { flag.problem.name }
}

test acreage {
  "the north half of the southwest quarter of section 12" => "80"
  "NE/4, SW/4 Sec 12"                                     => "320"
  "NE/4 of SW/4 Sec 12"                                   => "40"
  "NE/4, of SW/4 Sec 12"                                  => "unclear_punctuation"
  "NE/4, NE/4 Sec 12"                                     => "160"
  "N/2, E/2 Sec 12"                                       => "480"
  "NE NE NE NE Sec 12"                                    => "2 1/2"
  "Sec 12 less NE NE NE NE NE"                            => "639 3/8"
  "NE/4 Sec 12 less the N/2 thereof"                      => "80"
  "NE/4 Sec 12 less the N/2"                              => "nothing_left"
  "SE/4 Sec 12 less the N/2"                              => "exception_outside"
  "N/2 12-15S-20W; N/2 12-15S-20E"                        => "640"
}

fn expect_land(land: Land, squares: Set<Square>) {
  model.expect_tiling(land.tracts, squares)
  expect land.acres == Acres { numerator: 10 * squares.size, denominator: 1 }
}

test "a list is the land of all its tracts" (calls: Calls) {
  expect_land(read_land(model.text_of(calls), none), model.squares_of(calls))
}

test "an exception is taken out, or flagged if it doesn't fit" (calls: Calls, exception: Call) {
  text = "{model.text_of(calls)}; less and except {exception.text()}"
  (granted, excepted) = (model.squares_of(calls), model.squares_of([exception]))
  if not granted.has_all(excepted) {
    expect read_land(text, none) fails Flag { problem: :exception_outside, .. }
  } else if granted == excepted {
    expect read_land(text, none) fails Flag { problem: :nothing_left, .. }
  } else {
    expect_land(read_land(text, none), granted.difference(excepted))
  }
}
