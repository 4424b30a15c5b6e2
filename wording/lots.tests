import /outcomes { flagged }

// Returns the lots and the text that's left, or else the problem and the text that's flagged.
fn numbers(text: Str) -> Text {
  var reader = Reader(text)
  lots = read_lots(edit reader) catch flag { return flagged(flag, text) }
  "{lots.numbers}{text[lots.span.end..]}"
}

test numbers {
  "Lot 1"                         => "[1]"
  "Government Lot One (1)"        => "[1]"
  "Lots 1, 2 and 3"               => "[1, 2, 3]"
  "LOTS 1 & 2"                    => "[1, 2]"
  "Lots 1-4"                      => "[1, 2, 3, 4]"
  "Lots 1 through 4"              => "[1, 2, 3, 4]"
  "Lots One (1) through Two (2)"  => "[1, 2]"
  "government lots 7, 1–3, and 5" => "[7, 1, 2, 3, 5]"
  "Lots 1, 2, and the S/2"        => "[1, 2], and the S/2"
  "Lots 1 & 2 S2 NE4"             => "[1, 2] S2 NE4"
  "Lot"                           => "wrong_lot_numbers [Lot]"
  "Lot 1 and 2"                   => "wrong_lot_numbers [Lot 1 and 2]"
  "Lot 1-4"                       => "wrong_lot_numbers [Lot 1-4]"
  "Lots 1"                        => "wrong_lot_numbers [Lots 1]"
  "Lots 4-1"                      => "wrong_lot_numbers [4-1]"
  "Lots 1, 2 through 2"           => "wrong_lot_numbers [2 through 2]"
  "Lot One (2)"                   => "restated_differently [One (2)]"
  "Lot 0"                         => "no_such_lot [Lot 0]"
  "Lot Twenty-One"                => "no_such_lot [Lot Twenty-One]"
  "Lots 1-9223372036854775807"    => "no_such_lot [Lots 1-9223372036854775807]"
}

// A number that begins a place isn't a lot's.
test numbers {
  "Lots 1, 2, 3-15S-20W"     => "[1, 2], 3-15S-20W"
  "Lots 1, 2, 3-T15S-R20W"   => "[1, 2], 3-T15S-R20W"
  "Lots 1-3-4-15S-20W"       => "[1, 2, 3]-4-15S-20W"
  "Lot 1-4-5S-6W"            => "[1]-4-5S-6W"
  "Lots 1, 2, 3S, 20W"       => "[1, 2], 3S, 20W"
  "Lots 1-4-15S-20W"         => "wrong_lot_numbers [Lots 1]"
  "Lots 1 through 4-15S-20W" => "wrong_lot_numbers [Lots 1]"
  "Lot 3-15S-20W"            => "wrong_lot_numbers [Lot]"
}
