import /outcomes { flagged }

// Returns the chain in shorthand, or else the problem and the text that's flagged.
fn chain(text: Str) -> Text {
  var reader = Reader(text)
  {
    parts = read_chain(edit reader).parts
    if not reader.sees(:end) { fail reader.stuck() }
    parts.map(part => part.abbreviation).join(" ")
  } catch flag {
    flagged(flag, text)
  }
}

test "every usual spelling of the north half of the southwest quarter" {
  expect chain(
    each(
      "N/2 SW/4",
      "N/2SW/4",
      "N2SW4",
      "n2sw",
      "N½SW¼",
      "N1/2 SW1/4",
      "N 1/2 of the SW 1/4",
      "N. 1/2 of S.W. 1/4",
      "N/2 of\nSW/4",
      "north half of the southwest quarter",
      "North One-Half of the South-West One-Fourth",
      "North Half (N/2) of the South West Quarter (SW/4)",
      "North Half of the Southwest Quarter (N/2 SW/4)",
    )
  ) == "N/2 SW/4"
}

test chain {
  "NENESW"                         => "NE/4 NE/4 SW/4"
  "W2 W2 SE"                       => "W/2 W/2 SE/4"
  "S/2 E/2"                        => "S/2 E/2"
  "northeast qtr of northwest qtr" => "NE/4 NW/4"
  "southeast qtr of southwest qtr" => "SE/4 SW/4"
  "N.E.¼ N.W.¼ S.E.¼ S.W.¼"        => "NE/4 NW/4 SE/4 SW/4"
  "NE/4 + SW/4"                    => "unclear_punctuation [+]"
  "NE/2"                           => "wrong_fraction [NE/2]"
  "N E/2"                          => "wrong_fraction [N E/2]"
  "E/4"                            => "wrong_fraction [E/4]"
  "N 3/4"                          => "wrong_fraction [N]"
  "NE/412"                         => "wrong_fraction [NE/412]"
  "northeast of the SW/4"          => "wrong_fraction [northeast]"
  "NE/4\nSW/4"                     => "unclear_line_break [SW]"
  "NE/4\nthe SW/4"                 => "unclear_line_break [the]"
  "NE/4 the SW/4"                  => "misplaced_word [SW]"
  "NE/4. SW/4"                     => "unclear_punctuation [.]"
  "NE-NE-SW"                       => "unclear_punctuation [-]"
  "NE/SW"                          => "unclear_punctuation [/]"
  "NE/4 of, SW/4"                  => "unclear_punctuation [,]"
  "NE/4 of"                        => "incomplete [of]"
  "NE/4 of the river"              => "unknown_word [river]"
  "North Half (S/2)"               => "restated_differently [(S/2)]"
  "SW/4 (N/2 SW/4)"                => "restated_differently [(N/2 SW/4)]"
  "North Half (N/2"                => "incomplete []"
}
