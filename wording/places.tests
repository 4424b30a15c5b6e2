import /outcomes { flagged }

// Returns the sections and the township, or else the problem and the text that's flagged.
fn place(text: Str) -> Text {
  var reader = Reader(text)
  {
    numbers = read_sections(edit reader) else []
    reader.skip([:comma, :dash])
    township = read_township(edit reader)
    if not reader.sees(:end) { fail reader.stuck() }
    "{numbers} {township?.abbreviation() else "alone"}"
  } catch flag {
    flagged(flag, text)
  }
}

test "every usual spelling of a section and its township" {
  expect place(
    each(
      "21-15S-20W",
      "Sec 21-15S-20W",
      "Sec. 21, 15S, 20W",
      "§21 T15SR20W",
      "Sec 21, T-15-S, R-20-W",
      "Sec. 21, Twp. 15 S., Rge. 20 W., 6th P.M.",
      "Section 21, T15S R20W, in Ness County, KS",
      "Section Twenty-One (21), Township Fifteen (15) South, Range Twenty (20) West of the Sixth Principal Meridian, Ellis County, Kansas",
    )
  ) == "[21] T15S R20W"
}

test place {
  "Sec 36"                                  => "[36] alone"
  "Sections 1, 2, and 3"                    => "[1, 2, 3] alone"
  "Secs 11 & 12-1N-2E"                      => "[11, 12] T1N R2E"
  "Sec 9 T2NR3E Gove County Kansas"         => "[9] T2N R3E"
  "Sec 9 T2NR3E, Lot County"                => "[9] T2N R3E"
  "Sec 0"                                   => "no_such_section [0]"
  "Secs 36, 37"                             => "no_such_section [37]"
  "Sec"                                     => "incomplete []"
  "Section Twelve (21)"                     => "restated_differently [Twelve (21)]"
  "Sec 1, T15S"                             => "incomplete_township [T15S]"
  "Sec 1, T15S R20"                         => "incomplete_township [T15S R20]"
  "Sec 1, T0S R20W"                         => "incomplete_township [T0]"
  "Sec 1-15-20"                             => "misplaced_word [15]"
  "Sec 1, T15S R20W of the Indian Meridian" => "unknown_word [Indian]"
}
