fn kinds(text: [u8]) -> List<Kind> { split(text).map(token => token.kind) }

test "shorthand is split however it's spaced" {
  expect kinds("N2swNE¼")
    == [:north, :digits(2), :corner(:southwest), :corner(:northeast), :quarter, :end]
  expect kinds("T15SR20W") == [:township, :digits(15), :south, :range, :digits(20), :west, :end]
  expect kinds("Sec.\u{a0}Thirty–Six")
    == [:section, :period, :spelled(30), :dash, :spelled(6), :end]
}

test "a word that only starts like quarters is just a word" {
  expect kinds("Ness new") == [:word("ness"), :word("new"), :end]
}

test "a number that's too large and a byte that isn't UTF-8 are kept for the parser to flag" {
  expect kinds("99999999999999999999") == [:word("99999999999999999999"), :end]
  expect kinds(['N', 0xBD]) == [:north, :other_mark, :end]
}

test "tokens know their bytes and their lines" {
  tokens = split("N½\r\n SW")
  expect tokens.map(token => (token.span.start, token.span.end)) == [(0, 1), (1, 3), (6, 8), (8, 8)]
  expect tokens.map(token => token.starts_line) == [false, false, true, false]
}
