fn lots_of(section: SectionNumber) -> Text {
  var names = List<Text>()
  for lot in 1..=7 {
    parts = forty(section, lot) else continue
    names.push("{lot} {parts.map(part => part.abbreviation.first_bytes(2)).join("")}")
  }

  names.join(", ")
}

test "eleven sections have lots" {
  section = each(1..=36)
  expect lots_of(section) == match section {
    1..=5 => "1 NENE, 2 NWNE, 3 NENW, 4 NWNW"
    6 => "1 NENE, 2 NWNE, 3 NENW, 4 NWNW, 5 SWNW, 6 NWSW, 7 SWSW"
    7 | 18 | 19 | 30 | 31 => "1 NWNW, 2 SWNW, 3 NWSW, 4 SWSW"
    else => ""
  }
}
