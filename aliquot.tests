import ./examiner
import ./land/survey { SectionNumber }
import ./model { Call, Calls, Square, Style, Word }
import ./outcomes { acreage, holdings_of, rewritten, well_site }

test acreage {
  "the north half of the southwest quarter of section 12" => "80"
  "NE/4, SW/4 Sec 12"                                     => "320"
  "NE/4 of SW/4 Sec 12"                                   => "40"
  "NE/4, of SW/4 Sec 12"                                  => "unclear_punctuation [,]"
  "NE/4, NE/4 Sec 12"                                     => "160"
  "N/2, E/2 Sec 12"                                       => "480"
  "NE NE NE NE Sec 12"                                    => "2 1/2"
  "Sec 12 less NE NE NE NE NE"                            => "639 3/8"
  "NE/4 Sec 12 less the N/2 thereof"                      => "80"
  "NE/4 Sec 12 less the N/2"                              => "nothing_left [the N/2]"
  "SE/4 Sec 12 less the N/2"                              => "exception_outside [the N/2]"
  "N/2 12-15S-20W; N/2 12-15S-20E"                        => "640"
}

test rewritten {
  "the north half of the southwest quarter of section 12" => "Sec 12: N/2 SW/4"
  "NE/4, NW/4 Sec 12"                                     => "Sec 12: N/2"
  "W/2 N/2 S/2 Sec 12"                                    => "Sec 12: N/2 SW/4"
  "S/2 NE/4, S/2 NW/4 Sec 12"                             => "Sec 12: S/2 N/2"
  "E/2 W/2, W/2 E/2 Sec 12"                               => "Sec 12: W/2 E/2, E/2 W/2"
  "Sec 12 less NE/4"                                      => "Sec 12: S/2, NW/4"
  "Sec 12: S/2, NW/4, S/2 NE/4, NW NE"                    => "Sec 12: All less NE/4 NE/4"
  "Sec 12: NE/4, SW/4 less SW SW SW"                      => "Sec 12: NE/4; SW/4 less SW/4 SW/4 SW/4"
  "Sec 14; N/2 Sec 2; E/2, W/2 Sec 13"                    => "Sec 2: N/2; Secs 13, 14: All"
  "Secs 1, 2 less NE NE Secs 1, 2"                        => "Sec 1: All less NE/4 NE/4; Sec 2: All less NE/4 NE/4"
  "N/2 1-16S-20W; 2-15S-20W; S/2 1-15S-20W"               => "T15S R20W Sec 1: S/2; Sec 2: All; T16S R20W Sec 1: N/2"
}

test "townships are written north before south, then by number, then east before west" {
  land = read_land("NE/4 1-2S-3W; NE/4 1-2S-3E; NE/4 1-10N-3W; NE/4 1-2N-3W", none)
  expect land.acres.text() == "640"
  expect land.wording
    == "T2N R3W Sec 1: NE/4; T10N R3W Sec 1: NE/4; T2S R3E Sec 1: NE/4; T2S R3W Sec 1: NE/4"
}

fn expect_land(land: Land, squares: Set<Square>) {
  model.expect_tiling(land.tracts, squares)
  expect land.acres == Acres { numerator: 10 * squares.size, denominator: 1 }
  model.expect_tiling(read_land(land.wording, none).tracts, squares)
  examiner.expect_same_ground(land.wording, land.tracts)
}

test "a list is the land of all its tracts" (calls: Calls) {
  expect_land(read_land(model.text_of(calls), none), model.squares_of(calls))
}

test "a comma adds any two parts, and 'of' nests them, however they're spelled" {
  (a, b, style) = (each(Word.all), each(Word.all), each(Style.all))
  (first, second) = (model.spell([a], style), model.spell([b], style))

  apart = [Call { words: [a], section: 1, style }, Call { words: [b], section: 1, style }]
  expect_land(read_land("{first}, {second} Sec 1", none), model.squares_of(apart))

  nested = [Call { words: [a, b], section: 1, style }]
  expect_land(read_land("{first} of {second} Sec 1", none), model.squares_of(nested))
}

test "an unclear mark between any two parts is flagged, however they're spelled" {
  style = each(Style.all)
  (first, second) = (model.spell([each(Word.all)], style), model.spell([each(Word.all)], style))
  for before in ["Sec 1: ", "Sec 1: N/2; ", "Sec 1 less "] {
    for mark in [". ", "-", " – ", " / ", ": ", ",, ", ", of ", ", of the ", " of, ", " + "] {
      expect read_land("{before}{first}{mark}{second}", none) fails Flag {
        problem: :unclear_punctuation,
        ..,
      }
    }

    for line_break in ["\n", "\r", " \r\n the "] {
      expect read_land("{before}{first}{line_break}{second}", none) fails Flag {
        problem: :unclear_line_break,
        ..,
      }
    }
  }
}

test "a word processor's line break, or a new page, doesn't put one part inside another" {
  line_break = each("\u{b}", "\u{c}", "\u{85}", "\u{2028}", "\u{2029}")
  expect acreage("Sec 12: NE/4{line_break}SW/4") == "unclear_line_break [SW]"
  expect acreage("NE/4 Sec 11{line_break}SW/4 Sec 12") == "320"
}

// The tab, and Unicode's spaces within a line.
fn is_blank(char: Char) -> Bool {
  char is '\t' | ' ' | '\u{a0}' | '\u{1680}' | '\u{2000}'..='\u{200a}' | '\u{202f}' | '\u{205f}'
    | '\u{3000}'
}

test "of all characters, only a blank between two parts puts one inside the other" {
  set_time_limit(120s)
  for code in 0..=0x10FFFF {
    char = Char.of(u32(code)) else continue
    expected = if is_blank(char) {
      "40"
    } else if char is ',' | ';' | '&' {
      "320"
    } else {
      "flagged"
    }

    found = read_land("Sec 1: NE/4{char}SW/4", none).acres.text() catch _ { "flagged" }
    expect (code, found) == (code, expected)
  }
}

test "an exception is taken out, or flagged if it doesn't fit" (calls: Calls, exception: Call) {
  text = "{model.text_of(calls)}; less and except {exception.text()}"
  (granted, excepted) = (model.squares_of(calls), model.squares_of([exception]))
  if not granted.has_all(excepted) {
    expect read_land(text, none) fails Flag { problem: :exception_outside, .. }
  } else if granted == excepted {
    expect read_land(text, none) fails Flag { problem: :nothing_left, .. }
  } else {
    expect_land(read_land(text, none), granted.difference(excepted))
  }
}

test "the same ground gets the same wording, however it was described" (calls: Calls) {
  var squares = List<Text>()
  for square in model.squares_of(calls) { squares.push(model.call_of(square).text()) }
  expect rewritten(squares.join(", ")) == rewritten(model.text_of(calls))
}

// With only two numbers, townships often differ in just one thing.
data Place {
  call: Call,
  township: model.Number,
  range: model.Number,
  is_north: Bool,
  is_east: Bool,
}

type Places = List<Place> where 1 <= it.size <= 8

test "land in several townships is rewritten with each tract in its own" (places: Places) {
  var texts = List<Text>(), squares = Map<Text, Set<Square>>()
  for place in places {
    township = "T{place.township}{if place.is_north { "N" } else { "S" }} R{place.range}{if place.is_east { "E" } else { "W" }}"
    texts.push("{place.call.text()}, {township}")
    squares.get_or_insert(township, Set()).add_all(model.squares_of([place.call]))
  }

  land = read_land(rewritten(texts.join("; ")), none)
  examiner.expect_same_ground(land.wording, land.tracts)
  expect land.acres.numerator == 10 * squares.values().sum(held => held.size)
  for township, expected in squares {
    tracts = land.tracts.filter(tract => examiner.township_of(tract) == township)
    model.expect_tiling(tracts, expected)
  }
}

test "any section of any township is written as itself" (home: Township, number: SectionNumber) {
  land = read_land("N/2 Sec {number}", home)
  expect land.tracts.map(tract => (tract.section.township, tract.section.number))
    == [(some(home), number)]
  examiner.expect_same_ground(land.wording, land.tracts)
}

// A row of ten-acre squares, with a bit for each. Rows that are mostly full need exceptions.
type Row = empty | full | all_but(u8) | only(u8)

fn Row.has(self, x: Int) -> Bool {
  match self {
    :empty => false
    :full => true
    :all_but(gap) => gap % 8 != x
    :only(bits) => (bits >> x) % 2 == 1
  }
}

test "any scatter of squares is rewritten as the same ground" (rows: [Row; 16]) {
  squares =
    model.every_square().filter(square => rows[8 * (square.section - 1) + square.y].has(square.x))
  if squares.is_empty() { return }
  expect_land(read_land(model.text_of(squares.map(model.call_of)), none), Set.of(squares))
}

type Chain = List<Word> where 1 <= it.size <= 16

test "tracts of any size are rewritten as the same ground" (
  grants: List<Chain>,
  holes: List<Chain>,
) {
  var text = "Sec 1: N/2"
  for chain in grants { text += ", {chain.map(word => word.short).join(" ")}" }
  for chain in holes {
    longer = "{text}; less {chain.map(word => word.short).join(" ")}"
    _ = read_land(longer, none) catch _ { continue }  // It's not inside what's left.
    text = longer
  }

  land = read_land(text, none)
  again = read_land(land.wording, none)
  expect again.acres == land.acres and again.wording == land.wording
  expect Ground.of(again.tracts).is_inside(Ground.of(land.tracts))
  examiner.expect_same_ground(land.wording, land.tracts)
}

test "holdings with no parcels have no land" {
  holdings = Holdings(none)
  expect holdings.whole()
    == Land { tracts: [], acres: Acres { numerator: 0, denominator: 1 }, wording: "" }
  expect holdings.parcel(each(-1, 0)) is none
}

test "one parcel's exception doesn't take land from another" {
  whole = holdings_of(["NE/4 Sec 12", "N/2 Sec 12 less NE NE"]).whole()
  expect whole.wording == "Sec 12: N/2" and whole.acres.text() == "320"
}

test "a flagged description adds no parcel" {
  var holdings = holdings_of(["NE/4 Sec 12"])
  expect holdings.add("NW/4 Sec 12; SW/4. SE/4 Sec 12") fails Flag { .. }
  expect holdings.parcel_count() == 1 and holdings.whole().wording == "Sec 12: NE/4"
  expect holdings.add("NW/4 Sec 12") == 1
}

test "sections with and without townships only mix if there's a home township" {
  (first, second) = each(("N/2 Sec 12", "E/2 12-15S-20W"), ("E/2 12-15S-20W", "N/2 Sec 12"))
  expect holdings_of([first, second]) fails Flag { problem: :mixed_townships, .. }

  home = Township { number: 15, north_south: :south, range: 20, east_west: :west }
  expect holdings_of([first, second], home).whole().acres.text() == "480"
}

test "a well that names no township is in the home one" {
  home = Township { number: 15, north_south: :south, range: 20, east_west: :west }
  holdings = holdings_of(["N/2 12-16S-20W", "N/2 12-15S-20W", "E/2 Sec 12"], home)
  expect holdings.locate_well(each("NE NE Sec 12", "NE NE 12-15S-20W")).containing == [1, 2]
  expect holdings.locate_well("NE NE 12-16S-20W").containing == [0]
}

type Papers = List<Calls> where it.size <= 5

fn holdings_from(papers: Papers) -> Holdings {
  var holdings = Holdings(none)
  for calls in papers { _ = holdings.add(model.text_of(calls)) }
  holdings
}

test "the whole is every parcel's land, counted once" (papers: Papers) {
  holdings = holdings_from(papers)
  var squares = Set<Square>()
  for number, calls in papers {
    expect_land(holdings.parcel(number) else panic("it was added"), model.squares_of(calls))
    squares.add_all(model.squares_of(calls))
  }

  if not papers.is_empty() { expect_land(holdings.whole(), squares) }
}

test "parcels that only share a fence line or a corner don't overlap" {
  expect holdings_of(["NE/4 Sec 12", "NW/4 Sec 12", "SW/4 Sec 12", "NE/4 Sec 13"]).overlaps() == []
}

test "land in a parcel's exception doesn't overlap it" {
  expect holdings_of(["NE/4 Sec 12 less NE NE", "NE NE Sec 12"]).overlaps() == []
}

test "each pair that shares ground is listed once, with that ground" (papers: Papers) {
  var overlaps = holdings_from(papers).overlaps().reversed()
  for first in 0..papers.size {
    for second in first + 1..papers.size {
      common = model.squares_of(papers[first]).intersection(model.squares_of(papers[second]))
      if common.is_empty() { continue }

      overlap = overlaps.pop() else panic("an overlap is missing")
      expect (overlap.first, overlap.second) == (first, second)
      expect_land(overlap.land, common)
    }
  }

  expect overlaps.is_empty()
}

const parcels: List<Text> = ["NE/4 Sec 12 less NE NE NE", "NW/4 Sec 12", "W/2 W/2 Sec 12"]

test well_site {
  parcels, "SW SW NE Sec 12"     => "in [0], partly [], 0 outside"
  parcels, "NW NW Sec 12"        => "in [1, 2], partly [], 0 outside"
  parcels, "S/2 N/2 Sec 12"      => "in [], partly [0, 1, 2], 0 outside"
  parcels, "NE NE Sec 12"        => "in [], partly [0], 10 outside"
  parcels, "NE NE NE Sec 12"     => "in [], partly [], 10 outside"
  parcels, "SW SW NE Sec 13"     => "in [], partly [], 10 outside"
  parcels, "SW-SW-NE Sec 12"     => "unclear_punctuation [-]"
  parcels, "SW SW NE 12-15S-20W" => "mixed_townships [SW SW NE 12-15S-20W]"
}

test "a well is in just the parcels that have all its squares" (papers: Papers, well: Call) {
  found = holdings_from(papers).locate_well(well.text())
  tract = model.squares_of([well])
  var containing = List<Size>(), partly = List<Size>(), outside = copy tract
  for number, calls in papers {
    parcel = model.squares_of(calls)
    if parcel.has_all(tract) {
      containing.push(number)
    } else if parcel.has_any(tract) {
      partly.push(number)
    }

    outside = outside.difference(parcel)
  }

  acres_outside = Acres { numerator: 10 * outside.size, denominator: 1 }
  expect found == WellSite { containing, partly, acres_outside }
}

const quarters: List<Text> = ["NE/4 Sec 12", "SW/4 Sec 12"]

// Commas in a well's description.
test well_site {
  quarters, "NE, NE, SW Sec 12"                        => "unclear_well_comma [NE, NE]"
  quarters, "N/2, NE, SW Sec 12"                       => "unclear_well_comma [N/2, NE]"
  quarters, "NE NE SW Sec 12"                          => "in [1], partly [], 0 outside"
  quarters, "NE SW, Sec 12"                            => "in [1], partly [], 0 outside"
  quarters, "NE SW and NW SW Sec 12"                   => "in [1], partly [], 0 outside"
  quarters, "NE SW; NW SW Sec 12"                      => "in [1], partly [], 0 outside"
  quarters, "NE SW Section Twelve (12), NW SW Sec 12"  => "in [1], partly [], 0 outside"
  quarters, "SW Sec 12 less N/2 thereof, SE/4 thereof" => "in [1], partly [], 0 outside"
  quarters, "Sec 12: All, NE/4"                        => "in [], partly [0, 1], 320 outside"
}

expect acreage("NE, NE, SW Sec 12") == "320"

test "a well is the land that a parcel would be, unless only a comma is between two parts" {
  holdings = holdings_of(["NE/4 Sec 1", "W/2 Sec 1", "Sec 1"])
  style = each(Style.all)
  first = model.spell([each(Word.w, :nw, :sw)], style)
  second = model.spell([each(Word.ne, :se)], style)
  before = each("Sec 1: ", "Sec 2: N/2\nSec 1: S/2; ", "Sec 1 less ", "Sec 1; less ")
  after = each("", "; Sec 3: All")

  for joiner in [",", ", the ", " , said ", ",\n"] {
    pair = "{first}{joiner}{second}"
    span = Span { start: before.size, end: before.size + pair.size }
    _ = holdings.locate_well("{before}{pair}{after}") catch flag {
      expect flag == Flag { problem: :unclear_well_comma, span }
      continue
    }

    panic("not flagged: {before}{pair}{after}")
  }

  for joiner in [" and ", ", and the ", " & "] {
    expect holdings.locate_well("{before}{first}{joiner}{second}{after}")
      == holdings.site_of(read_ground("{before}{first}, {second}{after}", none))
  }
}

table Scrap      | text: Str {
  quarter        | "NE/4"
  other_quarter  | "SW"
  half           | "N/2"
  letter         | "S"
  lot            | "Lot 1"
  lots           | "Lots 2"
  dash           | "-"
  aka            | "a/k/a"
  acreage        | "containing 160 acres"
  more_or_less   | "more or less"
  all            | "all"
  section        | "Sec 1"
  other_section  | "Sec 2"
  number         | "3"
  township       | "T15S R20W"
  other_township | "4-16S-20W"
  of             | "of"
  inside         | "in"
  the            | "the"
  plus           | "and"
  less           | "less"
  thereof        | "thereof"
  comma          | ","
  semicolon      | ";"
  colon          | ":"
  period         | "."
  open           | "("
  close          | ")"
  line_break     | "\n"
}

test "any jumble is either some land, or flagged at a place in it" (
  scraps: List<Scrap>,
  has_heading: Bool,
) {
  text = (if has_heading { "Sec 1: N/2 " } else { "" }) + scraps.map(scrap => scrap.text).join(" ")
  land = read_land(text, none) catch flag {
    expect flag.span.start <= flag.span.end <= text.size
    return
  }

  expect land.acres.numerator > 0
  expect land.tracts.all(
    tract => (tract.section.township is none) == (land.tracts[0].section.township is none)
  )
}
