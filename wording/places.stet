// Reads sections and townships, such as "Secs 11 and 12" or "T15S R20W". Each reader returns none,
// and doesn't move, if its phrase isn't next.

import /land/survey { Latitude, Longitude, Ordinal, SectionNumber, Township }
import ./parts
import ./plain
import ./reader { Mark, Reader }
import ./tokens { Kind }

// Reads "Sec 12", "Sections 1, 2 and 3", or the 12 of "12-15S-20W".
pub fn read_sections(edit reader: Reader) -> List<SectionNumber>? {
  claim if succeeds and result is not none and (old reader).is_clear() { reader.is_after_place() }

  claim if (old reader).peek(0) is not :section | :digits(_) { succeeds and result is none }
  claim if succeeds and result is some(numbers) { numbers.size > 0 }

  spec meant = if (old reader).peek(0) is :section {
    plain.last_section_at(old reader.tokens, old reader.at)
  } else {
    none
  }

  claim if meant is some(number) {
    succeeds and result is some([only]) and only == number and reader.peek(0) is :end
  }

  if not reader.eat(:section) {
    if not is_dashed_section_next(edit reader) { return none }
    return [read_section_number(edit reader)]
  }

  reader.skip([:period])
  var numbers: List<SectionNumber> = [read_section_number(edit reader)]
  loop {
    invariant if (old reader).is_clear() { reader.is_after_place() }
    invariant if meant is some(number) {
      numbers is [only] and only == number and reader.peek(0) is :end
    }

    start = reader.mark()
    is_listed = reader.eat_separator()

    // In "Sec 12, 15S, 20W", the 15 isn't a section.
    if not is_listed or not is_number_next(reader) or is_township_next(edit reader) {
      reader.rewind(start)
      return numbers
    }

    numbers.push(read_section_number(edit reader))
  }
}

// Moves past the word "section", if no number follows it.
pub fn eat_unnumbered_section(edit reader: Reader) -> Bool {
  start = reader.mark()
  if reader.eat(:section) {
    reader.skip([:period])
    if not is_number_next(reader) { return true }
  }

  reader.rewind(start)
  false
}

pub fn is_section_next(edit reader: Reader) -> Bool {
  reader.sees(:section) or is_dashed_section_next(edit reader)
}

fn is_dashed_section_next(edit reader: Reader) -> Bool {
  if reader.next().kind is not :digits(_) { return false }

  start = reader.mark()
  reader.advance()
  is_dashed = reader.eat(:dash) and is_number_next(reader)
  reader.rewind(start)
  is_dashed
}

fn read_section_number(edit reader: Reader) -> SectionNumber {
  start = reader.mark()
  number = read_number(edit reader) else fail reader.stuck()
  SectionNumber.of(number) else fail reader.flag(:no_such_section, start)
}

// Says whether "T" or a number such as "15S" is next.
pub fn is_township_next(edit reader: Reader) -> Bool {
  start = reader.mark()
  is_next = reader.sees(:township)
    or (read_number(edit reader) is not none
      and read_latitude(edit reader) is not none
      and not reader.sees(:slash))
  reader.rewind(start)
  is_next
}

// Says whether a whole township is next, with or without a section's number and a dash before it.
pub fn is_place_next(edit reader: Reader) -> Bool {
  claim if succeeds { reader.at == old reader.at }

  start = reader.mark()
  has_section =
    not is_township_next(edit reader) and read_number(edit reader) is not none and reader.eat(:dash)
  if not has_section { reader.rewind(start) }

  is_next = read_township_and_range(edit reader) is not none
  reader.rewind(start)
  is_next
}

// Reads "15S-20W", "T15S R20W" or "Township 15 South, Range 20 West of the 6th P.M.".
pub fn read_township(edit reader: Reader) -> Township? {
  claim if succeeds and result is not none and (old reader).is_clear() { reader.is_after_place() }

  if not is_township_next(edit reader) { return none }

  start = reader.mark()
  township = read_township_and_range(edit reader) else fail reader.flag(:incomplete_township, start)
  skip_meridian(edit reader)
  skip_county(edit reader)
  township
}

fn read_township_and_range(edit reader: Reader) -> Township? {
  claim if succeeds and result is not none and (old reader).is_clear() { reader.is_after_place() }

  reader.skip([:township, :period, :dash])
  prove if (old reader).is_clear() and is_number_next(reader) { reader.is_clear() }
  number = try Ordinal.of(try read_number(edit reader))
  north_south = try read_latitude(edit reader)

  reader.skip([:period, :comma, :dash, :range, :period, :dash])
  prove if (old reader).is_clear() and is_number_next(reader) { reader.is_clear() }
  range = try Ordinal.of(try read_number(edit reader))
  east_west = try read_longitude(edit reader)

  reader.skip([:period])
  Township { number, north_south, range, east_west }
}

fn read_latitude(edit reader: Reader) -> Latitude? {
  claim if result is not none and (old reader).is_after_place() { reader.is_after_place() }

  reader.skip([:dash])
  if reader.eat(:north) { :north } else if reader.eat(:south) { :south } else { none }
}

fn read_longitude(edit reader: Reader) -> Longitude? {
  claim if result is not none and (old reader).is_after_place() { reader.is_after_place() }

  reader.skip([:dash])
  if reader.eat(:east) { :east } else if reader.eat(:west) { :west } else { none }
}

// Says whether what's been read since the mark only rounds off a place that was already whole, as
// ", Ellis County" does after a township.
pub fn is_only_tail_since(edit reader: Reader, mark: Mark) -> Bool {
  claim if succeeds { reader.at == old reader.at }

  end = reader.mark()
  reader.rewind(mark)
  follows_lead_in = [Kind.comma, :of, :the, :located_in].any(kind => reader.follows(kind))
  reader.skip([:period])
  skip_meridian(edit reader)
  if reader.follows(:word("county")) { skip_state(edit reader) } else { skip_county(edit reader) }

  is_only_tail = reader.mark() == end and not follows_lead_in
  reader.rewind(end)
  is_only_tail
}

// Any other meridian is left to be flagged, since its townships have the same numbers as Kansas's.
fn skip_meridian(edit reader: Reader) {
  claim if (old reader).is_after_place() { reader.is_after_place() }

  start = reader.mark()
  reader.skip([:comma, :of, :the])
  is_sixth = reader.eat_all([:digits(6), :word("th")]) or reader.eat(:word("sixth"))
  is_meridian = reader.eat_all([:word("p"), :period, :word("m")])
    or reader.eat(:word("pm"))
    or reader.eat_all([:word("principal"), :word("meridian")])

  if is_sixth and is_meridian { reader.skip([:period]) } else { reader.rewind(start) }
}

// A county adds nothing to a township and range. Each of Kansas's has a name of one word.
fn skip_county(edit reader: Reader) {
  claim if succeeds and (old reader).is_after_place() { reader.is_after_place() }

  start = reader.mark()
  reader.skip([:comma, :located_in])
  if reader.next().kind is :word(_) | :lot | :lots {
    reader.advance()
    if reader.eat(:word("county")) {
      check_for_nebraska(edit reader)
      return skip_state(edit reader)
    }
  }

  reader.rewind(start)
}

fn skip_state(edit reader: Reader) {
  _ = reader.eat_all([:comma, :word("kansas")])
    or reader.eat_all([:comma, :word("ks")])
    or reader.eat(:word("kansas"))
    or reader.eat(:word("ks"))
}

// In "Harlan County, NE; NW/4 13-1N-20W", the NE may be the state, or a quarter of Sec 13.
fn check_for_nebraska(edit reader: Reader) {
  start = reader.mark()
  if reader.eat(:comma) and parts.is_lone_ne_next(edit reader) {
    fail reader.flag(:unclear_state, reader.mark())
  }

  reader.rewind(start)
}

fn is_number_next(reader: Reader) -> Bool { reader.next().kind is :digits(_) | :spelled(_) }

// Reads "21", "Twenty-One" or "Twenty-One (21)".
pub fn read_number(edit reader: Reader) -> Int? {
  claim if succeeds and result is not none and (old reader).is_clear_or_stuck() {
    reader.is_after_number()
  }

  start = reader.mark()
  number = try read_plain_number(edit reader)
  after_number = reader.mark()
  if reader.eat(:open) and read_plain_number(edit reader) is some(repeated) and reader.eat(:close) {
    if repeated != number { fail reader.flag(:restated_differently, start) }
  } else {
    reader.rewind(after_number)
  }

  number
}

fn read_plain_number(edit reader: Reader) -> Int? {
  :digits(number) | :spelled(number) = reader.next().kind else return none
  can_take_units = reader.next().kind is :spelled(20..=90)
  reader.advance()
  if not can_take_units { return number }

  after_tens = reader.mark()
  reader.skip([:dash])
  if reader.next().kind is :spelled(units) and units < 10 {
    reader.advance()
    return number + units
  }

  reader.rewind(after_tens)
  number
}
