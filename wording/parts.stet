// Reads halves and quarters, such as "N/2 SW/4" or "the North Half of the Southwest Quarter".

import /land/rect { Part, Rect }
import ./flag { Flag, Span }
import ./plain
import ./reader { Reader }
import ./tokens { starts_lot }

// Parts that are each inside the next. `spells_of` is whether an "of" is written between any two,
// and `said_parts` has the positions of those that follow "said".
pub data Chain { parts: List<Part>, spells_of: Bool = false, said_parts: List<Size> = [] }

pub fn rect_of(chain: [Part], span: Span) -> Rect fails Flag {
  rect.of_parts(chain) else fail Flag { problem: :too_small, span }
}

// A lot counts as a part here, so that the same rules of punctuation apply to it.
pub fn is_next(reader: Reader) -> Bool {
  reader.next().kind is :north | :south | :east | :west | :corner(_) or is_lot_next(reader)
}

pub fn is_lot_next(reader: Reader) -> Bool {
  claim result == starts_lot(reader.tokens, reader.at)

  match reader.next().kind {
    :lot | :lots => true
    :word(word) =>
      word == "government" and reader.tokens.get(reader.at + 1)?.kind is some(:lot | :lots)
    else => false
  }
}

// Says whether the word NE is next, with no fraction. In NENW, it's only the start of a word.
pub fn is_lone_ne_next(edit reader: Reader) -> Bool {
  (start, word) = (reader.mark(), reader.next().span)
  is_lone = word.end - word.start == "NE".size
    and reader.eat(:corner(:northeast))
    and read_denominator(edit reader) is none
  reader.rewind(start)
  is_lone
}

// If the last part is inside a lot, this stops at the lot.
pub fn read_chain(edit reader: Reader) -> Chain {
  claim if succeeds and (old reader).is_clear_or_stuck() { reader.is_clear() }

  spec meant = plain.chain_at(old reader.tokens, old reader.at)
  claim if meant is some(whole) {
    succeeds and result.parts == whole.parts and reader.at == whole.end and not is_lot_next(reader)
  }

  var chain = Chain { parts: [] }
  loop {
    invariant if (old reader).is_clear_or_stuck() { reader.is_clear_or_stuck() }
    invariant if meant is some(whole) {
      plain.chain_at(reader.tokens, reader.at) is some(rest)
        and whole.parts == chain.parts + rest.parts
        and whole.end == rest.end
    }

    if reader.follows_said() { chain.said_parts.push(chain.parts.size) }
    chain.parts.push(read_part(edit reader))
    read_parentheses(edit reader, chain.parts)
    link = read_link(edit reader) else return chain
    if link == :of { chain.spells_of = true }
    if is_lot_next(reader) { return chain }
  }
}

pub type Link = of | space

// Moves past what joins one part to the part that it's inside, if there's such a part.
pub fn read_link(edit reader: Reader) -> Link? {
  claim if succeeds and (old reader).is_after_part() { reader.is_clear() }

  start = reader.mark()
  starts_line = reader.next().starts_line
  has_of = reader.eat(:of)
  has_the = reader.eat(:the)
  if is_next(reader) {
    if has_of { return :of }

    // Parts on separate lines may be a list, or one long chain that was wrapped.
    if starts_line { fail reader.flag(:unclear_line_break, start) }
    if not has_the { return :space }
  }

  reader.rewind(start)
  none
}

// Deeds say things twice, as in "the North Half of the Southwest Quarter (N/2 SW/4)". This moves
// past any such parentheses, and flags them unless they repeat the last of the parts.
fn read_parentheses(edit reader: Reader, parts: [Part]) {
  claim if succeeds and (old reader).is_after_part() { reader.is_after_part() }

  start = reader.mark()
  if not reader.eat(:open) { return }

  var repeated: List<Part> = [read_part(edit reader)]
  while read_link(edit reader) is not none {
    invariant if (old reader).is_after_part() { reader.is_after_part() }

    repeated.push(read_part(edit reader))
  }

  if not reader.eat(:close) { fail reader.stuck() }
  if repeated != parts.last_items(repeated.size) { fail reader.flag(:restated_differently, start) }
}

fn read_part(edit reader: Reader) -> Part {
  claim if succeeds and (old reader).is_clear_or_stuck() { reader.is_after_part() }

  claim if plain.part_at(old reader.tokens, old reader.at) is some((meant, end)) {
    succeeds and result == meant and reader.at == end
  }

  start = reader.mark()

  // Only a quarter's two letters can stand alone, since "northeast of" may be just a direction.
  can_stand_alone = reader.next().kind is :corner(_)
  part = read_direction(edit reader) else fail reader.stuck()
  is_right = match read_denominator(edit reader) {
    some(denominator) => denominator == if part.is_quarter() { 4 } else { 2 }
    none => can_stand_alone
  }

  if not is_right { fail reader.flag(:wrong_fraction, start) }
  part
}

// Reads "N", "NE", "N.E" or "north-east".
fn read_direction(edit reader: Reader) -> Part? {
  if reader.next().kind is :corner(part) {
    reader.advance()
    return part
  }

  if reader.eat(:east) { return :east }
  if reader.eat(:west) { return :west }

  is_north = reader.eat(:north)
  if not is_north and not reader.eat(:south) { return none }

  after_first = reader.mark()
  reader.skip([:period, :dash])
  if reader.eat(:east) {
    return if is_north { :northeast } else { :southeast }
  }

  if reader.eat(:west) {
    return if is_north { :northwest } else { :southwest }
  }

  reader.rewind(after_first)
  if is_north { :north } else { :south }
}

// Reads "4", "/4", "1/4", "¼", "quarter" or "one-fourth" as 4, and likewise other fractions.
fn read_denominator(edit reader: Reader) -> Int? {
  start = reader.mark()
  is_joined = reader.is_joined()
  has_period = reader.eat(:period)
  has_slash = reader.eat(:slash) or reader.eat_all([:digits(1), :slash])

  // A number that stands apart isn't a fraction. In "NE 4-15S-20W" it's the section.
  if reader.next().kind is :digits(denominator) and (has_slash or (is_joined and not has_period)) {
    reader.advance()
    return denominator
  }

  if not has_slash {
    if reader.eat(:spelled(1)) { reader.skip([:dash]) }
    if reader.eat(:half) { return 2 }
    if reader.eat(:quarter) { return 4 }
  }

  reader.rewind(start)
  none
}
