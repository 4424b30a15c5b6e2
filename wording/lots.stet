// Reads government lots, such as "Lot One (1)", "N/2 of Lot 2" or "Lots 1-3 and 5".

import /land/plat { LotNumber }
import /land/rect { Part, Rect, named_by }
import /land/region
import /land/survey { SectionNumber }
import ./flag { Flag, Span }
import ./parts { Chain, rect_of }
import ./places
import ./plain
import ./reader { Mark, Reader }

// One lot or several. `span` runs from "Government" or "Lot" through the last number.
pub data Lots {
  numbers: List<LotNumber>,
  span: Span,
  is_said: Bool = false,
  parentheses: Parentheses? = none,
  location: Location? = none,
} where numbers.size > 0

// The "(N/2 NE/4, NE/4 NW/4)" after "Lots 1-3". `comma_pair` is as in a clause.
pub data Parentheses { chains: List<Chain>, span: Span, comma_pair: Span? }

// The "of the NE/4" in "Lots 1 and 2 of the NE/4".
pub data Location { chain: Chain, span: Span }

// Says whether that's the rectangle of these parts of one of the lots, on the standard plat.
pub spec fn Lots.have_part(self, section: SectionNumber, inner: [Part], piece: Rect) -> Bool {
  any number in @numbers {
    plat.forty(section, number) is some(forty) and named_by(inner + forty) == piece
  }
}

// Says whether the section has each lot, and the words after them are true there.
pub spec fn Lots.fit(self, section: SectionNumber) -> Bool {
  (every number in @numbers {
    plat.forty(section, number) is some(forty) and @may_be_at(forty)
  }) and @match_parentheses(section)
}

spec fn Lots.may_be_at(self, forty: [Part]) -> Bool {
  location = @location else return true
  named_by(forty) is some(lot)
    and named_by(location.chain.parts) is some(outer)
    and lot.is_inside(outer)
}

spec fn Lots.match_parentheses(self, section: SectionNumber) -> Bool {
  parentheses = @parentheses else return true
  every x: Int {
    every y: Int {
      (any chain in parentheses.chains { has_cell(chain.parts, x, y) }) == any number in @numbers {
        plat.forty(section, number) is some(forty) and has_cell(forty, x, y)
      }
    }
  }
}

spec fn has_cell(chain: [Part], x: Int, y: Int) -> Bool {
  named_by(chain) is some(named) and named.holds(x, y)
}

// Returns the two quarters that name each lot in the section, if the words after them are true
// there.
pub fn Lots.forties_in(self, section: SectionNumber) -> List<List<Part>> fails Flag {
  claim if succeeds {
    @fit(section)
      and result.size == @numbers.size
      and every at, number in @numbers { plat.forty(section, number) == result[at] }
  }

  claim if any number in @numbers { plat.forty(section, number) is none } {
    fails flag and flag == Flag { problem: :no_such_lot, span: @span }
  } else if @parentheses is none and @location is none {
    succeeds
  }

  var forties = List<List<Part>>()
  for number in @numbers {
    forties.push(plat.forty(section, number) else fail Flag { problem: :no_such_lot, span: @span })
  }

  rects = forties.map(forty => rect_of(forty, @span))
  if @parentheses is some(parentheses) {
    named = parentheses.chains.map(chain => rect_of(chain.parts, parentheses.span))
    if not region.cover_the_same(rects, named) {
      fail Flag { problem: :restated_differently, span: parentheses.span }
    }
  }

  if @location is some(location) {
    outer = rect_of(location.chain.parts, location.span)
    if not rects.all(rect => rect.is_inside(outer)) {
      fail Flag { problem: :lot_outside, span: @span.through(location.span) }
    }
  }

  forties
}

// A tract without its place. The chain is of parts of the lots, or with none, of the section.
pub data TractName { chain: Chain = Chain { parts: [] }, lots: Lots? = none }

pub fn TractName.is_whole_lots(self) -> Bool { @lots is not none and @chain.parts.is_empty() }
pub fn TractName.spells_of(self) -> Bool { @chain.spells_of or @lots?.location is not none }

// Lots count as one part, along with any parts that say where they are.
pub fn TractName.part_count(self) -> Int {
  @chain.parts.size + if @lots is none { 0 } else { 1 }
}

// "1-3", or a single number.
data Run { first: Int, last: Int } where first <= last

// Reads a chain of parts, some lots, or a part of one lot.
pub fn read_name(edit reader: Reader) -> TractName {
  claim if succeeds and (old reader).is_clear() { reader.is_clear() }

  claim if plain.chain_at(old reader.tokens, old reader.at) is some(meant) {
    succeeds
      and result.chain.parts == meant.parts
      and result.lots is none
      and reader.at == meant.end
  }

  start = reader.mark()
  chain = if parts.is_lot_next(reader) {
    Chain { parts: [] }
  } else {
    parts.read_chain(edit reader)
  }

  if not parts.is_lot_next(reader) { return TractName { chain } }

  var lots = read_lots(edit reader)
  if not chain.parts.is_empty() and lots.numbers.size > 1 {
    fail reader.flag(:unclear_part_of_lots, start)
  }

  lots.parentheses = read_parentheses(edit reader)
  lots.location = read_location(edit reader)
  TractName { chain, lots }
}

fn read_parentheses(edit reader: Reader) -> Parentheses? {
  claim if succeeds and (old reader).is_after_part() { reader.is_after_part() }

  start = reader.mark()
  if not reader.eat(:open) { return none }

  var chains = List<Chain>(), comma_pair: Span? = none, before_comma: Mark? = none
  loop {
    invariant if (old reader).is_after_part() { reader.is_clear_or_stuck() }

    chain_start = reader.mark()
    reader.skip([:the])
    chains.push(read_only_parts(edit reader))
    if comma_pair is none and before_comma is some(first) { comma_pair = reader.span_since(first) }
    if reader.eat(:close) {
      return Parentheses { chains, span: reader.span_since(start), comma_pair }
    }

    if not reader.eat_separator() { fail reader.stuck() }
    before_comma = if reader.follows(:comma) { chain_start } else { none }
  }
}

fn read_location(edit reader: Reader) -> Location? {
  claim if succeeds and (old reader).is_after_part() { reader.is_clear() }

  start = reader.mark()
  link = try parts.read_link(edit reader)

  // In "Lots 1 & 2 S2 NE4", the parts may be added, or may say where the lots are.
  if link == :space { fail reader.flag(:unclear_after_lot, reader.mark()) }
  chain = read_only_parts(edit reader)
  Location { chain, span: reader.span_since(start) }
}

fn read_only_parts(edit reader: Reader) -> Chain {
  claim if succeeds and (old reader).is_clear_or_stuck() { reader.is_clear() }

  chain = parts.read_chain(edit reader)
  if parts.is_lot_next(reader) { fail reader.flag(:misplaced_word, reader.mark()) }
  chain
}

fn read_lots(edit reader: Reader) -> Lots {
  claim if succeeds and (old reader).is_clear() { reader.is_after_part() }

  (start, is_said) = (reader.mark(), reader.follows_said())
  _ = reader.eat(:word("government"))
  is_plural = reader.eat(:lots)
  if not is_plural and not reader.eat(:lot) { fail reader.stuck() }

  runs = read_runs(edit reader) else fail reader.flag(:wrong_lot_numbers, start)
  are_several = runs.size > 1 or runs.any(run => run.first < run.last)
  if are_several != is_plural { fail reader.flag(:wrong_lot_numbers, start) }

  numbers = numbers_in(runs) else fail reader.flag(:no_such_lot, start)
  Lots { numbers, span: reader.span_since(start), is_said }
}

// Returns none if there's a number that no section has.
fn numbers_in(runs: [Run]) -> List<LotNumber>? {
  claim if result is some(found) { found.size >= runs.size }

  var numbers = List<LotNumber>()
  for run in runs {
    (first, last) = (try LotNumber.of(run.first), try LotNumber.of(run.last))
    for number in first..=last { numbers.push(number) }
  }

  numbers
}

fn read_runs(edit reader: Reader) -> List<Run>? {
  claim if succeeds and result is not none and (old reader).is_clear() { reader.is_after_number() }

  var runs: List<Run> = [try read_run(edit reader)]
  loop {
    end = reader.mark()
    if reader.eat_separator() and read_run(edit reader) is some(run) {
      runs.push(run)
    } else {
      reader.rewind(end)
      return runs
    }
  }
}

fn read_run(edit reader: Reader) -> Run? {
  claim if succeeds and result is not none and (old reader).is_clear_or_stuck() {
    reader.is_after_number()
  }

  start = reader.mark()
  first = try read_lot_number(edit reader)
  end = reader.mark()
  is_range = reader.eat(:dash) or reader.eat(:word("through"))
  if is_range and read_lot_number(edit reader) is some(last) {
    if last <= first { fail reader.flag(:wrong_lot_numbers, start) }
    return Run { first, last }
  }

  reader.rewind(end)
  Run { first, last: first }
}

// In "Lots 1, 2, 3-15S-20W", neither the 3 nor the 15 is a lot.
fn read_lot_number(edit reader: Reader) -> Int? {
  if places.is_place_next(edit reader) { return none }
  places.read_number(edit reader)
}
