// Finds phrases such as ", containing 160 acres, more or less". They're set aside before the rest
// is parsed, so that one can never change the land, or settle wording that's unclear without it.

import ./figure { Figure }
import ./flag { Flag, Problem, Span }
import ./reader { Reader }
import ./tokens { Token }

// A stated acreage. `span` is its figure's, and `at` is how many of the remaining tokens come
// before it.
pub data Acreage { figure: Figure, span: Span, at: Size, comes_last: Bool }

pub fn Acreage.flag(self, problem: Problem) -> Flag { Flag { problem, span: @span } }

// A description's stated acreages in order, and its remaining tokens.
pub data Sorted { acreages: List<Acreage>, rest: List<Token> }

// A phrase that's malformed, or comes straight after another, is left for the parser to flag.
pub fn set_aside(text: [u8]) -> Sorted {
  given = tokens.split(text)
  if not given.any(token => token.kind.is_containing()) {
    return Sorted { acreages: [], rest: given }
  }

  var reader = Reader.of(given), acreages = List<Acreage>(), rest = List<Token>()
  loop {
    start = reader.mark()
    if read_phrase(edit reader, text) is some((figure, span)) {
      acreages.push(Acreage { figure, span, at: rest.size, comes_last: is_end_next(edit reader) })
    } else {
      reader.rewind(start)
    }

    rest.push(reader.next())
    if reader.sees(:end) { return Sorted { acreages, rest } }
    reader.advance()
  }
}

// Returns the phrase's figure, and where that is.
fn read_phrase(edit reader: Reader, text: [u8]) -> (Figure, Span)? {
  // A doubled comma stays, to be flagged.
  if not reader.follows(:comma) { reader.skip([:comma]) }
  if reader.next().is_and() { reader.advance() }
  if not reader.next().kind.is_containing() { return none }
  reader.advance()

  span = try read_numerals(edit reader)
  written = text.slice(span.start, span.end) else panic("the tokens are the text's, in order")
  stated = try figure.parse(written)
  if not reader.eat(:word("acres")) { return none }

  skip_more_or_less(edit reader)
  (stated, span)
}

// Moves past runs of digits that have a comma or a period between each two.
fn read_numerals(edit reader: Reader) -> Span? {
  start = reader.mark()
  loop {
    if not reader.next().kind.is_numeral() { return none }
    reader.advance()
    if not reader.eat(:comma) and not reader.eat(:period) { return reader.span_since(start) }
  }
}

fn skip_more_or_less(edit reader: Reader) {
  start = reader.mark()
  reader.skip([:comma])
  is_there = reader.eat_all([:word("more"), :word("or")])
    and reader.next().synonym == :less
    and reader.eat(:less)
  if not is_there { reader.rewind(start) }
}

fn is_end_next(edit reader: Reader) -> Bool {
  start = reader.mark()
  reader.skip([:period, :semicolon])
  is_next = reader.sees(:end)
  reader.rewind(start)
  is_next
}
