// Finds phrases such as ", containing 160 acres, more or less". They're set aside before the rest
// is parsed, so that one can never change the land, or settle wording that's unclear without it.

part proofs/acreage

import ./figure { Figure }
import ./flag { Flag, Problem, Span }
import ./plain
import ./reader { Reader }
import ./tokens { Token, kind_at }
import ./unclear

// One such phrase. `span` is its figure's, and `at` is how many of the remaining tokens come
// before it.
pub data AcreagePhrase { figure: Figure, span: Span, at: Size, comes_last: Bool }

pub fn AcreagePhrase.flag(self, problem: Problem) -> Flag { Flag { problem, span: @span } }

// A description's stated acreages in order, and its remaining tokens.
pub data Separated { acreages: List<AcreagePhrase>, rest: List<Token> }

// A phrase that's malformed, or comes straight after another, is left for the parser to flag.
pub fn set_aside(text: [u8]) -> Separated {
  claim result.rest.size > 0 and tokens.end_once(result.rest)
  claim if unclear.is_anywhere_in(tokens.split(text)) { unclear.is_anywhere_in(result.rest) }
  claim if plain.list_in(tokens.split(text)) is not none {
    result.acreages.size == 0 and result.rest == tokens.split(text)
  }

  given = tokens.split(text)
  proof plain_lists_state_nothing(given, 0)
  if not given.any(token => token.kind.is_containing()) {
    return Separated { acreages: [], rest: given }
  }

  var reader = Reader.of(given), acreages = List<AcreagePhrase>(), rest = List<Token>()
  loop {
    invariant kind_at(rest, rest.size - 1) == reader.peek(-1)
    invariant if unclear.is_anywhere_in(reader.tokens) {
      unclear.is_anywhere_in(rest + reader.tokens[reader.at..])
    }

    spec from = reader.at
    spec uncut = rest + reader.tokens[from..]
    start = reader.mark()
    if read_phrase(edit reader, text) is some((figure, span)) {
      spec end = rest.size + reader.at - from
      proof cutting_hides_nothing(uncut, rest.size, end)
      prove uncut[..rest.size] + uncut[end..] == rest + reader.tokens[reader.at..]
      acreages.push(AcreagePhrase {
        figure,
        span,
        at: rest.size,
        comes_last: is_end_next(edit reader),
      })
    } else {
      reader.rewind(start)
    }

    rest.push(reader.next())
    if reader.sees(:end) { return Separated { acreages, rest } }
    reader.advance()
  }
}

// Returns the phrase's figure, and where that is.
fn read_phrase(edit reader: Reader, text: [u8]) -> (Figure, Span)? {
  claim if result is not none { may_be_phrase(reader.tokens, old reader.at, reader.at) }

  // A doubled comma stays, to be flagged.
  if not reader.follows(:comma) { reader.skip([:comma]) }
  if reader.next().is_and() { reader.advance() }
  if not reader.next().kind.is_containing() { return none }
  reader.advance()

  span = try read_numerals(edit reader)
  written = text.slice(span.start, span.end) else panic("the tokens are the text's, in order")
  stated = try figure.parse(written)
  if not reader.eat(:word("acres")) { return none }

  skip_more_or_less(edit reader)
  (stated, span)
}

// Moves past runs of digits that have a comma or a period between each two.
fn read_numerals(edit reader: Reader) -> Span? {
  claim is_phrasing(reader.tokens, old reader.at, reader.at)

  start = reader.mark()
  loop {
    if not reader.next().kind.is_numeral() { return none }
    reader.advance()
    if not reader.eat(:comma) and not reader.eat(:period) { return reader.span_since(start) }
  }
}

fn skip_more_or_less(edit reader: Reader) {
  claim if (old reader).peek(-1) is :word("acres") {
    is_phrasing(reader.tokens, old reader.at, reader.at)
      and reader.peek(-1) is :word("acres") | :less
  }

  start = reader.mark()
  reader.skip([:comma])
  is_there = reader.eat_all([:word("more"), :word("or")])
    and reader.next().synonym == :less
    and reader.eat(:less)
  if not is_there { reader.rewind(start) }
}

fn is_end_next(edit reader: Reader) -> Bool {
  start = reader.mark()
  reader.skip([:period, :semicolon])
  is_next = reader.sees(:end)
  reader.rewind(start)
  is_next
}
