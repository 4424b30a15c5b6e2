// A position in a description's tokens, which the parsers move forward and back.

part proofs/reader

import ./flag { Flag, Problem, Span }
import ./tokens { Kind, Token }
import ./unclear

// `at` never passes the last token, which is the description's end.
pub type Reader { pub readonly tokens: List<Token>, pub readonly at: Size } where at < tokens.size
  claim tokens.end_once(@tokens)

// A position to come back to.
pub type Mark { at: Size }

pub fn Mark.new(at: Size) -> Mark { Mark { at } }
pub fn Mark.count_since(self, earlier: Mark) -> Int { @at - earlier.at }

pub fn Reader.new(text: [u8]) -> Reader { Reader.of(tokens.split(text)) }

pub fn Reader.of(take given: List<Token>) -> Reader {
  proved require given.size > 0 and tokens.end_once(given)

  Reader { tokens: given, at: 0 }
}

pub fn Reader.next(self) -> read Token { @tokens[@at] }
pub fn Reader.sees(self, kind: Kind) -> Bool { @next().kind == kind }

// The kind of the token that's so far after the next one, or before it.
pub spec fn Reader.peek(self, offset: Int) -> Kind { tokens.kind_at(@tokens, @at + offset) }

// Says whether the token that was just read is of this kind.
pub fn Reader.follows(self, kind: Kind) -> Bool { @at > 0 and @tokens[@at - 1].kind == kind }
pub fn Reader.follows_said(self) -> Bool { @at > 0 and @tokens[@at - 1].is_said() }
pub fn Reader.follows_and(self) -> Bool { @at > 0 and @tokens[@at - 1].is_and() }

// Says whether there's no space before the next token.
pub fn Reader.is_joined(self) -> Bool {
  @at > 0 and @tokens[@at - 1].span.end == @next().span.start
}

pub fn Reader.advance(edit self) {
  if @at + 1 < @tokens.size { @at += 1 }
}

// Moves past the next token if it's of this kind, and says whether it was.
pub fn Reader.eat(edit self, kind: Kind) -> Bool {
  if not @sees(kind) { return false }
  @advance()
  true
}

// Moves past whichever of these optional tokens come next, in this order.
pub fn Reader.skip(edit self, kinds: [Kind]) {
  claim @at == after_skipping(@tokens, old @at, kinds)

  for kind in kinds { _ = @eat(kind) }
}

spec fn after_skipping(given: [Token], from: Int, kinds: [Kind]) -> Int {
  last = kinds.last() else return from
  at = after_skipping(given, from, kinds[..kinds.size - 1])
  if tokens.kind_at(given, at) == last and at + 1 < given.size { at + 1 } else { at }
}

// Moves past all of these tokens, or else none of them.
pub fn Reader.eat_all(edit self, kinds: [Kind]) -> Bool {
  start = @mark()
  for kind in kinds {
    if not @eat(kind) {
      @rewind(start)
      return false
    }
  }

  true
}

// Moves past what adds one thing to another in a list.
pub fn Reader.eat_separator(edit self) -> Bool {
  claim if (old self).is_clear() { @is_clear_or_stuck() }

  @eat_all([:comma, :conjunction]) or @eat(:comma) or @eat(:conjunction)
}

// Moves past "a/k/a", "aka" or "also described as".
pub fn Reader.eat_aka(edit self) -> Bool {
  claim if (old self).is_clear() { @is_clear() }
  claim if result { (old self).peek(0) is :word(_) } else { @at == old @at }

  if @next().kind is not :word(_) { return false }
  @eat(:word("aka"))
    or @eat_all([:word("a"), :slash, :word("k"), :slash, :word("a")])
    or @eat_all([:word("also"), :word("described"), :word("as")])
}

pub fn Reader.mark(self) -> Mark { Mark { at: @at } }

pub fn Reader.rewind(edit self, mark: Mark) {
  if mark.at >= @tokens.size { panic("the mark is from another reader") }
  @at = mark.at
}

pub fn Reader.count_since(self, mark: Mark) -> Int { @at - mark.at }

// Says whether there's a semicolon or a line break from the mark through the next token.
pub fn Reader.has_break_since(self, mark: Mark) -> Bool {
  @through_next(mark).any(token => token.starts_line or token.kind is :semicolon)
}

pub fn Reader.has_semicolon_since(self, mark: Mark) -> Bool {
  @through_next(mark).any(token => token.kind is :semicolon)
}

pub fn Reader.line_starts_since(self, mark: Mark) -> List<Mark> {
  var starts = List<Mark>()
  for at in mark.at..=@at {
    if @tokens[at].starts_line { starts.push(Mark { at }) }
  }

  starts
}

fn Reader.through_next(self, mark: Mark) -> [Token] {
  if mark.at > @at { panic("the mark is ahead of the reader") }
  @tokens[mark.at..=@at]
}

// Returns the bytes of the tokens read since the mark, or of the next one if there are none.
pub fn Reader.span_since(self, mark: Mark) -> Span {
  if mark.at >= @at { return @next().span }
  @tokens[mark.at].span.through(@tokens[@at - 1].span)
}

pub fn Reader.flag(self, problem: Problem, since: Mark) -> Flag {
  Flag { problem, span: @span_since(since) }
}

// Says what's wrong when nothing in the grammar fits the next token.
pub fn Reader.stuck(edit self) -> Flag {
  start = @mark()

  // In "NE/4, of SW/4" the comma adds and the "of" nests, and in "NE/4," something is missing.
  if @follows(:comma) and (@sees(:of) or @sees(:end)) {
    return Flag { problem: :unclear_punctuation, span: @tokens[@at - 1].span }
  }

  if @eat_aka() { return @flag(:misplaced_restatement, start) }
  if @next().kind.is_containing() { return @flag(:misplaced_acreage, start) }

  // In "NE/4 of the river", it's the river that's at fault.
  @skip([:of, :the])
  match @next().kind {
    :word(_) => @flag(:unknown_word, @mark())
    :end => @flag(:incomplete, start)
    else => @flag(
      if @next().kind.is_punctuation() { :unclear_punctuation } else { :misplaced_word },
      @mark(),
    )
  }
}
