// Splits a description into words, numbers and marks, whatever their case and spacing.

import /land/rect { Part }
import ./flag { Span }

pub type Kind =
  | north
  | south
  | east
  | west
  | corner(Part)  // A quarter's two letters, such as NE
  | half
  | quarter
  | lot
  | lots
  | section
  | township
  | range
  | of
  | located_in
  | the
  | conjunction  // "And", "&" or "plus"
  | all
  | less
  | thereof
  | digits(Int)
  | spelled(Int)
  | word(Text)  // Any other word, in lower case
  | comma
  | semicolon
  | colon
  | period
  | dash
  | slash
  | open
  | close
  | other_mark
  | end

pub fn Kind.is_punctuation(self) -> Bool {
  self is :comma | :semicolon | :colon | :period | :dash | :slash | :open | :close | :other_mark
}

// This stays a plain word, since it may also be the name of a county.
pub fn Kind.is_containing(self) -> Bool { self is :word(word) and word == "containing" }

// Says whether this is a run of digits. One that's too large for an Int is a word.
pub fn Kind.is_numeral(self) -> Bool {
  self is :digits(_) or (self is :word(word) and word.get(0) is some('0'..='9'))
}

// The words that some rule tells apart from others of their kind. Each is named as it's spelled.
// Every word for `less` has to be here.
pub type Synonym = said | plus | less | except | excepting | excluding | save

pub data Token { kind: Kind, span: Span, starts_line: Bool, synonym: Synonym? = none }

// "Said" is a `the` that also points back.
pub fn Token.is_said(self) -> Bool { @synonym == :said }

// Says whether this is "and" or "&".
pub fn Token.is_and(self) -> Bool { @kind is :conjunction and @synonym != :plus }

// For claims, a position outside the description counts as its end.
pub spec fn kind_at(tokens: [Token], at: Int) -> Kind {
  if 0 <= at < tokens.size { tokens[at].kind } else { :end }
}

pub spec fn end_once(tokens: [Token]) -> Bool {
  every at, token in tokens { (token.kind is :end) == (at == tokens.size - 1) }
}

pub spec fn starts_part(tokens: [Token], at: Int) -> Bool {
  kind_at(tokens, at) is :north | :south | :east | :west | :corner(_)
}

pub spec fn starts_lot(tokens: [Token], at: Int) -> Bool {
  has_prefix = kind_at(tokens, at) is :word(word) and word == "government"
  kind_at(tokens, if has_prefix { at + 1 } else { at }) is :lot | :lots
}

// Says whether a part or a lot starts there, with or without "the".
pub spec fn leads_to_part(tokens: [Token], at: Int) -> Bool {
  start = if kind_at(tokens, at) is :the { at + 1 } else { at }
  starts_part(tokens, start) or starts_lot(tokens, start)
}

spec fn mark_of(byte: u8) -> Kind? {
  match byte {
    ',' => :comma
    ';' => :semicolon
    ':' => :colon
    '.' => :period
    '-' => :dash
    '/' => :slash
    else => none
  }
}

// Says whether each mark in the text before `end` has its token.
spec fn has_marks(tokens: [Token], text: [u8], end: Int) -> Bool {
  every at, byte in text {
    if at < end and mark_of(byte) is some(mark) {
      any token in tokens { token.span.start == at and token.kind == mark }
    }
  }
}

const letters = ascii_set_where(c => c is 'a'..='z' | 'A'..='Z')
const digits = ascii_set("0123456789")

// Returns the tokens, the last of which is always `end`. Bytes that aren't UTF-8 become marks.
pub fn split(text: [u8]) -> List<Token> {
  claim result.size > 0 and end_once(result)

  // No mark is dropped or taken for another, and no comma is made up.
  claim has_marks(result, text, text.size)
  claim every token in result {
    if token.kind is :comma { text.get(token.span.start) == ',' }
  }

  var tokens = List<Token>(), at: Size = 0, starts_line = false
  while at < text.size {
    invariant has_marks(tokens, text, at)

    (kinds, end) = scan(text, at)
    if text.decode_char(at) is some((char, _)) and breaks_line(char) { starts_line = true }
    synonym = synonym_of(text[at..end])
    for kind in kinds {
      tokens.push(Token { kind, span: Span { start: at, end }, starts_line, synonym })
      starts_line = false
    }

    at = end
  }

  tokens.push(Token { kind: :end, span: Span { start: text.size, end: text.size }, starts_line })
  tokens
}

fn synonym_of(word: [u8]) -> Synonym? {
  Synonym.all.first_where(synonym => word.equals_no_case_ascii(synonym.name))
}

// These are all of Unicode's line breaks. A word processor writes the vertical tab, and a scan has
// a form feed between its pages.
fn breaks_line(char: Char) -> Bool {
  char is '\n' | '\r' | '\u{b}' | '\u{c}' | '\u{85}' | '\u{2028}' | '\u{2029}'
}

// Returns the tokens of the word, number or character at `at`, and where it ends.
fn scan(text: [u8], at: Size) -> (List<Kind>, Size) {
  require at < text.size
  claim at < result.1 <= text.size
  claim every kind in result.0 { kind is not :end and (kind is not :comma or text[at] == ',') }
  claim every inner in at + 1..result.1 { mark_of(text[inner]) is none }
  claim if mark_of(text[at]) is some(mark) { result.0.size == 1 and result.0[0] == mark }

  if letters.has(text[at]) {
    end = text.skip(at + 1, letters)
    return (kinds_of_word(text[at..end].utf8_lossy().lower_ascii()), end)
  }

  if digits.has(text[at]) {
    end = text.skip(at + 1, digits)
    number = text[at..end].to_int() else return ([:word(text[at..end].utf8_lossy())], end)
    return ([:digits(number)], end)
  }

  (char, size) = text.decode_char(at) else return ([:other_mark], at + 1)
  if char.is_space() or char == '\u{a0}' { return ([], at + size) }
  ([kind_of_mark(char)], at + size)
}

table kind_of_mark(mark: Char) -> Kind {
  '½'               => :half
  '¼'               => :quarter
  '§'               => :section
  '&'               => :conjunction
  ','               => :comma
  ';'               => :semicolon
  ':'               => :colon
  '.'               => :period
  '-' or '–'        => :dash
  '/' or '\u{2044}' => :slash
  '('               => :open
  ')'               => :close
  else              => :other_mark
}

fn kinds_of_word(word: Str) -> List<Kind> {
  if kind_of_keyword(word) is some(kind) { return [kind] }
  if spelled_number(word) is some(number) { return [:spelled(number)] }
  if corners(word) is some(kinds) { return kinds }

  match word {
    "northeast" => [:north, :east]
    "northwest" => [:north, :west]
    "southeast" => [:south, :east]
    "southwest" => [:south, :west]
    // These two come from townships that are run together, as in T15SR20W.
    "nr" => [:north, :range]
    "sr" => [:south, :range]
    else => [:word(word)]
  }
}

table kind_of_keyword(word: Str) -> Kind? {
  "n" or "north"                           => :north
  "s" or "south"                           => :south
  "e" or "east"                            => :east
  "w" or "west"                            => :west
  "half"                                   => :half
  "quarter" or "qtr" or "fourth"           => :quarter
  "lot"                                    => :lot
  "lots"                                   => :lots
  "sec" or "secs" or "sect" or "section" or "sections" => :section
  "t" or "twp" or "township"               => :township
  "r" or "rg" or "rge" or "rng" or "range" => :range
  "of"                                     => :of
  "in"                                     => :located_in
  "the" or "said"                          => :the
  "and" or "plus"                          => :conjunction
  "all"                                    => :all
  "less" or "except" or "excepting" or "excluding" or "save" => :less
  "thereof"                                => :thereof
  else                                     => none
}

const ones: List<Text> = [
  "one", "two", "three", "four", "five", "six", "seven", "eight", "nine", "ten", "eleven", "twelve",
  "thirteen", "fourteen", "fifteen", "sixteen", "seventeen", "eighteen", "nineteen",
]

const tens: List<Text> = [
  "twenty", "thirty", "forty", "fifty", "sixty", "seventy", "eighty", "ninety",
]

fn spelled_number(word: Str) -> Int? {
  if ones.find_where(name => name == word) is some(index) { return index + 1 }
  tens.find_where(name => name == word).map(index => (index + 2) * 10)
}

// Reads one quarter, or several that are run together, as in NENESW.
fn corners(word: Str) -> List<Kind>? {
  var kinds = List<Kind>()
  for pair in word.bytes.chunks(2) {
    kinds.push(match pair {
      ['n', 'e'] => :corner(:northeast)
      ['n', 'w'] => :corner(:northwest)
      ['s', 'e'] => :corner(:southeast)
      ['s', 'w'] => :corner(:southwest)
      else => return none
    })
  }

  kinds
}
