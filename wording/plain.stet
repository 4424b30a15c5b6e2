// What plain wording means, for the claims that a comma adds and "of" nests. None of this runs,
// and it must not call the parser, which is checked against it.
//
// Each function reads a phrase that starts at token `at`. None means that the phrase isn't plain,
// and then nothing is claimed.

import /land/rect { Part }
import /land/survey { Spot, Township, Tract }
import ./tokens { Token, kind_at, split, starts_lot, starts_part }

// Parts that are each inside the next, and the position after them.
pub spec data Phrase { parts: List<Part>, end: Int }

// Chains of parts that are added together, in one section.
pub spec data PlainList { chains: List<List<Part>>, section: Int }

// Says whether no chain is too small.
pub spec fn PlainList.fits(self) -> Bool {
  every chain in @chains { rect.named_by(chain) is not none }
}

pub spec fn PlainList.holds(self, spot: Spot, home: Township?) -> Bool {
  spot.section.number == @section and spot.section.township == home and any chain in @chains {
    rect.named_by(chain) is some(named) and named.holds(spot.x, spot.y)
  }
}

// Says whether there's just one tract for each chain, in the list's section.
pub spec fn PlainList.names(self, tracts: [Tract], home: Township?) -> Bool {
  tracts.size == @chains.size and every at, tract in tracts {
    tract.rect == rect.named_by(@chains[at])
      and tract.section.number == @section
      and tract.section.township == home
  }
}

// A whole description, in which "said" is taken as "the".
pub spec fn list_in(tokens: [Token]) -> PlainList? { list_at(tokens, 0) }

// "Said" also points back, so a list that has it may be flagged.
pub spec fn has_said(tokens: [Token]) -> Bool { tokens.any(token => token.is_said()) }

// "NE/4, the N/2 of the SW/4 of Sec 12", up to the end of the description.
pub spec fn list_at(tokens: [Token], at: Int) -> PlainList? {
  decreases max(0, tokens.size - at)
  claim if result is some(list) { list.chains.size > 0 and 1 <= list.section <= 36 }

  first = try tract_at(tokens, at)
  if kind_at(tokens, first.end) is not :comma {
    return PlainList { chains: [first.parts], section: try last_section_at(tokens, first.end) }
  }

  // A comma adds.
  rest = try list_at(tokens, first.end + 1)
  PlainList { chains: [first.parts] + rest.chains, section: rest.section }
}

pub spec fn tract_at(tokens: [Token], at: Int) -> Phrase? {
  chain_at(tokens, if kind_at(tokens, at) is :the { at + 1 } else { at })
}

// "N/2 of the SW/4", "N/2 of SW/4", or on one line, "N/2 SW/4".
pub spec fn chain_at(tokens: [Token], at: Int) -> Phrase? {
  decreases max(0, tokens.size - at)
  claim if result is some(chain) {
    starts_part(tokens, at) and chain.end > at and chain.parts.size > 0
  }

  (part, end) = try part_at(tokens, at)
  has_of = kind_at(tokens, end) is :of
  after_of = if has_of { end + 1 } else { end }
  next = if kind_at(tokens, after_of) is :the { after_of + 1 } else { after_of }
  if kind_at(tokens, end) is :open or starts_lot(tokens, next) { return none }
  if not starts_part(tokens, next) { return Phrase { parts: [part], end } }
  if not has_of and (next > end or tokens[end].starts_line) { return none }

  // "Of" takes the part inside whatever follows.
  outer = try chain_at(tokens, next)
  Phrase { parts: [part] + outer.parts, end: outer.end }
}

// "N/2", "northeast quarter", or a quarter's two letters alone. It also gives the position after
// it.
pub spec fn part_at(tokens: [Token], at: Int) -> (Part, Int)? {
  claim if result is some((_, end)) { starts_part(tokens, at) and end > at }

  match (kind_at(tokens, at), kind_at(tokens, at + 1)) {
    (:corner(part), :corner(_) | :of | :comma | :section) => (part, at + 1)
    (:corner(part), _) =>
      (part, try fraction_end(tokens, at + 1, if part.is_quarter() { 4 } else { 2 }))
    (:north, :east) => (:northeast, try fraction_end(tokens, at + 2, 4))
    (:north, :west) => (:northwest, try fraction_end(tokens, at + 2, 4))
    (:south, :east) => (:southeast, try fraction_end(tokens, at + 2, 4))
    (:south, :west) => (:southwest, try fraction_end(tokens, at + 2, 4))
    (:north, _) => (:north, try fraction_end(tokens, at + 1, 2))
    (:south, _) => (:south, try fraction_end(tokens, at + 1, 2))
    (:east, _) => (:east, try fraction_end(tokens, at + 1, 2))
    (:west, _) => (:west, try fraction_end(tokens, at + 1, 2))
    else => none
  }
}

// "/4", "1/4", "¼", "quarter", or a "4" with no space before it, and likewise for a half.
spec fn fraction_end(tokens: [Token], at: Int, denominator: Int) -> Int? {
  match (kind_at(tokens, at), kind_at(tokens, at + 1), kind_at(tokens, at + 2)) {
    (:slash, :digits(n), _) if n == denominator => at + 2
    (:digits(1), :slash, :digits(n)) if n == denominator => at + 3
    (:digits(n), _, _)
      if n == denominator and at > 0 and tokens[at - 1].span.end == tokens[at].span.start => at + 1
    (:half, _, _) if denominator == 2 => at + 1
    (:quarter, _, _) if denominator == 4 => at + 1
    else => none
  }
}

// "Sec 12", "of section 12" or "of said Sec 12", with nothing after it.
pub spec fn last_section_at(tokens: [Token], at: Int) -> Int? {
  after_of = if kind_at(tokens, at) is :of { at + 1 } else { at }
  word = if kind_at(tokens, after_of) is :the { after_of + 1 } else { after_of }
  match (kind_at(tokens, word), kind_at(tokens, word + 1), kind_at(tokens, word + 2)) {
    (:section, :digits(number), :end) if 1 <= number <= 36 => number
    else => none
  }
}

const sample: List<Token> = split("NE/4, the north half of the southwest quarter of section 12")

// The spec's own wording is plain, so the claims about plain lists do apply to real text.
pub proof fn the_sample_is_plain() {
  claim list_in(sample) == PlainList { chains: [[:northeast], [:north, :southwest]], section: 12 }
  claim not has_said(sample)
}

const said_sample: List<Token> = split("NE/4, said SW/4 of said Sec 12")

pub proof fn a_comma_adds_before_said() {
  claim list_in(said_sample) == PlainList { chains: [[:northeast], [:southwest]], section: 12 }
}
