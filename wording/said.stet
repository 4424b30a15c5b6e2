// "Said" points back, as in "the NE/4 of the SW/4 and the N/2 of said SW/4". A tract that has it is
// placed like any other, and is then flagged unless that agrees with the tract that it points at.

import /land/plat { LotNumber }
import /land/rect { Part }
import /land/survey { Section }
import ./flag { Flag, Span }
import ./listing { Entry }

// A tract's phrases, and the sections that it was placed in.
pub type Mention {
  phrases: List<Phrase>,
  sections: List<Section>,
  has_said_section: Bool,
  span: Span,
}

// Terms that are each inside the next, and the positions of those that follow "said".
data Phrase { terms: List<Term>, said: List<Size> }
type Term = part(Part) | lot(LotNumber)

fn Phrase.of(parts: [Part], said: [Size]) -> Phrase {
  Phrase { terms: parts.map(part => Term.part(part)), said }
}

pub fn Mention.new(entry: Entry, take sections: List<Section>) -> Mention {
  has_said_section = entry.said.has(entry.parts.size)
  Mention { phrases: phrases_of(entry), sections, has_said_section, span: entry.span }
}

// "Lots 1 and 2 (N/2 NE/4) of the NE/4" has a phrase for each lot, and two more after them.
fn phrases_of(entry: Entry) -> List<Phrase> {
  inner = Phrase.of(entry.parts, entry.said.filter(at => at != entry.parts.size))
  lots = entry.lots else return [inner]

  var phrases = List<Phrase>()
  for number in lots.numbers {
    var phrase = copy inner
    if lots.is_said { phrase.said.push(phrase.terms.size) }
    phrase.terms.push(:lot(number))
    phrases.push(phrase)
  }

  if lots.restated is some(restated) {
    for chain in restated.chains { phrases.push(Phrase.of(chain.parts, chain.said)) }
  }

  if lots.location?.chain is some(chain) { phrases.push(Phrase.of(chain.parts, chain.said)) }
  phrases
}

// The mentions are in the order that they're written. A "said" with nothing to point at is a "the".
pub fn check(mentions: [Mention]) fails Flag {
  for at, mention in mentions {
    if not mention.agrees_with(mentions[..at]) {
      fail Flag { problem: :unclear_said, span: mention.span }
    }
  }
}

fn Mention.agrees_with(self, earlier: [Mention]) -> Bool {
  for phrase in @phrases {
    for start in phrase.said {
      if start > phrase.terms.size { panic("'said' comes before a part or a lot") }
      if not is_same_land(phrase.terms[start..], @sections, earlier) { return false }
    }
  }

  not @has_said_section or @sections.all(section => is_last_named(section, earlier))
}

fn is_same_land(named: [Term], sections: [Section], earlier: [Mention]) -> Bool {
  last = earlier.last_where(
    other => other.phrases.any(phrase => find_run(phrase.terms, named) is not none)
  ) else return true

  // After "NE/4 of the SW/4", "said NE/4" isn't the section's own.
  is_inner = last.phrases.any(
    phrase => find_run(phrase.terms, named) is some(at) and at + named.size < phrase.terms.size
  )
  not is_inner and last.sections == sections
}

// Says whether the last section that had this one's number was also in its township.
fn is_last_named(section: Section, earlier: [Mention]) -> Bool {
  last = earlier.last_where(other => other.sections.any(named => named.number == section.number))
    else return true
  last.sections.has(section)
}

// Returns where the run first comes in the chain.
fn find_run(chain: [Term], run: [Term]) -> Size? {
  for at in 0..=chain.size - run.size {
    if chain[at..at + run.size] == run { return at }
  }

  none
}
