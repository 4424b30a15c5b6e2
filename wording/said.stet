// "Said" points back, as in "the NE/4 of the SW/4 and the N/2 of said SW/4". A tract that has it is
// placed like any other, and is then flagged unless that agrees with the tract that it points at.

import /land/plat { LotNumber }
import /land/rect { Part }
import /land/survey { Section }
import ./flag { Flag, Span }
import ./listing { Entry }
import ./parts { Chain }

// A tract's phrases, and the sections that it was placed in.
pub type Mention {
  phrases: List<Phrase>,
  sections: List<Section>,
  has_said_section: Bool,
  span: Span,
}

// Parts that are each inside the next, and the last inside any lot. `said` has the positions of
// those that follow "said", in which the lot counts as one past the last.
data Phrase { parts: List<Part>, said: List<Size>, lot: LotNumber? = none }

fn Phrase.of(chain: Chain) -> Phrase { Phrase { parts: chain.parts, said: chain.said } }

pub fn Mention.new(entry: Entry, take sections: List<Section>) -> Mention {
  has_said_section = entry.said.has(entry.parts.size)
  Mention { phrases: phrases_of(entry), sections, has_said_section, span: entry.span }
}

// "Lots 1 and 2 (N/2 NE/4) of the NE/4" has a phrase for each lot, and two more after them.
fn phrases_of(entry: Entry) -> List<Phrase> {
  inner = Phrase { parts: entry.parts, said: entry.said.filter(at => at != entry.parts.size) }
  lots = entry.lots else return [inner]

  var phrases = List<Phrase>()
  for lot in Set.of(lots.numbers) {
    var phrase = Phrase { ..copy inner, lot }
    if lots.is_said { phrase.said.push(phrase.parts.size) }
    phrases.push(phrase)
  }

  if lots.restated is some(restated) {
    for chain in restated.chains { phrases.push(Phrase.of(chain)) }
  }

  if lots.location?.chain is some(chain) { phrases.push(Phrase.of(chain)) }
  phrases
}

// The mentions are in the order that they're written. A "said" with nothing to point at is a "the".
pub fn check(mentions: [Mention]) fails Flag {
  for at, mention in mentions {
    if not mention.agrees_with(mentions[..at]) {
      fail Flag { problem: :unclear_said, span: mention.span }
    }
  }
}

fn Mention.agrees_with(self, earlier: [Mention]) -> Bool {
  for phrase in @phrases {
    for start in phrase.said {
      if start > phrase.parts.size { panic("'said' comes before a part or a lot") }
      if not is_same_land(phrase.parts[start..], phrase.lot, @sections, earlier) { return false }
    }
  }

  not @has_said_section or @sections.all(section => is_last_named(section, earlier))
}

fn is_same_land(named: [Part], lot: LotNumber?, sections: [Section], earlier: [Mention]) -> Bool {
  last = earlier.last_where(other => other.phrases.any(phrase => phrase.names(named, lot)))
    else return true
  is_inner = lot is none and last.phrases.any(phrase => phrase.nests(named))
  not is_inner and last.sections == sections
}

fn Phrase.names(self, run: [Part], lot: LotNumber?) -> Bool {
  if lot is none { return find_run(@parts, run) is not none }
  @lot == lot and @parts.last_items(run.size) == run
}

// After "NE/4 of the SW/4" or "NE/4 of Lot 4", "said NE/4" isn't the section's own.
fn Phrase.nests(self, run: [Part]) -> Bool {
  find_run(@parts, run) is some(at) and (at + run.size < @parts.size or @lot is not none)
}

// Says whether the last section that had this one's number was also in its township.
fn is_last_named(section: Section, earlier: [Mention]) -> Bool {
  last = earlier.last_where(other => other.sections.any(named => named.number == section.number))
    else return true
  last.sections.has(section)
}

// Returns where the run first comes in the chain.
fn find_run(chain: [Part], run: [Part]) -> Size? {
  for at in 0..=chain.size - run.size {
    if chain[at..at + run.size] == run { return at }
  }

  none
}
