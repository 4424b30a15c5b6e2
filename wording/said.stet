// "Said" points back, as in "the NE/4 of the SW/4 and the N/2 of said SW/4". A tract that has it is
// placed like any other, and is then flagged unless that agrees with the tract that it points at.

import /land/plat { LotNumber }
import /land/rect { Part }
import /land/survey { Section }
import ./flag { Flag, Span }
import ./listing { Entry }
import ./lots { Lots }

// What a tract names, the sections that it was placed in, and what each of its "said"s comes
// before.
pub type Mention {
  phrases: List<Phrase> = [],
  sections: List<Section>,
  pointers: List<Pointer> = [],
  span: Span,
}

// Parts that are each inside the next, and the last inside any lot.
data Phrase { parts: List<Part>, lot: LotNumber? }

// "Said N/2 of Lot 1" has a phrase, and "said Sec 12" stands for the mention's own sections.
type Pointer = phrase(Phrase) | sections

pub fn Mention.new(entry: Entry, take sections: List<Section>) -> Mention {
  var mention = Mention { sections, span: entry.span }
  if entry.lots is some(lots) {
    mention.add_lots(entry, lots)
  } else {
    mention.add_phrase(entry.parts, entry.said_parts)
  }

  if entry.has_said_section { mention.pointers.push(:sections) }
  mention
}

// "Lots 1 and 2 (N/2 NE/4) of the NE/4" has a phrase for each lot, and two more after them.
fn Mention.add_lots(edit self, entry: Entry, lots: Lots) {
  for lot in Set.of(lots.numbers) {
    @add_phrase(entry.parts, entry.said_parts, lot)
    if lots.is_said { @pointers.push(:phrase(Phrase { parts: [], lot })) }
  }

  if lots.parentheses is some(parentheses) {
    for chain in parentheses.chains { @add_phrase(chain.parts, chain.said_parts) }
  }

  if lots.location?.chain is some(chain) { @add_phrase(chain.parts, chain.said_parts) }
}

fn Mention.add_phrase(edit self, parts: [Part], said_parts: [Size], lot: LotNumber? = none) {
  @phrases.push(Phrase { parts, lot })
  for start in said_parts {
    if start >= parts.size { panic("each position is that of a part") }
    @pointers.push(:phrase(Phrase { parts: parts[start..], lot }))
  }
}

// The mentions are in the order that they're written. A "said" with nothing to point at is a "the".
pub fn check(mentions: [Mention]) fails Flag {
  for at, mention in mentions {
    if not mention.agrees_with(mentions[..at]) {
      fail Flag { problem: :unclear_said, span: mention.span }
    }
  }
}

fn Mention.agrees_with(self, earlier: [Mention]) -> Bool {
  @pointers.all(pointer => match pointer {
    :phrase(said) => is_same_land(said, @sections, earlier)
    :sections => @sections.all(section => is_last_named(section, earlier))
  })
}

fn is_same_land(said: Phrase, sections: [Section], earlier: [Mention]) -> Bool {
  last =
    earlier.last_where(other => other.phrases.any(phrase => phrase.names(said))) else return true
  is_inner = said.lot is none and last.phrases.any(phrase => phrase.nests(said.parts))
  not is_inner and last.sections == sections
}

fn Phrase.names(self, said: Phrase) -> Bool {
  if said.lot is none { return find_run(@parts, said.parts) is not none }
  @lot == said.lot and @parts.last_items(said.parts.size) == said.parts
}

// After "NE/4 of the SW/4" or "NE/4 of Lot 4", "said NE/4" isn't the section's own.
fn Phrase.nests(self, run: [Part]) -> Bool {
  find_run(@parts, run) is some(at) and (at + run.size < @parts.size or @lot is not none)
}

// Says whether the last section that had this one's number was also in its township.
fn is_last_named(section: Section, earlier: [Mention]) -> Bool {
  last = earlier.last_where(other => other.sections.any(named => named.number == section.number))
    else return true
  last.sections.has(section)
}

// Returns where the run first comes in the chain.
fn find_run(chain: [Part], run: [Part]) -> Size? {
  for at in 0..=chain.size - run.size {
    if chain[at..at + run.size] == run { return at }
  }

  none
}
