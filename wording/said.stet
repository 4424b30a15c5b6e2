// "Said" points back, as in "the NE/4 of the SW/4 and the N/2 of said SW/4". A tract that has it is
// placed like any other, and is then flagged unless that agrees with the tract that it points at.

import /land/rect { Part }
import /land/survey { Section }
import ./flag { Flag }
import ./listing { Entry }

// A grant or an exception, and the sections that it was placed in.
pub data Mention { entry: Entry, sections: List<Section> }

// The mentions are in the order that they're written. A "said" with nothing to point at is a "the".
pub fn check(mentions: [Mention]) fails Flag {
  for at, mention in mentions {
    for start in mention.entry.said {
      if not agrees(mention, start, mentions[..at]) {
        fail Flag { problem: :unclear_said, span: mention.entry.span }
      }
    }
  }
}

fn agrees(mention: Mention, start: Size, earlier: [Mention]) -> Bool {
  if start > mention.entry.parts.size { panic("'said' comes before a part or the section") }
  named = mention.entry.parts[start..]
  if named.is_empty() {
    return mention.sections.all(section => is_last_named(section, earlier))
  }

  last =
    earlier.last_where(other => find_run(other.entry.parts, named) is not none) else return true

  // After "NE/4 of the SW/4", "said NE/4" isn't the section's own.
  is_outermost = find_run(last.entry.parts, named) == last.entry.parts.size - named.size
  is_outermost and last.sections == mention.sections
}

// Says whether the last section that had this one's number was also in its township.
fn is_last_named(section: Section, earlier: [Mention]) -> Bool {
  last = earlier.last_where(other => other.sections.any(named => named.number == section.number))
    else return true
  last.sections.has(section)
}

// Returns where the run first comes in the chain.
fn find_run(chain: [Part], run: [Part]) -> Size? {
  for at in 0..=chain.size - run.size {
    if chain[at..at + run.size] == run { return at }
  }

  none
}
