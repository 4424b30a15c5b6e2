// The second stage of parsing, which reads no tokens. Once every grant has its section and
// township, this finds each tract's ground, and flags what couldn't be judged without that.
//
// Throughout, `grants` are those of the whole description.

import /land/rect
import /land/survey { SectionNumber, Tract }
import ./clauses { Clause, StatedAcreage }
import ./flag { Flag, Span }
import ./listing { Entry }
import ./said { Mention }

// A clause as the parser leaves it. Its grants are a range of the whole description's, since a
// later clause may still give them their place.
pub data Draft {
  first_grant: Size,
  end_grant: Size,
  restatements: List<Entry>,
  exceptions: List<Entry>,
  span: Span,
  comma_pair: Span?,
  run_on_heading: RunOnHeading?,
} where first_grant <= end_grant

// A heading of several sections, straight after an exception that names none. In "less NE NE
// Sec 12, 13-15S-20W: NE/4", its first section may be the exception's.
pub data RunOnHeading { first: SectionNumber, span: Span }

// In "Lot 1 Sec 1, a/k/a NE NE", the restatement needn't repeat the place. One that names no
// section, or no township, has that of the tract before it.
pub fn Draft.place_restatements(edit self, grants: [Entry]) {
  claim identical(self, Draft { ..old self, restatements: @restatements })
  claim @restatements.size == old @restatements.size
  claim every at, entry in old @restatements {
    @restatements[at].parts == entry.parts and @restatements[at].lots == entry.lots
  }

  for at in 0..@restatements.size {
    before = @restatements[..at].last()
      else @own(grants).last()
      else panic("a restatement follows a grant")
    (sections, township) = (before.sections, before.township)
    edit entry = @restatements[at]
    if entry.sections is :unnamed { entry.sections = sections }
    if entry.township is none { entry.township = township }
  }
}

pub fn clauses_of(drafts: [Draft], grants: [Entry]) -> List<Clause> {
  claim if drafts is [only] and only.is_whole_list(grants) and listing.are_single(grants) {
    succeeds
      and result.size == 1
      and listing.match_up(grants, result[0].grants)
      and result[0].acreages.size == 0
  }

  drafts.map(draft => draft.clause(grants))
}

fn Draft.clause(self, grants: [Entry]) -> Clause {
  // A lot is the plat's forty in the section that it ends up in. A restatement adds no tract, and
  // is exactly the ground of those that are granted.
  claim if succeeds {
    listing.are_tracts_of(@own(grants), result.grants)
      and listing.are_exceptions_of(@exceptions, result.exceptions)
      and every entry in @restatements { entry.restates(result.grants) }
  }

  claim if @is_whole_list(grants) and listing.are_single(grants) {
    succeeds
      and listing.match_up(grants, result.grants)
      and result.exceptions.size == 0
      and result.acreages.size == 0
  }

  claim if succeeds and @is_whole_list(grants) {
    every entry in grants { rect.named_by(entry.parts) is not none }
  }

  claim if succeeds {
    every tract in result.grants {
      any entry in grants { tract.section.township == entry.township }
    }
  }

  claim if succeeds
      and @first_grant < @end_grant
      and every entry in grants { entry.sections.numbers().size > 0 } {
    result.grants.size > 0
  }

  claim if succeeds { result.comma_pair == @comma_pair }

  listing.check_apart(@own(grants))
  exceptions = listing.exceptions_of(@exceptions, @sources(grants))
  if @run_on_heading is some(heading) and exceptions.last()?.tract.section.number == heading.first {
    fail Flag { problem: :unclear_first_section, span: heading.span }
  }

  granted = listing.tracts_of(@own(grants))
  listing.check_restatements(@restatements, granted)
  acreages = @acreages(grants)
  Clause { grants: granted, exceptions, span: @span, comma_pair: @comma_pair, acreages }
}

fn Draft.acreages(self, grants: [Entry]) -> List<StatedAcreage> {
  claim if @is_whole_list(grants) and listing.are_single(grants) { succeeds and result.size == 0 }

  if not @states_acreage(grants) { return [] }

  var found = List<StatedAcreage>(), passed = List<Tract>()
  for entry in @own(grants) {
    tracts = entry.tracts()
    passed.extend(tracts)
    found += acreages_after(entry, tracts, passed.size)
  }

  for entry in @restatements { found += acreages_after(entry, entry.tracts(), passed.size) }

  for entry in @exceptions {
    tracts = listing.exceptions_of([entry], @sources(grants)).map(exception => exception.tract)
    passed.extend(tracts)
    found += acreages_after(entry, tracts, passed.size)
  }

  found
}

fn Draft.states_acreage(self, grants: [Entry]) -> Bool {
  have_acreage(@own(grants)) or have_acreage(@restatements) or have_acreage(@exceptions)
}

fn have_acreage(entries: [Entry]) -> Bool { entries.any(entry => not entry.acreages.is_empty()) }

fn acreages_after(entry: Entry, tracts: [Tract], count: Size) -> List<StatedAcreage> {
  entry.acreages.map(phrase => StatedAcreage { phrase, tracts, count })
}

pub fn check_said(drafts: [Draft], grants: [Entry]) {
  var mentions = List<Mention>()
  for draft in drafts {
    for entry in draft.own(grants) { mentions.push(Mention(entry, entry.given_sections())) }
    for entry in draft.restatements { mentions.push(Mention(entry, entry.given_sections())) }
    for entry in draft.exceptions {
      mentions.push(Mention(entry, entry.sections_among(draft.sources(grants))))
    }
  }

  said.check(mentions)
}

fn Draft.own(self, grants: [Entry]) -> [Entry] { @so_far(grants)[@first_grant..] }

// Returns the grants that the clause's exceptions come out of.
fn Draft.sources(self, grants: [Entry]) -> [Entry] {
  if @first_grant == @end_grant { @so_far(grants) } else { @own(grants) }
}

fn Draft.so_far(self, grants: [Entry]) -> [Entry] {
  if @end_grant > grants.size { panic("grants are never removed") }
  grants[..@end_grant]
}

// Says whether the clause has all of the description's grants, and no exception.
pub spec fn Draft.is_whole_list(self, grants: [Entry]) -> Bool {
  @first_grant == 0
    and @end_grant == grants.size
    and @restatements.size == 0
    and @exceptions.size == 0
}
