// The tracts that a description lists. Their section and township are often given only later, as
// in "NE/4, SW/4 of Sec 12; NW/4 of Sec 13, all in T15S R20W".

import /land/ground { Ground, named_in }
import /land/rect { Part, Rect, named_by }
import /land/survey { Section, SectionNumber, Spot, Township, Tract }
import ./acreage { AcreagePhrase }
import ./clauses { Exception }
import ./flag { Flag, Span }
import ./lots { Lots, TractName }
import ./parts { rect_of }

// One tract as it's written. `parts` is empty for a whole section or whole lots.
pub data Entry {
  parts: List<Part>,
  said_parts: List<Size>,  // The positions of those that follow "said"
  lots: Frozen<Lots>?,     // Kept apart, so that entries without lots stay small
  span: Span,
  must_be_apart: Bool,  // Whether it's flagged if it shares ground with the one before it
  sections: Sections = :unnamed,
  has_said_section: Bool = false,  // Whether they point back, as in "of said Sec 12"
  township: Township? = none,
  acreages: List<AcreagePhrase> = [],  // Those that are stated after it, or after its place
}

// What the wording has said of a tract's sections.
pub type Sections =
  | unnamed  // Nothing so far
  | numbered(List<SectionNumber>)
  | of_grants  // It's an exception that's in its grants' section, whatever is named after it

pub fn Sections.numbers(self) -> [SectionNumber] {
  // Other claims call this too, so they wouldn't notice if it lost a section.
  claim if self is :numbered(given) { result == given }

  match self {
    :numbered(numbers) => numbers
    :unnamed | :of_grants => []
  }
}

pub fn Entry.new(name: TractName, span: Span, must_be_apart: Bool = false) -> Entry {
  Entry {
    parts: name.chain.parts,
    said_parts: name.chain.said_parts,
    lots: name.lots.map(named => Frozen.of(named)),
    span,
    must_be_apart,
  }
}

pub fn Entry.set_sections(edit self, take sections: Sections, is_said: Bool) {
  @sections = sections
  @has_said_section = is_said
}

pub fn Entry.is_whole(self) -> Bool { @parts.is_empty() and @lots is none }

pub spec fn Entry.is_plain(self) -> Bool {
  @lots is none and not @must_be_apart and @acreages.size == 0
}

// Says whether that's one of the entry's rectangles, if it's placed in the section.
pub spec fn Entry.names(self, section: SectionNumber, piece: Rect) -> Bool {
  named = @lots else return named_by(@parts) == piece
  named.have_part(section, @parts, piece)
}

pub spec fn Entry.fits(self, section: SectionNumber) -> Bool {
  if @lots is some(named) { named.fit(section) } else { true }
}

pub fn Entry.given_sections(self) -> List<Section> {
  @sections.numbers().map(number => Section { township: @township, number })
}

// Parts that are too small for a whole section are flagged for that, wherever they are.
fn Entry.check_size(self) { _ = rect_of(@parts, @span) }

// A lot's ground depends on its section, so it's only looked up once the entry is placed.
pub fn Entry.rects_in(self, section: SectionNumber) -> List<Rect> {
  claim if succeeds { @fits(section) }
  claim if succeeds {
    every piece: Rect { result.has(piece) == @names(section, piece) }
  }

  claim if @lots is none and named_by(@parts) is some(only) { succeeds and result == [only] }

  named = @lots else return [rect_of(@parts, @span)]
  named.forties_in(section).map(forty => rect_of(copy @parts + forty, @span))
}

// The counts say how many of the first entries have their sections, and their township.
pub type Listing {
  pub readonly entries: List<Entry> = [],
  pub readonly with_sections: Size = 0,
  pub readonly with_township: Size = 0,
} where with_sections <= entries.size and with_township <= entries.size
  claim every at, entry in @entries { (entry.township is not none) == (at < @with_township) }

pub fn Listing.new() -> Listing { Listing {} }

pub fn Listing.push(edit self, name: TractName, span: Span, must_be_apart: Bool = false) {
  @entries.push(Entry(name, span, must_be_apart))
}

// Notes an acreage that's stated after the last entry.
pub fn Listing.give_acreage(edit self, take phrase: AcreagePhrase) {
  if @entries.is_empty() { panic("an acreage follows a tract") }
  @entries[@entries.size - 1].acreages.push(phrase)
}

pub fn Listing.awaits_sections(self) -> Bool { @with_sections < @entries.size }
pub fn Listing.awaits_township(self) -> Bool { @with_township < @entries.size }

// Says whether each entry that has been given its sections got at least one.
pub spec fn Listing.loses_no_entry(self) -> Bool {
  every at in 0..@with_sections { @entries[at].sections.numbers().size > 0 }
}

// Gives them to each entry that's still waiting for its own.
pub fn Listing.give_sections(edit self, sections: Sections, is_said: Bool = false) {
  claim @entries.size == old @entries.size
  claim every at, entry in old @entries {
    @entries[at]
      == if at < old @with_sections {
        entry
      } else {
        Entry { ..entry, sections, has_said_section: is_said }
      }
  }

  for at in @with_sections..@entries.size { @entries[at].set_sections(sections, is_said) }
  @with_sections = @entries.size
}

pub fn Listing.give_township(edit self, township: Township) {
  for at in @with_township..@entries.size { @entries[at].township = township }
  @with_township = @entries.size
}

pub fn Listing.check_sections(self) {
  if @entries.get(@with_sections) is some(entry) {
    fail Flag { problem: :missing_section, span: entry.span }
  }
}

pub fn Listing.check_townships(self) {
  if @entries.get(@with_township) is some(entry) {
    fail Flag { problem: :missing_township, span: entry.span }
  }
}

// Checks that the entries are all placed. If none names a township, they go in the home one.
pub fn Listing.finish(edit self, home: Township?) {
  claim if old @with_township == 0 and not (old self).awaits_sections() {
    succeeds
      and @entries.size == old @entries.size
      and every at, entry in old @entries { @entries[at] == Entry { ..entry, township: home } }
  }

  claim if succeeds and (old self).loses_no_entry() {
    every entry in @entries { entry.sections.numbers().size > 0 }
  }

  claim if succeeds {
    (every entry in @entries { entry.township is not none })
      or (home is none and every entry in @entries { entry.township is none })
  }

  @check_sections()
  if @with_township > 0 {
    @check_townships()
  } else if home is some(township) {
    @give_township(township)
  }
}

// An entry that must be apart from the one before it is in the same sections.
pub fn check_apart(entries: [Entry]) {
  claim if are_single(entries) { succeeds }

  for at in 1..entries.size {
    first = entries[at - 1]
    second = entries[at]
    if second.must_be_apart
        and second.sections.numbers().any(section => first.overlaps_in(section, second)) {
      fail Flag { problem: :unclear_overlap, span: first.span.through(second.span) }
    }
  }
}

fn Entry.overlaps_in(self, section: SectionNumber, other: Entry) -> Bool {
  (ours, theirs) = (@rects_in(section), other.rects_in(section))
  ours.any(rect => theirs.any(their => rect.overlaps(their)))
}

// Returns each entry's tracts in each of its sections.
pub fn tracts_of(entries: [Entry]) -> List<Tract> {
  claim if succeeds { are_tracts_of(entries, result) }
  claim if succeeds {
    every tract in result {
      any entry in entries { tract.section.township == entry.township }
    }
  }

  claim if succeeds and any entry in entries { entry.sections.numbers().size > 0 } {
    result.size > 0
  }

  claim if succeeds {
    every entry in entries { named_by(entry.parts) is not none }
  }

  claim if are_single(entries) { succeeds and match_up(entries, result) }

  var tracts = List<Tract>()
  for entry in entries { entry.add_tracts(edit tracts) }

  tracts
}

pub fn Entry.tracts(self) -> List<Tract> {
  var tracts = List<Tract>()
  @add_tracts(edit tracts)
  tracts
}

fn Entry.add_tracts(self, edit tracts: List<Tract>) {
  claim if succeeds {
    every section in @sections.numbers() { @fits(section) }
  }

  claim if succeeds {
    every tract: Tract {
      tracts.has(tract) == ((old tracts).has(tract) or @has_tract(tract))
    }
  }

  claim if succeeds { tracts.size >= old tracts.size + @sections.numbers().size }
  claim if @sections.numbers() is [number] and @lots is none and named_by(@parts) is some(only) {
    succeeds
      and tracts
        == old tracts + [Tract { section: Section { township: @township, number }, rect: only }]
  }

  @check_size()
  for number in @sections.numbers() {
    section = Section { township: @township, number }
    for rect in @rects_in(number) { tracts.push(Tract { section, rect }) }
  }
}

// Says whether the tracts are just what each entry names in each of its sections, where it fits.
pub spec fn are_tracts_of(entries: [Entry], tracts: [Tract]) -> Bool {
  (every entry in entries {
    every section in entry.sections.numbers() { entry.fits(section) }
  })
    and every tract: Tract {
      tracts.has(tract) == any entry in entries { entry.has_tract(tract) }
    }
}

spec fn Entry.has_tract(self, tract: Tract) -> Bool {
  tract.section.township == @township
    and @sections.numbers().has(tract.section.number)
    and @names(tract.section.number, tract.rect)
}

// Says whether the entry is exactly the ground of the tracts.
pub spec fn Entry.restates(self, tracts: [Tract]) -> Bool {
  every spot: Spot {
    named_in(tracts, spot) == any tract: Tract { @has_tract(tract) and tract.holds(spot) }
  }
}

// Flags a tract after "a/k/a" unless it's exactly the ground of the grants.
pub fn check_restatements(restatements: [Entry], grants: [Tract]) {
  claim if succeeds {
    every entry in restatements { entry.restates(grants) }
  }

  claim if restatements.size == 0 { succeeds }

  if restatements.is_empty() { return }

  granted = Ground.of(grants)
  for entry in restatements {
    restated = Ground.of(entry.tracts())
    if not restated.is_inside(granted) or not granted.is_inside(restated) {
      fail Flag { problem: :described_differently, span: entry.span }
    }
  }
}

// Says whether each entry is in just one section, has no lot or acreage, and isn't too small.
pub spec fn are_single(entries: [Entry]) -> Bool {
  every entry in entries {
    entry.sections.numbers().size == 1 and entry.is_plain() and named_by(entry.parts) is not none
  }
}

pub spec fn match_up(entries: [Entry], tracts: [Tract]) -> Bool {
  tracts.size == entries.size and every at, tract in tracts {
    tract.rect == named_by(entries[at].parts)
      and tract.section.township == entries[at].township
      and tract.section.number == entries[at].sections.numbers().first()
  }
}

// Returns the tracts that some entries except from the grants. An entry may leave out its section
// or its township, if only one of the grants' would fit.
pub fn exceptions_of(entries: [Entry], grants: [Entry]) -> List<Exception> {
  claim if entries.size == 0 { succeeds and result.size == 0 }
  claim if succeeds { are_exceptions_of(entries, result) }

  // No lot of a list is left in the land.
  claim if succeeds {
    every entry in entries {
      if entry.sections_among(grants) returns sections {
        every section in sections { entry.is_all_excepted(section, result) }
      }
    }
  }

  var exceptions = List<Exception>()
  for entry in entries {
    entry.check_size()
    entry.add_exceptions(entry.sections_among(grants), edit exceptions)
  }

  exceptions
}

fn Entry.add_exceptions(self, sections: [Section], edit exceptions: List<Exception>) {
  claim if succeeds {
    every exception: Exception {
      exceptions.has(exception)
        == ((old exceptions).has(exception) or @has_exception(sections, exception))
    }
  }

  claim if succeeds {
    every section in sections {
      @fits(section.number) and @is_all_excepted(section, exceptions)
    }
  }

  for section in sections {
    for rect in @rects_in(section.number) {
      exceptions.push(Exception { tract: Tract { section, rect }, span: @span })
    }
  }
}

spec fn Entry.has_exception(self, sections: [Section], exception: Exception) -> Bool {
  exception.span == @span
    and sections.has(exception.tract.section)
    and @names(exception.tract.section.number, exception.tract.rect)
}

// Says whether each exception is what an entry names in the section that it was placed in.
pub spec fn are_exceptions_of(entries: [Entry], exceptions: [Exception]) -> Bool {
  every exception in exceptions {
    any entry in entries {
      entry.fits(exception.tract.section.number)
        and entry.names(exception.tract.section.number, exception.tract.rect)
    }
  }
}

spec fn Entry.is_all_excepted(self, section: Section, exceptions: [Exception]) -> Bool {
  every piece: Rect {
    if @names(section.number, piece) {
      any exception in exceptions { exception.tract == Tract { section, rect: piece } }
    }
  }
}

// Returns the sections of the grants that an exception comes out of.
pub fn Entry.sections_among(self, grants: [Entry]) -> List<Section> {
  if @sections is :numbered(numbers) {
    return numbers.map(number => only_section(grants, self, number))
  }

  // "Said section" has to be the only one in any township, since the township that this was given
  // may be a later exception's.
  if @has_said_section {
    _ = only_section(grants, Entry { ..self, township: none }, none)
  }

  [only_section(grants, self, none)]
}

fn only_section(grants: [Entry], exception: Entry, wanted: SectionNumber?) -> Section {
  var found: Section? = none
  for grant in grants {
    if exception.township is not none and exception.township != grant.township { continue }
    for number in grant.sections.numbers() {
      if wanted is not none and wanted != number { continue }
      section = Section { township: grant.township, number }
      if found is some(other) and other != section {
        fail Flag {
          problem: if wanted is none { :missing_section } else { :missing_township },
          span: exception.span,
        }
      }

      found = section
    }
  }

  found else fail Flag { problem: :exception_outside, span: exception.span }
}
