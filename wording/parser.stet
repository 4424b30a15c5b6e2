// Parses a whole description into clauses.
//
// A section or a township either follows the tracts that are in it, as in "NE/4, SW/4 of Sec 12",
// or heads them, as in "Sec 12: NE/4, SW/4". A heading lasts until the next one.

import /land/survey { SectionNumber, Township }
import ./clauses { Clause }
import ./flag { Flag, Span }
import ./listing { Listing }
import ./parts { Chain }
import ./places
import ./reader { Reader }

type Parser {
  reader: Reader,
  grants: Listing = Listing(),
  section_heading: SectionHeading? = none,
  township_heading: Township? = none,
}

// "Sec 12:", or with a township of its own, "Sec 12-15S-20W:".
data SectionHeading { numbers: List<SectionNumber>, township: Township? }

// A clause whose grants, given as a range of the parser's, may not be placed yet.
data Draft { first_grant: Size, end_grant: Size, span: Span }

// `home` is the township of a description that names none.
pub fn parse(text: [u8], home: Township?) -> List<Clause> fails Flag {
  var parser = Parser { reader: Reader(text) }, drafts = List<Draft>()
  loop {
    drafts.push(parser.read_clause())
    if not parser.has_another_clause() { break }
  }

  parser.close_headings()
  parser.grants.finish(home)

  var clauses = List<Clause>()
  for draft in drafts {
    grants = listing.tracts_of(parser.grants.entries[draft.first_grant..draft.end_grant])
    clauses.push(Clause { grants, exceptions: [], span: draft.span })
  }

  clauses
}

fn Parser.read_clause(edit self) -> Draft {
  @read_headings()

  (start, first_grant) = (@reader.mark(), @grants.entries.size)
  @read_list()
  Draft { first_grant, end_grant: @grants.entries.size, span: @reader.span_since(start) }
}

// Moves past whatever ends a clause.
fn Parser.has_another_clause(edit self) -> Bool {
  if @reader.sees(:end) or @reader.eat_all([:period, :end]) or @reader.eat_all([:semicolon, :end]) {
    return false
  }

  if @reader.eat(:semicolon) {
    @reader.skip([:plus])
    return true
  }

  // A list only stops at a comma or an "and" if a heading comes next.
  if @eat_separator() or @reader.next().starts_line or @is_heading_next() { return true }
  fail @reader.stuck()
}

fn Parser.read_headings(edit self) {
  start = @reader.mark()
  if places.read_township(edit @reader) is some(township) {
    @close_headings()
    @grants.check_townships()
    @township_heading = township
    @reader.skip([:comma, :colon])
  }

  if @read_section_heading(needs_colon: false) is some(heading) {
    @close_section_heading()
    if heading.township is not none {
      if @township_heading is not none { fail @reader.flag(:mixed_order, start) }
      @grants.check_townships()
    }

    @section_heading = heading
  }
}

fn Parser.read_section_heading(edit self, needs_colon: Bool) -> SectionHeading? {
  start = @reader.mark()
  numbers = try places.read_sections(edit @reader)
  township = @read_trailing_township()
  is_tract_next = parts.is_next(@reader) or @reader.sees(:all) or @reader.sees(:the)
  if @reader.eat(:colon) or (is_tract_next and not needs_colon) {
    return SectionHeading { numbers, township }
  }

  @reader.rewind(start)
  none
}

fn Parser.is_heading_next(edit self) -> Bool {
  start = @reader.mark()
  is_next = @read_section_heading(needs_colon: true) is not none
  @reader.rewind(start)
  is_next
}

fn Parser.close_section_heading(edit self) {
  if @section_heading.take() is some(heading) {
    @grants.give_sections(heading.numbers)
    if heading.township is some(township) { @grants.give_township(township) }
  }

  @grants.check_sections()
}

fn Parser.close_headings(edit self) {
  @close_section_heading()
  if @township_heading.take() is some(township) { @grants.give_township(township) }
}

// Reads tracts that are added together by commas or "and".
fn Parser.read_list(edit self) {
  var previous: Chain? = none
  loop {
    previous = @read_tract(previous)
    @place_by_trailing_sections()
    @place_by_trailing_township()

    end = @reader.mark()
    if not @eat_separator() or @is_heading_next() {
      @reader.rewind(end)
      return
    }
  }
}

fn Parser.eat_separator(edit self) -> Bool {
  @reader.eat_all([:comma, :plus]) or @reader.eat(:comma) or @reader.eat(:plus)
}

// Reads a chain of parts, or a whole section, whose chain is empty. `previous` is the one before it
// in the same list.
fn Parser.read_tract(edit self, previous: Chain?) -> Chain {
  start = @reader.mark()
  follows_and = @reader.follows(:plus)
  is_waiting = @grants.awaits_sections()

  has_all = @reader.eat(:all)
  before_filler = @reader.mark()
  if has_all { @reader.skip([:of]) }
  has_the = @reader.eat(:the)

  var chain = Chain { parts: [] }
  if parts.is_next(@reader) {
    chain = parts.read_chain(edit @reader)

    // "NE/4, NW/4, all of the SW/4" may add the SW/4, or say where the others are.
    if has_all and is_waiting and not follows_and { fail @reader.flag(:unclear_whole, start) }

    is_bare_and = follows_and and not has_the and not has_all
    if is_bare_and and is_waiting and previous is some(before) and may_share_an_of(before, chain) {
      fail @reader.flag(:unclear_and, start)
    }
  } else if has_all or places.is_section_next(edit @reader) {
    @reader.rewind(before_filler)

    // "NE/4, all of Sec 12" and "NE/4 of Sec 11 and Sec 12" may mean just the NE/4 of Sec 12.
    follows_part = previous is some(before) and not before.parts.is_empty()
    if is_waiting or (follows_part and not has_all) { fail @reader.flag(:unclear_whole, start) }
  } else {
    fail @reader.stuck()
  }

  @grants.push(chain.parts, @reader.span_since(start))
  chain
}

// In "NE/4 and NW/4 of SW/4" or "N/2 of NE/4 and SE/4", the "of" may reach across the "and".
fn may_share_an_of(first: Chain, second: Chain) -> Bool {
  (first.parts.size == 1 and second.spells_of) or (first.spells_of and second.parts.size == 1)
}

fn Parser.place_by_trailing_sections(edit self) {
  before = @reader.mark()
  @skip_lead_in()
  start = @reader.mark()
  if @is_heading_next() { return @reader.rewind(before) }
  numbers = places.read_sections(edit @reader) else return @reader.rewind(before)

  if @section_heading is not none { fail @reader.flag(:mixed_order, start) }
  @grants.give_sections(numbers)
}

fn Parser.place_by_trailing_township(edit self) {
  start = @reader.mark()
  township = @read_trailing_township() else return

  @close_section_heading()
  if @township_heading is not none or not @grants.awaits_township() {
    fail @reader.flag(:mixed_order, start)
  }

  @grants.give_township(township)
}

fn Parser.read_trailing_township(edit self) -> Township? {
  // Where townships are headings, one that starts a line is the next heading.
  if @township_heading is not none and @reader.next().starts_line { return none }

  start = @reader.mark()
  @skip_lead_in()
  township = places.read_township(edit @reader)
  if township is none { @reader.rewind(start) }
  township
}

// Moves past what may come before a trailing section or township, such as "of" or "; all in".
fn Parser.skip_lead_in(edit self) {
  if not @reader.eat_all([:semicolon, :all, :located_in]) and not @reader.eat(:dash) {
    @reader.skip([:comma])
    _ = @reader.eat(:of) or @reader.eat(:located_in) or @reader.eat_all([:all, :located_in])
  }

  @reader.skip([:the])
}
