// Parses a whole description into clauses. Leaving out small words and punctuation, the grammar is:
//
//     description = clause, and more after a semicolon or a line break, or at a heading
//     clause      = [headings] list {"a/k/a" tract} {"less" list}
//                 | "less" list {"less" list}
//     list        = tract, and more after a comma or "and"
//     tract       = (parts | lots | a whole section) [sections] [township]
//
// Stated acreages are set aside first, and each is given to its tract as the parser passes the spot
// where it stood. Each clause is left as a draft until all of the description has been read.

part parser/placing, proofs/parser

import /land/rect { Part }
import /land/survey { SectionNumber, Township }
import ./acreage { AcreagePhrase, Separated }
import ./clauses { Clause, townships_agree }
import ./draft { Draft, RunOnHeading }
import ./flag { Flag, Span }
import ./listing { Entry, Listing, Sections }
import ./lots { Lots, TractName }
import ./parts { Chain }
import ./places
import ./plain { PlainList }
import ./reader { Mark, Reader }
import ./tokens { Synonym }
import ./unclear

type Parser {
  reader: Reader,
  acreages_ahead: List<AcreagePhrase>,  // The next one is last
  grants: Listing = Listing(),  // Those of every clause so far, since a place reaches back to them
  clause: OpenClause = OpenClause { first_grant: 0 },
  section_heading: SectionHeading? = none,
  township_heading: Township? = none,
  last_whole: Span? = none,  // The last grant or restatement, if that's a whole section
} where clause.first_grant <= grants.entries.size
  claim @grants.loses_no_entry()
  claim if @section_heading is some(heading) { heading.numbers.size > 0 }

// What's known of the clause that's being read. Each clause starts with a new one.
data OpenClause {
  first_grant: Size,  // Where its own grants begin among the parser's
  restatements: List<Entry> = [],
  exceptions: Listing = Listing(),
  excepting_word: Synonym? = none,      // The "less" or "except" before its first exception
  has_exception_in_full: Bool = false,  // Whether it has an exception with no "thereof"
  comma_pair: Span? = none,
  run_on_heading: RunOnHeading? = none,
}

fn OpenClause.last_restatement(self) -> edit Entry {
  @restatements.last() else panic("a restatement is listed before its place is read")
}

// What a tract does in its clause.
type Role = grant | restatement | exception

// One tract of a list, without its section or township.
data Item { name: TractName, has_all: Bool, start: Mark, end: Mark }

fn Item.is_whole(self) -> Bool { @name.chain.parts.is_empty() and @name.lots is none }

// A whole section that doesn't say "All" has no words but its place.
fn Item.has_words(self) -> Bool { @start != @end }

// `home` is the township of a description that names none.
pub fn parse(text: [u8], home: Township?) -> List<Clause> fails Flag {
  claim if unclear.is_anywhere_in(tokens.split(text)) { fails }

  // A plain list grants one tract for each chain between its commas. It's only flagged if one is
  // too small, or it has "said".
  spec meant = plain.list_in(tokens.split(text))
  claim if meant is some(list) and list.fits() and not plain.has_said(tokens.split(text)) {
    succeeds
  }

  claim if meant is some(list) and succeeds {
    result.size == 1
      and list.names(result[0].grants, home)
      and result[0].exceptions.size == 0
      and result[0].acreages.size == 0
      and (result[0].comma_pair is none) == (list.chains.size == 1)
  }

  claim if succeeds { result.size > 0 and result[0].grants.size > 0 }

  // Either every tract gets a township or none does, and with a home township they all do.
  claim if succeeds {
    townships_agree(result, are_named: true)
      or (home is none and townships_agree(result, are_named: false))
  }

  Separated { acreages, rest } = acreage.set_aside(text)
  var parser = Parser { reader: Reader.of(rest), acreages_ahead: acreages.reversed() }
  var drafts = List<Draft>()
  loop {
    invariant parser.reader.is_clear_or_stuck()
    invariant if drafts.first() is some(first) {
      first.first_grant < first.end_grant
    } else {
      parser.grants.entries.size == 0
    }

    invariant if meant is some(list) { drafts.size == 0 and parser.plain_list_ahead() == list }

    drafts.push(parser.read_clause())
    if not parser.has_another_clause() { break }
  }

  if parser.acreages_ahead.last() is some(stray) { fail stray.flag(:misplaced_acreage) }
  parser.close_headings()
  parser.grants.finish(home)
  parsed = draft.clauses_of(drafts, parser.grants.entries)
  prove if meant is not none { listing.are_single(parser.grants.entries) }
  if parser.reader.tokens.any(token => token.is_said()) {
    draft.check_said(drafts, parser.grants.entries)
  }

  parsed
}

fn Parser.read_clause(edit self) -> Draft {
  claim if succeeds and (old @reader).is_clear_or_stuck() { @reader.is_clear() }

  claim if old @grants.entries.size == 0 and (old self).plain_list_ahead() is some(list) {
    succeeds
      and @has_read(list)
      and result.first_grant == 0
      and result.end_grant == list.chains.size
      and result.restatements.size == 0
      and result.exceptions.size == 0
      and (result.comma_pair is none) == (list.chains.size == 1)
  }

  claim if succeeds and old @grants.entries.size == 0 { result.first_grant < result.end_grant }

  // A clause that begins with "less" excepts from those before it.
  only_excepts = @reader.sees(:less) and not @grants.entries.is_empty()
  if not only_excepts { @read_headings() }

  start = @reader.mark()
  if not only_excepts {
    @read_list(:grant)
    @read_restatements()
  }

  spec after_grants = self
  while @eat_less() {
    invariant if (old @reader).is_clear_or_stuck() { @reader.is_clear() }
    invariant if after_grants.reader.peek(0) is :end { identical(self, after_grants) }

    @read_list(:exception)
  }

  @close_clause(start)
}

// Returns the clause that has been read since the mark, and opens the next.
fn Parser.close_clause(edit self, start: Mark) -> Draft {
  end_grant = @grants.entries.size
  closed = replace(edit @clause, OpenClause { first_grant: end_grant })
  Draft {
    first_grant: closed.first_grant,
    end_grant,
    restatements: closed.restatements,
    exceptions: closed.exceptions.entries,
    span: @reader.span_since(start),
    comma_pair: closed.comma_pair,
    run_on_heading: closed.run_on_heading,
  }
}

fn Parser.read_restatements(edit self) {
  claim if succeeds and (old @reader).is_clear() { @reader.is_clear() }

  claim if (old @reader).peek(0) is :end { succeeds and identical(self, old self) }
  claim @grants.entries.size >= old @grants.entries.size

  loop {
    invariant if (old @reader).is_clear() { @reader.is_clear() }
    invariant if (old @reader).peek(0) is :end { identical(self, old self) }

    end = @reader.mark()
    @reader.skip([:comma])
    start = @reader.mark()
    if not @reader.eat_aka() { return @reader.rewind(end) }

    // In "Lot 1 Sec 1, a/k/a NE NE", the restatement needn't repeat the place.
    item = @read_tract(:restatement, none)
    if item.has_words() { @pass_acreages(:restatement) }
    @check_all_in(item.end)
    @place_by_trailing_sections(:restatement)
    @pass_acreages(:restatement)
    @place_by_trailing_township(:restatement)
    @pass_acreages(:restatement)

    // A further tract may be a grant, or more of the restatement.
    if @has_another_tract(item) { fail @reader.flag(:misplaced_restatement, start) }
  }
}

// Moves past "less", ", except" or "and less and except:".
fn Parser.eat_less(edit self) -> Bool {
  claim if succeeds and (old @reader).is_clear() { @reader.is_clear() }

  claim if succeeds and not result { identical(self, old self) }
  claim if (old @reader).peek(0) is :end { succeeds and not result }

  before = @reader.mark()
  _ = @reader.eat_separator()
  (start, word, follows_and) = (@reader.mark(), @reader.next().synonym, @reader.follows_and())
  if not @reader.eat(:less) {
    @reader.rewind(before)
    return false
  }

  _ = @reader.eat_all([:conjunction, :less])

  // "Less the NE/4 except the SW/4" may keep the NE/4's own SW/4.
  if @clause.excepting_word is none { @clause.excepting_word = word }
  if word != @clause.excepting_word and not follows_and {
    fail @reader.flag(:unclear_exception, start)
  }

  @reader.skip([:colon])
  true
}

// Moves past whatever ends a clause.
fn Parser.has_another_clause(edit self) -> Bool {
  claim if succeeds and (old @reader).is_clear() {
    if result {
      @reader.is_clear_or_stuck()
    } else {
      @reader.is_clear() and @reader.peek(0) is :end
    }
  }

  claim if (old @reader).peek(0) is :end { succeeds and not result and identical(self, old self) }

  if @reader.sees(:end) or @reader.eat_all([:period, :end]) or @reader.eat_all([:semicolon, :end]) {
    return false
  }

  if @reader.eat(:semicolon) {
    @reader.skip([:conjunction])
    return true
  }

  // A list only stops at a comma or an "and" if a heading comes next.
  if @reader.eat_separator() or @reader.next().starts_line or @is_heading_next() { return true }
  fail @reader.stuck()
}

fn Parser.is_tract_next(self) -> Bool {
  parts.is_next(@reader) or @reader.sees(:all) or @reader.sees(:the)
}

// Reads tracts that are added together by commas or "and".
fn Parser.read_list(edit self, role: Role) {
  claim if succeeds and (old @reader).is_clear_or_stuck() { @reader.is_clear() }

  spec meant = if role is :grant and old @grants.entries.size == 0 {
    (old self).plain_list_ahead()
  } else {
    none
  }

  claim if meant is some(list) { succeeds and @has_read(list) }
  claim if meant is some(list) { (@clause.comma_pair is none) == (list.chains.size == 1) }

  claim if succeeds and role is :grant { @grants.entries.size > old @grants.entries.size }

  // A heading lasts until the next one, whatever the tracts under it say.
  claim @section_heading?.numbers == (old @section_heading)?.numbers
  claim @township_heading == old @township_heading

  var previous: Item? = none
  loop {
    invariant if (old @reader).is_clear_or_stuck() { @reader.is_clear_or_stuck() }
    invariant @section_heading?.numbers == (old @section_heading)?.numbers
    invariant if meant is not none { @continues_plainly(previous) }
    invariant if meant is some(whole) {
      @plain_list_ahead() is some(rest)
        and whole.chains == @chains() + rest.chains
        and whole.section == rest.section
    }

    follows_comma = @reader.follows(:comma)
    item = @read_tract(role, previous)
    if item.has_words() { @pass_acreages(role) }

    // In a plain list, a comma leads to more of it.
    prove if meant is some(whole) and @reader.peek(0) is :comma {
      @sees_comma_and_part()
        and plain.list_at(@reader.tokens, @reader.at + 1) is some(rest)
        and whole.chains == @chains() + rest.chains
        and whole.section == rest.section
    }

    // Otherwise only its section is left.
    prove if meant is some(whole) and @reader.peek(0) is not :comma {
      whole.chains == @chains()
        and plain.last_section_at(@reader.tokens, @reader.at) == whole.section
    }

    @place_by_trailing_sections(role)
    @pass_acreages(role)
    has_section = @reader.count_since(item.end) > 0
    if follows_comma and not has_section and previous is some(before) and may_head(before, item) {
      fail @reader.flag(:unclear_heading, before.start)
    }

    if role is :exception { @check_township_after_exception() }
    @place_by_trailing_township(role)
    @pass_acreages(role)
    if role is :exception {
      @check_lines_after(item)
      @clause.run_on_heading = @run_on_heading_after(item)
    }

    if not @has_another_tract(item) { return }
    previous = item
  }
}

// Gives the last tract the acreages that were stated up to here, which is the end of its name, its
// sections or its township. One from the middle of those, or from before the tract, is flagged.
fn Parser.pass_acreages(edit self, role: Role) {
  claim if succeeds { identical(@reader, old @reader) }
  claim @grants.entries.size == old @grants.entries.size
  claim if old @acreages_ahead.size == 0 { succeeds and identical(self, old self) }

  while @acreages_ahead.last() is some(next) and next.at <= @reader.at {
    if next.at < @reader.at and not places.is_only_tail_since(edit @reader, Mark(next.at)) {
      fail next.flag(:misplaced_acreage)
    }

    match role {
      :grant => @grants.give_acreage(next)
      :restatement => @clause.last_restatement().acreages.push(next)
      :exception => @clause.exceptions.give_acreage(next)
    }

    _ = @acreages_ahead.pop()
  }
}

// Moves past the comma or "and" after a tract, if its list goes on.
fn Parser.has_another_tract(edit self, last: Item) -> Bool {
  end = @reader.mark()
  is_listed = @reader.eat_separator()

  // After a section that doesn't say "All", a bare space may be a comma that was left out.
  if not is_listed and (last.has_words() or @reader.next().starts_line) { return false }
  if @reader.sees(:less) or @reader.eat_aka() {
    @reader.rewind(end)
    return false
  }

  if not @is_heading_next() { return is_listed }

  // "Sec 11, Sec 12: NE/4" may be one heading for both sections.
  @reader.rewind(end)
  if last.is_whole() and @section_heading is none { fail @reader.flag(:unclear_whole, last.start) }
  false
}

// In "Sec 11, NE/4; SW/4 Sec 12", the Sec 11 may only be a heading for the NE/4.
fn may_head(first: Item, second: Item) -> Bool {
  first.is_whole() and not first.has_all and not second.is_whole()
}

// Reads parts, lots or a whole section. `previous` is the one before it in the same list.
fn Parser.read_tract(edit self, role: Role, previous: Item?) -> Item {
  claim if succeeds and (old @reader).is_clear_or_stuck() { @reader.is_clear() }

  claim if role is :grant
      and (old self).is_in_plain_list()
      and (old self).continues_plainly(previous)
      and (old @reader).peek(-1) is not :conjunction
      and plain.tract_at(old @reader.tokens, old @reader.at) is some(meant) {
    succeeds
      and @reader.at == meant.end
      and @is_in_plain_list()
      and @chains() == (old self).chains() + [meant.parts]
      and not result.is_whole()
      and @reader.count_since(result.end) == 0
  }

  start = @reader.mark()
  follows_conjunction = @reader.follows(:conjunction)
  has_one_joiner = previous is some(before) and @reader.count_since(before.end) == 1
  follows_only_and = has_one_joiner and @reader.follows_and()
  follows_only_comma = has_one_joiner and @reader.follows(:comma)
  is_waiting = match role {
    :grant => @grants.awaits_sections()
    :restatement => false
    :exception => previous is not none and @clause.exceptions.awaits_sections()
  }

  has_all = @reader.eat(:all)
  before_filler = @reader.mark()
  starts_line = @reader.next().starts_line
  has_of = has_all and @reader.eat(:of)
  has_the = @reader.eat(:the)

  var name = TractName {}, must_be_apart = false
  if parts.is_next(@reader) {
    // "All" and "NE/4" on separate lines may be a list, or "all the NE/4" that was wrapped.
    if has_all and starts_line and not has_of {
      fail @reader.flag(:unclear_line_break, before_filler)
    }

    name = lots.read_name(edit @reader)

    // "NE/4, NW/4, all of the SW/4" may add the SW/4, or say where the others are.
    if has_all and is_waiting and not follows_conjunction {
      fail @reader.flag(:unclear_whole, start)
    }

    if previous is some(before) and not has_all {
      if follows_conjunction and not has_the and is_waiting and may_share_an_of(before.name, name) {
        fail @reader.flag(:unclear_and, start)
      }

      if follows_only_and and role is :grant and may_be_cut_short(before.name, name) {
        // A lot's ground isn't known until it has its section.
        must_be_apart = before.name.lots is not none or name.lots is not none
        if not must_be_apart and share_ground(before.name.chain, name.chain) {
          fail @reader.flag(:unclear_overlap, before.start)
        }
      }

      if follows_only_comma and not before.is_whole() and @clause.comma_pair is none {
        @clause.comma_pair = @reader.span_since(before.start)
      }
    }

    if @clause.comma_pair is none { @clause.comma_pair = name.lots?.parentheses?.comma_pair }
  } else if has_all or places.is_section_next(edit @reader) {
    @reader.rewind(before_filler)

    // A heading starts a clause of grants, which would turn "less Sec 12: NE/4" inside out. But
    // "Sec 11: All" is finished, so the next heading may follow it.
    is_finished = has_all and role is not :exception and @section_heading is not none
    if not is_finished and @is_heading_next() { fail @reader.flag(:misplaced_word, @reader.mark()) }

    // "NE/4, all of Sec 12" and "NE/4 of Sec 11 and Sec 12" may mean just the NE/4 of Sec 12.
    follows_part = previous is some(before) and not before.is_whole()
    if is_waiting or (follows_part and not has_all) { fail @reader.flag(:unclear_whole, start) }
    @check_all_in(start)
  } else {
    fail @reader.stuck()
  }

  // In "Sec 11, All; SW/4 Sec 12", the "All" mustn't wait for the section of the next grant.
  if role is :grant
      and @section_heading is none
      and @grants.awaits_sections()
      and @last_whole is some(whole) {
    fail Flag { problem: :unplaced_all, span: whole }
  }

  (end, span) = (@reader.mark(), @reader.span_since(start))
  match role {
    :grant => @grants.push(name, span, must_be_apart)
    :restatement => @clause.restatements.push(Entry(name, span))
    :exception => @push_exception(name, start)
  }

  item = Item { name, has_all, start, end }
  if role is not :exception {
    @last_whole = if item.is_whole() { span } else { none }
  }

  item
}

// "NE/4 Sec 12, all in Sec 12" grants no section, and has no tract left to place. This flags such a
// phrase at the mark.
fn Parser.check_all_in(edit self, from: Mark) {
  claim if succeeds { identical(self, old self) }

  lacks_section = @section_heading is none and @grants.awaits_sections()
  if @grants.entries.is_empty() or lacks_section { return }

  before = @reader.mark()
  @reader.rewind(from)
  @reader.skip([:semicolon, :comma])
  start = @reader.mark()
  if @reader.eat_all([:all, :located_in]) or @reader.eat_all([:all, :comma, :located_in]) {
    flag = @reader.flag(:unclear_all_in, start)
    @reader.skip([:the])
    if places.is_section_next(edit @reader) { fail flag }
  }

  @reader.rewind(before)
}

// In "NE/4 less the N/2 thereof", the exception is the N/2 of the NE/4.
fn Parser.push_exception(edit self, name: TractName, start: Mark) {
  // In "NE/4 of Secs 1 and 2 less the N/2 thereof and the SE/4 NE/4 of Sec 1", the "thereof" may be
  // for both sections, so it mustn't take the one that follows this exception.
  if not @clause.has_exception_in_full { @clause.exceptions.give_sections(:of_grants) }

  if not @reader.eat(:thereof) {
    @clause.has_exception_in_full = true
    return @clause.exceptions.push(name, @reader.span_since(start))
  }

  // In "less the N/2 and the SE/4 thereof", the "thereof" may be for both.
  if @clause.has_exception_in_full { fail @reader.flag(:unclear_thereof, start) }
  [outer] = @grants.entries[@clause.first_grant..] else fail @reader.flag(:unclear_thereof, start)
  if outer.lots is some(granted) and granted.numbers.size > 1 {
    fail @reader.flag(:unclear_thereof, start)
  }

  // A lot never moves, so "Lot 1 thereof" is just Lot 1.
  span = @reader.span_since(start)
  if name.lots is not none { return @clause.exceptions.push(name, span) }

  chain = Chain { ..name.chain, parts: name.chain.parts + outer.parts }
  lot = outer.lots.map(granted => Lots { numbers: granted.numbers, span: granted.span })
  @clause.exceptions.push(TractName { chain, lots: lot }, span)
}

// In "NE/4 and NW/4 of SW/4" or "N/2 of NE/4 and SE/4", the "of" may reach across the "and".
fn may_share_an_of(first: TractName, second: TractName) -> Bool {
  if first.is_whole_lots() { return false }
  if first.part_count() == 1 and second.spells_of() { return true }

  // "S/2 of the NE/4 and Lot 2" adds, but "N/2 of Lot 1 and Lot 2" may be the half of both.
  if second.is_whole_lots() { return first.lots is not none and first.chain.spells_of }
  first.spells_of() and second.part_count() == 1
}

// A deed seldom grants ground twice, so if the two share any, as in "N/2 and the SE/4 of the NE/4",
// the N/2 may be the NE/4's.
fn may_be_cut_short(first: TractName, second: TractName) -> Bool {
  not first.is_whole_lots()
    and not second.is_whole_lots()
    and second.part_count() > first.part_count()
}

// The chains are in the same section. One that's too small is flagged later.
fn share_ground(first: Chain, second: Chain) -> Bool {
  rect.of_parts(first.parts) is some(first_rect)
    and rect.of_parts(second.parts) is some(second_rect)
    and first_rect.overlaps(second_rect)
}

// Under another township's heading, "less NE NE, T15S R20W Sec 3: N/2" may give the exception's
// township, or begin the next heading.
fn Parser.check_township_after_exception(edit self) {
  claim if succeeds { identical(self, old self) }

  heading = @township_heading else return
  before = @reader.mark()
  @skip_lead_in()
  start = @reader.mark()
  if not @reader.has_break_since(before)
      and places.read_township(edit @reader) is some(township)
      and township != heading {
    (end, flag) = (@reader.mark(), @reader.flag(:unclear_township, start))
    _ = @reader.eat_separator()
    if not @reader.has_break_since(end) and @is_heading_next() { fail flag }
  }

  @reader.rewind(before)
}

// Under "Secs 11 and 12", a line of just "Sec 12" between an exception and a grant may say where
// the exception is, or head the grant. This tries each line that starts in the exception's place,
// which has been read, or straight after it.
fn Parser.check_lines_after(edit self, exception: Item) {
  claim if succeeds { identical(self, old self) }

  if @section_heading?.numbers is not some([_, _, ..]) { return }

  before = @reader.mark()
  _ = @reader.eat_separator()
  for start in @reader.line_starts_since(exception.end) {
    @reader.rewind(start)
    if @eat_line_of_sections() and @is_tract_next() {
      fail @reader.flag(:unclear_section_line, start)
    }
  }

  @reader.rewind(before)
}

// Moves past a line that only names sections, with any township before or after them. In any other
// line, this may stop anywhere.
fn Parser.eat_line_of_sections(edit self) -> Bool {
  if places.read_township(edit @reader) is not none {
    @reader.skip([:comma])
    if @reader.next().starts_line { return false }
  }

  @reader.skip([:the])
  if places.read_sections(edit @reader) is none { return false }
  _ = @read_trailing_township()
  @reader.next().starts_line
}

// Looks past the last exception, once its place has been read.
fn Parser.run_on_heading_after(edit self, exception: Item) -> RunOnHeading? {
  claim if succeeds { identical(self, old self) }

  if not @clause.exceptions.awaits_sections() or @reader.has_semicolon_since(exception.end) {
    return none
  }

  before = @reader.mark()
  _ = @reader.eat_separator()
  start = @reader.mark()
  next = @read_section_heading(needs_colon: true)
  span = @reader.span_since(start)
  @reader.rewind(before)

  // In "less NE NE, T15S R20W Secs 12, 13: NE/4", the township sets the heading off.
  heading = try next
  if not @clause.exceptions.awaits_township() and heading.township is none { return none }
  [first, _, ..] = heading.numbers else return none
  RunOnHeading { first, span }
}
