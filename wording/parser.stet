// Parses a whole description into clauses. Leaving out small words and punctuation, the grammar is:
//
//     description = clause, and more after a semicolon or a line break, or at a heading
//     clause      = [headings] list {"a/k/a" tract} {"less" list}
//                 | "less" list {"less" list}
//     list        = tract, and more after a comma or "and"
//     tract       = (parts | lots | a whole section) [sections] [township]
//
// Stated acreages are set aside first, and each is given to its tract as the parser passes the spot
// where it stood. Each clause is left as a draft until all of the description has been read.

part parser/doubts, parser/placing, proofs/parser

import /land/rect { Part }
import /land/survey { SectionNumber, Township }
import ./acreage { AcreagePhrase, Separated }
import ./clauses { Clause, townships_agree }
import ./draft { Draft, RunOnHeading }
import ./flag { Flag, Span }
import ./listing { Entry, Listing, Sections }
import ./lots { Lots, TractName }
import ./parts { Chain }
import ./places
import ./plain { PlainList }
import ./reader { Mark, Reader }
import ./tokens { Synonym }
import ./unclear

type Parser {
  reader: Reader,
  acreages_ahead: List<AcreagePhrase>,  // The next one is last
  grants: Listing = Listing(),  // Those of every clause so far, since a place reaches back to them
  clause: OpenClause = OpenClause { first_grant: 0 },
  section_heading: SectionHeading? = none,
  township_heading: Township? = none,
  last_whole: Span? = none,  // The last grant or restatement, if that's a whole section
} where clause.first_grant <= grants.entries.size
  claim @grants.loses_no_entry()
  claim if @section_heading is some(heading) { heading.numbers.size > 0 }

// What's known of the clause that's being read. Each clause starts with a new one.
data OpenClause {
  first_grant: Size,  // Where its own grants begin among the parser's
  restatements: List<Entry> = [],
  exceptions: Listing = Listing(),
  excepting_word: Synonym? = none,      // The "less" or "except" before its first exception
  has_exception_in_full: Bool = false,  // Whether it has an exception with no "thereof"
  comma_pair: Span? = none,
  run_on_heading: RunOnHeading? = none,
}

fn OpenClause.last_restatement(self) -> edit Entry {
  @restatements.last() else panic("a restatement is listed before its place is read")
}

// What a tract does in its clause.
type Role = grant | restatement | exception

// One tract of a list, without its section or township.
data Item {
  role: Role,
  joiner: Joiner,
  has_all: Bool,
  has_the: Bool,
  name: TractName,
  start: Mark,
  end: Mark,
}

// What comes straight before a tract, or before "less". "&" counts as "and".
type Joiner = comma | word_and | word_plus | other

fn Item.is_whole(self) -> Bool { @name.chain.parts.is_empty() and @name.lots is none }

// A whole section that doesn't say "All" has no words but its place.
fn Item.has_words(self) -> Bool { @start != @end }

// Says whether its joiner is all that's between it and the earlier tract.
fn Item.adjoins(self, earlier: Item) -> Bool { @start.count_since(earlier.end) == 1 }

// `home` is the township of a description that names none.
pub fn parse(text: [u8], home: Township?) -> List<Clause> fails Flag {
  claim if unclear.is_anywhere_in(tokens.split(text)) { fails }

  // A plain list grants one tract for each chain between its commas. It's only flagged if one is
  // too small, or it has "said".
  spec meant = plain.list_in(tokens.split(text))
  claim if meant is some(list) and list.fits() and not plain.has_said(tokens.split(text)) {
    succeeds
  }

  claim if meant is some(list) and succeeds {
    result.size == 1
      and list.names(result[0].grants, home)
      and result[0].exceptions.size == 0
      and result[0].acreages.size == 0
      and (result[0].comma_pair is none) == (list.chains.size == 1)
  }

  claim if succeeds { result.size > 0 and result[0].grants.size > 0 }

  // Either every tract gets a township or none does, and with a home township they all do.
  claim if succeeds {
    townships_agree(result, are_named: true)
      or (home is none and townships_agree(result, are_named: false))
  }

  Separated { acreages, rest } = acreage.set_aside(text)
  var parser = Parser { reader: Reader.of(rest), acreages_ahead: acreages.reversed() }
  var drafts = List<Draft>()
  loop {
    invariant parser.reader.is_clear_or_stuck()
    invariant if drafts.first() is some(first) {
      first.first_grant < first.end_grant
    } else {
      parser.grants.entries.size == 0
    }

    invariant if meant is some(list) { drafts.size == 0 and parser.plain_list_ahead() == list }

    drafts.push(parser.read_clause())
    if not parser.eat_clause_separator() { break }
  }

  if parser.acreages_ahead.last() is some(stray) { fail stray.flag(:misplaced_acreage) }
  parser.close_headings()
  parser.grants.finish(home)

  for edit clause in drafts { clause.place_restatements(parser.grants.entries) }
  parsed = draft.clauses_of(drafts, parser.grants.entries)
  prove if meant is not none { listing.are_single(parser.grants.entries) }
  if parser.reader.tokens.any(token => token.is_said()) {
    draft.check_said(drafts, parser.grants.entries)
  }

  parsed
}

fn Parser.read_clause(edit self) -> Draft {
  claim if succeeds and (old @reader).is_clear_or_stuck() { @reader.is_clear() }

  claim if old @grants.entries.size == 0 and (old self).plain_list_ahead() is some(list) {
    succeeds
      and @has_read(list)
      and result.first_grant == 0
      and result.end_grant == list.chains.size
      and result.restatements.size == 0
      and result.exceptions.size == 0
      and (result.comma_pair is none) == (list.chains.size == 1)
  }

  claim if succeeds and old @grants.entries.size == 0 { result.first_grant < result.end_grant }

  // A clause that begins with "less" excepts from those before it.
  only_excepts = @reader.sees(:less) and not @grants.entries.is_empty()
  if not only_excepts { @read_headings() }

  start = @reader.mark()
  if not only_excepts {
    @read_list(:grant)
    @read_restatements()
  }

  spec after_grants = self
  while @eat_less() {
    invariant if (old @reader).is_clear_or_stuck() { @reader.is_clear() }
    invariant if after_grants.reader.peek(0) is :end { identical(self, after_grants) }

    @read_list(:exception)
  }

  @close_clause(start)
}

// Returns the clause that has been read since the mark, and opens the next.
fn Parser.close_clause(edit self, start: Mark) -> Draft {
  end_grant = @grants.entries.size
  closed = replace(edit @clause, OpenClause { first_grant: end_grant })
  Draft {
    first_grant: closed.first_grant,
    end_grant,
    restatements: closed.restatements,
    exceptions: closed.exceptions.entries,
    span: @reader.span_since(start),
    comma_pair: closed.comma_pair,
    run_on_heading: closed.run_on_heading,
  }
}

fn Parser.read_restatements(edit self) {
  claim if succeeds and (old @reader).is_clear() { @reader.is_clear() }

  claim if (old @reader).peek(0) is :end { succeeds and identical(self, old self) }
  claim @grants.entries.size >= old @grants.entries.size

  loop {
    end = @reader.mark()
    @reader.skip([:comma])
    start = @reader.mark()
    if not @reader.eat_aka() { return @reader.rewind(end) }

    item = @read_placed_tract(:restatement, none)

    // A further tract may be a grant, or more of the restatement.
    if @eat_tract_separator() { fail @reader.flag(:misplaced_restatement, start) }
    @check_end_of_list(item)
  }
}

// Moves past "less", ", except" or "and less and except:".
fn Parser.eat_less(edit self) -> Bool {
  claim if succeeds and (old @reader).is_clear() { @reader.is_clear() }

  claim if succeeds and not result { identical(self, old self) }
  claim if (old @reader).peek(0) is :end { succeeds and not result }

  before = @reader.mark()
  _ = @reader.eat_separator()
  (start, word, joiner) = (@reader.mark(), @reader.next().synonym, @last_joiner())
  if not @reader.eat(:less) {
    @reader.rewind(before)
    return false
  }

  _ = @reader.eat_all([:conjunction, :less])
  if @clause.excepting_word is none { @clause.excepting_word = word }
  @check_excepting_word(word, joiner, start)

  @reader.skip([:colon])
  true
}

// Moves past whatever ends a clause, and returns false if that ends the description too. Anything
// else here is flagged.
fn Parser.eat_clause_separator(edit self) -> Bool {
  claim if succeeds and (old @reader).is_clear() {
    if result {
      @reader.is_clear_or_stuck()
    } else {
      @reader.is_clear() and @reader.peek(0) is :end
    }
  }

  claim if (old @reader).peek(0) is :end { succeeds and not result and identical(self, old self) }

  if @reader.sees(:end) or @reader.eat_all([:period, :end]) or @reader.eat_all([:semicolon, :end]) {
    return false
  }

  if @reader.eat(:semicolon) {
    @reader.skip([:conjunction])
    return true
  }

  // A list only stops at a comma or an "and" if a heading comes next.
  if @reader.eat_separator() or @reader.next().starts_line or @is_heading_next() { return true }
  fail @reader.stuck()
}

// Reads tracts that are added together by commas or "and".
fn Parser.read_list(edit self, role: Role) {
  claim if succeeds and (old @reader).is_clear_or_stuck() { @reader.is_clear() }

  spec meant = if role is :grant and old @grants.entries.size == 0 {
    (old self).plain_list_ahead()
  } else {
    none
  }

  claim if meant is some(list) { succeeds and @has_read(list) }
  claim if meant is some(list) { (@clause.comma_pair is none) == (list.chains.size == 1) }

  claim if succeeds and role is :grant { @grants.entries.size > old @grants.entries.size }

  // A heading lasts until the next one, whatever the tracts under it say.
  claim @section_heading?.numbers == (old @section_heading)?.numbers
  claim @township_heading == old @township_heading

  var previous: Item? = none
  loop {
    invariant if (old @reader).is_clear_or_stuck() { @reader.is_clear_or_stuck() }
    invariant @section_heading?.numbers == (old @section_heading)?.numbers
    invariant if meant is not none { @continues_plainly(previous) }
    invariant if meant is some(whole) {
      @plain_list_ahead() is some(rest)
        and whole.chains == @chains() + rest.chains
        and whole.section == rest.section
    }

    item = @read_placed_tract(role, previous)
    if not @eat_tract_separator() { return @check_end_of_list(item) }
    previous = item
  }
}

// Moves past the comma or "and" after a tract, if its list goes on.
fn Parser.eat_tract_separator(edit self) -> Bool {
  end = @reader.mark()
  if not @reader.eat_separator() { return false }

  ends_list = @reader.sees(:less) or @reader.eat_aka() or @is_heading_next()
  if ends_list { @reader.rewind(end) }
  not ends_list
}

// Reads a tract, with any sections, township and acreages that follow it. `previous` is the one
// before it in the same list.
fn Parser.read_placed_tract(edit self, role: Role, previous: Item?) -> Item {
  claim if succeeds and (old @reader).is_clear_or_stuck() { @reader.is_clear() }

  claim if role is :grant
      and (old self).continues_plainly(previous)
      and (old self).plain_list_ahead() is some(ahead) {
    succeeds
      and @ends_tract_of(PlainList { ..ahead, chains: (old self).chains() + ahead.chains }, result)
  }

  claim if succeeds and role is :grant { @grants.entries.size > old @grants.entries.size }

  item = @read_tract(role, previous)
  if item.has_words() { @pass_acreages(role) }

  @check_before_sections(item)
  @place_by_trailing_sections(role)
  @pass_acreages(role)

  @check_before_township(item, previous)
  @place_by_trailing_township(role)
  @pass_acreages(role)

  @check_after_place(item)
  @note_run_on_heading(item)
  item
}

// Reads a tract up to its place, and lists it.
fn Parser.read_tract(edit self, role: Role, previous: Item?) -> Item {
  claim if succeeds and (old @reader).is_clear_or_stuck() { @reader.is_clear() }

  claim if succeeds { result.role == role }
  claim if role is :grant
      and (old self).is_in_plain_list()
      and (old self).continues_plainly(previous)
      and (old @reader).peek(-1) is not :conjunction
      and plain.tract_at(old @reader.tokens, old @reader.at) is some(meant) {
    succeeds
      and @reader.at == meant.end
      and @is_in_plain_list()
      and @chains() == (old self).chains() + [meant.parts]
      and not result.is_whole()
      and @reader.count_since(result.end) == 0
  }

  item = @read_item(role)
  @check_tract(item, previous)
  @note_comma_pair(item, previous)
  @note_whole(item)

  span = @reader.span_since(item.start)
  match role {
    :grant => @grants.push(item.name, span, must_be_apart(item, previous))
    :restatement => @clause.restatements.push(Entry(item.name, span))
    :exception => @push_exception(item.name, item.start)
  }

  item
}

// Reads parts or lots. For a whole section, this only reads any "All", and stops at its place.
fn Parser.read_item(edit self, role: Role) -> Item {
  claim if succeeds and (old @reader).is_clear_or_stuck() { @reader.is_clear() }

  claim if succeeds { result.role == role }
  claim if plain.tract_at(old @reader.tokens, old @reader.at) is some(meant) {
    succeeds
      and @reader.at == meant.end
      and result.name.chain.parts == meant.parts
      and result.name.lots is none
      and not result.has_all
      and result.joiner == (old self).last_joiner()
      and result.start == (old @reader).mark()
      and result.end == @reader.mark()
  }

  (start, joiner) = (@reader.mark(), @last_joiner())
  has_all = @reader.eat(:all)
  after_all = @reader.mark()
  if has_all {
    @check_line_break_after_all()
    @reader.skip([:of])
  }

  has_the = @reader.eat(:the)
  var name = TractName {}
  if parts.is_next(@reader) {
    name = lots.read_name(edit @reader)
  } else if has_all or places.is_section_next(edit @reader) {
    @reader.rewind(after_all)
  } else {
    fail @reader.stuck()
  }

  Item { role, joiner, has_all, has_the, name, start, end: @reader.mark() }
}

fn Parser.is_tract_next(self) -> Bool {
  parts.is_next(@reader) or @reader.sees(:all) or @reader.sees(:the)
}

fn Parser.last_joiner(self) -> Joiner {
  if @reader.follows(:comma) { return :comma }
  if @reader.follows_and() { return :word_and }
  if @reader.follows(:conjunction) { :word_plus } else { :other }
}

// In "NE/4 less the N/2 thereof", the exception is the N/2 of the NE/4.
fn Parser.push_exception(edit self, name: TractName, start: Mark) {
  // In "NE/4 of Secs 1 and 2 less the N/2 thereof and the SE/4 NE/4 of Sec 1", the "thereof" may be
  // for both sections, so it mustn't take the one that follows this exception.
  if not @clause.has_exception_in_full { @clause.exceptions.give_sections(:of_grants) }

  if not @reader.eat(:thereof) {
    @clause.has_exception_in_full = true
    return @clause.exceptions.push(name, @reader.span_since(start))
  }

  @check_thereof(start)

  // A lot never moves, so "Lot 1 thereof" is just Lot 1.
  span = @reader.span_since(start)
  if name.lots is not none { return @clause.exceptions.push(name, span) }

  outer = @grants.entries[@clause.first_grant]
  chain = Chain { ..name.chain, parts: name.chain.parts + outer.parts }
  lot = outer.lots.map(granted => Lots { numbers: granted.numbers, span: granted.span })
  @clause.exceptions.push(TractName { chain, lots: lot }, span)
}

// Gives the last tract the acreages that were stated up to here, which is the end of its name, its
// sections or its township. One from the middle of those, or from before the tract, is flagged.
fn Parser.pass_acreages(edit self, role: Role) {
  claim if succeeds { identical(@reader, old @reader) }
  claim @grants.entries.size == old @grants.entries.size
  claim if old @acreages_ahead.size == 0 { succeeds and identical(self, old self) }

  while @acreages_ahead.last() is some(next) and next.at <= @reader.at {
    if next.at < @reader.at and not places.is_only_tail_since(edit @reader, Mark(next.at)) {
      fail next.flag(:misplaced_acreage)
    }

    match role {
      :grant => @grants.give_acreage(next)
      :restatement => @clause.last_restatement().acreages.push(next)
      :exception => @clause.exceptions.give_acreage(next)
    }

    _ = @acreages_ahead.pop()
  }
}
