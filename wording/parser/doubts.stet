// Wording that fits the grammar, but may mean other land than it would be read as.
//
// A `check_` method flags a doubt, or else leaves the parser as it was. It only takes `edit self`
// to look ahead. A `note_` method keeps what's needed to judge a doubt later. Checks run in the
// order that they're called here, which decides the flag that a description with several doubts
// gets.

part of parser

// Judges a tract that has been read up to its place, and isn't listed yet.
fn Parser.check_tract(edit self, item: Item, previous: Item?) {
  claim if succeeds { identical(self, old self) }

  if item.is_whole() {
    @check_heading_as_tract(item)
    @check_whole_after_tract(item, previous)
    @check_all_in(item.start)
  } else {
    @check_all_of_part(item, previous)
    @check_shared_of(item, previous)
    @check_shared_ground(item, previous)
  }

  if item.role is :grant { @check_unplaced_all() }
}

// Judges what follows a tract, before any sections there are read.
fn Parser.check_before_sections(edit self, item: Item) {
  claim if succeeds { identical(self, old self) }

  if item.role is :restatement { @check_all_in(item.end) }
}

// Judges a tract once any sections after it have been read, and before any township is.
fn Parser.check_before_township(edit self, item: Item, previous: Item?) {
  claim if succeeds { identical(self, old self) }

  @check_section_before_comma(item, previous)
  if item.role is :exception { @check_township_after_exception() }
}

// Judges a tract once all of its place has been read.
fn Parser.check_after_place(edit self, item: Item) {
  claim if succeeds { identical(self, old self) }

  if item.role is :exception { @check_lines_of_sections(item) }
}

// Judges a tract that no other is added to.
fn Parser.check_end_of_list(edit self, last: Item) {
  claim if succeeds { identical(self, old self) }

  if last.is_whole() { @check_whole_before_heading(last) }
}

// Whole sections, and "All"

// "All" and "NE/4" on separate lines may be a list, or "all the NE/4" that was wrapped.
fn Parser.check_line_break_after_all(edit self) {
  claim if succeeds { identical(self, old self) }

  if not @reader.next().starts_line { return }

  start = @reader.mark()
  @reader.skip([:the])
  if parts.is_next(@reader) { fail @reader.flag(:unclear_line_break, start) }
  @reader.rewind(start)
}

// "NE/4, NW/4, all of the SW/4" may add the SW/4, or say where the others are.
fn Parser.check_all_of_part(self, item: Item, previous: Item?) {
  if item.has_all and item.joiner is :comma | :other and @follows_unplaced_tract(item, previous) {
    fail @reader.flag(:unclear_whole, item.start)
  }
}

// "NE/4, all of Sec 12" and "NE/4 of Sec 11 and Sec 12" may mean just the NE/4 of Sec 12.
fn Parser.check_whole_after_tract(self, whole: Item, previous: Item?) {
  follows_part = previous is some(before) and not before.is_whole()
  if @follows_unplaced_tract(whole, previous) or (follows_part and not whole.has_all) {
    fail @reader.flag(:unclear_whole, whole.start)
  }
}

// Says whether an earlier tract that this one would be added to is still waiting for its section.
fn Parser.follows_unplaced_tract(self, item: Item, previous: Item?) -> Bool {
  match item.role {
    :grant => @grants.awaits_sections()
    :restatement => false
    :exception => previous is not none and @clause.exceptions.awaits_sections()
  }
}

// "NE/4 Sec 12, all in Sec 12" grants no section, and has no tract left to place. This flags such a
// phrase at the mark.
fn Parser.check_all_in(edit self, from: Mark) {
  claim if succeeds { identical(self, old self) }

  lacks_section = @section_heading is none and @grants.awaits_sections()
  if @grants.entries.is_empty() or lacks_section { return }

  before = @reader.mark()
  @reader.rewind(from)
  @reader.skip([:semicolon, :comma])
  start = @reader.mark()
  if @reader.eat_all([:all, :located_in]) or @reader.eat_all([:all, :comma, :located_in]) {
    flag = @reader.flag(:unclear_all_in, start)
    @reader.skip([:the])
    if places.is_section_next(edit @reader) { fail flag }
  }

  @reader.rewind(before)
}

// In "Sec 11, All; SW/4 Sec 12", the "All" mustn't wait for the section of the next grant.
fn Parser.check_unplaced_all(self) {
  if @last_whole is some(span) and @section_heading is none and @grants.awaits_sections() {
    fail Flag { problem: :unplaced_all, span }
  }
}

fn Parser.note_whole(edit self, item: Item) {
  if item.role is :exception { return }
  @last_whole = if item.is_whole() { @reader.span_since(item.start) } else { none }
}

// What joins two parts

// In "NE/4 and NW/4 of SW/4" or "N/2 of NE/4 and SE/4", the "of" may reach across the "and".
fn Parser.check_shared_of(self, item: Item, previous: Item?) {
  before = previous else return
  if item.joiner is :word_and | :word_plus
      and not item.has_all
      and not item.has_the
      and @follows_unplaced_tract(item, previous)
      and may_share_an_of(before.name, item.name) {
    fail @reader.flag(:unclear_and, item.start)
  }
}

fn may_share_an_of(first: TractName, second: TractName) -> Bool {
  if first.is_whole_lots() { return false }
  if first.part_count() == 1 and second.spells_of() { return true }

  // "S/2 of the NE/4 and Lot 2" adds, but "N/2 of Lot 1 and Lot 2" may be the half of both.
  if second.is_whole_lots() { return first.lots is not none and first.chain.spells_of }
  first.spells_of() and second.part_count() == 1
}

// A deed seldom grants ground twice, so in "N/2 and the SE/4 of the NE/4", the N/2 may be the
// NE/4's.
fn Parser.check_shared_ground(self, item: Item, previous: Item?) {
  before = previous else return
  if may_be_cut_short(before, item)
      and not have_a_lot(before, item)
      and share_ground(before.name.chain, item.name.chain) {
    fail @reader.flag(:unclear_overlap, before.start)
  }
}

// A lot's ground isn't known until it has its section, so there that doubt is left for the draft.
fn must_be_apart(item: Item, previous: Item?) -> Bool {
  previous is some(before) and may_be_cut_short(before, item) and have_a_lot(before, item)
}

// Says whether the first may be meant to end in the second's last parts.
fn may_be_cut_short(first: Item, second: Item) -> Bool {
  second.role is :grant
    and second.joiner is :word_and
    and second.adjoins(first)
    and not second.has_all
    and not first.name.is_whole_lots()
    and not second.name.is_whole_lots()
    and second.name.part_count() > first.name.part_count()
}

fn have_a_lot(first: Item, second: Item) -> Bool {
  first.name.lots is not none or second.name.lots is not none
}

// The chains are in the same section. One that's too small is flagged later.
fn share_ground(first: Chain, second: Chain) -> Bool {
  rect.of_parts(first.parts) is some(first_rect)
    and rect.of_parts(second.parts) is some(second_rect)
    and first_rect.overlaps(second_rect)
}

// On a well form, "NE, SW" may be one quarter inside the other. That's only flagged in a well.
fn Parser.note_comma_pair(edit self, item: Item, previous: Item?) {
  if @clause.comma_pair is not none { return }

  @clause.comma_pair = if previous is some(before) and are_comma_pair(before, item) {
    @reader.span_since(before.start)
  } else {
    item.name.lots?.parentheses?.comma_pair
  }
}

fn are_comma_pair(first: Item, second: Item) -> Bool {
  second.joiner is :comma
    and second.adjoins(first)
    and not second.has_all
    and not first.is_whole()
    and not second.is_whole()
}

// Headings

// A heading starts a clause of grants, which would turn "less Sec 12: NE/4" inside out. But
// "Sec 11: All" is finished, so the next heading may follow it.
fn Parser.check_heading_as_tract(edit self, whole: Item) {
  claim if succeeds { identical(self, old self) }

  is_finished = whole.has_all and whole.role is not :exception and @section_heading is not none
  if not is_finished and @is_heading_next() { fail @reader.flag(:misplaced_word, @reader.mark()) }
}

// In "Sec 11, NE/4; SW/4 Sec 12", the Sec 11 may only be a heading for the NE/4.
fn Parser.check_section_before_comma(self, item: Item, previous: Item?) {
  before = previous else return
  may_be_heading = before.is_whole() and not before.has_all
  has_own_section = @reader.count_since(item.end) > 0
  if may_be_heading and item.joiner is :comma and not item.is_whole() and not has_own_section {
    fail @reader.flag(:unclear_heading, before.start)
  }
}

// "Sec 11, Sec 12: NE/4" may be one heading for both sections.
fn Parser.check_whole_before_heading(edit self, whole: Item) {
  claim if succeeds { identical(self, old self) }

  if @section_heading is not none { return }

  // After a section that doesn't say "All", a bare space may be a comma that was left out.
  may_lack_comma = not whole.has_words() and not @reader.next().starts_line
  end = @reader.mark()
  runs_into_heading = (@reader.eat_separator() or may_lack_comma) and @is_heading_next()
  @reader.rewind(end)
  if runs_into_heading { fail @reader.flag(:unclear_whole, whole.start) }
}

// Under another township's heading, "less NE NE, T15S R20W Sec 3: N/2" may give the exception's
// township, or begin the next heading.
fn Parser.check_township_after_exception(edit self) {
  claim if succeeds { identical(self, old self) }

  heading = @township_heading else return
  before = @reader.mark()
  @skip_lead_in()
  start = @reader.mark()
  if not @reader.has_break_since(before)
      and places.read_township(edit @reader) is some(township)
      and township != heading {
    (end, flag) = (@reader.mark(), @reader.flag(:unclear_township, start))
    _ = @reader.eat_separator()
    if not @reader.has_break_since(end) and @is_heading_next() { fail flag }
  }

  @reader.rewind(before)
}

// Under "Secs 11 and 12", a line of just "Sec 12" between an exception and a grant may say where
// the exception is, or head the grant. This tries each line that starts in the exception's place,
// which has been read, or straight after it.
fn Parser.check_lines_of_sections(edit self, exception: Item) {
  claim if succeeds { identical(self, old self) }

  if @section_heading?.numbers is not some([_, _, ..]) { return }

  before = @reader.mark()
  _ = @reader.eat_separator()
  for start in @reader.line_starts_since(exception.end) {
    @reader.rewind(start)
    if @eat_line_of_sections() and @is_tract_next() {
      fail @reader.flag(:unclear_section_line, start)
    }
  }

  @reader.rewind(before)
}

// Moves past a line that only names sections, with any township before or after them. In any other
// line, this may stop anywhere.
fn Parser.eat_line_of_sections(edit self) -> Bool {
  if places.read_township(edit @reader) is not none {
    @reader.skip([:comma])
    if @reader.next().starts_line { return false }
  }

  @reader.skip([:the])
  if places.read_sections(edit @reader) is none { return false }
  _ = @read_trailing_township()
  @reader.next().starts_line
}

// In "less NE NE Sec 12, 13-15S-20W: NE/4", the heading's first section may be the exception's. The
// draft judges that, once it knows which section the exception would come out of.
fn Parser.note_run_on_heading(edit self, item: Item) {
  claim if succeeds {
    identical(self, Parser {
      ..old self,
      clause: OpenClause { ..old @clause, run_on_heading: @clause.run_on_heading },
    })
  }

  claim if item.role is not :exception { succeeds }

  lacks_section = item.role is :exception and @clause.exceptions.awaits_sections()
  if not lacks_section or @reader.has_semicolon_since(item.end) { return }

  before = @reader.mark()
  _ = @reader.eat_separator()
  start = @reader.mark()
  next = @read_section_heading(needs_colon: true)
  span = @reader.span_since(start)
  @reader.rewind(before)

  // In "less NE NE, T15S R20W Secs 12, 13: NE/4", the township sets the heading off.
  heading = next else return
  is_set_off = not @clause.exceptions.awaits_township() and heading.township is none
  if not is_set_off and heading.numbers is [first, _, ..] {
    @clause.run_on_heading = RunOnHeading { first, span }
  }
}

// Exceptions

// "Less the NE/4 except the SW/4" may keep the NE/4's own SW/4.
fn Parser.check_excepting_word(self, word: Synonym?, joiner: Joiner, start: Mark) {
  if word != @clause.excepting_word and joiner is not :word_and {
    fail @reader.flag(:unclear_exception, start)
  }
}

// "Thereof" needs just one tract to refer to. And in "less the N/2 and the SE/4 thereof", it may be
// for both exceptions.
fn Parser.check_thereof(self, start: Mark) {
  has_one_tract =
    @grants.entries[@clause.first_grant..] is [only] and only.lots?.numbers is not some([_, _, ..])
  if not has_one_tract or @clause.has_exception_in_full {
    fail @reader.flag(:unclear_thereof, start)
  }
}
