// Gives tracts their sections and townships.
//
// A section or a township either follows the tracts that are in it, as in "NE/4, SW/4 of Sec 12",
// or heads them, as in "Sec 12: NE/4, SW/4". A heading lasts until the next one, and is given to
// its grants when it closes.

part of parser

// "Sec 12:", or with a township of its own, "Sec 12-15S-20W:".
data SectionHeading { numbers: List<SectionNumber>, township: Township? }

fn Parser.read_headings(edit self) {
  claim if succeeds and (old @reader).is_clear_or_stuck() { @reader.is_clear_or_stuck() }

  start = @reader.mark()
  if places.read_township(edit @reader) is some(township) {
    @close_headings()
    @grants.check_townships()
    @township_heading = township
    @reader.skip([:comma, :colon])
  }

  if @read_section_heading(needs_colon: false) is some(heading) {
    @close_section_heading()
    if heading.township is not none {
      if @township_heading is not none { fail @reader.flag(:mixed_order, start) }
      @grants.check_townships()
    }

    @section_heading = heading
  }
}

fn Parser.read_section_heading(edit self, needs_colon: Bool) -> SectionHeading? {
  claim if succeeds and (old @reader).is_clear() { @reader.is_clear() }

  claim if succeeds and result is none { identical(self, old self) }
  claim if (old self).sees_no_heading() { succeeds and result is none }

  start = @reader.mark()
  numbers = try places.read_sections(edit @reader)
  township = @read_trailing_township()
  if @reader.eat(:colon) or (@is_tract_next() and not needs_colon) {
    return SectionHeading { numbers, township }
  }

  @reader.rewind(start)
  none
}

fn Parser.is_heading_next(edit self) -> Bool {
  claim if succeeds { identical(self, old self) }
  claim if (old self).sees_no_heading() { succeeds and not result }

  start = @reader.mark()
  is_next = @read_section_heading(needs_colon: true) is not none
  @reader.rewind(start)
  is_next
}

fn Parser.close_section_heading(edit self) {
  if @section_heading.take() is some(heading) {
    @grants.give_sections(:numbered(heading.numbers))
    if heading.township is some(township) { @grants.give_township(township) }
  }

  @grants.check_sections()
}

fn Parser.close_headings(edit self) {
  claim if (old self).has_only_grants() and not (old @grants).awaits_sections() {
    succeeds and identical(self, old self)
  }

  @close_section_heading()
  if @township_heading.take() is some(township) { @grants.give_township(township) }
}

fn Parser.place_by_trailing_sections(edit self, role: Role) {
  claim if succeeds and (old @reader).is_clear() { @reader.is_clear() }

  claim if (old self).sees_comma_and_part() { succeeds and identical(self, old self) }
  claim if role is :grant
      and (old self).is_in_plain_list()
      and plain.last_section_at(old @reader.tokens, old @reader.at) is some(section) {
    succeeds and @has_read(PlainList { chains: (old self).chains(), section })
  }

  before = @reader.mark()
  @skip_lead_in()
  (start, is_said) = (@reader.mark(), @reader.follows_said())

  // "Of said section" leaves the exceptions to take their section from the grants.
  if role is :exception and @reader.follows(:the) and places.eat_unnumbered_section(edit @reader) {
    return @clause.exceptions.give_sections(:of_grants, is_said: true)
  }

  if @is_heading_next() { return @reader.rewind(before) }
  numbers = places.read_sections(edit @reader) else return @reader.rewind(before)

  sections = Sections.numbered(numbers)
  if role is :restatement { @clause.last_restatement().set_sections(sections, is_said) }
  if role is :exception { @clause.exceptions.give_sections(sections, is_said) }

  // Whatever they follow, they're also for the grants that lack their own.
  if @section_heading is none {
    @grants.give_sections(sections, is_said)
  } else if role is not :exception {
    fail @reader.flag(:mixed_order, start)
  }
}

fn Parser.place_by_trailing_township(edit self, role: Role) {
  claim if succeeds and (old @reader).is_clear() { @reader.is_clear() }

  claim if (old @reader).peek(0) is :end or (old self).sees_comma_and_part() {
    succeeds and identical(self, old self)
  }

  start = @reader.mark()
  township = @read_trailing_township() else return

  if @section_heading is none { @grants.check_sections() }
  if role is :restatement { @clause.last_restatement().township = township }
  if role is :exception { @clause.exceptions.give_township(township) }

  is_headed = @township_heading is not none or @section_heading?.township is not none
  if not is_headed and (role is :restatement or @grants.awaits_township()) {
    @grants.give_township(township)

    // In "Sec 12: N/2, T15S R20W; SW/4", both tracts are in the same Sec 12.
    if edit @section_heading is some(heading) { heading.township = township }
  } else if role is not :exception {
    fail @reader.flag(:mixed_order, start)
  }
}

fn Parser.read_trailing_township(edit self) -> Township? {
  claim if (old @reader).peek(0) is :end or (old self).sees_comma_and_part() {
    succeeds and result is none and identical(self, old self)
  }

  claim if succeeds and result is not none and (old @reader).is_clear() { @reader.is_after_place() }

  // Where townships are headings, one that starts a line is the next heading.
  if @township_heading is not none and @reader.next().starts_line { return none }

  start = @reader.mark()
  @skip_lead_in()
  township = places.read_township(edit @reader)
  if township is none { @reader.rewind(start) }
  township
}

// Moves past what may come before a trailing section or township, such as "of" or "; all in".
fn Parser.skip_lead_in(edit self) {
  claim if @reader.peek(0) is :section | :township | :digits(_) | :spelled(_)
      and (old @reader).is_clear() {
    @reader.is_clear()
  }

  if not @reader.eat_all([:semicolon, :all, :located_in]) and not @reader.eat(:dash) {
    @reader.skip([:comma])
    _ = @reader.eat(:of) or @reader.eat(:located_in) or @reader.eat_all([:all, :located_in])
  }

  @reader.skip([:the])
}
