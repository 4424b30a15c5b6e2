// Draws whole deeds, writes each in one of the usual layouts, and compares the library's reading
// with what NOTES.md says it means. The meaning is worked out from the drawing, and not the text.

import ./aliquot { Land, read_land }
import ./examiner
import ./land/survey { Township }
import ./model { Square, Style, Word }
import ./wording/flag { Problem }

// Passages are what semicolons divide, and the last exceptions come after "; less".
data Deed { passages: Passages, last_exceptions: Holes, layout: Layout, has_home: Bool }
type Passages = List<Passage> where 1 <= it.size <= 3

// With no grants, it's all of its sections. Its restatement names just its first tract.
data Passage {
  grants: Grants,
  exceptions: Holes,
  sections: Sections,
  town: Town,
  is_restated: Bool = false,
}

// A lot stands in place of the words.
data Grant { words: Chain, style: Style, joiner: Joiner, lot: Lot? = none }
type Lot = Int where 1 <= it <= 5
type Grants = List<Grant> where it.size <= 3
type Chain = List<Word> where 1 <= it.size <= 2

// An exception is drawn inside the grant that `pick` chooses, so that it often fits.
data Hole { words: Chain, pick: u8, style: Style, form: Form, lead: Lead }
type Holes = List<Hole> where it.size <= 3
type Form = in_full | thereof | of_said_section | with_section | with_township | anywhere

data Layout { sections: SectionsAt, townships: TownshipsAt }
type SectionsAt = after_each | after_list | heading | heading_on_each_line
type TownshipsAt = nowhere | after_section | heading | at_the_end

table Sections | text: Str         | numbers: List<Int> {
  first        | "Sec 1"           | [1]
  second       | "Section Two (2)" | [2]
  both         | "Secs. 1 and 2"   | [1, 2]
  corner       | "Sec 6"           | [6]
  west         | "Sec 7"           | [7]
  unlike       | "Sections 6, 7"   | [6, 7]
}

table Town | text: Str                          | short: Str {
  near     | "T15S R20W"                        | "T15S R20W"
  far      | "Township 15 South, Range 20 East" | "T15S R20E"
}

table Joiner    | text: Str {
  comma         | ", "
  bare_and      | " and "
  and_the       | " and the "
  comma_and_the | ", and the "
  ampersand_the | " & the "
  plus_the      | " plus the "
}

// What comes before the first exception of a list, and before a later one.
table Lead        | first: Str          | later: Str {
  less            | "less "             | ", "
  except          | "except the "       | " and the "
  less_and_except | "less and except: " | ", and save and except "
}

const home = Township { number: 3, north_south: :north, range: 4, east_west: :west }

// Some words, each inside the next, and the last inside the lot or else the section.
data Name { words: List<Word> = [], lot: Lot? = none }

fn Grant.name(self) -> Name {
  if @lot is none { Name { words: @words } } else { Name { lot: @lot } }
}

fn Passage.names(self) -> List<Name> {
  if @grants.is_empty() { [Name {}] } else { @grants.map(grant => grant.name()) }
}

fn Passage.restatement(self) -> Name {
  Name { words: @names()[0].words_in(@sections.numbers[0]) else [] }
}

// Returns none if the section has no such lot.
fn Name.words_in(self, section: Int) -> List<Word>? {
  lot = @lot else return @words
  @words + try model.lot_words(section, lot)
}

// Writing

fn Name.text(self, style: Style) -> Text {
  parts = model.spell(@words, style)
  lot = @lot else return if parts.is_empty() { "All" } else { parts }
  if parts.is_empty() { return "Lot {lot}" }
  if style is :long { "{parts} of Government Lot {lot}" } else { "{parts} Lot {lot}" }
}

fn Deed.text(self) -> Text { unmarked(@marked_text()) }

fn unmarked(text: Str) -> Text { text.replace("*", "").replace("+", "") }

// A star follows each tract, and a plus follows each place after one.
fn Deed.marked_text(self) -> Text {
  separator = if @layout.sections is :heading_on_each_line { "\n" } else { "; " }
  var text = ""
  for at, passage in @passages {
    if at > 0 { text += separator }
    if not @keeps_heading(at) { text += passage.heading(@layout) }
    text += passage.grants_text(@layout)
    for n, hole in passage.exceptions {
      text += if n == 0 { " {hole.lead.first}" } else { hole.lead.later }
      text += hole.text(passage, @layout)
    }
  }

  for n, hole in @last_holes() {
    text += if n == 0 { "; {hole.lead.first}" } else { hole.lead.later }
    text += hole.text(@passage_of(hole), @layout)
  }

  if @layout.townships is :at_the_end { text += ", all in {@passages[0].town.text}+" }
  text
}

// A heading lasts until the next one, so on one line it isn't repeated.
fn Deed.keeps_heading(self, at: Size) -> Bool {
  at > 0
    and @layout.sections is not :heading_on_each_line
    and @passages[at].heading(@layout) == @passages[at - 1].heading(@layout)
}

fn Deed.last_holes(self) -> List<Hole> {
  @last_exceptions.map(hole => Hole { ..hole, form: :with_section })
}

fn Deed.passage_of(self, hole: Hole) -> Passage { @passages[Int(hole.pick) % @passages.size] }

fn Passage.place(self, layout: Layout) -> Text {
  if layout.townships is :after_section { "{@sections.text}, {@town.text}" } else { @sections.text }
}

fn Passage.heading(self, layout: Layout) -> Text {
  var text = ""
  if layout.townships is :heading { text += "{@town.text}: " }
  if layout.sections is :heading | :heading_on_each_line { text += "{@place(layout)}: " }
  text
}

fn Passage.grants_text(self, layout: Layout) -> Text {
  var text: Text = if @grants.is_empty() { "All*" } else { "" }
  for at, grant in @grants {
    if at > 0 and layout.sections is :after_each { text += " {@place(layout)}+" }
    if at > 0 { text += grant.joiner.text }
    text += "{grant.name().text(grant.style)}*"
  }

  if @is_restated {
    if layout.sections is :after_each { text += " {@place(layout)}+" }
    text += ", a/k/a {@restatement().text(:short)}*"
  }

  if layout.sections is :after_each | :after_list { text += " of {@place(layout)}+" }
  text
}

fn Hole.text(self, passage: Passage, layout: Layout) -> Text {
  in_full = "{@name(passage).text(@style)}*"
  match @form {
    :in_full | :anywhere => in_full
    :thereof => "{model.spell(@inner(passage), @style)} thereof*"
    :of_said_section => "{in_full} of said section+"
    :with_township if layout.townships is :after_section | :heading =>
      "{in_full} of Sec {@section(passage)}, {passage.town.text}+"
    :with_section | :with_township => "{in_full} of Sec {@section(passage)}+"
  }
}

fn Hole.outer(self, passage: Passage) -> Name {
  if passage.grants.is_empty() or @form is :anywhere { return Name {} }
  passage.grants[Int(@pick) % passage.grants.size].name()
}

// The model's squares are three parts deep.
fn Hole.inner(self, passage: Passage) -> List<Word> {
  outer = @outer(passage)
  @words.first_items(if outer.lot is none { 3 - outer.words.size } else { 1 })
}

fn Hole.name(self, passage: Passage) -> Name {
  outer = @outer(passage)
  Name { words: @inner(passage) + outer.words, lot: outer.lot }
}

fn Hole.section(self, passage: Passage) -> Int {
  passage.sections.numbers[Int(@pick) % passage.sections.numbers.size]
}

// Meaning

type Plots = Set<(Text, Square)>

// The squares that a deed grants, each with its township, and every reason there is to flag it.
data Meaning { held: Plots = Set(), doubts: Set<Problem> = Set(), sizes: List<Sizes> = [] }

// The acres in one tract, and in its clause's land up to there.
data Sizes { tract: Int, so_far: Int }

fn Sizes.of(tract: Plots, so_far: Plots) -> Sizes {
  Sizes { tract: 10 * tract.size, so_far: 10 * so_far.size }
}

fn plots_of(name: Name, sections: [Int], township: Text) -> Plots {
  var plots = Plots()
  for section in sections {
    words = name.words_in(section) else continue  // Meaning.add notes the doubt.
    for square in model.squares_of([model.Call { words, section: 1, style: :short }]) {
      plots.add((copy township, Square { ..square, section }))
    }
  }

  plots
}

fn Deed.township_of(self, passage: Passage) -> Text {
  match @layout.townships {
    :nowhere => if @has_home { "T3N R4W" } else { "" }
    :at_the_end => @passages[0].town.short
    :after_section | :heading => passage.town.short
  }
}

fn Deed.meaning(self) -> Meaning {
  var meaning = Meaning {}
  for at, passage in @passages {
    if @layout.sections is not :after_each and passage.has_unclear_and() {
      meaning.doubts.add(:unclear_and)
    }

    if @layout.sections is not :after_each and passage.has_unclear_overlap() {
      meaning.doubts.add(:unclear_overlap)
    }

    if passage.has_unclear_thereof() { meaning.doubts.add(:unclear_thereof) }

    // In "Sec 1: NE/4; All", the "All" may only be about the NE/4.
    if passage.grants.is_empty() and @layout.sections is :heading and @keeps_heading(at) {
      meaning.doubts.add(:unclear_whole)
    }

    if @has_run_on_heading(at) { meaning.doubts.add(:unclear_first_section) }

    follows_exception = at > 0 and not @passages[at - 1].exceptions.is_empty()
    meaning.add(passage, @township_of(passage), follows_exception)
  }

  for hole in @last_holes() {
    passage = @passage_of(hole)
    (section, township) = (hole.section(passage), @township_of(passage))
    if @passages.any(
      other => other.sections.numbers.has(section) and @township_of(other) != township
    ) {
      meaning.doubts.add(:missing_township)
    }

    excepted = plots_of(hole.name(passage), [section], township)
    take_out(edit meaning.held, excepted, edit meaning.doubts)
    meaning.sizes.push(Sizes.of(excepted, meaning.held))
  }

  meaning
}

fn Meaning.add(edit self, passage: Passage, township: Text, follows_exception: Bool) {
  var granted = Plots(), tracts = List<Plots>()
  for name in passage.names() {
    named = plots_of(name, passage.sections.numbers, township)
    granted.add_all(named)
    @sizes.push(Sizes.of(named, granted))
    for section in passage.sections.numbers { tracts.push(plots_of(name, [section], township)) }
  }

  if tracts.any(tract => tract.is_empty()) { @doubts.add(:no_such_lot) }
  if passage.is_restated {
    restated = plots_of(passage.restatement(), passage.sections.numbers, township)
    if restated != granted { @doubts.add(:described_differently) }
    @sizes.push(Sizes.of(restated, granted))
  }

  if follows_exception and @held.has_all(granted) { @doubts.add(:unclear_after_exception) }
  for at, hole in passage.exceptions {
    section = passage.section_of_exception(at) else {
      @doubts.add(:missing_section)
      continue
    }

    excepted = plots_of(hole.name(passage), [section], township)
    if @held.has_any(excepted) { @doubts.add(:unclear_reach) }
    if tracts.any(tract => excepted.has_all(tract)) { @doubts.add(:nothing_left) }
    take_out(edit granted, excepted, edit @doubts)
    @sizes.push(Sizes.of(excepted, granted))
  }

  @held.add_all(granted)
}

fn Meaning.allows(self, figure: Int, tract: Int, is_last: Bool) -> Bool {
  var meant: List<Int> = [@sizes[tract].tract, @sizes[tract].so_far]
  if is_last { meant.push(10 * @held.size) }
  meant.any(acres => 100 * (figure - acres).abs() <= 5 * acres)
}

fn take_out(edit land: Plots, excepted: Plots, edit doubts: Set<Problem>) {
  if not land.has_all(excepted) { return doubts.add(:exception_outside) }
  land = land.difference(excepted)
  if land.is_empty() { doubts.add(:nothing_left) }
}

// A section that follows is for the earlier exceptions too, unless they refer back to the grant.
// With none, only one may fit.
fn Passage.section_of_exception(self, at: Size) -> Int? {
  for hole in @exceptions[at..] {
    if hole.form is :with_section | :with_township { return hole.section(self) }
    if hole.form is :thereof | :of_said_section { break }
  }

  if @sections.numbers.size > 1 { none } else { @sections.numbers[0] }
}

// A heading of several sections may begin with that of the exception on the line above, unless a
// township heading comes between them.
fn Deed.has_run_on_heading(self, at: Size) -> Bool {
  earlier = @passages.get(at - 1) else return false
  numbers = @passages[at].sections.numbers
  @layout.sections is :heading_on_each_line
    and @layout.townships is not :heading
    and numbers.size > 1
    and end_unplaced(earlier.exceptions)
    and earlier.sections.numbers.has(numbers[0])
}

// Says whether there's a last exception, and it names no section.
fn end_unplaced(holes: [Hole]) -> Bool {
  holes.last()?.form is some(:in_full | :thereof | :anywhere)
}

// A bare "and" is unclear with an "of" on one side of it, and a lone part on the other. Beside
// a whole lot, it adds.
fn Passage.has_unclear_and(self) -> Bool {
  for at in 1..@grants.size {
    sides = @grants[at - 1..=at]
    if sides.any(grant => grant.lot is not none) { continue }

    has_of = sides.any(grant => grant.style is :long and grant.words.size > 1)
    if @grants[at].joiner is :bare_and and has_of and sides.any(grant => grant.words.size == 1) {
      return true
    }
  }

  false
}

// So is an "and" with no comma, before a tract of more parts that has some of the same ground.
fn Passage.has_unclear_overlap(self) -> Bool {
  for at in 1..@grants.size {
    (first, second) = (@grants[at - 1], @grants[at])
    if second.joiner is :bare_and | :and_the | :ampersand_the
        and first.lot is none
        and second.lot is none
        and second.words.size > first.words.size
        and plots_of(first.name(), [1], "").has_any(plots_of(second.name(), [1], "")) {
      return true
    }
  }

  false
}

// "Thereof" needs one tract to refer to, and no earlier exception that it might also be for.
fn Passage.has_unclear_thereof(self) -> Bool {
  last = @exceptions.find_last_where(hole => hole.form is :thereof) else return false
  @grants.size > 1 or @exceptions[..last].any(hole => hole.form is not :thereof)
}

// Tests

fn expect_plots(land: Land, held: Plots) {
  expect (land.acres.numerator, land.acres.denominator) == (10 * held.size, 1)
  examiner.expect_same_ground(land.wording, land.tracts)
  for township in Set.of(held.map(plot => plot.0) + land.tracts.map(examiner.township_of)) {
    tracts = land.tracts.filter(tract => examiner.township_of(tract) == township)
    model.expect_tiling(tracts, Set.of(held.filter(plot => plot.0 == township).map(plot => plot.1)))
  }
}

// Returns whether the deed was clear.
fn expect_read_as_meant(deed: Deed) -> Bool {
  (text, meaning) = (deed.text(), deed.meaning())
  land = read_land(text, if deed.has_home { home } else { none }) catch flag {
    if not meaning.doubts.has(flag.problem) { panic("flagged as {flag.problem}: {text}") }
    return false
  }

  if not meaning.doubts.is_empty() { panic("not flagged as {meaning.doubts.keys()}: {text}") }
  expect_plots(land, meaning.held)
  true
}

// Most long deeds have some flaw, which would hide how the rest is read. So each is built up a
// phrase at a time, and a phrase that gets it flagged is checked and then left out.
fn Deed.try_adding(edit self, add: fn(edit Deed)) {
  var longer = copy self
  add(edit longer)
  if expect_read_as_meant(longer) { self = longer }
}

test "a deed is the land that it means, or is flagged for a doubt that it has" (drawn: Deed) {
  var deed = drawn
  for edit passage in deed.passages {
    passage.is_restated = false
    for edit grant in passage.grants { grant.lot = none }
  }

  expect_each_stage_read_as_meant(deed)
}

test "so is a deed with lots and restatements" (drawn: Deed) {
  expect_each_stage_read_as_meant(drawn)
}

fn expect_each_stage_read_as_meant(drawn: Deed) {
  _ = expect_read_as_meant(drawn)
  _ = expect_read_as_meant(built_up(drawn))
}

fn built_up(drawn: Deed) -> Deed {
  bare = drawn.passages.map(passage => Passage { ..passage, exceptions: [], is_restated: false })
  var deed = Deed { ..drawn, passages: [bare[0]], last_exceptions: [] }
  for at, passage in drawn.passages {
    if at > 0 {
      deed.try_adding((edit next) => next.passages = next.passages + [bare[at]])
    }

    last = deed.passages.size - 1
    if passage.is_restated {
      deed.try_adding((edit next) => next.passages[last].is_restated = true)
    }

    for hole in passage.exceptions {
      holes = (deed.passages[last].exceptions + [hole])
      if holes.size <= 3 {
        deed.try_adding((edit next) => next.passages[last].exceptions = holes)
      }
    }
  }

  for hole in drawn.last_exceptions {
    deed.try_adding((edit next) => next.last_exceptions = next.last_exceptions + [hole])
  }

  deed
}

test "a stated acreage changes nothing if it agrees, and is otherwise flagged" (drawn: Deed) {
  expect_acreages_checked(drawn)
  expect_acreages_checked(built_up(drawn))
}

// Tries each acreage that's anywhere in the deed, after each tract and place.
fn expect_acreages_checked(deed: Deed) {
  (marked, meaning) = (deed.marked_text(), deed.meaning())
  (unstated, whole) = (deed.outcome(marked), 10 * meaning.held.size)
  figures = Set.of([whole] + meaning.sizes.flat_map(sizes => [sizes.tract, sizes.so_far]))
  for at, byte in marked.bytes {
    if byte is not '*' | '+' { continue }

    (tract, is_last) = (marked[..=at].count("*") - 1, at == marked.size - 1)
    for figure in figures {
      text = "{marked[..at]}, containing {figure.with_commas()} acres, more or less{marked[at..]}"
      differs = meaning.doubts.is_empty() and not meaning.allows(figure, tract, is_last)
      expected = if differs { "acreage_differs" } else { unstated }
      if deed.outcome(text) != expected { panic("not {expected}: {text}") }
    }
  }
}

fn Deed.outcome(self, marked: Str) -> Text {
  land = read_land(unmarked(marked), if @has_home { home } else { none }) catch flag {
    return flag.problem.name
  }

  "{land.acres.text()}, {land.wording}"
}

test "a closing 'all in' is flagged, unless it places an exception and keeps the land" (
  drawn: Deed,
) {
  deed = built_up(drawn)
  if not deed.meaning().doubts.is_empty() { return }

  (body, held) = (deed.text(), deed.meaning().held)
  last_holes = deed.passages[deed.passages.size - 1].exceptions + deed.last_holes()
  for closing in deed.closings() {
    land = read_land(body + closing, if deed.has_home { home } else { none }) catch _ { continue }
    if not end_unplaced(last_holes) { panic("not flagged: {body}{closing}") }
    expect_plots(land, held)
  }
}

fn Deed.closings(self) -> List<Text> {
  town = @passages[0].town.text
  township = if @layout.townships is :after_section | :at_the_end { ", {town}" } else { "" }
  var closings = List<Text>()
  for joiner in [" ", ", ", "; ", "\n", " and ", "; and "] {
    for phrase in ["all in ", "All in said ", "all, in ", "all\nin\n"] {
      closings += Sections.all.map(sections => "{joiner}{phrase}{sections.text}{township}")
    }
  }

  closings
}

test "two neighboring tracts add, or are flagged, whatever joins them" {
  lone = Grant { words: [each(Word.n, :ne)], style: each(Style.all), joiner: each(Joiner.all) }
  nested = Grant { ..lone, words: [:se, each(Word.all)] }
  grants: Grants = if each(true, false) { [lone, nested] } else { [nested, lone] }
  passage = Passage { grants, exceptions: [], sections: :both, town: :near }
  layout = Layout { sections: each(SectionsAt.all), townships: :nowhere }
  _ = expect_read_as_meant(Deed {
    passages: [passage],
    last_exceptions: [],
    layout,
    has_home: false,
  })
}
