// Why a description was refused, and where.

pub table Problem         | advice: Str {
  incomplete              | "the description stops short"
  unknown_word            | "this isn't a word for halves, quarters, sections or townships"
  misplaced_word          | "this doesn't belong here"
  unclear_punctuation     | "unclear punctuation: use a comma to add a part, or 'of' to take one inside another"
  unclear_line_break      | "only a line break is between these parts: add a comma or 'of'"
  wrong_fraction          | "N, S, E and W take a half, and NE, NW, SE and SW take a quarter"
  restated_differently    | "what's in parentheses doesn't match the words before it"
  no_such_section         | "sections are numbered from 1 to 36"
  incomplete_township     | "a township needs two numbers from 1 up, each with its direction, as in T15S R20W"
  exception_outside       | "this exception isn't wholly inside the land that's left: name it in full, or end the exceptions with a semicolon"
  nothing_left            | "this exception takes all of a tract: if it's a part of another tract, name it in full"
  unclear_after_exception | "this adds no land, so it may be another exception: say 'less' before it, or leave it out"
  unclear_reach           | "an earlier clause also grants this: to except it from both, put a semicolon before 'less'"
  too_small               | "a side of this tract would be halved more than 16 times, to less than half an inch"
  missing_section         | "it isn't clear which section this is in"
  missing_township        | "it isn't clear which township this is in"
  mixed_order             | "a section or township is given twice for the same tracts: name it before them or after them"
  unclear_whole           | "this may mean all of that land, or only say where other parts are: give each tract its own section"
  unclear_and             | "the 'of' may reach across this 'and': use a comma to add, or name each part in full"
  unclear_thereof         | "it isn't clear what 'thereof' refers to: name each exception in full"
  mixed_townships         | "some descriptions name a township and others don't: name it in each, or give a home township"
  unclear_said            | "'said' may point at other land than this would be read as: say 'the', and name the tract in full"
  unclear_overlap         | "these tracts share ground, so the first may be cut short: name each in full, with a comma between them"
  unclear_well_comma      | "on a well form, a comma may take one part inside another: use 'of' for that, or 'and' to add them"
  unclear_heading         | "this may be all of the section, or only say where the next tract is: put 'all of' before the section, or put each tract's section after it"
  unclear_exception       | "this may except from the exception before it: put 'and' before it to take out both, or list only the land that's taken out"
  unclear_township        | "this township may be for the exception or for the next section: end the exception with a semicolon, and name the township of each"
  unclear_state           | "after a county, NE may be Nebraska: write NE/4 for the quarter, or leave out the state"
  no_such_lot             | "there's no such lot: Sec 6 has Lots 1 to 7, and Secs 1 to 5, 7, 18, 19, 30 and 31 have Lots 1 to 4"
  wrong_lot_numbers       | "'Lot' takes one number, 'Lots' takes several, and a range has to rise: the 3 of 3-15S-20W is always the section"
  unclear_part_of_lots    | "this may be a part of the first lot, of each, or of them all together: name each lot's part by itself"
  unclear_after_lot       | "nothing joins this to the lot before it: use a comma to add it, or 'of' to say where the lot is"
  lot_outside             | "on the standard plat, a lot here isn't inside the half or quarter that it's said to be in"
  described_differently   | "this isn't exactly the ground of the tracts that are granted before it in its clause"
  misplaced_restatement   | "'a/k/a' takes one tract, and comes after all of its clause's grants and before any exception: put a semicolon before further grants"
  acreage_differs         | "this is more than 5 percent from the land's nominal acreage: check the figure and the tracts against the paper"
  misplaced_acreage       | "an acreage is written as 'containing 160 acres', once, straight after a tract or its section, township or county"
  unclear_all_in          | "'all in' only says where tracts are, and those before it already have their sections: leave it and its sections out, or write 'all of' for a whole section"
  unplaced_all            | "this 'All' may be for the section before it, or for the next tract's: name its own, as in 'All of Sec 11' or 'Sec 11: All'"
  unclear_first_section   | "this heading's first section may be that of the exception before it: end the exception with a semicolon, after any section of its own"
  unclear_section_line    | "this line may say where the exception above it is, or head the tract below: put an exception's sections on the same line as it, and a colon after a heading"
}

// The bytes of a description from `start` up to `end`.
pub data Span { start: Size, end: Size }

pub fn Span.through(self, last: Span) -> Span { Span { start: @start, end: last.end } }

// One thing in a description that's wrong or unclear. If there are several, it needn't be the first
// in the text, since the wording is checked before the land, and the land before any stated
// acreage.
pub data Flag { problem: Problem, span: Span }

// Returns a message for whoever typed the description. It lasts as long as the program does.
export fn Flag.message(self) -> Str { @problem.advice }
