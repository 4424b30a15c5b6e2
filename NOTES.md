# Notes

## Rules that must always hold
1. A comma between two quarters adds them, and "of" takes one inside the other. In a well's description, such a comma is flagged.
2. Wording that could mean two different pieces of land is flagged, and never guessed at, unless a rule below or one of README.md's limits settles how it's read. Flagged means refused: it gives only the reason and the bytes at fault, and leaves the holdings as they were.
3. Land that a description excepts isn't counted as part of it.
4. Acreage is exact, and no ground is counted twice, however many papers name it.
5. Two parcels are said to overlap exactly when they share ground. Sharing a fence line isn't enough.
6. A parcel is said to contain a well exactly when it has all of the well's tract.
7. A rewritten description covers exactly the same ground, and is read when it's given back as land or as a parcel.
8. Sections that have a township are never held together with ones that have none, since they may be the same ground.
9. Each reason for a flag keeps its number in C, so new ones come last.
10. A lot is exactly the standard plat's forty for the section that it ends up in, however that section is given, or the description is flagged.
11. Parentheses, a tract after "a/k/a" and a stated acreage are only checks, and never change the land. Each agrees, or the description is flagged. The first two have to agree exactly.
12. A closing "all in" only says where the tracts are. It never grants a section, or brings back excepted land.

## Other rules

These add to what SPEC.md and README.md say.

### Lists
- "Of" binds tighter than a comma, so `NE/4, NW/4 of SW/4` is 200 acres. Ground may be listed twice with no flag, and a final period or semicolon is fine.
- A clause ends at a semicolon, at a heading, or at a line break after a finished tract. A page break, a vertical tab and Unicode's other line breaks all count as line breaks.
- An "and", "&" or "plus" is flagged if an "of" may reach across it, as in `NE/4 and NW/4 of SW/4`, `N/2 of NE/4 and SE/4`, `N/2 of Lot 1 and Lots 2, 3` and `E/2 and Lots 1 and 2 of the NW/4`. With "and the" or "and all of", or with a section between the tracts, they add.
- Two neighboring granted tracts are flagged if only "and" or "&" joins them (with or without "the" or "said"), the second has more parts, and they share ground. They add if a comma, a semicolon, a section or "all" is between them too.
- A side may be halved 16 times, to about an inch, and a smaller tract is flagged. A lot counts as two of each side's halvings.

### Whole sections and "all"
- `NE/4, all of Sec 12` and `NE/4 of Sec 11 and Sec 12` are flagged, since they may or may not add a whole section. So is `Sec 12: NE/4; All`.
- An "All" that stands for a whole section, with no section heading over it, is flagged if another tract is granted before its section is named, as in `All; SW/4 Sec 12`. An exception may come between, as in `All except the NE/4 of Sec 12`.
- Once a tract has been named, "all in" or "all, in" before sections is flagged, unless it comes straight after a tract and gives them to a grant or an exception that lacks one. A restatement doesn't count, so `Lot 1 Sec 1, a/k/a NE NE, all in Sec 1` is flagged. The phrase isn't checked against the sections that tracts already have.
- In `Sec 11: NE/4; Sec 12: All in T15S R20W`, the "All" is its heading's only tract and not a closing "all in", so that's 800 acres.

### Sections and townships
- A section or a township that follows tracts is for all the earlier ones that lack one. One that heads them lasts until the next heading. Giving a tract both is flagged.
- A township that follows a tract under a section heading is for the rest of that heading too, as in `Sec 12: N/2, T15S R20W; SW/4`.
- If a description names a township for one granted tract, it has to for all, even with a home township. With no home township, sections that name none are all taken to be in the same one.
- Townships need both directions, and naming a meridian other than the Sixth is flagged.
- A county may follow a township. The word NE straight after a county and its comma is flagged unless it has a fraction or "quarter", since it may be Nebraska. That includes `Harlan County, NE NW`, but not `NENW`.

### Doubtful headings
- A section that would be whole without saying "All", with or without its township, is flagged if only a comma is between it and a half or quarter tract that has no section straight after it. The tract may begin with "the" or "all of the". A section is straight after it however it's led in, as in `NE/4, Sec 12` or `NE/4; all in Sec 12`.
- A whole section with no section heading over it is flagged if only a comma or "and" is between it and a heading with a colon. A bare space there is flagged too, unless the section says "All".
- Under a township heading, a different township between an exception and a section heading is flagged, unless a semicolon or a line break is on one side of it.
- A heading of several sections straight after an exception that names none, with no semicolon between, is flagged if its first number is that of a section which the exception could come out of. "Of said section" names one. After a township, the heading is only straight after the exception if it has a township of its own.
- Under a heading of several sections, a line that only names a section or sections, with or without their township, is flagged if it's between an exception and a granted tract, even if the exception already has its own section. It isn't if it begins with "of" or "in", ends with a colon, or has a semicolon on either side.

### Exceptions
- They run from "less" or "except" to the end of the clause, and never touch another parcel.
- They come out of their own clause's tracts, or after `; less`, out of everything before. One that an earlier clause also grants is flagged, unless it comes after `; less`.
- An exception is a part of the section, unless it says "thereof", which makes it a part of the clause's only granted tract, even after "a/k/a".
- It may leave out its section or township if only one would fit. One that says "thereof" or "of said section" never takes its section from a later exception, and "said section" is flagged if the land that it comes out of is in more than one.
- Each lot is a tract that an exception in its clause mustn't take whole, so `Lots 1-4 Sec 1 less Lot 2` is flagged. With `; less`, it's read.
- A further excepting phrase in a clause, even on a new line, is flagged if it begins with a different word from the clause's first, unless "and" or "&" is just before it. "Less and except" and "save and except" are each one phrase, and "except" and "excepting" are different words.

### Lots
- "Lot" takes one number, and "Lots" takes several, in any mix of lists and rising ranges. A number that begins a township, such as `15S-20W`, is never a lot's. If a section has no such lot, the flag marks the word "Lot" or "Lots" with its numbers.
- Any part of several lots is flagged, even by "thereof".
- Parts after a lot and "of" only say where it is, and the whole lot has to be inside them, even if only a part of it is named. `less Lot 1 thereof` is just Lot 1. A part or another lot straight after a lot is flagged.
- Parts in parentheses straight after `Lot 4` or `Lots 1 and 2` stand for all of those lots, in each of their sections, even after "N/2 of". They may be a list, as in `Lots 1-3 (N/2 NE/4, NE/4 NW/4)`. Between two numbers of a list, they're flagged.
- Apart from the two forms under Lists, "and" before or after a whole lot adds, even if the tracts share ground, and even in `Lot 1 of the NW/4 and SE/4`.
- Commas between lot numbers always add, even in a well. Otherwise a lot, together with any parts that say where it is, counts as one part in the rules for lists, headings, punctuation, "said" and wells.

### Restatements
- `a/k/a`, `aka` or `also described as`, with or without a comma or a line break before it, leads in one tract, which may be a whole section or `Lots 1 and 2`.
- A section or township after that tract is also for the earlier ones that lack one. If it names none, it has those of the tract before it.
- Exceptions or another restatement may follow it in its clause, but further grants may not. Among exceptions it's flagged.

### Stated acreage
- The phrase is "containing", a figure and "acres". "More or less" may end it, with or without a comma. A comma, "and" (or "&") or both may lead it in, and a line may break between any of its words.
- A figure is any number of digits with no spaces. It may have commas between its thousands, and a decimal point between two digits. `1,28`, `.5`, `2 1/2` and spelled numbers are flagged.
- One phrase may follow each tract, whether it's granted, excepted or after "a/k/a", and one may follow each of the sections, township, meridian and county after that tract. Anywhere else it's flagged, as after a heading or a semicolon, or inside `Secs 11 and 12`.
- The rest is read as if the phrase and its lead-in weren't there, so a figure never settles unclear wording. A comma after the phrase stays, so a well at `NE, containing 160 acres, SW Sec 12` is flagged.
- For a figure, `Lots 1 and 2` is one tract, and so is `NE/4 of Secs 11 and 12`, of 320 acres. A figure comes last if at most a final period or semicolon follows its phrase.
- A clause's land up to a figure is its grants so far, less its exceptions so far. After `; less`, it's what's left of everything before, so `NE/4 Sec 11; less NE NE, containing 120 acres; S/2 Sec 12` is read.
- Figures are only compared once the land is known, so any other flag comes first, apart from those for a well's comma and for mixed townships.

### "Said"
- "Said" is read as "the", and flagged if that would make it other land than it points at, as in `NE/4 of the SW/4 and the N/2 of said NE/4`. With nothing to point at, it isn't flagged.
- `said NE/4` points at the last tract that names a NE/4, `said Lot 2` at the last that names a Lot 2, even in a range, and `said Sec 12` at the last that's in a Sec 12. A restatement names its parts too, and so do the parentheses or the `of the NE/4` after a lot.

### Wells
- A well's description is flagged if only a comma (with or without "the" or "said") is between two parts, granted or excepted, since a Kansas form's `NE, NE, SW` means ten acres. That includes wording that the library wrote.

### Wording that's written
- It has only halves and quarters, and no stated acreage. The same ground always gets the same wording. Holdings with no land are written as an empty text.
- It names as few tracts as it can, counting exceptions, without overlapping them or granting land back inside an exception. It uses "less" only where that saves a tract.
- Townships go north before south, then by number, then east before west, then by range. Their sections go by number, and those that hold the same parts with no exception share a heading.
