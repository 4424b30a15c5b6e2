# Notes

## Rules that must always hold
1. A comma between two quarters adds them, and "of" takes one inside the other. In a well's description, such a comma is flagged.
2. Wording that could mean two different pieces of land is flagged, and never guessed at, unless a rule below or one of README.md's limits settles how it's read. Flagged means refused: it gives only the reason and the bytes at fault, and leaves the holdings as they were.
3. Land that a description excepts isn't counted as part of it.
4. Acreage is exact, and no ground is counted twice, however many papers name it.
5. Two parcels are said to overlap exactly when they share ground. Sharing a fence line isn't enough.
6. A parcel is said to contain a well exactly when it has all of the well's tract.
7. A rewritten description covers exactly the same ground, and is read when it's given back as land or as a parcel.
8. Sections that have a township are never held together with ones that have none, since they may be the same ground.
9. Each reason for a flag keeps its number in C, so new ones come last.
10. A lot is exactly the standard plat's forty for the section that it ends up in, however that section is given, or the description is flagged.
11. A restatement never changes the land. It agrees exactly, or the description is flagged.
12. A stated acreage is only a check. It agrees, or the description is flagged.
13. A closing "all in" only says where the tracts are. It never grants a section, or brings back excepted land.

## Other rules

### Lists
- "Of" binds tighter than a comma, so `NE/4, NW/4 of SW/4` is 200 acres. Ground that's listed twice counts once, with no flag.
- A period, dash, slash, colon or line break between two parts is flagged. So are a line break between "All" and a part, a doubled or final comma, and a comma before an "of" that nests. A final period or semicolon is fine.
- A page break, a vertical tab and Unicode's other line breaks all count as line breaks. A tab counts as a space.
- `NE/4 and NW/4 of SW/4` and `N/2 of NE/4 and SE/4` are flagged, since the "of" may reach across. With "and the", they add.
- Two neighboring granted tracts are flagged if only "and" or "&" joins them (with or without "the" or "said"), the second has more parts, and they share ground, as in `N/2 and the SE/4 of the NE/4`. They add if a comma, a semicolon, a section or "all" is between them too, or if "plus" joins them, as in `N/2 plus the SE/4 of the NE/4`.
- In any other list, "and" adds, and an "of" doesn't reach across it.
- `NE/4, all of Sec 12` and `NE/4 of Sec 11 and Sec 12` are flagged, since they may or may not add a whole section. So is `Sec 12: NE/4; All`.
- A section that would be whole without saying "All", with or without its township, is flagged if only a comma is between it and a half or quarter tract that has no section straight after it, as in `Sec 11, NE/4; SW/4 Sec 12`. The tract may begin with "the" or "all of the". A section is straight after it however it's led in, as in `NE/4, Sec 12` or `NE/4; all in Sec 12`.
- An "All" that stands for a whole section, with no section heading over it, is flagged if another tract is granted before its section is named, as in `All; SW/4 Sec 12`. An exception may come between, as in `All except the NE/4 of Sec 12`.
- A whole section with no section heading over it is flagged if only a comma or "and" is between it and a heading with a colon, as in `Sec 11, Sec 12: NE/4`. A bare space there is flagged too, unless the section says "All".
- Words and the parentheses that restate them have to agree.
- A side may be halved 16 times, to about an inch, and a smaller tract is flagged.

### Sections and townships
- A description needn't name its township. The caller may give a home township for those that don't.
- A section or a township that follows tracts is for all the earlier ones that lack one, even across semicolons, and whatever the home township. One that heads them lasts until the next heading. Giving a tract both is flagged.
- Once a tract has been named, "all in" or "all, in" before sections is flagged, unless it comes straight after a tract and gives them to a grant or an exception that lacks one. A restatement doesn't count, so `Lot 1 Sec 1, a/k/a NE NE, all in Sec 1` is flagged. It isn't checked against the sections that tracts already have. In `Sec 11: NE/4; Sec 12: All in T15S R20W`, the "All" is its heading's tract, so that's 800 acres.
- A township that follows a tract under a section heading is for the rest of that heading too, as in `Sec 12: N/2, T15S R20W; SW/4`.
- Under a township heading, a different township between an exception and a section heading is flagged, as in `less NE NE, T15S R20W Sec 3: N/2`, unless a semicolon or a line break is on one side of it. With a line break after that comma or after the township, it's the exception's, and Sec 3 stays under the earlier heading.
- If a description names a township for one granted tract, it has to for all. The home township is only for descriptions that name none.
- With no home township, sections that name none are all taken to be in the same one. Such a description is flagged in holdings whose parcels name townships, and the other way around.
- Townships need both directions. All land is counted from the Sixth Principal Meridian, and naming another is flagged.
- A county may follow a township, and isn't checked. The word NE straight after a county and its comma is flagged unless it has a fraction or "quarter", since it may be Nebraska. That includes `Harlan County, NE NW`, but not `NENW`. With no comma, as in `Harlan County NE`, it's a quarter.

### Lots
- From Lot 1 up, Secs 1 to 5 have NE NE, NW NE, NE NW and NW NW. Sec 6 has those, and then SW NW, NW SW and SW SW. Secs 7, 18, 19, 30 and 31 have NW NW, SW NW, NW SW and SW SW.
- A lot is a tract like any other, and under several sections it's that lot of each. If one of them has no such lot, the flag marks the word "Lot" or "Lots" with its numbers.
- "Lot" takes one number, and "Lots" takes several, in any mix of lists and rising ranges. A number that begins a place, such as `3-15S-20W` or `15S-20W`, is never a lot's.
- A part of a lot is that part of its forty, and the lot counts as two of each side's 16 halvings. Any part of several lots is flagged, even by "thereof".
- A lot never moves. Parts after it and "of" only say where it is, and it's flagged unless the whole lot is inside them. `less Lot 1 thereof` is just Lot 1. A part or another lot straight after a lot is flagged.
- "And" before or after a whole lot adds, even if the tracts share ground, and even in `Lot 1 of the NW/4 and SE/4`. But `N/2 of Lot 1 and Lot 2` and `E/2 and Lot 1 of the NW/4` are flagged, with one lot or several after the "and". As in other lists, they add with "and the" or "and all of", or with a section between them.
- `N/2 Lot 1 and Lot 2` adds, since it has no "of" to reach across.
- Commas between lot numbers always add, even in a well. Otherwise a lot, together with any parts that say where it is, counts as one part in the rules for lists, punctuation, "said" and wells.

### Restating
- Parts in parentheses straight after `Lot 4` or `Lots 1 and 2` have to be exactly all of those lots, in each of their sections, even after "N/2 of". They may be a list, as in `Lots 1-3 (N/2 NE/4, NE/4 NW/4)`. Between two numbers of a list, they're flagged.
- `a/k/a`, `aka` or `also described as`, with or without a comma or a line break before it, leads in one tract, which may be a whole section or `Lots 1 and 2`. It has to be exactly the ground of all the tracts granted before it in its clause.
- A section or township after that tract is also for the earlier ones that lack one. If it names none, it has those of the tract before it.
- Exceptions or another restatement may follow it in its clause, but further grants may not. Among exceptions it's flagged. "Thereof" refers to the granted tract, so there still has to be just one.

### Stated acreage
- The phrase is "containing", a figure and "acres". "More or less" may end it, with or without a comma. A comma, "and" (or "&") or both may lead it in, and a line may break between any of its words.
- A figure is any number of digits with no spaces. It may have commas between its thousands, and a decimal point between two digits. `1,28`, `.5`, `2 1/2` and spelled numbers are flagged.
- One phrase may follow each tract, whether it's granted, excepted or after "a/k/a", and one may follow each of the sections, township, meridian and county after that tract. Anywhere else it's flagged, as after a heading or a semicolon, or inside `Secs 11 and 12`.
- The rest is read as if the phrase and its lead-in weren't there, so a figure never settles unclear wording. A comma after the phrase stays, so a well at `NE, containing 160 acres, SW Sec 12` is flagged.
- The figure may be for the tract just before it, for its clause's land up to there, or, if at most a final period or semicolon follows, for the whole description's land. It agrees if it's within 5 percent of the nominal acreage of any of them. Otherwise the flag marks the figure.
- `Lots 1 and 2` is one tract here, and so is `NE/4 of Secs 11 and 12`, of 320 acres. A clause's land up to there is its grants so far, less its exceptions so far. After `; less`, it's what's left of everything before, so `NE/4 Sec 11; less NE NE, containing 120 acres; S/2 Sec 12` is read.
- A figure that a place follows doesn't come last, so `NE/4 Sec 11; S/2 Sec 12, containing 480 acres, all in T15S R20W` is flagged.
- Figures are only compared once the land is known, so any other flag comes first, apart from those for a well's comma and for mixed townships.

### "Said"
- `said NE/4` points at the last tract that names a NE/4, and `said Sec 12` at the last that's in a Sec 12. It's read as "the", and flagged if that would make it other land, as in `NE/4 of the SW/4 and the N/2 of said NE/4`. With nothing to point at, it isn't flagged.
- `said Lot 2` points at the last tract that names a Lot 2, even in a range. A restatement names its parts too, and so does the `of the NE/4` after a lot.

### Exceptions
- They run from "less" or "except" to the end of the clause, which is a semicolon, a heading, or a line break after a finished tract. They never touch another parcel.
- They come out of their own clause's tracts, or after `; less`, out of everything before. One that an earlier clause also grants is flagged, unless it comes after `; less`.
- An exception is a part of the section, unless it says "thereof", which makes it a part of the clause's only tract. It may leave out its section or township if only one would fit. One that says "thereof" or "of said section" never takes its section from a later exception, and "said section" is flagged if the land that it comes out of is in more than one.
- It's flagged if it isn't wholly inside what's left, takes all of a tract in its own clause, or leaves nothing. Each lot is a tract, so `Lots 1-4 Sec 1 less Lot 2` is flagged. With `; less`, it's read.
- A heading of several sections straight after an exception that names none, with no semicolon between, is flagged if its first number is that of a section which the exception could come out of. "Of said section" names one. After a township, the heading is only straight after the exception if it has a township of its own.
- Under a heading of several sections, a line that only names a section or sections, with or without their township, is flagged if it's between an exception and a granted tract, even if the exception already has its own section. It isn't if it begins with "of" or "in", ends with a colon, or has a semicolon on either side.
- A further excepting phrase in a clause, even on a new line, is flagged if it begins with a different word from the clause's first, unless "and" or "&" is just before it. "Less and except" and "save and except" are each one phrase, and "except" and "excepting" are different words.
- A clause that follows an exception and adds no land is flagged, since it may be another exception.

### Wording that's written
- It has only halves and quarters, and no lots or stated acreage. It names as few tracts as it can without overlapping them, counting exceptions, and uses "less" only where that saves a tract. The same ground always gets the same wording.
- Sections are in order of township and number, and those that hold the same parts with no exception share a heading. No land is written as an empty text.

### Wells
- A well's description is flagged if only a comma (with or without "the" or "said") is between two parts, granted or excepted, since a Kansas form's `NE, NE, SW` means ten acres. That includes wording that the library wrote. Otherwise it's read like any other, so "and" and a semicolon add.
- If a well's tract is split between parcels, none contains it, and each has it partly.
