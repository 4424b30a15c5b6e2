# aliquot

This library reads the land descriptions in Kansas deeds and oil leases, such as `N/2 SW/4 Sec 12`, for a records program in C. It gives each description's rectangles and exact nominal acreage, finds where parcels overlap, says which parcels contain a well, and writes the combined holdings back in compact wording. It *flags* unclear wording, which means that it gives no land, and says why and which bytes are at fault.

## How land is described

The public land survey divides Kansas into *townships*, which are six miles square. `T15S R20W` is the 15th township south of the survey's base line, in the 20th *range*, or column, west of the Sixth Principal Meridian. A township has 36 numbered *sections*, and each is nominally a square mile, or 640 acres. `12-15S-20W` is short for Sec 12 of that township. A caller may give a *home township* for the descriptions that name none.

A *tract* is named by halving and quartering a section, with the smallest part first. `N/2 SW/4` is the north half of the southwest quarter, which is 80 acres. A quarter of a quarter is a *forty*. Along a township's north and west lines, the forties aren't regular, so the survey's map, or *plat*, numbers them as *lots*.

A description *grants* some tracts, and may *except* others from them with "less". A *clause* is one list of grants with its exceptions. A *heading* is a section or a township that comes before its tracts, as in `Sec 12: NE/4`. A *parcel* is the land of one description.

## Run an example

This program adds three papers to a family's holdings, and prints their land. Save it as `example.c` in this folder.

```c
#include <stdio.h>
#include <string.h>
#include "aliquot.h"

int main(void) {
  const char *papers[] = {"N/2 Sec 12", "E/2 Sec 12", "NE/4, of SW/4 Sec 12"};
  aliquot_Holdings holdings;
  aliquot_Holdings_new((aliquot_TownshipOrNone){.is_some = false}, &holdings);

  for (int i = 0; i < 3; i++) {
    aliquot_Bytes description = {(const uint8_t *)papers[i], strlen(papers[i])};
    aliquot_IntOrFlag added = aliquot_Holdings_add(&holdings, description);
    if (added.kind == aliquot_IntOrFlag_failed) {
      aliquot_Str why = aliquot_Flag_message(&added.failed);
      printf("paper %d, byte %d: %.*s\n", i, (int)added.failed.span.start, (int)why.size, why.data);
    }
  }

  aliquot_Land whole = aliquot_Holdings_whole(&holdings);
  printf("%lld/%lld acres, %.*s\n", (long long)whole.acres.numerator, (long long)whole.acres.denominator,
         (int)whole.wording.size, whole.wording.data);
  aliquot_drop_Land(&whole);
  aliquot_drop_Holdings(&holdings);
}
```

Build the library, and then compile and run the program.

    stet release aliquot.stet --lib c -o out
    cc -O2 -iquote out example.c out/libaliquot.a -pthread -o out/example
    out/example

The last paper is flagged for its comma. The other two share a quarter, which is counted once.

```text
paper 2, byte 4: unclear punctuation: use a comma to add a part, or 'of' to take one inside another
480/1 acres, Sec 12: N/2, SE/4
```

A small records program comes with the library, and reports on overlaps and wells too.

    cc -O2 -iquote out hosts/c/leases.c out/libaliquot.a -pthread -o out/leases
    out/leases < hosts/c/papers.txt

That prints [hosts/c/report.txt](hosts/c/report.txt), and exits with 1 because one sample deed is unclear.

## What C can call

Each name begins with `aliquot_`, and the built header has the details.

| Call | Gives | Free it with |
|-|-|-|
| `read_land` | One description's `Land`, or a `Flag` | `drop_Land` |
| `Holdings_new` | Empty holdings, with an optional home township | `drop_Holdings` |
| `Holdings_add` | The new parcel's number, from 0, or a `Flag` | |
| `Holdings_parcel_count` | How many parcels there are | |
| `Holdings_parcel` | One parcel's `Land`, if there's such a parcel | `drop_LandOrNone` |
| `Holdings_whole` | The `Land` of them all | `drop_Land` |
| `Holdings_overlaps` | Each pair of parcels that share ground, with its `Land` | `drop_OverlapList` |
| `Holdings_locate_well` | The parcels that have all of a tract, those that have some, and its acres outside them, or a `Flag` | `drop_WellSite` |
| `Flag_message` | Advice for the typist | |
| `Acres_text` | A mixed number, such as `2 1/2` | `drop_Text` |

A `Land` has rectangles, acres and wording. Rectangles don't overlap, come in no set order, and are measured from their section's southwest corner in 65,536ths of a mile. Text has a size, and no zero byte at its end.

A description may be any bytes. A struct that breaks a rule in the header, such as a home township of 0, aborts the program, and so does running out of memory. To get a status instead, make the call inside `aliquot_TRY` (`stet doc C-API.Panics`). Leave a call just over 1 MB of stack, and don't use holdings on one thread while another adds to them.

## What it reads

A comma adds two tracts, and "of" or a space takes one inside the other.

| For | Write |
|-|-|
| A half or a quarter | `N/2`, `N2`, `N½`, `N 1/2`, `north half`, `NE`, `N.E. 1/4`, `Northeast Quarter (NE/4)` |
| One inside another | `N/2 of the SW/4`, `N/2 SW/4`, `N2SW4`, `NENESW` |
| Added together | `NE/4, SW/4`, `NE/4 and SW/4`, `NE/4; SW/4` |
| Sections | `NE/4 of Sec 12`, `Sec 12: NE/4`, `All of Secs 11 and 12`, `NE/4 of Section Twelve (12)` |
| Townships | `NE/4 12-15S-20W`, `NE/4 Sec 12, T15S R20W`, `T15S R20W Sec 12: NE/4` |
| Exceptions | `N/2 Sec 12 less NE/4 NE/4`, `NE/4 Sec 12 less and except the N/2 thereof` |
| Government lots | `Lot 1`, `Government Lot One (1)`, `Lots 1, 2 and 3`, `Lots 1 & 2`, `Lots 1-4`, `Lots 1 through 4` |
| A part of a lot | `N/2 of Lot 1`, `NE Lot 1`, `Lot 2 Sec 7 less the N/2 thereof` |
| Where lots are, which is checked | `Lots 1 and 2 of the NE/4` |
| The same land again, which is checked | `Lot 4 (SW/4 SW/4)`, `Lots 1, 2, S/2 NE/4, a/k/a NE/4`, or with `aka` or `also described as` |
| The acreage, which is checked | `NE/4 Sec 12, containing 160 acres, more or less`, `Lots 1 and 2, containing 79.6 acres, in Sec 3` |

A stated acreage may follow any tract, or the section, township or county after one. It has to be within 5 percent of the nominal acreage of that tract, of its clause's land up to there, or, if it comes last, of the whole description. Otherwise its figure is flagged. It never changes the land, and is never written back. A figure that a place follows doesn't come last, so put a total after the township: `NE/4 Sec 11; S/2 Sec 12, all in T15S R20W, containing 480 acres`.

Each lot counts as a nominal forty on the standard plat. The library writes it back as halves and quarters.

| Sections | Lots, from 1 up |
|-|-|
| 1 to 5 | NE NE, NW NE, NE NW, NW NW |
| 6 | Those four, then SW NW, NW SW, SW SW |
| 7, 18, 19, 30, 31 | NW NW, SW NW, NW SW, SW SW |

Every tract needs a section. Any other lot, distances in feet, center spots such as `C NE`, acreage in other words and mineral fractions are flagged, since they aren't halves and quarters. So are these, which have two meanings. [NOTES.md](NOTES.md) has the exact rules, and says what else is flagged. Here and below, ⏎ is a line break.

| Flagged | Write | Or |
|-|-|-|
| `N/2 and the SE/4 of the NE/4` | `N/2 NE/4, SE/4 NE/4` | `N/2, SE/4 NE/4` |
| A well at `NE, NE, SW` | `NE NE SW` | `NE and SW` |
| `Sec 11, NE/4; SW/4 Sec 12` | `NE/4 Sec 11; SW/4 Sec 12` | `All of Sec 11, NE/4; SW/4 Sec 12` |
| `less the NE/4 except the SW/4` | `less N/2 NE/4, SE/4 NE/4` | `less the NE/4 and except the SW/4` |
| `less NE NE, T15S R20W Sec 3: N/2`, under another township's heading | `less NE NE 1-15S-20W; T15S R20W Sec 3: N/2` | `less NE NE 1-15S-20W; Sec 3: N/2` |
| `Harlan County, NE; NW/4` | `Harlan County; NW/4` | `Harlan County, NE/4; NW/4` |
| `N/2 of Lots 1 and 2`, `N/2 of Lot 1 and Lot 2` | `N/2 of Lot 1, N/2 of Lot 2` | `N/2 of Lot 1, Lot 2` |
| `E/2 and Lot 1 of the NW/4` | `E/2 NW/4, Lot 1` | `E/2, Lot 1` |
| `Lots 1 & 2 NE/4` | `Lots 1 & 2 of the NE/4` | `Lots 1 & 2, NE/4` |
| `NE/4 Sec 11; all in Sec 12` | `NE/4 Sec 11` | `NE/4 Sec 11; all of Sec 12` |
| `Sec 11, All; SW/4 Sec 12` | `All of Sec 11; SW/4 Sec 12` | `All of Secs 11 and 12` |
| `12-15S-20W: N/2 less NE NE Sec 12, 13-15S-20W: NE/4` | `… less NE NE Sec 12; 13-15S-20W: NE/4` | `… less NE NE; Secs 12, 13-15S-20W: NE/4` |
| `Sec 11, Sec 12: NE/4`, `Sec 11 Sec 12: NE/4` | `Secs 11 and 12: NE/4` | `Sec 11; Sec 12: NE/4` |
| `Secs 11 and 12⏎N/2 less NE NE⏎Sec 12⏎SW/4` | `… less NE NE Sec 12⏎SW/4` | `… less NE NE Secs 11 and 12⏎Sec 12: SW/4` |

## Limits

These wordings are read with no flag, though a paper may mean other land.

### Lists

- **Wherever "and" isn't flagged, it adds, and an "of" doesn't reach across it.** `the N/2 and the SE/4 of the SW/4 of Sec 12` is read as 360 acres. For the 120 that are all in the SW/4, write `N/2 SW/4, SE/4 SW/4 of Sec 12`.
- **"Plus" adds tracts that share ground.** `N/2 plus the SE/4 of the NE/4` is 320 acres, though with "and" it's flagged.
- **Semicolons add, even in a well.** `NE; NE; SW Sec 12` is 320 acres. For the ten, write `NE NE SW Sec 12`.
- **A tab is a space.** `NE/4`, a tab and `SW/4 Sec 12` are 40 acres. To add two columns, put a comma between them.

### Sections, townships and counties

- **A section that stands alone is granted whole.** `N/2 of Sec 11⏎Sec 12` is 960 acres, so for the half of each, write `N/2 of Secs 11 and 12`. `NE/4 of Section 12⏎12-15S-20W` and `Sec 12, the NE/4 of said Sec 12` are 640, so for the quarter, name its section once.
- **Bare numbers after a section are more sections.** `NE/4 Sec 12, 15, 20` is 480 acres. For a township and range, write `NE/4 12-15S-20W`.
- **Counties aren't checked, and all land is counted from the Sixth Principal Meridian.** `NE/4 12-1N-20E, Beaver County` is counted from it too, though that county is in Oklahoma, which has other meridians.
- **`County NE`, with no comma, is a quarter.** `Sec 12-1N-20W, Harlan County NE; NW/4` is 320 acres. If it means Nebraska, leave it out.
- **Sections and townships reach back across semicolons, whatever the home township.** `NE/4; SW/4 Sec 12` is all in Sec 12, and `NE/4 Sec 1; SW/4 2-16S-20W` is all in T16S, even if home is T15S. To keep tracts apart, give each its own.

### Headings

- **A comma doesn't make a heading.** `Sec 11, N/2⏎Sec 12, S/2⏎Sec 13` is all of Sec 11, the N/2 of 12 and the S/2 of 13. Use colons: `Sec 11: N/2⏎Sec 12: S/2⏎Sec 13: All`.
- **A heading with no colon can be missed.** `Sec 11: N/2; Sec 12: N/2; less NE NE⏎Sec 11⏎SW/4` has the SW/4 of Sec 12, and `Sec 11, Sec 12⏎N/2; E/2 of Sec 13` has all of Secs 11 and 12. Write each heading like `Secs 11 and 12:`.
- **After "a/k/a", a section can join a heading that's written without "Sec".** `Lot 1 1-15S-20W a/k/a NE NE Sec 1, 2-15S-20W: SW/4` has the SW/4 of both sections. Put a semicolon before the heading.
- **A township beside a line break is the exception's.** With a line break after the comma of `less NE NE, T15S R20W Sec 3: N/2`, or after the township, Sec 3 stays under the earlier heading. To begin a new heading, end the exception with a semicolon.

### Exceptions

- **A closing "Less and except" on its own line only comes out of the clause above it.** `Sec 11: NE/4⏎Sec 12: NE/4⏎Less and except the N/2 thereof` is 240 acres. To except from both, end with `; less N/2 NE/4 of Secs 11 and 12`.
- **A semicolon ends the exceptions.** `Sec 12: All less N/2 NE/4; E/2 E/2` grants the E/2 E/2, and is 600 acres. To except both, use a comma and name no ground twice: `less NW/4 NE/4, E/2 E/2`.
- **A second "less" takes out more.** `Sec 12 less the NE/4 less the SW/4` is 320 acres. To keep the NE/4's own SW/4, write `Sec 12 less N/2 NE/4, SE/4 NE/4`.

### Lots

- **A lot's surveyed acreage isn't known.** Each counts as 40 acres, though the survey usually gives it more or less.
- **A plat that's numbered otherwise, as along a river, isn't noticed.** Its Lot 1 is still read as the standard plat's, if that section has one there.
- **The number before a dashed township is the section.** `Lots 1, 3-4-15S-20W` is Lots 1 and 3 of Sec 4. If the 4 is a lot, name the section too: `Lots 1, 3-4 of 5-15S-20W`.
- **`N/2 Lot 1 and Lot 2` adds all of Lot 2,** since it has no "of". For the half of each, write `N/2 Lot 1, N/2 Lot 2`.

### Stated acreage

- **A stated acreage is only checked to 5 percent.** A smaller slip isn't noticed. A true figure that's further off, as a lot's may be, is flagged, and has to be left out.
- **A total passes if it fits the last tract alone.** `NE/4 and S/2 of Sec 12, containing 320 acres` is 480 acres. To catch an S/2 that's typed for SE/4, give each tract its own figure.

## What's proved

### Reading the words

A description is first split into words, numbers and marks. No comma, semicolon, colon, period, hyphen or slash is lost in that split, and no comma is made up. These proofs start from its result.

- In a plain list, a comma adds and "of" takes one part inside another. Such a list has any number of halves and quarters, with commas between its tracts, and then one section and nothing else, as in `NE/4, the north half of the SW/4 of Sec 12` ([plain.stet](wording/plain.stet) defines it). `read_land` always reads it, unless a tract is too small, and it goes in the home township.
- A list that's plain but for "said" is either flagged, or is exactly the land that it would be with "the".
- A well that's a plain list is flagged for a comma exactly when it has more than one tract.
- Unclear punctuation is flagged anywhere in any description. That means a doubled or final comma, a comma before an "of" that nests, an unknown mark, or a line break between "All" and a part. It also means a period, dash, slash, colon or line break between a part that's written like `NE`, `N/2` or `north half` and a further part or lot ([unclear.stet](wording/unclear.stet)).
- A description that's accepted has some land. Either all of it has a township or none does, and with a home township it all does.

### Working out the land

These proofs start from the tracts and the stated acreages that the parser finds. Outside plain lists, they don't show that it finds the right ones.

- Each half and quarter is exactly that part of what it's taken from, however they're nested. A chain of up to 16 is never too small.
- A lot, or a part of one, is exactly that ground of the standard plat in each of its sections, whether it's granted or excepted, or else the description is flagged. A granted lot is flagged if a section has no such lot, if the lot isn't inside the parts that say where it is, or if parts in parentheses after it aren't exactly its ground.
- A tract after "a/k/a" adds no land, and is flagged unless it's exactly the ground of its clause's grants.
- A description is only accepted if each stated acreage is within 5 percent of its tract, of its clause's land up to there, or, if it's last, of the whole. The comparison is exact however many digits a figure has, and only flags one that's near none of the three. Any one is enough, so even a large slip can pass, as the limits show.
- A description's land is what it grants, less what it excepts. Excepted land only comes back if a later clause grants it.
- If its wording, lots and restatements raise no flag, a description is flagged exactly when a stated acreage doesn't agree, or an exception is unclear. An exception is unclear if it isn't inside what's left, takes a whole tract of its clause, leaves nothing, may reach an earlier clause, or is followed by a grant that adds no land.
- The rectangles cover exactly that land, and don't overlap. The whole is exactly the parcels together.
- Acreage is exact, at 640 to the section and in lowest terms, and counts each bit of ground once.
- Two parcels are listed as overlapping exactly when they share ground, and with just that ground. Each pair comes once, in order.
- A parcel is listed as containing a well exactly when it has all of the well's tract, and as partly containing it exactly when it has only some. Each comes once, in order.
- A parcel is refused exactly when `read_land` would flag it, or it would mix sections that have townships with ones that don't. A well is refused for those reasons, or for a comma that the parser found between two parts, and otherwise is the same land that a parcel would be. A flagged description leaves the holdings as they were.

### Writing it back

- The halves, quarters and exceptions that are picked for a section are exactly its ground.
- The writer never gets sections both with and without townships.

### Running safely

- No number overflows and no index is out of range, apart from what the next section lists.

## What's checked on every call

If one of these checks failed, the call would abort.

- Each description that the library writes is read back, and has to cover exactly the same ground.
- Some counters are checked for overflow.
- Each assumption that the code states with `panic` is checked.

## What's only tested

- **Finding the tracts, outside plain lists, is only tested.** That includes "and", "all", "thereof", "said", lots' numbers, each tract's section and township, and which tracts are exceptions or restatements. So is recognizing words, numbers, line breaks and the other marks.
- **Which wordings are flagged as having two meanings is only tested.** That includes the table of them above, which uses of "said" are flagged, and the commas of a well that isn't a plain list. It also includes unclear punctuation after a lot, after a part that's written like `S2`, or after parentheses.
- **Some rules for lots are only tested.** These are the flags for a lot that's excepted or follows "a/k/a", and that lots and restatements are read when they do agree.
- **Reading a stated acreage is only tested.** That includes finding the tract that it follows, and that it doesn't change how the rest is read.
- **Putting ground into words is only tested.** Two readers that share no code with the library's find that the wording covers the same ground, and one of them reads that of all 65,535 sets of a section's forties. To show that it's compact, its length is compared with a search of all tilings by forties.
- **The details of a call are only tested.** These are which reason and bytes a flag gives, the text of `Acres_text`, that every call ends, and the C interface.

The tests compare generated deeds, in each usual layout, with a plain model of ten-acre squares that also says which to flag. Two passages in different layouts have to be flagged, or be that model's land. One test runs 85,680 sections, which takes about a second and 400 MB.

To run the proofs and the tests, use `stet prove --thorough` and `stet test --thorough --scripts`.

## Where things are

| Path | What it has |
|-|-|
| aliquot.stet | What C calls |
| land/ | Rectangles, sets of ground, acreage, the standard plat, and the search for the fewest parts |
| wording/ | Reading and writing descriptions |
| wording/parser.stet | The grammar of clauses, lists and tracts |
| wording/parser/ | Giving tracts their sections and townships, and the doubts that get wording flagged |
| wording/draft.stet | The second stage of parsing, which finds each tract's ground |
| land/proofs/, wording/proofs/ | Lemmas, and the terms that only proofs use |
| aliquot.tests | Tests of acreage, rewriting, holdings, overlaps and wells |
| lots.tests, restating.tests, containing.tests, said.tests | Tests of lots, "a/k/a", stated acreage and "said" |
| doubts.tests, headings.tests | Wordings with two meanings, and their clear neighbors |
| faults.tests | Which flag a description with several faults gets |
| limits.tests | Readings that the limits above warn of |
| deeds.tests, layouts.tests | Generated deeds, and one layout running into another |
| model.tests, examiner.tests | The plain model, and a second reader of written wording |
| outcomes.tests | The helpers that the tests share |
| hosts/c/ | The small records program, and the tests in C, which test/hosts.sh runs |
