# Reviews

## 2027-01-08, at 9954e41

### What I tried
All of it went through the released C library. The two bugs came from reading the parser and trying wordings by hand. The rest found nothing more.

- 4 million random descriptions, of which 152,000 were read. None aborted, hung or flagged bytes outside its text. I checked about 330 of the answers by eye. The 3,861 that stated an acreage gave the same answers without it.
- 1,500 random holdings with exceptions, figures and wells, against a model of my own. The whole kept its wording when the papers were shuffled, given twice, or joined by that wording itself.
- The edges of the 5 percent rule, the phrase after each kind of tract and place, and README.md's example and limits.
- Eight threads reading the same holdings, and large inputs. 3,000 exceptions with figures take 2 s, and 120 crossing inch-wide strips take 5 s.

### Bugs
Both give land that the paper doesn't grant, with no flag.

**1. A closing "all in Sec …" grants the whole section, if the tracts already have their sections.**

| Input | Right answer | It gave |
|-|-|-|
| `NE/4 of Sec 11 and the NW/4 of Sec 12, all in Secs 11 and 12, T15S R20W` | 320 acres, or a flag | 1,280 acres, `T15S R20W Secs 11, 12: All` |
| `Lots 1 and 2 of Sec 3, containing 80 acres, and the S/2 NE/4 of Sec 3, containing 80 acres, all in Sec 3, T15S R20W` | 160 acres, or a flag | 640 acres, `T15S R20W Sec 3: All` |
| `NE/4 Sec 12 less NE NE Sec 12; all in Sec 12, T15S R20W` | 120 acres, or a flag | 640 acres, with the excepted forty among them |

"All in" says where the tracts are. That's how the library reads it in `NE/4 and the SW/4, all in Sec 12`, and in the first input with just `all in T15S R20W`, which are 320 acres each. If it could also mean the whole section, NOTES.md's rule 2 asks for a flag. The third input breaks rule 3 too. The same happens with `all in said Sec 12`, `all in 12-15S-20W`, and `All in Secs 11 and 12` on a line of its own.

With the first input as a parcel, the small caller reports an overlap of 160 acres with `SE/4 12-15S-20W`, puts the well `SE SE SE 12-15S-20W` in that parcel, and exits with 0.

**2. In "Sec 11, All", the "All" becomes all of the next section that's named.**

| Input | Right answer | It gave |
|-|-|-|
| `Sec 11, All; SW/4 Sec 12` | A flag, or 800 acres | 1,280 acres, `Secs 11, 12: All` |
| `Sec 11, all, and the SW/4 of Sec 12` | The same | The same |
| `Sec 11, All, containing 640 acres; SW/4 Sec 12, containing 160 acres` | The same | The same |

The paper grants only a quarter of Sec 12. Sections do reach back across semicolons, but nobody would read this as all of Sec 12 and then its SW/4 again. `Sec 11, N/2; SW/4 Sec 12` is flagged for just this doubt, under rule 2.

### For the owner to decide
Each of these is read with no flag, and could give the family the wrong land. README.md and NOTES.md don't warn of the first three.

| Input | It's read as | The paper may mean |
|-|-|-|
| `NE/4 and S/2 of Sec 12, containing 320 acres` | 480 acres, since the figure fits the last tract alone, as the ticket allows | 320, with S/2 typed for SE/4 |
| `NE/4 Sec 12, 15, 20` | 480 acres, in three sections, though "Sec" is singular | Section, township and range. `NE/4 12-15-20` is flagged |
| `Sec 12, the NE/4 of said Sec 12` | 640 acres | 160 |
| A well at `NE; NE; SW Sec 12` | 320 acres | 10 |
| `Sec 12 less the NE/4 less the SW/4` | 320 acres | 520 |
| `the N/2 and the SE/4 of the SW/4 of Sec 12` | 360 acres | 120 |
| `N/2 plus the SE/4 of the NE/4 Sec 12` | 320 acres | 120 |
| `N/2 Lot 1 and Lot 2 Sec 3` | 60 acres | 40 |
| `NE/4 Sec 1; SW/4 2-16S-20W`, with home in T15S | Both in T16S | Sec 1 at home |
| `T15S R20W Sec 1: N/2; T16S R20W Sec 2: S/2; less NE NE, T15S R20W Sec 3: N/2`, with a line break after the comma | Sec 3 in T16S | Sec 3 in T15S |
| `Sec 12-1N-20W, Harlan County NE; NW/4` | 320 acres | 160, in Nebraska |
| `NE/4 12-1N-20E, Beaver County` | Counted from the Sixth Principal Meridian | Land in Oklahoma |

A lot is always the standard plat's forty, so one on a plat that's numbered otherwise is misplaced with no flag. A true figure such as `Lot 1 Sec 3, containing 36.5 acres` is flagged, and has to be left out.

## 2027-01-08, again, at 95ab6f9

The code hasn't changed, so the two bugs above are still there. In the inputs below, ⏎ is a line break.

### What I tried
I looked at how one layout runs into the next, and at the C interface. All of it went through the library as it's built for C.

- Every sequence of up to five phrases (a quarter, a section, "All", a township or an exception) that has a section, with seven ways of joining each two. Of 5 million, 68,000 were read. I grouped those by their words and answer, and checked about 400 of the 851 groups by eye.
- 81,000 deeds in mixed layouts, each reworded with a line break in place of any one space, a comma more or less before a place or "less", "said", capitals, and other spellings. Some were then flagged, but only writing a place as `13-15S-20W` gave other land, which is bug 3. So I tried 186,000 more in that form, and found only the same bug. Each of the 81,000 accepted its own true acreage at its end.
- 586,000 descriptions without "containing", with and without a home township, against the build from before the ticket. Acreage, wording and flags were all the same.
- From C: a null description, parcel numbers out of range, the largest township, results used after their holdings were freed, a thread with 1.1 MB of stack, and 200 memory limits under `aliquot_TRY`. Valgrind found no error or leak.
- The small caller with 20,000 parcels and 2,000 wells, which takes 5 s.

### Bugs
All three give land that the paper may not grant, with no flag, against NOTES.md's rule 2. They take less usual typing than the two above.

**3. An exception's own section joins the next heading, if that's written like `13-15S-20W:`.**

| Input | Right answer | It gave |
|-|-|-|
| `12-15S-20W: N/2 less NE NE Sec 12, 13-15S-20W: NE/4` | 440 acres, or a flag | 480 acres, `T15S R20W Sec 12: N/2; Sec 13: NE/4`, with the excepted forty among them |
| `12-15S-20W: N/2 less NE NE Sec 12,⏎1-16S-20W: SW/4` | 440 acres, or a flag | 600 acres, with the SW/4 of Sec 12 in T16S, a section that the paper never names |

"Sec 12" says where the exception is, and the second heading is for one section. Each input is 440 acres with a semicolon for the comma, or with "Sec" before the second heading. With `of Sec 12`, each is flagged. "And" in place of the comma goes wrong too. The first input also breaks rule 3. With it as a parcel, the small caller puts the well `NE NE NE 12-15S-20W` in that parcel, though it's on the excepted forty, and exits with 0.

**4. With a comma missing before a heading, the sections before it are granted whole.**

| Input | Right answer | It gave |
|-|-|-|
| `Sec 11 Sec 12: NE/4` | A flag | 800 acres, `Sec 11: All; Sec 12: NE/4` |
| `Sec 11, Sec 12 Sec 13: NE/4` | A flag | 1,440 acres, `Secs 11, 12: All; Sec 13: NE/4` |

These may be the NE/4 of each section, which is 320 and 480 acres. Nothing in them says "All". With the comma, or with "and" or "&", the library flags just that doubt, and a bare space settles it no better. `Sec 11 Sec 12` is flagged too. With the second input as a parcel, the small caller reports an overlap of 160 acres with `SW/4 Sec 12`, puts the well `SW SW SW Sec 11` in that parcel, and exits with 0.

**5. After an exception, a heading with no colon can be taken for the exception's section, and its tracts stay under the earlier heading.**

| Input | Right answer | It gave |
|-|-|-|
| `Secs 11 and 12⏎N/2 less NE NE⏎Sec 12⏎SW/4` | A flag, or 720 acres | 920 acres, `Sec 11: N/2, SW/4; Sec 12: W/2, S/2 NE/4, NW/4 NE/4` |

Each heading is on its own line, with its tract below, so the paper grants the SW/4 only in Sec 12. The library also gives Sec 11's SW/4 and NE NE. It reads `Sec 12⏎SW/4` as a heading elsewhere, and NOTES.md says that a heading ends the exceptions. The same lines are flagged if `Sec 12` has a colon, or if there's no exception. I only saw this where the earlier heading has the later one's section among its own.

### For the owner to decide
Each of these is read with no flag, and could give the family the wrong land. They follow from rules in NOTES.md, but README.md's limits only warn of the last.

| Input | It's read as | The paper may mean |
|-|-|-|
| `Sec 11: NE/4⏎Sec 12: NE/4⏎Less and except the N/2 thereof` | 240 acres, excepting only in Sec 12. With a semicolon before "Less", it's flagged | 160, excepting in both |
| `Sec 11, N/2⏎Sec 12, S/2⏎Sec 13` | All of Sec 11, the N/2 of 12 and the S/2 of 13. Without the last line, it's flagged | The N/2 of 11, the S/2 of 12 and all of 13. That's 1,280 acres too, so a figure wouldn't catch it |
| `NE/4 of Section 12⏎12-15S-20W` | 640 acres | 160, with the place given again |
| `N/2 of Sec 11⏎Sec 12` | 960 acres. With a comma, it's flagged | 640 |
| `Sec 12: All less N/2 NE/4; E/2 E/2` | 600 acres, since the E/2 E/2 grants a forty back | 440, with two exceptions that share a forty |
| `NE/4`, a tab, and `SW/4 Sec 12` | 40 acres | 320, pasted from two columns |
| `Lots 1, 3-4-15S-20W` | Lots 1 and 3 of Sec 4 | Lots 1, 3 and 4, with the section left out |
| `All of Sec 11 except the NE/4; the SW/4; and the NE/4 of Sec 12` | 800 acres, with the SW/4 granted in Sec 12 | 480, with the SW/4 excepted from Sec 11 |

Written wording never grants land back inside an exception, so it isn't always the shortest. `Sec 12: All less NE NE; NE NE NE NE` has three tracts, and comes back with five. The ground is right.
