# Reviews

## 2027-01-08, at 9954e41

### What I tried
All of it went through the released C library. The two bugs came from reading the parser and trying wordings by hand. The rest found nothing more.

- 4 million random descriptions, of which 152,000 were read. None aborted, hung or flagged bytes outside its text. I checked about 330 of the answers by eye. The 3,861 that stated an acreage gave the same answers without it.
- 1,500 random holdings with exceptions, figures and wells, against a model of my own. The whole kept its wording when the papers were shuffled, given twice, or joined by that wording itself.
- The edges of the 5 percent rule, the phrase after each kind of tract and place, and README.md's example and limits.
- Eight threads reading the same holdings, and large inputs. 3,000 exceptions with figures take 2 s, and 120 crossing inch-wide strips take 5 s.

### Bugs
Both give land that the paper doesn't grant, with no flag.

**1. A closing "all in Sec …" grants the whole section, if the tracts already have their sections.**

| Input | Right answer | It gave |
|-|-|-|
| `NE/4 of Sec 11 and the NW/4 of Sec 12, all in Secs 11 and 12, T15S R20W` | 320 acres, or a flag | 1,280 acres, `T15S R20W Secs 11, 12: All` |
| `Lots 1 and 2 of Sec 3, containing 80 acres, and the S/2 NE/4 of Sec 3, containing 80 acres, all in Sec 3, T15S R20W` | 160 acres, or a flag | 640 acres, `T15S R20W Sec 3: All` |
| `NE/4 Sec 12 less NE NE Sec 12; all in Sec 12, T15S R20W` | 120 acres, or a flag | 640 acres, with the excepted forty among them |

"All in" says where the tracts are. That's how the library reads it in `NE/4 and the SW/4, all in Sec 12`, and in the first input with just `all in T15S R20W`, which are 320 acres each. If it could also mean the whole section, NOTES.md's rule 2 asks for a flag. The third input breaks rule 3 too. The same happens with `all in said Sec 12`, `all in 12-15S-20W`, and `All in Secs 11 and 12` on a line of its own.

With the first input as a parcel, the small caller reports an overlap of 160 acres with `SE/4 12-15S-20W`, puts the well `SE SE SE 12-15S-20W` in that parcel, and exits with 0.

**2. In "Sec 11, All", the "All" becomes all of the next section that's named.**

| Input | Right answer | It gave |
|-|-|-|
| `Sec 11, All; SW/4 Sec 12` | A flag, or 800 acres | 1,280 acres, `Secs 11, 12: All` |
| `Sec 11, all, and the SW/4 of Sec 12` | The same | The same |
| `Sec 11, All, containing 640 acres; SW/4 Sec 12, containing 160 acres` | The same | The same |

The paper grants only a quarter of Sec 12. Sections do reach back across semicolons, but nobody would read this as all of Sec 12 and then its SW/4 again. `Sec 11, N/2; SW/4 Sec 12` is flagged for just this doubt, under rule 2.

### For the owner to decide
Each of these is read with no flag, and could give the family the wrong land. README.md and NOTES.md don't warn of the first three.

| Input | It's read as | The paper may mean |
|-|-|-|
| `NE/4 and S/2 of Sec 12, containing 320 acres` | 480 acres, since the figure fits the last tract alone, as the ticket allows | 320, with S/2 typed for SE/4 |
| `NE/4 Sec 12, 15, 20` | 480 acres, in three sections, though "Sec" is singular | Section, township and range. `NE/4 12-15-20` is flagged |
| `Sec 12, the NE/4 of said Sec 12` | 640 acres | 160 |
| A well at `NE; NE; SW Sec 12` | 320 acres | 10 |
| `Sec 12 less the NE/4 less the SW/4` | 320 acres | 520 |
| `the N/2 and the SE/4 of the SW/4 of Sec 12` | 360 acres | 120 |
| `N/2 plus the SE/4 of the NE/4 Sec 12` | 320 acres | 120 |
| `N/2 Lot 1 and Lot 2 Sec 3` | 60 acres | 40 |
| `NE/4 Sec 1; SW/4 2-16S-20W`, with home in T15S | Both in T16S | Sec 1 at home |
| `T15S R20W Sec 1: N/2; T16S R20W Sec 2: S/2; less NE NE, T15S R20W Sec 3: N/2`, with a line break after the comma | Sec 3 in T16S | Sec 3 in T15S |
| `Sec 12-1N-20W, Harlan County NE; NW/4` | 320 acres | 160, in Nebraska |
| `NE/4 12-1N-20E, Beaver County` | Counted from the Sixth Principal Meridian | Land in Oklahoma |

A lot is always the standard plat's forty, so one on a plat that's numbered otherwise is misplaced with no flag. A true figure such as `Lot 1 Sec 3, containing 36.5 acres` is flagged, and has to be left out.
