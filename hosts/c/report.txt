FLAGGED Smudged deed: NE/4[.] SE/4 Sec 12-15S-20W
  unclear punctuation: use a comma to add a part, or 'of' to take one inside another
Parcel Home place: 80 acres, T15S R20W Sec 12: N/2 SW/4
Parcel 1948 lease: 237 1/2 acres, T15S R20W Sec 12: S/2 SW/4; NW/4 less NW/4 NW/4 NW/4 NW/4
Parcel Aunt Ida: 480 acres, T15S R20W Sec 12: E/2 W/2; Sec 13: N/2
Overlap of Home place and Aunt Ida: 40 acres, T15S R20W Sec 12: NE/4 SW/4
Overlap of 1948 lease and Aunt Ida: 120 acres, T15S R20W Sec 12: E/2 NW/4, SE/4 SW/4
Whole: 637 1/2 acres, T15S R20W Sec 12: W/2 less NW/4 NW/4 NW/4 NW/4; Sec 13: N/2
Well Dreiling 1: in Home place
Well Dreiling 2: in 1948 lease and Aunt Ida
Well Old dry hole: in no one parcel, partly in 1948 lease, 2 1/2 acres outside the holdings
