parcel|Home place|The North Half of the Southwest Quarter (N/2 SW/4) of Section Twelve (12), Township Fifteen (15) South, Range Twenty (20) West of the 6th P.M., Ellis County, Kansas
parcel|1948 lease|NW/4, S/2 SW/4 Sec 12-15S-20W less and except NW NW NW NW
parcel|Aunt Ida|T15S R20W Sec 12: E/2 W/2; Sec 13: N½
parcel|Smudged deed|NE/4. SE/4 Sec 12-15S-20W
well|Dreiling 1|SW NW SW 12-15S-20W
well|Dreiling 2|NE SE NW 12-15S-20W
well|Old dry hole|NW NW NW 12-15S-20W
