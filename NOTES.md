# Notes

## Open questions
- **Does "flagged" mean refused?** Here it does. An unclear description gives no land, only the reason and the bytes at fault, since a guess would end up in the totals.
- **Which section 12?** The spec names no township, but sections are numbered again in each one. A description may name its township and range, and the caller may give a home township for those that don't.
- **Do the well records put commas between nested quarters?** Some Kansas forms write `NE, NE, SW` for one ten-acre spot. The spec says that a comma adds, so that's read as two whole quarters.

## Rules that must always hold
1. A comma between two quarters adds them, and "of" takes one inside the other.
2. Wording that could mean two different pieces of land is flagged, and never guessed at.
3. Land that a description excepts isn't counted as part of it.
4. Acreage is exact, and no ground is counted twice, however many papers name it.
5. Two parcels are said to overlap exactly when they share ground. Sharing a fence line isn't enough.
6. A parcel is said to contain a well exactly when it has all of the well's tract.
7. A rewritten description covers exactly the same ground.
