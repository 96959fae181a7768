# Notes

## Open questions
- **How wide is a gap?** It's taken as the distance between two readings that a triangle would join. A triangle with any side over the limit is left blank.
- **Which sites get a bearing?** Every pair, if the slate has room. Otherwise each site and the next in the file.
- **Is a long hole in the tide table "outside its times"?** Only times before the first row or after the last are taken as outside.

## Rules that must always hold
1. Contours never cross each other.
2. No contour passes through a gap wider than my limit, and water that we didn't survey stays blank.
3. When depth figures compete for space, the shallowest is kept, and no figure hides shallower water than it says.
4. A reading taken outside the tide table's times is left out and counted. No other reading is lost without a word.
5. Every depth is corrected to the same water level, and rounding never makes it deeper.
6. If I swim a bearing for its distance, I arrive at the site.
7. The chart fits my slate, in black and white only.
