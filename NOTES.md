# Notes

## Open questions
There are none.

## Rules that must always hold
1. Contours never cross each other.
2. No contour passes through a gap wider than my limit, and water that we didn't survey stays blank.
3. When depth figures compete for space, the shallowest is kept, and no figure hides shallower water than it says.
4. A reading taken before the tide table, after it, or in a hole of over 18 hours is left out and counted. No other reading is lost, unless I ask for `--clean`.
5. Every depth is corrected to the same water level, and a figure is never rounded deeper.
6. If I swim a bearing for its distance, I arrive at the site.
7. The chart fits my slate, in black and white only.
8. If any depth on my slate rests on a tide that the report calls a guess, the slate says so.
9. With `--clean`, every reading is either charted, or counted and listed once with its reason. The map is the one I'd get by deleting the listed lines and not cleaning, given the same room on the slate.
10. Shallow water that a second reading bears out is never dropped as a shallow spike. If any shallow spike is dropped, my slate says so.
11. A short legend still gives my title, the scale, north, the water level and every site's name.
12. A slate that has room for the full legend has room for the short one.
13. A figure that would cover a site's dot is never lost while there's room for it within 6 mm. Where it moves to, it may crowd out a deeper figure, since the shallowest is kept.
14. If my slate hides a shoal, the report says so.
15. No cell below the header swallows whole rows that I logged without my being told. A heading isn't refused for a lone `"`.

## Other rules
These are the ones that neither SPEC.md nor README.md gives.

### Files and options
- Depths and heights are read to the nearest millimetre, and positions to the nearest centimetre. A depth is from 0 to 11,000 m before the draft is added, and a tide's height is within 100 m of the datum.
- Headings may be in any case, and `lat`, `lon`, `lng` and `long` are accepted. Each column that's used has to be there exactly once.
- A row that can't be read stops the run, with its line number, unless `--clean` drops it for its position or depth. Rows of empty cells are skipped.
- Lines are counted from the top of the file, with the header and empty rows. A row of several lines goes by its first.
- A cell that may hold whole rows is reported ahead of a bad value or a wrong count of cells in its row. A lone CR in a cell counts as a line break.
- A site, or a reading that isn't left out or dropped, is refused by its line if it's over 100 km from the median position of such readings.
- Without `--clean`, nearer bad fixes and false depths, such as a sounder's 0 or 9999 for "no bottom", are charted with no warning. Such a fix shrinks the scale.
- A repeated option is refused even if its value is the same. A switch, such as `--clean`, may be repeated.
- `--out` may not name an input, and a failed run leaves the old chart as it was. The `--dropped` list is saved just before the chart, so a run that has no chart to write leaves the old list too. If the chart is printed, the list may not go to standard output.

### Tides
- Tide rows may be in any order, and may repeat.
- A reading at a row's own time is always kept, at that row's height, even at the edge of a hole. After its `Left out` line, the report has a line for each hole that has readings in it, in time order, with the two rows' times and the count.

### Cleaning
- `no bottom` goes by the logged depth to the nearest millimetre, before the draft and the tide. Spikes go by the depth after those and `--level`.
- Cleaning measures a straight line between two positions, to a few micrometres, and doesn't use the map.
- A neighbour's 10 seconds count either way, so the file needn't be in time order.
- Any reading that reaches step 4 can bear another out, even one that's dropped there.
- A line in `--keep` is still a neighbour, can bear another out, and counts as unchecked only if it lacks neighbours. A wrong `--keep` is reported ahead of `nothing to chart`.

### The map
- The scale is the closest round one that shows every reading and site, up to 1:100.
- A reading that's exactly at a contour's depth is on its shallow side. Contours aren't smoothed.
- The shallows reach to the first contour that's at least 5 m deep.
- A contour is only labelled where the label touches no other contour, so short or crowded ones have none.
- Figures compete when they're under 7 mm apart. Of equal depths, the earlier reading wins. A reading that's in no triangle can still have a figure.
- A figure shows the least depth under it, which needn't be the reading at its centre.
- If no place within 6 mm clears the dots, a figure competes where it is, and is drawn over the dot.
- Letters are placed in the file's order. Each takes the nearest room within 25 mm that covers no shoal, its edge included, and whose line keeps clear of other dots and letters, figures and labels. Failing that, it takes the nearest with a clear line, and then the nearest of any kind. If keeping letters off shoals would leave a later one no room, all are placed as if there were no shoals, and then each moves off its shoal if the room that's left allows.
- A shoal is under a dot if it's within 1.3 mm of its centre, which includes the white rim. The warning counts each reading, even a repeat of a position. In any warning, a count of over 999 has commas.

### The legend
- Bearings are in whole degrees and distances in whole metres. Sites under half a metre apart have no bearing.
- Every pair of sites is listed on the slate if that leaves the map 55% of it, or costs the map nothing. Otherwise it has the leg from each site to the next in the file.
- The legend is beside the map on a wide slate and below it on a tall one, unless it only fits the other way.
- A slate with no room for the legend and a map 35 mm across is refused, and so are sites too crowded to letter.
- `Tide partly guessed` and then `Lone shoals removed` go under the water level. Each takes a row like any other, and is never dropped to make room. A short legend has no empty rows in place of what it leaves out.
