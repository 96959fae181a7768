# Reviews

## 2027-01-08, after `--short-legend`
One bug, and seven gaps for the owner to decide. The program wasn't changed.

### Bug: a site's letter can hide a coral head completely
The seabed is flat at 12 m, with heads at 2.0 m and 2.5 m that are 36 m apart. A mooring lies 12 m south of the second.

    python3 - > tmp/r.csv <<'END'
    print("time,lat,lon,depth")
    heads = {(200, 150): 3, (235, 160): 3.5}
    for x in range(0, 401, 5):
        for y in range(0, 301, 5):
            print(f"2027-01-05T09:00:00Z,{-16.8 + y / 110667:.7f},{146.2 + x / 106600:.7f},{heads.get((x, y), 13)}")
    END
    printf 'time,height\n2027-01-05T08:00:00Z,1\n2027-01-05T10:00:00Z,1\n' > tmp/t.csv
    printf 'name,lat,lon\nMooring,-16.7986627,146.2022045\n' > tmp/s.csv
    tmp/main tmp/r.csv --tides tmp/t.csv --sites tmp/s.csv -o tmp/chart.svg

**Right answer:** the slate shows the 2.5 m head, or the report warns that it doesn't. The head loses its figure to the 2.0, which is allowed, but NOTES.md says that the contours then show it, and README.md tells divers to look for such a ring. Without `--sites` the ring is there, and the letter has open water to go to.

**What it did:** the black square of the letter A covers the head's four contours and its dense stipple. The figure nearest the mooring is 12.0, and nothing on the slate or in the report shows 2.5 m of water beside it. In a browser the head can't be seen at all, though its paths are in the SVG. Of 50 nearby arrangements of that head and the site, 10 put the letter squarely on a head with no figure.

### Gaps for the owner to decide
I saw each of these. The first five are in README.md or NOTES.md already.

1. **A missing tide row can make the chart too deep, with no warning.** With rows `00:00 0.5`, `12:00 0.4`, `18:00 2.5` and `24:00 0.5`, a 5 m reading at 06:00 is corrected to 4.55 m. With the lost high water of 2.5 it's 2.5 m. A table of just two low waters does the same. A high and a low that are both lost from a step of 17.5 hours gave 3.97 m for 2.5 m. Should a step of about 12 hours between like heights be called a guess?
2. **`--clean` drops a shoal that has a bad fix, and the slate doesn't say so.** Logged depths of 12, 12, 12, 2, 2, 12, 12, with the two 2s at `0,0`, are charted as level. So is one 2 with a stray fix. The report counts them, but doesn't say that they were shallow.
3. **`--clean` takes the top off a sharp head.** Logged depths of 12, 12, 6, 2, 6, 12, 12, taken 2 m apart, lose the 2. The slate says `Lone shoals removed`, but shows that head 4 m too deep.
4. **Bad readings that stay get no warning of their own.** Without `--clean`, a depth of 0 is charted as drying reef, and one fix 80 km out takes the example from 1:3,000 to 1:500,000. With 9999 in 2% of 15,000 readings, the SVG is 298 MB.
5. **A short legend can do worse than the full one** (an open question in NOTES.md). The example on 100x100 goes from 1:12,000 to 1:13,000, the only such slate of the 576 that I tried. A cluster of 48 sites on 172x247 was charted with the full legend, and refused as too crowded with the short one.
6. **Ditto marks lose readings, uncounted.** If two rows each have a lone `"` in a column of notes, all that's between the marks is one cell. Four readings were reported as `Readings: 3`, with or without `--clean`. That's valid CSV, but should a cell that holds whole rows get a warning?
7. **A log that's cut off inside its last number is charted.** A last depth of `12.4` that was cut to `1` became a shoal. `--clean` kept it, and dropped the good reading before it as a deep spike. Should a last row with no line ending get a warning?

### What else I tried, and found right
- 5,000 random surveys, each with both legends: grids, circles, lines and repeats, from 1 cm to 60 km across, at the equator, 180° and 89°N, on random slates. None panicked. No legend lost a name, ran off the slate or overlapped the map. Every leg agreed with Vincenty's formula, and the slate's two warnings with the report.
- Files with a byte-order mark, CRLF, lone CRs, Windows-1252, cells of several lines, odd numbers and times, or their content twice. Titles and names with markup and in other scripts. Each was read rightly, or refused with a reason.
- Outputs that reach an input or each other through links, piped inputs, the chart piped back in, and a full disk.
- Two million readings took 3 s on the usual slate, 2 s at anchor with `--clean`, 12 s with 500 sites on A0, and 34 s on 2000x2000.
