# Reviews

Each review describes the program as it was then. Both bugs below have since been fixed, and README.md gives the limits that remain.

## 2027-01-08, second review
One new bug, and five more gaps for the owner to decide. The program wasn't changed, so the first review's bug, further down, is still there too.

### Bug: making a coral head a dive site can take it off the chart
The seabed is flat at 12 m, with heads at 2.0 m and 2.5 m that are 42 m apart. The team plans to dive the second, so it's their one site.

    python3 - > tmp/r.csv <<'END'
    print("time,lat,lon,depth")
    heads = {(200, 150): 3, (224, 116): 3.5}
    for x in range(0, 401, 2):
        for y in range(0, 301, 2):
            print(f"2027-01-05T09:00:00Z,{-16.8 + y / 110667:.7f},{146.2 + x / 106600:.7f},{heads.get((x, y), 13 if x < 350 else 14)}")
    END
    printf 'time,height\n2027-01-05T08:00:00Z,1\n2027-01-05T10:00:00Z,1\n' > tmp/t.csv
    printf 'name,lat,lon\nBommie,-16.7989518,146.2021013\n' > tmp/s.csv
    tmp/main tmp/r.csv --tides tmp/t.csv -o tmp/without.svg
    tmp/main tmp/r.csv --tides tmp/t.csv --sites tmp/s.csv -o tmp/with.svg
    grep -c '>2.5<' tmp/without.svg tmp/with.svg

**Right answer:** both charts have the figure 2.5. SPEC.md keeps the shallowest of the figures that compete for space, and there's room for this one. It's clear of the 2.0 without the site, and it's clearer still just south of the site's dot, well within the 6 mm that it may move.

**What it did:** the chart with the site has no 2.5, and a 12.0 takes the space south of the dot. The dot covers all of the head's contours, so in a browser the site lies in open water, and its two nearest figures are 12.0. The report has no warning. A boat that's steered to the site expects 12 m, and finds 2.5 m.

This isn't the first review's bug. There the head had no room for a figure anyway, and a letter covered it. Here the site costs the head its figure, and moving the letter wouldn't help. README.md's "The shallowest figure wins" permits it, since it goes by wherever the figure was moved to.

It happens on less tidy seabeds too. I made 150 reefs of 20 rounded heads, and put sites on the tops of five in each. Of the 523 tops that had a figure without the sites, 20 were left with none within 6 mm that came within 1 m of their depth. One 4.8 m top had a 12.0 right against its dot. None of the 20 got a warning.

### Gaps for the owner to decide
I saw each of these. They follow the rules as they're written, and none gets a warning of its own.

1. **`--clean` charts water that's too shallow to sound as deep.** Over a patch 22 m across in 12 m of water, the sounder logged 0 for 21 readings. They went as `no bottom`, and the patch is stippled as surveyed, with no contour and only 12.0 around it. README.md says that such readings go, but not that the hole is filled in. Should a run of them leave a blank, or a note on the slate?
2. **A head that loses its figure may have no contours to show it,** though NOTES.md relies on them. On a lone track leading away from the survey, a 2.5 m head that's 30 m from a 2.0 m one isn't drawn at all, and a 12.0 stands 14 m from it. With `--interval 5`, a 5.2 m head in 9.9 m of water vanished in the same way. Should the report list the heads that the slate doesn't show?
3. **A complete tide table at even steps can make the chart too deep, and isn't called a guess.** I put a reading of a true 2 m at a high water between two rows. With rows every 6 hours (1.24, 1.13, 1.5, 0.87, 1.76) on a 2.5 m tide, it became 3.16 m, since the rows pass for highs and lows. With rows every 3 hours it became 2.34 m, or 3.1 m on an 8 m tide. README.md only warns that such a table may be called a guess needlessly.
4. **`--clean` drops good readings from two boats' logs that are merged by time.** Where the rows alternate between boats over 50 m apart, each is a stray fix. Of 3,000 good readings, 1,999 went, including all of the boat that was in 2 m of water. The report counts them, but the slate just shows less water. The opposite happens to a log that's pasted in twice: each false echo bears out its own copy, and stays.
5. **A repeated option silently replaces the first.** `--sites a.csv --sites b.csv` charts only the sites of b.csv, although `--keep` adds up when it's repeated.

### What else I tried, and found right
- Charts in Chromium at 1:100, 1:3,100, 1:31,000 and 1:310,000. The stipple, blank water, labels and scale bar were drawn properly.
- 300 clusters of 8 to 25 sites. In the 18 where a figure covered a dot, the report warned of the crowd.
- 21 forms of time, with leap seconds, half-hour offsets and the years 0 and 9999. 22 forms of depth, each with and without `--clean`. Negative, malformed and over-precise option values. None panicked or was misread.
- Names with joiners, direction marks and noncharacters, which all gave well-formed XML or were refused as blank. The dropped list sent to standard error.
- 864,000 readings at anchor under the last of 40 sites took 4 s. 100,000 noisy readings with `--interval 0.1` on A0 took 1 s.

## 2027-01-08, after `--short-legend`
One bug, and seven gaps for the owner to decide. The program wasn't changed.

### Bug: a site's letter can hide a coral head completely
The seabed is flat at 12 m, with heads at 2.0 m and 2.5 m that are 36 m apart. A mooring lies 12 m south of the second.

    python3 - > tmp/r.csv <<'END'
    print("time,lat,lon,depth")
    heads = {(200, 150): 3, (235, 160): 3.5}
    for x in range(0, 401, 5):
        for y in range(0, 301, 5):
            print(f"2027-01-05T09:00:00Z,{-16.8 + y / 110667:.7f},{146.2 + x / 106600:.7f},{heads.get((x, y), 13)}")
    END
    printf 'time,height\n2027-01-05T08:00:00Z,1\n2027-01-05T10:00:00Z,1\n' > tmp/t.csv
    printf 'name,lat,lon\nMooring,-16.7986627,146.2022045\n' > tmp/s.csv
    tmp/main tmp/r.csv --tides tmp/t.csv --sites tmp/s.csv -o tmp/chart.svg

**Right answer:** the slate shows the 2.5 m head, or the report warns that it doesn't. The head loses its figure to the 2.0, which is allowed, but NOTES.md says that the contours then show it, and README.md tells divers to look for such a ring. Without `--sites` the ring is there, and the letter has open water to go to.

**What it did:** the black square of the letter A covers the head's four contours and its dense stipple. The figure nearest the mooring is 12.0, and nothing on the slate or in the report shows 2.5 m of water beside it. In a browser the head can't be seen at all, though its paths are in the SVG. Of 50 nearby arrangements of that head and the site, 10 put the letter squarely on a head with no figure.

### Gaps for the owner to decide
I saw each of these. The first five are in README.md or NOTES.md already.

1. **A missing tide row can make the chart too deep, with no warning.** With rows `00:00 0.5`, `12:00 0.4`, `18:00 2.5` and `24:00 0.5`, a 5 m reading at 06:00 is corrected to 4.55 m. With the lost high water of 2.5 it's 2.5 m. A table of just two low waters does the same. A high and a low that are both lost from a step of 17.5 hours gave 3.97 m for 2.5 m. Should a step of about 12 hours between like heights be called a guess?
2. **`--clean` drops a shoal that has a bad fix, and the slate doesn't say so.** Logged depths of 12, 12, 12, 2, 2, 12, 12, with the two 2s at `0,0`, are charted as level. So is one 2 with a stray fix. The report counts them, but doesn't say that they were shallow.
3. **`--clean` takes the top off a sharp head.** Logged depths of 12, 12, 6, 2, 6, 12, 12, taken 2 m apart, lose the 2. The slate says `Lone shoals removed`, but shows that head 4 m too deep.
4. **Bad readings that stay get no warning of their own.** Without `--clean`, a depth of 0 is charted as drying reef, and one fix 80 km out takes the example from 1:3,000 to 1:500,000. With 9999 in 2% of 15,000 readings, the SVG is 298 MB.
5. **A short legend can do worse than the full one** (an open question in NOTES.md). The example on 100x100 goes from 1:12,000 to 1:13,000, the only such slate of the 576 that I tried. A cluster of 48 sites on 172x247 was charted with the full legend, and refused as too crowded with the short one.
6. **Ditto marks lose readings, uncounted.** If two rows each have a lone `"` in a column of notes, all that's between the marks is one cell. Four readings were reported as `Readings: 3`, with or without `--clean`. That's valid CSV, but should a cell that holds whole rows get a warning?
7. **A log that's cut off inside its last number is charted.** A last depth of `12.4` that was cut to `1` became a shoal. `--clean` kept it, and dropped the good reading before it as a deep spike. Should a last row with no line ending get a warning?

### What else I tried, and found right
- 5,000 random surveys, each with both legends: grids, circles, lines and repeats, from 1 cm to 60 km across, at the equator, 180° and 89°N, on random slates. None panicked. No legend lost a name, ran off the slate or overlapped the map. Every leg agreed with Vincenty's formula, and the slate's two warnings with the report.
- Files with a byte-order mark, CRLF, lone CRs, Windows-1252, cells of several lines, odd numbers and times, or their content twice. Titles and names with markup and in other scripts. Each was read rightly, or refused with a reason.
- Outputs that reach an input or each other through links, piped inputs, the chart piped back in, and a full disk.
- Two million readings took 3 s on the usual slate, 2 s at anchor with `--clean`, 12 s with 500 sites on A0, and 34 s on 2000x2000.
