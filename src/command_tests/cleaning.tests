// Cleaning a raw log, in the order of its steps, and then --keep and --dropped.
import server/scenarios { read_file }
import ../main {
  chart, noisy_track, refusal, steady_tide, tide_lines, track_over, with_tool, write_survey,
}

test "cleaning drops readings with no fix or no bottom, after those outside the tide table"
    with scenarios {
  with_tool(() => {
    write_survey(steady_tide, [
      "05T10:00:00Z,-16.765,146.262,8",
      "05T10:01:00Z,0,0,8",
      "05T10:02:00Z,,,",
      "05T10:03:00Z,91,146.2621,8",
      "05T10:04:00Z,-16.765,146.2622,0",
      "05T10:05:00Z,-16.765,146.2623,",
      "05T10:06:00Z,-16.765,146.2624,NaN",
      "05T10:07:00Z,-16.765,146.2625,-1",
      "05T10:08:00Z,-16.765,146.2626,200.001",
      "05T10:09:00Z,-16.765,146.2627,200",
      "05T11:00:01Z,0,0,",
    ])
    expect chart("--clean").stderr.starts_with("Readings: 11\n")
    expect tide_lines(chart("--clean")) == [
      "Left out, outside the tide table (2027-01-05T10:00:00Z to 2027-01-05T11:00:00Z): 1",
      "Dropped: 8 (no fix 3, no bottom 5, stray fix 0, deep spike 0, shallow spike 0)",
      "Kept unchecked, for lack of neighbours: 2",
      "Corrected: 2, from 7 to 199 m deep",
    ]
    expect chart("--clean --draft 1").stderr.contains("Corrected: 2, from 8 to 200 m deep")
    expect chart("--clean --max-depth 8").stderr.contains("Corrected: 1, from 7 to 7 m deep")
  })
}

test "if cleaning leaves nothing, each reason is counted" with scenarios {
  with_tool(() => {
    write_survey(steady_tide, [
      "05T10:00:00Z,-16.765,146.262,0", "05T10:00:05Z,0,0,8", "05T11:00:01Z,-16.765,146.2622,8",
    ])
    expect chart("--clean") == refusal(
      1,
      "readings: nothing to chart: 3 readings, and none is left (outside tide table 1, no fix 1, no bottom 1, stray fix 0, deep spike 0, shallow spike 0)",
    )
    write_survey(steady_tide, [])
    expect chart("--clean").stderr.contains("nothing to chart: 0 readings")
  })
}

test "a stray fix is dropped, if both its neighbours are within 10 seconds" with scenarios {
  with_tool(() => {
    rows: List<Text> = [
      "05T10:00:00Z,-16.765,146.262,8",
      "05T10:00:10Z,16.765,146.2621,2",
      "05T10:00:20Z,-16.765,146.2622,8",
      "05T10:00:25Z,-16.764,146.2623,30",
      "05T10:00:30Z,-16.765,146.2624,8",
      "05T10:00:41Z,-16.764,146.2625,9",
      "05T10:00:46Z,-16.765,146.2626,8",
    ]
    write_survey(steady_tide, each(rows, rows.reversed()))
    expect tide_lines(chart("--clean"))[1..] == [
      "Dropped: 2 (no fix 0, no bottom 0, stray fix 2, deep spike 0, shallow spike 0)",
      "Kept unchecked, for lack of neighbours: 5",
      "Corrected: 5, from 7 to 8 m deep",
    ]
  })
}

test "a stray fix may be anywhere on Earth, and has no effect on the map" with scenarios {
  with_tool(() => {
    (first, last) = ("05T10:00:00Z,0,179.9999,8", "05T10:00:02Z,0,-179.9999,9")
    write_survey(steady_tide, [first, last])
    tidy = chart().stdout
    write_survey(steady_tide, [
      first,
      "05T10:00:01Z,{each("0,0.0001", "90,0", "-90,180", "0.001,180")},1",
      last,
    ])
    expect chart("--clean").stdout == tidy
  })
}

test "a far fix that isn't a stray stops a cleaning run, with its line" with scenarios {
  (latitudes, line) = each(([5, 0, 0, 0, 0], 2), ([0, 5, 5, 0, 0], 3))
  with_tool(() => {
    write_survey(steady_tide, List.filled_by(5, i => "05T10:00:0{i}Z,{latitudes[i]},1,8"))
    expect chart("--clean") == refusal(
      1,
      "readings: line {line}: the position is over 100 km from the middle of the survey",
    )
  })
}

// On the equator, 50 m is 0.000449158° of longitude.
test "a stray fix is over 50 m from two neighbours that are within 50 m" with scenarios {
  (middle, last, strays) = each(
    ("1.00044915", "1", 0),
    ("1.00044917", "1", 1),
    ("1.00044917", "1.0001", 0),
    ("1.00044915", "0.9999", 0),
    ("1.01", "1.00044915", 1),
    ("1.01", "1.00044917", 0),
  )
  with_tool(() => {
    write_survey(steady_tide, [
      "05T10:00:00Z,0,1,8",
      "05T10:00:01Z,0,{middle},8",
      "05T10:00:02Z,0,{last},8",
    ])
    expect chart("--clean").stderr.contains("stray fix {strays},")
  })
}

test "a deep spike is over the limit from both neighbours, and a step isn't repeated"
    with scenarios {
  (depths, options, spikes) = each(
    ("8 10 8", "", 0),
    ("8 10.001 8", "", 1),
    ("8 20 18", "", 0),
    ("8 10 8", "--spike 1.999", 1),
    ("20 8 20 20", "", 0),
    ("8 20 30 8", "", 1),
    ("8 0 20 0 8", "", 1),
    ("8 0 0 20 8", "", 0),
  )
  with_tool(() => {
    write_survey(steady_tide, track_over(depths))
    expect chart("--clean {options}").stderr.contains("deep spike {spikes},")
  })
}

test "a shallow spike is dropped and reported, and one of two readings stays" with scenarios {
  with_tool(() => {
    write_survey(steady_tide, noisy_track())
    expect tide_lines(chart("--clean"))[1..] == [
      "Dropped: 3 (no fix 0, no bottom 1, stray fix 0, deep spike 1, shallow spike 1)",
      "Kept unchecked, for lack of neighbours: 2",
      "Shallowest spike dropped: 3.2 m, on line 4",
      "Corrected: 13, from 5 to 13 m deep",
    ]
  })
}

test "the shallowest spike is given at its corrected depth, and a tie goes to the first"
    with scenarios {
  with_tool(() => {
    write_survey(steady_tide, track_over("9 5 9 9 0.5 9 9 0.5 9"))
    expect chart("--clean --draft 0.25 --level -1").stderr.contains("dropped: -1.25 m, on line 6\n")
  })
}

test "a later pass bears out a shallow reading, by its depth after the tide" with scenarios {
  with_tool(() => {
    later: List<Text> = [
      "05T12:00:00Z,-16.76503,146.2621,7", "05T12:01:00Z,-16.76503,146.2624,6.001",
    ]
    tides: List<Text> = ["05T10:00Z,0", "05T10:10Z,0", "05T12:00Z,2", "05T12:10Z,2"]
    write_survey(tides, track_over("12 4 12 12 3 12") + later)
    expect tide_lines(chart("--clean"))[1..] == [
      "Dropped: 1 (no fix 0, no bottom 0, stray fix 0, deep spike 0, shallow spike 1)",
      "Kept unchecked, for lack of neighbours: 4",
      "Shallowest spike dropped: 3 m, on line 6",
      "Corrected: 7, from 4 to 12 m deep",
    ]
  })
}

test "the slate says `Lone shoals removed` exactly when a shallow spike was dropped"
    with scenarios {
  (depths, is_removed) =
    each(("9 6.999 9", true), ("9 7 9", false), ("9 20 9", false), ("9 0 9", false))
  with_tool(() => {
    write_survey(steady_tide, track_over(depths))
    result = chart("--clean")
    expect result.stdout.contains(">Lone shoals removed<") == is_removed
    expect result.stderr.contains("Shallowest spike") == is_removed
  })
}

test "a spike that's kept is charted, and the limits and the draft apply to the rest"
    with scenarios {
  with_tool(() => {
    write_survey(steady_tide, noisy_track())
    keep = each("--keep 4,12", "--keep 4 --keep 12", "--keep '12, 4, 4'")
    expect tide_lines(chart("--clean {keep} --spike 1.5 --max-depth 14 --draft 0.4"))[1..] == [
      "Dropped: 4 (no fix 0, no bottom 2, stray fix 0, deep spike 1, shallow spike 1)",
      "Kept unchecked, for lack of neighbours: 2",
      "Shallowest spike dropped: 9.4 m, on line 16",
      "Corrected: 12, from 3.6 to 11.4 m deep",
    ]
  })
}

test "a line that's kept passes both steps, and is refused if it's off the map" with scenarios {
  with_tool(() => {
    write_survey(steady_tide, [
      "05T10:00:00Z,0,1,8",
      "05T10:00:01Z,0,{each("1.001", "2")},2",
      "05T10:00:02Z,0,1,8",
    ])
    kept = chart("--clean --keep 3")
    expect (kept.exit_code, kept.stdout) == (chart().exit_code, chart().stdout)
  })
}

test "a line to keep needs a reading that reaches step 3" with scenarios {
  line = each(0, 1, 3, 18, 19)
  with_tool(() => {
    write_survey(steady_tide, noisy_track() + ["05T11:00:01Z,-16.765,146.262,8"])
    expect chart("--clean --keep 4,{line}") == refusal(
      2,
      "--keep: line {line} has no reading inside the tide table with a fix and a bottom",
    )
  })
}

test "--dropped lists each reading that went, in line order" with scenarios {
  with_tool(() => {
    write_survey(
      steady_tide,
      noisy_track() + [
        "05T10:01:16Z,1,1,12", "05T09:00:00Z,,,", "05T10:01:17Z,0,0,12",
        "05T10:01:20Z,-16.765,146.2636,12",
      ],
    )
    expect chart("--clean --dropped list") == chart("--clean")
    expect read_file("list") == """
      line,reason
      3,no bottom
      4,shallow spike
      7,deep spike
      18,stray fix
      19,outside tide table
      20,no fix

      """
    write_survey(steady_tide, track_over("8 8"))
    expect chart("--clean --dropped list").exit_code == 0 and read_file("list") == "line,reason\n"
  })
}
