// Correcting for the tide and the draft, and what's outside the table or only guessed.
import server/scenarios
import ../main {
  chart, guessed_tide, noisy_track, refusal, rising_tide, square, steady_tide, tide_lines,
  with_tool, without_the_5th, write_survey,
}

test "readings outside the tide table are left out and counted" with scenarios {
  with_tool(() => {
    expect chart().stderr.lines().first_items(3) == [
      "Readings: 6",
      "Left out, outside the tide table (2027-01-04T22:00:00Z to 2027-01-05T00:00:00Z): 2",
      "Corrected: 4, from 3 to 9 m deep",
    ]
    expect chart("--level 1.5").stderr.contains("from 4.5 to 10.5 m deep")
    expect not chart("--max-gap 32").stderr.contains("Warning")
  })
}

test "the draft is added to every depth" with scenarios {
  with_tool(() => {
    write_survey(steady_tide, noisy_track())
    expect chart("--draft 0.4").stderr
      .contains("): 0\nCorrected: 16, from -0.6 to 23.4 m deep\nRepeats")
    expect chart("--draft 0") == chart()
    expect chart("--draft {each("-0.1", "10.001", "NaN")}").exit_code == 2
  })
}

test "the greatest depth can have the greatest draft, tide and level" with scenarios {
  with_tool(() => {
    write_survey(
      ["05T10:00:00Z,-100", "05T11:00:00Z,100"],
      ["05T10:00:00Z,0,0,11000", "05T10:00:00Z,0,0.0001,11000", "05T11:00:00Z,0.0001,0,0"],
    )
    expect chart("--draft 10 --level 100 --interval 1000").stderr
      .contains("from 10 to 11210 m deep")
  })
}

test "a reading in a hole of days is left out, and isn't called a guess" with scenarios {
  with_tool(() => {
    without_hole = chart().stdout
    write_survey(rising_tide + ["09T10:00:00+10:00,2.0"], square)
    expect chart().stderr.contains("(2027-01-04T22:00:00Z to 2027-01-09T00:00:00Z): 2\n")
    expect not chart().stderr.contains("guess")
    expect chart().stdout == without_hole
  })
}

test "a survey from a day that the tide table skips gets no chart" with scenarios {
  readings: List<Text> = [
    "05T10:30:00Z,-16.765,146.262,4.0",
    "05T10:31:00Z,-16.7651,146.2621,6.0",
    "05T10:32:00Z,-16.765,146.2622,8.0",
  ]
  with_tool(() => {
    write_survey(without_the_5th, readings)
    expect chart()
      == refusal(1, "readings: nothing to chart: 3 readings, all outside the tide table's times")
  })
}

test "readings in a hole are counted with those after the table, and on a line of their own"
    with scenarios {
  readings: List<Text> = [
    "04T10:30:00Z,-16.765,146.262,6.5",
    "05T10:30:00Z,-16.7651,146.2621,30.0",
    "05T10:31:00Z,-16.765,146.2622,1.0",
    "06T10:30:00Z,-16.7652,146.262,9.0",
    "06T12:00:00Z,-16.7652,146.2622,2.0",
  ]
  with_tool(() => {
    write_survey(without_the_5th, readings)
    expect tide_lines(chart()) == [
      "Left out, outside the tide table (2027-01-04T10:00:00Z to 2027-01-06T11:00:00Z): 3",
      "Of those, in a hole in the table (2027-01-04T11:00:00Z to 2027-01-06T10:00:00Z): 2",
      "Corrected: 2, from 5 to 8 m deep",
    ]
  })
}

test "a hole leaves out all but its ends, and a far reading in it isn't refused" with scenarios {
  readings: List<Text> = [
    "04T11:00:00Z,-16.765,146.262,6.0",
    "04T11:00:01Z,-16.7651,146.2621,1.0",
    "05T12:00:00Z,10.0,20.0,5.0",
    "06T09:59:59Z,-16.7652,146.262,30.0",
    "06T10:00:00Z,-16.7652,146.2622,7.5",
  ]
  with_tool(() => {
    write_survey(without_the_5th, readings)
    expect tide_lines(chart()) == [
      "Left out, outside the tide table (2027-01-04T10:00:00Z to 2027-01-06T11:00:00Z): 3",
      "Of those, in a hole in the table (2027-01-04T11:00:00Z to 2027-01-06T10:00:00Z): 3",
      "Corrected: 2, from 4 to 7 m deep",
    ]
  })
}

test "rows exactly 18 hours apart have no hole between them" with scenarios {
  tides: List<Text> = ["04T00:00:00Z,0.0", "04T18:00:00Z,1.2"]
  readings: List<Text> = [
    "04T03:00:00Z,-16.765,146.262,3.1",
    "04T09:00:00Z,-16.7651,146.2621,5.6",
  ]
  with_tool(() => {
    write_survey(tides, readings)
    expect tide_lines(chart()) == [
      "Left out, outside the tide table (2027-01-04T00:00:00Z to 2027-01-04T18:00:00Z): 0",
      "Corrected: 2, from 3 to 5 m deep",
    ]
  })
}

test "each hole that has readings gets a line, in time order" with scenarios {
  tides: List<Text> = [
    "08T00:00:00Z,1.0", "04T00:00:00Z,0.0", "06T00:00:00Z,0.4", "04T18:00:01Z,1.2",
  ]
  readings: List<Text> = [
    "07T09:00:00Z,-16.765,146.262,2.0",
    "07T09:01:00Z,-16.7651,146.2621,3.0",
    "04T09:00:00Z,-16.765,146.2622,5.6",
    "04T18:00:01Z,-16.7652,146.262,7.2",
    "08T00:00:00Z,-16.7652,146.2622,10.0",
  ]
  with_tool(() => {
    write_survey(tides, readings)
    expect tide_lines(chart()) == [
      "Left out, outside the tide table (2027-01-04T00:00:00Z to 2027-01-08T00:00:00Z): 3",
      "Of those, in a hole in the table (2027-01-04T00:00:00Z to 2027-01-04T18:00:01Z): 1",
      "Of those, in a hole in the table (2027-01-06T00:00:00Z to 2027-01-08T00:00:00Z): 2",
      "Corrected: 2, from 6 to 9 m deep",
    ]
  })
}

test "a reading with no fix is still counted in its hole in the tide table" with scenarios {
  with_tool(() => {
    write_survey(without_the_5th, ["04T10:30:00Z,0,1,6.5", "05T10:30:00Z,,,"])
    expect chart("--clean").stderr.contains("to 2027-01-06T10:00:00Z): 1\nDropped: 0 (")
  })
}

test "a tide table that has lost a high water gets a warning" with scenarios {
  with_tool(() => {
    write_survey(["04T10:36Z,3", "04T16:48Z,0.5", "05T05:12Z,0.6", "05T11:24Z,3"], square)
    expect chart().stderr.contains("Warning: the tide is a guess for 6 readings")
  })
}

test "the warning of a guess counts only readings that are kept" with scenarios {
  tides: List<Text> = [
    "04T06:00:00Z,0.5", "04T07:00:00Z,1.0", "04T13:00:00Z,2.2", "04T14:00:00Z,1.8",
    "06T10:00:00Z,0.5",
  ]
  readings: List<Text> = [
    "04T06:30:00Z,-16.765,146.262,4.75",
    "04T10:00:00Z,-16.7651,146.2621,8.6",
    "05T10:00:00Z,-16.765,146.2622,1.0",
    "05T10:01:00Z,-16.7652,146.262,20.0",
  ]
  with_tool(() => {
    write_survey(tides, readings)
    expect tide_lines(chart()) == [
      "Left out, outside the tide table (2027-01-04T06:00:00Z to 2027-01-06T10:00:00Z): 2",
      "Of those, in a hole in the table (2027-01-04T14:00:00Z to 2027-01-06T10:00:00Z): 2",
      "Corrected: 2, from 4 to 7 m deep",
      "Warning: the tide is a guess for 1 reading, between rows over 3h apart that don't look like a high and a low water",
    ]
  })
}

test "the slate says that the tide is guessed exactly when the report does" with scenarios {
  (time, is_guess) = each(
    ("04T05:00:00Z", false),
    ("04T07:00:00Z", false),
    ("04T07:00:01Z", true),
    ("04T12:59:59Z", true),
    ("04T13:00:00Z", false),
    ("04T13:30:00Z", false),
    ("04T23:00:00Z", true),
    ("05T17:00:00Z", false),
  )
  tides: List<Text> = [
    "04T06:00Z,0.5", "04T07:00Z,1", "04T13:00Z,2.2", "04T14:00Z,1.8", "05T08:00Z,1", "06T02:01Z,2",
  ]
  with_tool(() => {
    write_survey(tides, ["04T06:30:00Z,0,0,4", "{time},0,0.0001,5"])
    result = chart()
    expect result.exit_code == 0
    expect result.stderr.contains("the tide is a guess") == is_guess
    expect result.stdout.contains(">Tide partly guessed<") == is_guess
  })
}

test "a dropped reading doesn't make the tide a guess" with scenarios {
  with_tool(() => {
    write_survey(guessed_tide, [
      "05T00:00:00Z,0,1,9",
      "05T00:00:01Z,0,1.0001,{each(0, 3, 30)}",
      "05T00:00:00Z,0,1.0002,9",
    ])
    expect chart().stderr.contains("guess")
    expect not chart("--clean").stderr.contains("guess")
      and not chart("--clean").stdout.contains("guess")
  })
}
