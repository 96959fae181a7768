// Reading the CSV files, and refusing those that can't be charted.
import server/scenarios { read_file, run_command, write_file }
import ../main {
  chart, csv_text, header, lagoon, lagoon_tide, refusal, rising_tide, square, steady_tide,
  tide_lines, with_tool, write_survey,
}

test "headings may be short, in any case and in any order" with scenarios {
  with_tool(() => {
    write_file(
      "readings",
      "Depth, Lon ,LAT,boat,Time\r\n4, 146.2 ,-16.8,Tern,2027-01-04 22:00:00Z\r\n,,,,\r\n",
    )
    expect chart().stderr.contains("Corrected: 1, from 3 to 3 m deep")
  })
}

test "tide rows may be in any order or repeated, and times may have any offset" with scenarios {
  with_tool(() => {
    write_file("tides", csv_text("Height,Time", [
      "2.8,2027-01-05T06:00:00Z", "0.4,2027-01-05T00:00:00Z", "2.8,2027-01-05T16:00:00+10:00",
    ]))
    write_file(
      "readings",
      """
        Depth,Boat,LNG,Lat,Time\r
        5,Tern,146.2,-16.8,2027-01-05T11:00:00+10:00\r
        ,,,,\r
        12,Tern,146.2001,-16.8,2027-01-04T23:30:00-05:00\r

        """,
    )
    result = chart("-o chart.svg --level 1.5")
    expect result.stdout == "" and result.stderr.starts_with("Readings: 2\n")
    expect tide_lines(result) == [
      "Left out, outside the tide table (2027-01-05T00:00:00Z to 2027-01-05T06:00:00Z): 0",
      "Corrected: 2, from 5.9 to 11.1 m deep",
    ]
  })
}

test "other columns may share a name, and an empty row may be of any length" with scenarios {
  row = "2027-01-04T22:00:00Z,0,0,4"
  text = each(
    "time,lat,lon,depth,unit,unit\n{row},m,C\n",
    "{header}\n{row}\n \n",
    ",,,\n{header}\n{row}",
  )
  with_tool(() => {
    write_file("readings", text)
    expect chart().stderr.contains("Corrected: 1, from 3 to 3 m deep")
  })
}

test "a site isn't lost for being taken as the header" with scenarios {
  with_tool(() => {
    write_file("sites", "Mooring,0.0001,0.0002\n")
    expect chart("--sites sites")
      == refusal(1, "sites: the header needs exactly one column for name, on line 1")
  })
}

test "a bad reading is refused, with its line" with scenarios {
  (row, message) = each(
    ("04T22:00:00,0,0,4", "time: must be a date and time, such as 2026-01-02T03:04:05Z, on line 8"),
    ("04T22:00:00Z,91,0,4", "latitude: must be from -90 to 90 degrees, on line 8"),
    ("04T22:00:00Z,0,NaN,4", "longitude: must be from -180 to 180 degrees, on line 8"),
    ("04T22:00:00Z,0,0,-4", "depth: must be from 0 to 11,000 metres, on line 8"),
    ("04T22:00:00Z,0,0,", "depth: is empty, but must be a number, on line 8"),
    ("04T22:00:00Z,0,0", "a row has a different number of cells than the header, on line 8"),
    ("04T22:00:00Z,5,5,4", "line 8: the position is over 100 km from the middle of the survey"),
  )
  with_tool(() => {
    write_survey(rising_tide, square + [row])
    expect chart() == refusal(1, "readings: {message}")
  })
}

test "a bad time or a broken row stops a cleaning run like any other" with scenarios {
  with_tool(() => {
    write_survey(steady_tide, [
      "05T10:00:00Z,1,1,4",
      each("05T10:00:05,1,1,4", "05T10:00:05Z,1,1", "05T10:00:05Z,1,1,\"4"),
    ])
    expect chart("--clean") == chart() and chart().exit_code == 1
  })
}

test "there has to be something to chart" with scenarios {
  with_tool(() => {
    write_survey(rising_tide, [])
    expect chart() == refusal(1, "readings: there are no readings")
    write_file("readings", "{header}\n2031-01-01T00:00:00Z,0,0,4\n2021-01-01T00:00:00Z,0,0,4")
    expect chart()
      == refusal(1, "readings: nothing to chart: 2 readings, all outside the tide table's times")
  })
}

test "a bad tide table is refused" with scenarios {
  with_tool(() => {
    write_survey(rising_tide + ["05T00:00:00Z,2.1"], square)
    expect chart() == refusal(1, "tides: there are two different heights for 2027-01-05T00:00:00Z")
    write_file("tides", "")
    expect chart() == refusal(1, "tides: a tide table needs at least two different times")
    expect run_command("readings --tides nothing")
      == refusal(2, "\"nothing\": no such file or folder")
  })
}

test "two heights for one time are refused across offsets, and no chart is saved" with scenarios {
  with_tool(() => {
    write_survey(lagoon_tide + ["05T20:00:00+10:00,1.1"], lagoon([]))
    expect chart("-o chart.svg")
      == refusal(1, "tides: there are two different heights for 2027-01-05T10:00:00Z")
    expect read_file("chart.svg") is none
  })
}

test "ditto marks that would swallow a reading are refused" with scenarios {
  with_tool(() => {
    readings: List<Text> = [
      "05T10:00:00Z,-16.8000000,146.2000000,13,sand",
      "05T10:01:00Z,-16.8000000,146.2000469,13,\"",
      "05T10:02:00Z,-16.7999548,146.2000938,3,\"",
      "05T10:03:00Z,-16.8000000,146.2001407,13,rock",
      "05T10:04:00Z,-16.7999548,146.2001876,13,",
    ]
    write_survey(steady_tide, readings, columns: "{header},notes")
    expect chart(each("", "--clean"))
      == refusal(1, "readings: a quoted cell may hold whole rows, on line 3")
  })
}

test "a note may have a line break or a row's commas, if it hasn't both" with scenarios {
  with_tool(() => {
    readings: List<Text> = [
      "05T10:00:00Z,-16.8000000,146.2000000,13,\"sand, rubble,\nweed, rock\"",
      "05T10:01:00Z,-16.8000000,146.2000469,13,\"sand, rubble, weed, rock, coral\"",
      "05T10:02:00Z,-16.7999548,146.2000938,3,",
    ]
    write_survey(steady_tide, readings, columns: "{header},notes")
    result = chart("--clean --keep 4 --keep 5")
    expect result.exit_code == 0 and result.stderr.starts_with("Readings: 3\n")
  })
}
