// What's on the map: triangles, contours, figures and sites.
import server/scenarios { CommandResult, read_file }
import ../main {
  chart, lagoon, lagoon_tide, refusal, rising_tide, square, with_tool, write_sites, write_survey,
}

test "the gap limit decides which triangles are kept" with scenarios {
  with_tool(() => {
    expect chart("--max-gap 32").stderr
      .contains("Triangles: 2, and 0 left blank for a gap over 32 m")
    expect chart().stderr
      .contains("Triangles: 0, and 2 left blank for a gap over 30 m\nWarning: no three")
    expect chart("--max-gap 0").exit_code == 2
  })
}

test "a repeated position is counted, and its shallowest depth makes the contours" with scenarios {
  with_tool(() => {
    write_survey(lagoon_tide, [
      "05T09:00:00Z,-16.8000000,146.2000000,10",
      "05T09:01:00Z,-16.8000000,146.2001876,10",
      "05T09:02:00Z,-16.7998193,146.2000000,10",
      "05T09:03:00Z,-16.7998193,146.2001876,10",
      "05T09:04:00Z,-16.7999187,146.2000938,9",
      "05T09:05:00Z,-16.7999187,146.2000938,2.5",
      "05T09:06:00Z,-16.7999006,146.2006567,10",
    ])
    result = chart("-o chart.svg")
    expect result.exit_code == 0 and result.stdout == ""
    expect result.stderr.lines()[2..7] == [
      "Corrected: 7, from 1.5 to 9 m deep",
      "Repeats of a position, where the shallowest is used: 1",
      "Triangles: 4, and 1 left blank for a gap over 30 m",
      "Scale: 1:540, on a slate of 200x150 mm",
      "Contours: 4, every 2 m",
    ]
  })
}

test "contours with no label among them get a warning" with scenarios {
  with_tool(() => {
    warning = "Warning: no contour has room for a label"
    expect chart("--max-gap 32 --interval 0.1").stderr.contains(warning)
    expect not chart("--max-gap 32 --interval {each(2, 100)}").stderr.contains(warning)
  })
}

test "a shallow reading between deep ones gets the figure, corrected for the tide" with scenarios {
  with_tool(() => {
    write_survey(rising_tide, square + ["04T23:00:00Z,0.0002,0.000199,2.29"])
    drawn = chart().stdout
    expect drawn.contains(">0.7</text>") and drawn.count(">9.0</text>") == 1
    expect not drawn.contains(">-")  // The shallower readings are outside the tide table.
  })
}

test "a site on the shallowest reading doesn't cost it its figure" with scenarios {
  with_tool(() => {
    write_survey(rising_tide, square + ["04T23:00:00Z,0.0002,0.0001,2.29"])
    drawn = chart("--sites sites").stdout
    expect drawn.contains(">0.7</text>")
      and drawn.contains(">A</text>")
      and drawn.contains(">B</text>")
  })
}

test "a head keeps its figure when it's made a site, if there's room on any side of the dot"
    with scenarios {
  with_tool(() => {
    write_survey(lagoon_tide, lagoon(["-16.7986446,146.2018762,3", "-16.7989518,146.2021013,3.5"]))
    write_sites(["Bommie,-16.7989518,146.2021013"])
    expect chart().stdout.contains(">2.5</text>")

    result = chart("--sites sites")
    expect result.stderr.contains("Depth figures: 6\nSite A: Bommie")
    expect result.stdout.contains(">2.5</text>")
  })
}

// Returns the millimetres east and north from the first site's dot to the middle of its letter,
// by the line that joins them.
fn letter_offset(result: CommandResult) -> (F64, F64) {
  drawn = result.stdout.cut_text(`<g id="sites"`).1 else panic("it has sites")
  path = drawn.cut_text(`<path d="M`).1 else panic("the dot has a line")
  [dot_x, dot_y, x, y] = path.cut('"').0
      .replace("L", " ")
      .words()
      .filter_map(word => word.to_float())
    else panic("it has two ends")
  expect drawn.contains("<circle cx=\"{dot_x}\" cy=\"{dot_y}\"")
  (x - dot_x, dot_y - y)
}

test "a site's letter keeps off a head that has no figure" with scenarios {
  with_tool(() => {
    write_survey(lagoon_tide, lagoon([
      "-16.7986446,146.2018762,3",
      "-16.7985452,146.2022045,3.5",
      "-16.7987621,146.2023077,13",
      "-16.7985723,146.2021670,13",
      "-16.7985723,146.2022420,13",
      "-16.7985090,146.2022045,13",
    ]))
    write_sites(["Mooring,-16.7986627,146.2022045"])
    result = chart("--sites sites")
    expect result.stderr.contains("Depth figures: 6\nWarning: no contour has room for a label")

    // The head is 13 m north of the dot, which is 4.195 mm at this scale. A letter is 4 mm wide.
    expect result.stderr.contains("Scale: 1:3,100,")
    (east, north) = letter_offset(result)
    expect east.abs() > 2.0 or (north - 4.195).abs() > 2.0
  })
}

test "the report gives the sites and the legs between them" with scenarios {
  with_tool(() => {
    expect chart("--sites sites --variation -7.2").stderr.lines().last_items(5) == [
      "Site A: Mooring",
      "Site B: Nooks & <Crannies>",
      "Magnetic, variation 7.2°W",
      "Leg   Out   Back  Distance",
      "A-B   007°  187°      22 m",
    ]
    write_sites(["\"Two\nlines\",0,0"])
    expect chart("--sites sites").stderr.ends_with("Site A: Two lines\n")
    write_sites([" ,0,0"])
    expect chart("--sites sites") == refusal(1, "sites: name: can't be blank, on line 2")
  })
}

test "magnetic north is 000, and two sites at one spot have no bearing" with scenarios {
  with_tool(() => {
    write_survey(lagoon_tide, lagoon([]))
    write_sites([
      "Mooring,-16.7990964,146.2009381",
      "Bommie,-16.7980121,146.2017824",
      "Wall,-16.7981928,146.2008161",
      "Shot line,-16.7990964,146.2009381",
    ])
    result = chart("-o chart.svg --sites sites --variation -7.2")
    expect result.exit_code == 0 and result.stdout == ""
    expect result.stderr.lines().last_items(12) == [
      "Site A: Mooring",
      "Site B: Bommie",
      "Site C: Wall",
      "Site D: Shot line",
      "Magnetic, variation 7.2°W",
      "Leg   Out   Back  Distance",
      "A-B   044°  224°     150 m",
      "A-C   000°  180°     101 m",
      "A-D   -     -          0 m",
      "B-C   266°  086°     105 m",
      "B-D   224°  044°     150 m",
      "C-D   180°  000°     101 m",
    ]
  })
}

test "a site that's far from the survey is refused" with scenarios {
  with_tool(() => {
    write_sites(["Typo,0,10"])
    expect chart("--sites sites")
      == refusal(1, "the site on line 2 is over 100 km from the middle of the survey")
  })
}

test "a site in the wrong hemisphere is refused by its own line, and no chart is saved"
    with scenarios {
  with_tool(() => {
    write_survey(lagoon_tide, lagoon([]))
    write_sites(["Mooring,-16.7990964,146.2009381", "Bommie,16.7990000,146.2010000"])
    expect chart("-o chart.svg --sites sites")
      == refusal(1, "the site on line 3 is over 100 km from the middle of the survey")
    expect read_file("chart.svg") is none
  })
}
