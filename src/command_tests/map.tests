// What's on the map: triangles, contours, figures and sites.
import server/scenarios { CommandResult }
import ../main {
  chart, lagoon, lagoon_tide, refusal, rising_tide, square, with_tool, write_sites, write_survey,
}

test "the gap limit decides which triangles are kept" with scenarios {
  with_tool(() => {
    expect chart("--max-gap 32").stderr
      .contains("Triangles: 2, and 0 left blank for a gap over 32 m")
    expect chart().stderr
      .contains("Triangles: 0, and 2 left blank for a gap over 30 m\nWarning: no three")
    expect chart("--max-gap 0").exit_code == 2
  })
}

test "contours with no label among them get a warning" with scenarios {
  with_tool(() => {
    warning = "Warning: no contour has room for a label"
    expect chart("--max-gap 32 --interval 0.1").stderr.contains(warning)
    expect not chart("--max-gap 32 --interval {each(2, 100)}").stderr.contains(warning)
  })
}

test "a shallow reading between deep ones gets the figure, corrected for the tide" with scenarios {
  with_tool(() => {
    write_survey(rising_tide, square + ["04T23:00:00Z,0.0002,0.000199,2.29"])
    drawn = chart().stdout
    expect drawn.contains(">0.7</text>") and drawn.count(">9.0</text>") == 1
    expect not drawn.contains(">-")  // The shallower readings are outside the tide table.
  })
}

test "a site on the shallowest reading doesn't cost it its figure" with scenarios {
  with_tool(() => {
    write_survey(rising_tide, square + ["04T23:00:00Z,0.0002,0.0001,2.29"])
    drawn = chart("--sites sites").stdout
    expect drawn.contains(">0.7</text>")
      and drawn.contains(">A</text>")
      and drawn.contains(">B</text>")
  })
}

test "a head keeps its figure when it's made a site, if there's room on any side of the dot"
    with scenarios {
  with_tool(() => {
    write_survey(lagoon_tide, lagoon(["-16.7986446,146.2018762,3", "-16.7989518,146.2021013,3.5"]))
    write_sites(["Bommie,-16.7989518,146.2021013"])
    expect chart().stdout.contains(">2.5</text>")

    result = chart("--sites sites")
    expect result.stderr.contains("Depth figures: 6\nSite A: Bommie")
    expect result.stdout.contains(">2.5</text>")
  })
}

// Returns the millimetres east and north from the first site's dot to the middle of its letter,
// by the line that joins them.
fn letter_offset(result: CommandResult) -> (F64, F64) {
  drawn = result.stdout.cut_text(`<g id="sites"`).1 else panic("it has sites")
  path = drawn.cut_text(`<path d="M`).1 else panic("the dot has a line")
  [dot_x, dot_y, x, y] = path.cut('"').0
      .replace("L", " ")
      .words()
      .filter_map(word => word.to_float())
    else panic("it has two ends")
  expect drawn.contains("<circle cx=\"{dot_x}\" cy=\"{dot_y}\"")
  (x - dot_x, dot_y - y)
}

test "a site's letter keeps off a head that has no figure" with scenarios {
  with_tool(() => {
    write_survey(lagoon_tide, lagoon([
      "-16.7986446,146.2018762,3",
      "-16.7985452,146.2022045,3.5",
      "-16.7987621,146.2023077,13",
      "-16.7985723,146.2021670,13",
      "-16.7985723,146.2022420,13",
      "-16.7985090,146.2022045,13",
    ]))
    write_sites(["Mooring,-16.7986627,146.2022045"])
    result = chart("--sites sites")
    expect result.stderr.contains("Depth figures: 6\nWarning: no contour has room for a label")

    // The head is 13 m north of the dot, which is 4.195 mm at this scale. A letter is 4 mm wide.
    expect result.stderr.contains("Scale: 1:3,100,")
    (east, north) = letter_offset(result)
    expect east.abs() > 2.0 or (north - 4.195).abs() > 2.0
  })
}

test "the report gives the sites and the legs between them" with scenarios {
  with_tool(() => {
    expect chart("--sites sites --variation -7.2").stderr.lines().last_items(5) == [
      "Site A: Mooring",
      "Site B: Nooks & <Crannies>",
      "Magnetic, variation 7.2°W",
      "Leg   Out   Back  Distance",
      "A-B   007°  187°      22 m",
    ]
    write_sites(["\"Two\nlines\",0,0"])
    expect chart("--sites sites").stderr.ends_with("Site A: Two lines\n")
    write_sites([" ,0,0"])
    expect chart("--sites sites") == refusal(1, "sites: name: can't be blank, on line 2")
  })
}

test "a site that's far from the survey is refused" with scenarios {
  with_tool(() => {
    write_sites(["Typo,0,10"])
    expect chart("--sites sites")
      == refusal(1, "the site on line 2 is over 100 km from the middle of the survey")
  })
}
