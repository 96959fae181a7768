// What the legend says, full or short, and how it shares the slate with the map.
import server/scenarios
import ../main {
  chart, guessed_tide, lagoon, lagoon_tide, legend_paragraphs, legend_texts, noisy_track, refusal,
  rising_tide, square, steady_tide, with_tool, write_sites, write_survey,
}

test "the legend has the title, the settings, the sites and the legs" with scenarios {
  with_tool(() => {
    drawn =
      chart("--sites sites --title '<Outer> Reef' --level 1.25 --interval 2.5 --max-gap 40").stdout
    expect drawn.contains(
      each(
        ">&lt;Outer&gt; Reef<",
        ">Metres at a 1.25 m tide<",
        ">Contours every 2.5 m<",
        ">5 m or less<",
        ">(gaps over 40 m)<",
        ">Nooks &amp; &lt;Crannies&gt;<",
        ">True bearings<",
        ">A-B   000°  180°      22 m<",
      )
    )
  })
}

test "on any slate, the guess is noted just under the water level" with scenarios {
  slate = each("200x150", "100x150", "300x70", "90x120")
  (level, words) = each(("0", "Metres below datum"), ("-99.999", "Metres at a -99.999 m tide"))
  with_tool(() => {
    write_survey(rising_tide + ["05T16:00:00+10:00,0.5"], square)
    paragraphs = legend_paragraphs(chart("--sites sites --slate {slate} --level {level}"))
    expect paragraphs.has([words, "Tide partly guessed", "Contours every 2 m"])
  })
}

test "on any slate, the removal is noted just above the contour interval" with scenarios {
  with_tool(() => {
    write_survey(guessed_tide, noisy_track())
    paragraphs = legend_paragraphs(chart("--clean --slate {each("200x150", "100x150", "300x70")}"))
    expect paragraphs.has([
      "Metres below datum",
      "Tide partly guessed",
      "Lone shoals removed",
      "Contours every 2 m",
    ])
  })
}

fn sites_in_a_line(count: Int) -> List<Text> {
  List.filled_by(count, i => "Site {i},0,{F64(i) * 0.0001}")
}

test "the slate lists every leg, or each site to the next, or is refused as too small"
    with scenarios {
  with_tool(() => {
    write_sites(sites_in_a_line(5))
    expect chart("--sites sites").stdout.count("090°  270°") == 10
    expect not chart("--sites sites").stderr.contains("only has room")

    write_sites(sites_in_a_line(9))
    result = chart("--sites sites")
    expect result.stdout.count("090°  270°") == 8 and result.stdout.contains(">H-I ")
    expect result.stderr.count("090°  270°") == 36 and result.stderr.contains("only has room")

    expect chart("--sites sites --slate 100x70") == refusal(
      1,
      "the slate has no room for both the map and its legend: use a larger --slate, or fewer sites",
    )
  })
}

test "the report has every leg when the slate has only the next site's" with scenarios {
  longitudes =
    "2003752 2007505 2011257 2015009 2018762 2022514 2026266 2030019 2033771".words().list()
  with_tool(() => {
    write_survey(lagoon_tide, lagoon([]))
    write_sites(List.filled_by(9, i => "Stop {i + 1},-16.7986446,146.{longitudes[i]}"))
    result = chart("-o chart.svg --sites sites")
    expect result.exit_code == 0 and result.stdout == ""
    expect result.stderr.contains("""
      Site I: Stop 9
      The slate only has room for the leg from each site to the next. These are all 36.
      True bearings
      Leg   Out   Back  Distance
      A-B   090°  270°      40 m
      A-C   090°  270°      80 m

      """)
  })
}

test "what fits a square slate fits a taller one" with scenarios {
  with_tool(() => {
    write_sites(sites_in_a_line(3))
    expect chart("--sites sites --slate {each("90x90", "90x120")}").exit_code == 0
  })
}

// The reef is about 400 m wide.
const reef: List<Text> = [
  "05T10:10:00Z,-16.7000,146.2000,7.2",
  "05T10:15:00Z,-16.7000,146.2037,7.4",
  "05T10:20:00Z,-16.7030,146.2000,7.6",
  "05T10:25:00Z,-16.7030,146.2037,7.8",
  "05T10:30:00Z,-16.7014,146.2018,7.5",
]

const five_sites: List<Text> = [
  "Mooring,-16.7005,146.2015",
  "Bommie,-16.7008,146.2030",
  "Pinnacle,-16.7020,146.2026",
  "Garden,-16.7025,146.2008",
  "Spur,-16.7012,146.2004",
]

test "a short legend has the title, the scale, north, the level, the sites and the legs"
    with scenarios {
  with_tool(() => {
    write_survey(steady_tide, reef)
    write_sites(five_sites[..3])
    result =
      chart("--slate 125x75 --sites sites --variation 7 --title 'Turtle Reef' --short-legend")
    expect result.stderr.contains(
      "Scale: 1:7,100, on a slate of 125x75 mm\nContours: 0, every 2 m\n"
    )
    expect legend_texts(result) == [
      "Turtle Reef",
      "0",
      "200 m",
      "N",
      "Metres below datum",
      "A",
      "Mooring",
      "B",
      "Bommie",
      "C",
      "Pinnacle",
      "Magnetic, variation 7°E",
      "Leg   Out   Back  Distance",
      "A-B   095°  275°     163 m",
      "A-C   138°  318°     203 m",
      "B-C   191°  011°     139 m",
    ]
  })
}

test "a short legend needs one site to list sites, and two for legs" with scenarios {
  with_tool(() => {
    write_survey(steady_tide, reef)
    write_sites(five_sites[..1])
    expect legend_texts(chart("--short-legend --level 1.5"))
      == ["Reef chart", "0", "100 m", "N", "Metres at a 1.5 m tide"]
    expect legend_texts(chart("--short-legend --sites sites"))
      == ["Reef chart", "0", "100 m", "N", "Metres below datum", "A", "Mooring"]
  })
}

test "a short legend still warns of a guessed tide and of a dropped shallow spike" with scenarios {
  (is_guessed, is_cleaned) = (each(false, true), each(false, true))
  with_tool(() => {
    write_survey(if is_guessed { guessed_tide } else { steady_tide }, noisy_track())
    var notes: List<Str> = ["Metres below datum"]
    if is_guessed { notes.push("Tide partly guessed") }
    if is_cleaned { notes.push("Lone shoals removed") }
    result = chart(if is_cleaned { "--short-legend --clean" } else { "--short-legend" })
    expect legend_texts(result)[4..] == notes
  })
}

test "a short legend shares the slate by the same rules, and the report keeps its form"
    with scenarios {
  (slate, options, scale, interval) = each(
    ("150x100", "--sites sites", "11,000", 2),
    ("150x100", "--sites sites --short-legend", "4,900", 2),
    ("120x81", "--sites sites --short-legend", "7,800", 2),
    ("200x150", "--sites sites --short-legend", "3,100", 2),
    ("90x110", "--level 1.5 --interval 5 --short-legend", "6,000", 5),
  )
  with_tool(() => {
    write_survey(steady_tide, reef)
    write_sites(five_sites)
    result = chart("-o chart.svg --slate {slate} {options}")
    expect result.exit_code == 0 and result.stdout == ""
    expect result.stderr.contains("left blank for a gap over 30 m\n")
    expect result.stderr.contains(
      "Scale: 1:{scale}, on a slate of {slate} mm\nContours: 0, every {interval} m\n"
    )
  })
}

test "a slate can be too small even for a short legend" with scenarios {
  with_tool(() => {
    write_survey(steady_tide, reef)
    write_sites(five_sites)
    expect chart("-o chart.svg --slate 120x80 --sites sites --short-legend") == refusal(
      1,
      "the slate has no room for both the map and its legend: use a larger --slate, or fewer sites",
    )
  })
}
