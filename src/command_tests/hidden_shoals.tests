// The report's warning of shallow water that the slate hides.
import server/scenarios { write_file }
import ../main {
  chart, csv_text, header, lagoon, lagoon_tide, legend_texts, with_tool, write_sites, write_survey,
}

fn hidden_warning(count: Str, metres: Str, line: Int) -> Text {
  "Warning: the slate hides shallow water at {count}, the shallowest {metres} m on line {line}: try a larger --slate\n"
}

test "the report warns of a head under a site's dot" with scenarios {
  with_tool(() => {
    write_survey(lagoon_tide, lagoon([
      "-16.7986446,146.2018762,3",
      "-16.7986446,146.2020919,3.5",
      "-16.7986446,146.2022795,13",
      "-16.7985361,146.2021201,13",
    ]))
    write_sites(["Bommie,-16.7986446,146.2020919"])
    expect chart("--sites sites").stderr
      .contains("Depth figures: 6\n" + hidden_warning("1 reading", "2.5", 7))
    expect not chart().stderr.contains("hides")
  })
}

test "the report warns of a head on a lone track, by its first line, and the legend doesn't"
    with scenarios {
  with_tool(() => {
    write_survey(lagoon_tide, lagoon([]))
    level = chart()
    write_survey(lagoon_tide, lagoon([
      "-16.7986446,146.2028143,3",
      "-16.7986446,146.2030957,3.5",
      "-16.7986446,146.2031144,3.5",
      "-16.7986446,146.2032458,13",
    ]))
    expect chart().stderr.contains("Depth figures: 6\n" + hidden_warning("2 readings", "2.5", 7))
    expect legend_texts(chart()) == legend_texts(level)
    expect not chart("--slate 400x300").stderr.contains("hides")
  })
}

test "a hidden shoal has its corrected depth and its own line, after cleaning" with scenarios {
  with_tool(() => {
    write_survey(lagoon_tide, lagoon([
      "-16.7986446,146.2028143,3",
      "-16.7986446,146.2029081,3.2",
      "-16.7986446,146.2030019,0",
      "-16.7986446,146.2030769,11",
      "-16.7986446,146.2030957,10.999",
      "-16.7986446,146.2032458,13.05",
    ]))
    expect chart("--clean").stderr
      .contains("Depth figures: 6\n" + hidden_warning("1 reading", "9.999", 10))
  })
}

test "a figure that steps off a dot may crowd out a deeper one, whose head is then reported"
    with scenarios {
  with_tool(() => {
    // A reading that's left out and an empty row still count as lines, so the second head is
    // line 9.
    rows = lagoon([]).map(row => "2027-01-{row}") + [
      "2027-01-05T07:59:59Z,-16.7999096,146.2000938,1.5",
      ",,,",
      "2027-01-05T09:04:00Z,-16.7986446,146.2018762,3",
      "2027-01-05T09:05:00Z,-16.7983374,146.2018762,3.5",
      "2027-01-05T09:06:00Z,-16.7981205,146.2018762,13",
    ]
    write_survey(lagoon_tide, [])
    write_file("readings", csv_text(header, rows))
    write_sites(["Bommie,-16.7986446,146.2018762"])
    result = chart("-o chart.svg --sites sites")
    expect result.exit_code == 0 and result.stdout == ""
    expect result.stderr.contains("Depth figures: 6\n" + hidden_warning("1 reading", "2.5", 9))
  })
}
