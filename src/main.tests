// These tests run the real main on a simulated machine, as do those in command_tests/.
import server/scenarios { CommandResult, check_all_or_nothing, read_file, run_command, write_file }

// In these tests, a row of tides or of readings begins with its day in January 2027.
pub const rising_tide: List<Text> = ["05T08:00:00+10:00,1.0", "05T10:00:00+10:00,2.0"]

pub const steady_tide: List<Text> = ["05T10:00:00Z,1.0", "05T11:00:00Z,1.0"]

// Its last two rows are 12 hours apart, and the tide between them is a guess.
pub const guessed_tide: List<Text> = rising_tide + ["05T12:00:00Z,0.5"]

// The corners of a square about 22 m wide, and a reading from before the rising tide and one after.
pub const square: List<Text> = [
  "04T21:59:59Z,0.0001,0.0001,0.1",
  "04T22:00:00Z,0.0000,0.0000,4.0",
  "04T23:00:00Z,0.0000,0.0002,4.5",
  "04T23:30:00Z,0.0002,0.0002,10.75",
  "05T00:00:00Z,0.0002,0.0000,11.0",
  "05T00:00:01Z,0.0001,0.0001,0.1",
]

const dive_sites = """
  name,latitude,longitude
  Mooring,0.0000,0.0001
  "Nooks & <Crannies>",0.0002,0.0001
  """

pub const header = "time,latitude,longitude,depth"

// The scene starts with the square on a rising tide, and two sites.
pub fn with_tool(scene: fn()) {
  scenarios.run(main, autostart: false, files: [("sites", dive_sites)], () => {
    write_survey(rising_tide, square)
    scene()
  })
}

pub fn write_survey(tides: [Text], readings: [Text], columns: Str = header) {
  write_file("tides", csv_text("time,height", tides.map(row => "2027-01-{row}")))
  write_file("readings", csv_text(columns, readings.map(row => "2027-01-{row}")))
}

// Each row is a name, a latitude and a longitude.
pub fn write_sites(rows: [Text], file: Str = "sites") {
  write_file(file, csv_text("name,lat,lon", rows))
}

fn csv_text(columns: Str, rows: [Text]) -> Text {
  "{columns}\n" + rows.map(row => "{row}\n").join("")
}

pub fn chart(options: Str = "") -> CommandResult { run_command("readings --tides tides {options}") }

pub fn refusal(exit_code: u8, message: Str) -> CommandResult {
  CommandResult { exit_code, stderr: "reefchart: {message}\n" }
}

test "the gap limit decides which triangles are kept" with scenarios {
  with_tool(() => {
    expect chart("--max-gap 32").stderr
      .contains("Triangles: 2, and 0 left blank for a gap over 32 m")
    expect chart().stderr
      .contains("Triangles: 0, and 2 left blank for a gap over 30 m\nWarning: no three")
    expect chart("--max-gap 0").exit_code == 2
  })
}

test "the chart is printed or saved, at the slate's size" with scenarios {
  with_tool(() => {
    printed = chart("--max-gap 32 --slate 100x150")
    expect printed.stdout.contains(`width="100mm" height="150mm" viewBox="0 0 100 150"`)
    expect printed.stderr.contains("Contours: 3, every 2 m")
    expect chart("--max-gap 32 --slate 100x150 -o chart.svg")
      == CommandResult { stderr: printed.stderr }
    expect read_file("chart.svg") == printed.stdout
    expect chart("--max-gap 32 --interval 0.5").stderr.contains("Contours: 12, every 0.5 m")
  })
}

test "the chart never replaces an input" with scenarios {
  with_tool(() => {
    tides = read_file("tides")
    expect chart("-o ./tides") == refusal(2, "--out would overwrite tides")
    expect read_file("tides") == tides
    expect chart("--sites sites -o sites") == refusal(2, "--out would overwrite sites")
    expect chart("-o nowhere/chart.svg").exit_code == 3
  })
}

test "whatever fails, the saved chart is the old one or the new one" with scenarios {
  with_tool(() => {
    write_file("chart.svg", "old")
    check_all_or_nothing("readings --tides tides -o chart.svg")
  })
}

test "a shallow reading between deep ones gets the figure, corrected for the tide" with scenarios {
  with_tool(() => {
    write_survey(rising_tide, square + ["04T23:00:00Z,0.0002,0.000199,2.29"])
    drawn = chart().stdout
    expect drawn.contains(">0.7</text>") and drawn.count(">9.0</text>") == 1
    expect not drawn.contains(">-")  // The shallower readings are outside the tide table.
  })
}

test "the report gives the sites and the legs between them" with scenarios {
  with_tool(() => {
    expect chart("--sites sites --variation -7.2").stderr.lines().last_items(5) == [
      "Site A: Mooring",
      "Site B: Nooks & <Crannies>",
      "Magnetic, variation 7.2°W",
      "Leg   Out   Back  Distance",
      "A-B   007°  187°      22 m",
    ]
    write_sites(["\"Two\nlines\",0,0"])
    expect chart("--sites sites").stderr.ends_with("Site A: Two lines\n")
    write_sites([" ,0,0"])
    expect chart("--sites sites") == refusal(1, "sites: name: can't be blank, on line 2")
  })
}

test "a site on the shallowest reading doesn't cost it its figure" with scenarios {
  with_tool(() => {
    write_survey(rising_tide, square + ["04T23:00:00Z,0.0002,0.0001,2.29"])
    drawn = chart("--sites sites").stdout
    expect drawn.contains(">0.7</text>")
      and drawn.contains(">A</text>")
      and drawn.contains(">B</text>")
  })
}

test "a site that's far from the survey is refused" with scenarios {
  with_tool(() => {
    write_sites(["Typo,0,10"])
    expect chart("--sites sites")
      == refusal(1, "the site on line 2 is over 100 km from the middle of the survey")
  })
}

test "contours with no label among them get a warning" with scenarios {
  with_tool(() => {
    warning = "Warning: no contour has room for a label"
    expect chart("--max-gap 32 --interval 0.1").stderr.contains(warning)
    expect not chart("--max-gap 32 --interval {each(2, 100)}").stderr.contains(warning)
  })
}

pub const without_the_5th: List<Text> = [
  "04T10:00:00Z,1.0", "04T11:00:00Z,2.0", "06T10:00:00Z,0.5", "06T11:00:00Z,1.5",
]

// Returns what a successful run's report says about the tide.
pub fn tide_lines(result: CommandResult) -> List<Str> {
  expect result.exit_code == 0
  (about_readings, _) = result.stderr.cut_text("Repeats")
  about_readings.lines()[1..]
}

// It has no bottom on line 3, and spikes on lines 4 and 7.
pub fn noisy_track() -> List<Text> {
  track_over("12 0 4.2 12 12 24 12 12 14 12 6 6.5 12 12 10 12")
}

// Makes a reading every 5 seconds and 11 m.
pub fn track_over(metres: Str) -> List<Text> {
  depths = metres.words().list()
  List.filled_by(depths.size, i => {
    "05T10:0{i / 12}:{(i % 12 * 5).zero_pad(2)}Z,-16.765,146.{2620 + i},{depths[i]}"
  })
}

test "an option for cleaning needs --clean" with scenarios {
  option = each("--max-depth", "--spike", "--keep")
  with_tool(() => {
    write_survey(steady_tide, noisy_track())
    result = chart("{option} 12")
    expect result.exit_code == 2 and result.stderr.contains("{option} needs --clean")
    expect chart("--clean {option} 12").exit_code == 0
  })
}

test "a limit for cleaning is from 0.1 to 11,000 metres" with scenarios {
  option = each("--max-depth", "--spike")
  (metres, exit_code) = each(("0.099", 2), ("0.1", 0), ("1.25", 0), ("11000", 0), ("11000.1", 2))
  with_tool(() => {
    write_survey(steady_tide, ["05T10:00:00Z,1,1,0.1"])
    expect chart("--clean {option} {metres}").exit_code == exit_code
  })
}

test "--keep takes only line numbers" with scenarios {
  with_tool(() => {
    result = chart("--clean --keep {each("''", "4,", "4-6", "x")}")
    expect result.exit_code == 2 and result.stderr.contains("--keep")
  })
}

test "the list never replaces an input, or the chart, even a new one" with scenarios {
  with_tool(() => {
    name = each("readings", "tides", "sites")
    expect chart("--sites sites --clean --dropped ./{name}")
      == refusal(2, "--dropped would overwrite {name}")
    expect chart("--clean -o new --dropped ./new")
      == refusal(2, "--dropped would overwrite the chart")
    expect read_file("new") is none
  })
}

test "if the list can't be written, neither is the chart" with scenarios {
  with_tool(() => {
    write_file("chart.svg", "old")
    result = chart("--clean --dropped nowhere/list {each("", "-o chart.svg")}")
    expect result.exit_code == 3 and result.stdout == "" and read_file("chart.svg") == "old"
  })
}

test "a run that has no chart to write leaves the old list" with scenarios {
  with_tool(() => {
    write_file("list", "old")
    expect chart("--clean --dropped list --slate 70x70").exit_code == 1
    expect read_file("list") == "old"
  })
}

// Returns the texts of each paragraph in a successful run's legend. The legend ends the SVG, and
// has a line of it for each paragraph.
pub fn legend_paragraphs(result: CommandResult) -> List<List<Str>> {
  expect result.exit_code == 0
  drawn = result.stdout.cut_text(`<g id="legend"`).1 else panic("it has a legend")
  drawn.lines().map(line => {
    line.split_text("</text>")
      .filter(piece => piece.contains("<text"))
      .filter_map(piece => piece.cut_last('>').1)
  })
}

pub fn legend_texts(result: CommandResult) -> List<Str> {
  legend_paragraphs(result).flat_map(texts => texts)
}

const lagoon_tide: List<Text> = ["05T08:00:00Z,1", "05T10:00:00Z,1"]

// Lines 2 to 5 are the corners of 400 by 300 m of water that's 12 m deep. Each row is a position
// and a depth, which the lagoon's tide makes 1 m less.
fn lagoon(rows: [Str]) -> List<Text> {
  corners: List<Str> = [
    "-16.8000000,146.2000000,13",
    "-16.8000000,146.2037523,13",
    "-16.7972892,146.2000000,13",
    "-16.7972892,146.2037523,13",
  ]
  all = corners + rows
  List.filled_by(all.size, i => "05T09:{i.zero_pad(2)}:00Z,{all[i]}")
}

test "a head keeps its figure when it's made a site, if there's room on any side of the dot"
    with scenarios {
  with_tool(() => {
    write_survey(lagoon_tide, lagoon(["-16.7986446,146.2018762,3", "-16.7989518,146.2021013,3.5"]))
    write_sites(["Bommie,-16.7989518,146.2021013"])
    expect chart().stdout.contains(">2.5</text>")

    result = chart("--sites sites")
    expect result.stderr.contains("Depth figures: 6\nSite A: Bommie")
    expect result.stdout.contains(">2.5</text>")
  })
}

// Returns the millimetres east and north from the first site's dot to the middle of its letter,
// by the line that joins them.
fn letter_offset(result: CommandResult) -> (F64, F64) {
  drawn = result.stdout.cut_text(`<g id="sites"`).1 else panic("it has sites")
  path = drawn.cut_text(`<path d="M`).1 else panic("the dot has a line")
  [dot_x, dot_y, x, y] = path.cut('"').0
      .replace("L", " ")
      .words()
      .filter_map(word => word.to_float())
    else panic("it has two ends")
  expect drawn.contains("<circle cx=\"{dot_x}\" cy=\"{dot_y}\"")
  (x - dot_x, dot_y - y)
}

test "a site's letter keeps off a head that has no figure" with scenarios {
  with_tool(() => {
    write_survey(lagoon_tide, lagoon([
      "-16.7986446,146.2018762,3",
      "-16.7985452,146.2022045,3.5",
      "-16.7987621,146.2023077,13",
      "-16.7985723,146.2021670,13",
      "-16.7985723,146.2022420,13",
      "-16.7985090,146.2022045,13",
    ]))
    write_sites(["Mooring,-16.7986627,146.2022045"])
    result = chart("--sites sites")
    expect result.stderr.contains("Depth figures: 6\nWarning: no contour has room for a label")

    // The head is 13 m north of the dot, which is 4.195 mm at this scale. A letter is 4 mm wide.
    expect result.stderr.contains("Scale: 1:3,100,")
    (east, north) = letter_offset(result)
    expect east.abs() > 2.0 or (north - 4.195).abs() > 2.0
  })
}

fn hidden_warning(count: Str, metres: Str, line: Int) -> Text {
  "Warning: the slate hides shallow water at {count}, the shallowest {metres} m on line {line}: try a larger --slate\n"
}

test "the report warns of a head under a site's dot" with scenarios {
  with_tool(() => {
    write_survey(lagoon_tide, lagoon([
      "-16.7986446,146.2018762,3",
      "-16.7986446,146.2020919,3.5",
      "-16.7986446,146.2022795,13",
      "-16.7985361,146.2021201,13",
    ]))
    write_sites(["Bommie,-16.7986446,146.2020919"])
    expect chart("--sites sites").stderr
      .contains("Depth figures: 6\n" + hidden_warning("1 reading", "2.5", 7))
    expect not chart().stderr.contains("hides")
  })
}

test "the report warns of a head on a lone track, by its first line, and the legend doesn't"
    with scenarios {
  with_tool(() => {
    write_survey(lagoon_tide, lagoon([]))
    level = chart()
    write_survey(lagoon_tide, lagoon([
      "-16.7986446,146.2028143,3",
      "-16.7986446,146.2030957,3.5",
      "-16.7986446,146.2031144,3.5",
      "-16.7986446,146.2032458,13",
    ]))
    expect chart().stderr.contains("Depth figures: 6\n" + hidden_warning("2 readings", "2.5", 7))
    expect legend_texts(chart()) == legend_texts(level)
    expect not chart("--slate 400x300").stderr.contains("hides")
  })
}

test "a hidden shoal has its corrected depth and its own line, after cleaning" with scenarios {
  with_tool(() => {
    write_survey(lagoon_tide, lagoon([
      "-16.7986446,146.2028143,3",
      "-16.7986446,146.2029081,3.2",
      "-16.7986446,146.2030019,0",
      "-16.7986446,146.2030769,11",
      "-16.7986446,146.2030957,10.999",
      "-16.7986446,146.2032458,13.05",
    ]))
    expect chart("--clean").stderr
      .contains("Depth figures: 6\n" + hidden_warning("1 reading", "9.999", 10))
  })
}

test "a second --sites is refused" with scenarios {
  with_tool(() => {
    write_survey(lagoon_tide, lagoon([]))
    write_sites(["Mooring,-16.7990964,146.2009381"])
    write_sites(["Bommie,-16.7981928,146.2018762"], file: "more")
    result = chart("-o chart.svg --sites sites --sites more")
    expect result.exit_code == 2 and result.stderr.contains("--sites was given twice")
    expect read_file("chart.svg") is none
  })
}

test "no option that takes a value may be repeated, apart from --keep" with scenarios {
  (option, value) = each(
    ("--tides", "tides"),
    ("--sites", "sites"),
    ("--out", "chart.svg"),
    ("--title", "Reef"),
    ("--slate", "200x150"),
    ("--interval", "2"),
    ("--max-gap", "30"),
    ("--level", "0"),
    ("--variation", "7"),
    ("--draft", "0"),
    ("--max-depth", "200"),
    ("--spike", "2"),
    ("--dropped", "list"),
  )
  with_tool(() => {
    result = chart("--clean {option} {value} {option}={value}")
    expect result.exit_code == 2 and result.stderr.contains("{option} was given twice")
  })
}
