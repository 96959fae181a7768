// These tests run the real main on a simulated machine. This file has the helpers, and the tests of
// options and outputs. The other topics each have a file in command_tests/.
import server/scenarios { CommandResult, check_all_or_nothing, read_file, run_command, write_file }

// In these tests, a row of tides or of readings begins with its day in January 2027.
pub const rising_tide: List<Text> = ["05T08:00:00+10:00,1.0", "05T10:00:00+10:00,2.0"]

pub const steady_tide: List<Text> = ["05T10:00:00Z,1.0", "05T11:00:00Z,1.0"]

// Its last two rows are 12 hours apart, and the tide between them is a guess.
pub const guessed_tide: List<Text> = rising_tide + ["05T12:00:00Z,0.5"]

pub const without_the_5th: List<Text> = [
  "04T10:00:00Z,1.0", "04T11:00:00Z,2.0", "06T10:00:00Z,0.5", "06T11:00:00Z,1.5",
]

// The corners of a square about 22 m wide, and a reading from before the rising tide and one after.
pub const square: List<Text> = [
  "04T21:59:59Z,0.0001,0.0001,0.1",
  "04T22:00:00Z,0.0000,0.0000,4.0",
  "04T23:00:00Z,0.0000,0.0002,4.5",
  "04T23:30:00Z,0.0002,0.0002,10.75",
  "05T00:00:00Z,0.0002,0.0000,11.0",
  "05T00:00:01Z,0.0001,0.0001,0.1",
]

const dive_sites = """
  name,latitude,longitude
  Mooring,0.0000,0.0001
  "Nooks & <Crannies>",0.0002,0.0001
  """

pub const header = "time,latitude,longitude,depth"

// The scene starts with the square on a rising tide, and two sites.
pub fn with_tool(scene: fn()) {
  scenarios.run(main, autostart: false, files: [("sites", dive_sites)], () => {
    write_survey(rising_tide, square)
    scene()
  })
}

pub fn write_survey(tides: [Text], readings: [Text], columns: Str = header) {
  write_file("tides", csv_text("time,height", tides.map(row => "2027-01-{row}")))
  write_file("readings", csv_text(columns, readings.map(row => "2027-01-{row}")))
}

// Each row is a name, a latitude and a longitude.
pub fn write_sites(rows: [Text], file: Str = "sites") {
  write_file(file, csv_text("name,lat,lon", rows))
}

pub fn csv_text(columns: Str, rows: [Text]) -> Text {
  "{columns}\n" + rows.map(row => "{row}\n").join("")
}

// Makes a reading every 5 seconds and 11 m.
pub fn track_over(metres: Str) -> List<Text> {
  depths = metres.words().list()
  List.filled_by(depths.size, i => {
    "05T10:0{i / 12}:{(i % 12 * 5).zero_pad(2)}Z,-16.765,146.{2620 + i},{depths[i]}"
  })
}

// It has no bottom on line 3, and spikes on lines 4 and 7.
pub fn noisy_track() -> List<Text> {
  track_over("12 0 4.2 12 12 24 12 12 14 12 6 6.5 12 12 10 12")
}

pub const lagoon_tide: List<Text> = ["05T08:00:00Z,1", "05T10:00:00Z,1"]

// Lines 2 to 5 are the corners of 400 by 300 m of water that's 12 m deep. Each row is a position
// and a depth, which the lagoon's tide makes 1 m less.
pub fn lagoon(rows: [Str]) -> List<Text> {
  corners: List<Str> = [
    "-16.8000000,146.2000000,13",
    "-16.8000000,146.2037523,13",
    "-16.7972892,146.2000000,13",
    "-16.7972892,146.2037523,13",
  ]
  all = corners + rows
  List.filled_by(all.size, i => "05T09:{i.zero_pad(2)}:00Z,{all[i]}")
}

pub fn chart(options: Str = "") -> CommandResult { run_command("readings --tides tides {options}") }

pub fn refusal(exit_code: u8, message: Str) -> CommandResult {
  CommandResult { exit_code, stderr: "reefchart: {message}\n" }
}

// Returns what a successful run's report says about the tide.
pub fn tide_lines(result: CommandResult) -> List<Str> {
  expect result.exit_code == 0
  (about_readings, _) = result.stderr.cut_text("Repeats")
  about_readings.lines()[1..]
}

// Returns the texts of each paragraph in a successful run's legend. The legend ends the SVG, and
// has a line of it for each paragraph.
pub fn legend_paragraphs(result: CommandResult) -> List<List<Str>> {
  expect result.exit_code == 0
  drawn = result.stdout.cut_text(`<g id="legend"`).1 else panic("it has a legend")
  drawn.lines().map(line => {
    line.split_text("</text>")
      .filter(piece => piece.contains("<text"))
      .filter_map(piece => piece.cut_last('>').1)
  })
}

pub fn legend_texts(result: CommandResult) -> List<Str> {
  legend_paragraphs(result).flat_map(texts => texts)
}

test "the chart is printed or saved, at the slate's size" with scenarios {
  with_tool(() => {
    printed = chart("--max-gap 32 --slate 100x150")
    expect printed.stdout.contains(`width="100mm" height="150mm" viewBox="0 0 100 150"`)
    expect printed.stderr.contains("Contours: 3, every 2 m")
    expect chart("--max-gap 32 --slate 100x150 -o chart.svg")
      == CommandResult { stderr: printed.stderr }
    expect read_file("chart.svg") == printed.stdout
    expect chart("--max-gap 32 --interval 0.5").stderr.contains("Contours: 12, every 0.5 m")
  })
}

test "the chart never replaces an input" with scenarios {
  with_tool(() => {
    tides = read_file("tides")
    expect chart("-o ./tides") == refusal(2, "--out would overwrite tides")
    expect read_file("tides") == tides
    expect chart("--sites sites -o sites") == refusal(2, "--out would overwrite sites")
    expect chart("-o nowhere/chart.svg").exit_code == 3
  })
}

test "whatever fails, the saved chart is the old one or the new one" with scenarios {
  with_tool(() => {
    write_file("chart.svg", "old")
    check_all_or_nothing("readings --tides tides -o chart.svg")
  })
}

test "the list never replaces an input, or the chart, even a new one" with scenarios {
  with_tool(() => {
    name = each("readings", "tides", "sites")
    expect chart("--sites sites --clean --dropped ./{name}")
      == refusal(2, "--dropped would overwrite {name}")
    expect chart("--clean -o new --dropped ./new")
      == refusal(2, "--dropped would overwrite the chart")
    expect read_file("new") is none
  })
}

test "a list that would replace an input leaves it as it was, and no chart is saved"
    with scenarios {
  with_tool(() => {
    write_survey(lagoon_tide, lagoon([]))
    tides = read_file("tides")
    expect chart("-o chart.svg --clean --dropped ./tides")
      == refusal(2, "--dropped would overwrite tides")
    expect read_file("tides") == tides and read_file("chart.svg") is none
  })
}

test "if the list can't be written, neither is the chart" with scenarios {
  with_tool(() => {
    write_file("chart.svg", "old")
    result = chart("--clean --dropped nowhere/list {each("", "-o chart.svg")}")
    expect result.exit_code == 3 and result.stdout == "" and read_file("chart.svg") == "old"
  })
}

test "a run that has no chart to write leaves the old list" with scenarios {
  with_tool(() => {
    write_file("list", "old")
    expect chart("--clean --dropped list --slate 70x70").exit_code == 1
    expect read_file("list") == "old"
  })
}

test "an option for cleaning needs --clean" with scenarios {
  option = each("--max-depth", "--spike", "--keep")
  with_tool(() => {
    write_survey(steady_tide, noisy_track())
    result = chart("{option} 12")
    expect result.exit_code == 2 and result.stderr.contains("{option} needs --clean")
    expect chart("--clean {option} 12").exit_code == 0
  })
}

test "a limit for cleaning is from 0.1 to 11,000 metres" with scenarios {
  option = each("--max-depth", "--spike")
  (metres, exit_code) = each(("0.099", 2), ("0.1", 0), ("1.25", 0), ("11000", 0), ("11000.1", 2))
  with_tool(() => {
    write_survey(steady_tide, ["05T10:00:00Z,1,1,0.1"])
    expect chart("--clean {option} {metres}").exit_code == exit_code
  })
}

test "--keep takes only line numbers" with scenarios {
  with_tool(() => {
    result = chart("--clean --keep {each("''", "4,", "4-6", "x")}")
    expect result.exit_code == 2 and result.stderr.contains("--keep")
  })
}

test "a second --sites is refused" with scenarios {
  with_tool(() => {
    write_survey(lagoon_tide, lagoon([]))
    write_sites(["Mooring,-16.7990964,146.2009381"])
    write_sites(["Bommie,-16.7981928,146.2018762"], file: "more")
    result = chart("-o chart.svg --sites sites --sites more")
    expect result.exit_code == 2 and result.stderr.contains("--sites was given twice")
    expect read_file("chart.svg") is none
  })
}

test "no option that takes a value may be repeated, apart from --keep" with scenarios {
  (option, value) = each(
    ("--tides", "tides"),
    ("--sites", "sites"),
    ("--out", "chart.svg"),
    ("--title", "Reef"),
    ("--slate", "200x150"),
    ("--interval", "2"),
    ("--max-gap", "30"),
    ("--level", "0"),
    ("--variation", "7"),
    ("--draft", "0"),
    ("--max-depth", "200"),
    ("--spike", "2"),
    ("--dropped", "list"),
  )
  with_tool(() => {
    result = chart("--clean {option} {value} {option}={value}")
    expect result.exit_code == 2 and result.stderr.contains("{option} was given twice")
  })
}
