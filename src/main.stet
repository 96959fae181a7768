// The reefchart command. Only this module touches files and streams.
import cli
import io
import system
import ./chart { Chart, Settings }
import ./cleaning { Findings, NothingToKeep, Rules }
import ./correction { Corrected, NothingLeft, SounderLog }
import ./input
import ./paper { Slate }
import ./report
import ./seabed { Seabed }
import ./sites { Site, Variation }
import ./survey { SurveyError }
import ./svg
import ./tide
import ./units { DraftInMetres, HeightInMetres, millimetres }

type GapInMetres = Decimal(2) where 0.01 <= it <= 200_000, "must be from 0.01 to 200,000 metres"
type IntervalInMetres = Decimal(1) where 0.1 <= it <= 11_000, "must be from 0.1 to 11,000 metres"
type LimitInMetres = F64 where 0.1 <= it <= 11_000.0, "must be from 0.1 to 11,000 metres"

data Lines { numbers: List<Int> }

Lines is Shown {
  fn text(self) -> Text { @numbers.map(number => "{number}").join(",") }
}

Lines is FromText {
  misfit = "must be line numbers, such as 17,204"

  fn read(text: Str) -> Lines? {
    var numbers = List<Int>()
    for number in text.split(',') { numbers.push(try number.trim().to_int()) }
    Lines { numbers }
  }
}

// Draws a contoured chart for a diver's slate from a boat's depth readings.
data Options {
  readings: cli.File,  // CSV with time, latitude, longitude and depth
  tides: cli.File,  // CSV with time and height
  sites: cli.File?,  // CSV with name, latitude and longitude
  out: cli.File?,  // save the SVG here, instead of printing it
  title: Text = "Reef chart",  // the heading on the slate
  slate: Slate = Slate { width: 200, height: 150 },  // width and height in millimetres
  short_legend: Bool,  // leave the key out of the legend, to make room on a small slate
  interval: IntervalInMetres = 2,  // the depth from one contour to the next
  max_gap: GapInMetres = 30,  // leave water blank where readings are further apart than this
  level: HeightInMetres = 0.0,  // show depths for a tide this high above the table's datum
  variation: Variation?,  // give magnetic bearings, for a compass that points this far east of true
  // the sounder's depth below the surface, which is added to every depth
  draft: DraftInMetres = 0.0,
  clean: Bool,  // drop bad fixes and false echoes from a raw log
  max_depth: LimitInMetres?,  // with --clean, a greater depth means no bottom (default: 200)
  spike: LimitInMetres?,  // with --clean, a spike differs from both neighbours by more (default: 2)
  keep: List<Lines>,  // with --clean, never drop these lines as stray fixes or spikes
  dropped: cli.File?,  // with --clean, save a CSV of the lines that were dropped, and why
}
  where clean or max_depth is none, "--max-depth needs --clean",
    clean or spike is none, "--spike needs --clean",
    clean or keep.is_empty(), "--keep needs --clean",
    clean or dropped is none, "--dropped needs --clean"

Options is cli.Cli {
  readings as "READINGS",
  tides as "--tides FILE",
  sites as "--sites FILE",
  out as "-o --out FILE",
  title as "--title TEXT",
  slate as "--slate WxH",
  interval as "--interval METRES",
  max_gap as "--max-gap METRES",
  level as "--level METRES",
  variation as "--variation DEGREES",
  draft as "--draft METRES",
  max_depth as "--max-depth METRES",
  spike as "--spike METRES",
  keep as "--keep LINES",
  dropped as "--dropped FILE"
}

fn Options.rules(self) -> Rules {
  Rules {
    level: millimetres(@level),
    draft: millimetres(@draft),
    max_depth: millimetres(@max_depth else 200.0),
    spike: millimetres(@spike else 2.0),
    keep: Set.of(@keep.flat_map(lines => lines.numbers)),
  }
}

fn Options.settings(self, corrected: Corrected) -> Settings {
  Settings {
    title: input.one_line(@title),
    slate: @slate,
    level: millimetres(@level),
    interval: @interval.units * 100,
    variation: @variation,
    is_legend_short: @short_legend,
    is_shallow_spike_dropped: corrected.is_shallow_spike_dropped(),
  }
}

table Trouble | exit_code: u8 {
  bad_input   | 1
  unreadable  | 2
  bad_option  | 2
  unwritable  | 3
}

data Failure { trouble: Trouble, message: Text }

// Reads a file and parses it, naming the file in any failure.
fn load<T: Owned, E: Shown>(file: cli.File, parse: fn(Str) -> T fails E) -> T {
  text = io.read_text(file.path()) catch e { fail Failure { trouble: :unreadable, message: "{e}" } }
  parse(text) catch e { fail bad_input(file, "{e}") }
}

fn bad_input(file: cli.File, reason: Str) -> Failure {
  Failure { trouble: :bad_input, message: "{file}: {reason}" }
}

// Refuses a command line on which an output would replace an input, or the other output.
fn check_output_paths(options: Options) {
  if options.out is some(out) { refuse_output_over_input("--out", out, options) }
  list = options.dropped else return
  refuse_output_over_input("--dropped", list, options)
  refuse_list_over_chart(list, options)
}

fn refuse_list_over_chart(list: cli.File, options: Options) {
  is_chart = is_same_place(list.path(), options.out?.path() else "/dev/stdout") catch e {
    fail Failure { trouble: :unwritable, message: "{e}" }
  }

  if is_chart {
    fail Failure { trouble: :bad_option, message: "--dropped would overwrite the chart" }
  }
}

// Whether two paths lead to one file, which needn't exist yet.
fn is_same_place(first: Path, second: Path) -> Bool {
  if io.exists(first) or io.exists(second) { return io.is_same_file(first, second) }
  io.is_within(first, second) and io.is_within(second, first)
}

fn refuse_output_over_input(option: Str, out: cli.File, options: Options) {
  for named in [some(options.readings), some(options.tides), options.sites] {
    file = named else continue
    is_input = io.is_same_file(out.path(), file.path()) catch e {
      fail Failure { trouble: :unwritable, message: "{e}" }
    }

    if is_input {
      fail Failure { trouble: :bad_option, message: "{option} would overwrite {file}" }
    }
  }
}

fn load_log(options: Options) -> SounderLog {
  if options.clean { return :raw(load(options.readings, input.raw_readings)) }
  :tidy(load(options.readings, input.readings))
}

fn correct(take log: SounderLog, tides: tide.Table, options: Options) -> Corrected {
  correction.correct(log, tides, options.rules()) catch e {
    match e {
      NothingToKeep(missing) => {
        message =
          "--keep: line {missing.line} has no reading inside the tide table with a fix and a bottom"
        fail Failure { trouble: :bad_option, message }
      }
      NothingLeft(left) => fail bad_input(options.readings, report.nothing_left(left.findings))
      SurveyError(reason) => fail bad_input(options.readings, "{reason}")
    }
  }
}

// The list comes first, so that the old chart stays if it can't be written.
fn save_outputs(picture: Str, findings: Findings?, options: Options) {
  if options.dropped is some(list) {
    dropped = (findings else panic("--dropped needs --clean")).dropped
    io.save_or_print(list.path(), add => add(report.dropped_csv(dropped))) catch e {
      fail Failure { trouble: :unwritable, message: "couldn't write the dropped lines: {e}" }
    }

    // A link between the two names may have led nowhere until now.
    refuse_list_over_chart(list, options)
  }

  io.save_or_print(options.out?.path(), add => add(picture)) catch e {
    fail Failure { trouble: :unwritable, message: "couldn't write the chart: {e}" }
  }
}

fn run(options: Options) {
  log = load_log(options)
  tides = load(options.tides, input.tide_table)
  planned = if options.sites is some(file) { load(file, input.dive_sites) } else { List<Site>() }
  check_output_paths(options)

  corrected = correct(log, tides, options)
  bed = Seabed(corrected.charted.soundings, options.max_gap.units)
  drawn = Chart(corrected.charted, bed, planned, options.settings(corrected)) catch e {
    fail Failure { trouble: :bad_input, message: "{e}" }
  }

  save_outputs(svg.draw(drawn), corrected.findings, options)
  io.print_error(report.text(corrected, tides, bed, planned, drawn))
}

fn main() -> u8 {
  options = cli.read<Options>("reefchart", reject_repeats: true) catch e { return cli.report(e) }
  run(options) catch failure {
    return io.report(
      failure.trouble.exit_code,
      "reefchart: {system.unquoted_line(failure.message)}",
    )
  }

  0
}
