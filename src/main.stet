// The reefchart command. Only this module touches files and streams.
import cli
import io
import system
import ./input
import ./report
import ./seabed { Seabed }
import ./survey { Survey }
import ./units { HeightInMetres, millimetres }

type GapInMetres = Decimal(2) where 0.01 <= it <= 200_000, "must be from 0.01 to 200,000 metres"

// Draws a contoured chart for a diver's slate from a boat's depth readings.
data Options {
  readings: cli.File,           // CSV with time, latitude, longitude and depth
  tides: cli.File,              // CSV with time and height
  max_gap: GapInMetres = 30,    // leave water blank where readings are further apart than this
  level: HeightInMetres = 0.0,  // show depths for a tide this high above the table's datum
}

Options is cli.Cli {
  readings as "READINGS",
  tides as "--tides FILE",
  max_gap as "--max-gap METRES",
  level as "--level METRES"
}

table Trouble | exit_code: u8 {
  bad_input   | 1
  unreadable  | 2
}

data Failure { trouble: Trouble, message: Text }

// Reads a file and parses it, naming the file in any failure.
fn load<T: Owned, E: Shown>(file: cli.File, parse: fn(Str) -> T fails E) -> T {
  text = io.read_text(file.path()) catch e { fail Failure { trouble: :unreadable, message: "{e}" } }
  parse(text) catch e { fail bad_input(file, "{e}") }
}

fn bad_input(file: cli.File, reason: Str) -> Failure {
  Failure { trouble: :bad_input, message: "{file}: {reason}" }
}

fn run(options: Options) {
  readings = load(options.readings, input.readings)
  tides = load(options.tides, input.tide_table)
  charted = Survey(readings, tides, millimetres(options.level)) catch e {
    fail bad_input(options.readings, "{e}")
  }

  bed = Seabed(charted.soundings, options.max_gap.units)
  lines = report.readings(readings, tides, charted) + report.triangles(bed)
  io.print_error(lines.join("\n"))
}

fn main() -> u8 {
  options = cli.read<Options>("reefchart") catch e { return cli.report(e) }
  run(options) catch failure {
    return io.report(
      failure.trouble.exit_code,
      "reefchart: {system.unquoted_line(failure.message)}",
    )
  }

  0
}
