// Drops the readings of a raw log that can't be trusted, and records why each one went.
import ./earth { Position }
import ./survey { Reading }
import ./tide
import ./units { LoggedDepth }

// The position or the depth is none if it isn't a number in its range.
pub data RawReading { line: Int, time: Moment, position: Position?, depth: LoggedDepth? }

pub table Reason | words: Str {
  outside_tides  | "outside tide table"
  no_fix         | "no fix"
  no_bottom      | "no bottom"
  stray_fix      | "stray fix"
  deep_spike     | "deep spike"
  shallow_spike  | "shallow spike"
}

pub data Dropped { line: Int, reason: Reason }

// The lengths are in millimetres.
pub data Rules { max_depth: Int }

pub type Cleaned {
  pub readonly kept: List<Reading> = [],
  // These are in line order.
  pub readonly dropped: List<Dropped> = [],
}

pub fn Cleaned.new(log: [RawReading], tides: tide.Table, rules: Rules) -> Cleaned {
  drop_unusable(log, tides, rules)
}

pub fn Cleaned.readings(self) -> List<Reading> { @kept }

pub fn Cleaned.count(self, reason: Reason) -> Int { @dropped.count(gone => gone.reason == reason) }

// Steps 1 and 2, which judge each reading by itself.
fn drop_unusable(log: [RawReading], tides: tide.Table, rules: Rules) -> Cleaned {
  var cleaned = Cleaned {}
  for raw in log {
    match raw.inspect(tides, rules) {
      :usable(reading) => cleaned.kept.push(reading)
      :unusable(reason) => cleaned.dropped.push(Dropped { line: raw.line, reason })
    }
  }

  cleaned
}

type Inspection = usable(Reading) | unusable(Reason)

fn RawReading.inspect(self, tides: tide.Table, rules: Rules) -> Inspection {
  if not tides.covers(@time) { return :unusable(:outside_tides) }
  position = @position else return :unusable(:no_fix)
  if position.latitude == 0.0 and position.longitude == 0.0 { return :unusable(:no_fix) }
  depth = @depth else return :unusable(:no_bottom)
  if depth == 0 or depth > rules.max_depth { return :unusable(:no_bottom) }
  :usable(Reading { line: @line, time: @time, position, depth })
}
