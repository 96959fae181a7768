// Drops the readings of a raw log that can't be trusted, and records why each one went.
import ./earth { Position }
import ./space { are_within }
import ./survey { Reading }
import ./tide
import ./track { Echo, has_neighbours }
import ./units { Draft, Height, LoggedDepth }
import ./witnesses { Witnesses, bears_out, is_borne_out }

// The position or the depth is none if it isn't a number in its range.
pub data RawReading { line: Int, time: Moment, position: Position?, depth: LoggedDepth? }

pub table Reason | words: Str {
  outside_tides  | "outside tide table"
  no_fix         | "no fix"
  no_bottom      | "no bottom"
  stray_fix      | "stray fix"
  deep_spike     | "deep spike"
  shallow_spike  | "shallow spike"
}

pub data Dropped { line: Int, reason: Reason }

// The lengths are in millimetres. `keep` has the lines that steps 3 and 4 may not drop.
pub data Rules { level: Height, draft: Draft, max_depth: Int, spike: Int, keep: Set<Int> }

pub data NothingToKeep { line: Int }

pub type Cleaned {
  pub readonly kept: List<Echo> = [],
  // These are in line order.
  pub readonly dropped: List<Dropped> = [],
  // The shallow spikes among those, any of which might be real.
  pub readonly shallow_spikes: List<Echo> = [],
  // How many of the kept readings lacked the neighbours to be judged as spikes.
  pub readonly unchecked: Int = 0,
}
  claim every gone in @dropped {
    if gone.reason is :shallow_spike {
      any spike in @shallow_spikes { spike.reading.line == gone.line }
    }
  }

// Returns how many times a line is kept or dropped.
spec fn Cleaned.mentions(self, line: Int) -> Int {
  @kept.count(echo => echo.reading.line == line) + @dropped.count(gone => gone.line == line)
}

pub fn Cleaned.new(log: [RawReading], tides: tide.Table, rules: Rules) -> Cleaned {
  // Every reading is either kept or dropped, just once, and none is made up.
  claim if succeeds {
    every line: Int { result.mentions(line) == log.count(raw => raw.line == line) }
  }

  claim if succeeds {
    every i in 1..result.dropped.size { result.dropped[i - 1].line <= result.dropped[i].line }
  }

  claim if succeeds {
    every line in rules.keep {
      any echo in result.kept { echo.reading.line == line }
    }
  }

  claim if rules.keep.is_empty() { succeeds }

  // No shallow spike is dropped from water that a kept reading bears out.
  claim if succeeds {
    every spike in result.shallow_spikes {
      every echo in result.kept { not bears_out(echo, spike) }
    }
  }

  var cleaned = drop_unusable(log, tides, rules)
  check_keep(rules.keep, cleaned.kept)
  cleaned.drop_all(stray_fixes(cleaned.kept), rules.keep)
  prove cleaned.shallow_spikes.first() is none
  cleaned.unchecked = count_unchecked(cleaned.kept)
  cleaned.drop_all(spikes(cleaned.kept, rules.spike), rules.keep)
  cleaned.dropped.sort_by_int(gone => gone.line)
  cleaned
}

pub fn Cleaned.readings(self) -> List<Reading> { @kept.map(echo => echo.reading) }

// What the report and the slate need to know of the cleaning, without the readings that it kept.
pub data Findings { dropped: List<Dropped>, shallowest_spike: Echo?, unchecked: Int }

pub fn Cleaned.findings(self) -> Findings {
  // No shallow spike is dropped without a word.
  claim every gone in @dropped {
    if gone.reason is :shallow_spike { result.shallowest_spike is not none }
  }

  Findings {
    dropped: @dropped,
    shallowest_spike: @shallow_spikes.min_by(spike => spike.depth),
    unchecked: @unchecked,
  }
}

pub fn Findings.count(self, reason: Reason) -> Int { @dropped.count(gone => gone.reason == reason) }

// Steps 1 and 2, which judge each reading by itself.
fn drop_unusable(log: [RawReading], tides: tide.Table, rules: Rules) -> Cleaned {
  claim every line: Int { result.mentions(line) == log.count(raw => raw.line == line) }
  claim result.shallow_spikes.size == 0

  var cleaned = Cleaned {}
  for done, raw in log {
    invariant every line: Int {
      cleaned.mentions(line) == log[..done].count(other => other.line == line)
    }

    match raw.inspect(tides, rules) {
      :usable(echo) => cleaned.kept.push(echo)
      :unusable(reason) => cleaned.dropped.push(Dropped { line: raw.line, reason })
    }
  }

  cleaned
}

type Inspection = usable(Echo) | unusable(Reason)

fn RawReading.inspect(self, tides: tide.Table, rules: Rules) -> Inspection {
  if not tides.covers(@time) { return :unusable(:outside_tides) }
  position = @position else return :unusable(:no_fix)
  if position.latitude == 0.0 and position.longitude == 0.0 { return :unusable(:no_fix) }
  depth = @depth else return :unusable(:no_bottom)
  if depth == 0 or depth > rules.max_depth { return :unusable(:no_bottom) }
  :usable(Echo {
    reading: Reading { line: @line, time: @time, position, depth },
    at: position.location(),
    depth: tides.correct(depth + rules.draft, @time, rules.level) else panic("the table covers it"),
  })
}

fn check_keep(keep: Set<Int>, echoes: [Echo]) {
  claim succeeds == every line in keep {
    any echo in echoes { echo.reading.line == line }
  }

  found = Set.of(echoes.map(echo => echo.reading.line).filter(line => keep.has(line)))
  for line in keep {
    if not found.has(line) { fail NothingToKeep { line } }
  }
}

// Step 3.
fn stray_fixes(echoes: [Echo]) -> List<Reason?> {
  claim result.size == echoes.size and every i, echo in echoes {
    is_stray = has_neighbours(echoes, i)
      and not are_within(50, echo.at, echoes[i - 1].at)
      and not are_within(50, echo.at, echoes[i + 1].at)
      and are_within(50, echoes[i - 1].at, echoes[i + 1].at)
    if is_stray { result[i] == :stray_fix } else { result[i] is none }
  }

  List.filled_by(echoes.size, index => {
    if track.is_stray(echoes, index) { some(Reason.stray_fix) } else { none }
  })
}

// Step 4.
fn spikes(echoes: [Echo], spike: Int) -> List<Reason?> {
  claim result.size == echoes.size and every i, echo in echoes {
    is_deep = has_neighbours(echoes, i)
      and echo.depth > echoes[i - 1].depth + spike
      and echo.depth > echoes[i + 1].depth + spike
    is_shallow = has_neighbours(echoes, i)
      and echo.depth < echoes[i - 1].depth - spike
      and echo.depth < echoes[i + 1].depth - spike
    if is_deep {
      result[i] == :deep_spike
    } else if is_shallow and not is_borne_out(echoes, i) {
      result[i] == :shallow_spike
    } else {
      result[i] is none
    }
  }

  others = Witnesses(echoes)
  List.filled_by(echoes.size, index => spike_at(index, others, spike))
}

fn spike_at(index: Int, others: Witnesses, spike: Int) -> Reason? {
  if track.is_deeper_than_neighbours(others.echoes, index, spike) { return :deep_spike }
  if track.is_shallower_than_neighbours(others.echoes, index, spike)
      and not others.bear_out(index) {
    return :shallow_spike
  }

  none
}

fn count_unchecked(echoes: [Echo]) -> Int {
  var count = 0
  for index in 0..echoes.size {
    if track.neighbours(echoes, index) is none { count += 1 }
  }

  count
}

// Drops each echo that has a reason and isn't in `keep`. A step finds all of its reasons first, so
// that its own drops don't affect it.
fn Cleaned.drop_all(edit self, reasons: [Reason?], keep: Set<Int>) {
  require reasons.size == @kept.size
  claim every line: Int { @mentions(line) == (old self).mentions(line) }
  claim every echo in old @kept {
    if keep.has(echo.reading.line) {
      any left in @kept { left.reading.line == echo.reading.line }
    }
  }

  // Each echo that stays, and each new shallow spike, had that verdict.
  claim every left in @kept {
    any i, echo in old @kept {
      identical(left, echo) and (reasons[i] is none or keep.has(echo.reading.line))
    }
  }

  claim if (old @shallow_spikes).size == 0 {
    every spike in @shallow_spikes {
      any i, echo in old @kept {
        identical(spike, echo) and reasons[i] == :shallow_spike and not keep.has(echo.reading.line)
      }
    }
  }

  judged = replace(edit @kept, [])
  for index, echo in judged {
    invariant every line: Int {
      @mentions(line)
        == judged[..index].count(other => other.reading.line == line)
          + (old @dropped).count(gone => gone.line == line)
    }

    if reasons[index] is some(reason) and not keep.has(echo.reading.line) {
      @dropped.push(Dropped { line: echo.reading.line, reason })
      if reason is :shallow_spike { @shallow_spikes.push(echo) }
    } else {
      @kept.push(echo)
    }
  }
}
