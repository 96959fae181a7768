// Turns a sounder's log into the survey to chart, with or without cleaning it, and accounts for the
// readings that don't get there.
import ./cleaning { Cleaned, Findings, RawReading, Rules }
import ./survey { Reading, Survey }
import ./tide
import ./units { Draft, Height }

pub type SounderLog = tidy(List<Reading>) | raw(List<RawReading>)

pub data Corrected {
  charted: Survey,
  reading_count: Int,
  // The time of each reading that was left out because the tide table doesn't cover it.
  outside_tides: List<Moment>,
  // This is none if the log wasn't cleaned.
  findings: Findings?,
}

// The failure for a raw log of which cleaning keeps no reading.
pub data NothingLeft { findings: Findings }

// Takes the log, so that its memory is free again before the triangles are made.
pub fn correct(take log: SounderLog, tides: tide.Table, rules: Rules) -> Corrected {
  match log {
    :tidy(readings) => as_logged(readings, tides, rules.level, rules.draft)
    :raw(readings) => after_cleaning(readings, tides, rules)
  }
}

pub fn as_logged(
  readings: [Reading],
  tides: tide.Table,
  level: Height,
  draft: Draft = 0,
) -> Corrected {
  claim if succeeds {
    result.outside_tides.size == readings.count(reading => not tides.covers(reading.time))
  }

  Corrected {
    charted: Survey(readings, tides, level, draft),
    reading_count: readings.size,
    outside_tides: uncovered(readings.map(reading => reading.time), tides),
    findings: none,
  }
}

fn after_cleaning(readings: [RawReading], tides: tide.Table, rules: Rules) -> Corrected {
  cleaned = Cleaned(readings, tides, rules)
  if cleaned.kept.is_empty() { fail NothingLeft { findings: cleaned.findings() } }

  Corrected {
    charted: Survey(cleaned.readings(), tides, rules.level, rules.draft),
    reading_count: readings.size,
    outside_tides: uncovered(readings.map(reading => reading.time), tides),
    findings: cleaned.findings(),
  }
}

fn uncovered(times: [Moment], tides: tide.Table) -> List<Moment> {
  times.filter(time => not tides.covers(time))
}

pub fn Corrected.is_shallow_spike_dropped(self) -> Bool {
  @findings is some(found) and found.shallowest_spike is not none
}
