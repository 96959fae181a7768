// Turns the boat's readings into soundings: depths at one water level, on a flat map.
import ./earth { FlatMap, Position }
import ./plane { Point }
import ./tide
import ./units { Depth, Draft, Height, LoggedDepth }

pub data Reading { line: Int, time: Moment, position: Position, depth: LoggedDepth }
pub data Sounding { at: Point, depth: Depth }

pub type Survey {
  pub readonly map: FlatMap,
  pub readonly soundings: List<Sounding>,
  // Each sounding's line in the file. It's kept apart, since every triangle copies three soundings.
  lines: List<Int>,
  // How many of the soundings were corrected by a tide that's only a guess.
  pub readonly guessed_tides: Int,
}
  claim @soundings.size > 0

pub type SurveyError = no_readings | all_outside_tides(Int) | too_far(line: Int)

SurveyError is Shown {
  fn text(self) -> Text {
    match self {
      :no_readings => "there are no readings"
      :all_outside_tides(count) => "nothing to chart: {count.with_noun("reading", "readings")}, all outside the tide table's times"
      :too_far(line) => "line {line}: the position is over 100 km from the middle of the survey"
    }
  }
}

pub fn Survey.new(
  readings: [Reading],
  tides: tide.Table,
  level: Height,
  draft: Draft = 0,
) -> Survey {
  spec covered = readings.filter(reading => tides.covers(reading.time))
  claim if succeeds {
    result.guessed_tides == covered.count(reading => tides.is_guess(reading.time))
  }

  // Each covered reading becomes one sounding, at its own place and corrected for its own time.
  claim if succeeds {
    result.soundings.size == covered.size and every i, reading in covered {
      result.map.point(reading.position) == result.soundings[i].at
        and tides.correct(reading.depth + draft, reading.time, level) == result.soundings[i].depth
    }
  }

  // A survey is only refused if the table covers none of it, or a reading is off the map.
  spec map_of_covered = FlatMap(earth.middle(covered.map(reading => reading.position)))
  claim fails
    == (covered.size == 0
      or any reading in covered { map_of_covered.point(reading.position) is none })

  if readings.is_empty() { fail SurveyError.no_readings }
  inside = readings.filter(reading => tides.covers(reading.time))
  if inside.is_empty() { fail SurveyError.all_outside_tides(readings.size) }

  map = FlatMap(earth.middle(inside.map(reading => reading.position)))
  prove identical(inside, covered)
  prove identical(map, map_of_covered)
  var soundings = List<Sounding>()
  for done, reading in inside {
    invariant soundings.size == done
    invariant every i in 0..done { map.point(inside[i].position) == soundings[i].at }
    invariant every i in 0..done {
      tides.correct(inside[i].depth + draft, inside[i].time, level) == soundings[i].depth
    }

    at = map.point(reading.position) else fail SurveyError.too_far(reading.line)
    depth =
      tides.correct(reading.depth + draft, reading.time, level) else panic("the table covers it")
    soundings.push(Sounding { at, depth })
  }

  guessed_tides = inside.count(reading => tides.is_guess(reading.time))
  lines = inside.map(reading => reading.line)
  Survey { map, soundings, lines, guessed_tides }
}

pub fn Survey.is_tide_guessed(self) -> Bool { @guessed_tides > 0 }

// Returns the first line that has this sounding's position and corrected depth.
pub fn Survey.line_of(self, sounding: Sounding) -> Int {
  @lines[@soundings.find(sounding) else panic("it's one of the survey's")]
}

// Returns the least depth and the greatest.
pub fn Survey.depth_range(self) -> (Depth, Depth) {
  claim every sounding in @soundings { result.0 <= sounding.depth <= result.1 }
  claim any sounding in @soundings { sounding.depth == result.0 }
  claim any sounding in @soundings { sounding.depth == result.1 }

  depths = @soundings.map(sounding => sounding.depth)
  (depths.min() else never, depths.max() else never)
}
