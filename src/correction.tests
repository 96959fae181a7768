import ./earth { Position }
import ./plane { Point }
import ./survey { Sounding }

table Step     | length: Duration {
  hourly       | 1h
  high_to_low  | 372m
  just_under   | 18h - 1us
  longest      | 18h
  just_over    | 18h + 1us
  skipped_day  | 47h
  skipped_year | 8760h
}

test "a reading is left out if it's before the table, after it or in a hole, and never otherwise" (
  first: Step,
  others: List<Step>,
) {
  // Each time is paired with whether a reading that's taken then should be kept.
  var last = Moment.epoch()
  var rows: List<tide.Row> = [tide.Row { time: last, height: 0 }]
  var times: List<(Moment, Bool)> = [(last - 1us, false), (last, true)]
  for step in [first] + others {
    for offset in [1us, step.length / 2, step.length - 1us] {
      times.push((last + offset, step.length <= 18h))
    }

    last += step.length
    rows.push(tide.Row { time: last, height: 0 })
    times.push((last, true))
  }

  times.push((last + 1us, false))

  // Each has a depth of its own, and those to be left out are far enough away to be refused.
  var readings = List<Reading>(), kept = List<Int>()
  for line, (time, is_kept) in times {
    position = Position { latitude: if is_kept { 0.0 } else { 40.0 }, longitude: 0.0 }
    readings.push(Reading { line, time, position, depth: line })
    if is_kept { kept.push(line) }
  }

  corrected = as_logged(readings, tide.Table(rows.reversed()), 0)
  expect corrected.charted.soundings
    == kept.map(depth => Sounding { at: Point { x: 0, y: 0 }, depth })
  expect corrected.outside_tides.size == readings.size - kept.size
}
