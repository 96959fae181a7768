import math { pi }
import ./earth { Position }
import ./survey { Reading }

fn at(minutes: Int) -> Moment { Moment.epoch() + 1m * minutes }

// A tide of 3 m, which takes `turn` minutes from low water to high.
fn row_at(minutes: Int, turn: Int) -> tide.Row {
  metres = 1.5 - 1.5 * (pi * F64(minutes) / F64(turn)).cos()
  tide.Row { time: at(minutes), height: units.millimetres(metres) }
}

fn reading_at(time: Moment) -> Reading {
  Reading { line: 2, time, position: Position { latitude: 0.0, longitude: 0.0 }, depth: 0 }
}

type Fate = trusted | guessed | left_out

fn fate(rows: [tide.Row], time: Moment) -> Fate {
  tides = tide.Table(rows)
  taken = [reading_at(time)]
  corrected = correction.as_logged(taken, tides, 0) catch :all_outside_tides(_) { return :left_out }
  is_warned = readings(corrected, tides).any(line => line.starts_with("Warning"))
  if is_warned { :guessed } else { :trusted }
}

type Turn = Int where 365 <= it <= 780
type Kept = Int where 2 <= it <= 15
type Lost = Int where 1 <= it <= 20

test "a whole table is trusted, a hole of over 3 hours is guessed, and one of over 18 is left out" (
  turn: Turn,
  kept: Kept,
  lost: Lost,
) {
  step = each(10, 60, 180, turn)
  whole = List.filled_by(kept + lost + 2, i => row_at(i * step, turn))
  expect whole[1..].all(row => fate(whole, row.time - 1m) is :trusted)

  holed = whole[..kept] + whole[kept + lost..]
  (from, to) = (holed[kept - 1].time, holed[kept].time)
  length = to - from
  wanted: Fate = if length > 18h { :left_out } else if length > 3h { :guessed } else { :trusted }
  expect fate(holed, from + length / 2) == wanted
  expect fate(holed, from) is :trusted and fate(holed, to) is :trusted
}

type Day = Int where -1 <= it <= 8

test "the lines for the holes agree with a count by the calendar" (days: List<Day>) {
  // There's a row at the start of every other day, and each reading is at noon.
  tides = tide.Table([0, 2, 4, 6, 8].map(day => tide.Row { time: at(1440 * day), height: 0 }))
  taken = days.map(day => reading_at(at(1440 * day) + 12h)) + [reading_at(at(0))]
  var wanted: List<Text> = [
    "Readings: {days.size + 1}",
    "Left out, outside the tide table (1970-01-01T00:00:00Z to 1970-01-09T00:00:00Z): {days.size}",
  ]
  for first in 0..8 by 2 {
    count = days.count(day => day == first or day == first + 1)
    period = "1970-01-0{first + 1}T00:00:00Z to 1970-01-0{first + 3}T00:00:00Z"
    if count > 0 {
      wanted.push("Of those, in a hole in the table ({period}): {count}")
    }
  }

  wanted.push("Corrected: 1, from 0 to 0 m deep")
  expect readings(correction.as_logged(taken, tides, 0), tides) == wanted
}
