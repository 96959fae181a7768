import math { pi }
import ./earth { Position }

fn at(minutes: Int) -> Moment { Moment.epoch() + 1m * minutes }

// A tide of 3 m, which takes `turn` minutes from low water to high.
fn row_at(minutes: Int, turn: Int) -> tide.Row {
  metres = 1.5 - 1.5 * (pi * F64(minutes) / F64(turn)).cos()
  tide.Row { time: at(minutes), height: units.millimetres(metres) }
}

fn is_warned(rows: [tide.Row], time: Moment) -> Bool {
  tides = tide.Table(rows)
  taken = [
    Reading { line: 2, time, position: Position { latitude: 0.0, longitude: 0.0 }, depth: 0 },
  ]
  readings(taken, tides, Survey(taken, tides, 0)).any(line => line.starts_with("Warning"))
}

type Turn = Int where 365 <= it <= 780
type Kept = Int where 2 <= it <= 15
type Lost = Int where 1 <= it <= 20

test "a hole of over 3 hours gets a warning, and a whole table doesn't" (
  turn: Turn,
  kept: Kept,
  lost: Lost,
) {
  step = each(10, 60, 180, turn)
  whole = List.filled_by(kept + lost + 2, i => row_at(i * step, turn))
  expect not whole[1..].any(row => is_warned(whole, row.time - 1m))

  holed = whole[..kept] + whole[kept + lost..]
  (from, to) = (holed[kept - 1].time, holed[kept].time)
  expect is_warned(holed, from + (to - from) / 2) == (to - from > 3h)
  expect not is_warned(holed, from) and not is_warned(holed, to)
}
