import math { pi }

fn at(minutes: Int) -> Moment { Moment.epoch() + 1m * minutes }

fn table_of(rows: [(Int, Height)]) -> Table {
  Table.new(rows.map(((minutes, height)) => Row { time: at(minutes), height }))
}

test "close rows are joined by a straight line" {
  tides = table_of([(0, 1000), (60, 1600), (120, 1400)])
  expect tides.correct(5000, at(15), 0) == 3850
  expect tides.correct(5000, at(90), 0) == 3500
  expect tides.correct(5000, at(90), 700) == 4200
  expect tides.correct(1000, at(60), 0) == -600
}

test "the first and last rows are inside the table, and a moment beyond them isn't" {
  tides = table_of([(0, 1000), (60, 1600)])
  expect tides.correct(5000, at(0), 0) == 4000
  expect tides.correct(5000, at(60), 0) == 3400
  expect tides.correct(5000, at(0) - 1us, 0) is none
  expect tides.correct(5000, at(60) + 1us, 0) is none
}

test "rounding makes a depth shallower, on a rising tide and on a falling one" {
  tides = table_of([(0, 0), (3, 1), (6, 0)])
  expect tides.correct(5000, at(each(1, 2, 4, 5)), 0) == 4999
}

test "high and low waters are joined by the rule of twelfths" {
  tides = table_of([(0, 0), (360, 1200), (720, 0)])
  heights = [0, 100, 300, 600, 900, 1100, 1200, 1100, 900, 600, 300, 100, 0]
  for hour, height in heights {
    expect tides.correct(5000, at(60 * hour), 0) == 5000 - height
  }
}

test "a table of highs and lows stays within 3% of the range of a real tide's curve" {
  tides = table_of([(0, 0), (372, 2000)])
  for minute in 0..=372 {
    real = 1000.0 - 1000.0 * (pi * F64(minute) / 372.0).cos()
    depth = tides.correct(5000, at(minute), 0) else panic("the table covers it")
    expect (F64(5000 - depth) - real).abs() < 60.0
  }
}

test "rows three hours apart are still joined by a straight line" {
  expect table_of([(0, 0), (180, 1200)]).correct(5000, at(30), 0) == 4800
}

test "rows may be unsorted or repeated, but can't disagree" {
  expect table_of([(60, 2), (0, 1), (60, 2)]).rows == table_of([(0, 1), (60, 2)]).rows
  expect table_of([(60, 2), (0, 1), (60, 3)]) fails :two_heights(_)
  expect table_of([(0, 1), (0, 1)]) fails :too_few_rows
  expect table_of([]) fails :too_few_rows
}

test "a table may span thousands of years" {
  tides = table_of([(0, -100_000), (4_000_000_000, 100_000)])
  expect tides.correct(5000, at(0), 0) == 105_000
  expect tides.correct(5000, at(2_000_000_000), 0) is none
  expect tides.correct(5000, at(4_000_000_000), 0) == -95_000
}

test "the guess has the limits that README.md gives" {
  // A high water is missing next to the first row, and then both a high and a low are.
  expect not table_of([(0, 500), (744, 400), (1116, 3000)]).is_guess(at(372))
  expect not table_of([(0, 3000), (360, 500), (1430, 2900), (1800, 400)]).is_guess(at(720))

  // No row is missing from a table that's spaced every 4 hours, or from the day before a hole.
  expect table_of([(0, 0), (240, 900), (480, 2000), (720, 2500)]).is_guess(at(300))
  expect table_of([(0, 500), (372, 2800), (2604, 3000), (2976, 400)]).is_guess(at(180))
}
