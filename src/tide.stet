// Finds the height of the tide at any time that a tide table covers, and corrects depths for it.
import time { Timestamp }
import ./units { Depth, Height, MeasuredDepth }

pub data Row { time: Moment, height: Height }

// Rows that are further apart than this are taken to be a high water and a low water.
pub const longest_straight_step = 3h

// Rows that are further apart than this have a hole between them. Even where there's one tide a
// day, a high water and the next low are seldom further apart.
const longest_covered_step = 18h

// The time strictly between two neighbouring rows that are further apart than
// `longest_covered_step`.
pub data Hole { start: Moment, end: Moment }

// How much of its range the tide has covered after each sixth of the time from low to high water,
// or back. This is the mariner's rule of twelfths.
const twelfths: [Int; 7] = [0, 1, 3, 6, 9, 11, 12]

pub type Table { pub readonly rows: List<Row> }
  claim @rows.size >= 2
  claim every j in 0..@rows.size {
    every i in 0..j { @rows[i].time < @rows[j].time }
  }

pub type TableError = too_few_rows | two_heights(Moment)

TableError is Shown {
  fn text(self) -> Text {
    match self {
      :too_few_rows => "a tide table needs at least two different times"
      :two_heights(time) => "there are two different heights for {Timestamp.of(time)}"
    }
  }
}

spec fn has_two_times(rows: [Row]) -> Bool {
  any row in rows {
    any other in rows { row.time != other.time }
  }
}

spec fn has_two_heights(rows: [Row]) -> Bool {
  any row in rows {
    any other in rows { row.time == other.time and row.height != other.height }
  }
}

// The rows may come in any order, and a row may be repeated.
pub fn Table.new(rows: [Row]) -> Table {
  claim if succeeds {
    every row in rows { result.rows.has(row) }
  }

  claim if succeeds {
    every row in result.rows { rows.has(row) }
  }

  // A table is only refused for having no two times, or two heights at one.
  claim succeeds == (has_two_times(rows) and not has_two_heights(rows))

  var ordered = List<Row>()
  by_time = rows.sorted_by(row => row.time)
  for at, row in by_time {
    invariant every done in 0..at { ordered.has(by_time[done]) }
    invariant if at == 0 { ordered.size == 0 } else { ordered.last() == by_time[at - 1] }

    if ordered.last() is some(last) and row.time == last.time {
      if row.height != last.height { fail TableError.two_heights(row.time) }
    } else {
      ordered.push(row)
    }
  }

  if ordered.size < 2 { fail TableError.too_few_rows }
  proof one_height_at_a_time(ordered)
  Table { rows: ordered }
}

proof fn one_height_at_a_time(rows: [Row]) {
  require every j in 0..rows.size {
    every i in 0..j { rows[i].time < rows[j].time }
  }

  claim not has_two_heights(rows)
}

pub fn Table.start(self) -> Moment { @rows[0].time }
pub fn Table.end(self) -> Moment { @rows[@rows.size - 1].time }

pub fn Table.covers(self, time: Moment) -> Bool {
  // The two rows may be the same one, so a row's own time is always covered.
  claim result == any earlier in @rows {
    any later in @rows {
      earlier.time <= time <= later.time and later.time - earlier.time <= 18h
    }
  }

  @start() <= time <= @end() and @hole_around(time) is none
}

pub fn Table.hole_around(self, time: Moment) -> Hole? {
  later = try @end_of_step(time)
  (start, end) = (@rows[later - 1].time, @rows[later].time)
  if end - start > longest_covered_step { Hole { start, end } } else { none }
}

// If the time is strictly between two neighbouring rows, returns the index of the later one.
fn Table.end_of_step(self, time: Moment) -> Int? {
  if time <= @start() or time >= @end() { return none }
  later = @rows.partition_point(row => row.time < time)
  if @rows[later].time == time { none } else { later }
}

// Returns the two neighbouring rows that a time lies between, or none if it's outside the table.
pub fn Table.rows_around(self, time: Moment) -> (Row, Row)? {
  claim (result is not none) == @covers(time)
  claim if result is some((earlier, later)) {
    earlier.time <= time <= later.time
      and earlier.time < later.time
      and any i in 1..@rows.size { @rows[i - 1] == earlier and @rows[i] == later }
  }

  if not @covers(time) { return none }
  if time == @start() { return (@rows[0], @rows[1]) }
  later = @rows.partition_point(row => row.time < time)
  (@rows[later - 1], @rows[later])
}

// Whether the table covers the time by two rows that are too far apart for a straight line, and
// that don't look like a high water and a low water either. Rows may be missing there.
pub fn Table.is_guess(self, time: Moment) -> Bool {
  later = @end_of_step(time) else return false
  step = @rows[later].time - @rows[later - 1].time
  longest_straight_step < step <= longest_covered_step
    and not (@may_turn_at(later - 1) and @may_turn_at(later))
}

// Whether a row can pass for a high or a low water. One with a close neighbour is just where a run
// of hourly rows breaks off. The first and the last have to be taken on trust.
fn Table.may_turn_at(self, at: Int) -> Bool {
  if at == 0 or at == @rows.size - 1 { return true }
  (before, row, after) = (@rows[at - 1], @rows[at], @rows[at + 1])
  min(row.time - before.time, after.time - row.time) > longest_straight_step
    and (row.height - before.height) * (after.height - row.height) < 0
}

// Whether this is the tide's height at that time, rounded up to a millimetre. It's written from the
// rules, and shares no constant with the code.
pub spec fn is_on_curve(height: Int, earlier: Row, later: Row, time: Moment) -> Bool {
  whole = (later.time - earlier.time).micros()
  elapsed = (time - earlier.time).micros()
  moved = if later.time - earlier.time <= 3h { 12 * elapsed } else { by_twelfths(elapsed, whole) }
  (height - 1 - earlier.height) * (12 * whole)
    < (later.height - earlier.height) * moved
    <= (height - earlier.height) * (12 * whole)
}

// The tide moves 1, 2, 3, 3, 2 and 1 twelfths of its range in the six parts of its time, evenly
// within each. Returns the twelfths so far, multiplied by `whole`.
spec fn by_twelfths(elapsed: Int, whole: Int) -> Int {
  spent(0, elapsed, whole)
    + 2 * spent(1, elapsed, whole)
    + 3 * spent(2, elapsed, whole)
    + 3 * spent(3, elapsed, whole)
    + 2 * spent(4, elapsed, whole)
    + spent(5, elapsed, whole)
}

// Returns how much of one sixth has gone by, from 0 to `whole`.
spec fn spent(sixth: Int, elapsed: Int, whole: Int) -> Int {
  min(max(6 * elapsed - sixth * whole, 0), whole)
}

// Returns the tide's height between two rows. It's rounded up, which makes depths shallower.
fn height_between(earlier: Row, later: Row, time: Moment) -> Int {
  require earlier.time <= time <= later.time, earlier.time < later.time
  claim min(earlier.height, later.height) <= result <= max(earlier.height, later.height)
  claim if time == earlier.time { result == earlier.height }
  claim if time == later.time { result == later.height }
  claim is_on_curve(result, earlier, later, time)

  step = later.time - earlier.time
  whole = i128(step.micros())
  elapsed = i128((time - earlier.time).micros())
  done = if step <= longest_straight_step { 12 * elapsed } else { twelfths_done(elapsed, whole) }
  fall = i128(earlier.height - later.height)
  earlier.height - Int((fall * done).floor_div(12 * whole))
}

// Returns the twelfths of its range that the tide has covered, multiplied by `whole`.
fn twelfths_done(elapsed: i128, whole: i128) -> i128 {
  require 0 <= elapsed <= whole, whole > 0
  claim 0 <= result <= 12 * whole
  claim if elapsed == 0 { result == 0 }
  claim if elapsed == whole { result == 12 * whole }
  claim result == by_twelfths(elapsed, whole)

  for sixth in 0..6 {
    into = 6 * elapsed - sixth * whole
    if 0 <= into < whole {
      return twelfths[sixth] * whole + (twelfths[sixth + 1] - twelfths[sixth]) * into
    }
  }

  12 * whole
}

// Returns what the depth would have been with the tide at `level`, or none if the table doesn't
// cover the time.
pub fn Table.correct(self, measured: MeasuredDepth, time: Moment, level: Height) -> Depth? {
  claim (result is not none) == @covers(time)

  // No depth rests on a tide that's made up far from every row.
  claim if result is not none {
    any row in @rows { time - row.time <= 9h and row.time - time <= 9h }
  }

  // The tide that's taken off is never beyond the rows on either side of the reading.
  claim if result is some(depth) and @rows_around(time) is some((earlier, later)) {
    min(earlier.height, later.height)
      <= measured + level - depth
      <= max(earlier.height, later.height)
  }

  // It's on the line or the curve that joins them, and rounding only makes the depth shallower.
  claim if result is some(depth) and @rows_around(time) is some((earlier, later)) {
    is_on_curve(measured + level - depth, earlier, later, time)
  }

  // At the time of a row, it's exactly that row's height.
  claim every row in @rows {
    if row.time == time {
      result is some(depth) and depth == measured - row.height + level
    }
  }

  (earlier, later) = try @rows_around(time)
  measured - height_between(earlier, later, time) + level
}

// Between two rows the tide never turns back, so a level seabed isn't given a false ridge.
pub proof fn tide_moves_one_way(earlier: Row, later: Row, first: Moment, second: Moment) {
  require earlier.time <= first <= second <= later.time, earlier.time < later.time

  spec before = height_between(earlier, later, first)
  spec after = height_between(earlier, later, second)
  claim if earlier.height <= later.height { before <= after } else { before >= after }
}
