// Cuts one triangle at one depth.
//
// Rounding a cut's ends to a grid could move them off their sides, and two close contours could
// then cross. So only the fraction of the way along a side is rounded, and the spot is exact from
// there.
part proofs/cut

import ./overlap { Anywhere, are_apart, has_side, is_in, lean }
import ./plane { Point, turn }
import ./seabed { Triangle }
import ./survey { Sounding }
import ./units { Depth }

// How many steps each side is divided into.
pub const steps = 1_000_000

// Levels that are this many millimetres apart land on different steps, even on the steepest side.
pub const least_interval = 100

type Fine = Int where -steps * plane.max_coordinate <= it <= steps * plane.max_coordinate

// A place on the flat map, in units of a centimetre divided by `steps`.
pub data Spot { x: Fine, y: Fine }

pub fn Spot.of(point: Point) -> Spot { Spot { x: point.x * steps, y: point.y * steps } }

pub data Segment { from: Spot, to: Spot }

// Returns how many steps along a side the depth passes `level`. A corner that's exactly at the
// level counts as shallow, and no contour touches a corner.
fn steps_along(from: Depth, to: Depth, level: Int) -> Int {
  require min(from, to) <= level < max(from, to)
  claim 0 < result < steps

  // It's within two steps of where a straight slope between the two depths has that level.
  claim (result * (to - from) - steps * (level - from)).abs() <= 2 * (to - from).abs()

  (shallow, deep) = (min(from, to), max(from, to))
  from_shallow = 1 + (level - shallow) * (steps - 2) / (deep - shallow)
  if from < to { from_shallow } else { steps - from_shallow }
}

fn between(from: Point, to: Point, along: Int) -> Spot {
  require 0 <= along <= steps

  Spot { x: from.x * (steps - along) + to.x * along, y: from.y * (steps - along) + to.y * along }
}

pub fn passes(from: Sounding, to: Sounding, level: Int) -> Bool {
  min(from.depth, to.depth) <= level < max(from.depth, to.depth)
}

// Returns the spot where a side passes `level`. It's the same from either end.
pub fn crossing(from: Sounding, to: Sounding, level: Int) -> Spot {
  require passes(from, to, level)

  between(from.at, to.at, steps_along(from.depth, to.depth, level))
}

// Returns the part of a contour that's in the triangle, with the shallower water on its left.
pub fn at_level(triangle: Triangle, level: Int) -> Segment? {
  claim (result is none) == (triangle.least_depth() > level or triangle.greatest_depth() <= level)

  (a, b, c) = (triangle.a, triangle.b, triangle.c)
  match (a.depth <= level, b.depth <= level, c.depth <= level) {
    (true, true, true) | (false, false, false) => none
    (true, false, false) | (false, true, true) => around(a, b, c, level)
    (false, true, false) | (true, false, true) => around(b, c, a, level)
    (false, false, true) | (true, true, false) => around(c, a, b, level)
  }
}

// Cuts off the corner a, which is alone on its side of the level.
fn around(a: Sounding, b: Sounding, c: Sounding, level: Int) -> Segment {
  require passes(a, b, level), passes(a, c, level)

  (on_ab, on_ac) = (crossing(a, b, level), crossing(a, c, level))
  if a.depth <= level {
    Segment { from: on_ab, to: on_ac }
  } else {
    Segment { from: on_ac, to: on_ab }
  }
}

// Is positive if the spot is to the left of the line, negative if it's to the right, and 0 on it.
spec fn side(from: Spot, to: Spot, spot: Spot) -> Int {
  (to.x - from.x) * (spot.y - from.y) - (to.y - from.y) * (spot.x - from.x)
}

// Within a triangle, a deeper contour lies wholly on the deep side of a shallower one, so they
// neither cross nor touch.
pub proof fn contours_never_meet(triangle: Triangle, shallow: Depth, deep: Depth) {
  require deep - shallow >= least_interval
  claim if at_level(triangle, shallow) is some(upper) and at_level(triangle, deep) is some(lower) {
    side(upper.from, upper.to, lower.from) < 0 and side(upper.from, upper.to, lower.to) < 0
  }

  (a, b, c) = (triangle.a, triangle.b, triangle.c)

  // The deeper cut may take a side from either end, and that's so for all three.
  prove every (from, to) in triangle.sides() {
    if passes(from, to, deep) { crossing(from, to, deep) == crossing(to, from, deep) }
  } by {
    same_from_either_end(from, to, deep)
  }

  if passes(a, b, shallow) and passes(a, c, shallow) { stays_clear(a, b, c, shallow, deep) }
  if passes(b, c, shallow) and passes(b, a, shallow) { stays_clear(b, c, a, shallow, deep) }
  if passes(c, a, shallow) and passes(c, b, shallow) { stays_clear(c, a, b, shallow, deep) }
}

// Says how far to go along each of two segments: `first` and `second` parts out of `whole`.
// Segments with whole-number ends that meet at all do so at fractions like these.
pub spec data Fractions { first: Int, second: Int, whole: Int }

spec fn part_way(segment: Segment, parts: Int, whole: Int) -> Anywhere {
  Anywhere {
    x: segment.from.x * (whole - parts) + segment.to.x * parts,
    y: segment.from.y * (whole - parts) + segment.to.y * parts,
    scale: whole * steps,
  }
}

pub spec fn meet_at(first: Segment, second: Segment, at: Fractions) -> Bool {
  at.whole > 0
    and 0 <= at.first <= at.whole
    and 0 <= at.second <= at.whole
    and part_way(first, at.first, at.whole) == part_way(second, at.second, at.whole)
}

pub spec fn Fractions.are_end_to_start(self) -> Bool {
  (@first == @whole and @second == 0) or (@first == 0 and @second == @whole)
}

// Whether two steps of contours neither cross nor touch, unless they're at one level, and either
// one carries on where the other ends or they're the same step.
pub spec fn are_clear(
  first: Segment,
  first_level: Int,
  second: Segment,
  second_level: Int,
) -> Bool {
  opaque
  every at: Fractions {
    if meet_at(first, second, at) {
      first_level == second_level and (first == second or at.are_end_to_start())
    }
  }
}

// Cuts are clear of each other, whether they're in one triangle or in two that don't overlap.
pub proof fn cuts_are_clear(one: Triangle, one_level: Int, other: Triangle, other_level: Int) {
  require one == other or are_apart(one, other)
  require one_level == other_level or (one_level - other_level).abs() >= least_interval
  claim if at_level(one, one_level) is some(first)
      and at_level(other, other_level) is some(second) {
    are_clear(first, one_level, second, other_level)
      and are_clear(second, other_level, first, one_level)
  }

  if at_level(one, one_level) is some(first) and at_level(other, other_level) is some(second) {
    prove every at: Fractions {
      if meet_at(first, second, at) {
        one_level == other_level and (first == second or at.are_end_to_start())
      }
    } by {
      if one == other {
        meet_within(one, one_level, other_level, first, second, at)
      } else {
        meet_across(one, one_level, other, other_level, first, second, at)
      }
    }

    clear_either_way(first, one_level, second, other_level)
  }
}

spec fn is_inside(spot: Spot, a: Point, b: Point, c: Point) -> Bool {
  side(Spot.of(a), Spot.of(b), spot) >= 0
    and side(Spot.of(b), Spot.of(c), spot) >= 0
    and side(Spot.of(c), Spot.of(a), spot) >= 0
}

// A cut never strays out of its triangle, into a neighbour or into blank water.
pub proof fn cuts_stay_inside(triangle: Triangle, level: Int) {
  spec a = triangle.a
  spec b = triangle.b
  spec c = triangle.c
  claim if at_level(triangle, level) is some(segment) {
    is_inside(segment.from, a.at, b.at, c.at) and is_inside(segment.to, a.at, b.at, c.at)
  }

  crossing_is_inside(a, b, c, level)
  crossing_is_inside(b, c, a, level)
  crossing_is_inside(c, a, b, level)
}

proof fn crossing_is_inside(a: Sounding, b: Sounding, c: Sounding, level: Int) {
  require turn(a.at, b.at, c.at) > 0
  claim if passes(a, b, level) {
    is_inside(crossing(a, b, level), a.at, b.at, c.at)
      and crossing(b, a, level) == crossing(a, b, level)
  }

  if passes(a, b, level) {
    side_is_inside(a.at, b.at, c.at, steps_along(a.depth, b.depth, level))
  }
}

proof fn side_is_inside(a: Point, b: Point, c: Point, i: Int) {
  require turn(a, b, c) > 0, 0 < i < steps
  claim is_inside(between(a, b, i), a, b, c)
}

// Two triangles agree on where a contour crosses the side that they share.
pub proof fn same_from_either_end(a: Sounding, b: Sounding, level: Int) {
  claim if passes(a, b, level) { crossing(a, b, level) == crossing(b, a, level) }
}

// Wherever the deeper level crosses a side, that's to the right of the cut around a.
proof fn stays_clear(a: Sounding, b: Sounding, c: Sounding, shallow: Depth, deep: Depth) {
  require turn(a.at, b.at, c.at) > 0, deep - shallow >= least_interval
  require passes(a, b, shallow), passes(a, c, shallow)

  spec upper = around(a, b, c, shallow)
  claim if passes(a, b, deep) { side(upper.from, upper.to, crossing(a, b, deep)) < 0 }
  claim if passes(a, c, deep) { side(upper.from, upper.to, crossing(a, c, deep)) < 0 }
  claim if passes(b, c, deep) { side(upper.from, upper.to, crossing(b, c, deep)) < 0 }

  (j, k) = (steps_along(a.depth, b.depth, shallow), steps_along(a.depth, c.depth, shallow))
  if passes(a, b, deep) {
    levels_keep_their_order(a.depth, b.depth, shallow, deep)
    sides_of_cut(a.at, b.at, c.at, j, k, steps_along(a.depth, b.depth, deep))
  }

  if passes(a, c, deep) {
    levels_keep_their_order(a.depth, c.depth, shallow, deep)
    sides_of_cut(a.at, b.at, c.at, j, k, steps_along(a.depth, c.depth, deep))
  }

  if passes(b, c, deep) {
    sides_of_cut(a.at, b.at, c.at, j, k, steps_along(b.depth, c.depth, deep))
  }
}

proof fn levels_keep_their_order(from: Depth, to: Depth, shallow: Depth, deep: Depth) {
  require min(from, to) <= shallow, shallow + least_interval <= deep, deep < max(from, to)
  claim if from < to { steps_along(from, to, shallow) < steps_along(from, to, deep) }
  claim if from > to { steps_along(from, to, shallow) > steps_along(from, to, deep) }
}

// Says which side of a cut, from j steps along ab to k steps along ac, the step i of each side is
// on.
proof fn sides_of_cut(a: Point, b: Point, c: Point, j: Int, k: Int, i: Int) {
  require turn(a, b, c) > 0, 0 < j < steps, 0 < k < steps, 0 < i < steps

  spec p = between(a, b, j)
  spec q = between(a, c, k)
  claim if i > j { side(p, q, between(a, b, i)) < 0 }, if i < j { side(q, p, between(a, b, i)) < 0 }
  claim if i > k { side(p, q, between(a, c, i)) < 0 }, if i < k { side(q, p, between(a, c, i)) < 0 }
  claim side(p, q, between(b, c, i)) < 0

  // Each answer is the triangle's area times a share that depends only on the steps.
  sign_of_side(p, q, between(a, b, i), turn(a, b, c), k * (j - i))
  sign_of_side(p, q, between(a, c, i), turn(a, b, c), j * (k - i))
  sign_of_side(p, q, between(b, c, i), turn(a, b, c), j * k - k * (steps - i) - j * i)
  prove j * k - k * (steps - i) - j * i < 0
}

proof fn sign_of_side(p: Spot, q: Spot, spot: Spot, area: Int, share: Int) {
  require area > 0, side(p, q, spot) == area * share
  claim if share < 0 { side(p, q, spot) < 0 }, if share > 0 { side(q, p, spot) < 0 }
}
