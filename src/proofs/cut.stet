// Why two cuts can only meet end to start, on a side that their triangles share.
part of cut

// The definition isn't empty: it refuses an X, and a T, even at one level.
pub proof fn a_crossing_is_not_clear() {
  spec across = Segment { from: Spot { x: 0, y: 1 }, to: Spot { x: 3, y: 1 } }
  spec through = Segment { from: Spot { x: 1, y: 0 }, to: Spot { x: 1, y: 3 } }
  spec up_to = Segment { from: Spot { x: 1, y: 0 }, to: Spot { x: 1, y: 1 } }
  claim not are_clear(across, 0, through, 0), not are_clear(across, 0, up_to, 0)

  prove meet_at(across, through, Fractions { first: 1, second: 1, whole: 3 })
  prove meet_at(across, up_to, Fractions { first: 1, second: 3, whole: 3 })
}

proof fn clear_either_way(first: Segment, first_level: Int, second: Segment, second_level: Int) {
  require are_clear(first, first_level, second, second_level)
  claim are_clear(second, second_level, first, first_level)

  prove every at: Fractions {
    if meet_at(second, first, at) {
      first_level == second_level and (first == second or at.are_end_to_start())
    }
  } by {
    prove meet_at(first, second, Fractions { first: at.second, second: at.first, whole: at.whole })
  }
}

proof fn meet_within(
  triangle: Triangle,
  first_level: Int,
  second_level: Int,
  first: Segment,
  second: Segment,
  at: Fractions,
) {
  require at_level(triangle, first_level) == first, at_level(triangle, second_level) == second
  require meet_at(first, second, at)
  claim (first_level - second_level).abs() < least_interval

  if second_level - first_level >= least_interval {
    contours_never_meet(triangle, first_level, second_level)
    stays_to_the_right(first, second, at.first, at.second, at.whole)
  }

  if first_level - second_level >= least_interval {
    contours_never_meet(triangle, second_level, first_level)
    stays_to_the_right(second, first, at.second, at.first, at.whole)
  }
}

proof fn stays_to_the_right(upper: Segment, lower: Segment, i: Int, j: Int, whole: Int) {
  require side(upper.from, upper.to, lower.from) < 0, side(upper.from, upper.to, lower.to) < 0
  require 0 <= j <= whole, whole > 0
  claim part_way(upper, i, whole) != part_way(lower, j, whole)

  spec p = part_way(upper, i, whole)
  spec q = part_way(lower, j, whole)
  spec start = -side(upper.from, upper.to, lower.from)
  spec end = -side(upper.from, upper.to, lower.to)
  prove (upper.to.x - upper.from.x) * (p.y - q.y) - (upper.to.y - upper.from.y) * (p.x - q.x)
    == start * (whole - j) + end * j
}

proof fn meet_across(
  one: Triangle,
  one_level: Int,
  other: Triangle,
  other_level: Int,
  first: Segment,
  second: Segment,
  at: Fractions,
) {
  require at_level(one, one_level) == first, at_level(other, other_level) == second
  require are_apart(one, other), meet_at(first, second, at)
  claim (one_level - other_level).abs() < least_interval, at.are_end_to_start()

  spec place = part_way(first, at.first, at.whole)
  along_cut(one, one_level, first, at.first, at.whole)
  along_cut(other, other_level, second, at.second, at.whole)

  // The place is in both triangles, so it has to be on a side that they share.
  prove overlap.is_on_border(one, other, place)
  prove every (from, to) in one.sides() {
    if has_side(other, to, from) and lean(from.at, to.at, place) == 0 {
      (one_level - other_level).abs() < least_interval and at.are_end_to_start()
    }
  } by {
    overlap.flips(from.at, to.at, place)
    meet_on_side(from, to, one_level, other_level, first, second, at)
  }
}

// Whether going that far along a cut is going to the end of it that's on this side. A cut starts on
// the side that runs from shallow to deep.
spec fn is_end_on(
  from: Sounding,
  to: Sounding,
  level: Int,
  cut: Segment,
  parts: Int,
  whole: Int,
) -> Bool {
  passes(from, to, level)
    and if from.depth <= level {
      parts == 0 and cut.from == crossing(from, to, level)
    } else {
      parts == whole and cut.to == crossing(from, to, level)
    }
}

proof fn meet_on_side(
  from: Sounding,
  to: Sounding,
  first_level: Int,
  second_level: Int,
  first: Segment,
  second: Segment,
  at: Fractions,
) {
  require from.at != to.at, meet_at(first, second, at)
  require is_end_on(from, to, first_level, first, at.first, at.whole)
  require is_end_on(to, from, second_level, second, at.second, at.whole)
  claim (first_level - second_level).abs() < least_interval, at.are_end_to_start()

  same_from_either_end(from, to, second_level)
  ends_meet(first, second, at)
  one_level_at_a_spot(from, to, min(first_level, second_level), max(first_level, second_level))
}

proof fn one_level_at_a_spot(from: Sounding, to: Sounding, shallow: Depth, deep: Depth) {
  require from.at != to.at, passes(from, to, shallow), passes(from, to, deep)
  claim if deep - shallow >= least_interval {
    crossing(from, to, shallow) != crossing(from, to, deep)
  }

  if deep - shallow >= least_interval {
    levels_keep_their_order(from.depth, to.depth, shallow, deep)
  }
}

proof fn ends_meet(first: Segment, second: Segment, at: Fractions) {
  require meet_at(first, second, at), at.are_end_to_start()
  claim if at.first == 0 { first.from == second.to } else { first.to == second.from }
}

// A cut is inside its triangle, and only touches a side with one of its ends.
proof fn along_cut(triangle: Triangle, level: Int, cut: Segment, parts: Int, whole: Int) {
  require at_level(triangle, level) == cut, 0 <= parts <= whole, whole > 0

  spec a = triangle.a
  spec b = triangle.b
  spec c = triangle.c
  spec place = part_way(cut, parts, whole)
  claim is_in(triangle, place)
  claim touches_only_at_end(a, b, level, cut, parts, whole)
  claim touches_only_at_end(b, c, level, cut, parts, whole)
  claim touches_only_at_end(c, a, level, cut, parts, whole)

  if passes(a, b, level) and passes(a, c, level) { along_corner(a, b, c, level, cut, parts, whole) }
  if passes(b, c, level) and passes(b, a, level) { along_corner(b, c, a, level, cut, parts, whole) }
  if passes(c, a, level) and passes(c, b, level) { along_corner(c, a, b, level, cut, parts, whole) }
}

spec fn touches_only_at_end(
  from: Sounding,
  to: Sounding,
  level: Int,
  cut: Segment,
  parts: Int,
  whole: Int,
) -> Bool {
  left = lean(from.at, to.at, part_way(cut, parts, whole))
  left > 0 or (left == 0 and is_end_on(from, to, level, cut, parts, whole))
}

proof fn along_corner(
  a: Sounding,
  b: Sounding,
  c: Sounding,
  level: Int,
  cut: Segment,
  parts: Int,
  whole: Int,
) {
  require turn(a.at, b.at, c.at) > 0, passes(a, b, level), passes(a, c, level)
  require cut == around(a, b, c, level), 0 <= parts <= whole, whole > 0

  spec place = part_way(cut, parts, whole)
  claim lean(b.at, c.at, place) > 0, lean(a.at, b.at, place) + lean(c.at, a.at, place) > 0
  claim touches_only_at_end(a, b, level, cut, parts, whole)
  claim touches_only_at_end(c, a, level, cut, parts, whole)

  same_from_either_end(a, c, level)
  inside_its_side(a.at, b.at, c.at, steps_along(a.depth, b.depth, level))
  inside_its_side(c.at, a.at, b.at, steps_along(c.depth, a.depth, level))

  // Both ends are inside each of the three sides, and so is all that lies between them.
  leans_along(a.at, b.at, cut, parts, whole)

  // The cut has no end on this side.
  leans_along(b.at, c.at, cut, parts, whole)

  // It has one end on this side, as on the first.
  leans_along(c.at, a.at, cut, parts, whole)
}

spec fn lean_of(from: Point, to: Point, spot: Spot) -> Int {
  lean(from, to, Anywhere { x: spot.x, y: spot.y, scale: steps })
}

proof fn inside_its_side(a: Point, b: Point, c: Point, i: Int) {
  require turn(a, b, c) > 0, 0 < i < steps

  spec spot = between(a, b, i)
  claim lean_of(a, b, spot) == 0, lean_of(b, c, spot) > 0, lean_of(c, a, spot) > 0

  // The spot splits the triangle's area in two, as it splits the side.
  prove lean_of(b, c, spot) == turn(a, b, c) * (steps - i)
    and lean_of(c, a, spot) == turn(a, b, c) * i
}

proof fn leans_along(from: Point, to: Point, cut: Segment, parts: Int, whole: Int) {
  spec start = lean_of(from, to, cut.from)
  spec end = lean_of(from, to, cut.to)
  spec left = lean(from, to, part_way(cut, parts, whole))

  require start >= 0, end >= 0, 0 <= parts <= whole

  claim left >= 0, (left == 0) == ((start == 0 or parts == whole) and (end == 0 or parts == 0))

  prove left == start * (whole - parts) + end * parts
}
