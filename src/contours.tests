import random
import ./samples { grid, soundings }
import ./survey { Sounding }

fn steps_of(contours: [Contour]) -> List<Segment> {
  contours.flat_map(contour => {
    List.filled_by(contour.line.size - 1, i => Segment {
      from: contour.line[i],
      to: contour.line[i + 1],
    })
  })
}

fn sign_of_turn(a: Spot, b: Spot, c: Spot) -> i128 {
  (i128(b.x - a.x) * (c.y - a.y) - i128(b.y - a.y) * (c.x - a.x)).sign()
}

fn is_on(p: Spot, s: Segment) -> Bool {
  sign_of_turn(s.from, s.to, p) == 0
    and i128(p.x - s.from.x) * (p.x - s.to.x) + i128(p.y - s.from.y) * (p.y - s.to.y) <= 0
}

fn straddles(s: Segment, t: Segment) -> Bool {
  sign_of_turn(s.from, s.to, t.from) * sign_of_turn(s.from, s.to, t.to) < 0
}

fn meet(s: Segment, t: Segment) -> Bool {
  (straddles(s, t) and straddles(t, s))
    or is_on(s.from, t)
    or is_on(s.to, t)
    or is_on(t.from, s)
    or is_on(t.to, s)
}

// No two contours cross or touch, no contour crosses itself, and none has a piece missing.
fn check(given: [Sounding], max_gap: Int, interval: Interval) {
  bed = Seabed(given, max_gap)
  contours = at_intervals(bed, interval)
  for i, contour in contours {
    (own, others) = (steps_of([contour]), steps_of(contours[..i]))
    for j, s in own {
      expect not others.any(t => meet(s, t))
      expect own[..j].all(t => t.to == s.from or t.from == s.to or not meet(s, t))
    }
  }

  var expected = 0
  for triangle in bed.triangles {
    for count in -20..=20 {
      shallow =
        [triangle.a, triangle.b, triangle.c].count(corner => corner.depth <= count * interval)
      if shallow is 1 | 2 { expected += 1 }
    }
  }

  expect steps_of(contours).size == expected
}

test "a pinnacle is ringed by closed contours" {
  bed = Seabed(grid(9, (x, y) => 500 + 1000 * max((x - 4).abs(), (y - 4).abs())), 150)
  contours = at_intervals(bed, 1000)
  expect contours.map(contour => contour.level) == [1000, 2000, 3000, 4000]
  expect contours.all(contour => contour.line.first() == contour.line.last())
}

test "an even slope has one straight contour at each level, even above the water" {
  contours = at_intervals(Seabed(grid(5, (x, _) => 1000 * x - 2500), 150), 2000)
  expect contours.map(contour => contour.level) == [-2000, 0]
  expect contours[0].line.all(spot => spot.x == 50 * cut.steps)
  expect contours[1].line.all(spot => spot.x == 250 * cut.steps)
}

test "a contour stops at an unsurveyed channel, unless the limit allows the crossing" {
  slope = grid(7, (x, y) => if x == 3 { none } else { 1000 * y + 500 })
  contours = at_intervals(Seabed(slope, 150), 4000)
  expect contours.size == 2
  expect contours.all(contour => {
    contour.line.all(spot => spot.x <= 200 * cut.steps)
      or contour.line.all(spot => spot.x >= 400 * cut.steps)
  })

  expect at_intervals(Seabed(slope, 250), 4000).size == 1
}

type Small = Int where 0 <= it <= 5

test "contours never meet, even when corners are exactly on levels" (
  cells: List<(Small, Small, Small)>,
) {
  check(soundings(cells.map(((x, y, depth)) => (x, y, 100 * depth - 200))), 4, 100)
}

test "contours never meet among slivers and cliffs" {
  var rng = random.new(each(1..=8))
  (width, height) = each((40, 40), (5_000_000, 3))
  var rows = List<(Int, Int, Int)>()
  for _ in 0..50 {
    rows.push((rng.below(width), rng.below(height), rng.below(1500) - 300))
  }

  check(soundings(rows), width / 3, 100)
}
