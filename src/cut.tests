import ./samples { soundings }

fn triangle_of(a: Depth, b: Depth, c: Depth) -> Triangle {
  corners = soundings([(0, 0, a), (400, 0, b), (0, 400, c)])
  Triangle { a: corners[0], b: corners[1], c: corners[2] }
}

// Returns the ends to the nearest centimetre.
fn ends(triangle: Triangle, level: Int) -> ((Int, Int), (Int, Int))? {
  segment = try at_level(triangle, level)
  (rounded(segment.from), rounded(segment.to))
}

fn rounded(spot: Spot) -> (Int, Int) {
  ((spot.x + steps / 2) / steps, (spot.y + steps / 2) / steps)
}

test "a cut divides the sides by their depths, and keeps the shallows on its left" {
  expect ends(triangle_of(1000, 5000, 3000), 2000) == ((100, 0), (0, 200))
  expect ends(triangle_of(1000, 5000, 3000), 4000) == ((300, 0), (200, 200))
  expect ends(triangle_of(5000, 1000, 1000), 2000) == ((0, 300), (300, 0))
}

test "a flat triangle isn't cut, even at its own depth" {
  expect ends(triangle_of(2000, 2000, 2000), each(1999, 2000, 2001)) is none
}

test "a corner that's exactly at the level is on the shallow side" {
  expect at_level(triangle_of(2000, 3000, 3000), 2000)
    == Segment { from: Spot { x: 400, y: 0 }, to: Spot { x: 0, y: 400 } }
  expect at_level(triangle_of(2000, 1000, 1000), 2000) is none
}
