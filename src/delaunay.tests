import random
import ./plane { max_coordinate }

// Points on a small grid are often in line, or on one circle.
type Small = Int where 0 <= it <= 5

fn in_order(points: [Point]) -> List<Point> {
  var sorted = points.sorted_by(point => (point.x, point.y))
  sorted.dedup()
  sorted
}

// Returns twice the area of the convex hull, from the pairs that have no point on their right.
fn hull_area(points: [Point]) -> Int {
  var area = 0
  for a in points {
    for b in points {
      is_side = a != b and points.all(p => {
        is_between = (p.x - a.x) * (p.x - b.x) + (p.y - a.y) * (p.y - b.y) < 0
        turn(a, b, p) > 0 or (turn(a, b, p) == 0 and not is_between)
      })

      if is_side { area += a.x * b.y - a.y * b.x }
    }
  }

  area
}

// Whether one of the first triangle's sides has all of the second on its outside.
fn shuts_out(first: [Point; 3], second: [Point; 3]) -> Bool {
  [0, 1, 2].any(i => second.all(p => turn(first[i], first[(i + 1) % 3], p) <= 0))
}

// The triangles fill the hull without overlapping, and no point is inside one's circle.
fn check(given: [Point]) {
  points = in_order(given)
  triangles = triangulate(points).map(((a, b, c)) => [points[a], points[b], points[c]])
  expect triangles.sum(t => turn(t[0], t[1], t[2])) == hull_area(points)
  for i, t in triangles {
    expect turn(t[0], t[1], t[2]) > 0
    expect not points.any(p => is_in_circle(t[0], t[1], t[2], p))
    expect triangles[..i].all(other => shuts_out(t, other) or shuts_out(other, t))
  }
}

test "the circle test tells inside from on and outside, across the whole map" {
  r = each(5, max_coordinate)
  (a, b, c) = (Point { x: r, y: 0 }, Point { x: 0, y: r }, Point { x: -r, y: 0 })
  expect is_in_circle(a, b, c, Point { x: 0, y: 1 - r })
  expect not is_in_circle(a, b, c, Point { x: 0, y: -r })
  expect not is_in_circle(a, b, c, Point { x: 1, y: -r })
}

test "a kite is split along its short diagonal" {
  kite = [(-9, 0), (0, -2), (0, 2), (9, 0)].map(((x, y)) => Point { x, y })
  expect triangulate(kite).map(((a, b, c)) => [a, b, c].sorted()).sorted() == [[0, 1, 2], [1, 2, 3]]
}

test "points in one line make no triangles" {
  (dx, dy) = each((1, 0), (0, 1), (3, -2))
  expect triangulate(List.filled_by(each(0..12), i => Point { x: i * dx, y: i * dy })).is_empty()
}

test "points on a small grid" (cells: List<(Small, Small)>) {
  check(cells.map(((x, y)) => Point { x, y }))
}

test "points anywhere on the map" (points: List<Point>) { check(points) }

test "crowds of points, from a nearly full grid to scattered ones" {
  var rng = random.new(each(1..=12))
  width = each(3, 8, 30, 100_000)
  var points = List<Point>()
  for _ in 0..120 {
    points.push(Point { x: rng.below(width), y: rng.below(width + 9) })
  }

  check(points)
}
