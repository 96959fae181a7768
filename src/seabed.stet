// The surveyed part of the seabed: the triangles between soundings that are close enough to trust.
import ./delaunay
import ./overlap { Side }
import ./plane { Point, squared_distance, turn }
import ./survey { Sounding }
import ./units { Depth }

// In centimetres. The largest is the width of the whole map.
pub type Gap = Int where 1 <= it <= 2 * plane.max_coordinate

// The corners run counterclockwise.
pub data Triangle { a: Sounding, b: Sounding, c: Sounding } where turn(a.at, b.at, c.at) > 0

pub fn Triangle.least_depth(self) -> Depth { min(@a.depth, min(@b.depth, @c.depth)) }
pub fn Triangle.greatest_depth(self) -> Depth { max(@a.depth, max(@b.depth, @c.depth)) }

pub spec fn is_within(from: Point, to: Point, limit: Int) -> Bool {
  (to.x - from.x) * (to.x - from.x) + (to.y - from.y) * (to.y - from.y) <= limit * limit
}

pub spec fn Triangle.has_no_gap_over(self, limit: Int) -> Bool {
  is_within(@a.at, @b.at, limit)
    and is_within(@b.at, @c.at, limit)
    and is_within(@c.at, @a.at, limit)
}

pub type Seabed {
  pub readonly max_gap: Gap,
  pub readonly triangles: List<Triangle>,
  // How many triangles were left blank for spanning a wider gap.
  pub readonly too_wide: Int,
  // How many soundings gave way to one at the same point.
  pub readonly repeats: Int,
}
  claim every triangle in @triangles { triangle.has_no_gap_over(@max_gap) }
  claim overlap.are_all_apart(@triangles)

// Whether this is one of the soundings, and none at its point is shallower.
pub spec fn is_shallowest(corner: Sounding, soundings: [Sounding]) -> Bool {
  soundings.has(corner) and every other in soundings {
    if other.at == corner.at { corner.depth <= other.depth }
  }
}

spec fn are_in_line(soundings: [Sounding]) -> Bool {
  every a in soundings {
    every b in soundings {
      every c in soundings { turn(a.at, b.at, c.at) == 0 }
    }
  }
}

pub spec fn Triangle.has_corner(self, at: Point) -> Bool {
  @a.at == at or @b.at == at or @c.at == at
}

pub fn Seabed.new(soundings: [Sounding], max_gap: Gap) -> Seabed {
  claim result.max_gap == max_gap

  // Each corner is a real sounding, and the shallowest at its point.
  claim every triangle in result.triangles {
    is_shallowest(triangle.a, soundings)
      and is_shallowest(triangle.b, soundings)
      and is_shallowest(triangle.c, soundings)
  }

  // Every sounding's point is joined into a triangle, unless they're all in one line.
  spec joined = join(shallowest_at_each_point(soundings))
  claim are_in_line(soundings) or every sounding in soundings {
    any triangle in joined { triangle.has_corner(sounding.at) }
  }

  // A triangle is only left blank for a gap, and then it's counted.
  claim every triangle in joined {
    result.triangles.has(triangle) == triangle.has_no_gap_over(max_gap)
  }

  claim result.too_wide == joined.count(triangle => not triangle.has_no_gap_over(max_gap))

  corners = shallowest_at_each_point(soundings)
  var triangles = join(corners)
  count = triangles.size
  triangles.retain(triangle => triangle.fits(max_gap))
  too_wide = count - triangles.size
  Seabed { max_gap, triangles, too_wide, repeats: soundings.size - corners.size }
}

// Returns the Delaunay triangles. Finding them isn't proved, so what's claimed of them is checked.
fn join(corners: [Sounding]) -> List<Triangle> {
  claim every triangle in result {
    corners.has(triangle.a) and corners.has(triangle.b) and corners.has(triangle.c)
  }

  claim overlap.are_all_apart(result)
  claim are_in_line(corners) or every i in 0..corners.size {
    any triangle in result { triangle.has_corner(corners[i].at) }
  }

  var triangles = List<Triangle>(), is_joined = List.filled(corners.size, false)
  for (a, b, c) in delaunay.triangulate(corners.map(corner => corner.at)) {
    invariant every i in 0..corners.size {
      if is_joined[i] {
        any triangle in triangles { triangle.has_corner(corners[i].at) }
      }
    }

    triangles.push(Triangle { a: corners[a], b: corners[b], c: corners[c] })
    is_joined[a] = true
    is_joined[b] = true
    is_joined[c] = true
  }

  if is_joined.has(false) and not is_one_track(corners) { panic("a sounding is in no triangle") }
  if not overlap.is_ruled_out(triangles) { panic("two triangles may overlap") }
  triangles
}

// Whether distinct corners all lie on one straight line.
fn is_one_track(corners: [Sounding]) -> Bool {
  claim if result { are_in_line(corners) }

  if corners.size < 2 { return true }
  (from, to) = (corners[0].at, corners[1].at)
  if from == to or corners.any(corner => turn(from, to, corner.at) != 0) { return false }
  prove every a in corners {
    every b in corners {
      every c in corners { turn(a.at, b.at, c.at) == 0 }
    }
  }

  true
}

fn Triangle.fits(self, max_gap: Gap) -> Bool {
  claim result == @has_no_gap_over(max_gap)

  @sides().all(((from, to)) => squared_distance(from.at, to.at) <= max_gap * max_gap)
}

pub fn Triangle.sides(self) -> [Side; 3] { [(@a, @b), (@b, @c), (@c, @a)] }

// Returns them in order of x and then y.
fn shallowest_at_each_point(soundings: [Sounding]) -> List<Sounding> {
  claim every corner in result { is_shallowest(corner, soundings) }
  claim every sounding in soundings {
    any corner in result { corner.at == sounding.at }
  }

  var sorted = soundings.sorted_by(sounding => (sounding.at.x, sounding.at.y, sounding.depth))
  sorted.dedup_by(sounding => sounding.at)
  sorted
}

// Returns those of the points that are a corner of no triangle.
pub fn Seabed.unjoined(self, points: [Point]) -> Set<Point> {
  claim every at: Point {
    result.has(at)
      == (points.has(at) and every triangle in @triangles { not triangle.has_corner(at) })
  }

  var left = Set.of(points)
  for triangle in @triangles {
    _ = left.swap_remove(triangle.a.at)
    _ = left.swap_remove(triangle.b.at)
    _ = left.swap_remove(triangle.c.at)
  }

  left
}

// Returns the sides that have blank water on their right.
pub fn Seabed.edge(self) -> List<Side> {
  overlap.outline(@triangles) else panic("no two triangles overlap")
}
