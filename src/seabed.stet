// The surveyed part of the seabed: the triangles between soundings that are close enough to trust.
import ./delaunay
import ./plane { Point, squared_distance, turn }
import ./survey { Sounding }
import ./units { Depth }

// In centimetres. The largest is the width of the whole map.
pub type Gap = Int where 1 <= it <= 2 * plane.max_coordinate

// The corners run counterclockwise.
pub data Triangle { a: Sounding, b: Sounding, c: Sounding } where turn(a.at, b.at, c.at) > 0

pub fn Triangle.least_depth(self) -> Depth { min(@a.depth, min(@b.depth, @c.depth)) }
pub fn Triangle.greatest_depth(self) -> Depth { max(@a.depth, max(@b.depth, @c.depth)) }

pub spec fn is_within(from: Point, to: Point, limit: Int) -> Bool {
  (to.x - from.x) * (to.x - from.x) + (to.y - from.y) * (to.y - from.y) <= limit * limit
}

pub spec fn Triangle.has_no_gap_over(self, limit: Int) -> Bool {
  is_within(@a.at, @b.at, limit)
    and is_within(@b.at, @c.at, limit)
    and is_within(@c.at, @a.at, limit)
}

pub type Seabed {
  pub readonly max_gap: Gap,
  pub readonly triangles: List<Triangle>,
  // How many triangles were left blank for spanning a wider gap.
  pub readonly too_wide: Int,
  // How many soundings gave way to one at the same point.
  pub readonly repeats: Int,
}
  claim every triangle in @triangles { triangle.has_no_gap_over(@max_gap) }

pub fn Seabed.new(soundings: [Sounding], max_gap: Gap) -> Seabed {
  claim result.max_gap == max_gap

  corners = shallowest_at_each_point(soundings)
  var triangles = List<Triangle>(), too_wide = 0
  for (a, b, c) in delaunay.triangulate(corners.map(corner => corner.at)) {
    triangle = Triangle { a: corners[a], b: corners[b], c: corners[c] }
    if triangle.fits(max_gap) { triangles.push(triangle) } else { too_wide += 1 }
  }

  Seabed { max_gap, triangles, too_wide, repeats: soundings.size - corners.size }
}

fn Triangle.fits(self, max_gap: Gap) -> Bool {
  claim result == @has_no_gap_over(max_gap)

  @sides().all(((from, to)) => squared_distance(from.at, to.at) <= max_gap * max_gap)
}

pub fn Triangle.sides(self) -> [(Sounding, Sounding); 3] { [(@a, @b), (@b, @c), (@c, @a)] }

// Returns them in order of x and then y.
fn shallowest_at_each_point(soundings: [Sounding]) -> List<Sounding> {
  var sorted = soundings.sorted_by(sounding => (sounding.at.x, sounding.at.y, sounding.depth))
  sorted.dedup_by(sounding => sounding.at)
  sorted
}

// Returns the sides that have blank water on their right.
pub fn Seabed.edge(self) -> List<(Sounding, Sounding)> {
  var unpaired = Set<(Sounding, Sounding)>()
  for triangle in @triangles {
    for (from, to) in triangle.sides() {
      if unpaired.has((to, from)) {
        _ = unpaired.swap_remove((to, from))
      } else {
        _ = unpaired.add((from, to))
      }
    }
  }

  unpaired.keys()
}
