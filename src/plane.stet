// Exact geometry on the flat map. Nothing here rounds, so ties and near misses come out right.

// How far the map reaches from its centre: 100 km. Within that, treating the sea as flat changes a
// length by about one part in 8,000 at most.
pub const max_coordinate = 10_000_000

pub type Coordinate = Int where -max_coordinate <= it <= max_coordinate

// Centimetres east and north of the map's centre.
pub data Point { x: Coordinate, y: Coordinate }

// Returns twice the triangle's area, which is positive if a, b and c run counterclockwise.
pub fn turn(a: Point, b: Point, c: Point) -> Int {
  (b.x - a.x) * (c.y - a.y) - (b.y - a.y) * (c.x - a.x)
}

pub fn squared_distance(a: Point, b: Point) -> Int {
  (b.x - a.x) * (b.x - a.x) + (b.y - a.y) * (b.y - a.y)
}

// Whether p is strictly inside the circle through a, b and c, which run counterclockwise.
pub fn is_in_circle(a: Point, b: Point, c: Point, p: Point) -> Bool {
  i128(squared_distance(p, a)) * turn(p, b, c)
      + i128(squared_distance(p, b)) * turn(p, c, a)
      + i128(squared_distance(p, c)) * turn(p, a, b)
    > 0
}
