// Exact geometry in space, for positions that may be too far apart to share a flat map.

pub const metre = 1_000_000

// This is a little more than the Earth's radius.
pub const max_coordinate = 6_400_000 * metre

type Coordinate = Int where -max_coordinate <= it <= max_coordinate

// Micrometres from the centre of the Earth.
pub data Location { x: Coordinate, y: Coordinate, z: Coordinate }

pub spec fn are_within(metres: Int, a: Location, b: Location) -> Bool {
  (b.x - a.x) * (b.x - a.x) + (b.y - a.y) * (b.y - a.y) + (b.z - a.z) * (b.z - a.z)
    <= (metres * 1_000_000) * (metres * 1_000_000)
}

pub fn Location.is_within(self, metres: u8, other: Location) -> Bool {
  claim result == are_within(metres, self, other)

  (x, y, z) = (i128(other.x - @x), i128(other.y - @y), i128(other.z - @z))
  limit = i128(metres) * metre
  x * x + y * y + z * z <= limit * limit
}

test "the limit itself is within the limit" {
  centre = Location { x: 0, y: 0, z: 0 }
  expect centre.is_within(7, Location { x: 2 * metre, y: -3 * metre, z: 6 * metre })
  expect not centre.is_within(7, Location { x: 2 * metre, y: -3 * metre, z: 6 * metre + 1 })
}
