// Exact geometry on the flat map. Nothing here rounds, so ties and near misses come out right.

// How far the map reaches from its centre: 100 km. Within that, treating the sea as flat changes a
// length by about one part in 8,000 at most.
pub const max_coordinate = 10_000_000

pub type Coordinate = Int where -max_coordinate <= it <= max_coordinate

// Centimetres east and north of the map's centre.
pub data Point { x: Coordinate, y: Coordinate }
