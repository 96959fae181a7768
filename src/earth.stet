// Positions on the WGS 84 ellipsoid, which GPS uses, and a flat map of a small part of it.
import vectors { Vec3, vec3 }
import ./plane { Point, max_coordinate }
import ./space { Location }

const equator_radius = 6_378_137.0  // metres
const mean_radius = 6_371_008.8
const eccentricity_squared = 0.006_694_379_990_14

pub type Latitude = F64 where -90.0 <= it <= 90.0, "must be from -90 to 90 degrees"
pub type Longitude = F64 where -180.0 <= it <= 180.0, "must be from -180 to 180 degrees"
pub data Position { latitude: Latitude, longitude: Longitude }

// Returns the position in metres from the centre of the Earth.
fn Position.in_space(self) -> Vec3<F64> {
  (latitude, longitude) = (@latitude.to_radians(), @longitude.to_radians())
  radius = equator_radius / (1.0 - eccentricity_squared * latitude.sin().powi(2)).sqrt()
  vec3(
    radius * latitude.cos() * longitude.cos(),
    radius * latitude.cos() * longitude.sin(),
    radius * (1.0 - eccentricity_squared) * latitude.sin(),
  )
}

pub fn Position.location(self) -> Location {
  metres = @in_space()
  Location { x: micrometres(metres.x), y: micrometres(metres.y), z: micrometres(metres.z) }
}

fn micrometres(metres: F64) -> Int {
  (metres * F64(space.metre)).round().to_int() else panic("a position is on the Earth")
}

// Returns a position among the given ones that a few stray fixes can't pull away.
pub fn middle(positions: [Position]) -> Position {
  require positions.size > 0

  latitudes = positions.map(position => position.latitude).sorted_by(degrees => degrees)

  // West to east has to start on the other side of the Earth, or it would cut the survey in two.
  is_nearer_180 = 2 * positions.count(position => position.longitude.abs() > 90.0) > positions.size
  longitudes = positions
    .map(position => position.longitude)
    .sorted_by(degrees => if is_nearer_180 and degrees < 0.0 { degrees + 360.0 } else { degrees })
  Position { latitude: latitudes[positions.size / 2], longitude: longitudes[positions.size / 2] }
}

// A plane that touches the Earth at one position. It works at the poles and across 180°.
pub type FlatMap { origin: Vec3<F64>, east: Vec3<F64>, north: Vec3<F64> }

pub fn FlatMap.new(centre: Position) -> FlatMap {
  (latitude, longitude) = (centre.latitude.to_radians(), centre.longitude.to_radians())
  FlatMap {
    origin: centre.in_space(),
    east: vec3(-longitude.sin(), longitude.cos(), 0.0),
    north: vec3(
      -latitude.sin() * longitude.cos(),
      -latitude.sin() * longitude.sin(),
      latitude.cos(),
    ),
  }
}

// Returns none if the position is too far from the centre for a flat map.
pub fn FlatMap.point(self, position: Position) -> Point? {
  offset = (position.in_space() - @origin).scale(100.0)
  if offset.length() > F64(max_coordinate) { return none }
  Point {
    x: try offset.dot(@east).round().to_int(-max_coordinate, max_coordinate),
    y: try offset.dot(@north).round().to_int(-max_coordinate, max_coordinate),
  }
}

// Returns the distance over the surface, in metres.
pub fn distance(from: Position, to: Position) -> F64 {
  chord = (to.in_space() - from.in_space()).length()
  2.0 * mean_radius * (chord / (2.0 * mean_radius)).asin()
}

// Returns the direction to set out in, in degrees clockwise from true north, from -180 to 180.
pub fn bearing(from: Position, to: Position) -> F64 {
  map = FlatMap(from)
  offset = to.in_space() - map.origin
  offset.dot(map.east).atan2(offset.dot(map.north)).to_degrees()
}
