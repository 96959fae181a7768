fn at(latitude: Latitude, longitude: Longitude) -> Position { Position { latitude, longitude } }

test "Flinders Peak to Buninyong, the worked example in Australia's geodetic manual" {
  (peak, buninyong) = (at(-37.951033417, 144.424867889), at(-37.652821139, 143.926495528))
  expect (distance(peak, buninyong) - 54_972.271).abs() < 0.01
  expect (bearing(peak, buninyong) + 360.0 - 306.868158).abs() < 0.0001
  expect (bearing(buninyong, peak) - 127.173631).abs() < 0.0001
}

test "x is east and y is north, in centimetres" {
  map = FlatMap(at(0.0, 0.0))
  expect map.point(at(0.0, 0.001)) == Point { x: 11_132, y: 0 }
  expect map.point(at(0.001, 0.0)) == Point { x: 0, y: 11_057 }
  expect FlatMap(at(60.0, 5.0)).point(at(60.0, 4.999)) == Point { x: -5_580, y: 0 }
}

test "a reef may lie across 180°" {
  (west, east) = (at(-16.8, 179.9995), at(-16.8, -179.9995))
  expect FlatMap(middle([west, east])).point(west) == Point { x: -10_660, y: 0 }
  expect (bearing(west, east) - 90.0).abs() < 0.001
}

test "a far position has no point, even on the opposite side of the Earth" {
  map = FlatMap(at(0.0, 0.0))
  expect map.point(at(0.0, 0.89)) is not none
  expect map.point(at(0.0, 0.9)) is none
  expect map.point(at(0.0, 180.0)) is none
}

test "a stray fix doesn't move the middle" {
  expect middle([at(0.0, 0.0), at(-16.8, 146.2), at(-16.8, 146.2)]) == at(-16.8, 146.2)
}

test "swimming the bearing for the distance arrives at the other position" (
  north: i8,
  east: i8,
  place: i8,
) {
  from = at(F64(place) * 0.5, F64(place) * 1.4)
  to = at(from.latitude + F64(north) * 0.000_03, from.longitude + F64(east) * 0.000_03)
  (heading, metres) = (bearing(from, to).to_radians(), distance(from, to))

  // A navigator's lengths for a degree, which share nothing with the code.
  mid = from.latitude.to_radians()
  per_latitude = 111_132.92 - 559.82 * (2.0 * mid).cos() + 1.175 * (4.0 * mid).cos()
  per_longitude = 111_412.84 * mid.cos() - 93.5 * (3.0 * mid).cos()
  expect (metres * heading.cos() - (to.latitude - from.latitude) * per_latitude).abs() < 0.1
  expect (metres * heading.sin() - (to.longitude - from.longitude) * per_longitude).abs() < 0.1
}

test "a stray fix isn't the middle of a reef that lies across 180°" {
  expect middle([at(-16.8, 179.999), at(0.0, 0.0), at(-16.8, -179.999)]).longitude.abs() == 179.999
}

type Degrees = Int where -180 <= it < 180

test "a survey has the same middle wherever it is, and a stray fix moves it by one reading at most" (
  offsets: List<i8>,
  place: Degrees,
  stray: Degrees,
) {
  meridian = F64(each(place, 0, 90, -90, 180))
  eastings = (offsets + [-100, 0, 100]).sorted()
  survey = eastings.map(east => {
    longitude = meridian + F64(east) * 0.005
    at(-16.8, longitude - 360.0 * (longitude / 360.0).round())
  })

  half = survey.size / 2
  expect middle(survey.reversed()) == survey[half]
  moved = middle(survey + [at(0.0, F64(stray))])
  expect distance(moved, survey[half]) <= distance(survey[half - 1], survey[half + 1]) + 0.001
}
