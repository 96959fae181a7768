fn rows(positions: [(F64, F64)], variation: Variation? = none) -> List<Text> {
  sites = positions.map(((latitude, longitude)) => Site {
    line: 0,
    name: "",
    position: Position { latitude, longitude },
  })

  every_pair(sites, variation).map(leg => leg.row())
}

test "every pair gets a bearing each way, and a distance" {
  expect rows([(0.0, 0.0), (0.001, 0.0), (0.0, 0.001)])
    == ["A-B   000°  180°     111 m", "A-C   090°  270°     111 m", "B-C   135°  315°     157 m"]
  expect rows([(0.0, 0.0)]).is_empty()
}

test "east variation is taken off a bearing, and west is added" {
  expect rows([(0.0, 0.0), (0.001, 0.0)], 7.0) == ["A-B   353°  173°     111 m"]
  expect rows([(0.0, 0.0), (0.001, 0.0)], -12.0) == ["A-B   012°  192°     111 m"]
  expect heading(-12.0) == "Magnetic, variation 12°W" and heading(none) == "True bearings"
}

test "a bearing just west of north is 000, not 360" {
  expect rows([(0.0, 0.0), (0.001, -0.000_005)]) == ["A-B   000°  180°     111 m"]
}

test "two sites at one spot have no bearing" {
  expect rows([(5.0, 5.0), (5.0, 5.0)]) == ["A-B   -     -          0 m"]
}

expect [0, 25, 26, 27, 701, 702].map(index => letter(index)) == ["A", "Z", "AA", "AB", "ZZ", "AAA"]

test "no two sites have the same letter" {
  expect Set.of(List.filled_by(20_000, index => letter(index))).size == 20_000
}
