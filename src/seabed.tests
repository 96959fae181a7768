import ./samples { grid, soundings }

test "a side may be as long as the limit, and no longer" {
  corners = soundings([(0, 0, 1), (300, 0, 1), (0, 400, 1)])
  expect Seabed(corners, 500).triangles.size == 1
  expect Seabed(corners, 499).triangles.is_empty()
  expect Seabed(corners, 499).too_wide == 1
}

test "of two soundings at one point, the shallower is the corner" {
  (first, second) = each((7, 3), (3, 7), (3, 3))
  bed = Seabed(soundings([(0, 0, first), (300, 0, 9), (0, 400, 9), (0, 0, second)]), 500)
  expect bed.repeats == 1
  expect bed.triangles.map(t => t.a.depth + t.b.depth + t.c.depth) == [21]
}

test "the channel between two surveyed patches is blank" {
  bed = Seabed(grid(7, (x, _) => if x == 3 { none } else { 1000 }), 150)
  expect bed.triangles.size == 48
  expect bed.triangles.all(
    t => (t.a.at.x < 300) == (t.b.at.x < 300) and (t.a.at.x < 300) == (t.c.at.x < 300)
  )
}

test "the edge runs around the outside and around a hole" {
  bed = Seabed(grid(5, (x, y) => if (x, y) == (2, 2) { none } else { 1000 }), 150)
  expect bed.edge().size == 16 + 4

  // Twice the area that it encloses: a square 4 m wide, less a diamond 2 m across.
  expect bed.edge().sum(((from, to)) => from.at.x * to.at.y - from.at.y * to.at.x)
    == 2 * (160_000 - 20_000)
}

test "soundings in one line make no triangles, and one off the line joins them all" {
  track = List.filled_by(each(0..6), i => (30 * i, -20 * i, 1000))
  expect Seabed(soundings(track + track), 500).triangles.is_empty()
  expect Seabed(soundings(track + [(0, 1, 1000)]), 500).triangles.size == max(track.size - 1, 0)
}

test "the checks on a triangulation raise no false alarm" (given: List<Sounding>, max_gap: Gap) {
  bed = Seabed(given, max_gap)
  expect bed.triangles.size + bed.too_wide <= 2 * given.size
  expect bed.edge().is_empty() == bed.triangles.is_empty()
}

test "points on one circle pass the checks, with or without its centre" {
  has_centre = each(false, true)
  ring = grid(51, (x, y) => {
    squared = (x - 25) * (x - 25) + (y - 25) * (y - 25)
    if squared == 625 or (has_centre and squared == 0) { 1000 } else { none }
  })

  expect Seabed(ring, 5000).triangles.size == if has_centre { 20 } else { 18 }
}
