const frame = Rect { left: -50 * mm, top: -50 * mm, right: 50 * mm, bottom: 50 * mm }

// Each is a distance in millimetres from the slate's left edge, and a depth.
fn in_a_row(rows: [(Int, Depth)]) -> List<(Int, Int)> {
  bids = rows.map(((x, depth)) => {
    at = Place { x: x * mm, y: 0 }
    Bid { at, area: Rect.around(at, 6 * mm, 3 * mm), depth }
  })

  choose(bids, [], frame).map(figure => (figure.area.centre().x / mm, figure.depth))
}

test "the shallowest wins, wherever it comes in the list" {
  expect in_a_row([(0, 9000), (5, 2000), (10, 4000)]) == [(5, 2000)]
  expect in_a_row([(5, 2000), (10, -300)]) == [(10, -300)]
}

test "figures with room between them are both kept" {
  expect in_a_row([(0, 9000), (13, 2000)]) == [(13, 2000), (0, 9000)]
  expect in_a_row([(0, 9000), (12, 2000)]) == [(12, 2000)]
}

test "of equal depths, the first is kept" {
  expect in_a_row([(4, 2000), (0, 2000)]) == [(4, 2000)]
  expect in_a_row([]).is_empty()
}

test "a deep figure isn't printed over a coral head that lost its own space" {
  expect in_a_row([(0, 1900), (12, 2000), (13, 10_000)]) == [(0, 1900), (13, 2000)]
}

test "a figure only moves if it's on a dot" {
  at = Place { x: 0, y: 0 }
  area = Rect.around(at, 6 * mm, 3 * mm)
  dot = Rect.around(Place { x: 4300, y: 0 }, 2600, 2600)
  expect choose([Bid { at, area, depth: 0 }], [dot], frame) == [Figure { area, depth: 0 }]
}

// Returns the centre of the figure for a head at the origin, which is under a dot. The others are
// the places of figures that are just as shallow, and come first.
fn beside(others: [(Int, Int)], dot_size: Int = 2600) -> (Int, Int)? {
  bids = (others + [(0, 0)]).map(((x, y)) => {
    at = Place { x, y }
    Bid { at, area: Rect.around(at, 6 * mm, 3 * mm), depth: 2500 }
  })

  dot = Rect.around(Place { x: 0, y: 0 }, dot_size, dot_size)
  centre = (try choose(bids, [dot], frame).get(others.size)).area.centre()
  (centre.x, centre.y)
}

test "a figure on a dot takes the nearest place that's free, up to 6 mm away" {
  expect beside([]) == (0, -3000)
  expect beside([(0, -10_000)]) == (0, 3000)
  expect beside([(0, -10_000), (0, 10_000)]) == (-4500, 0)
  expect beside([(0, -4000)]) == (0, 6000)
  expect beside([(0, -3999)]) is none
}

test "a figure that can't clear the dots stays where it is, and competes there" {
  expect beside([], dot_size: 10 * mm) == (0, 0)
  expect beside([(0, -9999)], dot_size: 10 * mm) is none
}
