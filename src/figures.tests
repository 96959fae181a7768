// Each is a distance in millimetres from the slate's left edge, and a depth.
fn in_a_row(rows: [(Int, Depth)]) -> List<(Int, Int)> {
  candidates = rows.map(((x, depth)) => {
    at = Place { x: x * mm, y: 0 }
    Candidate { at, area: Rect.around(at, 6 * mm, 3 * mm), depth }
  })

  choose(candidates).map(figure => (figure.area.centre().x / mm, figure.depth))
}

test "the shallowest wins, wherever it comes in the list" {
  expect in_a_row([(0, 9000), (5, 2000), (10, 4000)]) == [(5, 2000)]
  expect in_a_row([(5, 2000), (10, -300)]) == [(10, -300)]
}

test "figures with room between them are both kept" {
  expect in_a_row([(0, 9000), (13, 2000)]) == [(13, 2000), (0, 9000)]
  expect in_a_row([(0, 9000), (12, 2000)]) == [(12, 2000)]
}

test "of equal depths, the first is kept" {
  expect in_a_row([(4, 2000), (0, 2000)]) == [(4, 2000)]
  expect in_a_row([]).is_empty()
}

test "a deep figure isn't printed over a coral head that lost its own space" {
  expect in_a_row([(0, 1900), (12, 2000), (13, 10_000)]) == [(0, 1900), (13, 2000)]
}

test "figures are rounded toward the shallow side" {
  expect [12_399, 12_000, 99, -1, -450].map(depth => rounded(depth).text())
    == ["12.3", "12.0", "0.0", "-0.1", "-0.5"]
}

test "a bid has room for the widest number, which may be the shallowest" {
  expect width_for(0, 9999) == 4950 and width_for(0, 10_000) == 6630
  expect width_for(-1, 9999) == 5940 and width_for(-9901, 10_000) == 7620
}
