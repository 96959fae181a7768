import ./plane { Point }
import ./samples

// Whether a sounding of that depth is a shoal. Each figure is micrometres right of it and below it,
// and a depth.
fn is_found(depth: Int, rows: [(Int, Int, Int)]) -> Bool {
  origin = Point { x: 0, y: 0 }
  view = View([origin], Rect.around(Place { x: 0, y: 0 }, 100 * mm, 100 * mm))
  chosen = rows.map(((x, y, said)) => Figure {
    area: Rect.around(Place { x, y }, 6630, 2850),
    depth: said,
  })

  not Shoals(samples.soundings([(0, 0, depth)]), chosen, view).soundings.is_empty()
}

test "a shoal is over 2 m shallower than its nearest figure says, after rounding" {
  expect is_found(9999, [(9000, 0, 12_099)]) and not is_found(10_000, [(9000, 0, 12_099)])
  expect is_found(-2101, [(9000, 0, -1)]) and not is_found(-2100, [(9000, 0, -1)])
}

test "the nearest figure goes by its centre, and a tie goes to the deeper" {
  (x, y) = each((10_000, 0), (-10_000, 0), (0, 10_000), (-6000, 8000))
  expect is_found(2500, [(0, -10_000, 2000), (x, y, 12_000)])
  expect is_found(2500, [(x, y, 2000), (0, -10_000, 12_000)])
  expect not is_found(2500, [(0, -9999, 2000), (x, y, 12_000)])
}
