import random

// A map at 1:1,000.
fn test_view() -> View {
  frame = Rect { left: 0, top: 0, right: 114 * mm, bottom: 114 * mm }
  View([Point { x: 0, y: 0 }, Point { x: 10_000, y: 10_000 }], frame)
}

// Labels level lines, each given by its depth, its y and its length.
fn labels_for(rows: [(Int, Int, Int)], taken: [Rect] = [], lettered: [Mark] = []) -> List<Label> {
  contours = rows.map(((level, y, length)) => {
    Contour { level, line: [Spot.of(Point { x: 0, y }), Spot.of(Point { x: length, y })] }
  })

  place(contours, taken, lettered, test_view())
}

test "a long contour is labelled more than once, on its line, and a short one isn't" {
  placed = labels_for([(2000, 5000, 10_000), (4000, 2000, 1000)])
  expect placed.map(label => (label.level, label.area.centre().y))
    == [(2000, 57 * mm), (2000, 57 * mm)]
}

test "a label keeps off the other contours" {
  placed = labels_for([(2000, 5000, 10_000), (4000, 5100, 6000)])
  expect placed.map(label => label.level) == [2000]
  expect placed[0].area.left > 67 * mm
}

test "a label keeps off the figures" {
  figure = Rect { left: 0, top: 50 * mm, right: 80 * mm, bottom: 60 * mm }
  placed = labels_for([(2000, 5000, 10_000)], [figure])
  expect placed.size == 1 and placed[0].area.left > 80 * mm
}

test "a label keeps off the line from a site to its letter" {
  wanted = labels_for([(2000, 5000, 10_000)])[0].area
  (x, y) = (wanted.centre().x, wanted.centre().y)
  mark = Mark {
    at: Place { x, y: y - 9 * mm },
    letter: "A",
    badge: wanted.moved(Place { x: 0, y: 9 * mm }),
  }

  expect labels_for([(2000, 5000, 10_000)], lettered: [mark])[0].area.left > x
}

test "a label doesn't cover a small contour of its own depth" {
  placed = labels_for([(2000, 5000, 10_000), (2000, 5100, 700)])
  expect placed[0].area.left > 14 * mm
}

test "each label is on one contour, of its depth, and touches no other" (seed: u32) {
  var rng = random.new(seed), contours = List<Contour>()
  for _ in 0..60 {
    reach = if rng.below(8) == 0 { 2000 } else { 100 }
    var at = Point { x: 3000 + rng.below(4000), y: 3000 + rng.below(4000) }, line = List<Spot>()
    for _ in 0..4 {
      line.push(Spot.of(at))
      at = Point { x: at.x + rng.below(2 * reach) - reach, y: at.y + rng.below(2 * reach) - reach }
    }

    contours.push(Contour { level: 2000 * rng.below(5), line })
  }

  view = test_view()
  for label in place(contours, [], [], view) {
    touched = contours.filter(contour => {
      places = contour.line.map(spot => on_slate(spot, view))
      [1, 2, 3].any(i => label.area.meets_line(places[i - 1], places[i]))
    })

    expect touched.map(contour => contour.level) == [label.level]
  }
}
