// Labels level lines, each given by its depth, its y and its length, on a map at 1:1,000.
fn labels_for(rows: [(Int, Int, Int)], taken: [Rect] = [], lettered: [Mark] = []) -> List<Label> {
  frame = Rect { left: 0, top: 0, right: 114 * mm, bottom: 114 * mm }
  view = View([Point { x: 0, y: 0 }, Point { x: 10_000, y: 10_000 }], frame)
  contours = rows.map(((level, y, length)) => {
    Contour { level, line: [Spot.of(Point { x: 0, y }), Spot.of(Point { x: length, y })] }
  })

  place(contours, taken, lettered, view)
}

test "a long contour is labelled more than once, on its line, and a short one isn't" {
  placed = labels_for([(2000, 5000, 10_000), (4000, 2000, 1000)])
  expect placed.map(label => (label.level, label.area.centre().y))
    == [(2000, 57 * mm), (2000, 57 * mm)]
}

test "a label keeps off the other contours" {
  placed = labels_for([(2000, 5000, 10_000), (4000, 5100, 6000)])
  expect placed.map(label => label.level) == [2000]
  expect placed[0].area.left > 67 * mm
}

test "a label keeps off the figures" {
  figure = Rect { left: 0, top: 50 * mm, right: 80 * mm, bottom: 60 * mm }
  placed = labels_for([(2000, 5000, 10_000)], [figure])
  expect placed.size == 1 and placed[0].area.left > 80 * mm
}

test "a label keeps off the line from a site to its letter" {
  wanted = labels_for([(2000, 5000, 10_000)])[0].area
  (x, y) = (wanted.centre().x, wanted.centre().y)
  mark = Mark {
    at: Place { x, y: y - 9 * mm },
    letter: "A",
    badge: wanted.moved(Place { x: 0, y: 9 * mm }),
  }

  expect labels_for([(2000, 5000, 10_000)], lettered: [mark])[0].area.left > x
}

test "a label doesn't cover a small contour of its own depth" {
  placed = labels_for([(2000, 5000, 10_000), (2000, 5100, 700)])
  expect placed[0].area.left > 14 * mm
}
