const frame = Rect { left: 0, top: 0, right: 60 * mm, bottom: 60 * mm }
const middle = Place { x: 30 * mm, y: 30 * mm }

test "a figure only moves if it's on a dot, and then no further than it must" {
  figure = Rect.around(middle, 6 * mm, 3 * mm)
  expect step_aside(figure, [dot_area(Place { x: 40 * mm, y: 30 * mm })], frame) == figure
  expect step_aside(figure, [dot_area(middle)], frame) == figure.moved(Place { x: 0, y: -3 * mm })
  expect step_aside(figure, [frame], frame) == figure
}

test "sites at one spot each get a letter of their own, off the figure" {
  figure = Rect.around(Place { x: 30 * mm, y: 27 * mm }, 6 * mm, 3 * mm)
  placed = place(List.filled(6, middle), [figure], frame)
  expect placed.map(mark => mark.letter) == ["A", "B", "C", "D", "E", "F"]
  for i, mark in placed {
    others = placed[..i].map(other => other.badge) + [figure, dot_area(middle)]
    expect not others.any(other => other.is_nearer(mark.badge, 0))
  }
}

test "a letter isn't dropped when there's no room for it" {
  expect place([middle], [frame], frame) fails Crowded {}
}
