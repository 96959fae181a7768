const frame = Rect { left: 0, top: 0, right: 60 * mm, bottom: 60 * mm }
const middle = Place { x: 30 * mm, y: 30 * mm }

fn no_shoals(_badge: Rect) -> Bool { false }

test "sites at one spot each get a letter of their own, off the figure" {
  figure = Rect.around(Place { x: 30 * mm, y: 27 * mm }, 6 * mm, 3 * mm)
  placed = place(List.filled(6, middle), [figure], frame, no_shoals)
  expect placed.map(mark => mark.letter) == ["A", "B", "C", "D", "E", "F"]
  for i, mark in placed {
    others = placed[..i].map(other => other.badge) + [figure, dot_area(middle)]
    expect not others.any(other => other.is_nearer(mark.badge, 0))
  }
}

test "a letter isn't dropped when there's no room for it" {
  expect place([middle], [frame], frame, no_shoals) fails Crowded {}
}

test "a site's letter isn't put beyond another site's dot" {
  rows = [(26_621, 25_129), (28_668, 29_879), (26_146, 23_832), (28_365, 26_944)]
  dots = rows.map(((x, y)) => Place { x, y })
  figures = [20_759, 35_678].map(x => Rect.around(Place { x, y: 24_300 }, 6630, 2850))
  (from, to) = (dots[3], place(dots, figures, frame, no_shoals)[3].badge.centre())
  for step in 0..=100 {
    on_line = Place {
      x: from.x + (to.x - from.x) * step / 100,
      y: from.y + (to.y - from.y) * step / 100,
    }

    expect not Rect.around(dots[1], 2 * mm, 2 * mm).has(on_line)
  }
}

test "a letter takes the nearest place off the shoals, or its usual one if there's none in reach" {
  expect place([middle], [], frame, badge => badge.top < 53 * mm)[0].badge.centre()
    == Place { x: 30 * mm, y: 55 * mm }
  expect place([middle], [], frame, badge => badge.top <= 53 * mm)
    == place([middle], [], frame, no_shoals)
}

test "a letter stays on a shoal rather than take another's only room, and the rest still move" {
  // In a strip as high as a letter, A has room on either side, and B can only reach A's right.
  strip = Rect { left: 0, top: 0, right: 120 * mm, bottom: 4 * mm }
  figures = [Rect { ..strip, right: 13_500 }, Rect { ..strip, left: 26_500, right: 80 * mm }]
  dots = [20, 45, 100].map(x => Place { x: x * mm, y: 2 * mm })
  shoals = [16, 96].map(x => Place { x: x * mm, y: 2 * mm })
  placed = place(dots, figures, strip, badge => shoals.any(at => badge.has(at)))
  expect placed.map(mark => mark.badge.centre().x / mm) == [16, 24, 104]
}
