// The small moves by which a figure or a site's letter looks for room.
import ./paper { Place, Rect, mm }

// Returns every move of whole half millimetres that's no longer than `reach`, shortest first.
pub fn within(reach: Int) -> List<Place> {
  require reach % (mm / 2) == 0

  var all = List<Place>()
  for y in -reach..=reach by mm / 2 {
    for x in -reach..=reach by mm / 2 {
      if x * x + y * y <= reach * reach { all.push(Place { x, y }) }
    }
  }

  all.sorted_by(move => move.x * move.x + move.y * move.y)
}

// Whether `to` is `from`, moved no further than `reach`.
pub spec fn is_moved(from: Rect, to: Rect, reach: Int) -> Bool {
  (across, down) = (to.left - from.left, to.top - from.top)
  to.right == from.right + across
    and to.bottom == from.bottom + down
    and across * across + down * down <= reach * reach
}

expect within(500).map(move => (move.x, move.y))
  == [(0, 0), (0, -500), (-500, 0), (500, 0), (0, 500)]
