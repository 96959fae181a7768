// Checks that no two triangles overlap, in about one pass over their sides.
//
// Going north, you enter a triangle by a side that runs east, and leave it by one that runs west.
// Two sides that match end to end cancel out, which leaves the outline. If none of the outline's
// eastward sides is north of another, you can only enter once, and so you're never in two
// triangles.
import ./plane { Point, max_coordinate }
import ./seabed { Triangle }
import ./survey { Sounding }

pub type Side = (Sounding, Sounding)

// Returns the sides that no other triangle shares, or none if it comes on one side twice over.
pub fn outline(triangles: [Triangle]) -> List<Side>? {
  var unpaired = Set<Side>()
  for triangle in triangles {
    for side in triangle.sides() {
      if not pair_off(edit unpaired, side) { return none }
    }
  }

  unpaired.keys()
}

// Returns false if the side is already waiting for its match.
fn pair_off(edit unpaired: Set<Side>, side: Side) -> Bool {
  unpaired.swap_remove((side.1, side.0)) or unpaired.add(side)
}

// Orders points from west to east, and then from south to north. It's like turning the map very
// slightly, so that every side runs east or west.
fn easting(point: Point) -> Int { point.x * (2 * max_coordinate + 1) + point.y }

// Accepts triangles that fill a convex shape, side to side. It may refuse others that are apart,
// such as a ring of them.
pub fn is_ruled_out(triangles: [Triangle]) -> Bool {
  sides = outline(triangles) else return false
  var reached = Int.min_value()
  for (from, to) in sides.sorted_by(side => easting(side.0.at)) {
    if easting(from.at) < easting(to.at) {
      if easting(from.at) < reached { return false }
      reached = easting(to.at)
    }
  }

  true
}
