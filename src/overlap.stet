// Checks that no two triangles overlap, in about one pass over their sides.
//
// Going north, you enter a triangle by a side that runs east, and leave it by one that runs west.
// Two sides that match end to end cancel out, which leaves the outline. If none of the outline's
// eastward sides is north of another, you can only enter once, and so you're never in two
// triangles.
part proofs/overlap

import ./plane { Point, max_coordinate, turn }
import ./seabed { Triangle }
import ./survey { Sounding }

pub type Side = (Sounding, Sounding)

// Any place on the map, however finely it's given: x and y centimetres, each divided by `scale`.
pub spec data Anywhere { x: Int, y: Int, scale: Int }

// Is positive if the place is to the left of the line, negative if it's to the right, and 0 on it.
pub spec fn lean(from: Point, to: Point, place: Anywhere) -> Int {
  (to.x - from.x) * (place.y - from.y * place.scale)
    - (to.y - from.y) * (place.x - from.x * place.scale)
}

// Whether the place is inside the triangle or on a side of it, and isn't a corner.
pub spec fn is_in(triangle: Triangle, place: Anywhere) -> Bool {
  ab = lean(triangle.a.at, triangle.b.at, place)
  bc = lean(triangle.b.at, triangle.c.at, place)
  ca = lean(triangle.c.at, triangle.a.at, place)
  place.scale > 0
    and ab >= 0
    and bc >= 0
    and ca >= 0
    and ab + bc > 0
    and bc + ca > 0
    and ca + ab > 0
}

pub spec fn has_side(triangle: Triangle, from: Sounding, to: Sounding) -> Bool {
  (from == triangle.a and to == triangle.b)
    or (from == triangle.b and to == triangle.c)
    or (from == triangle.c and to == triangle.a)
}

// Whether the place is on the line of a side that the two triangles share, end to end.
pub spec fn is_on_border(first: Triangle, second: Triangle, place: Anywhere) -> Bool {
  (has_side(second, first.b, first.a) and lean(first.a.at, first.b.at, place) == 0)
    or (has_side(second, first.c, first.b) and lean(first.b.at, first.c.at, place) == 0)
    or (has_side(second, first.a, first.c) and lean(first.c.at, first.a.at, place) == 0)
}

// Corners aside, the two triangles have nothing in common but a shared side.
pub spec fn are_apart(first: Triangle, second: Triangle) -> Bool {
  opaque
  every place: Anywhere {
    if is_in(first, place) and is_in(second, place) { is_on_border(first, second, place) }
  }
}

pub spec fn are_all_apart(triangles: [Triangle]) -> Bool {
  every j in 0..triangles.size {
    every i in 0..j { are_apart(triangles[i], triangles[j]) }
  }
}

// Returns the sides that no other triangle shares, or none if it comes on one side twice over.
pub fn outline(triangles: [Triangle]) -> List<Side>? {
  claim if result is some(sides) {
    every probe: Probe { entries(sides, probe) == layers(triangles, probe) }
  }

  var unpaired = Set<Side>()
  for at, triangle in triangles {
    invariant every probe: Probe {
      entries(unpaired.keys(), probe) == layers(triangles[..at], probe)
    }

    if not pair_off(edit unpaired, (triangle.a, triangle.b)) { return none }
    if not pair_off(edit unpaired, (triangle.b, triangle.c)) { return none }
    if not pair_off(edit unpaired, (triangle.c, triangle.a)) { return none }
  }

  unpaired.keys()
}

// Returns false if the side is already waiting for its match.
fn pair_off(edit unpaired: Set<Side>, side: Side) -> Bool {
  claim if result {
    every probe: Probe {
      entries(unpaired.keys(), probe) == entries((old unpaired).keys(), probe) + entry(side, probe)
    }
  }

  unpaired.swap_remove((side.1, side.0)) or unpaired.add(side)
}

// Orders points from west to east, and then from south to north. It's like turning the map very
// slightly, so that every side runs east or west.
fn easting(point: Point) -> Int { point.x * (2 * max_coordinate + 1) + point.y }

// Accepts triangles that fill a convex shape, side to side. It may refuse others that are apart,
// such as a ring of them.
pub fn is_ruled_out(triangles: [Triangle]) -> Bool {
  claim if result { are_all_apart(triangles) }

  var sides = outline(triangles) else return false
  sides.sort_by_int(side => easting(side.0.at))
  if not has_one_way_in(sides) { return false }

  proof one_layer_is_apart(triangles)
  true
}

// Whether each eastward side starts no further west than the one before it ends.
fn has_one_way_in(sides: [Side]) -> Bool {
  claim if result {
    every probe: Probe {
      if probe.place.scale > 0 { entries(sides, probe) <= 1 }
    }
  }

  var reached = Int.min_value()
  for at, (from, to) in sides {
    invariant every probe: Probe {
      if probe.place.scale > 0 {
        entries(sides[..at], probe) <= if beyond(reached, probe.place) > 0 { 1 } else { 0 }
      }
    }

    if easting(from.at) < easting(to.at) {
      if easting(from.at) < reached { return false }
      reached = easting(to.at)
    }
  }

  true
}
