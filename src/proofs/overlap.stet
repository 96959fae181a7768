// Why the check rules out an overlap. It counts the ways in and out, coming north to one place.
part of overlap

// A place on a side could be counted as north of it or as south. It's north of the two sides that
// are named here and south of any other, so that a proof can settle a tie as it needs to.
spec data Probe { place: Anywhere, one: Side, other: Side }

// Is positive if that easting is east of the place, negative if it's west, and otherwise 0.
spec fn beyond(east: Int, place: Anywhere) -> Int {
  east * place.scale - (place.x * (2 * max_coordinate + 1) + place.y)
}

// Whether the side runs east, and the place is due north of it.
spec fn is_north_of(from: Sounding, to: Sounding, probe: Probe) -> Bool {
  start = beyond(easting(from.at), probe.place)
  wins_tie = start < 0 and (probe.one == (from, to) or probe.other == (from, to))
  left = lean(from.at, to.at, probe.place)
  start <= 0 < beyond(easting(to.at), probe.place) and (left > 0 or (left == 0 and wins_tie))
}

// Is 1 if the way north to the place enters by this side, -1 if it leaves by it, and otherwise 0.
spec fn entry(side: Side, probe: Probe) -> Int {
  Int(is_north_of(side.0, side.1, probe)) - Int(is_north_of(side.1, side.0, probe))
}

spec fn entries(sides: [Side], probe: Probe) -> Int { sides.sum(side => entry(side, probe)) }

// Is 1 if the place counts as inside the triangle, and otherwise 0.
spec fn layer(triangle: Triangle, probe: Probe) -> Int {
  entry((triangle.a, triangle.b), probe)
    + entry((triangle.b, triangle.c), probe)
    + entry((triangle.c, triangle.a), probe)
}

spec fn layers(triangles: [Triangle], probe: Probe) -> Int {
  triangles.sum(triangle => layer(triangle, probe))
}

proof fn one_layer_is_apart(triangles: [Triangle]) {
  require every probe: Probe {
    if probe.place.scale > 0 { layers(triangles, probe) <= 1 }
  }

  claim are_all_apart(triangles)

  prove every j in 0..triangles.size {
    every i in 0..j { are_apart(triangles[i], triangles[j]) }
  } by {
    prove every place: Anywhere {
      if is_in(triangles[i], place) and is_in(triangles[j], place) {
        is_on_border(triangles[i], triangles[j], place)
      }
    } by {
      two_layers(triangles, i, j, place)
    }
  }
}

// Returns the side that the place is on, if there's one.
spec fn side_under(triangle: Triangle, place: Anywhere) -> Side {
  if lean(triangle.a.at, triangle.b.at, place) == 0 { return (triangle.a, triangle.b) }
  if lean(triangle.b.at, triangle.c.at, place) == 0 { return (triangle.b, triangle.c) }
  (triangle.c, triangle.a)
}

// Settles ties toward the insides of both triangles, which only a shared side can prevent.
spec fn probe_into(first: Triangle, second: Triangle, place: Anywhere) -> Probe {
  Probe { place, one: side_under(first, place), other: side_under(second, place) }
}

proof fn two_layers(triangles: [Triangle], i: Int, j: Int, place: Anywhere) {
  require 0 <= i < j < triangles.size, is_in(triangles[i], place), is_in(triangles[j], place)

  spec probe = probe_into(triangles[i], triangles[j], place)
  claim is_on_border(triangles[i], triangles[j], place) or layers(triangles, probe) >= 2

  if not is_on_border(triangles[i], triangles[j], place) {
    both_count(triangles[i], triangles[j], place)
    prove every triangle in triangles { layer(triangle, probe) >= 0 } by {
      count_layer(triangle, probe)
    }
  }
}

proof fn both_count(first: Triangle, second: Triangle, place: Anywhere) {
  require is_in(first, place), is_in(second, place), not is_on_border(first, second, place)

  spec probe = probe_into(first, second, place)
  claim layer(first, probe) == 1, layer(second, probe) == 1

  count_layer(first, probe)
  count_layer(second, probe)
  flips(probe.one.0.at, probe.one.1.at, place)
  flips(probe.other.0.at, probe.other.1.at, place)
}

spec fn is_named(from: Sounding, to: Sounding, probe: Probe) -> Bool {
  probe.one == (from, to) or probe.other == (from, to)
}

// Whether the place is off this side, or a tie there is settled toward its left.
spec fn counts_as_left(from: Sounding, to: Sounding, probe: Probe) -> Bool {
  lean(from.at, to.at, probe.place) != 0
    or (is_named(from, to, probe) and not is_named(to, from, probe))
}

proof fn count_layer(triangle: Triangle, probe: Probe) {
  require probe.place.scale > 0

  spec a = triangle.a
  spec b = triangle.b
  spec c = triangle.c
  claim layer(triangle, probe) >= 0
  claim if is_in(triangle, probe.place)
      and counts_as_left(a, b, probe)
      and counts_as_left(b, c, probe)
      and counts_as_left(c, a, probe) {
    layer(triangle, probe) == 1
  }

  balances(a.at, b.at, c.at, probe.place)
}

pub proof fn flips(from: Point, to: Point, place: Anywhere) {
  claim lean(to, from, place) == -lean(from, to, place)
}

// Returns the sign of a product.
spec fn sign_of(x: Int, y: Int) -> Int {
  if x == 0 or y == 0 { 0 } else if (x > 0) == (y > 0) { 1 } else { -1 }
}

// Whether numbers with these signs can add up to 0.
spec fn can_cancel(x: Int, y: Int, z: Int) -> Bool {
  (x > 0 or y > 0 or z > 0) == (x < 0 or y < 0 or z < 0)
}

// A place is the average of the corners, each weighted by the lean from the side opposite.
proof fn balances(a: Point, b: Point, c: Point, place: Anywhere) {
  require turn(a, b, c) > 0, place.scale > 0

  spec to_a = beyond(easting(a), place)
  spec to_b = beyond(easting(b), place)
  spec to_c = beyond(easting(c), place)
  spec bc = lean(b, c, place)
  spec ca = lean(c, a, place)
  spec ab = lean(a, b, place)
  claim bc + ca + ab > 0
  claim to_a != to_b, to_b != to_c, to_c != to_a
  claim can_cancel(sign_of(bc, to_a), sign_of(ca, to_b), sign_of(ab, to_c))

  prove easting(a) != easting(b) and easting(b) != easting(c) and easting(c) != easting(a)
  products_cancel(bc, to_a, ca, to_b, ab, to_c)
}

proof fn products_cancel(a: Int, x: Int, b: Int, y: Int, c: Int, z: Int) {
  require a * x + b * y + c * z == 0
  claim can_cancel(sign_of(a, x), sign_of(b, y), sign_of(c, z))
}
