import ./samples { grid, soundings }
import ./seabed { Seabed }

// Each is the x and y of three corners, counterclockwise.
fn triangles_of(rows: [[Int; 6]]) -> List<Triangle> {
  rows.map(row => {
    corners = soundings([(row[0], row[1], 0), (row[2], row[3], 0), (row[4], row[5], 0)])
    Triangle { a: corners[0], b: corners[1], c: corners[2] }
  })
}

test "triangles that share whole sides are accepted, in any order" {
  square = triangles_of([[0, 0, 4, 0, 4, 4], [0, 0, 4, 4, 0, 4]])
  expect is_ruled_out(square) and is_ruled_out(square.reversed())
  expect is_ruled_out(square[..1]) and is_ruled_out([])
  expect is_ruled_out(Seabed(grid(6, (x, y) => x * y), 150).triangles)
}

test "a second triangle is refused if it overlaps the first, or meets just a part of a side" {
  second = each(
    [0, 0, 8, 0, 0, 8],    // the same
    [0, 0, 8, 0, 8, 8],    // folded over a shared side
    [1, 1, 2, 1, 1, 2],    // inside it
    [5, 5, -3, 5, 5, -3],  // across it
    [0, 0, 2, -2, 4, 0],   // along half of its southern side
    [0, 0, 0, 4, -2, 2],   // along half of its western side
  )
  expect not is_ruled_out(triangles_of([[0, 0, 8, 0, 0, 8], second]))
}

test "a fan that winds twice around its centre is refused, though its inner sides all match" {
  star = [(0, 10), (-6, -8), (10, 3), (-10, 3), (6, -8), (0, 10)]
  fan = List.filled_by(5, i => [0, 0, star[i].0, star[i].1, star[i + 1].0, star[i + 1].1])
  expect not is_ruled_out(triangles_of(fan))
}

test "neighbours have to agree on the depths of the corners that they share" {
  var square = triangles_of([[0, 0, 4, 0, 4, 4], [0, 0, 4, 4, 0, 4]])
  square[1].a.depth = 1
  expect not is_ruled_out(square)
}

test "a triangle that's missing from the middle is noticed" {
  whole = Seabed(grid(4, (_, _) => 0), 150).triangles
  inner = whole.find_where(t => [t.a, t.b, t.c].all(c => 0 < c.at.x < 300 and 0 < c.at.y < 300))
  var holed = copy whole
  _ = holed.remove(inner else panic("the middle square has two"))
  expect not is_ruled_out(holed)
}
