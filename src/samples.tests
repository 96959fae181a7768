// Soundings for the tests to share.
import ./plane { Point }
import ./survey { Sounding }

// Each is x and y in centimetres, and a depth in millimetres.
pub fn soundings(rows: [(Int, Int, Int)]) -> List<Sounding> {
  rows.map(((x, y, depth)) => Sounding { at: Point { x, y }, depth })
}

// Makes a square of soundings a metre apart, and leaves out those with no depth.
pub fn grid(width: Int, depth_at: fn(Int, Int) -> Int?) -> List<Sounding> {
  var rows = List<(Int, Int, Int)>()
  for x in 0..width {
    for y in 0..width {
      if depth_at(x, y) is some(depth) { rows.push((100 * x, 100 * y, depth)) }
    }
  }

  soundings(rows)
}
