import ./plane { turn }
import ./samples { grid, soundings }

// Returns the area that's filled, in square centimetres.
fn area_of(outlines: [Line]) -> F64 {
  var twice = i128(0)
  for line in outlines {
    expect line.first() == line.last()
    for i in 1..line.size {
      twice += i128(line[i - 1].x) * line[i].y - i128(line[i - 1].y) * line[i].x
    }
  }

  F64(Int(twice / cut.steps)) / F64(2 * cut.steps)
}

test "the shallows end at their contour, and leave out a hole in the survey" {
  slope = grid(7, (x, y) => if (x, y) == (2, 2) { none } else { 1000 * x })
  areas = Areas(Seabed(slope, 150), 4500)
  expect area_of(areas.surveyed) == 600.0 * 600.0 - 20_000.0
  expect area_of(areas.shallows) == 450.0 * 600.0 - 20_000.0
}

type Small = Int where 0 <= it <= 5

test "outlines close, and hold just the surveyed triangles" (cells: List<(Small, Small, Small)>) {
  bed = Seabed(soundings(cells.map(((x, y, depth)) => (x, y, depth))), 3)
  whole = F64(bed.triangles.sum(t => turn(t.a.at, t.b.at, t.c.at))) / 2.0
  expect area_of(Areas(bed, 2).surveyed) == whole
  expect 0.0 <= area_of(Areas(bed, 2).shallows) <= whole
  expect area_of(Areas(bed, 5).shallows) == whole
  expect Areas(bed, -1).shallows.is_empty()
}
