// A depth figure: the number that it shows, and the room that takes on the slate.
import ./paper { Place, Rect, mm }
import ./units { Depth }

pub data Figure { area: Rect, depth: Depth }

pub const font_size = 3 * mm
pub const height = 2850

pub type Tenths = Decimal(1)

// Returns a depth in metres, as it's printed.
pub fn rounded(depth: Depth) -> Tenths {
  // It's never deeper than the sounding, and less than 10 cm shallower.
  claim depth - 100 < result.units * 100 <= depth

  Tenths.units(depth.floor_div(100))
}

// Returns the area that a number covers, in Helvetica or a font as narrow.
pub fn area_of(number: Str, centre: Place, size: Int = font_size) -> Rect {
  narrow = number.bytes.count(byte => not byte.is_digit())
  width = size * (56 * (number.size - narrow) + 33 * narrow + 20) / 100
  Rect.around(centre, width, size * 95 / 100)
}

// Returns the width of a depth's figure: that of its digits, its point, any sign, and a margin.
pub spec fn width_of(depth: Int) -> Int {
  metres = depth.floor_div(100).abs() / 10
  digits = if metres < 10 {
    2
  } else if metres < 100 {
    3
  } else if metres < 1000 {
    4
  } else if metres < 10_000 {
    5
  } else {
    6
  }

  1680 * digits + 990 + (if depth < 0 { 990 } else { 0 }) + 600
}

// Returns the area that a depth's figure covers.
fn depth_area(depth: Depth, centre: Place) -> Rect {
  claim result == Rect.around(centre, width_of(depth), height)

  area_of(rounded(depth).text(), centre)
}

// Returns the width that has room for the figure of any depth from `least` to `greatest`.
pub fn width_for(least: Depth, greatest: Depth) -> Int {
  claim result == max(width_of(least), width_of(greatest))
  claim every depth in least..=greatest { width_of(depth) <= result }

  origin = Place { x: 0, y: 0 }
  max(depth_area(least, origin).width(), depth_area(greatest, origin).width())
}

// Returns the area that the figure's own number covers, in the middle of the area that it won.
pub fn Figure.printed_area(self) -> Rect {
  claim result.right - result.left == width_of(@depth) and result.bottom - result.top == height
  claim if @has_room() { @area.holds(result) }

  depth_area(@depth, @area.centre())
}

pub spec fn Figure.has_room(self) -> Bool {
  width_of(@depth) <= @area.right - @area.left and height <= @area.bottom - @area.top
}
