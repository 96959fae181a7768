// Fits the flat map into a frame on the slate, with north up.
import ./paper { Place, Rect, mm }
import ./plane { Point }

// The room between the frame and the outermost point, which that point's figure needs.
pub const padding = 7 * mm

const micrometres_per_centimetre = 10_000

// A survey of a few metres, or of one point, is drawn no larger than 1:100.
const closest_scale = 100

// The scale is 1:`scale`.
pub type View { pub readonly frame: Rect, pub readonly centre: Point, pub readonly scale: Int }
  claim @scale >= closest_scale

// Whether the point is in the frame, with the padding all around it.
pub spec fn View.shows(self, point: Point) -> Bool {
  place = @place(point)
  @frame.left + padding <= place.x <= @frame.right - padding
    and @frame.top + padding <= place.y <= @frame.bottom - padding
}

// Chooses the closest round scale that shows every point.
pub fn View.new(points: [Point], frame: Rect) -> View {
  require points.size > 0, frame.width() > 2 * padding + 1, frame.height() > 2 * padding + 1
  claim result.frame == frame
  claim every point in points { result.shows(point) }

  (x, reach_x) = middle_and_reach(points.map(point => point.x))
  (y, reach_y) = middle_and_reach(points.map(point => point.y))
  needed = max(
    (reach_x * micrometres_per_centimetre).ceil_div(frame.width() / 2 - padding),
    (reach_y * micrometres_per_centimetre).ceil_div(frame.height() / 2 - padding),
  )
  scale = round_up_to_two_digits(max(needed, closest_scale))
  view = View { frame, centre: Point { x, y }, scale }
  prove every i, point in points { view.shows(point) } by {
    prove (points.map(each_point => each_point.x)[i] - x).abs() <= reach_x
    prove (points.map(each_point => each_point.y)[i] - y).abs() <= reach_y
    fits_in_room(point.x - x, reach_x, frame.width() / 2 - padding, scale)
    fits_in_room(point.y - y, reach_y, frame.height() / 2 - padding, scale)
  }

  view
}

proof fn fits_in_room(distance: Int, reach: Int, room: Int, scale: Int) {
  require distance.abs() <= reach, room > 0, scale > 0
  require scale >= (reach * micrometres_per_centimetre).ceil_div(room)
  claim -room <= distance * micrometres_per_centimetre / scale <= room
}

// Returns the middle of some values, and how far they reach from it.
fn middle_and_reach(values: [Int]) -> (Int, Int) {
  require values.size > 0
  claim every value in values { (value - result.0).abs() <= result.1 }

  (low, high) = (values.min() else never, values.max() else never)
  middle = (low + high).floor_div(2)
  (middle, high - middle)
}

fn round_up_to_two_digits(number: Int) -> Int {
  claim result >= number

  var unit = 1
  while number > 100 * unit { unit *= 10 }
  number.round_up(unit)
}

// Returns the length on the slate of a distance in centimetres.
pub fn View.length(self, distance: Int) -> Int { distance * micrometres_per_centimetre / @scale }

// Returns the longest round distance, in centimetres, whose length on the slate is within `room`.
pub fn View.round_distance(self, room: Int) -> Int {
  var unit = 1
  while @length(10 * unit) <= room { unit *= 10 }
  if @length(5 * unit) <= room {
    5 * unit
  } else if @length(2 * unit) <= room {
    2 * unit
  } else {
    unit
  }
}

pub fn View.place(self, point: Point) -> Place {
  middle = @frame.centre()
  Place { x: middle.x + @length(point.x - @centre.x), y: middle.y - @length(point.y - @centre.y) }
}

// North is up, east is right, and 1 cm at sea is 10,000 micrometres over the scale, give or take 2.
pub proof fn is_to_scale(slate: paper.Slate, view: View, from: Point, to: Point) {
  require slate.holds(view.frame)

  spec right = view.place(to).x - view.place(from).x
  spec up = view.place(from).y - view.place(to).y
  claim (right * view.scale - (to.x - from.x) * 10_000).abs() < 2 * view.scale
  claim (up * view.scale - (to.y - from.y) * 10_000).abs() < 2 * view.scale
}

test "north is up, east is right, and the scale is round" {
  (southwest, northeast) = (Point { x: 0, y: 0 }, Point { x: 24_500, y: 10_000 })
  view = View([southwest, northeast], Rect { left: 0, top: 0, right: 114 * mm, bottom: 100 * mm })
  expect view.scale == 2500
  expect view.round_distance(30 * mm) == 5000 and view.length(5000) == 20 * mm
  expect view.place(southwest) == Place { x: 8 * mm, y: 70 * mm }
  expect view.place(northeast) == Place { x: 106 * mm, y: 30 * mm }
}

test "every point is inside the frame" (first: Point, others: List<Point>, slate: paper.Slate) {
  points = others + [first]
  view = View(points, slate.inside())
  expect points.all(point => slate.inside().grown(-padding).has(view.place(point)))
}
