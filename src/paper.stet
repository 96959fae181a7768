// Places on the slate, in micrometres from its top left corner.
import ./units

pub const mm = 1000

pub data Place { x: Int, y: Int }
pub data Rect { left: Int, top: Int, right: Int, bottom: Int } where left <= right and top <= bottom

pub fn Place.squared_distance(self, other: Place) -> Int {
  (@x - other.x) * (@x - other.x) + (@y - other.y) * (@y - other.y)
}

pub fn Rect.around(centre: Place, width: Int, height: Int) -> Rect {
  // The claims about figures rely on this to say what "centred" means.
  claim result.left + result.right == 2 * centre.x and result.top + result.bottom == 2 * centre.y
  claim (result.right - result.left - width).abs() <= 1
  claim (result.bottom - result.top - height).abs() <= 1

  Rect {
    left: centre.x - width / 2,
    top: centre.y - height / 2,
    right: centre.x + width / 2,
    bottom: centre.y + height / 2,
  }
}

pub fn Rect.width(self) -> Int { @right - @left }
pub fn Rect.height(self) -> Int { @bottom - @top }
pub fn Rect.centre(self) -> Place { Place { x: (@left + @right) / 2, y: (@top + @bottom) / 2 } }

pub fn Rect.grown(self, by: Int) -> Rect {
  Rect { left: @left - by, top: @top - by, right: @right + by, bottom: @bottom + by }
}

pub fn Rect.moved(self, by: Place) -> Rect {
  Rect { left: @left + by.x, top: @top + by.y, right: @right + by.x, bottom: @bottom + by.y }
}

// The claims about the chart share `holds` and `has` with the code, so each has its own.
pub fn Rect.holds(self, other: Rect) -> Bool {
  claim result
    == (@has(Place { x: other.left, y: other.top })
      and @has(Place { x: other.right, y: other.bottom }))

  @left <= other.left and other.right <= @right and @top <= other.top and other.bottom <= @bottom
}

pub fn Rect.has(self, place: Place) -> Bool {
  // A place is in the area if it's the area's nearest place to itself.
  claim result
    == (place == Place { x: place.x.clamp(@left, @right), y: place.y.clamp(@top, @bottom) })

  @left <= place.x <= @right and @top <= place.y <= @bottom
}

// Whether there's less than `gap` of clear space between the two, both across and down.
pub fn Rect.is_nearer(self, other: Rect, gap: Int) -> Bool {
  max(@left, other.left) - min(@right, other.right) < gap
    and max(@top, other.top) - min(@bottom, other.bottom) < gap
}

// Whether any of the straight line between two places is in the area.
pub fn Rect.meets_line(self, from: Place, to: Place) -> Bool {
  if max(from.x, to.x) < @left or @right < min(from.x, to.x) { return false }
  if max(from.y, to.y) < @top or @bottom < min(from.y, to.y) { return false }

  // Otherwise it only misses if all four corners are on one side of it.
  corners = [(@left, @top), (@right, @top), (@left, @bottom), (@right, @bottom)]
  sides = corners.map(((x, y)) => (to.x - from.x) * (y - from.y) - (to.y - from.y) * (x - from.x))
  not (sides.all(side => side > 0) or sides.all(side => side < 0))
}

// Returns a length in millimetres, which are the SVG's units.
pub fn mm_text(length: Int) -> Text { units.thousandths_text(length) }

// A side in millimetres, from a wrist slate to a wall chart.
type Side = Int where 70 <= it <= 2000

pub data Slate { width: Side, height: Side }

pub Slate is Shown {
  fn text(self) -> Text { "{@width}x{@height}" }
}

pub Slate is FromText {
  misfit = "must be a width and a height from 70 to 2,000 mm, such as 200x150"

  fn read(text: Str) -> Slate? {
    (width, height) = text.cut('x')
    Slate { width: try Side.of(try width.to_int()), height: try Side.of(try (try height).to_int()) }
  }
}

// Whether the area is on the slate, 5 mm or more from its edges.
pub spec fn Slate.holds(self, area: Rect) -> Bool {
  5000 <= area.left
    and area.right <= @width * 1000 - 5000
    and 5000 <= area.top
    and area.bottom <= @height * 1000 - 5000
}

// Returns the part that's drawn on. The margin is for trimming and sealing.
pub fn Slate.inside(self) -> Rect {
  Rect { left: 0, top: 0, right: @width * mm, bottom: @height * mm }.grown(-5 * mm)
}

expect Slate.read("100x150") == Slate { width: 100, height: 150 }
expect Slate.read(each("", "100", "100x", "69x100", "100x2001", "100x100x100")) is none
