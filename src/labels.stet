// Labels contours with their depths, in the space that the figures and sites have left.
import ./contours { Contour }
import ./cut { Spot }
import ./figures
import ./marks { Mark }
import ./paper { Place, Rect, mm }
import ./plane { Point }
import ./units { metres_text }
import ./view { View }

pub const font_size = 2400

// The least distance between two labels of one depth.
const spacing = 55 * mm

// How far a label keeps from the ends of its line, so that it can't swallow a short one.
const end_clearance = 6 * mm

// Lines are followed in steps no longer than this, and it's the size of the cells that they mark.
const stride = mm / 2

pub data Label { level: Int, area: Rect }

// A label touches no contour but its own, so there's no doubt which one it names.
pub fn place(contours: [Contour], taken: [Rect], lettered: [Mark], view: View) -> List<Label> {
  var cells = Map<(Int, Int), Cell>()
  for index, contour in contours {
    for at in walk(contour, view) {
      edit cell = cells.get_or_insert((at.x / stride, at.y / stride), :only(index))
      if cell != :only(index) { cell = :several }
    }
  }

  var placed = List<Label>()
  for index, contour in contours {
    for at in away_from_ends(walk(contour, view)) {
      area = figures.area_of(metres_text(contour.level), at, font_size).grown(400)
      label = Label { level: contour.level, area }
      if touches_only(index, area, cells)
          and not placed.any(
            other => other.area.is_nearer(
              area,
              if other.level == label.level { spacing } else { mm },
            )
          )
          and not taken.any(other => other.is_nearer(area, mm))
          and not lettered.any(mark => mark.leader_touches(area)) {
        placed.push(label)
      }
    }
  }

  placed
}

// Which contours pass through a small square of the slate.
type Cell = only(contour: Int) | several

fn touches_only(contour: Int, label: Rect, cells: Map<(Int, Int), Cell>) -> Bool {
  area = label.grown(stride)
  for x in area.left / stride..=area.right / stride {
    for y in area.top / stride..=area.bottom / stride {
      if cells.get((x, y)) is some(cell) and cell != :only(contour) { return false }
    }
  }

  true
}

// Returns places along a contour, about a stride apart.
fn walk(contour: Contour, view: View) -> List<Place> {
  var places: List<Place> = [on_slate(contour.line[0], view)]
  for spot in contour.line {
    (from, to) = (places[places.size - 1], on_slate(spot, view))
    length = max((to.x - from.x).abs(), (to.y - from.y).abs())
    for done in stride..=length by stride {
      places.push(Place {
        x: from.x + (to.x - from.x) * done / length,
        y: from.y + (to.y - from.y) * done / length,
      })
    }
  }

  places
}

fn away_from_ends(places: [Place]) -> List<Place> {
  skipped = end_clearance / stride
  if places.size > 2 * skipped { copy places[skipped..places.size - skipped] } else { [] }
}

fn on_slate(spot: Spot, view: View) -> Place {
  view.place(Point { x: spot.x / cut.steps, y: spot.y / cut.steps })
}
