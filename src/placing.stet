// Finds a place for one figure, among the sites' dots and the figures that came before it.
import ./figures { Figure, clearance, compete }
import ./moves { is_moved }
import ./paper { Place, Rect, mm }

// How far a figure may move to clear a dot.
const longest_step = 6 * mm
const steps: List<Place> = moves.within(longest_step)

// Whether the figure covers a dot, and `room` is a place that it could move to: in the frame, off
// every dot, and up to 6 mm away in whole half millimetres.
pub spec fn may_step_to(figure: Rect, room: Rect, dots: [Rect], frame: Rect) -> Bool {
  dots.any(dot => dot.is_nearer(figure, 0))
    and is_moved(figure, room, 6 * mm)
    and (room.left - figure.left) % 500 == 0
    and (room.top - figure.top) % 500 == 0
    and frame.holds(room)
    and not dots.any(dot => dot.is_nearer(room, 0))
}

// Whether a figure may have the area. It's only moved to clear a dot.
pub spec fn may_have(wanted: Rect, area: Rect, dots: [Rect], frame: Rect) -> Bool {
  area == wanted or may_step_to(wanted, area, dots, frame)
}

spec fn is_crowded(area: Rect, kept: [Figure]) -> Bool {
  any figure in kept { compete(figure.area, area) }
}

// Returns where a figure goes, or none if it has lost its space. It stays where it is if it's on no
// dot, or if no place is clear of them.
pub fn room_for(wanted: Rect, kept: [Figure], dots: [Rect], frame: Rect) -> Rect? {
  claim if result is some(area) {
    may_have(wanted, area, dots, frame) and not is_crowded(area, kept)
  }

  claim if result is none {
    any area: Rect {
      may_have(wanted, area, dots, frame) and is_crowded(area, kept)
    }
  }

  claim every room: Rect {
    if may_step_to(wanted, room, dots, frame) {
      if result is some(area) {
        may_step_to(wanted, area, dots, frame)
      } else {
        is_crowded(room, kept)
      }
    }
  }

  if not is_on_dot(wanted, dots) {
    return if is_free(wanted, kept) { wanted } else { none }
  }

  rivals = rivals_of(wanted, kept)
  if is_free(wanted, rivals) and step_aside(wanted, [], dots, frame) is none { return wanted }

  step_aside(wanted, rivals, dots, frame)
}

// Returns the figures that could compete with one that steps aside. A boat at anchor under a dot
// has every reading try every place, which would be slow against all the figures on the slate.
fn rivals_of(wanted: Rect, kept: [Figure]) -> List<Figure> {
  claim every room: Rect {
    if is_moved(wanted, room, 6 * mm) { is_crowded(room, result) == is_crowded(room, kept) }
  }

  prove every room: Rect {
    if is_moved(wanted, room, 6 * mm) {
      (room.left - wanted.left).abs() <= 6 * mm and (room.top - wanted.top).abs() <= 6 * mm
    }
  }

  kept.filter(figure => figure.area.is_nearer(wanted, clearance + longest_step))
}

fn is_free(area: Rect, kept: [Figure]) -> Bool {
  claim result == not is_crowded(area, kept)

  not kept.any(figure => figure.area.is_nearer(area, clearance))
}

fn is_on_dot(figure: Rect, dots: [Rect]) -> Bool { dots.any(dot => dot.is_nearer(figure, 0)) }

// Moves a figure off the dots that it covers, to the nearest place that's free. A site is often on
// the shallowest spot, and a diver needs both.
fn step_aside(figure: Rect, kept: [Figure], dots: [Rect], frame: Rect) -> Rect? {
  proved require is_on_dot(figure, dots)
  claim if result is some(room) {
    may_step_to(figure, room, dots, frame) and not is_crowded(room, kept)
  }

  claim if result is none {
    every room: Rect {
      if may_step_to(figure, room, dots, frame) { is_crowded(room, kept) }
    }
  }

  in_reach = dots.filter(dot => dot.is_nearer(figure, longest_step))
  for step in steps {
    room = figure.moved(step)
    if is_free(room, kept) and frame.holds(room) and not is_on_dot(room, in_reach) { return room }
  }

  prove every room: Rect {
    if may_step_to(figure, room, dots, frame) { is_crowded(room, kept) }
  } by {
    steps_are_complete((room.left - figure.left) / 500, (room.top - figure.top) / 500)
  }

  none
}

proof fn steps_are_complete(across: Int, down: Int) {
  require across * across + down * down <= 144
  claim any step in steps { step.x == 500 * across and step.y == 500 * down }

  prove every x in -12..=12 {
    every y in -12..=12 {
      if x * x + y * y <= 144 {
        any step in steps { step.x == 500 * x and step.y == 500 * y }
      }
    }
  }
}
