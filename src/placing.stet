// Gives out the slate's space to depth figures, shallowest first, and moves them off sites' dots.
import ./figures { Figure }
import ./moves { is_moved }
import ./paper { Place, Rect, mm }
import ./units { Depth }

// A sounding's bid for space: where it was taken, and the area that its figure would cover
// unless it moved.
pub data Bid { at: Place, area: Rect, depth: Depth }

// Figures compete if there's less clear space than this between them.
const clearance = 7 * mm

// How far a figure may move to clear a dot.
const longest_step = 6 * mm
const steps: List<Place> = moves.within(longest_step)

pub spec fn compete(a: Rect, b: Rect) -> Bool {
  not (a.right + clearance <= b.left
    or b.right + clearance <= a.left
    or a.bottom + clearance <= b.top
    or b.bottom + clearance <= a.top)
}

// Whether a bid's area covers a dot, and `room` is a place that its figure could move to: in the
// frame, off every dot, and up to 6 mm away in whole half millimetres.
spec fn may_step_to(bid_area: Rect, room: Rect, dots: [Rect], frame: Rect) -> Bool {
  dots.any(dot => dot.is_nearer(bid_area, 0))
    and is_moved(bid_area, room, 6 * mm)
    and (room.left - bid_area.left) % 500 == 0
    and (room.top - bid_area.top) % 500 == 0
    and frame.holds(room)
    and not dots.any(dot => dot.is_nearer(room, 0))
}

// Whether a bid's figure may have the area. It's only moved to clear a dot.
spec fn may_have(bid_area: Rect, area: Rect, dots: [Rect], frame: Rect) -> Bool {
  area == bid_area or may_step_to(bid_area, area, dots, frame)
}

spec fn is_crowded(area: Rect, kept: [Figure]) -> Bool {
  any figure in kept { compete(figure.area, area) }
}

// Whether a figure that's at least as shallow as `depth` competes for the area.
spec fn is_taken(area: Rect, depth: Depth, chosen: [Figure]) -> Bool {
  any figure in chosen { figure.depth <= depth and compete(figure.area, area) }
}

// Whether a figure that has to step off a dot got one of the places that it could move to, or every
// one of them is taken.
pub spec fn had_every_chance(
  bid_area: Rect,
  depth: Depth,
  chosen: [Figure],
  dots: [Rect],
  frame: Rect,
) -> Bool {
  any figure in chosen {
    figure.depth <= depth and may_step_to(bid_area, figure.area, dots, frame)
  }
    or every room: Rect {
      if may_step_to(bid_area, room, dots, frame) { is_taken(room, depth, chosen) }
    }
}

// `dots` are the areas of the sites' dots, which a figure steps aside from, within `frame`.
pub fn choose(bids: [Bid], dots: [Rect], frame: Rect) -> List<Figure> {
  // Figures never crowd each other.
  claim every j in 0..result.size {
    every i in 0..j { not compete(result[i].area, result[j].area) }
  }

  // A sounding only loses its space to a figure that's at least as shallow.
  claim every bid in bids {
    any area: Rect {
      may_have(bid.area, area, dots, frame) and is_taken(area, bid.depth, result)
    }
  }

  claim every bid in bids { had_every_chance(bid.area, bid.depth, result, dots, frame) }

  // No figure is printed over a sounding that's shallower than it says.
  claim every figure in result {
    every bid in bids {
      if figure.area.has(bid.at) { figure.depth <= bid.depth }
    }
  }

  // Each figure is where a sounding bid for it, or has stepped from there to clear a dot.
  claim every figure in result {
    any bid in bids { may_have(bid.area, figure.area, dots, frame) }
  }

  // Each figure is a real depth, from that place.
  claim every figure in result {
    any bid in bids {
      bid.depth == figure.depth
        and (may_have(bid.area, figure.area, dots, frame) or figure.area.has(bid.at))
    }
  }

  winners(bids, dots, frame)
    .map(winner => Figure { area: winner.area, depth: least_under(winner, bids) })
}

// Gives out the space, shallowest first.
fn winners(bids: [Bid], dots: [Rect], frame: Rect) -> List<Figure> {
  claim every j in 0..result.size {
    every i in 0..j { not compete(result[i].area, result[j].area) }
  }

  claim every bid in bids {
    any area: Rect {
      may_have(bid.area, area, dots, frame) and is_taken(area, bid.depth, result)
    }
  }

  claim every bid in bids { had_every_chance(bid.area, bid.depth, result, dots, frame) }

  claim every winner in result {
    any bid in bids {
      bid.depth == winner.depth and may_have(bid.area, winner.area, dots, frame)
    }
  }

  var queue = copy bids
  queue.sort_by_int(bid => bid.depth)
  var kept = List<Figure>()
  for at, bid in queue {
    invariant every winner in kept {
      every i in at..queue.size { winner.depth <= queue[i].depth }
    }

    invariant every i in 0..at {
      any area: Rect {
        may_have(queue[i].area, area, dots, frame) and is_taken(area, queue[i].depth, kept)
      }
    }

    invariant every i in 0..at {
      had_every_chance(queue[i].area, queue[i].depth, kept, dots, frame)
    }

    if room_for(bid.area, kept, dots, frame) is some(area) {
      kept.push(Figure { area, depth: bid.depth })
    }
  }

  kept
}

// A winner can lie over a shallower sounding, which lost to a still shallower one further off.
// Printing the winner's own depth there would hide it.
fn least_under(winner: Figure, bids: [Bid]) -> Depth {
  claim result <= winner.depth
  claim every other in bids {
    if winner.area.has(other.at) { result <= other.depth }
  }

  claim result == winner.depth
    or any other in bids { winner.area.has(other.at) and other.depth == result }

  var least = winner.depth
  for other in bids {
    if winner.area.has(other.at) { least = min(least, other.depth) }
  }

  least
}

// Returns where a figure goes, or none if it has lost its space. It stays where it is if it's on no
// dot, or if no place is clear of them.
fn room_for(bid_area: Rect, kept: [Figure], dots: [Rect], frame: Rect) -> Rect? {
  claim if result is some(area) {
    may_have(bid_area, area, dots, frame) and not is_crowded(area, kept)
  }

  claim if result is none {
    any area: Rect {
      may_have(bid_area, area, dots, frame) and is_crowded(area, kept)
    }
  }

  claim every room: Rect {
    if may_step_to(bid_area, room, dots, frame) {
      if result is some(area) {
        may_step_to(bid_area, area, dots, frame)
      } else {
        is_crowded(room, kept)
      }
    }
  }

  if not is_on_dot(bid_area, dots) {
    return if is_free(bid_area, kept) { bid_area } else { none }
  }

  rivals = rivals_of(bid_area, kept)
  if is_free(bid_area, rivals) and not can_clear_dots(bid_area, dots, frame) { return bid_area }

  step_aside(bid_area, rivals, dots, frame)
}

// Returns the figures that could compete with one that steps aside. A boat at anchor under a dot
// has every reading try every place, which would be slow against all the figures on the slate.
fn rivals_of(bid_area: Rect, kept: [Figure]) -> List<Figure> {
  claim every room: Rect {
    if is_moved(bid_area, room, 6 * mm) { is_crowded(room, result) == is_crowded(room, kept) }
  }

  prove every room: Rect {
    if is_moved(bid_area, room, 6 * mm) {
      (room.left - bid_area.left).abs() <= 6 * mm and (room.top - bid_area.top).abs() <= 6 * mm
    }
  }

  kept.filter(figure => figure.area.is_nearer(bid_area, clearance + longest_step))
}

fn is_free(area: Rect, kept: [Figure]) -> Bool {
  claim result == not is_crowded(area, kept)

  not kept.any(figure => figure.area.is_nearer(area, clearance))
}

fn is_on_dot(area: Rect, dots: [Rect]) -> Bool { dots.any(dot => dot.is_nearer(area, 0)) }

// Whether a figure would have any place to step to, if it had the slate to itself.
fn can_clear_dots(bid_area: Rect, dots: [Rect], frame: Rect) -> Bool {
  proved require is_on_dot(bid_area, dots)
  claim result == any room: Rect { may_step_to(bid_area, room, dots, frame) }

  in_reach = dots.filter(dot => dot.is_nearer(bid_area, longest_step))
  for step in steps {
    room = bid_area.moved(step)
    if frame.holds(room) and not is_on_dot(room, in_reach) {
      prove may_step_to(bid_area, room, dots, frame)
      return true
    }
  }

  prove every room: Rect { not may_step_to(bid_area, room, dots, frame) } by {
    steps_are_complete((room.left - bid_area.left) / 500, (room.top - bid_area.top) / 500)
  }

  false
}

// Moves a figure off the dots that it covers, to the nearest place that's free. A site is often on
// the shallowest spot, and a diver needs both.
fn step_aside(bid_area: Rect, kept: [Figure], dots: [Rect], frame: Rect) -> Rect? {
  proved require is_on_dot(bid_area, dots)
  claim if result is some(room) {
    may_step_to(bid_area, room, dots, frame) and not is_crowded(room, kept)
  }

  claim if result is none {
    every room: Rect {
      if may_step_to(bid_area, room, dots, frame) { is_crowded(room, kept) }
    }
  }

  in_reach = dots.filter(dot => dot.is_nearer(bid_area, longest_step))
  for step in steps {
    room = bid_area.moved(step)
    if is_free(room, kept) and frame.holds(room) and not is_on_dot(room, in_reach) { return room }
  }

  prove every room: Rect {
    if may_step_to(bid_area, room, dots, frame) { is_crowded(room, kept) }
  } by {
    steps_are_complete((room.left - bid_area.left) / 500, (room.top - bid_area.top) / 500)
  }

  none
}

proof fn steps_are_complete(across: Int, down: Int) {
  require across * across + down * down <= 144
  claim any step in steps { step.x == 500 * across and step.y == 500 * down }

  prove every x in -12..=12 {
    every y in -12..=12 {
      if x * x + y * y <= 144 {
        any step in steps { step.x == 500 * x and step.y == 500 * y }
      }
    }
  }
}
