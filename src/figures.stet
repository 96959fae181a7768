// Chooses which depths are printed as figures.
import ./paper { Place, Rect, mm }
import ./placing { may_have, may_step_to, room_for }
import ./units { Depth }

// A sounding's bid for space: where it was taken, and the area that its figure would cover.
pub data Candidate { at: Place, area: Rect, depth: Depth }

pub data Figure { area: Rect, depth: Depth }

// Figures compete if there's less clear space than this between them.
pub const clearance = 7 * mm

pub const font_size = 3 * mm
pub const height = 2850

pub spec fn compete(a: Rect, b: Rect) -> Bool {
  not (a.right + clearance <= b.left
    or b.right + clearance <= a.left
    or a.bottom + clearance <= b.top
    or b.bottom + clearance <= a.top)
}

// Whether a figure that's at least as shallow as `depth` competes for the area.
pub spec fn is_taken(area: Rect, depth: Depth, chosen: [Figure]) -> Bool {
  any figure in chosen { figure.depth <= depth and compete(figure.area, area) }
}

// Whether a figure that has to step off a dot got one of the places that it could move to, or every
// one of them is taken.
pub spec fn had_every_chance(
  wanted: Rect,
  depth: Depth,
  chosen: [Figure],
  dots: [Rect],
  frame: Rect,
) -> Bool {
  any figure in chosen {
    figure.depth <= depth and may_step_to(wanted, figure.area, dots, frame)
  }
    or every room: Rect {
      if may_step_to(wanted, room, dots, frame) { is_taken(room, depth, chosen) }
    }
}

// `dots` are the areas of the sites' dots, which a figure steps aside from, within `frame`.
pub fn choose(candidates: [Candidate], dots: [Rect], frame: Rect) -> List<Figure> {
  // Figures never crowd each other.
  claim every j in 0..result.size {
    every i in 0..j { not compete(result[i].area, result[j].area) }
  }

  // A sounding only loses its space to a figure that's at least as shallow.
  claim every candidate in candidates {
    any area: Rect {
      may_have(candidate.area, area, dots, frame) and is_taken(area, candidate.depth, result)
    }
  }

  claim every candidate in candidates {
    had_every_chance(candidate.area, candidate.depth, result, dots, frame)
  }

  // No figure is printed over a sounding that's shallower than it says.
  claim every figure in result {
    every candidate in candidates {
      if figure.area.has(candidate.at) { figure.depth <= candidate.depth }
    }
  }

  // Each figure has an area that a sounding bid for.
  claim every figure in result {
    any candidate in candidates { may_have(candidate.area, figure.area, dots, frame) }
  }

  // Each figure is a real depth, from that place.
  claim every figure in result {
    any candidate in candidates {
      candidate.depth == figure.depth
        and (may_have(candidate.area, figure.area, dots, frame) or figure.area.has(candidate.at))
    }
  }

  winners(candidates, dots, frame)
    .map(winner => Figure { area: winner.area, depth: least_under(winner, candidates) })
}

// Gives out the space, shallowest first.
fn winners(candidates: [Candidate], dots: [Rect], frame: Rect) -> List<Figure> {
  claim every j in 0..result.size {
    every i in 0..j { not compete(result[i].area, result[j].area) }
  }

  claim every candidate in candidates {
    any area: Rect {
      may_have(candidate.area, area, dots, frame) and is_taken(area, candidate.depth, result)
    }
  }

  claim every candidate in candidates {
    had_every_chance(candidate.area, candidate.depth, result, dots, frame)
  }

  claim every winner in result {
    any candidate in candidates {
      candidate.depth == winner.depth and may_have(candidate.area, winner.area, dots, frame)
    }
  }

  var queue = copy candidates
  queue.sort_by_int(candidate => candidate.depth)
  var kept = List<Figure>()
  for at, candidate in queue {
    invariant every winner in kept {
      every i in at..queue.size { winner.depth <= queue[i].depth }
    }

    invariant every i in 0..at {
      any area: Rect {
        may_have(queue[i].area, area, dots, frame) and is_taken(area, queue[i].depth, kept)
      }
    }

    invariant every i in 0..at {
      had_every_chance(queue[i].area, queue[i].depth, kept, dots, frame)
    }

    if room_for(candidate.area, kept, dots, frame) is some(area) {
      kept.push(Figure { area, depth: candidate.depth })
    }
  }

  kept
}

// A winner can lie over a shallower sounding, which lost to a still shallower one further off.
// Printing the winner's own depth there would hide it.
fn least_under(winner: Figure, candidates: [Candidate]) -> Depth {
  claim result <= winner.depth
  claim every other in candidates {
    if winner.area.has(other.at) { result <= other.depth }
  }

  claim result == winner.depth
    or any other in candidates { winner.area.has(other.at) and other.depth == result }

  var least = winner.depth
  for other in candidates {
    if winner.area.has(other.at) { least = min(least, other.depth) }
  }

  least
}

pub type Tenths = Decimal(1)

// Returns a depth in metres, as it's printed.
pub fn rounded(depth: Depth) -> Tenths {
  // It's never deeper than the sounding, and less than 10 cm shallower.
  claim depth - 100 < result.units * 100 <= depth

  Tenths.units(depth.floor_div(100))
}

// Returns the area that a number covers, in Helvetica or a font as narrow.
pub fn area_of(number: Str, centre: Place, size: Int = font_size) -> Rect {
  narrow = number.bytes.count(byte => not byte.is_digit())
  width = size * (56 * (number.size - narrow) + 33 * narrow + 20) / 100
  Rect.around(centre, width, size * 95 / 100)
}

// Returns the width of a depth's figure: that of its digits, its point, any sign, and a margin.
pub spec fn width_of(depth: Int) -> Int {
  metres = depth.floor_div(100).abs() / 10
  digits = if metres < 10 {
    2
  } else if metres < 100 {
    3
  } else if metres < 1000 {
    4
  } else if metres < 10_000 {
    5
  } else {
    6
  }

  1680 * digits + 990 + (if depth < 0 { 990 } else { 0 }) + 600
}

// Returns the area that a depth's figure covers.
fn depth_area(depth: Depth, centre: Place) -> Rect {
  claim result == Rect.around(centre, width_of(depth), height)

  area_of(rounded(depth).text(), centre)
}

// Returns the width that has room for the figure of any depth from `least` to `greatest`.
pub fn width_for(least: Depth, greatest: Depth) -> Int {
  claim result == max(width_of(least), width_of(greatest))
  claim every depth in least..=greatest { width_of(depth) <= result }

  origin = Place { x: 0, y: 0 }
  max(depth_area(least, origin).width(), depth_area(greatest, origin).width())
}

// Returns the area that the figure's own number covers, in the middle of the area that it won.
pub fn Figure.printed_area(self) -> Rect {
  claim result.right - result.left == width_of(@depth) and result.bottom - result.top == height
  claim if @has_room() { @area.holds(result) }

  depth_area(@depth, @area.centre())
}

pub spec fn Figure.has_room(self) -> Bool {
  width_of(@depth) <= @area.right - @area.left and height <= @area.bottom - @area.top
}
