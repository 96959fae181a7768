// Puts the dive sites on the chart: a dot at each, with its letter nearby.
import ./paper { Place, Rect, mm }
import ./sites

pub const dot_radius = 1300
pub const badge_font_size = 3200
pub const leader_width = 400

// A straight line, the leader, joins the dot to the middle of the letter's badge.
pub data Mark { at: Place, letter: Text, badge: Rect }

// The failure for sites that leave no room for their letters.
pub data Crowded {}

pub fn dot_area(at: Place) -> Rect { Rect.around(at, 2 * dot_radius, 2 * dot_radius) }

pub spec fn are_dots_of(areas: [Rect], marks: [Mark]) -> Bool {
  areas.size == marks.size and every i, mark in marks { areas[i] == dot_area(mark.at) }
}

pub fn Mark.leader_touches(self, area: Rect) -> Bool {
  area.grown(leader_width / 2).meets_line(@at, @badge.centre())
}

// A leader may start in a dot that overlaps its own, as long as it leads away.
fn Mark.leader_enters(self, dot: Place) -> Bool {
  end = @badge.centre()
  if not dot_area(dot).meets_line(@at, end) { return false }

  (x, y) = (end.x - @at.x, end.y - @at.y)
  ahead = (dot.x - @at.x) * x + (dot.y - @at.y) * y
  aside = (dot.x - @at.x) * y - (dot.y - @at.y) * x
  ahead > 0 and aside * aside < dot_radius * dot_radius * (x * x + y * y)
}

// Whether a diver can follow the leader to its own dot, with nothing in the way.
fn Mark.is_clear(self, dots: [Place], figures: [Rect], marks: [Mark]) -> Bool {
  not dots.any(dot => @leader_enters(dot))
    and not marks.any(other => other.badge != @badge and @leader_touches(other.badge))
    and not figures.any(figure => @leader_touches(figure))
}

pub fn unclear_letters(marks: [Mark], figures: [Rect]) -> List<Text> {
  dots = marks.map(mark => mark.at)
  marks.filter(mark => not mark.is_clear(dots, figures, marks)).map(mark => mark.letter)
}

// Whether `to` is `from`, moved no further than `reach`.
pub spec fn is_moved(from: Rect, to: Rect, reach: Int) -> Bool {
  (across, down) = (to.left - from.left, to.top - from.top)
  to.right == from.right + across
    and to.bottom == from.bottom + down
    and across * across + down * down <= reach * reach
}

// Finds room for each site's letter, clear of the dots, the figures and the other letters. Its
// leader is kept clear too, unless the site is hemmed in.
pub fn place(dots: [Place], figures: [Rect], frame: Rect) -> List<Mark> {
  // Each site's dot stays where it's given, and has its own letter, inside the frame.
  claim if succeeds {
    result.size == dots.size and every i, mark in result {
      mark.at == dots[i] and mark.letter == sites.letter(i) and frame.holds(mark.badge)
    }
  }

  // No letter covers a figure.
  claim if succeeds {
    every mark in result {
      every figure in figures { not figure.is_nearer(mark.badge, 0) }
    }
  }

  var taken = dots.map(dot_area) + figures, placed = List<Mark>()
  for index, at in dots {
    letter = sites.letter(index)
    wanted = Rect.around(at, badge_font_size * (letter.size * 95 + 30) / 100, 4 * mm)
    clear = nearest_room(wanted, taken, frame, room => {
      mark = Mark { at, letter, badge: room }
      mark.is_clear(dots, figures, placed) and not placed.any(other => other.leader_touches(room))
    })

    badge = clear else nearest_room(wanted, taken, frame, _ => true) else fail Crowded {}
    taken.push(badge)
    placed.push(Mark { at, letter, badge })
  }

  placed
}

const longest_move = 25 * mm

// Moves of whole half millimetres, shortest first.
pub const moves: List<Place> = list_moves()

fn list_moves() -> List<Place> {
  var all = List<Place>()
  for y in -longest_move..=longest_move by mm / 2 {
    for x in -longest_move..=longest_move by mm / 2 { all.push(Place { x, y }) }
  }

  all.sorted_by(move => move.x * move.x + move.y * move.y)
}

// Returns the area after the shortest move that leaves it in the frame, and half a millimetre clear
// of all that's taken, in a place that suits.
fn nearest_room(area: Rect, taken: [Rect], frame: Rect, suits: fn(Rect) -> Bool) -> Rect? {
  claim if result is some(room) {
    frame.holds(room) and not taken.any(other => other.is_nearer(room, mm / 2))
  }

  claim if result is some(room) { is_moved(area, room, longest_move) }

  for move in moves {
    if move.x * move.x + move.y * move.y > longest_move * longest_move { break }
    room = area.moved(move)
    if frame.holds(room) and not taken.any(other => other.is_nearer(room, mm / 2)) and suits(room) {
      return room
    }
  }

  none
}
