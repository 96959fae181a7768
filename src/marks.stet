// Puts the dive sites on the chart: a dot at each, with its letter nearby.
import ./moves { is_moved }
import ./paper { Place, Rect, mm }
import ./sites

pub const dot_radius = 1300
pub const badge_font_size = 3200
pub const leader_width = 400

// A straight line, the leader, joins the dot to the middle of the letter's badge.
pub data Mark { at: Place, letter: Text, badge: Rect }

// The failure for sites that leave no room for their letters.
pub data Crowded {}

pub fn dot_area(at: Place) -> Rect { Rect.around(at, 2 * dot_radius, 2 * dot_radius) }

pub spec fn are_dots_of(areas: [Rect], marks: [Mark]) -> Bool {
  areas.size == marks.size and every i, mark in marks { areas[i] == dot_area(mark.at) }
}

// Whether the place is under the round dot, with its white rim, or under the letter.
pub fn Mark.covers(self, spot: Place) -> Bool {
  @at.squared_distance(spot) <= dot_radius * dot_radius or @badge.has(spot)
}

pub fn Mark.leader_touches(self, area: Rect) -> Bool {
  area.grown(leader_width / 2).meets_line(@at, @badge.centre())
}

// A leader may start in a dot that overlaps its own, as long as it leads away.
fn Mark.leader_enters(self, dot: Place) -> Bool {
  end = @badge.centre()
  if not dot_area(dot).meets_line(@at, end) { return false }

  (x, y) = (end.x - @at.x, end.y - @at.y)
  ahead = (dot.x - @at.x) * x + (dot.y - @at.y) * y
  aside = (dot.x - @at.x) * y - (dot.y - @at.y) * x
  ahead > 0 and aside * aside < dot_radius * dot_radius * (x * x + y * y)
}

// Whether a diver can follow the leader to its own dot, with nothing in the way.
fn Mark.is_clear(self, dots: [Place], figures: [Rect], marks: [Mark]) -> Bool {
  not dots.any(dot => @leader_enters(dot))
    and not marks.any(other => other.badge != @badge and @leader_touches(other.badge))
    and not figures.any(figure => @leader_touches(figure))
}

pub fn unclear_letters(marks: [Mark], figures: [Rect]) -> List<Text> {
  dots = marks.map(mark => mark.at)
  marks.filter(mark => not mark.is_clear(dots, figures, marks)).map(mark => mark.letter)
}

// Whether each site's dot is where it's given, and has its own letter, in the frame and on no
// figure.
spec fn are_lettered(placed: [Mark], dots: [Place], figures: [Rect], frame: Rect) -> Bool {
  placed.size == dots.size and every i, mark in placed {
    mark.at == dots[i]
      and mark.letter == sites.letter(i)
      and frame.holds(mark.badge)
      and every figure in figures { not figure.is_nearer(mark.badge, 0) }
  }
}

// Finds room for each site's letter, clear of the dots, the figures and the other letters. It keeps
// off shoals, and its leader is kept clear too, unless the site is hemmed in.
pub fn place(
  dots: [Place],
  figures: [Rect],
  frame: Rect,
  hides_shoal: fn(Rect) -> Bool,
) -> List<Mark> {
  claim if succeeds { are_lettered(result, dots, figures, frame) }

  scene = Scene { dots, figures, frame }
  scene.letter_in_turn([:off_shoals, :clear_leaders, :any_room], hides_shoal) catch Crowded(_) {
    // A letter that kept off a shoal may have taken the only room for a later one.
    placed = scene.letter_in_turn([:clear_leaders, :any_room], hides_shoal)
    scene.move_off_shoals(placed, hides_shoal)
  }
}

// What the letters have to fit around.
data Scene { dots: [Place], figures: [Rect], frame: Rect }

// What a letter asks of its room, besides covering nothing else. Each asks less than the one
// before, so room that's off shoals has clear leaders too.
type Demand = off_shoals | clear_leaders | any_room

fn Scene.letter_in_turn(self, demands: [Demand], hides_shoal: fn(Rect) -> Bool) -> List<Mark> {
  claim if succeeds { are_lettered(result, @dots, @figures, @frame) }

  var placed = List<Mark>()
  for index, at in @dots {
    letter = sites.letter(index)
    badge = @room(at, letter, placed, demands, hides_shoal) else fail Crowded {}
    placed.push(Mark { at, letter, badge })
  }

  placed
}

// Moves letters off shoals, into the room that the others have left. One move can make room for
// another.
fn Scene.move_off_shoals(
  self,
  take placed: List<Mark>,
  hides_shoal: fn(Rect) -> Bool,
) -> List<Mark> {
  proved require are_lettered(placed, @dots, @figures, @frame)
  claim are_lettered(result, @dots, @figures, @frame)

  var is_settled = false
  while not is_settled {
    is_settled = true
    for index in 0..placed.size {
      mark = placed[index]
      if not hides_shoal(mark.badge) { continue }
      others = placed[..index] + placed[index + 1..]
      if @room(mark.at, mark.letter, others, [:off_shoals], hides_shoal) is some(room) {
        placed[index].badge = room
        is_settled = false
      }
    }
  }

  placed
}

// Returns the nearest room for a letter that covers nothing else, by the first of the demands that
// can be met.
fn Scene.room(
  self,
  at: Place,
  letter: Str,
  others: [Mark],
  demands: [Demand],
  hides_shoal: fn(Rect) -> Bool,
) -> Rect? {
  claim if result is some(room) {
    @frame.holds(room) and every figure in @figures { not figure.is_nearer(room, 0) }
  }

  on_dot = Rect.around(at, badge_font_size * (letter.size * 95 + 30) / 100, 4 * mm)
  taken = @dots.map(dot_area) + @figures + others.map(other => other.badge)
  for demand in demands {
    found = nearest_room(on_dot, taken, @frame, badge => match demand {
      :off_shoals =>
        not hides_shoal(badge) and @keeps_leaders_clear(Mark { at, letter, badge }, others)
      :clear_leaders => @keeps_leaders_clear(Mark { at, letter, badge }, others)
      :any_room => true
    })

    if found is not none { return found }
  }

  none
}

// Whether the mark has a clear leader, and blocks no other.
fn Scene.keeps_leaders_clear(self, mark: Mark, others: [Mark]) -> Bool {
  mark.is_clear(@dots, @figures, others)
    and not others.any(other => other.leader_touches(mark.badge))
}

const longest_move = 25 * mm
const letter_moves: List<Place> = moves.within(longest_move)

// Returns the area after the shortest move that leaves it in the frame, and half a millimetre clear
// of all that's taken, in a place that suits.
fn nearest_room(area: Rect, taken: [Rect], frame: Rect, suits: fn(Rect) -> Bool) -> Rect? {
  claim if result is some(room) {
    frame.holds(room) and not taken.any(other => other.is_nearer(room, mm / 2))
  }

  claim if result is some(room) { is_moved(area, room, longest_move) }

  for move in letter_moves {
    room = area.moved(move)
    if frame.holds(room) and not taken.any(other => other.is_nearer(room, mm / 2)) and suits(room) {
      return room
    }
  }

  none
}
