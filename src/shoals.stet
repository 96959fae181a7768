// Finds the shoals: the soundings whose nearest figure says that the water is over 2 m deeper.
import ./figures { Figure }
import ./marks { Mark }
import ./paper { Place, Rect, mm }
import ./seabed { Seabed }
import ./survey { Sounding }
import ./view { View }

// A letter tries thousands of places, so the shoals are also kept by small squares of the slate.
const cell_side = mm

pub type Shoals {
  pub readonly soundings: List<Sounding>,
  places_by_cell: Map<(Int, Int), List<Place>>,
}

pub fn Shoals.new(charted: [Sounding], chosen: [Figure], view: View) -> Shoals {
  numbers = chosen.map(Number.of).sorted_by(number => number.at.x)
  soundings = charted.filter(sounding => {
    nearest(view.place(sounding.at), numbers) is some(number)
      and number.depth > sounding.depth + 2000
  })

  var places_by_cell = Map<(Int, Int), List<Place>>()
  for sounding in soundings {
    at = view.place(sounding.at)
    places_by_cell.get_or_insert((at.x / cell_side, at.y / cell_side), []).push(at)
  }

  Shoals { soundings, places_by_cell }
}

pub fn Shoals.any_under(self, area: Rect) -> Bool {
  for x in area.left / cell_side..=area.right / cell_side {
    for y in area.top / cell_side..=area.bottom / cell_side {
      if @places_by_cell.get((x, y)) is some(places) and places.any(at => area.has(at)) {
        return true
      }
    }
  }

  false
}

// Returns the shoals that are under a site's dot or letter, or have no triangle for their contours.
pub fn Shoals.hidden(self, lettered: [Mark], bed: Seabed, view: View) -> List<Sounding> {
  unjoined = bed.unjoined(@soundings.map(sounding => sounding.at))
  @soundings.filter(sounding => {
    at = view.place(sounding.at)
    unjoined.has(sounding.at) or lettered.any(mark => mark.covers(at))
  })
}

// A figure as a diver reads it: its centre, and its depth after rounding.
data Number { at: Place, depth: Int }

fn Number.of(figure: Figure) -> Number {
  Number { at: figure.area.centre(), depth: figures.rounded(figure.depth).units * 100 }
}

// Whether a diver at `place` goes by this number rather than the other. A tie goes to the deeper.
fn Number.beats(self, other: Number, place: Place) -> Bool {
  (own, others) = (@at.squared_distance(place), other.at.squared_distance(place))
  own < others or (own == others and @depth > other.depth)
}

// The numbers are in order from left to right. It searches outward each way, until they're further
// across than the best is away.
fn nearest(place: Place, numbers: [Number]) -> Number? {
  start = numbers.partition_point(number => number.at.x < place.x)
  var best = try numbers.first()
  for number in numbers[start..] {
    if (number.at.x - place.x).pow(2) > best.at.squared_distance(place) { break }
    if number.beats(best, place) { best = number }
  }

  for number in reverse numbers[..start] {
    if (number.at.x - place.x).pow(2) > best.at.squared_distance(place) { break }
    if number.beats(best, place) { best = number }
  }

  best
}
