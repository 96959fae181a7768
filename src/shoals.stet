// Finds the shoals: the soundings whose nearest figure says that the water is over 2 m deeper.
import ./figures { Figure }
import ./marks { Mark }
import ./paper { Place, Rect, mm }
import ./seabed { Seabed }
import ./survey { Sounding }
import ./view { View }

spec fn squared_distance(a: Place, b: Place) -> Int {
  (a.x - b.x) * (a.x - b.x) + (a.y - b.y) * (a.y - b.y)
}

// Whether a figure says over 2 m deeper than the sounding, and no other figure is nearer.
pub spec fn is_shoal(sounding: Sounding, chosen: [Figure], view: View) -> Bool {
  at = view.place(sounding.at)
  any figure in chosen {
    figure.depth.floor_div(100) * 100 - sounding.depth > 2000 and every other in chosen {
      squared_distance(figure.area.centre(), at) <= squared_distance(other.area.centre(), at)
    }
  }
}

// Whether the sounding is under a site's dot or letter, or is at a corner of no triangle.
pub spec fn is_hidden(sounding: Sounding, lettered: [Mark], bed: Seabed, view: View) -> Bool {
  at = view.place(sounding.at)
  any mark in lettered {
    squared_distance(mark.at, at) <= 1300 * 1300 or mark.badge.has(at)
  } or every triangle in bed.triangles { not triangle.has_corner(sounding.at) }
}

// A letter tries thousands of places, so the shoals are also kept by small squares of the slate.
const cell_side = mm

pub type Shoals {
  pub readonly soundings: List<Sounding>,
  places_by_cell: Map<(Int, Int), List<Place>>,
}

pub fn Shoals.new(charted: [Sounding], chosen: [Figure], view: View) -> Shoals {
  claim every sounding: Sounding {
    result.soundings.has(sounding) == (charted.has(sounding) and is_shoal(sounding, chosen, view))
  }

  sorted = chosen.sorted_by(figure => figure.area.centre().x)
  prove every sounding: Sounding {
    is_shoal(sounding, sorted, view) == is_shoal(sounding, chosen, view)
  }

  soundings = charted.filter(sounding => is_overstated(sounding, sorted, view))
  var places_by_cell = Map<(Int, Int), List<Place>>()
  for sounding in soundings {
    at = view.place(sounding.at)
    places_by_cell.get_or_insert((at.x / cell_side, at.y / cell_side), []).push(at)
  }

  Shoals { soundings, places_by_cell }
}

pub fn Shoals.any_under(self, area: Rect) -> Bool {
  for x in area.left / cell_side..=area.right / cell_side {
    for y in area.top / cell_side..=area.bottom / cell_side {
      if @places_by_cell.get((x, y)) is some(places) and places.any(at => area.has(at)) {
        return true
      }
    }
  }

  false
}

// Returns the shoals that are under a site's dot or letter, or have no triangle for their contours.
pub fn Shoals.hidden(self, lettered: [Mark], bed: Seabed, view: View) -> List<Sounding> {
  claim every sounding: Sounding {
    result.has(sounding) == (@soundings.has(sounding) and is_hidden(sounding, lettered, bed, view))
  }

  unjoined = bed.unjoined(@soundings.map(sounding => sounding.at))
  @soundings.filter(sounding => {
    at = view.place(sounding.at)
    unjoined.has(sounding.at) or lettered.any(mark => mark.covers(at))
  })
}

spec fn are_left_to_right(sorted: [Figure]) -> Bool {
  every j in 0..sorted.size {
    every i in 0..j { sorted[i].area.centre().x <= sorted[j].area.centre().x }
  }
}

fn is_overstated(sounding: Sounding, sorted: [Figure], view: View) -> Bool {
  proved require are_left_to_right(sorted)
  claim result == is_shoal(sounding, sorted, view)

  nearest(view.place(sounding.at), sorted) is some(figure)
    and figures.rounded(figure.depth).units * 100 > sounding.depth + 2000
}

// Whether a diver at `place` may go by this figure rather than the other. A tie goes to the deeper.
spec fn is_as_good(figure: Figure, other: Figure, place: Place) -> Bool {
  (own, others) =
    (squared_distance(figure.area.centre(), place), squared_distance(other.area.centre(), place))
  own < others or (own == others and figure.depth >= other.depth)
}

fn beats(figure: Figure, other: Figure, place: Place) -> Bool {
  claim result == not is_as_good(other, figure, place)

  (figure.area.centre().squared_distance(place), -figure.depth)
    < (other.area.centre().squared_distance(place), -other.depth)
}

// Searches outward each way, until the figures are further across than the best is away.
fn nearest(place: Place, sorted: [Figure]) -> Figure? {
  proved require are_left_to_right(sorted)
  claim (result is none) == sorted.is_empty()
  claim if result is some(found) {
    sorted.has(found) and every other in sorted { is_as_good(found, other, place) }
  }

  start = sorted.partition_point(figure => figure.area.centre().x < place.x)
  var best = try sorted.first()
  for index in start..sorted.size {
    invariant sorted.has(best) and every i in start..index { is_as_good(best, sorted[i], place) }

    across = sorted[index].area.centre().x - place.x
    if across * across > best.area.centre().squared_distance(place) {
      prove every i in index..sorted.size { is_as_good(best, sorted[i], place) } by {
        is_further(sorted[i].area.centre(), place, across)
      }

      break
    }

    if beats(sorted[index], best, place) { best = sorted[index] }
  }

  for index in reverse 0..start {
    invariant sorted.has(best)
      and every i in index..sorted.size { is_as_good(best, sorted[i], place) }

    across = place.x - sorted[index].area.centre().x
    if across * across > best.area.centre().squared_distance(place) {
      prove every i in 0..=index { is_as_good(best, sorted[i], place) } by {
        prove sorted[i].area.centre().x
          <= sorted[index].area.centre().x
          <= sorted[start - 1].area.centre().x
          < place.x
        is_further(sorted[i].area.centre(), place, across)
      }

      break
    }

    if beats(sorted[index], best, place) { best = sorted[index] }
  }

  best
}

proof fn is_further(at: Place, place: Place, across: Int) {
  require 0 <= across <= (at.x - place.x).abs()
  claim across * across <= squared_distance(at, place)
}
