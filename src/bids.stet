// Has every sounding bid for a figure on the slate, and says what a diver can rely on in the
// result.
import ./figures { Figure, width_of }
import ./moves { is_moved }
import ./paper { Rect, mm }
import ./placing { Bid, compete }
import ./survey { Sounding, Survey }
import ./view { View }

// Returns the area that's centred on the sounding, and as wide as the survey's widest figure.
spec fn bid_area(sounding: Sounding, charted: Survey, view: View) -> Rect {
  (least, greatest) = charted.depth_range()
  Rect.around(view.place(sounding.at), max(width_of(least), width_of(greatest)), figures.height)
}

// Whether the area is the one that the sounding bids for, or that one moved by up to 6 mm.
spec fn is_near_bid(area: Rect, sounding: Sounding, charted: Survey, view: View) -> Bool {
  is_moved(bid_area(sounding, charted, view), area, 6 * mm)
}

pub spec fn are_fair(chosen: [Figure], charted: Survey, view: View) -> Bool {
  are_legible(chosen, view)
    and keep_the_shallowest(chosen, charted, view)
    and hide_nothing(chosen, charted, view)
    and are_real(chosen, charted, view)
}

// Each number has room in the area that it won, which is in the frame and crowds no other.
spec fn are_legible(chosen: [Figure], view: View) -> Bool {
  every j, figure in chosen {
    view.frame.holds(figure.area)
      and figure.has_room()
      and every i in 0..j { not compete(chosen[i].area, figure.area) }
  }
}

// Every sounding's space has gone to a figure that's at least as shallow, which may be its own.
spec fn keep_the_shallowest(chosen: [Figure], charted: Survey, view: View) -> Bool {
  every sounding in charted.soundings {
    any figure in chosen {
      figure.depth <= sounding.depth and any area: Rect {
        is_near_bid(area, sounding, charted, view) and compete(figure.area, area)
      }
    }
  }
}

// A figure that would cover a dot isn't lost while there's room for it within 6 mm.
pub spec fn lose_none_to_dots(chosen: [Figure], charted: Survey, view: View, dots: [Rect]) -> Bool {
  every sounding in charted.soundings {
    placing.had_every_chance(
      bid_area(sounding, charted, view),
      sounding.depth,
      chosen,
      dots,
      view.frame,
    )
  }
}

// No figure lies over a sounding that's shallower than it says.
spec fn hide_nothing(chosen: [Figure], charted: Survey, view: View) -> Bool {
  every figure in chosen {
    every sounding in charted.soundings {
      if figure.area.has(view.place(sounding.at)) { figure.depth <= sounding.depth }
    }
  }
}

// Each figure is the depth of a sounding whose bid is within 6 mm of it, or that lies under it.
spec fn are_real(chosen: [Figure], charted: Survey, view: View) -> Bool {
  every figure in chosen {
    any sounding in charted.soundings {
      sounding.depth == figure.depth
        and (is_near_bid(figure.area, sounding, charted, view)
          or figure.area.has(view.place(sounding.at)))
    }
  }
}

// `dots` are the areas of the sites' dots, which a figure steps aside from.
pub fn settle(charted: Survey, view: View, dots: [Rect]) -> List<Figure> {
  proved require every sounding in charted.soundings { view.shows(sounding.at) }
  claim are_legible(result, view)
  claim keep_the_shallowest(result, charted, view)
  claim lose_none_to_dots(result, charted, view, dots)
  claim hide_nothing(result, charted, view)
  claim are_real(result, charted, view)

  placing.choose(bids_of(charted, view), dots, view.frame)
}

// Every sounding bids for room for the longest number, since its figure may show a neighbour's
// depth.
fn bids_of(charted: Survey, view: View) -> List<Bid> {
  proved require every sounding in charted.soundings { view.shows(sounding.at) }
  claim result.size == charted.soundings.size
  claim every i, sounding in charted.soundings {
    result[i].at == view.place(sounding.at)
      and result[i].depth == sounding.depth
      and result[i].area == bid_area(sounding, charted, view)
      and view.frame.holds(result[i].area)
  }

  (least, greatest) = charted.depth_range()
  width = figures.width_for(least, greatest)
  charted.soundings.map(sounding => {
    at = view.place(sounding.at)
    Bid { at, area: Rect.around(at, width, figures.height), depth: sounding.depth }
  })
}
