// Decides everything that goes on the slate, and where.
import ./areas { Areas }
import ./bids
import ./contours { Contour, Interval }
import ./figures { Figure }
import ./labels { Label }
import ./layout { Layout, Placed }
import ./legend { Key }
import ./marks { Mark }
import ./paper { Rect, Slate }
import ./seabed { Seabed }
import ./shoals { Shoals }
import ./sites { Leg, Site, Variation }
import ./survey { Sounding, Survey }
import ./units { Height }
import ./view { View }

pub data Settings {
  title: Text,
  slate: Slate,
  level: Height,
  interval: Interval,
  variation: Variation?,
  is_legend_short: Bool,
  is_shallow_spike_dropped: Bool,
}

// The shallows reach to the first contour that's at least 5 m deep.
pub fn Settings.shallows(self) -> Int { Int(5000).round_up(@interval) }

pub data Chart {
  settings: Settings,
  view: View,
  areas: Areas,
  contours: List<Contour>,
  figures: List<Figure>,
  marks: List<Mark>,
  hidden_shoals: List<Sounding>,
  labels: List<Label>,
  legend: List<Placed>,
  // The legs that the slate has room for.
  legs: List<Leg>,
}

pub type ChartError = site_too_far(line: Int) | sites_crowded | slate_too_small

ChartError is Shown {
  fn text(self) -> Text {
    match self {
      :site_too_far(line) => "the site on line {line} is over 100 km from the middle of the survey"
      :sites_crowded => "the sites are too crowded to letter: use a larger --slate, or fewer sites"
      :slate_too_small => "the slate has no room for both the map and its legend: use a larger --slate, or fewer sites"
    }
  }
}

spec fn has_essentials(shown: [Placed], planned: [Site], settings: Settings) -> Bool {
  any placed in shown { legend.gives_title(placed.entry, settings.title) }
    and any placed in shown { placed.entry is :scale_and_north }
    and any placed in shown { legend.gives_level(placed.entry, settings.level) }
    and every index, site in planned {
      any placed in shown { legend.names_site(placed.entry, index, site) }
    }
}

pub fn Chart.new(charted: Survey, bed: Seabed, planned: [Site], settings: Settings) -> Chart {
  // The contours are the seabed's, with none added or left out.
  claim if succeeds {
    result.contours == contours.at_intervals(bed, settings.interval)
      and contours.never_cross(result.contours)
  }

  // The map is on the slate, and shows every sounding.
  claim if succeeds {
    result.settings.slate == settings.slate
      and settings.slate.holds(result.view.frame)
      and every sounding in charted.soundings { result.view.shows(sounding.at) }
  }

  // Each site has a dot at its own position, with its own letter.
  claim if succeeds {
    result.marks.size == planned.size and every i, site in planned {
      charted.map.point(site.position) is some(point)
        and result.marks[i].at == result.view.place(point)
        and result.view.shows(point)
        and result.marks[i].letter == sites.letter(i)
    }
  }

  claim if succeeds { bids.are_fair(result.figures, charted, result.view) }
  claim if succeeds {
    any areas: List<Rect> {
      marks.are_dots_of(areas, result.marks)
        and bids.lose_none_to_dots(result.figures, charted, result.view, areas)
    }
  }

  claim if succeeds {
    every figure in result.figures { figure.area.holds(figure.printed_area()) }
  }

  // No site's letter covers a figure.
  claim if succeeds {
    every mark in result.marks {
      every figure in result.figures { not figure.area.is_nearer(mark.badge, 0) }
    }
  }

  // It lists every shoal that it hides, and nothing else.
  claim if succeeds {
    every sounding: Sounding {
      result.hidden_shoals.has(sounding)
        == (charted.soundings.has(sounding)
          and shoals.is_shoal(sounding, result.figures, result.view)
          and shoals.is_hidden(sounding, result.marks, bed, result.view))
    }
  }

  // Short or full, the legend has the title, the scale, north, the water level and every site.
  claim if succeeds { has_essentials(result.legend, planned, settings) }

  // If any depth rests on a guessed tide, the legend says so.
  claim if succeeds and charted.guessed_tides > 0 {
    any placed in result.legend { legend.warns_of_guess(placed.entry) }
  }

  // If a shallow spike was dropped, the legend says so.
  claim if succeeds and settings.is_shallow_spike_dropped {
    any placed in result.legend { legend.warns_of_shallow_spike(placed.entry) }
  }

  site_points = planned.map(site => {
    charted.map.point(site.position) else fail ChartError.site_too_far(site.line)
  })

  (shared, legs) = share_slate(settings, charted, bed, planned)
  view = View(charted.soundings.map(sounding => sounding.at) + site_points, shared.map)

  // Figures get their space first, and everything that can move fits around them.
  dots = site_points.map(point => view.place(point))
  chosen = bids.settle(charted, view, dots.map(marks.dot_area))
  shallow = Shoals(charted.soundings, chosen, view)
  lettered = marks.place(
    dots,
    chosen.map(figure => figure.area),
    view.frame,
    badge => shallow.any_under(badge),
  ) catch marks.Crowded(_) {
    fail ChartError.sites_crowded
  }

  traced = contours.at_intervals(bed, settings.interval)
  taken =
    chosen.map(figure => figure.area) + dots.map(marks.dot_area) + lettered.map(mark => mark.badge)
  Chart {
    settings,
    view,
    areas: Areas(bed, settings.shallows()),
    labels: labels.place(traced, taken, lettered, view),
    contours: traced,
    figures: chosen,
    marks: lettered,
    hidden_shoals: shallow.hidden(lettered, bed, view),
    legend: shared.legend,
    legs,
  }
}

// Lists the leg between every two sites if that leaves the map over half of the slate, or costs it
// nothing. Otherwise it lists the leg from each site to the next.
fn share_slate(
  settings: Settings,
  charted: Survey,
  bed: Seabed,
  planned: [Site],
) -> (Layout, List<Leg>) {
  claim if succeeds { settings.slate.holds(result.0.map) }
  claim if succeeds { has_essentials(result.0.legend, planned, settings) }
  claim if succeeds and charted.guessed_tides > 0 {
    any placed in result.0.legend { legend.warns_of_guess(placed.entry) }
  }

  claim if succeeds and settings.is_shallow_spike_dropped {
    any placed in result.0.legend { legend.warns_of_shallow_spike(placed.entry) }
  }

  key = Key {
    title: settings.title,
    level: settings.level,
    is_tide_guessed: charted.is_tide_guessed(),
    is_shallow_spike_dropped: settings.is_shallow_spike_dropped,
    interval: settings.interval,
    shallows: settings.shallows(),
    max_gap: bed.max_gap * 10,
    is_short: settings.is_legend_short,
  }

  route = sites.in_order(planned, settings.variation)
  with_route = Layout.of(
    settings.slate,
    key.entries() + legend.site_entries(planned, route, settings.variation),
  ) else fail ChartError.slate_too_small

  pairs = sites.every_pair(planned, settings.variation)
  whole = settings.slate.inside()
  enough = min(with_route.map_area(), whole.width() * whole.height() * 55 / 100)
  match Layout.of(
    settings.slate,
    key.entries() + legend.site_entries(planned, pairs, settings.variation),
  ) {
    some(with_pairs) if with_pairs.map_area() >= enough => (with_pairs, pairs)
    else => (with_route, route)
  }
}
