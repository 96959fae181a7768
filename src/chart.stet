// Decides everything that goes on the slate, and where.
import ./areas { Areas }
import ./contours { Contour, Interval }
import ./figures { Candidate, Figure }
import ./marks { Mark }
import ./paper { Rect, Slate }
import ./seabed { Seabed }
import ./sites { Site }
import ./survey { Survey }
import ./view { View }

pub data Settings { slate: Slate, interval: Interval }

// The shallows reach to the first contour that's at least 5 m deep.
pub fn Settings.shallows(self) -> Int { Int(5000).round_up(@interval) }

pub data Chart {
  settings: Settings,
  view: View,
  areas: Areas,
  contours: List<Contour>,
  figures: List<Figure>,
  marks: List<Mark>,
}

pub type ChartError = site_too_far(line: Int) | sites_crowded

ChartError is Shown {
  fn text(self) -> Text {
    match self {
      :site_too_far(line) => "the site on line {line} is over 100 km from the middle of the survey"
      :sites_crowded => "the sites are too crowded to letter: use a larger --slate, or fewer sites"
    }
  }
}

pub fn Chart.new(charted: Survey, bed: Seabed, planned: [Site], settings: Settings) -> Chart {
  site_points = planned.map(site => {
    charted.map.point(site.position) else fail ChartError.site_too_far(site.line)
  })

  view = View(charted.soundings.map(sounding => sounding.at) + site_points, settings.slate.inside())

  // Figures get their space first, and everything that can move fits around them.
  dots = site_points.map(point => view.place(point))
  chosen = figures.choose(candidates(charted, view, dots.map(marks.dot_area)))
  lettered = marks.place(
    dots,
    chosen.map(figure => figure.area),
    view.frame,
  ) catch marks.Crowded(_) {
    fail ChartError.sites_crowded
  }

  Chart {
    settings,
    view,
    areas: Areas(bed, settings.shallows()),
    contours: contours.at_intervals(bed, settings.interval),
    figures: chosen,
    marks: lettered,
  }
}

// Every sounding bids for room for the longest number, since its figure may show a neighbor's
// depth.
fn candidates(charted: Survey, view: View, dots: [Rect]) -> List<Candidate> {
  (least, greatest) = charted.depth_range()
  (first, last) = (figures.rounded(least).text(), figures.rounded(greatest).text())
  longest = if first.size > last.size { first } else { last }
  charted.soundings.map(sounding => {
    at = view.place(sounding.at)
    area = marks.step_aside(figures.area_of(longest, at), dots, view.frame)
    Candidate { at, area, depth: sounding.depth }
  })
}
