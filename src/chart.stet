// Decides everything that goes on the slate, and where.
import ./areas { Areas }
import ./contours { Contour, Interval }
import ./figures { Candidate, Figure }
import ./paper { Rect, Slate }
import ./seabed { Seabed }
import ./survey { Survey }
import ./view { View }

pub data Settings { slate: Slate, interval: Interval }

// The shallows reach to the first contour that's at least 5 m deep.
pub fn Settings.shallows(self) -> Int { Int(5000).round_up(@interval) }

pub data Chart {
  settings: Settings,
  view: View,
  areas: Areas,
  contours: List<Contour>,
  figures: List<Figure>,
}

pub fn Chart.new(charted: Survey, bed: Seabed, settings: Settings) -> Chart {
  view = View(charted.soundings.map(sounding => sounding.at), settings.slate.inside())
  Chart {
    settings,
    view,
    areas: Areas(bed, settings.shallows()),
    contours: contours.at_intervals(bed, settings.interval),
    figures: figures.choose(candidates(charted, view)),
  }
}

// Every sounding bids for room for the longest number, since its figure may show a neighbor's
// depth.
fn candidates(charted: Survey, view: View) -> List<Candidate> {
  (least, greatest) = charted.depth_range()
  (first, last) = (figures.rounded(least).text(), figures.rounded(greatest).text())
  longest = if first.size > last.size { first } else { last }
  charted.soundings.map(sounding => {
    at = view.place(sounding.at)
    Candidate { at, area: figures.area_of(longest, at), depth: sounding.depth }
  })
}
