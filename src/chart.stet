// Decides everything that goes on the slate, and where.
import ./areas { Areas }
import ./contours { Contour, Interval }
import ./paper { Slate }
import ./seabed { Seabed }
import ./survey { Survey }
import ./view { View }

pub data Settings { slate: Slate, interval: Interval }

// The shallows reach to the first contour that's at least 5 m deep.
pub fn Settings.shallows(self) -> Int { Int(5000).round_up(@interval) }

pub data Chart { settings: Settings, view: View, areas: Areas, contours: List<Contour> }

pub fn Chart.new(charted: Survey, bed: Seabed, settings: Settings) -> Chart {
  Chart {
    settings,
    view: View(charted.soundings.map(sounding => sounding.at), settings.slate.inside()),
    areas: Areas(bed, settings.shallows()),
    contours: contours.at_intervals(bed, settings.interval),
  }
}
