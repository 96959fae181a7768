// Decides everything that goes on the slate, and where.
import ./contours { Contour, Interval }
import ./paper { Slate }
import ./seabed { Seabed }
import ./survey { Survey }
import ./view { View }

pub data Settings { slate: Slate, interval: Interval }

pub data Chart { settings: Settings, view: View, contours: List<Contour> }

pub fn Chart.new(charted: Survey, bed: Seabed, settings: Settings) -> Chart {
  Chart {
    settings,
    view: View(charted.soundings.map(sounding => sounding.at), settings.slate.inside()),
    contours: contours.at_intervals(bed, settings.interval),
  }
}
