import ./earth { Position }
import ./survey { Reading }
import ./tide

// Takes metres east and north, near the equator.
fn position(x: Int, y: Int) -> Position {
  Position { latitude: F64(y) / 110_574.0, longitude: F64(x) / 111_319.0 }
}

// Each row is metres east and north of the middle of a lagoon, and a depth in millimetres. The
// lagoon is 12 m deep at its corners, and a millimetre on its slate is about 3 m.
fn lagoon(rows: [(Int, Int, Int)]) -> Survey {
  corners = [(-200, -150), (200, -150), (-200, 150), (200, 150)].map(((x, y)) => (x, y, 12_000))
  var readings = List<Reading>()
  for index, (x, y, depth) in corners + rows {
    readings.push(Reading {
      line: index + 2,
      time: Moment.epoch(),
      position: position(x, y),
      depth,
    })
  }

  rows_of_tide = [0h, 1h].map(after => tide.Row { time: Moment.epoch() + after, height: 0 })
  Survey(readings, tide.Table(rows_of_tide), 0)
}

fn chart_of(charted: Survey, site_places: [(Int, Int)]) -> Chart {
  settings = Settings {
    title: "Lagoon",
    slate: Slate { width: 200, height: 150 },
    level: 0,
    interval: 2000,
    variation: none,
    is_legend_short: false,
    are_shoals_removed: false,
  }

  planned = site_places.map(((x, y)) => Site { line: 2, name: "Site", position: position(x, y) })
  Chart(charted, Seabed(charted.soundings, 3000), planned, settings)
}

type Offset = Int where -60 <= it <= 60

test "making a head a site doesn't cost it its figure, wherever a shallower head is" (
  x: Offset,
  y: Offset,
) {
  charted = lagoon([(x, y, 2000), (0, 0, 2500)])
  if chart_of(charted, []).figures.any(figure => figure.depth == 2500) {
    expect chart_of(charted, [(0, 0)]).figures.any(figure => figure.depth == 2500)
  }
}
