import random
import ./earth { Position }
import ./paper { Place, mm }
import ./report
import ./survey { Reading }
import ./tide
import ./units { metres_text }

// Takes metres east and north, near the equator.
fn position(x: Int, y: Int) -> Position {
  Position { latitude: F64(y) / 110_574.0, longitude: F64(x) / 111_319.0 }
}

// Each row is metres east and north of the middle of a lagoon, and a depth in millimetres. The
// lagoon is 12 m deep at its corners, and a millimetre on its slate is about 3 m.
fn lagoon(rows: [(Int, Int, Int)]) -> Survey {
  corners = [(-200, -150), (200, -150), (-200, 150), (200, 150)].map(((x, y)) => (x, y, 12_000))
  var readings = List<Reading>()
  for index, (x, y, depth) in corners + rows {
    readings.push(Reading {
      line: index + 2,
      time: Moment.epoch(),
      position: position(x, y),
      depth,
    })
  }

  rows_of_tide = [0h, 1h].map(after => tide.Row { time: Moment.epoch() + after, height: 0 })
  Survey(readings, tide.Table(rows_of_tide), 0)
}

const max_gap = 3000

fn chart_of(charted: Survey, site_places: [(Int, Int)]) -> Chart {
  settings = Settings {
    title: "Lagoon",
    slate: Slate { width: 200, height: 150 },
    level: 0,
    interval: 2000,
    variation: none,
    is_legend_short: false,
    is_shallow_spike_dropped: false,
  }

  planned = site_places.map(((x, y)) => Site { line: 2, name: "Site", position: position(x, y) })
  Chart(charted, Seabed(charted.soundings, max_gap), planned, settings)
}

type Offset = Int where -60 <= it <= 60

test "making a head a site doesn't cost it its figure, wherever a shallower head is" (
  x: Offset,
  y: Offset,
) {
  charted = lagoon([(x, y, 2000), (0, 0, 2500)])
  if chart_of(charted, []).figures.any(figure => figure.depth == 2500) {
    expect chart_of(charted, [(0, 0)]).figures.any(figure => figure.depth == 2500)
  }
}

// Scatters readings and sites over the middle of the lagoon. The steeper it is, the more shoals it
// has.
fn random_reef(seed: u16) -> (Survey, List<(Int, Int)>) {
  var rng = random.new(seed)
  depths = [2000, 2500, 4500, 4650, 9999, 10_000, 12_000, 12_000, 12_000, 12_000, 12_050, 12_100]
  slope = 200 * rng.below(4)
  rows = List.filled_by(1 + rng.below(400), _ => {
    (x, y) = (rng.below(200), rng.below(200))
    (x - 100, y - 100, slope * x + depths[rng.below(depths.size)])
  })

  // Sites that are close together hem in each other's letters.
  reach = [10, 30, 100][rng.below(3)]
  site_places = List.filled_by(1 + rng.below(10), _ => {
    (rng.below(2 * reach) - reach, rng.below(2 * reach) - reach)
  })

  (lagoon(rows), site_places)
}

fn squared_distance(a: Place, b: Place) -> Int { (a.x - b.x).pow(2) + (a.y - b.y).pow(2) }

// This is a slow, plain version of the rule.
fn is_shoal(sounding: survey.Sounding, drawn: Chart) -> Bool {
  at = drawn.view.place(sounding.at)
  least = drawn.figures.map(figure => squared_distance(figure.area.centre(), at)).min()
  drawn.figures.any(figure => {
    squared_distance(figure.area.centre(), at) == least
      and figure.depth.floor_div(100) * 100 > sounding.depth + 2000
  })
}

// Whether a site's letter could be in `badge`, with a clear line and in nothing else's way.
fn has_room(drawn: Chart, mark: Mark, badge: Rect) -> Bool {
  others = drawn.marks.filter(other => other.letter != mark.letter)
  areas = drawn.figures.map(figure => figure.area)
  taken =
    areas + others.map(other => other.badge) + drawn.marks.map(site => marks.dot_area(site.at))
  drawn.view.frame.holds(badge)
    and not taken.any(area => area.is_nearer(badge, mm / 2))
    and not others.any(other => other.leader_touches(badge))
    and not marks.unclear_letters(others + [Mark { ..mark, badge }], areas).has(mark.letter)
}

test "a letter only covers a shoal if it has nowhere else to go" (seed: u16) {
  (charted, site_places) = random_reef(seed)
  drawn = chart_of(charted, site_places)
  places = charted.soundings
    .filter(sounding => is_shoal(sounding, drawn))
    .map(sounding => drawn.view.place(sounding.at))
  for mark in drawn.marks {
    if not places.any(at => mark.badge.has(at)) { continue }
    for x in -50..=50 {
      for y in -50..=50 {
        wanted = Rect.around(mark.at, mark.badge.width(), mark.badge.height())
        badge = wanted.moved(Place { x: 500 * x, y: 500 * y })
        if x * x + y * y <= 2500 and not places.any(at => badge.has(at)) {
          expect not has_room(drawn, mark, badge)
        }
      }
    }
  }
}

test "the report counts exactly the shoals that the slate hides" (seed: u16) {
  (charted, site_places) = random_reef(seed)
  drawn = chart_of(charted, site_places)
  triangles = Seabed(charted.soundings, max_gap).triangles
  var hidden = List<(Int, Int)>()
  for index, sounding in charted.soundings {
    at = drawn.view.place(sounding.at)
    is_covered =
      drawn.marks.any(mark => mark.badge.has(at) or squared_distance(mark.at, at) <= 1300 * 1300)
    is_corner =
      triangles.any(triangle => [triangle.a.at, triangle.b.at, triangle.c.at].has(sounding.at))
    if is_shoal(sounding, drawn) and (is_covered or not is_corner) {
      hidden.push((sounding.depth, index + 2))
    }
  }

  lines = report.drawing(drawn, charted)
  if hidden.min() is some((depth, line)) {
    expect lines.get(3)
      == "Warning: the slate hides shallow water at {hidden.size.with_noun("reading")}, the shallowest {metres_text(depth)} m on line {line}: try a larger --slate"
  } else {
    expect not lines.any(text => text.contains("hides"))
  }
}
