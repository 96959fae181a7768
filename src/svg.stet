// Writes a chart as SVG, in black and white. Its units are millimetres.
import markup
import ./chart { Chart }
import ./contours { Contour, Interval }
import ./cut
import ./lines { Line }
import ./paper { Rect, mm_text }
import ./plane { Point }
import ./view { View }

pub fn draw(chart: Chart) -> Text {
  (width, height) = (chart.settings.slate.width, chart.settings.slate.height)
  page: Html = """
    <svg xmlns="http://www.w3.org/2000/svg" width="{width}mm" height="{height}mm" viewBox="0 0 {width} {height}">
    <rect width="{width}" height="{height}" fill="white"/>
    {water(chart)}
    <g fill="none" stroke="black" stroke-width="0.4">{rect(chart.view.frame)}</g>
    </svg>

    """
  page.xml()
}

fn rect(area: Rect) -> Html {
  (x, y) = (mm_text(area.left), mm_text(area.top))
  """
    <rect x="{x}" y="{y}" width="{mm_text(area.width())}" height="{mm_text(area.height())}"/>
    """
}

// This group is in metres on the flat map, and the viewer scales it. That way each spot is written
// exactly, and no rounding can make two contours cross.
fn water(chart: Chart) -> Html {
  origin = chart.view.place(Point { x: 0, y: 0 })
  zoom = 1000.0 / F64(chart.view.scale)
  transform = "matrix({zoom} 0 0 {-zoom} {mm_text(origin.x)} {mm_text(origin.y)})"
  paths = chart.contours.map(contour => contour_path(contour, chart.settings.interval, chart.view))
  """
    <g id="water" transform="{transform}" fill="none" stroke-linecap="round" stroke-linejoin="round">
    <g id="contours" stroke="black">
    {paths}</g>
    </g>
    """
}

// Every fifth contour is heavier.
fn contour_path(contour: Contour, interval: Interval, view: View) -> Html {
  width = on_map(if contour.level % (5 * interval) == 0 { 450 } else { 200 }, view)
  "<path stroke-width=\"{width}\" d=\"{path_data(contour.line)}\"/>\n"
}

// Returns a length on the slate as metres on the map.
fn on_map(length: Int, view: View) -> Text {
  Micrometres.units(length * view.scale).text().without_trailing_zeros()
}

type Micrometres = Decimal(6)

// A Spot's unit, as a fraction of a metre.
type SpotUnits = Decimal(8)

fn path_data(line: Line) -> Text {
  var data = ""
  for at, spot in line {
    (x, y) = (SpotUnits.units(spot.x).text(), SpotUnits.units(spot.y).text())
    data.add(
      "{if at == 0 { "M" } else { "L" }}{x.without_trailing_zeros()} {y.without_trailing_zeros()}"
    )
  }

  data
}

expect path_data([cut.Spot.of(Point { x: 150, y: -200 }), cut.Spot { x: 1, y: 0 }])
  == "M1.5 -2L0.00000001 0"
