// Writes a chart as SVG, in black and white. Its units are millimetres.
import markup
import ./chart { Chart }
import ./contours { Contour, Interval }
import ./cut
import ./figures { Figure }
import ./labels { Label }
import ./lines { Line }
import ./marks { Mark }
import ./paper { Place, Rect, mm, mm_text }
import ./plane { Point }
import ./svg_legend
import ./svg_shapes { Stipple, badge, rect, text }
import ./units { metres_text }
import ./view { View }

pub fn draw(chart: Chart) -> Text {
  (width, height) = (chart.settings.slate.width, chart.settings.slate.height)
  page: Html = """
    <svg xmlns="http://www.w3.org/2000/svg" width="{width}mm" height="{height}mm" viewBox="0 0 {width} {height}" font-family="Helvetica, Arial, Liberation Sans, sans-serif">
    <rect width="{width}" height="{height}" fill="white"/>
    {water(chart)}
    <g id="labels" text-anchor="middle">
    {chart.labels.map(label)}</g>
    <g id="sites" font-weight="bold">
    {chart.marks.map(leader)}{chart.marks.map(site)}</g>
    <g id="figures" font-weight="bold" font-style="italic" text-anchor="middle">
    {chart.figures.map(figure)}</g>
    <g fill="none" stroke="black" stroke-width="0.4">{rect(chart.view.frame)}</g>
    {svg_legend.draw(chart.legend, chart.view)}
    </svg>

    """
  page.xml()
}

// A figure is on a white patch, so that no dot or line can be read as a part of it.
fn figure(chosen: Figure) -> Html {
  (digits, at) = (figures.rounded(chosen.depth).text(), chosen.area.centre())
  """
    <g fill="white">{rect(chosen.printed_area())}</g>{text(digits, at, figures.font_size)}

    """
}

// A contour's label is upright and boxed, so that it can't be taken for a figure.
fn label(placed: Label) -> Html {
  digits = text(metres_text(placed.level), placed.area.centre(), labels.font_size)
  """
    <g fill="white" stroke="black" stroke-width="0.2">{rect(placed.area)}</g>{digits}

    """
}

fn leader(mark: Mark) -> Html {
  (from, to) = (mark.at, mark.badge.centre())
  """
    <path d="M{mm_text(from.x)} {mm_text(from.y)}L{mm_text(to.x)} {mm_text(to.y)}" stroke="black" stroke-width="{mm_text(marks.leader_width)}"/>

    """
}

fn site(mark: Mark) -> Html {
  """
    <circle cx="{mm_text(mark.at.x)}" cy="{mm_text(mark.at.y)}" r="{mm_text(marks.dot_radius - 150)}" stroke="white" stroke-width="0.3"/>
    {badge(mark.letter, mark.badge, marks.badge_font_size)}

    """
}

// This group is in metres on the flat map, and the viewer scales it. That way each spot is written
// exactly, and no rounding can make two contours cross.
fn water(chart: Chart) -> Html {
  origin = chart.view.place(Point { x: 0, y: 0 })
  zoom = 1000.0 / F64(chart.view.scale)
  transform = "matrix({zoom} 0 0 {-zoom} {mm_text(origin.x)} {mm_text(origin.y)})"
  surveyed = outline_data(chart.areas.surveyed)
  dashes = "{on_map(900, chart.view)} {on_map(700, chart.view)}"
  paths = chart.contours.map(contour => contour_path(contour, chart.settings.interval, chart.view))
  """
    <g id="water" transform="{transform}" fill="none" stroke-linecap="round" stroke-linejoin="round">
    {Stipple.sparse.pattern("sparse", on_map(mm, chart.view))}
    {Stipple.dense.pattern("dense", on_map(mm, chart.view))}
    <path id="surveyed" fill="url(#sparse)" d="{surveyed}"/>
    <path id="shallows" fill="url(#dense)" d="{outline_data(chart.areas.shallows)}"/>
    <path id="limit" stroke="black" stroke-width="{on_map(130, chart.view)}" stroke-dasharray="{dashes}" d="{surveyed}"/>
    <g id="contours" stroke="black">
    {paths}</g>
    </g>
    """
}

// Every fifth contour is heavier.
fn contour_path(contour: Contour, interval: Interval, view: View) -> Html {
  width = on_map(if contour.level % (5 * interval) == 0 { 450 } else { 200 }, view)
  "<path stroke-width=\"{width}\" d=\"{path_data(contour.line)}\"/>\n"
}

// Returns a length on the slate as metres on the map.
fn on_map(length: Int, view: View) -> Text {
  Micrometres.units(length * view.scale).text().without_trailing_zeros()
}

type Micrometres = Decimal(6)

// A Spot's unit, as a fraction of a metre.
type SpotUnits = Decimal(8)

fn outline_data(outlines: [Line]) -> Text { outlines.map(line => path_data(line) + "Z").join("") }

fn path_data(line: Line) -> Text {
  var data = ""
  for at, spot in line {
    (x, y) = (SpotUnits.units(spot.x).text(), SpotUnits.units(spot.y).text())
    data.add(
      "{if at == 0 { "M" } else { "L" }}{x.without_trailing_zeros()} {y.without_trailing_zeros()}"
    )
  }

  data
}

expect path_data([cut.Spot.of(Point { x: 150, y: -200 }), cut.Spot { x: 1, y: 0 }])
  == "M1.5 -2L0.00000001 0"
