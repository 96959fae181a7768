// Draws the legend. It's in a monospace font, so that its lines are sure to fit their column.
import markup
import ./layout { Placed, row_height, text_width }
import ./legend { Water }
import ./paper { Place, Rect, mm, mm_text }
import ./svg_shapes { Stipple, badge, rect, text }
import ./units { metres_text }
import ./view { View }

const font_size = 2700

// The room for a sample of water or a site's letter, before its text.
const indent = 6500

pub fn draw(entries: [Placed], view: View) -> Html {
  """
    <g id="legend" font-family="Menlo, DejaVu Sans Mono, Consolas, monospace" font-weight="bold">
    {Stipple.sparse.pattern("sparse-sample", "1")}
    {Stipple.dense.pattern("dense-sample", "1")}
    {entries.map(placed => entry(placed, view))}</g>
    """
}

fn entry(placed: Placed, view: View) -> Html {
  at = placed.at
  indented = Place { ..at, x: at.x + indent }
  symbol = Rect { left: at.x, top: at.y + 300, right: at.x + 5500, bottom: at.y + row_height - 300 }
  match placed.entry {
    :title(lines) => paragraph(lines, at, font_size * 3 / 2, row_height * 3 / 2)
    :scale_and_north => "{scale_bar(at, view)}{north_arrow(at)}"
    :notes(lines) => paragraph(lines, at)
    :sample(water, words) => "{sample(water, symbol)}{paragraph([words], indented)}"
    :site(letter, lines) => "{badge(letter, symbol, font_size)}{paragraph(lines, indented)}"
    :space => ""
  }
}

fn paragraph(
  lines: [Text],
  corner: Place,
  size: Int = font_size,
  leading: Int = row_height,
) -> Html {
  var rows = List<Html>()
  for row, line in lines {
    rows.push(text(line, Place { ..corner, y: corner.y + row * leading + leading / 2 }, size))
  }

  "{rows}\n"
}

fn sample(water: Water, area: Rect) -> Html {
  shape = rect(area)
  filled: Html = match water {
    :shallow => "<g fill=\"url(#dense-sample)\">{shape}</g>"
    :surveyed => "<g fill=\"url(#sparse-sample)\">{shape}</g>"
    :unsurveyed => "<g fill=\"white\">{shape}</g>"
  }

  "<g stroke=\"black\" stroke-width=\"0.15\">{filled}</g>"
}

// The bar stays true if the chart is printed larger or smaller, which a ratio wouldn't.
fn scale_bar(corner: Place, view: View) -> Html {
  distance = view.round_distance(text_width - 8 * mm)
  top = corner.y + 6 * mm
  bar = Rect { left: corner.x, top, right: corner.x + view.length(distance), bottom: top + 1500 }
  half = Rect { ..bar, right: bar.centre().x }
  """
    <g id="scale" fill="none" stroke="black" stroke-width="0.25">{rect(bar)}</g>{rect(half)}
    {text("0", Place { x: bar.left, y: top - 2 * mm }, font_size)}
    <g text-anchor="end">{text(distance_text(distance), Place { x: bar.right, y: top - 2 * mm }, font_size)}</g>

    """
}

fn distance_text(centimetres: Int) -> Text {
  if centimetres < 100_000 {
    "{metres_text(centimetres * 10)} m"
  } else {
    "{centimetres / 100_000} km"
  }
}

fn north_arrow(corner: Place) -> Html {
  x = corner.x + text_width - 2500
  """
    <g text-anchor="middle">{text("N", Place { x, y: corner.y + 1500 }, font_size)}</g>
    <path d="M{mm_text(x)} {mm_text(corner.y + 3 * mm)}l2 7l-2 -1.6l-2 1.6z"/>

    """
}
