// The SVG shapes that the map and its legend share.
import markup
import ./paper { Place, Rect, mm_text }

pub fn rect(area: Rect) -> Html {
  (x, y) = (mm_text(area.left), mm_text(area.top))
  """
    <rect x="{x}" y="{y}" width="{mm_text(area.width())}" height="{mm_text(area.height())}"/>
    """
}

// Writes text whose capitals and digits are centred on the place's height.
pub fn text(words: Str, at: Place, size: Int) -> Html {
  """
    <text x="{mm_text(at.x)}" y="{mm_text(at.y + size * 36 / 100)}" font-size="{mm_text(size)}" xml:space="preserve">{words}</text>
    """
}

// A site's letter, in white on black.
pub fn badge(letter: Str, area: Rect, size: Int) -> Html {
  """
    {rect(area)}<g fill="white" text-anchor="middle">{text(letter, area.centre(), size)}</g>
    """
}

// Staggered black dots stand in for gray. Distances are in micrometres.
pub table Stipple | pitch: Int | radius: Int {
  sparse          | 2000       | 110
  dense           | 1000       | 150
}

// `millimetre` is the length of one on the slate, in the units of the shape that's filled.
pub fn Stipple.pattern(self, id: Literal, millimetre: Str) -> Html {
  (size, near, far) = (mm_text(@pitch), mm_text(@pitch / 4), mm_text(3 * @pitch / 4))
  r = mm_text(@radius)
  """
    <pattern id="{id}" width="{size}" height="{size}" patternUnits="userSpaceOnUse" patternTransform="scale({millimetre})">
    <rect width="{size}" height="{size}" fill="white"/>
    <circle cx="{near}" cy="{near}" r="{r}" fill="black"/><circle cx="{far}" cy="{far}" r="{r}" fill="black"/>
    </pattern>
    """
}
