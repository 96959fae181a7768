// What's written beside the map: the title, the key, the sites and their legs.
import unicode
import unicode/wrapping
import ./sites { Leg, Site, Variation }
import ./units { metres_text }

pub type Water = shallow | surveyed | unsurveyed

// An entry is never split between two columns.
pub type Entry =
  | title(List<Text>)
  | scale_and_north
  | notes(List<Text>)
  | sample(Water, Text)
  | site(letter: Text, List<Text>)
  | space

pub fn Entry.rows(self) -> Int {
  match self {
    :title(lines) => (3 * lines.size).ceil_div(2)
    :scale_and_north => 3
    :notes(lines) | :site(_, lines) => lines.size
    :sample(_, _) | :space => 1
  }
}

pub spec fn warns_of_guess(entry: Entry) -> Bool {
  entry is :notes(lines) and lines.has("Tide partly guessed")
}

// Only the slate calls a shallow spike a lone shoal. In the code, a shoal is what shoals.stet
// finds.
pub spec fn warns_of_shallow_spike(entry: Entry) -> Bool {
  entry is :notes(lines) and lines.has("Lone shoals removed")
}

pub spec fn gives_title(entry: Entry, title: Str) -> Bool {
  entry is :title(lines) and lines == wrap(title, title_width)
}

pub spec fn gives_level(entry: Entry, level: Int) -> Bool {
  entry is :notes(lines) and every line in level_lines(level) { lines.has(line) }
}

pub spec fn names_site(entry: Entry, index: Size, site: Site) -> Bool {
  entry is :site(letter, lines)
    and letter == sites.letter(index)
    and lines == wrap(site.name, name_width)
}

// How many characters of the monospace font fit across a column.
const title_width = 17
const note_width = 26
const name_width = 22

// The lengths are in millimetres.
pub data Key {
  title: Text,
  level: Int,
  is_tide_guessed: Bool,
  is_shallow_spike_dropped: Bool,
  interval: Int,
  shallows: Int,
  max_gap: Int,
  // A short key leaves out how to read the map, but not the warnings about its depths.
  is_short: Bool,
}

pub fn Key.entries(self) -> List<Entry> {
  claim any entry in result { gives_title(entry, @title) }
  claim any entry in result { entry is :scale_and_north }
  claim any entry in result { gives_level(entry, @level) }

  claim if @is_tide_guessed {
    any entry in result { warns_of_guess(entry) }
  }

  claim if @is_shallow_spike_dropped {
    any entry in result { warns_of_shallow_spike(entry) }
  }

  title = Entry.title(wrap(@title, title_width))
  var depths = level_lines(@level)
  if @is_tide_guessed { depths.push("Tide partly guessed") }
  if @is_shallow_spike_dropped { depths.push("Lone shoals removed") }
  if @is_short { return [title, :scale_and_north, :notes(depths)] }

  depths.push("Contours every {metres_text(@interval)} m")
  [
    title,
    :scale_and_north,
    :notes(["True north is up"]),
    :notes(depths),
    :sample(:shallow, "{metres_text(@shallows)} m or less"),
    :sample(:surveyed, "Deeper"),
    :sample(:unsurveyed, "Not surveyed"),
    :notes(["(gaps over {metres_text(@max_gap)} m)"]),
  ]
}

fn level_lines(level: Int) -> List<Text> {
  tide = if level == 0 { "below datum" } else { "at a {metres_text(level)} m tide" }
  wrap("Metres {tide}", note_width)
}

pub fn site_entries(planned: [Site], legs: [Leg], variation: Variation?) -> List<Entry> {
  claim every index, site in planned {
    any entry in result { names_site(entry, index, site) }
  }

  var entries = List<Entry>()
  if not planned.is_empty() { entries.push(:space) }
  for index, site in planned {
    entries.push(:site(sites.letter(index), wrap(site.name, name_width)))
  }

  if legs.first() is some(first) {
    entries.push(:space)
    entries.push(
      :notes(wrap(sites.heading(variation), note_width) + [sites.column_names(), first.row()])
    )
    for leg in legs[1..] { entries.push(:notes([leg.row()])) }
  }

  entries
}

// Breaks text at its spaces, and inside any word that's wider than a line.
fn wrap(text: Str, width: Int) -> List<Text> {
  var broken = ""
  for word in text.words() {
    var piece = ""
    for char in word.chars {
      if unicode.display_width("{piece}{char}") > width {
        broken.add("{piece} ")
        piece.clear()
      }

      piece.push_char(char)
    }

    broken.add("{piece} ")
  }

  wrapping.at_spaces(broken.trim(), F64(width), word => F64(unicode.display_width(word)))
}

expect wrap("The Blue Hole", 8) == ["The Blue", "Hole"]
expect wrap("Taumatawhakatangi Bay", 8) == ["Taumataw", "hakatang", "i Bay"]
expect wrap("珊瑚礁の北", 8) == ["珊瑚礁の", "北"]
