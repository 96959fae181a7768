type Side = Int where 70 <= it <= 320
type Height = Int where 1 <= it <= 5

fn notes(heights: [Int]) -> List<Entry> {
  heights.map(height => Entry.notes(List.filled(height, "x")))
}

test "every entry is on the slate, clear of the map and of the others" (
  width: Side,
  height: Side,
  heights: List<Height>,
) {
  slate = Slate { width, height }
  layout = Layout.of(slate, notes(heights)) else return
  expect layout.legend.map(placed => placed.entry) == notes(heights)
  var taken: List<Rect> = [layout.map]
  for Placed { at, entry } in layout.legend {
    area = Rect {
      left: at.x,
      top: at.y,
      right: at.x + text_width,
      bottom: at.y + entry.rows() * row_height,
    }

    expect not taken.any(other => other.is_nearer(area, 0))
    taken.push(area)
  }

  expect taken.all(area => slate.inside().holds(area))
}

test "the legend goes beside the map on a wide slate, and below it on a tall one" {
  twenty = notes(List.filled(20, 1))
  expect Layout.of(Slate { width: 200, height: 150 }, twenty)?.map
    == Rect { left: 5000, top: 5000, right: 150_000, bottom: 145_000 }
  expect Layout.of(Slate { width: 100, height: 150 }, twenty)?.map
    == Rect { left: 5000, top: 5000, right: 95_000, bottom: 105_300 }
  expect Layout.of(Slate { width: 100, height: 70 }, twenty) is none
}

type Narrow = Int where 70 <= it <= 140
type Growth = Int where 0 <= it <= 40

test "what fits a slate fits every larger one" (
  width: Narrow,
  height: Narrow,
  wider: Growth,
  taller: Growth,
  heights: List<Height>,
) {
  // Fill the smaller slate until it has room for no more.
  var entries = List<Entry>()
  for entry in notes(heights + List.filled(100, 1)) {
    entries.push(entry)
    if Layout.of(Slate { width, height }, entries) is none { return }
    expect Layout.of(Slate { width: width + wider, height }, entries) is not none
    expect Layout.of(Slate { width, height: height + taller }, entries) is not none
  }
}

type WordCount = Int where 0 <= it <= 12

test "a slate that has room for the full legend has room for the short one" (
  width: Narrow,
  height: Narrow,
  title_words: WordCount,
  is_tide_guessed: Bool,
  is_shallow_spike_dropped: Bool,
  heights: List<Height?>,
) {
  slate = Slate { width, height }
  key = Key {
    title: "Reef ".repeat(title_words),
    level: 0,
    is_tide_guessed,
    is_shallow_spike_dropped,
    interval: 2000,
    shallows: 6000,
    max_gap: 30_000,
    is_short: false,
  }

  // Add spaces and notes to both, until the full one no longer fits.
  var full = key.entries(), short = Key { ..key, is_short: true }.entries()
  for rows in heights + List.filled(100, some(Height(1))) {
    if Layout.of(slate, full) is none { return }
    expect Layout.of(slate, short) is not none
    entry: Entry = if rows is some(count) { :notes(List.filled(count, "x")) } else { :space }
    full.push(entry)
    short.push(entry)
  }
}
