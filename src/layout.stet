// Shares the slate between the map and the legend.
part proofs/layout

import ./legend { Entry, Key }
import ./paper { Place, Rect, Slate, mm }

pub const column_width = 45 * mm
pub const row_height = 3700
pub const gutter = column_width - text_width
pub const text_width = 42_300

// A map that's narrower than this is of no use.
const narrowest_map = 35 * mm

// `at` is the entry's top left corner.
pub data Placed { at: Place, entry: Entry }

pub data Layout { map: Rect, legend: List<Placed> }

// Only a space may be dropped.
spec fn holds_all(shown: [Placed], entries: [Entry]) -> Bool {
  every entry in entries {
    entry is :space or any placed in shown { placed.entry == entry }
  }
}

// Puts the legend to the right of the map on a wide slate, and below it on a tall one, unless it
// only fits the other way. Returns none if there isn't room for both.
pub fn Layout.of(slate: Slate, entries: [Entry]) -> Layout? {
  claim if result is some(layout) { slate.holds(layout.map) }
  claim if result is some(layout) { holds_all(layout.legend, entries) }

  inside = slate.inside()
  if slate.width >= slate.height {
    beside(inside, entries) else below(inside, entries)
  } else {
    below(inside, entries) else beside(inside, entries)
  }
}

fn beside(inside: Rect, entries: [Entry]) -> Layout? {
  claim (result is not none) == fits_beside(inside, entries)

  columns = try flow(entries, inside.height() / row_height)
  right = inside.right - columns.size * column_width
  if right - inside.left < narrowest_map { return none }
  corner = Place { x: right + gutter, y: inside.top }
  Layout { map: Rect { ..inside, right }, legend: place(columns, corner) }
}

fn below(inside: Rect, entries: [Entry]) -> Layout? {
  claim (result is not none) == fits_below(inside, entries)

  for rows in 1..=(inside.height() - narrowest_map - gutter) / row_height {
    columns = flow(entries, rows) else continue
    if columns.size * column_width - gutter > inside.width() { continue }
    corner = Place { x: inside.left, y: inside.bottom - rows * row_height }
    return Layout {
      map: Rect { ..inside, bottom: corner.y - gutter },
      legend: place(columns, corner),
    }
  }

  none
}

// Fills one column after another. Returns none if an entry is taller than a column.
fn flow(entries: [Entry], rows: Int) -> List<List<Entry>>? {
  claim (result is not none) == are_within(entries, rows)
  claim if result is some(filled) { filled.size == reach(entries, rows).columns }
  claim if result is some(filled) {
    every entry in entries {
      entry is :space or any column in filled { column.has(entry) }
    }
  }

  var columns = List<List<Entry>>(), free = 0
  for at, entry in entries {
    invariant columns.size == reach(entries[..at], rows).columns
    invariant free == reach(entries[..at], rows).free

    if entry.rows() > rows { return none }
    if entry.rows() > free or columns.is_empty() {
      if entry is :space { continue }
      columns.push([])
      free = rows
    }

    columns[columns.size - 1].push(entry)
    free -= entry.rows()
  }

  columns
}

fn place(columns: [List<Entry>], corner: Place) -> List<Placed> {
  claim every column in columns { holds_all(result, column) }

  var placed = List<Placed>()
  for index, column in columns {
    var y = corner.y
    for entry in column {
      placed.push(Placed { at: Place { x: corner.x + index * column_width, y }, entry })
      y += entry.rows() * row_height
    }
  }

  placed
}

pub fn Layout.map_area(self) -> Int { @map.width() * @map.height() }
