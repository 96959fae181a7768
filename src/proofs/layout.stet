// Why a slate that has room for the full legend has room for the short one.
part of layout

// How far some entries reach: the columns that they take, and the rows that are free in the last.
spec data Reach { columns: Int, free: Int }

spec fn reach(entries: [Entry], rows: Int) -> Reach {
  claim result.columns >= 0
  claim if result.columns == 0 { result.free == 0 }
  claim if result.columns > 0 and are_within(entries, rows) { 0 <= result.free <= rows }

  last = entries.last() else return Reach { columns: 0, free: 0 }
  before = reach(entries[..entries.size - 1], rows)
  if before.columns > 0 and last.rows() <= before.free {
    Reach { columns: before.columns, free: before.free - last.rows() }
  } else if last is :space {
    before
  } else {
    Reach { columns: before.columns + 1, free: rows - last.rows() }
  }
}

spec fn are_within(entries: [Entry], rows: Int) -> Bool {
  every entry in entries { entry.rows() <= rows }
}

spec fn fits(entries: [Entry], rows: Int, width: Int) -> Bool {
  are_within(entries, rows) and reach(entries, rows).columns * column_width <= width
}

spec fn fits_beside(inside: Rect, entries: [Entry]) -> Bool {
  fits(
    entries,
    (inside.bottom - inside.top) / row_height,
    inside.right - inside.left - narrowest_map,
  )
}

spec fn fits_below(inside: Rect, entries: [Entry]) -> Bool {
  any rows in 1..=(inside.bottom - inside.top - narrowest_map - gutter) / row_height {
    fits(entries, rows, inside.right - inside.left + gutter)
  }
}

// Whether `short` is `full` with some entries left out, and others made no taller.
spec fn is_abridged(short: [Entry], full: [Entry]) -> Bool {
  last = full.last() else return short.size == 0
  earlier = full[..full.size - 1]
  if is_abridged(short, earlier) { return true }
  kept = short.last() else return false
  kept.rows() <= last.rows()
    and (kept is :space) == (last is :space)
    and is_abridged(short[..short.size - 1], earlier)
}

proof fn reaches_no_further(short: [Entry], full: [Entry], rows: Int) {
  require is_abridged(short, full)

  spec near = reach(short, rows)
  spec far = reach(full, rows)
  claim if are_within(full, rows) {
    are_within(short, rows)
      and (near.columns < far.columns or (near.columns == far.columns and near.free >= far.free))
  }

  if full.size > 0 {
    if is_abridged(short, full[..full.size - 1]) {
      reaches_no_further(short, full[..full.size - 1], rows)
    } else {
      reaches_no_further(short[..short.size - 1], full[..full.size - 1], rows)
    }
  }
}

proof fn abridged_fits(inside: Rect, short: [Entry], full: [Entry]) {
  require is_abridged(short, full)
  claim if fits_beside(inside, full) { fits_beside(inside, short) }
  claim if fits_below(inside, full) { fits_below(inside, short) }

  prove every rows: Int {
    every width: Int {
      if fits(full, rows, width) { fits(short, rows, width) }
    }
  } by {
    reaches_no_further(short, full, rows)
  }
}

proof fn stays_abridged(short: [Entry], full: [Entry], rest: [Entry]) {
  require is_abridged(short, full)
  claim is_abridged(short + rest, full + rest)

  if rest.size > 0 { stays_abridged(short, full, rest[..rest.size - 1]) }
}

// `rest` is the sites and their legs, which are the same in both legends.
pub proof fn short_legend_fits(
  slate: Slate,
  key: Key,
  rest: [Entry],
  short: [Entry],
  full: [Entry],
) {
  spec short_key = Key { ..key, is_short: true }.entries()
  spec full_key = Key { ..key, is_short: false }.entries()

  require short == short_key + rest, full == full_key + rest

  claim if Layout.of(slate, full) is not none { Layout.of(slate, short) is not none }

  prove is_abridged(short_key, full_key) by { unfold is_abridged(short_key, full_key) 9 }
  stays_abridged(short_key, full_key, rest)
  abridged_fits(slate.inside(), short, full)
}
