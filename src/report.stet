// Tells the team what became of their readings.
import time { Timestamp }
import ./chart { Chart }
import ./cleaning { Dropped, Findings, Reason }
import ./correction { Corrected }
import ./marks
import ./seabed { Seabed }
import ./sites { Site }
import ./survey { Survey }
import ./tide
import ./units { metres_text }

pub fn text(
  corrected: Corrected,
  tides: tide.Table,
  bed: Seabed,
  planned: [Site],
  drawn: Chart,
) -> Text {
  lines = readings(corrected, tides)
    + triangles(bed)
    + drawing(drawn, corrected.charted)
    + legs(planned, drawn)
  lines.join("\n")
}

fn readings(corrected: Corrected, tides: tide.Table) -> List<Text> {
  charted = corrected.charted
  (least, greatest) = charted.depth_range()
  var lines: List<Text> = [
    "Readings: {corrected.reading_count}",
    "Left out, outside the tide table ({period_text(tides.start(), tides.end())}): {corrected.outside_tides.size}",
  ]
  lines += holes(corrected.outside_tides, tides)
  if corrected.findings is some(findings) { lines += drops(findings) }
  lines.push(
    "Corrected: {charted.soundings.size}, from {metres_text(least)} to {metres_text(greatest)} m deep"
  )

  if charted.is_tide_guessed() {
    lines.push(
      "Warning: the tide is a guess for {charted.guessed_tides.with_noun("reading", "readings")}, between rows over {hours_text(tide.longest_straight_step)} apart that don't look like a high and a low water"
    )
  }

  lines
}

fn drops(findings: Findings) -> List<Text> {
  reasons = Reason.all.filter(reason => reason is not :outside_tides)
  var lines: List<Text> = [
    "Dropped: {reasons.sum(reason => findings.count(reason))} ({counts_text(findings, reasons)})",
    "Kept unchecked, for lack of neighbours: {findings.unchecked}",
  ]
  if findings.shallowest_spike is some(least) {
    lines.push(
      "Shallowest spike dropped: {metres_text(least.depth)} m, on line {least.reading.line}"
    )
  }

  lines
}

pub fn nothing_left(findings: Findings) -> Text {
  "nothing to chart: {findings.dropped.size.with_noun("reading", "readings")}, and none is left ({counts_text(findings, Reason.all)})"
}

pub fn dropped_csv(dropped: [Dropped]) -> Text {
  var rows = "line,reason\n"
  for gone in dropped { rows.add("{gone.line},{gone.reason.words}\n") }
  rows
}

fn counts_text(findings: Findings, reasons: [Reason]) -> Text {
  reasons.map(reason => "{reason.words} {findings.count(reason)}").join(", ")
}

// Returns a line for each hole that has readings in it, in time order.
fn holes(times: [Moment], tides: tide.Table) -> List<Text> {
  var counts = Map<tide.Hole, Int>()
  for taken in times {
    if tides.hole_around(taken) is some(hole) { counts.increment(hole) }
  }

  counts.keys().sorted_by(hole => hole.start).map(hole => {
    "Of those, in a hole in the table ({period_text(hole.start, hole.end)}): {counts[hole]}"
  })
}

fn period_text(start: Moment, end: Moment) -> Text {
  "{Timestamp.of(start)} to {Timestamp.of(end)}"
}

fn hours_text(length: Duration) -> Text { "{length.seconds() / 3600}h" }

fn triangles(bed: Seabed) -> List<Text> {
  var lines: List<Text> = [
    "Repeats of a position, where the shallowest is used: {bed.repeats}",
    "Triangles: {bed.triangles.size}, and {bed.too_wide} left blank for a gap over {metres_text(bed.max_gap * 10)} m",
  ]
  if bed.triangles.is_empty() {
    lines.push(
      "Warning: no three readings are close enough, and out of line, to draw contours between"
    )
  }

  lines
}

pub fn drawing(drawn: Chart, charted: Survey) -> List<Text> {
  var lines: List<Text> = [
    "Scale: 1:{drawn.view.scale.with_commas()}, on a slate of {drawn.settings.slate} mm",
    "Contours: {drawn.contours.size}, every {metres_text(drawn.settings.interval)} m",
    "Depth figures: {drawn.figures.size}",
  ]
  if drawn.hidden_shoals.min_by(shoal => shoal.depth) is some(least) {
    lines.push(
      "Warning: the slate hides shallow water at {drawn.hidden_shoals.size.with_noun("reading", "readings")}, the shallowest {metres_text(least.depth)} m on line {charted.line_of(least)}: try a larger --slate"
    )
  }

  if drawn.labels.is_empty() and not drawn.contours.is_empty() {
    lines.push("Warning: no contour has room for a label: try a larger --interval or --slate")
  }

  unclear = marks.unclear_letters(drawn.marks, drawn.figures.map(figure => figure.area))
  if not unclear.is_empty() {
    lines.push(
      "Warning: the slate is too crowded to show clearly which dot goes with: {unclear.join(", ")}"
    )
  }

  lines
}

fn legs(planned: [Site], drawn: Chart) -> List<Text> {
  variation = drawn.settings.variation
  all = sites.every_pair(planned, variation)
  var lines = List<Text>()
  for index, site in planned { lines.push("Site {sites.letter(index)}: {site.name}") }
  if all.is_empty() { return lines }
  if drawn.legs.size < all.size {
    lines.push(
      "The slate only has room for the leg from each site to the next. These are all {all.size}."
    )
  }

  lines + [sites.heading(variation), sites.column_names()] + all.map(leg => leg.row())
}
