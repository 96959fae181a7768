// Joins segments end to end into lines.
import ./cut { Segment, Spot }

// A line that's closed ends at the spot where it starts.
pub type Line = List<Spot>

pub spec fn is_made_of(line: [Spot], segments: [Segment]) -> Bool {
  every i in 1..line.size {
    any segment in segments { segment.from == line[i - 1] and segment.to == line[i] }
  }
}

pub spec fn has_step(line: [Spot], step: Segment) -> Bool {
  any i in 1..line.size { line[i - 1] == step.from and line[i] == step.to }
}

// Uses each segment once, in its own direction.
pub fn join(segments: [Segment]) -> List<Line> {
  // A line never jumps from one segment to another that doesn't touch it.
  claim every line in result { line.size >= 2 and is_made_of(line, segments) }

  // No segment is left out.
  claim every segment in segments {
    any line in result { has_step(line, segment) }
  }

  // A line with two ends has to be started at its head, or it would come out in pieces.
  ends = Set.of(segments.map(segment => segment.to))
  sorted = segments.sorted_by(segment => order(segment.from))
  var is_used = List.filled(sorted.size, false), lines = List<Line>()
  for at, segment in sorted {
    if not is_used[at] and not ends.has(segment.from) {
      lines.push(follow(at, sorted, edit is_used))
    }
  }

  // What's left forms loops, which can be started anywhere.
  for at in 0..sorted.size {
    invariant are_in(lines, sorted, is_used)
    invariant every i in 0..at { is_used[i] }

    if not is_used[at] { lines.push(follow(at, sorted, edit is_used)) }
  }

  lines
}

// Whether the lines have all of the used segments.
spec fn are_in(lines: [Line], sorted: [Segment], is_used: [Bool]) -> Bool {
  is_used.size == sorted.size and every i in 0..sorted.size {
    if is_used[i] {
      any line in lines { has_step(line, sorted[i]) }
    }
  }
}

fn order(spot: Spot) -> (Int, Int) { (spot.x, spot.y) }

// Returns the line that starts with the segment at `first`.
fn follow(first: Size, sorted: [Segment], edit is_used: [Bool]) -> Line {
  require first < sorted.size, is_used.size == sorted.size
  claim result.size >= 2 and is_made_of(result, sorted)
  claim is_used[first]
  claim every i in 0..sorted.size {
    if (old is_used)[i] { is_used[i] } else if is_used[i] { has_step(result, sorted[i]) }
  }

  is_used[first] = true
  var line: Line = [sorted[first].from, sorted[first].to]
  loop {
    at = unused_from(line[line.size - 1], sorted, is_used) else return line
    is_used[at] = true
    line.push(sorted[at].to)
  }
}

// Two segments can leave one spot, where two surveyed patches touch at a corner.
fn unused_from(spot: Spot, sorted: [Segment], is_used: [Bool]) -> Int? {
  claim if result is some(at) { 0 <= at < sorted.size and sorted[at].from == spot }

  var at = sorted.partition_point(segment => order(segment.from) < order(spot))
  while at < sorted.size and sorted[at].from == spot {
    if not is_used[at] { return at }
    at += 1
  }

  none
}
