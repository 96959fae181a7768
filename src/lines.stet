// Joins segments end to end into lines.
import ./cut { Segment, Spot }

// A line that's closed ends at the spot where it starts.
pub type Line = List<Spot>

pub spec fn is_made_of(line: [Spot], segments: [Segment]) -> Bool {
  every i in 1..line.size {
    any segment in segments { segment.from == line[i - 1] and segment.to == line[i] }
  }
}

// Uses each segment once, in its own direction.
pub fn join(segments: [Segment]) -> List<Line> {
  // A line never jumps from one segment to another that doesn't touch it.
  claim every line in result { is_made_of(line, segments) }

  // A line with two ends has to be started at its head, or it would come out in pieces.
  ends = Set.of(segments.map(segment => segment.to))
  sorted = segments.sorted_by(segment => order(segment.from))
  var is_used = List.filled(sorted.size, false), lines = List<Line>()
  for wants_head in [true, false] {
    invariant every line in lines { is_made_of(line, sorted) }

    for at, segment in sorted {
      if is_used[at] or (wants_head and ends.has(segment.from)) { continue }
      lines.push(follow(segment.from, sorted, edit is_used))
    }
  }

  lines
}

fn order(spot: Spot) -> (Int, Int) { (spot.x, spot.y) }

fn follow(start: Spot, sorted: [Segment], edit is_used: [Bool]) -> Line {
  claim is_made_of(result, sorted)

  var line: Line = [start]
  loop {
    at = unused_from(line[line.size - 1], sorted, is_used) else return line
    is_used[at] = true
    line.push(sorted[at].to)
  }
}

// Two segments can leave one spot, where two surveyed patches touch at a corner.
fn unused_from(spot: Spot, sorted: [Segment], is_used: [Bool]) -> Int? {
  claim if result is some(at) { 0 <= at < sorted.size and sorted[at].from == spot }

  var at = sorted.partition_point(segment => order(segment.from) < order(spot))
  while at < sorted.size and sorted[at].from == spot {
    if not is_used[at] { return at }
    at += 1
  }

  none
}
