// Traces contours through the surveyed triangles.
part proofs/contours

import ./cut { Segment, Spot }
import ./lines { Line, has_step, is_made_of }
import ./seabed { Seabed, Triangle }

// The depth from one contour to the next, in millimetres.
pub type Interval = Int where cut.least_interval <= it <= 11_000_000

pub data Contour { level: Int, line: Line }

// Whether the step is the cut of a surveyed triangle at this level.
spec fn is_cut(bed: Seabed, level: Int, step: Segment) -> Bool {
  any triangle in bed.triangles {
    cut.at_level(triangle, level) == step and triangle.has_no_gap_over(bed.max_gap)
  }
}

spec fn Contour.step(self, i: Int) -> Segment {
  require 1 <= i < @line.size

  Segment { from: @line[i - 1], to: @line[i] }
}

// Whether no step of any contour crosses another, in the same contour or in a different one.
pub spec fn never_cross(contours: [Contour]) -> Bool {
  every one in contours {
    every other in contours {
      every i in 1..one.line.size {
        every j in 1..other.line.size {
          cut.are_clear(one.step(i), one.level, other.step(j), other.level)
        }
      }
    }
  }
}

// Whether one of the contours at this level takes the step.
pub spec fn is_traced(contours: [Contour], level: Int, step: Segment) -> Bool {
  any contour in contours { contour.level == level and has_step(contour.line, step) }
}

// Returns the contours at every multiple of the interval, shallowest first.
pub fn at_intervals(bed: Seabed, interval: Interval) -> List<Contour> {
  claim every contour in result {
    contour.level % interval == 0 and every i in 1..contour.line.size {
      is_cut(bed, contour.level, Segment { from: contour.line[i - 1], to: contour.line[i] })
    }
  }

  claim never_cross(result)

  // No piece is missing: each triangle has its cut at every level that passes through it.
  claim every triangle in bed.triangles {
    every level: Int {
      if level % interval == 0 and cut.at_level(triangle, level) is some(step) {
        is_traced(result, level, step)
      }
    }
  }

  by_level = cuts_by_level(bed, interval)
  contours = join_levels(by_level)
  proof cuts_never_cross(bed, interval, contours)
  contours
}

spec fn is_from(by_level: CutsByLevel, contour: Contour) -> Bool {
  contour.line.size >= 2 and every i in 1..contour.line.size {
    is_filed(by_level, contour.level, Segment { from: contour.line[i - 1], to: contour.line[i] })
  }
}

fn join_levels(by_level: CutsByLevel) -> List<Contour> {
  claim every contour in result { is_from(by_level, contour) }

  claim every level: Int, step: Segment {
    if is_filed(by_level, level, step) { is_traced(result, level, step) }
  }

  var contours = List<Contour>()
  for level, segments in by_level { contours += at_level(level, segments) }

  contours.sorted_by(contour => contour.level)
}

fn at_level(level: Int, segments: [Segment]) -> List<Contour> {
  claim every contour in result {
    contour.level == level and contour.line.size >= 2 and is_made_of(contour.line, segments)
  }

  claim every segment in segments { is_traced(result, level, segment) }

  lines.join(segments).map(line => Contour { level, line })
}

type CutsByLevel = Map<Int, List<Segment>>

spec fn is_filed(by_level: CutsByLevel, level: Int, step: Segment) -> Bool {
  by_level.get(level) is some(segments) and segments.has(step)
}

fn cuts_by_level(bed: Seabed, interval: Interval) -> CutsByLevel {
  claim every level: Int, step: Segment {
    is_filed(result, level, step) == (level % interval == 0 and is_cut(bed, level, step))
  }

  var by_level = CutsByLevel()
  for at, triangle in bed.triangles {
    invariant every level: Int, step: Segment {
      is_filed(by_level, level, step)
        == (level % interval == 0
          and any i in 0..at { cut.at_level(bed.triangles[i], level) == step })
    }

    add_cuts(edit by_level, triangle, interval)
  }

  by_level
}

fn add_cuts(edit by_level: CutsByLevel, triangle: Triangle, interval: Interval) {
  claim every level: Int, step: Segment {
    is_filed(by_level, level, step)
      == (is_filed(old by_level, level, step)
        or (level % interval == 0 and cut.at_level(triangle, level) == step))
  }

  first = triangle.least_depth().ceil_div(interval)
  end = triangle.greatest_depth().ceil_div(interval)
  for count in first..end {
    invariant every level: Int, step: Segment {
      is_filed(by_level, level, step)
        == (is_filed(old by_level, level, step)
          or (level % interval == 0
            and level < count * interval
            and cut.at_level(triangle, level) == step))
    }

    level = count * interval
    segment = cut.at_level(triangle, level) else panic("the level is among the corners' depths")
    by_level.get_or_insert(level, []).push(segment)
  }
}
