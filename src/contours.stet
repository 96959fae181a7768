// Traces contours through the surveyed triangles.
import ./cut { Segment, Spot }
import ./lines { Line, is_made_of }
import ./seabed { Seabed, Triangle }

// The depth from one contour to the next, in millimetres.
pub type Interval = Int where cut.least_interval <= it <= 11_000_000

pub data Contour { level: Int, line: Line }

// Whether the step is the cut of a surveyed triangle at this level.
spec fn is_cut(bed: Seabed, level: Int, step: Segment) -> Bool {
  any triangle in bed.triangles {
    cut.at_level(triangle, level) == step and triangle.has_no_gap_over(bed.max_gap)
  }
}

// Returns the contours at every multiple of the interval, shallowest first.
pub fn at_intervals(bed: Seabed, interval: Interval) -> List<Contour> {
  claim every contour in result {
    contour.level % interval == 0 and every i in 1..contour.line.size {
      is_cut(bed, contour.level, Segment { from: contour.line[i - 1], to: contour.line[i] })
    }
  }

  by_level = cuts_by_level(bed, interval)
  var contours = List<Contour>()
  for level, segments in by_level {
    for line in lines.join(segments) { contours.push(Contour { level, line }) }
  }

  contours.sorted_by(contour => contour.level)
}

fn cuts_by_level(bed: Seabed, interval: Interval) -> Map<Int, List<Segment>> {
  claim every level, segments in result {
    level % interval == 0 and every segment in segments { is_cut(bed, level, segment) }
  }

  var by_level = Map<Int, List<Segment>>()
  for triangle in bed.triangles {
    for count in triangle.least_depth().ceil_div(interval)..triangle.greatest_depth()
        .ceil_div(interval) {
      level = count * interval
      segment = cut.at_level(triangle, level) else panic("the level is among the corners' depths")
      by_level.get_or_insert(level, []).push(segment)
    }
  }

  by_level
}
