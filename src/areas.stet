// Outlines the surveyed water and its shallows. Each outline is closed, and has its area on its
// left.
import ./cut { Segment, Spot }
import ./lines { Line }
import ./seabed { Seabed }
import ./survey { Sounding }

pub data Areas { surveyed: List<Line>, shallows: List<Line> }

// The shallows are where the depth is at most `level`.
pub fn Areas.new(bed: Seabed, level: Int) -> Areas {
  edge = bed.edge()
  shallow_edge = edge.filter_map(((from, to)) => shallow_part(from, to, level))
  contour = bed.triangles.filter_map(triangle => cut.at_level(triangle, level))
  Areas {
    surveyed: lines.join(edge.map(((from, to)) => Segment {
      from: Spot.of(from.at),
      to: Spot.of(to.at),
    })),
    shallows: lines.join(shallow_edge + contour),
  }
}

fn shallow_part(from: Sounding, to: Sounding, level: Int) -> Segment? {
  match (from.depth <= level, to.depth <= level) {
    (true, true) => Segment { from: Spot.of(from.at), to: Spot.of(to.at) }
    (true, false) => Segment { from: Spot.of(from.at), to: cut.crossing(from, to, level) }
    (false, true) => Segment { from: cut.crossing(from, to, level), to: Spot.of(to.at) }
    (false, false) => none
  }
}
