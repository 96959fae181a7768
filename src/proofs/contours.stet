// Why contours that are made of a seabed's cuts never cross.
part of contours

proof fn cuts_never_cross(bed: Seabed, interval: Interval, contours: [Contour]) {
  require every contour in contours {
    contour.level % interval == 0
      and every i in 1..contour.line.size { is_cut(bed, contour.level, contour.step(i)) }
  }

  claim never_cross(contours)

  prove every one in contours {
    every other in contours {
      every i in 1..one.line.size {
        every j in 1..other.line.size {
          cut.are_clear(one.step(i), one.level, other.step(j), other.level)
        }
      }
    }
  } by {
    two_cuts_are_clear(bed, interval, one.step(i), one.level, other.step(j), other.level)
  }
}

proof fn two_cuts_are_clear(
  bed: Seabed,
  interval: Interval,
  first: Segment,
  first_level: Int,
  second: Segment,
  second_level: Int,
) {
  require is_cut(bed, first_level, first), is_cut(bed, second_level, second)
  require first_level % interval == 0, second_level % interval == 0
  claim cut.are_clear(first, first_level, second, second_level)

  prove every i, one in bed.triangles {
    every j, other in bed.triangles {
      if cut.at_level(one, first_level) == first and cut.at_level(other, second_level) == second {
        cut.are_clear(first, first_level, second, second_level)
      }
    }
  } by {
    if i <= j {
      cut.cuts_are_clear(one, first_level, other, second_level)
    } else {
      cut.cuts_are_clear(other, second_level, one, first_level)
    }
  }
}
