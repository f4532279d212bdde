// Finds where the trail crosses itself.
import ./geometry { Point }
import ./trail { Segment }

// A point on the trail, `along` of the way from the reading at `index` to the next.
pub data Spot { index: Size, along: F64 }

// `point` is in applicants and openings.
pub data Crossing { earlier: Spot, later: Spot, point: Point }

spec fn Crossing.is_between(self, earlier: Segment, later: Segment) -> Bool {
  @earlier.index == earlier.index
    and @later.index == later.index
    and earlier.index + 1 < later.index
    and identical(meeting(earlier, later), some((@earlier.along, @later.along)))
}

// Each crossing is where a segment meets a later one that isn't its neighbor, and none is missed.
pub spec fn are_found(crossings: [Crossing], segments: [Segment]) -> Bool {
  opaque

  (every crossing in crossings {
    any earlier in segments {
      any later in segments { crossing.is_between(earlier, later) }
    }
  }) and every position, later in segments { has_each(crossings, segments[..position], later) }
}

spec fn has_each(crossings: [Crossing], before: [Segment], later: Segment) -> Bool {
  every earlier in before {
    if earlier.index + 1 < later.index and meeting(earlier, later) is not none {
      any crossing in crossings { crossing.is_between(earlier, later) }
    }
  }
}

// Touching counts as crossing, since a trail that comes back to the same spot has closed a loop.
pub fn find(segments: [Segment]) -> List<Crossing> {
  claim every crossing in result { crossing.earlier.index < crossing.later.index }
  claim are_found(result, segments)

  var crossings = List<Crossing>()
  for position, later in segments {
    for at, earlier in segments[..position] {
      invariant every done in 0..position { has_each(crossings, segments[..done], segments[done]) }
      invariant has_each(crossings, segments[..at], later)

      if earlier.index + 1 >= later.index { continue }
      (along_earlier, along_later) = meeting(earlier, later) else continue
      crossings.push(Crossing {
        earlier: Spot { index: earlier.index, along: along_earlier },
        later: Spot { index: later.index, along: along_later },
        point: earlier.from.point().mix(earlier.to.point(), along_earlier),
      })
    }
  }

  crossings
}

// Returns how far along each segment they meet. The earlier one's end and the later one's start are
// left to their neighbors, so that a meeting exactly on a month is found only once.
fn meeting(earlier: Segment, later: Segment) -> (F64, F64)? {
  (a, b) = (earlier.from.point(), earlier.to.point())
  (c, d) = (later.from.point(), later.to.point())
  (side_a, side_b) = ((d - c).cross(a - c), (d - c).cross(b - c))
  (side_c, side_d) = ((b - a).cross(c - a), (b - a).cross(d - a))
  if reaches_zero(side_b, side_a) and reaches_zero(side_c, side_d) {
    return (side_a / (side_a - side_b), side_c / (side_c - side_d))
  }

  // The later segment may instead run straight onto the earlier one from behind.
  if side_c == 0.0 and side_d == 0.0 and (b - a).dot(d - c) > 0.0 {
    along = (a - c).dot(d - c) / (d - c).length_squared()
    if 0.0 < along <= 1.0 { return (0.0, along) }
  }

  none
}

fn reaches_zero(from: F64, to: F64) -> Bool {
  (from < 0.0 and to >= 0.0) or (from > 0.0 and to <= 0.0)
}
