// Finds where the trail crosses itself.
import ./geometry { Point }
import ./grid { Grid }
import ./trail { Segment }

// A point on the trail, `along` of the way from the reading at `index` to the next.
pub data Spot { index: Size, along: F64 }

// `point` is in applicants and openings.
pub data Crossing { earlier: Spot, later: Spot, point: Point }

spec fn Crossing.is_between(self, earlier: Segment, later: Segment, grid: Grid) -> Bool {
  @earlier.index == earlier.index
    and @later.index == later.index
    and earlier.index + 1 < later.index
    and identical(meeting(earlier, later, grid), some((@earlier.along, @later.along)))
}

// Each crossing is where a segment meets a later one that isn't its neighbor, and none is missed.
pub spec fn are_found(crossings: [Crossing], segments: [Segment], grid: Grid) -> Bool {
  opaque

  (every crossing in crossings {
    any earlier in segments {
      any later in segments { crossing.is_between(earlier, later, grid) }
    }
  })
    and every position, later in segments { has_each(crossings, segments[..position], later, grid) }
}

spec fn has_each(crossings: [Crossing], before: [Segment], later: Segment, grid: Grid) -> Bool {
  every earlier in before {
    if earlier.index + 1 < later.index and meeting(earlier, later, grid) is not none {
      any crossing in crossings { crossing.is_between(earlier, later, grid) }
    }
  }
}

// Touching counts as crossing, since a trail that comes back to the same spot has closed a loop.
pub fn find(segments: [Segment], grid: Grid) -> List<Crossing> {
  claim every crossing in result { crossing.earlier.index < crossing.later.index }
  claim are_found(result, segments, grid)

  var crossings = List<Crossing>()
  for position, later in segments {
    for at, earlier in segments[..position] {
      invariant every done in 0..position {
        has_each(crossings, segments[..done], segments[done], grid)
      }

      invariant has_each(crossings, segments[..at], later, grid)

      if earlier.index + 1 >= later.index { continue }
      (along_earlier, along_later) = meeting(earlier, later, grid) else continue
      crossings.push(Crossing {
        earlier: Spot { index: earlier.index, along: along_earlier },
        later: Spot { index: later.index, along: along_later },
        point: earlier.from.point().mix(earlier.to.point(), along_earlier),
      })
    }
  }

  crossings
}

// Returns how far along each segment they meet. The earlier one's end and the later one's start are
// left to their neighbors, so that a meeting exactly on a month is found only once.
fn meeting(earlier: Segment, later: Segment, grid: Grid) -> (F64, F64)? {
  if are_apart(earlier, later) { return none }
  (a, b, c, d) = (earlier.index, earlier.index + 1, later.index, later.index + 1)
  (side_a, side_b) = (grid.side(c, d, a), grid.side(c, d, b))
  (side_c, side_d) = (grid.side(a, b, c), grid.side(a, b, d))
  if reaches_zero(side_b, side_a) and reaches_zero(side_c, side_d) {
    return (side_a / (side_a - side_b), side_c / (side_c - side_d))
  }

  // The later segment may instead run straight onto the earlier one from behind.
  if side_c == 0.0 and side_d == 0.0 {
    (before, after) = (grid.advance(a, c), grid.advance(a, d))
    if reaches_zero(before, after) and before * grid.advance(a, b) < 0.0 {
      return (0.0, before / (before - after))
    }
  }

  none
}

// Whether one segment is wholly beside or above the other, as most are. Rounding never puts two
// figures in the wrong order, so floats can say.
fn are_apart(first: Segment, second: Segment) -> Bool {
  (a, b, c, d) = (first.from.point(), first.to.point(), second.from.point(), second.to.point())
  (low, high) = (a.min(b).max(c.min(d)), a.max(b).min(c.max(d)))
  low.x > high.x or low.y > high.y
}

fn reaches_zero(from: F64, to: F64) -> Bool {
  (from < 0.0 and to >= 0.0) or (from > 0.0 and to <= 0.0)
}
