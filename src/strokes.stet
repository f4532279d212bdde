// Works out which parts of the line are inked. Where the trail crosses itself, the earlier stretch
// stops short on both sides, so the later one reads as a bridge over it.
import ./crossings { Crossing }
import ./geometry { Line, Point }
import ./trail { Segment, Trail }
import ./view { View }

// The earlier line ends this many pixels from the middle of the later one.
const clearance = 4.6

// A shallow crossing would need a gap so long that it would look like a missing month, and so would
// one that took most of a short segment.
const longest_half_gap = 8.0
const shortest_half_gap = 3.2
const half_gap_share = 0.2

// A part of a segment, from 0 at its earlier month to 1 at its later one.
pub data Stroke { segment: Segment, start: F64, end: F64 }

pub fn Stroke.ends(self, view: View) -> (Point, Point) {
  (from, to) = (view.place(@segment.from), view.place(@segment.to))
  (from.mix(to, @start), from.mix(to, @end))
}

// Each stroke lies between a month and the very next one, and later ones are drawn on top.
pub spec fn follow(strokes: [Stroke], trail: Trail) -> Bool {
  opaque

  (every stroke in strokes {
    stroke.segment.is_in(trail) and 0.0 <= stroke.start < stroke.end <= 1.0
  }) and every i in 1..strokes.size { strokes[i - 1].segment.index <= strokes[i].segment.index }
}

// Wherever a month and the very next one are in view, the line between them is covered.
pub spec fn cover(strokes: [Stroke], trail: Trail, crossings: [Crossing], view: View) -> Bool {
  opaque

  every index in 0..trail.readings.size - 1 {
    (from, to) = (trail.readings[index], trail.readings[index + 1])
    if from.month.months_until(to.month) == 1 {
      cover_line(
        strokes,
        index,
        Line { from: view.place(from), to: view.place(to) },
        crossings,
        view,
      )
    }
  }
}

// The line has ink all the way, except near a crossing in which it's the earlier stretch.
spec fn cover_line(
  strokes: [Stroke],
  index: Int,
  line: Line,
  crossings: [Crossing],
  view: View,
) -> Bool {
  opaque

  if view.frame.has(line.from) and view.frame.has(line.to) {
    every along: F64 {
      if 0.0 <= along <= 1.0 {
        is_inked(strokes, index, along) or any crossing in crossings {
          crossing.earlier.index == index and is_near(along, crossing.earlier.along, line)
        }
      }
    }
  }
}

spec fn is_inked(strokes: [Stroke], index: Int, along: F64) -> Bool {
  any stroke in strokes {
    stroke.segment.index == index and stroke.start <= along <= stroke.end
  }
}

// Whether two spots on a line are at most 8 pixels apart.
spec fn is_near(along: F64, middle: F64, line: Line) -> Bool {
  opaque

  length = (line.to - line.from).length()
  any pixels: F64 {
    pixels <= 8.0 and middle - pixels / length <= along <= middle + pixels / length
  }
}

// Returns the strokes that are in view, in date order, which is the order to draw them in.
pub fn inked(trail: Trail, crossings: [Crossing], view: View) -> List<Stroke> {
  claim follow(result, trail)
  claim cover(result, trail, crossings, view)

  var bridges = List.filled(trail.readings.size, List<Crossing>())
  for crossing in crossings {
    invariant every index, own in bridges {
      every each in own {
        each.earlier.index == index and any other in crossings { identical(other, each) }
      }
    }

    bridges[crossing.earlier.index].push(crossing)
  }

  var strokes = List<Stroke>()
  segments = trail.segments()
  for position, segment in segments {
    invariant follow(strokes, trail)
    invariant every stroke in strokes {
      every later in segments[position..] { stroke.segment.index <= later.index }
    }

    invariant every done in segments[..position] {
      cover_line(
        strokes,
        done.index,
        Line { from: view.place(done.from), to: view.place(done.to) },
        crossings,
        view,
      )
    }

    line = Line { from: view.place(segment.from), to: view.place(segment.to) }
    (start, end) = part_in_view(line, view) else continue
    gaps = bridges[segment.index].map(crossing => gap_under(crossing, line, trail, view))
    prove every gap in gaps {
      every along: F64 {
        if gap.0 <= along <= gap.1 {
          any crossing in crossings {
            crossing.earlier.index == segment.index and is_near(along, crossing.earlier.along, line)
          }
        }
      }
    }

    parts = without_gaps(Stroke { segment, start, end }, gaps)
    prove cover_line(parts, segment.index, line, crossings, view)
    proof cover_line_grows(strokes, parts, crossings, view)
    strokes.append(parts)
  }

  strokes
}

// Clipping gives the same answer, but only by rounding the right way, which a proof can't follow.
fn part_in_view(line: Line, view: View) -> (F64, F64)? {
  if view.frame.has(line.from) and view.frame.has(line.to) { return (0.0, 1.0) }
  view.frame.clip(line)
}

proof fn cover_line_grows(first: [Stroke], second: [Stroke], crossings: [Crossing], view: View) {
  claim every index: Int {
    every line: Line {
      if cover_line(first, index, line, crossings, view)
          or cover_line(second, index, line, crossings, view) {
        cover_line(first + second, index, line, crossings, view)
      }
    }
  }
}

// Returns the parts of a stroke that are outside all the gaps.
fn without_gaps(whole: Stroke, gaps: [(F64, F64)]) -> List<Stroke> {
  claim every part in result {
    identical(part.segment, whole.segment) and whole.start <= part.start < part.end <= whole.end
  }

  claim every along: F64 {
    if whole.start < whole.end and whole.start <= along <= whole.end {
      is_inked(result, whole.segment.index, along) or any gap in gaps { gap.0 <= along <= gap.1 }
    }
  }

  claim every part in result {
    every gap in gaps {
      if gap.0 < gap.1 { part.end <= gap.0 or gap.1 <= part.start }
    }
  }

  var parts = List<Stroke>(), start = whole.start
  in_order = gaps.filter(gap => gap.0 < gap.1).sorted_by(gap => gap.0)
  for position, (gap_start, gap_end) in in_order {
    invariant every along: F64 {
      if whole.start < whole.end
          and whole.start <= along <= min(start, whole.end)
          and whole.start < start {
        is_inked(parts, whole.segment.index, along) or any gap in gaps { gap.0 <= along <= gap.1 }
      }
    }

    invariant every gap in in_order[..position] { not (start < gap.1) }
    invariant every part in parts {
      every gap in in_order { part.end <= gap.0 or gap.1 <= part.start }
    }

    end = min(gap_start, whole.end)
    if start < end { parts.push(Stroke { ..whole, start, end }) }
    start = max(start, gap_end)
  }

  if start < whole.end { parts.push(Stroke { ..whole, start }) }
  parts
}

// Returns the part of the earlier segment's line to leave out.
fn gap_under(crossing: Crossing, line: Line, trail: Trail, view: View) -> (F64, F64) {
  claim every along: F64 {
    if result.0 <= along <= result.1 { is_near(along, crossing.earlier.along, line) }
  }

  under = line.to - line.from
  over = view.place(trail.readings[crossing.later.index + 1])
    - view.place(trail.readings[crossing.later.index])
  sine = under.normalize_or_zero().cross(over.normalize_or_zero()).abs()
  limit = (under.length() * half_gap_share).clamp(shortest_half_gap, longest_half_gap)
  half = min(clearance / sine, limit) / under.length()
  (crossing.earlier.along - half, crossing.earlier.along + half)
}
