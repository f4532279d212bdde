// Works out which parts of the line are inked. Where the trail crosses itself, the earlier stretch
// stops short on both sides, so the later one reads as a bridge over it.
import ./crossings { Crossing }
import ./geometry { Line, Point }
import ./trail { Segment, Trail }
import ./view { View }

// The earlier line ends this many pixels from the middle of the later one.
const clearance = 4.6

// A shallow crossing would need a gap so long that it would look like a missing month, and so would
// one that took most of a short segment.
const longest_half_gap = 8.0
const shortest_half_gap = 3.2
const half_gap_share = 0.2

// A part of a segment, from 0 at its earlier month to 1 at its later one.
pub data Stroke { segment: Segment, start: F64, end: F64 }

pub fn Stroke.ends(self, view: View) -> (Point, Point) {
  (from, to) = (view.place(@segment.from), view.place(@segment.to))
  (from.mix(to, @start), from.mix(to, @end))
}

// Returns the strokes that are in view, in date order, which is the order to draw them in.
pub fn inked(trail: Trail, crossings: [Crossing], view: View) -> List<Stroke> {
  var gaps = List.filled(trail.readings.size, List<(F64, F64)>())
  for crossing in crossings {
    gaps[crossing.earlier.index].push(gap_under(crossing, trail, view))
  }

  var strokes = List<Stroke>()
  for segment in trail.segments() {
    line = Line { from: view.place(segment.from), to: view.place(segment.to) }
    (entry, exit) = view.frame.clip(line) else continue
    var start = entry
    for (gap_start, gap_end) in gaps[segment.index].sorted_by(gap => gap.0) {
      end = min(gap_start, exit)
      if start < end { strokes.push(Stroke { segment, start, end }) }
      start = max(start, gap_end)
    }

    if start < exit { strokes.push(Stroke { segment, start, end: exit }) }
  }

  strokes
}

// Returns the part of the earlier segment to leave out.
fn gap_under(crossing: Crossing, trail: Trail, view: View) -> (F64, F64) {
  under = step_from(crossing.earlier.index, trail, view)
  over = step_from(crossing.later.index, trail, view)
  sine = under.normalize_or_zero().cross(over.normalize_or_zero()).abs()
  limit = (under.length() * half_gap_share).clamp(shortest_half_gap, longest_half_gap)
  half = min(clearance / sine, limit) / under.length()
  (crossing.earlier.along - half, crossing.earlier.along + half)
}

fn step_from(index: Int, trail: Trail, view: View) -> Point {
  view.place(trail.readings[index + 1]) - view.place(trail.readings[index])
}
