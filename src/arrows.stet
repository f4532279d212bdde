// Places arrowheads on the line.
import ./geometry { Line, Point, distance }
import ./strokes { Stroke }
import ./trail { Trail }
import ./turns { Turn }
import ./view { View }

// These are in pixels.
const past_turn = 18.0
const repeat_after = 170.0
const apart = 24.0
const from_crossing = 11.0
const roomy_stroke = 14.0
const long_stroke = 80.0
const half_width = 5.0

// An arrowhead sits in the middle of a stroke, and points from its earlier month to its later one.
pub data Arrow { stroke: Stroke, at: Point, step: Point }

fn Arrow.on(stroke: Stroke, view: View) -> Arrow {
  (start, end) = stroke.ends(view)
  Arrow { stroke, at: start.mix(end, 0.5), step: end - start }
}

fn Arrow.line(self) -> Line { Line { from: @at - @step / 2.0, to: @at + @step / 2.0 } }

// Puts an arrow just after each start and each turn, and more along a long leg between two turns.
// `bridges` has the places of the crossings, which arrows keep away from.
pub fn after_turns(
  trail: Trail,
  view: View,
  strokes: [Stroke],
  turns: [Turn],
  bridges: [Point],
) -> List<Arrow> {
  var arrows = List<Arrow>()
  for (first, last) in legs(trail, turns) {
    begin = strokes.partition_point(stroke => stroke.segment.index < first)
    end = strokes.partition_point(stroke => stroke.segment.index < last)
    choices = strokes[begin..end].map(stroke => Arrow.on(stroke, view))
    (from, to) = (view.place(trail.readings[first]), view.place(trail.readings[last]))
    add_along_leg(edit arrows, choices, from, to, bridges)
  }

  add_to_bare_strokes(edit arrows, view, strokes, long_stroke)
  arrows
}

// In a tangle every month is a turn, so any stroke that has room gets an arrow.
pub fn wherever_they_fit(view: View, strokes: [Stroke]) -> List<Arrow> {
  var arrows = List<Arrow>()
  add_to_bare_strokes(edit arrows, view, strokes, apart)
  arrows
}

fn add_to_bare_strokes(edit arrows: List<Arrow>, view: View, strokes: [Stroke], least_length: F64) {
  choices = strokes.map(stroke => Arrow.on(stroke, view))
  for arrow in choices.sorted_by(each => -each.step.length()) {
    if arrow.step.length() < least_length { break }
    index = arrow.stroke.segment.index
    if arrows.any(other => other.stroke.segment.index == index) or not has_room(arrow, arrows) {
      continue
    }

    // An arrow that touched two lines could be read as the direction of either.
    if choices.any(
      other => other.stroke.segment.index != index
        and other.line().distance_to(arrow.at) < half_width
    ) {
      continue
    }

    arrows.push(arrow)
  }
}

// Returns the first and last index of each stretch that has no turn or gap in it.
fn legs(trail: Trail, turns: [Turn]) -> List<(Int, Int)> {
  var result = List<(Int, Int)>()
  for (first, last) in trail.runs() {
    stops = turns.map(turn => turn.index).filter(index => first < index < last).sorted() + [last]
    var from = first
    for stop in stops { result.push((replace(edit from, stop), stop)) }
  }

  result
}

fn add_along_leg(
  edit arrows: List<Arrow>,
  choices: [Arrow],
  from: Point,
  to: Point,
  bridges: [Point],
) {
  longest = choices.max_by(arrow => arrow.step.length()) else return
  least_length = min(roomy_stroke, longest.step.length() * 0.6)
  course = (to - from).normalize_or_zero()
  count_before = arrows.size
  var previous = from, wait = past_turn
  for arrow in choices {
    // An arrow on a month of jitter would point away from where the trail is going.
    is_typical = arrow.step.normalize_or_zero().dot(course) > 0.75
    if not is_typical or arrow.step.length() < least_length { continue }
    if distance(previous, arrow.at) < wait or not has_room(arrow, arrows) { continue }
    if bridges.any(bridge => distance(bridge, arrow.at) < from_crossing) { continue }
    arrows.push(arrow)
    previous = arrow.at
    wait = repeat_after
  }

  if arrows.size == count_before and longest.step.length() > 0.0 and has_room(longest, arrows) {
    arrows.push(longest)
  }
}

fn has_room(arrow: Arrow, others: [Arrow]) -> Bool {
  others.all(other => distance(other.at, arrow.at) >= apart)
}
