import ./noise { Noise }
import ./samples { Move, crossings_of, through, walk, without }

fn arrows_of(trail: Trail) -> List<Arrow> {
  view = View.of(trail)
  found = crossings_of(trail)
  bridges = found.map(crossing => view.place_point(crossing.point))
  corners = turns.find(trail, view, Noise.of(trail, trail))
  after_turns(trail, view, strokes.inked(trail, found, view), corners, bridges)
}

fn months_of(trail: Trail) -> List<Int> {
  arrows_of(trail).map(arrow => samples.month_at(0).months_until(arrow.stroke.segment.from.month))
}

test "arrows follow the start, a turn and a gap, and repeat on a long leg" {
  corner = through(List.filled_by(21, i => (F64(min(i, 10)), F64(max(i - 10, 0)))))
  expect months_of(corner) == [0, 3, 6, 9, 10, 13, 16, 19]
  expect months_of(without(corner, 3)) == [0, 4, 7, 10, 13, 16, 19]
}

test "every long stroke gets an arrow, even if its turns are within the noise" {
  expect months_of(through([(0.0, 0.0), (1.0, 3.0), (2.0, 0.0), (3.0, 3.0)])).sorted() == [0, 1, 2]
}

test "a trail that stands still has no direction" {
  expect arrows_of(through([(1.0, 1.0), (1.0, 1.0)])).is_empty()
}

test "arrows point forward in time, and a trail that moves has one" (moves: List<Move>) {
  trail = walk(moves)
  view = View.of(trail)
  arrows = arrows_of(trail)
  expect arrows.is_empty() == trail.segments().all(each => each.from.point() == each.to.point())
  for arrow in arrows {
    (from, to) = (view.place(arrow.stroke.segment.from), view.place(arrow.stroke.segment.to))
    expect arrow.step.normalize_or_zero().dot((to - from).normalize_or_zero()) > 0.999
    expect geometry.Line { from, to }.distance_to(arrow.at) < 1e-6
  }
}
