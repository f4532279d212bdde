import ./geometry { distance }
import ./samples { Move, crossings_of, through, walk }

fn strokes_of(trail: Trail) -> List<Stroke> { inked(trail, crossings_of(trail), View.of(trail)) }

test "the later stretch bridges the earlier one" {
  trail = through([(0.0, 0.0), (4.0, 4.0), (0.0, 4.0), (4.0, 0.0)])
  parts = strokes_of(trail)
    .map(each => (each.segment.index, each.start.round_to(2), each.end.round_to(2)))
  expect parts == [(0, 0.0, 0.49), (0, 0.51, 1.0), (1, 0.0, 1.0), (2, 0.0, 1.0)]
}

test "the line is left out under later stretches, and nowhere else" (moves: List<Move>) {
  trail = walk(moves.first_items(20))
  view = View.of(trail)
  found = crossings_of(trail)
  strokes = strokes_of(trail)
  expect strokes.map(stroke => stroke.segment.index).is_sorted()

  for segment in trail.segments() {
    own = strokes.filter(stroke => stroke.segment.index == segment.index)
    bridges = found.filter(crossing => crossing.earlier.index == segment.index)
    expect own.all(stroke => 0.0 <= stroke.start < stroke.end <= 1.0)
    expect not bridges.any(
      each => own.any(stroke => stroke.start <= each.earlier.along <= stroke.end)
    )

    for step in 0..=20 {
      along = F64(step) / 20.0
      at = view.place(segment.from).mix(view.place(segment.to), along)
      expect own.any(stroke => stroke.start <= along <= stroke.end)
        or bridges.any(each => distance(view.place_point(each.point), at) < 8.01)
    }
  }
}
