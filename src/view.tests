import ./samples { Move, through, walk }

fn aspect_of(points: [(F64, F64)]) -> F64 {
  size = View.of(through(points)).frame.grown(-margin).size()
  (size.x / size.y).round_to(2)
}

fn tick_texts(points: [(F64, F64)], measure: Measure) -> List<Text> {
  View.of(through(points)).ticks(measure).map(tick => tick.text)
}

test "the proportions bring the slopes to 45 degrees, whatever the units" {
  expect aspect_of([(0.0, 0.0), (9000.0, 3.0)]) == 1.0
  expect aspect_of([(0.0, 0.0), (2.0, 2.0), (3.0, 1.0)]) == 1.5
  expect aspect_of([(0.0, 0.0), (4.0, 4.0), (3.0, 5.0)]) == 0.8
}

test "the plot is never a sliver" {
  expect aspect_of(List.filled_by(40, i => (F64(i), F64(i % 2)))) == 1.9
  expect aspect_of(List.filled_by(40, i => (F64(i % 2), F64(i)))) == 0.75
}

test "more applicants is to the right, and more openings is up" {
  trail = through([(10.0, 1.0), (20.0, 2.0)])
  view = View.of(trail)
  expect view.place(trail.readings[0]).map(F64.round) == vec2(64.0, 712.0)
  expect view.place(trail.readings[1]).map(F64.round) == vec2(712.0, 64.0)
}

test "ticks are round numbers, and never negative" {
  points = [(0.0, 0.31), (9000.0, 0.55)]
  expect tick_texts(points, :applicants).first_items(2) == ["0", "1,000"]
  expect tick_texts(points, :openings) == ["0.30", "0.35", "0.40", "0.45", "0.50", "0.55"]
}

test "every month is in the frame, and a tick is where its value is" (moves: List<Move>) {
  trail = walk(moves)
  view = View.of(trail)
  expect trail.readings.all(reading => view.frame.grown(1.0 - margin).has(view.place(reading)))
  for measure in Measure.all {
    expect view.ticks(measure).size >= 2
    for tick in view.ticks(measure) {
      value = tick.text.to_float() else panic("a small tick has no commas")
      expect view.place_point(vec2(value, value))
        .component(Int(measure))
        .is_near(tick.position, 1e-6)
    }
  }
}
