import ./samples { through }

test "each month is a dot, and so is a piece of the line where the trail stands still" {
  trail = through([(0.0, 0.0), (4.0, 2.0), (4.0, 2.0)])
  view = View.of(trail)
  (start, end) = (view.place(trail.first()), view.place(trail.last()))
  expect in_view(trail, view)
    == [:line(Line { from: start, to: end }), :dot(end), :dot(start), :dot(end), :dot(end)]
}
