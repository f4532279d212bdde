import ./samples { crossings_of, knot, through, wander }

// Returns the applicants at the middle of the worst tangle.
fn worst_of(points: [(F64, F64)]) -> F64? {
  trail = through(points)
  view = View.of(trail)
  square = try find_worst(trail, crossings_of(trail), view)
  (view.shown.low.x + square.center().x / view.frame.size().x * view.shown.size().x).round()
}

fn crossings_in_square(trail: Trail) -> Int? {
  (view, found) = (View.of(trail), crossings_of(trail))
  square = try find_worst(trail, found, view)
  found.count(crossing => square.has(view.place_point(crossing.point)))
}

test "the worst tangle is the one with the most crossings" {
  expect worst_of(knot(10.0, 90.0, 4) + knot(90.0, 10.0, 6)) == 90.0
  expect worst_of(knot(10.0, 90.0, 6) + knot(90.0, 10.0, 4)) == 10.0
}

test "a stray crossing doesn't widen the square around a tight knot" {
  stray = [(13.0, 85.0), (14.0, 84.0), (13.0, 84.0), (14.0, 85.0), (90.0, 10.0)]
  trail = through(knot(10.0, 90.0, 6) + stray)
  square = find_worst(trail, crossings_of(trail), View.of(trail))
  expect square is some(found) and found.size().x < 30.0
}

test "a couple of crossings aren't a tangle" {
  expect worst_of(knot(10.0, 90.0, 2) + knot(90.0, 10.0, 2)) is none
  expect worst_of([(1.0, 1.0)]) is none
}

test "closing in on a loose tangle doesn't leave just two of its crossings" {
  count = crossings_in_square(wander(4133343031, 90)) else panic("there's a tangle")
  expect count >= 3
}

test "any tangle's square has at least three crossings in it" (seed: u32) {
  count = crossings_in_square(wander(seed, each(30, 45, 60, 90))) else return
  expect count >= 3
}
