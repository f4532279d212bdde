import ./samples { Move, plain_noise, through, walk, without }

test "noise ignores a shock, a standstill and a jump across a gap" {
  applicants = [10.0, 12.0, 12.0, 12.0, 12.0, 11.0, 90.0, 0.0, 500.0]
  trail = without(through(applicants.map(amount => (amount, 7.0))), 7)
  expect ordinary_change(trail.readings) == vec2(2.0, 0.0)
}

test "noise is the middle change, or halfway between the middle two" {
  trail = through([(0.0, 0.0), (1.0, 8.0), (3.0, 8.0), (10.0, 5.0), (0.0, 6.0)])
  expect ordinary_change(trail.readings) == vec2(4.5, 3.0)
  expect ordinary_change(trail.readings[..each(0, 1)]) == vec2(0.0, 0.0)
}

test "noise matches a plain median" (moves: List<Move>) {
  readings = walk(moves).readings
  expect ordinary_change(readings)
    == vec2(plain_noise(readings, :applicants), plain_noise(readings, :openings))
}
