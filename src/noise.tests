import ./samples { Move, plain_noise, through, walk, without }

test "noise ignores a shock, a standstill and a jump across a gap" {
  applicants = [10.0, 12.0, 12.0, 12.0, 12.0, 11.0, 90.0, 0.0, 500.0]
  trail = without(through(applicants.map(amount => (amount, 7.0))), 7)
  expect Noise.of(trail, trail).overall == vec2(2.0, 0.0)
}

test "noise is the middle change, or halfway between the middle two" {
  trail = through([(0.0, 0.0), (1.0, 8.0), (3.0, 8.0), (10.0, 5.0), (0.0, 6.0)])
  expect Noise.of(trail, trail).overall == vec2(4.5, 3.0)
  expect Noise.of(trail, trail).between(0, each(-1, 0)) == vec2(0.0, 0.0)
}

test "noise matches a plain median" (moves: List<Move>) {
  trail = walk(moves)
  expect Noise.of(trail, trail).overall
    == vec2(plain_noise(trail.readings, :applicants), plain_noise(trail.readings, :openings))
}

test "adjusted noise leaves out figures that were repeated, and is no finer than those reported" {
  reported = through([(10.0, 4.0), (10.0, 6.0), (10.0, 4.0), (11.0, 6.0)])
  plotted = through([(9.75, 5.0), (10.0, 5.25), (10.25, 5.0), (11.75, 5.25)])
  expect Noise.of(plotted, reported).overall == vec2(1.5, 2.0)
}
