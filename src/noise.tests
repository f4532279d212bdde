import ./samples { through, without }

test "noise ignores a shock, a standstill and a jump across a gap" {
  applicants = [10.0, 12.0, 12.0, 12.0, 12.0, 11.0, 90.0, 0.0, 500.0]
  trail = without(through(applicants.map(amount => (amount, 7.0))), 7)
  expect ordinary_change(trail.readings) == vec2(2.0, 0.0)
}
