import vectors { vec2 }
import ./samples { Move, crossings_of, through, walk, without }

fn points_of(points: [(F64, F64)]) -> List<(F64, F64)> {
  crossings_of(through(points)).map(crossing => (crossing.point.x, crossing.point.y))
}

test "a crossing says where it is on both stretches" {
  trail = through([(0.0, 0.0), (4.0, 4.0), (0.0, 4.0), (2.0, 0.0), (2.0, 1.0)])
  [crossing] = crossings_of(trail) else panic("there's one crossing")
  expect (crossing.earlier.index, crossing.later.index) == (0, 2)
  expect crossing.earlier.along.is_near(1.0 / 3.0, 1e-12)
  expect crossing.later.along.is_near(2.0 / 3.0, 1e-12)
  expect (crossing.point - vec2(4.0, 4.0) / 3.0).length() < 1e-12
}

test "passing exactly through an earlier month is one crossing" {
  expect points_of([(0.0, 1.0), (1.0, 1.0), (2.0, 1.0), (1.0, 2.0), (1.0, 1.0), (1.0, 0.0)])
    == [(1.0, 1.0)]
}

test "coming back to the start is a crossing, from the side or from behind" {
  expect points_of([(0.0, 0.0), (2.0, 0.0), (2.0, 2.0), (0.0, 0.0)]) == [(0.0, 0.0)]
  expect points_of([(1.0, 0.0), (2.0, 0.0), (2.0, 2.0), (0.0, 0.0), (1.0, 0.0)]) == [(1.0, 0.0)]
}

test "standing still or doubling back isn't a crossing" {
  expect points_of([(0.0, 0.0), (1.0, 1.0), (1.0, 1.0), (2.0, 2.0), (0.0, 0.0)]).is_empty()
}

test "nothing crosses where a month is missing" {
  trail = through([(0.0, 1.0), (1.0, 1.0), (4.0, 1.0), (2.0, 2.0), (2.0, 0.0)])
  expect crossings_of(trail).size == 1
  expect crossings_of(without(trail, 1)).is_empty()
}

// Solves a + t(b - a) = c + u(d - c) by Cramer's rule, which is exact for small whole numbers.
fn solve(first: Segment, second: Segment) -> (F64, F64)? {
  r = first.to.point() - first.from.point()
  s = second.to.point() - second.from.point()
  q = second.from.point() - first.from.point()
  determinant = r.x * s.y - r.y * s.x
  if determinant == 0.0 { return none }
  ((q.x * s.y - q.y * s.x) / determinant, (q.x * r.y - q.y * r.x) / determinant)
}

test "matches solving each pair of lines, and each crossing is on both" (moves: List<Move>) {
  trail = walk(moves.first_items(25))
  segments = trail.segments()
  found = crossings_of(trail)
  for position, second in segments {
    for first in segments[..position] {
      (t, u) = solve(first, second) else continue
      count =
        found.count(each => (each.earlier.index, each.later.index) == (first.index, second.index))
      expect count == Int(0.0 <= t < 1.0 and 0.0 < u <= 1.0)
    }
  }

  for crossing in found {
    for spot in [crossing.earlier, crossing.later] {
      (from, to) = (trail.readings[spot.index], trail.readings[spot.index + 1])
      expect 0.0 <= spot.along <= 1.0
      expect (from.point().mix(to.point(), spot.along) - crossing.point).length() < 1e-9
    }
  }
}

// Floats can't tell either end from the line, as the two products differ by 1 in 1e29.
test "the largest figures cross a line or stop short of it by the least amount" {
  size = 499_999_999_999_999.0
  line: List<(F64, F64)> = [(0.0, 0.0), (2.0 * size, 2.0 * size + 2.0), (0.0, size)]
  expect points_of(line + [(size + 1.0, size + 2.0)]).size == 1
  expect points_of(line + [(size, size + 1.0)]).size == 1
  expect points_of(line + [(size - 1.0, size)]).is_empty()
}
