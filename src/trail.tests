import random
import ./samples { Move, month_at, reading_at, trail_of, walk }

test "a missing month breaks the line, and a new year doesn't" {
  readings = [14, 11, 12, 15, 28].map(offset => reading_at(offset, 1.0, 1.0))
  joined = trail_of(readings).segments().map(segment => "{segment.from.month} {segment.to.month}")
  expect joined == ["2000-12 2001-01", "2001-03 2001-04"]
}

test "gaps are the months that are missing" {
  trail = trail_of([0, 1, 3, 4, 5, 9].map(offset => reading_at(offset, 1.0, 1.0)))
  expect trail.runs() == [(0, 1), (2, 4), (5, 5)]
  expect trail.gaps() == [(month_at(2), month_at(2)), (month_at(6), month_at(8))]
  expect [0, 1, 2, 3, 4, 5].filter(index => trail.is_beside_gap(index)) == [1, 2, 4, 5]
}

test "a trail needs a month, and can't have one twice" {
  expect Trail.of([]) is none
  expect Trail.of([3, 4, 3].map(offset => reading_at(offset, 1.0, 1.0))) is none
}

test "the order of the readings doesn't matter" (moves: List<Move>, seed: u8) {
  trail = walk(moves)
  var shuffled = copy trail.readings, rng = random.new(seed)
  rng.shuffle(edit shuffled)
  expect trail_of(shuffled).readings == trail.readings
}

expect month_text(month_at(14)) == "Mar 2001"
expect [0.0, 0.012345, 7.2, 12345.6].map(amount_text) == ["0", "0.01235", "7.2", "12346"]
