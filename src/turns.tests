import random
import ./samples { through, without }

fn turns_of(trail: Trail) -> List<Int> {
  find(trail, View.of(trail), Noise.of(trail, trail)).map(turn => turn.index)
}

// Goes right for 20 months, up for 20, and back down for 10.
fn hook() -> Trail {
  through(List.filled_by(51, i => (F64(min(i, 20)), F64(max(20 - (i - 40).abs(), 0)))))
}

test "corners and reversals are turns, deepest first" { expect turns_of(hook()) == [20, 40] }

test "a corner that's missing isn't a turn" { expect turns_of(without(hook(), 20)) == [39] }

test "jitter along a straight course has no turns" {
  var rng = random.new(each(0..10))
  trail = through(List.filled_by(60, i => (F64(i) + 3.0 * rng.float(), F64(i) + 3.0 * rng.float())))
  expect turns_of(trail).is_empty()
}
