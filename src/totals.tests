import random
import ./samples { month_at, reading_at }

// Each figure is an offset from January 2000, and that month's openings. Applicants are always 1.
fn part(name: Str, figures: [(Int, F64)]) -> Part {
  readings = Map.of(figures, ((at, openings)) => (month_at(at), reading_at(at, 1.0, openings)))
  Part { name, readings }
}

fn sum_of(figures: [F64]) -> F64 {
  add_up(figures.map(figure => part("", [(0, figure)]))).readings[0].openings
}

test "a month has a total only if every part has it, even one that starts late or ends early" {
  early = part("early", [(2, 30.0), (1, 20.0), (0, 10.0)])
  late = part("late", [(1, 5.0), (2, 0.0), (4, 7.0)])
  expect add_up([early, late]) == Totals {
    readings: [reading_at(1, 2.0, 25.0), reading_at(2, 2.0, 30.0)],
    shortfalls: [
      Shortfall { month: month_at(0), part: "late" },
      Shortfall { month: month_at(4), part: "early" },
    ],
  }

  expect add_up([early, part("blank", [])]).readings.is_empty()
  expect add_up([]) == Totals {}
}

test "a total is what adding the decimals by hand would give" {
  expect sum_of([0.1, 0.2]) == 0.3
  expect sum_of(List.filled(10, 0.1)) == 1.0
  expect sum_of([0.0, 0.0]) == 0.0
  expect sum_of([1.2345678901234567e-6, 0.0]) == 1.2345678901234567e-6
}

test "a total may be 1e15, and no more" {
  expect sum_of([999999999999999.9, 0.1]) == 1e15
  expect sum_of([1e15, 1e-6]) fails TooLarge { measure: :openings, .. }
  expect sum_of(List.filled(100, 1e15)) fails TooLarge { .. }
}

test "figures in cents add up as whole cents do, in any order" (cents: List<u32>, seed: u8) {
  var figures = cents.map(each => F64.from_decimal(each, -2)) + [0.0], rng = random.new(seed)
  rng.shuffle(edit figures)
  expect sum_of(figures) == F64.from_decimal(cents.sum(each => Int(each)), -2)
}

test "adding zero loses no digit of any figure" (seed: u64) {
  var rng = random.new(seed)
  figure = 10.0.pow(-6.0 + 21.0 * rng.float())
  expect sum_of([figure, 0.0]) == figure
}
