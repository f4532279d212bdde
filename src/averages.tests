import random
import ./samples { Move, reading_at, trail_of, walk }
import ./trail { Measure }

test "an average leaves out a missing month, counts a zero, and reaches no further back" {
  openings = [(0, 10.0), (1, 20.0), (2, 0.0), (3, 70.0), (5, 30.0), (6, 0.0), (9, 8.0)]
  trail = trail_of(openings.map(((offset, amount)) => reading_at(offset, 1.0, amount)))
  expect smooth(trail).averages.readings.map(reading => reading.openings)
    == [10.0, 15.0, 10.0, 30.0, 50.0, 15.0, 8.0]
}

// The model works in whole cents, where a float's one division is the only rounding.
test "averages match a plain model" (moves: List<Move>) {
  cents = walk(moves)
  trail = trail_of(cents.readings.map(each => {
    Reading { ..each, applicants: each.applicants / 100.0, openings: each.openings / 100.0 }
  }))

  averages = smooth(trail).averages.readings
  expect averages.map(each => each.month) == trail.readings.map(each => each.month)
  for average in averages {
    months = [0, -1, -2].filter_map(back => average.month.plus_months(back))
    found = cents.readings.filter(each => months.has(each.month))
    for measure in Measure.all {
      expect average.amount(measure)
        == found.map(each => each.amount(measure)).sum() / F64(100 * found.size)
    }
  }
}

test "a mean is what averaging the decimals by hand would give" {
  expect mean(each([0.1, 0.2, 0.3], [0.3, 0.2, 0.1], [0.2, 0.2, 0.2])) == 0.2
  expect mean([0.1, 0.1, 0.1]) == 0.1
  expect mean([0.1, 0.2]) == 0.15
  expect mean([0.0, 0.0]) == 0.0
  expect mean([999999999999997.0, 1e15, 1e15]) == 999999999999999.0
  expect mean([3e36, 1e-27, 0.0]) == 1e36
}

// Removing the season can take a figure this far beyond the limits on those that are reported.
fn any_figure(edit rng: random.Rng) -> F64 { 10.0.pow(-27.0 + 63.0 * rng.float()) }

test "a mean is within its figures, however close or far apart they are" (seed: u64) {
  var rng = random.new(seed)
  figure = any_figure(edit rng)
  choices = [figure, F64.from_bits(figure.bits() + 1), any_figure(edit rng), 0.0]
  figures =
    [figure, choices[each(0..4)], choices[each(0..4)]].first_items(each(1..=3)).sorted_by(x => x)
  expect figures[0] <= mean(figures) <= figures[figures.size - 1]
}
