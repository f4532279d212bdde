import ./samples { Move, through, walk, without }

// This averages 1, so removing it should leave exactly the trend.
const swing = [1.3, 1.1, 1.05, 1.0, 0.95, 1.0, 0.9, 1.0, 1.1, 1.0, 0.9, 0.7]

fn seasonal(months: Int, trend: fn(Int) -> F64) -> Trail {
  through(List.filled_by(months, i => (trend(i) * swing[i % 12], trend(i) * swing[(i + 5) % 12])))
}

// Returns the largest relative error that's left in either measure.
fn worst_error(trail: Trail, trend: fn(Int) -> F64) -> F64 {
  adjusted = adjust(trail) else panic("there's enough history")
  worst_error_in(adjusted.readings, trend)
}

fn worst_error_in(readings: [Reading], trend: fn(Int) -> F64) -> F64 {
  var worst = 0.0
  for reading in readings {
    wanted = trend(samples.month_at(0).months_until(reading.month))
    for measure in Measure.all {
      worst = max(worst, (reading.amount(measure) / wanted - 1.0).abs())
    }
  }

  worst
}

fn growing(month: Int) -> F64 { 500.0 * 1.03.powi(month) }

test "a season alone leaves an exactly flat line" {
  adjusted = adjust(seasonal(each(36, 42, 60), _ => 400.0)) else panic("there's enough history")
  expect adjusted.readings.all(reading => reading.point() == adjusted.first().point())
  expect adjusted.first().openings.is_near(400.0, 1e-4)
}

test "growth is kept, right to both ends" {
  expect worst_error(seasonal(each(36, 41, 120), growing), growing) < 1e-6
}

test "missing months don't disturb the rest" {
  trail = without(without(without(without(seasonal(48, growing), 11), 12), 26), 40)
  expect worst_error(trail, growing) < 1e-6
}

fn slump(month: Int) -> F64 {
  if 39 <= month <= 41 { 200.0 } else { 1000.0 }
}

test "a shock in one year is kept, and doesn't echo in the others" {
  expect worst_error(seasonal(84, slump), slump) < 1e-6
}

fn early_slump(month: Int) -> F64 {
  if month == 14 { 200.0 } else { 1000.0 }
}

test "with only two years that aren't zero, a shock still isn't shared between them" {
  trail = seasonal(36, month => if month < 24 { early_slump(month) } else { 0.0 })
  adjusted = adjust(trail) else panic("months with zeros count")
  expect worst_error_in(adjusted.readings[..24], early_slump) < 1e-6
}

test "every calendar month has to appear three times" {
  expect adjust(seasonal(each(1, 12, 23, 24, 35), growing)) is none
  expect adjust(without(seasonal(each(24, 36), growing), 3)) is none
}

test "zeros stay zero, and nothing else becomes zero" (moves: List<Move>) {
  trail = walk(List.filled(each(3, 6), moves).join([]))
  adjusted = adjust(trail) else return
  for index, reading in adjusted.readings {
    for measure in Measure.all {
      amount = reading.amount(measure)
      expect amount.is_finite() and amount >= 0.0
      expect (amount == 0.0) == (trail.readings[index].amount(measure) == 0.0)
    }
  }
}
