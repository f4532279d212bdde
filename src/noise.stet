// Measures the ordinary month-to-month noise.
import sorted
import vectors { vec2 }
import ./geometry { Point }
import ./trail { Measure, Reading, Trail }

// `monthly` has the figures after any season is removed, but never their averages. Those drift
// smoothly even in pure noise, so beside their own small changes, chance would pass for a loop.
//
// Removing the season moves every figure a little, so the monthly ones alone would make a board
// that seldom changes seem to change by tiny amounts all the time.
pub type Noise {
  monthly: List<Reading>,
  reported: List<Reading>,
  least: Point,
  pub readonly overall: Point,
}
  // The noise of the whole trail is kept, since every closing of a loop is measured against it.
  claim if ordinary_change(@monthly, @reported, @least) returns change {
    identical(@overall, change)
  }

pub fn Noise.of(monthly: Trail, reported: Trail) -> Noise {
  least = vec2(finest_step(reported, :applicants), finest_step(reported, :openings))
  overall = ordinary_change(monthly.readings, reported.readings, least)
  Noise { monthly: monthly.readings, reported: reported.readings, least, overall }
}

// Returns the least by which any two figures differ, which is usually 1 on a small board.
fn finest_step(trail: Trail, measure: Measure) -> F64 {
  var amounts = trail.readings.map(reading => reading.amount(measure)).sorted_by(amount => amount)
  amounts.dedup()
  List.filled_by(amounts.size - 1, i => amounts[i + 1] - amounts[i]).min() else 0.0
}

// `first` and `last` are indexes of readings, and may reach beyond the trail's ends.
pub fn Noise.between(self, first: Int, last: Int) -> Point {
  (start, end) = (max(first, 0), min(last + 1, @monthly.size))
  ordinary_change(@monthly[start..end], @reported[start..end], @least)
}

// Returns each measure's ordinary change from one month to the next, or 0 if it never changes.
fn ordinary_change(monthly: [Reading], reported: [Reading], least: Point) -> Point {
  vec2(
    median_at_least(least.x, changes_in(monthly, reported, :applicants)),
    median_at_least(least.y, changes_in(monthly, reported, :openings)),
  )
}

fn median_at_least(least: F64, changes: [F64]) -> F64 {
  if sorted.quantiles(changes, [0.5]) is some([median]) { max(median, least) } else { 0.0 }
}

// Months with no change are left out. Small counts often repeat, and would seem to have no noise.
fn changes_in(monthly: [Reading], reported: [Reading], measure: Measure) -> List<F64> {
  require monthly.size == reported.size
  claim identical(
    result,
    range_list(1, monthly.size)
      .filter(
        i => monthly[i - 1].month.months_until(monthly[i].month) == 1
          and reported[i].amount(measure) != reported[i - 1].amount(measure)
      )
      .map(i => (monthly[i].amount(measure) - monthly[i - 1].amount(measure)).abs())
      .filter(change => change > 0.0),
  )

  var changes = List<F64>()
  for index in 1..monthly.size {
    if reported[index].amount(measure) == reported[index - 1].amount(measure) { continue }
    (from, to) = (monthly[index - 1], monthly[index])
    change = (to.amount(measure) - from.amount(measure)).abs()
    if from.month.months_until(to.month) == 1 and change > 0.0 { changes.push(change) }
  }

  changes
}
