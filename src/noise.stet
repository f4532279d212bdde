// Measures the ordinary month-to-month noise.
import sorted
import vectors { vec2 }
import ./geometry { Point }
import ./trail { Measure, Reading }

// Returns each measure's median change from one month to the next, or 0 if it never changes.
pub fn ordinary_change(readings: [Reading]) -> Point {
  vec2(median_change(readings, :applicants), median_change(readings, :openings))
}

fn median_change(readings: [Reading], measure: Measure) -> F64 {
  if sorted.quantiles(changes_in(readings, measure), [0.5]) is some([median]) {
    median
  } else {
    0.0
  }
}

// Months with no change are left out. Small counts often repeat, and would seem to have no noise.
fn changes_in(readings: [Reading], measure: Measure) -> List<F64> {
  claim identical(
    result,
    range_list(1, readings.size)
      .filter(i => readings[i - 1].month.months_until(readings[i].month) == 1)
      .map(i => (readings[i].amount(measure) - readings[i - 1].amount(measure)).abs())
      .filter(change => change > 0.0),
  )

  var changes = List<F64>()
  for index in 1..readings.size {
    (from, to) = (readings[index - 1], readings[index])
    change = (to.amount(measure) - from.amount(measure)).abs()
    if from.month.months_until(to.month) == 1 and change > 0.0 { changes.push(change) }
  }

  changes
}
