// Measures the ordinary month-to-month noise.
import sorted
import vectors { vec2 }
import ./geometry { Point }
import ./trail { Measure, Reading }

// Returns each measure's median change from one month to the next, or 0 if it never changes.
pub fn ordinary_change(readings: [Reading]) -> Point {
  vec2(median_change(readings, :applicants), median_change(readings, :openings))
}

// Months with no change are left out. Small counts often repeat, and would seem to have no noise.
fn median_change(readings: [Reading], measure: Measure) -> F64 {
  var changes = List<F64>()
  for index in 1..readings.size {
    (from, to) = (readings[index - 1], readings[index])
    change = (to.amount(measure) - from.amount(measure)).abs()
    if from.month.months_until(to.month) == 1 and change > 0.0 { changes.push(change) }
  }

  if sorted.quantiles(changes, [0.5]) is some([median]) { median } else { 0.0 }
}
