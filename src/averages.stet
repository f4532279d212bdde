// Calms a trail by averaging each month with the two calendar months before it.
import time { YearMonth }
import ./decimals
import ./trail { Measure, Reading, Trail }

// The readings of this calendar month and the two before it.
spec fn quarter_to(trail: Trail, month: YearMonth) -> [Reading] {
  trail.readings.filter(each => 0 <= each.month.months_until(month) <= 2)
}

spec fn is_within(amount: F64, figures: [F64]) -> Bool {
  (any figure in figures { figure <= amount }) and any figure in figures { figure >= amount }
}

spec fn is_average(average: Reading, trail: Trail, measure: Measure) -> Bool {
  figures = quarter_to(trail, average.month).map(each => each.amount(measure))
  is_within(average.amount(measure), figures)
    and figures.size <= 3
    and if mean(figures) returns amount { identical(average.amount(measure), amount) }
}

pub spec fn are_averages(averages: Trail, trail: Trail) -> Bool {
  opaque

  every each in averages.readings {
    is_average(each, trail, :applicants) and is_average(each, trail, :openings)
  }
}

// The readings that one month's average is made from.
pub data Window { month: YearMonth, readings: List<Reading> }

// `windows` has one for each month of `averages`.
pub data Smoothed { averages: Trail, windows: List<Window> }

pub fn smooth(trail: Trail) -> Smoothed {
  claim result.averages.has_same_months_as(trail)
  claim are_averages(result.averages, trail)

  windows = List.filled_by(trail.readings.size, index => {
    Window { month: trail.readings[index].month, readings: window(trail, index) }
  })

  averages = trail.with_amounts((index, measure) => {
    mean(windows[index].readings.map(reading => reading.amount(measure)))
  })

  Smoothed { averages, windows }
}

// No earlier reading stands in for a missing month.
fn window(trail: Trail, index: Int) -> List<Reading> {
  require 0 <= index < trail.readings.size
  claim identical(result, quarter_to(trail, trail.readings[index].month)) and result.size <= 3

  proof quarter_is_nearby(trail, index)
  month = trail.readings[index].month
  trail.readings[max(index - 2, 0)..=index].filter(each => each.month.months_until(month) <= 2)
}

// Months are in strict order, so the other readings are all too early or too late.
proof fn quarter_is_nearby(trail: Trail, index: Int) {
  require 0 <= index < trail.readings.size

  spec month = trail.readings[index].month
  spec start = max(index - 2, 0)
  spec nearby = trail.readings[start..index + 1]
  claim identical(
    quarter_to(trail, month),
    nearby.filter(each => each.month.months_until(month) <= 2),
  )

  spec earlier = trail.readings[..start]
  spec later = trail.readings[index + 1..]
  prove every each in earlier { each.month.months_until(month) > 2 }
  prove every each in later { each.month.months_until(month) < 0 }
  prove identical(trail.readings, earlier + nearby + later)
  filter_none(earlier, each => 0 <= each.month.months_until(month) <= 2)
  filter_none(later, each => 0 <= each.month.months_until(month) <= 2)
}

// Figures are averaged as the decimals that they print as, and rounded once. As floats, three
// months of 0.1 would average more than 0.1, and the order of three figures could break a tie.
fn mean(figures: [F64]) -> F64 {
  claim is_within(result, figures)

  nearest = decimals.mean(figures)

  // The prover can't follow a float to its digits and back, so this is checked on every call.
  if not (figures.any(figure => figure <= nearest) and figures.any(figure => figure >= nearest)) {
    panic("rounding doesn't take a mean past its figures")
  }

  nearest
}
