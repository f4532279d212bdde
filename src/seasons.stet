// Removes the usual seasonal swing. A figure is taken to be a trend times its calendar month's
// factor times whatever else happened, and only the factor is divided out.
import sorted
import time { YearMonth }
import ./trail { Measure, Reading, Trail }

// The trend and the factors each depend on the other, so they're refined in turn until they settle.
// A few histories only wander further from the truth, so after `passes` the refining goes on just
// while each step is clearly smaller than the last.
const passes = 60
const shrinking = 0.98
const settled = 1e-13  // This is well past the nine digits that are kept.

// Two years can't settle which of them was the usual one.
const years_needed = 3

// With fewer, much of a single crash can be taken for the season.
const years_to_be_sure = 5

pub spec fn times_listed(trail: Trail, month: Int) -> Int {
  trail.readings.count(reading => reading.month.month == month)
}

pub spec fn times_without_zero(trail: Trail, month: Int) -> Int {
  trail.readings.count(
    each => each.month.month == month and each.openings > 0.0 and each.applicants > 0.0
  )
}

// Whether every calendar month appears often enough, if the months with zeros are counted too.
pub fn is_long_enough(trail: Trail) -> Bool {
  claim result == every month in 1..=12 { times_listed(trail, month) >= 3 }
  claim if not result {
    any month in 1..=12 { times_without_zero(trail, month) < 3 }
  }

  for month in 1..=12 {
    if trail.readings.count(reading => reading.month.month == month) < years_needed { return false }
  }

  true
}

pub fn is_rough(trail: Trail) -> Bool { not has_full_years(trail, years_to_be_sure) }

// Whether every calendar month appears this many times with both of its figures above zero.
fn has_full_years(trail: Trail, years: Int) -> Bool {
  claim result == every month in 1..=12 { times_without_zero(trail, month) >= years }

  for month in 1..=12 {
    times = trail.readings.count(
      each => each.month.month == month and each.openings > 0.0 and each.applicants > 0.0
    )
    if times < years { return false }
  }

  true
}

// Returns none if any calendar month counts too seldom to say what's usual for it.
pub fn adjust(trail: Trail) -> Trail? {
  claim (result is not none) == every month in 1..=12 { times_without_zero(trail, month) >= 3 }

  // No month is added, lost or moved.
  claim if result is some(adjusted) { adjusted.has_same_months_as(trail) }

  if not has_full_years(trail, years_needed) { return none }
  applicants = factors(trail, :applicants)
  openings = factors(trail, :openings)
  trail.with_amounts((index, measure) => {
    reading = trail.readings[index]
    by_month = if measure is :applicants { applicants } else { openings }
    without_rounding_error(reading.amount(measure) / by_month[reading.month.month - 1])
  })
}

// Keeps nine digits, so that a measure with nothing but a season comes out exactly flat. The plot
// would otherwise magnify its rounding errors into a tangle.
fn without_rounding_error(amount: F64) -> F64 {
  if amount == 0.0 { return amount }
  exponent = (amount.log10().floor() - 8.0).to_int() else panic("the amount is finite")
  digits = (amount / F64.from_decimal(1, exponent)).round().to_int() else panic("there are nine")
  F64.from_decimal(digits, exponent)
}

// `level` is the logarithm of a figure, which turns factors into offsets.
data Sample { month: YearMonth, level: F64 }

// Returns each calendar month's usual multiple of the trend. They average 1.
fn factors(trail: Trail, measure: Measure) -> List<F64> {
  // A zero is no multiple of anything, so it says nothing about the season, and stays zero.
  samples = trail.readings
    .filter(reading => reading.amount(measure) > 0.0)
    .map(reading => Sample { month: reading.month, level: reading.amount(measure).ln() })

  var offsets = [0.0; 12], done = 0, last_step = F64.infinity()
  loop {
    previous = offsets
    offsets = refined(samples, previous)
    done += 1
    step = List.filled_by(12, month => (offsets[month] - previous[month]).abs()).sum()
    if step < settled or (done >= passes and not (step < shrinking * last_step)) { break }
    last_step = step
  }

  offsets.map(offset => offset.exp())
}

fn refined(samples: [Sample], offsets: [F64; 12]) -> [F64; 12] {
  adjusted =
    samples.map(each => Sample { ..each, level: each.level - offsets[each.month.month - 1] })
  steady = without_spikes(adjusted)
  var swings = List.filled(12, List<F64>())
  for index, sample in samples {
    swings[sample.month.month - 1].push(sample.level - trend_at(steady, index))
  }

  // The factors are brought to average 1 on every pass, or they'd all drift together. In a patchy
  // history some can also drift from the rest, so none may exceed the whole range of the figures.
  usuals = swings.map(usual)
  levels = samples.map(sample => sample.level)
  (some(lowest), some(highest)) = (levels.min(), levels.max()) else panic("there are samples")
  mean = usuals.map(offset => offset.exp()).sum() / 12.0
  var next = [0.0; 12]
  for month, offset in usuals {
    next[month] = (offset - mean.ln()).clamp(lowest - highest, highest - lowest)
  }

  next
}

// Replaces each level with the median of the five around it, so that a spike can't drag the trend.
// A steady rise or fall is left as it is.
fn without_spikes(samples: [Sample]) -> List<Sample> {
  List.filled_by(samples.size, index => {
    reach = min(2, min(index, samples.size - 1 - index))
    around = samples[index - reach..=index + reach].sorted_by(sample => sample.level)
    Sample { ..samples[index], level: around[reach].level }
  })
}

// Returns the swing that's usual among these years'. A shock in one of them mustn't be mistaken for
// the season, so it's the median.
fn usual(years: [F64]) -> F64 {
  (sorted.quantiles(years, [0.5]) else panic("each month has finite levels"))[0]
}

// Fits a line to the year around a sample. In a full year that's the usual centered 12-month
// average, but unlike the average, it isn't thrown off by a gap or by either end of the data.
fn trend_at(samples: [Sample], index: Int) -> F64 {
  var weights = 0.0, sum_x = 0.0, sum_y = 0.0, sum_xx = 0.0, sum_xy = 0.0
  for sample in samples[max(index - 6, 0)..min(index + 7, samples.size)] {
    months = samples[index].month.months_until(sample.month)
    if months.abs() > 6 { continue }
    weight = if months.abs() == 6 { 0.5 } else { 1.0 }
    x = F64(months)
    weights += weight
    sum_x += weight * x
    sum_y += weight * sample.level
    sum_xx += weight * x * x
    sum_xy += weight * x * sample.level
  }

  if sum_xx == 0.0 { return samples[index].level }
  (sum_xx * sum_y - sum_x * sum_xy) / (weights * sum_xx - sum_x * sum_x)
}
