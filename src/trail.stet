// The months in date order, and which of them the line joins.
import time { YearMonth }
import vectors { Vec2, vec2 }

pub type Measure = applicants | openings

pub data Reading { month: YearMonth, applicants: F64, openings: F64 }

pub fn Reading.amount(self, measure: Measure) -> F64 {
  match measure {
    :applicants => @applicants
    :openings => @openings
  }
}

// Applicants run along the bottom of the plot, and openings up its side.
pub fn Reading.point(self) -> Vec2<F64> { vec2(@applicants, @openings) }

// A missing month has no reading.
pub type Trail { pub readonly readings: List<Reading> }
  claim @readings.size > 0
  claim is_in_date_order(@readings)

pub spec fn is_in_date_order(readings: [Reading]) -> Bool {
  every i in 1..readings.size { readings[i - 1].month.months_until(readings[i].month) > 0 }
}

pub spec fn has_no_repeated_month(readings: [Reading]) -> Bool {
  every i in 0..readings.size {
    every j in 0..i { readings[j].month != readings[i].month }
  }
}

// Puts the readings in date order. Returns none if there aren't any, or if two share a month.
pub fn Trail.of(readings: [Reading]) -> Trail? {
  claim (result is not none) == (readings.size > 0 and has_no_repeated_month(readings))
  claim if result is some(trail) { is_permutation(trail.readings, readings) }

  sorted = readings.sorted_by(reading => reading.month.year * 12 + reading.month.month)
  if sorted.is_empty() { return none }
  for i in 1..sorted.size {
    if sorted[i - 1].month.months_until(sorted[i].month) <= 0 { return none }
  }

  Trail { readings: sorted }
}

// Both ends are included, and one that's none sets no limit.
pub data Period { from: YearMonth? = none, to: YearMonth? = none }

pub fn Period.has(self, month: YearMonth) -> Bool {
  claim result
    == not ((@from is some(from) and from.months_until(month) < 0)
      or (@to is some(to) and to.months_until(month) > 0))

  (@from else month) <= month <= (@to else month)
}

// Returns none if the trail has no month in the period.
pub fn Trail.within(self, period: Period) -> Trail? {
  spec wanted = @readings.filter(reading => period.has(reading.month))
  claim if result is some(part) { identical(part.readings, wanted) } else { wanted.size == 0 }

  readings = @readings.filter(reading => period.has(reading.month))
  if readings.is_empty() { none } else { Trail { readings } }
}

pub fn Trail.first(self) -> Reading { @readings[0] }

pub fn Trail.last(self) -> Reading { @readings[@readings.size - 1] }

pub fn Trail.indexes_where(self, is_wanted: fn(Reading) -> Bool) -> List<Int> {
  List.filled_by(@readings.size, index => index).filter(index => is_wanted(@readings[index]))
}

pub spec fn Trail.has_same_months_as(self, other: Trail) -> Bool {
  @readings.size == other.readings.size
    and every i in 0..@readings.size { @readings[i].month == other.readings[i].month }
}

// Returns the same months with new figures. `amount` is given the index of a reading.
pub fn Trail.with_amounts(self, amount: pure fn(Int, Measure) -> F64) -> Trail {
  claim result.has_same_months_as(self)

  readings = List.filled_by(@readings.size, index => Reading {
    month: @readings[index].month,
    applicants: amount(index, :applicants),
    openings: amount(index, :openings),
  })

  Trail { readings }
}

// One month's piece of the line. The line is drawn from these alone, and only this module can make
// one. `index` is the position of `from` in the trail.
pub type Segment { pub readonly index: Size, pub readonly from: Reading, pub readonly to: Reading }
  claim @from.month.months_until(@to.month) == 1

pub spec fn Segment.is_in(self, trail: Trail) -> Bool {
  @index + 1 < trail.readings.size
    and identical(@from, trail.readings[@index])
    and identical(@to, trail.readings[@index + 1])
}

// Whether the reading at `index` is followed by the very next month's.
pub fn Trail.is_joined(self, index: Int) -> Bool {
  0 <= index < @readings.size - 1
    and @readings[index].month.months_until(@readings[index + 1].month) == 1
}

// Returns every piece of the line, in date order.
pub fn Trail.segments(self) -> List<Segment> {
  claim every segment in result { segment.is_in(self) }
  claim every i in 1..result.size { result[i - 1].index < result[i].index }

  // The line breaks nowhere but at a missing month.
  claim every i in 0..@readings.size - 1 {
    if @readings[i].month.months_until(@readings[i + 1].month) == 1 {
      any segment in result { segment.index == i }
    }
  }

  var segments = List<Segment>()
  for index in 0..@readings.size - 1 {
    if @is_joined(index) {
      segments.push(Segment { index, from: @readings[index], to: @readings[index + 1] })
    }
  }

  segments
}

// Whether a month is missing just before or just after the reading at `index`.
pub fn Trail.is_beside_gap(self, index: Int) -> Bool {
  (index > 0 and not @is_joined(index - 1))
    or (index < @readings.size - 1 and not @is_joined(index))
}

// Returns the first and last index of each unbroken stretch.
pub fn Trail.runs(self) -> List<(Int, Int)> {
  var runs = List<(Int, Int)>(), first = 0
  for index in 0..@readings.size {
    if @is_joined(index) { continue }
    runs.push((first, index))
    first = index + 1
  }

  runs
}

// Returns the first and last month of each stretch that's missing.
pub fn Trail.gaps(self) -> List<(YearMonth, YearMonth)> {
  var gaps = List<(YearMonth, YearMonth)>()
  for index in 0..@readings.size - 1 {
    if @is_joined(index) { continue }
    first = @readings[index].month.plus_months(1) else panic("a later month exists")
    last = @readings[index + 1].month.plus_months(-1) else panic("an earlier month exists")
    gaps.push((first, last))
  }

  gaps
}

// Returns a month as the chart shows it, such as "Mar 2020".
pub fn month_text(month: YearMonth) -> Text {
  spec names = "JanFebMarAprMayJunJulAugSepOctNovDec".bytes
  claim result == names[3 * month.month - 3..3 * month.month] + " " + signed_decimal(month.year)

  "{time.month_names[month.month - 1].first_bytes(3)} {month.year}"
}

pub fn period_text(first: YearMonth, last: YearMonth) -> Text {
  if first == last { month_text(first) } else { "{month_text(first)} to {month_text(last)}" }
}

// Keeps four significant digits, and all of those before the point.
pub fn amount_text(amount: F64) -> Text {
  places = (3.0 - amount.log10().floor()).to_int_clamped(0, 100)
  amount.to_fixed(places).without_trailing_zeros()
}
