import random
import ./histories { History, Recipe, history }
import ./samples { Move, through, walk, without }

// This averages 1, so removing it should leave exactly the trend.
const swing = [1.3, 1.1, 1.05, 1.0, 0.95, 1.0, 0.9, 1.0, 1.1, 1.0, 0.9, 0.7]

fn seasonal(months: Int, trend: fn(Int) -> F64) -> Trail {
  through(List.filled_by(months, i => (trend(i) * swing[i % 12], trend(i) * swing[(i + 5) % 12])))
}

// Returns the largest relative error that's left in either measure.
fn worst_error(trail: Trail, trend: fn(Int) -> F64) -> F64 {
  adjusted = adjust(trail) else panic("there's enough history")
  worst_error_in(adjusted.readings, trend)
}

fn worst_error_in(readings: [Reading], trend: fn(Int) -> F64) -> F64 {
  var worst = 0.0
  for reading in readings {
    wanted = trend(samples.month_at(0).months_until(reading.month))
    for measure in Measure.all {
      worst = max(worst, (reading.amount(measure) / wanted - 1.0).abs())
    }
  }

  worst
}

fn growing(month: Int) -> F64 { 500.0 * 1.03.powi(month) }

test "a season alone leaves an exactly flat line" {
  adjusted = adjust(seasonal(each(36, 42, 60), _ => 400.0)) else panic("there's enough history")
  expect adjusted.readings.all(reading => reading.point() == adjusted.first().point())
  expect adjusted.first().openings.is_near(400.0, 1e-4)
}

type Tenths = Int where 7 <= it <= 13
type Length = Int where 36 <= it <= 60
type Level = Int where 20 <= it <= 500

// Returns the adjusted figures for a level of 100 that becomes `level` in the month `change`.
fn adjusted_step(season: [Tenths; 12], months: Int, change: Int, level: Int) -> List<F64> {
  points =
    List.filled_by(months, i => (1.0, F64(season[i % 12] * if i < change { 100 } else { level })))
  adjusted = adjust(through(points)) else panic("there's enough history")
  adjusted.readings.map(reading => reading.openings)
}

// The labels go by exact comparison, so an error in the last digit would crown the wrong month.
test "months that are level but for the season are tied, on both sides of a lasting change" (
  season: [Tenths; 12],
  months: Length,
  level: Level,
) {
  for change in 1..months {
    if months == 36 and change is 12 | 18 | 24 { continue }  // The next test has these.
    figures = adjusted_step(season, months, change, level)
    expect figures
      == List.filled(change, figures[0]) + List.filled(months - change, figures[change])
  }
}

test "in just 36 months, some of a change after 12, 18 or 24 can be taken for the season" {
  mild: [Tenths; 12] = [7, 7, 7, 7, 7, 7, 7, 7, 7, 7, 7, 8]
  strong: [Tenths; 12] = [7, 7, 8, 12, 7, 8, 12, 9, 12, 11, 10, 13]
  expect adjusted_step(mild, 36, 12, 20)[..12] == List.filled(12, 708.333333)
  expect adjusted_step(mild, 36, 18, 20)[..18].all(each => (each / 708.3).is_near(1.0, 0.035))
  expect adjusted_step(strong, 36, 24, 372)[..24].all(each => (each / 966.7).is_near(1.0, 0.39))
}

test "growth is kept, right to both ends" {
  expect worst_error(seasonal(each(36, 41, 120), growing), growing) < 1e-6
}

test "missing months don't disturb the rest" {
  trail = without(without(without(without(seasonal(48, growing), 11), 12), 26), 40)
  expect worst_error(trail, growing) < 1e-6
}

fn slump(month: Int) -> F64 {
  if 39 <= month <= 41 { 200.0 } else { 1000.0 }
}

test "a shock in one year is kept, and doesn't echo in the others" {
  expect worst_error(seasonal(84, slump), slump) < 1e-6
}

fn early_slump(month: Int) -> F64 {
  if month == 14 { 200.0 } else { 1000.0 }
}

test "a year of zeros doesn't count, and doesn't help a shock to echo in the other years" {
  expect adjust(seasonal(36, month => if month < 24 { early_slump(month) } else { 0.0 })) is none
  trail = seasonal(48, month => if month < 36 { early_slump(month) } else { 0.0 })
  adjusted = adjust(trail) else panic("three years have no zeros")
  expect worst_error_in(adjusted.readings[..36], early_slump) < 1e-6
}

test "a December whose other years are zero isn't drawn as a boom" {
  figures =
    List.filled_by(36, i => if i is 11 | 23 { 0.0 } else if 15 <= i <= 18 { 500.0 } else { 1000.0 })
  expect adjust(through(figures.map(each => (1.0, each)))) is none
}

test "a calendar month that's always zero stops the adjustment, however many years there are" {
  closed = each((0.0, 5.0), (5.0, 0.0), (0.0, 0.0))
  expect adjust(through(List.filled_by(120, i => if i % 12 == 7 { closed } else { (5.0, 5.0) })))
    is none
}

test "a month doesn't count for one measure if the other is zero" {
  var points = List.filled(48, (5.0, 5.0))
  points[3] = (0.0, 5.0)
  expect adjust(through(points)) is not none
  points[15] = (5.0, 0.0)
  expect adjust(through(points)) is none
}

test "every calendar month has to appear three times" {
  expect adjust(seasonal(each(1, 12, 23, 24, 35), growing)) is none
  expect adjust(without(seasonal(each(24, 36), growing), 3)) is none
}

test "zeros stay zero, and nothing else becomes zero" (moves: List<Move>) {
  trail = walk(List.filled(each(3, 6), moves).join([]))
  adjusted = adjust(trail) else return
  for index, reading in adjusted.readings {
    for measure in Measure.all {
      amount = reading.amount(measure)
      expect amount.is_finite() and amount >= 0.0
      expect (amount == 0.0) == (trail.readings[index].amount(measure) == 0.0)
    }
  }
}

// Returns the largest relative error in any month of a made-up history, in either measure.
fn error_in(seed: u64, recipe: Recipe) -> F64 {
  History { truth, reported } = history(seed, recipe)
  adjusted = adjust(reported) else panic("each calendar month appears three times")
  var worst = 0.0
  for index, reading in adjusted.readings {
    for measure in Measure.all {
      worst =
        max(worst, (reading.amount(measure) / truth.readings[index].amount(measure) - 1.0).abs())
    }
  }

  worst
}

type AnyYears = Int where 3 <= it <= 10
type ManyYears = Int where 5 <= it <= 10

// Some of the jitter is bound to be taken for the season, since a few years can't average it out.
test "with no crash, a history is adjusted to within twice its jitter" (
  seed: u64,
  years: AnyYears,
  has_jitter: Bool,
  has_gaps: Bool,
) {
  jitter = if has_jitter { 0.03 } else { 0.0 }
  recipe = Recipe { years, jitter, missing: if has_gaps { 0.1 } else { 0.0 } }
  expect error_in(seed, recipe) < max(2.0 * jitter, 0.001)
}

test "from five years on, hardly any of one crash and its recovery is taken for the season" (
  seed: u64,
  years: ManyYears,
  has_jitter: Bool,
  has_gaps: Bool,
) {
  jitter = if has_jitter { 0.03 } else { 0.0 }
  recipe = Recipe { years, jitter, crashes: 1, missing: if has_gaps { 0.1 } else { 0.0 } }
  expect error_in(seed, recipe) < 0.04 + jitter
}

// Rule 6 in NOTES.md excepts a few years, and these rows pin down how far that goes. Each gives the
// error that half of the histories are within, that nine in ten are, and that all are.
test "how much of a crash is taken for the season, by how many years there are" {
  (years, crashes, missing, limits) = each(
    (3, 1, 0.0, [0.05, 0.12, 0.25]),
    (3, 1, 0.1, [0.04, 0.09, 0.2]),
    (3, 1, 0.5, [0.03, 0.05, 0.15]),
    (4, 1, 0.0, [0.035, 0.07, 0.12]),
    (4, 1, 0.1, [0.03, 0.05, 0.12]),
    (5, 1, 0.0, [0.03, 0.035, 0.05]),
    (5, 2, 0.0, [0.04, 0.08, 0.16]),
    (8, 2, 0.0, [0.03, 0.035, 0.05]),
  )
  recipe = Recipe { years, jitter: 0.03, crashes, missing }
  errors = List.filled_by(100, seed => error_in(u64(seed), recipe)).sorted_by(error => error)
  for position, rank in [49, 89, 99] { expect errors[rank] < limits[position] }
}

test "the worst crashes that a long search found get no worse" {
  expect error_in(34949, Recipe { years: 3, crashes: 1 }) < 0.58
  expect error_in(1066, Recipe { years: 4, jitter: 0.03, crashes: 1 }) < 0.17
  expect error_in(319, Recipe { years: 5, jitter: 0.03, crashes: 2 }) < 0.25
}

test "however few the years, the change from a month to the same one in a later year is kept" (
  seed: u64,
) {
  reported = history(seed, Recipe { years: 3, jitter: 0.1, crashes: 2, missing: 0.1 }).reported
  adjusted = adjust(reported) else panic("each calendar month appears three times")
  for index, reading in reported.readings {
    first = reported.readings.find_where(each => each.month.month == reading.month.month)
      else panic("it's there itself")
    kept = adjusted.readings[index].point().over(adjusted.readings[first].point())
    change = reading.point().over(reported.readings[first].point())
    expect (kept.x / change.x).is_near(1.0, 1e-7) and (kept.y / change.y).is_near(1.0, 1e-7)
  }
}

test "nothing is adjusted if a month is zero in every other year" (seed: u64, position: u8) {
  whole = history(seed, Recipe { years: 3, jitter: 0.1, crashes: 1, missing: 0.1 }).reported
  lone = whole.readings[Int(position) % whole.readings.size]
  reported = whole.with_amounts((index, measure) => {
    reading = whole.readings[index]
    is_zeroed = reading.month.month == lone.month.month and reading.month != lone.month
    if is_zeroed { 0.0 } else { reading.amount(measure) }
  })

  expect adjust(reported) is none
}

// In a pattern, - is a missing month, L a large figure, and 0 and 1 are themselves.
fn sparse(pattern: Str, large: F64) -> Trail {
  var readings = List<Reading>()
  for offset, c in pattern.bytes {
    if c == '-' { continue }
    readings.push(samples.reading_at(offset, 1.0, if c == 'L' { large } else { F64(c - '0') }))
  }

  samples.trail_of(readings)
}

// The figures range from 1 to `large`, so no season can be stronger than that.
fn expect_no_runaway(pattern: Str, large: F64) {
  trail = sparse(pattern, large)
  adjusted = adjust(trail) else panic("each calendar month counts three times")
  for index, reading in trail.readings {
    figure = adjusted.readings[index].openings
    expect reading.openings / large * 0.999 <= figure <= reading.openings * large * 1.001
  }
}

test "a patchy history with zeros isn't adjusted out of all proportion" {
  pattern = "01-1L0L-L----011LL----1011LLLL-----0------01-1L0L-L----011LL----1011LLLL"
  large = each(10.0, 1e15)
  expect adjust(sparse(pattern, large)) is none
  expect_no_runaway(pattern + "1L".repeat(12), large)
}

test "no figure is scaled by more than the whole range of the figures" (seed: u64) {
  var rng = random.new(seed), pattern = "", counts = [0; 12]
  (kinds, longest_gap) = (each("1L", "01L", "0001L"), each(6, 30))
  while counts.any(count => count < 3) {
    if rng.chance(0.25) { pattern.add("-".repeat(rng.between(1, longest_gap))) }
    kind = kinds[rng.below(kinds.size)]
    if kind != '0' { counts[pattern.size % 12] += 1 }
    pattern.push(kind)
  }

  expect_no_runaway(pattern, each(10.0, 1e15))
}
