// Trails for the tests of every module.
import random
import time { YearMonth }
import vectors { vec2 }
import ./crossings { Crossing }
import ./series { Series }
import ./trail { Measure, Reading, Trail }

// Returns the month that's `offset` months after January 2000.
pub fn month_at(offset: Int) -> YearMonth {
  YearMonth { year: 2000, month: 1 }.plus_months(offset) else panic("the month is in range")
}

pub fn reading_at(offset: Int, applicants: F64, openings: F64) -> Reading {
  Reading { month: month_at(offset), applicants, openings }
}

pub fn trail_of(readings: [Reading]) -> Trail {
  Trail.of(readings) else panic("the readings have different months")
}

// Returns a trail with one month for each (applicants, openings), from January 2000 on.
pub fn through(points: [(F64, F64)]) -> Trail {
  trail_of(List.filled_by(points.size, i => reading_at(i, points[i].0, points[i].1)))
}

// Returns the trail with the month at `offset` missing.
pub fn without(trail: Trail, offset: Int) -> Trail {
  trail_of(trail.readings.filter(reading => reading.month != month_at(offset)))
}

pub fn crossings_of(trail: Trail) -> List<Crossing> {
  crossings.find(trail.segments(), Series.of(trail, keeps_season: true).grid())
}

// Generated figures are small, so that ties, repeated points and overlaps are common.
pub type Figure = Int where 0 <= it <= 12
pub data Move { applicants: Figure, openings: Figure, follows_gap: (Bool, Bool, Bool) }

// Returns a trail with a month for each move, after one fixed month. One move in eight skips a
// month.
pub fn walk(moves: [Move]) -> Trail {
  var readings: List<Reading> = [reading_at(0, 5.0, 5.0)], offset = 0
  for move in moves {
    offset += if move.follows_gap == (true, true, true) { 2 } else { 1 }
    readings.push(reading_at(offset, F64(move.applicants), F64(move.openings)))
  }

  trail_of(readings)
}

// Returns months that cross their own line `count` times, in a small patch beside (x, y).
pub fn knot(x: F64, y: F64, count: Int) -> List<(F64, F64)> {
  zigzag = List.filled_by(count + 1, i => (x + 1.0 - F64(i) * 0.2, y - 0.5 + F64(i % 2)))
  [(x - 1.0, y), (x + 1.5, y)] + zigzag
}

// Returns a trail that curls this way and that, in stretches that each have a speed and a jitter of
// their own, so that it has loops of every size and its noise changes. A few months are missing.
pub fn wander(seed: u32, months: Int) -> Trail {
  var rng = random.new(seed), readings = List<Reading>(), at = vec2(5000.0, 5000.0)
  var angle = 0.0, curl = 0.0, speed = 0.0, jitter = 0.0
  for offset in 0..months {
    if offset == 0 or rng.below(14) == 0 {
      (curl, speed) = (0.2 + 0.2 * rng.normal(), 1.0 + 9.0 * rng.float())
      jitter = 8.0 * rng.float().powi(3)
    }

    angle += curl
    at += vec2(angle.cos(), angle.sin()) * speed
    if offset > 0 and rng.below(80) == 0 { continue }
    readings.push(
      reading_at(offset, at.x + jitter * rng.normal(), 0.01 * (at.y + jitter * rng.normal()))
    )
  }

  trail_of(readings)
}

// Returns pure noise. In a short one the worst tangle often has no dot, and in a long one it often
// has no room for a date. A few months are missing.
pub fn scatter(seed: u32, months: Int) -> Trail {
  var rng = random.new(seed), readings = List<Reading>()
  for offset in 0..months {
    if offset > 0 and rng.below(30) == 0 { continue }
    readings.push(reading_at(offset, 100.0 + rng.normal(), 100.0 + rng.normal()))
  }

  trail_of(readings)
}

// Returns the median change from one of these months to the next, the slow and obvious way.
pub fn plain_noise(readings: [Reading], measure: Measure) -> F64 {
  var changes = List<F64>()
  for from in readings {
    to = readings.first_where(each => each.month == from.month.plus_months(1)) else continue
    if to.amount(measure) != from.amount(measure) {
      changes.push((to.amount(measure) - from.amount(measure)).abs())
    }
  }

  changes.sort_by(change => change)
  if changes.is_empty() { return 0.0 }
  (changes[(changes.size - 1) / 2] + changes[changes.size / 2]) / 2.0
}
