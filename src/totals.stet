// Adds up the parts of a market, month by month.
import time { YearMonth }
import ./decimals { Units, exact_units, from_units, to_units }
import ./trail { Measure, Reading }

// `readings` has the months for which the part has both figures.
pub data Part { name: Text, readings: Map<YearMonth, Reading> = Map() }

// A month for which only some parts have both figures, and the name of one that doesn't.
pub data Shortfall { month: YearMonth, part: Text }

pub data Totals { readings: List<Reading> = [], shortfalls: List<Shortfall> = [] }

pub data TooLarge { month: YearMonth, measure: Measure }

pub spec fn all_have(parts: [Part], month: YearMonth) -> Bool {
  every part in parts { part.readings.has(month) }
}

pub spec fn some_have(parts: [Part], month: YearMonth) -> Bool {
  any part in parts { part.readings.has(month) }
}

// Each part's figure counts once, and nothing is rounded until the end.
pub spec fn is_total(amount: F64, parts: [Part], month: YearMonth, measure: Measure) -> Bool {
  opaque

  if parts is [only] {
    return only.readings.get(month) is some(own) and identical(amount, own.amount(measure))
  }

  units = exact_total(parts, month, measure)
  0 <= units <= 10.power(37) and if from_units(units) returns nearest { identical(amount, nearest) }
}

pub spec fn exact_total(parts: [Part], month: YearMonth, measure: Measure) -> Int {
  parts.sum(part => if part.readings.get(month) is some(own) {
    exact_units(own.amount(measure))
  } else {
    0
  })
}

spec fn adds_up(reading: Reading, parts: [Part]) -> Bool {
  all_have(parts, reading.month)
    and some_have(parts, reading.month)
    and is_total(reading.applicants, parts, reading.month, :applicants)
    and is_total(reading.openings, parts, reading.month, :openings)
}

// Each reading is a total, and each month that all the parts have is among them.
pub spec fn are_totals(readings: [Reading], parts: [Part]) -> Bool {
  opaque

  (every reading in readings { adds_up(reading, parts) }) and every month: YearMonth {
    if some_have(parts, month) and all_have(parts, month) {
      any reading in readings { reading.month == month }
    }
  }
}

spec fn Shortfall.is_true_of(self, parts: [Part]) -> Bool {
  some_have(parts, @month)
    and any part in parts { part.name == @part and not part.readings.has(@month) }
}

// Each shortfall is true, and each month that only some parts have is among them.
pub spec fn are_shortfalls(shortfalls: [Shortfall], parts: [Part]) -> Bool {
  opaque

  (every each in shortfalls { each.is_true_of(parts) }) and every month: YearMonth {
    if some_have(parts, month) and not all_have(parts, month) {
      any each in shortfalls { each.month == month }
    }
  }
}

// Both lists of the result are in date order.
pub fn add_up(parts: [Part]) -> Totals fails TooLarge {
  claim if succeeds { are_totals(result.readings, parts) }
  claim if succeeds { are_shortfalls(result.shortfalls, parts) }
  claim if succeeds { trail.has_no_repeated_month(result.readings) }
  claim if fails TooLarge { month, measure } {
    parts.size > 1 and all_have(parts, month) and exact_total(parts, month, measure) > 10.power(37)
  }

  var totals = Totals {}
  months = months_of(parts)
  for position, month in months {
    invariant every reading in totals.readings { months[..position].has(reading.month) }
    invariant every each in totals.shortfalls { each.is_true_of(parts) }
    invariant every done in months[..position] {
      if all_have(parts, done) {
        any reading in totals.readings { reading.month == done }
      } else {
        any each in totals.shortfalls { each.month == done }
      }
    }

    if parts.first_where(part => not part.readings.has(month)) is some(lacking) {
      totals.shortfalls.push(Shortfall { month, part: lacking.name })
    } else {
      applicants = total(parts, month, :applicants)
        else fail TooLarge { month, measure: :applicants }
      openings = total(parts, month, :openings) else fail TooLarge { month, measure: :openings }
      totals.readings.push(Reading { month, applicants, openings })
    }
  }

  totals
}

// Returns each month for which some part has both figures, in date order.
fn months_of(parts: [Part]) -> List<YearMonth> {
  claim every month: YearMonth { result.has(month) == some_have(parts, month) }
  claim every i in 0..result.size {
    every j in 0..i { result[j] != result[i] }
  }

  var months = Set<YearMonth>()
  for position, part in parts {
    invariant every month: YearMonth { months.has(month) == some_have(parts[..position], month) }

    months.extend(part.readings.keys())
  }

  months.keys().sorted_by(month => month.year * 12 + month.month)
}

const largest_total: Units = 10_000_000_000_000_000_000_000_000_000_000_000_000  // This is 1e15.

// Returns none if the total is above 1e15. Every part has to have the month.
fn total(parts: [Part], month: YearMonth, measure: Measure) -> F64? {
  claim if result is some(amount) {
    is_total(amount, parts, month, measure)
  } else {
    parts.size > 1 and exact_total(parts, month, measure) > 10.power(37)
  }

  if parts is [only] { return only.readings[month].amount(measure) }
  var sum: Units = 0
  for position, part in parts {
    invariant sum == exact_total(parts[..position], month, measure) and sum <= largest_total

    sum += to_units(part.readings[month].amount(measure))
    if sum > largest_total { return none }
  }

  from_units(sum)
}
