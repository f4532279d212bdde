// Adds up the parts of a market, month by month.
import time { YearMonth }
import ./trail { Measure, Reading }

// `readings` has the months for which the part has both figures.
pub data Part { name: Text, readings: Map<YearMonth, Reading> = Map() }

// A month for which only some parts have both figures, and the name of one that doesn't.
pub data Shortfall { month: YearMonth, part: Text }

pub data Totals { readings: List<Reading> = [], shortfalls: List<Shortfall> = [] }

pub data TooLarge { month: YearMonth, measure: Measure }

// Both lists of the result are in date order.
pub fn add_up(parts: [Part]) -> Totals fails TooLarge {
  var totals = Totals {}
  for month in months_of(parts) {
    if parts.first_where(part => not part.readings.has(month)) is some(lacking) {
      totals.shortfalls.push(Shortfall { month, part: lacking.name })
    } else {
      applicants = total(parts, month, :applicants)
        else fail TooLarge { month, measure: :applicants }
      openings = total(parts, month, :openings) else fail TooLarge { month, measure: :openings }
      totals.readings.push(Reading { month, applicants, openings })
    }
  }

  totals
}

// Returns each month for which some part has both figures, in date order.
fn months_of(parts: [Part]) -> List<YearMonth> {
  var months = Set<YearMonth>()
  for part in parts {
    for month, _ in part.readings { months.add(month) }
  }

  months.keys().sorted_by(month => month.year * 12 + month.month)
}

// Figures are added as whole numbers of a tiny unit. As floats, their order would change the total,
// and 0.1 + 0.2 would differ from 0.3, which would break a tie and pass for a month's noise. The
// smallest figure is 0.000001 and a float has up to 17 digits, so none has more places than this.
const places = 22

type Units = i128 where it >= 0
const largest_total: Units = 10_000_000_000_000_000_000_000_000_000_000_000_000  // This is 1e15.

// Returns none if the total is above 1e15. Every part has to have the month.
fn total(parts: [Part], month: YearMonth, measure: Measure) -> F64? {
  if parts is [only] { return only.readings[month].amount(measure) }
  var sum: Units = 0
  for part in parts {
    sum += to_units(part.readings[month].amount(measure))
    if sum > largest_total { return none }
  }

  from_units(sum)
}

fn to_units(amount: F64) -> Units {
  (digits, exponent) = amount.decimal_digits() else panic("a figure is finite")
  var units: Units = digits
  for _ in 0..exponent + places { units *= 10 }
  units
}

fn from_units(units: Units) -> F64 { "{units}e-{places}".to_float() else panic("it's a number") }
