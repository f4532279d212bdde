// Exact arithmetic on figures, each taken as the decimal that it prints as. As floats, their order
// would change a sum, and 0.1 + 0.2 would differ from 0.3, which would break a tie and pass for a
// month's noise. So figures are counted as whole numbers of some tiny unit.
//
// Those whole numbers come in two sizes, and neither can do the other's job:
// - `Units` hold figures as they're reported, for totals. They need no memory of their own, so a
//   million rows add up quickly, and the proof that a total is exact rests on their arithmetic.
// - A big `Integer` holds figures as they're plotted, for averages and crossings. Removing the
//   season can take those from 1e-27 to 1e36, and a crossing multiplies them, which is far beyond
//   `Units`.
import big { Integer }

// The smallest reported figure is 0.000001 and a float has up to 17 digits, so none has more places
// than this.
const unit_places = 22

pub type Units = i128 where it >= 0

pub spec fn exact_units(amount: F64) -> Int {
  claim result >= 0

  (digits, exponent) = amount.decimal_digits() else return 0
  max(digits, 0) * 10.power(max(exponent + 22, 0))
}

pub fn to_units(amount: F64) -> Units {
  claim result == exact_units(amount)

  (digits, exponent) = digits_of(amount)
  var units: Units = digits
  for done in 0..exponent + unit_places {
    invariant units == digits * 10.power(done)

    units *= 10
  }

  units
}

pub fn from_units(units: Units) -> F64 {
  "{units}e-{unit_places}".to_float() else panic("it's a number")
}

// Returns the most digits that any of these figures prints after its point.
pub fn places_in(figures: [F64]) -> Int {
  var places = 0
  for figure in figures { places = max(places, -digits_of(figure).1) }
  places
}

// Returns the sum times ten to the `places`, which have to be enough to make each figure whole.
pub fn scaled_sum(figures: [F64], places: Int) -> Integer {
  var sum = Integer.from_int(0)
  for (digits, exponent) in figures.map(digits_of) {
    sum = sum.add(Integer.from_int(10).pow(exponent + places).mul_int(digits))
  }

  sum
}

// Returns the float that's nearest to the exact mean.
pub fn mean(figures: [F64]) -> F64 {
  places = places_in(figures)
  divisor = Integer.from_int(10).pow(places).mul_int(figures.size)
  scaled_sum(figures, places).divide_to_float(divisor) else panic("there's a figure")
}

// The figure is the first number times ten to the second.
fn digits_of(figure: F64) -> (Int, Int) { figure.decimal_digits() else panic("a figure is finite") }
