// Calms a trail by averaging each month with the two calendar months before it.
import big { Integer }
import ./trail { Reading, Trail }

pub fn smooth(trail: Trail) -> Trail {
  claim result.has_same_months_as(trail)

  trail.with_amounts((index, measure) => {
    mean(window(trail, index).map(reading => reading.amount(measure)))
  })
}

// Returns the readings that a month's average is made from. No earlier one stands in for a missing
// month.
fn window(trail: Trail, index: Int) -> List<Reading> {
  month = trail.readings[index].month
  trail.readings[max(index - 2, 0)..=index].filter(each => each.month.months_until(month) <= 2)
}

// Figures are averaged as the decimals that they print as, and rounded once. As floats, three
// months of 0.1 would average more than 0.1, and the order of three figures could break a tie.
fn mean(figures: [F64]) -> F64 {
  decimals = figures.map(figure => figure.decimal_digits() else panic("a figure is finite"))
  var places = 0
  for (_, exponent) in decimals { places = max(places, -exponent) }

  ten = Integer.from_int(10)
  var sum = Integer.from_int(0)
  for (digits, exponent) in decimals { sum = sum.add(ten.pow(exponent + places).mul_int(digits)) }
  sum.divide_to_float(ten.pow(places).mul_int(figures.size)) else panic("there's a figure")
}
