// Says exactly how the plotted months lie to one another. A float can't hold a tenth or a third, so
// by floats alone, a month that's on a line would seem to be on either side of it.
import big { Integer }
import vectors { vec2 }
import ./decimals
import ./geometry { Point }
import ./trail { Measure, Reading }

// `rounded` is the nearest that floats come to `x` and `y`.
data Node { x: Integer, y: Integer, rounded: Point }

// Each measure is counted up from its least, in a unit so small that every month is a whole number.
// Months are named by their indexes in the trail.
pub type Grid { nodes: List<Node> }

// `sources` has, for each month, the one to three readings whose mean is plotted.
pub fn Grid.of(sources: [List<Reading>]) -> Grid {
  (across, up) = (whole_numbers(sources, :applicants), whole_numbers(sources, :openings))
  nodes = List.filled_by(sources.size, i => {
    Node { x: across[i], y: up[i], rounded: vec2(float_of(across[i]), float_of(up[i])) }
  })

  Grid { nodes }
}

fn whole_numbers(sources: [List<Reading>], measure: Measure) -> List<Integer> {
  figures = sources.map(readings => readings.map(reading => reading.amount(measure)))
  places = decimals.places_in(figures.join([]))

  // Six times a mean of one, two or three whole numbers is whole.
  means = figures.map(each => decimals.scaled_sum(each, places).mul_int(6 / each.size))
  least = means.min_by(float_of) else panic("a trail has a month")
  means.map(mean => mean.sub(least))
}

fn float_of(number: Integer) -> F64 { number.to_float() else panic("figures are limited") }

// The most that floats can be off in `side`, as a share of the largest x times the largest y. Each
// rounding is off by up to 2^-53 of its result. So a difference is off by 4 such parts of the
// largest coordinate, each product of two differences by 20, and the difference of the products
// by 48. That comes to 5.3e-15, and this leaves some to spare.
const float_error = 1e-14

// Returns twice the area of a triangle of months, which is negative if it runs clockwise. The size
// may be rounded, but the sign is exact, and it's 0 just if they're on one line.
pub fn Grid.side(self, from: Int, to: Int, month: Int) -> F64 {
  (a, b, c) = (@nodes[from], @nodes[to], @nodes[month])

  // Floats are much faster. They're off by less than `error`, and not at all if that's under 1,
  // since every step is then a whole number below 8e14, which they can hold.
  estimate = (b.rounded - a.rounded).cross(c.rounded - a.rounded)
  reach = a.rounded.abs().max(b.rounded.abs()).max(c.rounded.abs())
  error = reach.x * reach.y * float_error
  if error < 1.0 or estimate.abs() > error { return estimate }

  float_of(b.x.sub(a.x).mul(c.y.sub(a.y)).sub(b.y.sub(a.y).mul(c.x.sub(a.x))))
}

// Returns how far one month is to the right of another, or else how far above it. That puts the
// months on any one line in order. Again the sign is exact.
pub fn Grid.advance(self, from: Int, to: Int) -> F64 {
  (a, b) = (@nodes[from], @nodes[to])
  float_of(if a.x == b.x { b.y.sub(a.y) } else { b.x.sub(a.x) })
}
