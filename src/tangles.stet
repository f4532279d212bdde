// Finds the patch of the plot where the trail crosses itself most.
import sorted
import vectors { vec2 }
import ./crossings { Crossing }
import ./geometry { Point, Rect }
import ./trail { Trail }
import ./view { View }

// Crossings are counted in a square window that slides over a grid of cells.
const cell_pixels = 8.0
const window_cells = 9

// Fewer crossings than this can be followed without help.
const least_crossings = 3

// Returns a square around the worst tangle, in pixels.
pub fn find_worst(trail: Trail, crossings: [Crossing], view: View) -> Rect? {
  places = crossings.map(crossing => view.place_point(crossing.point))
  window = try busiest_window(places)

  // The square closes in on the crossings, and on the nearby months whose lines make them.
  var points: List<Point> = [window.center()], months = Set<Int>()
  for position, crossing in crossings {
    if not window.has(places[position]) { continue }
    points.push(places[position])
    for start in [crossing.earlier.index, crossing.later.index] {
      for index in [start, start + 1] {
        if window.has(view.place(trail.readings[index])) { months.add(index) }
      }
    }
  }

  for index in months { points.push(view.place(trail.readings[index])) }
  bounds = Rect.around(points)

  // Where lines only pass through, a closer look would lose the context and gain nothing.
  least_side = if months.size < 3 { 40.0 } else { 0.5 }
  side = max(bounds.size().max_abs_component() * 1.25, least_side)
  Rect.sized(bounds.center() - vec2(side, side) / 2.0, vec2(side, side))
}

fn busiest_window(places: [Point]) -> Rect? {
  var counts = Map<(Int, Int), Int>()
  for place in places { counts.increment(cell_of(place)) }

  // Each cell adds its crossings to every window that has it, named by its top left cell.
  var totals = Map<(Int, Int), Int>()
  for (column, row), count in counts {
    for left in 0..window_cells {
      for up in 0..window_cells { totals.get_or_insert((column - left, row - up), 0) += count }
    }
  }

  busiest = try totals.entry_list().max_by(entry => entry.value)
  if busiest.value < least_crossings { return none }
  corner = vec2(F64(busiest.key.0), F64(busiest.key.1)) * cell_pixels
  window = Rect.sized(corner, vec2(cell_pixels, cell_pixels) * F64(window_cells))
  core = around_core(places.filter(place => window.has(place)))
  if places.count(place => core.has(place)) >= least_crossings { core } else { window }
}

// Returns a window that's centered on the bulk of these crossings. A few strays would otherwise
// keep the inset from getting close to a tight knot.
fn around_core(places: [Point]) -> Rect {
  middle =
    vec2(quantile(places.map(place => place.x), 0.5), quantile(places.map(place => place.y), 0.5))
  spread = quantile(places.map(place => (place - middle).max_abs_component()), 0.75)
  reach = (3.0 * spread).clamp(cell_pixels * 2.0, cell_pixels * F64(window_cells) / 2.0)
  Rect { low: middle, high: middle }.grown(reach)
}

fn quantile(values: [F64], fraction: F64) -> F64 {
  (sorted.quantiles(values, [fraction]) else panic("a tangle has crossings"))[0]
}

fn cell_of(place: Point) -> (Int, Int) {
  cell = (place / cell_pixels).map(F64.floor)
  (some(column), some(row)) = (cell.x.to_int(), cell.y.to_int()) else panic("it's on the plot")
  (column, row)
}
