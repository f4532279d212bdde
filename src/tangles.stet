// Finds the patch of the plot where the trail crosses itself most.
import vectors { vec2 }
import ./crossings { Crossing }
import ./geometry { Point, Rect }
import ./trail { Trail }
import ./view { View }

// Crossings are counted in a square window that slides over a grid of cells.
const cell_pixels = 8.0
const window_cells = 9

// Fewer crossings than this can be followed without help.
const least_crossings = 3

// Returns a square around the worst tangle, in pixels.
pub fn find_worst(trail: Trail, crossings: [Crossing], view: View) -> Rect? {
  places = crossings.map(crossing => view.place_point(crossing.point))
  window = try busiest_window(places)

  // The square closes in on the crossings, and on the nearby months whose lines make them.
  var points = List<Point>(), months = Set<Int>()
  for position, crossing in crossings {
    if not window.has(places[position]) { continue }
    points.push(places[position])
    for start in [crossing.earlier.index, crossing.later.index] {
      for index in [start, start + 1] {
        if window.has(view.place(trail.readings[index])) { months.add(index) }
      }
    }
  }

  for index in months { points.push(view.place(trail.readings[index])) }
  bounds = Rect.around(points)

  // Where lines only pass through, a closer look would lose the context and gain nothing.
  least_side = if months.size < 3 { 40.0 } else { 0.5 }
  side = max(bounds.size().max_abs_component() * 1.25, least_side)
  Rect.sized(bounds.center() - vec2(side, side) / 2.0, vec2(side, side))
}

fn busiest_window(places: [Point]) -> Rect? {
  var counts = Map<(Int, Int), Int>()
  for place in places { counts.increment(cell_of(place)) }

  // Each cell adds its crossings to every window that has it, named by its top left cell.
  var totals = Map<(Int, Int), Int>()
  for (column, row), count in counts {
    for left in 0..window_cells {
      for up in 0..window_cells { totals.get_or_insert((column - left, row - up), 0) += count }
    }
  }

  busiest = try totals.entry_list().max_by(entry => entry.value)
  if busiest.value < least_crossings { return none }
  corner = vec2(F64(busiest.key.0), F64(busiest.key.1)) * cell_pixels
  size = vec2(cell_pixels, cell_pixels) * F64(window_cells)

  // Many windows may tie, and some have the crossings right at their edge.
  inside = places.filter(place => Rect.sized(corner, size).has(place))
  Rect.sized(Rect.around(inside).center() - size / 2.0, size)
}

fn cell_of(place: Point) -> (Int, Int) {
  cell = (place / cell_pixels).map(F64.floor)
  (some(column), some(row)) = (cell.x.to_int(), cell.y.to_int()) else panic("it's on the plot")
  (column, row)
}
