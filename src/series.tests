import ./samples { Move, month_at, walk }

type Offset = Int where 0 <= it <= 12

// Figures are small whole numbers, so six times a mean is one too, and floats hold it exactly.
test "the grid has each month of a period where it's plotted" (
  moves: List<Move>,
  is_averaged: Bool,
  from: Offset,
  length: Offset,
) {
  whole = Series.of(walk(moves), keeps_season: true, is_averaged)
  shown = whole.within(Period { from: month_at(from), to: month_at(from + length) }) else return
  points = shown.plotted.readings.map(each => (each.point() * 6.0).map(part => part.round()))
  grid = shown.grid()
  for a, first in points {
    for b, second in points {
      expect grid.side(0, a, b) == (first - points[0]).cross(second - points[0])
    }
  }
}
