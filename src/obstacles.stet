// What labels and the inset have to keep clear of.
import ./geometry { Line, Point, Rect, distance }
import ./trail { Trail }
import ./view { View }

pub type Obstacle = line(Line) | dot(Point)

// Returns the pieces of the line and the dots that show in a view.
pub fn in_view(trail: Trail, view: View) -> List<Obstacle> {
  pieces = trail.segments().map(each => piece_between(view.place(each.from), view.place(each.to)))
  dots = trail.readings.map(each => Obstacle.dot(view.place(each)))
  (pieces + dots).filter(each => each.touches(view.frame))
}

// Where the trail stands still for a month, its piece has no direction, and shows only as a dot.
fn piece_between(from: Point, to: Point) -> Obstacle {
  if from == to { :dot(from) } else { :line(Line { from, to }) }
}

pub fn of_lines(lines: [Line]) -> List<Obstacle> { lines.map(line => Obstacle.line(line)) }

pub fn Obstacle.touches(self, box: Rect) -> Bool {
  match self {
    :line(line) => box.touches(line)
    :dot(at) => box.has(at)
  }
}

pub fn Obstacle.distance_to(self, point: Point) -> F64 {
  match self {
    :line(line) => line.distance_to(point)
    :dot(at) => distance(at, point)
  }
}
