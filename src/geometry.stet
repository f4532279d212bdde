// Points and upright rectangles. On the page, y grows downward.
import vectors { Vec2, vec2 }

pub type Point = Vec2<F64>

pub fn distance(a: Point, b: Point) -> F64 { (a - b).length() }

pub data Line { from: Point, to: Point }

pub fn Line.distance_to(self, point: Point) -> F64 {
  step = @to - @from
  if step.length_squared() == 0.0 { return distance(@from, point) }
  along = (point - @from).dot(step) / step.length_squared()
  distance(@from.mix(@to, along.clamp(0.0, 1.0)), point)
}

// Lines that only touch don't cross.
pub fn Line.crosses(self, other: Line) -> Bool { @separates(other) and other.separates(self) }

pub fn Line.distance_to_line(self, other: Line) -> F64 {
  if @crosses(other) { return 0.0 }
  min(
    min(@distance_to(other.from), @distance_to(other.to)),
    min(other.distance_to(@from), other.distance_to(@to)),
  )
}

fn Line.separates(self, other: Line) -> Bool {
  (@to - @from).cross(other.from - @from) * (@to - @from).cross(other.to - @from) < 0.0
}

pub data Rect { low: Point, high: Point }

pub fn Rect.sized(corner: Point, size: Point) -> Rect { Rect { low: corner, high: corner + size } }

// Returns the smallest rectangle that holds all the points.
pub fn Rect.around(points: [Point]) -> Rect {
  require points.size > 0

  var low = points[0], high = points[0]
  for point in points {
    low = low.min(point)
    high = high.max(point)
  }

  Rect { low, high }
}

pub fn Rect.size(self) -> Point { @high - @low }

pub fn Rect.center(self) -> Point { @low.mix(@high, 0.5) }

pub fn Rect.edges(self) -> List<Line> {
  corners = [@low, vec2(@high.x, @low.y), @high, vec2(@low.x, @high.y)]
  List.filled_by(4, i => Line { from: corners[i], to: corners[(i + 1) % 4] })
}

pub fn Rect.grown(self, margin: F64) -> Rect {
  Rect { low: @low - vec2(margin, margin), high: @high + vec2(margin, margin) }
}

pub fn Rect.has(self, point: Point) -> Bool {
  @low.x <= point.x <= @high.x and @low.y <= point.y <= @high.y
}

pub fn Rect.overlaps(self, other: Rect) -> Bool {
  @low.x < other.high.x
    and other.low.x < @high.x
    and @low.y < other.high.y
    and other.low.y < @high.y
}

pub fn Rect.nearest(self, point: Point) -> Point { point.max(@low).min(@high) }

pub fn Rect.moved_into(self, outer: Rect) -> Rect {
  Rect.sized(@low.min(outer.high - @size()).max(outer.low), @size())
}

// Returns the part of a line that's inside, as fractions of its length.
pub fn Rect.clip(self, line: Line) -> (F64, F64)? {
  claim if result is some((entry, exit)) { 0.0 <= entry <= exit <= 1.0 }

  var start = 0.0, end = 1.0
  for axis in 0..2 {
    (low, high) = (@low.component(axis), @high.component(axis))
    (from, to) = (line.from.component(axis), line.to.component(axis))
    if max(from, to) < low or min(from, to) > high { return none }
    if from == to { continue }
    (at_low, at_high) = ((low - from) / (to - from), (high - from) / (to - from))
    start = max(start, min(at_low, at_high))
    end = min(end, max(at_low, at_high))
  }

  if start <= end { (start, end) } else { none }
}

pub fn Rect.touches(self, line: Line) -> Bool { @clip(line) is not none }

test "a line is clipped to a rectangle" {
  rect = Rect.sized(vec2(0.0, 0.0), vec2(2.0, 2.0))
  expect rect.clip(Line { from: vec2(3.0, 1.0), to: vec2(-1.0, 1.0) }) == (0.25, 0.75)
  expect rect.clip(Line { from: vec2(1.0, 1.0), to: vec2(1.0, 1.0) }) == (0.0, 1.0)
  expect rect.clip(Line { from: vec2(1.0, 4.0), to: vec2(4.0, 1.0) }) is none
}

test "a rectangle around some points holds them, and no more" {
  points = [vec2(3.0, 1.0), vec2(-1.0, 4.0), vec2(0.0, 2.0)]
  rect = Rect.around(points)
  expect rect == Rect.sized(vec2(-1.0, 1.0), vec2(4.0, 3.0))
  expect points.all(point => rect.has(point)) and not rect.has(vec2(3.0, 4.5))
  expect rect.grown(0.5).has(vec2(3.0, 4.5))
}
