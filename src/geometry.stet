// Points and upright rectangles. On the page, y grows downward.
import vectors { Vec2, vec2 }

pub type Point = Vec2<F64>

pub fn distance(a: Point, b: Point) -> F64 { (a - b).length() }

pub data Rect { low: Point, high: Point }

pub fn Rect.sized(corner: Point, size: Point) -> Rect { Rect { low: corner, high: corner + size } }

// Returns the smallest rectangle that holds all the points.
pub fn Rect.around(points: [Point]) -> Rect {
  require points.size > 0

  var low = points[0], high = points[0]
  for point in points {
    low = low.min(point)
    high = high.max(point)
  }

  Rect { low, high }
}

pub fn Rect.size(self) -> Point { @high - @low }

pub fn Rect.center(self) -> Point { @low.mix(@high, 0.5) }

pub fn Rect.grown(self, margin: F64) -> Rect {
  Rect { low: @low - vec2(margin, margin), high: @high + vec2(margin, margin) }
}

pub fn Rect.has(self, point: Point) -> Bool {
  @low.x <= point.x <= @high.x and @low.y <= point.y <= @high.y
}

test "a rectangle around some points holds them, and no more" {
  points = [vec2(3.0, 1.0), vec2(-1.0, 4.0), vec2(0.0, 2.0)]
  rect = Rect.around(points)
  expect rect == Rect.sized(vec2(-1.0, 1.0), vec2(4.0, 3.0))
  expect points.all(point => rect.has(point)) and not rect.has(vec2(3.0, 4.5))
  expect rect.grown(0.5).has(vec2(3.0, 4.5))
}
