// Chooses the plot's proportions and scales, and maps readings onto the page.
import vectors { vec2 }
import ./geometry { Point, Rect }
import ./lettering
import ./trail { Measure, Reading, Trail }

// The trail always gets this many square pixels. Only their shape is chosen.
const trail_area = 420_000.0
const tallest_aspect = 0.75
const widest_aspect = 1.9

// This leaves room to label the extreme months, which lie on the edges of the trail's area.
const margin = 64.0

pub const tick_font_size = 12.0

// `frame` is in pixels, and `shown` is the range of applicants and openings that fills it.
pub data View { frame: Rect, shown: Rect }

// Returns a view of the whole trail, with its top left corner at the origin.
pub fn View.of(trail: Trail) -> View {
  range = range_of(trail)
  aspect = banked_aspect(trail, range)
  size = vec2((trail_area * aspect).sqrt().round(), (trail_area / aspect).sqrt().round())
  padding = range.size().over(size) * margin
  View {
    frame: Rect.sized(vec2(0.0, 0.0), size + vec2(margin, margin) * 2.0),
    shown: Rect { low: range.low - padding, high: range.high + padding },
  }
}

// A measure that never changes has no range of its own, so it's given one.
fn range_of(trail: Trail) -> Rect {
  range = Rect.around(trail.readings.map(reading => reading.point()))
  room = vec2(room_if_flat(range.low.x, range.high.x), room_if_flat(range.low.y, range.high.y))
  Rect { low: range.low - room, high: range.high + room }
}

fn room_if_flat(low: F64, high: F64) -> F64 {
  if high == 0.0 { 1.0 } else if high - low < high * 1e-10 { high * 0.1 } else { 0.0 }
}

// Returns the ratio of width to height at which the trail travels as far across as it does up and
// down. Its slopes then center on 45 degrees, where turns are easiest to see and loops are
// roundest.
fn banked_aspect(trail: Trail, range: Rect) -> F64 {
  var travel = vec2(0.0, 0.0)
  for segment in trail.segments() {
    travel += (segment.to.point() - segment.from.point()).abs().over(range.size())
  }

  if travel.x == 0.0 or travel.y == 0.0 { return widest_aspect }
  (travel.y / travel.x).clamp(tallest_aspect, widest_aspect)
}

// Returns a view that fills `frame` with what this one shows in `part` of its own frame.
pub fn View.zoomed(self, part: Rect, frame: Rect) -> View {
  per_pixel = @shown.size().over(@frame.size())
  offset = vec2(part.low.x - @frame.low.x, @frame.high.y - part.high.y)
  shown = Rect.sized(@shown.low + offset.times(per_pixel), part.size().times(per_pixel))
  View { frame, shown }
}

pub fn View.place_point(self, point: Point) -> Point {
  offset = (point - @shown.low).over(@shown.size()).times(@frame.size())
  vec2(@frame.low.x + offset.x, @frame.high.y - offset.y)
}

pub fn View.place(self, reading: Reading) -> Point { @place_point(reading.point()) }

// `position` is the tick's x on the page for applicants, and its y for openings.
pub data Tick { position: F64, text: Text }

pub fn View.ticks(self, measure: Measure) -> List<Tick> {
  axis = Int(measure)
  low = @shown.low.component(axis)
  high = @shown.high.component(axis)
  per_pixel = (high - low) / @frame.size().component(axis)
  var step = round_step(per_pixel * 64.0)
  if measure is :applicants {
    widest = lettering.width(tick_text(high, step), tick_font_size)
    step = round_step(per_pixel * max(widest + 24.0, 64.0))
  }

  // The margin may reach below zero, but a count can't.
  first = (max(low, 0.0) / step).ceil().to_int() else panic("a range isn't tiny beside its values")
  var ticks = List<Tick>()
  while F64(first + ticks.size) * step <= high {
    value = F64(first + ticks.size) * step
    position = @place_point(vec2(value, value)).component(axis)
    ticks.push(Tick { position, text: tick_text(value, step) })
  }

  ticks
}

// Returns the first of 1, 2 or 5 times a power of ten that's at least `least`.
fn round_step(least: F64) -> F64 {
  power = 10.0.pow(least.log10().floor())
  for multiple in [1.0, 2.0, 5.0] {
    if power * multiple >= least { return power * multiple }
  }

  power * 10.0
}

fn tick_text(value: F64, step: F64) -> Text {
  places = (-(step * 1.001).log10().floor()).to_int_clamped(0, 100)
  value.to_fixed(places).with_commas()
}
