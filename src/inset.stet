// Enlarges a tangle, in an empty part of the plot if there is one, and otherwise beside it.
import vectors { vec2 }
import ./arrows
import ./crossings { Crossing }
import ./geometry { Line, Rect, distance }
import ./labels { Board, Label, Request, name_their_months }
import ./obstacles
import ./panel { Dates, Panel }
import ./strokes
import ./trail { Reading, Trail }
import ./view { View }

// These are in pixels.
const sides = [290.0, 255.0, 220.0]
const side_if_outside = 320.0
const heading_height = 22.0
const clearance = 14.0
const search_step = 10.0

// `source` is the square of the plot that's enlarged, and `box` holds the panel and its heading.
pub data Inset { source: Rect, box: Rect, panel: Panel }

pub fn Inset.zoom(self) -> F64 { @panel.view.frame.size().x / @source.size().x }

// There's a date just if there's a dot, and a date that has a backing is the earliest dot's.
pub spec fn date_the_dots(labels: [Label], trail: Trail, view: View) -> Bool {
  labels.is_empty() == (every reading in trail.readings { not is_in_view(reading, view) })
    and every label in labels {
      label.request.subject is :date(index)
        and 0 <= index < trail.readings.size
        and is_in_view(trail.readings[index], view)
        and if label.request.has_backing {
          every earlier in 0..index { not is_in_view(trail.readings[earlier], view) }
        }
    }
}

spec fn is_in_view(reading: Reading, view: View) -> Bool { view.frame.has(view.place(reading)) }

// Returns the lines from the source's corners to the box's that pass outside both.
pub fn Inset.connectors(self) -> List<Line> {
  var lines = List<Line>()
  for corner in [vec2(0.0, 0.0), vec2(1.0, 0.0), vec2(0.0, 1.0), vec2(1.0, 1.0)] {
    from = @source.low + @source.size().times(corner)
    to = @box.low + @box.size().times(corner)
    slant = (to - from).x * (to - from).y
    if (slant <= 0.0) == (corner.x == corner.y) { lines.push(Line { from, to }) }
  }

  lines
}

// `plot` is the main plot's board, which says where there's room.
pub fn enlarge(
  source: Rect,
  trail: Trail,
  crossings: [Crossing],
  whole: View,
  plot: Board,
) -> Inset {
  claim result.panel.traces(trail, crossings)
  claim name_their_months(result.panel.labels, trail, result.panel.view)
  claim date_the_dots(result.panel.labels, trail, result.panel.view)

  box = find_room(source, whole.frame, plot) else beside(source, whole.frame)
  view = whole.zoomed(source, Rect { ..box, low: box.low + vec2(0.0, heading_height) })
  inked = strokes.inked(trail, crossings, view)
  heads = arrows.wherever_they_fit(view, inked)
  Inset {
    source,
    box,
    panel: Panel { view, strokes: inked, arrows: heads, labels: date(trail, view) },
  }
}

// Returns the largest free box, preferring one that's in a corner and then one near the source.
fn find_room(source: Rect, frame: Rect, plot: Board) -> Rect? {
  area = frame.grown(-8.0)
  for side in sides {
    size = vec2(side, side + heading_height)
    slack = area.size() - size
    var choices = List<(Rect, F64)>()
    for x in steps_up_to(slack.x) {
      for y in steps_up_to(slack.y) {
        box = Rect.sized(area.low + vec2(x, y), size)
        padded = box.grown(clearance)
        if padded.overlaps(source) or not plot.is_clear(padded) { continue }
        from_corner = min(x, slack.x - x) + min(y, slack.y - y)
        choices.push((box, 3.0 * from_corner + distance(box.center(), source.center())))
      }
    }

    if choices.min_by(choice => choice.1) is some(best) { return best.0 }
  }

  none
}

fn steps_up_to(end: F64) -> List<F64> {
  var steps = List<F64>()
  while F64(steps.size) * search_step < end { steps.push(F64(steps.size) * search_step) }
  steps + [end]
}

fn beside(source: Rect, frame: Rect) -> Rect {
  size = vec2(side_if_outside, side_if_outside + heading_height)
  top = (source.center().y - size.y / 2.0).round().clamp(frame.low.y, frame.high.y - size.y)
  Rect.sized(vec2(frame.high.x + 24.0, top), size)
}

// Dates the dots that have room. If none has, the earliest is dated anyway.
fn date(trail: Trail, view: View) -> List<Label> {
  claim name_their_months(result, trail, view)
  claim date_the_dots(result, trail, view)

  var board = Board.new(view.frame, obstacles.in_view(trail, view))
  shown = dots_in_view(trail, view)
  dates = Dates { indexes: worth_dating(shown, trail, view), limit: 9, spacing: 24.0 }
  panel.add_dates(edit board, trail, view, dates)
  if board.labels.is_empty() and shown.first() is some(earliest) {
    board.insist(Request { ..panel.date_of(trail, view, earliest), has_backing: true })
  }

  board.labels
}

fn dots_in_view(trail: Trail, view: View) -> List<Int> {
  claim every index in result {
    0 <= index < trail.readings.size and is_in_view(trail.readings[index], view)
  }

  claim every index in 0..(result.first() else trail.readings.size) {
    not is_in_view(trail.readings[index], view)
  }

  trail.indexes_where(reading => view.frame.has(view.place(reading)))
}

// The first and last months in view come first. The rest go from the outside in.
fn worth_dating(shown: [Int], trail: Trail, view: View) -> List<Int> {
  claim every index in result { shown.has(index) }

  middle = view.frame.center()
  outermost = shown.sorted_by(index => -distance(view.place(trail.readings[index]), middle))
  shown.first_items(1) + shown.last_items(1) + outermost.first_items(40)
}
