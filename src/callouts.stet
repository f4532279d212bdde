// Labels each loop in the open space inside it.
import vectors { vec2 }
import ./geometry { Line, Point, Rect }
import ./labels { Board, Request, has_label, name_their_months }
import ./loops { Loop }
import ./obstacles { Obstacle, of_lines }
import ./trail { Trail, period_text }
import ./view { View }

const samples_per_side = 24

// A loop with no room for a label is still shaded, and listed under the plot.
pub fn label(edit board: Board, trail: Trail, view: View, found: [Loop]) {
  claim every label in old board.labels { has_label(board.labels, label.request.subject) }
  claim if name_their_months(old board.labels, trail, view) {
    name_their_months(board.labels, trail, view)
  }

  outlines = found.map(each => each.outline(trail).map(point => view.place_point(point)))
  for position, each in found {
    outline = outlines[position]
    bounds = Rect.around(outline)
    nearby = board.obstacles.filter(obstacle => obstacle.touches(bounds))
      + of_lines(board.labels.flat_map(label => label.box.edges()))
      + of_lines(board.reserved.flat_map(box => box.edges()))

    // Where loops overlap, a label is clearest in the part that's in only its own.
    anchor = most_open_point(
      outline,
      nearby,
      board.reserved,
      point => outlines.count(other => encloses(other, point)) == 1,
    )
      else most_open_point(outline, nearby, board.reserved, _ => true)
      else continue
    (first, last) = each.months(trail)
    heading = name(position, found.size)

    details: List<Text> = [period_text(first, last)]
    if not board.offer(Request { subject: :area, anchor, heading, details }) {
      _ = board.offer(Request { subject: :area, anchor, heading })
    }
  }
}

pub fn name(position: Int, count: Int) -> Text {
  if count == 1 { "Loop" } else { "Loop {position + 1}" }
}

// Returns the point inside the outline that's farthest from the obstacles, and isn't hidden.
fn most_open_point(
  outline: [Point],
  obstacles: [Obstacle],
  hidden: [Rect],
  is_allowed: fn(Point) -> Bool,
) -> Point? {
  bounds = Rect.around(outline)
  var best: Point? = none, most_room = 0.0
  for row in 1..samples_per_side {
    for column in 1..samples_per_side {
      point = bounds.low + bounds.size().times(vec2(F64(column), F64(row))) / F64(samples_per_side)
      if not encloses(outline, point)
          or obstacles.any(each => each.distance_to(point) <= most_room) {
        continue
      }

      if hidden.any(box => box.has(point)) or not is_allowed(point) { continue }
      most_room =
        obstacles.map(each => each.distance_to(point)).min() else panic("a loop has lines")
      best = point
    }
  }

  best
}

// Whether the outline winds around the point, which is also how SVG fills it.
fn encloses(outline: [Point], point: Point) -> Bool {
  var winding = 0
  for index, from in outline {
    to = outline[(index + 1) % outline.size]
    side = (to - from).cross(point - from)
    if from.y <= point.y < to.y and side > 0.0 { winding += 1 }
    if to.y <= point.y < from.y and side < 0.0 { winding -= 1 }
  }

  winding != 0
}

test "the most open point of an L is in the L, and not in the middle of its bounds" {
  outline = [(0, 0), (240, 0), (240, 40), (40, 40), (40, 240), (0, 240)].map(
    ((x, y)) => vec2(F64(x), F64(y))
  )
  lines = List.filled_by(6, i => Line { from: outline[i], to: outline[(i + 1) % 6] })
  expect most_open_point(outline, of_lines(lines), [], _ => true) == vec2(20.0, 20.0)
}
