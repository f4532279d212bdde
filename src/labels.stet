// Finds room for labels, clear of the line and of each other.
import math { tau }
import vectors { vec2 }
import ./geometry { Line, Point, Rect, distance }
import ./lettering
import ./trail { Trail, month_text }
import ./view { View }

pub const heading_size = 12.5
pub const detail_size = 11.0
pub const line_height = 13.5

// A label that's farther than this from its month gets a leader line.
const adjacent = 10.0

// These are the distances to try between a month and the edge of its label.
const reaches = [7.0, 18.0, 30.0, 45.0, 65.0, 90.0, 125.0, 170.0, 230.0, 300.0]
const directions = 24

// Costs are in pixels of reach. Covering a piece of the line is as bad as being 150 pixels away.
const covering_cost = 150.0
const leader_crossing_cost = 14.0
const struck_out_cost = 1e6  // A leader runs through another label.
const overlap_cost = 1e12

// A label that isn't essential is left out if its best place costs this much.
const acceptable_cost = 110.0

// `index` is a month's position in the trail. The label of an area may cover its anchor.
pub type Subject = landmark(index: Int) | date(index: Int) | area

// A label with a backing hides whatever is under it, so it can be read on top of the line.
pub data Request {
  subject: Subject,
  anchor: Point,
  heading: Text,
  details: List<Text> = [],
  has_backing: Bool = false,
}

pub data Label { request: Request, box: Rect }

pub fn Label.leader(self) -> Line? { leader_between(@request.anchor, @box) }

fn leader_between(anchor: Point, box: Rect) -> Line? {
  edge = box.nearest(anchor)
  if distance(edge, anchor) <= adjacent { return none }
  Line { from: anchor, to: edge }
}

// A frame that's being labeled. `lines` is the trail, in which a month's dot is a line of no
// length.
pub type Board {
  frame: Rect,
  pub readonly lines: List<Line>,
  pub readonly labels: List<Label> = [],
  pub readonly reserved: List<Rect> = [],
}

pub fn Board.new(frame: Rect, lines: [Line]) -> Board { Board { frame, lines } }

// Keeps later labels and their leaders out of a box, and off some more lines.
pub fn Board.reserve(edit self, box: Rect, lines: [Line]) {
  @reserved.push(box)
  @lines.extend(lines)
}

pub fn Board.is_clear(self, box: Rect) -> Bool {
  not @lines.any(line => box.touches(line))
    and not @labels.any(label => box.overlaps(label.box))
    and not @labels.any(label => label.leader() is some(leader) and box.touches(leader))
}

pub spec fn has_label(labels: [Label], subject: Subject) -> Bool {
  any label in labels { label.request.subject == subject }
}

// Each label that's about a month is headed by that month, and points at its dot.
pub spec fn name_their_months(labels: [Label], trail: Trail, view: View) -> Bool {
  every label in labels {
    if label.request.subject is :landmark(index) | :date(index) {
      0 <= index < trail.readings.size
        and label.request.heading == month_text(trail.readings[index].month)
        and identical(label.request.anchor, view.place(trail.readings[index]))
    }
  }
}

// Adds a label in the best place that there is, however crowded.
pub fn Board.insist(edit self, request: Request) {
  claim has_label(@labels, request.subject)
  claim every label in old @labels { has_label(@labels, label.request.subject) }

  @labels.push(Label { request, box: @best_place(request, F64.infinity()).0 })
}

// Adds a label if there's a good place for it, and returns whether there was.
pub fn Board.offer(edit self, request: Request) -> Bool {
  claim every label in old @labels { has_label(@labels, label.request.subject) }

  (box, cost) = @best_place(request, acceptable_cost)
  if cost >= acceptable_cost { return false }
  @labels.push(Label { request, box })
  true
}

// Returns the cheapest box and its cost. Nothing is tried further once it costs `limit`.
fn Board.best_place(self, request: Request, limit: F64) -> (Rect, F64) {
  size = size_of(request)
  var best = (Rect.sized(request.anchor, size), limit)
  if request.subject is :area {
    centered = Rect.sized(request.anchor - size / 2.0, size).moved_into(@frame)
    best = (centered, min(@cost(request.anchor, centered, limit), limit))
  }

  for reach in reaches {
    if reach > best.1 { break }
    for step in 0..directions {
      angle = tau * F64(step) / F64(directions)
      box = beside(request.anchor, size, vec2(angle.cos(), -angle.sin()), reach)
        .moved_into(@frame.grown(-3.0))
      if box.grown(4.0).has(request.anchor) { continue }
      cost = @cost(request.anchor, box, best.1)
      if cost < best.1 { best = (box, cost) }
    }
  }

  best
}

fn size_of(request: Request) -> Point {
  // The heading may be bold, which is a little wider.
  var width = lettering.width(request.heading, heading_size) * 1.03
  for detail in request.details { width = max(width, lettering.width(detail, detail_size)) }
  vec2(width, line_height * F64(1 + request.details.size))
}

// Returns a box whose nearest edge or corner is about `reach` from the anchor.
fn beside(anchor: Point, size: Point, direction: Point, reach: F64) -> Rect {
  side = direction.map(part => (part * 2.0).clamp(-1.0, 1.0))
  center = anchor + direction * reach + side.times(size) / 2.0
  Rect.sized(center - size / 2.0, size)
}

fn Board.cost(self, anchor: Point, box: Rect, limit: F64) -> F64 {
  leader = leader_between(anchor, box)
  padded = box.grown(4.0)
  if @labels.any(other => padded.overlaps(other.box)) { return overlap_cost }
  if @reserved.any(other => padded.overlaps(other)) { return overlap_cost }
  if leader is some(own) and @reserved.any(other => other.touches(own)) { return overlap_cost }

  var cost = distance(anchor, box.nearest(anchor))
  for other in @labels {
    if leader is some(own) and other.box.touches(own) { cost += struck_out_cost }
    theirs = other.leader() else continue
    if box.touches(theirs) { cost += struck_out_cost }
    if leader is some(own) and own.crosses(theirs) { cost += covering_cost }
  }

  for line in @lines {
    if cost >= limit { break }
    if padded.touches(line) {
      cost += covering_cost
    } else if box.grown(9.0).touches(line) {
      cost += 2.0
    }

    if leader is some(own) and own.crosses(line) { cost += leader_crossing_cost }
  }

  cost
}
