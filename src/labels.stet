// Finds room for labels, clear of the line and of each other.
import math { tau }
import vectors { vec2 }
import ./geometry { Line, Point, Rect, distance }
import ./lettering
import ./obstacles { Obstacle, of_lines }
import ./trail { Trail, month_text }
import ./view { View }

pub const heading_size = 12.5
pub const detail_size = 11.0
pub const line_height = 13.5

// A label that's farther than this from its month gets a leader line.
const adjacent = 10.0

// A label needs this much room around its box.
const padding = 4.0

// These are the distances to try between a month and the edge of its label. 0 is on top of it.
const reaches = [0.0, 7.0, 18.0, 30.0, 45.0, 65.0, 90.0, 125.0, 170.0, 230.0, 300.0]
const directions = 24
const directions_to_thread = 96  // A leader may have to find a narrow way between dots.

// A plain leader keeps this many pixels from other dots, and from any piece of the line that's
// within 20 degrees of its own direction.
const ample_clearance = 6.0
const least_clearance = 3.0
const shallow_sine = 0.34

// A leader shows from here on, and a dot that's any nearer overlaps the month's own.
pub const landmark_ring = 4.8

// Costs are in pixels of reach. Covering a piece of the line is as bad as being 150 pixels away.
const covering_cost = 150.0
const leader_crossing_cost = 14.0
const struck_out_cost = 1e6  // A leader runs through another label.
const overlap_cost = 1e12

// A label that isn't essential is left out if its best place costs this much.
const acceptable_cost = 110.0

// `index` is a month's position in the trail. The label of an area may cover its anchor.
pub type Subject = landmark(index: Int) | date(index: Int) | area

// A label with a backing hides whatever is under it, so it can be read on top of the line.
pub data Request {
  subject: Subject,
  anchor: Point,
  heading: Text,
  details: List<Text> = [],
  has_backing: Bool = false,
}

// `tip` is the point of the box that any leader goes to.
pub data Label { request: Request, box: Rect, tip: Point }

// Somewhere that a label could go.
data Place { box: Rect, tip: Point }

fn Place.facing(anchor: Point, box: Rect) -> Place { Place { box, tip: box.nearest(anchor) } }

fn Label.at(request: Request, place: Place) -> Label {
  Label { request, box: place.box, tip: place.tip }
}

pub fn Label.leader(self) -> Line? { leader_between(@request.anchor, @tip) }

fn leader_between(anchor: Point, tip: Point) -> Line? {
  if distance(tip, anchor) <= adjacent { return none }
  Line { from: anchor, to: tip }
}

// A frame that's being labeled.
pub type Board {
  frame: Rect,
  pub readonly obstacles: List<Obstacle>,
  pub readonly labels: List<Label> = [],
  pub readonly reserved: List<Rect> = [],
}

pub fn Board.new(frame: Rect, obstacles: [Obstacle]) -> Board { Board { frame, obstacles } }

// Keeps later labels and their leaders out of a box, and off some more lines.
pub fn Board.reserve(edit self, box: Rect, lines: [Line]) {
  @reserved.push(box)
  @obstacles.extend(of_lines(lines))
}

pub fn Board.is_clear(self, box: Rect) -> Bool {
  not @obstacles.any(each => each.touches(box))
    and not @labels.any(label => box.overlaps(label.box))
    and not @labels.any(label => label.leader() is some(leader) and box.touches(leader))
}

pub spec fn has_label(labels: [Label], subject: Subject) -> Bool {
  any label in labels { label.request.subject == subject }
}

// Each label that's about a month is headed by that month, and points at its dot.
pub spec fn name_their_months(labels: [Label], trail: Trail, view: View) -> Bool {
  every label in labels {
    if label.request.subject is :landmark(index) | :date(index) {
      0 <= index < trail.readings.size
        and label.request.heading == month_text(trail.readings[index].month)
        and identical(label.request.anchor, view.place(trail.readings[index]))
    }
  }
}

// Adds a label in the best place that there is, however crowded.
pub fn Board.insist(edit self, request: Request) {
  claim has_label(@labels, request.subject)
  claim every label in old @labels { has_label(@labels, label.request.subject) }

  @labels.push(Label.at(request, @best_place(request)))
}

// Like `insist`, but wherever there's room, the leader can't be lost in the line or among the dots.
pub fn Board.insist_plainly(edit self, request: Request) {
  claim has_label(@labels, request.subject)
  claim every label in old @labels { has_label(@labels, label.request.subject) }
  claim @labels.size == (old @labels).size + 1
    and identical(@labels[..@labels.size - 1], old @labels)
    and identical(@labels[@labels.size - 1].request, request)

  var place = @best_place(request)

  // A plain leader isn't worth words that can't be read.
  most_covered = max(@count_covered(place.box), 1)
  for clearance in [ample_clearance, least_clearance] {
    if is_plain(leader_between(request.anchor, place.tip), @obstacles, clearance) { break }
    place = @plain_place(request, clearance, most_covered) else place
  }

  @labels.push(Label.at(request, place))
}

// Adds a label if there's a good place for it, and returns whether there was.
pub fn Board.offer(edit self, request: Request) -> Bool {
  claim every label in old @labels { has_label(@labels, label.request.subject) }

  place = @place_under(request, acceptable_cost) else return false
  @labels.push(Label.at(request, place))
  true
}

// In a frame that's too small to have any place, the label starts at its anchor.
fn Board.best_place(self, request: Request) -> Place {
  @place_under(request, F64.infinity())
    else Place.facing(request.anchor, Rect.sized(request.anchor, size_of(request)))
}

// Returns the cheapest place, if that costs less than `limit`.
fn Board.place_under(self, request: Request, limit: F64) -> Place? {
  (anchor, size) = (request.anchor, size_of(request))
  @search(
    anchor,
    limit,
    _ => true,
    reach => {
      @boxes_around(request, size, reach, directions).map(box => Place.facing(anchor, box))
    },
  )
}

// Returns the cheapest place that has a plain leader, and strikes out no label.
fn Board.plain_place(self, request: Request, clearance: F64, most_covered: Int) -> Place? {
  (anchor, size) = (request.anchor, size_of(request))

  // In a dense tangle, this lets most leaders be ruled out at once.
  nearest_first = @obstacles.sorted_by(each => each.distance_to(anchor))
  @search(
    anchor,
    struck_out_cost,
    place => @count_covered(place.box) <= most_covered,
    reach => {
      @boxes_around(request, size, reach, directions_to_thread)
        .flat_map(box => slanting_places(anchor, box))
        .filter(place => is_plain(leader_between(anchor, place.tip), nearest_first, clearance))
    },
  )
}

// Works outward through the places at each reach, and returns the cheapest that's allowed and costs
// less than `limit`. `is_allowed` may be slow, so it's asked only of the best place so far.
fn Board.search(
  self,
  anchor: Point,
  limit: F64,
  is_allowed: fn(Place) -> Bool,
  places_at: fn(F64) -> List<Place>,
) -> Place? {
  var best: Place? = none, least = limit
  for reach in reaches {
    if reach > least { break }
    for place in places_at(reach) {
      cost = @cost(anchor, place, least)
      if cost < least and is_allowed(place) { (best, least) = (place, cost) }
    }
  }

  best
}

fn Board.boxes_around(self, request: Request, size: Point, reach: F64, count: Int) -> List<Rect> {
  anchor = request.anchor
  if reach == 0.0 {
    if request.subject is not :area { return [] }
    return [Rect.sized(anchor - size / 2.0, size).moved_into(@frame)]
  }

  List
    .filled_by(count, step => {
      angle = tau * F64(step) / F64(count)
      beside(anchor, size, vec2(angle.cos(), -angle.sin()), reach).moved_into(@frame.grown(-3.0))
    })
    .filter(box => not box.grown(padding).has(anchor))
}

// At the plot's edge a box can only be straight above or below its month, where the line often runs
// too. So a leader may also slant to either end of the side that faces the month.
fn slanting_places(anchor: Point, box: Rect) -> List<Place> {
  nearest = box.nearest(anchor)
  corners = box.edges().map(edge => edge.from)
  tips = [nearest] + corners.filter(corner => (corner.x == nearest.x) != (corner.y == nearest.y))
  tips.map(tip => Place { box, tip })
}

fn Board.count_covered(self, box: Rect) -> Int {
  @obstacles.count(each => each.touches(box.grown(padding)))
}

// Returns the subjects of the labels whose leaders could seem to point at another month.
pub fn Board.unclear_subjects(self) -> List<Subject> {
  @labels
    .filter(label => not is_plain(label.leader(), @obstacles, least_clearance))
    .map(label => label.request.subject)
}

// Whether a leader, if there is one, keeps off the other dots and only crosses the line.
fn is_plain(leader: Line?, obstacles: [Obstacle], clearance: F64) -> Bool {
  own = leader else return true
  ahead = (own.to - own.from).normalize_or_zero()
  beyond_dot = Line { ..own, from: own.from + ahead * adjacent }
  not obstacles.any(each => match each {
    :dot(at) => distance(at, own.from) > landmark_ring
      and (at - own.from).dot(ahead) > 0.0
      and own.distance_to(at) < clearance
    :line(line) => ahead.cross((line.to - line.from).normalize_or_zero()).abs() < shallow_sine
      and beyond_dot.distance_to_line(line) < clearance
  })
}

fn size_of(request: Request) -> Point {
  // The heading may be bold, which is a little wider.
  var width = lettering.width(request.heading, heading_size) * 1.03
  for detail in request.details { width = max(width, lettering.width(detail, detail_size)) }
  vec2(width, line_height * F64(1 + request.details.size))
}

// Returns a box whose nearest edge or corner is about `reach` from the anchor.
fn beside(anchor: Point, size: Point, direction: Point, reach: F64) -> Rect {
  side = direction.map(part => (part * 2.0).clamp(-1.0, 1.0))
  center = anchor + direction * reach + side.times(size) / 2.0
  Rect.sized(center - size / 2.0, size)
}

// Stops adding once the cost has reached `limit`.
fn Board.cost(self, anchor: Point, place: Place, limit: F64) -> F64 {
  Place { box, tip } = place
  leader = leader_between(anchor, tip)
  (padded, nearby) = (box.grown(padding), box.grown(9.0))
  if @labels.any(other => padded.overlaps(other.box)) { return overlap_cost }
  if @reserved.any(other => padded.overlaps(other)) { return overlap_cost }
  if leader is some(own) and @reserved.any(other => other.touches(own)) { return overlap_cost }

  var cost = distance(anchor, tip)
  for other in @labels {
    if leader is some(own) and other.box.touches(own) { cost += struck_out_cost }
    theirs = other.leader() else continue
    if box.touches(theirs) { cost += struck_out_cost }
    if leader is some(own) and own.crosses(theirs) { cost += covering_cost }
  }

  for obstacle in @obstacles {
    if cost >= limit { break }
    if obstacle.touches(nearby) {
      cost += if obstacle.touches(padded) { covering_cost } else { 2.0 }
    }

    if leader is some(own) and obstacle is :line(line) and own.crosses(line) {
      cost += leader_crossing_cost
    }
  }

  cost
}
