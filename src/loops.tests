import math { tau }
import random
import ./samples { Move, crossings_of, plain_noise, through, wander, without }
import ./trail { Measure }

fn loops_of(trail: Trail) -> List<Loop> { find(trail, crossings_of(trail), Noise.of(trail, trail)) }

fn spans_of(trail: Trail) -> List<(Int, Int)> {
  loops_of(trail).map(each => (each.first, each.last))
}

// Walks one unit a month from (50, 50), by legs such as ('E', 5).
fn route(legs: [(Char, Int)]) -> List<(F64, F64)> {
  var x = 50.0, y = 50.0, points: List<(F64, F64)> = [(x, y)]
  for (heading, months) in legs {
    for _ in 0..months {
      x += F64(Int(heading == 'E') - Int(heading == 'W'))
      y += F64(Int(heading == 'N') - Int(heading == 'S'))
      points.push((x, y))
    }
  }

  points
}

fn box(width: Int, height: Int) -> List<(F64, F64)> {
  route([('E', width + 1), ('N', height), ('W', width), ('S', height + 1)])
}

test "a square loop is as wide as its side, in any units" {
  scale = each(1.0, 1000.0)
  [found] = loops_of(through(box(5, 5).map(((x, y)) => (x * scale, y)))) else panic("one loop")
  expect (found.first, found.last, found.width, found.is_clockwise) == (2, 20, 5.0, false)
  expect loops_of(through(box(5, 5).reversed()))[0].is_clockwise
}

test "a small loop is jitter, and so is a sliver however long" {
  expect loops_of(through(box(3, 3))).size == 1
  expect loops_of(through(box(3, 2))).is_empty()
  expect loops_of(through(box(40, 1))).is_empty()
}

test "a missing month opens a loop" {
  expect loops_of(without(through(box(5, 5)), each(2..=20))).is_empty()
}

test "both halves of a figure of eight are loops" {
  eight = route([('E', 6), ('N', 5), ('W', 5), ('S', 10), ('W', 5), ('N', 4), ('E', 6)])
  expect loops_of(through(eight)).map(each => each.is_clockwise) == [false, true]
}

test "a loop within a loop counts, but a loop with a tail doesn't count twice" {
  inner = [('E', 12), ('N', 4), ('W', 4), ('S', 5)]
  nested = route(inner + [('E', 10), ('N', 12), ('W', 17), ('S', 13)])
  expect spans_of(through(nested)) == [(2, 74), (9, 23)]
  expect spans_of(through(route(inner + [('W', 7), ('N', 2)]))) == [(9, 23)]
}

// Returns a year of ordinary months that lead away from a point.
fn quiet_year(x: F64, y: F64) -> List<(F64, F64)> {
  List.filled_by(12, i => (x + F64(i), y + F64(i)))
}

test "a large loop isn't lost for having a small one at its corner" {
  triangle = [(0.0, 50.0)] + box(5, 5)[2..21] + [(51.0, 0.0)] + quiet_year(0.0, 50.0)
  expect spans_of(through(triangle)) == [(1, 19), (1, 20)]
}

type Leg = Int where 25 <= it <= 50
type Side = Int where 3 <= it <= 6

test "a loop keeps its own width when another is added at its corner" (
  across: Leg,
  up: Leg,
  side: Side,
) {
  (a, b) = (F64(across), F64(up))
  start = (51.0 - a, 50.0)
  trail = through(
    [start] + box(side, side)[2..=4 * side] + [(51.0, 50.0 - b)] + quiet_year(start.0, start.1)
  )
  [inner, outer] = loops_of(trail) else panic("there are two loops")
  expect inner.width == F64(side)
  expect outer.width.is_near(a + b - a.hypot(b), 1e-9)  // This circle just fits in the triangle.
}

type Span = Int where 4 <= it <= 30

test "a wide loop is called out, however many of its months one inside it takes" (
  outer: Span,
  inner: Span,
) {
  // The inner square is at the outer one's far corner, and goes round either way.
  (out, across, back) = each(('N', 'E', 'S'), ('E', 'N', 'W'))
  home = if out == 'N' { 'W' } else { 'S' }
  curl: List<(Char, Int)> = [(out, inner), (across, inner), (back, inner), (home, inner)]
  legs = [('E', outer + 1), ('N', outer)] + curl + [('W', outer), ('S', outer + 1)]
  expect loops_of(through(route(legs))).map(each => each.width) == [F64(outer), F64(inner)]
}

test "a loop around two others is called out, however far it reaches beyond them" {
  inner = [('E', 12), ('N', 4), ('W', 4), ('S', 5), ('E', 10), ('N', 12), ('W', 17), ('S', 21)]
  reach = each(10..=70)
  trail = through(route([('E', reach)] + inner + [('W', reach), ('N', 11)]))
  expect spans_of(trail) == [(2, 2 * reach + 94), (reach + 2, reach + 74), (reach + 9, reach + 23)]
}

test "a last lap that's three quarters done is a loop, and one that's half done isn't" {
  lap: List<(Char, Int)> = [('E', 8), ('N', 8), ('W', 8), ('S', 8)]
  expect loops_of(through(route(lap + lap[..3]))).size == 2
  expect loops_of(through(route(lap + lap[..2]))).size == 1
}

test "a noisy cycle is one loop for each lap" {
  var rng = random.new(each(0..10))
  points = List.filled_by(140, i => {  // With the drift, the laps close at 51, 91 and 131.
    angle = tau * F64(i) / 40.0
    (
      F64(i) * 0.3 + 100.0 + 30.0 * angle.cos() + rng.normal(),
      100.0 + 30.0 * angle.sin() + rng.normal(),
    )
  })

  spans = spans_of(through(points))
  expect spans.size == 3
  expect spans.all(((first, last)) => 34 <= last - first <= 46)
}

test "pure noise has no loops, even where it's ten times its usual size" {
  var rng = random.new(each(0..20))
  loudness = each(1.0, 10.0)
  points = List.filled_by(120, i => {
    size = if i < 75 { 1.0 } else { loudness }
    (100.0 + size * rng.normal(), 100.0 + size * rng.normal())
  })

  expect loops_of(through(points)).is_empty()
}

// The moves are steps here, since a wandering trail makes loops of every size.
test "a loop spans more than most months' changes, in both measures" (moves: List<Move>) {
  var x = 0.0, y = 0.0, points: List<(F64, F64)> = [(x, y)]
  for move in moves.first_items(12) {
    for _ in 0..3 {
      x += F64(move.applicants - 6)
      y += F64(move.openings - 6)
      points.push((x, y))
    }
  }

  trail = through(points + [(0.0, 0.0)])
  for found in loops_of(trail) {
    span = geometry.Rect.around(found.outline(trail)).size()
    for axis in 0..2 {
      changes =
        trail.segments().map(each => (each.to.point() - each.from.point()).abs().component(axis))
      expect 2 * changes.count(change => change < span.component(axis)) >= changes.size
    }
  }
}

// The functions below restate the rules in README.md and NOTES.md, and share no code with `find`.
data PlainLoop { first: Size, last: Size, closing: Point, width: F64, is_clockwise: Bool }

fn PlainLoop.has(self, index: Int) -> Bool { @first <= index <= @last }

fn noise_to_beat(trail: Trail, first: Int, last: Int, measure: Measure) -> F64 {
  periods = [
    (0, trail.readings.size),
    (first, last),
    (first - 12, first + 6),
    (last - 6, last + 12),
  ]
  noises = periods.map(((from, to)) => {
    plain_noise(trail.readings[max(from, 0)..=min(to, trail.readings.size - 1)], measure)
  })

  noises.max() else panic("there are four")
}

// Returns the stretch that a crossing closes without the months of the `others`, and how far that
// leaves it open.
fn plain_rest(trail: Trail, crossing: Crossing, others: [PlainLoop]) -> (PlainLoop, F64) {
  (first, last) = (crossing.earlier.index + 1, crossing.later.index)
  across = noise_to_beat(trail, first, last, :applicants)
  up = noise_to_beat(trail, first, last, :openings)

  // Each corner says whether it's reached by a jump.
  var corners: List<(Point, Bool)> = [(crossing.point, false)], holder: PlainLoop? = none
  for index in first..=last {
    if holder is some(held) and held.has(index) { continue }
    holder = others.filter(each => each.has(index)).min_by(each => (each.first, -each.last))
    corners.push(
      if holder is some(held) {
        (held.closing, held.first < index)
      } else {
        (trail.readings[index].point(), false)
      }
    )
  }

  corners[0].1 = holder is some(held) and held.last > last
  var area = 0.0, perimeter = 0.0, left_open = 0.0
  for index, (from, _) in corners {
    (to, is_jump) = corners[(index + 1) % corners.size]
    area += (from.x - to.x) / across * (from.y + to.y) / 2.0 / up
    length = ((to.x - from.x) / across).hypot((to.y - from.y) / up)
    perimeter += length
    if is_jump { left_open += length }
  }

  width = 4.0 * area.abs() / perimeter
  (PlainLoop { first, last, closing: crossing.point, width, is_clockwise: area < 0.0 }, left_open)
}

fn PlainLoop.is_closed_in(self, crossing: Crossing) -> Bool {
  crossing.earlier.index < @first and @last <= crossing.later.index
}

fn PlainLoop.meets(self, crossing: Crossing) -> Bool {
  crossing.earlier.index < @last and @first <= crossing.later.index
}

// Returns none unless it's unbroken, and wide enough without the known loops inside it.
fn plain_loop(trail: Trail, crossing: Crossing, known: [PlainLoop]) -> PlainLoop? {
  for index in crossing.earlier.index + 1..crossing.later.index {
    if trail.readings[index].month.plus_months(1) != trail.readings[index + 1].month { return none }
  }

  (found, _) = plain_rest(trail, crossing, known.filter(each => each.is_closed_in(crossing)))
  if found.width >= 3.0 { found } else { none }
}

fn goes_round(trail: Trail, crossing: Crossing, others: [PlainLoop], share: F64) -> Bool {
  (rest, left_open) = plain_rest(trail, crossing, others)
  rest.width >= 3.0 and (left_open <= 3.0 or left_open <= share * rest.width)
}

fn plain_laps(trail: Trail, closings: [Crossing]) -> List<PlainLoop> {
  var laps = List<PlainLoop>()
  for crossing in closings.sorted_by(each => each.later.index) {
    lap = plain_loop(trail, crossing, []) else continue
    if laps.any(each => each.is_closed_in(crossing)) { continue }
    if goes_round(trail, crossing, laps, 1.0) {
      laps.push(lap)
    } else if laps.last_items(2) is [before, latest] {
      earlier = copy laps[..laps.size - 1]
      (skipped, overlap) = (lap.first - before.last - 1, before.last - latest.first + 1)
      if skipped.abs() <= overlap and goes_round(trail, crossing, earlier, 1.0) {
        laps = earlier + [lap]
      }
    }
  }

  laps
}

// Those with the fewest months come first, and then the earliest.
fn closings_of(trail: Trail) -> List<Crossing> {
  crossings_of(trail).sorted_by(each => (each.later.index - each.earlier.index, each.earlier.index))
}

fn plain_loops(trail: Trail) -> List<PlainLoop> {
  closings = closings_of(trail)
  laps = plain_laps(trail, closings)
  straddling = closings.filter(crossing => {
    plain_loop(trail, crossing, []) is not none
      and not laps.any(lap => lap.is_closed_in(crossing))
      and laps.count(lap => not goes_round(trail, crossing, [lap], 0.5)) >= 2
  })

  var known = List<PlainLoop>()
  for crossing in closings.filter(each => not straddling.has(each)) + straddling {
    found = plain_loop(trail, crossing, known) else continue
    if goes_round(trail, crossing, known, 1.0) { known.push(found) }
  }

  known.sorted_by(each => each.first)
}

fn expect_same(found: [Loop], wanted: [PlainLoop]) {
  expect found.map(each => (each.first, each.last, each.is_clockwise))
    == wanted.map(each => (each.first, each.last, each.is_clockwise))
  for index, each in found { expect each.width.is_near(wanted[index].width, 1e-6) }
}

// Returns how many loops there are.
fn expect_plain_loops(trail: Trail) -> Int {
  found = loops_of(trail)
  expect_same(found, plain_loops(trail))
  found.size
}

test "the loops and their widths match a plain version's" (seed: u32) {
  _ = expect_plain_loops(wander(seed, each(120, 200)))
}

test "those trails do have loops to compare" {
  expect List.filled_by(40, seed => expect_plain_loops(wander(u32(seed), 120))).sum() >= 40
}

// Adds up to 1.5% of jitter to offsets from a level market, which are shares of its figures.
fn jittered(edit rng: random.Rng, offsets: [(F64, F64)]) -> Trail {
  jitter = 0.005 + 0.01 * rng.float()
  through(offsets.map(((x, y)) => {
    (5000.0 * (1.0 + x + jitter * rng.normal()), 1000.0 * (1.0 + y + jitter * rng.normal()))
  }))
}

// Returns a circle that sets out from (0, 0) in any direction, and comes back a month after its
// end.
fn circle(edit rng: random.Rng, months: Int, radius: F64) -> List<(F64, F64)> {
  start = tau * rng.float()
  step = (if rng.chance(0.5) { tau } else { -tau }) / F64(months)
  List.filled_by(months - 1, month => {
    angle = start + step * F64(month + 1)
    (radius * (angle.cos() - start.cos()), radius * (angle.sin() - start.sin()))
  })
}

test "each trip from a level market is one loop, with its shortest closing that's wide enough" (
  seed: u32,
) {
  var rng = random.new(seed), offsets = List.filled(24, (0.0, 0.0)), middles = List<Int>()
  for _ in 0..each(1..=3) {
    (months, radius) = (rng.between(8, 30), 0.1 + 0.2 * rng.float())
    trip = circle(edit rng, months, radius)
    middles.push(offsets.size + trip.size / 2)
    offsets += trip + List.filled(rng.between(36, 60), (0.0, 0.0))
  }

  trail = jittered(edit rng, offsets)
  closings = closings_of(trail)
  wanted = middles.filter_map(middle => {
    for crossing in closings {
      held = middles.filter(each => crossing.earlier.index < each <= crossing.later.index)
      if held == [middle] and plain_loop(trail, crossing, []) is some(found) { return found }
    }

    none
  })

  expect_same(loops_of(trail), wanted)
}

test "whole laps of one track, between level years, are one loop each" (seed: u32) {
  var rng = random.new(seed)
  (laps, months, level) = (each(1..=5), rng.between(12, 40), List.filled(24, (0.0, 0.0)))
  lap = circle(edit rng, months, 0.3) + [(0.0, 0.0)]
  offsets = level + List.filled(laps, lap).join([]) + level
  expect loops_of(jittered(edit rng, offsets)).size == laps
}

test "a cycle that stops a third of the way round is one loop for each whole lap" {
  var rng = random.new(each(0..20))
  (laps, months, start) = (each(1..=5), rng.between(12, 40), tau * rng.float())
  offsets = List.filled_by(laps * months + months / 3 + 1, month => {
    angle = start + tau * F64(month) / F64(months)
    (0.3 * angle.cos(), 0.3 * angle.sin())
  })

  expect loops_of(jittered(edit rng, offsets)).size == laps
}

test "laps that retrace each other exactly are one loop each" {
  laps = each(1..=12)
  square: List<(Char, Int)> = [('E', 5), ('N', 5), ('W', 5), ('S', 5)]
  spans = spans_of(through(route(List.filled(laps, square).join([]))))
  expect spans.size == laps and spans.all(((first, last)) => last - first < 20)
}
