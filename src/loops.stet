// Separates large loops from jitter.
//
// Each crossing makes a *closing*, which is the months between the trail's two passes through that
// point. Jitter can close one trip round many times over, and just one of those closings should be
// its loop. So `find` tries the closings in turn, and keeps each that's wide enough unless it's a
// *repeat*, which doesn't go round without the months of the loops that it has already kept.
//
// The order of the closings therefore decides which one dates a trip. Those with the fewest months
// come first, except where that would miscount the *laps* of a cycle. laps.stet works out that
// order, and nothing else, so a lap is called out by the same test as any other loop.
part laps

import time { YearMonth }
import ./crossings { Crossing }
import ./geometry { Point, distance }
import ./noise { Noise }
import ./trail { Trail }

// Pure noise often makes loops that are one or two ordinary changes wide, but hardly ever three.
pub const least_width = 3.0

// A loop that shares months with another is left open without them, so its outline has to jump. A
// new loop may jump by this share of its width, which is what a third of a circle leaves.
const longest_jump = 1.0

// A stretch of the trail between two passes through one point. `first` and `last` are the indexes
// of the readings in between, and `width` is in ordinary month-to-month changes, which `unit` has.
pub type Loop {
  pub readonly first: Size,
  pub readonly last: Size,
  pub readonly closing: Point,
  pub readonly width: F64,
  pub readonly is_clockwise: Bool,
  unit: Point,
}
  claim @width >= 3.0
  claim @first <= @last

pub fn Loop.outline(self, trail: Trail) -> List<Point> {
  [@closing] + trail.readings[@first..=@last].map(reading => reading.point())
}

pub fn Loop.months(self, trail: Trail) -> (YearMonth, YearMonth) {
  (trail.readings[@first].month, trail.readings[@last].month)
}

// No month is missing from the loop, or from the two segments that close it.
pub spec fn Loop.is_unbroken(self, trail: Trail) -> Bool {
  1 <= @first <= @last < trail.readings.size - 1
    and trail.readings[@first - 1].month.months_until(trail.readings[@last + 1].month)
      == @last - @first + 2
}

pub spec fn Loop.is_closed_by(self, crossing: Crossing) -> Bool {
  @first == crossing.earlier.index + 1
    and @last == crossing.later.index
    and identical(@closing, crossing.point)
}

pub spec fn Loop.shares_months_with(self, crossing: Crossing) -> Bool {
  @first <= crossing.later.index and crossing.earlier.index < @last
}

pub spec fn Loop.is_inside(self, other: Loop) -> Bool {
  other.first <= @first and @last <= other.last
}

fn Loop.is_within(self, first: Int, last: Int) -> Bool { first <= @first and @last <= last }

fn Loop.overlaps(self, first: Int, last: Int) -> Bool { @first <= last and first <= @last }

// Returns the width of the stretch that a crossing closes, if that's unbroken and at least three
// ordinary changes wide. This is the rule for a loop by itself, and only claims call it.
pub fn large_width(trail: Trail, crossing: Crossing, noise: Noise) -> F64? {
  (first, last) = (crossing.earlier.index + 1, crossing.later.index)
  readings = trail.readings
  if not (first <= last < readings.size - 1) { return none }
  if readings[first - 1].month.months_until(readings[last + 1].month) != last - first + 2 {
    return none
  }

  overall = noise.overall
  during = noise.between(first, last)
  at_start = noise.between(first - 12, first + 6)
  at_end = noise.between(last - 6, last + 12)
  outline = [crossing.point] + readings[first..=last].map(reading => reading.point())
  if signed_width(outline, overall).abs() < 3.0 { return none }
  width =
    signed_width(outline, overall.max(Point.zero().max(during).max(at_start).max(at_end))).abs()
  if width >= 3.0 { width } else { none }
}

// Returns the loops that are worth calling out, in date order.
pub fn find(trail: Trail, crossings: [Crossing], noise: Noise) -> List<Loop> {
  claim every each in result { each.is_unbroken(trail) }

  // A crossing closes each loop, and one with no other inside it has the width that the rule gives.
  claim every each in result {
    any crossing in crossings {
      each.is_closed_by(crossing)
        and if large_width(trail, crossing, noise) returns width {
          width == each.width or result.count(other => other.is_inside(each)) > 1
        }
    }
  }

  // No large loop is missed, unless it shares months with one that's called out.
  claim every crossing in crossings {
    if large_width(trail, crossing, noise) returns some(_) {
      any each in result { each.shares_months_with(crossing) }
    }
  }

  in_order = order_to_try(trail, crossings, noise)
  var loops = List<Loop>()
  for position, crossing in in_order {
    invariant every each in loops {
      any done in crossings {
        each.is_closed_by(done)
          and if large_width(trail, done, noise) returns width {
            width == each.width or loops.count(other => other.is_inside(each)) > 1
          }
      }
    }

    invariant every done in in_order[..position] {
      if large_width(trail, done, noise) returns some(_) {
        any each in loops { each.shares_months_with(done) }
      }
    }

    if new_loop(trail, crossing, noise, loops) is some(found) { loops.push(found) }
  }

  loops.sorted_by(each => each.first)
}

// Returns the indexes of the first and last readings in the stretch that a crossing closes.
fn span_of(crossing: Crossing) -> (Int, Int) { (crossing.earlier.index + 1, crossing.later.index) }

// Returns the loop that a crossing closes, if it's wide enough and no repeat of the `known` ones.
fn new_loop(trail: Trail, crossing: Crossing, noise: Noise, known: [Loop]) -> Loop? {
  claim if result is some(found) { found.is_unbroken(trail) and found.is_closed_by(crossing) }
  claim if large_width(trail, crossing, noise) returns width and result is some(found) {
    width == found.width or any other in known { other.is_inside(found) }
  }

  claim if large_width(trail, crossing, noise) returns some(_) {
    result is not none or any each in known { each.shares_months_with(crossing) }
  }

  found = try wide_loop(trail, crossing, noise, known)
  if is_repeat(trail, found, known, longest_jump) { none } else { found }
}

// Returns the loop that a crossing closes, if it's unbroken, and is wide enough without the help of
// any `known` loops inside it.
fn wide_loop(trail: Trail, crossing: Crossing, noise: Noise, known: [Loop]) -> Loop? {
  claim if result is some(found) { found.is_unbroken(trail) and found.is_closed_by(crossing) }
  claim if large_width(trail, crossing, noise) returns some(_) {
    result is not none or any each in known { each.shares_months_with(crossing) }
  }

  (first, last) = span_of(crossing)
  months = trail.readings[first - 1].month.months_until(trail.readings[last + 1].month)
  if first > last or months != last - first + 2 { return none }

  inside = known.filter(each => each.is_within(first, last))
  outline = remainder(trail, first, last, crossing.point, inside).outline
  prove if inside.size > 0 {
    any each in known { each.shares_months_with(crossing) }
  }

  if signed_width(outline, noise.overall).abs() < least_width { return none }

  unit = noise.overall.max(local_noise(noise, first, last))
  signed = signed_width(outline, unit)
  width = signed.abs()
  if not (width >= least_width) { return none }
  Loop { first, last, closing: crossing.point, width, is_clockwise: signed < 0.0, unit }
}

// What's left of a closing once other loops are cut out of it. Each is cut off at its crossing,
// which the outline still passes through. If one overlaps another or either end, the outline has to
// jump there, and `jumps` has those steps.
data Remainder { outline: List<Point>, jumps: List<Point> }

fn remainder(trail: Trail, first: Int, last: Int, closing: Point, others: [Loop]) -> Remainder {
  claim if others.size == 0 and 0 <= first <= last < trail.readings.size {
    identical(
      result.outline,
      [closing] + trail.readings[first..=last].map(reading => reading.point()),
    )
  }

  var outline: List<Point> = [closing], jumps = List<Point>(), next = first
  for other in others.sorted_by(each => (each.first, -each.last)) {
    if other.last < next { continue }
    if other.first < next { jumps.push(other.closing - outline[outline.size - 1]) }
    for index in next..other.first { outline.push(trail.readings[index].point()) }
    outline.push(other.closing)
    next = other.last + 1
  }

  if next > last + 1 { jumps.push(closing - outline[outline.size - 1]) }
  for index in next..=last { outline.push(trail.readings[index].point()) }
  Remainder { outline, jumps }
}

// Noise changes as a job board grows, so a loop also has to beat the noise of its own time. That's
// the greatest of the noise during it, around its start and around its end.
fn local_noise(noise: Noise, first: Int, last: Int) -> Point {
  var greatest = Point.zero()
  for (from, to) in [(first, last), (first - 12, first + 6), (last - 6, last + 12)] {
    greatest = greatest.max(noise.between(from, to))
  }

  greatest
}

// A loop is new only if it still goes round without the months of the known ones. It doesn't matter
// how many those are, since a level market can spend years going nowhere. Half a lap is wide too,
// so what's left also has to come back to about where it began: its jumps may add up to just
// `jump_share` of its width, or to the width of the smallest loop.
fn is_repeat(trail: Trail, found: Loop, known: [Loop], jump_share: F64) -> Bool {
  claim if result {
    any other in known { other.first <= found.last and found.first <= other.last }
  }

  others = known.filter(each => each.overlaps(found.first, found.last))
  if others.is_empty() { return false }
  Remainder { outline, jumps } = remainder(trail, found.first, found.last, found.closing, others)
  width = signed_width(outline, found.unit).abs()
  left_open = jumps.map(jump => jump.over(found.unit).length()).sum()
  width < least_width or left_open > max(least_width, jump_share * width)
}

// Returns four times the area over the perimeter, with each measure counted in units of its noise.
// That's the diameter of a circle and the side of a square, but it's small for a sliver however
// long, and for a scribble, whose areas cancel. It's negative for a clockwise outline.
fn signed_width(outline: [Point], unit: Point) -> F64 {
  if unit.x == 0.0 or unit.y == 0.0 { return 0.0 }
  var twice_area = 0.0, perimeter = 0.0, previous = Point.zero()
  for point in outline[1..] {
    current = (point - outline[0]).over(unit)
    twice_area += previous.cross(current)
    perimeter += distance(previous, current)
    previous = current
  }

  if twice_area == 0.0 { return 0.0 }
  2.0 * twice_area / (perimeter + previous.length())
}
