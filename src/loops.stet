// Separates large loops from jitter.
import time { YearMonth }
import ./crossings { Crossing }
import ./geometry { Point, distance }
import ./noise { Noise }
import ./trail { Trail }

// Pure noise often makes loops that are one or two ordinary changes wide, but hardly ever three.
pub const least_width = 3.0

// A stretch of the trail between two passes through one point. `first` and `last` are the indexes
// of the readings in between, and `width` is in ordinary month-to-month changes.
pub type Loop {
  pub readonly first: Size,
  pub readonly last: Size,
  pub readonly closing: Point,
  pub readonly width: F64,
  pub readonly is_clockwise: Bool,
}
  claim @width >= 3.0
  claim @first <= @last

pub fn Loop.outline(self, trail: Trail) -> List<Point> {
  [@closing] + trail.readings[@first..=@last].map(reading => reading.point())
}

pub fn Loop.months(self, trail: Trail) -> (YearMonth, YearMonth) {
  (trail.readings[@first].month, trail.readings[@last].month)
}

// No month is missing from the loop, or from the two segments that close it.
pub spec fn Loop.is_unbroken(self, trail: Trail) -> Bool {
  1 <= @first <= @last < trail.readings.size - 1
    and trail.readings[@first - 1].month.months_until(trail.readings[@last + 1].month)
      == @last - @first + 2
}

pub spec fn Loop.is_closed_by(self, crossing: Crossing) -> Bool {
  @first == crossing.earlier.index + 1
    and @last == crossing.later.index
    and identical(@closing, crossing.point)
}

pub spec fn Loop.shares_months_with(self, crossing: Crossing) -> Bool {
  @first <= crossing.later.index and crossing.earlier.index < @last
}

pub spec fn Loop.is_inside(self, other: Loop) -> Bool {
  other.first <= @first and @last <= other.last
}

// Returns the width of the stretch that a crossing closes, if that's unbroken and at least three
// ordinary changes wide. This is the rule for a loop by itself, and only claims call it.
pub fn large_width(trail: Trail, crossing: Crossing, noise: Noise) -> F64? {
  (first, last) = (crossing.earlier.index + 1, crossing.later.index)
  readings = trail.readings
  if not (first <= last < readings.size - 1) { return none }
  if readings[first - 1].month.months_until(readings[last + 1].month) != last - first + 2 {
    return none
  }

  overall = noise.overall()
  during = noise.between(first, last)
  at_start = noise.between(first - 12, first + 6)
  at_end = noise.between(last - 6, last + 12)
  outline = [crossing.point] + readings[first..=last].map(reading => reading.point())
  if signed_width(outline, overall).abs() < 3.0 { return none }
  width =
    signed_width(outline, overall.max(Point.zero().max(during).max(at_start).max(at_end))).abs()
  if width >= 3.0 { width } else { none }
}

// Returns the loops that are worth calling out, in date order.
pub fn find(trail: Trail, crossings: [Crossing], noise: Noise) -> List<Loop> {
  claim every each in result { each.is_unbroken(trail) }

  // A crossing closes each loop, and one with no other inside it has the width that the rule gives.
  claim every each in result {
    any crossing in crossings {
      each.is_closed_by(crossing)
        and if large_width(trail, crossing, noise) returns width {
          width == each.width or result.count(other => other.is_inside(each)) > 1
        }
    }
  }

  // No large loop is missed, unless it shares months with one that's called out.
  claim every crossing in crossings {
    if large_width(trail, crossing, noise) returns some(_) {
      any each in result { each.shares_months_with(crossing) }
    }
  }

  overall = noise.overall()
  var loops = List<Loop>()

  // Jitter can close one loop several times over. The first closing counts, by the shortest way
  // round.
  in_order = crossings.sorted_by(each => (each.later.index, -each.earlier.index))
  for position, crossing in in_order {
    invariant every each in loops {
      any done in crossings {
        each.is_closed_by(done)
          and if large_width(trail, done, noise) returns width {
            width == each.width or loops.count(other => other.is_inside(each)) > 1
          }
      }
    }

    invariant every done in in_order[..position] {
      if large_width(trail, done, noise) returns some(_) {
        any each in loops { each.shares_months_with(done) }
      }
    }

    if judge(trail, crossing, noise, overall, loops) is some(found) { loops.push(found) }
  }

  loops.sorted_by(each => each.first)
}

// Returns the loop that a crossing closes, if it's large and isn't one of the `known` ones.
fn judge(trail: Trail, crossing: Crossing, noise: Noise, overall: Point, known: [Loop]) -> Loop? {
  proved require identical(overall, noise.overall())
  claim if result is some(found) { found.is_unbroken(trail) and found.is_closed_by(crossing) }
  claim if large_width(trail, crossing, noise) returns width and result is some(found) {
    width == found.width or any other in known { other.is_inside(found) }
  }

  claim if large_width(trail, crossing, noise) returns some(_) {
    result is not none or any each in known { each.shares_months_with(crossing) }
  }

  (first, last) = (crossing.earlier.index + 1, crossing.later.index)
  months = trail.readings[first - 1].month.months_until(trail.readings[last + 1].month)
  if first > last or months != last - first + 2 { return none }

  // A loop has to be large without the help of the known loops inside it.
  inside = known.filter(each => first <= each.first and each.last <= last)
  outline = outline_without(trail, crossing, inside)
  prove if inside.size > 0 { inside[0].shares_months_with(crossing) }
  prove if inside.size > 0 {
    any each in known { each.shares_months_with(crossing) }
  }

  prove if inside.size == 0 {
    identical(
      outline,
      [crossing.point] + trail.readings[first..=last].map(reading => reading.point()),
    )
  }

  if signed_width(outline, overall).abs() < least_width { return none }

  signed = signed_width(outline, overall.max(local_noise(noise, first, last)))
  width = signed.abs()
  if not (width >= least_width) { return none }
  found = Loop { first, last, closing: crossing.point, width, is_clockwise: signed < 0.0 }
  if is_repeat(found, known) { none } else { found }
}

// Each loop inside is cut off at its crossing, which the outline still passes through.
fn outline_without(trail: Trail, crossing: Crossing, inside: [Loop]) -> List<Point> {
  spec first = crossing.earlier.index + 1
  spec last = crossing.later.index
  claim if inside.size == 0 and first <= last < trail.readings.size {
    identical(
      result,
      [crossing.point] + trail.readings[first..=last].map(reading => reading.point()),
    )
  }

  var outline: List<Point> = [crossing.point], next = crossing.earlier.index + 1
  for inner in inside.sorted_by(each => each.first) {
    for index in next..inner.first { outline.push(trail.readings[index].point()) }
    if inner.first >= next { outline.push(inner.closing) }
    next = max(next, inner.last + 1)
  }

  for index in next..=crossing.later.index { outline.push(trail.readings[index].point()) }
  outline
}

// Noise changes as a job board grows, so a loop also has to beat the noise of its own time. That's
// the greatest of the noise during it, around its start and around its end.
fn local_noise(noise: Noise, first: Int, last: Int) -> Point {
  var greatest = Point.zero()
  for (from, to) in [(first, last), (first - 12, first + 6), (last - 6, last + 12)] {
    greatest = greatest.max(noise.between(from, to))
  }

  greatest
}

// A trail that circles twice crosses its own track all along the way, and each crossing closes some
// lap. One that takes over a third of its months from known loops is only new if it's much wider.
fn is_repeat(found: Loop, known: [Loop]) -> Bool {
  claim if result {
    any other in known { other.first <= found.last and found.first <= other.last }
  }

  var shared = Set<Int>(), widest = 0.0
  for other in known {
    (first, last) = (max(other.first, found.first), min(other.last, found.last))
    if first > last { continue }
    for index in first..=last { shared.add(index) }
    widest = max(widest, other.width)
  }

  3 * shared.size > found.last - found.first + 1 and found.width < 2.0 * widest
}

// Returns four times the area over the perimeter, with each measure counted in units of its noise.
// That's the diameter of a circle and the side of a square, but it's small for a sliver however
// long, and for a scribble, whose areas cancel. It's negative for a clockwise outline.
fn signed_width(outline: [Point], unit: Point) -> F64 {
  if unit.x == 0.0 or unit.y == 0.0 { return 0.0 }
  var twice_area = 0.0, perimeter = 0.0, previous = Point.zero()
  for point in outline[1..] {
    current = (point - outline[0]).over(unit)
    twice_area += previous.cross(current)
    perimeter += distance(previous, current)
    previous = current
  }

  if twice_area == 0.0 { return 0.0 }
  2.0 * twice_area / (perimeter + previous.length())
}
