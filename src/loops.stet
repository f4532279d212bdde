// Separates large loops from jitter.
import time { YearMonth }
import ./crossings { Crossing }
import ./geometry { Point, distance }
import ./noise { Noise }
import ./trail { Trail }

// Pure noise often makes loops that are one or two ordinary changes wide, but hardly ever three.
pub const least_width = 3.0

// A loop that shares months with another is left open without them. These are how far, as shares of
// its width. On a circle, they're what a third of a lap and a sixth of one leave.
const most_opening = 1.0
const opening_in_step = 0.5

// A stretch of the trail between two passes through one point. `first` and `last` are the indexes
// of the readings in between, and `width` is in ordinary month-to-month changes, which `unit` has.
pub type Loop {
  pub readonly first: Size,
  pub readonly last: Size,
  pub readonly closing: Point,
  pub readonly width: F64,
  pub readonly is_clockwise: Bool,
  unit: Point,
}
  claim @width >= 3.0
  claim @first <= @last

pub fn Loop.outline(self, trail: Trail) -> List<Point> {
  [@closing] + trail.readings[@first..=@last].map(reading => reading.point())
}

pub fn Loop.months(self, trail: Trail) -> (YearMonth, YearMonth) {
  (trail.readings[@first].month, trail.readings[@last].month)
}

// No month is missing from the loop, or from the two segments that close it.
pub spec fn Loop.is_unbroken(self, trail: Trail) -> Bool {
  1 <= @first <= @last < trail.readings.size - 1
    and trail.readings[@first - 1].month.months_until(trail.readings[@last + 1].month)
      == @last - @first + 2
}

pub spec fn Loop.is_closed_by(self, crossing: Crossing) -> Bool {
  @first == crossing.earlier.index + 1
    and @last == crossing.later.index
    and identical(@closing, crossing.point)
}

pub spec fn Loop.shares_months_with(self, crossing: Crossing) -> Bool {
  @first <= crossing.later.index and crossing.earlier.index < @last
}

pub spec fn Loop.is_inside(self, other: Loop) -> Bool {
  other.first <= @first and @last <= other.last
}

fn Loop.is_within(self, first: Int, last: Int) -> Bool { first <= @first and @last <= last }

fn Loop.overlaps(self, first: Int, last: Int) -> Bool { @first <= last and first <= @last }

// Returns the width of the stretch that a crossing closes, if that's unbroken and at least three
// ordinary changes wide. This is the rule for a loop by itself, and only claims call it.
pub fn large_width(trail: Trail, crossing: Crossing, noise: Noise) -> F64? {
  (first, last) = (crossing.earlier.index + 1, crossing.later.index)
  readings = trail.readings
  if not (first <= last < readings.size - 1) { return none }
  if readings[first - 1].month.months_until(readings[last + 1].month) != last - first + 2 {
    return none
  }

  overall = noise.overall
  during = noise.between(first, last)
  at_start = noise.between(first - 12, first + 6)
  at_end = noise.between(last - 6, last + 12)
  outline = [crossing.point] + readings[first..=last].map(reading => reading.point())
  if signed_width(outline, overall).abs() < 3.0 { return none }
  width =
    signed_width(outline, overall.max(Point.zero().max(during).max(at_start).max(at_end))).abs()
  if width >= 3.0 { width } else { none }
}

// Returns the loops that are worth calling out, in date order.
pub fn find(trail: Trail, crossings: [Crossing], noise: Noise) -> List<Loop> {
  claim every each in result { each.is_unbroken(trail) }

  // A crossing closes each loop, and one with no other inside it has the width that the rule gives.
  claim every each in result {
    any crossing in crossings {
      each.is_closed_by(crossing)
        and if large_width(trail, crossing, noise) returns width {
          width == each.width or result.count(other => other.is_inside(each)) > 1
        }
    }
  }

  // No large loop is missed, unless it shares months with one that's called out.
  claim every crossing in crossings {
    if large_width(trail, crossing, noise) returns some(_) {
      any each in result { each.shares_months_with(crossing) }
    }
  }

  laps = find_laps(trail, crossings, noise)
  if laps.is_empty() { return [] }

  // Jitter can close one trip several times over, and the closing with the fewest months counts.
  // But one that runs from the middle of a lap to the middle of the next would take the place of
  // both.
  straddling = Set.of(crossings.filter(each => straddles(trail, each, noise, laps)).map(span_of))
  in_order = crossings.sorted_by(each => {
    (first, last) = span_of(each)
    (straddling.has((first, last)), last - first, first)
  })

  var loops = List<Loop>()
  for position, crossing in in_order {
    invariant every each in loops {
      any done in crossings {
        each.is_closed_by(done)
          and if large_width(trail, done, noise) returns width {
            width == each.width or loops.count(other => other.is_inside(each)) > 1
          }
      }
    }

    invariant every done in in_order[..position] {
      if large_width(trail, done, noise) returns some(_) {
        any each in loops { each.shares_months_with(done) }
      }
    }

    if judge(trail, crossing, noise, loops) is some(found) { loops.push(found) }
  }

  loops.sorted_by(each => each.first)
}

// Returns the indexes of the first and last readings in the stretch that a crossing closes.
fn span_of(crossing: Crossing) -> (Int, Int) { (crossing.earlier.index + 1, crossing.later.index) }

// Returns a closing for each time that the trail goes round, leaving out loops around other loops.
// They're taken in the order in which they close, which leaves the most months for the next.
fn find_laps(trail: Trail, crossings: [Crossing], noise: Noise) -> List<Loop> {
  claim every crossing in crossings {
    if large_width(trail, crossing, noise) returns some(_) { result.size > 0 }
  }

  var laps = List<Loop>()
  in_order = crossings.sorted_by(each => (each.later.index, -each.earlier.index))
  for position, crossing in in_order {
    invariant every done in in_order[..position] {
      if large_width(trail, done, noise) returns some(_) { laps.size > 0 }
    }

    (first, last) = span_of(crossing)
    if laps.any(lap => lap.is_within(first, last)) { continue }
    if judge(trail, crossing, noise, laps) is some(lap) {
      laps.push(lap)
    } else if follows_better(first, laps)
        and judge(trail, crossing, noise, laps[..laps.size - 1]) is some(lap) {
      laps[laps.size - 1] = lap
    }
  }

  laps
}

// Whether `first` is as near as the latest lap's start to the end of the lap before. If each lap
// began early, they'd creep backward until there was room for one too many.
fn follows_better(first: Int, laps: [Loop]) -> Bool {
  [before, latest] = laps.last_items(2) else return false
  due = before.last + 1
  (first - due).abs() <= due - latest.first
}

// Whether a crossing closes a loop that's made of large parts of two laps.
fn straddles(trail: Trail, crossing: Crossing, noise: Noise, laps: [Loop]) -> Bool {
  (first, last) = span_of(crossing)
  shared = laps.filter(lap => lap.overlaps(first, last))
  if shared.size < 2 or shared.any(lap => lap.is_within(first, last)) { return false }
  found = judge(trail, crossing, noise, []) else return false
  shared.count(lap => is_repeat(trail, found, [lap], opening_in_step)) >= 2
}

// Returns the loop that a crossing closes, if it's large and isn't one of the `known` ones.
fn judge(trail: Trail, crossing: Crossing, noise: Noise, known: [Loop]) -> Loop? {
  claim if result is some(found) { found.is_unbroken(trail) and found.is_closed_by(crossing) }
  claim if large_width(trail, crossing, noise) returns width and result is some(found) {
    width == found.width or any other in known { other.is_inside(found) }
  }

  claim if large_width(trail, crossing, noise) returns some(_) {
    result is not none or any each in known { each.shares_months_with(crossing) }
  }

  (first, last) = span_of(crossing)
  months = trail.readings[first - 1].month.months_until(trail.readings[last + 1].month)
  if first > last or months != last - first + 2 { return none }

  // A loop has to be large without the help of the known loops inside it.
  inside = known.filter(each => each.is_within(first, last))
  (outline, _) = outline_without(trail, first, last, crossing.point, inside)
  prove if inside.size > 0 { inside[0].shares_months_with(crossing) }
  prove if inside.size > 0 {
    any each in known { each.shares_months_with(crossing) }
  }

  prove if inside.size == 0 {
    identical(
      outline,
      [crossing.point] + trail.readings[first..=last].map(reading => reading.point()),
    )
  }

  if signed_width(outline, noise.overall).abs() < least_width { return none }

  unit = noise.overall.max(local_noise(noise, first, last))
  signed = signed_width(outline, unit)
  width = signed.abs()
  if not (width >= least_width) { return none }
  found = Loop { first, last, closing: crossing.point, width, is_clockwise: signed < 0.0, unit }
  if is_repeat(trail, found, known, most_opening) { none } else { found }
}

// Each of the `others` is cut off at its crossing, which the outline still passes through. If one
// overlaps another or either end, the outline has to jump there, so the jumps are returned too.
fn outline_without(
  trail: Trail,
  first: Int,
  last: Int,
  closing: Point,
  others: [Loop],
) -> (List<Point>, List<Point>) {
  claim if others.size == 0 and 0 <= first <= last < trail.readings.size {
    identical(result.0, [closing] + trail.readings[first..=last].map(reading => reading.point()))
  }

  var outline: List<Point> = [closing], jumps = List<Point>(), next = first
  for other in others.sorted_by(each => (each.first, -each.last)) {
    if other.last < next { continue }
    if other.first < next { jumps.push(other.closing - outline[outline.size - 1]) }
    for index in next..other.first { outline.push(trail.readings[index].point()) }
    outline.push(other.closing)
    next = other.last + 1
  }

  if next > last + 1 { jumps.push(closing - outline[outline.size - 1]) }
  for index in next..=last { outline.push(trail.readings[index].point()) }
  (outline, jumps)
}

// Noise changes as a job board grows, so a loop also has to beat the noise of its own time. That's
// the greatest of the noise during it, around its start and around its end.
fn local_noise(noise: Noise, first: Int, last: Int) -> Point {
  var greatest = Point.zero()
  for (from, to) in [(first, last), (first - 12, first + 6), (last - 6, last + 12)] {
    greatest = greatest.max(noise.between(from, to))
  }

  greatest
}

// A loop is new only if it still goes round without the months of the known ones. It doesn't matter
// how many those are, since a level market can spend years going nowhere. Half a lap is wide too,
// so what's left also has to come back to about where it began.
fn is_repeat(trail: Trail, found: Loop, known: [Loop], opening: F64) -> Bool {
  claim if result {
    any other in known { other.first <= found.last and found.first <= other.last }
  }

  others = known.filter(each => each.overlaps(found.first, found.last))
  if others.is_empty() { return false }
  (outline, jumps) = outline_without(trail, found.first, found.last, found.closing, others)
  width = signed_width(outline, found.unit).abs()
  left_open = jumps.map(jump => jump.over(found.unit).length()).sum()
  width < least_width or left_open > max(least_width, opening * width)
}

// Returns four times the area over the perimeter, with each measure counted in units of its noise.
// That's the diameter of a circle and the side of a square, but it's small for a sliver however
// long, and for a scribble, whose areas cancel. It's negative for a clockwise outline.
fn signed_width(outline: [Point], unit: Point) -> F64 {
  if unit.x == 0.0 or unit.y == 0.0 { return 0.0 }
  var twice_area = 0.0, perimeter = 0.0, previous = Point.zero()
  for point in outline[1..] {
    current = (point - outline[0]).over(unit)
    twice_area += previous.cross(current)
    perimeter += distance(previous, current)
    previous = current
  }

  if twice_area == 0.0 { return 0.0 }
  2.0 * twice_area / (perimeter + previous.length())
}
