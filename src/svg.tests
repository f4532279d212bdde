// These tests go from CSV to SVG, and judge the picture by the figures alone.
import random
import ./geometry { Line, Rect, distance }
import ./picture { Drawing, Element, drawing_of, elements_of, notes_in, number_in, subtitle_lines }
import ./samples { Move, scatter, walk, wander }
import ./series { Series }
import ./trail { Measure, Reading }
import ./input
import ./seasons

// Positions are written to a hundredth of a pixel.
const rounding = 0.02

type Moves = List<Move> where it.size <= 30

// A trail on a grid has ties and overlaps, and a wandering one has loops and dense tangles.
type Course = on_grid(Moves) | wandering(seed: u32)

fn Course.trail(self) -> Trail {
  match self {
    :on_grid(moves) => walk(moves)
    :wandering(seed) => wander(seed, 60)
  }
}

// The rows are written latest first.
fn drawn(trail: Trail, keeps_season: Bool = true) -> List<Element> {
  rows = trail.readings.reversed().map(each => "{each.month},{each.openings},{each.applicants}\n")
  read = input.read_history("month,openings,applicants\n" + rows.join(""), []) catch _ {
    panic("the rows are valid")
  }

  elements_of(
    render(chart.lay_out(Series.of(read.trail else panic("there are rows"), keeps_season)), "Title")
  )
}

fn is_next_month(trail: Trail, index: Int) -> Bool {
  trail.readings[index].month.plus_months(1) == trail.readings[index + 1].month
}

// Returns where a reader would look for a figure, going by the numbers along its axis.
fn place_by_ticks(elements: [Element], measure: Measure, figure: F64) -> F64 {
  (anchor, axis, baseline) = if measure is :applicants {
    ("middle", 0, 0.0)
  } else {
    ("end", 1, 4.0)
  }

  ticks = elements.filter(
    each => each.name == "text"
      and each.get("font-size") == "12"
      and each.get("text-anchor") == anchor
  )
  (low, high) = (ticks[0], ticks[ticks.size - 1])
  share = (figure - number_in(low.text)) / (number_in(high.text) - number_in(low.text))
  low.place().mix(high.place(), share).component(axis) - baseline
}

fn page_of(elements: [Element]) -> Rect {
  Rect.sized(vec2(0.0, 0.0), vec2(elements[0].number("width"), elements[0].number("height")))
}

test "each month has one dot, at its figures by the axes, and hollow just beside a gap" (
  course: Course,
  keeps_season: Bool,
) {
  reported = course.trail()
  plotted = if keeps_season { reported } else { seasons.adjust(reported) else reported }
  elements = drawn(reported, keeps_season)
  dots = drawing_of(elements, of_inset: false).dots
  expect dots.map(dot => dot.month) == reported.readings.map(each => month_text(each.month))
  for index, reading in plotted.readings {
    dot = dots[index]
    expect dot.at.x.is_near(place_by_ticks(elements, :applicants, reading.applicants), 0.05)
    expect dot.at.y.is_near(place_by_ticks(elements, :openings, reading.openings), 0.05)
    expect page_of(elements).has(dot.at)
    expect dot.is_hollow
      == ((index > 0 and not is_next_month(reported, index - 1))
        or (index + 1 < dots.size and not is_next_month(reported, index)))
  }
}

test "the axis that runs across is called Applicants, and the upright one Openings" {
  elements = drawn(walk([]))
  expect elements
      .filter(each => each.text == "Applicants")
      .map(each => each.get("transform").contains("rotate"))
    == [false]
  expect elements
      .filter(each => each.text == "Openings")
      .map(each => each.get("transform").contains("rotate"))
    == [true]
}

// A digit is 0.556 em wide in Helvetica and Arial, and a comma or a point half of that.
fn expect_whole_ticks(most_applicants: F64) {
  elements = drawn(samples.through([(0.0, 0.0), (most_applicants, 1.0)]))
  for tick in elements {
    if tick.get("font-size") != "12" or tick.get("text-anchor") != "middle" { continue }
    width = 12.0 * 0.278 * F64(tick.text.size + tick.text.bytes.count(c => c.is_digit()))
    expect width / 2.0 <= tick.place().x <= page_of(elements).high.x - width / 2.0
  }
}

test "100,000,000 at the end of the axis isn't cut off" { expect_whole_ticks(91_020_000.0) }

type Digits = Int where 1000 <= it <= 9999

test "the numbers along the bottom are on the page, however long they are" (digits: Digits) {
  expect_whole_ticks(F64.from_decimal(digits, each(-9, -3, 2, 5, 8, 11)))
}

test "the longest subtitle is whole and on the page, even the narrowest" {
  // A trail that goes mostly across gets the tallest plot, and small figures need little margin.
  elements = drawn(
    samples.through(List.filled_by(36, i => (F64(i % 2), F64(i) / 10.0))),
    keeps_season: false,
  )
  lines = subtitle_lines(elements)
  expect page_of(elements).high.x < 800.0
  expect lines.map(line => line.text).join(" ").ends_with("three times without a zero.")
  for line in lines {
    expect line.place().x + lettering.width(line.text, 14.0) < page_of(elements).high.x
  }
}

test "a subtitle that names a large market is whole, on the page and above the plot" {
  sectors = List.filled_by(40, i => "Health and Social Work {i}") + ["W".repeat(200)]
  columns = market.columns_of(sectors.map(sector => market.Choice.only(("sector", sector))))
  tall = samples.through(List.filled_by(36, i => (F64(i % 2), F64(i) / 10.0)))
  laid_out = chart.lay_out(Series.of(tall, keeps_season: false))
  elements = elements_of(render(laid_out, "Title", columns))
  lines = subtitle_lines(elements)
  expect lines
    .map(line => line.text)
    .join("")
    .replace(" ", "")
    .starts_with("For sector {sectors.join(" + ")}. Each dot is a month".replace(" ", ""))
  dots = drawing_of(elements, of_inset: false).dots
  for line in lines {
    expect line.place().x + lettering.width(line.text, 14.0) < page_of(elements).high.x
    expect dots.all(dot => line.place().y < dot.at.y < page_of(elements).high.y)
  }
}

// Returns the line that each pair of joined months should have, in date order.
fn joins_between(places: [Point], trail: Trail) -> List<Line> {
  var joins = List<Line>()
  for index in 0..places.size - 1 {
    if is_next_month(trail, index) {
      joins.push(Line { from: places[index], to: places[index + 1] })
    }
  }

  joins
}

fn lies_on(line: Line, join: Line) -> Bool {
  join.distance_to(line.from) < rounding and join.distance_to(line.to) < rounding
}

// Returns where two lines cross, unless they're too nearly parallel or touching to be sure.
fn plain_crossing(a: Line, b: Line) -> Point? {
  (r, s) = (a.to - a.from, b.to - b.from)
  if not a.crosses(b) or r.cross(s).abs() < 0.1 * r.length() * s.length() { return none }
  point = a.from + r * ((b.from - a.from).cross(s) / r.cross(s))
  if [a.from, a.to, b.from, b.to].any(end => distance(end, point) < 0.5) { none } else { point }
}

fn expect_traced(lines: [Line], joins: [Line], frame: Rect) {
  // Nothing is drawn but pieces of the joins, and no piece is drawn over a later one.
  var reached = 0
  for line in lines {
    while reached < joins.size and not lies_on(line, joins[reached]) { reached += 1 }
    expect reached < joins.size
    expect frame.grown(rounding).has(line.from) and frame.grown(rounding).has(line.to)
  }

  for position, join in joins {
    later = joins[position + 1..]
    own = lines.filter(line => lies_on(line, join))
    for step in 0..=10 {
      at = join.from.mix(join.to, F64(step) / 10.0)
      expect not frame.grown(-1.0).has(at)
        or own.any(line => line.distance_to(at) < 2.0 * rounding)
        or later.any(other => other.distance_to(at) < 8.0 + 2.0 * rounding)
    }

    // The earlier line stops far enough short for the bridge to be seen.
    sole = own.filter(line => joins.count(other => lies_on(line, other)) == 1)
    for point in later.filter_map(other => plain_crossing(join, other)) {
      expect sole.all(line => line.distance_to(point) > 3.0)
    }
  }
}

test "the line joins each dot to the next month's, and stops short only of a later stretch" (
  course: Course,
) {
  trail = course.trail()
  elements = drawn(trail)
  drawing = drawing_of(elements, of_inset: false)
  expect_traced(
    drawing.lines,
    joins_between(drawing.dots.map(dot => dot.at), trail),
    page_of(elements),
  )
}

test "a line that passes through an earlier month is drawn over that month's dot" {
  trail = samples.through([(0.0, 1.0), (1.0, 1.0), (2.0, 1.0), (1.0, 2.0), (1.0, 0.0)])
  elements = drawn(trail)
  dot = elements.find_where(each => each.text.starts_with("Feb 2000:")) else panic("it has a dot")
  line = elements.find_last_where(each => each.classes.has("line")) else panic("there's a line")
  expect dot < line
}

// Returns the key's color for each month from the first to the last, missing or not.
fn shades_of(trail: Trail) -> List<Text> {
  length = max(trail.first().month.months_until(trail.last().month), 1)
  List.filled_by(length + 1, month => marks.shade(F64(month) / F64(length)))
}

// A mark's color is its date by the key, and a line has the color of the month that it leads to. So
// a dot may only be on top of the line that leaves it, and of earlier ones.
test "no line, dot or arrow is drawn over a later stretch" (course: Course) {
  trail = course.trail()
  shades = shades_of(trail)
  elements = drawn(trail)
  for of_inset in [false, true] {
    var latest = 0
    for mark in elements.filter(each => each.classes.has("inset") == of_inset) {
      kind = mark.classes.last() else continue
      if kind is not "line" | "month" | "arrow" { continue }
      color = mark.get(if kind == "arrow" { "fill" } else { "stroke" })
      month = shades.find(color) else panic("its color is on the key")
      expect month + Int(kind == "month") >= latest
      latest = max(latest, month)
    }
  }
}

// Each label has a ring on its month's dot, and is beside that dot or has a leader to it.
fn expect_labels_point_to_their_months(drawing: Drawing, page: Rect) {
  dated = drawing.labels.filter(label => not label.heading.starts_with("Loop"))
  expect drawing.rings.size == dated.size
  for position, label in dated {
    dot = drawing.dots.first_where(each => each.month == label.heading) else panic("it has a dot")
    expect drawing.rings[position] == dot.at
    expect page.has(label.box.low) and page.has(label.box.high)
    expect distance(label.box.nearest(dot.at), dot.at) < 14.0
      or drawing.leaders.any(
        leader => distance(leader.from, dot.at) < 5.0 and label.box.grown(4.0).has(leader.to)
      )
  }

  for position, label in drawing.labels {
    expect not drawing.labels[..position].any(other => other.box.overlaps(label.box))
  }
}

// Returns lines such as "Mar 2000: most openings (tied)".
fn roles_in(readings: [Reading]) -> List<Text> {
  var roles: List<Text> = [
    "{month_text(readings[0].month)}: first month",
    "{month_text(readings[readings.size - 1].month)}: last month",
  ]

  for (measure, noun) in [(Measure.openings, "openings"), (:applicants, "applicants")] {
    for (word, sign) in [("fewest", 1.0), ("most", -1.0)] {
      ranked = readings.sorted_by(each => sign * each.amount(measure))
      is_tied = ranked.size > 1 and ranked[1].amount(measure) == ranked[0].amount(measure)
      roles.push(
        "{month_text(ranked[0].month)}: {word} {noun}{if is_tied { " (tied)" } else { "" }}"
      )
    }
  }

  roles.sorted()
}

test "the first, last and extreme months are named with their roles, and no other month is" (
  course: Course,
  keeps_season: Bool,
) {
  reported = course.trail()
  plotted = if keeps_season { reported } else { seasons.adjust(reported) else reported }
  elements = drawn(reported, keeps_season)
  drawing = drawing_of(elements, of_inset: false)
  expect_labels_point_to_their_months(drawing, page_of(elements))
  shown = drawing.labels
    .filter(label => not label.heading.starts_with("Loop"))
    .flat_map(label => label.details.map(role => "{label.heading}: {role}"))
  expect shown.sorted() == roles_in(plotted.readings)
}

// Whether a reader would lose a leader in the line, or follow it to another month's dot. A dot is
// 2.4 pixels in radius, and a leader that crosses the line at 20 degrees is on it for under 9.
fn is_misleading(leader: Line, own: Point, drawing: Drawing) -> Bool {
  steps = distance(leader.from, leader.to).to_int_clamped(1, 1000)
  points = List.filled_by(steps + 1, step => leader.from.mix(leader.to, F64(step) / F64(steps)))
  drawing.dots.any(dot => distance(dot.at, own) > 4.8 and leader.distance_to(dot.at) < 2.4)
    or drawing.lines.any(line => points.count(point => line.distance_to(point) < 1.5) > 10)
}

// Returns the first, last and extreme months whose leaders mislead.
fn misleading_labels(drawing: Drawing) -> List<Text> {
  drawing.labels
    .filter(label => {
      dot = drawing.dots.first_where(each => each.month == label.heading) else return false
      label.details.size > 0 and drawing.leaders.any(leader => {
        distance(leader.from, dot.at) < 5.0
          and label.box.grown(4.0).has(leader.to)
          and is_misleading(leader, dot.at, drawing)
      })
    })
    .map(label => label.heading)
}

test "a label whose room another could take still plainly points at its own dot" {
  applicants = [8, 8, 1, 6, 9, 6, 9, 0, 0, 8, 0, 2, 0]
  openings = [3, 4, 0, 2, 0, 2, 1, 0, 3, 1, 0, 0, 3]
  trail = samples.through(List.filled_by(13, i => (F64(applicants[i]), F64(openings[i]))))
  drawing = drawing_of(drawn(trail), of_inset: false)
  expect misleading_labels(drawing).is_empty()

  august = drawing.labels.first_where(each => each.heading == "Aug 2000") else panic("it's labeled")
  nearest = drawing.dots.min_by(dot => distance(august.box.nearest(dot.at), dot.at))
  expect august.details == ["fewest applicants (tied)"] and nearest?.month == "Aug 2000"
}

// A single-digit board has many months in line, and so does one with a month far from the rest.
// These are short enough that there's always room.
test "no leader of a first, last or extreme month runs along the line or through a dot" (
  seed: u32,
) {
  var rng = random.new(seed)
  var points = List.filled_by(rng.between(6, 16), _ => (F64(rng.below(10)), F64(rng.below(5))))
  if each(false, true) {
    points[points.size / 2] = (F64(rng.below(60)), F64(rng.below(30)))
  }

  expect misleading_labels(drawing_of(drawn(samples.through(points)), of_inset: false)).is_empty()
}

test "the inset shows the months, the line and the bridges that are in its square" (
  course: Course,
) {
  trail = course.trail()
  inset = chart.lay_out(Series.of(trail, keeps_season: true)).inset else return
  elements = drawn(trail)
  border = elements.last_where(each => each.classes.has("inset")) else panic("the inset is drawn")
  (box, source) = (Rect.around(border.corners()[..4]), Rect.around(border.corners()[4..]))
  expect distance(source.low, border.origin + inset.source.low) < rounding
  expect distance(source.high, border.origin + inset.source.high) < rounding
  expect page_of(elements).has(box.low) and page_of(elements).has(box.high)

  // The main plot's dots are rounded too coarsely to enlarge, so these come from the layout.
  frame = Rect { ..box, low: vec2(box.low.x, box.high.y - box.size().x) }
  places = trail.readings.map(each => border.origin + inset.panel.view.place(each))
  drawing = drawing_of(elements, of_inset: true)
  for index, place in places {
    dots = drawing.dots.filter(dot => dot.month == month_text(trail.readings[index].month))
    expect dots.all(dot => distance(dot.at, place) < rounding and frame.grown(rounding).has(dot.at))
    expect dots.size == 1 or not frame.grown(-rounding).has(place)
  }

  expect_traced(drawing.lines, joins_between(places, trail), frame)
  expect_labels_point_to_their_months(drawing, frame)
  expect not drawing_of(elements, of_inset: false).labels.any(label => label.box.overlaps(box))
}

// Whether any of the inset's line shows in this box. Solid white hides what was drawn before it.
fn shows_line(elements: [Element], box: Rect) -> Bool {
  var shows = false
  for each in elements.filter(each => each.classes.has("inset") and each.name == "path") {
    if each.classes.has("line") {
      shows = shows or box.touches(each.line())
    } else if each.get("fill") == "white" and each.get("fill-opacity") == "" {
      white = Rect.around(each.corners())
      if white.has(box.low) and white.has(box.high) { shows = false }
    }
  }

  shows
}

test "every inset has a date that can be read, or has no dot and a note on its lines" (seed: u32) {
  trail = scatter(seed, each(14, 30, 60))
  elements = drawn(trail)
  (drawing, notes) = (drawing_of(elements, of_inset: true), notes_in(elements))
  lines = elements.filter(each => each.classes.has("inset") and each.classes.has("line"))
  if not elements.any(each => each.classes.has("inset")) {
    expect not notes.contains("inset")
  } else if drawing.dots.is_empty() {
    // A line has the color of the month that it leads to.
    shades = shades_of(trail)
    ends = lines.map(line => shades.find(line.get("stroke")) else panic("it's on the key")).sorted()
    (from, to) = (samples.month_at(ends[0] - 1), samples.month_at(ends[ends.size - 1]))
    expect notes.contains("The inset shows lines from {month_text(from)} to {month_text(to)}.")
  } else {
    expect drawing.labels.size > 0 and not notes.contains("inset")
    expect_labels_point_to_their_months(drawing, page_of(elements))
    for label in drawing.labels {
      expect not shows_line(elements, label.box)
      if drawing.lines.any(line => label.box.touches(line)) {
        expect drawing.labels.map(each => each.heading) == [drawing.dots[0].month]
      }
    }
  }
}

test "each loop is shaded through its own months, and listed with them" (seed: u32) {
  trail = wander(seed, 90)
  found = chart.lay_out(Series.of(trail, keeps_season: true)).loops
  elements = drawn(trail)
  drawing = drawing_of(elements, of_inset: false)
  shaded = elements.filter(each => each.classes.has("loop"))
  notes = notes_in(elements)
  expect shaded.size == found.size and notes.count("times as wide") == found.size
  for position, each in found {
    dots = drawing.dots[each.first..=each.last]
    corners = shaded[position].corners()
    expect corners[1..] == dots.map(dot => dot.at)
    for before in [each.first - 1, each.last] {
      join = Line { from: drawing.dots[before].at, to: drawing.dots[before + 1].at }
      expect join.distance_to(corners[0]) < rounding
    }

    // On the page y grows downward, so it's a clockwise outline whose area is positive.
    area =
      List.filled_by(corners.size, i => corners[i].cross(corners[(i + 1) % corners.size])).sum()
    name = if found.size == 1 { "Loop" } else { "Loop {position + 1}" }
    period = "{dots[0].month} to {dots[dots.size - 1].month}"
    turning = if area > 0.0 { "clockwise" } else { "counterclockwise" }
    expect notes.contains("{name}: {period}, {turning}, about {each.width.round()} times as wide")
    expect drawing.labels.all(
      label => label.heading != name or label.details.all(detail => detail == period)
    )
  }
}

test "the notes say that a break can hide a loop just if the line has one" (course: Course) {
  trail = course.trail()
  elements = drawn(trail)
  notes = notes_in(elements)
  has_break = trail.first().month.months_until(trail.last().month) >= trail.readings.size
  has_verdict =
    notes.contains("crosses itself") and not elements.any(each => each.classes.has("loop"))
  expect notes.ends_with(". No loop is called out across a break.") == has_break
  expect notes.contains("break") == has_break
  expect notes.contains("No unbroken loop stands out from the month-to-month noise.")
    == (has_verdict and has_break)
  expect notes.contains("No loop stands out from the month-to-month noise.")
    == (has_verdict and not has_break)
}
