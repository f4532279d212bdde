import random
import ./samples { Move, knot, scatter, through, walk, wander }
import ./geometry
import ./trail { Period }

fn chart_of(trail: Trail, keeps_season: Bool) -> Chart { lay_out(Series.of(trail, keeps_season)) }

fn words_of(chart: Chart) -> List<Text> {
  chart.plot.labels.map(label => "{label.request.heading}: {label.request.details.join(", ")}")
}

test "the first, last and extreme months are labeled with their roles" {
  trail = through([(5.0, 5.0), (9.0, 1.0), (4.0, 8.0), (1.0, 7.0), (2.0, 8.0)])
  expect words_of(chart_of(trail, keeps_season: true)) == [
    "Jan 2000: first month",
    "May 2000: last month",
    "Mar 2000: most openings (tied)",
    "Feb 2000: fewest openings, most applicants",
    "Apr 2000: fewest applicants",
  ]
}

test "a turn gets a date, and so does a January that's far from other labels" {
  trail = through(List.filled_by(41, i => (F64(i + min(i, 20) * 4), F64(i + max(i - 20, 0) * 4))))
  expect words_of(chart_of(trail, keeps_season: true))[2..]
    == ["Sep 2001: ", "Jan 2001: ", "Jan 2002: ", "Jan 2003: "]
}

test "a short trail has a date on every month" {
  trail = through([(0.0, 0.0), (1.0, 3.0), (2.0, 1.0), (3.0, 4.0), (4.0, 2.0)])
  expect chart_of(trail, keeps_season: true).plot.labels.size == 5
}

test "a single month has every role" {
  [label] = chart_of(through([(0.0, 3.0)]), keeps_season: false).plot.labels else panic("one label")
  expect label.request.details.size == 6
}

type Months = Int where 1 <= it <= 30
type Level = Int where 1 <= it <= 5000

test "one lasting rise or fall is plotted as it happened, in a history of any length" (
  before: Months,
  after: Months,
  level: Level,
) {
  points = List.filled(before, (1000.0, F64(level))) + List.filled(after, (F64(level), 1000.0))
  for index, reading in chart_of(through(points), keeps_season: false).trail.readings {
    expect (reading.applicants / points[index].0).is_near(1.0, 0.001)
    expect (reading.openings / points[index].1).is_near(1.0, 0.001)
  }
}

test "one lasting rise or fall is plotted as it happened, after any stretch of zeros" (
  zeros: Months,
  before: Months,
  after: Months,
  level: Level,
) {
  points = List.filled(zeros, each((0.0, 1000.0), (1000.0, 0.0), (0.0, 0.0)))
    + List.filled(before, (1000.0, 1000.0))
    + List.filled(after, (F64(level), F64(level)))
  for index, reading in chart_of(through(points), keeps_season: false).trail.readings {
    expect reading.applicants.is_near(points[index].0, 0.001 * points[index].0)
    expect reading.openings.is_near(points[index].1, 0.001 * points[index].1)
  }
}

test "a small board that only ever gains or loses one has no loop" {
  applicants = "000111100011111000001111000111110000"
  openings = "000001111000011111000011110001111100"
  points = List.filled_by(36, i => (F64(applicants[i] - '0' + 20), F64(openings[i] - '0' + 4)))
  expect chart_of(through(points), keeps_season: each(true, false)).loops.is_empty()
}

// Returns five years of a figure that's often the same as last month's, but for its season.
fn flicker(edit rng: random.Rng, step: Int, has_season: Bool) -> List<F64> {
  season = List.filled_by(12, _ => if has_season { step * rng.below(5) } else { 0 })
  var is_high = false, extra = 0
  List.filled_by(60, month => {
    if rng.chance(0.2) { (is_high, extra) = (not is_high, rng.below(1 + step / 10)) }
    F64(step * (20 + Int(is_high)) + extra + season[month % 12])
  })
}

test "figures that only flicker between two levels have no loop, adjusted or not" (seed: u64) {
  (step, has_season) = each((1, false), (1, true), (100, false))
  var rng = random.new(seed)
  (across, up) = (flicker(edit rng, step, has_season), flicker(edit rng, step, has_season))
  trail = through(List.filled_by(60, month => (across[month], up[month])))
  expect chart_of(trail, keeps_season: each(true, false)).loops.is_empty()
}

test "a small board's real loop is still found once it's adjusted" {
  // One count at a time changes by one each month, round a square whose side is 10.
  points = List.filled_by(43, i => {
    (F64(20 + min(i, 11) - (i - 21).clamp(0, 10)), F64(20 + (i - 11).clamp(0, 10) - max(i - 31, 0)))
  })

  chart = chart_of(through(points + List.filled(24, points[42])), keeps_season: false)
  expect chart.season is :removed(_) and chart.loops.size == 1
}

// By the averages' own noise, some of these would have a loop.
test "averaging doesn't make loops out of pure noise" {
  trail = scatter(u32(each(0..60)), 84)
  expect lay_out(Series.of(trail, keeps_season: true, is_averaged: true)).loops.is_empty()
}

test "a real loop that jitter hides is found in the averages, and measured in single months' noise" {
  // The jitter repeats every three months, so the averages run smoothly round a circle.
  trail = through(List.filled_by(70, i => {
    (angle, jitter) = (0.1 * F64(i), [(9.0, 0.0), (0.0, 9.0), (-9.0, -9.0)][i % 3])
    (100.0 + 20.0 * angle.cos() + jitter.0, 100.0 + 20.0 * angle.sin() + jitter.1)
  }))

  expect chart_of(trail, keeps_season: true).loops.is_empty()
  chart = lay_out(Series.of(trail, keeps_season: true, is_averaged: true))
  [found] = chart.loops else panic("there's one loop")
  expect found.width.round() == 4.0  // It's 40 across, and an ordinary month changes by about 10.
}

// Returns which pieces of the line cross, with each figure multiplied by `digits` times ten to the
// `exponent`. The first months are cut off, but still count toward the averages.
fn crossed_pieces(whole: Trail, scale: (Int, Int), is_averaged: Bool) -> List<(Int, Int)> {
  (digits, exponent) = scale
  trail = whole.with_amounts((index, measure) => {
    figure = whole.readings[index].amount(measure).to_int() else panic("it's a small whole number")
    F64.from_decimal(figure * digits, exponent)
  })

  series = Series.of(trail, keeps_season: true, is_averaged)
  shown = series.within(Period { from: samples.month_at(2) }) else return []
  lay_out(shown).crossings.map(each => (each.earlier.index, each.later.index))
}

// Times six, every figure and average is a small whole number, so no arithmetic on it is rounded.
test "multiplying every figure doesn't change the crossings" (
  moves: List<Move>,
  is_averaged: Bool,
) {
  trail = walk(moves.first_items(30))
  scale = each((1, 0), (3, 0), (1, -1), (7, -6), (8_123_456_789_013, 0), (1_234_567_890_123, -12))
  expect crossed_pieces(trail, scale, is_averaged) == crossed_pieces(trail, (6, 0), is_averaged)
}

test "a trail whose openings rise every month never crosses itself" (seed: u32, is_averaged: Bool) {
  var rng = random.new(seed), openings = 0
  ratio = rng.between(1, 12)
  trail = through(List.filled_by(40, _ => {
    openings += rng.between(1, 9)
    (F64(ratio * openings), F64(openings))
  }))

  expect crossed_pieces(trail, each((1, 0), (1, -1), (37, -6)), is_averaged).is_empty()
}

fn expect_readable(chart: Chart, panel: Panel) {
  for position, label in panel.labels {
    expect panel.view.frame.has(label.box.low) and panel.view.frame.has(label.box.high)
    expect not panel.labels[..position].any(other => other.box.overlaps(label.box))
    if label.request.subject is :landmark(index) | :date(index) {
      reading = chart.trail.readings[index]
      expect label.request.heading == trail.month_text(reading.month)
      expect label.request.anchor == panel.view.place(reading)
    }
  }
}

test "labels name their own months, and never overlap" (moves: List<Move>, keeps_season: Bool) {
  chart = chart_of(walk(moves), keeps_season)
  expect_readable(chart, chart.plot)
  if chart.inset is some(shown) { expect_readable(chart, shown.panel) }
}

// The inset covers nothing, and shows its source at a larger scale.
fn expect_faithful(chart: Chart, shown: Inset) {
  (whole, close) = (chart.plot.view, shown.panel.view)
  expect shown.zoom() > 2.0
  expect not obstacles.in_view(chart.trail, whole).any(each => each.touches(shown.box))
  expect not chart.plot.labels.any(label => label.box.overlaps(shown.box))
  for label in chart.plot.labels {
    expect not shown.box.has(label.request.anchor)
    expect not (label.leader() is some(leader) and shown.box.touches(leader))
  }

  for reading in chart.trail.readings {
    scaled = close.frame.low + (whole.place(reading) - shown.source.low) * shown.zoom()
    expect geometry.distance(close.place(reading), scaled) < 0.01
  }

  for stroke in shown.panel.strokes {
    (start, end) = stroke.ends(close)
    expect close.frame.grown(0.01).has(start) and close.frame.grown(0.01).has(end)
  }
}

test "the inset goes in an empty corner, with dates and arrows of its own" {
  chart = chart_of(through(knot(10.0, 90.0, 6) + [(90.0, 10.0)]), keeps_season: true)
  shown = chart.inset else panic("there's a tangle")
  expect_faithful(chart, shown)
  expect chart.plot.view.frame.has(shown.box.low) and chart.plot.view.frame.has(shown.box.high)
  expect shown.panel.labels.size >= 2 and shown.panel.arrows.size >= 2
  expect shown.connectors().size == 2
}

test "the inset goes beside a plot that's full" {
  hatching = List.filled_by(12, i => (F64(20 + 7 * i), F64(80 * (i % 2))))
  chart = chart_of(through(knot(10.0, 90.0, 6) + [(0.0, 0.0)] + hatching), keeps_season: true)
  shown = chart.inset else panic("there's a tangle")
  expect_faithful(chart, shown)
  expect shown.box.low.x > chart.plot.view.frame.high.x
}

test "any inset is faithful" (moves: List<Move>) {
  chart = chart_of(walk(moves + moves.reversed()), keeps_season: true)
  if chart.inset is some(shown) { expect_faithful(chart, shown) }
}

test "an inset among loops is faithful" (seed: u32) {
  trail = each(wander(seed, 60), ring_with_knot(F64(seed % 628) / 100.0))
  chart = chart_of(trail, keeps_season: true)
  if chart.inset is some(shown) { expect_faithful(chart, shown) }
}

// A ring that starts at a small knot, so that the only room for the inset is inside it.
fn ring_with_knot(start: F64) -> Trail {
  ring = List.filled_by(63, i => {
    angle = start + 0.1 * F64(i)
    (100.0 + 50.0 * angle.cos(), 100.0 + 50.0 * angle.sin())
  })

  through(knot(ring[0].0, ring[0].1, 6) + ring + [ring[0]])
}

test "a loop with the inset inside it is labeled beside the inset" {
  chart = chart_of(ring_with_knot(F64(each(0..6))), keeps_season: true)
  shown = chart.inset else panic("there's a tangle")
  names = chart.plot.labels.filter(label => label.request.subject is :area)
  expect (chart.loops.size, names.size) == (1, 1)
  expect not shown.box.has(names[0].request.anchor)
}
