// The words above and below the plot.
import ./callouts
import ./chart { Chart }
import ./inset { Inset }
import ./market { Column }
import ./series { Season }
import ./trail { Trail, month_text, period_text }

pub fn subtitle(chart: Chart, market: [Column]) -> Text {
  claim result.ends_with("Seasonally adjusted.") == (chart.season is :removed(_))

  period = period_text(chart.trail.first().month, chart.trail.last().month)
  ending = season_text(chart.season)
  dot = if chart.is_averaged { "a three-month average" } else { "a month" }
  text = "{market_text(market)}Each dot is {dot}, {period}. {ending}"

  // Only the first ending has a capital where "Seasonally" would begin.
  prove (ending[ending.size - 20] == 'S') == (chart.season is :removed(_))
  text
}

fn market_text(market: [Column]) -> Text {
  if market.is_empty() { "" } else { "For {market.map(column_text).join(", ")}. " }
}

fn column_text(column: Column) -> Text {
  if column.values.is_empty() { return "every {column.name}" }
  values = column.values.values().map(value => if value.is_empty() { "(blank)" } else { value })
  "{column.name} {values.join(" + ")}"
}

table season_text(season: Season) -> Str {
  :removed(_)         => "Seasonally adjusted."
  :kept               => "Not seasonally adjusted."
  :too_little_history => "Not seasonally adjusted: that needs each calendar month three times."
  :too_many_zeros     => "Not seasonally adjusted: that needs each calendar month three times without a zero."
}

const rough_note = "The seasonal adjustment is rough, as it rests on fewer than five full years."

pub fn notes(chart: Chart) -> List<Text> {
  claim if chart.season is :removed(true) {
    result.last() == rough_note
  } else {
    not result.has(rough_note)
  }

  claim if chart.inset is some(shown) and shown.panel.labels.is_empty() {
    result.has(inset_note(shown))
  }

  var lines = List<Text>()
  for position, each in chart.loops {
    (first, last) = each.months(chart.trail)
    turning = if each.is_clockwise { "clockwise" } else { "counterclockwise" }
    course = "{callouts.name(position, chart.loops.size)}: {period_text(first, last)}, {turning}"
    lines.push(
      "{course}, about {each.width.to_fixed(0)} times as wide as an ordinary month's change."
    )
  }

  if chart.crossings.size > 0 {
    times = if chart.crossings.size == 1 {
      "once"
    } else {
      "{chart.crossings.size.with_commas()} times"
    }

    subject = if chart.trail.gaps().is_empty() { "loop" } else { "unbroken loop" }
    verdict = if chart.loops.is_empty() {
      " No {subject} stands out from the month-to-month noise."
    } else {
      ""
    }

    lines.push(
      "The trail crosses itself {times}, with later months bridging over earlier ones.{verdict}"
    )
  }

  if chart.inset is some(shown) and shown.panel.labels.is_empty() { lines.push(inset_note(shown)) }
  if gap_note(chart.trail) is some(note) { lines.push(note) }
  if chart.season is :removed(true) { lines.push(rough_note) }
  lines
}

fn inset_note(shown: Inset) -> Text {
  strokes = shown.panel.strokes
  (some(earliest), some(latest)) =
    (strokes.first(), strokes.last()) else panic("a tangle has lines")
  "The inset shows lines from {period_text(earliest.segment.from.month, latest.segment.to.month)}."
}

fn gap_note(trail: Trail) -> Text? {
  gaps = trail.gaps().map(((first, last)) => period_text(first, last))
  if gaps.is_empty() { return none }
  "The line breaks at hollow dots, where months are missing: {gaps.join(", ")}."
    + " No loop is called out across a break."
}
