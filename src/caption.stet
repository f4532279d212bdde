// The words above and below the plot.
import ./chart { Chart }
import ./trail { Trail, month_text, period_text }

pub fn subtitle(chart: Chart) -> Text {
  "Each dot is a month, {period_text(chart.trail.first().month, chart.trail.last().month)}."
}

pub fn notes(chart: Chart) -> List<Text> {
  var lines = List<Text>()
  if gap_note(chart.trail) is some(note) { lines.push(note) }
  lines
}

fn gap_note(trail: Trail) -> Text? {
  gaps = trail.gaps().map(((first, last)) => period_text(first, last))
  if gaps.is_empty() { return none }
  "The line breaks at hollow dots, where months are missing: {gaps.join(", ")}."
}
