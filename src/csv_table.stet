// Writes the figures that a chart would plot as CSV.
import ./series { Season, Series }
import ./trail { Reading, amount_text }

pub fn render(series: Series) -> Text {
  trail = series.plotted
  readings = Map.of(trail.readings, reading => (reading.month, reading))
  var text = "month,openings,applicants,applicants_per_opening,adjusted\n"
  for month in trail.first().month.through(trail.last().month) {
    if readings.get(month) is some(reading) {
      text.add("{month},{figures_text(reading)},{adjusted_text(series.season)}\n")
    } else {
      text.add("{month},,,,\n")
    }
  }

  text
}

fn figures_text(reading: Reading) -> Text {
  Reading { openings, applicants, .. } = reading
  ratio = if openings == 0.0 { "" } else { amount_text(applicants / openings) }
  "{amount_text(openings)},{amount_text(applicants)},{ratio}"
}

table adjusted_text(season: Season) -> Str {
  :removed(false)                                 => "yes"
  :removed(true)                                  => "rough"
  :kept or :too_little_history or :too_many_zeros => "no"
}
