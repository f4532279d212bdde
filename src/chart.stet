// Decides what goes where. Positions are in pixels from the top left corner of the plot.
import ./arrows
import ./callouts
import ./crossings { Crossing }
import ./geometry { distance }
import ./inset { Inset }
import ./labels { Board, name_their_months }
import ./landmarks
import ./loops { Loop }
import ./noise { Noise }
import ./panel { Dates, Panel }
import ./seasons { times_listed, times_without_zero }
import ./strokes
import ./tangles
import ./trail { Trail }
import ./turns { Turn }
import ./view { View }

pub type Season = removed(is_rough: Bool) | kept | too_little_history | too_many_zeros

// `trail` has the figures as they're plotted.
pub data Chart {
  trail: Trail,
  season: Season,
  crossings: List<Crossing>,
  loops: List<Loop>,
  plot: Panel,
  inset: Inset?,
}

pub fn lay_out(reported: Trail, keeps_season: Bool) -> Chart {
  claim result.trail.has_same_months_as(reported)
  claim landmarks.are_labeled(result.trail, result.plot.labels)
  claim name_their_months(result.plot.labels, result.trail, result.plot.view)
  claim if result.inset is some(shown) {
    name_their_months(shown.panel.labels, result.trail, shown.panel.view)
  }

  claim if result.inset is some(shown) {
    inset.date_the_dots(shown.panel.labels, result.trail, shown.panel.view)
  }

  claim every each in result.loops { each.is_unbroken(result.trail) }
  claim crossings.are_found(result.crossings, result.trail.segments())
  claim identical(
    result.loops,
    loops.find(result.trail, result.crossings, Noise.of(result.trail, reported)),
  )
  claim result.plot.traces(result.trail, result.crossings)
  claim if result.inset is some(shown) { shown.panel.traces(result.trail, result.crossings) }

  // The season is removed just when it's wanted, and each calendar month counts three times.
  claim (result.season is :kept) == keeps_season
  claim (result.season is :removed(_))
    == (not keeps_season and every month in 1..=12 { times_without_zero(reported, month) >= 3 })

  claim if result.season is :removed(is_rough) {
    is_rough == any month in 1..=12 { times_without_zero(reported, month) < 5 }
  }

  // Zeros are blamed only if the history would be long enough with them.
  claim (result.season is :too_little_history)
    == (not keeps_season and any month in 1..=12 { times_listed(reported, month) < 3 })

  // No figure is changed unless the chart says so.
  claim if result.season is not :removed(_) { identical(result.trail, reported) }

  (trail, season) = plotted(reported, keeps_season)
  view = View.of(trail)
  found = crossings.find(trail.segments())
  noise = Noise.of(trail, reported)
  large = loops.find(trail, found, noise)
  var board = Board.new(view.frame, panel.obstacles(trail, view))
  landmarks.label(edit board, trail, view)
  tangle = tangles.find_worst(trail, found, view)
  closeup = tangle.map(source => inset.enlarge(source, trail, found, view, board))
  if closeup is some(shown) {
    board.reserve(shown.box, shown.connectors() + shown.source.edges())
  }

  callouts.label(edit board, trail, view, large)
  corners = turns.find(trail, view, noise)
  date_plot(edit board, trail, view, corners)
  inked = strokes.inked(trail, found, view)
  bridges = found.map(crossing => view.place_point(crossing.point))
  heads = arrows.after_turns(trail, view, inked, corners, bridges)
  plot = Panel { view, strokes: inked, arrows: heads, labels: board.labels }
  Chart { trail, season, crossings: found, loops: large, plot, inset: closeup }
}

fn plotted(reported: Trail, keeps_season: Bool) -> (Trail, Season) {
  if keeps_season { return (reported, :kept) }
  if not seasons.is_long_enough(reported) { return (reported, :too_little_history) }
  adjusted = seasons.adjust(reported) else return (reported, :too_many_zeros)
  (adjusted, :removed(is_rough: seasons.is_rough(reported)))
}

fn date_plot(edit board: Board, trail: Trail, view: View, corners: [Turn]) {
  claim every label in old board.labels { labels.has_label(board.labels, label.request.subject) }
  claim if name_their_months(old board.labels, trail, view) {
    name_their_months(board.labels, trail, view)
  }

  turning = corners.map(turn => turn.index)
  breaks = trail.runs().flat_map(((first, last)) => [first, last])
  panel.add_dates(edit board, trail, view, Dates {
    indexes: turning + breaks,
    limit: 14,
    spacing: 26.0,
  })

  // Januaries fill in the long stretches that have no turns.
  januaries = trail.indexes_where(reading => reading.month.month == 1)
  panel.add_dates(edit board, trail, view, Dates { indexes: januaries, limit: 8, spacing: 75.0 })

  // A short or wild trail has no turns that beat its noise, but it has months out on their own.
  outlying = trail.segments()
    .filter(each => distance(view.place(each.from), view.place(each.to)) > 120.0)
    .map(each => each.index + 1)
  panel.add_dates(edit board, trail, view, Dates { indexes: outlying, limit: 10, spacing: 75.0 })
}
