// Decides what goes where. Positions are in pixels from the top left corner of the plot.
import ./arrows
import ./callouts
import ./crossings { Crossing }
import ./geometry { distance }
import ./inset { Inset }
import ./labels { Board, name_their_months }
import ./landmarks
import ./loops { Loop }
import ./noise { Noise }
import ./obstacles
import ./panel { Dates, Panel }
import ./series { Season, Series }
import ./strokes
import ./tangles
import ./trail { Trail }
import ./turns { Turn }
import ./view { View }

// `trail` has the figures as they're plotted.
pub data Chart {
  trail: Trail,
  season: Season,
  is_averaged: Bool,
  crossings: List<Crossing>,
  loops: List<Loop>,
  plot: Panel,
  inset: Inset?,
}

pub fn lay_out(series: Series) -> Chart {
  claim identical(result.trail, series.plotted) and result.season == series.season
  claim result.is_averaged == series.is_averaged()
  claim landmarks.are_labeled(result.trail, result.plot.labels)
  claim name_their_months(result.plot.labels, result.trail, result.plot.view)
  claim if result.inset is some(shown) {
    name_their_months(shown.panel.labels, result.trail, shown.panel.view)
  }

  claim if result.inset is some(shown) {
    inset.date_the_dots(shown.panel.labels, result.trail, shown.panel.view)
  }

  claim every each in result.loops { each.is_unbroken(result.trail) }
  claim crossings.are_found(result.crossings, result.trail.segments(), series.grid())
  claim identical(
    result.loops,
    loops.find(result.trail, result.crossings, Noise.of(series.monthly, series.reported)),
  )
  claim result.plot.traces(result.trail, result.crossings)
  claim if result.inset is some(shown) { shown.panel.traces(result.trail, result.crossings) }

  (trail, season, is_averaged) = (series.plotted, series.season, series.is_averaged())
  view = View.of(trail)
  found = crossings.find(trail.segments(), series.grid())
  noise = Noise.of(series.monthly, series.reported)
  large = loops.find(trail, found, noise)
  var board = Board.new(view.frame, obstacles.in_view(trail, view))
  landmarks.label(edit board, trail, view)
  tangle = tangles.find_worst(trail, found, view)
  closeup = tangle.map(source => inset.enlarge(source, trail, found, view, board))
  if closeup is some(shown) {
    board.reserve(shown.box, shown.connectors() + shown.source.edges())
  }

  callouts.label(edit board, trail, view, large)
  corners = turns.find(trail, view, noise)
  date_plot(edit board, trail, view, corners)
  inked = strokes.inked(trail, found, view)
  bridges = found.map(crossing => view.place_point(crossing.point))
  heads = arrows.after_turns(trail, view, inked, corners, bridges)
  plot = Panel { view, strokes: inked, arrows: heads, labels: board.labels }
  Chart { trail, season, is_averaged, crossings: found, loops: large, plot, inset: closeup }
}

fn date_plot(edit board: Board, trail: Trail, view: View, corners: [Turn]) {
  claim every label in old board.labels { labels.has_label(board.labels, label.request.subject) }
  claim if name_their_months(old board.labels, trail, view) {
    name_their_months(board.labels, trail, view)
  }

  turning = corners.map(turn => turn.index)
  breaks = trail.runs().flat_map(((first, last)) => [first, last])
  panel.add_dates(edit board, trail, view, Dates {
    indexes: turning + breaks,
    limit: 14,
    spacing: 26.0,
  })

  // Januaries fill in the long stretches that have no turns.
  januaries = trail.indexes_where(reading => reading.month.month == 1)
  panel.add_dates(edit board, trail, view, Dates { indexes: januaries, limit: 8, spacing: 75.0 })

  // A short or wild trail has no turns that beat its noise, but it has months out on their own.
  outlying = trail.segments()
    .filter(each => distance(view.place(each.from), view.place(each.to)) > 120.0)
    .map(each => each.index + 1)
  panel.add_dates(edit board, trail, view, Dates { indexes: outlying, limit: 10, spacing: 75.0 })
}
