// Decides what goes where. Positions are in pixels from the top left corner of the plot.
import ./crossings
import ./labels { Board }
import ./landmarks
import ./panel { Panel }
import ./seasons
import ./strokes
import ./trail { Trail }
import ./view { View }

pub type Season = removed | kept | too_little_history

// `trail` has the figures as they're plotted.
pub data Chart { trail: Trail, season: Season, crossing_count: Int, plot: Panel }

pub fn lay_out(reported: Trail, keeps_season: Bool) -> Chart {
  claim result.trail.has_same_months_as(reported)
  claim landmarks.are_labeled(result.trail, result.plot.labels)

  (trail, season) = plotted(reported, keeps_season)
  view = View.of(trail)
  found = crossings.find(trail.segments())
  var board = Board.new(view.frame, panel.obstacles(trail, view))
  landmarks.label(edit board, trail, view)
  plot = Panel { view, strokes: strokes.inked(trail, found, view), labels: board.labels }
  Chart { trail, season, crossing_count: found.size, plot }
}

fn plotted(reported: Trail, keeps_season: Bool) -> (Trail, Season) {
  if keeps_season { return (reported, :kept) }
  adjusted = seasons.adjust(reported) else return (reported, :too_little_history)
  (adjusted, :removed)
}
