// Finds the months at which the trail really changes direction.
import ./geometry { Line, Point }
import ./noise { Noise }
import ./trail { Trail }
import ./view { View }

// A turn has to stand out by this many pixels to be seen, and by this many ordinary months' changes
// to mean anything.
const least_depth = 16.0
const least_noise_multiple = 2.5

// `depth` is how many pixels the month is from where the trail would run without this turn.
pub data Turn { index: Int, depth: F64 }

// Returns the turns, deepest first. This is Douglas and Peucker's way to simplify a line: keep the
// month that's farthest from the shortcut between two kept months, for as long as it's far enough.
pub fn find(trail: Trail, view: View, noise: Noise) -> List<Turn> {
  places = trail.readings.map(reading => view.place(reading))
  jitter = noise.overall.over(view.shown.size()).times(view.frame.size())
  threshold = max(least_depth, least_noise_multiple * jitter.length())

  var turns = List<Turn>(), stretches = trail.runs()
  while stretches.pop() is some((first, last)) {
    turn = deepest_between(places, first, last) else continue
    if turn.depth < threshold { continue }
    turns.push(turn)
    stretches.push((first, turn.index))
    stretches.push((turn.index, last))
  }

  turns.sorted_by(turn => -turn.depth)
}

fn deepest_between(places: [Point], first: Int, last: Int) -> Turn? {
  shortcut = Line { from: places[first], to: places[last] }
  var deepest: Turn? = none
  for index in first + 1..last {
    depth = shortcut.distance_to(places[index])
    if depth > (deepest?.depth else 0.0) { deepest = Turn { index, depth } }
  }

  deepest
}
