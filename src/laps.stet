// Decides the order in which closings are tried, so that a cycle gets one loop for each lap.
//
// Where a cycle keeps to one track, it closes all along the way. The closing with the fewest months
// may then run from the middle of one lap to the middle of the next, and make both of them repeats.
// So the laps are marked out first, and a closing that straddles two of them waits until last.
part of loops

// A closing takes a large part of a lap if it has to jump by over this share of its width without
// that lap. That's what a sixth of a circle leaves.
const longest_jump_without_lap = 0.5

// Returns the crossings whose closings are worth trying, with the one that should win first.
fn order_to_try(trail: Trail, crossings: [Crossing], noise: Noise) -> List<Crossing> {
  claim is_permutation(result, crossings) or result.is_empty()
  claim every crossing in crossings {
    if large_width(trail, crossing, noise) returns some(_) { is_permutation(result, crossings) }
  }

  laps = mark_laps(trail, crossings, noise)

  // With no lap, no closing is wide enough. This saves measuring all of a noisy trail's again.
  if laps.is_empty() { return [] }

  straddling = Set.of(crossings.filter(each => straddles(trail, each, noise, laps)).map(span_of))
  crossings.sorted_by(each => {
    (first, last) = span_of(each)
    (straddling.has((first, last)), last - first, first)
  })
}

// Returns a closing for each time that the trail goes round, leaving out loops around other loops.
// They're taken in the order in which they close, which leaves the most months for the next.
fn mark_laps(trail: Trail, crossings: [Crossing], noise: Noise) -> List<Loop> {
  claim every crossing in crossings {
    if large_width(trail, crossing, noise) returns some(_) { result.size > 0 }
  }

  var laps = List<Loop>()
  in_order = crossings.sorted_by(each => (each.later.index, -each.earlier.index))
  for position, crossing in in_order {
    invariant every done in in_order[..position] {
      if large_width(trail, done, noise) returns some(_) { laps.size > 0 }
    }

    (first, last) = span_of(crossing)
    if laps.any(lap => lap.is_within(first, last)) { continue }
    if new_loop(trail, crossing, noise, laps) is some(lap) {
      laps.push(lap)
    } else if should_replace_latest(laps, first)
        and new_loop(trail, crossing, noise, laps[..laps.size - 1]) is some(lap) {
      laps[laps.size - 1] = lap
    }
  }

  laps
}

// The latest lap may have begun before the one before it ended. If each did, they'd creep backward
// until there was room for one too many. So it gives way to a closing whose `first` month is at
// least as near to where the lap was due to begin.
fn should_replace_latest(laps: [Loop], first: Int) -> Bool {
  [before, latest] = laps.last_items(2) else return false
  due = before.last + 1
  (first - due).abs() <= due - latest.first
}

// Whether a crossing closes a loop that's made of large parts of two laps.
fn straddles(trail: Trail, crossing: Crossing, noise: Noise, laps: [Loop]) -> Bool {
  (first, last) = span_of(crossing)
  shared = laps.filter(lap => lap.overlaps(first, last))
  if shared.size < 2 or shared.any(lap => lap.is_within(first, last)) { return false }
  found = wide_loop(trail, crossing, noise, known: []) else return false
  shared.count(lap => is_repeat(trail, found, [lap], longest_jump_without_lap)) >= 2
}
