// The months that are always labeled: the first, the last and the extremes.
import ./labels { Board, Label, Request, Subject, has_label, name_their_months }
import ./trail { Measure, Trail, month_text }
import ./view { View }

data Landmark { index: Int, role: Text }
type Extreme = most | fewest

// Labels can take each other's places in a circle, so the search for an order needs an end. This is
// enough for each landmark to go first once.
const most_orders_to_try = 6

pub spec fn are_labeled(trail: Trail, labels: [Label]) -> Bool {
  has_label(labels, :landmark(0))
    and has_label(labels, :landmark(trail.readings.size - 1))
    and labels_extremes(trail, labels, :openings)
    and labels_extremes(trail, labels, :applicants)
}

// Some labeled month has no month above it, and some labeled month has none below it.
spec fn labels_extremes(trail: Trail, labels: [Label], measure: Measure) -> Bool {
  (any index, top in trail.readings {
    has_label(labels, :landmark(index))
      and every other in trail.readings { not (other.amount(measure) > top.amount(measure)) }
  })
    and (any index, bottom in trail.readings {
      has_label(labels, :landmark(index))
        and every other in trail.readings { not (other.amount(measure) < bottom.amount(measure)) }
    })
}

pub fn label(edit board: Board, trail: Trail, view: View) {
  claim are_labeled(trail, board.labels)
  claim if name_their_months(old board.labels, trail, view) {
    name_their_months(board.labels, trail, view)
  }

  landmarks = find(trail)
  requests = requests_for(landmarks, trail, view)
  in_order = clearest_order(board, requests)
  for position, request in in_order {
    invariant every done in in_order[..position] { has_label(board.labels, done.subject) }
    invariant if name_their_months(old board.labels, trail, view) {
      name_their_months(board.labels, trail, view)
    }

    board.insist_plainly(request)
  }

  prove every i in 0..6 { has_label(board.labels, :landmark(landmarks[i].index)) }
}

// A month with several roles gets one label, which lists them all.
fn requests_for(landmarks: [Landmark], trail: Trail, view: View) -> List<Request> {
  claim every landmark in landmarks {
    any request in result { request.subject == :landmark(landmark.index) }
  }

  claim every request in result {
    request.subject is :landmark(index)
      and 0 <= index < trail.readings.size
      and request.heading == month_text(trail.readings[index].month)
      and identical(request.anchor, view.place(trail.readings[index]))
  }

  Set.of(landmarks.map(landmark => landmark.index)).keys().map(index => {
    reading = trail.readings[index]
    Request {
      subject: :landmark(index),
      anchor: view.place(reading),
      heading: month_text(reading.month),
      details: landmarks.filter(each => each.index == index).map(each => each.role),
    }
  })
}

// One label can take the only plain place of another, so it matters which goes first. This tries an
// order on a copy of the board, moves the labels that are left unclear to the front, and tries
// again. It returns the earliest order that left the fewest unclear.
fn clearest_order(board: Board, requests: [Request]) -> List<Request> {
  claim is_permutation(result, requests)

  crowded = unclear_in_best_places(copy board, requests)
  if crowded.is_empty() { return requests }

  var order = moved_to_front(requests, crowded)
  var best = order, fewest = Int.max_value()
  for _ in 0..most_orders_to_try {
    invariant is_permutation(order, requests) and is_permutation(best, requests)

    unclear = unclear_in_plain_places(copy board, order)
    if unclear.size < fewest { (best, fewest) = (order, unclear.size) }

    // If none is unclear, or those that are went first already, there's nothing new to try.
    next = moved_to_front(order, unclear)
    if next == order { break }
    order = next
  }

  best
}

fn moved_to_front(requests: [Request], subjects: [Subject]) -> List<Request> {
  claim is_permutation(result, requests)

  requests.sorted_by(request => subjects.find(request.subject) else subjects.size)
}

// Returns the labels that would be unclear if none gave any thought to its leader.
fn unclear_in_best_places(take trial: Board, requests: [Request]) -> List<Subject> {
  for request in requests { trial.insist(request) }
  trial.unclear_subjects()
}

// Returns the labels that would be unclear even after each had looked for a plain place.
fn unclear_in_plain_places(take trial: Board, requests: [Request]) -> List<Subject> {
  for request in requests { trial.insist_plainly(request) }
  trial.unclear_subjects()
}

fn find(trail: Trail) -> [Landmark; 6] {
  [
    Landmark { index: 0, role: "first month" },
    Landmark { index: trail.readings.size - 1, role: "last month" },
    find_extreme(trail, :most, :openings),
    find_extreme(trail, :fewest, :openings),
    find_extreme(trail, :most, :applicants),
    find_extreme(trail, :fewest, :applicants),
  ]
}

// Of tied months, the earliest is chosen.
fn find_extreme(trail: Trail, extreme: Extreme, measure: Measure) -> Landmark {
  claim 0 <= result.index < trail.readings.size
  claim every other in trail.readings {
    not beats(other.amount(measure), trail.readings[result.index].amount(measure), extreme)
  }

  var best = 0
  for index, reading in trail.readings {
    if beats(reading.amount(measure), trail.readings[best].amount(measure), extreme) {
      best = index
    }
  }

  record = trail.readings[best].amount(measure)
  is_tied = trail.readings.count(reading => reading.amount(measure) == record) > 1
  suffix = if is_tied { " (tied)" } else { "" }
  Landmark { index: best, role: "{extreme.name} {measure.name}{suffix}" }
}

fn beats(amount: F64, record: F64, extreme: Extreme) -> Bool {
  match extreme {
    :most => amount > record
    :fewest => amount < record
  }
}
