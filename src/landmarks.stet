// The months that are always labeled: the first, the last and the extremes.
import ./labels { Board, Label, Request, Subject, has_label, name_their_months }
import ./trail { Measure, Trail, month_text }
import ./view { View }

data Landmark { index: Int, role: Text }
type Extreme = most | fewest

pub spec fn are_labeled(trail: Trail, labels: [Label]) -> Bool {
  has_label(labels, :landmark(0))
    and has_label(labels, :landmark(trail.readings.size - 1))
    and labels_extremes(trail, labels, :openings)
    and labels_extremes(trail, labels, :applicants)
}

// Some labeled month has no month above it, and some labeled month has none below it.
spec fn labels_extremes(trail: Trail, labels: [Label], measure: Measure) -> Bool {
  (any index, top in trail.readings {
    has_label(labels, :landmark(index))
      and every other in trail.readings { not (other.amount(measure) > top.amount(measure)) }
  })
    and (any index, bottom in trail.readings {
      has_label(labels, :landmark(index))
        and every other in trail.readings { not (other.amount(measure) < bottom.amount(measure)) }
    })
}

pub fn label(edit board: Board, trail: Trail, view: View) {
  claim are_labeled(trail, board.labels)
  claim if name_their_months(old board.labels, trail, view) {
    name_their_months(board.labels, trail, view)
  }

  landmarks = find(trail)
  requests = requests_for(landmarks, trail, view)
  in_order = favoring(requests, crowded_out(board, requests))
  for position, request in in_order {
    invariant every done in in_order[..position] { has_label(board.labels, done.subject) }
    invariant if name_their_months(old board.labels, trail, view) {
      name_their_months(board.labels, trail, view)
    }

    if not board.has(request.subject) { board.insist_plainly(request) }
  }

  prove every i in 0..6 { has_label(board.labels, requests[i].subject) }
}

// A month with several roles gets one label, which lists them all.
fn requests_for(landmarks: [Landmark], trail: Trail, view: View) -> List<Request> {
  landmarks.map(landmark => {
    reading = trail.readings[landmark.index]
    Request {
      subject: :landmark(landmark.index),
      anchor: view.place(reading),
      heading: month_text(reading.month),
      details: landmarks.filter(each => each.index == landmark.index).map(each => each.role),
    }
  })
}

// One label can take the only plain place of another. Returns those that should go first, which are
// the ones that lost out in a few trials.
fn crowded_out(board: Board, requests: [Request]) -> List<Subject> {
  var favored = unclear_after(board, requests, takes_care: false)
  if favored.is_empty() { return [] }
  var best = favored, fewest = requests.size
  for _ in requests {
    unclear = unclear_after(board, favoring(requests, favored), takes_care: true)
    if unclear.size < fewest { (best, fewest) = (favored, unclear.size) }
    if favored.first_items(unclear.size) == unclear { break }  // Nothing is left to try.
    favored = unclear + favored
  }

  best
}

fn favoring(requests: [Request], favored: [Subject]) -> List<Request> {
  claim is_permutation(result, requests)

  requests.sorted_by(request => favored.find(request.subject) else favored.size)
}

fn unclear_after(board: Board, requests: [Request], takes_care: Bool) -> List<Subject> {
  var trial = copy board
  for request in requests {
    if trial.has(request.subject) { continue }
    if takes_care { trial.insist_plainly(request) } else { trial.insist(request) }
  }

  trial.unclear_labels().map(label => label.request.subject)
}

fn find(trail: Trail) -> [Landmark; 6] {
  [
    Landmark { index: 0, role: "first month" },
    Landmark { index: trail.readings.size - 1, role: "last month" },
    find_extreme(trail, :most, :openings),
    find_extreme(trail, :fewest, :openings),
    find_extreme(trail, :most, :applicants),
    find_extreme(trail, :fewest, :applicants),
  ]
}

// Of tied months, the earliest is chosen.
fn find_extreme(trail: Trail, extreme: Extreme, measure: Measure) -> Landmark {
  claim 0 <= result.index < trail.readings.size
  claim every other in trail.readings {
    not beats(other.amount(measure), trail.readings[result.index].amount(measure), extreme)
  }

  var best = 0
  for index, reading in trail.readings {
    if beats(reading.amount(measure), trail.readings[best].amount(measure), extreme) {
      best = index
    }
  }

  record = trail.readings[best].amount(measure)
  is_tied = trail.readings.count(reading => reading.amount(measure) == record) > 1
  suffix = if is_tied { " (tied)" } else { "" }
  Landmark { index: best, role: "{extreme.name} {measure.name}{suffix}" }
}

fn beats(amount: F64, record: F64, extreme: Extreme) -> Bool {
  match extreme {
    :most => amount > record
    :fewest => amount < record
  }
}
