// The months that are always labeled: the first, the last and the extremes.
import ./labels { Board, Label, Request, has_label, name_their_months }
import ./trail { Measure, Trail, month_text }
import ./view { View }

data Landmark { index: Int, role: Text }
type Extreme = most | fewest

pub spec fn are_labeled(trail: Trail, labels: [Label]) -> Bool {
  has_label(labels, :landmark(0))
    and has_label(labels, :landmark(trail.readings.size - 1))
    and labels_extremes(trail, labels, :openings)
    and labels_extremes(trail, labels, :applicants)
}

// Some labeled month has no month above it, and some labeled month has none below it.
spec fn labels_extremes(trail: Trail, labels: [Label], measure: Measure) -> Bool {
  (any index, top in trail.readings {
    has_label(labels, :landmark(index))
      and every other in trail.readings { not (other.amount(measure) > top.amount(measure)) }
  })
    and (any index, bottom in trail.readings {
      has_label(labels, :landmark(index))
        and every other in trail.readings { not (other.amount(measure) < bottom.amount(measure)) }
    })
}

pub fn label(edit board: Board, trail: Trail, view: View) {
  claim are_labeled(trail, board.labels)
  claim if name_their_months(old board.labels, trail, view) {
    name_their_months(board.labels, trail, view)
  }

  landmarks = find(trail)
  for landmark in landmarks {
    // A month with several roles gets one label, which lists them all.
    subject = labels.Subject.landmark(landmark.index)
    if board.labels.any(each => each.request.subject == subject) { continue }
    reading = trail.readings[landmark.index]
    board.insist(Request {
      subject,
      anchor: view.place(reading),
      heading: month_text(reading.month),
      details: landmarks.filter(each => each.index == landmark.index).map(each => each.role),
    })
  }
}

fn find(trail: Trail) -> [Landmark; 6] {
  [
    Landmark { index: 0, role: "first month" },
    Landmark { index: trail.readings.size - 1, role: "last month" },
    find_extreme(trail, :most, :openings),
    find_extreme(trail, :fewest, :openings),
    find_extreme(trail, :most, :applicants),
    find_extreme(trail, :fewest, :applicants),
  ]
}

// Of tied months, the earliest is chosen.
fn find_extreme(trail: Trail, extreme: Extreme, measure: Measure) -> Landmark {
  claim 0 <= result.index < trail.readings.size
  claim every other in trail.readings {
    not beats(other.amount(measure), trail.readings[result.index].amount(measure), extreme)
  }

  var best = 0
  for index, reading in trail.readings {
    if beats(reading.amount(measure), trail.readings[best].amount(measure), extreme) {
      best = index
    }
  }

  record = trail.readings[best].amount(measure)
  is_tied = trail.readings.count(reading => reading.amount(measure) == record) > 1
  suffix = if is_tied { " (tied)" } else { "" }
  Landmark { index: best, role: "{extreme.name} {measure.name}{suffix}" }
}

fn beats(amount: F64, record: F64, extreme: Extreme) -> Bool {
  match extreme {
    :most => amount > record
    :fewest => amount < record
  }
}
