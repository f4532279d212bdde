// What's drawn in one frame.
import ./arrows { Arrow }
import ./crossings { Crossing }
import ./geometry { distance }
import ./labels { Board, Label, Request, has_label, name_their_months }
import ./strokes { Stroke }
import ./trail { Trail, month_text }
import ./view { View }

pub data Panel { view: View, strokes: List<Stroke>, arrows: List<Arrow>, labels: List<Label> }

// The strokes join each month to the very next one and nothing else, and break only under bridges.
pub spec fn Panel.traces(self, trail: Trail, crossings: [Crossing]) -> Bool {
  strokes.follow(@strokes, trail) and strokes.cover(@strokes, trail, crossings, @view)
}

// Months that would be worth a date, best first. Up to `limit` get one, if they're at least
// `spacing` pixels from every month that's already labeled.
pub data Dates { indexes: List<Int>, limit: Int, spacing: F64 }

pub fn add_dates(edit board: Board, trail: Trail, view: View, dates: Dates) {
  claim every label in old board.labels { has_label(board.labels, label.request.subject) }
  claim if name_their_months(old board.labels, trail, view) {
    name_their_months(board.labels, trail, view)
  }

  // Only the months that were asked for get a date, and none has a backing.
  claim every label in board.labels[(old board.labels).size..] {
    label.request.subject is :date(index)
      and dates.indexes.has(index)
      and not label.request.has_backing
  }

  var added = 0
  for index in dates.indexes {
    if added == dates.limit { break }
    date = date_of(trail, view, index)
    if board.labels.any(label => distance(label.request.anchor, date.anchor) < dates.spacing) {
      continue
    }

    if board.offer(date) { added += 1 }
  }
}

pub fn date_of(trail: Trail, view: View, index: Int) -> Request {
  reading = trail.readings[index]
  Request { subject: :date(index), anchor: view.place(reading), heading: month_text(reading.month) }
}
