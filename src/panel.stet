// What's drawn in one frame.
import ./geometry { Line }
import ./labels { Label }
import ./strokes { Stroke }
import ./trail { Trail }
import ./view { View }

pub data Panel { view: View, strokes: List<Stroke>, labels: List<Label> }

// Returns the line and the dots that show in a view, for labels to keep clear of.
pub fn obstacles(trail: Trail, view: View) -> List<Line> {
  lines =
    trail.segments().map(each => Line { from: view.place(each.from), to: view.place(each.to) })
  dots = trail.readings.map(each => Line { from: view.place(each), to: view.place(each) })
  (lines + dots).filter(line => view.frame.touches(line))
}
