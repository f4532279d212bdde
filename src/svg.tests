// These tests go from CSV to SVG, and judge the picture by the figures alone.
import ./geometry { Line, Rect, distance }
import ./picture { Drawing, Element, drawing_of, elements_of, number_in }
import ./samples { Move, walk, wander }
import ./trail { Measure }
import ./input
import ./seasons

// Positions are written to a hundredth of a pixel.
const rounding = 0.02

type Moves = List<Move> where it.size <= 30

// A trail on a grid has ties and overlaps, and a wandering one has loops and dense tangles.
type Course = on_grid(Moves) | wandering(seed: u32)

fn Course.trail(self) -> Trail {
  match self {
    :on_grid(moves) => walk(moves)
    :wandering(seed) => wander(seed, 60)
  }
}

// The rows are written latest first.
fn drawn(trail: Trail, keeps_season: Bool = true) -> List<Element> {
  rows = trail.readings.reversed().map(each => "{each.month},{each.openings},{each.applicants}\n")
  read = input.read_trail("month,openings,applicants\n" + rows.join("")) catch _ {
    panic("the rows are valid")
  }

  elements_of(render(chart.lay_out(read, keeps_season), "Title"))
}

fn is_next_month(trail: Trail, index: Int) -> Bool {
  trail.readings[index].month.plus_months(1) == trail.readings[index + 1].month
}

// Returns where a reader would look for a figure, going by the numbers along its axis.
fn place_by_ticks(elements: [Element], measure: Measure, figure: F64) -> F64 {
  (anchor, axis, baseline) = if measure is :applicants {
    ("middle", 0, 0.0)
  } else {
    ("end", 1, 4.0)
  }

  ticks = elements.filter(
    each => each.name == "text"
      and each.get("font-size") == "12"
      and each.get("text-anchor") == anchor
  )
  (low, high) = (ticks[0], ticks[ticks.size - 1])
  share = (figure - number_in(low.text)) / (number_in(high.text) - number_in(low.text))
  low.place().mix(high.place(), share).component(axis) - baseline
}

fn page_of(elements: [Element]) -> Rect {
  Rect.sized(vec2(0.0, 0.0), vec2(elements[0].number("width"), elements[0].number("height")))
}

test "each month has one dot, at its figures by the axes, and hollow just beside a gap" (
  course: Course,
  keeps_season: Bool,
) {
  reported = course.trail()
  plotted = if keeps_season { reported } else { seasons.adjust(reported) else reported }
  elements = drawn(reported, keeps_season)
  dots = drawing_of(elements, of_inset: false).dots
  expect dots.map(dot => dot.month) == reported.readings.map(each => month_text(each.month))
  for index, reading in plotted.readings {
    dot = dots[index]
    expect dot.at.x.is_near(place_by_ticks(elements, :applicants, reading.applicants), 0.05)
    expect dot.at.y.is_near(place_by_ticks(elements, :openings, reading.openings), 0.05)
    expect page_of(elements).has(dot.at)
    expect dot.is_hollow
      == ((index > 0 and not is_next_month(reported, index - 1))
        or (index + 1 < dots.size and not is_next_month(reported, index)))
  }
}

test "the axis that runs across is called Applicants, and the upright one Openings" {
  elements = drawn(walk([]))
  expect elements
      .filter(each => each.text == "Applicants")
      .map(each => each.get("transform").contains("rotate"))
    == [false]
  expect elements
      .filter(each => each.text == "Openings")
      .map(each => each.get("transform").contains("rotate"))
    == [true]
}
