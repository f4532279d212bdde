// Draws what's inside a plot, as SVG elements.
import colors
import markup
import time { YearMonth }
import ./geometry { Point }
import ./panel { Panel }
import ./strokes { Stroke }
import ./trail { Reading, Trail, month_text }
import ./view { View }

pub const ink = "#1f2430"
pub const muted_ink = "#5b6270"

pub fn pixels(length: F64) -> Text { length.round_to(2).to_fixed(2).without_trailing_zeros() }

fn path_through(points: [Point]) -> Text {
  "M" + points.map(point => "{pixels(point.x)} {pixels(point.y)}").join("L")
}

// The line darkens from 0, the first month, to 1, the last, so its order shows even in gray.
pub fn shade(progress: F64) -> Text {
  hue = (160.0 + 140.0 * progress).to_radians()
  "{colors.oklab(0.77 - 0.45 * progress, 0.12 * hue.cos(), 0.12 * hue.sin())}"
}

fn shade_of(trail: Trail, month: YearMonth) -> Text {
  length = trail.first().month.months_until(trail.last().month)
  if length == 0 { return shade(1.0) }
  shade(F64(trail.first().month.months_until(month)) / F64(length))
}

pub fn draw_panel(trail: Trail, panel: Panel) -> Html {
  lines = panel.strokes.map(stroke => draw_stroke(trail, panel.view, stroke))
  dots = List.filled_by(trail.readings.size, index => draw_dot(trail, panel.view, index))
  """
    <g fill="none" stroke-width="2.2" stroke-linecap="round">
    {lines}</g>
    <g stroke-width="1.4">
    {dots}</g>

    """
}

fn draw_stroke(trail: Trail, view: View, stroke: Stroke) -> Html {
  (start, end) = stroke.ends(view)
  color = shade_of(trail, stroke.segment.to.month)
  "<path class=\"line\" d=\"{path_through([start, end])}\" stroke=\"{color}\"/>\n"
}

// A month that's next to a missing one gets a hollow dot.
fn draw_dot(trail: Trail, view: View, index: Int) -> Html {
  reading = trail.readings[index]
  at = view.place(reading)
  color = shade_of(trail, reading.month)
  (radius, fill) = if trail.is_beside_gap(index) { (3.6, "white") } else { (1.7, color[..]) }
  """
    <circle class="month" cx="{pixels(at.x)}" cy="{pixels(at.y)}" r="{radius}" fill="{fill}" stroke="{color}"><title>{tooltip(reading)}</title></circle>

    """
}

fn tooltip(reading: Reading) -> Text {
  figures = "{amount_text(reading.openings)} openings, {amount_text(reading.applicants)} applicants"
  "{month_text(reading.month)}: {figures}"
}

// Keeps four significant digits, and all of those before the point.
fn amount_text(amount: F64) -> Text {
  places = (3.0 - amount.log10().floor()).to_int_clamped(0, 100)
  amount.to_fixed(places).without_trailing_zeros().with_commas()
}

expect [0.0, 0.012345, 7.2, 12345.6].map(amount_text) == ["0", "0.01235", "7.2", "12,346"]
