// Draws what's inside a plot, as SVG elements.
import colors
import markup
import time { YearMonth }
import vectors { vec2 }
import ./arrows { Arrow }
import ./geometry { Point, Rect }
import ./inset { Inset }
import ./labels { Label, Request, detail_size, heading_size, landmark_ring, line_height }
import ./loops { Loop }
import ./panel { Panel }
import ./strokes { Stroke }
import ./trail { Reading, Trail, amount_text, month_text }
import ./view { View }

pub const ink = "#1f2430"
pub const muted_ink = "#5b6270"
const loop_ink = "#9a5b00"
const date_ring = 3.8  // This is a radius, in pixels.

pub fn pixels(length: F64) -> Text { length.round_to(2).to_fixed(2).without_trailing_zeros() }

fn path_through(points: [Point]) -> Text {
  "M" + points.map(point => "{pixels(point.x)} {pixels(point.y)}").join("L")
}

// The line darkens from 0, the first month, to 1, the last, so its order shows even in gray.
pub fn shade(progress: F64) -> Text {
  hue = (160.0 + 140.0 * progress).to_radians()
  "{colors.oklab(0.77 - 0.45 * progress, 0.12 * hue.cos(), 0.12 * hue.sin())}"
}

fn shade_of(trail: Trail, month: YearMonth) -> Text {
  length = trail.first().month.months_until(trail.last().month)
  if length == 0 { return shade(1.0) }
  shade(F64(trail.first().month.months_until(month)) / F64(length))
}

pub fn draw_loop(trail: Trail, view: View, found: Loop) -> Html {
  path = path_through(found.outline(trail).map(point => view.place_point(point)))
  "<path class=\"loop\" d=\"{path}Z\" fill=\"#f5b53d\" fill-opacity=\"0.14\"/>\n"
}

// This goes under the plot's own marks.
pub fn draw_connectors(inset: Inset) -> Html {
  connectors = inset.connectors().map(line => path_through([line.from, line.to])).join("")
  """
    <path d="{connectors}" stroke="#aab0ba" stroke-width="0.8" stroke-dasharray="3 3"/>

    """
}

pub fn draw_inset(trail: Trail, inset: Inset) -> Html {
  heading = Rect { ..inset.box, high: vec2(inset.box.high.x, inset.panel.view.frame.low.y) }
  zoom = inset.zoom().to_fixed(1).without_trailing_zeros()
  """
    <g class="inset">
    <path d="{outline(inset.box)}" fill="white"/><path d="{outline(heading)}" fill="#edeff2"/>
    <text x="{pixels(heading.low.x + 8.0)}" y="{pixels(heading.high.y - 7.0)}" font-size="12" fill="{ink}">The worst tangle, enlarged {zoom}×</text>
    {draw_panel(trail, inset.panel)}<path d="{outline(inset.box)}{outline(inset.source)}" fill="none" stroke="{muted_ink}"/>
    </g>

    """
}

fn outline(rect: Rect) -> Text { path_through(rect.edges().map(edge => edge.from)) + "Z" }

pub fn draw_panel(trail: Trail, panel: Panel) -> Html {
  """
    <g stroke-width="2.2" stroke-linecap="round">
    {draw_trail(trail, panel)}</g>
    {panel.labels.map(draw_backing)}{panel.labels.map(draw_pointer)}{panel.labels.map(draw_words)}

    """
}

// Draws a month at a time, so that a later stretch is on top of earlier arrows and dots too.
fn draw_trail(trail: Trail, panel: Panel) -> List<Html> {
  view = panel.view
  lines = panel.strokes.map(stroke => (Int(stroke.segment.index), draw_stroke(trail, view, stroke)))
  heads = panel.arrows.map(arrow => (Int(arrow.stroke.segment.index), draw_arrow(trail, arrow)))
  shown = trail.indexes_where(reading => view.frame.has(view.place(reading)))
  dots = shown.map(index => (index, draw_dot(trail, view, index)))
  (lines + heads + dots).sorted_by(((index, _)) => index).map(((_, mark)) => mark)
}

fn draw_stroke(trail: Trail, view: View, stroke: Stroke) -> Html {
  (start, end) = stroke.ends(view)
  color = shade_of(trail, stroke.segment.to.month)
  "<path class=\"line\" d=\"{path_through([start, end])}\" stroke=\"{color}\"/>\n"
}

// A month that's next to a missing one gets a hollow dot.
fn draw_dot(trail: Trail, view: View, index: Int) -> Html {
  reading = trail.readings[index]
  at = view.place(reading)
  color = shade_of(trail, reading.month)
  (radius, fill) = if trail.is_beside_gap(index) { (3.6, "white") } else { (1.7, color[..]) }
  """
    <circle class="month" cx="{pixels(at.x)}" cy="{pixels(at.y)}" r="{radius}" fill="{fill}" stroke="{color}" stroke-width="1.4"><title>{tooltip(reading)}</title></circle>

    """
}

fn draw_arrow(trail: Trail, arrow: Arrow) -> Html {
  ahead = arrow.step.normalize_or_zero()
  across = ahead.perpendicular() * 5.0
  back = arrow.at - ahead * 5.5
  path = path_through([arrow.at + ahead * 6.5, back + across, back + ahead * 2.0, back - across])
  "<path class=\"arrow\" d=\"{path}Z\" fill=\"{shade_of(trail, arrow.stroke.segment.to.month)}\"/>\n"
}

// Clears the line from under a label's words, and from beside its ring and its leader.
fn draw_backing(label: Label) -> Html {
  if not label.request.has_backing { return "" }
  at = label.request.anchor
  edge = label.tip
  start = at + (edge - at).normalize_or_zero() * date_ring
  """
    <path d="{outline(label.box.grown(2.0))}" fill="white"/>
    <g fill="none" stroke="white" stroke-width="3.4"><circle cx="{pixels(at.x)}" cy="{pixels(at.y)}" r="{date_ring}"/><path d="{path_through([start, edge])}"/></g>

    """
}

// A ring marks the month that a label is about, and a leader joins the two if they're apart.
fn draw_pointer(label: Label) -> Html {
  at = label.request.anchor
  (radius, width) = match label.request.subject {
    :landmark(_) => (landmark_ring, 1.6)
    :date(_) => (date_ring, 1.0)
    :area => (0.0, 0.0)
  }

  var pointer: Html = ""
  if radius > 0.0 {
    pointer.add("""
      <circle cx="{pixels(at.x)}" cy="{pixels(at.y)}" r="{radius}" fill="none" stroke="{ink}" stroke-width="{width}"/>

      """)
  }

  if label.leader() is some(leader) {
    start = at + (leader.to - at).normalize_or_zero() * radius
    path = path_through([start, leader.to])
    pointer.add("<path d=\"{path}\" stroke=\"{muted_ink}\" stroke-width=\"0.8\"/>\n")
  }

  pointer
}

fn draw_words(label: Label) -> Html {
  Request { subject, heading, details, .. } = label.request
  box = label.box

  // The box is only an estimate, so the words keep to the side of it that any leader goes to.
  (x, alignment) = if label.tip.x <= box.low.x {
    (box.low.x, "start")
  } else if label.tip.x >= box.high.x {
    (box.high.x, "end")
  } else {
    (box.center().x, "middle")
  }

  baseline = box.low.y + 11.0
  weight = if subject is :date(_) { 400 } else { 700 }
  color = if subject is :area { loop_ink } else { ink }
  var lines: Html = """
    <text x="{pixels(x)}" y="{pixels(baseline)}" font-size="{heading_size}" font-weight="{weight}" fill="{color}">{heading}</text>
    """
  for position, detail in details {
    y = baseline + line_height * F64(position + 1)
    lines.add("""
      <text x="{pixels(x)}" y="{pixels(y)}" font-size="{detail_size}" fill="{muted_ink}">{detail}</text>
      """)
  }

  """
    <g class="label" text-anchor="{alignment}" stroke="white" stroke-opacity="0.7" stroke-width="3" stroke-linejoin="round" paint-order="stroke">{lines}</g>

    """
}

fn tooltip(reading: Reading) -> Text {
  openings = amount_text(reading.openings).with_commas()
  applicants = amount_text(reading.applicants).with_commas()
  "{month_text(reading.month)}: {openings} openings, {applicants} applicants"
}
