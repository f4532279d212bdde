// Puts a chart on a page, with its title, axes, key and notes.
import markup
import vectors { vec2 }
import ./caption
import ./chart { Chart }
import ./geometry { Point }
import ./lettering
import ./market { Column }
import ./marks { ink, muted_ink, pixels }
import ./trail { Trail, month_text }
import ./view { View, tick_font_size }

const page_margin = 28.0
const axis_height = 62.0

data Style { size: F64, weight: Int, color: Str }

const title_style = Style { size: 24.0, weight: 700, color: ink }
const subtitle_style = Style { size: 14.0, weight: 400, color: muted_ink }
const note_style = Style { size: 13.0, weight: 400, color: muted_ink }

// The page is filled from the top down, and `height` is how much of it is used.
type Page { width: F64, height: F64 = page_margin, parts: List<Html> = [] }

pub fn render(chart: Chart, title: Str, market: [Column] = []) -> Text {
  tick_widths =
    chart.plot.view.ticks(:openings).map(tick => lettering.width(tick.text, tick_font_size))
  left = (page_margin + 34.0 + (tick_widths.max() else panic("an axis has ticks"))).round()
  size = chart.plot.view.frame.high
  subtitle = caption.subtitle(chart, market)
  notes = caption.notes(chart)

  var page = Page { width: left + right_edge(chart) }
  page.write(title, title_style)
  page.write(subtitle, subtitle_style)
  page.add(draw_key(chart.trail), vec2(page_margin, 10.0), 26.0)
  page.add(draw_plot(chart, left - page_margin), vec2(left, 0.0), size.y + axis_height)
  for note in notes { page.write(note, note_style) }

  width = pixels(page.width)
  height = pixels((page.height + page_margin).round())
  image: Html = """
    <svg xmlns="http://www.w3.org/2000/svg" width="{width}" height="{height}" viewBox="0 0 {width} {height}" font-family="Helvetica, Arial, 'Liberation Sans', sans-serif">
    <title>{title}</title>
    <desc>{subtitle} {notes.join(" ")}</desc>
    <rect width="{width}" height="{height}" fill="white"/>
    {page.parts}</svg>

    """
  image.xml()
}

// Returns where the page ends, from the left of the plot. A long number can outreach the margin.
fn right_edge(chart: Chart) -> F64 {
  view = chart.plot.view
  var edge = max(view.frame.high.x, chart.inset?.box.high.x else 0.0) + page_margin
  for tick in view.ticks(:applicants) {
    edge = max(edge, (tick.position + lettering.width(tick.text, tick_font_size) / 2.0).ceil())
  }

  edge
}

fn Page.add(edit self, part: Html, offset: Point, height: F64) {
  @height += offset.y
  @parts.push("<g transform=\"translate({pixels(offset.x)} {pixels(@height)})\">\n{part}</g>\n")
  @height += height
}

fn Page.write(edit self, text: Str, style: Style) {
  for line in lettering.wrap(text, style.size, @width - 2.0 * page_margin) {
    @parts.push("""
      <text x="{page_margin}" y="{pixels(@height + style.size)}" font-size="{style.size}" font-weight="{style.weight}" fill="{style.color}">{line}</text>

      """)
    @height += (style.size * 1.45).round()
  }
}

// The key shows which shade is early and which is late.
fn draw_key(trail: Trail) -> Html {
  if trail.readings.size == 1 { return "" }
  var swatches = List<Html>()
  for i in 0..20 {
    color = marks.shade(F64(i) / 19.0)
    swatches.push("<rect x=\"{62 + 7 * i}\" y=\"4\" width=\"7\" height=\"6\" fill=\"{color}\"/>\n")
  }

  """
    <g font-size="12" fill="{muted_ink}">
    <text y="11">{month_text(trail.first().month)}</text>
    {swatches}<text x="211" y="11">{month_text(trail.last().month)}</text>
    </g>

    """
}

fn draw_plot(chart: Chart, axis_width: F64) -> Html {
  var layers: List<Html> = [draw_axes(chart.plot.view, axis_width)]
  for each in chart.loops {
    layers.push(marks.draw_loop(chart.trail, chart.plot.view, each))
  }

  if chart.inset is some(inset) { layers.push(marks.draw_connectors(inset)) }
  layers.push(marks.draw_panel(chart.trail, chart.plot))
  if chart.inset is some(inset) { layers.push(marks.draw_inset(chart.trail, inset)) }
  Html.join(layers)
}

fn draw_axes(view: View, axis_width: F64) -> Html {
  size = view.frame.size()
  var grid = "", ticks = List<Html>()
  for tick in view.ticks(:applicants) {
    x = pixels(tick.position)
    grid.add("M{x} 0V{size.y}")
    ticks.push("<text x=\"{x}\" y=\"{size.y + 18.0}\" text-anchor=\"middle\">{tick.text}</text>\n")
  }

  for tick in view.ticks(:openings) {
    grid.add("M0 {pixels(tick.position)}H{size.x}")
    y = pixels(tick.position + 4.0)
    ticks.push("<text x=\"-8\" y=\"{y}\" text-anchor=\"end\">{tick.text}</text>\n")
  }

  """
    <path d="{grid}" stroke="#edeff2"/>
    <path d="M0 0V{size.y}H{size.x}" fill="none" stroke="#aab0ba"/>
    <g font-size="{tick_font_size}" fill="{muted_ink}">
    {ticks}</g>
    <g font-size="14" font-weight="700" fill="{ink}" text-anchor="middle">
    <text x="{size.x / 2.0}" y="{size.y + 42.0}">Applicants</text>
    <text transform="translate({12.0 - axis_width} {size.y / 2.0}) rotate(-90)">Openings</text>
    </g>

    """
}
