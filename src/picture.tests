// Reads an SVG back as a viewer would, so that tests can look at what's drawn and not at the
// layout.
import vectors { vec2 }
import ./geometry { Line, Point, Rect }
import ./lettering

// `attributes` includes the inherited ones, and `origin` is the sum of the translations. `parent`
// is a position in the list of elements, which is in drawing order.
pub data Element {
  name: Text,
  attributes: Map<Text, Text> = Map(),
  classes: List<Text> = [],
  origin: Point = vec2(0.0, 0.0),
  parent: Int = -1,
  text: Text = "",
}

pub fn Element.get(self, attribute: Str) -> Text { @attributes.get(attribute) else "" }

pub fn number_in(text: Str) -> F64 { text.replace(",", "").to_float() else panic("it's a number") }

pub fn Element.number(self, attribute: Str) -> F64 { number_in(@get(attribute)) }

// Returns where on the page a circle or a text is.
pub fn Element.place(self) -> Point {
  (x, y) = if @name == "circle" { ("cx", "cy") } else { ("x", "y") }
  @origin + vec2(@number(x), @number(y))
}

fn point_in(text: Str) -> Point {
  (x, some(y)) = text.cut(' ') else panic("a point has two numbers")
  vec2(number_in(x), number_in(y))
}

// Returns where on the page the corners of a path are.
pub fn Element.corners(self) -> List<Point> {
  @get("d")
    .replace("Z", "")
    .replace("M", "L")
    .split('L')
    .filter(part => part != "")
    .map(part => @origin + point_in(part))
}

pub fn Element.line(self) -> Line {
  [from, to] = @corners() else panic("a line has two ends")
  Line { from, to }
}

// Panics unless the tags nest properly.
pub fn elements_of(image: Str) -> List<Element> {
  var elements = List<Element>(), open = -1
  for piece in image.split('<').list()[1..] {
    (tag, some(text)) = piece.cut('>') else panic("a tag ends")
    if tag.strip_prefix("/") is some(name) {
      if name != elements[open].name { panic("the innermost tag is closed first") }
      open = elements[open].parent
      continue
    }

    (name, attributes) = tag.trim_suffix("/").cut(' ')
    var element = elements.get(open) else Element { name: "" }
    (element.name, element.parent, element.text) = (name, open, text.trim())
    element.set(attributes else "")
    elements.push(element)
    if not tag.ends_with("/") { open = elements.size - 1 }
  }

  if open != -1 { panic("every tag is closed") }
  elements
}

fn Element.set(edit self, attributes: Str) {
  for pair in attributes.split('"').list().chunks(2) {
    [written, value] = pair else continue
    name = written.trim().trim_suffix("=")
    @attributes[name] = value
    if name == "class" { @classes.push(value) }
    if name == "transform" {
      @origin += point_in(value.trim_prefix("translate(").cut(')').0)
    }
  }
}

// `month` is how the dot's hover text begins.
pub data Dot { month: Text, hover_text: Text, at: Point, is_hollow: Bool }

pub data Words { heading: Text, details: List<Text>, box: Rect }

// Returns the room that a text takes, from its baseline up to the height of a capital.
fn Element.box(self) -> Rect {
  size = vec2(lettering.width(@text, @number("font-size")), 0.75 * @number("font-size"))
  share = match @get("text-anchor") {
    "start" => 0.0
    "middle" => 0.5
    else => 1.0
  }

  Rect.sized(@place() - vec2(share * size.x, size.y), size)
}

// What's drawn in the main plot, or in the inset, in drawing order.
pub data Drawing {
  dots: List<Dot> = [],
  lines: List<Line> = [],
  rings: List<Point> = [],
  leaders: List<Line> = [],
  labels: List<Words> = [],
}

fn Element.has_ink(self, paint: Str) -> Bool { @get(paint).starts_with("#") }

// Anything that's drawn without ink is left out.
pub fn drawing_of(elements: [Element], of_inset: Bool) -> Drawing {
  var drawing = Drawing {}
  for position, each in elements {
    if each.classes.has("inset") != of_inset { continue }
    match (each.name[..], each.classes.last() else "") {
      ("circle", "month") if each.has_ink("stroke") and each.number("r") > 1.0 => {
        hover_text = elements[position + 1].text
        (month, is_hollow) = (hover_text.cut(':').0, not each.has_ink("fill"))
        drawing.dots.push(Dot { month, hover_text, at: each.place(), is_hollow })
      }
      ("circle", _) if each.has_ink("stroke") => drawing.rings.push(each.place())
      ("path", "line") if each.has_ink("stroke") and each.number("stroke-width") > 1.0 =>
        drawing.lines.push(each.line())
      ("path", _) if each.get("stroke-width") == "0.8" and each.get("stroke-dasharray") == "" =>
        drawing.leaders.push(each.line())
      ("g", "label") => {
        texts = elements.filter(
          text => text.parent == position
            and text.has_ink("fill")
            and text.number("font-size") >= 10.0
        )
        details = texts[1..].map(text => text.text)
        box = Rect.around(texts.flat_map(text => [text.box().low, text.box().high]))
        drawing.labels.push(Words { heading: texts[0].text, details, box })
      }
      else => {}
    }
  }

  drawing
}

// A long subtitle is wrapped over several lines.
pub fn subtitle_lines(elements: [Element]) -> List<Element> {
  elements.filter(each => each.get("font-size") == "14" and each.get("font-weight") == "400")
}

fn note_lines(elements: [Element]) -> List<Text> {
  elements.filter(each => each.get("font-size") == "13").map(each => each.text)
}

// Returns the notes under the plot, run together.
pub fn notes_in(elements: [Element]) -> Text { note_lines(elements).join(" ") }

// What a reader can read on a whole chart. `dots` has the hover text of each dot in the main plot,
// and `inset_dates` is none if there's no inset. Text is still escaped, as it is in the SVG.
pub data Picture {
  svg: Text,
  subtitle: Text,
  note_lines: List<Text>,
  dots: List<Text>,
  labels: List<Words>,
  inset_dates: List<Text>?,
}

pub fn Picture.of(svg: Str) -> Picture {
  elements = elements_of(svg)
  plot = drawing_of(elements, of_inset: false)
  inset_dates: List<Text>? = if elements.any(each => each.classes.has("inset")) {
    drawing_of(elements, of_inset: true).labels.map(label => label.heading)
  } else {
    none
  }

  Picture {
    svg,
    subtitle: subtitle_lines(elements).map(line => line.text).join(" "),
    note_lines: note_lines(elements),
    dots: plot.dots.map(dot => dot.hover_text),
    labels: plot.labels,
    inset_dates,
  }
}

pub fn Picture.notes(self) -> Text { @note_lines.join(" ") }

// Returns what the subtitle says after the period.
pub fn Picture.season_words(self) -> Text {
  @subtitle.cut_text(". ").1 else panic("the subtitle has two sentences")
}

pub fn Picture.has_label(self, month: Str, role: Str) -> Bool {
  @labels.any(label => label.heading == month and label.details.any(detail => detail == role))
}

// Returns what each loop is called and its dates, from the notes.
pub fn Picture.loops(self) -> List<Text> {
  @note_lines.filter(line => line.starts_with("Loop")).map(line => "{line.cut(',').0}")
}
