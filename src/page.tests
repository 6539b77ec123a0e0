// Reads an SVG back as a viewer would, into shapes at their places on the page. It knows only the
// parts of SVG that the elevation uses, and panics at any other, so that none is silently ignored.

// In pixels from the page's top left corner.
pub data Area { left: F64, top: F64, right: F64, bottom: F64 }

pub fn Area.grown(self, by: F64) -> Area {
  Area { left: @left - by, top: @top - by, right: @right + by, bottom: @bottom + by }
}

pub fn Area.holds(self, inner: Area) -> Bool {
  @left <= inner.left and inner.right <= @right and @top <= inner.top and inner.bottom <= @bottom
}

pub fn Area.overlaps(self, other: Area) -> Bool {
  @left < other.right and other.left < @right and @top < other.bottom and other.top < @bottom
}

pub type Form = rect | line | label

pub data Shape {
  form: Form,
  area: Area,  // A label's is the point that it's anchored to.
  stroke_width: F64,
  style: Map<Text, Text>,  // its attributes, with those that it inherits
  group_title: Text,
  words: Text,
}

pub fn Shape.attribute(self, name: Str) -> Text { @style.get(name) else "" }

pub fn Shape.int_attribute(self, name: Str) -> Int {
  @attribute(name).to_int() else panic("not a whole number")
}

pub fn Shape.is_lintel(self) -> Bool { @attribute("class") == "lintel" }
pub fn Shape.is_brick(self) -> Bool { @attribute("class") != "" and not @is_lintel() }

// In ems, rounded up. The viewer chooses the font, so these are from a wide one, DejaVu Serif.
fn letter_width(letter: Char) -> F64 {
  match letter {
    ' ' | ',' | '/' => 0.34
    'f' | 'i' | 'j' | 'l' | 't' => 0.41
    'm' | 'w' | 'W' => 1.03
    'a'..='z' | '0'..='9' => 0.65
    'L' | 'S' => 0.69
    else => panic("an unknown letter")
  }
}

// Returns what the shape may paint, with its stroke or its letters.
pub fn Shape.painted(self) -> Area {
  if @form != :label { return @area.grown(@stroke_width / 2.0) }

  em = number(@attribute("font-size"))
  widening = if @attribute("font-weight") == "bold" { 1.2 } else { 1.0 }
  width = em * widening * @words.char_list().sum(letter => letter_width(letter))
  left = @area.left - match @attribute("text-anchor") {
    "" => 0.0
    "middle" => width / 2.0
    "end" => width
    else => panic("an unknown anchor")
  }

  Area { left, top: @area.top - em, right: left + width, bottom: @area.top + em / 4.0 }
}

// The shapes are in the order that they're painted.
pub data Page { area: Area, shapes: List<Shape> }

pub fn Page.bricks(self) -> List<Shape> { @shapes.filter(shape => shape.is_brick()) }
pub fn Page.labels(self) -> List<Shape> { @shapes.filter(shape => shape.form == :label) }

// Returns the page's text. Labels that follow each other on one baseline make one line.
pub fn Page.text_lines(self) -> List<Text> {
  @labels().chunks_by(label => label.area.top).map(line => line.map(label => label.words).join(" "))
}

// What an element takes from those around it.
data Context {
  origin: (F64, F64) = (0.0, 0.0),
  scale: (F64, F64) = (1.0, 1.0),
  style: Map<Text, Text> = Map(),
  title: Text = "",
}

const known_attributes: List<Text> = [
  "xmlns", "viewBox", "transform", "class", "x", "y", "width", "height", "d", "fill", "stroke",
  "stroke-width", "font-family", "font-size", "font-weight", "text-anchor",
]

fn number(text: Str) -> F64 { text.to_float() else panic("not a number") }

fn pair(text: Str) -> (F64, F64) {
  [first, second] = text.words().list() else panic("not two numbers")
  (number(first), number(second))
}

fn attributes_of(tag: Str) -> Map<Text, Text> {
  var found = Map<Text, Text>()
  pieces = tag.split('\'').list()
  for at in 1..pieces.size by 2 {
    name = (pieces[at - 1].cut_last(' ').1 else panic("no attribute")).trim_suffix("=")
    if not known_attributes.has(name) { panic("an unknown attribute") }
    found[name] = pieces[at]
  }

  found
}

fn Context.enter(self, attributes: Map<Text, Text>) -> Context {
  var inner = copy self
  for name, value in attributes { inner.style[name] = value }
  for step in (attributes.get("transform") else "").split(')') {
    match step.trim().cut('(') {
      ("translate", some(by)) => inner.origin = inner.on_page(pair(by))
      ("scale", some(by)) => inner.scale = (inner.scale.0 * pair(by).0, inner.scale.1 * pair(by).1)
      ("", none) => {}
      else => panic("an unknown transform")
    }
  }

  inner
}

fn Context.on_page(self, point: (F64, F64)) -> (F64, F64) {
  (@origin.0 + @scale.0 * point.0, @origin.1 + @scale.1 * point.1)
}

fn Context.number(self, name: Str) -> F64 { number(@style.get(name) else "0") }

fn Context.shape(self, form: Form, from: (F64, F64), to: (F64, F64), words: Str = "") -> Shape {
  (x0, y0) = @on_page(from)
  (x1, y1) = @on_page(to)
  stroke_width = if @style.has("stroke") {
    number(@style.get("stroke-width") else "1")
  } else {
    0.0
  }

  Shape {
    form,
    area: Area { left: min(x0, x1), top: min(y0, y1), right: max(x0, x1), bottom: max(y0, y1) },
    stroke_width: stroke_width * max(@scale.0.abs(), @scale.1.abs()),
    style: @style,
    group_title: @title,
    words,
  }
}

// Each piece of a path is a move, and then one line across or down.
fn Context.lines(self) -> List<Shape> {
  path = @style.get("d") else panic("a path has no lines")
  path.split('M').filter(piece => not piece.is_empty()).map(piece => {
    at = piece.find_in(ascii_set("hHv")) else panic("an unknown line")
    (x, y) = pair(piece[..at])
    by = number(piece[at + 1..])
    @shape(:line, (x, y), match piece[at] {
      'h' => (x + by, y)
      'H' => (by, y)
      else => (x, y + by)
    })
  })
}

pub fn read_page(svg: Str) -> Page {
  var open: List<Context> = [Context {}], shapes = List<Shape>(), page: Area? = none
  for piece in svg.split('<').list()[1..] {
    (tag, some(words)) = piece.cut('>') else panic("a tag doesn't end")
    if tag.starts_with("/") {
      _ = open.pop()
      continue
    }

    attributes = attributes_of(tag)
    context = open[open.size - 1].enter(attributes)
    (x, y) = (context.number("x"), context.number("y"))
    match tag.cut(' ').0 {
      "svg" => {
        (right, bottom) = (context.number("width"), context.number("height"))
        expect attributes.get("viewBox") == "0 0 {right} {bottom}"
        page = Area { left: 0.0, top: 0.0, right, bottom }
      }
      "g" => {}
      "title" => open[open.size - 1].title = if open.size > 2 { words } else { "" }
      "rect" => {
        width = number(attributes.get("width") else "0")
        height = number(attributes.get("height") else "0")
        expect width > 0.0 and height > 0.0
        shapes.push(context.shape(:rect, (x, y), (x + width, y + height)))
      }
      "path" => shapes.append(context.lines())
      "text" => shapes.push(context.shape(:label, (x, y), (x, y), words))
      else => panic("an unknown element")
    }

    if not tag.ends_with("/") { open.push(context) }
  }

  expect open.size == 1
  Page { area: page else panic("no svg element"), shapes }
}
