// Reads a finished SVG back, so that tests can look at what a viewer would be given.
import vectors { vec2 }
import ./geometry { Point, Rect }

// `group` is the id of the last group that was opened before it.
pub data Element { group: Text, tag: Text, attributes: Map<Text, Text>, text: Text }

pub fn elements_of(svg: Str) -> List<Element> {
  var elements = List<Element>(), group = ""
  for piece in svg.split('<') {
    (inside, some(text)) = piece.cut('>') else continue
    (tag, some(rest)) = inside.cut(' ') else {
      // A tooltip becomes the text of the shape that it's in.
      if inside == "title" { elements[elements.size - 1].text = text }
      continue
    }

    var attributes = Map<Text, Text>()
    for pair in rest.split('"').list().chunks(2) {
      if pair is [name, value] { attributes[name.trim_chars(ascii_set(" ="))] = value }
    }

    if tag == "g" { group = attributes["id"] }
    elements.push(Element { group, tag, attributes, text })
  }

  elements
}

fn number_in(text: Str) -> F64 { text.to_float() else panic("{text} isn't a number") }

pub fn Element.get(self, attribute: Str) -> Str { @attributes.get(attribute) else "" }
pub fn Element.class(self) -> Str { @get("class") }

// As in SVG, a number that's left out is 0.
pub fn Element.number(self, attribute: Str) -> F64 {
  number_in(@attributes.get(attribute) else "0")
}

pub fn Element.numbers(self, attribute: Str) -> List<F64> {
  @get(attribute).replace(",", " ").words().map(word => number_in(word))
}

pub fn Element.points(self) -> List<Point> {
  @numbers("points").chunks(2).map(pair => vec2(pair[0], pair[1]))
}

pub fn Element.center(self) -> Point { vec2(@number("cx"), @number("cy")) }

pub fn Element.frame(self) -> Rect {
  low = vec2(@number("x"), @number("y"))
  Rect { low, high: low + vec2(@number("width"), @number("height")) }
}

// What a row of text covers, from its capitals down to its descenders.
pub fn Element.text_box(self) -> Rect {
  (x, y, size) = (@number("x"), @number("y"), @number("font-size"))
  Rect { low: vec2(x, y - size * 0.8), high: vec2(x + @number("textLength"), y + size * 0.2) }
}

// The rest measure for themselves, and use neither the grid nor the geometry that placed the
// labels.

// The SVG rounds to a tenth of a pixel.
pub fn is_same_point(a: Point, b: Point) -> Bool { (a - b).length() < 0.15 }

pub fn distance(rect: Rect, point: Point) -> F64 {
  (rect.low - point).max(point - rect.high).max(vec2(0.0, 0.0)).length()
}

pub fn are_apart(a: Rect, b: Rect) -> Bool {
  a.high.x < b.low.x or b.high.x < a.low.x or a.high.y < b.low.y or b.high.y < a.low.y
}

// Points along a path, at most 3 pixels apart.
pub fn samples_along(path: [Point]) -> List<Point> {
  var samples = List<Point>()
  for at in 1..path.size {
    (from, to) = (path[at - 1], path[at])
    count = 1 + ((to - from).length() / 3.0).to_int_clamped()
    for step in 0..=count { samples.push(from.mix(to, F64(step) / F64(count))) }
  }

  samples
}
