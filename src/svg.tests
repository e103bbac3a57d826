// Reads a drawing back, for tests. It relies on each element having a line of its own.
import ./paper { Area }

// `group` is the id of the group that it's in.
pub data Element { group: Text, tag: Text, attributes: Map<Text, Text>, text: Text, inner: Text }

pub fn elements(file: [u8]) -> List<Element> {
  var found = List<Element>(), group = ""
  for line in (file.utf8() else panic("a drawing is UTF-8")).lines() {
    if line == "</g>" { group = "" }
    if not line.bytes[1].is_letter() { continue }
    (opening, rest) = line[1..].cut('>')
    (tag, pairs) = opening.cut(' ')
    var attributes = Map<Text, Text>()
    for pair in (pairs else "").split('"').list().chunks(2) {
      if pair is [name, value] { attributes[name.trim().trim_suffix("=")] = value }
    }

    if tag == "g" {
      group = attributes["id"]
    } else {
      inner = rest else ""
      found.push(Element { group, tag, attributes, text: plain_text(inner), inner })
    }
  }

  found
}

fn plain_text(marked_up: Str) -> Text {
  runs = marked_up.split('>').map(run => run.cut('<').0)
  runs.join("")
    .replace("&lt;", "<")
    .replace("&gt;", ">")
    .replace("&quot;", "\"")
    .replace("&#39;", "'")
    .replace("&amp;", "&")
}

pub fn Element.number(self, name: Str) -> F64 {
  @attributes[name].to_float() else panic("it's a number")
}

// An arrow is a triangle, whose second corner is its tip.
pub fn Element.is_arrow(self) -> Bool { @tag == "polyline" }

pub fn Element.corners(self) -> List<(F64, F64)> {
  @attributes["points"].words().map(point => {
    [x, y] = point.split(',').filter_map(word => word.to_float()) else panic("it's a point")
    (x, y)
  })
}

// What a rectangle, a circle or a line along x or y covers, or the box around an arrow.
pub fn Element.area(self) -> Area {
  if @is_arrow() {
    return bounds(@corners().map(((x, y)) => paper.centered(x, y, 0.0, 0.0)))
  }

  if @tag == "rect" {
    (width, height) = (@number("width"), @number("height"))
    return Area { left: @number("x"), top: @number("y"), width, height }
  }

  if @tag == "circle" {
    return paper.centered(@number("cx"), @number("cy"), 2.0 * @number("r"), 2.0 * @number("r"))
  }

  (x1, y1, x2, y2) = (@number("x1"), @number("y1"), @number("x2"), @number("y2"))
  width = if x1 == x2 { @number("stroke-width") } else { (x2 - x1).abs() }
  height = if y1 == y2 { @number("stroke-width") } else { (y2 - y1).abs() }
  paper.centered((x1 + x2) / 2.0, (y1 + y2) / 2.0, width, height)
}

// The most that a piece's number covers, in a font with wide digits.
pub fn Element.number_area(self) -> Area {
  [x, y, narrowing, stretch] = @attributes["transform"]
      .replace("translate(", "")
      .replace("scale(", "")
      .replace(")", "")
      .words()
      .map(word => word.to_float() else panic("it's only shifted and scaled"))
    else panic("it's shifted once and scaled once")
  expect narrowing > 0.0 and stretch == 1.0
  size = @number("font-size")
  Area {
    left: x,
    top: y - 0.73 * size,
    width: F64(@text.size) * 0.636 * size * narrowing,
    height: 0.73 * size,
  }
}

// What each line of some text in the key covers, if it's ASCII.
pub fn Element.line_areas(self) -> List<Area> {
  size = @number("font-size")
  elements(@inner.replace("</tspan>", "\n")).map(span => Area {
    left: span.number("x"),
    top: span.number("y") - 0.8 * size,
    width: F64(span.text.size) * 0.61 * size,
    height: size,
  })
}

// The color that a shape or a mark puts at a point, if any.
pub fn Element.color_at(self, x: F64, y: F64) -> Text? {
  area = @area()
  (across, down) = ((x - area.center_x()).abs(), (y - area.center_y()).abs())
  outside = if @tag == "circle" {
    across.hypot(down) - area.width / 2.0
  } else {
    max(across - area.width / 2.0, down - area.height / 2.0)
  }

  half_line = if @is_shape() { @number("stroke-width") / 2.0 } else { 0.0 }
  if outside > half_line { return none }
  if @is_arrow() {
    [a, b, c] = @corners() else panic("it's a triangle")
    sides =
      [(a, b), (b, c), (c, a)].map(((p, q)) => (q.0 - p.0) * (y - p.1) > (q.1 - p.1) * (x - p.0))
    return if sides.all(side => side == sides[0]) { @attributes["fill"] } else { none }
  }

  @attributes[if @is_shape() and outside < -half_line { "fill" } else { "stroke" }]
}

// The shapes and marks, from the bottom up.
pub fn furniture_in(elements: [Element]) -> List<Element> {
  elements.filter(one => one.group is "pieces" | "arrows")
}

// The one that's seen at a point.
pub fn topmost(furniture: [Element], x: F64, y: F64) -> Int? {
  furniture.find_last_where(one => one.color_at(x, y) is not none)
}

pub fn Element.is_shape(self) -> Bool { @tag == "rect" or @tag == "circle" }

// Whether it has any color but a gray.
pub fn Element.is_red(self) -> Bool {
  colors = ["fill", "stroke"].filter_map(name => @attributes.get(name).map(color => copy color))
  colors.any(color => color[1..].repeat(2) != color[1..3].repeat(color.size - 1))
}

// A thousandth of a millimeter is far more than a drawing's numbers are rounded by.
pub fn is_near(a: F64, b: F64) -> Bool { (a - b).abs() < 0.001 }

pub fn is_within(inner: Area, outer: Area) -> Bool { outer.inset(-0.001).holds(inner) }

// The smallest area that holds all of these.
pub fn bounds(areas: [Area]) -> Area {
  (left, top) = (least(areas.map(area => area.left)), least(areas.map(area => area.top)))
  right = -least(areas.map(area => -area.right()))
  bottom = -least(areas.map(area => -area.bottom()))
  Area { left, top, width: right - left, height: bottom - top }
}

pub fn least(numbers: [F64]) -> F64 { numbers.min() else panic("there's a number") }
