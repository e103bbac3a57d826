import shlex
import ./crowd { Crowd }
import ./model
import ./overlap
import ./paper { Area }
import ./plan { Name }
import ./source
import ./svg { Element, is_near, is_within, least }

// The elements of the drawing of this text.
fn elements_of(text: Str, allowance: overlap.Allowance = 0) -> List<Element> {
  svg.elements(encode(Room(source.parse(text), allowance)))
}

fn shapes_in(elements: [Element]) -> List<Element> { elements.filter(one => one.is_shape()) }

fn bounds(shapes: [Element]) -> Area { svg.bounds(shapes.map(shape => shape.area())) }

test "a drawing is one landscape A4 page, and is known by its first lines" {
  file = encode(Room(source.parse(each("", "furniture a 1x1\nplace a")), 0))
  page = svg.elements(file)[0]
  expect page.tag == "svg" and page.attributes["xmlns"] == "http://www.w3.org/2000/svg"
  expect page.attributes["width"] == "297mm" and page.attributes["height"] == "210mm"
  expect page.attributes["viewBox"] == "0 0 297 210"
  expect has_signature(file)
}

test "the furniture fills the page, whatever its size and wherever it stands" {
  size = each("1x1", "round 450", "3000x1", "1x3000")
  lines = each(
    "place a",
    "place a at 998000,-998000",
    "place a at -998000,5\nplace a at 998000,5",
    "place a at 0,-998000\nplace a at 998000,998000",
  )
  shapes = shapes_in(elements_of("furniture a {size}\n{lines}"))
  all = bounds(shapes)
  expect is_within(all, paper.printable)
  expect all.width > 250.0 or all.height > 170.0
  expect shapes.all(shape => shape.area().width > 0.0 and shape.area().height > 0.0)
}

test "a rectangle has a thick edge on the side that it faces, even beneath its twin" {
  turns = each(0..4)
  elements =
    elements_of("furniture a 400x400\nplace a turn {turns * 90}\nplace a turn {turns * 90 + 90}")
  [first, second, one, other] =
    elements.filter(one => one.group == "pieces") else panic("two shapes, and then two thick edges")
  body = first.area()
  expect second.area() == body
  var edges = List<Int>()
  for strip in [one.area(), other.area()] {
    expect is_within(strip, body) and strip.width * strip.height < body.width * body.height / 4.0
    is_flat = is_near(strip.width, body.width)
    if is_flat and is_near(strip.top, body.top) { edges.push(0) }
    if not is_flat and is_near(strip.left, body.left) { edges.push(1) }
    if is_flat and is_near(strip.bottom(), body.bottom()) { edges.push(2) }
    if not is_flat and is_near(strip.right(), body.right()) { edges.push(3) }
  }

  expect edges == [turns, (turns + 1) % 4].sorted()
}

test "a thin screen or a small stand can still be seen" {
  shapes =
    shapes_in(elements_of("furniture a 6000x20\nfurniture b round 50\nplace a\nplace b at 0,30000"))
  expect shapes.map(shape => shape.number("stroke-width")) == [0.2, 0.08]
}

test "larger pieces lie beneath smaller ones" {
  text = "furniture a 450x450\nfurniture b round 4000\nfurniture c 4000x4000\nfurniture d 9000x10\n"
  shapes = shapes_in(elements_of("{text}place a\nplace b\nplace c\nplace d"))
  scale = shapes[0].area().width / 4000.0
  expect shapes.map(shape => "{shape.tag} {(shape.area().width / scale).round()}")
    == ["rect 4000", "circle 4000", "rect 450", "rect 9000"]
}

// Where each piece's number is, in their order.
fn numbers_in(elements: [Element]) -> List<Area> {
  numbers =
    elements.filter(one => one.group == "numbers").sorted_by(one => one.text.to_int() else 0)
  expect numbers.map(one => one.text) == List.filled_by(numbers.size, at => "{at + 1}")
  numbers.map(one => one.number_area())
}

fn are_apart(areas: [Area]) -> Bool {
  areas.all(area => areas.count(other => other.meets(area)) == 1)
}

test "a number keeps off a smaller piece that stands on the middle of its own" {
  under = each("4000x4000", "round 1500")
  elements = elements_of("furniture a {under}\nfurniture b round 900\nplace a\nplace b")
  [large, small] = shapes_in(elements).map(shape => shape.area()) else panic("two pieces")
  [first, second] = numbers_in(elements) else panic("two numbers")
  expect is_within(first, large) and is_within(second, small)
  distance = (first.center_x() - small.center_x()).hypot(first.center_y() - small.center_y())
  expect distance > small.width / 2.0 + first.height
}

test "pieces that are stacked, or nearly, each show their number" {
  others = each("place a\n".repeat(11), "place a at 10,10", "place a at 200,0 turn 90")
  numbers = numbers_in(elements_of("furniture a 450x450\nplace a at 20000,0\nplace a\n{others}"))
  expect numbers.size == 2 + others.count("place") and are_apart(numbers)
}

test "a piece that's too small for its number has it alongside, if it stands alone" {
  elements = elements_of("furniture a 50x50\nplace a at 0,30000\nplace a at 50000,0")
  numbers = numbers_in(elements)
  for at, shape in shapes_in(elements) {
    expect numbers[at].height > 1.4 and is_within(numbers[at], paper.printable)
    expect not numbers[at].meets(shape.area()) and numbers[at].inset(-1.0).meets(shape.area())
  }

  // Beside a row of them, it wouldn't be clear whose number it is.
  row = List.filled_by(30, at => "place a at {50 * at},0\n").join("")
  crowded = elements_of("furniture a 50x50\n{row}place a at 90000,-9000")
  expect is_within(numbers_in(crowded)[15], shapes_in(crowded)[15].area())
}

test "a thin piece that's doubled still has both numbers alongside" {
  elements = elements_of("furniture a 3000x50\nplace a\nplace a at 10,10\nplace a at 20000,9000")
  numbers = numbers_in(elements)
  expect are_apart(numbers) and numbers.all(number => number.height > 1.4)
}

test "a screen in a row has its number next to its arrow, if only its front is free" {
  row = "symbol row\nplace a at -3000,0\nplace a\nplace a at 3000,0\nplace stage at 0,-1025\nend"
  text = "furniture a 3000x50\nfurniture stage 24000x2000\n{row}\nplace row turn {each(0, 90)}"
  crowded = crowd.of(text, 0)
  expect_clear_numbers(crowded)
  expect_clear_facings(crowded)
  expect numbers_in(crowded.elements).all(number => number.height > 1.4)
}

fn expect_clear_numbers(crowded: Crowd) {
  numbers = numbers_in(crowded.elements)
  expect numbers.size == crowded.areas.size and are_apart(numbers)
  for at, number in numbers {
    expect is_within(number, paper.printable)

    // Pieces with one outline have their numbers in a block, and it's the block that's alongside.
    twins = List
      .filled_by(numbers.size, other => other)
      .filter(other => crowded.areas[other] == crowded.areas[at])
    expect crowded.distance(at, svg.bounds(twins.map(twin => numbers[twin]))) < 1.0
  }
}

test "in a room with no heap, no number covers another, and each is on or next to its piece" (
  seed: Int,
) {
  expect_clear_numbers(crowd.generated(seed))
}

test "the numbers of the smallest pieces in the largest room aren't rounded onto each other" {
  expect_clear_numbers(
    crowd.of(
      """
        furniture a 3x1 Z
        furniture b 1x2 Z
        furniture peg round 9 A
        place a at 1,0 turn 270
        place b at 2,1 turn 270
        place b at 2,1 turn 180
        place peg at 990000,990000
        place peg at -990000,-990000
        """,
      0,
    )
  )
}

fn expect_clear_facings(crowded: Crowd) {
  for at, placed in crowded.room.pieces {
    if placed.piece.shape is :rectangle(_, _) { expect crowded.shows_facing(at) }
  }

  expect not numbers_in(crowded.elements).any(number => crowded.is_marked(number))
  expect svg.furniture_in(crowded.elements).all(one => is_within(one.area(), paper.printable))
}

test "every rectangle shows which way it faces, however thin or covered, and no mark hides a number" (
  seed: Int,
) {
  expect_clear_facings(crowd.generated(seed))
}

// A hundred pegs this far out. They set the scale, and give the other pieces numbers of three
// digits.
fn pegs_at(reach: Int) -> Text {
  row = List.filled_by(99, at => "place peg at {-reach - 2 * at},{-reach / 2}\n")
  "furniture peg round 1 Peg\nplace peg at {reach},{reach / 2}\n{row.join("")}"
}

test "screens and panels that cross each other all show which way they face" {
  crossing = """
    furniture screen 3000x50 Piece
    furniture panel 3000x1 Piece
    place screen at 0,0 turn 180
    place screen at 100,450 turn 270
    place screen at 0,25
    place panel at -10,-450
    place panel at -25,25 turn 270
    place screen at 1,100 turn 180
    place panel at 225,25 turn 90
    place panel at -25,-225 turn 180
    place screen at -900,1 turn 270
    place screen at -225,-900 turn 180
    place panel at 225,-225 turn 90
    place screen at 0,450 turn 270
    place screen at -450,0 turn 90
    place screen at 1,-450
    """
  expect_clear_facings(crowd.of("{pegs_at(100_000)}{crossing}", 0))
}

test "a huddle of small pieces in the largest room all show which way they face" {
  huddle = """
    furniture stand 50x50 Piece
    furniture chair 450x450 Piece
    furniture pad 400x400 Piece
    place stand at 25,0 turn 270
    place chair at 0,-450 turn 180
    place stand at 0,-100 turn 180
    place pad at 100,0
    place stand at 25,-900 turn 180
    place stand at 0,10 turn 270
    place chair at -900,0 turn 180
    place chair at 0,0 turn 180
    """
  expect_clear_facings(crowd.of("{pegs_at(990_000)}{huddle}", 1_000_000))
}

test "an arrow finds a gap along a thin piece that other arrows cross" {
  // These face along their length.
  spots = """
    985,252/270 445,550/180 250,343/0 239,273/0 398,74/180 68,100/0 980,588/90 455,649/270
    567,182/0 263,631/270 180,231/0 466,164/90 716,415/0 167,84/270 428,62/270 433,53/180
    939,403/90 391,643/0 357,922/180 62,904/270 280,850/270 796,922/180 681,163/180 408,771/90
    951,596/270 781,82/0 14,440/180 756,779/180
    """
  poles = spots.words().map(spot => "place pole at {spot.replace("/", " turn ")}\n")
  pegs = "furniture peg round 9 A\nplace peg at 60000,60000\nplace peg at -60000,-60000"
  expect_clear_facings(crowd.of("furniture pole 20x2153 Z\n{poles.join("")}{pegs}", 0))
}

test "only a rectangle whose thick edge can't be seen has an arrow" {
  table = "furniture top 2400x750\nfurniture chair 450x450\nplace top\nplace top at 20000,0\n"
  (pitch, arrows) = each((600, 0), (450, 1))
  chairs = List.filled_by(6, at => "place chair at {pitch * at - 1125},510 turn 180\n").join("")
  crowded = crowd.of("{table}{chairs}", 90)
  expect crowded.elements.count(one => one.is_arrow()) == arrows
  expect_clear_facings(crowded)

  // The arrow of a table with chairs tucked all along it keeps off them.
  expect crowded.elements.all(one => one.group != "numbers" or one.number("font-size") == 3.5)
}

test "the grid's labels tell where a piece stands, at a spacing that suits the room" {
  size = each(1, 451, 7000, 19_000, 30_000, 400_000)
  (x, y) = each((0, 0), (-799_123, 799_999), (799_999, -799_123))
  elements = elements_of("furniture a {size}x{size}\nplace a at {x},{y}")
  piece = shapes_in(elements)[0].area()
  scale = piece.width / F64(size)
  grid_parts = elements.filter(one => one.group == "grid")
  var columns = List<F64>(), rows = List<F64>()
  for at, label in grid_parts {
    if label.tag != "text" { continue }
    meters = label.text.strip_suffix(" m")?.to_float() else panic("it's in meters")
    line = grid_parts[at - 1].area()
    half = F64(label.text.size) * 0.3 * label.number("font-size")
    if line.height > line.width {
      expect (line.center_x() - piece.center_x() - (meters * 1000.0 - F64(x)) * scale).abs() < 0.01
      expect is_near(label.number("x"), line.center_x()) and label.number("y") > line.bottom()
      expect label.number("x") + half <= paper.printable.right()
      if columns.last() is some(previous) { expect line.center_x() - previous > 2.0 * half }
      columns.push(line.center_x())
    } else {
      expect (piece.center_y() - line.center_y() - (meters * 1000.0 - F64(y)) * scale).abs() < 0.01
      expect (label.number("y") - line.center_y()).abs() < 1.0 and label.number("x") < line.left
      expect label.number("x") - 2.0 * half >= paper.printable.left - 0.001
      rows.push(line.center_y())
    }
  }

  expect 5 <= columns.size <= 35 and 4 <= rows.size <= 25
  expect is_near(columns[1] - columns[0], rows[0] - rows[1])
}

// Leaves out the headings.
fn key_texts(elements: [Element]) -> List<Text> {
  elements
    .filter(one => one.group == "key" and one.attributes["font-weight"] == "normal")
    .map(one => one.text)
}

test "the key has the count's rows as typed, with their numbers, and the hidden layers" {
  elements = elements_of("""
    layer '<rain>' hidden
    layer band hidden
    furniture cake round 901 'Cake & <gifts>'
    furniture chair 450x450 ' "Gold"  &amp; café'
    place cake
    place chair at 2000,0
    place chair at 3000,0
    place chair at 3000,10
    """)
  expect key_texts(elements).join("|")
    == "1-3|3| \"Gold\"  &amp; café|450 x 450 mm|4|1|Cake & <gifts>|901 mm round"
      + "|Hidden layers, not counted: <rain>, band"
      + "|A rectangle faces its thick edge or arrow.|Shaded pieces overlap."
  expect elements
      .filter(one => one.attributes.get("font-weight") == "bold")
      .map(one => one.text)[..4]
    == ["Pieces", "Count", "Furniture", "Size"]
  expect elements.all(one => one.group != "key" or one.attributes["xml:space"] == "preserve")
}

test "with no pieces, the drawing says that no furniture is needed" {
  expect key_texts(elements_of("")) == ["No furniture is needed."]
  expect key_texts(elements_of("layer rain hidden\nfurniture a 1x1\nplace a on rain"))
    == ["No furniture is needed.", "Hidden layers, not counted: rain"]
}

test "any description that can be typed is kept whole" (description: Name, times: Little) {
  long = description.repeat(1 + 9 * times)
  shown = key_texts(elements_of("furniture a 1x1 {shlex.quote(long)}\nplace a"))[2]

  // XML has no way to write these two.
  expect shown == long.replace("\u{fffe}", "\u{fffd}").replace("\u{ffff}", "\u{fffd}")
}

test "the key is on the page, and clear of itself and the room, however much it has to say" {
  rows = each(1, 9, 120)
  words = each("a", "W".repeat(300), "Long words ".repeat(12))
  (x, y) = each((8000, 0), (0, 8000))
  var text = ""
  for row in 0..rows {
    text.add("layer 'layer {row}' hidden\nfurniture f{row} 4000x4000 '{words}{row}'\n")
    text.add("place f{row} at {x * row},{y * row}\n")
  }

  elements = elements_of(text)
  lines = elements.filter(one => one.group == "key").flat_map(one => one.line_areas())
  floor = bounds(elements.filter(one => one.group == "grid" and one.tag == "line"))
  expect is_within(bounds(shapes_in(elements)), floor.inset(-0.001))
  expect lines.all(line => is_within(line, paper.printable) and not line.meets(floor))
  expect are_apart(lines) and floor.width * floor.height > 297.0 * 210.0 * 0.4
  expect key_texts(elements).count(cell => cell.starts_with(words)) == rows
}

const wedding: Str = embed "../examples/wedding.txt"

test "every number of a wedding of 200 guests is in at least 7-point type, and apart from the rest" {
  elements = elements_of(wedding)
  expect key_texts(elements).join("|").contains("|4-203|200|Gold chair|")
  expect elements.all(one => one.group != "numbers" or one.number("font-size") >= 7.0 * 25.4 / 72.0)
  expect are_apart(numbers_in(elements)) and not elements.any(one => one.is_red() or one.is_arrow())
}

test "a doubled chair or seat pads leave every number of the wedding readable" {
  pad = "furniture pad 400x400 'Seat pad'\n"
  turn = each(0, 90, 180)
  pads = "symbol pair\nplace pad at -300,-1130 turn {turn}\nplace pad at 300,-1130 turn {turn}"
  (text, count) = each(
    ("{wedding}place chair at 17210,370 turn {turn}", 230),
    ("{wedding}{pad}place pad at 17200,370 turn {turn}", 230),
    ("{wedding.replace("symbol pair", pads)}{pad}", 421),
  )
  crowded = crowd.of(text, 75)
  expect crowded.areas.size == count
  expect_clear_numbers(crowded)
  expect_clear_facings(crowded)
  expect crowded.elements.all(one => one.group != "numbers" or one.number("font-size") >= 1.5)
}

test "a screen in the wedding plainly looks different once it's turned around" {
  screen = "{wedding}furniture screen 3000x50\nplace screen at 7000,13500"
  overlapping = each("", "place screen at 9000,13500\n")
  one = svg.furniture_in(elements_of("{screen}\n{overlapping}"))
  other = svg.furniture_in(elements_of("{screen} turn 180\n{overlapping}"))
  thin = one.first_where(part => part.is_shape() and part.area().height < 1.0)
  near = (thin else panic("it's drawn")).area().inset(-3.0)
  [before, after] =
    [one, other].map(all => all.filter(part => part.area().meets(near))) else panic("two drawings")

  // In black and white, more than 4 square millimeters of the page change.
  var changed = 0
  for across in 0..200 {
    for down in 0..30 {
      (x, y) = (near.left + F64(across) / 5.0, near.top + F64(down) / 5.0)
      if is_dark(before, x, y) != is_dark(after, x, y) { changed += 1 }
    }
  }

  expect changed > 4 * 25
}

fn is_dark(furniture: [Element], x: F64, y: F64) -> Bool {
  svg.topmost(furniture, x, y) is some(at)
    and furniture[at].color_at(x, y) is some("#000" | "#c00000")
}

type Little = Int where 0 <= it <= 4

test "each of the model's pieces is drawn once, to scale with y up, and red just if it overlaps" (
  recipe: model.Recipe,
  allowance: Little,
) {
  floor = recipe.plan()
  wanted = model.visible_pieces(floor)
  elements = svg.elements(encode(Room(floor, allowance)))
  var shapes = shapes_in(elements)
  expect shapes.size == wanted.size
  expect elements.all(one => one.is_shape() or not one.is_red())
  if wanted.is_empty() { return }

  all = bounds(shapes)
  left = least(wanted.map(one => -one.extent(-1, 0)))
  top = -least(wanted.map(one => -one.extent(0, 1)))
  scale = all.width / (-least(wanted.map(one => -one.extent(1, 0))) - left)
  for at, is_overlapping in model.overlapping(wanted, allowance) {
    one = wanted[at]
    found = shapes.find_where(shape => {
      area = shape.area()
      (shape.tag == "circle") == (one.piece.shape is :round(_))
        and shape.is_red() == is_overlapping
        and is_near(area.left, all.left + (-one.extent(-1, 0) - left) * scale)
        and is_near(area.right(), all.left + (one.extent(1, 0) - left) * scale)
        and is_near(area.top, all.top + (top - one.extent(0, 1)) * scale)
        and is_near(area.bottom(), all.top + (top + one.extent(0, -1)) * scale)
    })

    _ = shapes.remove(found else panic("{one} isn't drawn"))
  }

  // Each number is on the piece that the list gives it to.
  numbers = numbers_in(elements)
  expect numbers.size == wanted.size
  for at, placed in Room(floor, allowance).pieces {
    (width, height) = placed.span()
    x = all.left + (F64(placed.pose.x) - left) * scale
    y = all.top + (top - F64(placed.pose.y)) * scale
    expect is_within(numbers[at], paper.centered(x, y, F64(width) * scale, F64(height) * scale))
  }
}
