import ./bond
import ./page { Area, Page, Shape, read_page }
import ./samples { WallSample }

fn attribute(line: Str, name: Str) -> Str {
  (_, some(rest)) = line.cut_text(" {name}=") else panic("no such attribute")
  rest[1..].cut(rest[0]).0
}

// Returns the text of a line, without its markup.
fn words(line: Str) -> Text {
  line.split('<')
    .filter_map(piece => piece.cut('>').1)
    .filter(text => not text.is_empty())
    .join(" ")
}

test "the picture has each brick of the plan, and counts what it shows" (sample: WallSample) {
  laid = Plan(sample.wall(), bond.flemish, 3)
  svg = draw(laid)

  var drawn = List.filled(laid.wall.height, List<Brick>()), counts = List.filled(Kind.all.size, 0)
  for line in svg.lines() {
    if not line.starts_with("<rect class=") { continue }
    kind = Kind.from_name(attribute(line, "class")) else panic("not a kind")
    left = attribute(line, "x").to_int() else panic("not a number")
    y = attribute(line, "y").to_int() else panic("not a number")
    expect attribute(line, "width") == "{kind.width}"
    expect (attribute(line, "fill") < "#4") == (kind == :dark_header)
    drawn[y].push(Brick { left, kind })
    counts[Int(kind)] += 1
  }

  expect drawn == laid.rows
  texts = svg.lines().map(line => words(line))
  for kind in Kind.all {
    expect texts.has("{kind.color} {kind.cut} {counts[Int(kind)]}")
  }

  expect texts.has("all pieces {counts.sum()}")
}

fn page_of(wall: Wall) -> Page { read_page(draw(Plan(wall, bond.flemish, 3))) }

// Where a part of the wall belongs on the page, with the wall upright and its left end on the left.
fn area_of(wall: Wall, left: Int, bottom: Int, width: Int, height: Int) -> Area {
  ground = wall_top + wall.height * unit
  Area {
    left: F64(margin + left * unit),
    top: F64(ground - (bottom + height) * unit),
    right: F64(margin + (left + width) * unit),
    bottom: F64(ground - bottom * unit),
  }
}

fn face_of(wall: Wall) -> Area { area_of(wall, 0, 0, wall.width, wall.height) }

fn Shape.is_brick(self) -> Bool { @attribute("class") != "" }

test "each brick is at its place on the page, with the wall upright" (sample: WallSample) {
  laid = Plan(sample.wall(), bond.flemish, 3)
  var expected = List<(Text, Area)>()
  for y, row in laid.rows {
    for brick in row {
      expected.push((brick.kind.name, area_of(laid.wall, brick.left, y, brick.kind.width, 1)))
    }
  }

  bricks = read_page(draw(laid)).shapes.filter(shape => shape.is_brick())
  expect bricks.map(shape => (shape.attribute("class"), shape.area)) == expected

  // The mortar shows every joint, and hides little of a brick.
  for shape in bricks { expect 1.0 <= shape.stroke_width <= F64(unit) / 4.0 }
}

test "each opening fills its hole, and paints nothing outside it" (sample: WallSample) {
  wall = sample.wall()
  shapes = page_of(wall).shapes
  for opening in wall.openings {
    hole = area_of(wall, opening.left, opening.bottom, opening.width, opening.height)
    parts = shapes.filter(shape => shape.group_title == opening.text())
    expect parts.any(part => part.form == :rect and part.painted().holds(hole.grown(-1.0)))
    for part in parts { expect hole.holds(part.painted()) }
  }
}

test "nothing else is drawn over the wall, and nothing is off the page" (sample: WallSample) {
  wall = sample.wall()
  drawn = page_of(wall)
  expect drawn.area.holds(face_of(wall))
  expect drawn.shapes[0].area == drawn.area  // This is the paper, and it's painted first.
  for shape in drawn.shapes[1..] {
    expect drawn.area.holds(shape.painted())
    if shape.is_brick() or wall.openings.any(opening => opening.text() == shape.group_title) {
      continue
    }

    // A label stands on its anchor, and is about as high as its font.
    letter_height = if shape.form == :label { shape.attribute("font-size").to_float() } else { 0.0 }
    top = shape.painted().top - (letter_height else panic("a label has no size"))
    expect not face_of(wall).overlaps(Area { ..shape.painted(), top })
  }
}
