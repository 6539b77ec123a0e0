import ./bond
import ./lattice { Radius }
import ./lintels { LintelSize }
import ./page { Area, Page, Shape, read_page }
import ./samples { WallSample, bond_named }
import ./wall { Borders }

test "the picture has each brick of the plan, and counts what it shows" (sample: WallSample) {
  laid = Plan(sample.wall(), bond.flemish, 3, sample.bands())
  picture = read_page(draw(laid))

  var drawn = List.filled(laid.wall.height, List<Brick>()), counts = List.filled(Kind.all.size, 0)
  for shape in picture.bricks() {
    kind = Kind.from_name(shape.attribute("class")) else panic("not a kind")
    expect shape.attribute("width") == "{kind.width}"
    expect (shape.attribute("fill") < "#4") == (kind == :dark_header)
    drawn[shape.int_attribute("y")].push(Brick { left: shape.int_attribute("x"), kind })
    counts[Int(kind)] += 1
  }

  expect drawn == laid.rows
  texts = picture.text_lines()
  for kind in Kind.all {
    expect texts.has("{kind.color} {kind.cut} {counts[Int(kind)]}")
  }

  expect texts.has("all pieces {counts.sum()}")
}

fn page_of(wall: Wall) -> Page { read_page(draw(Plan(wall, bond.flemish, 3))) }

// Where a part of the wall belongs on the page, with the wall upright and its left end on the left.
fn area_of(wall: Wall, left: Int, bottom: Int, width: Int, height: Int) -> Area {
  ground = wall_top + wall.height * unit
  Area {
    left: F64(padding + left * unit),
    top: F64(ground - (bottom + height) * unit),
    right: F64(padding + (left + width) * unit),
    bottom: F64(ground - bottom * unit),
  }
}

fn face_of(wall: Wall) -> Area { area_of(wall, 0, 0, wall.width, wall.height) }

test "each brick is at its place on the page, with the wall upright" (sample: WallSample) {
  laid = Plan(sample.wall(), bond.flemish, 3, sample.bands())
  var expected = List<(Text, Area)>()
  for y, row in laid.rows {
    for brick in row {
      expected.push((brick.kind.name, area_of(laid.wall, brick.left, y, brick.kind.width, 1)))
    }
  }

  bricks = read_page(draw(laid)).bricks()
  expect bricks.map(shape => (shape.attribute("class"), shape.area)) == expected

  // The mortar shows every joint, and hides little of a brick.
  for shape in bricks { expect 1.0 <= shape.stroke_width <= F64(unit) / 4.0 }
}

test "each lintel is one stone at its place on the page, and is counted" (sample: WallSample) {
  wall = sample.wall()
  picture = page_of(wall)
  stones = picture.shapes.filter(shape => shape.is_lintel())
  expect stones.map(shape => shape.area) == wall.lintels.map(
    lintel => area_of(wall, lintel.left, lintel.bottom, lintel.width, lintel.height)
  )
  expect stones.all(shape => shape.color() == "gray")

  texts = picture.text_lines()
  for lintel in wall.lintels {
    count = wall.lintels.count(other => other.width == lintel.width)
    expect texts.has("stone lintel {lintel.width} by {lintel.height} {count}")
  }
}

test "each opening fills its hole, and paints nothing outside it" (sample: WallSample) {
  wall = sample.wall()
  shapes = page_of(wall).shapes
  for opening in wall.openings {
    hole = area_of(wall, opening.left, opening.bottom, opening.width, opening.height)
    parts = shapes.filter(shape => shape.group_title == opening.text())
    expect parts.any(part => part.form == :rect and part.painted().holds(hole.grown(-1.0)))
    for part in parts { expect hole.holds(part.painted()) }
  }
}

test "nothing else is drawn over the wall, and nothing is off the page" (sample: WallSample) {
  wall = sample.wall()
  drawn = page_of(wall)
  expect drawn.area.holds(face_of(wall))
  expect drawn.shapes[0].area == drawn.area  // This is the paper, and it's painted first.
  for shape in drawn.shapes[1..] {
    expect drawn.area.holds(shape.painted())
    if shape.is_brick()
        or shape.is_lintel()
        or wall.openings.any(opening => opening.text() == shape.group_title) {
      continue
    }

    expect not face_of(wall).overlaps(shape.painted())
  }
}

test "the page grows to hold a wall that's longer or higher than the generated ones" {
  wall = each(Wall(120, 2, []), Wall(2, 120, []))
  drawn = page_of(wall)
  expect drawn.shapes.all(shape => drawn.area.holds(shape.painted()))
}

// A bond whose name may be long enough to widen the page. Each row is a run of long faces and then
// a run of short ones.
type LongPattern = List<LongRow> where 1 <= it.size <= 12
data LongRow { long: Run, short: Run } where long + short > 0
type Run = Int where 0 <= it <= 40

test "every text is on the page and clear of the others, whatever the bond and the diamond" (
  sample: WallSample,
  pattern: LongPattern,
  radius: Radius,
) {
  name = pattern.map(row => "L".repeat(row.long) + "S".repeat(row.short)).join("/")
  laid = Plan(sample.wall(), bond_named(name), radius)
  drawn = read_page(draw(laid))
  texts = drawn.labels().map(label => label.painted())
  for at, text in texts {
    expect drawn.area.holds(text)
    expect not texts[..at].any(earlier => earlier.overlaps(text))
  }
}

test "the page holds the caption of a narrow wall with a long bond" {
  // In DejaVu Serif, a browser ends this caption 829 pixels from the left.
  long_bond = bond_named("LS/LS/LLS/LLS/LLLS/LLLS/LLS/LLS/LS/LS")
  expect read_page(draw(Plan(Wall(44, 15, []), long_bond, 6))).area.right >= 829.0
}

// The multiples of `step` in from..=to, each with its place on the page.
fn marks(from: Int, to: Int, step: Int, place: fn(Int) -> F64) -> List<(Int, F64)> {
  List.filled_by(to / step + 1, at => at * step).filter(n => n >= from).map(n => (n, place(n)))
}

test "the ruler along the ground measures from the wall's left end" (sample: WallSample) {
  wall = sample.wall()
  face = face_of(wall)
  below = page_of(wall).shapes.filter(shape => 0.0 < shape.area.top - face.bottom < 32.0)
  lines = below.filter(shape => shape.form == :line)
  labels = below.filter(shape => shape.form == :label)

  [ground] = lines.filter(line => line.area.top == line.area.bottom) else panic("no ground")
  expect ground.area.left <= face.left and face.right <= ground.area.right

  ticks = lines.filter(line => line.area.left == line.area.right).map(line => line.area.left)
  expect ticks == marks(0, wall.width, 4, x => area_of(wall, x, 0, 0, 0).left).map(mark => mark.1)
  expect labels.map(label => (label.words.to_int() else panic("not a number"), label.area.left))
    == marks(0, wall.width, 8, x => area_of(wall, x, 0, 0, 0).left)
  expect labels.all(label => label.attribute("text-anchor") == "middle")
}

test "the ruler up the side measures from the ground" (sample: WallSample) {
  wall = sample.wall()
  beside = page_of(wall).shapes.filter(shape => shape.area.right < face_of(wall).left)
  ticks = beside.filter(shape => shape.form == :line)
  labels = beside.filter(shape => shape.form == :label)
  expected = marks(4, wall.height, 4, y => area_of(wall, 0, y, 0, 0).top)

  expect ticks.map(tick => (tick.area.top, tick.area.bottom)) == expected.map(((_, y)) => (y, y))
  expect labels.map(label => label.words) == expected.map(((height, _)) => "{height}")
  for at, label in labels {
    // Its baseline is a little below the tick, which puts its middle level with it.
    expect 0.0 < label.area.top - expected[at].1 < 6.0
    expect label.attribute("text-anchor") == "end" and label.area.left < ticks[at].area.left
  }
}

// Names a fill as someone who looked at it would.
fn Shape.color(self) -> Str {
  fill = @attribute("fill")
  [red, green, blue] = [1, 3, 5].map(at => fill[at..at + 2].parse_digits(16) else panic("not hex"))
    else panic("not a color")
  if max(red, max(green, blue)) < 80 { return "dark" }
  if blue > green > red { return "blue" }
  if green > red { return "green" }
  if red < blue + 64 { "gray" } else if green > 128 { "pale red" } else { "red" }
}

// The kinds of brick, as the table has to list them. These are written out here, so that a slip in
// Kind's own columns can't change both the picture and what's expected of it.
table TableLine | look: Str  | width: Int | label: Str {
  stretcher     | "red"      | 4          | "red whole stretcher"
  header        | "red"      | 2          | "red whole header"
  three_quarter | "pale red" | 3          | "red cut to three quarters"
  closer        | "pale red" | 1          | "red cut to one quarter"
  dark_header   | "dark"     | 2          | "dark whole header"
}

fn TableLine.shows(self, shape: Shape) -> Bool {
  shape.color() == @look and shape.area.right - shape.area.left == F64(@width * unit)
}

test "each line of the table counts the bricks that look like its sample" (sample: WallSample) {
  wall = sample.wall()
  shapes = page_of(wall).shapes
  bricks = shapes.filter(shape => shape.is_brick())
  legend = shapes.filter(shape => shape.area.top >= face_of(wall).bottom + 32.0)
  swatches = legend.filter(shape => shape.form == :rect)
  lintel_widths = Set.of(wall.lintels.map(lintel => lintel.width))
  expect swatches.size == TableLine.all.size + lintel_widths.size

  var total = 0
  for at, line in TableLine.all {
    swatch = swatches[at]
    count = bricks.count(brick => line.shows(brick))
    level = legend.filter(shape => {
      shape.form == :label and swatch.area.top < shape.area.top <= swatch.area.bottom
    })

    expect line.shows(swatch)
    expect level.map(label => label.words).join(" ") == "{line.label} {count}"
    total += count
  }

  expect total == bricks.size
}

test "a door is green and a window is blue, under a caption that describes the wall" {
  door = Opening { kind: :door, left: 2, bottom: 0, width: 4, height: 6 }
  window = Opening { kind: :window, left: 8, bottom: 0, width: 3, height: 2 }
  english = bond_named("l/s")
  shapes = read_page(draw(Plan(Wall(30, 9, [door, window]), english, 3))).shapes

  panels = shapes.filter(shape => shape.form == :rect and shape.group_title != "")
  expect panels.map(panel => "{panel.group_title} is {panel.color()}")
    == ["door 2,4,6 is green", "window 8,0,3,2 is blue"]
  expect shapes.filter(shape => shape.form == :label)[..2].map(label => label.words) == [
    "3 complete diamonds",
    "Wall 30 by 9 quarter bricks, bond L/S, diamonds of 4 headers a side",
  ]
}

test "the caption gives the borders that the wall has" {
  (borders, ending) = each(
    (Borders { plinth: 4 }, "plinth 4"),
    (Borders { top: 1 }, "top 1"),
    (Borders { margin: 1 }, "margin 1"),
    (Borders { plinth: 1, top: 3, margin: 1_000_000_000 }, "plinth 1, top 3, margin 1000000000"),
  )

  drawn = page_of(Wall(30, 9, [], borders))
  caption = drawn.labels()[1]
  expect drawn.area.holds(caption.painted())
  expect caption.words
    == "Wall 30 by 9 quarter bricks, bond LS, diamonds of 4 headers a side, {ending}"
}

test "a band adds nothing to the caption or the table" {
  wall = Wall(30, 9, [])
  plain = page_of(wall).shapes.filter(shape => not shape.is_brick())
  banded = read_page(draw(Plan(wall, bond.flemish, 3, Set.of([4])))).shapes
    .filter(shape => not shape.is_brick())
  expect banded.size == plain.size

  // Only the counts may differ.
  for at, shape in plain {
    if shape.words.to_int() is none { expect banded[at].words == shape.words }
  }
}

test "lintels are counted below the bricks' total, narrowest first" {
  doors = [(1, 8), (12, 2), (17, 3), (22, 3), (28, 8)].map(((left, width)) => Opening {
    kind: :door,
    left,
    bottom: 0,
    width,
    height: 2,
  })

  wall = Wall(40, 5, doors, lintel_size: LintelSize { bearing: 1, rows: 3 })
  [total, narrow, wide] = page_of(wall).text_lines().last_items(3) else panic("no table")
  expect total.starts_with("all pieces ")
  expect narrow == "stone lintel 4 by 3 1" and wide == "stone lintel 10 by 3 3"
}
