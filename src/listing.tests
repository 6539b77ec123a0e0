import ./bond
import ./elevation
import ./lintels { LintelSize }
import ./page { read_page }
import ./samples { WallSample, bond_named }
import ./symbols { Symbol }
import ./wall { Opening, Wall }

fn number(text: Str) -> Int { text.to_int() else panic("not a number") }

// A piece is its row, its left end, its width and its class in the picture.
type Piece = (Int, Int, Int, Text)

// Lays a row from its line, as a builder would, and checks that it's written in the shortest way.
fn pieces_in(line: Str, y: Int, wall_width: Int) -> List<Piece> {
  words = line.split(' ').list()
  expect words[0] == "{y + 1}:"

  var pieces = List<Piece>(), x = 0
  for at in 1..words.size {
    word = words[at]
    (start, last) = (word[..word.size - 1], word[word.size - 1..])
    if last == "]" {
      width = number(start.trim_prefix("["))
      pieces.push((y, x, width, "lintel"))
      x += width
      continue
    }

    expect not words[at - 1].ends_with(last)
    if last == ")" {
      x += number(start.trim_prefix("("))
      continue
    }

    symbol = Symbol.all.first_where(symbol => symbol.letter == last) else panic("not a brick")
    expect start == "" or number(start) >= 2
    for _ in 0..if start == "" { 1 } else { number(start) } {
      pieces.push((y, x, symbol.width, symbol.name))
      x += symbol.width
    }
  }

  expect x == wall_width
  pieces
}

test "the list and the picture show the same wall" (sample: WallSample) {
  laid = Plan(sample.wall(), bond.flemish, 3, sample.bands())
  shapes = read_page(elevation.draw(laid)).shapes
  var drawn = List<Piece>()
  for shape in shapes.filter(shape => shape.attribute("class") != "") {
    (x, width) = (shape.int_attribute("x"), shape.int_attribute("width"))
    (bottom, height) = (shape.int_attribute("y"), shape.int_attribute("height"))
    for y in bottom..bottom + height { drawn.push((y, x, width, shape.attribute("class"))) }
  }

  list = write(laid)
  lines = list.lines()
  var listed = List<Piece>()
  for y, line in lines[1..lines.size - 1] { listed.append(pieces_in(line, y, laid.wall.width)) }

  expect lines.size == laid.wall.height + 2
  expect listed == drawn.sorted()
  expect lines[0] == shapes.filter(shape => shape.form == :label)[0].words

  totals = Symbol.all.map(symbol => "{drawn.count(piece => piece.3 == symbol.name)}{symbol.letter}")
  expect lines[lines.size - 1] == "total: {totals.join(" ")}"
}

test "a gap is given at either end of a row, or as the whole of it" {
  door = Opening { kind: :door, left: 0, bottom: 0, width: 7, height: 1 }
  left = Opening { kind: :window, left: 0, bottom: 1, width: 2, height: 1 }
  right = Opening { ..left, left: 3, width: 4 }
  expect write(Plan(Wall(7, 2, [door, left, right]), bond.flemish, 9))
    == "0 complete diamonds\n1: (7)\n2: (2) Q (4)\ntotal: 0L 0S 0T 1Q 0D\n"
}

test "a large count has no comma" {
  stretchers = bond_named("L")
  expect write(Plan(Wall(4_000, 1, []), stretchers, 9_999))
    == "0 complete diamonds\n1: 1000L\ntotal: 1000L 0S 0T 0Q 0D\n"
}

test "like lintels side by side are each written out" {
  low = Opening { kind: :door, left: 1, bottom: 0, width: 2, height: 1 }
  high = Opening { ..low, left: 5, height: 2 }
  built = Wall(8, 4, [high, low], lintel_size: LintelSize { bearing: 1, rows: 2 })
  expect write(Plan(built, bond.flemish, 9)).lines()[2..4].join("/") == "2: [4] Q (2) Q/3: [4] [4]"
}
