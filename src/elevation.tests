import ./bond
import ./samples { WallSample }

fn attribute(line: Str, name: Str) -> Str {
  (_, some(rest)) = line.cut_text(" {name}=") else panic("no such attribute")
  rest[1..].cut(rest[0]).0
}

// Returns the text of a line, without its markup.
fn words(line: Str) -> Text {
  line.split('<')
    .filter_map(piece => piece.cut('>').1)
    .filter(text => not text.is_empty())
    .join(" ")
}

test "the picture has each brick of the plan, and counts what it shows" (sample: WallSample) {
  laid = Plan(sample.wall(), bond.flemish, 3)
  svg = draw(laid)

  var drawn = List.filled(laid.wall.height, List<Brick>()), counts = List.filled(Kind.all.size, 0)
  for line in svg.lines() {
    if not line.starts_with("<rect class=") { continue }
    kind = Kind.from_name(attribute(line, "class")) else panic("not a kind")
    left = attribute(line, "x").to_int() else panic("not a number")
    y = attribute(line, "y").to_int() else panic("not a number")
    expect attribute(line, "width") == "{kind.width}"
    expect (attribute(line, "fill") < "#4") == (kind == :dark_header)
    drawn[y].push(Brick { left, kind })
    counts[Int(kind)] += 1
  }

  expect drawn == laid.rows
  texts = svg.lines().map(line => words(line))
  for kind in Kind.all {
    expect texts.has("{kind.color} {kind.cut} {counts[Int(kind)]}")
  }

  expect texts.has("all pieces {counts.sum()}")
}
