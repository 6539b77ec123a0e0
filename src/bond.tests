// Draws the joints of the bond's lowest rows, from the bottom up.
fn joints(name: Str, rows: Size) -> List<Text> {
  bond = Bond.read(name) else panic("not a bond")
  List.filled_by(
    rows,
    y => List.filled_by(13, x => if bond.has_joint(x, y) { "|" } else { "." }).join(""),
  )
}

test "a Flemish header is centered on the stretcher under it" {
  expect joints("LS", 3) == ["|...|.|...|.|", ".|.|...|.|...", "|...|.|...|.|"]
}

test "the rows of an English bond take turns" {
  expect joints("L/S", 3) == ["|...|...|...|", ".|.|.|.|.|.|.", "|...|...|...|"]
}

test "a bond with an odd number of rows still moves every other row" {
  expect joints("L/L/S", 4) == ["|...|...|...|", ".|...|...|...", "|.|.|.|.|.|.|", ".|...|...|..."]
}

test "a bond may be written in lower case" { expect Bond.read("lls/s")?.text() == "LLS/S" }

test "an empty row or another letter is no bond" {
  expect Bond.read(each("", "/", "L/", "/S", "L//S", "LH", "L S", "é")) is none
}
