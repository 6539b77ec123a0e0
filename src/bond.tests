import ./samples { bond_named }

// Draws the joints of the bond's lowest rows, from the bottom up.
fn joints(name: Str, rows: Size) -> List<Text> {
  bond = bond_named(name)
  List.filled_by(
    rows,
    y => List.filled_by(13, x => if bond.has_joint(x, y) { "|" } else { "." }).join(""),
  )
}

test "a Flemish header is centered on the stretcher under it" {
  expect joints("LS", 3) == ["|...|.|...|.|", ".|.|...|.|...", "|...|.|...|.|"]
}

test "the rows of an English bond take turns" {
  expect joints("L/S", 3) == ["|...|...|...|", ".|.|.|.|.|.|.", "|...|...|...|"]
}

test "a bond with an odd number of rows still moves every other row" {
  expect joints("L/L/S", 4) == ["|...|...|...|", ".|...|...|...", "|.|.|.|.|.|.|", ".|...|...|..."]
}

test "a row counts as its shortest repeat" {
  (name, plain) = each(("LSLS", "LS"), ("LL/SSSS", "L/S"), ("LL", "L"), ("LSLLSLLSL", "LSL"))
  expect joints(name, 4) == joints(plain, 4)
}

test "a row that only ends as it began is a repeat by itself" {
  expect joints("LSL", 2) == ["|...|.|...|..", ".|...|...|.|."]
}

test "a moved row that's the one beneath, begun at another face, is laid like that one" {
  (name, plain) = each(("LS/SL", "LS"), ("SL/LS", "SL"), ("LLSLLS/SLL", "LLS"), ("LS/SLSL", "LS"))
  expect joints(name, 4) == joints(plain, 4)
}

test "it's the wall's rows that count, so the bond's first row may take after its last" {
  expect joints("LS/L/SL", 12) == joints("LS/L/SL/SL/L/SL", 12)
  expect joints("LS/SL/L", 12) == joints("LS/LS/L/LS/SL/L", 12)
}

test "a moved row keeps its own faces if it has only some of those beneath, or another order" {
  expect joints("LLS/SL", 2)[1] == joints("SL", 2)[1]
  expect joints("LLSLSS/LLSSLS", 2)[1] == joints("LLSSLS", 2)[1]
}

test "a bond may be written in lower case" { expect Bond.read("lls/s")?.text() == "LLS/S" }

test "an empty row or another letter is no bond" {
  expect Bond.read(each("", "/", "L/", "/S", "L//S", "LH", "L S", "é", "HH", "LH/HL", "éé")) is none
}
