import ./lattice { Point }
import ./samples { bond_named }
import ./symbols { letter_for }
import ./wall { Borders, Opening }

// Lattices whose lines miss the bottom rows of a short wall, with row 0's lap even and odd.
const even_lap = Lattice { radius: 50, rising: 50, falling: 50 }
const odd_lap = Lattice { radius: 50, rising: 51, falling: 51 }

// Writes a row with one letter for each brick.
fn spell(wall: Wall, bond_name: Str, lattice: Lattice, y: Int, is_band: Bool = false) -> Text {
  bricks = Course { wall, bond: bond_named(bond_name), lattice, y, is_band }.lay_row()
  bricks.map(brick => letter_for(brick.kind.name, brick.kind.width)).join("")
}

test "a row follows the bond, with three-quarter bricks to make the lap" {
  plain = Wall(22, 2, [])
  expect spell(plain, "LS", even_lap, 0) == "LSLSLSL"
  expect spell(plain, "LS", even_lap, 1) == "TLSLSLT"
  expect spell(plain, "L/S", even_lap, 0) == "LLLLLS"
  expect spell(plain, "L/S", even_lap, 1) == "TSSSSSSSST"
}

test "the bond slides by one unit to suit the lattice" {
  expect spell(Wall(23, 1, []), "LS", odd_lap, 0) == "TSSLSLSL"
}

test "a narrow pier has a closer only if it's one unit wide" {
  widths = [1, 2, 3, 4, 5, 6, 7]
  expect widths.map(width => spell(Wall(width, 1, []), "L", even_lap, 0)).join(" ")
    == "Q S T L ST LS LT"
  expect widths.map(width => spell(Wall(width, 1, []), "L", odd_lap, 0)).join(" ")
    == "Q S T L TS TT TSS"
}

test "a dark header takes half of a stretcher, and the bond carries on" {
  lattice = Lattice.around(Point { x: 10, y: 0 }, 6)
  expect spell(Wall(24, 1, []), "L", lattice, 0) == "LDSLLDSL"
}

test "a dark header near an edge is laid whole or not at all" {
  lattice = Lattice.around(Point { x: 4, y: 0 }, 3)
  expect spell(Wall(10, 1, []), "L", lattice, 0) == "QDSSDQ"
  expect spell(Wall(8, 1, []), "L", lattice, 0) == "QDST"
}

test "the bond picks up after a door, and bridges its corners" {
  with_door = Wall(22, 3, [Opening { kind: :door, left: 6, bottom: 0, width: 6, height: 2 }])
  expect spell(with_door, "LS", even_lap, 0) == "LSLSL"
  expect spell(with_door, "LS", even_lap, 1) == "TTTLT"
  expect spell(with_door, "LS", even_lap, 2) == "LLSLSSL"
}

test "no brick crosses a slit to reach a dark header" {
  slit = Opening { kind: :window, left: 1, bottom: 0, width: 1, height: 1 }
  expect spell(Wall(4, 1, [slit]), "L", Lattice.around(Point { x: 5, y: 0 }, 3), 0) == "QD"
}

test "a stretcher isn't split for a corner that can't be bridged" {
  // The corner is at x = 8. A dark header starts there in one wall, and a cut brick in the other.
  long_window = Opening { kind: :window, left: 8, bottom: 1, width: 8, height: 1 }
  lattice = Lattice.around(Point { x: 28, y: 0 }, 20)
  expect spell(Wall(16, 2, [long_window]), "L", lattice, 0) == "LLDSL"
  expect spell(Wall(11, 2, [Opening { ..long_window, width: 3 }]), "L", even_lap, 0) == "LLT"

  // With neither in the way, it is split.
  expect spell(Wall(16, 2, [long_window]), "L", even_lap, 0) == "LSLSL"
}

fn spell_band(wall: Wall, lattice: Lattice, y: Int) -> Text {
  spell(wall, "L", lattice, y, is_band: true)
}

test "a band keeps to the lap with closers, unless one header makes the whole pier" {
  piers = [1, 2, 3, 4, 5, 6, 7].map(width => Wall(width, 1, []))
  expect piers.map(pier => spell_band(pier, even_lap, 0)).join(" ") == "Q D DQ DD DDQ DDD DDDQ"
  expect piers.map(pier => spell_band(pier, odd_lap, 0)).join(" ") == "Q D QD QDQ QDD QDDQ QDDD"
}

test "a band gets back on the lap after a door of odd width" {
  door = Opening { kind: :door, left: 4, bottom: 0, width: 3, height: 1 }
  expect spell_band(Wall(12, 1, [door]), even_lap, 0) == "DDQDD"
}

test "a band stays out of the borders" {
  bordered = Wall(16, 4, [], Borders { plinth: 1, top: 1, margin: 3 })
  expect [0, 1, 2, 3].map(y => spell_band(bordered, even_lap, y)).join(" ")
    == "LLLL TDDDDDT LDDDDL TSLLT"
}
