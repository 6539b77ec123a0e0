// Two spellings of a bond have the same joints, so brick by brick they lead to the same choices.
part of rows

pub proof fn spellings_lay_the_same_row(
  row: [Brick],
  other: [Brick],
  wall: Wall,
  first: Bond,
  second: Bond,
  lattice: Lattice,
  is_band: Bool,
  y: Size,
) {
  require first.is_spelling_of(second),
    is_laid_in_turn(row, wall, first, lattice, is_band, y, wall.width),
    is_laid_in_turn(other, wall, second, lattice, is_band, y, wall.width)
  claim row == other

  rows_begin_alike(row, other, wall, first, second, lattice, is_band, y, min(row.size, other.size))
}

proof fn rows_begin_alike(
  row: [Brick],
  other: [Brick],
  wall: Wall,
  first: Bond,
  second: Bond,
  lattice: Lattice,
  is_band: Bool,
  y: Size,
  count: Int,
) {
  require first.is_spelling_of(second),
    0 <= count <= min(row.size, other.size),
    is_laid_in_turn(row, wall, first, lattice, is_band, y, wall.width),
    is_laid_in_turn(other, wall, second, lattice, is_band, y, wall.width)
  claim row[..count] == other[..count]

  if count > 0 {
    rows_begin_alike(row, other, wall, first, second, lattice, is_band, y, count - 1)
    spec x = row[count - 1].left
    spellings_choose_alike(wall, first, second, lattice, is_band, x, y)
  }
}

proof fn spellings_choose_alike(
  wall: Wall,
  first: Bond,
  second: Bond,
  lattice: Lattice,
  is_band: Bool,
  x: Position,
  y: Size,
) {
  require first.is_spelling_of(second), wall.is_brickwork(x, y)
  claim next_kind(wall, first, lattice, is_band, x, y)
    == next_kind(wall, second, lattice, is_band, x, y)

  spellings_have_the_same_joints(first, second, y)
}
