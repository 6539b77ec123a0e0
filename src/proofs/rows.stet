// A row depends on its bond only through the joints that it asks for. Two courses that agree on
// those, and on all else, lead brick by brick to the same choices.
part of rows

pub spec fn Course.is_like(self, other: Course) -> Bool {
  @wall == other.wall
    and @lattice == other.lattice
    and @y == other.y
    and @is_band == other.is_band
    and every x: Int {
      @bond.asks_for_joint(x, @y) == other.bond.asks_for_joint(x, @y)
    }
}

pub proof fn like_courses_lay_the_same_row(
  row: [Brick],
  other: [Brick],
  first: Course,
  second: Course,
) {
  require first.is_like(second),
    is_laid_in_turn(row, first, first.wall.width),
    is_laid_in_turn(other, second, second.wall.width)
  claim row == other

  rows_begin_alike(row, other, first, second, min(row.size, other.size))
}

proof fn rows_begin_alike(row: [Brick], other: [Brick], first: Course, second: Course, count: Int) {
  require first.is_like(second),
    0 <= count <= min(row.size, other.size),
    is_laid_in_turn(row, first, first.wall.width),
    is_laid_in_turn(other, second, second.wall.width)
  claim row[..count] == other[..count]

  if count > 0 {
    rows_begin_alike(row, other, first, second, count - 1)
    like_courses_choose_alike(first, second, row[count - 1].left)
  }
}

proof fn like_courses_choose_alike(first: Course, second: Course, x: Position) {
  require first.is_like(second), first.is_brickwork(x)
  claim first.next_kind(x) == second.next_kind(x)
}
