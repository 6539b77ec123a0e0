// Facts about rows that the plan's proofs need.
part of rows

// Any brickwork beside a closer is in a dark header, and so is outside the borders.
pub proof fn closer_has_dark_neighbors(row: [Brick], course: Course, closer: Brick) {
  require fills_exactly(row, course),
    places_dark_headers(row, course),
    closers_only_by_dark(row),
    row.has(closer),
    closer.kind.width == 1

  spec x = closer.left
  claim if course.needs_brick(x - 1) { course.wall.may_be_dark(x - 1, course.y) }
  claim if course.needs_brick(x + 1) { course.wall.may_be_dark(x + 1, course.y) }

  prove row.count(brick => brick.left <= x < brick.left + brick.kind.width) == 1
}

// A row depends on its bond only through the joints that it asks for. Two courses that agree on
// those, and on all else, lead brick by brick to the same choices.
pub spec fn Course.is_like(self, other: Course) -> Bool {
  @wall == other.wall
    and @lattice == other.lattice
    and @y == other.y
    and @is_band == other.is_band
    and every x: Int {
      @bond.asks_for_joint(x, @y) == other.bond.asks_for_joint(x, @y)
    }
}

pub proof fn like_courses_lay_the_same_row(
  row: [Brick],
  other: [Brick],
  first: Course,
  second: Course,
) {
  require first.is_like(second),
    is_laid_in_turn(row, first, first.wall.width),
    is_laid_in_turn(other, second, second.wall.width)
  claim row == other

  rows_begin_alike(row, other, first, second, min(row.size, other.size))
}

proof fn rows_begin_alike(row: [Brick], other: [Brick], first: Course, second: Course, count: Int) {
  require first.is_like(second),
    0 <= count <= min(row.size, other.size),
    is_laid_in_turn(row, first, first.wall.width),
    is_laid_in_turn(other, second, second.wall.width)
  claim row[..count] == other[..count]

  if count > 0 {
    rows_begin_alike(row, other, first, second, count - 1)
    like_courses_choose_alike(first, second, row[count - 1].left)
  }
}

proof fn like_courses_choose_alike(first: Course, second: Course, x: Position) {
  require first.is_like(second), first.is_brickwork(x)
  claim first.next_kind(x) == second.next_kind(x)
}
