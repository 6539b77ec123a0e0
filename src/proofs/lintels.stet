// What follows from the rules for placing lintels: they fit among the bricks, and are held up.
part of lintels

pub proof fn lintels_fill_what_bricks_leave(wall: Wall, x: Int, y: Int) {
  claim wall.lintels.count(lintel => lintel.takes(x, y)) + Int(wall.needs_brick(x, y))
    == Int(wall.is_masonry(x, y))

  if wall.lintel_size is some(size)
      and wall.lintels.find_where(lintel => lintel.takes(x, y)) is some(at) {
    stone_has_an_opening(wall, size, wall.lintels[at], x, y)
    prove every later in at + 1..wall.lintels.size { not wall.lintels[later].takes(x, y) } by {
      lintels_do_not_overlap(wall, size, at, later, x, y)
    }
  }
}

pub proof fn no_brick_is_needed_on_an_opening(wall: Wall, opening: Opening, x: Int, y: Int) {
  require wall.lintel_size is not none, wall.openings.has(opening), opening.rect().takes(x, y - 1)
  claim not wall.needs_brick(x, y)

  if wall.lintel_size is some(size) and wall.is_masonry(x, y) {
    lintel_spans_opening(wall, size, opening, x, y)
  }
}

// Under each end of a lintel is its whole bearing of brick or stone.
pub proof fn ends_rest_on_masonry(wall: Wall, size: LintelSize, lintel: Rect, x: Int) {
  require wall.lintel_size == size,
    wall.lintels.has(lintel),
    0 <= x - lintel.left < size.bearing or 0 < lintel.left + lintel.width - x <= size.bearing
  claim wall.is_masonry(x, lintel.bottom - 1)

  // It holds the whole of some opening's own lintel, so the bearing at each end is part of it.
  stone_has_an_opening(wall, size, lintel, lintel.left, lintel.bottom)
  ends_are_free(wall, size, lintel)
  stone_has_an_opening(wall, size, lintel, x, lintel.bottom)

  // An opening there would have its own lintel, which would reach past this one's end.
  if wall.openings.first_where(opening => opening.rect().takes(x, lintel.bottom - 1))
      is some(opening) {
    lintel_spans_opening(wall, size, opening, x, lintel.bottom)
  }
}

// Each square of a lintel is in some opening's own lintel, which starts in the same row and fits.
proof fn stone_has_an_opening(wall: Wall, size: LintelSize, lintel: Rect, x: Int, y: Int) {
  require wall.lintel_size == size, wall.lintels.has(lintel), lintel.takes(x, y)
  claim any opening in wall.openings {
    needs_lintel(opening, wall.openings, wall.height)
      and size.over(opening).bottom == lintel.bottom
      and size.over(opening).takes(x, y)
  }

  prove any_starts_at(wall.lintels, x, lintel.bottom)
}

proof fn lintels_do_not_overlap(wall: Wall, size: LintelSize, at: Int, later: Int, x: Int, y: Int) {
  require wall.lintel_size == size,
    0 <= at < later < wall.lintels.size,
    wall.lintels[at].takes(x, y)
  claim not wall.lintels[later].takes(x, y)

  if wall.lintels[later].takes(x, y) {
    stone_has_an_opening(wall, size, wall.lintels[at], x, y)
    stone_has_an_opening(wall, size, wall.lintels[later], x, y)
  }
}

proof fn lintel_spans_opening(wall: Wall, size: LintelSize, opening: Opening, x: Int, y: Int) {
  require wall.lintel_size == size,
    wall.openings.has(opening),
    opening.rect().takes(x, y - 1),
    wall.is_masonry(x, y)
  claim every near in x - size.bearing..=x + size.bearing { any_starts_at(wall.lintels, near, y) }
}

// No lintel of the same row carries on from either end.
proof fn ends_are_free(wall: Wall, size: LintelSize, lintel: Rect) {
  require wall.lintel_size == size, wall.lintels.has(lintel)
  claim not any_starts_at(wall.lintels, lintel.left - 1, lintel.bottom)
  claim not any_starts_at(wall.lintels, lintel.left + lintel.width, lintel.bottom)
}
