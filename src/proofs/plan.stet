// What follows from Plan's claims, for every wall that's laid.
part of plan

// Two spellings of one bond lay the very same bricks, on every wall.
pub proof fn spellings_lay_the_same_bricks(
  wall: Wall,
  first: Bond,
  second: Bond,
  radius: Radius,
  bands: Set<Int>,
) {
  require first.is_spelling_of(second)
  claim if Plan.new(wall, first, radius, bands) returns laid
      and Plan.new(wall, second, radius, bands) returns other {
    laid.rows == other.rows
  }

  if Plan.new(wall, first, radius, bands) returns laid
      and Plan.new(wall, second, radius, bands) returns other {
    prove every y in 0..wall.height { laid.rows[y] == other.rows[y] } by {
      spellings_have_the_same_joints(first, second, y)
      like_courses_lay_the_same_row(laid.rows[y], other.rows[y], laid.course(y), other.course(y))
    }
  }
}

// Whatever the bands, the lattice and its diamonds are the same, and so is each row that's a band
// in both plans or in neither.
pub proof fn bands_change_only_their_rows(
  wall: Wall,
  bond: Bond,
  radius: Radius,
  first: Set<Int>,
  second: Set<Int>,
) {
  claim if Plan.new(wall, bond, radius, first) returns laid
      and Plan.new(wall, bond, radius, second) returns other {
    laid.lattice == other.lattice
      and laid.complete_diamonds == other.complete_diamonds
      and every y in 0..wall.height {
        if first.has(y) == second.has(y) { laid.rows[y] == other.rows[y] }
      }
  }

  if Plan.new(wall, bond, radius, first) returns laid
      and Plan.new(wall, bond, radius, second) returns other {
    prove every y in 0..wall.height {
      if first.has(y) == second.has(y) { laid.rows[y] == other.rows[y] }
    } by {
      like_courses_lay_the_same_row(laid.rows[y], other.rows[y], laid.course(y), other.course(y))
    }
  }
}

// A band has no red in it, except in a border, or for one unit beside a border or an edge.
pub proof fn band_is_unbroken(plan: Plan, x: Int, y: Int) {
  require plan.bands.has(y),
    plan.wall.may_be_dark(x - 1, y),
    plan.wall.may_be_dark(x, y),
    plan.wall.may_be_dark(x + 1, y)
  claim any brick in plan.rows[y] {
    brick.kind == :dark_header and brick.left <= x < brick.left + 2
  }
}

// With a margin of 2 or more, a brick is only cut to a quarter for a pier that's one unit wide.
pub proof fn wide_margin_leaves_no_closer(plan: Plan, brick: Brick, y: Int) {
  require plan.wall.borders.margin >= 2,
    0 <= y < plan.rows.size,
    plan.rows[y].has(brick),
    brick.kind.width == 1
  claim not plan.wall.needs_brick(brick.left - 1, y)
    and not plan.wall.needs_brick(brick.left + 1, y)

  // A brick that met this one would be a dark header, which the margin keeps farther from an edge.
  closer_has_dark_neighbors(plan.rows[y], plan.course(y), brick)
}

// Each square of a row that's outside the openings is in just one brick or lintel, and no other
// square is in any.
pub proof fn bricks_and_lintels_fill_exactly(plan: Plan, x: Int, y: Int) {
  require 0 <= y < plan.rows.size
  claim plan.rows[y].count(brick => brick.left <= x < brick.left + brick.kind.width)
      + plan.wall.lintels.count(lintel => lintel.takes(x, y))
    == Int(plan.wall.is_masonry(x, y))

  lintels_fill_what_bricks_leave(plan.wall, x, y)
}

pub proof fn no_brick_sits_on_an_opening(plan: Plan, opening: Opening, x: Int, y: Int) {
  require plan.wall.lintel_size is not none,
    0 <= y < plan.rows.size,
    plan.wall.openings.has(opening),
    opening.rect().takes(x, y - 1)
  claim every brick in plan.rows[y] { not (brick.left <= x < brick.left + brick.kind.width) }

  no_brick_is_needed_on_an_opening(plan.wall, opening, x, y)
}
