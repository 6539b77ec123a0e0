// A whole wall, laid brick by brick.
part proofs/plan

import ./bond { Bond, spellings_have_the_same_joints }
import ./lattice { Lattice, Radius }
import ./lintels { lintels_fill_what_bricks_leave, no_brick_is_needed_on_an_opening }
import ./rows {
  Brick, Course, Kind, adds_no_joint, bridges_corners, closers_only_by_dark, cuts_only_at_edges,
  drops_no_joint, fills_exactly, places_dark_headers, has_joint, is_laid_in_turn,
  like_courses_lay_the_same_row, closer_has_dark_neighbors,
}
import ./shift { best_shift, diamonds_in, has_middle_diamond, is_best_centered }
import ./wall { Opening, Position, Wall }

pub type Plan {
  pub readonly wall: Wall,
  pub readonly bond: Bond,
  pub readonly lattice: Lattice,
  pub readonly bands: Set<Int>,  // the rows of dark headers, from 0 at the bottom
  pub readonly complete_diamonds: Size,
  pub readonly rows: List<List<Brick>>,  // from the bottom up
}
  claim @rows.size == @wall.height
  claim every y, row in @rows { fills_exactly(row, @course(y)) }
  claim every y, row in @rows { places_dark_headers(row, @course(y)) }
  claim every y, row in @rows { cuts_only_at_edges(row, @course(y)) }
  claim every row in @rows { closers_only_by_dark(row) }
  claim every y, row in @rows { adds_no_joint(row, @course(y)) }
  claim every y, row in @rows { drops_no_joint(row, @course(y)) }
  claim every y, row in @rows { bridges_corners(row, @course(y)) }

  // No vertical joint stands on another.
  claim every y in 1..@rows.size {
    every x: Int { not (has_joint(@rows[y], x) and has_joint(@rows[y - 1], x)) }
  }

  // No other shift has more complete diamonds.
  claim @complete_diamonds == diamonds_in(@wall, @lattice)
  claim every other: Lattice {
    if other.radius == @lattice.radius { diamonds_in(@wall, other) <= @complete_diamonds }
  }

  claim is_best_centered(@wall, @lattice)
  claim if @complete_diamonds == 0 { has_middle_diamond(@wall, @lattice) }

spec fn Plan.course(self, y: Position) -> Course {
  Course { wall: @wall, bond: @bond, lattice: @lattice, y, is_band: @bands.has(y) }
}

pub fn Plan.new(
  take wall: Wall,
  take bond: Bond,
  radius: Radius,
  take bands: Set<Int> = Set(),
) -> Plan {
  claim result.wall == old wall and result.bond == old bond and result.lattice.radius == radius
  claim result.bands == old bands
  claim best_shift(old wall, radius) returns _
  claim result.lattice == best_shift(old wall, radius).lattice
  claim every y, row in result.rows { is_laid_in_turn(row, result.course(y), result.wall.width) }

  choice = best_shift(wall, radius)
  var laid = List<List<Brick>>()
  for y in 0..wall.height {
    course = Course { wall, bond, lattice: choice.lattice, y, is_band: bands.has(y) }
    laid.push(course.lay_row())
  }

  Plan {
    wall,
    bond,
    lattice: choice.lattice,
    bands,
    complete_diamonds: choice.complete_diamonds,
    rows: laid,
  }
}

pub fn Plan.count(self, kind: Kind) -> Int {
  @rows.sum(row => row.count(brick => brick.kind == kind))
}

// The bands whose rows have no dark header, lowest first.
pub fn Plan.empty_bands(self) -> List<Int> {
  claim every y: Int {
    result.has(y)
      == (0 <= y < @wall.height
        and @bands.has(y)
        and every brick in @rows[y] { brick.kind.color != "dark" })
  }

  claim every at in 1..result.size { result[at - 1] < result[at] }

  var empty = List<Int>()
  for y, row in @rows {
    if @bands.has(y) and not row.any(brick => brick.kind == :dark_header) { empty.push(y) }
  }

  empty
}

pub fn Plan.heading(self) -> Text {
  @complete_diamonds.with_noun("complete diamond", "complete diamonds")
}
