// Fills a row with bricks.
//
// Joints are kept apart by the lap: one row has all of its joints at even positions, and the next
// at odd ones. Whole bricks have even widths, so a row only needs a cut to get on or off its lap,
// at an edge. To the bricks, a lintel is just one more opening.
part proofs/rows

import ./bond { Bond, spellings_have_the_same_joints }
import ./lattice { Lattice }
import ./wall { Position, Wall }

pub table Kind  | width: Int | letter: Str | color: Str | cut: Str {
  stretcher     | 4          | "L"         | "red"      | "whole stretcher"
  header        | 2          | "S"         | "red"      | "whole header"
  three_quarter | 3          | "T"         | "red"      | "cut to three quarters"
  closer        | 1          | "Q"         | "red"      | "cut to one quarter"
  dark_header   | 2          | "D"         | "dark"     | "whole header"
}

pub data Brick { left: Position, kind: Kind }

pub fn Brick.right(self) -> Int { @left + @kind.width }

// Each unit of the row's brickwork is in just one brick, and no other unit is in any.
pub spec fn fills_exactly(row: [Brick], wall: Wall, y: Int) -> Bool {
  every x: Int {
    row.count(brick => brick.left <= x < brick.left + brick.kind.width)
      == Int(wall.needs_brick(x, y))
  }
}

// Whether two of the row's bricks meet at x.
pub spec fn has_joint(row: [Brick], x: Int) -> Bool {
  row.any(brick => brick.left + brick.kind.width == x) and row.any(brick => brick.left == x)
}

// A band's headers are in step with the lattice's, except for one that's a pier by itself.
spec fn suits_band(wall: Wall, lattice: Lattice, x: Int, y: Int) -> Bool {
  (x - y - lattice.rising) % 2 == 0
    or not wall.needs_brick(x - 1, y) and not wall.needs_brick(x + 2, y)
}

// Whether this place is on the lattice or in a band, and has room for a header that's clear of the
// borders.
spec fn wants_dark(wall: Wall, lattice: Lattice, is_band: Bool, x: Int, y: Int) -> Bool {
  (lattice.passes_through(x, y) or is_band and suits_band(wall, lattice, x, y))
    and wall.may_be_dark(x, y)
    and wall.may_be_dark(x + 1, y)
}

// The dark bricks are whole headers, in just those places on the lattice or in a band that have
// room for one.
pub spec fn places_dark_headers(
  row: [Brick],
  wall: Wall,
  lattice: Lattice,
  is_band: Bool,
  y: Int,
) -> Bool {
  row.all(brick => (brick.kind.color == "dark") == (brick.kind == :dark_header))
    and row.all(brick => brick.kind != :dark_header or brick.kind.width == 2)
    and every x in 0..wall.width {
      row.has(Brick { left: x, kind: :dark_header }) == wants_dark(wall, lattice, is_band, x, y)
    }
}

pub spec fn cuts_only_at_edges(row: [Brick], wall: Wall, y: Int) -> Bool {
  every brick in row {
    brick.kind.width is 2 | 4
      or not wall.needs_brick(brick.left - 1, y)
      or not wall.needs_brick(brick.left + brick.kind.width, y)
  }
}

spec fn Brick.meets(self, next: Brick) -> Bool { @left + @kind.width == next.left }

// Only a dark header may be next to a closer. A closer also touches an edge, as every cut brick
// does, so it's either between an edge and a dark header, or a pier by itself.
pub spec fn closers_only_by_dark(row: [Brick]) -> Bool {
  every first in row {
    every second in row {
      if first.meets(second) and (first.kind.width == 1 or second.kind.width == 1) {
        first.kind == :dark_header or second.kind == :dark_header
      }
    }
  }
}

// Whether the side of an opening ends just above or below x in row y.
spec fn has_corner(wall: Wall, x: Int, y: Int) -> Bool {
  wall.needs_brick(x - 1, y - 1) != wall.needs_brick(x, y - 1)
    or wall.needs_brick(x - 1, y + 1) != wall.needs_brick(x, y + 1)
}

// Whether the brick has to be where it is, whatever the bond says. That's so of a dark header, a
// cut brick, and a stretcher with the corner of an opening at its middle.
spec fn is_forced(brick: Brick, wall: Wall, y: Int) -> Bool {
  brick.kind == :dark_header
    or brick.kind.width is 1 | 3
    or brick.kind.width == 4 and has_corner(wall, brick.left + 2, y)
}

// The bond slides by one unit if its joints would otherwise miss the ends of the dark headers.
spec fn wants_joint(bond: Bond, lattice: Lattice, x: Int, y: Int) -> Bool {
  bond.asks_for_joint(x - lattice.falling % 2, y)
}

// The row has a joint that the bond lacks only beside a brick that's forced.
pub spec fn adds_no_joint(row: [Brick], wall: Wall, bond: Bond, lattice: Lattice, y: Int) -> Bool {
  every first in row {
    every second in row {
      if first.meets(second) and not wants_joint(bond, lattice, second.left, y) {
        is_forced(first, wall, y) or is_forced(second, wall, y)
      }
    }
  }
}

// A brick lies across a joint of the bond only if it's forced, or is a pier by itself.
pub spec fn drops_no_joint(row: [Brick], wall: Wall, bond: Bond, lattice: Lattice, y: Int) -> Bool {
  every brick in row {
    every x in brick.left + 1..brick.left + brick.kind.width {
      if wants_joint(bond, lattice, x, y) {
        is_forced(brick, wall, y)
          or not wall.needs_brick(brick.left - 1, y)
            and not wall.needs_brick(brick.left + brick.kind.width, y)
      }
    }
  }
}

// A joint carries on the line of an opening's side only beside a brick that's forced.
pub spec fn bridges_corners(row: [Brick], wall: Wall, y: Int) -> Bool {
  every first in row {
    every second in row {
      if first.meets(second) and has_corner(wall, second.left, y) {
        is_forced(first, wall, y) or is_forced(second, wall, y)
      }
    }
  }
}

// The lap follows the lattice, so that both ends of every dark header are on it.
fn is_on_lap(lattice: Lattice, x: Int, y: Int) -> Bool { (x + y + lattice.falling) % 2 == 0 }

// Whether a header at x would add no joint that's off the lap. Between two edges, it adds none.
fn keeps_lap(wall: Wall, lattice: Lattice, x: Int, y: Int) -> Bool {
  is_on_lap(lattice, x, y) or not wall.is_brickwork(x - 1, y) and not wall.is_brickwork(x + 2, y)
}

fn is_dark(wall: Wall, lattice: Lattice, is_band: Bool, x: Int, y: Int) -> Bool {
  claim if result {
    is_on_lap(lattice, x, y) or is_band and keeps_lap(wall, lattice, x, y)
  }

  (lattice.has_header(x, y) or is_band and keeps_lap(wall, lattice, x, y))
    and wall.has_room_for_dark_header(x, y)
}

// Past this much room, the next edge has no bearing on which brick to lay.
const look_ahead = 6

// The distance from x to the next edge, up to look_ahead.
fn room_ahead(wall: Wall, x: Int, y: Int) -> Int {
  claim 0 <= result <= look_ahead
  claim every at in x..x + result { wall.is_brickwork(at, y) }
  claim result == look_ahead or not wall.is_brickwork(x + result, y)

  var room = 0
  while room < look_ahead and wall.is_brickwork(x + room, y) { room += 1 }
  room
}

fn is_at_corner(wall: Wall, x: Int, y: Int) -> Bool {
  claim result == has_corner(wall, x, y)

  [y - 1, y + 1].any(row => wall.is_brickwork(x - 1, row) != wall.is_brickwork(x, row))
}

// Whether the row has a corner at x, and a stretcher could be laid across it. A dark header leaves
// no way to, and nor does an edge that would be left with a closer.
fn can_bridge(wall: Wall, lattice: Lattice, is_band: Bool, x: Int, y: Int) -> Bool {
  wall.is_brickwork(x, y)
    and is_at_corner(wall, x, y)
    and not is_dark(wall, lattice, is_band, x, y)
    and room_ahead(wall, x, y) != 3
}

// Decides between the two whole bricks where either would do. The bond has the say, except that a
// brick should bridge the corner of an opening, where a joint would carry on the line of its side.
fn prefers_header(wall: Wall, bond: Bond, lattice: Lattice, is_band: Bool, x: Int, y: Int) -> Bool {
  if is_at_corner(wall, x + 2, y) { return false }
  if can_bridge(wall, lattice, is_band, x + 4, y) { return true }

  slide = lattice.falling % 2  // This puts the bond's joints on the lap.
  bond.has_joint(x + 2 - slide, y)
}

// Whether a brick that starts on the lap at x will be forced: by the lattice, by an edge that's
// three units on, or by a corner that a stretcher can bridge.
spec fn forces_brick(wall: Wall, lattice: Lattice, is_band: Bool, x: Int, y: Int) -> Bool {
  if wants_dark(wall, lattice, is_band, x, y) { return true }
  if not wall.needs_brick(x + 1, y) or not wall.needs_brick(x + 2, y) { return false }

  not wall.needs_brick(x + 3, y)
    or has_corner(wall, x + 2, y)
      and not wants_dark(wall, lattice, is_band, x + 2, y)
      and (not wall.needs_brick(x + 4, y) or wall.needs_brick(x + 5, y))
}

// Chooses the brick that starts at x. A closer is weak, so it's only used where the gap beside an
// edge is a single unit.
fn next_kind(wall: Wall, bond: Bond, lattice: Lattice, is_band: Bool, x: Int, y: Int) -> Kind {
  require wall.is_brickwork(x, y)
  claim every at in x..x + result.width { wall.is_brickwork(at, y) }
  claim if wall.is_brickwork(x + result.width, y) { is_on_lap(lattice, x + result.width, y) }
  claim (result == :dark_header) == is_dark(wall, lattice, is_band, x, y)
  claim every at in x + 1..x + result.width { not is_dark(wall, lattice, is_band, at, y) }
  claim if result is :closer | :three_quarter {
    not is_on_lap(lattice, x, y) or not wall.is_brickwork(x + result.width, y)
  }

  claim if is_on_lap(lattice, x, y) and forces_brick(wall, lattice, is_band, x, y) {
    is_forced(Brick { left: x, kind: result }, wall, y)
  }

  // If it ends off the bond or at a corner, then either it or the next brick is forced.
  claim if wall.is_brickwork(x + result.width, y)
      and (not wants_joint(bond, lattice, x + result.width, y)
        or has_corner(wall, x + result.width, y)) {
    is_forced(Brick { left: x, kind: result }, wall, y)
      or forces_brick(wall, lattice, is_band, x + result.width, y)
  }

  claim every at in x + 1..x + result.width {
    if wants_joint(bond, lattice, at, y) {
      is_forced(Brick { left: x, kind: result }, wall, y)
        or not is_on_lap(lattice, x, y) and not wall.is_brickwork(x + result.width, y)
    }
  }

  room = room_ahead(wall, x, y)
  if is_dark(wall, lattice, is_band, x, y) { return :dark_header }
  if room == 1 or is_dark(wall, lattice, is_band, x + 1, y) { return :closer }
  if is_dark(wall, lattice, is_band, x + 2, y) { return :header }

  match (room, is_on_lap(lattice, x, y)) {
    (2, _) => :header
    (3, _) => :three_quarter
    (4, false) => :stretcher
    (_, false) => :three_quarter
    (5, true) => :header  // A stretcher would leave room for only a closer.
    else => if prefers_header(wall, bond, lattice, is_band, x, y) { :header } else { :stretcher }
  }
}

spec fn end_of(row: [Brick]) -> Int {
  if row.size == 0 { 0 } else { row[row.size - 1].right() }
}

spec fn is_gap(wall: Wall, from: Int, to: Int, y: Int) -> Bool {
  from <= to and every x in from..to { not wall.needs_brick(x, y) }
}

// Each brick is the one to choose at the first place that's left to fill, until there's none before
// `end`.
pub spec fn is_laid_in_turn(
  row: [Brick],
  wall: Wall,
  bond: Bond,
  lattice: Lattice,
  is_band: Bool,
  y: Int,
  end: Int,
) -> Bool {
  is_gap(wall, end_of(row), end, y) and every at, brick in row {
    is_gap(wall, end_of(row[..at]), brick.left, y)
      and wall.is_brickwork(brick.left, y)
      and brick.kind == next_kind(wall, bond, lattice, is_band, brick.left, y)
  }
}

// Returns the bricks of row y, from left to right.
pub fn lay_row(wall: Wall, bond: Bond, lattice: Lattice, is_band: Bool, y: Int) -> List<Brick> {
  claim fills_exactly(result, wall, y)
  claim every x: Int {
    if has_joint(result, x) { (x + y + lattice.falling) % 2 == 0 }
  }

  claim places_dark_headers(result, wall, lattice, is_band, y)
  claim cuts_only_at_edges(result, wall, y)
  claim closers_only_by_dark(result)
  claim adds_no_joint(result, wall, bond, lattice, y)
  claim drops_no_joint(result, wall, bond, lattice, y)
  claim bridges_corners(result, wall, y)
  claim is_laid_in_turn(result, wall, bond, lattice, is_band, y, wall.width)

  var bricks = List<Brick>(), x = 0
  while x < wall.width {
    invariant every at: Int {
      bricks.count(brick => brick.left <= at < brick.left + brick.kind.width)
        == Int(at < x and wall.is_brickwork(at, y))
    }

    invariant if wall.is_brickwork(x - 1, y) and wall.is_brickwork(x, y) {
      is_on_lap(lattice, x, y)
    }

    invariant every at in 0..wall.width {
      bricks.has(Brick { left: at, kind: :dark_header })
        == (at < x and is_dark(wall, lattice, is_band, at, y))
    }

    invariant every brick in bricks {
      brick.right() <= x
        and wall.is_brickwork(brick.left, y)
        and brick.kind == next_kind(wall, bond, lattice, is_band, brick.left, y)
    }

    invariant every brick in bricks {
      if brick.right() == x
          and wall.is_brickwork(x, y)
          and (not wants_joint(bond, lattice, x, y) or has_corner(wall, x, y)) {
        is_forced(brick, wall, y) or forces_brick(wall, lattice, is_band, x, y)
      }
    }

    invariant adds_no_joint(bricks, wall, bond, lattice, y) and bridges_corners(bricks, wall, y)
    invariant drops_no_joint(bricks, wall, bond, lattice, y)
    invariant x <= wall.width and is_laid_in_turn(bricks, wall, bond, lattice, is_band, y, x)

    if wall.is_brickwork(x, y) {
      brick = Brick { left: x, kind: next_kind(wall, bond, lattice, is_band, x, y) }
      bricks.push(brick)
      x = brick.right()
    } else {
      x += 1
    }
  }

  bricks
}
