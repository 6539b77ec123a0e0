// Fills a row with bricks.
//
// Joints are kept apart by the lap: one row has all of its joints at even positions, and the next
// at odd ones. Whole bricks have even widths, so a row only needs a cut to get on or off its lap,
// at an edge.
import ./bond { Bond }
import ./lattice { Lattice }
import ./wall { Wall }

pub table Kind  | width: Int | color: Str | cut: Str {
  stretcher     | 4          | "red"      | "whole stretcher"
  header        | 2          | "red"      | "whole header"
  three_quarter | 3          | "red"      | "cut to three quarters"
  closer        | 1          | "red"      | "cut to one quarter"
  dark_header   | 2          | "dark"     | "whole header"
}

pub data Brick { left: Int, kind: Kind }

pub fn Brick.right(self) -> Int { @left + @kind.width }

// The lap follows the lattice, so that both ends of every dark header are on it.
fn is_on_lap(lattice: Lattice, x: Int, y: Int) -> Bool { (x + y + lattice.falling) % 2 == 0 }

fn is_dark(wall: Wall, lattice: Lattice, x: Int, y: Int) -> Bool {
  lattice.has_header(x, y) and wall.has_room_for_header(x, y)
}

// Past this much room, the next edge has no bearing on which brick to lay.
const look_ahead = 6

// The distance from x to the next edge, up to look_ahead.
fn room_ahead(wall: Wall, x: Int, y: Int) -> Int {
  var room = 0
  while room < look_ahead and wall.is_solid(x + room, y) { room += 1 }
  room
}

// Whether the side of an opening ends just above or below x in row y.
fn is_at_corner(wall: Wall, x: Int, y: Int) -> Bool {
  [y - 1, y + 1].any(row => wall.is_solid(x - 1, row) != wall.is_solid(x, row))
}

// Decides between the two whole bricks where either would do. The bond has the say, except that a
// brick should bridge the corner of an opening, where a joint would carry on the line of its side.
fn prefers_header(wall: Wall, bond: Bond, lattice: Lattice, x: Int, y: Int) -> Bool {
  if is_at_corner(wall, x + 2, y) { return false }
  if wall.is_solid(x + 4, y) and is_at_corner(wall, x + 4, y) { return true }

  slide = lattice.falling % 2  // This puts the bond's joints on the lap.
  bond.has_joint(x + 2 - slide, y)
}

// Chooses the brick that starts at x. A closer is weak, so it's only used where the gap beside an
// edge is a single unit.
fn next_kind(wall: Wall, bond: Bond, lattice: Lattice, x: Int, y: Int) -> Kind {
  require wall.is_solid(x, y)

  room = room_ahead(wall, x, y)
  if is_dark(wall, lattice, x, y) { return :dark_header }
  if room == 1 or is_dark(wall, lattice, x + 1, y) { return :closer }
  if is_dark(wall, lattice, x + 2, y) { return :header }

  match (room, is_on_lap(lattice, x, y)) {
    (2, _) => :header
    (3, _) => :three_quarter
    (4, false) => :stretcher
    (_, false) => :three_quarter
    (5, true) => :header  // A stretcher would leave room for only a closer.
    else => if prefers_header(wall, bond, lattice, x, y) { :header } else { :stretcher }
  }
}

// Returns the bricks of row y, from left to right.
pub fn lay_row(wall: Wall, bond: Bond, lattice: Lattice, y: Int) -> List<Brick> {
  var bricks = List<Brick>(), x = 0
  while x < wall.width {
    if wall.is_solid(x, y) {
      brick = Brick { left: x, kind: next_kind(wall, bond, lattice, x, y) }
      bricks.push(brick)
      x = brick.right()
    } else {
      x += 1
    }
  }

  bricks
}
