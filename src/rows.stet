// Fills a row with bricks.
//
// Joints are kept apart by the lap: one row has all of its joints at even positions, and the next
// at odd ones. Whole bricks have even widths, so a row only needs a cut to get on or off its lap,
// at an edge. To the bricks, a lintel is just one more opening.
part proofs/rows

import ./bond { Bond }
import ./lattice { Lattice }
import ./wall { Position, Wall }

pub table Kind  | width: Int | letter: Str | color: Str | cut: Str {
  stretcher     | 4          | "L"         | "red"      | "whole stretcher"
  header        | 2          | "S"         | "red"      | "whole header"
  three_quarter | 3          | "T"         | "red"      | "cut to three quarters"
  closer        | 1          | "Q"         | "red"      | "cut to one quarter"
  dark_header   | 2          | "D"         | "dark"     | "whole header"
}

pub data Brick { left: Position, kind: Kind }

pub fn Brick.right(self) -> Int { @left + @kind.width }

// The place for one row in a wall, with all that decides which bricks it gets.
pub data Course { wall: read Wall, bond: read Bond, lattice: Lattice, y: Position, is_band: Bool }

spec fn Course.needs_brick(self, x: Int) -> Bool { @wall.needs_brick(x, @y) }

// Each unit of the row's brickwork is in just one brick, and no other unit is in any.
pub spec fn fills_exactly(row: [Brick], course: Course) -> Bool {
  every x: Int {
    row.count(brick => brick.left <= x < brick.left + brick.kind.width)
      == Int(course.needs_brick(x))
  }
}

// Whether two of the row's bricks meet at x.
pub spec fn has_joint(row: [Brick], x: Int) -> Bool {
  row.any(brick => brick.left + brick.kind.width == x) and row.any(brick => brick.left == x)
}

// A band's headers are in step with the lattice's, except for one that's a pier by itself. The code
// for this rule is keeps_lap.
spec fn Course.suits_band(self, x: Int) -> Bool {
  (x - @y - @lattice.rising) % 2 == 0 or not @needs_brick(x - 1) and not @needs_brick(x + 2)
}

// Whether this place is on the lattice or in a band, and has room for a header that's clear of the
// borders.
spec fn Course.wants_dark(self, x: Int) -> Bool {
  (@lattice.passes_through(x, @y) or @is_band and @suits_band(x))
    and @wall.may_be_dark(x, @y)
    and @wall.may_be_dark(x + 1, @y)
}

// The dark bricks are whole headers, in just those places on the lattice or in a band that have
// room for one.
pub spec fn places_dark_headers(row: [Brick], course: Course) -> Bool {
  row.all(brick => (brick.kind.color == "dark") == (brick.kind == :dark_header))
    and row.all(brick => brick.kind != :dark_header or brick.kind.width == 2)
    and every x in 0..course.wall.width {
      row.has(Brick { left: x, kind: :dark_header }) == course.wants_dark(x)
    }
}

pub spec fn cuts_only_at_edges(row: [Brick], course: Course) -> Bool {
  every brick in row {
    brick.kind.width is 2 | 4
      or not course.needs_brick(brick.left - 1)
      or not course.needs_brick(brick.left + brick.kind.width)
  }
}

spec fn Brick.meets(self, next: Brick) -> Bool { @left + @kind.width == next.left }

// Only a dark header may be next to a closer. A closer also touches an edge, as every cut brick
// does, so it's either between an edge and a dark header, or a pier by itself.
pub spec fn closers_only_by_dark(row: [Brick]) -> Bool {
  every first in row {
    every second in row {
      if first.meets(second) and (first.kind.width == 1 or second.kind.width == 1) {
        first.kind == :dark_header or second.kind == :dark_header
      }
    }
  }
}

// Whether the side of an opening ends just above or below x.
spec fn Course.has_corner(self, x: Int) -> Bool {
  @wall.needs_brick(x - 1, @y - 1) != @wall.needs_brick(x, @y - 1)
    or @wall.needs_brick(x - 1, @y + 1) != @wall.needs_brick(x, @y + 1)
}

// Whether the brick has to be where it is, whatever the bond says. That's so of a dark header, a
// cut brick, and a stretcher with the corner of an opening at its middle.
spec fn Course.is_forced(self, brick: Brick) -> Bool {
  brick.kind == :dark_header
    or brick.kind.width is 1 | 3
    or brick.kind.width == 4 and @has_corner(brick.left + 2)
}

// The bond slides by one unit if its joints would otherwise miss the ends of the dark headers.
spec fn Course.wants_joint(self, x: Int) -> Bool {
  @bond.asks_for_joint(x - @lattice.falling % 2, @y)
}

// The row has a joint that the bond lacks only beside a brick that's forced.
pub spec fn adds_no_joint(row: [Brick], course: Course) -> Bool {
  every first in row {
    every second in row {
      if first.meets(second) and not course.wants_joint(second.left) {
        course.is_forced(first) or course.is_forced(second)
      }
    }
  }
}

// A brick lies across a joint of the bond only if it's forced, or is a pier by itself.
pub spec fn drops_no_joint(row: [Brick], course: Course) -> Bool {
  every brick in row {
    every x in brick.left + 1..brick.left + brick.kind.width {
      if course.wants_joint(x) {
        course.is_forced(brick)
          or not course.needs_brick(brick.left - 1)
            and not course.needs_brick(brick.left + brick.kind.width)
      }
    }
  }
}

// A joint carries on the line of an opening's side only beside a brick that's forced.
pub spec fn bridges_corners(row: [Brick], course: Course) -> Bool {
  every first in row {
    every second in row {
      if first.meets(second) and course.has_corner(second.left) {
        course.is_forced(first) or course.is_forced(second)
      }
    }
  }
}

fn Course.is_brickwork(self, x: Int) -> Bool { @wall.is_brickwork(x, @y) }

// The lap follows the lattice, so that both ends of every dark header are on it.
fn Course.is_on_lap(self, x: Int) -> Bool { (x + @y + @lattice.falling) % 2 == 0 }

// Whether a header at x would add no joint that's off the lap. Between two edges, it adds none.
fn Course.keeps_lap(self, x: Int) -> Bool {
  // This is the rule for a band's headers. Its spec counts from the lattice's rising lines, and the
  // lap from the falling ones. They agree since x - y and x + y are both odd or both even, and so
  // are a Lattice's `rising` and `falling`.
  claim result == @suits_band(x)

  @is_on_lap(x) or not @is_brickwork(x - 1) and not @is_brickwork(x + 2)
}

// This and room_ahead are inline because the largest walls take 5 to 10% longer otherwise.
inline fn Course.is_dark(self, x: Int) -> Bool {
  claim result == @wants_dark(x)
  claim if result { @is_on_lap(x) or @is_band and @keeps_lap(x) }

  (@lattice.has_header(x, @y) or @is_band and @keeps_lap(x))
    and @wall.has_room_for_dark_header(x, @y)
}

// Past this much room, the next edge has no bearing on which brick to lay.
const look_ahead = 6

// The distance from x to the next edge, up to look_ahead.
inline fn Course.room_ahead(self, x: Int) -> Int {
  claim 0 <= result <= look_ahead
  claim every at in x..x + result { @is_brickwork(at) }
  claim result == look_ahead or not @is_brickwork(x + result)

  var room = 0
  while room < look_ahead and @is_brickwork(x + room) { room += 1 }
  room
}

fn Course.is_at_corner(self, x: Int) -> Bool {
  claim result == @has_corner(x)

  [@y - 1, @y + 1].any(y => @wall.is_brickwork(x - 1, y) != @wall.is_brickwork(x, y))
}

// Whether the row has a corner at x, and a stretcher could be laid across it. A dark header leaves
// no way to, and nor does an edge that would be left with a closer.
fn Course.can_bridge(self, x: Int) -> Bool {
  @is_brickwork(x) and @is_at_corner(x) and not @is_dark(x) and @room_ahead(x) != 3
}

// Decides between the two whole bricks where either would do. The bond has the say, except that a
// brick should bridge the corner of an opening, where a joint would carry on the line of its side.
fn Course.prefers_header(self, x: Int) -> Bool {
  if @is_at_corner(x + 2) { return false }
  if @can_bridge(x + 4) { return true }

  slide = @lattice.falling % 2  // This puts the bond's joints on the lap.
  @bond.has_joint(x + 2 - slide, @y)
}

// Whether a brick that starts on the lap at x will be forced: by the lattice, by an edge that's
// three units on, or by a corner that a stretcher can bridge.
spec fn Course.forces_brick(self, x: Int) -> Bool {
  if @wants_dark(x) { return true }
  if not @needs_brick(x + 1) or not @needs_brick(x + 2) { return false }

  not @needs_brick(x + 3)
    or @has_corner(x + 2)
      and not @wants_dark(x + 2)
      and (not @needs_brick(x + 4) or @needs_brick(x + 5))
}

// Chooses the brick that starts at x. A closer is weak, so it's only used where the gap beside an
// edge is a single unit.
fn Course.next_kind(self, x: Int) -> Kind {
  require @is_brickwork(x)
  claim every at in x..x + result.width { @is_brickwork(at) }
  claim if @is_brickwork(x + result.width) { @is_on_lap(x + result.width) }
  claim (result == :dark_header) == @is_dark(x)
  claim every at in x + 1..x + result.width { not @is_dark(at) }
  claim if result is :closer | :three_quarter {
    not @is_on_lap(x) or not @is_brickwork(x + result.width)
  }

  claim if @is_on_lap(x) and @forces_brick(x) { @is_forced(Brick { left: x, kind: result }) }

  // If it ends off the bond or at a corner, then either it or the next brick is forced.
  claim if @is_brickwork(x + result.width)
      and (not @wants_joint(x + result.width) or @has_corner(x + result.width)) {
    @is_forced(Brick { left: x, kind: result }) or @forces_brick(x + result.width)
  }

  claim every at in x + 1..x + result.width {
    if @wants_joint(at) {
      @is_forced(Brick { left: x, kind: result })
        or not @is_on_lap(x) and not @is_brickwork(x + result.width)
    }
  }

  room = @room_ahead(x)
  if @is_dark(x) { return :dark_header }
  if room == 1 or @is_dark(x + 1) { return :closer }
  if @is_dark(x + 2) { return :header }

  match (room, @is_on_lap(x)) {
    (2, _) => :header
    (3, _) => :three_quarter
    (4, false) => :stretcher
    (_, false) => :three_quarter
    (5, true) => :header  // A stretcher would leave room for only a closer.
    else => if @prefers_header(x) { :header } else { :stretcher }
  }
}

spec fn end_of(row: [Brick]) -> Int {
  if row.size == 0 { 0 } else { row[row.size - 1].right() }
}

spec fn Course.is_gap(self, from: Int, to: Int) -> Bool {
  from <= to and every x in from..to { not @needs_brick(x) }
}

// Each brick is the one to choose at the first place that's left to fill, until there's none before
// `end`.
pub spec fn is_laid_in_turn(row: [Brick], course: Course, end: Int) -> Bool {
  course.is_gap(end_of(row), end) and every at, brick in row {
    course.is_gap(end_of(row[..at]), brick.left)
      and course.is_brickwork(brick.left)
      and brick.kind == course.next_kind(brick.left)
  }
}

// Returns the course's bricks, from left to right. It's inline for the sake of very tall walls.
pub inline fn Course.lay_row(self) -> List<Brick> {
  claim fills_exactly(result, self)
  claim every x: Int {
    if has_joint(result, x) { (x + @y + @lattice.falling) % 2 == 0 }
  }

  claim places_dark_headers(result, self)
  claim cuts_only_at_edges(result, self)
  claim closers_only_by_dark(result)
  claim adds_no_joint(result, self)
  claim drops_no_joint(result, self)
  claim bridges_corners(result, self)
  claim is_laid_in_turn(result, self, @wall.width)

  var bricks = List<Brick>(), x = 0
  while x < @wall.width {
    invariant every at: Int {
      bricks.count(brick => brick.left <= at < brick.left + brick.kind.width)
        == Int(at < x and @is_brickwork(at))
    }

    invariant if @is_brickwork(x - 1) and @is_brickwork(x) { @is_on_lap(x) }
    invariant every at in 0..@wall.width {
      bricks.has(Brick { left: at, kind: :dark_header }) == (at < x and @is_dark(at))
    }

    // If the last brick ends off the bond or at a corner, then either it or the next is forced.
    invariant every brick in bricks {
      if brick.right() == x and @is_brickwork(x) and (not @wants_joint(x) or @has_corner(x)) {
        @is_forced(brick) or @forces_brick(x)
      }
    }

    invariant x <= @wall.width and is_laid_in_turn(bricks, self, x)

    if @is_brickwork(x) {
      brick = Brick { left: x, kind: @next_kind(x) }
      bricks.push(brick)
      x = brick.right()
    } else {
      x += 1
    }
  }

  bricks
}
