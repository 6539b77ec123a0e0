// The lattice of dark headers, and the diamonds between its lines.
import ./rect { Rect }
import ./wall { Borders, Depth, Wall, max_length }

// The number of rows from a diamond's center to its tip. At 1, every brick would be dark.
pub type Radius = Int where 2 <= it <= max_length

// The place of a header, by its left end and its row.
pub data Point { x: Int, y: Int }

// Each line of the lattice steps one unit to the left or the right in each row, so that its headers
// overlap by half. `rising` and `falling` say where the two sets of lines cross row 0, and each
// pair of them is one shift. They're both odd or both even, since lines have to meet in a header.
pub data Lattice { radius: Radius, rising: Int, falling: Int }
  where 0 <= rising < 2 * radius and 0 <= falling < 2 * radius and rising % 2 == falling % 2

// The builder gives a diamond's size as the number of headers along one side. That counts the ones
// at both ends, where the radius counts the steps between them.
pub type Side = Int where 3 <= it <= max_length, "has to be from 3 to 1,000,000,000"

pub fn radius_for(side: Side) -> Radius { side - 1 }
pub fn Lattice.diamond_side(self) -> Int { @radius + 1 }

// A diamond reaches one radius each way from its center, which is the size of a header.
pub fn Lattice.diamond_width(self) -> Int { 2 * @radius + 2 }
pub fn Lattice.diamond_height(self) -> Int { 2 * @radius + 1 }

// Whether a point is midway between two rising lines, and midway between two falling ones.
pub spec fn Lattice.has_center(self, x: Int, y: Int) -> Bool {
  (x - y + @radius - @rising) % (2 * @radius) == 0
    and (x + y + @radius - @falling) % (2 * @radius) == 0
}

// The centers stand in columns and rows that are one radius apart. One diagonal has one in each.
pub proof fn diagonal_has_centers(lattice: Lattice, step: Int) {
  claim lattice.has_center(
    (lattice.falling + lattice.rising) / 2 + (step + 1) * lattice.radius,
    (lattice.falling - lattice.rising) / 2 + step * lattice.radius,
  )
}

// Returns the shift that has a diamond centered on this point.
pub fn Lattice.around(center: Point, radius: Radius) -> Lattice {
  claim result.radius == radius
  claim every other: Lattice {
    if other.radius == radius { other.has_center(center.x, center.y) == (other == result) }
  }

  Lattice {
    radius,
    rising: (center.x - center.y + radius).floor_mod(2 * radius),
    falling: (center.x + center.y + radius).floor_mod(2 * radius),
  }
}

pub spec fn Lattice.passes_through(self, x: Int, y: Int) -> Bool {
  (x - y - @rising) % (2 * @radius) == 0 or (x + y - @falling) % (2 * @radius) == 0
}

// Whether a dark header starts at x in row y, if the wall has room for it.
pub fn Lattice.has_header(self, x: Int, y: Int) -> Bool {
  claim result == @passes_through(x, y)

  (x - y).floor_mod(2 * @radius) == @rising or (x + y).floor_mod(2 * @radius) == @falling
}

// A diamond's headers are those that are `radius` steps from its center, counting across and up.
pub spec fn is_on_outline(center_x: Int, center_y: Int, radius: Int, x: Int, y: Int) -> Bool {
  (x - center_x).abs() + (y - center_y).abs() == radius
}

pub spec fn has_room_for_diamond(wall: Wall, center_x: Int, center_y: Int, radius: Int) -> Bool {
  every x: Int {
    every y: Int {
      if is_on_outline(center_x, center_y, radius, x, y) {
        wall.may_be_dark(x, y) and wall.may_be_dark(x + 1, y)
      }
    }
  }
}

// The diamonds that are counted are made of the lattice's own headers, so they do come out dark.
pub proof fn outline_is_on_lattice(lattice: Lattice, center_x: Int, center_y: Int, x: Int, y: Int) {
  require lattice.has_center(center_x, center_y),
    is_on_outline(center_x, center_y, lattice.radius, x, y)
  claim lattice.passes_through(x, y)
}

// The shortest and longest distances from a position to those in low..=high.
fn distances(position: Int, low: Int, high: Int) -> (Int, Int) {
  (max(max(low - position, position - high), 0), max(position - low, high - position))
}

// A rectangle that's grown by the margin takes one of a diamond's headers, unless it's wholly
// inside the outline or outside it.
fn breaks_outline(rect: Rect, margin: Depth, center: Point, radius: Radius) -> Bool {
  claim result == any x in rect.left - margin - 1..rect.left + rect.width + margin {
    any y in rect.bottom - margin..rect.bottom + rect.height + margin {
      is_on_outline(center.x, center.y, radius, x, y)
    }
  }

  // A header that starts just left of the margin still reaches into it.
  (left, right) = (rect.left - margin - 1, rect.right() + margin)
  (bottom, top) = (rect.bottom - margin, rect.top() + margin)
  (near_x, far_x) = distances(center.x, left, right - 1)
  (near_y, far_y) = distances(center.y, bottom, top - 1)

  // This is a header that it takes, if there's any.
  spec across = min(far_x, radius - near_y)
  spec up = radius - across
  spec hit_x = if left <= center.x + across < right { center.x + across } else { center.x - across }

  spec hit_y = if bottom <= center.y + up < top { center.y + up } else { center.y - up }

  prove if near_x + near_y <= radius <= far_x + far_y {
    is_on_outline(center.x, center.y, radius, hit_x, hit_y)
  }

  near_x + near_y <= radius <= far_x + far_y
}

// Whether the wall has room for every header of the diamond that's centered here.
pub fn is_complete(wall: Wall, center: Point, radius: Radius) -> Bool {
  claim result == has_room_for_diamond(wall, center.x, center.y, radius)

  // If the diamond passes an edge of the wall or enters the border along it, one of its tips does.
  prove is_on_outline(center.x, center.y, radius, center.x - radius, center.y)
  prove is_on_outline(center.x, center.y, radius, center.x + radius, center.y)

  Borders { plinth, top, margin } = wall.borders
  margin + radius <= center.x <= wall.width - margin - 2 - radius
    and plinth + radius <= center.y <= wall.height - top - 1 - radius
    and not wall.openings.any(opening => breaks_outline(opening.rect(), margin, center, radius))
    and not wall.lintels.any(lintel => breaks_outline(lintel, margin, center, radius))
}
