// The lattice of dark headers, and the diamonds between its lines.
import ./wall { Opening, Wall, max_length }

// The number of rows from a diamond's center to its tip. At 1, every brick would be dark.
pub type Radius = Int where 2 <= it <= max_length

// The place of a header, by its left end and its row.
pub data Point { x: Int, y: Int }

// Each line of the lattice steps one unit to the left or the right in each row, so that its headers
// overlap by half. `rising` and `falling` say where the two sets of lines cross row 0, and each
// pair of them is one shift. They're both odd or both even, since lines have to meet in a header.
pub data Lattice { radius: Radius, rising: Int, falling: Int }
  where 0 <= rising < 2 * radius and 0 <= falling < 2 * radius and rising % 2 == falling % 2

// Returns the shift that has a diamond centered on this point.
pub fn Lattice.around(center: Point, radius: Radius) -> Lattice {
  Lattice {
    radius,
    rising: (center.x - center.y + radius).floor_mod(2 * radius),
    falling: (center.x + center.y + radius).floor_mod(2 * radius),
  }
}

// Whether a dark header starts at x in row y, if the wall has room for it.
pub fn Lattice.has_header(self, x: Int, y: Int) -> Bool {
  (x - y).floor_mod(2 * @radius) == @rising or (x + y).floor_mod(2 * @radius) == @falling
}

// The shortest and longest distances from a position to those in low..=high.
fn distances(position: Int, low: Int, high: Int) -> (Int, Int) {
  (max(max(low - position, position - high), 0), max(position - low, high - position))
}

// A diamond's headers are those that are `radius` steps from its center, counting across and up.
// The opening takes one of them unless it's wholly nearer than that, or wholly farther.
fn breaks_outline(opening: Opening, center: Point, radius: Radius) -> Bool {
  // A header that starts just left of the opening still reaches into it.
  (near_x, far_x) = distances(center.x, opening.left - 1, opening.right() - 1)
  (near_y, far_y) = distances(center.y, opening.bottom, opening.top() - 1)
  near_x + near_y <= radius <= far_x + far_y
}

// Whether the wall has room for every header of the diamond that's centered here.
pub fn is_complete(wall: Wall, center: Point, radius: Radius) -> Bool {
  radius <= center.x <= wall.width - 2 - radius
    and radius <= center.y <= wall.height - 1 - radius
    and not wall.openings.any(opening => breaks_outline(opening, center, radius))
}
