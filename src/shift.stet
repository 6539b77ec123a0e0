// Chooses where the lattice lies on the wall.
import ./lattice { Lattice, Point, Radius, is_complete }
import ./wall { Wall }

pub data Choice { lattice: Lattice, complete_diamonds: Size }

// Every point on which a complete diamond could be centered.
fn complete_centers(wall: Wall, radius: Radius) -> List<Point> {
  var centers = List<Point>()
  for y in 0..wall.height {
    for x in 0..wall.width {
      center = Point { x, y }
      if is_complete(wall, center, radius) { centers.push(center) }
    }
  }

  centers
}

// How far the middle of the wall is from the lattice's nearest lines of symmetry, in half units.
// Those run through the middle of each header where the lattice's lines cross.
fn distance_off_center(lattice: Lattice, wall: Wall) -> Int {
  spacing = 2 * lattice.radius
  across = (lattice.falling + lattice.rising + 2 - wall.width).floor_mod(spacing)
  up = (lattice.falling - lattice.rising + 1 - wall.height).floor_mod(spacing)
  min(across, spacing - across) + min(up, spacing - up)
}

// Returns the shift with the most complete diamonds, and of several, the best centered.
pub fn best_shift(wall: Wall, radius: Radius) -> Choice {
  // Each center belongs to just one shift, so one pass over the wall scores them all.
  by_shift = complete_centers(wall, radius).group_by(center => Lattice.around(center, radius))
  choices = by_shift.map((lattice, centers) => Choice { lattice, complete_diamonds: centers.size })
  best =
    choices.max_by(choice => (choice.complete_diamonds, -distance_off_center(choice.lattice, wall)))

  middle = Point { x: wall.width / 2 - 1, y: (wall.height - 1) / 2 }
  best else Choice { lattice: Lattice.around(middle, radius), complete_diamonds: 0 }
}
