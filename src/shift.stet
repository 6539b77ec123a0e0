// Chooses where the lattice lies on the wall.
import ./lattice { Lattice, Point, Radius, has_room_for_diamond, is_complete }
import ./wall { Wall }

pub data Choice { lattice: Lattice, complete_diamonds: Size }

// The number of the lattice's complete diamonds that are centered in row y, to the left of `end`.
spec fn diamonds_in_row(wall: Wall, lattice: Lattice, y: Int, end: Int) -> Int {
  range_list(0, end)
    .count(x => lattice.has_center(x, y) and has_room_for_diamond(wall, x, y, lattice.radius))
}

spec fn diamonds_below(wall: Wall, lattice: Lattice, top: Int) -> Int {
  range_list(0, top).sum(y => diamonds_in_row(wall, lattice, y, wall.width))
}

pub spec fn diamonds_in(wall: Wall, lattice: Lattice) -> Int {
  diamonds_below(wall, lattice, wall.height)
}

// Counts the complete diamonds of each shift that has any. A diamond's center belongs to just one
// shift, so one pass over the wall scores them all.
fn score_shifts(wall: Wall, radius: Radius) -> Map<Lattice, Size> {
  claim every lattice, _ in result { lattice.radius == radius }
  claim every lattice: Lattice {
    if lattice.radius == radius { (result.get(lattice) else 0) == diamonds_in(wall, lattice) }
  }

  var scores = Map<Lattice, Size>()
  for y in 0..wall.height {
    invariant every lattice: Lattice {
      if lattice.radius == radius {
        (scores.get(lattice) else 0) == diamonds_below(wall, lattice, y)
      }
    }

    for x in 0..wall.width {
      invariant every lattice: Lattice {
        if lattice.radius == radius {
          (scores.get(lattice) else 0)
            == diamonds_below(wall, lattice, y) + diamonds_in_row(wall, lattice, y, x)
        }
      }

      center = Point { x, y }
      if is_complete(wall, center, radius) {
        scores.get_or_insert(Lattice.around(center, radius), 0) += 1
      }
    }
  }

  scores
}

// How far the middle of the wall is from the lattice's nearest lines of symmetry, in half units.
// Those run through the middle of each header where the lattice's lines cross.
fn distance_off_center(lattice: Lattice, wall: Wall) -> Int {
  spacing = 2 * lattice.radius
  across = (lattice.falling + lattice.rising + 2 - wall.width).floor_mod(spacing)
  up = (lattice.falling - lattice.rising + 1 - wall.height).floor_mod(spacing)
  min(across, spacing - across) + min(up, spacing - up)
}

// Returns the shift with the most complete diamonds, and of several, the best centered.
pub fn best_shift(wall: Wall, radius: Radius) -> Choice {
  claim result.lattice.radius == radius
  claim result.complete_diamonds == diamonds_in(wall, result.lattice)
  claim every other: Lattice {
    if other.radius == radius { diamonds_in(wall, other) <= result.complete_diamonds }
  }

  choices =
    score_shifts(wall, radius).map((lattice, score) => Choice { lattice, complete_diamonds: score })
  best =
    choices.max_by(choice => (choice.complete_diamonds, -distance_off_center(choice.lattice, wall)))

  middle = Point { x: wall.width / 2 - 1, y: (wall.height - 1) / 2 }
  best else Choice { lattice: Lattice.around(middle, radius), complete_diamonds: 0 }
}
