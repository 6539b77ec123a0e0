// Chooses where the lattice lies on the wall.
import ./lattice { Lattice, Point, Radius, diagonal_has_centers, has_room_for_diamond, is_complete }
import ./wall { Wall }

pub data Choice { lattice: Lattice, complete_diamonds: Size }

// The number of the lattice's complete diamonds that are centered in row y, to the left of `end`.
spec fn diamonds_in_row(wall: Wall, lattice: Lattice, y: Int, end: Int) -> Int {
  range_list(0, end)
    .count(x => lattice.has_center(x, y) and has_room_for_diamond(wall, x, y, lattice.radius))
}

spec fn diamonds_below(wall: Wall, lattice: Lattice, top: Int) -> Int {
  range_list(0, top).sum(y => diamonds_in_row(wall, lattice, y, wall.width))
}

pub spec fn diamonds_in(wall: Wall, lattice: Lattice) -> Int {
  diamonds_below(wall, lattice, wall.height)
}

// Counts the complete diamonds of each shift that has any. A diamond's center belongs to just one
// shift, so one pass over the wall scores them all.
fn score_shifts(wall: Wall, radius: Radius) -> Map<Lattice, Size> {
  claim every lattice, score in result { lattice.radius == radius and score > 0 }
  claim every lattice: Lattice {
    if lattice.radius == radius { (result.get(lattice) else 0) == diamonds_in(wall, lattice) }
  }

  var scores = Map<Lattice, Size>()
  for y in 0..wall.height {
    invariant every lattice: Lattice {
      if lattice.radius == radius {
        (scores.get(lattice) else 0) == diamonds_below(wall, lattice, y)
      }
    }

    for x in 0..wall.width {
      invariant every lattice: Lattice {
        if lattice.radius == radius {
          (scores.get(lattice) else 0)
            == diamonds_below(wall, lattice, y) + diamonds_in_row(wall, lattice, y, x)
        }
      }

      center = Point { x, y }
      if is_complete(wall, center, radius) {
        scores.get_or_insert(Lattice.around(center, radius), 0) += 1
      }
    }
  }

  scores
}

// How far the middle of a header at x is from the middle of the wall, in half units.
spec fn off_across(wall: Wall, x: Int) -> Int { (2 * x + 2 - wall.width).abs() }

// The same for row y. The wall's middle is halfway between the plinth and the top border.
spec fn off_up(wall: Wall, y: Int) -> Int {
  rows_below = y - wall.borders.plinth
  rows_above = wall.height - wall.borders.top - (y + 1)
  (rows_below - rows_above).abs()
}

fn twice_middle_height(wall: Wall) -> Int { wall.borders.plinth + wall.height - wall.borders.top }

// The distance from n to the nearest multiple of `spacing`.
fn distance_to_multiple(n: Int, spacing: Int) -> Int {
  require spacing > 0
  claim every other: Int {
    if (other - n) % spacing == 0 { result <= other.abs() }
  }

  past = n.floor_mod(spacing)
  min(past, spacing - past)
}

// The distance from the middle of the wall to the nearest column of diamonds, in half units.
fn distance_across(lattice: Lattice, wall: Wall) -> Int {
  claim every center: Point {
    if lattice.has_center(center.x, center.y) { result <= off_across(wall, center.x) }
  }

  claim any x: Int {
    any y: Int { lattice.has_center(x, y) and result == off_across(wall, x) }
  }

  offset = lattice.falling + lattice.rising + 2 - wall.width

  // These are the columns on either side of the middle.
  proof diagonal_has_centers(lattice, -offset.floor_div(2 * lattice.radius) - 1)
  proof diagonal_has_centers(lattice, -offset.floor_div(2 * lattice.radius) - 2)

  distance_to_multiple(offset, 2 * lattice.radius)
}

// The same, to the nearest row of diamonds.
fn distance_up(lattice: Lattice, wall: Wall) -> Int {
  claim every center: Point {
    if lattice.has_center(center.x, center.y) { result <= off_up(wall, center.y) }
  }

  claim any x: Int {
    any y: Int { lattice.has_center(x, y) and result == off_up(wall, y) }
  }

  offset = lattice.falling - lattice.rising + 1 - twice_middle_height(wall)

  // These are the rows on either side of the middle.
  proof diagonal_has_centers(lattice, -offset.floor_div(2 * lattice.radius))
  proof diagonal_has_centers(lattice, -offset.floor_div(2 * lattice.radius) - 1)

  distance_to_multiple(offset, 2 * lattice.radius)
}

// How far the middle of the wall is from the lattice's nearest lines of symmetry, in half units.
// Those run through the centers of its diamonds.
fn distance_off_center(lattice: Lattice, wall: Wall) -> Int {
  distance_across(lattice, wall) + distance_up(lattice, wall)
}

// No shift with as many complete diamonds is nearer to being symmetric about the wall's middle.
pub spec fn is_best_centered(wall: Wall, lattice: Lattice) -> Bool {
  every other: Lattice {
    if other.radius == lattice.radius and diamonds_in(wall, other) == diamonds_in(wall, lattice) {
      distance_across(lattice, wall) + distance_up(lattice, wall)
        <= distance_across(other, wall) + distance_up(other, wall)
    }
  }
}

// A diamond is at the middle of the wall, to within the half unit that may be left over.
pub spec fn has_middle_diamond(wall: Wall, lattice: Lattice) -> Bool {
  any x: Int {
    any y: Int {
      lattice.has_center(x, y) and off_across(wall, x) <= 1 and off_up(wall, y) <= 1
    }
  }
}

// Returns the shift with the most complete diamonds, and of several, the best centered.
pub fn best_shift(wall: Wall, radius: Radius) -> Choice {
  claim result.lattice.radius == radius
  claim result.complete_diamonds == diamonds_in(wall, result.lattice)
  claim every other: Lattice {
    if other.radius == radius { diamonds_in(wall, other) <= result.complete_diamonds }
  }

  claim is_best_centered(wall, result.lattice)
  claim if result.complete_diamonds == 0 { has_middle_diamond(wall, result.lattice) }

  choices =
    score_shifts(wall, radius).map((lattice, score) => Choice { lattice, complete_diamonds: score })
  prove every other: Lattice {
    if other.radius == radius and diamonds_in(wall, other) > 0 {
      choices.any(
        choice => choice.lattice == other and choice.complete_diamonds == diamonds_in(wall, other)
      )
    }
  }

  best =
    choices.max_by(choice => (choice.complete_diamonds, -distance_off_center(choice.lattice, wall)))

  middle = Point { x: wall.width / 2 - 1, y: (twice_middle_height(wall) - 1) / 2 }
  best else Choice { lattice: Lattice.around(middle, radius), complete_diamonds: 0 }
}
