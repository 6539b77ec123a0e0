import ./samples { SmallRadius, WallSample, has_room_for_dark }
import ./wall { Borders, Opening }

// The model: tries every header of every diamond, in a lattice that has a center at (x, y).
fn count_slowly(wall: Wall, radius: Int, x: Int, y: Int) -> Int {
  var count = 0
  for across in -20..20 {
    for up in -10..10 {
      if (across + up) % 2 != 0 { continue }
      var is_whole = true
      for rise in -radius..=radius {
        row = y + up * radius + rise
        for side in [-1, 1] {
          left = x + across * radius + side * (radius - rise.abs())
          is_whole = is_whole and has_room_for_dark(wall, left, row)
        }
      }

      if is_whole { count += 1 }
    }
  }

  count
}

test "the winner has the most diamonds that the model can find" (
  sample: WallSample,
  radius: SmallRadius,
) {
  built = sample.wall()
  choice = best_shift(built, radius)

  var most = 0
  for y in 0..radius {
    for x in 0..2 * radius {
      count = count_slowly(built, radius, x, y)
      most = max(most, count)
      if Lattice.around(Point { x, y }, radius) == choice.lattice {
        expect count == choice.complete_diamonds
      }
    }
  }

  expect choice.complete_diamonds == most
}

// The model: mirrors the lattice's headers about lines ever farther from the wall's middle, until
// they look the same. The distances are in half units.
fn distance_slowly(wall: Wall, lattice: Lattice) -> Int {
  (lowest, highest) = (wall.borders.plinth, wall.height - wall.borders.top - 1)
  var across = 0, up = 0
  while not [-across, across].any(by => mirrors(lattice, (x, y) => (wall.width + by - 2 - x, y))) {
    across += 1
  }

  while not [-up, up].any(by => mirrors(lattice, (x, y) => (x, lowest + highest + by - y))) {
    up += 1
  }

  across + up
}

fn mirrors(lattice: Lattice, reflect: fn(Int, Int) -> (Int, Int)) -> Bool {
  for y in 0..2 * lattice.radius {
    for x in 0..2 * lattice.radius {
      (image_x, image_y) = reflect(x, y)
      if lattice.has_header(x, y) != lattice.has_header(image_x, image_y) { return false }
    }
  }

  true
}

test "no shift that the model scores as high is nearer to being symmetric" (
  sample: WallSample,
  radius: SmallRadius,
) {
  built = sample.wall()
  choice = best_shift(built, radius)
  distance = distance_slowly(built, choice.lattice)
  for y in 0..radius {
    for x in 0..2 * radius {
      if count_slowly(built, radius, x, y) == choice.complete_diamonds {
        expect distance <= distance_slowly(built, Lattice.around(Point { x, y }, radius))
      }
    }
  }
}

test "a wall with no exact middle has its diamond half a unit off" {
  lattice = best_shift(Wall(17, 14, []), 5).lattice
  centers = [Point { x: 7, y: 6 }, Point { x: 8, y: 6 }, Point { x: 7, y: 7 }, Point { x: 8, y: 7 }]
  expect centers.any(center => Lattice.around(center, 5) == lattice)
}

test "a diamond that a door pushes aside stays as near to symmetric as it can" {
  // A diamond fits at x = 12, 13 or 14. The columns of diamonds are 5 apart, and the middle of
  // the wall is half a unit right of the one at x = 9.
  door = Opening { kind: :door, left: 0, bottom: 0, width: 7, height: 11 }
  expect best_shift(Wall(21, 11, [door]), 5)
    == Choice { lattice: Lattice.around(Point { x: 14, y: 5 }, 5), complete_diamonds: 1 }
}

test "of several equal shifts, the one in the middle wins" {
  expect best_shift(Wall(16, 13, []), 5)
    == Choice { lattice: Lattice.around(Point { x: 7, y: 6 }, 5), complete_diamonds: 1 }
}

test "the lattice leaves the middle to save a diamond from a door" {
  door = Opening { kind: :door, left: 4, bottom: 0, width: 3, height: 7 }
  expect best_shift(Wall(15, 7, [door]), 3)
    == Choice { lattice: Lattice.around(Point { x: 10, y: 3 }, 3), complete_diamonds: 1 }
}

test "if no diamond can be complete, one is centered on the wall" {
  expect best_shift(Wall(40, 5, []), 4)
    == Choice { lattice: Lattice.around(Point { x: 19, y: 2 }, 4), complete_diamonds: 0 }
}

test "the middle is halfway between the plinth and the top border" {
  borders = Borders { plinth: 7, top: 1 }
  expect best_shift(Wall(16, 21, [], borders), 5)
    == Choice { lattice: Lattice.around(Point { x: 7, y: 13 }, 5), complete_diamonds: 1 }
  expect best_shift(Wall(40, 13, [], borders), 4)
    == Choice { lattice: Lattice.around(Point { x: 19, y: 9 }, 4), complete_diamonds: 0 }
}
