import ./samples { WallSample }
import ./wall { Opening }

type SmallRadius = Int where 2 <= it <= 6

// The model: tries every header of every diamond, in a lattice that has a center at (x, y).
fn count_slowly(wall: Wall, radius: Int, x: Int, y: Int) -> Int {
  var count = 0
  for across in -20..20 {
    for up in -10..10 {
      if (across + up) % 2 != 0 { continue }
      var is_whole = true
      for rise in -radius..=radius {
        row = y + up * radius + rise
        for side in [-1, 1] {
          left = x + across * radius + side * (radius - rise.abs())
          is_whole = is_whole and wall.is_solid(left, row) and wall.is_solid(left + 1, row)
        }
      }

      if is_whole { count += 1 }
    }
  }

  count
}

test "the winner has the most diamonds that the model can find" (
  sample: WallSample,
  radius: SmallRadius,
) {
  built = sample.wall()
  choice = best_shift(built, radius)

  var most = 0
  for y in 0..radius {
    for x in 0..2 * radius {
      count = count_slowly(built, radius, x, y)
      most = max(most, count)
      if Lattice.around(Point { x, y }, radius) == choice.lattice {
        expect count == choice.complete_diamonds
      }
    }
  }

  expect choice.complete_diamonds == most
}

test "of several equal shifts, the one in the middle wins" {
  expect best_shift(Wall(16, 13, []), 5)
    == Choice { lattice: Lattice.around(Point { x: 7, y: 6 }, 5), complete_diamonds: 1 }
}

test "the lattice leaves the middle to save a diamond from a door" {
  door = Opening { kind: :door, left: 4, bottom: 0, width: 3, height: 7 }
  expect best_shift(Wall(15, 7, [door]), 3)
    == Choice { lattice: Lattice.around(Point { x: 10, y: 3 }, 3), complete_diamonds: 1 }
}

test "if no diamond can be complete, one is centered on the wall" {
  expect best_shift(Wall(40, 5, []), 4)
    == Choice { lattice: Lattice.around(Point { x: 19, y: 2 }, 4), complete_diamonds: 0 }
}
