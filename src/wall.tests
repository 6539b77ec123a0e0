import ./samples { window }

const door = Opening { kind: :door, left: 2, bottom: 0, width: 3, height: 2 }

test "a wall with no lintels is brickwork everywhere but in its openings" {
  wall = Wall(8, 3, [door, window(6, 1, 1, 1)])
  var picture = List<Text>()
  for y in reverse -1..4 {
    var line = ""
    for x in -1..9 {
      line.add(if wall.is_brickwork(x, y) { "#" } else { "." })
    }

    picture.push(line)
  }

  expect picture.join(" ") == ".......... .########. .##...#.#. .##...###. .........."
}

test "an opening may reach the wall's edges, but not pass them" {
  expect Wall(5, 2, [door]).openings == [door]
  expect Wall(4, 2, [door]) fails :outside(_)
  expect Wall(5, 1, [door]) fails :outside(_)
}

test "a wall's width times its height may be 500,000, and no more" {
  (width, height) = each((1_000, 500), (500_000, 1), (1, 500_000), (707, 707))
  expect Wall(width, height, []) succeeds
  expect Wall(width + 1, height, []) fails :too_large
  expect Wall(width, height + 1, []) fails :too_large
}

test "openings may touch, but not overlap" {
  expect Wall(9, 9, [door, window(5, 0, 2, 2), window(0, 0, 2, 2), window(2, 2, 3, 1)]).width == 9
  expect Wall(9, 9, [door, window(4, 1, 2, 2)]) fails :overlap(_, _)
  expect Wall(9, 9, [window(3, 1, 1, 1), door]) fails :overlap(_, _)
}

test "openings are compared whatever their order, and whatever comes between them" {
  across = window(0, 2, 5, 1)
  upright = window(2, 0, 1, 5)  // They cross, though neither has a corner inside the other.
  apart = window(7, 7, 1, 1)
  (first, second) = each((across, upright), (upright, across), (across, across))
  expect Wall(9, 9, [first, apart, second]) fails WallError.overlap(first, second)
}
