import ./samples { window }

test "the lattice's lines surround the center that it was given" {
  lattice = Lattice.around(Point { x: 3, y: 3 }, 3)
  var picture = List<Text>()
  for y in 0..7 {
    picture.push(List.filled_by(10, x => if lattice.has_header(x, y) { "#" } else { "." }).join(""))
  }

  expect picture == [
    "...#.....#",
    "..#.#...#.",
    ".#...#.#..",
    "#.....#...",
    ".#...#.#..",
    "..#.#...#.",
    "...#.....#",
  ]
}

test "a diamond is complete in a wall of just its size, and in none smaller" {
  center = Point { x: 3, y: 3 }
  expect is_complete(Wall(8, 7, []), center, 3)
  expect not is_complete(Wall(7, 7, []), center, 3)
  expect not is_complete(Wall(8, 6, []), center, 3)
  expect not is_complete(Wall(9, 9, []), each(Point { x: 2, y: 3 }, Point { x: 3, y: 2 }), 3)
}

test "a window spoils a diamond only if it takes part of a dark header" {
  center = Point { x: 3, y: 3 }
  expect is_complete(
    Wall(8, 7, [each(window(2, 3, 4, 1), window(0, 0, 3, 1), window(5, 6, 3, 1))]),
    center,
    3,
  )
  expect not is_complete(
    Wall(8, 7, [each(window(1, 3, 1, 1), window(2, 3, 5, 1), window(4, 6, 3, 1))]),
    center,
    3,
  )
}

test "a window inside a diamond spoils it once its margin reaches the outline" {
  center = Point { x: 10, y: 10 }
  inside = window(10, 10, 2, 1)
  expect is_complete(Wall(22, 21, [inside], Borders { margin: 2 }), center, 6)
  expect not is_complete(Wall(22, 21, [inside], Borders { margin: 3 }), center, 6)
}
