import ./samples { window }

// Returns the left end, the bottom and the width of each lintel, in a wall of 30 by 10.
fn lintels_on(openings: [Opening], bearing: Length = 2, rows: Length = 2) -> List<(Int, Int, Int)> {
  built = Wall(30, 10, openings, lintel_size: LintelSize { bearing, rows })
  expect built.lintels.all(lintel => lintel.height == rows)
  built.lintels.map(lintel => (Int(lintel.left), Int(lintel.bottom), Int(lintel.width))).sorted()
}

test "a lintel may reach the wall's edges, but not pass them" {
  expect lintels_on([window(2, 5, 26, 3)]) == [(0, 8, 30)]

  opening = each(window(1, 5, 26, 3), window(3, 5, 26, 3), window(2, 6, 26, 3))
  expect lintels_on([opening]) fails WallError.lintel_outside(opening)
}

test "an opening with no wall above it gets no lintel" {
  door = window(4, 0, 6, 5)
  expect lintels_on([window(0, 4, 6, 6)]) == []
  expect lintels_on([door, window(3, 5, 8, 1)]) == [(1, 6, 12)]
  expect lintels_on([door, window(4, 5, 3, 1), window(7, 5, 3, 1)]) == [(2, 6, 10)]

  narrow = window(4, 5, 5, 1)
  expect lintels_on([door, narrow]) fails WallError.lintel_in_opening(door, narrow)
}

test "lintels in one row are joined if they overlap or touch, in any order" {
  (first, last) = (window(2, 0, 3, 5), window(16, 3, 3, 2))
  expect lintels_on([first, last, window(9, 1, 3, 4)]) == [(0, 5, 21)]
  expect lintels_on([last, window(10, 1, 3, 4), first]) == [(0, 5, 7), (8, 5, 13)]
}

test "lintels that start in different rows may touch, but not overlap" {
  low = window(2, 0, 3, 5)
  expect lintels_on([low, window(9, 0, 3, 6)]) == [(0, 5, 7), (7, 6, 7)]
  expect lintels_on([low, window(7, 0, 3, 7)]) == [(0, 5, 7), (5, 7, 7)]

  high = window(8, 0, 3, 6)
  expect lintels_on([low, high]) fails WallError.lintels_overlap(low, high)
}

test "of lintels that would be joined, only the one at fault is blamed" {
  at_fault = window(26, 0, 3, 5)
  expect lintels_on([window(21, 0, 3, 5), at_fault]) fails WallError.lintel_outside(at_fault)
}

// The model: marks each unit square of stone with the row that its lintel starts in, and then reads
// the lintels off the marks. Returns none for a wall that has to be refused.
fn lintels_slowly(bare: Wall, bearing: Int, rows: Int) -> List<(Int, Int, Int)>? {
  var stone = Map<(Int, Int), Int>()
  for opening in bare.openings {
    above = opening.bottom + opening.height
    if not List
        .filled_by(opening.width, at => bare.is_brickwork(opening.left + at, above))
        .has(true) {
      continue
    }

    for y in above..above + rows {
      for x in opening.left - bearing..opening.left + opening.width + bearing {
        if not bare.is_brickwork(x, y) or stone.get_or_insert((x, y), above) != above {
          return none
        }
      }
    }
  }

  var found = List<(Int, Int, Int)>()
  for (x, y), bottom in stone {
    if y != bottom or stone.get((x - 1, y)) == bottom { continue }
    var width = 1
    while stone.get((x + width, y)) == bottom { width += 1 }
    found.push((x, y, width))
  }

  found.sorted()
}

type Small = Int where 1 <= it <= 3
data SmallOpening { left: u8, bottom: u8, width: Small, height: Small }

test "the lintels are the model's, carry all that's over an opening, and rest on the wall" (
  samples: [SmallOpening; 12],
  bearing: Small,
  rows: Small,
) {
  // An opening is kept only if the wall can still be built, so that it gets crowded.
  var kept = List<Opening>()
  for sample in samples {
    added = window(sample.left % 28, sample.bottom % 8, sample.width, sample.height)
    bare = Wall(30, 10, kept + [added]) catch :overlap(_, _) { continue }
    if lintels_slowly(bare, bearing, rows) is some(expected) {
      expect lintels_on(bare.openings, bearing, rows) == expected
      for (left, bottom, width) in expected {
        for by in 0..bearing {
          expect bare.is_brickwork(left + by, bottom - 1)
            and bare.is_brickwork(left + width - 1 - by, bottom - 1)
        }
      }

      kept.push(added)
    } else {
      expect lintels_on(bare.openings, bearing, rows) fails :lintel_outside(_)
        | :lintel_in_opening(_, _)
        | :lintels_overlap(_, _)
    }
  }

  built = Wall(30, 10, kept, lintel_size: LintelSize { bearing, rows })
  for hole in built.openings.map(opening => opening.rect()) {
    for x in hole.left..hole.right() { expect not built.is_brickwork(x, hole.top()) }
  }
}
