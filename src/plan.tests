import ./samples { WallSample }

type SmallRadius = Int where 2 <= it <= 6

table SampleBond | letters: Str {
  flemish        | "LS"
  english        | "L/S"
  garden         | "LLLS"
  stretchers     | "L"
  headers        | "S"
  uneven         | "SSL/L/LLS"
}

fn plan_for(sample: WallSample, pattern: SampleBond, radius: Radius) -> Plan {
  Plan(sample.wall(), Bond.read(pattern.letters) else panic("not a bond"), radius)
}

fn Plan.has_joint(self, x: Int, y: Int) -> Bool {
  @rows[y].any(brick => brick.right() == x) and @rows[y].any(brick => brick.left == x)
}

fn Plan.has_dark(self, x: Int, y: Int) -> Bool {
  @rows.get(y) is some(row) and row.any(brick => brick.left == x and brick.kind == :dark_header)
}

test "rows are exact, joints never align, and cuts are at edges" (
  sample: WallSample,
  pattern: SampleBond,
  radius: SmallRadius,
) {
  laid = plan_for(sample, pattern, radius)
  expect laid.rows.size == laid.wall.height
  for y, row in laid.rows {
    for x in -4..laid.wall.width + 4 {
      expect row.count(brick => brick.left <= x < brick.right()) == Int(laid.wall.is_solid(x, y))
      expect not (y > 0 and laid.has_joint(x, y) and laid.has_joint(x, y - 1))
    }

    for brick in row {
      if brick.kind is :three_quarter | :closer {
        expect not (laid.has_joint(brick.left, y) and laid.has_joint(brick.right(), y))
      }
    }
  }
}

test "a closer is between an edge and a dark header, or is a whole pier" (
  sample: WallSample,
  pattern: SampleBond,
  radius: SmallRadius,
) {
  laid = plan_for(sample, pattern, radius)
  for y, row in laid.rows {
    for brick in row {
      if brick.kind != :closer { continue }
      x = brick.left
      match (laid.wall.is_solid(x - 1, y), laid.wall.is_solid(x + 1, y)) {
        (false, false) => {}
        (true, false) => expect laid.has_dark(x - 2, y)
        (false, true) => expect laid.has_dark(x + 1, y)
        (true, true) => panic("a closer is away from the edges")
      }
    }
  }
}

test "the diamonds that are reported can be found in the bricks" (
  sample: WallSample,
  pattern: SampleBond,
  radius: SmallRadius,
) {
  laid = plan_for(sample, pattern, radius)
  var found = 0
  for y in 0..laid.wall.height {
    for x in 0..laid.wall.width {
      var is_whole = true
      for rise in -radius..=radius {
        reach = radius - rise.abs()
        is_whole =
          is_whole and laid.has_dark(x - reach, y + rise) and laid.has_dark(x + reach, y + rise)
      }

      if is_whole { found += 1 }
    }
  }

  expect found == laid.complete_diamonds
}

test "bricks are counted by kind" {
  // From the bottom up, the rows are SDS, 1DD1, DSD, 1DD1 and SDS.
  laid = Plan(Wall(6, 5, []), bond.flemish, 2)
  expect Kind.all.map(kind => laid.count(kind)) == [0, 5, 0, 4, 8]
}
