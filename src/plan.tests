import ./rect { Rect }
import ./samples { SmallRadius, WallSample, bond_named, has_room_for_dark }
import ./wall { Opening }

table SampleBond | letters: Str {
  flemish        | "LS"
  english        | "L/S"
  garden         | "LLLS"
  stretchers     | "L"
  headers        | "S"
  uneven         | "SSL/L/LLS"
}

fn plan_for(sample: WallSample, pattern: SampleBond, radius: Radius) -> Plan {
  Plan(sample.wall(), bond_named(pattern.letters), radius, sample.bands())
}

fn Plan.has_joint(self, x: Int, y: Int) -> Bool {
  @rows[y].any(brick => brick.right() == x) and @rows[y].any(brick => brick.left == x)
}

fn Plan.has_dark(self, x: Int, y: Int) -> Bool {
  @rows.get(y) is some(row) and row.any(brick => brick.left == x and brick.kind == :dark_header)
}

test "rows are exact, joints never align, and cuts are at edges" (
  sample: WallSample,
  pattern: SampleBond,
  radius: SmallRadius,
) {
  laid = plan_for(sample, pattern, radius)
  expect laid.rows.size == laid.wall.height
  for y, row in laid.rows {
    for x in -4..laid.wall.width + 4 {
      expect row.count(brick => brick.left <= x < brick.right())
        == Int(laid.wall.is_brickwork(x, y))
      expect not (y > 0 and laid.has_joint(x, y) and laid.has_joint(x, y - 1))
    }

    for brick in row {
      if brick.kind is :three_quarter | :closer {
        expect not (laid.has_joint(brick.left, y) and laid.has_joint(brick.right(), y))
      }
    }
  }
}

test "a closer is between an edge and a dark header, or is a whole pier" (
  sample: WallSample,
  pattern: SampleBond,
  radius: SmallRadius,
) {
  laid = plan_for(sample, pattern, radius)
  for y, row in laid.rows {
    for brick in row {
      if brick.kind != :closer { continue }
      x = brick.left
      match (laid.wall.is_brickwork(x - 1, y), laid.wall.is_brickwork(x + 1, y)) {
        (false, false) => {}
        (true, false) => expect laid.has_dark(x - 2, y)
        (false, true) => expect laid.has_dark(x + 1, y)
        (true, true) => panic("a closer is away from the edges")
      }
    }
  }
}

// The model: a band carries on from the lattice's headers in its row, and takes a pier that's 2
// wide.
fn Plan.is_in_band(self, x: Int, y: Int) -> Bool {
  if not @bands.has(y) { return false }

  var next = x
  while not @lattice.has_header(next, y) { next += 1 }
  (next - x) % 2 == 0
    or [-1, 0, 1, 2].map(by => @wall.is_brickwork(x + by, y)) == [false, true, true, false]
}

test "no dark header enters a border, and the lattice misses no other that has room" (
  sample: WallSample,
  pattern: SampleBond,
  radius: SmallRadius,
) {
  laid = plan_for(sample, pattern, radius)
  for y in 0..laid.wall.height {
    for x in 0..laid.wall.width {
      is_wanted = laid.lattice.has_header(x, y) or laid.is_in_band(x, y)
      expect laid.has_dark(x, y) == (is_wanted and has_room_for_dark(laid.wall, x, y))
    }
  }
}

test "a band changes no other row, no shift and no diamond" (
  sample: WallSample,
  pattern: SampleBond,
  radius: SmallRadius,
) {
  banded = plan_for(sample, pattern, radius)
  plain = Plan(banded.wall, banded.bond, radius)
  expect banded.lattice == plain.lattice and banded.complete_diamonds == plain.complete_diamonds
  for y, row in banded.rows {
    if not banded.bands.has(y) or row.all(brick => brick.kind != :dark_header) {
      expect row == plain.rows[y]
    }

    for x in 0..banded.wall.width {
      if plain.lattice.has_header(x, y) { expect banded.has_dark(x, y) == plain.has_dark(x, y) }
    }
  }
}

test "bricks meet a lintel exactly as they would a window in its place" (
  sample: WallSample,
  pattern: SampleBond,
  radius: SmallRadius,
) {
  laid = plan_for(sample, pattern, radius)
  built = laid.wall
  windows = built.lintels.map(lintel => {
    Rect { left, bottom, width, height } = lintel
    Opening { kind: :window, left, bottom, width, height }
  })

  glazed = Wall(built.width, built.height, built.openings + windows, built.borders)
  expect Plan(glazed, laid.bond, radius, laid.bands).rows == laid.rows
}

test "the diamonds that are reported can be found in the bricks" (
  sample: WallSample,
  pattern: SampleBond,
  radius: SmallRadius,
) {
  // Bands that touch could make an outline that's no part of the lattice.
  laid = plan_for(WallSample { ..sample, band_rows: [none; 4] }, pattern, radius)
  var found = 0
  for y in 0..laid.wall.height {
    for x in 0..laid.wall.width {
      var is_whole = true
      for rise in -radius..=radius {
        reach = radius - rise.abs()
        is_whole =
          is_whole and laid.has_dark(x - reach, y + rise) and laid.has_dark(x + reach, y + rise)
      }

      if is_whole { found += 1 }
    }
  }

  expect found == laid.complete_diamonds
}

// Each face is long if it's true.
type Faces = List<Bool> where 1 <= it.size <= 6
type BondRows = List<Faces> where 1 <= it.size <= 3

fn letters_of(faces: Faces) -> Text {
  faces.map(is_long => if is_long { "L" } else { "S" }).join("")
}

fn bond_of(pattern: BondRows) -> Bond {
  bond_named(pattern.map(faces => letters_of(faces)).join("/"))
}

// How to write a row anew: so many times over, and begun at this face if it may be.
data RowSpelling { copies: Copies, first_face: u8 }
type Copies = Int where 1 <= it <= 4

// Writes the whole bond out several times, and each of its rows in another way.
fn respelled(pattern: BondRows, times: Copies, spellings: [RowSpelling; 12]) -> Bond {
  count = pattern.size * times
  var names = List<Text>()
  for y, spelling in spellings[..count] {
    var row = letters_of(pattern[y % pattern.size])

    // If the count is odd, a row that's moved along comes around again as one that isn't.
    if count % 2 == 0 and y % 2 == 1 and row == letters_of(pattern[(y - 1) % pattern.size]) {
      at = Int(spelling.first_face) % row.size
      row = row[at..] + row[..at]
    }

    names.push(row.repeat(spelling.copies))
  }

  bond_named(names.join("/"))
}

test "two spellings of one bond lay the same bricks" (
  sample: WallSample,
  pattern: BondRows,
  times: Copies,
  spellings: [RowSpelling; 12],
  radius: Radius,
) {
  expect Plan(sample.wall(), respelled(pattern, times, spellings), radius, sample.bands()).rows
    == Plan(sample.wall(), bond_of(pattern), radius, sample.bands()).rows
}

fn repeat_of(faces: Faces) -> Text {
  letters = letters_of(faces)
  var size = 1
  while letters[..size].repeat(letters.size / size) != letters { size += 1 }
  letters[..size]
}

// The model: a row is its shortest repeat, or if it's moved along and is only the one beneath it
// begun at another face, that one.
fn faces_of(pattern: BondRows, y: Int) -> Text {
  own = repeat_of(pattern[y % pattern.size])
  if y % 2 == 1 {
    beneath = repeat_of(pattern[(y - 1) % pattern.size])
    for at in 0..beneath.size {
      if beneath[at..] + beneath[..at] == own { return beneath }
    }
  }

  own
}

// The model: lays a row's faces end to end, from before the wall's left end until past `width`.
fn joints_of(pattern: BondRows, y: Int, slide: Int, width: Int) -> Set<Int> {
  widths = faces_of(pattern, y).bytes.map(letter => if letter == 'L' { 4 } else { 2 })
  var moved = 0
  if y % 2 == 1 {
    moved = 1
    while 2 * (moved + 2) <= widths.sum() { moved += 2 }
  }

  var joints = Set<Int>(), x = slide + moved - widths.sum()
  while x < width {
    for face in widths {
      joints.add(x)
      x += face
    }
  }

  joints
}

fn Plan.has_corner(self, x: Int, y: Int) -> Bool {
  [y - 1, y + 1].any(row => @wall.is_brickwork(x - 1, row) != @wall.is_brickwork(x, row))
}

fn Plan.touches_dark(self, x: Int, y: Int) -> Bool { @has_dark(x - 2, y) or @has_dark(x, y) }

fn Plan.is_near_edge(self, x: Int, y: Int) -> Bool {
  [-4, -3, -2, 1, 2, 3].any(by => not @wall.is_brickwork(x + by, y))
}

test "joints leave the bond only by a dark header, an edge or a corner that's bridged" (
  sample: WallSample,
  pattern: BondRows,
  radius: SmallRadius,
) {
  laid = Plan(sample.wall(), bond_of(pattern), radius, sample.bands())
  for y in 0..laid.wall.height {
    wanted = joints_of(pattern, y, laid.lattice.rising % 2, laid.wall.width)
    for x in 1..laid.wall.width {
      is_inside = laid.wall.is_brickwork(x - 1, y) and laid.wall.is_brickwork(x, y)
      if not is_inside or laid.is_near_edge(x, y) { continue }
      if laid.touches_dark(x, y) {
        expect laid.has_joint(x, y)
      } else if [-2, 0, 2].any(by => laid.has_corner(x + by, y) and not laid.has_joint(x + by, y)) {
        continue
      } else {
        expect laid.has_joint(x, y) == wanted.has(x)
      }
    }
  }
}

test "a corner is bridged, unless a dark header, an edge or a second corner is in the way" (
  sample: WallSample,
  pattern: BondRows,
  radius: SmallRadius,
) {
  laid = Plan(sample.wall(), bond_of(pattern), radius, sample.bands())
  for y in 0..laid.wall.height {
    for x in 1..laid.wall.width {
      if laid.has_corner(x, y) and laid.has_joint(x, y) {
        expect laid.touches_dark(x, y)
          or laid.is_near_edge(x, y)
          or [-2, 2].any(by => laid.has_corner(x + by, y) and not laid.has_joint(x + by, y))
      }
    }
  }
}

test "bricks are counted by kind" {
  // From the bottom up, the rows are SDS, QDDQ, DSD, QDDQ and SDS.
  laid = Plan(Wall(6, 5, []), bond.flemish, 2)
  expect Kind.all.map(kind => laid.count(kind)) == [0, 5, 0, 4, 8]
}
