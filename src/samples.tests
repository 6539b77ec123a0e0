// Bonds, openings and walls for the tests to share.
import ./bond { Bond }
import ./lintels { LintelSize }
import ./rect { Rect }
import ./wall { Borders, Length, Opening, Position, Wall }

pub fn bond_named(name: Str) -> Bond { Bond.read(name) else panic("not a bond") }

pub fn window(left: Position, bottom: Position, width: Length, height: Length) -> Opening {
  Opening { kind: :window, left, bottom, width, height }
}

// Diamonds this small can be complete on a WallSample.
pub type SmallRadius = Int where 2 <= it <= 6

pub data OpeningSample { left: u8, bottom: u8, width: u8, height: u8, may_be_door: Bool }
pub data BordersSample { plinth: u8, top: u8, margin: u8 }
pub data LintelSample { bearing: u8, rows: u8 }

// A small wall for generated tests. It's crowded, so that narrow piers and openings that touch are
// common.
pub data WallSample {
  width: u8,
  height: u8,
  openings: [OpeningSample?; 4],
  borders: BordersSample?,
  lintels: LintelSample?,
  band_rows: [u8?; 4],
}

// Returns any depth below the limit, but mostly a shallow one, which leaves room for diamonds.
fn depth(sample: u8, limit: Int) -> Int {
  Int(sample) % if sample < 224 { min(limit, 4) } else { limit }
}

fn BordersSample.borders(self, wall: Wall) -> Borders {
  plinth = depth(@plinth, wall.height)
  Borders { plinth, top: depth(@top, wall.height - plinth), margin: depth(@margin, 32) }
}

pub fn WallSample.wall(self) -> Wall {
  width = 36 - Int(@width) % 36
  height = 18 - Int(@height) % 18
  lintel_size =
    @lintels.map(size => LintelSize { bearing: 1 + size.bearing % 3, rows: 1 + size.rows % 3 })

  // A large opening seldom leaves room for its lintel.
  largest = if lintel_size is none { max(width, height) } else { 6 }
  var built = Wall(width, height, [])
  for slot in @openings {
    sample = slot else continue
    left = Int(sample.left) % width
    bottom = Int(sample.bottom) % height
    opening = Opening {
      kind: if bottom == 0 and sample.may_be_door { :door } else { :window },
      left,
      bottom,
      width: 1 + Int(sample.width) % min(width - left, largest),
      height: 1 + Int(sample.height) % min(height - bottom, largest),
    }

    built = Wall(
      width,
      height,
      built.openings + [opening],
      lintel_size: lintel_size,
    ) catch :overlap(_, _)
        | :lintel_outside(_)
        | :lintel_in_opening(_, _)
        | :lintels_overlap(_, _) {
      continue
    }
  }

  Wall(width, height, built.openings, @borders?.borders(built) else Borders {}, lintel_size)
}

pub fn WallSample.bands(self) -> Set<Int> {
  height = @wall().height
  Set.of(@band_rows.filter_map(slot => slot.map(y => Int(y) % height)))
}

// A step may be diagonal.
fn steps_to(rect: Rect, x: Int, y: Int) -> Int {
  across = x - x.clamp(rect.left, rect.right() - 1)
  up = y - y.clamp(rect.bottom, rect.top() - 1)
  max(across.abs(), up.abs())
}

// The model: whether a unit square of the wall is in one of its borders.
fn is_in_border(wall: Wall, x: Int, y: Int) -> Bool {
  y < wall.borders.plinth
    or y >= wall.height - wall.borders.top
    or min(x + 1, wall.width - x) <= wall.borders.margin
    or wall.openings.any(opening => steps_to(opening.rect(), x, y) <= wall.borders.margin)
    or wall.lintels.any(lintel => steps_to(lintel, x, y) <= wall.borders.margin)
}

pub fn has_room_for_dark(wall: Wall, left: Int, y: Int) -> Bool {
  [left, left + 1].all(x => wall.is_brickwork(x, y) and not is_in_border(wall, x, y))
}
