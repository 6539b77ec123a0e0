// The wall and its openings. Everything is measured in quarter bricks from the bottom left corner,
// and a row is one unit high.

// Far beyond any real wall, and small enough that an area can't overflow.
pub const max_length = 1_000_000_000

pub type Length = Int where 1 <= it <= max_length, "has to be from 1 to 1,000,000,000"
pub type Position = Int where 0 <= it <= max_length

pub type OpeningKind = door | window

pub data Opening {
  kind: OpeningKind,
  left: Position,
  bottom: Position,
  width: Length,
  height: Length,
}

pub fn Opening.right(self) -> Int { @left + @width }
pub fn Opening.top(self) -> Int { @bottom + @height }

pub fn Opening.covers(self, x: Int, y: Int) -> Bool {
  @left <= x < @right() and @bottom <= y < @top()
}

fn Opening.overlaps(self, other: Opening) -> Bool {
  @left < other.right()
    and other.left < @right()
    and @bottom < other.top()
    and other.bottom < @top()
}

pub Opening is Shown {
  fn text(self) -> Text {
    match @kind {
      :door => "door {@left},{@width},{@height}"
      :window => "window {@left},{@bottom},{@width},{@height}"
    }
  }
}

pub type Wall {
  pub readonly width: Length,
  pub readonly height: Length,
  pub readonly openings: List<Opening>,
}

pub type WallError = outside(Opening) | overlap(Opening, Opening)

// Openings may touch each other and the wall's edges, but may not cross them.
pub fn Wall.new(width: Length, height: Length, take openings: List<Opening>) -> Wall {
  for at, opening in openings {
    if opening.right() > width or opening.top() > height { fail WallError.outside(opening) }
    if openings[..at].first_where(earlier => earlier.overlaps(opening)) is some(earlier) {
      fail WallError.overlap(earlier, opening)
    }
  }

  Wall { width, height, openings }
}

// Whether the unit square at x in row y is in the wall, and in none of its openings.
pub spec fn Wall.needs_brick(self, x: Int, y: Int) -> Bool {
  0 <= x < @width and 0 <= y < @height and every opening in @openings {
    not (0 <= x - opening.left < opening.width and 0 <= y - opening.bottom < opening.height)
  }
}

pub fn Wall.is_solid(self, x: Int, y: Int) -> Bool {
  claim result == @needs_brick(x, y)

  0 <= x < @width and 0 <= y < @height and not @openings.any(opening => opening.covers(x, y))
}

pub fn Wall.has_room_for_header(self, x: Int, y: Int) -> Bool {
  @is_solid(x, y) and @is_solid(x + 1, y)
}
