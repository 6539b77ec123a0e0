// The wall, with its openings, lintels and borders. Everything is measured in quarter bricks from
// the bottom left corner, and a row is one unit high.
import ./lintels {
  LintelSize, are_lintels_of, blames_a_lintel, is_open, lintels_fit, place_lintels,
}
import ./rect { Rect, share_a_square }

// Far beyond any real wall, and small enough that an area can't overflow.
pub const max_length = 1_000_000_000

// The most that a wall's width times its height may be. One that's given in millimeters by mistake
// would otherwise fill the disk.
pub const max_area = 500_000

pub type Length = Int where 1 <= it <= max_length, "has to be from 1 to 1,000,000,000"
pub type Position = Int where 0 <= it <= max_length
pub type Depth = Int where 0 <= it <= max_length, "has to be from 0 to 1,000,000,000"

// The builder numbers the rows from 1. The code knows a row by y, the height of its underside,
// which starts at 0.
pub type RowNumber = Int where 1 <= it <= max_length, "has to be from 1 to the wall's height"

pub fn y_of_row(number: RowNumber) -> Int { number - 1 }
pub fn row_number_at(y: Int) -> Int { y + 1 }

pub type OpeningKind = door | window

pub data Opening {
  kind: OpeningKind,
  left: Position,
  bottom: Position,
  width: Length,
  height: Length,
}

pub fn Opening.rect(self) -> Rect {
  Rect { left: @left, bottom: @bottom, width: @width, height: @height }
}

// Each opening lies in a wall of this size, and no unit square is in two of them.
spec fn openings_fit(openings: [Opening], width: Int, height: Int) -> Bool {
  every at, opening in openings {
    opening.rect().is_within(width, height)
      and every earlier in 0..at { not share_a_square(openings[earlier].rect(), opening.rect()) }
  }
}

pub Opening is Shown {
  fn text(self) -> Text {
    match @kind {
      :door => "door {@left},{@width},{@height}"
      :window => "window {@left},{@bottom},{@width},{@height}"
    }
  }
}

// The parts of a wall that have no dark headers.
pub data Borders {
  plinth: Depth = 0,  // the bottom rows
  top: Depth = 0,     // the top rows
  margin: Depth = 0,  // at each end of the wall, and around each opening and lintel
}

pub type Wall {
  pub readonly width: Length,
  pub readonly height: Length,
  pub readonly openings: List<Opening>,
  pub readonly borders: Borders,
  pub readonly lintel_size: LintelSize?,
  pub readonly lintels: List<Rect>,
}
  claim @width * @height <= 500_000
  claim openings_fit(@openings, @width, @height)
  claim @borders.plinth + @borders.top < @height
  claim if @lintel_size is some(size) {
    lintels_fit(@openings, @width, @height, size)
      and are_lintels_of(@lintels, @openings, @height, size)
  } else {
    @lintels.size == 0
  }

pub type WallError =
  | too_large
  | outside(Opening)
  | overlap(Opening, Opening)
  | no_row_between_borders
  | lintel_outside(Opening)
  | lintel_in_opening(Opening, Opening)  // The first one's lintel overlaps the second.
  | lintels_overlap(Opening, Opening)

pub WallError is Shown {
  fn text(self) -> Text {
    match self {
      :too_large => "the wall is too large: its width times its height may be at most {max_area.with_commas()}. Sizes are in quarter bricks and rows"
      :outside(opening) => "{opening.text()} goes past the edge of the wall"
      :overlap(first, second) => "{first.text()} overlaps {second.text()}"
      :no_row_between_borders => "the plinth and the top border leave no row between them"
      :lintel_outside(opening) => "the lintel of {opening.text()} goes past the edge of the wall"
      :lintel_in_opening(opening, other) => "the lintel of {opening.text()} overlaps {other.text()}"
      :lintels_overlap(opening, other) => "the lintel of {opening.text()} overlaps that of {other.text()}, which starts in another row"
    }
  }
}

// Openings may touch each other and the wall's edges, but may not cross them.
pub fn Wall.new(
  width: Length,
  height: Length,
  take openings: List<Opening>,
  borders: Borders = Borders {},
  lintel_size: LintelSize? = none,
) -> Wall {
  claim never panics
  claim succeeds
    == (width * height <= 500_000
      and openings_fit(old openings, width, height)
      and borders.plinth + borders.top < height
      and if lintel_size is some(size) { lintels_fit(old openings, width, height, size) })
  claim if succeeds {
    result.width == width
      and result.height == height
      and result.openings == old openings
      and result.borders == borders
      and result.lintel_size == lintel_size
  }

  claim (fails WallError.too_large) == (width * height > 500_000)
  claim if fails WallError.no_row_between_borders { borders.plinth + borders.top >= height }

  // A refusal names openings that are really at fault.
  claim if fails WallError.outside(opening) {
    (old openings).has(opening) and not opening.rect().is_within(width, height)
  }

  claim if fails WallError.overlap(first, second) {
    share_a_square(first.rect(), second.rect())
      and any at, opening in old openings { opening == second and (old openings)[..at].has(first) }
  }

  claim if fails WallError(error)
      and error is :lintel_outside(_) | :lintel_in_opening(_, _) | :lintels_overlap(_, _) {
    lintel_size is some(size) and blames_a_lintel(error, old openings, width, height, size)
  }

  if width * height > max_area { fail WallError.too_large }

  for at, opening in openings {
    if opening.rect().sticks_out(width, height) { fail WallError.outside(opening) }
    if openings[..at].first_where(earlier => earlier.rect().overlaps(opening.rect()))
        is some(earlier) {
      fail WallError.overlap(earlier, opening)
    }
  }

  if borders.plinth + borders.top >= height { fail WallError.no_row_between_borders }

  placed: List<Rect> = if lintel_size is some(size) {
    place_lintels(openings, width, height, size)
  } else {
    []
  }

  Wall { width, height, openings, borders, lintel_size, lintels: placed }
}

// Whether the unit square at x in row y is to be filled, with either brick or stone.
pub spec fn Wall.is_masonry(self, x: Int, y: Int) -> Bool {
  0 <= x < @width and 0 <= y < @height and not is_open(@openings, x, y)
}

// Whether the unit square at x in row y is in the wall, and in none of its openings or lintels.
pub spec fn Wall.needs_brick(self, x: Int, y: Int) -> Bool {
  0 <= x < @width
    and 0 <= y < @height
    and every opening in @openings { not opening.rect().takes(x, y) }
    and every lintel in @lintels { not lintel.takes(x, y) }
}

pub fn Wall.is_brickwork(self, x: Int, y: Int) -> Bool {
  claim result == @needs_brick(x, y)

  0 <= x < @width
    and 0 <= y < @height
    and not @openings.any(opening => opening.rect().covers(x, y))
    and not @lintels.any(lintel => lintel.covers(x, y))
}

// Whether the unit square at x in row y needs a brick, and is in no border.
pub spec fn Wall.may_be_dark(self, x: Int, y: Int) -> Bool {
  @needs_brick(x, y)
    and y >= @borders.plinth
    and @height - y > @borders.top
    and x >= @borders.margin
    and @width - x > @borders.margin
    and every opening in @openings { not opening.rect().takes_if_grown(@borders.margin, x, y) }
    and every lintel in @lintels { not lintel.takes_if_grown(@borders.margin, x, y) }
}

fn Wall.is_brickwork_outside_borders(self, x: Int, y: Int) -> Bool {
  claim result == @may_be_dark(x, y)

  margin = @borders.margin
  margin <= x < @width - margin
    and @borders.plinth <= y < @height - @borders.top
    and not @openings.any(opening => opening.rect().covers_if_grown(margin, x, y))
    and not @lintels.any(lintel => lintel.covers_if_grown(margin, x, y))
}

pub fn Wall.has_room_for_dark_header(self, x: Int, y: Int) -> Bool {
  @is_brickwork_outside_borders(x, y) and @is_brickwork_outside_borders(x + 1, y)
}
