// Puts a lintel on each opening that has wall above it, and joins those that meet.
part proofs/lintels

import ./rect { Rect, share_a_square }
import ./wall { Length, Opening, Wall, WallError }

pub data LintelSize {
  bearing: Length,  // how far it reaches past each side of its opening
  rows: Length,
}

pub LintelSize is Shown {
  fn text(self) -> Text { "{@bearing},{@rows}" }
}

pub LintelSize is FromText {
  misfit = "has to be BEARING,ROWS in whole units, each from 1 to 1,000,000,000"

  fn read(text: Str) -> LintelSize? {
    [bearing, rows] = text.split(',').list() else return none
    LintelSize {
      bearing: try Length.of(try bearing.to_int()),
      rows: try Length.of(try rows.to_int()),
    }
  }
}

pub spec fn is_open(openings: [Opening], x: Int, y: Int) -> Bool {
  any opening in openings { opening.rect().takes(x, y) }
}

// Whether there's wall directly above any of the opening.
pub spec fn needs_lintel(opening: Opening, openings: [Opening], height: Int) -> Bool {
  above = opening.bottom + opening.height
  above < height
    and any x in opening.left..opening.left + opening.width { not is_open(openings, x, above) }
}

fn has_wall_above(opening: Opening, openings: [Opening], height: Length) -> Bool {
  claim result == needs_lintel(opening, openings, height)

  hole = opening.rect()
  if hole.top() >= height { return false }

  for x in hole.left..hole.right() {
    if not openings.any(other => other.rect().covers(x, hole.top())) { return true }
  }

  false
}

// The opening's own lintel, before it's joined to any other.
pub fn LintelSize.over(self, opening: Opening) -> Rect {
  claim result.left == opening.left - @bearing
  claim result.left + result.width == opening.left + opening.width + @bearing
  claim result.bottom == opening.bottom + opening.height and result.height == @rows

  Rect {
    left: opening.left - @bearing,
    bottom: opening.rect().top(),
    width: opening.width + 2 * @bearing,
    height: @rows,
  }
}

// Whether the unit square at x in row y is in the lintel's bottom row.
spec fn starts_at(lintel: Rect, x: Int, y: Int) -> Bool {
  y == lintel.bottom and 0 <= x - lintel.left < lintel.width
}

spec fn any_starts_at(lintels: [Rect], x: Int, y: Int) -> Bool {
  any lintel in lintels { starts_at(lintel, x, y) }
}

// They start in different rows, or else there's room between them.
spec fn are_separate(first: Rect, second: Rect) -> Bool {
  first.bottom != second.bottom
    or first.left + first.width < second.left
    or second.left + second.width < first.left
}

spec fn are_all_separate(lintels: [Rect]) -> Bool {
  every at, lintel in lintels {
    every earlier in 0..at { are_separate(lintels[earlier], lintel) }
  }
}

// Adds a lintel, which takes in those that start in its row and overlap or touch it.
fn with_lintel(lintels: [Rect], added: Rect) -> List<Rect> {
  proved require are_all_separate(lintels)
  proved require every lintel in lintels { lintel.height == added.height }
  claim are_all_separate(result)
  claim every lintel in result { lintel.height == added.height }
  claim every x: Int {
    every y: Int {
      any_starts_at(result, x, y) == (any_starts_at(lintels, x, y) or starts_at(added, x, y))
    }
  }

  var others = List<Rect>(), joined = added
  for at, lintel in lintels {
    invariant every other in others {
      are_separate(other, joined)
        and every later in at..lintels.size { are_separate(other, lintels[later]) }
    }

    if lintel.bottom == joined.bottom
        and lintel.left <= joined.right()
        and joined.left <= lintel.right() {
      left = min(joined.left, lintel.left)
      joined = Rect { ..joined, left, width: max(joined.right(), lintel.right()) - left }
    } else {
      others.push(lintel)
    }
  }

  others.push(joined)
  others
}

// The openings' own lintels start in different rows, and overlap.
pub spec fn lintels_clash(first: Opening, second: Opening, size: LintelSize) -> Bool {
  size.over(first).bottom != size.over(second).bottom
    and share_a_square(size.over(first), size.over(second))
}

// The opening's own lintel is in the wall, and overlaps no opening, and no lintel of another row.
spec fn lintel_fits(
  opening: Opening,
  openings: [Opening],
  width: Int,
  height: Int,
  size: LintelSize,
) -> Bool {
  size.over(opening).is_within(width, height) and every other in openings {
    not share_a_square(size.over(opening), other.rect())
      and not (needs_lintel(other, openings, height) and lintels_clash(opening, other, size))
  }
}

pub spec fn lintels_fit(openings: [Opening], width: Int, height: Int, size: LintelSize) -> Bool {
  every opening in openings {
    if needs_lintel(opening, openings, height) {
      lintel_fits(opening, openings, width, height, size)
    }
  }
}

// The refusal names an opening whose own lintel is at fault, and what that runs into.
pub spec fn blames_a_lintel(
  error: WallError,
  openings: [Opening],
  width: Int,
  height: Int,
  size: LintelSize,
) -> Bool {
  match error {
    :lintel_outside(opening) => openings.has(opening)
      and needs_lintel(opening, openings, height)
      and not size.over(opening).is_within(width, height)
    :lintel_in_opening(opening, other) => openings.has(opening)
      and needs_lintel(opening, openings, height)
      and openings.has(other)
      and share_a_square(size.over(opening), other.rect())
    :lintels_overlap(opening, other) => openings.has(opening)
      and needs_lintel(opening, openings, height)
      and openings.has(other)
      and needs_lintel(other, openings, height)
      and lintels_clash(opening, other, size)
    else => false
  }
}

// The lintels lie just where the openings' own would, and none is left that should have been
// joined.
pub spec fn are_lintels_of(
  lintels: [Rect],
  openings: [Opening],
  height: Int,
  size: LintelSize,
) -> Bool {
  are_all_separate(lintels) and lintels.all(lintel => lintel.height == size.rows) and every x: Int {
    every y: Int {
      any_starts_at(lintels, x, y) == any opening in openings {
        needs_lintel(opening, openings, height) and starts_at(size.over(opening), x, y)
      }
    }
  }
}

pub fn place_lintels(
  openings: [Opening],
  width: Length,
  height: Length,
  size: LintelSize,
) -> List<Rect> {
  claim succeeds == lintels_fit(openings, width, height, size)
  claim if succeeds { are_lintels_of(result, openings, height, size) }
  claim if fails WallError(error) { blames_a_lintel(error, openings, width, height, size) }

  spanned = openings.filter(opening => has_wall_above(opening, openings, height))
  var lintels = List<Rect>()
  for at, opening in spanned {
    invariant every x: Int {
      every y: Int {
        any_starts_at(lintels, x, y)
          == any done in 0..at { starts_at(size.over(spanned[done]), x, y) }
      }
    }

    // It's checked before it's joined, so that a neighbor isn't blamed for it.
    own = size.over(opening)
    if own.sticks_out(width, height) { fail WallError.lintel_outside(opening) }
    if openings.first_where(other => own.overlaps(other.rect())) is some(other) {
      fail WallError.lintel_in_opening(opening, other)
    }

    if spanned.first_where(
      other => other.rect().top() != own.bottom and own.overlaps(size.over(other))
    ) is some(other) {
      fail WallError.lintels_overlap(opening, other)
    }

    lintels = with_lintel(lintels, own)
  }

  lintels
}
