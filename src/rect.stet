// Rectangles on the face of a wall.
import ./wall { Depth, Length, max_length }

// These have room for any lintel, even one that's then refused for leaving the wall.
pub type Coordinate = Int where -max_length <= it <= 3 * max_length
pub type Extent = Int where 1 <= it <= 4 * max_length

pub data Rect { left: Coordinate, bottom: Coordinate, width: Extent, height: Extent }
  where left + width <= 3 * max_length

pub fn Rect.right(self) -> Int { @left + @width }
pub fn Rect.top(self) -> Int { @bottom + @height }

pub fn Rect.covers(self, x: Int, y: Int) -> Bool { @left <= x < @right() and @bottom <= y < @top() }

pub spec fn Rect.takes(self, x: Int, y: Int) -> Bool {
  0 <= x - @left < @width and 0 <= y - @bottom < @height
}

// Whether it would take the unit square, if it were grown by the margin on all four sides.
pub spec fn Rect.takes_if_grown(self, margin: Int, x: Int, y: Int) -> Bool {
  -margin <= x - @left < @width + margin and -margin <= y - @bottom < @height + margin
}

pub fn Rect.covers_if_grown(self, margin: Depth, x: Int, y: Int) -> Bool {
  @left - margin <= x < @right() + margin and @bottom - margin <= y < @top() + margin
}

pub spec fn share_a_square(first: Rect, second: Rect) -> Bool {
  any x: Int {
    any y: Int { first.takes(x, y) and second.takes(x, y) }
  }
}

pub spec fn Rect.is_within(self, width: Int, height: Int) -> Bool {
  every x: Int {
    every y: Int {
      if @takes(x, y) { 0 <= x < width and 0 <= y < height }
    }
  }
}

pub fn Rect.sticks_out(self, width: Length, height: Length) -> Bool {
  claim result == not @is_within(width, height)

  // If any of its squares is outside, the bottom left one or the top right one is.
  prove @takes(@left, @bottom)
  prove @takes(@right() - 1, @top() - 1)

  @left < 0 or @bottom < 0 or @right() > width or @top() > height
}

pub fn Rect.overlaps(self, other: Rect) -> Bool {
  claim result == share_a_square(self, other)

  // If they share any square, they share this one.
  spec x = max(@left, other.left)
  spec y = max(@bottom, other.bottom)
  prove if x < min(@right(), other.right()) and y < min(@top(), other.top()) {
    @takes(x, y) and other.takes(x, y)
  }

  @left < other.right()
    and other.left < @right()
    and @bottom < other.top()
    and other.bottom < @top()
}
