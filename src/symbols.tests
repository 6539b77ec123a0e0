// The letters that the tests read and write bricks with.

// These are written out here, so that a slip in Kind's own columns can't change both an answer and
// what's expected of it. Each case has the name of its class in the picture.
pub table Symbol | letter: Str | width: Int {
  stretcher      | "L"         | 4
  header         | "S"         | 2
  three_quarter  | "T"         | 3
  closer         | "Q"         | 1
  dark_header    | "D"         | 2
}

// Returns the letter for a brick of this class, and checks that it's as wide as the letter says.
pub fn letter_for(class: Str, width: Int) -> Str {
  symbol = Symbol.from_name(class) else panic("not a brick")
  expect width == symbol.width
  symbol.letter
}
