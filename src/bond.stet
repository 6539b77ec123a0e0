// The repeating pattern of long and short faces that the rows follow.
import ./spelling { spell_one_bond }

table Face | letter: Str | width: Int {
  long     | "L"         | 4
  short    | "S"         | 2
}

// One repeat of one row. It has an item for each unit of its length, which says whether a brick
// starts there.
type Repeat = List<Bool> where it.size > 0
type Repeats = List<Repeat> where it.size > 0

pub type Bond { name: Text, repeats: Repeats }
  claim @repeats.size == @name.parts('/').size
  claim every row, letters in @name.parts('/') { is_repeat_of(@repeats[row], letters) }
  claim every starts in @repeats { has_whole_faces(starts) }

spec fn spells_a_row(letters: [u8]) -> Bool {
  letters.size > 0 and every letter in letters { letter is 'L' | 'S' }
}

spec fn length_of(letters: [u8]) -> Int {
  letters.sum(letter => if letter == 'L' { 4 } else { 2 })
}

// Whether one of the faces starts this far along, when they're laid end to end.
spec fn starts_a_face(letters: [u8], at: Int) -> Bool {
  any count in 0..letters.size { length_of(letters[..count]) == at }
}

spec fn is_repeat_of(starts: [Bool], letters: [u8]) -> Bool {
  starts.size == length_of(letters)
    and every at, is_start in starts { is_start == starts_a_face(letters, at) }
}

// Every face is 2 or 4 long.
spec fn has_whole_faces(starts: [Bool]) -> Bool {
  starts.size % 2 == 0 and every at, is_start in starts {
    if at % 2 == 1 { not is_start } else { is_start or at >= 2 and starts[at - 2] }
  }
}

fn read_repeat(letters: Str) -> Repeat? {
  claim (result is not none) == spells_a_row(letters)
  claim if result is some(starts) { is_repeat_of(starts, letters) and has_whole_faces(starts) }

  var starts = List<Bool>()
  for done, letter in letters.bytes {
    invariant is_repeat_of(starts, letters.bytes[..done]) and has_whole_faces(starts)

    face = try Face.all.first_where(face => face.letter.has(letter))
    starts.push(true)
    starts.grow_by(face.width - 1, false)
  }

  Repeat.of(starts)
}

pub Bond is Shown {
  fn text(self) -> Text { @name }
}

// A bond is written as its rows from the bottom up, with slashes between them, as in "LS" or "L/S".
pub Bond is FromText {
  misfit = "has to be L (long) and S (short) faces, with / between rows, such as LS or L/S"

  fn read(text: Str) -> Bond? {
    claim (result is not none)
      == every letters in text.upper_ascii().parts('/') { spells_a_row(letters) }
    claim if result is some(bond) { bond.name == text.upper_ascii() }

    name = text.upper_ascii()
    var repeats = List<Repeat>()
    for letters in name.split('/') { repeats.push(try read_repeat(letters)) }

    Bond { name, repeats: try Repeats.of(repeats) }
  }
}

pub const flemish = Bond.read("LS") else panic("LS is a bond")

pub spec fn Bond.is_spelling_of(self, other: Bond) -> Bool { spell_one_bond(@name, other.name) }

// Whether the bond's letters put a joint at x in row y.
pub spec fn Bond.asks_for_joint(self, x: Int, y: Int) -> Bool {
  claim if result { (x + y) % 2 == 0 }

  rows = @name.parts('/')
  letters = rows[y.floor_mod(rows.size)]
  length = length_of(letters)
  moved = if y % 2 == 0 { 0 } else { (length - 2) / 4 * 2 + 1 }
  length > 0 and starts_a_face(letters, (x - moved).floor_mod(length))
}

// Whether the bond has a joint at x in row y. Every other row is moved along by the odd number at
// or just below half its repeat. That puts a Flemish header in the middle of the stretcher under
// it, and as every face has an even width, it keeps the joints of neighboring rows apart.
pub fn Bond.has_joint(self, x: Int, y: Int) -> Bool {
  claim result == @asks_for_joint(x, y)
  claim if not result and (x + y) % 2 == 0 {
    @asks_for_joint(x - 2, y) and @asks_for_joint(x + 2, y)
  }

  starts = @repeats[y.floor_mod(@repeats.size)]
  half = starts.size / 2
  offset = if y % 2 == 0 { 0 } else if half % 2 == 1 { half } else { half - 1 }
  starts[(x - offset).floor_mod(starts.size)]
}
