// The repeating pattern of long and short faces that the rows follow.
import ./spelling {
  faces_for, keeps_letters, laid_row, rows_come_around, spell_one_bond,
  spellings_have_the_same_rows,
}

table Face | letter: Str | width: Int {
  long     | "L"         | 4
  short    | "S"         | 2
}

// One repeat of one row. It has an item for each unit of its length, which says whether a brick
// starts there.
type Repeat = List<Bool> where it.size > 0
type Repeats = List<Repeat> where it.size > 0

// The repeats go through the name's rows twice. If it has an odd number, each row is moved along on
// just one of those turns, and it may take other faces on that one.
pub type Bond { name: Text, repeats: Repeats }
  claim @repeats.size == 2 * @name.parts('/').size
  claim every y, starts in @repeats { is_repeat_of(starts, laid_row(@name.parts('/'), y)) }
  claim every starts in @repeats { has_whole_faces(starts) }

spec fn spells_a_row(letters: [u8]) -> Bool {
  letters.size > 0 and every letter in letters { letter is 'L' | 'S' }
}

spec fn length_of(letters: [u8]) -> Int {
  letters.sum(letter => if letter == 'L' { 4 } else { 2 })
}

// Whether one of the faces starts this far along, when they're laid end to end.
spec fn starts_a_face(letters: [u8], at: Int) -> Bool {
  any count in 0..letters.size { length_of(letters[..count]) == at }
}

spec fn is_repeat_of(starts: [Bool], letters: [u8]) -> Bool {
  starts.size == length_of(letters)
    and every at, is_start in starts { is_start == starts_a_face(letters, at) }
}

// Every face is 2 or 4 long.
spec fn has_whole_faces(starts: [Bool]) -> Bool {
  starts.size % 2 == 0 and every at, is_start in starts {
    if at % 2 == 1 { not is_start } else { is_start or at >= 2 and starts[at - 2] }
  }
}

fn read_repeat(letters: [u8]) -> Repeat? {
  claim (result is not none) == spells_a_row(letters)
  claim if result is some(starts) { is_repeat_of(starts, letters) and has_whole_faces(starts) }

  var starts = List<Bool>()
  for done, letter in letters {
    invariant is_repeat_of(starts, letters[..done]) and has_whole_faces(starts)

    face = try Face.all.first_where(face => face.letter.has(letter))
    starts.push(true)
    starts.grow_by(face.width - 1, false)
  }

  Repeat.of(starts)
}

pub Bond is Shown {
  fn text(self) -> Text { @name }
}

// A bond is written as its rows from the bottom up, with slashes between them, as in "LS" or "L/S".
pub Bond is FromText {
  misfit = "has to be L (long) and S (short) faces, with / between rows, such as LS or L/S"

  fn read(text: Str) -> Bond? {
    claim (result is not none)
      == every letters in text.upper_ascii().parts('/') { spells_a_row(letters) }
    claim if result is some(bond) { bond.name == text.upper_ascii() }

    name = text.upper_ascii()
    rows = name.split('/').list()
    var repeats = List<Repeat>()
    for y in 0..2 * rows.size {
      invariant every row in 0..min(y, rows.size) { spells_a_row(rows[row]) }

      proof keeps_letters(rows, y)
      repeats.push(try read_repeat(faces_for(rows, y)))
    }

    Bond { name, repeats: try Repeats.of(repeats) }
  }
}

pub const flemish = Bond.read("LS") else panic("LS is a bond")

pub spec fn Bond.is_spelling_of(self, other: Bond) -> Bool {
  spell_one_bond(@name.parts('/'), other.name.parts('/'))
}

// Every bond has a spelling, so the proofs about spellings leave no bond out.
pub proof fn is_own_spelling(bond: Bond) {
  claim bond.is_spelling_of(bond)

  // Only an empty row doesn't run like itself.
  spec rows = bond.name.parts('/')
  prove every y in 0..rows.size { rows[y].size > 0 }
}

// Whether the bond's letters put a joint at x in row y.
pub spec fn Bond.asks_for_joint(self, x: Int, y: Int) -> Bool {
  claim if result { (x + y) % 2 == 0 }

  letters = laid_row(@name.parts('/'), y)
  length = length_of(letters)
  moved = if y % 2 == 0 { 0 } else { (length - 2) / 4 * 2 + 1 }
  proof rows_come_around(@name.parts('/'), y)
  prove is_repeat_of(@repeats[y.floor_mod(@repeats.size)], letters)
  prove length > 0 and length % 2 == 0
  prove ((x - moved).floor_mod(length) + x + y) % 2 == 0
  length > 0 and starts_a_face(letters, (x - moved).floor_mod(length))
}

pub proof fn spellings_have_the_same_joints(first: Bond, second: Bond, y: Size) {
  require first.is_spelling_of(second)
  claim every x: Int { first.asks_for_joint(x, y) == second.asks_for_joint(x, y) }

  spellings_have_the_same_rows(first.name.parts('/'), second.name.parts('/'), y)
}

// Whether the bond has a joint at x in row y. Every other row is moved along by the odd number at
// or just below half its repeat. That puts a Flemish header in the middle of the stretcher under
// it, and as every face has an even width, it keeps the joints of neighboring rows apart.
pub fn Bond.has_joint(self, x: Int, y: Int) -> Bool {
  claim result == @asks_for_joint(x, y)
  claim if not result and (x + y) % 2 == 0 {
    @asks_for_joint(x - 2, y) and @asks_for_joint(x + 2, y)
  }

  proof rows_come_around(@name.parts('/'), y)
  starts = @repeats[y.floor_mod(@repeats.size)]
  half = starts.size / 2
  offset = if y % 2 == 0 { 0 } else if half % 2 == 1 { half } else { half - 1 }
  prove every at in x - 2..=x + 2 {
    @asks_for_joint(at, y) == starts[(at - offset).floor_mod(starts.size)]
  }

  spec here = (x - offset).floor_mod(starts.size)
  prove if (x + y) % 2 == 0 { here % 2 == 0 }
  prove if here >= 2 { (x - 2 - offset).floor_mod(starts.size) == here - 2 }
  prove (x + 2 - offset).floor_mod(starts.size)
    == if here + 2 < starts.size { here + 2 } else { here + 2 - starts.size }
  starts[(x - offset).floor_mod(starts.size)]
}
