// The repeating pattern of long and short faces that the rows follow.

table Face | letter: Str | width: Int {
  long     | "L"         | 4
  short    | "S"         | 2
}

// One repeat of one row. It has an item for each unit of its length, which says whether a brick
// starts there.
type Repeat = List<Bool> where it.size > 0
type Repeats = List<Repeat> where it.size > 0

pub type Bond { name: Text, repeats: Repeats }

fn read_repeat(letters: Str) -> Repeat? {
  var starts = List<Bool>()
  for letter in letters.bytes {
    face = try Face.all.first_where(face => face.letter.has(letter))
    starts.push(true)
    starts.grow_by(face.width - 1, false)
  }

  Repeat.of(starts)
}

pub Bond is Shown {
  fn text(self) -> Text { @name }
}

// A bond is written as its rows from the bottom up, with slashes between them, as in "LS" or "L/S".
pub Bond is FromText {
  misfit = "has to be L (long) and S (short) faces, with / between rows, such as LS or L/S"

  fn read(text: Str) -> Bond? {
    name = text.upper_ascii()
    var repeats = List<Repeat>()
    for letters in name.split('/') { repeats.push(try read_repeat(letters)) }

    Bond { name, repeats: try Repeats.of(repeats) }
  }
}

pub const flemish = Bond.read("LS") else panic("LS is a bond")

// Whether the bond has a joint at x in row y. Every other row is moved along by the odd number at
// or just below half its repeat. That puts a Flemish header in the middle of the stretcher under
// it, and as every face has an even width, it keeps the joints of neighboring rows apart.
pub fn Bond.has_joint(self, x: Int, y: Int) -> Bool {
  starts = @repeats[y.floor_mod(@repeats.size)]
  half = starts.size / 2
  offset = if y % 2 == 0 { 0 } else if half % 2 == 1 { half } else { half - 1 }
  starts[(x - offset).floor_mod(starts.size)]
}
