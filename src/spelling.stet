// The different ways to write one bond.

// The letters that a bond's name gives for row y of a wall.
pub spec fn written_row(name: [u8], y: Int) -> [u8] {
  rows = name.parts('/')
  rows[y.floor_mod(rows.size)]
}

// Whether a row has the faces of another from its face `from` on, when both are repeated without
// end. So LSLS runs like LS from 0, and SL runs like it from 1.
spec fn runs_like(row: [u8], other: [u8], from: Int) -> Bool {
  row.size > 0 and other.size > 0 and every at: Int {
    row[at.floor_mod(row.size)] == other[(from + at).floor_mod(other.size)]
  }
}

// Whether row y is one that's moved along, and is only the row beneath it, begun at some face.
spec fn echoes_row_beneath(name: [u8], y: Int) -> Bool {
  beneath = written_row(name, y - 1)
  y % 2 == 1 and any from in 0..beneath.size { runs_like(written_row(name, y), beneath, from) }
}

// Whether two names are spellings of one bond. This only compares faces, so it doesn't depend on
// how a repeat is found, or on how far a row is moved.
pub spec fn spell_one_bond(first: [u8], second: [u8]) -> Bool {
  every y: Size {
    runs_like(written_row(first, y), written_row(second, y), 0)
      or echoes_row_beneath(first, y) and echoes_row_beneath(second, y)
  }
}
