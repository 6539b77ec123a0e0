// The different ways to write one bond, and which faces each row of a wall takes from them.
part proofs/spelling

// The letters that a bond's written rows give for row y of a wall.
spec fn written_row(rows: [[u8]], y: Int) -> [u8] {
  if rows.size == 0 { [] } else { rows[y.floor_mod(rows.size)] }
}

// A place in a row that's repeated without end. Unlike a plain Int, it has no limit.
spec data Place { at: Int }

spec fn face_at(row: [u8], at: Int) -> u8 {
  opaque
  if row.size == 0 { 0 } else { row[at.floor_mod(row.size)] }
}

// Whether a row has the faces of another from its face `from` on, when both are repeated without
// end. So LSLS runs like LS from 0, and SL runs like it from 1.
spec fn runs_like(row: [u8], other: [u8], from: Int) -> Bool {
  claim if result { row.size > 0 and other.size > 0 }

  row.size > 0
    and other.size > 0
    and every place: Place { face_at(row, place.at) == face_at(other, from + place.at) }
}

spec fn is_begun_anywhere(row: [u8], other: [u8]) -> Bool {
  any from in 0..other.size { runs_like(row, other, from) }
}

// Whether row y is one that's moved along, and is only the row beneath it, begun at some face.
spec fn echoes_row_beneath(rows: [[u8]], y: Int) -> Bool {
  y % 2 != 0 and is_begun_anywhere(written_row(rows, y), written_row(rows, y - 1))
}

// Whether two lists of rows are spellings of one bond. This only compares faces, so it doesn't
// depend on how a repeat is found, or on how far a row is moved.
pub spec fn spell_one_bond(first: [[u8]], second: [[u8]]) -> Bool {
  opaque
  every y: Size {
    runs_like(written_row(first, y), written_row(second, y), 0)
      or echoes_row_beneath(first, y) and echoes_row_beneath(second, y)
  }
}

// The fewest of the row's first faces that give the whole row when they're repeated.
spec fn shortest_repeat(row: [u8]) -> [u8] {
  size = range_list(0, row.size).find_where(size => runs_like(row, row[..size], 0))
  row[..size else row.size]
}

// The faces that row y of a wall repeats, before it's moved along.
pub spec fn laid_row(rows: [[u8]], y: Int) -> [u8] {
  opaque
  shortest_repeat(written_row(rows, if echoes_row_beneath(rows, y) { y - 1 } else { y }))
}

// Finds the first face, from `from` on, at which a row can be begun to give these faces.
fn find_beginning(row: [u8], faces: [u8], from: Size) -> Int? {
  require faces.size == row.size, from <= row.size
  claim if row.size > 0 and result is some(at) {
    from <= at <= row.size and runs_like(faces, row, at)
  }

  claim every at in from..(result else row.size + 1) { not runs_like(faces, row, at) }

  twice = concat([row[from..], row])
  prove every at in from..=row.size {
    if row.size > 0 {
      runs_like(faces, row, at) == appears_at(twice, faces, at - from)
    }
  } by {
    runs_like_is_found(faces, row, from, at)
  }

  from + try twice.find_bytes(faces)
}

// A row's repeat ends at the first face where it could be begun again and come out the same.
fn find_repeat(row: [u8]) -> [u8] {
  claim result == shortest_repeat(row)

  if row.is_empty() { return row }
  size = find_beginning(row, row, 1) else panic("a row begins again at its end")
  proof repeat_is_least_period(row)
  row[..size]
}

// Returns the faces to repeat in row y of a wall, given the bond's written rows.
pub fn faces_for(rows: [Str], y: Size) -> [u8] {
  require rows.size > 0
  claim result == laid_row(rows, y)

  faces = find_repeat(rows[y % rows.size])
  if y % 2 == 0 { return faces }

  beneath = find_repeat(rows[(y - 1) % rows.size])
  is_echo = faces.size == beneath.size and find_beginning(beneath, faces, 0) is not none
  proof repeats_decide(rows[y % rows.size], rows[(y - 1) % rows.size])
  if is_echo { beneath } else { faces }
}
