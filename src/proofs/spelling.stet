// Facts about rows that are repeated without end. A row has a period of n if it runs like itself
// from face n.
part of spelling

proof fn same_face(row: [u8], other: [u8], from: Int, at: Int) {
  require runs_like(row, other, from)
  claim face_at(row, at) == face_at(other, from + at)
}

proof fn skips_periods(row: [u8], period: Int, at: Int, count: Int) {
  require runs_like(row, row, period)
  claim face_at(row, at + count * period) == face_at(row, at)
  decreases count.abs()

  if count > 0 {
    skips_periods(row, period, at, count - 1)
  } else if count < 0 {
    skips_periods(row, period, at, count + 1)
  }
}

proof fn shares_period(row: [u8], other: [u8], from: Int, period: Int) {
  require runs_like(row, other, from), runs_like(row, row, period)
  claim runs_like(other, other, period)
}

// Two rows with one period only have to be compared for that long.
proof fn one_period_decides(row: [u8], other: [u8], from: Int) {
  require row.size > 0, runs_like(other, other, row.size)
  claim runs_like(row, other, from)
    == every at in 0..row.size { row[at] == face_at(other, from + at) }

  if every at in 0..row.size { row[at] == face_at(other, from + at) } {
    prove every place: Place { face_at(row, place.at) == face_at(other, from + place.at) } by {
      spec at = place.at.floor_mod(row.size)
      skips_periods(other, row.size, from + at, place.at.floor_div(row.size))
    }
  }
}

// Each way to begin a row is found in the row written twice.
proof fn runs_like_is_found(faces: [u8], row: [u8], from: Int, at: Int) {
  require faces.size == row.size, row.size > 0, 0 <= from <= at <= row.size
  claim runs_like(faces, row, at) == appears_at(row[from..] + row, faces, at - from)

  one_period_decides(faces, row, at)
}

proof fn period_is_repeat(row: [u8], size: Int) {
  require 0 < size <= row.size
  claim runs_like(row, row[..size], 0) == runs_like(row, row, size)

  if runs_like(row, row, size) { one_period_decides(row[..size], row, 0) }
}

proof fn repeat_is_least_period(row: [u8]) {
  require row.size > 0

  spec repeat = shortest_repeat(row)
  claim 0 < repeat.size <= row.size and repeat == row[..repeat.size]
  claim runs_like(row, repeat, 0) and runs_like(row, row, repeat.size)
  claim every size in 1..repeat.size { not runs_like(row, row, size) }

  prove every size in 1..=row.size {
    runs_like(row, row[..size], 0) == runs_like(row, row, size)
  } by {
    period_is_repeat(row, size)
  }
}

proof fn repeats_run_alike(row: [u8], other: [u8], from: Int) {
  require runs_like(row, other, from)
  claim shortest_repeat(row).size == shortest_repeat(other).size
  claim runs_like(shortest_repeat(row), shortest_repeat(other), from)

  repeat_is_least_period(row)
  repeat_is_least_period(other)

  // Each has the other's least period too, so neither's can be the shorter.
  shares_period(row, other, from, shortest_repeat(row).size)
  shares_period(other, row, -from, shortest_repeat(other).size)
}

proof fn begins_within(row: [u8], other: [u8], from: Int) {
  require runs_like(row, other, from)
  claim is_begun_anywhere(row, other)

  spec first = from.floor_mod(other.size)
  prove every place: Place { face_at(row, place.at) == face_at(other, first + place.at) } by {
    skips_periods(other, other.size, first + place.at, from.floor_div(other.size))
  }

  prove runs_like(row, other, first)
}

proof fn begins_through(row: [u8], near: [u8], far: [u8], other: [u8]) {
  require runs_like(row, near, 0), is_begun_anywhere(near, far), runs_like(other, far, 0)
  claim is_begun_anywhere(row, other)

  prove every from in 0..far.size {
    if runs_like(near, far, from) { is_begun_anywhere(row, other) }
  } by {
    begins_within(row, other, from)
  }
}

// Whether one row is another begun at some face can be told from their shortest repeats.
proof fn repeats_decide(row: [u8], other: [u8]) {
  spec repeat = shortest_repeat(row)
  spec other_repeat = shortest_repeat(other)
  claim is_begun_anywhere(row, other)
    == (repeat.size == other_repeat.size
      and any from in 0..=repeat.size { runs_like(repeat, other_repeat, from) })

  if row.size > 0 and other.size > 0 {
    prove every from in 0..other.size {
      if runs_like(row, other, from) {
        repeat.size == other_repeat.size and is_begun_anywhere(repeat, other_repeat)
      }
    } by {
      repeats_run_alike(row, other, from)
      begins_within(repeat, other_repeat, from)
    }
  }
}

proof fn same_repeat(row: [u8], other: [u8]) {
  require runs_like(row, other, 0)
  claim shortest_repeat(row) == shortest_repeat(other)

  spec repeat = shortest_repeat(row)
  spec other_repeat = shortest_repeat(other)
  repeats_run_alike(row, other, 0)
  prove every at in 0..repeat.size { repeat[at] == other_repeat[at] } by {
    same_face(repeat, other_repeat, 0, at)
  }
}

pub proof fn spellings_have_the_same_rows(first: [[u8]], second: [[u8]], y: Size) {
  require spell_one_bond(first, second)
  claim laid_row(first, y) == laid_row(second, y)

  spec row = written_row(first, y)
  spec other = written_row(second, y)
  if runs_like(row, other, 0) { same_repeat(row, other) }
  if y % 2 == 1 {
    spec beneath = written_row(first, y - 1)
    spec other_beneath = written_row(second, y - 1)
    same_repeat(beneath, other_beneath)
    if runs_like(row, other, 0) and is_begun_anywhere(row, beneath) {
      begins_through(other, row, beneath, other_beneath)
    }
  }
}

// The wall's rows come around again after two turns through the written ones.
pub proof fn rows_come_around(rows: [[u8]], y: Int) {
  require rows.size > 0

  spec count = rows.size
  claim laid_row(rows, y.floor_mod(2 * count)) == laid_row(rows, y)

  spec first = y.floor_mod(2 * count)
  prove first.floor_mod(count) == y.floor_mod(count)
  prove (first - 1).floor_mod(count) == (y - 1).floor_mod(count)
}

// A row is laid with the letters that it's written with, so a wrong one is never passed over.
pub proof fn keeps_letters(rows: [[u8]], y: Int) {
  spec row = written_row(rows, y)
  claim every letter in row { laid_row(rows, y).has(letter) }
  claim every letter in laid_row(rows, y) { row.has(letter) }

  if row.size > 0 {
    if echoes_row_beneath(rows, y) {
      spec beneath = written_row(rows, y - 1)

      // The row beneath runs like its repeat, which is what's laid.
      repeat_is_least_period(beneath)
      prove every from in 0..beneath.size {
        if runs_like(row, beneath, from) { have_same_letters(row, laid_row(rows, y)) }
      } by {
        shares_letters(row, laid_row(rows, y), from)  // Rows that run alike have the same letters.
      }
    } else {
      shares_letters(row, laid_row(rows, y), 0)
    }
  }
}

spec fn have_same_letters(row: [u8], other: [u8]) -> Bool {
  row.all(letter => other.has(letter)) and other.all(letter => row.has(letter))
}

proof fn shares_letters(row: [u8], other: [u8], from: Int) {
  require runs_like(row, other, from)
  claim have_same_letters(row, other)

  prove every at in 0..row.size { other.has(row[at]) } by { same_face(row, other, from, at) }
  prove every at in 0..other.size { row.has(other[at]) } by {
    same_face(row, other, from, at - from)
  }
}
