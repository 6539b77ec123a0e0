// Writes a plan as a list of its rows, for a builder to lay from.
import ./plan { Plan }
import ./rows { Brick, Kind }
import ./wall { row_number_at }

// Like bricks that stand side by side.
data Run { left: Int, kind: Kind, count: Int }

fn Run.right(self) -> Int { @left + @count * @kind.width }

fn runs_in(row: [Brick]) -> List<Run> {
  var runs = List<Run>()
  for brick in row {
    if runs.last() is some(run) and run.kind == brick.kind and run.right() == brick.left {
      runs[runs.size - 1].count += 1
    } else {
      runs.push(Run { left: brick.left, kind: brick.kind, count: 1 })
    }
  }

  runs
}

// A stretch of a row that's written as one word.
data Entry { left: Int, right: Int, word: Text }

fn Run.entry(self) -> Entry {
  word = if @count == 1 { "{@kind.letter}" } else { "{@count}{@kind.letter}" }
  Entry { left: @left, right: @right(), word }
}

fn row_line(plan: Plan, y: Int) -> Text {
  var entries = runs_in(plan.rows[y]).map(run => run.entry())
  for lintel in plan.wall.lintels {
    if lintel.bottom <= y < lintel.top() {
      entries.push(Entry { left: lintel.left, right: lintel.right(), word: "[{lintel.width}]" })
    }
  }

  entries.sort_by_int(entry => entry.left)

  // Whatever lies between them is one gap, however many openings it's made of.
  var line = "{row_number_at(y)}:", x = 0
  for entry in entries {
    if x < entry.left { line.add(" ({entry.left - x})") }
    line.add(" {entry.word}")
    x = entry.right
  }

  if x < plan.wall.width { line.add(" ({plan.wall.width - x})") }
  line
}

pub fn write(plan: Plan) -> Text {
  var list = "{plan.heading()}\n"
  for y in 0..plan.rows.size { list.add("{row_line(plan, y)}\n") }

  totals = Kind.all.map(kind => "{plan.count(kind)}{kind.letter}")
  list + "total: {totals.join(" ")}\n"
}
