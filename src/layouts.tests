// The rows that main lays for a bond, openings, borders and lintels, in that order.
import server/scenarios { CommandResult, run_command }
import ./main { with_tool }
import ./page { read_page }
import ./symbols { letter_for }

// Writes each row of a picture, from the bottom up, with one letter for each brick.
fn rows_in(svg: Str) -> List<Text> {
  var rows = Map<Int, Text>()
  for brick in read_page(svg).bricks() {
    letter = letter_for(brick.attribute("class"), brick.int_attribute("width"))
    rows.get_or_insert(brick.int_attribute("y"), "").add(letter)
  }

  rows.values()
}

test "Flemish bond is laid however it's spelled, under the name that it was given" with scenarios {
  with_tool(() => {
    name = each("LS", "LSLS", "LS/SL")
    outcome = run_command("--width 26 --height 3 --bond {name} --diamond 20")
    expect outcome.exit_code == 0
    expect rows_in(outcome.stdout) == ["LSLSLSLSS", "TLSLSLSST", "LSLSLSLSS"]
    expect outcome.stdout.contains(", bond {name}, ")
  })
}

test "monk bond is laid however it's spelled, around doors and diamonds" with scenarios {
  with_tool(() => {
    name = each("LLS", "LLSLLS", "LLS/SLL", "llslls/SLL")
    outcome =
      run_command("--width 34 --height 13 --bond {name} --diamond 7 --door 1,6,4 --door 27,6,4")
    expect outcome.exit_code == 0
    expect outcome.stdout.contains(", bond {name.upper_ascii()}, ")
    expect rows_in(outcome.stdout) == [
      "QTDSLSSDTQ",
      "QSDDSLSDDSQ",
      "QQDSDLSDSDQQ",
      "QDLDLDSSDQ",
      "SDSDSLDSDLSDSDS",
      "TDDSLSDDLSSDDT",
      "LDSSLSDSLLDL",
      "TDDSLSDDLSSDDT",
      "SDSDSLDSDLSDSDS",
      "QDSSDLDLDSSDSSDQ",
      "DSLDSDLSDSDSSSD",
      "TSLDDSLSDDLST",
      "LLSDSLSSDLSL",
    ]
  })
}

test "a row that isn't moved along begins at the face that it's written with" with scenarios {
  with_tool(() => {
    outcome = run_command("--width 28 --height 5 --bond LS/LS/SL/SL --diamond 20")
    expect outcome.exit_code == 0
    expect rows_in(outcome.stdout)
      == ["LSLSLSLSL", "TLSLSLSLT", "SLSLSLSLSS", "TSLSLSLSST", "LSLSLSLSL"]
  })
}

test "the rows are listed, with one gap for openings that touch" with scenarios {
  with_tool(() => {
    stdout = """
      2 complete diamonds
      1: D 2S D S (4) L D 2S
      2: Q D S 2D Q (6) Q 2D T
      3: S 2D S D (6) D S 2D
      4: T D 2S D 2S D 2S D Q
      5: S 2D S 2D S 2D S 2D
      6: Q D S 2D S 2D S 2D T
      7: D 2S D 2S D 2S D 2S
      total: 1L 30S 3T 5Q 37D\n
      """
    expect run_command(
      "--width 24 --height 7 --bond LS --diamond 4 --door 10,4,3 --window 14,1,2,2 --rows"
    ) == CommandResult { stdout }
  })
}

test "a window that's wholly inside a diamond doesn't spoil it" with scenarios {
  with_tool(() => {
    stdout = """
      1 complete diamond
      1: L S D 3S
      2: T S 2D S T
      3: L D S D 2S
      4: T D 2S D T
      5: S D L S D S
      6: Q D T (2) T D Q
      7: D 2S (2) 2S D
      8: Q D T (2) T D Q
      9: S D L S D S
      10: T D 2S D T
      11: L D S D 2S
      12: T S 2D S T
      13: L S D 3S
      total: 6L 32S 12T 4Q 24D\n
      """
    expect run_command("--width 14 --height 13 --bond LS --diamond 7 --window 6,5,2,3 --rows")
      == CommandResult { stdout }
  })
}

test "a plinth and a top border are plain" with scenarios {
  with_tool(() => {
    stdout = """
      4 complete diamonds
      1: 6L S
      2: T 10S T
      3: 6L S
      4: T 10S T
      5: S 2D S 2D S 2D S 2D S
      6: T D 2S D 2S D 2S D T
      7: S 2D S 2D S 2D S 2D S
      8: Q D S 2D S 2D S 2D S D Q
      9: D 2S D L D 2S D L D
      10: Q D S 2D S 2D S 2D S D Q
      11: S 2D S 2D S 2D S 2D S
      12: T D 2S D 2S D 2S D T
      13: S 2D S 2D S 2D S 2D S
      14: T 10S T
      total: 14L 76S 10T 4Q 61D\n
      """
    expect run_command("--width 26 --height 14 --bond L/S --diamond 4 --plinth 4 --top 1 --rows")
      == CommandResult { stdout }
  })
}

test "a margin is plain, at the wall's ends and around a window" with scenarios {
  with_tool(() => {
    stdout = """
      8 complete diamonds
      1: S D S 2D S 2D S 2D S 2D S 2D S D T
      2: T 2S D L D L D 2S D 2S D 2S D S
      3: S D S 2D S 2D S 2D S 2D S 2D S D T
      4: T 2D S D 2S 2L D S 2D S 2D 2S
      5: L D 2S D L S L D L D L D S T
      6: T 2D S D T (6) T D S 2D S 2D 2S
      7: S D S 2D L (6) L 2D S 2D S D T
      8: T 2S D S T (6) T S D 2S D 2S D S
      9: S D S 2D L (6) L 2D S 2D S D T
      10: T 2D S D 2S 2L D S 2D S 2D 2S
      11: L D 2S D S L 2S D L D L D S T
      12: T 2D S 2D S 2D S 2D S 2D S 2D 2S
      13: S D S 2D S 2D S 2D S 2D S 2D S D T
      14: T 2S D L D L D 2S D 2S D 2S D S
      15: S D S 2D S 2D S 2D S 2D S 2D S D T
      total: 21L 99S 19T 0Q 126D\n
      """
    expect run_command(
      "--width 41 --height 15 --bond LLS --diamond 4 --window 14,5,6,4 --margin 2 --rows"
    ) == CommandResult { stdout }
  })
}

test "a margin may take up the whole wall" with scenarios {
  with_tool(() => {
    outcome = run_command("--width 30 --height 15 --door 2,4,6 --margin 1000000000 --rows")
    expect outcome.exit_code == 0 and outcome.stdout.ends_with(" 0D\n")
  })
}

test "borders of 0 change nothing" with scenarios {
  with_tool(() => {
    wall = "--width 30 --height 15 --door 2,4,6"
    expect run_command("{wall} --plinth 0 --top 0 --margin 0") == run_command(wall)
  })
}

test "lintels are joined, and left off a door that's under a fanlight or reaches the top"
    with scenarios {
  with_tool(() => {
    stdout = """
      7 complete diamonds
      1: L (6) D L D L D L D L D T (6) S
      2: L (6) Q D S 2D S 2D S 2D S 2D S (6) D
      3: 2D (6) S 2D S 2D S 2D S 2D S D Q (6) S
      4: Q D Q (6) L (5) D L D L D L D (6) S
      5: 2D (6) S D (5) Q D S 2D S 2D S D Q (6) S
      6: L (6) Q D Q (5) S 2D S 2D S 2D S (6) D
      7: L (6) D S (5) T D L D L D T (6) S
      8: S [19] 2D S 2D S 2D S (6) D
      9: D [19] T 2D S 2D S D Q (6) S
      10: Q D L D L D L D L D L D L D (6) S
      11: 2D S 2D S 2D S 2D S 2D S 2D S D Q (6) S
      12: T 2D S 2D S 2D S 2D S 2D S 2D S (6) D
      13: L D L D L D L D L D L D T (6) S
      total: 26L 46S 6T 11Q 104D\n
      """
    expect run_command(
      "--width 47 --height 13 --bond LS --diamond 4 --door 4,6,5 --window 4,5,6,2 --window 14,3,5,4 --door 39,6,13 --lintel 2,2 --rows"
    ) == CommandResult { stdout }
  })
}

test "a joined lintel may rest on a pier that's narrower than its bearing" with scenarios {
  with_tool(() => {
    stdout = """
      3 complete diamonds
      1: S 3L 3S L S
      2: L (8) Q (9) L
      3: L (8) Q (9) L
      4: S [22] S
      5: L S L S L S 2L
      6: T L S L S L 2S T
      7: L S D 2S D 2S D 3S
      8: T S 2D S 2D S 2D S T
      9: S 2D S 2D S 2D S 2D S
      10: T D 2S D 2S D 2S D T
      11: S 2D S 2D S 2D S 2D S
      12: T S 2D S 2D S 2D S T
      13: L S D 2S D 2S D 3S
      total: 18L 54S 8T 2Q 38D\n
      """
    expect run_command(
      "--width 26 --height 13 --bond LS --diamond 4 --window 4,1,8,2 --window 13,1,9,2 --plinth 6 --margin 2 --lintel 2,1 --rows"
    ) == CommandResult { stdout }
  })
}

// This is the house front in README.md.
const house = "--width 122 --height 43 --door 52,18,32 --window 14,16,18,15 --window 90,16,18,15"

test "on the house front, a margin of 1 costs diamonds, and only 2 leaves no closer"
    with scenarios {
  (margin, diamonds, closers) = each((0, 24, 36), (1, 15, 29), (2, 12, 0))
  with_tool(() => {
    list = run_command("{house} --margin {margin} --rows").stdout
    expect list.starts_with("{diamonds} complete diamonds\n")
    expect list.lines()[44].contains(" {closers}Q ")
  })
}

test "with borders and lintels, the house front has 6 diamonds and no closer" with scenarios {
  with_tool(() => {
    stdout = """
      6 complete diamonds
      1: L S L S L S L S L S L S L S L S L (18) S L S L S L S L S L S L S L S L 2S
      2: T L S L S L S L S L S L S L S L T (18) T S L S L S L S L S L S L S L 2S T
      3: L S L S L S L S L S L S L S L S L (18) S L S L S L S L S L S L S L S L 2S
      4: T L S L S L S L S L S L S L S L T (18) T S L S L S L S L S L S L S L 2S T
      5: L S L S D 2S L S D 2S L S D 2S L S D S (18) S D 2S L S D 2S L S D 2S L S D 2S L 2S
      6: T L 2S 2D L 2S 2D L 2S 2D L 2S D T (18) T D L 2S 2D L 2S 2D L 2S 2D L 2S T
      7: S D S L D S D S L D S D S L D S D S L D L (18) 2S D S L D S D S L D S D S L D S D S L D S
      8: T D 2S D 2S D 2S D 2S D 2S D 2S D 2S D S T (18) T S D 2S D 2S D 2S D 2S D 2S D 2S D 2S D T
      9: L D S D S L D S D S L D S D S L D S D S L (18) S L D S D S L D S D S L D S D S L D S D 2S
      10: T S 2D L 2S 2D L 2S 2D L 2S 2D L T (18) T 2S 2D L 2S 2D L 2S 2D L 2S 2D S T
      11: L S D 2S L S D 2S L S D 2S L S D 2S L (18) S L S D 2S L S D 2S L S D 2S L S D 3S
      12: T S 2D L 2S 2D L 2S 2D L 2S 2D L T (18) T 2S 2D L 2S 2D L 2S 2D L 2S 2D S T
      13: L D S D S L D S D S L D S D S L D S D S L (18) S L D S D S L D S D S L D S D S L D S D 2S
      14: T D 2S D 2S D 2S D 2S D 2S D 2S D 2S D S T (18) T S D 2S D 2S D 2S D 2S D 2S D 2S D 2S D T
      15: S D S L D L S L S L S L D S D S L D L (18) 2S D S L D S D S L S L S L 2S D S L D S
      16: T L S L S L S L S L 2S 2D L 2S D T (18) T D L 2S 2D L S L S L S L S L 2S T
      17: L S L 2S (18) 2S D 2S L S D S (18) S D 2S L S D 2S (18) L S L 2S
      18: T L 2S T (18) T 2D L 2S D T (18) T D L 2S 2D T (18) T L 2S T
      19: S D S L D S (18) S D S D S L D L (18) 2S D S L D S D S (18) S D S L D S
      20: T D 2S D T (18) T 2S D 2S D S T (18) T S D 2S D 2S T (18) T D 2S D T
      21: L D S D 2S (18) 2S L D S D S L (18) S L D S D S L S (18) L D S D 2S
      22: T S 2D S T (18) T 3S 2D L T (18) T 2S 2D L S T (18) T S 2D S T
      23: L S D 3S (18) 2S L S D 2S L (18) S L S D 2S L S (18) L S D 3S
      24: T S 2D S T (18) T 3S 2D L T (18) T 2S 2D L S T (18) T S 2D S T
      25: L D S D 2S (18) 2S L D S D S L (18) S L D S D S L S (18) L D S D 2S
      26: T D 2S D T (18) T 2S D 2S D S T (18) T S D 2S D 2S T (18) T D 2S D T
      27: S D S L D S (18) S D S D S L D L (18) 2S D S L D S D S (18) S D S L D S
      28: T L 2S T (18) T 2D L 2S D T (18) T D L 2S 2D T (18) T L 2S T
      29: L S L 2S (18) 2S D 2S L S D S (18) S D 2S L S D 2S (18) L S L 2S
      30: T L 2S T (18) T S D L 2S D T (18) T D L 2S D S T (18) T L 2S T
      31: S D S 2L (18) L S D S L D L (18) 2S D S L D S L (18) L S L D S
      32: T D 2S T [22] T S D 2S D S T (18) T S D 2S D S T [22] T 2S D T
      33: L D S D S [22] S L D S D 2S [22] L D S D S L [22] S D S D 2S
      34: T S 2D L S L S L S L S L 2S 2D S T [22] T S 2D L S L S L S L S L 2S 2D S T
      35: L S D 2S L S L S L S L S L S D 2S L S L S L S 2L 2S D 2S L S L S L S L S L S D 3S
      36: T S 2D L 2S 2D L 2S 2D L 2S 2D L S L S L S L S L 2S 2D L 2S 2D L 2S 2D L 2S 2D S T
      37: L D S D S L D S D S L D S D S L D S D S L D S D S L D S D S L D S D S L D S D S L D S D S L D S D 2S
      38: T D 2S D 2S D 2S D 2S D 2S D 2S D 2S D 2S D 2S D 2S D 2S D 2S D 2S D 2S D 2S D 2S D 2S D 2S D 2S D T
      39: S D S L D S D S L D S D S L D S D S L D S D S L D S D S L D S D S L D S D S L D S D S L D S D S L D S
      40: T L 2S 2D L 2S 2D L 2S 2D L 2S 2D L 2S 2D L 2S 2D L 2S 2D L 2S 2D L 2S 2D L 2S T
      41: L S L S D 2S L S D 2S L S D 2S L S D 2S L S D 2S L S D 2S L S D 2S L S D 2S L S D 2S L 2S
      42: T L S L S L S L S L S L S L S L S L S L S L S L S L S L S L S L S L S L S L 2S T
      43: L S L S L S L S L S L S L S L S L S L S L S L S L S L S L S L S L S L S L S L 2S
      total: 341L 766S 108T 0Q 389D\n
      """
    expect run_command(
      "{house} --bond LS --diamond 7 --plinth 4 --top 2 --margin 2 --lintel 2,2 --rows"
    ) == CommandResult { stdout }
  })
}
