// These tests run the real main on a simulated machine.
import server/scenarios { CommandResult, read_file, run_command }
import ./page { read_page }
import ./samples { bond_named }
import ./symbols { letter_for }

pub fn with_tool(scene: fn()) { scenarios.run(main, autostart: false, scene) }

test "the picture is printed, or else saved" with scenarios {
  with_tool(() => {
    arguments = "--width 30 --height 9 --door 2,4,6 --window 8,5,3,2 --bond l/s --diamond 4"
    door = Opening { kind: :door, left: 2, bottom: 0, width: 4, height: 6 }
    window = Opening { kind: :window, left: 8, bottom: 5, width: 3, height: 2 }
    english = bond_named("L/S")
    expected = elevation.draw(Plan(Wall(30, 9, [door, window]), english, 3))

    expect run_command(arguments) == CommandResult { stdout: expected }
    expect run_command("{arguments} -o wall.svg") == CommandResult {}
    expect read_file("wall.svg") == expected
  })
}

test "the bond is Flemish and a diamond has 7 headers a side, unless others are given"
    with scenarios {
  with_tool(() => {
    expect run_command("--width 30 --height 15")
      == run_command("--width 30 --height 15 --bond LS --diamond 7")
  })
}

// Writes each row of a picture, from the bottom up, with one letter for each brick.
fn rows_in(svg: Str) -> List<Text> {
  var rows = Map<Int, Text>()
  for brick in read_page(svg).bricks() {
    letter = letter_for(brick.attribute("class"), brick.int_attribute("width"))
    rows.get_or_insert(brick.int_attribute("y"), "").add(letter)
  }

  rows.values()
}

test "Flemish bond is laid however it's spelled, under the name that it was given" with scenarios {
  with_tool(() => {
    name = each("LS", "LSLS", "LS/SL")
    outcome = run_command("--width 26 --height 3 --bond {name} --diamond 20")
    expect outcome.exit_code == 0
    expect rows_in(outcome.stdout) == ["LSLSLSLSS", "TLSLSLSST", "LSLSLSLSS"]
    expect outcome.stdout.contains(", bond {name}, ")
  })
}

test "so is monk bond, around doors and diamonds" with scenarios {
  with_tool(() => {
    name = each("LLS", "LLSLLS", "LLS/SLL", "llslls/SLL")
    outcome =
      run_command("--width 34 --height 13 --bond {name} --diamond 7 --door 1,6,4 --door 27,6,4")
    expect outcome.exit_code == 0
    expect outcome.stdout.contains(", bond {name.upper_ascii()}, ")
    expect rows_in(outcome.stdout) == [
      "QTDSLSSDTQ",
      "QSDDSLSDDSQ",
      "QQDSDLSDSDQQ",
      "QDLDLDSSDQ",
      "SDSDSLDSDLSDSDS",
      "TDDSLSDDLSSDDT",
      "LDSSLSDSLLDL",
      "TDDSLSDDLSSDDT",
      "SDSDSLDSDLSDSDS",
      "QDSSDLDLDSSDSSDQ",
      "DSLDSDLSDSDSSSD",
      "TSLDDSLSDDLST",
      "LLSDSLSSDLSL",
    ]
  })
}

test "a row that isn't moved along begins at the face that it's written with" with scenarios {
  with_tool(() => {
    outcome = run_command("--width 28 --height 5 --bond LS/LS/SL/SL --diamond 20")
    expect outcome.exit_code == 0
    expect rows_in(outcome.stdout)
      == ["LSLSLSLSL", "TLSLSLSLT", "SLSLSLSLSS", "TSLSLSLSST", "LSLSLSLSL"]
  })
}

test "every door and window that's given is in the picture" with scenarios {
  with_tool(() => {
    outcome = run_command(
      "--width 30 --height 9 --window 1,2,3,4 --door 5,6,7 --window 12,1,2,3 --door 20,2,1"
    )
    for name in ["window 1,2,3,4", "door 5,6,7", "window 12,1,2,3", "door 20,2,1"] {
      expect outcome.stdout.count("<title>{name}</title>") == 1
    }
  })
}

test "the largest diamond that's allowed doesn't overflow" with scenarios {
  with_tool(() => {
    outcome = run_command("--width {each(1, 30)} --height {each(1, 9)} --diamond 1000000000")
    expect outcome.exit_code == 0 and outcome.stdout.contains(">0 complete diamonds<")
  })
}

test "doors, windows, bands and --rows may be repeated" with scenarios {
  with_tool(() => {
    stdout = """
      7 complete diamonds
      1: L (4) T 5L T (4) L
      2: 2S (4) S T (4) T S T (4) T S (4) 2S
      3: L (4) T S (4) S 2D S (4) S T (4) L
      4: S 3L S L D L S 3L S
      5: T 2S L S L S 2D S L S L 2S T
      6: 2S 2D S 2D S 2D S 2D S 2D S 2D 2S
      7: T 18D T
      8: 2S 2D S 2D S 2D S 2D S 2D S 2D 2S
      9: T D S 2D S 2D S 2D S 2D S 2D S D T
      10: S D L D L D L D L D L D L D S
      11: T D S 2D S 2D S 2D S 2D S 2D S D T
      12: 2S 2D S 2D S 2D S 2D S 2D S 2D 2S
      13: T S D L D L D L D L D L D S T
      total: 32L 66S 18T 0Q 96D\n
      """
    expect run_command(
      "--width 42 --height 13 --bond LS --diamond 4 --door 4,4,3 --door 34,4,3 --window 13,1,4,2 --window 25,1,4,2 --margin 2 --band 7 --band 7 --rows --rows"
    ) == CommandResult { stdout }
  })
}

test "a picture that can't be saved is an error" with scenarios {
  with_tool(() => {
    outcome = run_command("--width 20 --height 20 -o missing/wall.svg")
    expect outcome.exit_code == 1 and outcome.stderr.contains("couldn't write the picture")
  })
}

test "the rows are listed, with one gap for openings that touch" with scenarios {
  with_tool(() => {
    stdout = """
      2 complete diamonds
      1: D 2S D S (4) L D 2S
      2: Q D S 2D Q (6) Q 2D T
      3: S 2D S D (6) D S 2D
      4: T D 2S D 2S D 2S D Q
      5: S 2D S 2D S 2D S 2D
      6: Q D S 2D S 2D S 2D T
      7: D 2S D 2S D 2S D 2S
      total: 1L 30S 3T 5Q 37D\n
      """
    expect run_command(
      "--width 24 --height 7 --bond LS --diamond 4 --door 10,4,3 --window 14,1,2,2 --rows"
    ) == CommandResult { stdout }
  })
}

test "the list is saved as a picture is, and has the same warning" with scenarios {
  with_tool(() => {
    arguments = "--width 13 --height 13 --rows"
    printed = run_command(arguments)
    expect printed.stdout.starts_with("0 complete diamonds\n1: ")
    expect printed.stderr.contains("no shift leaves a diamond complete")
    expect run_command("{arguments} -o rows.txt") == CommandResult { stderr: printed.stderr }
    expect read_file("rows.txt") == printed.stdout

    outcome = run_command("{arguments} -o missing/rows.txt")
    expect outcome.exit_code == 1 and outcome.stderr.contains("couldn't write the list")
  })
}

test "a plinth and a top border are plain" with scenarios {
  with_tool(() => {
    stdout = """
      4 complete diamonds
      1: 6L S
      2: T 10S T
      3: 6L S
      4: T 10S T
      5: S 2D S 2D S 2D S 2D S
      6: T D 2S D 2S D 2S D T
      7: S 2D S 2D S 2D S 2D S
      8: Q D S 2D S 2D S 2D S D Q
      9: D 2S D L D 2S D L D
      10: Q D S 2D S 2D S 2D S D Q
      11: S 2D S 2D S 2D S 2D S
      12: T D 2S D 2S D 2S D T
      13: S 2D S 2D S 2D S 2D S
      14: T 10S T
      total: 14L 76S 10T 4Q 61D\n
      """
    expect run_command("--width 26 --height 14 --bond L/S --diamond 4 --plinth 4 --top 1 --rows")
      == CommandResult { stdout }
  })
}

test "borders of 0 change nothing" with scenarios {
  with_tool(() => {
    wall = "--width 30 --height 15 --door 2,4,6"
    expect run_command("{wall} --plinth 0 --top 0 --margin 0") == run_command(wall)
  })
}

test "a margin is plain, at the wall's ends and around a window" with scenarios {
  with_tool(() => {
    stdout = """
      8 complete diamonds
      1: S D S 2D S 2D S 2D S 2D S 2D S D T
      2: T 2S D L D L D 2S D 2S D 2S D S
      3: S D S 2D S 2D S 2D S 2D S 2D S D T
      4: T 2D S D 2S 2L D S 2D S 2D 2S
      5: L D 2S D L S L D L D L D S T
      6: T 2D S D T (6) T D S 2D S 2D 2S
      7: S D S 2D L (6) L 2D S 2D S D T
      8: T 2S D S T (6) T S D 2S D 2S D S
      9: S D S 2D L (6) L 2D S 2D S D T
      10: T 2D S D 2S 2L D S 2D S 2D 2S
      11: L D 2S D S L 2S D L D L D S T
      12: T 2D S 2D S 2D S 2D S 2D S 2D 2S
      13: S D S 2D S 2D S 2D S 2D S 2D S D T
      14: T 2S D L D L D 2S D 2S D 2S D S
      15: S D S 2D S 2D S 2D S 2D S 2D S D T
      total: 21L 99S 19T 0Q 126D\n
      """
    expect run_command(
      "--width 41 --height 15 --bond LLS --diamond 4 --window 14,5,6,4 --margin 2 --rows"
    ) == CommandResult { stdout }
  })
}

test "a margin may take up the whole wall" with scenarios {
  with_tool(() => {
    outcome = run_command("--width 30 --height 15 --door 2,4,6 --margin 1000000000 --rows")
    expect outcome.exit_code == 0 and outcome.stdout.ends_with(" 0D\n")
  })
}

test "lintels are joined, and left off a door that's under a fanlight or reaches the top"
    with scenarios {
  with_tool(() => {
    stdout = """
      7 complete diamonds
      1: L (6) D L D L D L D L D T (6) S
      2: L (6) Q D S 2D S 2D S 2D S 2D S (6) D
      3: 2D (6) S 2D S 2D S 2D S 2D S D Q (6) S
      4: Q D Q (6) L (5) D L D L D L D (6) S
      5: 2D (6) S D (5) Q D S 2D S 2D S D Q (6) S
      6: L (6) Q D Q (5) S 2D S 2D S 2D S (6) D
      7: L (6) D S (5) T D L D L D T (6) S
      8: S [19] 2D S 2D S 2D S (6) D
      9: D [19] T 2D S 2D S D Q (6) S
      10: Q D L D L D L D L D L D L D (6) S
      11: 2D S 2D S 2D S 2D S 2D S 2D S D Q (6) S
      12: T 2D S 2D S 2D S 2D S 2D S 2D S (6) D
      13: L D L D L D L D L D L D T (6) S
      total: 26L 46S 6T 11Q 104D\n
      """
    expect run_command(
      "--width 47 --height 13 --bond LS --diamond 4 --door 4,6,5 --window 4,5,6,2 --window 14,3,5,4 --door 39,6,13 --lintel 2,2 --rows"
    ) == CommandResult { stdout }
  })
}

test "with borders and lintels, the README's first wall has 6 diamonds and no closer"
    with scenarios {
  with_tool(() => {
    stdout = """
      6 complete diamonds
      1: L S L S L S L S L S L S L S L S L (18) S L S L S L S L S L S L S L S L 2S
      2: T L S L S L S L S L S L S L S L T (18) T S L S L S L S L S L S L S L 2S T
      3: L S L S L S L S L S L S L S L S L (18) S L S L S L S L S L S L S L S L 2S
      4: T L S L S L S L S L S L S L S L T (18) T S L S L S L S L S L S L S L 2S T
      5: L S L S D 2S L S D 2S L S D 2S L S D S (18) S D 2S L S D 2S L S D 2S L S D 2S L 2S
      6: T L 2S 2D L 2S 2D L 2S 2D L 2S D T (18) T D L 2S 2D L 2S 2D L 2S 2D L 2S T
      7: S D S L D S D S L D S D S L D S D S L D L (18) 2S D S L D S D S L D S D S L D S D S L D S
      8: T D 2S D 2S D 2S D 2S D 2S D 2S D 2S D S T (18) T S D 2S D 2S D 2S D 2S D 2S D 2S D 2S D T
      9: L D S D S L D S D S L D S D S L D S D S L (18) S L D S D S L D S D S L D S D S L D S D 2S
      10: T S 2D L 2S 2D L 2S 2D L 2S 2D L T (18) T 2S 2D L 2S 2D L 2S 2D L 2S 2D S T
      11: L S D 2S L S D 2S L S D 2S L S D 2S L (18) S L S D 2S L S D 2S L S D 2S L S D 3S
      12: T S 2D L 2S 2D L 2S 2D L 2S 2D L T (18) T 2S 2D L 2S 2D L 2S 2D L 2S 2D S T
      13: L D S D S L D S D S L D S D S L D S D S L (18) S L D S D S L D S D S L D S D S L D S D 2S
      14: T D 2S D 2S D 2S D 2S D 2S D 2S D 2S D S T (18) T S D 2S D 2S D 2S D 2S D 2S D 2S D 2S D T
      15: S D S L D L S L S L S L D S D S L D L (18) 2S D S L D S D S L S L S L 2S D S L D S
      16: T L S L S L S L S L 2S 2D L 2S D T (18) T D L 2S 2D L S L S L S L S L 2S T
      17: L S L 2S (18) 2S D 2S L S D S (18) S D 2S L S D 2S (18) L S L 2S
      18: T L 2S T (18) T 2D L 2S D T (18) T D L 2S 2D T (18) T L 2S T
      19: S D S L D S (18) S D S D S L D L (18) 2S D S L D S D S (18) S D S L D S
      20: T D 2S D T (18) T 2S D 2S D S T (18) T S D 2S D 2S T (18) T D 2S D T
      21: L D S D 2S (18) 2S L D S D S L (18) S L D S D S L S (18) L D S D 2S
      22: T S 2D S T (18) T 3S 2D L T (18) T 2S 2D L S T (18) T S 2D S T
      23: L S D 3S (18) 2S L S D 2S L (18) S L S D 2S L S (18) L S D 3S
      24: T S 2D S T (18) T 3S 2D L T (18) T 2S 2D L S T (18) T S 2D S T
      25: L D S D 2S (18) 2S L D S D S L (18) S L D S D S L S (18) L D S D 2S
      26: T D 2S D T (18) T 2S D 2S D S T (18) T S D 2S D 2S T (18) T D 2S D T
      27: S D S L D S (18) S D S D S L D L (18) 2S D S L D S D S (18) S D S L D S
      28: T L 2S T (18) T 2D L 2S D T (18) T D L 2S 2D T (18) T L 2S T
      29: L S L 2S (18) 2S D 2S L S D S (18) S D 2S L S D 2S (18) L S L 2S
      30: T L 2S T (18) T S D L 2S D T (18) T D L 2S D S T (18) T L 2S T
      31: S D S 2L (18) L S D S L D L (18) 2S D S L D S L (18) L S L D S
      32: T D 2S T [22] T S D 2S D S T (18) T S D 2S D S T [22] T 2S D T
      33: L D S D S [22] S L D S D 2S [22] L D S D S L [22] S D S D 2S
      34: T S 2D L S L S L S L S L 2S 2D S T [22] T S 2D L S L S L S L S L 2S 2D S T
      35: L S D 2S L S L S L S L S L S D 2S L S L S L S 2L 2S D 2S L S L S L S L S L S D 3S
      36: T S 2D L 2S 2D L 2S 2D L 2S 2D L S L S L S L S L 2S 2D L 2S 2D L 2S 2D L 2S 2D S T
      37: L D S D S L D S D S L D S D S L D S D S L D S D S L D S D S L D S D S L D S D S L D S D S L D S D 2S
      38: T D 2S D 2S D 2S D 2S D 2S D 2S D 2S D 2S D 2S D 2S D 2S D 2S D 2S D 2S D 2S D 2S D 2S D 2S D 2S D T
      39: S D S L D S D S L D S D S L D S D S L D S D S L D S D S L D S D S L D S D S L D S D S L D S D S L D S
      40: T L 2S 2D L 2S 2D L 2S 2D L 2S 2D L 2S 2D L 2S 2D L 2S 2D L 2S 2D L 2S 2D L 2S T
      41: L S L S D 2S L S D 2S L S D 2S L S D 2S L S D 2S L S D 2S L S D 2S L S D 2S L S D 2S L 2S
      42: T L S L S L S L S L S L S L S L S L S L S L S L S L S L S L S L S L S L S L 2S T
      43: L S L S L S L S L S L S L S L S L S L S L S L S L S L S L S L S L S L S L S L 2S
      total: 341L 766S 108T 0Q 389D\n
      """
    expect run_command(
      "--width 122 --height 43 --bond LS --diamond 7 --door 52,18,32 --window 14,16,18,15 --window 90,16,18,15 --plinth 4 --top 2 --margin 2 --lintel 2,2 --rows"
    ) == CommandResult { stdout }
  })
}

test "on that wall, a margin of 1 costs diamonds, and it takes 2 to be rid of the closers"
    with scenarios {
  (margin, diamonds, closers) = each((0, 24, 36), (1, 15, 29), (2, 12, 0))
  with_tool(() => {
    list = run_command(
      "--width 122 --height 43 --door 52,18,32 --window 14,16,18,15 --window 90,16,18,15 --margin {margin} --rows"
    ).stdout
    expect list.starts_with("{diamonds} complete diamonds\n")
    expect list.lines()[44].contains(" {closers}Q ")
  })
}

test "a band crosses the diamonds, and spoils none" with scenarios {
  with_tool(() => {
    stdout = """
      3 complete diamonds
      1: L D L S D 3S D 2S
      2: T 2D 2S 2D L 2D T
      3: S D S D S D S D S D S D S
      4: Q D L 2D 2S 2D 2S D Q
      5: 13D
      6: Q D L 2D 2S 2D 2S D Q
      7: S D S D S D S D S D S D S
      8: T 2D 2S 2D L 2D T
      9: L D L S D 3S D 2S
      total: 8L 38S 4T 4Q 55D\n
      """
    expect run_command("--width 26 --height 9 --bond LS --diamond 5 --band 5 --rows")
      == CommandResult { stdout }
  })
}

test "a band stops at a door, and goes on beyond it" with scenarios {
  with_tool(() => {
    stdout = """
      6 complete diamonds
      1: 2D S 2D S D (6) D S 2D S 2D
      2: Q D L D S T (6) T S D L D Q
      3: 7D (6) 7D
      4: T 2D S 2D Q (6) Q 2D S 2D T
      5: L D L D S (6) S D L D L
      6: T 2D S 2D Q (6) Q 2D S 2D T
      7: 2D S 2D S D (6) D S 2D S 2D
      8: Q D L D L D L D L D L D Q
      9: 2D S 2D S 2D S 2D S 2D S 2D
      10: T 2D S 2D S 2D S 2D S 2D T
      11: L D L D L D L D L D L
      total: 17L 25S 8T 8Q 91D\n
      """
    expect run_command("--width 34 --height 11 --bond LS --diamond 4 --door 14,6,7 --band 3 --rows")
      == CommandResult { stdout }
  })
}

test "bands come in any order, and a row that's given twice is one band" with scenarios {
  with_tool(() => {
    stdout = """
      3 complete diamonds
      1: 13D
      2: T 2D 2S 2D L 2D T
      3: S D S D S D S D S D S D S
      4: Q D L 2D 2S 2D 2S D Q
      5: D 3S D S L D L S D
      6: Q D L 2D 2S 2D 2S D Q
      7: S D S D S D S D S D S D S
      8: T 2D 2S 2D L 2D T
      9: 13D
      total: 6L 31S 4T 4Q 66D\n
      """
    expect run_command(
      "--width 26 --height 9 --bond LS --diamond 5 --band 9 --band 1 --band 9 --rows"
    ) == CommandResult { stdout }
  })
}

test "bands may lie along the plinth and the top border" with scenarios {
  with_tool(() => {
    stdout = """
      3 complete diamonds
      1: T S 4L S T
      2: 13S
      3: T S 4L S T
      4: 13D
      5: T 2D 2S 2D 2S 2D T
      6: S D S D S D S D S D S D S
      7: Q D 2S 2D 2S 2D 2S D Q
      8: D 3S D 3S D 3S D
      9: Q D 2S 2D 2S 2D 2S D Q
      10: S D S D S D S D S D S D S
      11: T 2D 2S 2D 2S 2D T
      12: 13D
      13: T S 4L S T
      14: 13S
      total: 12L 75S 10T 4Q 66D\n
      """
    expect run_command(
      "--width 26 --height 14 --bond L/S --diamond 5 --plinth 3 --top 2 --band 4 --band 12 --rows"
    ) == CommandResult { stdout }
  })
}

test "a band stops at a window or a lintel" with scenarios {
  with_tool(() => {
    stdout = """
      2 complete diamonds
      1: 2L D 2L S D S L 2S D L 2S
      2: T 2S 2D 2S L 2D S L S 2D L T
      3: L S D S D S L D S D L S D S D 3S
      4: T S D 2S D S T (6) T S D 2S D S T
      5: 9D (6) 9D
      6: Q 2D 2L 2D Q (6) Q 2D L 2S 2D Q
      7: S D L S L D S (6) S D S 2L D S
      8: Q 2D 2L D Q [10] Q D L 2S 2D Q
      9: 8D [10] 8D
      10: T S D 2S D 2S D L D L D 2S D S T
      11: L S D S D S L D S D L S D S D 3S
      12: T 2S 2D 2S L 2D S L S 2D L T
      13: 2L D 2L S D S L 2S D L 2S
      total: 36L 68S 10T 8Q 92D\n
      """
    expect run_command(
      "--width 42 --height 13 --bond LLS --diamond 7 --window 18,3,6,4 --lintel 2,2 --band 5 --band 9 --rows"
    ) == CommandResult { stdout }
  })
}

test "a band keeps its joints off its neighbors', and stays out of the borders" with scenarios {
  (options, row, line) = each(
    ("", 4, "4: Q 12D Q"),
    ("--margin 2", 5, "5: S 11D S"),
    ("--plinth 2", 2, "2: 2S L S L S L S L"),
    ("--top 2", 8, "8: 2S L S L S L S L"),
  )

  with_tool(() => {
    outcome = run_command("--width 26 --height 9 --diamond 5 {options} --band {row} --rows")
    expect outcome.exit_code == 0 and outcome.stdout.lines()[row] == line
  })
}

test "the help gives the options for borders, lintels, bands and the list" with scenarios {
  with_tool(() => {
    help = run_command("--help").stdout
    for option in [
      "--plinth N",
      "--top N",
      "--margin N",
      "--lintel BEARING,ROWS",
      "--band ROW",
      "--rows",
    ] {
      expect help.contains(option)
    }
  })
}
