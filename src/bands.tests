// The rows that main lays for --band. Bands that lay nothing are in warnings.tests.
import server/scenarios { CommandResult, run_command }
import ./main { with_tool }

test "a band crosses the diamonds, and spoils none" with scenarios {
  with_tool(() => {
    stdout = """
      3 complete diamonds
      1: L D L S D 3S D 2S
      2: T 2D 2S 2D L 2D T
      3: S D S D S D S D S D S D S
      4: Q D L 2D 2S 2D 2S D Q
      5: 13D
      6: Q D L 2D 2S 2D 2S D Q
      7: S D S D S D S D S D S D S
      8: T 2D 2S 2D L 2D T
      9: L D L S D 3S D 2S
      total: 8L 38S 4T 4Q 55D\n
      """
    expect run_command("--width 26 --height 9 --bond LS --diamond 5 --band 5 --rows")
      == CommandResult { stdout }
  })
}

test "bands come in any order, and a row that's given twice is one band" with scenarios {
  with_tool(() => {
    stdout = """
      3 complete diamonds
      1: 13D
      2: T 2D 2S 2D L 2D T
      3: S D S D S D S D S D S D S
      4: Q D L 2D 2S 2D 2S D Q
      5: D 3S D S L D L S D
      6: Q D L 2D 2S 2D 2S D Q
      7: S D S D S D S D S D S D S
      8: T 2D 2S 2D L 2D T
      9: 13D
      total: 6L 31S 4T 4Q 66D\n
      """
    expect run_command(
      "--width 26 --height 9 --bond LS --diamond 5 --band 9 --band 1 --band 9 --rows"
    ) == CommandResult { stdout }
  })
}

test "a band stops at a door, and goes on beyond it" with scenarios {
  with_tool(() => {
    stdout = """
      6 complete diamonds
      1: 2D S 2D S D (6) D S 2D S 2D
      2: Q D L D S T (6) T S D L D Q
      3: 7D (6) 7D
      4: T 2D S 2D Q (6) Q 2D S 2D T
      5: L D L D S (6) S D L D L
      6: T 2D S 2D Q (6) Q 2D S 2D T
      7: 2D S 2D S D (6) D S 2D S 2D
      8: Q D L D L D L D L D L D Q
      9: 2D S 2D S 2D S 2D S 2D S 2D
      10: T 2D S 2D S 2D S 2D S 2D T
      11: L D L D L D L D L D L
      total: 17L 25S 8T 8Q 91D\n
      """
    expect run_command("--width 34 --height 11 --bond LS --diamond 4 --door 14,6,7 --band 3 --rows")
      == CommandResult { stdout }
  })
}

test "a band stops at a window or a lintel" with scenarios {
  with_tool(() => {
    stdout = """
      2 complete diamonds
      1: 2L D 2L S D S L 2S D L 2S
      2: T 2S 2D 2S L 2D S L S 2D L T
      3: L S D S D S L D S D L S D S D 3S
      4: T S D 2S D S T (6) T S D 2S D S T
      5: 9D (6) 9D
      6: Q 2D 2L 2D Q (6) Q 2D L 2S 2D Q
      7: S D L S L D S (6) S D S 2L D S
      8: Q 2D 2L D Q [10] Q D L 2S 2D Q
      9: 8D [10] 8D
      10: T S D 2S D 2S D L D L D 2S D S T
      11: L S D S D S L D S D L S D S D 3S
      12: T 2S 2D 2S L 2D S L S 2D L T
      13: 2L D 2L S D S L 2S D L 2S
      total: 36L 68S 10T 8Q 92D\n
      """
    expect run_command(
      "--width 42 --height 13 --bond LLS --diamond 7 --window 18,3,6,4 --lintel 2,2 --band 5 --band 9 --rows"
    ) == CommandResult { stdout }
  })
}

test "a band may begin and end with a closer" with scenarios {
  with_tool(() => {
    stdout = """
      3 complete diamonds
      1: L D L S D 3S D 2S
      2: Q 12D Q
      3: S D S D S D S D S D S D S
      4: Q D L 2D 2S 2D 2S D Q
      5: D 3S D S L D L S D
      6: Q D L 2D 2S 2D 2S D Q
      7: S D S D S D S D S D S D S
      8: T 2D 2S 2D L 2D T
      9: L D L S D 3S D 2S
      total: 9L 41S 2T 6Q 52D\n
      """
    expect run_command("--width 26 --height 9 --bond LS --diamond 5 --band 2 --rows")
      == CommandResult { stdout }
  })
}

test "a band stops short of the margin under a window" with scenarios {
  with_tool(() => {
    stdout = """
      4 complete diamonds
      1: S D S 2D S 2D S 2D S 2D S D S
      2: T L D L D L D L D L T
      3: S D S 2D S 2D S 2D S 2D S D S
      4: T 2D S D 2S L 2S D S 2D T
      5: S 5D L S L 5D S
      6: T 2D S D T (6) T D S 2D T
      7: S D S 2D 2S (6) 2S 2D S D S
      8: T L D S T (6) T S D L T
      9: S D S 2D 2S (6) 2S 2D S D S
      10: T 2D S D T (6) T D S 2D T
      11: L D L D L S L D L D L
      12: T 2D S D 2S L 2S D S 2D T
      13: S D S 2D S 2D S 2D S 2D S D S
      14: T L D L D L D L D L T
      15: S D S 2D S 2D S 2D S 2D S D S
      total: 22L 66S 20T 0Q 100D\n
      """
    expect run_command(
      "--width 34 --height 15 --bond LS --diamond 4 --window 14,5,6,5 --margin 2 --band 5 --rows"
    ) == CommandResult { stdout }
  })
}

test "a band keeps its joints off its neighbors', and stays out of the borders" with scenarios {
  (options, row, line) = each(
    ("", 4, "4: Q 12D Q"),
    ("--margin 2", 5, "5: S 11D S"),
    ("--plinth 2", 2, "2: 2S L S L S L S L"),
    ("--top 2", 8, "8: 2S L S L S L S L"),
  )

  with_tool(() => {
    outcome = run_command("--width 26 --height 9 --diamond 5 {options} --band {row} --rows")
    expect outcome.exit_code == 0 and outcome.stdout.lines()[row] == line
  })
}

test "bands may lie along the plinth and the top border" with scenarios {
  with_tool(() => {
    stdout = """
      3 complete diamonds
      1: T S 4L S T
      2: 13S
      3: T S 4L S T
      4: 13D
      5: T 2D 2S 2D 2S 2D T
      6: S D S D S D S D S D S D S
      7: Q D 2S 2D 2S 2D 2S D Q
      8: D 3S D 3S D 3S D
      9: Q D 2S 2D 2S 2D 2S D Q
      10: S D S D S D S D S D S D S
      11: T 2D 2S 2D 2S 2D T
      12: 13D
      13: T S 4L S T
      14: 13S
      total: 12L 75S 10T 4Q 66D\n
      """
    expect run_command(
      "--width 26 --height 14 --bond L/S --diamond 5 --plinth 3 --top 2 --band 4 --band 12 --rows"
    ) == CommandResult { stdout }
  })
}
