// How main reads its options, and prints or saves its output. The rest of its tests are in
// refusals.tests, warnings.tests, layouts.tests and bands.tests.
import server/scenarios { CommandResult, read_file, run_command }
import ./samples { bond_named }

// Lets the scene run the real main on a simulated machine.
pub fn with_tool(scene: fn()) { scenarios.run(main, autostart: false, scene) }

test "the README's first wall is listed as it's shown there" with scenarios {
  with_tool(() => {
    stdout = """
      1 complete diamond
      1: T S D S T (6) T D 2S T
      2: 2S 2D 2S (6) S 2D 2S D
      3: T D S D T (6) Q D S D S D Q
      4: 2D L 2D (6) D 2S 2D S
      5: Q D 3S D [8] L S D T
      6: 2D L 2D 2S 2D 2S 2D S
      7: T D S D S D S D S D S D S D Q
      8: 2S 2D 2S 2D L 2D 2S D
      9: T S D L S D 3S D 2S T
      total: 5L 45S 10T 4Q 47D\n
      """
    expect run_command("--width 30 --height 9 --diamond 5 --door 12,6,4 --lintel 1,1 --rows")
      == CommandResult { stdout }
  })
}

test "the help gives the options for borders, lintels, bands and the list" with scenarios {
  with_tool(() => {
    help = run_command("--help").stdout
    for option in [
      "--plinth N",
      "--top N",
      "--margin N",
      "--lintel BEARING,ROWS",
      "--band ROW",
      "--rows",
    ] {
      expect help.contains(option)
    }
  })
}

test "the bond is Flemish and a diamond has 7 headers a side, unless others are given"
    with scenarios {
  with_tool(() => {
    expect run_command("--width 30 --height 15")
      == run_command("--width 30 --height 15 --bond LS --diamond 7")
  })
}

test "every door and window that's given is in the picture" with scenarios {
  with_tool(() => {
    outcome = run_command(
      "--width 30 --height 9 --window 1,2,3,4 --door 5,6,7 --window 12,1,2,3 --door 20,2,1"
    )
    for name in ["window 1,2,3,4", "door 5,6,7", "window 12,1,2,3", "door 20,2,1"] {
      expect outcome.stdout.count("<title>{name}</title>") == 1
    }
  })
}

test "doors, windows, bands and --rows may be repeated" with scenarios {
  with_tool(() => {
    stdout = """
      7 complete diamonds
      1: L (4) T 5L T (4) L
      2: 2S (4) S T (4) T S T (4) T S (4) 2S
      3: L (4) T S (4) S 2D S (4) S T (4) L
      4: S 3L S L D L S 3L S
      5: T 2S L S L S 2D S L S L 2S T
      6: 2S 2D S 2D S 2D S 2D S 2D S 2D 2S
      7: T 18D T
      8: 2S 2D S 2D S 2D S 2D S 2D S 2D 2S
      9: T D S 2D S 2D S 2D S 2D S 2D S D T
      10: S D L D L D L D L D L D L D S
      11: T D S 2D S 2D S 2D S 2D S 2D S D T
      12: 2S 2D S 2D S 2D S 2D S 2D S 2D 2S
      13: T S D L D L D L D L D L D S T
      total: 32L 66S 18T 0Q 96D\n
      """
    expect run_command(
      "--width 42 --height 13 --bond LS --diamond 4 --door 4,4,3 --door 34,4,3 --window 13,1,4,2 --window 25,1,4,2 --margin 2 --band 7 --band 7 --rows --rows"
    ) == CommandResult { stdout }
  })
}

test "the largest diamond that's allowed doesn't overflow" with scenarios {
  with_tool(() => {
    outcome = run_command("--width {each(1, 30)} --height {each(1, 9)} --diamond 1000000000")
    expect outcome.exit_code == 0 and outcome.stdout.contains(">0 complete diamonds<")
  })
}

test "the picture is printed, or else saved" with scenarios {
  with_tool(() => {
    arguments = "--width 30 --height 9 --door 2,4,6 --window 8,5,3,2 --bond l/s --diamond 4"
    door = Opening { kind: :door, left: 2, bottom: 0, width: 4, height: 6 }
    window = Opening { kind: :window, left: 8, bottom: 5, width: 3, height: 2 }
    english = bond_named("L/S")
    expected = elevation.draw(Plan(Wall(30, 9, [door, window]), english, 3))

    expect run_command(arguments) == CommandResult { stdout: expected }
    expect run_command("{arguments} -o wall.svg") == CommandResult {}
    expect read_file("wall.svg") == expected
  })
}

const every_feature_svg: Str = embed "golden/every_feature.svg"

test "a wall with openings, borders, lintels and a band is drawn as in golden/" with scenarios {
  with_tool(() => {
    expect run_command(
      "--width 32 --height 13 --bond LS --diamond 4 --door 3,4,2 --window 20,1,5,1 --plinth 5 --top 1 --margin 2 --lintel 1,1 --band 6"
    ) == CommandResult { stdout: every_feature_svg }
  })
}

test "a picture that can't be saved is an error" with scenarios {
  with_tool(() => {
    outcome = run_command("--width 20 --height 20 -o missing/wall.svg")
    expect outcome.exit_code == 1 and outcome.stderr.contains("couldn't write the picture")
  })
}

test "the list is saved as a picture is, and has the same warning" with scenarios {
  with_tool(() => {
    arguments = "--width 13 --height 13 --rows"
    printed = run_command(arguments)
    expect printed.stdout.starts_with("0 complete diamonds\n1: ")
    expect printed.stderr.contains("no shift leaves a diamond complete")
    expect run_command("{arguments} -o rows.txt") == CommandResult { stderr: printed.stderr }
    expect read_file("rows.txt") == printed.stdout

    outcome = run_command("{arguments} -o missing/rows.txt")
    expect outcome.exit_code == 1 and outcome.stderr.contains("couldn't write the list")
  })
}

test "a list that can't be saved is an error, and isn't printed" with scenarios {
  with_tool(() => {
    stderr = "diamonds: couldn't write the list: \"missing/rows.txt\": no such file or folder\n"
    expect run_command("--width 26 --height 9 --diamond 5 --rows -o missing/rows.txt")
      == CommandResult { exit_code: 1, stderr }
  })
}
