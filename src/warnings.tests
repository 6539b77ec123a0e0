// The two warnings that main gives: that no diamond is complete, and that a band lays nothing.
import server/scenarios { CommandResult, run_command }
import ./main { with_tool }
import ./samples { WallSample }
import ./wall { Borders, Wall }

test "a wall with no room for a diamond is drawn, with a warning" with scenarios {
  with_tool(() => {
    expect run_command("--width 14 --height 13").stdout.contains(">1 complete diamond<")

    outcome =
      run_command(each("--width 13 --height 13", "--width 14 --height 12", "--width 1 --height 1"))
    expect outcome.exit_code == 0 and outcome.stdout.contains(">0 complete diamonds<")
    expect outcome.stderr
      == "diamonds: no shift leaves a diamond complete. One is 14 wide and 13 high\n"
  })
}

test "if no diamond fits between the borders, one is centered there, with a warning"
    with scenarios {
  with_tool(() => {
    stdout = """
      0 complete diamonds
      1: T 2S L S L S T
      2: 2S L S L S L S
      3: T 2S L S L S T
      4: 2S D S D S D S D 2S
      5: T S 2D 2S 2D S T
      6: 3S D S L D L S
      7: T S 2D 2S 2D S T
      8: 2S D S D S D S D 2S
      9: T 2S L S L S T
      total: 11L 44S 10T 0Q 18D\n
      """
    stderr = "diamonds: no shift leaves a diamond complete. One is 10 wide and 9 high\n"
    expect run_command(
      "--width 22 --height 9 --bond LS --diamond 5 --plinth 3 --top 1 --margin 2 --rows"
    ) == CommandResult { stdout, stderr }
  })
}

test "a band in the plinth gets a warning" with scenarios {
  with_tool(() => {
    stdout = """
      3 complete diamonds
      1: L S L S L S L 2S
      2: T L S L S L 2S T
      3: L S L S L S L 2S
      4: T 2D 2S 2D L 2D T
      5: L D L S D 3S D 2S
      6: T 2D 2S 2D L 2D T
      7: S D S D S D S D S D S D S
      8: Q D L 2D 2S 2D 2S D Q
      9: D 3S D S L D L S D
      10: Q D L 2D 2S 2D 2S D Q
      11: S D S D S D S D S D S D S
      12: T 2D 2S 2D L 2D T
      13: L D L S D 3S D 2S
      14: T 2D 2S 2D L 2D T
      total: 23L 61S 10T 4Q 58D\n
      """
    stderr = "diamonds: --band 3 has no room for a dark header\n"
    expect run_command("--width 26 --height 14 --bond LS --diamond 5 --plinth 3 --band 3 --rows")
      == CommandResult { stdout, stderr }
  })
}

test "a band in the top border gets one warning, however often it's given" with scenarios {
  with_tool(() => {
    stdout = """
      3 complete diamonds
      1: T S 4L S T
      2: 13S
      3: T S 4L S T
      4: 13D
      5: T 2D 2S 2D 2S 2D T
      6: S D S D S D S D S D S D S
      7: Q D 2S 2D 2S 2D 2S D Q
      8: D 3S D 3S D 3S D
      9: Q D 2S 2D 2S 2D 2S D Q
      10: S D S D S D S D S D S D S
      11: T 2D 2S 2D 2S 2D T
      12: 2S D 3S D 3S D 2S
      13: T S 4L S T
      14: 13S
      total: 12L 85S 10T 4Q 56D\n
      """
    stderr = "diamonds: --band 13 has no room for a dark header\n"
    expect run_command(
      "--width 26 --height 14 --bond L/S --diamond 5 --plinth 3 --top 2 --band 13 --band 4 --band 13 --rows"
    ) == CommandResult { stdout, stderr }
  })
}

test "a band that a window and the margins leave no room for gets a warning" with scenarios {
  with_tool(() => {
    stdout = """
      2 complete diamonds
      1: L S L S L S
      2: T L S L S T
      3: L (10) 2S
      4: L (10) L
      5: T [12] T
      6: T L S L S T
      7: L S L S L S
      8: T S D 2S D S T
      9: L 2D S 2D 2S
      10: T D S 2D S D T
      11: S D 2S D 2S D S
      12: T D S 2D S D T
      13: L 2D S 2D 2S
      14: T S D 2S D S T
      15: L 2D S 2D 2S
      total: 16L 39S 14T 0Q 27D\n
      """
    stderr = "diamonds: --band 2 has no room for a dark header\n"
    expect run_command(
      "--width 18 --height 15 --bond LS --diamond 4 --window 4,2,10,2 --margin 2 --lintel 1,1 --band 2 --rows"
    ) == CommandResult { stdout, stderr }
  })
}

test "a band's warning comes after the one that no diamond is complete" with scenarios {
  with_tool(() => {
    stdout = """
      0 complete diamonds
      1: T 2S L S L S T
      2: 2S L S L S L S
      3: T 2S L S L S T
      4: 2S D S D S D S D 2S
      5: T S 2D 2S 2D S T
      6: 3S D S L D L S
      7: T S 2D 2S 2D S T
      8: 2S D S D S D S D 2S
      9: T 2S L S L S T
      total: 11L 44S 10T 0Q 18D\n
      """
    stderr = """
      diamonds: no shift leaves a diamond complete. One is 10 wide and 9 high
      diamonds: --band 9 has no room for a dark header\n
      """
    expect run_command(
      "--width 22 --height 9 --bond LS --diamond 5 --plinth 3 --top 1 --margin 2 --band 9 --rows"
    ) == CommandResult { stdout, stderr }
  })
}

fn arguments_for(built: Wall) -> Text {
  Borders { plinth, top, margin } = built.borders
  var arguments = "--width {built.width} --height {built.height}"
  arguments.add(" --plinth {plinth} --top {top} --margin {margin}")
  for opening in built.openings { arguments.add(" --{opening.text()}") }
  if built.lintel_size is some(size) { arguments.add(" --lintel {size.text()}") }
  arguments
}

test "each band has a dark header in its row or gets a warning, and never both" (
  sample: WallSample,
  picks: [u8?; 8],
  is_diamond_small: Bool,
) with scenarios {
  built = sample.wall()
  asked = picks.filter_map(pick => pick.map(number => 1 + Int(number) % built.height))
  var arguments = "{arguments_for(built)} --diamond {if is_diamond_small { 3 } else { 7 }}"
  with_tool(() => {
    // Without bands, any warning is the one that no diamond is complete.
    var stderr = run_command(arguments).stderr
    for row in asked { arguments.add(" --band {row}") }
    list = run_command("{arguments} --rows").stdout.lines()
    for row in 1..=built.height {
      if asked.has(row) and not list[row].contains("D") {
        stderr.add("diamonds: --band {row} has no room for a dark header\n")
      }
    }

    for out in ["", "--rows", "-o wall.svg", "--rows -o rows.txt"] {
      outcome = run_command("{arguments} {out}")
      expect outcome.exit_code == 0 and outcome.stderr == stderr
    }
  })
}

test "a run that's refused, or can't write, gives its error and no warning" with scenarios {
  (fault, exit_code, message) = each(
    ("--band 10", 2, "--band 10 is above the wall's top row, which is 9"),
    ("--door 20,9,1", 2, "door 20,9,1 goes past the edge of the wall"),
    ("-o no/wall.svg", 1, "couldn't write the picture: \"no/wall.svg\": no such file or folder"),
  )

  with_tool(() => {
    expect run_command("--width 26 --height 9 --plinth 3 --band 3 {fault}")
      == CommandResult { exit_code, stderr: "diamonds: {message}\n" }
  })
}
