// The command lines that main refuses, in the order that it looks for their faults.
import server/scenarios { read_file, run_command, write_file }
import ./main { with_tool }

// Runs a command that has to be refused in one line, and returns that line. The command may name
// new.svg or old.svg for its output, and must neither make the one nor change the other.
fn refusal(arguments: Str) -> Text {
  write_file("old.svg", "an earlier wall")
  outcome = run_command(arguments)
  expect outcome.exit_code == 2 and outcome.stdout == ""
  expect read_file("new.svg") is none and read_file("old.svg") == "an earlier wall"

  message = outcome.stderr.lines()[0]
  expect outcome.stderr == "{message}\n"
  message
}

const outputs: List<Text> = ["", "--rows", "-o new.svg", "-o old.svg", "--rows -o old.svg"]

test "a second lintel, margin or width is refused, even if the first is bad or the same"
    with scenarios {
  with_tool(() => {
    expect refusal(
      "--width 40 --height 14 --diamond 4 --door 6,10,8 --lintel 4,2 --window 26,4,6,4 --lintel 1,1 --rows"
    ) == "diamonds: --lintel was given twice (see --help)"
    expect refusal("--width 26 --height 9 --diamond 4 --margin 2 --margin 2")
      == "diamonds: --margin was given twice (see --help)"
    expect refusal("--width abc --width 26 --height 9 --diamond 4 --rows")
      == "diamonds: --width was given twice (see --help)"
  })
}

test "any option that takes one value is refused if it's repeated, before the wall is"
    with scenarios {
  (again, option) = each(
    ("--width 30", "--width"),
    ("--height=8", "--height"),
    ("--bond LS", "--bond"),
    ("--diamond 3 --diamond 4", "--diamond"),
    ("--plinth 0", "--plinth"),
    ("--top x", "--top"),
    ("--margin 1", "--margin"),
    ("--lintel 1,1", "--lintel"),
    ("-o new.svg", "--out"),
    ("--out new.svg", "--out"),
    ("--out=old.svg", "--out"),
  )

  with_tool(() => {
    once = "--width 26 --height 9 --bond LS --diamond 4 --plinth 0 --top 1 --margin 2 --lintel 2,1 -o old.svg"
    for fault in ["", "--door 20,9,1", "--band 10"] {
      for arguments in ["{fault} {once} {again}", "{again} {once} {fault}"] {
        expect refusal(arguments) == "diamonds: {option} was given twice (see --help)"
      }
    }
  })
}

test "a missing height or a bad width is refused by its option's name" with scenarios {
  with_tool(() => {
    expect refusal("--width 9").contains("--height")
    expect refusal("--width {each(0, -1, 1_000_000_001)} --height 9").contains("--width")
  })
}

test "a bad opening, bond, diamond, border or lintel is refused by its option's name"
    with scenarios {
  (option, value) = each(
    ("--door", "1,2"),
    ("--door", "1,0,2"),
    ("--door", "-1,2,2"),
    ("--window", "1,2,3"),
    ("--window", "1,2,3,x"),
    ("--window", "9223372036854775807,1,1,1"),
    ("--bond", "SH"),
    ("--diamond", "2"),
    ("--plinth", "-1"),
    ("--plinth", "9223372036854775807"),
    ("--top", "-1"),
    ("--top", "1.5"),
    ("--margin", "-1"),
    ("--margin", "1000000001"),
    ("--lintel", "2"),
    ("--lintel", "0,1"),
    ("--lintel", "1,0"),
    ("--lintel", "1,1,1"),
    ("--lintel", "1000000001,1"),
  )

  with_tool(() => {
    expect refusal("--width 9 --height 9 {option}={value}").contains(option)
  })
}

test "a wall that's too large is refused, and no file is made or changed" with scenarios {
  with_tool(() => {
    for wall in [
      "--width 500001 --height 1 --door 10,20,1",
      "--width 1 --height 500001",
      "--width 1000 --height 501 --door 0,1000,501",
      "--width 10000 --height 2000",
      "--width 1000000000 --height 1000000000",
      "--width 1000000000 --height 1000000000 --window 1000000000,1000000000,1000000000,1000000000",
    ] {
      for out in outputs {
        message = refusal("{wall} {out}")
        expect message.contains("500,000") and message.contains("quarter bricks and rows")
      }
    }
  })
}

test "an opening that leaves the wall or overlaps another is refused by name" with scenarios {
  with_tool(() => {
    expect refusal("--width 9 --height 9 --door 6,4,5")
      == "diamonds: door 6,4,5 goes past the edge of the wall"
    expect refusal("--width 9 --height 9 --door 1,4,5 --window 4,4,2,2")
      == "diamonds: door 1,4,5 overlaps window 4,4,2,2"
  })
}

test "an opening with the largest numbers is refused, and nothing overflows" with scenarios {
  with_tool(() => {
    largest = "1000000000,1000000000,1000000000,1000000000"
    expect refusal("--width 1000 --height 500 --window {largest}")
      == "diamonds: window {largest} goes past the edge of the wall"
  })
}

test "a plinth and a top border have to leave a row between them" with scenarios {
  with_tool(() => {
    wall = "--width 40 --height 12 --bond LS --diamond 7"
    for borders in [
      "--plinth 8 --top 4",
      "--plinth 12",
      "--top 13",
      "--plinth 1000000000 --top 1000000000",
    ] {
      expect refusal("{wall} {borders}")
        == "diamonds: the plinth and the top border leave no row between them"
    }

    expect run_command("{wall} --plinth 8 --top 3").exit_code == 0
  })
}

test "a lintel that doesn't fit is refused by its opening, and no file is changed" with scenarios {
  (arguments, message) = each(
    ("--window 14,3,6,5 --lintel 3,1", "overlaps window 14,3,6,5"),
    (
      "--window 16,3,6,4 --lintel 3,2",
      "overlaps that of window 16,3,6,4, which starts in another row",
    ),
    ("--lintel 5,1", "goes past the edge of the wall"),
    ("--lintel 1,7", "goes past the edge of the wall"),
    ("--lintel 1000000000,1000000000", "goes past the edge of the wall"),
  )

  with_tool(() => {
    for out in outputs {
      expect refusal("--width 40 --height 12 --bond LS --diamond 7 --door 4,8,6 {arguments} {out}")
        == "diamonds: the lintel of door 4,8,6 {message}"
    }
  })
}

test "a band that isn't a row of the wall is refused, and no file is made or changed"
    with scenarios {
  with_tool(() => {
    wall = "--width 26 --height 9 --diamond 5"
    for row in ["0", "10", "-1", "1.5", "x", "2,3", "1000000001", "99999999999999999999"] {
      for out in outputs {
        expect refusal("{wall} --band {row} {out}").contains("--band")
      }
    }

    expect refusal("{wall} --band 9 --band 10 --band 1")
      == "diamonds: --band 10 is above the wall's top row, which is 9"
  })
}

test "the openings are refused before the borders, the lintels or a band" with scenarios {
  with_tool(() => {
    expect refusal(
      "--width 20 --height 9 --door 1,4,5 --window 4,4,2,2 --plinth 9 --lintel 5,1 --band 10"
    ) == "diamonds: door 1,4,5 overlaps window 4,4,2,2"
  })
}

test "the lintels are refused before a band" with scenarios {
  with_tool(() => {
    expect refusal("--width 40 --height 12 --door 4,8,6 --window 16,3,6,4 --lintel 3,2 --band 13")
      == "diamonds: the lintel of door 4,8,6 overlaps that of window 16,3,6,4, which starts in another row"
  })
}
