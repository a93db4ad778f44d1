// These tests run the real main on a simulated machine.
import server/scenarios { CommandResult, run_command, start_command }
import ./helpers { teams }

const example: [u8] = embed "../examples/match.txt"
const waiting = "Sets: Hawks 0, Owls 0\nSet 1 is waiting for a lineup from Hawks and Owls\n"

fn with_tool(scene: fn()) {
  scenarios.run(main, autostart: false, files: [("match", teams())], scene)
}

test "the scorebook comes from a file or from standard input" with scenarios {
  with_tool(() => {
    expect run_command("match") == CommandResult { stdout: waiting }
    expect run_command("", input: teams()) == CommandResult { stdout: waiting }
    expect run_command("-", input: teams()) == CommandResult { stdout: waiting }
    expect run_command("--help").stdout.contains("usage")
  })
}

test "a file from Notepad is read" with scenarios {
  input = "\u{feff}" + teams().replace("\n", "\r\n").trim_end()
  with_tool(() => {
    expect run_command("", input: input) == CommandResult { stdout: waiting }
  })
}

test "a bad line stops the replay, and the match is shown as it stood" with scenarios {
  with_tool(() => {
    input = teams() + "\nlineup Owls 11 12 13 14 15 15\nlineup Hawks 1 2 3 4 5 6\n"
    expect run_command("", input: input) == CommandResult {
      exit_code: 1,
      stdout: "Before line 4:\n" + waiting,
      stderr: "scorebook: line 4: 15 is listed twice\n",
    }
  })
}

test "input that isn't a scorebook" with scenarios {
  with_tool(() => {
    missing = `both teams have to be listed first, as in "team Hawks 1 2 3 4 5 6 7 9"`
    expect run_command("", input: "")
      == CommandResult { exit_code: 1, stderr: "scorebook: {missing}\n" }

    scenarios.write_file("binary", [u8(255)])
    expect run_command("binary")
      == CommandResult { exit_code: 1, stderr: "scorebook: line 1: the line isn't UTF-8\n" }
    expect run_command("x")
      == CommandResult { exit_code: 2, stderr: "scorebook: \"x\": no such file or folder\n" }
  })
}

test "a reader that goes away ends the tool with 141" with scenarios {
  with_tool(() => {
    process = start_command("match")
    process.close_output()
    expect process.wait_for_exit(1m) == 141
  })
}

// Changes one byte of the example, or cuts it off there.
test "a damaged scorebook is shown or refused" (position: u16, new_byte: u8?) with scenarios {
  var input = copy example
  index = Int(position) % input.size
  if new_byte is some(byte) { input[index] = byte } else { input.truncate(index) }
  with_tool(() => {
    scenarios.write_file("damaged", input)
    run = run_command("damaged")
    if run.exit_code == 0 {
      expect run.stdout.starts_with("Sets: ") and run.stderr == ""
    } else {
      expect run.exit_code == 1 and run.stderr.starts_with("scorebook: ")
    }
  })
}

test "a comment that ends with a lone CR doesn't swallow the next line" with scenarios {
  with_tool(() => {
    input = teams() + "# Set 1\rlineup Hawks 1 2 3 4 5 6\n"
    expect run_command("", input: input) == CommandResult {
      exit_code: 1,
      stdout: "Before line 3:\n" + waiting,
      stderr: "scorebook: line 3: this is several lines in one: end each with a plain line break\n",
    }
  })
}

test "--sheet prints the score sheet instead of the report" with scenarios {
  expected = """
    Sets: Hawks 0, Owls 0
    Set 1: Hawks 2, Owls 1 (playing to 25)
    Next server: Hawks 2

    Set 1, Hawks, served first
      I   1: #1 1 x
      II  2: (2)
      III 3/7:
      IV  4:
      V   5:
      VI  6:
      Sub 7 for 3 at 1-1
      Libero 9 for 6 from 0-0

    Set 1, Owls, received first
      I   11:
      II  12: (1) #12 x
      III 13:
      IV  14:
      V   15:
      VI  16:
      Timeout at 1-2

    Players, Hawks
      1: sets 1, rallies 3, serves 2
      2: sets 1, rallies 3, serves 0
      3: sets 1, rallies 2, serves 0
      4: sets 1, rallies 3, serves 0
      5: sets 1, rallies 3, serves 0
      6: sets 0, rallies 0, serves 0
      7: sets 1, rallies 1, serves 0
      8: sets 0, rallies 0, serves 0
      9: sets 1, rallies 3, serves 0

    Players, Owls
      11: sets 1, rallies 3, serves 0
      12: sets 1, rallies 3, serves 1
      13: sets 1, rallies 3, serves 0
      14: sets 1, rallies 3, serves 0
      15: sets 1, rallies 3, serves 0
      16: sets 1, rallies 3, serves 0
      17: sets 0, rallies 0, serves 0

    """
  with_tool(() => {
    scenarios.write_file("match.txt", example)
    expect run_command("--sheet match.txt") == CommandResult { stdout: expected }
  })
}

test "after a bad line, --sheet shows the sheet as it stood" with scenarios {
  input = """
    team Hawks 1 2 3 4 5 6 7 8 9 10
    team Owls 11 12 13 14 15 16 17
    lineup Hawks 1 2 3 4 5 6 libero 9 10
    lineup Owls 11 12 13 14 15 16
    serve Owls
    rally Owls
    rally Owls
    sub Hawks 7 for 3
    rally Hawks
    sub Hawks 3 for 4
    rally Hawks
    """
  expected = """
    Before line 10:
    Sets: Hawks 0, Owls 0
    Set 1: Hawks 1, Owls 2 (playing to 25)
    Next server: Hawks 2

    Set 1, Hawks, received first
      I   1:
      II  2: (1)
      III 3/7:
      IV  4:
      V   5:
      VI  6:
      Sub 7 for 3 at 0-2

    Set 1, Owls, served first
      I   11: #11 1 2 x
      II  12:
      III 13:
      IV  14:
      V   15:
      VI  16:

    Players, Hawks
      1: sets 1, rallies 3, serves 0
      2: sets 1, rallies 3, serves 0
      3: sets 1, rallies 2, serves 0
      4: sets 1, rallies 3, serves 0
      5: sets 1, rallies 3, serves 0
      6: sets 1, rallies 3, serves 0
      7: sets 1, rallies 1, serves 0
      8: sets 0, rallies 0, serves 0
      9: sets 0, rallies 0, serves 0
      10: sets 0, rallies 0, serves 0

    Players, Owls
      11: sets 1, rallies 3, serves 3
      12: sets 1, rallies 3, serves 0
      13: sets 1, rallies 3, serves 0
      14: sets 1, rallies 3, serves 0
      15: sets 1, rallies 3, serves 0
      16: sets 1, rallies 3, serves 0
      17: sets 0, rallies 0, serves 0

    """
  reason = "3 may only return to her original place in the order, which 7 holds"
  with_tool(() => {
    expect run_command("--sheet", input: input)
      == CommandResult { exit_code: 1, stdout: expected, stderr: "scorebook: line 10: {reason}\n" }
  })
}

test "until both teams are listed, --sheet changes nothing" with scenarios {
  input = each("", "team Hawks 1 2 3 4 5 6\nrally Hawks\n")
  with_tool(() => {
    expect run_command("--sheet", input: input) == run_command("", input: input)
  })
}

test "a name is known with any i or apostrophe, and printed as in its team line" with scenarios {
  input = """
    team VakıfBank 1 2 3 4 5 6
    team Mary’s 11 12 13 14 15 16
    lineup VAKIFBANK 1 2 3 4 5 6
    lineup Mary's 11 12 13 14 15 16
    serve vakifbank
    rally VAKİFBANK
    rally MARY'S
    """
  expected = """
    Sets: VakıfBank 0, Mary’s 0
    Set 1: VakıfBank 1, Mary’s 1 (playing to 25)
    Next server: Mary’s 12

    VakıfBank, receiving, then 2 serves
      +----- net -----+
      |  4    3    2  |
      |  5    6    1  |
      +---------------+
      Timeouts left: 2
      Substitutions left: 18
      Changes allowed: none

    Mary’s, serving
      +----- net -----+
      | 15   14   13  |
      | 16   11   12  |
      +---------------+
      Timeouts left: 2
      Substitutions left: 18
      Changes allowed: none

    """
  with_tool(() => {
    expect run_command("", input: input) == CommandResult { stdout: expected }
  })
}

test "a team of five is refused" with scenarios {
  stderr = "scorebook: line 2: a team needs at least six players\n"
  with_tool(() => {
    expect run_command("", input: "team Owls 11 12 13 14 15 16\nteam Hawks 1 2 3 4 5\n")
      == CommandResult { exit_code: 1, stderr }
  })
}

test "files that each begin with a byte order mark can be joined" with scenarios {
  input = """
    \u{feff}# rules
    sets 21 21 15
    \u{feff}# rosters
    team Hawks 1 2 3 4 5 6 7 8 9
    team Owls 11 12 13 14 15 16 17
    \u{feff}lineup Hawks 1 2 3 4 5 6 libero 9
    lineup Owls 11 12 13 14 15 16
    serve Hawks
    rally Owls
    """
  expected = """
    Sets: Hawks 0, Owls 0
    Set 1: Hawks 0, Owls 1 (playing to 21)
    Next server: Owls 12

    Hawks, receiving, then 2 serves
      +----- net -----+
      |  4    3    2  |
      |  5    6    1  |
      +---------------+
      Timeouts left: 2
      Substitutions left: 18
      Changes allowed:
        sub 7 for 1, 2, 3, 4, 5 or 6
        sub 8 for 1, 2, 3, 4, 5 or 6
        libero 9 for 1, 5 or 6

    Owls, serving
      +----- net -----+
      | 15   14   13  |
      | 16   11   12  |
      +---------------+
      Timeouts left: 2
      Substitutions left: 18
      Changes allowed:
        sub 17 for 11, 12, 13, 14, 15 or 16

    """
  with_tool(() => {
    expect run_command("", input: input) == CommandResult { stdout: expected }
  })
}
