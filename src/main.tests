// The command's arguments, input and exit codes. These tests run the real main on a simulated
// machine.
import server/scenarios { CommandResult, run_command, start_command }
import ./helpers { run_on, saved_page, started, stopped_at, teams }

const example: [u8] = embed "../examples/match.txt"
const waiting = saved_page("no_lineups")

// The machine has a file called "match", which lists just the teams.
fn with_tool(scene: fn()) {
  scenarios.run(main, autostart: false, files: [("match", teams())], scene)
}

test "the scorebook comes from a file or from standard input" with scenarios {
  with_tool(() => {
    expect run_command("match") == CommandResult { stdout: waiting }
    expect run_command("", input: teams()) == CommandResult { stdout: waiting }
    expect run_command("-", input: teams()) == CommandResult { stdout: waiting }
    expect run_command("--help").stdout.contains("usage")
  })
}

test "a bad line stops the replay, and the match is shown as it stood" with scenarios {
  text = teams() + "\nlineup Owls 11 12 13 14 15 15\nlineup Hawks 1 2 3 4 5 6\n"
  expect run_on(text) == stopped_at(4, "15 is listed twice", waiting)
}

test "input that isn't a scorebook" with scenarios {
  with_tool(() => {
    missing = `both teams have to be listed first, as in "team Hawks 1 2 3 4 5 6 7 9"`
    expect run_command("", input: "")
      == CommandResult { exit_code: 1, stderr: "scorebook: {missing}\n" }

    scenarios.write_file("binary", [u8(255)])
    expect run_command("binary")
      == CommandResult { exit_code: 1, stderr: "scorebook: line 1: the line isn't UTF-8\n" }
    expect run_command("x")
      == CommandResult { exit_code: 2, stderr: "scorebook: \"x\": no such file or folder\n" }
  })
}

test "a reader that goes away ends the tool with 141" with scenarios {
  with_tool(() => {
    process = start_command("match")
    process.close_output()
    expect process.wait_for_exit(1m) == 141
  })
}

// Changes one byte of the example, or cuts it off there.
test "a damaged scorebook is shown or refused" (position: u16, new_byte: u8?) with scenarios {
  var input = copy example
  index = Int(position) % input.size
  if new_byte is some(byte) { input[index] = byte } else { input.truncate(index) }
  with_tool(() => {
    scenarios.write_file("damaged", input)
    run = run_command("damaged")
    if run.exit_code == 0 {
      expect run.stdout.starts_with("Sets: ") and run.stderr == ""
    } else {
      expect run.exit_code == 1 and run.stderr.starts_with("scorebook: ")
    }
  })
}

test "--sheet prints the score sheet instead of the report" with scenarios {
  with_tool(() => {
    scenarios.write_file("match.txt", example)
    expect run_command("--sheet match.txt")
      == CommandResult { stdout: saved_page("sheet_of_example") }
  })
}

test "after a bad line, --sheet shows the sheet as it stood" with scenarios {
  text = started(hawks: 10, liberos: "9 10", serving: "Owls")
    + "rally Owls, rally Owls, sub Hawks 7 for 3, rally Hawks, sub Hawks 3 for 4, rally Hawks"
  reason = "3 may only return to her original place in the order, which 7 holds"
  expect run_on(text, "--sheet") == stopped_at(10, reason, saved_page("sheet_before_wrong_place"))
}

test "until both teams are listed, --sheet changes nothing" with scenarios {
  text = each("", "team Hawks 1 2 3 4 5 6\nrally Hawks\n")
  expect run_on(text, "--sheet") == run_on(text)
}

test "a team of five is refused" with scenarios {
  stderr = "scorebook: line 2: a team needs at least six players\n"
  expect run_on("team Owls 11 12 13 14 15 16\nteam Hawks 1 2 3 4 5\n")
    == CommandResult { exit_code: 1, stderr }
}
