// These tests run the real main on a simulated machine.
import server/scenarios { CommandResult, run_command, start_command }

const example: [u8] = embed "../examples/match.txt"
const teams = "team Hawks 1 2 3 4 5 6\nteam Owls 1 2 3 4 5 6\n"
const waiting = "Sets: Hawks 0, Owls 0\nSet 1 is waiting for a lineup from Hawks and Owls\n"

fn with_tool(scene: fn()) {
  scenarios.run(main, autostart: false, files: [("match", teams)], scene)
}

test "the scorebook comes from a file or from standard input" with scenarios {
  with_tool(() => {
    expect run_command("match") == CommandResult { stdout: waiting }
    expect run_command("", input: teams) == CommandResult { stdout: waiting }
    expect run_command("-", input: teams) == CommandResult { stdout: waiting }
    expect run_command("--help").stdout.contains("usage")
  })
}

test "a file from Notepad is read" with scenarios {
  input = "\u{feff}" + teams.replace("\n", "\r\n").trim_end()
  with_tool(() => {
    expect run_command("", input: input) == CommandResult { stdout: waiting }
  })
}

test "a bad line stops the replay, and the match is shown as it stood" with scenarios {
  with_tool(() => {
    input = teams + "\nlineup Owls 1 2 3 4 5 5\nlineup Hawks 1 2 3 4 5 6\n"
    expect run_command("", input: input) == CommandResult {
      exit_code: 1,
      stdout: "Before line 4:\n" + waiting,
      stderr: "scorebook: line 4: 5 is listed twice\n",
    }
  })
}

test "input that isn't a scorebook" with scenarios {
  with_tool(() => {
    missing = `both teams have to be listed first, as in "team Hawks 1 2 3 4 5 6 7 9"`
    expect run_command("", input: "")
      == CommandResult { exit_code: 1, stderr: "scorebook: {missing}\n" }

    scenarios.write_file("binary", [u8(255)])
    expect run_command("binary")
      == CommandResult { exit_code: 1, stderr: "scorebook: line 1: the line isn't UTF-8\n" }
    expect run_command("x")
      == CommandResult { exit_code: 2, stderr: "scorebook: \"x\": no such file or folder\n" }
  })
}

test "a reader that goes away ends the tool with 141" with scenarios {
  with_tool(() => {
    process = start_command("match")
    process.close_output()
    expect process.wait_for_exit(1m) == 141
  })
}

// Changes one byte of the example, or cuts it off there.
test "a damaged scorebook is shown or refused" (position: u16, new_byte: u8?) with scenarios {
  var input = copy example
  index = Int(position) % input.size
  if new_byte is some(byte) { input[index] = byte } else { input.truncate(index) }
  with_tool(() => {
    scenarios.write_file("damaged", input)
    run = run_command("damaged")
    if run.exit_code == 0 {
      expect run.stdout.starts_with("Sets: ") and run.stderr == ""
    } else {
      expect run.exit_code == 1 and run.stderr.starts_with("scorebook: ")
    }
  })
}

test "a comment that ends with a lone CR doesn't swallow the next line" with scenarios {
  with_tool(() => {
    expect run_command("", input: teams + "# Set 1\rlineup Owls 1 2 3 4 5 6\n") == CommandResult {
      exit_code: 1,
      stdout: "Before line 3:\n" + waiting,
      stderr: "scorebook: line 3: this is several lines in one: end each with a plain line break\n",
    }
  })
}
