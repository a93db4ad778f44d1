// Scorebooks with libero lines, run through the real main.
import server/scenarios { CommandResult, run_command }
import ./main

fn expect_run(args: Str, input: Str, expected: CommandResult) {
  scenarios.run(main.main, autostart: false, () => {
    expect run_command(args, input: input) == expected
  })
}

test "libero out may follow a set's last rally, and isn't on the sheet" with scenarios {
  input = """
    sets 2/2 2 2
    team Hawks 1 2 3 4 5 6 7 8 9
    team Owls 11 12 13 14 15 16 17
    lineup Hawks 1 2 3 4 5 6 libero 9
    lineup Owls 11 12 13 14 15 16
    serve Hawks
    libero Hawks 9 for 5
    rally Hawks
    rally Owls
    rally Hawks
    libero Hawks out
    lineup Hawks 1 2 3 4 5 6 libero 9
    lineup Owls 11 12 13 14 15 16
    serve Owls
    rally Hawks
    """
  expected = """
    Sets: Hawks 1, Owls 0
    Set 1: Hawks 2, Owls 1
    Set 2: Hawks 1, Owls 0 (playing to 2)
    Next server: Hawks 2

    Set 1, Hawks, served first
      I   1: #1 1 x
      II  2: (2)
      III 3:
      IV  4:
      V   5:
      VI  6:
      Libero 9 for 5 from 0-0 to 2-1

    Set 1, Owls, received first
      I   11:
      II  12: (1) #12 x
      III 13:
      IV  14:
      V   15:
      VI  16:

    Set 2, Hawks, received first
      I   1:
      II  2: (1)
      III 3:
      IV  4:
      V   5:
      VI  6:

    Set 2, Owls, served first
      I   11: #11 x
      II  12:
      III 13:
      IV  14:
      V   15:
      VI  16:

    Players, Hawks
      1: sets 2, rallies 4, serves 2
      2: sets 2, rallies 4, serves 0
      3: sets 2, rallies 4, serves 0
      4: sets 2, rallies 4, serves 0
      5: sets 1, rallies 1, serves 0
      6: sets 2, rallies 4, serves 0
      7: sets 0, rallies 0, serves 0
      8: sets 0, rallies 0, serves 0
      9: sets 1, rallies 3, serves 0

    Players, Owls
      11: sets 2, rallies 4, serves 1
      12: sets 2, rallies 4, serves 1
      13: sets 2, rallies 4, serves 0
      14: sets 2, rallies 4, serves 0
      15: sets 2, rallies 4, serves 0
      16: sets 2, rallies 4, serves 0
      17: sets 0, rallies 0, serves 0

    """
  expect_run("--sheet", input, CommandResult { stdout: expected })
}

test "libero out may follow the match's last rally" with scenarios {
  input = """
    sets 2/2
    team Hawks 1 2 3 4 5 6 7 8 9
    team Owls 11 12 13 14 15 16 17
    lineup Hawks 1 2 3 4 5 6 libero 9
    lineup Owls 11 12 13 14 15 16
    serve Hawks
    libero Hawks 9 for 5
    rally Hawks
    rally Owls
    rally Hawks
    libero Hawks out
    """
  expected = """
    Sets: Hawks 1, Owls 0
    Set 1: Hawks 2, Owls 1
    Match won by Hawks

    """
  expect_run("", input, CommandResult { stdout: expected })
}

test "after a set, libero out may follow a lineup, but is accepted only once" with scenarios {
  input = """
    sets 2/2 2 2
    team Hawks 1 2 3 4 5 6 7 8 9
    team Owls 11 12 13 14 15 16 17
    lineup Hawks 1 2 3 4 5 6 libero 9
    lineup Owls 11 12 13 14 15 16
    serve Hawks
    libero Hawks 9 for 5
    rally Hawks
    rally Owls
    rally Hawks
    lineup Hawks 1 2 3 4 5 6 libero 9
    libero Hawks out
    libero Hawks out
    """
  expected = """
    Before line 13:
    Sets: Hawks 1, Owls 0
    Set 1: Hawks 2, Owls 1
    Set 2 is waiting for a lineup from Owls

    """
  reason = "no set is being played: each starts with both lineups and the first serve"
  stderr = "scorebook: line 13: {reason}\n"
  expect_run("", input, CommandResult { exit_code: 1, stdout: expected, stderr })
}

test "with no substitutions left, the libero isn't given as the reason" with scenarios {
  input = """
    substitutions 1
    team Hawks 1 2 3 4 5 6 7 8 9
    team Owls 11 12 13 14 15 16 17
    lineup Hawks 1 2 3 4 5 6 libero 9
    lineup Owls 11 12 13 14 15 16
    serve Hawks
    sub Hawks 8 for 3
    libero Hawks 9 for 6
    sub Hawks 7 for 6
    """
  expected = """
    Before line 9:
    Sets: Hawks 0, Owls 0
    Set 1: Hawks 0, Owls 0 (playing to 25)
    Next server: Hawks 1

    Hawks, serving
      +----- net -----+
      |  4    8    2  |
      |  5    9L   1  |
      +---------------+
      Libero 9 is in for 6
      Timeouts left: 2
      Substitutions left: 0
      Substitutions made: 8 for 3
      Changes allowed:
        libero 9 for 1 or 5
        libero out

    Owls, receiving, then 12 serves
      +----- net -----+
      | 14   13   12  |
      | 15   16   11  |
      +---------------+
      Timeouts left: 2
      Substitutions left: 1
      Changes allowed:
        sub 17 for 11, 12, 13, 14, 15 or 16

    """
  stderr = "scorebook: line 9: the team has no substitutions left in this set\n"
  expect_run("", input, CommandResult { exit_code: 1, stdout: expected, stderr })
}

test "a libero line for the waiting player says how to bring her back" with scenarios {
  input = """
    team Hawks 1 2 3 4 5 6 7 8 9
    team Owls 11 12 13 14 15 16 17
    lineup Hawks 1 2 3 4 5 6 libero 9
    lineup Owls 11 12 13 14 15 16
    serve Hawks
    libero Hawks 9 for 6
    rally Hawks
    libero Hawks 6 for 9
    """
  expected = """
    Before line 8:
    Sets: Hawks 0, Owls 0
    Set 1: Hawks 1, Owls 0 (playing to 25)
    Next server: Hawks 1

    Hawks, serving
      +----- net -----+
      |  4    3    2  |
      |  5    9L   1  |
      +---------------+
      Libero 9 is in for 6
      Timeouts left: 2
      Substitutions left: 18
      Changes allowed:
        sub 7 for 1, 2, 3, 4 or 5
        sub 8 for 1, 2, 3, 4 or 5
        libero 9 for 1 or 5
        libero out

    Owls, receiving, then 12 serves
      +----- net -----+
      | 14   13   12  |
      | 15   16   11  |
      +---------------+
      Timeouts left: 2
      Substitutions left: 18
      Changes allowed:
        sub 17 for 11, 12, 13, 14, 15 or 16

    """
  reason = `the libero is in for 6: to bring 6 back, enter "libero TEAM out"`
  stderr = "scorebook: line 8: {reason}\n"
  expect_run("", input, CommandResult { exit_code: 1, stdout: expected, stderr })
}
