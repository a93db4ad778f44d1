// Scorebooks with injuries, run through the real main.
import server/scenarios { CommandResult, run_command }
import ./main

fn expect_run(args: Str, input: Str, expected: CommandResult) {
  scenarios.run(main.main, autostart: false, () => {
    expect run_command(args, input: input) == expected
  })
}

test "injuries are accepted with no substitutions left, and reported in order" with scenarios {
  input = """
    substitutions 1
    team Hawks 1 2 3 4 5 6 7 8 9 10
    team Owls 11 12 13 14 15 16 17
    lineup Hawks 1 2 3 4 5 6 libero 9
    lineup Owls 11 12 13 14 15 16
    serve Hawks
    rally Hawks
    sub Hawks 7 for 2
    rally Owls
    injury Hawks 8 for 3
    rally Hawks
    injury Hawks 10 for 5
    """
  expected = """
    Sets: Hawks 0, Owls 0
    Set 1: Hawks 2, Owls 1 (playing to 25)
    Next server: Hawks 7

    Hawks, serving
      +----- net -----+
      | 10    4    8  |
      |  6    1    7  |
      +---------------+
      Timeouts left: 2
      Substitutions left: 0
      Substitutions made: 7 for 2
      Injuries: 8 for 3, 10 for 5
      Changes allowed:
        libero 9 for 1, 6 or 7

    Owls, receiving, then 13 serves
      +----- net -----+
      | 15   14   13  |
      | 16   11   12  |
      +---------------+
      Timeouts left: 2
      Substitutions left: 1
      Changes allowed:
        sub 17 for 11, 12, 13, 14, 15 or 16

    """
  expect_run("", input, CommandResult { stdout: expected })
}

test "with strict pairs, a place that had an injury is offered no substitution" with scenarios {
  input = """
    substitutions 6
    pairs strict
    team Hawks 1 2 3 4 5 6 7 8 9 10
    team Owls 11 12 13 14 15 16 17
    lineup Hawks 1 2 3 4 5 6 libero 9
    lineup Owls 11 12 13 14 15 16
    serve Hawks
    sub Hawks 7 for 3
    rally Hawks
    injury Hawks 8 for 7
    injury Owls 17 for 12
    """
  expected = """
    Sets: Hawks 0, Owls 0
    Set 1: Hawks 1, Owls 0 (playing to 25)
    Next server: Hawks 1

    Hawks, serving
      +----- net -----+
      |  4    8    2  |
      |  5    6    1  |
      +---------------+
      Timeouts left: 2
      Substitutions left: 5
      Substitutions made: 7 for 3
      Injuries: 8 for 7
      Changes allowed:
        sub 10 for 1, 2, 4, 5 or 6
        libero 9 for 1, 5 or 6

    Owls, receiving, then 17 serves
      +----- net -----+
      | 14   13   17  |
      | 15   16   11  |
      +---------------+
      Timeouts left: 2
      Substitutions left: 6
      Injuries: 17 for 12
      Changes allowed: none

    """
  expect_run("", input, CommandResult { stdout: expected })
}

test "with open pairs, a replacement is substituted like anyone else" with scenarios {
  input = """
    substitutions 12
    team Hawks 1 2 3 4 5 6 7 8 9 10
    team Owls 11 12 13 14 15 16 17
    lineup Hawks 1 2 3 4 5 6 libero 9
    lineup Owls 11 12 13 14 15 16
    serve Hawks
    injury Hawks 7 for 6
    sub Hawks 8 for 7
    libero Hawks 9 for 8
    rally Hawks
    """
  expected = """
    Sets: Hawks 0, Owls 0
    Set 1: Hawks 1, Owls 0 (playing to 25)
    Next server: Hawks 1

    Hawks, serving
      +----- net -----+
      |  4    3    2  |
      |  5    9L   1  |
      +---------------+
      Libero 9 is in for 8
      Timeouts left: 2
      Substitutions left: 11
      Substitutions made: 8 for 7
      Injuries: 7 for 6
      Changes allowed:
        sub 10 for 1, 2, 3, 4 or 5
        libero 9 for 1 or 5
        libero out

    Owls, receiving, then 12 serves
      +----- net -----+
      | 14   13   12  |
      | 15   16   11  |
      +---------------+
      Timeouts left: 2
      Substitutions left: 12
      Changes allowed:
        sub 17 for 11, 12, 13, 14, 15 or 16

    """
  expect_run("", input, CommandResult { stdout: expected })
}

test "a hurt player can't be substituted back in" with scenarios {
  input = """
    team Hawks 1 2 3 4 5 6 7 8 9 10
    team Owls 11 12 13 14 15 16 17
    lineup Hawks 1 2 3 4 5 6 libero 9
    lineup Owls 11 12 13 14 15 16
    serve Hawks
    injury Hawks 8 for 3
    rally Hawks
    sub Hawks 3 for 8
    """
  expected = """
    Before line 8:
    Sets: Hawks 0, Owls 0
    Set 1: Hawks 1, Owls 0 (playing to 25)
    Next server: Hawks 1

    Hawks, serving
      +----- net -----+
      |  4    8    2  |
      |  5    6    1  |
      +---------------+
      Timeouts left: 2
      Substitutions left: 18
      Injuries: 8 for 3
      Changes allowed:
        sub 7 for 1, 2, 4, 5, 6 or 8
        sub 10 for 1, 2, 4, 5, 6 or 8
        libero 9 for 1, 5 or 6

    Owls, receiving, then 12 serves
      +----- net -----+
      | 14   13   12  |
      | 15   16   11  |
      +---------------+
      Timeouts left: 2
      Substitutions left: 18
      Changes allowed:
        sub 17 for 11, 12, 13, 14, 15 or 16

    """
  stderr = "scorebook: line 8: 3 was hurt, and can't come in again in this set\n"
  expect_run("", input, CommandResult { exit_code: 1, stdout: expected, stderr })
}

test "a libero can't be the hurt player" with scenarios {
  input = """
    team Hawks 1 2 3 4 5 6 7 8 9 10
    team Owls 11 12 13 14 15 16 17
    lineup Hawks 1 2 3 4 5 6 libero 9
    lineup Owls 11 12 13 14 15 16
    serve Hawks
    libero Hawks 9 for 6
    rally Hawks
    injury Hawks 8 for 9
    """
  expected = """
    Before line 8:
    Sets: Hawks 0, Owls 0
    Set 1: Hawks 1, Owls 0 (playing to 25)
    Next server: Hawks 1

    Hawks, serving
      +----- net -----+
      |  4    3    2  |
      |  5    9L   1  |
      +---------------+
      Libero 9 is in for 6
      Timeouts left: 2
      Substitutions left: 18
      Changes allowed:
        sub 7 for 1, 2, 3, 4 or 5
        sub 8 for 1, 2, 3, 4 or 5
        sub 10 for 1, 2, 3, 4 or 5
        libero 9 for 1 or 5
        libero out

    Owls, receiving, then 12 serves
      +----- net -----+
      | 14   13   12  |
      | 15   16   11  |
      +---------------+
      Timeouts left: 2
      Substitutions left: 18
      Changes allowed:
        sub 17 for 11, 12, 13, 14, 15 or 16

    """
  stderr = "scorebook: line 8: 9 is a libero, and can't be in an injury entry\n"
  expect_run("", input, CommandResult { exit_code: 1, stdout: expected, stderr })
}

test "the sheet lists injuries between substitutions and timeouts" with scenarios {
  input = """
    team Hawks 1 2 3 4 5 6 7 8 9 10
    team Owls 11 12 13 14 15 16 17
    lineup Hawks 1 2 3 4 5 6 libero 9
    lineup Owls 11 12 13 14 15 16
    serve Hawks
    rally Hawks
    timeout Hawks
    injury Hawks 8 for 1
    rally Hawks
    sub Hawks 7 for 3
    rally Owls
    injury Owls 17 for 14
    injury Hawks 10 for 6
    libero Hawks 9 for 10
    rally Hawks
    """
  expected = """
    Sets: Hawks 0, Owls 0
    Set 1: Hawks 3, Owls 1 (playing to 25)
    Next server: Hawks 2

    Set 1, Hawks, served first
      I   1/8: #1 1 #8 2 x
      II  2: (3)
      III 3/7:
      IV  4:
      V   5:
      VI  6/10:
      Sub 7 for 3 at 2-0
      Injury 8 for 1 at 1-0
      Injury 10 for 6 at 2-1
      Timeout at 1-0
      Libero 9 for 10 from 2-1

    Set 1, Owls, received first
      I   11:
      II  12: (1) #12 x
      III 13:
      IV  14/17:
      V   15:
      VI  16:
      Injury 17 for 14 at 1-2

    Players, Hawks
      1: sets 1, rallies 1, serves 1
      2: sets 1, rallies 4, serves 0
      3: sets 1, rallies 2, serves 0
      4: sets 1, rallies 4, serves 0
      5: sets 1, rallies 4, serves 0
      6: sets 1, rallies 3, serves 0
      7: sets 1, rallies 2, serves 0
      8: sets 1, rallies 3, serves 2
      9: sets 1, rallies 1, serves 0
      10: sets 0, rallies 0, serves 0

    Players, Owls
      11: sets 1, rallies 4, serves 0
      12: sets 1, rallies 4, serves 1
      13: sets 1, rallies 4, serves 0
      14: sets 1, rallies 3, serves 0
      15: sets 1, rallies 4, serves 0
      16: sets 1, rallies 4, serves 0
      17: sets 1, rallies 1, serves 0

    """
  expect_run("--sheet", input, CommandResult { stdout: expected })
}

test "a hurt player may play in the next set" with scenarios {
  input = """
    sets 2 2 2
    substitutions 0
    team Hawks 1 2 3 4 5 6 7 8 9 10
    team Owls 11 12 13 14 15 16 17
    lineup Hawks 1 2 3 4 5 6 libero 9
    lineup Owls 11 12 13 14 15 16
    serve Hawks
    rally Hawks
    injury Hawks 8 for 3
    rally Hawks
    lineup Hawks 1 2 3 4 5 6 libero 9
    lineup Owls 11 12 13 14 15 16
    serve Hawks
    rally Owls
    """
  expected = """
    Sets: Hawks 1, Owls 0
    Set 1: Hawks 2, Owls 0
    Set 2: Hawks 0, Owls 1 (playing to 2)
    Next server: Owls 12

    Set 1, Hawks, served first
      I   1: #1 1 2
      II  2:
      III 3/8:
      IV  4:
      V   5:
      VI  6:
      Injury 8 for 3 at 1-0

    Set 1, Owls, received first
      I   11:
      II  12:
      III 13:
      IV  14:
      V   15:
      VI  16:

    Set 2, Hawks, served first
      I   1: #1 x
      II  2:
      III 3:
      IV  4:
      V   5:
      VI  6:

    Set 2, Owls, received first
      I   11:
      II  12: (1)
      III 13:
      IV  14:
      V   15:
      VI  16:

    Players, Hawks
      1: sets 2, rallies 3, serves 3
      2: sets 2, rallies 3, serves 0
      3: sets 2, rallies 2, serves 0
      4: sets 2, rallies 3, serves 0
      5: sets 2, rallies 3, serves 0
      6: sets 2, rallies 3, serves 0
      7: sets 0, rallies 0, serves 0
      8: sets 1, rallies 1, serves 0
      9: sets 0, rallies 0, serves 0
      10: sets 0, rallies 0, serves 0

    Players, Owls
      11: sets 2, rallies 3, serves 0
      12: sets 2, rallies 3, serves 0
      13: sets 2, rallies 3, serves 0
      14: sets 2, rallies 3, serves 0
      15: sets 2, rallies 3, serves 0
      16: sets 2, rallies 3, serves 0
      17: sets 0, rallies 0, serves 0

    """
  expect_run("--sheet", input, CommandResult { stdout: expected })
}

test "a refused injury leaves no trace on the sheet" with scenarios {
  input = """
    pairs strict
    team Hawks 1 2 3 4 5 6 7 8 9 10
    team Owls 11 12 13 14 15 16 17
    lineup Hawks 1 2 3 4 5 6 libero 9
    lineup Owls 11 12 13 14 15 16
    serve Hawks
    injury Hawks 7 for 3
    rally Hawks
    injury Hawks 8 for 7
    injury Hawks 3 for 8
    """
  expected = """
    Before line 10:
    Sets: Hawks 0, Owls 0
    Set 1: Hawks 1, Owls 0 (playing to 25)
    Next server: Hawks 1

    Set 1, Hawks, served first
      I   1: #1 1
      II  2:
      III 3/7/8:
      IV  4:
      V   5:
      VI  6:
      Injury 7 for 3 at 0-0
      Injury 8 for 7 at 1-0

    Set 1, Owls, received first
      I   11:
      II  12:
      III 13:
      IV  14:
      V   15:
      VI  16:

    Players, Hawks
      1: sets 1, rallies 1, serves 1
      2: sets 1, rallies 1, serves 0
      3: sets 0, rallies 0, serves 0
      4: sets 1, rallies 1, serves 0
      5: sets 1, rallies 1, serves 0
      6: sets 1, rallies 1, serves 0
      7: sets 1, rallies 1, serves 0
      8: sets 0, rallies 0, serves 0
      9: sets 0, rallies 0, serves 0
      10: sets 0, rallies 0, serves 0

    Players, Owls
      11: sets 1, rallies 1, serves 0
      12: sets 1, rallies 1, serves 0
      13: sets 1, rallies 1, serves 0
      14: sets 1, rallies 1, serves 0
      15: sets 1, rallies 1, serves 0
      16: sets 1, rallies 1, serves 0
      17: sets 0, rallies 0, serves 0

    """
  stderr = "scorebook: line 10: 3 was hurt, and can't come in again in this set\n"
  expect_run("--sheet", input, CommandResult { exit_code: 1, stdout: expected, stderr })
}
