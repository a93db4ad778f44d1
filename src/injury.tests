// Scorebooks with injuries, run through the real main.
import server/scenarios { CommandResult, run_command }
import ./main

fn expect_run(args: Str, input: Str, expected: CommandResult) {
  scenarios.run(main.main, autostart: false, () => {
    expect run_command(args, input: input) == expected
  })
}

test "injuries are accepted with no substitutions left, and reported in order" with scenarios {
  input = """
    substitutions 1
    team Hawks 1 2 3 4 5 6 7 8 9 10
    team Owls 11 12 13 14 15 16 17
    lineup Hawks 1 2 3 4 5 6 libero 9
    lineup Owls 11 12 13 14 15 16
    serve Hawks
    rally Hawks
    sub Hawks 7 for 2
    rally Owls
    injury Hawks 8 for 3
    rally Hawks
    injury Hawks 10 for 5
    """
  expected = """
    Sets: Hawks 0, Owls 0
    Set 1: Hawks 2, Owls 1 (playing to 25)
    Next server: Hawks 7

    Hawks, serving
      +----- net -----+
      | 10    4    8  |
      |  6    1    7  |
      +---------------+
      Timeouts left: 2
      Substitutions left: 0
      Substitutions made: 7 for 2
      Injuries: 8 for 3, 10 for 5
      Changes allowed:
        libero 9 for 1, 6 or 7

    Owls, receiving, then 13 serves
      +----- net -----+
      | 15   14   13  |
      | 16   11   12  |
      +---------------+
      Timeouts left: 2
      Substitutions left: 1
      Changes allowed:
        sub 17 for 11, 12, 13, 14, 15 or 16

    """
  expect_run("", input, CommandResult { stdout: expected })
}

test "with strict pairs, a place that had an injury is offered no substitution" with scenarios {
  input = """
    substitutions 6
    pairs strict
    team Hawks 1 2 3 4 5 6 7 8 9 10
    team Owls 11 12 13 14 15 16 17
    lineup Hawks 1 2 3 4 5 6 libero 9
    lineup Owls 11 12 13 14 15 16
    serve Hawks
    sub Hawks 7 for 3
    rally Hawks
    injury Hawks 8 for 7
    injury Owls 17 for 12
    """
  expected = """
    Sets: Hawks 0, Owls 0
    Set 1: Hawks 1, Owls 0 (playing to 25)
    Next server: Hawks 1

    Hawks, serving
      +----- net -----+
      |  4    8    2  |
      |  5    6    1  |
      +---------------+
      Timeouts left: 2
      Substitutions left: 5
      Substitutions made: 7 for 3
      Injuries: 8 for 7
      Changes allowed:
        sub 10 for 1, 2, 4, 5 or 6
        libero 9 for 1, 5 or 6

    Owls, receiving, then 17 serves
      +----- net -----+
      | 14   13   17  |
      | 15   16   11  |
      +---------------+
      Timeouts left: 2
      Substitutions left: 6
      Injuries: 17 for 12
      Changes allowed: none

    """
  expect_run("", input, CommandResult { stdout: expected })
}

test "with open pairs, a replacement is substituted like anyone else" with scenarios {
  input = """
    substitutions 12
    team Hawks 1 2 3 4 5 6 7 8 9 10
    team Owls 11 12 13 14 15 16 17
    lineup Hawks 1 2 3 4 5 6 libero 9
    lineup Owls 11 12 13 14 15 16
    serve Hawks
    injury Hawks 7 for 6
    sub Hawks 8 for 7
    libero Hawks 9 for 8
    rally Hawks
    """
  expected = """
    Sets: Hawks 0, Owls 0
    Set 1: Hawks 1, Owls 0 (playing to 25)
    Next server: Hawks 1

    Hawks, serving
      +----- net -----+
      |  4    3    2  |
      |  5    9L   1  |
      +---------------+
      Libero 9 is in for 8
      Timeouts left: 2
      Substitutions left: 11
      Substitutions made: 8 for 7
      Injuries: 7 for 6
      Changes allowed:
        sub 10 for 1, 2, 3, 4 or 5
        libero 9 for 1 or 5
        libero out

    Owls, receiving, then 12 serves
      +----- net -----+
      | 14   13   12  |
      | 15   16   11  |
      +---------------+
      Timeouts left: 2
      Substitutions left: 12
      Changes allowed:
        sub 17 for 11, 12, 13, 14, 15 or 16

    """
  expect_run("", input, CommandResult { stdout: expected })
}

test "a hurt player can't be substituted back in" with scenarios {
  input = """
    team Hawks 1 2 3 4 5 6 7 8 9 10
    team Owls 11 12 13 14 15 16 17
    lineup Hawks 1 2 3 4 5 6 libero 9
    lineup Owls 11 12 13 14 15 16
    serve Hawks
    injury Hawks 8 for 3
    rally Hawks
    sub Hawks 3 for 8
    """
  expected = """
    Before line 8:
    Sets: Hawks 0, Owls 0
    Set 1: Hawks 1, Owls 0 (playing to 25)
    Next server: Hawks 1

    Hawks, serving
      +----- net -----+
      |  4    8    2  |
      |  5    6    1  |
      +---------------+
      Timeouts left: 2
      Substitutions left: 18
      Injuries: 8 for 3
      Changes allowed:
        sub 7 for 1, 2, 4, 5, 6 or 8
        sub 10 for 1, 2, 4, 5, 6 or 8
        libero 9 for 1, 5 or 6

    Owls, receiving, then 12 serves
      +----- net -----+
      | 14   13   12  |
      | 15   16   11  |
      +---------------+
      Timeouts left: 2
      Substitutions left: 18
      Changes allowed:
        sub 17 for 11, 12, 13, 14, 15 or 16

    """
  stderr = "scorebook: line 8: 3 was hurt, and can't come in again in this set\n"
  expect_run("", input, CommandResult { exit_code: 1, stdout: expected, stderr })
}

test "a libero can't be the hurt player" with scenarios {
  input = """
    team Hawks 1 2 3 4 5 6 7 8 9 10
    team Owls 11 12 13 14 15 16 17
    lineup Hawks 1 2 3 4 5 6 libero 9
    lineup Owls 11 12 13 14 15 16
    serve Hawks
    libero Hawks 9 for 6
    rally Hawks
    injury Hawks 8 for 9
    """
  expected = """
    Before line 8:
    Sets: Hawks 0, Owls 0
    Set 1: Hawks 1, Owls 0 (playing to 25)
    Next server: Hawks 1

    Hawks, serving
      +----- net -----+
      |  4    3    2  |
      |  5    9L   1  |
      +---------------+
      Libero 9 is in for 6
      Timeouts left: 2
      Substitutions left: 18
      Changes allowed:
        sub 7 for 1, 2, 3, 4 or 5
        sub 8 for 1, 2, 3, 4 or 5
        sub 10 for 1, 2, 3, 4 or 5
        libero 9 for 1 or 5
        libero out

    Owls, receiving, then 12 serves
      +----- net -----+
      | 14   13   12  |
      | 15   16   11  |
      +---------------+
      Timeouts left: 2
      Substitutions left: 18
      Changes allowed:
        sub 17 for 11, 12, 13, 14, 15 or 16

    """
  stderr = "scorebook: line 8: 9 is a libero, and can't be in an injury entry\n"
  expect_run("", input, CommandResult { exit_code: 1, stdout: expected, stderr })
}
