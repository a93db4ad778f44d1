import ./helpers { lineups, report_after, started, teams }

test "a set in play shows the courts, the servers and the changes allowed" {
  // The Hawks' roster is out of order, and the Owls have no bench.
  rosters = "team Hawks 1 2 3 4 5 6 8 7 9, team Owls 11 12 13 14 15 16"
  plays = "libero Hawks 9 for 1, rally Hawks, rally Owls, timeout Hawks, sub Hawks 7 for 3"
  expect report_after("sets 25/27, {rosters}, {lineups()}serve Hawks, {plays}") == """
    Sets: Hawks 0, Owls 0
    Set 1: Hawks 1, Owls 1 (playing to 25, capped at 27)
    Next server: Owls 12

    Hawks, receiving, then 2 serves
      +----- net -----+
      |  4    7    2  |
      |  5    6    9L |
      +---------------+
      Libero 9 is in for 1
      A libero may now serve only for 1
      Timeouts left: 1
      Substitutions left: 17
      Substitutions made: 7 for 3
      Changes allowed:
        sub 3 for 7
        sub 8 for 2, 4, 5, 6 or 7
        libero 9 for 5 or 6
        libero out

    Owls, serving
      +----- net -----+
      | 15   14   13  |
      | 16   11   12  |
      +---------------+
      Timeouts left: 2
      Substitutions left: 18
      Changes allowed: none

    """
}

test "a league may have no limit on substitutions" {
  expect report_after("substitutions unlimited, " + started())
    .contains("Substitutions left: no limit\n")
}

test "between sets, it says what's missing" {
  level = "Sets: Hawks 0, Owls 0\nSet 1 is waiting for"
  expect report_after(teams()) == "{level} a lineup from Hawks and Owls\n"
  expect report_after(teams() + "lineup Hawks 1 2 3 4 5 6 libero 9")
    == "{level} a lineup from Owls\n"
  expect report_after(teams() + lineups()) == "{level} the first serve\n"
}

test "a finished match shows each set and the outcome" {
  first = started() + "rally Owls, rally Owls, "
  expect report_after("sets 2, " + first)
    == "Sets: Hawks 0, Owls 1\nSet 1: Hawks 0, Owls 2\nMatch won by Owls\n"
  expect report_after("sets 2 1/1, " + first + lineups() + "serve Hawks, rally Hawks")
    == "Sets: Hawks 1, Owls 1\nSet 1: Hawks 0, Owls 2\nSet 2: Hawks 1, Owls 0\nMatch drawn\n"
}

test "a team's name can't control the terminal" {
  expect report_after("team A\u{1b}[2J 1 2 3 4 5 6, team B 1 2 3 4 5 6")
    .starts_with("Sets: A\u{fffd}[2J 0, B 0\n")
}
