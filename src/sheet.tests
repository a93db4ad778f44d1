import ./helpers { sheet_after }

test "before any set, the sheet lists the rosters by rising number" {
  text = """
    team Hawks 12 3 10 2 1 7
    team Owls 11 12 13 14 15 16
    """
  expect sheet_after(text) == """
    Sets: Hawks 0, Owls 0
    Set 1 is waiting for a lineup from Hawks and Owls

    Players, Hawks
      1: sets 0, rallies 0, serves 0
      2: sets 0, rallies 0, serves 0
      3: sets 0, rallies 0, serves 0
      7: sets 0, rallies 0, serves 0
      10: sets 0, rallies 0, serves 0
      12: sets 0, rallies 0, serves 0

    Players, Owls
      11: sets 0, rallies 0, serves 0
      12: sets 0, rallies 0, serves 0
      13: sets 0, rallies 0, serves 0
      14: sets 0, rallies 0, serves 0
      15: sets 0, rallies 0, serves 0
      16: sets 0, rallies 0, serves 0

    """
}

test "a row names everyone substituted into it, and each new server" {
  text = """
    team Hawks 1 2 3 4 5 6 7 8 9 10
    team Owls 11 12 13 14 15 16 17
    lineup Hawks 1 2 3 4 5 6 libero 9 10
    lineup Owls 11 12 13 14 15 16
    serve Hawks
    rally Hawks
    sub Hawks 7 for 1
    rally Hawks
    libero Hawks 9 for 7
    rally Hawks
    libero Hawks out
    sub Hawks 1 for 7
    rally Hawks
    libero Hawks 10 for 1
    libero Hawks out
    timeout Owls
    rally Hawks
    rally Owls
    rally Hawks
    sub Hawks 8 for 2
    rally Owls
    """
  expect sheet_after(text) == """
    Sets: Hawks 0, Owls 0
    Set 1: Hawks 6, Owls 2 (playing to 25)
    Next server: Owls 13

    Set 1, Hawks, served first
      I   1/7/1: #1 1 #7 2 #9L 3 #1 4 5 x
      II  2/8: (6) #8 x
      III 3:
      IV  4:
      V   5:
      VI  6:
      Sub 7 for 1 at 1-0
      Sub 1 for 7 at 3-0
      Sub 8 for 2 at 6-1
      Libero 9 for 7 from 2-0 to 3-0
      Libero 10 for 1 from 4-0 to 4-0

    Set 1, Owls, received first
      I   11:
      II  12: (1) #12 x
      III 13: (2)
      IV  14:
      V   15:
      VI  16:
      Timeout at 0-4

    Players, Hawks
      1: sets 1, rallies 6, serves 4
      2: sets 1, rallies 7, serves 0
      3: sets 1, rallies 8, serves 0
      4: sets 1, rallies 8, serves 0
      5: sets 1, rallies 8, serves 0
      6: sets 1, rallies 8, serves 0
      7: sets 1, rallies 1, serves 1
      8: sets 1, rallies 1, serves 1
      9: sets 1, rallies 1, serves 1
      10: sets 0, rallies 0, serves 0

    Players, Owls
      11: sets 1, rallies 8, serves 0
      12: sets 1, rallies 8, serves 1
      13: sets 1, rallies 8, serves 0
      14: sets 1, rallies 8, serves 0
      15: sets 1, rallies 8, serves 0
      16: sets 1, rallies 8, serves 0
      17: sets 0, rallies 0, serves 0

    """
}

test "a team's name can't control the terminal" {
  team = "A\u{1b}[2J 1 2 3 4 5 6"
  page =
    sheet_after("team {team}\nteam B 1 2 3 4 5 6\nlineup {team}\nlineup B 1 2 3 4 5 6\nserve B")
  expect page.contains("Set 1, A\u{fffd}[2J, received first\n") and not page.contains("\u{1b}")
}

test "changes are listed by kind, and a libero's spells in order" {
  text = """
    team Hawks 1 2 3 4 5 6 7 8 9 10
    team Owls 11 12 13 14 15 16 17
    lineup Hawks 1 2 3 4 5 6 libero 9 10
    lineup Owls 11 12 13 14 15 16
    serve Owls
    libero Hawks 9 for 5
    rally Owls
    rally Hawks
    libero Hawks out
    libero Hawks 9 for 1
    rally Hawks
    libero Hawks 10 for 9
    rally Owls
    timeout Hawks
    sub Hawks 7 for 3
    libero Hawks 10 for 2
    rally Owls
    """
  expect sheet_after(text) == """
    Sets: Hawks 0, Owls 0
    Set 1: Hawks 2, Owls 3 (playing to 25)
    Next server: Owls 12

    Set 1, Hawks, received first
      I   1:
      II  2: (1) #2 2 x
      III 3/7:
      IV  4:
      V   5:
      VI  6:
      Sub 7 for 3 at 2-2
      Timeout at 2-2
      Libero 9 for 5 from 0-0 to 1-1
      Libero 9 for 1 from 1-1 to 2-1
      Libero 10 for 1 from 2-1 to 2-2
      Libero 10 for 2 from 2-2

    Set 1, Owls, served first
      I   11: #11 1 x
      II  12: (2) #12 3
      III 13:
      IV  14:
      V   15:
      VI  16:

    Players, Hawks
      1: sets 1, rallies 3, serves 0
      2: sets 1, rallies 4, serves 2
      3: sets 1, rallies 4, serves 0
      4: sets 1, rallies 5, serves 0
      5: sets 1, rallies 3, serves 0
      6: sets 1, rallies 5, serves 0
      7: sets 1, rallies 1, serves 0
      8: sets 0, rallies 0, serves 0
      9: sets 1, rallies 3, serves 0
      10: sets 1, rallies 2, serves 0

    Players, Owls
      11: sets 1, rallies 5, serves 2
      12: sets 1, rallies 5, serves 1
      13: sets 1, rallies 5, serves 0
      14: sets 1, rallies 5, serves 0
      15: sets 1, rallies 5, serves 0
      16: sets 1, rallies 5, serves 0
      17: sets 0, rallies 0, serves 0

    """
}

test "a finished match has every set, and totals for them all" {
  text = """
    sets 3/3 3 2
    team Hawks 1 2 3 4 5 6 7 8 9 10
    team Owls 11 12 13 14 15 16 17
    lineup Hawks 1 2 3 4 5 6 libero 9 10
    lineup Owls 11 12 13 14 15 16
    serve Hawks
    libero Hawks 9 for 5
    rally Hawks
    rally Hawks
    rally Owls
    sub Owls 17 for 12
    rally Owls
    rally Hawks
    lineup Hawks 1 2 3 4 5 6
    lineup Hawks 9 7 5 4 3 2 libero 1
    lineup Owls 16 11 12 13 14 15 libero 17
    serve Owls
    libero Owls 17 for 15
    rally Owls
    rally Hawks
    rally Hawks
    rally Hawks
    """
  expect sheet_after(text) == """
    Sets: Hawks 2, Owls 0
    Set 1: Hawks 3, Owls 2
    Set 2: Hawks 3, Owls 1
    Match won by Hawks

    Set 1, Hawks, served first
      I   1: #1 1 2 x
      II  2: (3)
      III 3:
      IV  4:
      V   5:
      VI  6:
      Libero 9 for 5 from 0-0 to 3-2

    Set 1, Owls, received first
      I   11:
      II  12/17: (1) #17 2 x
      III 13:
      IV  14:
      V   15:
      VI  16:
      Sub 17 for 12 at 1-2

    Set 2, Hawks, received first
      I   9:
      II  7: (1) #7 2 3
      III 5:
      IV  4:
      V   3:
      VI  2:

    Set 2, Owls, served first
      I   16: #16 1 x
      II  11:
      III 12:
      IV  13:
      V   14:
      VI  15:
      Libero 17 for 15 from 0-0 to 1-3

    Players, Hawks
      1: sets 1, rallies 5, serves 3
      2: sets 2, rallies 9, serves 0
      3: sets 2, rallies 9, serves 0
      4: sets 2, rallies 9, serves 0
      5: sets 1, rallies 4, serves 0
      6: sets 1, rallies 5, serves 0
      7: sets 1, rallies 4, serves 2
      8: sets 0, rallies 0, serves 0
      9: sets 2, rallies 9, serves 0
      10: sets 0, rallies 0, serves 0

    Players, Owls
      11: sets 2, rallies 9, serves 0
      12: sets 2, rallies 7, serves 0
      13: sets 2, rallies 9, serves 0
      14: sets 2, rallies 9, serves 0
      15: sets 1, rallies 5, serves 0
      16: sets 2, rallies 9, serves 2
      17: sets 2, rallies 6, serves 2

    """
}

test "between sets, a row shows each of its turns of service" {
  text = """
    sets 6 6 6
    team Hawks 1 2 3 4 5 6
    team Owls 1 2 3 4 5 6
    lineup Hawks 1 2 3 4 5 6
    lineup Owls 6 5 4 3 2 1
    serve Hawks
    rally Owls
    rally Hawks
    rally Owls
    rally Hawks
    rally Owls
    rally Hawks
    rally Owls
    rally Hawks
    rally Owls
    rally Hawks
    rally Owls
    rally Hawks
    rally Owls
    rally Hawks
    rally Hawks
    rally Hawks
    lineup Hawks 2 3 4 5 6 1
    """
  expect sheet_after(text) == """
    Sets: Hawks 1, Owls 0
    Set 1: Hawks 9, Owls 7
    Set 2 is waiting for a lineup from Owls

    Set 1, Hawks, served first
      I   1: #1 x (6) #1 x
      II  2: (1) #2 x (7) #2 8 9
      III 3: (2) #3 x
      IV  4: (3) #4 x
      V   5: (4) #5 x
      VI  6: (5) #6 x

    Set 1, Owls, received first
      I   6: (6) #6 x
      II  5: (1) #5 x (7) #5 x
      III 4: (2) #4 x
      IV  3: (3) #3 x
      V   2: (4) #2 x
      VI  1: (5) #1 x

    Players, Hawks
      1: sets 1, rallies 16, serves 2
      2: sets 1, rallies 16, serves 3
      3: sets 1, rallies 16, serves 1
      4: sets 1, rallies 16, serves 1
      5: sets 1, rallies 16, serves 1
      6: sets 1, rallies 16, serves 1

    Players, Owls
      1: sets 1, rallies 16, serves 1
      2: sets 1, rallies 16, serves 1
      3: sets 1, rallies 16, serves 1
      4: sets 1, rallies 16, serves 1
      5: sets 1, rallies 16, serves 2
      6: sets 1, rallies 16, serves 1

    """
}
