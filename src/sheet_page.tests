import ./helpers { saved_page, sheet_after, started }

test "before any set, the sheet lists the rosters by rising number" {
  page = sheet_after("team Hawks 12 3 10 2 1 7, team Owls 11 12 13 14 15 16")
  expect page.contains("  7: sets 0, rallies 0, serves 0\n  10: sets 0, rallies 0, serves 0\n")
  expect page == saved_page("sheet_before_any_set")
}

test "a row names everyone substituted into it, and each new server" {
  text = started(hawks: 10, liberos: "9 10") + """
    rally Hawks
    sub Hawks 7 for 1, rally Hawks
    libero Hawks 9 for 7, rally Hawks
    libero Hawks out, sub Hawks 1 for 7, rally Hawks
    libero Hawks 10 for 1, libero Hawks out, timeout Owls, rally Hawks, rally Owls, rally Hawks
    sub Hawks 8 for 2, rally Owls
    """
  page = sheet_after(text)
  expect page.contains("I   1/7/1: #1 1 #7 2 #9L 3 #1 4 5 x\n")
  expect page == saved_page("sheet_with_new_servers")
}

test "a team's name can't control the terminal" {
  team = "A\u{1b}[2J 1 2 3 4 5 6"
  text = "team {team}, team B 1 2 3 4 5 6, lineup {team}, lineup B 1 2 3 4 5 6, serve B"
  page = sheet_after(text)
  expect page.contains("Set 1, A\u{fffd}[2J, received first\n") and not page.contains("\u{1b}")
}

test "changes are listed by kind, and a libero's spells in order" {
  text = started(hawks: 10, liberos: "9 10", serving: "Owls") + """
    libero Hawks 9 for 5, rally Owls, rally Hawks, libero Hawks out
    libero Hawks 9 for 1, rally Hawks
    libero Hawks 10 for 9, rally Owls, timeout Hawks, sub Hawks 7 for 3
    libero Hawks 10 for 2, rally Owls
    """
  page = sheet_after(text)
  expect page.contains("Sub 7 for 3 at 2-2\n  Timeout at 2-2\n  Libero 9 for 5 from 0-0 to 1-1\n")
  expect page == saved_page("sheet_with_libero_spells")
}

test "a finished match has every set, and totals for them all" {
  first_set = started(hawks: 10, liberos: "9 10")
    + "libero Hawks 9 for 5, "
    + "rally Hawks, rally Hawks, rally Owls, sub Owls 17 for 12, rally Owls, rally Hawks"
  second_set = """
    lineup Hawks 1 2 3 4 5 6, lineup Hawks 9 7 5 4 3 2 libero 1
    lineup Owls 16 11 12 13 14 15 libero 17
    serve Owls, libero Owls 17 for 15, rally Owls, rally Hawks, rally Hawks, rally Hawks
    """
  page = sheet_after("sets 3/3 3 2, {first_set}, {second_set}")
  expect page.contains("Set 1, Hawks, served first") and page.contains("Set 2, Owls, served first")
  expect page.contains("  9: sets 2, rallies 9, serves 0\n")
  expect page == saved_page("sheet_of_finished_match")
}

test "between sets, a row shows each of its turns of service" {
  text = "sets 6 6 6, team Hawks 1 2 3 4 5 6, team Owls 1 2 3 4 5 6, "
    + "lineup Hawks 1 2 3 4 5 6, lineup Owls 6 5 4 3 2 1, serve Hawks, "
    + "rally Owls, rally Hawks, ".repeat(7)
    + "rally Hawks, rally Hawks, lineup Hawks 2 3 4 5 6 1"
  page = sheet_after(text)
  expect page.contains("II  2: (1) #2 x (7) #2 8 9\n")
  expect page == saved_page("sheet_between_sets")
}
