// Scorebooks with injuries, run through the real main.
import server/scenarios
import ./helpers { lineups, printed, run_on, saved_page, started, stopped_at }

test "injuries are accepted with no substitutions left, and reported in order" with scenarios {
  text = "substitutions 1, {started(hawks: 10)}rally Hawks, sub Hawks 7 for 2, rally Owls, "
    + "injury Hawks 8 for 3, rally Hawks, injury Hawks 10 for 5"
  page = printed(text)
  expect page.contains("Substitutions left: 0\n") and page.contains("Injuries: 8 for 3, 10 for 5\n")
  expect page == saved_page("two_injuries")
}

test "with strict pairs, a place that had an injury is offered no substitution" with scenarios {
  text = "substitutions 6, pairs strict, {started(hawks: 10)}"
    + "sub Hawks 7 for 3, rally Hawks, injury Hawks 8 for 7, injury Owls 17 for 12"
  page = printed(text)
  expect page.contains("sub 10 for 1, 2, 4, 5 or 6\n") and not page.contains("sub 3 for")
  expect page == saved_page("injury_with_strict_pairs")
}

test "with open pairs, a replacement is substituted like anyone else" with scenarios {
  text = "substitutions 12, {started(hawks: 10)}"
    + "injury Hawks 7 for 6, sub Hawks 8 for 7, libero Hawks 9 for 8, rally Hawks"
  page = printed(text)
  expect page.contains("Substitutions made: 8 for 7\n  Injuries: 7 for 6\n")
  expect page == saved_page("injury_with_open_pairs")
}

test "a hurt player can't be substituted back in" with scenarios {
  text = started(hawks: 10) + "injury Hawks 8 for 3, rally Hawks, sub Hawks 3 for 8"
  reason = "3 was hurt, and can't come in again in this set"
  expect run_on(text) == stopped_at(8, reason, saved_page("before_hurt_player_returns"))
}

test "a libero can't be the hurt player" with scenarios {
  text = started(hawks: 10) + "libero Hawks 9 for 6, rally Hawks, injury Hawks 8 for 9"
  reason = "9 is a libero, and can't be in an injury entry"
  expect run_on(text) == stopped_at(8, reason, saved_page("before_hurt_libero"))
}

test "the sheet lists injuries between substitutions and timeouts" with scenarios {
  text = started(hawks: 10)
    + "rally Hawks, timeout Hawks, injury Hawks 8 for 1, rally Hawks, sub Hawks 7 for 3, "
    + "rally Owls, injury Owls 17 for 14, injury Hawks 10 for 6, libero Hawks 9 for 10, rally Hawks"
  page = printed(text, "--sheet")
  expect page.contains("Sub 7 for 3 at 2-0\n  Injury 8 for 1 at 1-0\n")
  expect page.contains("Injury 10 for 6 at 2-1\n  Timeout at 1-0\n")
  expect page == saved_page("sheet_with_injuries")
}

test "a hurt player may play in the next set" with scenarios {
  text = "sets 2 2 2, substitutions 0, {started(hawks: 10)}"
    + "rally Hawks, injury Hawks 8 for 3, rally Hawks, {lineups()}serve Hawks, rally Owls"
  page = printed(text, "--sheet")
  expect page.contains("  3: sets 2, rallies 2, serves 0\n")
  expect page == saved_page("sheet_with_hurt_player_back")
}

test "a refused injury leaves no trace on the sheet" with scenarios {
  text = "pairs strict, {started(hawks: 10)}"
    + "injury Hawks 7 for 3, rally Hawks, injury Hawks 8 for 7, injury Hawks 3 for 8"
  run = run_on(text, "--sheet")
  expect run.stdout.contains("III 3/7/8:\n") and not run.stdout.contains("3 for 8")
  reason = "3 was hurt, and can't come in again in this set"
  expect run == stopped_at(10, reason, saved_page("sheet_before_refused_injury"))
}
