// Scorebooks with libero lines, run through the real main.
import server/scenarios
import ./helpers { lineups, printed, run_on, saved_page, started, stopped_at }

// The Hawks win a set that's capped at 2, and its last rally rotates their libero off.
const won_as_she_leaves = "libero Hawks 9 for 5, rally Hawks, rally Owls, rally Hawks, "

test "libero out may follow a set's last rally, and isn't on the sheet" with scenarios {
  first_set = "sets 2/2 2 2, " + started() + won_as_she_leaves
  second_set = lineups() + "serve Owls, rally Hawks"
  page = printed(first_set + "libero Hawks out, " + second_set, "--sheet")
  expect page.contains("Libero 9 for 5 from 0-0 to 2-1\n") and page.count("Libero") == 1
  expect page == saved_page("sheet_with_late_libero_out")
}

test "libero out may follow the match's last rally" with scenarios {
  expect printed("sets 2/2, " + started() + won_as_she_leaves + "libero Hawks out")
    == "Sets: Hawks 1, Owls 0\nSet 1: Hawks 2, Owls 1\nMatch won by Hawks\n"
}

test "after a set, libero out may follow a lineup, but is accepted only once" with scenarios {
  text = "sets 2/2 2 2, {started()}{won_as_she_leaves}"
    + "lineup Hawks 1 2 3 4 5 6 libero 9, libero Hawks out, libero Hawks out"
  reason = "no set is being played: each starts with both lineups and the first serve"
  page = "Sets: Hawks 1, Owls 0\nSet 1: Hawks 2, Owls 1\nSet 2 is waiting for a lineup from Owls\n"
  expect run_on(text) == stopped_at(13, reason, page)
}

test "with no substitutions left, the libero isn't given as the reason" with scenarios {
  text = "substitutions 1, {started()}sub Hawks 8 for 3, libero Hawks 9 for 6, sub Hawks 7 for 6"
  reason = "the team has no substitutions left in this set"
  expect run_on(text) == stopped_at(9, reason, saved_page("before_sub_for_waiting_player"))
}

test "a libero line for the waiting player says how to bring her back" with scenarios {
  text = started() + "libero Hawks 9 for 6, rally Hawks, libero Hawks 6 for 9"
  reason = `the libero is in for 6: to bring 6 back, enter "libero TEAM out"`
  expect run_on(text) == stopped_at(8, reason, saved_page("before_waiting_player_returns"))
}

test "a libero is refused for a player who has rotated to the front row" with scenarios {
  text = started() + "rally Owls, rally Hawks, libero Hawks 9 for 5"
  reason = "5 is in the front row, where a libero can't play"
  expect run_on(text) == stopped_at(8, reason, saved_page("before_libero_in_front_row"))
}

test "a libero who may not serve is refused for the server" with scenarios {
  text = "libero-serves no, {started()}libero Hawks 9 for 1"
  reason = "a libero may not serve in this league"
  expect run_on(text) == stopped_at(7, reason, saved_page("before_libero_serves"))
}

test "a libero who has served is refused for the next server" with scenarios {
  text = started() + "libero Hawks 9 for 1, rally Owls, rally Hawks, libero Hawks 9 for 2"
  reason = "in this set a libero may only serve in the place that 1 holds"
  expect run_on(text) == stopped_at(9, reason, saved_page("before_libero_serves_elsewhere"))
}
