// The rules for liberos, from a bare set up to the command. Their spells on the score sheet are in
// set_sheet.tests.
import server/scenarios
import ./game { game_of, home_injury, home_libero, home_sub, play_rallies }
import ./helpers {
  complaint, lineups, printed, report_after, run_on, saved_page, started, stopped_at,
}

// Coming in and going out.

test "liberos swap without using a substitution, and only one is on court" {
  var game = game_of(League { substitutions: 0 })
  game.record(home_libero(9, 6))
  game.record(home_libero(9, 5))
  expect game.courts.home.players() == [1, 2, 3, 4, 9, 6]
  game.record(home_libero(8, 9))
  expect game.courts.home.players() == [1, 2, 3, 4, 8, 6]
  game.record(home_libero(9, 6))
  expect game.courts.home.players() == [1, 2, 3, 4, 5, 9]
  expect game.record(home_libero(9, 9)) fails :already_on_court(9)
  expect game.record(home_libero(8, 6)) fails :not_on_court(6)
  expect game.record(home_libero(7, 5)) fails :not_a_libero(7)
  game.record(:libero_out(:home))
  expect game.courts.home.players() == [1, 2, 3, 4, 5, 6]
}

test "a libero is refused in the front row" {
  var game = game_of()
  outgoing: Player = each(2, 3, 4)
  expect game.record(home_libero(9, outgoing)) fails :libero_in_front_row(_)
}

test "a libero is refused for a player who has rotated to the front row" with scenarios {
  text = started() + "rally Owls, rally Hawks, libero Hawks 9 for 5"
  reason = "5 is in the front row, where a libero can't play"
  expect run_on(text) == stopped_at(8, reason, saved_page("before_libero_in_front_row"))
}

test "a refused libero entry names the right players" {
  expect complaint(started(), "libero Hawks 7 for 6") == "7 isn't a libero in this set"
  expect complaint(started(), "libero Hawks out") == "the team has no libero on court"
  expect complaint(started(), "libero Hawks 9 for 3")
    == "3 is in the front row, where a libero can't play"

  serving = started(serving: "Owls") + "rally Hawks, "
  expect complaint("libero-serves no, {serving}", "libero Hawks 9 for 2")
    == "a libero may not serve in this league"
  has_served = serving + "libero Hawks 9 for 2, rally Owls, rally Hawks"
  expect complaint(has_served, "libero Hawks 9 for 3")
    == "in this set a libero may only serve in the place that 2 holds"
}

// Serving.

test "a libero who may not serve can take position 1 once the serve is lost" {
  var game = game_of(League { libero_may_serve: false })
  expect game.record(home_libero(9, 1)) fails :libero_may_not_serve
  play_rallies(edit game, "a")
  game.record(home_libero(9, 1))
  play_rallies(edit game, "h")
  expect game.courts.home.players() == [2, 3, 4, 5, 6, 9]
}

test "a libero who may not serve is refused for the server" with scenarios {
  text = "libero-serves no, {started()}libero Hawks 9 for 1"
  reason = "a libero may not serve in this league"
  expect run_on(text) == stopped_at(7, reason, saved_page("before_libero_serves"))
}

test "a libero's first serve fixes the one place where she serves" {
  var game = game_of()
  game.record(home_libero(9, 1))
  game.record(:libero_out(:home))  // She hasn't served, so nothing is fixed yet.
  play_rallies(edit game, "ah")
  game.record(home_libero(9, 2))
  play_rallies(edit game, "ah")
  expect game.record(home_libero(each(8, 9), 3)) fails :libero_serves_elsewhere(2)
  play_rallies(edit game, "ah".repeat(5))
  game.record(home_libero(9, 2))
  expect game.next_server(:home) == 9
}

test "a libero who has served is refused for the next server" with scenarios {
  text = started() + "libero Hawks 9 for 1, rally Owls, rally Hawks, libero Hawks 9 for 2"
  reason = "in this set a libero may only serve in the place that 1 holds"
  expect run_on(text) == stopped_at(9, reason, saved_page("before_libero_serves_elsewhere"))
}

// The player who waits behind her.

test "neither a libero nor the player she replaced is in a substitution" {
  var game = game_of()
  game.record(home_libero(9, 6))
  expect game.record(home_sub(8, 3)) fails :libero_in_substitution(8)
  expect game.record(home_sub(7, 9)) fails :libero_in_substitution(9)
  expect game.record(home_sub(7, 6)) fails :replaced_by_libero(6)
  expect game.record(home_sub(6, 3)) fails :returns_by_libero_out(6)
}

test "neither a libero nor the player she replaced is in an injury" {
  var game = game_of()
  game.record(home_libero(9, 6))
  expect game.record(home_injury(8, 3)) fails :libero_in_injury(8)
  expect game.record(home_injury(7, 9)) fails :libero_in_injury(9)
  expect game.record(home_injury(7, 6)) fails :replaced_by_libero(6)
  expect game.record(home_injury(6, 3)) fails :returns_by_libero_out(6)
}

test "an entry that has the waiting player coming in says how to bring her back" {
  line = "{each("sub", "injury", "libero")} Hawks 6 for {each(9, 4, 6, 7, 8, 99)}"
  expect complaint(started(liberos: "8 9") + "libero Hawks 9 for 6", line)
    == `the libero is in for 6: to bring 6 back, enter "libero TEAM out"`
}

test "a libero line for the waiting player says how to bring her back" with scenarios {
  text = started() + "libero Hawks 9 for 6, rally Hawks, libero Hawks 6 for 9"
  reason = `the libero is in for 6: to bring 6 back, enter "libero TEAM out"`
  expect run_on(text) == stopped_at(8, reason, saved_page("before_waiting_player_returns"))
}

test "the libero has to go out first only if nothing else is wrong" {
  text = "pairs strict, {started()}sub Hawks 7 for 6, libero Hawks 9 for 7, "
  line = "{each("sub", "injury")} Hawks 6 for 7"
  expect complaint(text, line) == "the libero is in for 7, and has to go out first"
  expect complaint(text + "libero Hawks out", line) == "accepted"
  expect complaint(text, "sub Hawks 8 for 7") == "only 6 may come in for 7"
}

test "with no substitutions left, the libero isn't given as the reason" with scenarios {
  text = "substitutions 1, {started()}sub Hawks 8 for 3, libero Hawks 9 for 6, sub Hawks 7 for 6"
  reason = "the team has no substitutions left in this set"
  expect run_on(text) == stopped_at(9, reason, saved_page("before_sub_for_waiting_player"))
}

// Rotating off.

test "a libero leaves when she would rotate to the front row" {
  var game = game_of()
  game.record(home_libero(9, 6))
  play_rallies(edit game, "ah")
  expect game.courts.home.players() == [2, 3, 4, 5, 9, 1]
  play_rallies(edit game, "ah")
  expect game.courts.home.players() == [3, 4, 5, 6, 1, 2]

  // The scorer may write that down too, but only once.
  game.record(:libero_out(:home))
  expect game.courts.home.players() == [3, 4, 5, 6, 1, 2]
  expect game.record(:libero_out(:home)) fails :no_libero_on_court
}

test "a libero's leaving is shown until the next rally" {
  text = started() + "libero Hawks 9 for 5, rally Owls, rally Hawks, "
  expect report_after(text).contains("Libero 9 has just rotated off\n")
  expect not report_after(text + "rally Hawks").contains("rotated off")
}

test "after a libero rotates off, libero out is listed for as long as it's accepted" {
  text = started() + "libero Hawks 9 for 5, rally Owls, rally Hawks, "
  expect report_after(text + each("", "timeout Hawks", "sub Hawks 7 for 3"))
    .contains("  libero out\n")
  expect not report_after(text + each("libero Hawks out", "rally Hawks")).contains("libero out")
}

// Rotating off on a set's last rally.

// The Hawks win a set that's capped at 2, and its last rally rotates their libero off.
const won_as_she_leaves = "libero Hawks 9 for 5, rally Hawks, rally Owls, rally Hawks, "

test "libero out may follow a set's last rally, and isn't on the sheet" with scenarios {
  first_set = "sets 2/2 2 2, " + started() + won_as_she_leaves
  second_set = lineups() + "serve Owls, rally Hawks"
  page = printed(first_set + "libero Hawks out, " + second_set, "--sheet")
  expect page.contains("Libero 9 for 5 from 0-0 to 2-1\n") and page.count("Libero") == 1
  expect page == saved_page("sheet_with_late_libero_out")
}

test "libero out may follow the match's last rally" with scenarios {
  expect printed("sets 2/2, " + started() + won_as_she_leaves + "libero Hawks out")
    == "Sets: Hawks 1, Owls 0\nSet 1: Hawks 2, Owls 1\nMatch won by Hawks\n"
}

test "after a set, libero out may follow a lineup, but is accepted only once" with scenarios {
  text = "sets 2/2 2 2, {started()}{won_as_she_leaves}"
    + "lineup Hawks 1 2 3 4 5 6 libero 9, libero Hawks out, libero Hawks out"
  reason = "no set is being played: each starts with both lineups and the first serve"
  page = "Sets: Hawks 1, Owls 0\nSet 1: Hawks 2, Owls 1\nSet 2 is waiting for a lineup from Owls\n"
  expect run_on(text) == stopped_at(13, reason, page)
}

test "outside a set, libero out is refused unless the last rally took that team's libero off" {
  (later_sets, refused) = each(
    ("", "the match is over"),
    ("2", "no set is being played: each starts with both lineups and the first serve"),
  )
  begun = "sets 2 {later_sets}, " + started(serving: "Owls")
  stayed_on = begun + "libero Hawks 9 for 6, rally Hawks, rally Hawks"
  expect complaint(stayed_on, "libero Hawks out") == refused
  left_earlier = begun + "libero Hawks 9 for 5, rally Hawks, rally Hawks"
  expect complaint(left_earlier, "libero Hawks out") == refused

  left_last = "sets 1/1 {later_sets}, {started(serving: "Owls")}libero Hawks 9 for 5, rally Hawks, "
  expect complaint(left_last, "libero Hawks out") == "accepted"
  expect complaint(left_last, "libero Owls out") == refused
  expect complaint(left_last, "libero Hawks 9 for 6") == refused
  expect complaint(left_last + "libero Hawks out", "libero Hawks out") == refused
}

test "the next set's serve ends the chance to write libero out" {
  text = "sets 1/1 2, {started(serving: "Owls")}libero Hawks 9 for 5, rally Hawks, {lineups()}"
  expect complaint(text + "libero Hawks out", "serve Owls") == "accepted"
  expect complaint(text + "serve Owls", "libero Hawks out") == "the team has no libero on court"
}
