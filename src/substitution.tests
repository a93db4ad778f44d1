// Who may be substituted for whom, the league's limit, and strict pairs.
import server/scenarios
import ./helpers { complaint, run_on, saved_page, started, stopped_at }

test "a substitution takes a player from the bench, for one on court" {
  var court = court_with([1, 2, 3, 4, 5, 6])
  expect court.sub(11, 1) fails :not_on_roster(11)
  expect court.sub(2, 1) fails :already_on_court(2)
  expect court.sub(1, 1) fails :already_on_court(1)
  expect court.sub(7, 8) fails :not_on_court(8)
}

test "a returning player follows her place as it rotates" {
  var court = court_with([1, 2, 3, 4, 5, 6])
  court.sub(7, 3)
  court.rotate()
  court.sub(8, 7)
  expect court.players() == [2, 8, 4, 5, 6, 1]
  expect court.sub(3, 4) fails :wrong_place(3, 8)
  expect court.sub(7, 4) fails :wrong_place(7, 8)
  court.sub(3, 8)
  expect court.players() == [2, 3, 4, 5, 6, 1]
}

test "the nineteenth substitution is refused, unless the league has no limit" {
  var court = court_with([1, 2, 3, 4, 5, 6])
  for _ in 0..9 {
    court.sub(7, 3)
    court.sub(3, 7)
  }

  expect court.sub(7, 3) fails :no_substitutions_left
  court.sub(7, 3, League { substitutions: none })
}

test "a strict pair swaps out once, and back once" {
  league = League { pairs: :strict }
  var court = court_with([1, 2, 3, 4, 5, 6])
  court.sub(7, 3, league)
  expect court.sub(8, 7, league) fails :only_starter_returns(3, 7)
  court.sub(3, 7, league)
  expect court.sub(each(7, 8), 3, league) fails :pair_is_finished(3)
  expect court.sub(7, 4, league) fails :wrong_place(7, 3)
  court.sub(8, 4, league)
}

test "a finished strict pair takes no third player, and is offered none" with scenarios {
  text = "pairs strict, substitutions 6, {started()}"
    + "sub Hawks 7 for 3, rally Owls, sub Hawks 3 for 7, rally Hawks, sub Hawks 8 for 3"
  run = run_on(text)
  expect run.stdout.contains("sub 8 for 1, 2, 4, 5 or 6\n")
  reason = "3 has been out and come back, which ends her pair"
  expect run == stopped_at(12, reason, saved_page("before_sub_in_finished_pair"))
}

test "a refused substitution names the right players" {
  text = "pairs strict, {started(hawks: 10, liberos: "8 9")}"
    + "sub Hawks 7 for 3, libero Hawks 9 for 6, "
  expect complaint(text, "sub Hawks 11 for 1") == "11 isn't on the team's roster"
  expect complaint(text, "sub Hawks 3 for 11") == "11 isn't on court"
  expect complaint(text, "sub Hawks 2 for 1") == "2 is already on court"
  expect complaint(text, "sub Hawks 8 for 1") == "8 is a libero, and can't be in a substitution"
  expect complaint(text, "sub Hawks 3 for 6")
    == "3 may only return to her original place in the order, which 7 holds"
  expect complaint(text, "sub Hawks 3 for 1")
    == "3 may only return to her original place in the order, which 7 holds"
  expect complaint(text, "sub Hawks 10 for 7") == "only 3 may come in for 7"
  expect complaint(text + "sub Hawks 3 for 7", "sub Hawks 7 for 3")
    == "3 has been out and come back, which ends her pair"
  expect complaint("substitutions 1, {text}", "sub Hawks 3 for 7")
    == "the team has no substitutions left in this set"
}
