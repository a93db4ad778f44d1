// The rules for injuries, from the court up to the printed pages.
import server/scenarios
import ./game { game_of, home_injury, home_libero, play_rallies }
import ./helpers { complaint, lineups, printed, run_on, saved_page, started, stopped_at, teams }
import ./league { Count, SetLength }

// Who may replace whom.

test "a hurt player's replacement stands where she stood, and isn't a substitution" {
  var court = court_with([1, 2, 3, 4, 5, 6])
  court.injury(8, 3)
  expect court.players() == [1, 2, 8, 4, 5, 6]
  expect court.substitutions_left(League {}) == 18
  expect not court.is_unchanged()
}

test "an injury takes a player from the bench, for one on court" {
  var court = court_with([1, 2, 3, 4, 5, 6])
  expect court.injury(11, 1) fails :not_on_roster(11)
  expect court.injury(2, 1) fails :already_on_court(2)
  expect court.injury(1, 1) fails :already_on_court(1)
  expect court.injury(7, 8) fails :not_on_court(8)
}

test "even for a hurt player, a returning player enters only in her own place" {
  var court = court_with([1, 2, 3, 4, 5, 6])
  court.sub(7, 3)
  expect court.injury(3, 4) fails :wrong_place(3, 7)
  court.injury(3, 7)
  expect court.players() == [1, 2, 3, 4, 5, 6]
}

test "a libero can't be the hurt player" with scenarios {
  text = started(hawks: 10) + "libero Hawks 9 for 6, rally Hawks, injury Hawks 8 for 9"
  reason = "9 is a libero, and can't be in an injury entry"
  expect run_on(text) == stopped_at(8, reason, saved_page("before_hurt_libero"))
}

test "an injury is refused once the set is over" {
  var game = game_of(length: SetLength { points: 2 })
  play_rallies(edit game, "hh")
  expect game.record(home_injury(7, 3)) fails :no_set_in_play
}

test "a refused injury names the right players" {
  text = started(liberos: "8 9") + "sub Hawks 7 for 3, libero Hawks 9 for 6, "
  expect complaint(text, "injury Hawks 3") == `expected a line like "injury Hawks 8 for 3"`
  expect complaint(text, "injury Hawks 8 for 1") == "8 is a libero, and can't be in an injury entry"
  expect complaint(text, "injury Hawks 3 for 6")
    == "3 may only return to her original place in the order, which 7 holds"
  expect complaint(text, "injury Hawks 3 for 1")
    == "3 may only return to her original place in the order, which 7 holds"
  expect complaint(text + "INJURY hawks 3 For 7", "injury Hawks 7 for 3")
    == "7 was hurt, and can't come in again in this set"
  expect complaint(teams() + lineups(), "injury Hawks 7 for 3")
    .starts_with("no set is being played")
}

// The hurt player stays off for the set.

test "a hurt player can't come in again, even once her replacement has gone" {
  var court = court_with([1, 2, 3, 4, 5, 6])
  court.injury(8, 3)
  expect court.sub(3, 8) fails :hurt(3)
  expect court.injury(3, 8) fails :hurt(3)
  court.sub(7, 8)
  expect court.sub(3, 7) fails :hurt(3)
  court.sub(8, 7)
}

test "a hurt player can't be substituted back in" with scenarios {
  text = started(hawks: 10) + "injury Hawks 8 for 3, rally Hawks, sub Hawks 3 for 8"
  reason = "3 was hurt, and can't come in again in this set"
  expect run_on(text) == stopped_at(8, reason, saved_page("before_hurt_player_returns"))
}

test "when a libero leaves, it's the replacement who returns and not the hurt player" {
  var game = game_of(League { pairs: each(:open, :strict) })
  game.record(home_injury(7, 5))
  game.record(home_libero(9, 7))
  if each(false, true) { game.record(:libero_out(:home)) }
  play_rallies(edit game, "ah")
  expect game.courts.home.players() == [2, 3, 4, 7, 6, 1]
}

test "a hurt player may play in the next set" with scenarios {
  text = "sets 2 2 2, substitutions 0, {started(hawks: 10)}"
    + "rally Hawks, injury Hawks 8 for 3, rally Hawks, {lineups()}serve Hawks, rally Owls"
  page = printed(text, "--sheet")
  expect page.contains("  3: sets 2, rallies 2, serves 0\n")
  expect page == saved_page("sheet_with_hurt_player_back")
}

// The league's limit and pairs.

test "an injury is accepted with no substitutions left, and uses none up" {
  limit: Count = each(0, 1)
  var game = game_of(League { substitutions: limit, pairs: each(:open, :strict) })
  game.record(home_injury(7, 1))
  expect game.next_server(:home) == 7
  expect game.courts.home.substitutions_left(game.league) == limit
}

test "injuries are accepted with no substitutions left, and reported in order" with scenarios {
  text = "substitutions 1, {started(hawks: 10)}rally Hawks, sub Hawks 7 for 2, rally Owls, "
    + "injury Hawks 8 for 3, rally Hawks, injury Hawks 10 for 5"
  page = printed(text)
  expect page.contains("Substitutions left: 0\n") and page.contains("Injuries: 8 for 3, 10 for 5\n")
  expect page == saved_page("two_injuries")
}

test "with open pairs, a replacement is substituted like anyone else" with scenarios {
  text = "substitutions 12, {started(hawks: 10)}"
    + "injury Hawks 7 for 6, sub Hawks 8 for 7, libero Hawks 9 for 8, rally Hawks"
  page = printed(text)
  expect page.contains("Substitutions made: 8 for 7\n  Injuries: 7 for 6\n")
  expect page == saved_page("injury_with_open_pairs")
}

test "an injury ends a strict pair at any stage, but its place may have another injury" {
  league = League { pairs: :strict }
  var court = court_with([1, 2, 3, 4, 5, 6])
  stage = each(0..3)
  if stage >= 1 { court.sub(7, 3, league) }
  if stage == 2 { court.sub(3, 7, league) }

  (replacement, hurt) = if stage == 1 { (3, 7) } else { (7, 3) }
  court.injury(replacement, hurt)
  expect court.sub(8, replacement, league) fails :pair_ended_by_injury(_)
  court.injury(8, replacement)
  expect court.sub(9, 8, league) fails :pair_ended_by_injury(8)
  court.sub(9, 4, league)
}

test "a strict pair's starter can't return once someone else has replaced her hurt substitute" {
  league = League { pairs: :strict }
  var court = court_with([1, 2, 3, 4, 5, 6])
  court.sub(7, 3, league)
  court.injury(8, 7)
  expect court.sub(3, 8, league) fails :pair_ended_by_injury(8)
}

test "a strict pair that an injury ended is explained" {
  text = "pairs strict, {started()}sub Hawks 7 for 3, "
  expect complaint(text + "injury Hawks 8 for 7", "sub Hawks 3 for 8")
    == "8 came in for a hurt player, so her place has no more substitutions in this set"
}

test "with strict pairs, a place that had an injury is offered no substitution" with scenarios {
  text = "substitutions 6, pairs strict, {started(hawks: 10)}"
    + "sub Hawks 7 for 3, rally Hawks, injury Hawks 8 for 7, injury Owls 17 for 12"
  page = printed(text)
  expect page.contains("sub 10 for 1, 2, 4, 5 or 6\n") and not page.contains("sub 3 for")
  expect page == saved_page("injury_with_strict_pairs")
}

// Injuries on the score sheet.

test "the sheet lists injuries between substitutions and timeouts" with scenarios {
  text = started(hawks: 10)
    + "rally Hawks, timeout Hawks, injury Hawks 8 for 1, rally Hawks, sub Hawks 7 for 3, "
    + "rally Owls, injury Owls 17 for 14, injury Hawks 10 for 6, libero Hawks 9 for 10, rally Hawks"
  page = printed(text, "--sheet")
  expect page.contains("Sub 7 for 3 at 2-0\n  Injury 8 for 1 at 1-0\n")
  expect page.contains("Injury 10 for 6 at 2-1\n  Timeout at 1-0\n")
  expect page == saved_page("sheet_with_injuries")
}

test "a refused injury leaves no trace on the sheet" with scenarios {
  text = "pairs strict, {started(hawks: 10)}"
    + "injury Hawks 7 for 3, rally Hawks, injury Hawks 8 for 7, injury Hawks 3 for 8"
  run = run_on(text, "--sheet")
  expect run.stdout.contains("III 3/7/8:\n") and not run.stdout.contains("3 for 8")
  reason = "3 was hurt, and can't come in again in this set"
  expect run == stopped_at(10, reason, saved_page("sheet_before_refused_injury"))
}
