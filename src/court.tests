import server/scenarios
import ./helpers { run_on, saved_page, started, stopped_at }

fn court_with(starters: [Player; 6]) -> Court {
  Court.new(Set.of([1, 2, 3, 4, 5, 6, 7, 8, 9, 10]), Lineup { starters })
}

test "players rotate clockwise, and are home again after six rotations" {
  var court = court_with([7, 2, 9, 4, 5, 1])
  expect court.players() == [7, 2, 9, 4, 5, 1]
  court.rotate()
  expect court.players() == [2, 9, 4, 5, 1, 7]
  for _ in 0..5 { court.rotate() }
  expect court.players() == [7, 2, 9, 4, 5, 1]
}

test "a lineup needs six different players from the roster" {
  expect court_with([1, 2, 3, 4, 5, 1]) fails :listed_twice(1)
  expect court_with([1, 2, 3, 4, 5, 11]) fails :not_on_roster(11)
}

fn Court.sub(edit self, incoming: Player, outgoing: Player, league: League = League {}) {
  @substitute(league, Swap { incoming, outgoing })
}

test "a returning player follows her place as it rotates" {
  var court = court_with([1, 2, 3, 4, 5, 6])
  court.sub(7, 3)
  court.rotate()
  court.sub(8, 7)
  expect court.players() == [2, 8, 4, 5, 6, 1]
  expect court.sub(3, 4) fails :wrong_place(3, 8)
  expect court.sub(7, 4) fails :wrong_place(7, 8)
  court.sub(3, 8)
  expect court.players() == [2, 3, 4, 5, 6, 1]
}

test "a substitution takes a player from the bench, for one on court" {
  var court = court_with([1, 2, 3, 4, 5, 6])
  expect court.sub(11, 1) fails :not_on_roster(11)
  expect court.sub(2, 1) fails :already_on_court(2)
  expect court.sub(1, 1) fails :already_on_court(1)
  expect court.sub(7, 8) fails :not_on_court(8)
}

test "a strict pair swaps out once, and back once" {
  league = League { pairs: :strict }
  var court = court_with([1, 2, 3, 4, 5, 6])
  court.sub(7, 3, league)
  expect court.sub(8, 7, league) fails :only_starter_returns(3, 7)
  court.sub(3, 7, league)
  expect court.sub(each(7, 8), 3, league) fails :pair_is_finished(3)
  expect court.sub(7, 4, league) fails :wrong_place(7, 3)
  court.sub(8, 4, league)
}

test "a finished strict pair takes no third player, and is offered none" with scenarios {
  text = "pairs strict, substitutions 6, {started()}"
    + "sub Hawks 7 for 3, rally Owls, sub Hawks 3 for 7, rally Hawks, sub Hawks 8 for 3"
  run = run_on(text)
  expect run.stdout.contains("sub 8 for 1, 2, 4, 5 or 6\n")
  reason = "3 has been out and come back, which ends her pair"
  expect run == stopped_at(12, reason, saved_page("before_sub_in_finished_pair"))
}

test "the nineteenth substitution is refused, unless the league has no limit" {
  var court = court_with([1, 2, 3, 4, 5, 6])
  for _ in 0..9 {
    court.sub(7, 3)
    court.sub(3, 7)
  }

  expect court.sub(7, 3) fails :no_substitutions_left
  court.sub(7, 3, League { substitutions: none })
}

test "a libero has to be on the roster, and can't also start" {
  roster = Set.of<Player>([1, 2, 3, 4, 5, 6])
  starters: [Player; 6] = [1, 2, 3, 4, 5, 6]
  expect Court.new(roster, Lineup { starters, liberos: Set.of([7]) }) fails :not_on_roster(7)
  expect Court.new(roster, Lineup { starters, liberos: Set.of([3]) }) fails :listed_twice(3)
}

fn Court.injury(edit self, incoming: Player, outgoing: Player) {
  @replace_hurt_player(Swap { incoming, outgoing })
}

test "a hurt player's replacement stands where she stood, and isn't a substitution" {
  var court = court_with([1, 2, 3, 4, 5, 6])
  court.injury(8, 3)
  expect court.players() == [1, 2, 8, 4, 5, 6]
  expect court.substitutions_left(League {}) == 18
  expect not court.is_unchanged()
}

test "an injury takes a player from the bench, for one on court" {
  var court = court_with([1, 2, 3, 4, 5, 6])
  expect court.injury(11, 1) fails :not_on_roster(11)
  expect court.injury(2, 1) fails :already_on_court(2)
  expect court.injury(1, 1) fails :already_on_court(1)
  expect court.injury(7, 8) fails :not_on_court(8)
}

test "a hurt player can't come in again, even once her replacement has gone" {
  var court = court_with([1, 2, 3, 4, 5, 6])
  court.injury(8, 3)
  expect court.sub(3, 8) fails :hurt(3)
  expect court.injury(3, 8) fails :hurt(3)
  court.sub(7, 8)
  expect court.sub(3, 7) fails :hurt(3)
  court.sub(8, 7)
}

test "even for a hurt player, a returning player enters only in her own place" {
  var court = court_with([1, 2, 3, 4, 5, 6])
  court.sub(7, 3)
  expect court.injury(3, 4) fails :wrong_place(3, 7)
  court.injury(3, 7)
  expect court.players() == [1, 2, 3, 4, 5, 6]
}

test "an injury ends a strict pair at any stage, but its place may have another injury" {
  league = League { pairs: :strict }
  var court = court_with([1, 2, 3, 4, 5, 6])
  stage = each(0..3)
  if stage >= 1 { court.sub(7, 3, league) }
  if stage == 2 { court.sub(3, 7, league) }

  (replacement, hurt) = if stage == 1 { (3, 7) } else { (7, 3) }
  court.injury(replacement, hurt)
  expect court.sub(8, replacement, league) fails :pair_ended_by_injury(_)
  court.injury(8, replacement)
  expect court.sub(9, 8, league) fails :pair_ended_by_injury(8)
  court.sub(9, 4, league)
}

test "a strict pair's starter can't return once someone else has replaced her hurt substitute" {
  league = League { pairs: :strict }
  var court = court_with([1, 2, 3, 4, 5, 6])
  court.sub(7, 3, league)
  court.injury(8, 7)
  expect court.sub(3, 8, league) fails :pair_ended_by_injury(8)
}
