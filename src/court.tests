fn court_with(starters: [Player; 6]) -> Court {
  Court.new(Set.of([1, 2, 3, 4, 5, 6, 7, 8, 9, 10]), Lineup { starters })
}

test "players rotate clockwise, and are home again after six rotations" {
  var court = court_with([7, 2, 9, 4, 5, 1])
  expect court.players() == [7, 2, 9, 4, 5, 1]
  court.rotate()
  expect court.players() == [2, 9, 4, 5, 1, 7]
  for _ in 0..5 { court.rotate() }
  expect court.players() == [7, 2, 9, 4, 5, 1]
}

test "a lineup needs six different players from the roster" {
  expect court_with([1, 2, 3, 4, 5, 1]) fails :listed_twice(1)
  expect court_with([1, 2, 3, 4, 5, 11]) fails :not_on_roster(11)
}

fn Court.sub(edit self, incoming: Player, outgoing: Player, league: League = League {}) {
  @substitute(league, Swap { incoming, outgoing })
}

test "a returning player follows her place as it rotates" {
  var court = court_with([1, 2, 3, 4, 5, 6])
  court.sub(7, 3)
  court.rotate()
  court.sub(8, 7)
  expect court.players() == [2, 8, 4, 5, 6, 1]
  expect court.sub(3, 4) fails :wrong_place(3, 8)
  expect court.sub(7, 4) fails :wrong_place(7, 8)
  court.sub(3, 8)
  expect court.players() == [2, 3, 4, 5, 6, 1]
}

test "a substitution takes a player from the bench, for one on court" {
  var court = court_with([1, 2, 3, 4, 5, 6])
  expect court.sub(11, 1) fails :not_on_roster(11)
  expect court.sub(2, 1) fails :already_on_court(2)
  expect court.sub(1, 1) fails :already_on_court(1)
  expect court.sub(7, 8) fails :not_on_court(8)
}

test "a strict pair swaps out once, and back once" {
  league = League { pairs: :strict }
  var court = court_with([1, 2, 3, 4, 5, 6])
  court.sub(7, 3, league)
  expect court.sub(8, 7, league) fails :only_starter_returns(3, 7)
  court.sub(3, 7, league)
  expect court.sub(each(7, 8), 3, league) fails :pair_is_finished(3)
  expect court.sub(7, 4, league) fails :wrong_place(7, 3)
  court.sub(8, 4, league)
}

test "the nineteenth substitution is refused, unless the league has no limit" {
  var court = court_with([1, 2, 3, 4, 5, 6])
  for _ in 0..9 {
    court.sub(7, 3)
    court.sub(3, 7)
  }

  expect court.sub(7, 3) fails :no_substitutions_left
  court.sub(7, 3, League { substitutions: none })
}

test "a libero has to be on the roster, and can't also start" {
  roster = Set.of<Player>([1, 2, 3, 4, 5, 6])
  starters: [Player; 6] = [1, 2, 3, 4, 5, 6]
  expect Court.new(roster, Lineup { starters, liberos: Set.of([7]) }) fails :not_on_roster(7)
  expect Court.new(roster, Lineup { starters, liberos: Set.of([3]) }) fails :listed_twice(3)
}
