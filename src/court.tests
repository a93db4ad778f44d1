// Lineups and rotation. The tests of this module's parts use these helpers too.

fn court_with(starters: [Player; 6]) -> Court {
  Court.new(Set.of([1, 2, 3, 4, 5, 6, 7, 8, 9, 10]), Lineup { starters })
}

fn Court.sub(edit self, incoming: Player, outgoing: Player, league: League = League {}) {
  @substitute(league, Swap { incoming, outgoing })
}

fn Court.injury(edit self, incoming: Player, outgoing: Player) {
  @replace_hurt_player(Swap { incoming, outgoing })
}

test "players rotate clockwise, and are home again after six rotations" {
  var court = court_with([7, 2, 9, 4, 5, 1])
  expect court.players() == [7, 2, 9, 4, 5, 1]
  court.rotate()
  expect court.players() == [2, 9, 4, 5, 1, 7]
  for _ in 0..5 { court.rotate() }
  expect court.players() == [7, 2, 9, 4, 5, 1]
}

test "a lineup needs six different players from the roster" {
  expect court_with([1, 2, 3, 4, 5, 1]) fails :listed_twice(1)
  expect court_with([1, 2, 3, 4, 5, 11]) fails :not_on_roster(11)
}

test "a libero has to be on the roster, and can't also start" {
  roster = Set.of<Player>([1, 2, 3, 4, 5, 6])
  starters: [Player; 6] = [1, 2, 3, 4, 5, 6]
  expect Court.new(roster, Lineup { starters, liberos: Set.of([7]) }) fails :not_on_roster(7)
  expect Court.new(roster, Lineup { starters, liberos: Set.of([3]) }) fails :listed_twice(3)
}
