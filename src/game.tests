import ./court { Lineup }

// Home starts 1 to 6 and serves first. Away starts 11 to 16.
fn game_of(league: League = League {}, length: SetLength = SetLength { points: 25 }) -> Game {
  home = Court.new(Set.of([1, 2, 3, 4, 5, 6]), Lineup { starters: [1, 2, 3, 4, 5, 6] })
  away = Court.new(Set.of([11, 12, 13, 14, 15, 16]), Lineup { starters: [11, 12, 13, 14, 15, 16] })
  Game.new(league, length, Both { home, away }, :home)
}

// Plays a rally for each letter: h for home, and a for away.
fn Game.rallies(edit self, winners: Str) {
  for letter in winners.bytes {
    @record(:rally(if letter == 'h' { :home } else { :away }))
  }
}

test "only the team that wins back the serve rotates" {
  var game = game_of()
  game.rallies("hh")
  expect game.courts.home.players() == [1, 2, 3, 4, 5, 6]
  expect game.next_server(:home) == 1 and game.next_server(:away) == 12

  game.rallies("aa")
  expect game.courts.home.players() == [1, 2, 3, 4, 5, 6]
  expect game.courts.away.players() == [12, 13, 14, 15, 16, 11]
  expect game.serving == :away and game.score == Both { home: 2, away: 2 }
  expect game.next_server(:home) == 2 and game.next_server(:away) == 12
}

test "a set goes on until one team leads by two" {
  var game = game_of()
  game.rallies("ha".repeat(40) + "a")
  expect game.winner() is none
  game.rallies("a")
  expect game.winner() == :away
  expect game.record(each(Play.rally(:home), Play.timeout(:home))) fails :no_set_in_play
}

test "a cap ends a set by one point" {
  var game = game_of(length: SetLength { points: 25, cap: 27 })
  game.rallies("ha".repeat(26))
  expect game.winner() is none
  game.rallies("h")
  expect game.winner() == :home
}

test "each team has its own timeouts" {
  var game = game_of(League { timeouts: 1 })
  game.record(:timeout(:home))
  expect game.record(:timeout(:home)) fails :no_timeouts_left
  expect game.timeouts_left(:home) == 0 and game.timeouts_left(:away) == 1
}
