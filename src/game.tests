// Serving, scoring and timeouts in one set. Each kind of change has its own file of tests, which
// shares these helpers.
import server/scenarios
import ./court { Lineup }
import ./helpers { run_on, saved_page, started, stopped_at }

// Home starts 1 to 6 and serves first. Away starts 11 to 16. Home has 7 on the bench, and the
// liberos 8 and 9.
pub fn game_of(league: League = League {}, length: SetLength = SetLength { points: 25 }) -> Game {
  lineup = Lineup { starters: [1, 2, 3, 4, 5, 6], liberos: Set.of([8, 9]) }
  home = Court.new(Set.of([1, 2, 3, 4, 5, 6, 7, 8, 9]), lineup)
  away = Court.new(Set.of([11, 12, 13, 14, 15, 16]), Lineup { starters: [11, 12, 13, 14, 15, 16] })
  Game.new(league, length, Both { home, away }, :home)
}

// Plays a rally for each letter: h for home, and a for away.
pub fn play_rallies(edit game: Game, winners: Str) {
  for letter in winners.bytes {
    game.record(:rally(if letter == 'h' { :home } else { :away }))
  }
}

pub fn home_sub(incoming: Player, outgoing: Player) -> Play {
  :substitution(:home, Swap { incoming, outgoing })
}

pub fn home_injury(incoming: Player, outgoing: Player) -> Play {
  :injury(:home, Swap { incoming, outgoing })
}

pub fn home_libero(incoming: Player, outgoing: Player) -> Play {
  :libero_in(:home, Swap { incoming, outgoing })
}

test "only the team that wins back the serve rotates" {
  var game = game_of()
  play_rallies(edit game, "hh")
  expect game.courts.home.players() == [1, 2, 3, 4, 5, 6]
  expect game.next_server(:home) == 1 and game.next_server(:away) == 12

  play_rallies(edit game, "aa")
  expect game.courts.home.players() == [1, 2, 3, 4, 5, 6]
  expect game.courts.away.players() == [12, 13, 14, 15, 16, 11]
  expect game.serving == :away and game.score == Both { home: 2, away: 2 }
  expect game.next_server(:home) == 2 and game.next_server(:away) == 12
}

test "a set goes on until one team leads by two" {
  var game = game_of()
  play_rallies(edit game, "ha".repeat(40) + "a")
  expect game.winner() is none
  play_rallies(edit game, "a")
  expect game.winner() == :away
  expect game.record(each(Play.rally(:home), Play.timeout(:home))) fails :no_set_in_play
}

test "a cap ends a set by one point" {
  var game = game_of(length: SetLength { points: 25, cap: 27 })
  play_rallies(edit game, "ha".repeat(26))
  expect game.winner() is none
  play_rallies(edit game, "h")
  expect game.winner() == :home
}

test "each team has its own timeouts" {
  var game = game_of(League { timeouts: 1 })
  game.record(:timeout(:home))
  expect game.record(:timeout(:home)) fails :no_timeouts_left
  expect game.timeouts_left(:home) == 0 and game.timeouts_left(:away) == 1
}

test "a timeout over the limit stops the command" with scenarios {
  text = "timeouts 1, substitutions unlimited, {started()}"
    + "rally Hawks, timeout Owls, rally Hawks, timeout Owls"
  reason = "the team has no timeouts left in this set"
  expect run_on(text) == stopped_at(11, reason, saved_page("before_extra_timeout"))
}

fn pairs(swaps: [Swap]) -> Text {
  swaps.map(swap => "{swap.incoming}>{swap.outgoing}").join(" ")
}

test "the allowed changes follow the play" {
  var game = game_of(League { substitutions: 2, libero_may_serve: false })
  expect pairs(game.allowed_substitutions(:home)) == "7>1 7>2 7>3 7>4 7>5 7>6"
  expect pairs(game.allowed_libero_swaps(:home)) == "8>5 8>6 9>5 9>6"
  expect game.allowed_substitutions(:away).is_empty()

  game.record(home_sub(7, 5))
  expect pairs(game.allowed_substitutions(:home)) == "5>7"
  game.record(home_libero(9, 7))
  expect game.allowed_substitutions(:home).is_empty()
  expect pairs(game.allowed_libero_swaps(:home)) == "8>9 8>6 9>6"

  game.record(:libero_out(:home))
  game.record(home_sub(5, 7))
  expect game.allowed_substitutions(:home).is_empty()
}
