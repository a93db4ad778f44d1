import server/scenarios
import ./court { Lineup }
import ./helpers { run_on, saved_page, started, stopped_at }

// Home starts 1 to 6 and serves first. Away starts 11 to 16. Home has 7 on the bench, and the
// liberos 8 and 9.
pub fn game_of(league: League = League {}, length: SetLength = SetLength { points: 25 }) -> Game {
  lineup = Lineup { starters: [1, 2, 3, 4, 5, 6], liberos: Set.of([8, 9]) }
  home = Court.new(Set.of([1, 2, 3, 4, 5, 6, 7, 8, 9]), lineup)
  away = Court.new(Set.of([11, 12, 13, 14, 15, 16]), Lineup { starters: [11, 12, 13, 14, 15, 16] })
  Game.new(league, length, Both { home, away }, :home)
}

// Plays a rally for each letter: h for home, and a for away.
pub fn play_rallies(edit game: Game, winners: Str) {
  for letter in winners.bytes {
    game.record(:rally(if letter == 'h' { :home } else { :away }))
  }
}

pub fn home_sub(incoming: Player, outgoing: Player) -> Play {
  :substitution(:home, Swap { incoming, outgoing })
}

pub fn home_injury(incoming: Player, outgoing: Player) -> Play {
  :injury(:home, Swap { incoming, outgoing })
}

pub fn home_libero(incoming: Player, outgoing: Player) -> Play {
  :libero_in(:home, Swap { incoming, outgoing })
}

test "only the team that wins back the serve rotates" {
  var game = game_of()
  play_rallies(edit game, "hh")
  expect game.courts.home.players() == [1, 2, 3, 4, 5, 6]
  expect game.next_server(:home) == 1 and game.next_server(:away) == 12

  play_rallies(edit game, "aa")
  expect game.courts.home.players() == [1, 2, 3, 4, 5, 6]
  expect game.courts.away.players() == [12, 13, 14, 15, 16, 11]
  expect game.serving == :away and game.score == Both { home: 2, away: 2 }
  expect game.next_server(:home) == 2 and game.next_server(:away) == 12
}

test "a set goes on until one team leads by two" {
  var game = game_of()
  play_rallies(edit game, "ha".repeat(40) + "a")
  expect game.winner() is none
  play_rallies(edit game, "a")
  expect game.winner() == :away
  expect game.record(each(Play.rally(:home), Play.timeout(:home))) fails :no_set_in_play
}

test "a cap ends a set by one point" {
  var game = game_of(length: SetLength { points: 25, cap: 27 })
  play_rallies(edit game, "ha".repeat(26))
  expect game.winner() is none
  play_rallies(edit game, "h")
  expect game.winner() == :home
}

test "each team has its own timeouts" {
  var game = game_of(League { timeouts: 1 })
  game.record(:timeout(:home))
  expect game.record(:timeout(:home)) fails :no_timeouts_left
  expect game.timeouts_left(:home) == 0 and game.timeouts_left(:away) == 1
}

test "a timeout over the limit stops the command" with scenarios {
  text = "timeouts 1, substitutions unlimited, {started()}"
    + "rally Hawks, timeout Owls, rally Hawks, timeout Owls"
  reason = "the team has no timeouts left in this set"
  expect run_on(text) == stopped_at(11, reason, saved_page("before_extra_timeout"))
}

test "a libero is refused in the front row" {
  var game = game_of()
  outgoing: Player = each(2, 3, 4)
  expect game.record(home_libero(9, outgoing)) fails :libero_in_front_row(_)
}

test "a libero leaves when she would rotate to the front row" {
  var game = game_of()
  game.record(home_libero(9, 6))
  play_rallies(edit game, "ah")
  expect game.courts.home.players() == [2, 3, 4, 5, 9, 1]
  play_rallies(edit game, "ah")
  expect game.courts.home.players() == [3, 4, 5, 6, 1, 2]

  // The scorer may write that down too, but only once.
  game.record(:libero_out(:home))
  expect game.courts.home.players() == [3, 4, 5, 6, 1, 2]
  expect game.record(:libero_out(:home)) fails :no_libero_on_court
}

test "liberos swap without using a substitution, and only one is on court" {
  var game = game_of(League { substitutions: 0 })
  game.record(home_libero(9, 6))
  game.record(home_libero(9, 5))
  expect game.courts.home.players() == [1, 2, 3, 4, 9, 6]
  game.record(home_libero(8, 9))
  expect game.courts.home.players() == [1, 2, 3, 4, 8, 6]
  game.record(home_libero(9, 6))
  expect game.courts.home.players() == [1, 2, 3, 4, 5, 9]
  expect game.record(home_libero(9, 9)) fails :already_on_court(9)
  expect game.record(home_libero(8, 6)) fails :not_on_court(6)
  expect game.record(home_libero(7, 5)) fails :not_a_libero(7)
  game.record(:libero_out(:home))
  expect game.courts.home.players() == [1, 2, 3, 4, 5, 6]
}

test "neither a libero nor the player she replaced is in a substitution" {
  var game = game_of()
  game.record(home_libero(9, 6))
  expect game.record(home_sub(8, 3)) fails :libero_in_substitution(8)
  expect game.record(home_sub(7, 9)) fails :libero_in_substitution(9)
  expect game.record(home_sub(7, 6)) fails :replaced_by_libero(6)
  expect game.record(home_sub(6, 3)) fails :returns_by_libero_out(6)
}

test "a libero who may not serve can take position 1 once the serve is lost" {
  var game = game_of(League { libero_may_serve: false })
  expect game.record(home_libero(9, 1)) fails :libero_may_not_serve
  play_rallies(edit game, "a")
  game.record(home_libero(9, 1))
  play_rallies(edit game, "h")
  expect game.courts.home.players() == [2, 3, 4, 5, 6, 9]
}

test "a libero's first serve fixes the one place where she serves" {
  var game = game_of()
  game.record(home_libero(9, 1))
  game.record(:libero_out(:home))  // She hasn't served, so nothing is fixed yet.
  play_rallies(edit game, "ah")
  game.record(home_libero(9, 2))
  play_rallies(edit game, "ah")
  expect game.record(home_libero(each(8, 9), 3)) fails :libero_serves_elsewhere(2)
  play_rallies(edit game, "ah".repeat(5))
  game.record(home_libero(9, 2))
  expect game.next_server(:home) == 9
}

fn pairs(swaps: [Swap]) -> Text {
  swaps.map(swap => "{swap.incoming}>{swap.outgoing}").join(" ")
}

test "the allowed changes follow the play" {
  var game = game_of(League { substitutions: 2, libero_may_serve: false })
  expect pairs(game.allowed_substitutions(:home)) == "7>1 7>2 7>3 7>4 7>5 7>6"
  expect pairs(game.allowed_libero_swaps(:home)) == "8>5 8>6 9>5 9>6"
  expect game.allowed_substitutions(:away).is_empty()

  game.record(home_sub(7, 5))
  expect pairs(game.allowed_substitutions(:home)) == "5>7"
  game.record(home_libero(9, 7))
  expect game.allowed_substitutions(:home).is_empty()
  expect pairs(game.allowed_libero_swaps(:home)) == "8>9 8>6 9>6"

  game.record(:libero_out(:home))
  game.record(home_sub(5, 7))
  expect game.allowed_substitutions(:home).is_empty()
}

test "neither a libero nor the player she replaced is in an injury" {
  var game = game_of()
  game.record(home_libero(9, 6))
  expect game.record(home_injury(8, 3)) fails :libero_in_injury(8)
  expect game.record(home_injury(7, 9)) fails :libero_in_injury(9)
  expect game.record(home_injury(7, 6)) fails :replaced_by_libero(6)
  expect game.record(home_injury(6, 3)) fails :returns_by_libero_out(6)
}
