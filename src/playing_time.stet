// How much each player has played in a match. It's worked out by playing each set again from its
// log.
import ./court { Court, Player }
import ./game { Game, Play }
import ./scorebook { Scorebook, SetLog, Team }
import ./sides { Both, Side }

pub data PlayingTime { sets: Size = 0, rallies: Size = 0, serves: Size = 0 }

// A team's whole roster, by rising number.
pub type PlayingTimes = Map<Player, PlayingTime>

spec fn rallies_of(times: PlayingTimes) -> Int { times.values().sum(time => time.rallies) }
spec fn serves_of(times: PlayingTimes) -> Int { times.values().sum(time => time.serves) }
spec fn rallies_in(plays: [Play]) -> Int { plays.count(play => play is :rally(_)) }

pub spec fn rallies_played(logs: [SetLog]) -> Int { logs.sum(log => rallies_in(log.plays)) }

// Each rally has six players from each team, and one serve.
pub spec fn adds_up(times: Both<PlayingTimes>, rallies: Int) -> Bool {
  rallies_of(times.home) == 6 * rallies
    and rallies_of(times.away) == 6 * rallies
    and serves_of(times.home) + serves_of(times.away) == rallies
}

// Whether this play was a rally, and this player was the next server before it.
spec fn is_served_by(book: Scorebook, index: Int, at: Int, side: Side, player: Player) -> Bool {
  book.logs.get(index) is some(log)
    and log.plays.get(at) is some(:rally(_))
    and book.set_before(index, at) is some(game)
    and game.serving == side
    and game.next_server(side) == player
}

// Her serves among the first few plays of one set.
spec fn serves_in_set(book: Scorebook, index: Int, plays: Int, side: Side, player: Player) -> Int {
  range_list(0, plays).count(at => is_served_by(book, index, at, side, player))
}

// Each player has just her own serves from the first few sets, and the first few plays of the next.
pub spec fn has_serves(times: Both<PlayingTimes>, book: Scorebook, sets: Int, plays: Int) -> Bool {
  every side: Side {
    every player, time in times.of(side) {
      earlier = range_list(0, sets).sum(index => {
        serves_in_set(book, index, book.logs.get(index)?.plays.size else 0, side, player)
      })

      time.serves == earlier + serves_in_set(book, sets, plays, side, player)
    }
  }
}

pub fn playing_times(book: Scorebook) -> Both<PlayingTimes> {
  claim adds_up(result, rallies_played(book.logs))
  claim has_serves(result, book, book.logs.size, 0)

  var times = Both { home: unplayed(book.teams.home), away: unplayed(book.teams.away) }
  for index in 0..book.logs.size { count_set(edit times, book, index) }

  times
}

fn unplayed(team: Team) -> PlayingTimes {
  claim rallies_of(result) == 0 and serves_of(result) == 0
  claim every _, time in result { time == PlayingTime {} }

  Map.of(team.roster.keys().sorted(), player => (player, PlayingTime {}))
}

fn count_set(edit times: Both<PlayingTimes>, book: Scorebook, index: Size) {
  require index < book.logs.size
  spec before = rallies_played(book.logs[..index])
  proved require adds_up(times, before) and has_serves(times, book, index, 0)
  claim has_serves(times, book, index + 1, 0)
  claim adds_up(times, before + rallies_in(book.logs[index].plays))

  plays = book.logs[index].plays
  var game = book.start_of_set(index)
  var seen = Both { home: Set<Player>(), away: Set<Player>() }
  for at, play in plays {
    invariant adds_up(times, before + rallies_in(plays[..at]))
    invariant identical(book.set_before(index, at), some(game))
    invariant has_serves(times, book, index, at)

    prove every side: Side {
      every player: Player {
        serves = play is :rally(_) and side == game.serving and player == game.next_server(side)
        serves_in_set(book, index, at + 1, side, player)
          == serves_in_set(book, index, at, side, player) + Int(serves)
      }
    }

    if play is :rally(_) { count_rally(edit times, edit seen, game) }
    game.replay(play)
  }
}

// The game is as it stood before the rally. `seen` has everyone who has played a rally in this set.
fn count_rally(edit times: Both<PlayingTimes>, edit seen: Both<Set<Player>>, game: Game) {
  claim every side: Side {
    rallies_of(times.of(side)) == rallies_of((old times).of(side)) + 6
  }

  claim every side: Side {
    serves_of(times.of(side)) == serves_of((old times).of(side)) + Int(side == game.serving)
  }

  // The rally counts for just those on court, and the serve for just the next server.
  claim every side: Side {
    every player, time in times.of(side) {
      is_server = side == game.serving and player == game.next_server(side)
      (old times).of(side).get(player) is some(was)
        and time.rallies == was.rallies + Int(game.courts.of(side).players().has(player))
        and time.serves == was.serves + Int(is_server)
    }
  }

  count_players(edit times.home, edit seen.home, game.courts.home)
  count_players(edit times.away, edit seen.away, game.courts.away)
  edit server = times.of(game.serving).get(game.next_server(game.serving))
    else panic("the server is on the roster")
  server.serves += 1
}

fn count_players(edit times: PlayingTimes, edit seen: Set<Player>, court: Court) {
  claim has_added_rally(old times, times, court.players())

  players = court.players()
  for at, player in players {
    invariant has_added_rally(old times, times, players[..at])

    edit time = times.get(player) else panic("everyone on court is on the roster")
    time.rallies += 1
    if seen.add(player) { time.sets += 1 }
  }
}

// Just these players have one more rally, and nobody has another serve.
spec fn has_added_rally(before: PlayingTimes, after: PlayingTimes, players: [Player]) -> Bool {
  rallies_of(after) == rallies_of(before) + players.size
    and serves_of(after) == serves_of(before)
    and every player, time in after {
      before.get(player) is some(was)
        and time.rallies == was.rallies + Int(players.has(player))
        and time.serves == was.serves
    }
}
