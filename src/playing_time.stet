// How much each player has played in a match. It's worked out by playing each set again from its
// log.
import ./court { Court, Player }
import ./game { Game }
import ./scorebook { Scorebook, Team }
import ./sides { Both }

pub data PlayingTime { sets: Size = 0, rallies: Size = 0, serves: Size = 0 }

// A team's whole roster, by rising number.
pub type PlayingTimes = Map<Player, PlayingTime>

pub fn playing_times(book: Scorebook) -> Both<PlayingTimes> {
  var times = Both { home: unplayed(book.teams.home), away: unplayed(book.teams.away) }
  for index in 0..book.logs.size { count_set(edit times, book, index) }
  times
}

fn unplayed(team: Team) -> PlayingTimes {
  Map.of(team.roster.keys().sorted(), player => (player, PlayingTime {}))
}

fn count_set(edit times: Both<PlayingTimes>, book: Scorebook, index: Size) {
  require index < book.logs.size

  var game = book.start_of_set(index)
  var seen = Both { home: Set<Player>(), away: Set<Player>() }
  for play in book.logs[index].plays {
    if play is :rally(_) { count_rally(edit times, edit seen, game) }
    game.replay(play)
  }
}

// The game is as it stood before the rally. `seen` has everyone who has played a rally in this set.
fn count_rally(edit times: Both<PlayingTimes>, edit seen: Both<Set<Player>>, game: Game) {
  count_players(edit times.home, edit seen.home, game.courts.home)
  count_players(edit times.away, edit seen.away, game.courts.away)
  times.of(game.serving)[game.next_server(game.serving)].serves += 1
}

fn count_players(edit times: PlayingTimes, edit seen: Set<Player>, court: Court) {
  for player in court.players() {
    edit time = times[player]
    time.rallies += 1
    if seen.add(player) { time.sets += 1 }
  }
}
