import server/scenarios
import ./court { Swap }
import ./helpers { lineups, printed, started }
import ./league { Points, SetLength }

fn empty_book(lengths: [Points], plays_all_sets: Bool = false) -> Scorebook {
  sets = lengths.map(points => SetLength { points })
  roster = Set.of<Player>([1, 2, 3, 4, 5, 6, 7])
  teams = Both { home: Team { name: "Hawks", roster }, away: Team { name: "Owls", roster } }
  Scorebook.new(League { sets, plays_all_sets, substitutions: 1, timeouts: 1 }, teams)
}

fn plain_lineup(side: Side) -> Entry { :lineup(side, Lineup { starters: [1, 2, 3, 4, 5, 6] }) }

fn Scorebook.start(edit self) {
  for side in Side.all { @record(plain_lineup(side)) }
  @record(:first_serve(:home))
}

fn Scorebook.finish_set(edit self, winner: Side) {
  while @set_in_play() is not none { @record(:play(:rally(winner))) }
}

fn Scorebook.play_sets(edit self, winners: [Side]) {
  for winner in winners {
    @start()
    @finish_set(winner)
  }
}

test "each set has its own length, and the last decides the match" {
  var book = empty_book([25, 21, 15])
  book.play_sets([:home, :away])
  expect book.outcome() is none
  book.play_sets([:away])
  expect book.finished_sets.map(score => (score.home, score.away)) == [(25, 0), (0, 21), (0, 15)]
  expect book.outcome() == :won(:away)
}

test "a match ends once a team has won most of its sets" {
  var book = empty_book([25, 25, 15])
  book.play_sets([:home, :home])
  expect book.outcome() == :won(:home)
  expect book.record(plain_lineup(:home)) fails :match_is_over
}

test "a league may play all its sets" {
  var book = empty_book([25, 25, 15], plays_all_sets: true)
  book.play_sets([:home, :home])
  expect book.outcome() is none
  book.play_sets([:away])
  expect book.outcome() == :won(:home)
}

test "a set that's played after the match is decided is reported" with scenarios {
  text = "sets 2 2 2, play-all-sets yes, {started()}rally Hawks, rally Hawks, "
    + "{lineups()}serve Owls, rally Owls, rally Hawks, rally Hawks, rally Hawks, "
    + "{lineups()}serve Hawks, rally Owls, rally Owls"
  expect printed(text) == """
    Sets: Hawks 2, Owls 1
    Set 1: Hawks 2, Owls 0
    Set 2: Hawks 3, Owls 1
    Set 3: Hawks 0, Owls 2
    Match won by Hawks

    """
}

test "an even number of sets can be drawn" {
  var book = empty_book([25, 25])
  book.play_sets([:home, :away])
  expect book.outcome() == :drawn
}

test "a draw is reported" with scenarios {
  text = "sets 2 2/3, {started()}rally Hawks, rally Hawks, "
    + "{lineups()}serve Owls, rally Hawks, rally Owls, rally Hawks, rally Owls, rally Owls"
  expect printed(text)
    == "Sets: Hawks 1, Owls 1\nSet 1: Hawks 2, Owls 0\nSet 2: Hawks 2, Owls 3\nMatch drawn\n"
}

test "half of an even number of sets doesn't decide the match" {
  var book = empty_book([25, 25, 25, 25])
  book.play_sets([:away, :away])
  expect book.outcome() is none
  book.play_sets([:away])
  expect book.outcome() == :won(:away)
}

test "every set needs both lineups, and then a first serve" {
  var book = empty_book([25, 25, 15])
  if each(false, true) { book.play_sets([:home]) }
  book.record(plain_lineup(:home))
  expect book.record(:first_serve(:home)) fails :lineup_missing
  book.record(plain_lineup(:away))
  expect book.record(:play(:rally(:home))) fails :no_set_in_play
  book.record(:first_serve(:away))
  expect book.set_in_play()?.serving == :away
  expect book.record(each(plain_lineup(:home), Entry.first_serve(:home))) fails :set_in_play
}

test "a new set gives back the substitutions, the timeouts and the choice of place" {
  var book = empty_book([25, 25, 15])
  for outgoing in 1..=2 {
    book.start()
    book.record(:play(:substitution(:home, Swap { incoming: 7, outgoing })))
    book.record(:play(:timeout(:home)))
    book.finish_set(if outgoing == 1 { :home } else { :away })
  }

  expect book.sets_won(:home) == 1 and book.sets_won(:away) == 1
}

test "a second lineup replaces the first, unless it's refused" {
  var book = empty_book([25])
  for side in Side.all { book.record(plain_lineup(side)) }
  book.record(:lineup(:away, Lineup { starters: [7, 6, 5, 4, 3, 2] }))
  expect book.record(:lineup(:away, Lineup { starters: [1, 2, 3, 4, 5, 8] })) fails :not_on_roster(
    8
  )
  book.record(:first_serve(:home))

  // The first lineup gave 1 no place in the order.
  book.record(:play(:substitution(:away, Swap { incoming: 1, outgoing: 4 })))
  game = book.set_in_play() else panic("the set has begun")
  expect game.courts.home.players() == [1, 2, 3, 4, 5, 6]
  expect game.courts.away.players() == [7, 6, 5, 1, 3, 2]
}

test "a set's log has its last lineups and its accepted plays, and leads to the same set" {
  var book = empty_book([2, 25, 15])
  book.play_sets([:home])
  for side in Side.all { book.record(plain_lineup(side)) }
  book.record(:lineup(:away, Lineup { starters: [7, 6, 5, 4, 3, 2] }))
  expect book.logs.size == 1

  book.record(:first_serve(:away))
  book.record(:play(:timeout(:away)))
  expect book.record(:play(:timeout(:away))) fails :no_timeouts_left
  book.record(:play(:rally(:home)))
  expect book.logs.map(log => log.plays)
    == [[:rally(:home), :rally(:home)], [:timeout(:away), :rally(:home)]]

  var game = book.start_of_set(1)
  for play in book.logs[1].plays { game.record(play) }
  expect book.latest_set == game
}
