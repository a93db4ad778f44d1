// Settings, teams and entries, and the mistakes that can be made in writing them.
import ./helpers { book_after, complaint, started, teams }

test "settings make the league" {
  settings = """
    sets 21/23 15
    play-all-sets yes
    substitutions unlimited
    pairs strict
    timeouts 0
    libero-serves no

    """
  expect book_after(settings + teams()).league == League {
    sets: [SetLength { points: 21, cap: 23 }, SetLength { points: 15 }],
    plays_all_sets: true,
    substitutions: none,
    pairs: :strict,
    timeouts: 0,
    libero_may_serve: false,
  }

  expect book_after("substitutions 6\n" + teams()).league == League { substitutions: 6 }
}

test "entries are replayed, whatever their case, spacing and comments" {
  book = book_after(
    started(liberos: "8 9", serving: "Owls") + """
      #A comment
      Rally HAWKS   # Another one

      sub\thawks 7 FOR 3
      libero Hawks 8 for 6
      libero Hawks Out
      libero Hawks 9 for 1
      timeout Owls
      """
  )
  game = book.set_in_play() else panic("a set has started")
  expect game.courts.home.players() == [2, 7, 4, 5, 6, 9]
  expect game.score == Both { home: 1, away: 0 }
  expect game.timeouts_taken == Both { home: 0, away: 1 }
}

test "0 is a shirt number" {
  book = book_after(
    "team Hawks 1 2 3 4 5 6, team Owls 0 11 12 13 14 15, "
      + "lineup Hawks 1 2 3 4 5 6, lineup Owls 0 11 12 13 14 15, serve Owls"
  )
  expect book.set_in_play()?.next_server(:away) == 0
}

test "mistakes in the settings" {
  length = each("0", "25/24", "25/", "/25", "25/27/29", "-5", "x")
  expect complaint("", "sets 25 {length}").starts_with("\"{length}\" isn't a set length")
  expect complaint("", "sets") == `expected a line like "sets 25 25 15"`
  expect complaint("", "pairs loose") == `expected a line like "pairs strict"`
  expect complaint("", "timeouts 1 2") == `expected a line like "timeouts 2"`
  expect complaint("", "libero-serves maybe") == `expected a line like "libero-serves no"`
  expect complaint("", "substitutions -1") == `expected a whole number, but found "-1"`
  expect complaint("timeouts 1", "timeouts 1") == `"timeouts" is already set`
  expect complaint("team A 1 2 3 4 5 6", "timeouts 1")
    == "the league's settings have to come before the teams"
}

test "mistakes in the teams" {
  expect complaint("", "team Hawks") == `expected a line like "team Hawks 1 2 3 4 5 6 7 9"`
  expect complaint("", "team Hawks 1 2 1") == "1 is listed twice"
  expect complaint("", "team Hawks 1 #7") == `expected a whole number, but found "#7"`
  expect complaint("", "team Hawks 9223372036854775808").starts_with("expected a whole number")
  expect complaint("team Águilas 1 2 3 4 5 6", "team ÁGUILAS 2")
    == "there's already a team called ÁGUILAS"
  expect complaint(teams(), "team Crows 1") == "a match has only two teams"
  expect complaint("team Hawks 1 2 3 4 5 6", "rally Hawks")
    .starts_with("both teams have to be listed first")
}

test "either team needs six players" {
  size = each(1..=7)
  shirts = List.filled_by(size, shirt => "{shirt}").join(" ")
  expect complaint(each("", "team Owls 1 2 3 4 5 6"), "team Hawks {shirts}")
    == if size < 6 { "a team needs at least six players" } else { "accepted" }
}

test "mistakes in the entries" {
  expect complaint(started(), "point Hawks") == `a line can't begin with "point"`
  expect complaint(started(), "rally Crows") == "there's no team called Crows"
  expect complaint(started(), "rally") == `expected a line like "rally Hawks"`
  expect complaint(started(), "rally Hawks Hawks") == `expected a line like "rally Hawks"`
  expect complaint(started(), "sub Hawks 7 3") == `expected a line like "sub Hawks 7 for 3"`
  expect complaint(started(), "libero Hawks 9")
    == `expected a line like "libero Hawks 9 for 5" or "libero Hawks out"`
}

test "a lineup has exactly six starters" {
  players = each("1 2 3 4 5", "1 2 3 4 5 6 7", "1 2 3 4 5 libero 9", "1 2 3 4 5 6 libero")
  expect complaint(teams(), "lineup Hawks {players}")
    == `expected a line like "lineup Hawks 1 2 3 4 5 6 libero 9"`
}

test "an entry at the wrong time is explained" {
  expect complaint(teams(), "rally Owls")
    == "no set is being played: each starts with both lineups and the first serve"
  expect complaint(teams(), "serve Owls")
    == "both teams need a lineup for this set before its first serve"
  expect complaint(started(), "serve Owls") == "the set is still being played"
  expect complaint("sets 1/1, {started()}rally Owls", "rally Owls") == "the match is over"
  expect complaint("timeouts 0, {started()}", "timeout Owls")
    == "the team has no timeouts left in this set"
}
