// The example of the library in README.md. Importing it by name shows only what its users can see.
import volleyball { Both, Injury, League, Lineup, Score, Scorebook, Sheet, Swap, Team }

test "keeping a scorebook from code" {
  hawks = Team { name: "Hawks", roster: Set.of([1, 2, 3, 4, 5, 6, 7]) }
  owls = Team { name: "Owls", roster: Set.of([11, 12, 13, 14, 15, 16]) }
  var book = Scorebook.new(League { substitutions: 12 }, Both { home: hawks, away: owls })
  book.record(:lineup(:home, Lineup { starters: [1, 2, 3, 4, 5, 6] }))
  book.record(:lineup(:away, Lineup { starters: [11, 12, 13, 14, 15, 16] }))
  book.record(:first_serve(:away))
  book.record(:play(:rally(:home)))
  book.record(:play(:substitution(:home, Swap { incoming: 7, outgoing: 3 })))

  game = book.set_in_play() else panic("the set has begun")
  expect game.courts.home.players() == [2, 7, 4, 5, 6, 1]
  expect game.next_server(:home) == 2
  expect game.allowed_substitutions(:home) == [Swap { incoming: 3, outgoing: 7 }]

  // 7 is hurt, and 3 takes over.
  swap = Swap { incoming: 3, outgoing: 7 }
  book.record(:play(:injury(:home, swap)))

  sheet = Sheet.of(book)
  expect sheet.sets[0].blocks.home.injuries == [Injury { swap, at: Score { ours: 1, theirs: 0 } }]
  expect sheet.sets[0].blocks.away.rows[0].marks == [:server(11), :lost_serve]
  expect sheet.players.home[3].rallies == 1
  expect volleyball.show_sheet(book).contains("Sub 7 for 3 at 1-0")
}
