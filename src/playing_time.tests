import ./helpers { book_after }

const start = "lineup Hawks 1 2 3 4 5 6 libero 9, lineup Owls 1 2 3 4 5 6, serve Hawks, "

// Each set goes to 2. The Hawks are listed by falling number, and the Owls share their numbers.
fn times_after(entries: Str) -> Both<PlayingTimes> {
  rosters = "team Hawks 10 9 7 6 5 4 3 2 1, team Owls 1 2 3 4 5 6"
  playing_times(book_after("sets 2 2 2, {rosters}, {entries}"))
}

test "the whole roster is listed by rising number, even before any set" {
  times = times_after("").home
  expect times.keys() == [1, 2, 3, 4, 5, 6, 7, 9, 10]
  expect times.all((_, time) => time == PlayingTime {})
}

test "a rally and its serve count for the libero, and not for the player who waits" {
  times = times_after(start + "libero Hawks 9 for 1, rally Owls")
  expect times.home[9] == PlayingTime { sets: 1, rallies: 1, serves: 1 }
  expect times.home[1] == PlayingTime {}
  expect times.away[1] == PlayingTime { sets: 1, rallies: 1 }
}

test "the rally that rotates the libero off still counts for her" {
  times = times_after(start + "libero Hawks 9 for 5, rally Owls, rally Hawks").home
  expect times[9] == PlayingTime { sets: 1, rallies: 2 } and times[5] == PlayingTime {}
}

test "a set counts once for a player, and only if she played a rally in it" {
  first = "sub Hawks 7 for 1, rally Hawks, sub Hawks 10 for 7, sub Hawks 7 for 10, rally Hawks, "
  times = times_after(start + first + start + "rally Owls").home
  expect times[10] == PlayingTime {}
  expect times[7] == PlayingTime { sets: 1, rallies: 2, serves: 2 }
  expect times[1] == PlayingTime { sets: 1, rallies: 1, serves: 1 }
  expect times[2] == PlayingTime { sets: 2, rallies: 3 }
}
