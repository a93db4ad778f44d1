// The league's score sheet, as values. sheet_page.stet prints it.
import ./playing_time { PlayingTimes, adds_up, has_serves, playing_times, rallies_played }
import ./scorebook { Scorebook }
import ./set_sheet { SetSheet }
import ./sides { Both }

pub data Sheet {
  sets: List<SetSheet>,  // each set that has started
  players: Both<PlayingTimes>,
}

pub fn Sheet.of(book: Scorebook) -> Sheet {
  claim result.sets.size == book.logs.size
  claim every index, log in book.logs { result.sets[index].accounts_for(log.plays) }
  claim adds_up(result.players, rallies_played(book.logs))
  claim has_serves(result.players, book, book.logs.size, 0)

  sets = List.filled_by(book.logs.size, index => SetSheet.of(book, index))
  Sheet { sets, players: playing_times(book) }
}
