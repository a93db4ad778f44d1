// One set's part of the score sheet. It's worked out by playing the set again from its log.
import arrays
import ./court { Lineup, Player }
import ./game { Game, Play }
import ./scorebook { Scorebook }
import ./sides { Both, Side }

// A point holds the team's new score.
pub type Mark =
  | server(Player)
  | libero_server(Player)
  | point_on_serve(Size)
  | lost_serve
  | side_out(Size)  // a point that won back the serve

// One place in the order. Its players are the starter, and then everyone substituted into it.
pub data Row { players: List<Player>, marks: List<Mark> = [] }

// What one team did in one set.
pub data Block { rows: [Row; 6] }

pub data SetSheet { served_first: Side, blocks: Both<Block> }

pub fn SetSheet.of(book: Scorebook, index: Size) -> SetSheet {
  require index < book.logs.size

  log = book.logs[index]
  var scorer = Scorer.new(book.start_of_set(index))
  for play in log.plays { scorer.record(play) }
  SetSheet { served_first: log.served_first, blocks: scorer.blocks }
}

// Follows a set, and writes down each play.
type Scorer {
  game: Game,
  blocks: Both<Block>,
  last_server: Player? = none,  // in this turn of service
}

fn Scorer.new(take game: Game) -> Scorer {
  home = empty_block(game.courts.home.lineup)
  away = empty_block(game.courts.away.lineup)
  Scorer { game, blocks: Both { home, away } }
}

fn empty_block(lineup: Lineup) -> Block {
  Block { rows: arrays.map(lineup.starters, starter => Row { players: [starter] }) }
}

fn Scorer.record(edit self, play: Play) {
  match play {
    :rally(winner) => {
      mark_rally(edit @blocks, @game, winner, @last_server)
      @last_server = if winner == @game.serving { @game.next_server(winner) } else { none }
    }
    :substitution(side, swap) => {
      place = @game.courts.of(side).place_held_by(swap.outgoing)
        else panic("the outgoing player is on court")
      @blocks.of(side).rows[place].players.push(swap.incoming)
    }
    :timeout(_) | :libero_in(_, _) | :libero_out(_) => {}
  }

  @game.replay(play)
}

// The game is as it stood before the rally.
fn mark_rally(edit blocks: Both<Block>, game: Game, winner: Side, last_server: Player?) {
  court = game.courts.of(game.serving)
  server = game.next_server(game.serving)
  edit marks = blocks.of(game.serving).rows[court.place_at(1)].marks
  if last_server != server {
    marks.push(if court.has_libero_at(1) { :libero_server(server) } else { :server(server) })
  }

  new_score = game.score.of(winner) + 1
  if winner == game.serving {
    marks.push(:point_on_serve(new_score))
  } else {
    marks.push(:lost_serve)
    next_to_serve = game.courts.of(winner).place_at(2)
    blocks.of(winner).rows[next_to_serve].marks.push(:side_out(new_score))
  }
}
