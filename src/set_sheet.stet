// One set's part of the score sheet. It's worked out by playing the set again from its log.
import arrays
import ./court { Lineup, Player, Swap }
import ./game { Game, Play }
import ./scorebook { Scorebook }
import ./sides { Both, Side }

// A point holds the team's new score.
pub type Mark =
  | server(Player)
  | libero_server(Player)
  | point_on_serve(Size)
  | lost_serve
  | side_out(Size)  // a point that won back the serve

// One place in the order. Its players are the starter, and then everyone substituted into it.
pub data Row { players: List<Player>, marks: List<Mark> = [] }

// The score as one team sees it.
pub data Score { ours: Size, theirs: Size }

pub data Substitution { swap: Swap, at: Score }

// One libero standing in for one player. `to` is none while it's still going.
pub data Spell { libero: Player, waiting: Player, from: Score, to: Score? = none }

// What one team did in one set.
pub data Block {
  rows: [Row; 6],
  substitutions: List<Substitution> = [],
  timeouts: List<Score> = [],
  spells: List<Spell> = [],
}

pub data SetSheet { served_first: Side, blocks: Both<Block> }

internal fn SetSheet.of(book: Scorebook, index: Size) -> SetSheet {
  require index < book.logs.size

  log = book.logs[index]
  var scorer = Scorer.new(book.start_of_set(index))
  for play in log.plays { scorer.record(play) }
  SetSheet { served_first: log.served_first, blocks: scorer.blocks }
}

// Follows a set, and writes down each play.
type Scorer {
  game: Game,
  blocks: Both<Block>,
  last_server: Player? = none,  // in this turn of service
}

fn Scorer.new(take game: Game) -> Scorer {
  home = empty_block(game.courts.home.lineup)
  away = empty_block(game.courts.away.lineup)
  Scorer { game, blocks: Both { home, away } }
}

fn empty_block(lineup: Lineup) -> Block {
  Block { rows: arrays.map(lineup.starters, starter => Row { players: [starter] }) }
}

fn Scorer.record(edit self, play: Play) {
  match play {
    :rally(winner) => {
      mark_rally(edit @blocks, @game, winner, @last_server)
      @last_server = if winner == @game.serving { @game.next_server(winner) } else { none }
    }
    :substitution(side, swap) => {
      place = @game.courts.of(side).place_held_by(swap.outgoing)
        else panic("the outgoing player is on court")
      @blocks.of(side).rows[place].players.push(swap.incoming)
      @blocks.of(side).substitutions.push(Substitution { swap, at: score_of(@game, side) })
    }
    :timeout(side) => @blocks.of(side).timeouts.push(score_of(@game, side))
    :libero_in(_, _) | :libero_out(_) => {}
  }

  @game.replay(play)
  follow_libero(edit @blocks.home.spells, @game, :home)
  follow_libero(edit @blocks.away.spells, @game, :away)
}

fn score_of(game: Game, side: Side) -> Score {
  Score { ours: game.score.of(side), theirs: game.score.of(side.other()) }
}

// The game is as it stood before the rally.
fn mark_rally(edit blocks: Both<Block>, game: Game, winner: Side, last_server: Player?) {
  court = game.courts.of(game.serving)
  server = game.next_server(game.serving)
  edit marks = blocks.of(game.serving).rows[court.place_at(1)].marks
  if last_server != server {
    marks.push(if court.has_libero_at(1) { :libero_server(server) } else { :server(server) })
  }

  new_score = game.score.of(winner) + 1
  if winner == game.serving {
    marks.push(:point_on_serve(new_score))
  } else {
    marks.push(:lost_serve)
    next_to_serve = game.courts.of(winner).place_at(2)
    blocks.of(winner).rows[next_to_serve].marks.push(:side_out(new_score))
  }
}

// Brings the spells up to date after a play. It goes by the court, since a libero can leave without
// an entry.
fn follow_libero(edit spells: List<Spell>, game: Game, side: Side) {
  court = game.courts.of(side)
  score = score_of(game, side)
  current: Spell? = if court.libero is :on_court(libero, place) and game.winner() is none {
    Spell { libero, waiting: court.holders[place], from: score }
  } else {
    none
  }

  if edit spells.last() is some(latest) and latest.to is none {
    if current?.libero == latest.libero and current?.waiting == latest.waiting { return }
    latest.to = score
  }

  if current is some(spell) { spells.push(spell) }
}
