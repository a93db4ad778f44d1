// One set's part of the score sheet. It's worked out by playing the set again from its log.
import ./court { Court, Lineup, Place, Player, Swap }
import ./game { Game, Play, follows, injuries_in, points_in, substitutions_in, timeouts_in }
import ./league { Points }
import ./scorebook { Scorebook }
import ./sides { Both, Side }

// A point holds the team's new score.
pub type Mark =
  | server(Player)
  | libero_server(Player)
  | point_on_serve(Points)
  | lost_serve
  | side_out(Points)  // a point that won back the serve

// One place in the order. Its players are the starter, and then everyone who took it over.
pub data Row { players: List<Player>, marks: List<Mark> = [] }

// The score as one team sees it.
pub data Score { ours: Size, theirs: Size }

pub data Substitution { swap: Swap, at: Score }

// The swap's outgoing player was hurt.
pub data Injury { swap: Swap, at: Score }

// One libero standing in for one player. `to` is none while it's still going.
pub data Spell { libero: Player, waiting: Player, from: Score, to: Score? = none }

// What one team did in one set.
pub data Block {
  rows: [Row; 6],
  substitutions: List<Substitution> = [],
  injuries: List<Injury> = [],
  timeouts: List<Score> = [],
  spells: List<Spell> = [],
}

pub data SetSheet { served_first: Side, blocks: Both<Block> }

spec fn is_point(mark: Mark, score: Int) -> Bool {
  mark is :point_on_serve(points) | :side_out(points) and points == score
}

spec fn Block.times_marked(self, score: Int) -> Int {
  @rows.sum(row => row.marks.count(mark => is_point(mark, score)))
}

// Each of the points from 1 to the total is in the rows once, and no other is.
spec fn Block.has_points(self, total: Int) -> Bool {
  every score: Int { @times_marked(score) == Int(1 <= score <= total) }
}

// The sheet has each of these plays' points, substitutions, injuries and timeouts once, and no
// others.
pub spec fn SetSheet.accounts_for(self, plays: [Play]) -> Bool {
  every side: Side {
    block = @blocks.of(side)
    block.has_points(points_in(plays, side))
      and block.substitutions.map(sub => sub.swap) == substitutions_in(plays, side)
      and block.injuries.map(injury => injury.swap) == injuries_in(plays, side)
      and block.timeouts.size == timeouts_in(plays, side)
  }
}

internal fn SetSheet.of(book: Scorebook, index: Size) -> SetSheet {
  require index < book.logs.size
  claim result.accounts_for(book.logs[index].plays)

  log = book.logs[index]
  var scorer = Scorer.new(book.start_of_set(index))
  for at, play in log.plays {
    invariant scorer.game.adds_up_to(log.plays[..at])

    scorer.record(play)
  }

  SetSheet { served_first: log.served_first, blocks: scorer.blocks }
}

// Follows a set, and writes down each play.
type Scorer {
  game: Game,
  blocks: Both<Block>,
  last_server: Player? = none,  // in this turn of service
}
  claim every side: Side { @blocks.of(side).has_points(@game.score.of(side)) }
  claim every side: Side {
    @blocks.of(side).substitutions.map(sub => sub.swap) == @game.courts.of(side).substitutions
  }
  claim every side: Side {
    @blocks.of(side).injuries.map(injury => injury.swap) == @game.courts.of(side).injuries
  }
  claim every side: Side {
    @blocks.of(side).timeouts.size == @game.timeouts_taken.of(side)
  }

fn Scorer.new(take game: Game) -> Scorer {
  proved require game.adds_up_to([])

  home = empty_block(game.courts.home.lineup)
  away = empty_block(game.courts.away.lineup)
  Scorer { game, blocks: Both { home, away } }
}

fn empty_block(lineup: Lineup) -> Block {
  var rows = [Row { players: [] }; 6]
  for place, starter in lineup.starters { rows[place].players.push(starter) }
  Block { rows }
}

fn Scorer.record(edit self, play: Play) {
  claim follows(old @game, @game, play)

  match play {
    :rally(winner) => {
      mark_rally(edit @blocks, @game, winner, @last_server)
      @last_server = if winner == @game.serving { @game.next_server(winner) } else { none }
    }
    :substitution(side, swap) => {
      @blocks.of(side).add_player(@game.courts.of(side), swap)
      @blocks.of(side).substitutions.push(Substitution { swap, at: score_of(@game, side) })
    }
    :injury(side, swap) => {
      @blocks.of(side).add_player(@game.courts.of(side), swap)
      @blocks.of(side).injuries.push(Injury { swap, at: score_of(@game, side) })
    }
    :timeout(side) => @blocks.of(side).timeouts.push(score_of(@game, side))
    :libero_in(_, _) | :libero_out(_) => {}
  }

  @game.replay(play)
  follow_libero(edit @blocks.home.spells, @game, :home)
  follow_libero(edit @blocks.away.spells, @game, :away)
}

// The court is as it stood before the swap.
fn Block.add_player(edit self, court: Court, swap: Swap) {
  place = court.place_held_by(swap.outgoing) else panic("the outgoing player is on court")
  @rows[place].players.push(swap.incoming)
}

fn score_of(game: Game, side: Side) -> Score {
  Score { ours: game.score.of(side), theirs: game.score.of(side.other()) }
}

// The game is as it stood before the rally.
fn mark_rally(edit blocks: Both<Block>, game: Game, winner: Side, last_server: Player?) {
  claim every side: Side {
    every score: Int {
      is_new = side == winner and score == game.score.of(side) + 1
      blocks.of(side).times_marked(score) == (old blocks).of(side).times_marked(score) + Int(is_new)
    }
  }

  court = game.courts.of(game.serving)
  server = game.next_server(game.serving)
  edit serving = blocks.of(game.serving)
  if last_server != server {
    mark: Mark = if court.has_libero_at(1) { :libero_server(server) } else { :server(server) }
    serving.add_mark(court.place_at(1), mark)
  }

  new_score = game.score.of(winner) + 1
  if winner == game.serving {
    serving.add_mark(court.place_at(1), :point_on_serve(new_score))
  } else {
    serving.add_mark(court.place_at(1), :lost_serve)
    next_to_serve = game.courts.of(winner).place_at(2)
    blocks.of(winner).add_mark(next_to_serve, :side_out(new_score))
  }
}

fn Block.add_mark(edit self, place: Place, mark: Mark) {
  claim every score: Int {
    @times_marked(score) == (old self).times_marked(score) + Int(is_point(mark, score))
  }

  @rows[place].marks.push(mark)
}

// Brings the spells up to date after a play. It goes by the court, since a libero can leave without
// an entry.
fn follow_libero(edit spells: List<Spell>, game: Game, side: Side) {
  court = game.courts.of(side)
  score = score_of(game, side)
  current: Spell? = if court.libero is :on_court(libero, place) and game.winner() is none {
    Spell { libero, waiting: court.holders[place], from: score }
  } else {
    none
  }

  if edit spells.last() is some(latest) and latest.to is none {
    if current?.libero == latest.libero and current?.waiting == latest.waiting { return }
    latest.to = score
  }

  if current is some(spell) { spells.push(spell) }
}
