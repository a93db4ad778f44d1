// One set, from its first serve to its last point. It's called a Game because Set is a collection.
import ./court { Court, Player, Position, Swap, has_libero_swapped, is_rotated, is_swapped }
import ./league { Count, League, SetLength }
import ./refusal { Refusal }
import ./sides { Both, Side }

// Something that happens during a set.
pub type Play =
  | rally(winner: Side)
  | timeout(Side)
  | substitution(Side, Swap)
  | libero_in(Side, Swap)
  | libero_out(Side)

pub type Game {
  pub readonly league: League,
  pub readonly length: SetLength,
  pub readonly courts: Both<Court>,
  pub readonly serving: Side,
  pub readonly score: Both<Count> = Both { home: 0, away: 0 },
  pub readonly timeouts_taken: Both<Count> = Both { home: 0, away: 0 },
}
  claim every side: Side { @timeouts_taken.of(side) <= @league.timeouts }
  claim if @league.substitutions is some(limit) {
    every side: Side { @courts.of(side).substitutions.size <= limit }
  }

  // A libero is the server only if the league lets her be, and only ever in one place.
  claim {
    court = @courts.of(@serving)
    if court.lineup.liberos.has(court.player_at(1)) {
      @league.libero_may_serve
        and (court.libero_serving_place else court.rotation) == court.rotation
    }
  }

  // Play never goes on past the cap.
  claim if @length.cap is some(cap) {
    @score.home <= cap and @score.away <= cap and min(@score.home, @score.away) < cap
  }

pub fn Game.new(league: League, length: SetLength, courts: Both<Court>, serving: Side) -> Game {
  require courts.home.is_unchanged() and courts.away.is_unchanged()

  Game { league, length, courts, serving }
}

// The side that has won the set, or none while it's still being played.
pub fn Game.winner(self) -> Side? {
  claim every side: Side {
    (result == side) == @length.is_won(@score.of(side), @score.of(side.other()))
  }

  if @length.is_won(@score.home, @score.away) { return :home }
  if @length.is_won(@score.away, @score.home) { return :away }
  none
}

// Who serves next for this side. The receiving team rotates first, so its server is at position 2.
pub fn Game.next_server(self, side: Side) -> Player {
  @courts.of(side).player_at(if side == @serving { 1 } else { 2 })
}

pub fn Game.timeouts_left(self, side: Side) -> Int { @league.timeouts - @timeouts_taken.of(side) }

// Why this play can't happen now, or none if it can.
pub fn Game.refusal(self, play: Play) -> Refusal? {
  if @winner() is not none { return :no_set_in_play }
  match play {
    :rally(_) => none
    :timeout(side) => if @timeouts_left(side) == 0 { :no_timeouts_left } else { none }
    :substitution(side, swap) => @courts.of(side).substitution_refusal(@league, swap)
    :libero_in(side, swap) => @courts.of(side).libero_refusal(@league, swap, side == @serving)
    :libero_out(side) => @courts.of(side).libero_out_refusal()
  }
}

// Who may come in for whom now, by a substitution.
pub fn Game.allowed_substitutions(self, side: Side) -> List<Swap> {
  claim every swap: Swap {
    result.has(swap) == (@refusal(:substitution(side, swap)) is none)
  }

  @courts.of(side).conceivable_swaps().filter(swap => @refusal(:substitution(side, swap)) is none)
}

// Which libero may come in for whom now.
pub fn Game.allowed_libero_swaps(self, side: Side) -> List<Swap> {
  claim every swap: Swap {
    result.has(swap) == (@refusal(:libero_in(side, swap)) is none)
  }

  @courts.of(side).conceivable_swaps().filter(swap => @refusal(:libero_in(side, swap)) is none)
}

// This is the only way to change a Game.
pub fn Game.record(edit self, play: Play) fails Refusal {
  claim fails == ((old self).refusal(play) is not none)
  claim if fails { identical(self, old self) }
  claim if (old self).winner() is not none { fails }
  claim if (old self).winner() is none and play is :rally(_) { succeeds }
  claim @league == old @league and @length == old @length

  // Only a rally moves the score or the serve, and both go to its winner.
  claim every side: Side {
    won = succeeds and play == :rally(side)
    @score.of(side) == (old @score).of(side) + if won { 1 } else { 0 }
  }

  claim @serving == if succeeds and play is :rally(winner) { winner } else { old @serving }

  // A team rotates exactly when it wins back the serve. Otherwise only a player change moves
  // anyone.
  claim every side: Side {
    before = (old @courts).of(side)
    after = @courts.of(side)
    if succeeds and play == :rally(side) and side != old @serving {
      is_rotated(before, after)
    } else if succeeds and play is :substitution(team, swap) and team == side {
      is_swapped(before, after, swap)
    } else if succeeds and play is :libero_in(team, swap) and team == side {
      has_libero_swapped(before, after, swap)
    } else if succeeds and play == :libero_out(side) {
      every position: Position { after.player_at(position) == before.holder_at(position) }
    } else {
      after.players() == before.players()
    }
  }

  // After a rally, the server is the one whom `next_server` named.
  claim if succeeds and play is :rally(winner) {
    @courts.of(winner).player_at(1) == (old self).next_server(winner)
  }

  // Every timeout is counted against the team that took it.
  claim every side: Side {
    took = succeeds and play == :timeout(side)
    @timeouts_taken.of(side) == (old @timeouts_taken).of(side) + if took { 1 } else { 0 }
  }

  if @refusal(play) is some(reason) { fail reason }
  match play {
    :rally(winner) => {
      @courts.home.play_rally(served: @serving == :home, won: winner == :home)
      @courts.away.play_rally(served: @serving == :away, won: winner == :away)
      @serving = winner
      @score.of(winner) += 1
    }
    :timeout(side) => @timeouts_taken.of(side) += 1
    :substitution(side, swap) => @courts.of(side).substitute(@league, swap)
    :libero_in(side, swap) => @courts.of(side).bring_libero_in(@league, swap, side == @serving)
    :libero_out(side) => @courts.of(side).take_libero_out()
  }
}
