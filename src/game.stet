// One set, from its first serve to its last point. It's called a Game because Set is a collection.
import ./court { Court, Player, Position, Swap, has_libero_swapped, is_rotated, is_swapped }
import ./league { Count, League, SetLength }
import ./refusal { Refusal }
import ./sides { Both, Side }

// Something that happens during a set.
pub type Play =
  | rally(winner: Side)
  | timeout(Side)
  | substitution(Side, Swap)
  | injury(Side, Swap)  // The outgoing player is hurt.
  | libero_in(Side, Swap)
  | libero_out(Side)

pub type Game {
  pub readonly league: League,
  pub readonly length: SetLength,
  pub readonly courts: Both<Court>,
  pub readonly serving: Side,
  pub readonly score: Both<Size> = Both { home: 0, away: 0 },
  pub readonly timeouts_taken: Both<Count> = Both { home: 0, away: 0 },
}
  claim every side: Side { @timeouts_taken.of(side) <= @league.timeouts }
  claim if @league.substitutions is some(limit) {
    every side: Side { @courts.of(side).substitutions.size <= limit }
  }

  claim if @league.pairs == :strict {
    every side: Side { @courts.of(side).has_strict_pairs() }
  }

  // A libero is the server only if the league lets her be, and only ever in one place.
  claim {
    court = @courts.of(@serving)
    if court.lineup.liberos.has(court.player_at(1)) {
      @league.libero_may_serve
        and (court.libero_serving_place else court.rotation) == court.rotation
    }
  }

  // Play never goes on past the cap.
  claim if @length.cap is some(cap) {
    @score.home <= cap and @score.away <= cap and min(@score.home, @score.away) < cap
  }

pub fn Game.new(
  league: League,
  length: SetLength,
  take courts: Both<Court>,
  serving: Side,
) -> Game {
  require courts.home.is_unchanged() and courts.away.is_unchanged()

  Game { league, length, courts, serving }
}

// The side that has won the set, or none while it's still being played.
pub fn Game.winner(self) -> Side? {
  claim every side: Side {
    (result == side) == @length.is_won(@score.of(side), @score.of(side.other()))
  }

  if @length.is_won(@score.home, @score.away) { return :home }
  if @length.is_won(@score.away, @score.home) { return :away }
  none
}

// Who serves next for this side. The receiving team rotates first, so its server is at position 2.
pub fn Game.next_server(self, side: Side) -> Player {
  @courts.of(side).player_at(if side == @serving { 1 } else { 2 })
}

pub fn Game.timeouts_left(self, side: Side) -> Int {
  claim result >= 0 and result + @timeouts_taken.of(side) == @league.timeouts

  @league.timeouts - @timeouts_taken.of(side)
}

// Why this play can't happen now, or none if it can.
pub fn Game.refusal(self, play: Play) -> Refusal? {
  // While the set lasts, a team may take every timeout that the league gives it.
  claim if play is :timeout(side) and @winner() is none {
    (result is none) == (@timeouts_taken.of(side) < @league.timeouts)
  }

  claim if play is :substitution(side, swap) and @winner() is none {
    court = @courts.of(side)
    fits_pair = @league.pairs == :open or court.fits_strict_pair(swap)
    (result is none) == (court.may_substitute(@league, swap) and fits_pair)
  }

  claim if play is :injury(side, swap) and @winner() is none {
    (result is none) == @courts.of(side).may_take_over(swap)
  }

  claim if play is :libero_in(side, swap) and @winner() is none {
    (result is none) == @courts.of(side).may_bring_libero_in(@league, swap, side == @serving)
  }

  claim if play is :libero_out(side) and @winner() is none {
    (result is none) == @courts.of(side).may_take_libero_out()
  }

  // Whatever else is wrong with bringing the waiting player in, the scorer is told how it's done.
  claim if play is :substitution(side, swap) | :injury(side, swap) | :libero_in(side, swap) {
    (result == :returns_by_libero_out(swap.incoming))
      == (@winner() is none and @courts.of(side).replaced_by_libero() == swap.incoming)
  }

  if @winner() is not none { return :no_set_in_play }
  match play {
    :rally(_) => none
    :timeout(side) => if @timeouts_left(side) == 0 { :no_timeouts_left } else { none }
    :substitution(side, swap) => @courts.of(side).substitution_refusal(@league, swap)
    :injury(side, swap) => @courts.of(side).injury_refusal(swap)
    :libero_in(side, swap) => @courts.of(side).libero_refusal(@league, swap, side == @serving)
    :libero_out(side) => @courts.of(side).libero_out_refusal()
  }
}

// Who may come in for whom now, by a substitution.
pub fn Game.allowed_substitutions(self, side: Side) -> List<Swap> {
  claim every swap: Swap {
    result.has(swap) == (@refusal(:substitution(side, swap)) is none)
  }

  @courts.of(side).conceivable_swaps().filter(swap => @refusal(:substitution(side, swap)) is none)
}

// Which libero may come in for whom now.
pub fn Game.allowed_libero_swaps(self, side: Side) -> List<Swap> {
  claim every swap: Swap {
    result.has(swap) == (@refusal(:libero_in(side, swap)) is none)
  }

  @courts.of(side).conceivable_swaps().filter(swap => @refusal(:libero_in(side, swap)) is none)
}

// What a play does to a set.
pub spec fn follows(before: Game, after: Game, play: Play) -> Bool {
  after.league == before.league
    and after.length == before.length
    and after.serving == (if play is :rally(winner) { winner } else { before.serving })
    and every side: Side {
      is_counted(before, after, play, side)
        and has_moved(before.courts.of(side), after.courts.of(side), play, side, before.serving)
        and remembers(before.courts.of(side), after.courts.of(side), play, side == before.serving)
        and notes_libero_leaving(before, after, play, side)
    }
}

// Each point, timeout, substitution and injury is counted once, for the right team.
spec fn is_counted(before: Game, after: Game, play: Play, side: Side) -> Bool {
  points = if play == :rally(side) { 1 } else { 0 }
  timeouts = if play == :timeout(side) { 1 } else { 0 }
  swaps: [Swap] = if play is :substitution(team, swap) and team == side { [swap] } else { [] }
  injuries: [Swap] = if play is :injury(team, swap) and team == side { [swap] } else { [] }

  after.score.of(side) == before.score.of(side) + points
    and after.timeouts_taken.of(side) == before.timeouts_taken.of(side) + timeouts
    and after.courts.of(side).substitutions == before.courts.of(side).substitutions + swaps
    and after.courts.of(side).injuries == before.courts.of(side).injuries + injuries
}

// A team rotates exactly when it wins back the serve. Otherwise only its own changes move anyone.
spec fn has_moved(before: Court, after: Court, play: Play, side: Side, had_serve: Side) -> Bool {
  rotates = play == :rally(side) and side != had_serve
  after.rotation == (if rotates { (before.rotation + 1) % 6 } else { before.rotation })
    and every place in 0..6 {
      // This covers the player who is waiting behind a libero too.
      holder = before.holders[place]
      after.holders[place] == match play {
        :substitution(team, swap) | :injury(team, swap)
          if team == side and holder == swap.outgoing => swap.incoming
        else => holder
      }
    }
    and match play {
      :rally(_) if rotates => is_rotated(before, after)
      :substitution(team, swap) | :injury(team, swap) if team == side =>
        is_swapped(before, after, swap)
      :libero_in(team, swap) if team == side => has_libero_swapped(before, after, swap)
      :libero_out(team) if team == side => every position: Position {
        after.player_at(position) == before.holder_at(position)
      }
      else => after.players() == before.players()
    }
}

// The roster, the liberos, each player's place and the libero's serving place all last the set.
spec fn remembers(before: Court, after: Court, play: Play, had_serve: Bool) -> Bool {
  libero_served = play is :rally(_) and had_serve and before.lineup.liberos.has(before.player_at(1))

  identical(after.roster, before.roster)
    and identical(after.lineup, before.lineup)
    and (every player, place in before.places { after.places.get(player) == place })
    and if libero_served {
      after.libero_serving_place == before.rotation
    } else {
      after.libero_serving_place == before.libero_serving_place
    }
}

// A libero rotates off only from position 5. That's noted until the next rally, or until her team
// makes another entry for a libero.
spec fn notes_libero_leaving(before: Game, after: Game, play: Play, side: Side) -> Bool {
  court = before.courts.of(side)
  rotates = play == :rally(side) and side != before.serving

  after.courts.of(side).just_rotated_off() == match play {
    :rally(_) => if rotates and court.has_libero_at(5) { court.player_at(5) } else { none }
    :libero_in(team, _) | :libero_out(team) if team == side => none
    else => court.just_rotated_off()
  }
}

// This is the only way to change a Game.
pub fn Game.record(edit self, play: Play) fails Refusal {
  claim fails == ((old self).refusal(play) is not none)
  claim if fails Refusal(reason) { (old self).refusal(play) == reason }
  claim if fails { identical(self, old self) }
  claim if (old self).winner() is not none { fails }
  claim if (old self).winner() is none and play is :rally(_) { succeeds }

  // The proof is much quicker with one kind of play at a time.
  claim if succeeds { follows(old self, self, play) } by { cases play }

  // After a rally, the server is the one whom `next_server` named.
  claim if succeeds and play is :rally(winner) {
    @courts.of(winner).player_at(1) == (old self).next_server(winner)
  }

  // An injury never changes how many substitutions a team has left.
  claim if play is :injury(_, _) {
    every side: Side {
      @courts.of(side).substitutions_left(@league)
        == (old self).courts.of(side).substitutions_left(old @league)
    }
  }

  if @refusal(play) is some(reason) { fail reason }
  match play {
    :rally(winner) => {
      @courts.home.play_rally(served: @serving == :home, won: winner == :home)
      @courts.away.play_rally(served: @serving == :away, won: winner == :away)
      @serving = winner
      @score.of(winner) += 1
    }
    :timeout(side) => @timeouts_taken.of(side) += 1
    :substitution(side, swap) => @courts.of(side).substitute(@league, swap)
    :injury(side, swap) => @courts.of(side).replace_hurt_player(swap)
    :libero_in(side, swap) => @courts.of(side).bring_libero_in(@league, swap, side == @serving)
    :libero_out(side) => @courts.of(side).take_libero_out()
  }
}

pub spec fn points_in(plays: [Play], side: Side) -> Int {
  plays.count(play => play == :rally(side))
}

pub spec fn timeouts_in(plays: [Play], side: Side) -> Int {
  plays.count(play => play == :timeout(side))
}

pub spec fn substitutions_in(plays: [Play], side: Side) -> [Swap] {
  plays.flat_map(play => if play is :substitution(team, swap) and team == side {
    [swap]
  } else {
    []
  })
}

pub spec fn injuries_in(plays: [Play], side: Side) -> [Swap] {
  plays.flat_map(play => if play is :injury(team, swap) and team == side { [swap] } else { [] })
}

// The set's points, timeouts, substitutions and injuries are just those among these plays.
pub spec fn Game.adds_up_to(self, plays: [Play]) -> Bool {
  every side: Side {
    @score.of(side) == points_in(plays, side)
      and @timeouts_taken.of(side) == timeouts_in(plays, side)
      and @courts.of(side).substitutions == substitutions_in(plays, side)
      and @courts.of(side).injuries == injuries_in(plays, side)
  }
}

// Only claims use this, but it's ordinary code, so that it can call `record`.
fn after_play(take game: Game, play: Play) -> Game? {
  game.record(play) catch _ { return none }
  game
}

// Whenever the scorer is told that the libero has to go out first, that makes her play acceptable.
pub proof fn libero_advice_works(game: Game, play: Play) {
  require game.refusal(play) is :replaced_by_libero(_)

  claim play is :substitution(side, _) | :injury(side, _)
    and after_play(game, :libero_out(side)) is some(then)
    and then.refusal(play) is none
}

// A play that has the waiting player going out gets that advice only if nothing else is wrong.
// Otherwise it gets the reason that it would once the libero was out.
pub proof fn libero_advice_comes_last(game: Game, side: Side, swap: Swap, play: Play) {
  require game.winner() is none
  require play == :substitution(side, swap) or play == :injury(side, swap)
  require game.courts.of(side).replaced_by_libero() == swap.outgoing
  require swap.incoming != swap.outgoing

  claim after_play(game, :libero_out(side)) is some(then)
    and game.refusal(play) == (then.refusal(play) else :replaced_by_libero(swap.outgoing))

  if after_play(game, :libero_out(side)) is some(then) {
    before = game.courts.of(side)
    after = then.courts.of(side)
    prove after.holders == before.holders
    prove identical(after.places, before.places)
    prove after.replaced_by_libero() is none
    advice = Refusal.replaced_by_libero(swap.outgoing)
    prove before.injury_refusal(swap) == (after.injury_refusal(swap) else advice)
    prove before.substitution_refusal(game.league, swap)
      == (after.substitution_refusal(game.league, swap) else advice)
  }
}

// The set after these plays, or none if one of them is refused.
pub spec fn replayed(start: Game, plays: [Play]) -> Game? {
  last = plays.last() else return start
  after_play(try replayed(start, plays[..plays.size - 1]), last)
}

// Records a play from a set's log.
internal fn Game.replay(edit self, play: Play) {
  claim identical(after_play(old self, play), some(self))
  claim follows(old self, self, play)

  @record(play) catch _ { panic("a play is only logged once it's accepted") }
}
