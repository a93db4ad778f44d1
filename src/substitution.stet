// A substitution is a takeover that has to keep to the league's limit and its rule on pairs.
part of court

pub spec fn Court.has_come_in(self, player: Player) -> Bool {
  any swap in @substitutions { swap.incoming == player }
}

pub spec fn Court.has_gone_out(self, player: Player) -> Bool {
  any swap in @substitutions { swap.outgoing == player }
}

// This is none if the league has no limit.
pub fn Court.substitutions_left(self, league: League) -> Int? {
  claim if league.substitutions is some(limit) {
    result is some(left) and left + @substitutions.size == limit
  } else {
    result is none
  }

  (try league.substitutions) - @substitutions.size
}

// With open pairs, these are all the conditions. Strict pairs only add to them.
pub spec fn Court.may_substitute(self, league: League, swap: Swap) -> Bool {
  is_within_limit = if league.substitutions is some(limit) { @substitutions.size < limit }
  @may_take_over(swap) and is_within_limit
}

// Either a starter goes out for the first time, or she comes back for the player who replaced her.
// Neither can happen in a place that has had an injury.
pub spec fn Court.fits_strict_pair(self, swap: Swap) -> Bool {
  Swap { incoming, outgoing } = swap
  opens_pair = @lineup.starters.has(outgoing) and not @has_gone_out(outgoing)
  closes_pair = @lineup.starters.has(incoming)
    and @substitutions.has(Swap { incoming: outgoing, outgoing: incoming })
  (opens_pair or closes_pair) and not @shares_place_with_hurt(outgoing)
}

// Each substitution was of a starter and a substitute, and nobody has come in or gone out twice.
// So a starter who has come back still holds her place, unless she was hurt.
pub spec fn Court.has_strict_pairs(self) -> Bool {
  every at, swap in @substitutions {
    @lineup.starters.has(swap.incoming) != @lineup.starters.has(swap.outgoing)
      and (if @lineup.starters.has(swap.incoming) {
        @holders.has(swap.incoming) or @was_hurt(swap.incoming)
      })
      and every before in 0..at {
        earlier = @substitutions[before]
        earlier.incoming != swap.incoming and earlier.outgoing != swap.outgoing
      }
  }
}

// Why this substitution isn't allowed, or none if it is.
pub fn Court.substitution_refusal(self, league: League, swap: Swap) -> Refusal? {
  spec is_legal = @may_substitute(league, swap)

  claim if result is none { is_legal }
  claim if is_legal and league.pairs == :open { result is none }
  claim if league.pairs == :strict and @has_strict_pairs() {
    (result is none) == (is_legal and @fits_strict_pair(swap))
  }

  @takeover_refusal(:substitution(league), swap)
}

// Why the league forbids this substitution in the outgoing player's place, or none if it doesn't.
fn Court.league_refusal(self, league: League, swap: Swap, place: Place) -> Refusal? {
  if league.pairs == :strict and @strict_pair_refusal(swap, place) is some(reason) { return reason }
  if @substitutions_left(league) is some(left) and left <= 0 { return :no_substitutions_left }
  none
}

fn Court.strict_pair_refusal(self, swap: Swap, place: Place) -> Refusal? {
  claim if @has_strict_pairs() and @may_take_over(swap) and @holders[place] == swap.outgoing {
    (result is none) == @fits_strict_pair(swap)
  }

  if @has_had_injury(place) { return :pair_ended_by_injury(swap.outgoing) }

  starter = @lineup.starters[place]
  if @substitutions.any(earlier => earlier.incoming == starter) {
    return :pair_is_finished(starter)
  }

  // With no injury in this place, anyone but its starter came in by a substitution for her.
  prove if @has_strict_pairs() and @holders[place] != starter {
    @substitutions.has(Swap { incoming: @holders[place], outgoing: starter })
  } by {
    prove @has_come_in(@holders[place])
  }

  if swap.outgoing == starter or swap.incoming == starter { return none }
  :only_starter_returns(starter, swap.outgoing)
}

pub fn Court.substitute(edit self, league: League, swap: Swap) fails Refusal {
  claim fails == ((old self).substitution_refusal(league, swap) is not none)
  claim if fails { identical(self, old self) }
  claim if succeeds {
    is_swapped(old self, self, swap) and @substitutions == old @substitutions + [swap]
  }

  claim if league.pairs == :strict and (old self).has_strict_pairs() { @has_strict_pairs() }

  @take_over(:substitution(league), swap)
}
