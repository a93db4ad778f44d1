// In a takeover, a player from the bench gets another's place in the order. Substitutions and
// injuries are its two kinds.
part of court

// The league has a say only in a substitution.
type Takeover = substitution(read League) | injury

// These are all the conditions for an injury. A substitution only adds to them.
pub spec fn Court.may_take_over(self, swap: Swap) -> Bool {
  is_from_bench = @roster.has(swap.incoming)
    and not @lineup.liberos.has(swap.incoming)
    and not @holders.has(swap.incoming)
  takes_own_place = any position: Position {
    @player_at(position) == swap.outgoing
      and not @has_libero_at(position)
      and (@places.get(swap.incoming) else @place_at(position)) == @place_at(position)
  }

  is_from_bench and takes_own_place and not @was_hurt(swap.incoming)
}

// Why this player can't take over that one's place, or none if she can.
fn Court.takeover_refusal(self, kind: Takeover, swap: Swap) -> Refusal? {
  claim if result is none { @may_take_over(swap) }
  claim if kind is :injury and @may_take_over(swap) { result is none }

  Swap { incoming, outgoing } = swap
  waiting = @replaced_by_libero()
  if incoming == waiting { return :returns_by_libero_out(incoming) }
  if not @roster.has(incoming) { return :not_on_roster(incoming) }
  if @is_hurt(incoming) { return :hurt(incoming) }
  if @lineup.liberos.has(incoming) { return kind.refusal_of_libero(incoming) }
  if @lineup.liberos.has(outgoing) { return kind.refusal_of_libero(outgoing) }
  if @place_held_by(incoming) is not none { return :already_on_court(incoming) }
  place = @place_held_by(outgoing) else return :not_on_court(outgoing)

  // This is the position that `may_take_over` asks for.
  spec position = @position_of_place(place)
  prove @place_at(position) == place and @holder_at(position) == outgoing

  if @places.get(incoming) is some(original) and original != place {
    return :wrong_place(incoming, @holders[original])
  }

  if kind is :substitution(league) and @league_refusal(league, swap, place) is some(reason) {
    return reason
  }

  // This tells the scorer to take the libero out and try again, so it has to be the last reason.
  if outgoing == waiting { :replaced_by_libero(outgoing) } else { none }
}

fn Takeover.refusal_of_libero(self, libero: Player) -> Refusal {
  match self {
    :substitution(_) => :libero_in_substitution(libero)
    :injury => :libero_in_injury(libero)
  }
}

// The incoming player stands where the outgoing one stood, and nobody else has moved.
pub spec fn is_swapped(before: Court, after: Court, swap: Swap) -> Bool {
  every position: Position {
    was = before.player_at(position)
    after.player_at(position) == if was == swap.outgoing { swap.incoming } else { was }
  }
}

fn Court.take_over(edit self, kind: Takeover, swap: Swap) fails Refusal {
  claim if succeeds { is_swapped(old self, self, swap) }
  claim every place: Place {
    holder = (old @holders)[place]
    @holders[place] == if succeeds and holder == swap.outgoing { swap.incoming } else { holder }
  }

  if @takeover_refusal(kind, swap) is some(reason) { fail reason }
  place = @place_held_by(swap.outgoing) else panic("the outgoing player is on court")
  @holders[place] = swap.incoming
  @places[swap.incoming] = place
  match kind {
    :substitution(_) => @substitutions.push(swap)
    :injury => @injuries.push(swap)
  }
}
