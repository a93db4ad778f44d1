// A player from the bench takes over another's place. This is all that a substitution and an injury
// have in common.
part of court

// These are all the conditions for an injury. A substitution only adds to them.
pub spec fn Court.may_take_over(self, swap: Swap) -> Bool {
  is_from_bench = @roster.has(swap.incoming)
    and not @lineup.liberos.has(swap.incoming)
    and not @holders.has(swap.incoming)
  takes_own_place = any position: Position {
    @player_at(position) == swap.outgoing
      and not @has_libero_at(position)
      and (@places.get(swap.incoming) else @place_at(position)) == @place_at(position)
  }

  is_from_bench and takes_own_place and not @was_hurt(swap.incoming)
}

// Why this player can't take over that one's place, even once no libero stands in it. These reasons
// hold in any league, and for an injury as much as for a substitution.
fn Court.takeover_refusal(self, swap: Swap) -> Refusal? {
  claim (result is none and @replaced_by_libero() != swap.outgoing) == @may_take_over(swap)

  Swap { incoming, outgoing } = swap
  if @replaced_by_libero() == incoming { return :returns_by_libero_out(incoming) }
  if not @roster.has(incoming) { return :not_on_roster(incoming) }
  if @is_hurt(incoming) { return :hurt(incoming) }
  if @lineup.liberos.has(incoming) { return :libero_in_substitution(incoming) }
  if @lineup.liberos.has(outgoing) { return :libero_in_substitution(outgoing) }
  if @place_held_by(incoming) is not none { return :already_on_court(incoming) }
  place = @place_held_by(outgoing) else return :not_on_court(outgoing)

  // This is the position that `may_take_over` asks for.
  spec position = @position_of_place(place)
  prove @place_at(position) == place and @holder_at(position) == outgoing

  if @places.get(incoming) is some(original) and original != place {
    return :wrong_place(incoming, @holders[original])
  }

  none
}

// This tells the scorer to take the libero out and try again, so it's the last reason to be
// checked.
fn Court.waiting_refusal(self, outgoing: Player) -> Refusal? {
  if @replaced_by_libero() == outgoing { :replaced_by_libero(outgoing) } else { none }
}

// The incoming player stands where the outgoing one stood, and nobody else has moved.
pub spec fn is_swapped(before: Court, after: Court, swap: Swap) -> Bool {
  every position: Position {
    was = before.player_at(position)
    after.player_at(position) == if was == swap.outgoing { swap.incoming } else { was }
  }
}
