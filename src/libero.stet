// A libero stands in for a player in the back row, without taking over her place.
part of court

// The player who is waiting on the bench while a libero stands in for her.
pub fn Court.replaced_by_libero(self) -> Player? {
  claim every position: Position { (result == @holder_at(position)) == @has_libero_at(position) }

  if @libero is :on_court(_, place) { @holders[place] } else { none }
}

// A libero may replace anyone else in the back row. Only the serve can stop her.
pub spec fn Court.may_bring_libero_in(self, league: League, swap: Swap, is_serving: Bool) -> Bool {
  may_serve = league.libero_may_serve and (@libero_serving_place else @rotation) == @rotation

  @lineup.liberos.has(swap.incoming)
    and swap.incoming != swap.outgoing
    and (swap.outgoing == @player_at(5)
      or swap.outgoing == @player_at(6)
      or (swap.outgoing == @player_at(1) and (may_serve or not is_serving)))
}

// Why this libero can't come in for this player, or none if she can.
pub fn Court.libero_refusal(self, league: League, swap: Swap, is_serving: Bool) -> Refusal? {
  claim (result is none) == @may_bring_libero_in(league, swap, is_serving)

  Swap { incoming, outgoing } = swap
  if @replaced_by_libero() == incoming { return :returns_by_libero_out(incoming) }
  if not @lineup.liberos.has(incoming) { return :not_a_libero(incoming) }
  position = @position_of(outgoing) else return :not_on_court(outgoing)
  if incoming == outgoing { return :already_on_court(incoming) }
  if is_front_row(position) { return :libero_in_front_row(outgoing) }
  if is_serving and position == 1 { @libero_serve_refusal(league) } else { none }
}

// Why a libero can't serve in this rotation, or none if she can.
pub fn Court.libero_serve_refusal(self, league: League) -> Refusal? {
  if not league.libero_may_serve { return :libero_may_not_serve }
  place = try @libero_serving_place
  if place == @place_at(1) { none } else { :libero_serves_elsewhere(@holders[place]) }
}

// The libero stands where the outgoing player stood, and every other position has its holder.
pub spec fn has_libero_swapped(before: Court, after: Court, swap: Swap) -> Bool {
  every position: Position {
    is_replaced = before.player_at(position) == swap.outgoing
    after.player_at(position)
      == if is_replaced { swap.incoming } else { before.holder_at(position) }
  }
}

// If a libero is already in for someone else, that player returns at the same time.
pub fn Court.bring_libero_in(edit self, league: League, swap: Swap, is_serving: Bool)
    fails Refusal {
  claim fails == ((old self).libero_refusal(league, swap, is_serving) is not none)
  claim if fails { identical(self, old self) } else { has_libero_swapped(old self, self, swap) }

  if @libero_refusal(league, swap, is_serving) is some(reason) { fail reason }
  position = @position_of(swap.outgoing) else panic("the outgoing player is on court")
  @libero = :on_court(swap.incoming, @place_at(position))
}

pub spec fn Court.just_rotated_off(self) -> Player? {
  if @libero is :rotated_off(libero) { libero } else { none }
}

// A scorer who sees the libero rotate off may well write that down, so it's accepted too.
pub spec fn Court.may_take_libero_out(self) -> Bool {
  @just_rotated_off() is not none or any player in @players() { @lineup.liberos.has(player) }
}

pub fn Court.libero_out_refusal(self) -> Refusal? {
  claim (result is none) == @may_take_libero_out()

  if @libero is :off_court { :no_libero_on_court } else { none }
}

pub fn Court.take_libero_out(edit self) fails Refusal {
  if @libero_out_refusal() is some(reason) { fail reason }
  @libero = :off_court
}
