// An injury is a takeover of a hurt player's place. She stays off for the rest of the set.
part of court

pub spec fn Court.has_replaced_hurt(self, player: Player) -> Bool {
  any injury in @injuries { injury.incoming == player }
}

pub spec fn Court.was_hurt(self, player: Player) -> Bool {
  any injury in @injuries { injury.outgoing == player }
}

pub spec fn Court.shares_place_with_hurt(self, player: Player) -> Bool {
  any injury in @injuries { @places.get(injury.outgoing) == @places.get(player) }
}

fn Court.is_hurt(self, player: Player) -> Bool {
  @injuries.any(injury => injury.outgoing == player)
}

fn Court.has_had_injury(self, place: Place) -> Bool {
  @injuries.any(injury => @places.get(injury.outgoing) == place)
}

// Why this hurt player can't be replaced by this one, or none if she can. The league has no say.
pub fn Court.injury_refusal(self, swap: Swap) -> Refusal? {
  claim (result is none) == @may_take_over(swap)

  @takeover_refusal(:injury, swap)
}

pub fn Court.replace_hurt_player(edit self, swap: Swap) fails Refusal {
  claim fails == ((old self).injury_refusal(swap) is not none)
  claim if fails { identical(self, old self) }
  claim if succeeds {
    is_swapped(old self, self, swap) and @injuries == old @injuries + [swap]
  }

  claim if (old self).has_strict_pairs() { @has_strict_pairs() }

  @take_over(:injury, swap)
}
