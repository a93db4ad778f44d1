// One team's half of the court, during one set.
//
// A *position* is a spot on the floor, and a *place* is a slot in the serving order. A player keeps
// her place for the whole set, while rotation moves the places through the positions.
//
//        net
//     4   3   2
//     5   6   1   Position 1 serves.
import ./league { League }
import ./refusal { Refusal }

// A shirt number.
pub type Player = Int where it >= 0
pub type Position = Int where 1 <= it <= 6

// Place 0 begins the set at position 1, place 1 at position 2, and so on.
pub type Place = Int where 0 <= it <= 5

// The starters are in positions 1 to 6, as they stand for the set's first serve.
pub data Lineup { starters: [Player; 6] }

pub data Swap { incoming: Player, outgoing: Player }

pub type Court {
  pub readonly roster: Set<Player>,
  pub readonly lineup: Lineup,
  pub readonly holders: [Player; 6],        // who holds each place
  pub readonly rotation: Place = 0,         // the place that's at position 1
  pub readonly places: Map<Player, Place>,  // the place of everyone who has played in this set
  pub readonly substitutions: List<Swap> = [],
}
  claim every place: Place { @places.get(@holders[place]) == place }
  claim every place: Place { @places.get(@lineup.starters[place]) == place }

  // Once a player has had a place in the order, she never gets another.
  claim every method {
    every player, place in old @places { @places.get(player) == place }
  }

  // The team has six different players on court, all from its roster.
  claim every a: Position {
    every b: Position { a == b or @player_at(a) != @player_at(b) }
  }
  claim every position: Position { @roster.has(@player_at(position)) }

pub fn Court.new(roster: Set<Player>, lineup: Lineup) -> Court {
  claim succeeds == every a in 0..6 {
    roster.has(lineup.starters[a]) and every b in 0..a { lineup.starters[a] != lineup.starters[b] }
  }

  claim if succeeds {
    every position: Position { result.player_at(position) == lineup.starters[position - 1] }
  }

  var places = Map<Player, Place>()
  for place, player in lineup.starters {
    if not roster.has(player) { fail Refusal.not_on_roster(player) }
    if places.has(player) { fail Refusal.listed_twice(player) }
    places[player] = place
  }

  Court { roster, lineup, holders: lineup.starters, places }
}

pub fn Court.place_at(self, position: Position) -> Place { (@rotation + position - 1) % 6 }

pub fn Court.player_at(self, position: Position) -> Player { @holders[@place_at(position)] }

// The six players on court, from position 1 to position 6.
pub fn Court.players(self) -> [Player; 6] {
  [@player_at(1), @player_at(2), @player_at(3), @player_at(4), @player_at(5), @player_at(6)]
}

// Everyone has moved one position clockwise: from 2 to 1, from 1 to 6, and so on.
pub spec fn is_rotated(before: Court, after: Court) -> Bool {
  after.player_at(6) == before.player_at(1)
    and every position in 1..6 { after.player_at(position) == before.player_at(position + 1) }
}

pub fn Court.rotate(edit self) {
  claim is_rotated(old self, self)

  @rotation = (@rotation + 1) % 6
}

// The place that this player holds now, or none if she's on the bench.
pub fn Court.place_held_by(self, player: Player) -> Place? {
  place = try @places.get(player)
  if @holders[place] == player { place } else { none }
}

// This is none if the league has no limit.
pub fn Court.substitutions_left(self, league: League) -> Int? {
  (try league.substitutions) - @substitutions.size
}

// Why this substitution isn't allowed, or none if it is.
pub fn Court.substitution_refusal(self, league: League, swap: Swap) -> Refusal? {
  Swap { incoming, outgoing } = swap
  if not @roster.has(incoming) { return :not_on_roster(incoming) }
  if @place_held_by(incoming) is not none { return :already_on_court(incoming) }
  place = @place_held_by(outgoing) else return :not_on_court(outgoing)
  if @places.get(incoming) is some(original) and original != place {
    return :wrong_place(incoming, @holders[original])
  }

  if league.pairs == :strict and @strict_pair_refusal(place, swap) is some(reason) { return reason }
  if @substitutions_left(league) is some(left) and left <= 0 { return :no_substitutions_left }
  none
}

fn Court.strict_pair_refusal(self, place: Place, swap: Swap) -> Refusal? {
  starter = @lineup.starters[place]
  if @substitutions.any(earlier => earlier.incoming == starter) {
    return :pair_is_finished(starter)
  }

  if swap.outgoing == starter or swap.incoming == starter { return none }
  :only_starter_returns(starter, swap.outgoing)
}

// The incoming player stands where the outgoing one stood, and nobody else has moved.
pub spec fn is_swapped(before: Court, after: Court, swap: Swap) -> Bool {
  every position: Position {
    was = before.player_at(position)
    after.player_at(position) == if was == swap.outgoing { swap.incoming } else { was }
  }
}

pub fn Court.substitute(edit self, league: League, swap: Swap) fails Refusal {
  claim fails == ((old self).substitution_refusal(league, swap) is not none)
  claim if fails { identical(self, old self) }
  claim if succeeds {
    is_swapped(old self, self, swap) and @substitutions == old @substitutions + [swap]
  }

  if @substitution_refusal(league, swap) is some(reason) { fail reason }
  place = @place_held_by(swap.outgoing) else panic("the outgoing player is on court")
  @holders[place] = swap.incoming
  @places[swap.incoming] = place
  @substitutions.push(swap)
}
