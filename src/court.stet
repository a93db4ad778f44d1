// One team's half of the court, during one set.
//
// A *position* is a spot on the floor, and a *place* is a slot in the serving order. A player keeps
// her place for the whole set, while rotation moves the places through the positions.
//
//        net
//     4   3   2
//     5   6   1   Position 1 serves.
import ./league { League }
import ./refusal { Refusal }

// This file has the lineup, who stands where, and rotation. Its parts have the changes of player.
part takeover, substitution, injury, libero

// A shirt number.
pub type Player = Int where it >= 0
pub type Position = Int where 1 <= it <= 6

// Place 0 begins the set at position 1, place 1 at position 2, and so on.
pub type Place = Int where 0 <= it <= 5

// The starters are in positions 1 to 6, as they stand for the set's first serve.
pub data Lineup { starters: [Player; 6], liberos: Set<Player> = Set() }

pub data Swap { incoming: Player, outgoing: Player }

// A libero never holds a place. She stands in for its holder, who returns when she leaves.
pub type Libero =
  | off_court
  | on_court(libero: Player, place: Place)
  | rotated_off(libero: Player)  // The last rally would have taken her to the front row.

pub type Court {
  pub readonly roster: Set<Player>,
  pub readonly lineup: Lineup,
  pub readonly holders: [Player; 6],        // who holds each place
  pub readonly rotation: Place = 0,         // the place that's at position 1
  pub readonly places: Map<Player, Place>,  // the place of everyone who has played in this set
  pub readonly substitutions: List<Swap> = [],
  pub readonly injuries: List<Swap> = [],  // In each, the outgoing player was hurt.
  pub readonly libero: Libero = :off_court,
  pub readonly libero_serving_place: Place? = none,  // set by a libero's first serve
}
  claim every libero in @lineup.liberos { @roster.has(libero) and not @places.has(libero) }
  claim every place: Place { @roster.has(@holders[place]) }
  claim if @libero is :on_court(libero, place) {
    @lineup.liberos.has(libero) and not is_front_row(@position_of_place(place))
  }
  claim every place: Place { @places.get(@holders[place]) == place }
  claim every place: Place { @places.get(@lineup.starters[place]) == place }

  // Once a player has had a place in the order, she never gets another.
  claim every method {
    every player, place in old @places { @places.get(player) == place }
  }

  // The lists of substitutions and injuries account for who has a place, and for who holds it.
  claim every swap in @substitutions {
    @places.get(swap.incoming) is some(place) and @places.get(swap.outgoing) == place
  }
  claim every swap in @injuries {
    @places.get(swap.incoming) is some(place) and @places.get(swap.outgoing) == place
  }
  claim every player, place in @places {
    player == @lineup.starters[place] or @has_come_in(player) or @has_replaced_hurt(player)
  }
  claim every player, place in @places {
    player == @holders[place] or @has_gone_out(player) or @was_hurt(player)
  }
  claim every place: Place {
    starter = @lineup.starters[place]
    if @holders[place] == starter and not @shares_place_with_hurt(starter) {
      @has_gone_out(starter) == @has_come_in(starter)
    }
  }

  // A hurt player isn't on court, and isn't waiting behind a libero either.
  claim every injury in @injuries {
    not @holders.has(injury.outgoing)
      and every position: Position { @player_at(position) != injury.outgoing }
  }

  // The team has six different players on court, all from its roster.
  claim every a: Position {
    every b: Position { a == b or @player_at(a) != @player_at(b) }
  }
  claim every position: Position { @roster.has(@player_at(position)) }

  // Everyone on court but the libero stands in her own place.
  claim every position: Position {
    player = @player_at(position)
    @lineup.liberos.has(player) or @places.get(player) == @place_at(position)
  }

  // A libero is never at the net.
  claim every position in 2..=4 { not @lineup.liberos.has(@player_at(position)) }

fn is_front_row(position: Position) -> Bool { position is 2..=4 }

// Six different starters from the roster, and liberos from the rest of it.
pub spec fn is_valid_lineup(roster: Set<Player>, lineup: Lineup) -> Bool {
  has_six_starters = every a in 0..6 {
    roster.has(lineup.starters[a]) and every b in 0..a { lineup.starters[a] != lineup.starters[b] }
  }

  has_spare_liberos = every libero in lineup.liberos {
    roster.has(libero) and not lineup.starters.has(libero)
  }

  has_six_starters and has_spare_liberos
}

// The starters stand where the lineup puts them, nobody else has a place, and nothing has happened.
pub spec fn starts_from(court: Court, roster: Set<Player>, lineup: Lineup) -> Bool {
  identical(court.roster, roster)
    and identical(court.lineup, lineup)
    and (every position: Position { court.player_at(position) == lineup.starters[position - 1] })
    and (every player, place in court.places { player == lineup.starters[place] })
    and court.rotation == 0
    and court.substitutions.is_empty()
    and court.injuries.is_empty()
    and court.libero is :off_court
    and court.libero_serving_place is none
}

pub fn Court.new(roster: Set<Player>, lineup: Lineup) -> Court fails Refusal {
  claim succeeds == is_valid_lineup(roster, lineup)
  claim if succeeds { starts_from(result, roster, lineup) }

  var places = Map<Player, Place>()
  for place, player in lineup.starters {
    if not roster.has(player) { fail Refusal.not_on_roster(player) }
    if places.has(player) { fail Refusal.listed_twice(player) }
    places[player] = place
  }

  for libero in lineup.liberos {
    if not roster.has(libero) { fail Refusal.not_on_roster(libero) }
    if places.has(libero) { fail Refusal.listed_twice(libero) }
  }

  Court { roster, lineup, holders: lineup.starters, places }
}

// Whether the team still stands as its lineup says.
pub fn Court.is_unchanged(self) -> Bool {
  @rotation == 0
    and @substitutions.is_empty()
    and @injuries.is_empty()
    and @libero is :off_court
    and @libero_serving_place is none
}

pub fn Court.place_at(self, position: Position) -> Place { (@rotation + position - 1) % 6 }

fn Court.position_of_place(self, place: Place) -> Position { (place - @rotation + 6) % 6 + 1 }

// Who would be at this position if there were no libero.
pub fn Court.holder_at(self, position: Position) -> Player { @holders[@place_at(position)] }

pub fn Court.has_libero_at(self, position: Position) -> Bool {
  claim result == @lineup.liberos.has(@player_at(position))

  @libero is :on_court(_, place) and place == @place_at(position)
}

pub fn Court.player_at(self, position: Position) -> Player {
  if @libero is :on_court(libero, place) and place == @place_at(position) { return libero }
  @holder_at(position)
}

// Where this player stands, or none if she isn't on court.
pub fn Court.position_of(self, player: Player) -> Position? {
  claim every position: Position { (result == position) == (@player_at(position) == player) }

  (try @players().find(player)) + 1
}

// The six players on court, from position 1 to position 6.
pub fn Court.players(self) -> [Player; 6] {
  claim every position: Position { result[position - 1] == @player_at(position) }

  [@player_at(1), @player_at(2), @player_at(3), @player_at(4), @player_at(5), @player_at(6)]
}

// Everyone has moved one position clockwise: from 2 to 1, from 1 to 6, and so on. But a libero
// who was at 5 has left, and the player she replaced is at 4.
pub spec fn is_rotated(before: Court, after: Court) -> Bool {
  after.player_at(6) == before.player_at(1)
    and after.player_at(4) == before.holder_at(5)
    and every position in 1..6 {
      position == 4 or after.player_at(position) == before.player_at(position + 1)
    }
}

fn Court.rotate(edit self) {
  claim is_rotated(old self, self)

  if @libero is :on_court(libero, place) and place == @place_at(5) {
    @libero = :rotated_off(libero)
  }

  @rotation = (@rotation + 1) % 6
}

// Follows the team through one rally.
pub fn Court.play_rally(edit self, served: Bool, won: Bool) {
  if @libero is :rotated_off(_) { @libero = :off_court }
  if served and @has_libero_at(1) { @libero_serving_place = @place_at(1) }
  if won and not served { @rotate() }
}

// Everyone on the roster for everyone on court, whether or not the rules allow it.
pub fn Court.conceivable_swaps(self) -> List<Swap> {
  claim every swap: Swap {
    result.has(swap) == (@roster.has(swap.incoming) and @players().has(swap.outgoing))
  }

  on_court = @players()
  @roster.keys().flat_map(incoming => on_court.map(outgoing => Swap { incoming, outgoing }))
}

// The place that this player holds now, or none if she's on the bench.
pub fn Court.place_held_by(self, player: Player) -> Place? {
  place = try @places.get(player)
  if @holders[place] == player { place } else { none }
}
