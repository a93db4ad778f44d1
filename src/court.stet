// One team's half of the court, during one set.
//
// A *position* is a spot on the floor, and a *place* is a slot in the serving order. A player keeps
// her place for the whole set, while rotation moves the places through the positions.
//
//        net
//     4   3   2
//     5   6   1   Position 1 serves.
import ./league { League }
import ./refusal { Refusal }

// A shirt number.
pub type Player = Int where it >= 0
pub type Position = Int where 1 <= it <= 6

// Place 0 begins the set at position 1, place 1 at position 2, and so on.
pub type Place = Int where 0 <= it <= 5

// The starters are in positions 1 to 6, as they stand for the set's first serve.
pub data Lineup { starters: [Player; 6], liberos: Set<Player> = Set() }

pub data Swap { incoming: Player, outgoing: Player }

// A libero never holds a place. She stands in for its holder, who returns when she leaves.
pub type Libero =
  | off_court
  | on_court(libero: Player, place: Place)
  | rotated_off(libero: Player)  // The last rally would have taken her to the front row.

pub type Court {
  pub readonly roster: Set<Player>,
  pub readonly lineup: Lineup,
  pub readonly holders: [Player; 6],        // who holds each place
  pub readonly rotation: Place = 0,         // the place that's at position 1
  pub readonly places: Map<Player, Place>,  // the place of everyone who has played in this set
  pub readonly substitutions: List<Swap> = [],
  pub readonly injuries: List<Swap> = [],  // In each, the outgoing player was hurt.
  pub readonly libero: Libero = :off_court,
  pub readonly libero_serving_place: Place? = none,  // set by a libero's first serve
}
  claim every libero in @lineup.liberos { @roster.has(libero) and not @places.has(libero) }
  claim every place: Place { @roster.has(@holders[place]) }
  claim if @libero is :on_court(libero, place) {
    @lineup.liberos.has(libero) and not is_front_row(@position_of_place(place))
  }
  claim every place: Place { @places.get(@holders[place]) == place }
  claim every place: Place { @places.get(@lineup.starters[place]) == place }

  // Once a player has had a place in the order, she never gets another.
  claim every method {
    every player, place in old @places { @places.get(player) == place }
  }

  // The lists of substitutions and injuries account for who has a place, and for who holds it.
  claim every swap in @substitutions {
    @places.get(swap.incoming) is some(place) and @places.get(swap.outgoing) == place
  }
  claim every swap in @injuries {
    @places.get(swap.incoming) is some(place) and @places.get(swap.outgoing) == place
  }
  claim every player, place in @places {
    player == @lineup.starters[place] or @has_come_in(player) or @has_replaced_hurt(player)
  }
  claim every player, place in @places {
    player == @holders[place] or @has_gone_out(player) or @was_hurt(player)
  }
  claim every place: Place {
    starter = @lineup.starters[place]
    if @holders[place] == starter and not @shares_place_with_hurt(starter) {
      @has_gone_out(starter) == @has_come_in(starter)
    }
  }

  // A hurt player isn't on court, and isn't waiting behind a libero either.
  claim every injury in @injuries {
    not @holders.has(injury.outgoing)
      and every position: Position { @player_at(position) != injury.outgoing }
  }

  // The team has six different players on court, all from its roster.
  claim every a: Position {
    every b: Position { a == b or @player_at(a) != @player_at(b) }
  }
  claim every position: Position { @roster.has(@player_at(position)) }

  // Everyone on court but the libero stands in her own place.
  claim every position: Position {
    player = @player_at(position)
    @lineup.liberos.has(player) or @places.get(player) == @place_at(position)
  }

  // A libero is never at the net.
  claim every position in 2..=4 { not @lineup.liberos.has(@player_at(position)) }

pub spec fn Court.has_come_in(self, player: Player) -> Bool {
  any swap in @substitutions { swap.incoming == player }
}

pub spec fn Court.has_gone_out(self, player: Player) -> Bool {
  any swap in @substitutions { swap.outgoing == player }
}

pub spec fn Court.has_replaced_hurt(self, player: Player) -> Bool {
  any injury in @injuries { injury.incoming == player }
}

pub spec fn Court.was_hurt(self, player: Player) -> Bool {
  any injury in @injuries { injury.outgoing == player }
}

pub spec fn Court.shares_place_with_hurt(self, player: Player) -> Bool {
  any injury in @injuries { @places.get(injury.outgoing) == @places.get(player) }
}

fn is_front_row(position: Position) -> Bool { position is 2..=4 }

// Six different starters from the roster, and liberos from the rest of it.
pub spec fn is_valid_lineup(roster: Set<Player>, lineup: Lineup) -> Bool {
  has_six_starters = every a in 0..6 {
    roster.has(lineup.starters[a]) and every b in 0..a { lineup.starters[a] != lineup.starters[b] }
  }

  has_spare_liberos = every libero in lineup.liberos {
    roster.has(libero) and not lineup.starters.has(libero)
  }

  has_six_starters and has_spare_liberos
}

// The starters stand where the lineup puts them, nobody else has a place, and nothing has happened.
pub spec fn starts_from(court: Court, roster: Set<Player>, lineup: Lineup) -> Bool {
  identical(court.roster, roster)
    and identical(court.lineup, lineup)
    and (every position: Position { court.player_at(position) == lineup.starters[position - 1] })
    and (every player, place in court.places { player == lineup.starters[place] })
    and court.rotation == 0
    and court.substitutions.is_empty()
    and court.injuries.is_empty()
    and court.libero is :off_court
    and court.libero_serving_place is none
}

pub fn Court.new(roster: Set<Player>, lineup: Lineup) -> Court fails Refusal {
  claim succeeds == is_valid_lineup(roster, lineup)
  claim if succeeds { starts_from(result, roster, lineup) }

  var places = Map<Player, Place>()
  for place, player in lineup.starters {
    if not roster.has(player) { fail Refusal.not_on_roster(player) }
    if places.has(player) { fail Refusal.listed_twice(player) }
    places[player] = place
  }

  for libero in lineup.liberos {
    if not roster.has(libero) { fail Refusal.not_on_roster(libero) }
    if places.has(libero) { fail Refusal.listed_twice(libero) }
  }

  Court { roster, lineup, holders: lineup.starters, places }
}

// Whether the team still stands as its lineup says.
pub fn Court.is_unchanged(self) -> Bool {
  @rotation == 0
    and @substitutions.is_empty()
    and @injuries.is_empty()
    and @libero is :off_court
    and @libero_serving_place is none
}

pub fn Court.place_at(self, position: Position) -> Place { (@rotation + position - 1) % 6 }

fn Court.position_of_place(self, place: Place) -> Position { (place - @rotation + 6) % 6 + 1 }

// Who would be at this position if there were no libero.
pub fn Court.holder_at(self, position: Position) -> Player { @holders[@place_at(position)] }

pub fn Court.has_libero_at(self, position: Position) -> Bool {
  claim result == @lineup.liberos.has(@player_at(position))

  @libero is :on_court(_, place) and place == @place_at(position)
}

pub fn Court.player_at(self, position: Position) -> Player {
  if @libero is :on_court(libero, place) and place == @place_at(position) { return libero }
  @holder_at(position)
}

// Where this player stands, or none if she isn't on court.
pub fn Court.position_of(self, player: Player) -> Position? {
  claim every position: Position { (result == position) == (@player_at(position) == player) }

  (try @players().find(player)) + 1
}

// The six players on court, from position 1 to position 6.
pub fn Court.players(self) -> [Player; 6] {
  claim every position: Position { result[position - 1] == @player_at(position) }

  [@player_at(1), @player_at(2), @player_at(3), @player_at(4), @player_at(5), @player_at(6)]
}

// Everyone has moved one position clockwise: from 2 to 1, from 1 to 6, and so on. But a libero
// who was at 5 has left, and the player she replaced is at 4.
pub spec fn is_rotated(before: Court, after: Court) -> Bool {
  after.player_at(6) == before.player_at(1)
    and after.player_at(4) == before.holder_at(5)
    and every position in 1..6 {
      position == 4 or after.player_at(position) == before.player_at(position + 1)
    }
}

fn Court.rotate(edit self) {
  claim is_rotated(old self, self)

  if @libero is :on_court(libero, place) and place == @place_at(5) {
    @libero = :rotated_off(libero)
  }

  @rotation = (@rotation + 1) % 6
}

// Follows the team through one rally.
pub fn Court.play_rally(edit self, served: Bool, won: Bool) {
  if @libero is :rotated_off(_) { @libero = :off_court }
  if served and @has_libero_at(1) { @libero_serving_place = @place_at(1) }
  if won and not served { @rotate() }
}

// Everyone on the roster for everyone on court, whether or not the rules allow it.
pub fn Court.conceivable_swaps(self) -> List<Swap> {
  claim every swap: Swap {
    result.has(swap) == (@roster.has(swap.incoming) and @players().has(swap.outgoing))
  }

  on_court = @players()
  @roster.keys().flat_map(incoming => on_court.map(outgoing => Swap { incoming, outgoing }))
}

// The place that this player holds now, or none if she's on the bench.
pub fn Court.place_held_by(self, player: Player) -> Place? {
  place = try @places.get(player)
  if @holders[place] == player { place } else { none }
}

fn Court.is_hurt(self, player: Player) -> Bool {
  @injuries.any(injury => injury.outgoing == player)
}

fn Court.has_had_injury(self, place: Place) -> Bool {
  @injuries.any(injury => @places.get(injury.outgoing) == place)
}

// These are all the conditions for an injury. A substitution only adds to them.
pub spec fn Court.may_take_over(self, swap: Swap) -> Bool {
  is_from_bench = @roster.has(swap.incoming)
    and not @lineup.liberos.has(swap.incoming)
    and not @holders.has(swap.incoming)
  takes_own_place = any position: Position {
    @player_at(position) == swap.outgoing
      and not @has_libero_at(position)
      and (@places.get(swap.incoming) else @place_at(position)) == @place_at(position)
  }

  is_from_bench and takes_own_place and not @was_hurt(swap.incoming)
}

// Why this player can't take over that one's place, even once no libero stands in it. These reasons
// hold in any league, and for an injury as much as for a substitution.
fn Court.takeover_refusal(self, swap: Swap) -> Refusal? {
  claim (result is none and @replaced_by_libero() != swap.outgoing) == @may_take_over(swap)

  Swap { incoming, outgoing } = swap
  if @replaced_by_libero() == incoming { return :returns_by_libero_out(incoming) }
  if not @roster.has(incoming) { return :not_on_roster(incoming) }
  if @is_hurt(incoming) { return :hurt(incoming) }
  if @lineup.liberos.has(incoming) { return :libero_in_substitution(incoming) }
  if @lineup.liberos.has(outgoing) { return :libero_in_substitution(outgoing) }
  if @place_held_by(incoming) is not none { return :already_on_court(incoming) }
  place = @place_held_by(outgoing) else return :not_on_court(outgoing)

  // This is the position that `may_take_over` asks for.
  spec position = @position_of_place(place)
  prove @place_at(position) == place and @holder_at(position) == outgoing

  if @places.get(incoming) is some(original) and original != place {
    return :wrong_place(incoming, @holders[original])
  }

  none
}

// This tells the scorer to take the libero out and try again, so it's the last reason to be
// checked.
fn Court.waiting_refusal(self, outgoing: Player) -> Refusal? {
  if @replaced_by_libero() == outgoing { :replaced_by_libero(outgoing) } else { none }
}

// This is none if the league has no limit.
pub fn Court.substitutions_left(self, league: League) -> Int? {
  claim if league.substitutions is some(limit) {
    result is some(left) and left + @substitutions.size == limit
  } else {
    result is none
  }

  (try league.substitutions) - @substitutions.size
}

// With open pairs, these are all the conditions. Strict pairs only add to them.
pub spec fn Court.may_substitute(self, league: League, swap: Swap) -> Bool {
  is_within_limit = if league.substitutions is some(limit) { @substitutions.size < limit }
  @may_take_over(swap) and is_within_limit
}

// Either a starter goes out for the first time, or she comes back for the player who replaced her.
// Neither can happen in a place that has had an injury.
pub spec fn Court.fits_strict_pair(self, swap: Swap) -> Bool {
  Swap { incoming, outgoing } = swap
  opens_pair = @lineup.starters.has(outgoing) and not @has_gone_out(outgoing)
  closes_pair = @lineup.starters.has(incoming)
    and @substitutions.has(Swap { incoming: outgoing, outgoing: incoming })
  (opens_pair or closes_pair) and not @shares_place_with_hurt(outgoing)
}

// Each substitution was of a starter and a substitute, and nobody has come in or gone out twice.
// So a starter who has come back still holds her place, unless she was hurt.
pub spec fn Court.has_strict_pairs(self) -> Bool {
  every at, swap in @substitutions {
    @lineup.starters.has(swap.incoming) != @lineup.starters.has(swap.outgoing)
      and (if @lineup.starters.has(swap.incoming) {
        @holders.has(swap.incoming) or @was_hurt(swap.incoming)
      })
      and every before in 0..at {
        earlier = @substitutions[before]
        earlier.incoming != swap.incoming and earlier.outgoing != swap.outgoing
      }
  }
}

// Why this substitution isn't allowed, or none if it is.
pub fn Court.substitution_refusal(self, league: League, swap: Swap) -> Refusal? {
  spec is_legal = @may_substitute(league, swap)

  claim if result is none { is_legal }
  claim if is_legal and league.pairs == :open { result is none }
  claim if league.pairs == :strict and @has_strict_pairs() {
    (result is none) == (is_legal and @fits_strict_pair(swap))
  }

  if @takeover_refusal(swap) is some(reason) { return reason }
  if league.pairs == :strict and @strict_pair_refusal(swap) is some(reason) { return reason }
  if @substitutions_left(league) is some(left) and left <= 0 { return :no_substitutions_left }
  @waiting_refusal(swap.outgoing)
}

fn Court.strict_pair_refusal(self, swap: Swap) -> Refusal? {
  place = @place_held_by(swap.outgoing) else panic("the outgoing player holds a place")
  if @has_had_injury(place) { return :pair_ended_by_injury(swap.outgoing) }

  starter = @lineup.starters[place]
  if @substitutions.any(earlier => earlier.incoming == starter) {
    return :pair_is_finished(starter)
  }

  if swap.outgoing == starter or swap.incoming == starter { return none }
  :only_starter_returns(starter, swap.outgoing)
}

// The incoming player stands where the outgoing one stood, and nobody else has moved.
pub spec fn is_swapped(before: Court, after: Court, swap: Swap) -> Bool {
  every position: Position {
    was = before.player_at(position)
    after.player_at(position) == if was == swap.outgoing { swap.incoming } else { was }
  }
}

pub fn Court.substitute(edit self, league: League, swap: Swap) fails Refusal {
  claim fails == ((old self).substitution_refusal(league, swap) is not none)
  claim if fails { identical(self, old self) }
  claim if succeeds {
    is_swapped(old self, self, swap) and @substitutions == old @substitutions + [swap]
  }

  claim if league.pairs == :strict and (old self).has_strict_pairs() { @has_strict_pairs() }

  if @substitution_refusal(league, swap) is some(reason) { fail reason }
  place = @place_held_by(swap.outgoing) else panic("the outgoing player is on court")
  @holders[place] = swap.incoming
  @places[swap.incoming] = place
  @substitutions.push(swap)
}

// Why this hurt player can't be replaced by this one, or none if she can. The league has no say.
pub fn Court.injury_refusal(self, swap: Swap) -> Refusal? {
  claim (result is none) == @may_take_over(swap)

  reason = @takeover_refusal(swap) else return @waiting_refusal(swap.outgoing)
  if reason is :libero_in_substitution(libero) { :libero_in_injury(libero) } else { reason }
}

pub fn Court.replace_hurt_player(edit self, swap: Swap) fails Refusal {
  claim fails == ((old self).injury_refusal(swap) is not none)
  claim if fails { identical(self, old self) }
  claim if succeeds {
    is_swapped(old self, self, swap) and @injuries == old @injuries + [swap]
  }

  claim if (old self).has_strict_pairs() { @has_strict_pairs() }

  if @injury_refusal(swap) is some(reason) { fail reason }
  place = @place_held_by(swap.outgoing) else panic("the outgoing player is on court")
  @holders[place] = swap.incoming
  @places[swap.incoming] = place
  @injuries.push(swap)
}

// The player who is waiting on the bench while a libero stands in for her.
pub fn Court.replaced_by_libero(self) -> Player? {
  claim every position: Position { (result == @holder_at(position)) == @has_libero_at(position) }

  if @libero is :on_court(_, place) { @holders[place] } else { none }
}

// A libero may replace anyone else in the back row. Only the serve can stop her.
pub spec fn Court.may_bring_libero_in(self, league: League, swap: Swap, is_serving: Bool) -> Bool {
  may_serve = league.libero_may_serve and (@libero_serving_place else @rotation) == @rotation

  @lineup.liberos.has(swap.incoming)
    and swap.incoming != swap.outgoing
    and (swap.outgoing == @player_at(5)
      or swap.outgoing == @player_at(6)
      or (swap.outgoing == @player_at(1) and (may_serve or not is_serving)))
}

// Why this libero can't come in for this player, or none if she can.
pub fn Court.libero_refusal(self, league: League, swap: Swap, is_serving: Bool) -> Refusal? {
  claim (result is none) == @may_bring_libero_in(league, swap, is_serving)

  Swap { incoming, outgoing } = swap
  if @replaced_by_libero() == incoming { return :returns_by_libero_out(incoming) }
  if not @lineup.liberos.has(incoming) { return :not_a_libero(incoming) }
  position = @position_of(outgoing) else return :not_on_court(outgoing)
  if incoming == outgoing { return :already_on_court(incoming) }
  if is_front_row(position) { return :libero_in_front_row(outgoing) }
  if is_serving and position == 1 { @libero_serve_refusal(league) } else { none }
}

// Why a libero can't serve in this rotation, or none if she can.
pub fn Court.libero_serve_refusal(self, league: League) -> Refusal? {
  if not league.libero_may_serve { return :libero_may_not_serve }
  place = try @libero_serving_place
  if place == @place_at(1) { none } else { :libero_serves_elsewhere(@holders[place]) }
}

// The libero stands where the outgoing player stood, and every other position has its holder.
pub spec fn has_libero_swapped(before: Court, after: Court, swap: Swap) -> Bool {
  every position: Position {
    is_replaced = before.player_at(position) == swap.outgoing
    after.player_at(position)
      == if is_replaced { swap.incoming } else { before.holder_at(position) }
  }
}

// If a libero is already in for someone else, that player returns at the same time.
pub fn Court.bring_libero_in(edit self, league: League, swap: Swap, is_serving: Bool)
    fails Refusal {
  claim fails == ((old self).libero_refusal(league, swap, is_serving) is not none)
  claim if fails { identical(self, old self) } else { has_libero_swapped(old self, self, swap) }

  if @libero_refusal(league, swap, is_serving) is some(reason) { fail reason }
  position = @position_of(swap.outgoing) else panic("the outgoing player is on court")
  @libero = :on_court(swap.incoming, @place_at(position))
}

pub spec fn Court.just_rotated_off(self) -> Player? {
  if @libero is :rotated_off(libero) { libero } else { none }
}

// A scorer who sees the libero rotate off may well write that down, so it's accepted too.
pub spec fn Court.may_take_libero_out(self) -> Bool {
  @just_rotated_off() is not none or any player in @players() { @lineup.liberos.has(player) }
}

pub fn Court.libero_out_refusal(self) -> Refusal? {
  claim (result is none) == @may_take_libero_out()

  if @libero is :off_court { :no_libero_on_court } else { none }
}

pub fn Court.take_libero_out(edit self) fails Refusal {
  if @libero_out_refusal() is some(reason) { fail reason }
  @libero = :off_court
}
