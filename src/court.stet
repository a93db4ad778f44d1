// One team's half of the court, during one set.
//
// A *position* is a spot on the floor, and a *place* is a slot in the serving order. A player keeps
// her place for the whole set, while rotation moves the places through the positions.
//
//        net
//     4   3   2
//     5   6   1   Position 1 serves.
import ./refusal { Refusal }

// A shirt number.
pub type Player = Int where it >= 0
pub type Position = Int where 1 <= it <= 6

// Place 0 begins the set at position 1, place 1 at position 2, and so on.
pub type Place = Int where 0 <= it <= 5

// The starters are in positions 1 to 6, as they stand for the set's first serve.
pub data Lineup { starters: [Player; 6] }

pub type Court {
  pub readonly roster: Set<Player>,
  pub readonly holders: [Player; 6],  // who holds each place
  pub readonly rotation: Place = 0,   // the place that's at position 1
}
  claim every a in 0..6 {
    every b in 0..a { @holders[a] != @holders[b] }
  }

  // The team has six different players on court, all from its roster.
  claim every a: Position {
    every b: Position { a == b or @player_at(a) != @player_at(b) }
  }
  claim every position: Position { @roster.has(@player_at(position)) }

pub fn Court.new(roster: Set<Player>, lineup: Lineup) -> Court {
  claim succeeds == every a in 0..6 {
    roster.has(lineup.starters[a]) and every b in 0..a { lineup.starters[a] != lineup.starters[b] }
  }

  claim if succeeds {
    every position: Position { result.player_at(position) == lineup.starters[position - 1] }
  }

  for place, player in lineup.starters {
    if not roster.has(player) { fail Refusal.not_on_roster(player) }
    if lineup.starters[..place].has(player) { fail Refusal.listed_twice(player) }
  }

  Court { roster, holders: lineup.starters }
}

pub fn Court.place_at(self, position: Position) -> Place { (@rotation + position - 1) % 6 }

pub fn Court.player_at(self, position: Position) -> Player { @holders[@place_at(position)] }

// The six players on court, from position 1 to position 6.
pub fn Court.players(self) -> [Player; 6] {
  [@player_at(1), @player_at(2), @player_at(3), @player_at(4), @player_at(5), @player_at(6)]
}

// Everyone has moved one position clockwise: from 2 to 1, from 1 to 6, and so on.
pub spec fn is_rotated(before: Court, after: Court) -> Bool {
  after.player_at(6) == before.player_at(1)
    and every position in 1..6 { after.player_at(position) == before.player_at(position + 1) }
}

pub fn Court.rotate(edit self) {
  claim is_rotated(old self, self)

  @rotation = (@rotation + 1) % 6
}
