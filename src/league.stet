// The rules that differ from one league to another. The defaults are those of US high schools.

pub type Count = Int where it >= 0
pub type Points = Int where it >= 1

// A set goes to `points`, and on until one team leads by two. Reaching the cap wins by any margin.
pub data SetLength { points: Points, cap: Points? = none } where (cap else points) >= points

// With open pairs, any number of players may share a place in the order, and come and go. With
// strict pairs, a starter goes out once, for one substitute, and comes back once.
pub type Pairs = open | strict

// One for each set that a match could need.
pub type SetLengths = List<SetLength> where not it.is_empty()

const best_of_five: SetLengths = [25, 25, 25, 25, 15].map(points => SetLength { points })

// The limits are for each team in each set.
pub data League {
  sets: SetLengths = best_of_five,
  plays_all_sets: Bool = false,  // even once a team has won most of them
  substitutions: Count? = 18,    // none for no limit
  pairs: Pairs = :open,
  timeouts: Count = 2,
  libero_may_serve: Bool = true,  // if so, from just one place in the order
}

pub fn SetLength.is_won(self, ours: Count, theirs: Count) -> Bool {
  // A set isn't won from behind or from a tie, nor before its full length.
  claim if result { ours > theirs and ours >= @points }

  // From there a lead of two always wins, and a lead of one wins only at the cap.
  claim if ours >= @points and ours >= theirs + 2 { result }
  claim if ours == theirs + 1 { result == (@cap is some(cap) and ours >= cap) }

  if @cap is some(cap) and ours >= cap { return ours > theirs }
  ours >= @points and ours - theirs >= 2
}
