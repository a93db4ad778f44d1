// The library's front door: a whole match, built up one entry at a time.
import ./court { Court, Lineup, Player }
import ./game { Game, Play, follows }
import ./league { League }
import ./refusal { Refusal }
import ./sides { Both, Side }

pub data Team { name: Text, roster: Set<Player> }

pub type Entry =
  | lineup(Side, Lineup)  // A second lineup before the first serve replaces the first.
  | first_serve(Side)     // This starts a set.
  | play(Play)

pub type Outcome = won(Side) | drawn

pub type Scorebook {
  pub readonly league: League,
  pub readonly teams: Both<Team>,
  pub readonly finished_sets: List<Both<Size>> = [],  // their scores
  pub readonly latest_set: Game? = none,              // This stays until the next set starts.
  next_courts: Both<Court?> = Both { home: none, away: none },
}
  claim every side: Side {
    if @next_courts.of(side) is some(court) { court.is_unchanged() }
  }

  claim @set_in_play() is none or @outcome() is none

  // No more sets are played than the league has, and each was won at the length that it gives it.
  claim @finished_sets.size <= @league.sets.size
  claim every index, score in @finished_sets {
    @league.sets.get(index) is some(length)
      and (length.is_won(score.home, score.away) or length.is_won(score.away, score.home))
  }

  // Each finished set counts for just one team.
  claim @sets_won(:home) + @sets_won(:away) == @finished_sets.size

  // A set is played by the league's rules, to the length that the league gives that set.
  claim if @latest_set is some(game) and game.winner() is none {
    game.league == @league and @league.sets.get(@finished_sets.size) == game.length
  }

pub fn Scorebook.new(league: League, teams: Both<Team>) -> Scorebook { Scorebook { league, teams } }

pub fn Scorebook.set_in_play(self) -> read Game? {
  if @latest_set is some(game) and game.winner() is none { game } else { none }
}

// Whether this side has handed in its lineup for the next set.
pub fn Scorebook.has_next_lineup(self, side: Side) -> Bool { @next_courts.of(side) is not none }

pub fn Scorebook.sets_won(self, side: Side) -> Int {
  @finished_sets.count(score => score.of(side) > score.of(side.other()))
}

// How the match ended, or none if it hasn't. Only an even number of sets can be drawn.
pub fn Scorebook.outcome(self) -> Outcome? {
  spec sets_left = @league.sets.size - @finished_sets.size
  spec lead = @sets_won(:home) - @sets_won(:away)
  spec is_decided = lead > sets_left or -lead > sets_left

  // A match ends after its last set, or as soon as it's decided, unless the league plays them all.
  claim (result is not none) == (sets_left == 0 or (is_decided and not @league.plays_all_sets))

  // No team is named the winner while the other could still catch up.
  claim if result is :won(side) { @sets_won(side) > @sets_won(side.other()) + sets_left }
  claim (result == :drawn) == (sets_left == 0 and lead == 0)

  home = @sets_won(:home)
  away = @sets_won(:away)
  ends_early = not @league.plays_all_sets and max(home, away) > @league.sets.size / 2
  if @finished_sets.size < @league.sets.size and not ends_early { return none }
  if home > away { :won(:home) } else if away > home { :won(:away) } else { :drawn }
}

pub fn Scorebook.record(edit self, entry: Entry) fails Refusal {
  claim if fails { identical(self, old self) }
  claim if (old self).outcome() is not none { fails }

  // During a set, the book accepts just the plays that the set does, and they have the same effect.
  claim if (old self).set_in_play() is some(before) {
    if entry is :play(play) and before.refusal(play) is none {
      succeeds and @latest_set is some(after) and follows(before, after, play)
    } else {
      fails
    }
  }

  // A set's score is written down once, when the set ends.
  claim if (old self).set_in_play() is not none and @set_in_play() is none {
    @latest_set is some(game) and @finished_sets == old @finished_sets + [game.score]
  } else {
    @finished_sets == old @finished_sets
  }

  // It counts for the team that won its last rally.
  claim every side: Side {
    wins_set = @finished_sets.size > old @finished_sets.size and entry == :play(:rally(side))
    @sets_won(side) == (old self).sets_won(side) + if wins_set { 1 } else { 0 }
  }

  if @outcome() is not none { fail :match_is_over }
  match entry {
    :lineup(side, lineup) => @take_lineup(side, lineup)
    :first_serve(side) => @start_set(side)
    :play(play) => @record_play(play)
  }
}

fn Scorebook.take_lineup(edit self, side: Side, lineup: Lineup) fails Refusal {
  if @set_in_play() is not none { fail :set_in_play }
  court = Court.new(@teams.of(side).roster, lineup)
  @next_courts.of(side) = court
}

fn Scorebook.start_set(edit self, serving: Side) fails Refusal {
  require @outcome() is none

  if @set_in_play() is not none { fail :set_in_play }
  home = @next_courts.home else fail :lineup_missing
  away = @next_courts.away else fail :lineup_missing
  @latest_set = Game.new(@league, @league.sets[@finished_sets.size], Both { home, away }, serving)
  @next_courts = Both { home: none, away: none }
}

fn Scorebook.record_play(edit self, play: Play) fails Refusal {
  edit game = @latest_set else fail :no_set_in_play
  game.record(play)
  if game.winner() is not none { @finished_sets.push(game.score) }
}
