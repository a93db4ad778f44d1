// The library's front door: a whole match, built up one entry at a time.
import ./court { Court, Lineup, Player, is_valid_lineup, starts_from }
import ./game { Game, Play, follows, points_in, replayed }
import ./league { League }
import ./refusal { Refusal }
import ./sides { Both, Side }

pub data Team { name: Text, roster: Set<Player> }

pub type Entry =
  | lineup(Side, Lineup)  // A second lineup before the first serve replaces the first.
  | first_serve(Side)     // This starts a set.
  | play(Play)

pub type Outcome = won(Side) | drawn

// All that was accepted for one set up to its last rally, which is enough to play it again.
pub data SetLog { lineups: Both<Lineup>, served_first: Side, plays: List<Play> = [] }

pub type Scorebook {
  pub readonly league: League,
  pub readonly teams: Both<Team>,
  pub readonly finished_sets: List<Both<Size>> = [],  // their scores
  pub readonly latest_set: Game? = none,              // This stays until the next set starts.
  pub readonly logs: List<SetLog> = [],               // one for each set that has started
  next_courts: Both<Court?> = Both { home: none, away: none },

  // Whether the latest set's last rally rotated a libero off, and that may still be written down.
  pub readonly awaits_libero_out: Both<Bool> = Both { home: false, away: false },
}
  claim every side: Side {
    if @next_courts.of(side) is some(court) {
      starts_from(court, @teams.of(side).roster, court.lineup)
        and identical(new_court(@teams.of(side), court.lineup), some(court))
    }
  }

  claim @set_in_play() is none or @outcome() is none
  claim @set_in_play() is none or every side: Side { not @awaits_libero_out.of(side) }

  // A set uses up its lineups, so the next one needs its own.
  claim if @set_in_play() is not none {
    every side: Side { @next_lineup(side) is none }
  }

  // No more sets are played than the league has, and each was won at the length that it gives it.
  claim @finished_sets.size <= @league.sets.size
  claim every index, score in @finished_sets {
    @league.sets.get(index) is some(length)
      and (length.is_won(score.home, score.away) or length.is_won(score.away, score.home))
  }

  // Each finished set counts for just one team.
  claim @sets_won(:home) + @sets_won(:away) == @finished_sets.size

  // A set is played by the league's rules, to the length that the league gives that set.
  claim if @latest_set is some(game) and game.winner() is none {
    game.league == @league and @league.sets.get(@finished_sets.size) == game.length
  }

  // Each team plays from its own roster.
  claim if @latest_set is some(game) {
    every side: Side {
      identical(game.courts.of(side).roster, @teams.of(side).roster)
    }
  }

  // Each set that has started has a log, which agrees with it.
  claim @logs.size == @finished_sets.size + if @set_in_play() is none { 0 } else { 1 }
  claim every index, score in @finished_sets {
    every side: Side { score.of(side) == points_in(@logs[index].plays, side) }
  }
  claim if @latest_set is some(game) { @logs.last() is some(log) and game.adds_up_to(log.plays) }

  // Playing the latest log again gives exactly the latest set. A log only grows, so a replay passes
  // through every state that the set was in.
  claim if @latest_set is some(game) {
    @logs.last() is some(log)
      and new_set(@league, @teams, @logs.size - 1, log.lineups, log.served_first) is some(start)
      and identical(replayed(start, log.plays), some(game))
  }

  // The league and the teams last the match.
  claim every method { @league == old @league and identical(@teams, old @teams) }

pub fn Scorebook.new(league: League, teams: Both<Team>) -> Scorebook {
  claim result.league == league and identical(result.teams, teams)
  claim result.finished_sets.is_empty() and result.latest_set is none
  claim every side: Side { result.next_lineup(side) is none }
  claim every side: Side { not result.awaits_libero_out.of(side) }

  Scorebook { league, teams }
}

pub fn Scorebook.set_in_play(self) -> read Game? {
  claim (result is not none) == (@latest_set is some(game) and game.winner() is none)
  claim if result is some(game) { @latest_set is some(latest) and identical(game, latest) }

  if @latest_set is some(game) and game.winner() is none { game } else { none }
}

// The lineup that this side has handed in for the next set.
pub spec fn Scorebook.next_lineup(self, side: Side) -> Lineup? { @next_courts.of(side)?.lineup }

// Whether this side has handed in its lineup for the next set.
pub fn Scorebook.has_next_lineup(self, side: Side) -> Bool {
  claim result == (@next_lineup(side) is not none)

  @next_courts.of(side) is not none
}

pub fn Scorebook.sets_won(self, side: Side) -> Int {
  @finished_sets.count(score => score.of(side) > score.of(side.other()))
}

// How the match ended, or none if it hasn't. Only an even number of sets can be drawn.
pub fn Scorebook.outcome(self) -> Outcome? {
  spec sets_left = @league.sets.size - @finished_sets.size
  spec lead = @sets_won(:home) - @sets_won(:away)
  spec is_decided = lead > sets_left or -lead > sets_left

  // A match ends after its last set, or as soon as it's decided, unless the league plays them all.
  claim (result is not none) == (sets_left == 0 or (is_decided and not @league.plays_all_sets))

  // No team is named the winner while the other could still catch up.
  claim if result is :won(side) { @sets_won(side) > @sets_won(side.other()) + sets_left }
  claim (result == :drawn) == (sets_left == 0 and lead == 0)

  home = @sets_won(:home)
  away = @sets_won(:away)
  ends_early = not @league.plays_all_sets and max(home, away) > @league.sets.size / 2
  if @finished_sets.size < @league.sets.size and not ends_early { return none }
  if home > away { :won(:home) } else if away > home { :won(:away) } else { :drawn }
}

// Before a set, the book takes a valid lineup, or a first serve once it has both lineups.
pub spec fn prepares_set(book: Scorebook, entry: Entry) -> Bool {
  match entry {
    :lineup(side, lineup) => is_valid_lineup(book.teams.of(side).roster, lineup)
    :first_serve(_) => every side: Side { book.next_lineup(side) is not none }
    :play(_) => false
  }
}

// Each team starts from its own roster and lineup, with nothing carried over from an earlier set.
pub spec fn is_new_set(before: Scorebook, game: Game) -> Bool {
  every side: Side {
    before.next_lineup(side) is some(lineup)
      and starts_from(game.courts.of(side), before.teams.of(side).roster, lineup)
      and game.score.of(side) == 0
      and game.timeouts_taken.of(side) == 0
  }
}

// A first serve opens a log, a play goes at the end of the latest one, and nothing else changes.
pub spec fn is_logged(before: Scorebook, after: Scorebook, entry: Entry) -> Bool {
  match entry {
    :lineup(_, _) => identical(after.logs, before.logs)
    :first_serve(first) => after.logs.last() is some(log)
      and identical(after.logs, before.logs + [log])
      and log.served_first == first
      and log.plays.is_empty()
      and every side: Side {
        identical(before.next_lineup(side), some(log.lineups.of(side)))
      }
    :play(play) => before.logs.last() is some(was)
      and after.logs.last() is some(log)
      and identical(after.logs, before.logs.with_item_at(before.logs.size - 1, log))
      and identical(log, SetLog { ..was, plays: log.plays })
      and log.plays == was.plays + [play]
  }
}

pub fn Scorebook.record(edit self, entry: Entry) fails Refusal {
  spec is_awaited = entry is :play(:libero_out(side)) and (old @awaits_libero_out).of(side)

  claim if fails { identical(self, old self) }
  claim if (old self).outcome() is not none { succeeds == is_awaited }

  claim if (old self).outcome() is none and (old self).set_in_play() is none {
    succeeds == (prepares_set(old self, entry) or is_awaited)
  }

  // Once a set has ended, nothing changes its score, or the log that its sheet is made from.
  claim every index, score in old @finished_sets {
    @finished_sets.get(index) == score and identical(@logs.get(index), (old @logs).get(index))
  }

  // If a set's last rally rotates a libero off, the book waits until that's written down or the
  // next set starts. Writing it down changes nothing else.
  claim every side: Side {
    @awaits_libero_out.of(side)
      == if (old self).set_in_play() is some(before) {
        rotates = entry == :play(:rally(side)) and side != before.serving
        @set_in_play() is none and rotates and before.courts.of(side).has_libero_at(5)
      } else {
        is_over = entry == :play(:libero_out(side)) or @set_in_play() is not none
        (old @awaits_libero_out).of(side) and not is_over
      }
  }

  claim if is_awaited {
    identical(self, Scorebook { ..old self, awaits_libero_out: @awaits_libero_out })
  }

  // A lineup replaces any that its team had handed in, and leaves the other team's alone.
  claim if succeeds and entry is :lineup(side, lineup) {
    identical(@next_lineup(side), some(lineup))
      and identical(@next_lineup(side.other()), (old self).next_lineup(side.other()))
      and identical(@latest_set, old @latest_set)
  }

  // No play in a set leaves a lineup behind, not even its last rally.
  claim if succeeds and entry is :play(_) and not is_awaited {
    every side: Side { @next_lineup(side) is none }
  }

  claim if succeeds and entry is :first_serve(side) {
    @set_in_play() is some(game) and game.serving == side and is_new_set(old self, game)
  }

  // During a set, the book accepts just the plays that the set does, and they have the same effect.
  claim if (old self).set_in_play() is some(before) {
    if entry is :play(play) and before.refusal(play) is none {
      succeeds and @latest_set is some(after) and follows(before, after, play)
    } else {
      fails
    }
  }

  // It refuses a play for the same reason as the set does.
  claim if (old self).set_in_play() is some(before) and entry is :play(play) {
    if fails Refusal(reason) { before.refusal(play) == reason }
  }

  // A set's score is written down once, when the set ends.
  claim if (old self).set_in_play() is not none and @set_in_play() is none {
    @latest_set is some(game) and @finished_sets == old @finished_sets + [game.score]
  } else {
    @finished_sets == old @finished_sets
  }

  // It counts for the team that won its last rally.
  claim every side: Side {
    wins_set = @finished_sets.size > old @finished_sets.size and entry == :play(:rally(side))
    @sets_won(side) == (old self).sets_won(side) + if wins_set { 1 } else { 0 }
  }

  claim if succeeds and not is_awaited { is_logged(old self, self, entry) }

  // The set is over, so this goes neither to it nor into its log.
  if entry is :play(:libero_out(side)) and @awaits_libero_out.of(side) {
    @awaits_libero_out.of(side) = false
    return
  }

  if @outcome() is not none { fail :match_is_over }
  match entry {
    :lineup(side, lineup) => @take_lineup(side, lineup)
    :first_serve(side) => @start_set(side)
    :play(play) => @record_play(play)
  }
}

fn Scorebook.take_lineup(edit self, side: Side, lineup: Lineup) fails Refusal {
  if @set_in_play() is not none { fail :set_in_play }
  court = Court.new(@teams.of(side).roster, lineup)
  @next_courts.of(side) = court
}

fn Scorebook.start_set(edit self, serving: Side) fails Refusal {
  require @outcome() is none

  if @set_in_play() is not none { fail :set_in_play }
  if not @has_next_lineup(:home) or not @has_next_lineup(:away) { fail :lineup_missing }

  // Taking the courts saves copying their rosters.
  home = @next_courts.home.take() else panic("both lineups are in")
  away = @next_courts.away.take() else panic("both lineups are in")
  lineups = Both { home: home.lineup, away: away.lineup }
  @logs.push(SetLog { lineups, served_first: serving })
  @awaits_libero_out = Both { home: false, away: false }
  @latest_set = Game.new(@league, @league.sets[@finished_sets.size], Both { home, away }, serving)
}

fn Scorebook.record_play(edit self, play: Play) fails Refusal {
  edit game = @latest_set else fail :no_set_in_play
  game.record(play)
  @logs[@logs.size - 1].plays.push(play)
  if game.winner() is none { return }

  @finished_sets.push(game.score)
  @awaits_libero_out = Both {
    home: game.courts.home.libero is :rotated_off(_),
    away: game.courts.away.libero is :rotated_off(_),
  }
}

// A set as it stood before one of the plays in its log.
pub spec fn Scorebook.set_before(self, index: Int, at: Int) -> Game? {
  log = try @logs.get(index)
  start = try new_set(@league, @teams, index, log.lineups, log.served_first)
  if 0 <= at <= log.plays.size { replayed(start, log.plays[..at]) } else { none }
}

// A set as it stood at its first serve. Recording its log's plays takes it through the set again.
pub fn Scorebook.start_of_set(self, index: Size) -> Game {
  require index < @logs.size
  claim identical(@set_before(index, 0), some(result))
  claim result.adds_up_to([]) and result.serving == @logs[index].served_first
  claim every side: Side {
    starts_from(result.courts.of(side), @teams.of(side).roster, @logs[index].lineups.of(side))
  }

  log = @logs[index]
  new_set(@league, @teams, index, log.lineups, log.served_first)
    else panic("a set is only logged once it has started")
}

fn new_set(
  league: League,
  teams: Both<Team>,
  index: Int,
  lineups: Both<Lineup>,
  serving: Side,
) -> Game? {
  home = try new_court(teams.home, lineups.home)
  away = try new_court(teams.away, lineups.away)
  Game.new(league, try league.sets.get(index), Both { home, away }, serving)
}

fn new_court(team: Team, lineup: Lineup) -> Court? {
  Court.new(team.roster, lineup) catch _ { return none }
}
