// The library's front door: a whole match, built up one entry at a time.
import ./court { Court, Lineup, Player, is_valid_lineup, starts_from }
import ./game { Game, Play, follows, points_in, replayed }
import ./league { League }
import ./refusal { Refusal }
import ./sides { Both, Side }

pub data Team { name: Text, roster: Set<Player> }

pub type Entry =
  | lineup(Side, Lineup)  // A second lineup before the first serve replaces the first.
  | first_serve(Side)     // This starts a set.
  | play(Play)

pub type Outcome = won(Side) | drawn

// All that was accepted for one set up to its last rally, which is enough to play it again.
pub data SetLog { lineups: Both<Lineup>, served_first: Side, plays: List<Play> = [] }

pub type Scorebook {
  pub readonly league: League,
  pub readonly teams: Both<Team>,
  pub readonly finished_sets: List<Both<Size>> = [],  // their scores
  pub readonly latest_set: Game? = none,              // This stays until the next set starts.
  pub readonly logs: List<SetLog> = [],               // one for each set that has started
  next_courts: Both<Court?> = Both { home: none, away: none },

  // Whether the latest set's last rally rotated a libero off, and that may still be written down.
  pub readonly awaits_libero_out: Both<Bool> = Both { home: false, away: false },
}
  claim every side: Side {
    if @next_courts.of(side) is some(court) {
      starts_from(court, @teams.of(side).roster, court.lineup)
        and identical(new_court(@teams.of(side), court.lineup), some(court))
    }
  }

  claim @set_in_play() is none or @outcome() is none
  claim @set_in_play() is none or every side: Side { not @awaits_libero_out.of(side) }

  // A set uses up its lineups, so the next one needs its own.
  claim if @set_in_play() is not none {
    every side: Side { @next_lineup(side) is none }
  }

  // No more sets are played than the league has, and each was won at the length that it gives it.
  claim @finished_sets.size <= @league.sets.size
  claim every index, score in @finished_sets {
    @league.sets.get(index) is some(length)
      and (length.is_won(score.home, score.away) or length.is_won(score.away, score.home))
  }

  // Each finished set counts for just one team.
  claim @sets_won(:home) + @sets_won(:away) == @finished_sets.size

  // A set is played by the league's rules, to the length that the league gives that set.
  claim if @latest_set is some(game) and game.winner() is none {
    game.league == @league and @league.sets.get(@finished_sets.size) == game.length
  }

  // Each team plays from its own roster.
  claim if @latest_set is some(game) {
    every side: Side {
      identical(game.courts.of(side).roster, @teams.of(side).roster)
    }
  }

  // Each set that has started has a log, which agrees with it.
  claim @logs.size == @finished_sets.size + if @set_in_play() is none { 0 } else { 1 }
  claim every index, score in @finished_sets {
    every side: Side { score.of(side) == points_in(@logs[index].plays, side) }
  }
  claim if @latest_set is some(game) { @logs.last() is some(log) and game.adds_up_to(log.plays) }

  // Playing the latest log again gives exactly the latest set. A log only grows, so a replay passes
  // through every state that the set was in.
  claim if @latest_set is some(game) {
    @logs.last() is some(log)
      and new_set(@league, @teams, @logs.size - 1, log.lineups, log.served_first) is some(start)
      and identical(replayed(start, log.plays), some(game))
  }

  // The league and the teams last the match.
  claim every method { @league == old @league and identical(@teams, old @teams) }

pub fn Scorebook.new(league: League, teams: Both<Team>) -> Scorebook {
  claim result.league == league and identical(result.teams, teams)
  claim result.finished_sets.is_empty() and result.latest_set is none
  claim every side: Side { result.next_lineup(side) is none }
  claim every side: Side { not result.awaits_libero_out.of(side) }

  Scorebook { league, teams }
}

pub fn Scorebook.set_in_play(self) -> read Game? {
  claim (result is not none) == (@latest_set is some(game) and game.winner() is none)
  claim if result is some(game) { @latest_set is some(latest) and identical(game, latest) }

  if @latest_set is some(game) and game.winner() is none { game } else { none }
}

// The lineup that this side has handed in for the next set.
pub spec fn Scorebook.next_lineup(self, side: Side) -> Lineup? { @next_courts.of(side)?.lineup }

// Whether this side has handed in its lineup for the next set.
pub fn Scorebook.has_next_lineup(self, side: Side) -> Bool {
  claim result == (@next_lineup(side) is not none)

  @next_courts.of(side) is not none
}

pub fn Scorebook.sets_won(self, side: Side) -> Int {
  @finished_sets.count(score => score.of(side) > score.of(side.other()))
}

// How the match ended, or none if it hasn't. Only an even number of sets can be drawn.
pub fn Scorebook.outcome(self) -> Outcome? {
  spec sets_left = @league.sets.size - @finished_sets.size
  spec lead = @sets_won(:home) - @sets_won(:away)
  spec is_decided = lead > sets_left or -lead > sets_left

  // A match ends after its last set, or as soon as it's decided, unless the league plays them all.
  claim (result is not none) == (sets_left == 0 or (is_decided and not @league.plays_all_sets))

  // No team is named the winner while the other could still catch up.
  claim if result is :won(side) { @sets_won(side) > @sets_won(side.other()) + sets_left }
  claim (result == :drawn) == (sets_left == 0 and lead == 0)

  home = @sets_won(:home)
  away = @sets_won(:away)
  ends_early = not @league.plays_all_sets and max(home, away) > @league.sets.size / 2
  if @finished_sets.size < @league.sets.size and not ends_early { return none }
  if home > away { :won(:home) } else if away > home { :won(:away) } else { :drawn }
}

// This is the only way to change a Scorebook. Its claims, and the functions below it, follow the
// course of a set: the lineups, the first serve, the plays, and what comes after its last rally.
pub fn Scorebook.record(edit self, entry: Entry) fails Refusal {
  spec was_between_sets = (old self).set_in_play() is none and (old self).outcome() is none

  claim if fails { identical(self, old self) }

  // Between sets, the book takes a valid lineup, or a first serve once it has both lineups.
  claim if entry is :lineup(side, lineup) {
    succeeds == (was_between_sets and is_valid_lineup((old @teams).of(side).roster, lineup))
      and (fails or has_taken_lineup(old self, self, side, lineup))
  }

  claim if entry is :first_serve(serving) {
    succeeds == (was_between_sets and every side: Side { (old self).next_lineup(side) is not none })
      and (fails or has_started_set(old self, self, serving))
  }

  // During a set, it accepts just the plays that the set does, and gives the set's own reason.
  claim if entry is :play(play) and (old self).set_in_play() is some(game) {
    if fails Refusal(reason) {
      game.refusal(play) == reason
    } else {
      game.refusal(play) is none and has_recorded_play(old self, self, play)
    }
  }

  claim counts_finished_set(old self, self, entry)

  // Once a set has ended, nothing changes its score, or the log that its sheet is made from.
  claim every index, score in old @finished_sets {
    @finished_sets.get(index) == score and identical(@logs.get(index), (old @logs).get(index))
  }

  // Outside a set, the only play is a `libero out` that the book awaits. It changes nothing else.
  claim if entry is :play(play) and (old self).set_in_play() is none {
    succeeds == (play is :libero_out(side) and (old @awaits_libero_out).of(side))
      and identical(self, Scorebook { ..old self, awaits_libero_out: @awaits_libero_out })
  }

  claim tracks_late_libero_out(old self, self, entry)

  match entry {
    :lineup(side, lineup) => @take_lineup(side, lineup)
    :first_serve(serving) => @start_set(serving)
    :play(play) if @set_in_play() is not none => @record_play(play)
    :play(play) => @record_play_outside_set(play)
  }
}

// Why the book can't take a lineup or a first serve now, or none if it's between sets.
fn Scorebook.next_set_refusal(self) -> Refusal? {
  if @set_in_play() is not none { return :set_in_play }
  if @outcome() is not none { :match_is_over } else { none }
}

// A lineup replaces any that its team had handed in, and leaves the other team's alone.
spec fn has_taken_lineup(before: Scorebook, after: Scorebook, side: Side, lineup: Lineup) -> Bool {
  identical(after.next_lineup(side), some(lineup))
    and identical(after.next_lineup(side.other()), before.next_lineup(side.other()))
    and identical(after.latest_set, before.latest_set)
    and identical(after.logs, before.logs)
}

fn Scorebook.take_lineup(edit self, side: Side, lineup: Lineup) fails Refusal {
  if @next_set_refusal() is some(reason) { fail reason }
  court = Court.new(@teams.of(side).roster, lineup)
  @next_courts.of(side) = court
}

// A first serve opens a set and its log. Each team starts from its own roster and lineup, with
// nothing carried over from an earlier set.
spec fn has_started_set(before: Scorebook, after: Scorebook, serving: Side) -> Bool {
  game = after.set_in_play() else return false
  log = after.logs.last() else return false

  game.serving == serving
    and identical(after.logs, before.logs + [log])
    and log.served_first == serving
    and log.plays.is_empty()
    and every side: Side {
      before.next_lineup(side) is some(lineup)
        and identical(log.lineups.of(side), lineup)
        and starts_from(game.courts.of(side), before.teams.of(side).roster, lineup)
        and game.score.of(side) == 0
        and game.timeouts_taken.of(side) == 0
    }
}

fn Scorebook.start_set(edit self, serving: Side) fails Refusal {
  if @next_set_refusal() is some(reason) { fail reason }
  if not @has_next_lineup(:home) or not @has_next_lineup(:away) { fail :lineup_missing }

  // Taking the courts saves copying their rosters.
  home = @next_courts.home.take() else panic("both lineups are in")
  away = @next_courts.away.take() else panic("both lineups are in")
  lineups = Both { home: home.lineup, away: away.lineup }
  @logs.push(SetLog { lineups, served_first: serving })
  @awaits_libero_out = Both { home: false, away: false }
  @latest_set = Game.new(@league, @league.sets[@finished_sets.size], Both { home, away }, serving)
}

// A play takes effect in the set, and goes at the end of its log. It leaves no lineup behind, even
// if it's the set's last rally.
spec fn has_recorded_play(before: Scorebook, after: Scorebook, play: Play) -> Bool {
  has_effect = before.set_in_play() is some(was)
    and after.latest_set is some(game)
    and follows(was, game, play)
  is_logged = before.logs.last() is some(was)
    and after.logs.last() is some(log)
    and identical(after.logs, before.logs.with_item_at(before.logs.size - 1, log))
    and identical(log, SetLog { ..was, plays: log.plays })
    and log.plays == was.plays + [play]

  has_effect and is_logged and every side: Side { after.next_lineup(side) is none }
}

// A set's score is written down once, when the set ends, and the set counts for the team that won
// its last rally.
spec fn counts_finished_set(before: Scorebook, after: Scorebook, entry: Entry) -> Bool {
  has_ended = before.set_in_play() is not none and after.set_in_play() is none
  has_scores = if has_ended {
    after.latest_set is some(game) and after.finished_sets == before.finished_sets + [game.score]
  } else {
    after.finished_sets == before.finished_sets
  }

  has_scores and every side: Side {
    wins_set = has_ended and entry == :play(:rally(side))
    after.sets_won(side) == before.sets_won(side) + if wins_set { 1 } else { 0 }
  }
}

fn Scorebook.record_play(edit self, play: Play) fails Refusal {
  require @set_in_play() is not none

  edit game = @latest_set else never
  game.record(play)
  @logs[@logs.size - 1].plays.push(play)
  if game.winner() is none { return }

  @finished_sets.push(game.score)
  @awaits_libero_out = Both {
    home: game.courts.home.libero is :rotated_off(_),
    away: game.courts.away.libero is :rotated_off(_),
  }
}

// If a set's last rally rotates a libero off, the book waits until that's written down or the next
// set starts.
spec fn tracks_late_libero_out(before: Scorebook, after: Scorebook, entry: Entry) -> Bool {
  every side: Side {
    is_unwritten = if before.set_in_play() is some(game) {
      rotates = entry == :play(:rally(side)) and side != game.serving
      rotates and game.courts.of(side).has_libero_at(5)
    } else {
      before.awaits_libero_out.of(side) and entry != :play(:libero_out(side))
    }

    after.awaits_libero_out.of(side) == (is_unwritten and after.set_in_play() is none)
  }
}

// A late `libero out` goes neither to the finished set nor into its log.
fn Scorebook.record_play_outside_set(edit self, play: Play) fails Refusal {
  match play {
    :libero_out(side) if @awaits_libero_out.of(side) => @awaits_libero_out.of(side) = false
    _ if @outcome() is not none => fail :match_is_over
    else => fail :no_set_in_play
  }
}

// A set as it stood before one of the plays in its log.
pub spec fn Scorebook.set_before(self, index: Int, at: Int) -> Game? {
  log = try @logs.get(index)
  start = try new_set(@league, @teams, index, log.lineups, log.served_first)
  if 0 <= at <= log.plays.size { replayed(start, log.plays[..at]) } else { none }
}

// A set as it stood at its first serve. Recording its log's plays takes it through the set again.
pub fn Scorebook.start_of_set(self, index: Size) -> Game {
  require index < @logs.size
  claim identical(@set_before(index, 0), some(result))
  claim result.adds_up_to([]) and result.serving == @logs[index].served_first
  claim every side: Side {
    starts_from(result.courts.of(side), @teams.of(side).roster, @logs[index].lineups.of(side))
  }

  log = @logs[index]
  new_set(@league, @teams, index, log.lineups, log.served_first)
    else panic("a set is only logged once it has started")
}

fn new_set(
  league: League,
  teams: Both<Team>,
  index: Int,
  lineups: Both<Lineup>,
  serving: Side,
) -> Game? {
  home = try new_court(teams.home, lineups.home)
  away = try new_court(teams.away, lineups.away)
  Game.new(league, try league.sets.get(index), Both { home, away }, serving)
}

fn new_court(team: Team, lineup: Lineup) -> Court? {
  Court.new(team.roster, lineup) catch _ { return none }
}
