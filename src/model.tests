// A plain model of a match and its two pages, which shares no code with the library.
// random_match.tests compares the two.
import random

type SetPoints = Int where 1 <= it <= 15
type Limit = Int where 0 <= it <= 8
type SetCount = Int where 1 <= it <= 5

pub data Rules {
  set_count: SetCount,
  points: SetPoints,  // Each later set is one point longer.
  cap_above: Limit?,
  plays_all: Bool,
  substitutions: Limit?,
  timeouts: Limit,
  is_strict: Bool,
  libero_serves: Bool,
}

// The model moves these around the floor. `history` has everyone who has stood there, latest last.
pub data Spot {
  history: List<Int>,
  libero: Int? = none,
  libero_has_served: Bool = false,
  hurt_here: List<Int> = [],
  marks: List<Text> = [],
}

pub data Squad {
  roster: List<Int>,
  starters: List<Int>,
  liberos: List<Int>,
  spots: List<Spot>,
  score: Int = 0,
  timeouts: Int = 0,
  subs_made: List<Text> = [],
  injuries: List<Text> = [],
  just_lost_libero: Int? = none,
  sheet_changes: List<Text> = [],  // of every kind, in the order that they began
}

// One player's part in one rally.
data Appearance { team: Int, player: Int, set: Int, has_served: Bool }

// Each team has its own few of these, so some are on both rosters, and some on neither.
pub const shirts: List<Int> = List.filled_by(14, shirt => Int(shirt))
const names = ["Hawks", "Owls"]

pub fn Spot.holder(self) -> Int { @history[@history.size - 1] }
pub fn Spot.player(self) -> Int { @libero else @holder() }

// The lineup is six starters, and then the liberos.
fn Squad.new(roster: [Int], lineup: [Int]) -> Squad {
  spots = lineup[..6].map(each => Spot { history: [each] })
  Squad { roster, starters: lineup[..6], liberos: lineup[6..], spots }
}

fn Squad.is_hurt(self, player: Int) -> Bool { @spots.any(spot => spot.hurt_here.has(player)) }

fn Squad.may_line_up(self, players: [Int]) -> Bool {
  players.all(player => @roster.has(player) and players.count(each => each == player) == 1)
}

pub fn Squad.may_sub(self, rules: Rules, incoming: Int, outgoing: Int) -> Bool {
  spot = @spots.first_where(each => each.player() == outgoing) else return false
  if not @roster.has(incoming) or @liberos.has(incoming) { return false }
  if spot.libero is not none or incoming == outgoing { return false }
  if @spots.any(other => other != spot and other.history.has(incoming)) { return false }
  if @is_hurt(incoming) or @subs_made.size == rules.substitutions { return false }
  if rules.is_strict and not spot.hurt_here.is_empty() { return false }
  if not rules.is_strict or spot.history.size == 1 { return true }
  spot.history.size == 2 and incoming == spot.history[0]
}

pub fn Squad.may_replace_hurt(self, incoming: Int, hurt: Int) -> Bool {
  is_on_bench = @roster.has(incoming) and @spots.all(spot => spot.player() != incoming)
  is_on_bench
    and @spots.any(spot => spot.player() == hurt)
    and not (@liberos.has(incoming) or @liberos.has(hurt))
    and not @is_hurt(incoming)
    and @spots.all(spot => spot.player() == hurt or not spot.history.has(incoming))
}

pub fn Squad.may_libero(
  self,
  rules: Rules,
  incoming: Int,
  outgoing: Int,
  is_serving: Bool,
) -> Bool {
  if not @liberos.has(incoming) or incoming == outgoing { return false }
  if @spots[4].player() == outgoing or @spots[5].player() == outgoing { return true }
  may_serve = rules.libero_serves and not @spots[1..].any(spot => spot.libero_has_served)
  @spots[0].player() == outgoing and (may_serve or not is_serving)
}

fn Squad.may_clear_libero(self) -> Bool {
  @just_lost_libero is not none or @spots.any(spot => spot.libero is not none)
}

fn Squad.end_spell(edit self, score: Str) {
  for edit line in @sheet_changes {
    if line.starts_with("Libero") and not line.contains(" to ") { line.add(" to {score}") }
  }
}

fn Squad.clear_libero(edit self, score: Str) {
  for edit spot in @spots { spot.libero = none }
  @just_lost_libero = none
  @end_spell(score)
}

fn Squad.spot_of(self, player: Int) -> Int {
  @spots.find_where(spot => spot.player() == player) else panic("she's on court")
}

fn Squad.send_libero(edit self, incoming: Int, outgoing: Int, score: Str) {
  at = @spot_of(outgoing)
  @clear_libero(score)
  @spots[at].libero = incoming
  @sheet_changes.push("Libero {incoming} for {@spots[at].holder()} from {score}")
}

fn Squad.sub(edit self, incoming: Int, outgoing: Int, score: Str) {
  at = @spot_of(outgoing)
  @spots[at].history.push(incoming)
  @subs_made.push("{incoming} for {outgoing}")
  @sheet_changes.push("Sub {incoming} for {outgoing} at {score}")
}

fn Squad.replace_hurt(edit self, incoming: Int, hurt: Int, score: Str) {
  at = @spot_of(hurt)
  @spots[at].history.push(incoming)
  @spots[at].hurt_here.push(hurt)
  @injuries.push("{incoming} for {hurt}")
  @sheet_changes.push("Injury {incoming} for {hurt} at {score}")
}

fn Squad.take_timeout(edit self, score: Str) {
  @timeouts += 1
  @sheet_changes.push("Timeout at {score}")
}

pub data Model {
  rules: Rules,
  squads: List<Squad>,  // Between sets, these are as the last set left them.
  serving: Int = 0,
  served_first: Int = 0,
  is_playing: Bool = false,
  lineups: List<List<Int>> = [[], []],  // for the next set, and empty until they're handed in
  scores: List<(Int, Int)> = [],        // of the finished sets
  finished_blocks: Text = "",
  appearances: List<Appearance> = [],
}

pub fn Model.new(rules: Rules, edit rng: random.Rng) -> Model {
  var squads = List<Squad>(), pile = copy shirts
  for _ in names {
    rng.shuffle(edit pile)
    size = 6 + max(rng.below(7), rng.below(7))  // Most teams have a bench.
    squads.push(Squad.new(pile[..size], pile[..6]))
  }

  Model { rules, squads }
}

fn Model.score_for(self, team: Int) -> Text { "{@squads[team].score}-{@squads[1 - team].score}" }

fn Spot.mark_server(edit self) {
  mark = if @libero is some(libero) { "#{libero}L" } else { "#{@holder()}" }
  if @marks.last_where(each => each == "x" or each.starts_with("#")) != mark { @marks.push(mark) }
}

fn Model.rally(edit self, winner: Int) {
  for team, squad in @squads {
    for at, spot in squad.spots {
      has_served = team == @serving and at == 0
      @appearances.push(Appearance { team, player: spot.player(), set: @scores.size, has_served })
    }
  }

  @squads[@serving].spots[0].mark_server()
  mark: Text = if winner == @serving { "{@squads[winner].score + 1}" } else { "x" }
  @squads[@serving].spots[0].marks.push(mark)

  for edit squad in @squads { squad.just_lost_libero = none }
  edit server = @squads[@serving].spots[0]
  if server.libero is not none { server.libero_has_served = true }
  edit squad = @squads[winner]
  squad.score += 1
  if winner == @serving { return }
  @serving = winner
  squad.spots = squad.spots[1..] + squad.spots[..1]
  squad.just_lost_libero = squad.spots[3].libero.take()
  squad.spots[0].marks.push("({squad.score})")
  if squad.just_lost_libero is not none {
    score = @score_for(winner)
    @squads[winner].end_spell(score)
  }
}

// One entry. The team is 0 for the Hawks, and 1 for the Owls.
pub data Line { team: Int, act: Act }

pub type Act =
  | lineup(List<Int>)  // six starters, and then the liberos
  | serve
  | rally
  | timeout
  | libero_out
  | libero_in(incoming: Int, outgoing: Int)
  | sub(incoming: Int, outgoing: Int)
  | injury(incoming: Int, outgoing: Int)

fn spaced(players: [Int]) -> Text { players.map(player => "{player}").join(" ") }

pub fn Line.text(self) -> Text {
  team = names[@team]
  match @act {
    :lineup(players) if players.size == 6 => "lineup {team} {spaced(players)}"
    :lineup(players) => "lineup {team} {spaced(players[..6])} libero {spaced(players[6..])}"
    :serve => "serve {team}"
    :rally => "rally {team}"
    :timeout => "timeout {team}"
    :libero_out => "libero {team} out"
    :libero_in(incoming, outgoing) => "libero {team} {incoming} for {outgoing}"
    :sub(incoming, outgoing) => "sub {team} {incoming} for {outgoing}"
    :injury(incoming, outgoing) => "injury {team} {incoming} for {outgoing}"
  }
}

pub fn Model.allows(self, line: Line) -> Bool {
  squad = @squads[line.team]
  match line.act {
    :lineup(players) => @is_between_sets() and squad.may_line_up(players)
    :serve => @is_between_sets() and @lineups.all(lineup => not lineup.is_empty())

    // Outside a set, the only play is to write down, once, that the last rally took a libero off.
    _ if not @is_playing => line.act is :libero_out and squad.just_lost_libero is not none

    :rally => true
    :timeout => squad.timeouts < @rules.timeouts
    :libero_out => squad.may_clear_libero()
    :libero_in(incoming, outgoing) =>
      squad.may_libero(@rules, incoming, outgoing, line.team == @serving)
    :sub(incoming, outgoing) => squad.may_sub(@rules, incoming, outgoing)
    :injury(incoming, outgoing) => squad.may_replace_hurt(incoming, outgoing)
  }
}

pub fn Model.apply(edit self, line: Line) {
  require @allows(line)

  Line { team, act } = line
  score = @score_for(team)
  match act {
    :lineup(players) => @lineups[team] = players
    :serve => @start_set(team)
    :rally => {
      @rally(team)
      if @is_set_over() { @end_set() }
    }
    :timeout => @squads[team].take_timeout(score)
    :libero_out => @squads[team].clear_libero(score)
    :libero_in(incoming, outgoing) => @squads[team].send_libero(incoming, outgoing, score)
    :sub(incoming, outgoing) => @squads[team].sub(incoming, outgoing, score)
    :injury(incoming, outgoing) => @squads[team].replace_hurt(incoming, outgoing, score)
  }
}

fn Model.start_set(edit self, serving: Int) {
  @squads = [0, 1].map(team => Squad.new(@squads[team].roster, @lineups[team]))
  @lineups = [[], []]
  @serving = serving
  @served_first = serving
  @is_playing = true
}

fn Model.end_set(edit self) {
  for team in 0..2 {
    score = @score_for(team)
    @squads[team].end_spell(score)
  }

  @finished_blocks += @blocks()
  @scores.push((@squads[0].score, @squads[1].score))
  @is_playing = false
}

fn Model.points(self) -> Int { @rules.points + @scores.size }

fn Model.is_set_over(self) -> Bool {
  high = max(@squads[0].score, @squads[1].score)
  low = min(@squads[0].score, @squads[1].score)
  (high >= @points() and high >= low + 2) or high - @points() == @rules.cap_above
}

// How many sets the home team is ahead by.
pub fn Model.lead(self) -> Int { @scores.sum(score => (score.0 - score.1).sign()) }

pub fn Model.is_match_over(self) -> Bool {
  sets_left = @rules.set_count - @scores.size
  sets_left == 0 or (not @rules.plays_all and @lead().abs() > sets_left)
}

fn Model.is_between_sets(self) -> Bool { not @is_playing and not @is_match_over() }

// What the scorer should see.
pub fn Model.page(self) -> Text {
  home_sets = @scores.count(score => score.0 > score.1)
  var page = "Sets: Hawks {home_sets}, Owls {@scores.size - home_sets}\n"
  for at, score in @scores { page.add("Set {at + 1}: Hawks {score.0}, Owls {score.1}\n") }
  if @is_match_over() {
    if @lead() == 0 { return page + "Match drawn\n" }
    return page + "Match won by {if @lead() > 0 { "Hawks" } else { "Owls" }}\n"
  }

  page.add("Set {@scores.size + 1}")
  if not @is_playing {
    return page + " is waiting for {awaited(@lineups[0].is_empty(), @lineups[1].is_empty())}\n"
  }

  page.add(": Hawks {@squads[0].score}, Owls {@squads[1].score} (playing to {@points()}")
  if @rules.cap_above is some(extra) { page.add(", capped at {@points() + extra}") }
  page.add(")\nNext server: {names[@serving]} {@squads[@serving].spots[0].player()}\n")
  for team, squad in @squads {
    is_serving = team == @serving
    role = if is_serving { "serving" } else { "receiving, then {squad.spots[1].player()} serves" }
    page.add("\n{names[team]}, {role}\n")
    for line in squad.court_lines() + squad.change_lines(@rules, is_serving) {
      page.add("  {line}\n")
    }
  }

  page
}

// What the scorer should see with --sheet.
pub fn Model.sheet(self) -> Text {
  var page = @page().cut_text("\n\n").0.trim_end() + "\n" + @finished_blocks
  if @is_playing { page.add(@blocks()) }
  for team, squad in @squads {
    page.add("\nPlayers, {names[team]}\n")
    for player in shirts.filter(shirt => squad.roster.has(shirt)) {
      hers = @appearances.filter(each => each.team == team and each.player == player)
      sets = Set.of(hers.map(each => each.set)).size
      serves = hers.count(each => each.has_served)
      page.add("  {player}: sets {sets}, rallies {hers.size}, serves {serves}\n")
    }
  }

  page
}

// The sheet's two blocks for the set that's being played.
fn Model.blocks(self) -> Text {
  var text = ""
  for team, squad in @squads {
    role = if team == @served_first { "served first" } else { "received first" }
    text.add("\nSet {@scores.size + 1}, {names[team]}, {role}\n")
    for at, label in ["I  ", "II ", "III", "IV ", "V  ", "VI "] {
      spot = squad.spots.first_where(each => each.history[0] == squad.starters[at])
        else panic("each starter has a spot")
      marks = spot.marks.map(mark => " {mark}").join("")
      text.add("  {label} {spaced(spot.history).replace(" ", "/")}:{marks}\n")
    }

    for kind in ["Sub", "Injury", "Timeout", "Libero"] {
      for line in squad.sheet_changes {
        if line.starts_with(kind) { text.add("  {line}\n") }
      }
    }
  }

  text
}

table awaited(is_home_late: Bool, is_away_late: Bool) -> Str {
  true  | true  => "a lineup from Hawks and Owls"
  true  | false => "a lineup from Hawks"
  false | true  => "a lineup from Owls"
  false | false => "the first serve"
}

fn Squad.court_lines(self) -> List<Text> {
  cells = @spots.map(spot => {
    "{spot.player()}".pad_start(2) + if spot.libero is none { " " } else { "L" }
  })

  var lines: List<Text> = [
    "+----- net -----+",
    "| {cells[3]}  {cells[2]}  {cells[1]} |",
    "| {cells[4]}  {cells[5]}  {cells[0]} |",
    "+---------------+",
  ]

  for spot in @spots {
    if spot.libero is some(libero) { lines.push("Libero {libero} is in for {spot.holder()}") }
  }

  if @just_lost_libero is some(libero) { lines.push("Libero {libero} has just rotated off") }
  for spot in @spots {
    if spot.libero_has_served {
      lines.push("A libero may now serve only for {spot.holder()}")
    }
  }

  lines
}

fn Squad.change_lines(self, rules: Rules, is_serving: Bool) -> List<Text> {
  subs_left = rules.substitutions.map(limit => "{limit - @subs_made.size}") else "no limit"
  var lines: List<Text> = [
    "Timeouts left: {rules.timeouts - @timeouts}",
    "Substitutions left: {subs_left}",
  ]

  if not @subs_made.is_empty() { lines.push("Substitutions made: {@subs_made.join(", ")}") }
  if not @injuries.is_empty() { lines.push("Injuries: {@injuries.join(", ")}") }
  var changes = offer_lines("sub", (incoming, outgoing) => @may_sub(rules, incoming, outgoing))
    + offer_lines(
      "libero",
      (incoming, outgoing) => @may_libero(rules, incoming, outgoing, is_serving),
    )
  if @may_clear_libero() { changes.push("  libero out") }
  lines.push(if changes.is_empty() { "Changes allowed: none" } else { "Changes allowed:" })
  lines + changes
}

fn offer_lines(action: Str, is_legal: fn(Int, Int) -> Bool) -> List<Text> {
  var lines = List<Text>()
  for incoming in shirts {
    choices = shirts.filter(outgoing => is_legal(incoming, outgoing))
    var line = "  {action} {incoming}"
    for at, outgoing in choices {
      link = if at == 0 { " for" } else if at == choices.size - 1 { " or" } else { "," }
      line.add("{link} {outgoing}")
    }

    if not choices.is_empty() { lines.push(line) }
  }

  lines
}

fn Rules.heading(self) -> Text {
  var lengths = ""
  for points in @points..@points + @set_count {
    lengths.add(if @cap_above is some(extra) { " {points}/{points + extra}" } else { " {points}" })
  }

  """
    sets {lengths}
    play-all-sets {if @plays_all { "yes" } else { "no" }}
    substitutions {@substitutions.map(limit => "{limit}") else "unlimited"}
    timeouts {@timeouts}
    pairs {if @is_strict { "strict" } else { "open" }}
    libero-serves {if @libero_serves { "yes" } else { "no" }}
    """
}

pub fn Model.heading(self) -> Text {
  teams = "team Hawks {spaced(@squads[0].roster)}\nteam Owls {spaced(@squads[1].roster)}\n"
  "{@rules.heading()}\n{teams}"
}
