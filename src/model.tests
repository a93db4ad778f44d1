// Plays random matches through the notation, beside a plain model that shares none of its code.
import random
import ./court { Swap }
import ./notation { Reader }
import ./scorebook { Scorebook }
import ./sides { Side }

type SetPoints = Int where 1 <= it <= 15
type Limit = Int where 0 <= it <= 8
type SetCount = Int where 1 <= it <= 5

data Rules {
  set_count: SetCount,
  points: SetPoints,  // Each later set is one point longer.
  cap_above: Limit?,
  plays_all: Bool,
  substitutions: Limit?,
  timeouts: Limit,
  is_strict: Bool,
  libero_serves: Bool,
}

// The model moves these around the floor. `history` has everyone who has stood there, latest last.
data Spot { history: List<Int>, libero: Int? = none, libero_has_served: Bool = false }
data Squad { spots: List<Spot>, score: Int = 0, timeouts: Int = 0, just_lost_libero: Bool = false }

// Each roster is 1 to 11, and 12 is a stranger.
const liberos = [10, 11]
const names = ["Hawks", "Owls"]

fn Spot.player(self) -> Int { @libero else @history[@history.size - 1] }

fn Squad.may_sub(self, rules: Rules, incoming: Int, outgoing: Int) -> Bool {
  spot = @spots.first_where(each => each.player() == outgoing) else return false
  if incoming > 9 or spot.libero is not none or incoming == outgoing { return false }
  if @spots.any(other => other != spot and other.history.has(incoming)) { return false }
  if @spots.sum(each => each.history.size - 1) == rules.substitutions { return false }
  if not rules.is_strict or spot.history.size == 1 { return true }
  spot.history.size == 2 and incoming == spot.history[0]
}

fn Squad.may_libero(self, rules: Rules, incoming: Int, outgoing: Int, is_serving: Bool) -> Bool {
  if not liberos.has(incoming) or incoming == outgoing { return false }
  if @spots[4].player() == outgoing or @spots[5].player() == outgoing { return true }
  may_serve = rules.libero_serves and not @spots[1..].any(spot => spot.libero_has_served)
  @spots[0].player() == outgoing and (may_serve or not is_serving)
}

fn Squad.clear_libero(edit self) {
  for edit spot in @spots { spot.libero = none }
  @just_lost_libero = false
}

data Model { rules: Rules, squads: List<Squad>, serving: Int }

fn Model.rally(edit self, winner: Int) {
  for edit squad in @squads { squad.just_lost_libero = false }
  edit server = @squads[@serving].spots[0]
  if server.libero is not none { server.libero_has_served = true }
  edit squad = @squads[winner]
  squad.score += 1
  if winner == @serving { return }
  @serving = winner
  squad.spots = squad.spots[1..] + squad.spots[..1]
  if squad.spots[3].libero.take() is not none { squad.just_lost_libero = true }
}

// Tries a random play. Returns its line, and whether it was legal.
fn Model.step(edit self, edit rng: random.Rng) -> (Text, Bool) {
  team = rng.below(2)
  kind = rng.below(12)
  if kind < 4 {
    @rally(team)
    return ("rally {names[team]}", true)
  }

  edit squad = @squads[team]
  if kind == 4 {
    is_legal = squad.timeouts < @rules.timeouts
    if is_legal { squad.timeouts += 1 }
    return ("timeout {names[team]}", is_legal)
  }

  if kind == 5 {
    is_legal = squad.just_lost_libero or squad.spots.any(spot => spot.libero is not none)
    squad.clear_libero()
    return ("libero {names[team]} out", is_legal)
  }

  at = rng.below(6)
  outgoing = if rng.below(8) == 0 { 1 + rng.below(12) } else { squad.spots[at].player() }
  position = squad.spots.find_where(spot => spot.player() == outgoing)
  if kind < 9 {
    incoming = 9 + rng.below(3)
    is_legal = squad.may_libero(@rules, incoming, outgoing, team == @serving)
    if is_legal and position is some(index) {
      squad.clear_libero()
      squad.spots[index].libero = incoming
    }

    return ("libero {names[team]} {incoming} for {outgoing}", is_legal)
  }

  incoming = if rng.below(3) == 0 { squad.spots[at].history[0] } else { 1 + rng.below(12) }
  is_legal = squad.may_sub(@rules, incoming, outgoing)
  if is_legal and position is some(index) { squad.spots[index].history.push(incoming) }
  ("sub {names[team]} {incoming} for {outgoing}", is_legal)
}

fn Model.is_over(self, points: Int) -> Bool {
  high = max(@squads[0].score, @squads[1].score)
  low = min(@squads[0].score, @squads[1].score)
  (high >= points and high >= low + 2) or high - points == @rules.cap_above
}

fn as_pairs(swaps: [Swap]) -> List<(Int, Int)> {
  swaps.map(swap => (Int(swap.incoming), Int(swap.outgoing))).sorted()
}

fn Model.expect_same(self, book: Scorebook) {
  game = book.set_in_play() else panic("the model's set is still in play")
  expect game.serving == Side.all[@serving]
  for team, squad in @squads {
    side = Side.all[team]
    expect game.score.of(side) == squad.score
    expect game.timeouts_left(side) == @rules.timeouts - squad.timeouts
    expect game.courts.of(side).players().map(player => Int(player))
      == squad.spots.map(spot => spot.player())
    expect game.next_server(side) == squad.spots[if team == @serving { 0 } else { 1 }].player()

    var subs = List<(Int, Int)>(), libero_swaps = List<(Int, Int)>()
    for incoming in 1..=12 {
      for outgoing in 1..=12 {
        if squad.may_sub(@rules, incoming, outgoing) { subs.push((incoming, outgoing)) }
        if squad.may_libero(@rules, incoming, outgoing, team == @serving) {
          libero_swaps.push((incoming, outgoing))
        }
      }
    }

    expect as_pairs(game.allowed_substitutions(side)) == subs
    expect as_pairs(game.allowed_libero_swaps(side)) == libero_swaps
  }
}

fn Rules.heading(self) -> Text {
  var lengths = ""
  for points in @points..@points + @set_count {
    lengths.add(if @cap_above is some(extra) { " {points}/{points + extra}" } else { " {points}" })
  }

  """
    sets {lengths}
    play-all-sets {if @plays_all { "yes" } else { "no" }}
    substitutions {@substitutions.map(limit => "{limit}") else "unlimited"}
    timeouts {@timeouts}
    pairs {if @is_strict { "strict" } else { "open" }}
    libero-serves {if @libero_serves { "yes" } else { "no" }}
    team Hawks 1 2 3 4 5 6 7 8 9 10 11
    team Owls 1 2 3 4 5 6 7 8 9 10 11
    """
}

fn Reader.opened(self) -> read Scorebook { @book else panic("both teams are listed") }

fn Reader.accepts(edit self, line: Str) -> Bool {
  @read_line(line) catch _ { return false }
  true
}

// Returns the final score.
fn play_set(edit reader: Reader, rules: Rules, points: Int, edit rng: random.Rng) -> (Int, Int) {
  var model = Model { rules, squads: [], serving: rng.below(2) }
  for name in names {
    var players = [1, 2, 3, 4, 5, 6, 7, 8, 9]
    rng.shuffle(edit players)
    reader.read_line("lineup {name} {players[..6].map(each => "{each}").join(" ")} libero 10 11")
    model.squads.push(Squad { spots: players[..6].map(each => Spot { history: [each] }) })
  }

  reader.read_line("serve {names[model.serving]}")
  while not model.is_over(points) {
    model.expect_same(reader.opened())
    (line, is_legal) = model.step(edit rng)
    expect (line, reader.accepts(line)) == (line, is_legal)
  }

  (model.squads[0].score, model.squads[1].score)
}

test "a match agrees with a plain model after every line" (rules: Rules, seed: u64) {
  var rng = random.new(seed), reader = Reader.new(), scores = List<(Int, Int)>(), lead = 0
  for line in rules.heading().lines() { reader.read_line(line) }
  for index in 0..rules.set_count {
    expect reader.opened().outcome() is none
    score = play_set(edit reader, rules, rules.points + index, edit rng)
    scores.push(score)
    lead += (score.0 - score.1).sign()
    if not rules.plays_all and lead.abs() > rules.set_count - scores.size { break }
  }

  book = reader.opened()
  expect book.finished_sets.map(score => (Int(score.home), Int(score.away))) == scores
  expect book.outcome()
    == if lead > 0 { :won(:home) } else if lead < 0 { :won(:away) } else { :drawn }
}
