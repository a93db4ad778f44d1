// Plays random matches through the notation, the report, the sheet and the command, beside the
// plain model in model.tests.
import random
import volleyball { Game, Play, Reader, Scorebook, Side, Swap }
import server/scenarios { CommandResult, run_command }
import ./helpers { reader_after }
import ./main
import ./model { Act, Line, Model, Rules, Squad, shirts }

// How often each kind of line is tried. Every kind is tried at every stage of a match.
table LineKind | weight_in_set: Int | weight_outside_set: Int {
  lineup       | 2                  | 2
  serve        | 1                  | 1
  play         | 37                 | 2
}

table PlayKind | weight: Int {
  rally        | 4
  timeout      | 1
  libero_out   | 1
  libero_in    | 3
  sub          | 3
  injury       | 1
}

fn draw_by_weight<T: Copy>(kinds: [T], edit rng: random.Rng, weight: fn(T) -> Int) -> T {
  tickets = kinds.flat_map(kind => List.filled(weight(kind), kind))
  tickets[rng.below(tickets.size)]
}

// A random line, which may or may not be legal.
fn draw_line(model: Model, edit rng: random.Rng) -> Line {
  kind = draw_by_weight(LineKind.all, edit rng, each => {
    if model.is_playing { each.weight_in_set } else { each.weight_outside_set }
  })

  // Half of the plays outside a set are the only one that can be legal there.
  is_late_libero_out = kind == :play and not model.is_playing and rng.below(2) == 0
  team = rng.below(2)
  act: Act = match kind {
    :lineup => :lineup(draw_lineup(model.squads[team].roster, edit rng))
    :serve => :serve
    :play if is_late_libero_out => :libero_out
    :play => draw_play(model.squads[team], edit rng)
  }

  Line { team, act }
}

// It has up to three liberos, and sometimes a shirt that doesn't belong.
fn draw_lineup(roster: [Int], edit rng: random.Rng) -> List<Int> {
  var lineup = copy roster
  rng.shuffle(edit lineup)
  lineup.truncate(6 + rng.below(4))
  if rng.below(3) == 0 { lineup[rng.below(lineup.size)] = rng.below(shirts.size) }
  lineup
}

fn draw_play(squad: Squad, edit rng: random.Rng) -> Act {
  kind = draw_by_weight(PlayKind.all, edit rng, each => each.weight)
  match kind {
    :rally => :rally
    :timeout => :timeout
    :libero_out => :libero_out
    :libero_in => {
      spot = squad.spots[rng.below(6)]
      outgoing = pick([spot.player()], edit rng)
      :libero_in(pick(squad.liberos, edit rng), outgoing)
    }
    :sub | :injury => {
      spot = squad.spots[rng.below(6)]
      outgoing = pick([spot.player()], edit rng)
      starter = spot.history[0]
      incoming = if rng.below(3) == 0 { starter } else { pick(squad.roster, edit rng) }
      if kind == :sub { :sub(incoming, outgoing) } else { :injury(incoming, outgoing) }
    }
  }
}

// Usually one of the likely players, and sometimes any shirt at all.
fn pick(likely: [Int], edit rng: random.Rng) -> Int {
  if likely.is_empty() or rng.below(6) == 0 { return rng.below(shirts.size) }
  likely[rng.below(likely.size)]
}

fn as_pairs(swaps: [Swap]) -> List<(Int, Int)> {
  swaps.map(swap => (Int(swap.incoming), Int(swap.outgoing))).sorted()
}

fn expect_same(model: Model, book: Scorebook) {
  expect book.finished_sets.map(score => (Int(score.home), Int(score.away))) == model.scores
  expect book.outcome() == match model.lead().sign() {
    _ if not model.is_match_over() => none
    1 => :won(:home)
    -1 => :won(:away)
    else => :drawn
  }

  expect (book.set_in_play() is not none) == model.is_playing
  game = book.set_in_play() else return
  expect game.serving == Side.all[model.serving]
  for team, squad in model.squads {
    side = Side.all[team]
    expect game.score.of(side) == squad.score
    expect game.timeouts_left(side) == model.rules.timeouts - squad.timeouts
    expect game.courts.of(side).players().map(player => Int(player))
      == squad.spots.map(spot => spot.player())
    expect game.next_server(side) == squad.spots[if team == model.serving { 0 } else { 1 }].player()

    var subs = List<(Int, Int)>(), libero_swaps = List<(Int, Int)>()
    for incoming in shirts {
      for outgoing in shirts {
        if squad.may_sub(model.rules, incoming, outgoing) { subs.push((incoming, outgoing)) }
        if squad.may_libero(model.rules, incoming, outgoing, team == model.serving) {
          libero_swaps.push((incoming, outgoing))
        }

        // No list shows which injuries would be accepted, so each is asked about.
        expect (game.refusal(:injury(side, Swap { incoming, outgoing })) is none)
          == squad.may_replace_hurt(incoming, outgoing)
      }
    }

    expect as_pairs(game.allowed_substitutions(side)) == subs
    expect as_pairs(game.allowed_libero_swaps(side)) == libero_swaps
  }
}

// Checks the words of the refusals about each player who waits behind a libero.
fn expect_good_advice(model: Model, book: Scorebook) {
  game = book.set_in_play() else return
  for team, squad in model.squads {
    if squad.spots.first_where(spot => spot.libero is not none) is some(spot) {
      expect_advice_about(game, Side.all[team], spot.holder())
    }
  }
}

fn message(game: Game, play: Play) -> Text? { game.refusal(play).map(reason => "{reason}") }

// Tries every change that names the player who waits behind the libero.
fn expect_advice_about(game: Game, side: Side, waiting: Int) {
  opening = "the libero is in for {waiting}"
  var without_libero = copy game
  without_libero.record(:libero_out(side))
  for other in shirts {
    back = Swap { incoming: waiting, outgoing: other }
    for play in [Play.substitution(side, back), :injury(side, back), :libero_in(side, back)] {
      expect message(game, play) == "{opening}: to bring {waiting} back, enter \"libero TEAM out\""
    }

    away = Swap { incoming: other, outgoing: waiting }
    if other == waiting { continue }
    for play in [Play.substitution(side, away), :injury(side, away)] {
      expect message(game, play)
        == (message(without_libero, play) else "{opening}, and has to go out first")
    }
  }
}

fn accepts(edit reader: Reader, line: Str) -> Bool {
  reader.read_line(line) catch _ { return false }
  true
}

test "a match agrees with a plain model after every line" (rules: Rules, seed: u64) {
  var rng = random.new(seed)
  var model = Model.new(rules, edit rng)
  var reader = reader_after(model.heading())

  var lines_after_match = 0
  while lines_after_match < 10 {
    line = draw_line(model, edit rng)
    text = line.text()
    expect (text, accepts(edit reader, text)) == (text, model.allows(line))
    if model.allows(line) { model.apply(line) }

    book = reader.book else panic("both teams are listed")
    expect_same(model, book)
    expect_good_advice(model, book)
    expect volleyball.show(book) == model.page()
    expect volleyball.show_sheet(book) == model.sheet()
    if model.is_match_over() { lines_after_match += 1 }
  }
}

test "the command prints the model's page, and stops at a bad line" (
  rules: Rules,
  seed: u64,
  steps: u8,
) with scenarios {
  var rng = random.new(seed)
  var model = Model.new(rules, edit rng)
  var input = model.heading(), bad_line = "", taken = 0
  while bad_line.is_empty() {
    line = draw_line(model, edit rng)
    if model.allows(line) {
      model.apply(line)
      input.add("{line.text()}\n")
    } else if taken >= steps {
      bad_line = line.text()
    }

    taken += 1
  }

  scenarios.run(main.main, autostart: false, () => {
    expect run_command("", input: input) == CommandResult { stdout: model.page() }

    number = input.lines().size + 1
    run = run_command("", input: "{input}{bad_line}\nrally Hawks\n")
    expect run.exit_code == 1 and run.stdout == "Before line {number}:\n{model.page()}"
    expect run.stderr.starts_with("scorebook: line {number}: ")

    expect run_command("--sheet", input: input) == CommandResult { stdout: model.sheet() }
    expect run_command("--sheet", input: "{input}{bad_line}\nrally Hawks\n")
      == CommandResult { ..run, stdout: "Before line {number}:\n{model.sheet()}" }
  })
}
