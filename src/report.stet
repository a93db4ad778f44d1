// Prints the report: the score, the courts and the changes that are allowed.
import ./court { Court, Player, Position, Swap }
import ./game { Game }
import ./page { add_swap, opening_lines, section, shown_name }
import ./scorebook { Scorebook }
import ./sides { Side }

pub fn show(book: Scorebook) -> Text {
  var lines = opening_lines(book)
  if book.set_in_play() is some(game) {
    for side in Side.all {
      lines.append(section("{shown_name(book, side)}, {role(game, side)}", team_lines(game, side)))
    }
  }

  lines.join("\n") + "\n"
}

fn role(game: Game, side: Side) -> Text {
  if side == game.serving { "serving" } else { "receiving, then {game.next_server(side)} serves" }
}

fn team_lines(game: Game, side: Side) -> List<Text> {
  court = game.courts.of(side)
  var lines = diagram(court) + libero_lines(court)
  lines.push("Timeouts left: {game.timeouts_left(side)}")
  left = court.substitutions_left(game.league).map(count => "{count}") else "no limit"
  lines.push("Substitutions left: {left}")
  if not court.substitutions.is_empty() {
    lines.push("Substitutions made: {swaps_text(court.substitutions)}")
  }

  if not court.injuries.is_empty() { lines.push("Injuries: {swaps_text(court.injuries)}") }

  changes = allowed_changes(game, side)
  lines.push(if changes.is_empty() { "Changes allowed: none" } else { "Changes allowed:" })
  for change in changes { lines.push("  {change}") }
  lines
}

fn swaps_text(swaps: [Swap]) -> Text {
  var text = ""
  for at, swap in swaps {
    if at > 0 { text.add(", ") }
    add_swap(edit text, swap)
  }

  text
}

// The court as it looks from behind the team's own end line.
fn diagram(court: Court) -> List<Text> {
  ["+----- net -----+", row(court, [4, 3, 2]), row(court, [5, 6, 1]), "+---------------+"]
}

fn row(court: Court, positions: [Position; 3]) -> Text {
  cells = positions.map(position => {
    mark = if court.has_libero_at(position) { "L" } else { " " }
    "{court.player_at(position)}{mark} ".pad_start(5)
  })

  "|{cells.join("")}|"
}

fn libero_lines(court: Court) -> List<Text> {
  var lines: List<Text> = match court.libero {
    :off_court => []
    :on_court(libero, place) => ["Libero {libero} is in for {court.holders[place]}"]
    :rotated_off(libero) => ["Libero {libero} has just rotated off"]
  }

  if court.libero_serving_place is some(place) {
    lines.push("A libero may now serve only for {court.holders[place]}")
  }

  lines
}

fn allowed_changes(game: Game, side: Side) -> List<Text> {
  claim result.has("libero out") == (game.refusal(:libero_out(side)) is none)

  var changes = by_incoming("sub", game.allowed_substitutions(side))
    + by_incoming("libero", game.allowed_libero_swaps(side))
  if game.refusal(:libero_out(side)) is none { changes.push("libero out") }
  changes
}

// One line for each player who may come in, such as "sub 7 for 1, 2 or 5".
fn by_incoming(action: Str, swaps: [Swap]) -> List<Text> {
  choices_among(swaps).map((incoming, outgoing) => {
    "{action} {incoming} for {one_of(outgoing.map(player => "{player}"))}"
  })
}

spec fn offers(choices: Map<Player, List<Player>>, swap: Swap) -> Bool {
  choices.get(swap.incoming) is some(outgoing) and outgoing.has(swap.outgoing)
}

// Whom each incoming player may replace.
fn choices_among(swaps: [Swap]) -> Map<Player, List<Player>> {
  // Grouping the swaps neither drops one nor makes one up.
  claim every swap: Swap { offers(result, swap) == swaps.has(swap) }
  claim every _, outgoing in result { not outgoing.is_empty() }

  var choices = Map<Player, List<Player>>()
  in_order = swaps.sorted_by(each => (each.incoming, each.outgoing))
  for at, swap in in_order {
    invariant every other: Swap { offers(choices, other) == in_order[..at].has(other) }

    choices.get_or_insert(swap.incoming, []).push(swap.outgoing)
  }

  choices
}

fn one_of(choices: [Text]) -> Text {
  last = choices.last() else panic("a player is only listed if she has a choice")
  if choices.size == 1 { last } else { "{choices[..choices.size - 1].join(", ")} or {last}" }
}
