// What the two printed pages, the report and the score sheet, have in common.
import printf
import ./court { Swap }
import ./game { Game }
import ./scorebook { Scorebook }
import ./sides { Side }

// The scores, and what comes next.
pub fn opening_lines(book: Scorebook) -> List<Text> {
  var lines: List<Text> = ["Sets: {tally(book, book.sets_won(:home), book.sets_won(:away))}"]
  for index, score in book.finished_sets {
    lines.push("Set {index + 1}: {tally(book, score.home, score.away)}")
  }

  if book.set_in_play() is some(game) {
    lines.append(set_lines(book, game))
  } else {
    lines.push(match book.outcome() {
      some(:won(side)) => "Match won by {shown_name(book, side)}"
      some(:drawn) => "Match drawn"
      none => "Set {book.finished_sets.size + 1} is waiting for {what_is_missing(book)}"
    })
  }

  lines
}

fn tally(book: Scorebook, home: Int, away: Int) -> Text {
  "{shown_name(book, :home)} {home}, {shown_name(book, :away)} {away}"
}

fn what_is_missing(book: Scorebook) -> Text {
  late = Side.all.filter(side => not book.has_next_lineup(side))
  if late.is_empty() { return "the first serve" }
  "a lineup from {late.map(side => shown_name(book, side)).join(" and ")}"
}

fn set_lines(book: Scorebook, game: Game) -> List<Text> {
  cap = if game.length.cap is some(points) { ", capped at {points}" } else { "" }
  score = tally(book, game.score.home, game.score.away)
  [
    "Set {book.finished_sets.size + 1}: {score} (playing to {game.length.points}{cap})",
    "Next server: {shown_name(book, game.serving)} {game.next_server(game.serving)}",
  ]
}

// A blank line, the heading, and the body indented below it.
pub fn section(heading: Str, body: [Text]) -> List<Text> {
  var lines: List<Text> = ["", heading]
  for line in body { lines.push("  {line}") }
  lines
}

pub fn shown_name(book: Scorebook, side: Side) -> Text {
  printf.replace_control_chars(book.teams.of(side).name)
}

// Adds "7 for 3" to a line. Returning a Text for each swap would slow a long sheet down.
pub fn add_swap(edit line: Text, swap: Swap) { line.add("{swap.incoming} for {swap.outgoing}") }
