// Prints the score sheet.
import ./court { Swap }
import ./page { add_swap, opening_lines, section, shown_name }
import ./playing_time { PlayingTimes }
import ./scorebook { Scorebook }
import ./set_sheet { Block, Mark, Score }
import ./sheet { Sheet }
import ./sides { Side }

pub fn show(book: Scorebook) -> Text {
  sheet = Sheet.of(book)
  var lines = opening_lines(book)
  for index, set in sheet.sets {
    for side in Side.all {
      role = if side == set.served_first { "served" } else { "received" }
      heading = "Set {index + 1}, {shown_name(book, side)}, {role} first"
      lines.append(section(heading, block_lines(set.blocks.of(side))))
    }
  }

  for side in Side.all {
    heading = "Players, {shown_name(book, side)}"
    lines.append(section(heading, player_lines(sheet.players.of(side))))
  }

  lines.join("\n") + "\n"
}

const numerals = ["I", "II", "III", "IV", "V", "VI"]

fn block_lines(block: Block) -> List<Text> {
  var lines = List<Text>()
  for place, row in block.rows {
    players = row.players.map(player => "{player}").join("/")
    var line = "{numerals[place].pad_end(3)} {players}:"
    for mark in row.marks { line.add(" {mark_text(mark)}") }
    lines.push(line)
  }

  for sub in block.substitutions { lines.push(swap_line("Sub", sub.swap, sub.at)) }
  for injury in block.injuries { lines.push(swap_line("Injury", injury.swap, injury.at)) }
  for score in block.timeouts { lines.push("Timeout at {score_text(score)}") }
  for spell in block.spells {
    end = spell.to.map(score => " to {score_text(score)}") else ""
    lines.push("Libero {spell.libero} for {spell.waiting} from {score_text(spell.from)}{end}")
  }

  lines
}

fn swap_line(label: Str, swap: Swap, score: Score) -> Text {
  var line = "{label} "
  add_swap(edit line, swap)
  line.add(" at {score_text(score)}")
  line
}

fn mark_text(mark: Mark) -> Text {
  match mark {
    :server(player) => "#{player}"
    :libero_server(player) => "#{player}L"
    :point_on_serve(score) => "{score}"
    :lost_serve => "x"
    :side_out(score) => "({score})"
  }
}

fn score_text(score: Score) -> Text { "{score.ours}-{score.theirs}" }

fn player_lines(times: PlayingTimes) -> List<Text> {
  times.map((player, time) => {
    "{player}: sets {time.sets}, rallies {time.rallies}, serves {time.serves}"
  })
}
