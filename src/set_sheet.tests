import ./helpers { book_after, started }

// The set goes to 3.
fn blocks_after(entries: Str) -> Both<Block> {
  SetSheet.of(book_after("sets 3, " + started(liberos: "8 9") + entries), 0).blocks
}

test "a player who hasn't served yet gets no mark" {
  expect blocks_after("").home.rows[0] == Row { players: [1] }
  expect blocks_after("sub Hawks 7 for 1, rally Owls").home.rows[0]
    == Row { players: [1, 7], marks: [:server(7), :lost_serve] }
}

test "within a turn, the server is marked again only if she's a different player" {
  same = blocks_after("rally Hawks, sub Hawks 7 for 1, sub Hawks 1 for 7, rally Hawks")
  expect same.home.rows[0]
    == Row { players: [1, 7, 1], marks: [:server(1), :point_on_serve(1), :point_on_serve(2)] }

  liberos = blocks_after("libero Hawks 9 for 1, rally Hawks, libero Hawks 8 for 9, rally Owls")
  expect liberos.home.rows[0] == Row {
    players: [1],
    marks: [:libero_server(9), :point_on_serve(1), :libero_server(8), :lost_serve],
  }
}

test "each turn of service names its server, even if she served the row's last turn" {
  blocks = blocks_after("rally Owls, rally Hawks, ".repeat(6) + "rally Owls")
  expect blocks.home.rows[0].marks
    == [:server(1), :lost_serve, :side_out(6), :server(1), :lost_serve]
}

test "a point that wins back the serve goes in the next row, even if it ends the set" {
  blocks = blocks_after("rally Hawks, rally Hawks, rally Owls, rally Hawks")
  expect blocks.home.rows[1].marks == [:side_out(3)]
  expect blocks.away.rows[0].marks.is_empty()
  expect blocks.away.rows[1].marks == [:side_out(1), :server(12), :lost_serve]
}

test "substitutions and timeouts are listed in order, with the team's own points first" {
  blocks =
    blocks_after("timeout Owls, rally Hawks, sub Owls 17 for 13, timeout Owls, timeout Hawks")
  behind = Score { ours: 0, theirs: 1 }
  expect blocks.away.substitutions
    == [Substitution { swap: Swap { incoming: 17, outgoing: 13 }, at: behind }]
  expect blocks.away.timeouts == [Score { ours: 0, theirs: 0 }, behind]
  expect blocks.home.substitutions.is_empty()
  expect blocks.home.timeouts == [Score { ours: 1, theirs: 0 }]
}

fn spells_after(entries: Str) -> List<Text> {
  blocks_after(entries).home.spells.map(spell => {
    end = spell.to.map(score => "{score.ours}-{score.theirs}") else ""
    "{spell.libero}>{spell.waiting} {spell.from.ours}-{spell.from.theirs}..{end}"
  })
}

test "a spell ends when the libero goes out, moves or gives way" {
  begun = "libero Hawks 9 for 6, rally Hawks, "
  expect spells_after(begun + each("", "timeout Hawks", "sub Hawks 7 for 5")) == ["9>6 0-0.."]
  expect spells_after(begun + "libero Hawks out") == ["9>6 0-0..1-0"]
  expect spells_after(begun + "libero Hawks 9 for 5") == ["9>6 0-0..1-0", "9>5 1-0.."]
  expect spells_after(begun + "libero Hawks 8 for 9") == ["9>6 0-0..1-0", "8>6 1-0.."]
  expect spells_after(begun + "libero Hawks 8 for 5") == ["9>6 0-0..1-0", "8>5 1-0.."]
}

test "a spell without a rally is listed" {
  expect spells_after("libero Hawks 9 for 6, libero Hawks out, libero Hawks 9 for 6")
    == ["9>6 0-0..0-0", "9>6 0-0.."]
}

test "a spell ends after the rally that rotates her off, and libero out adds nothing" {
  rotated_off = "libero Hawks 9 for 5, rally Owls, rally Hawks, "
  expect spells_after(rotated_off + each("", "libero Hawks out", "rally Hawks, rally Hawks"))
    == ["9>5 0-0..1-1"]
}

test "a spell ends with the set, whether or not the last rally rotates her off" {
  waiting = each(5, 6)
  begun = "libero Hawks 9 for {waiting}, "
  expect spells_after(begun + "rally Owls, ".repeat(3)) == ["9>{waiting} 0-0..0-3"]
  expect spells_after(begun + "rally Hawks, rally Hawks, rally Owls, rally Hawks")
    == ["9>{waiting} 0-0..3-1"]
}
