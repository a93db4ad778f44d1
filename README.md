# Volleyball rotation scorebook

This program is for the parent who keeps a volleyball team's scorebook. She writes down the league's
rules, the lineups, and each rally, timeout and change of player. The program replays them, and shows
the score, each player's place on court, the next server, and who may legally come in for whom. It
follows the libero, a back-row specialist who swaps in freely, and it can print the league's score
sheet. It's a small command, and a library for those who write their own scoring programs in Stet.

## Running it
In this folder, build the command, and give it a scorebook:

    stet build
    tmp/main examples/match.txt

That file holds:

    # The league's rules
    sets 25 25 15
    substitutions 12

    # The rosters, with the home team first
    team Hawks 1 2 3 4 5 6 7 8 9
    team Owls 11 12 13 14 15 16 17

    lineup Hawks 1 2 3 4 5 6 libero 9
    lineup Owls 11 12 13 14 15 16
    serve Hawks
    libero Hawks 9 for 6
    rally Hawks
    rally Owls            # The Owls win back the serve, and rotate.
    sub Hawks 7 for 3
    rally Hawks
    timeout Owls

The command prints this, with each court seen from behind its own end line:

    Sets: Hawks 0, Owls 0
    Set 1: Hawks 2, Owls 1 (playing to 25)
    Next server: Hawks 2

    Hawks, serving
      +----- net -----+
      |  5    4    7  |
      |  9L   1    2  |
      +---------------+
      Libero 9 is in for 6
      Timeouts left: 2
      Substitutions left: 11
      Substitutions made: 7 for 3
      Changes allowed:
        sub 3 for 7
        sub 8 for 1, 2, 4, 5 or 7
        libero 9 for 1 or 2
        libero out

    Owls, receiving, then 13 serves
      +----- net -----+
      | 15   14   13  |
      | 16   11   12  |
      +---------------+
      Timeouts left: 1
      Substitutions left: 12
      Changes allowed:
        sub 17 for 11, 12, 13, 14, 15 or 16

Add a line for each thing that happens, and run it again. To undo something, delete its line. With
no file, the command reads standard input.

It stops at the first line that's wrong, says why, shows the match as it stood before that line, and
exits with 1. It exits with 2 for a wrong option or a file that can't be read, and with 3 if the
report can't be written. A closed pipe ends it quietly with 141.

## Writing a scorebook
The league's settings come first, and all are optional. Limits are for each team in each set.

| Setting | Default | Meaning |
|-|-|-|
| `sets 25/27 25/27 15` | `25 25 25 25 15` | The length of each set, which has to be won by two points. `/27` caps it: the first team to 27 wins |
| `play-all-sets yes` | `no` | Play on after a team has won most of the sets |
| `substitutions 12` | `18` | A number, or `unlimited` |
| `pairs strict` | `open` | With `open`, any number of players may share a place in the order. With `strict`, a starter goes out once, for one substitute, and comes back once |
| `timeouts 1` | `2` | A number |
| `libero-serves no` | `yes` | With `yes`, a libero may serve from one place in the order in each set |

Then come the two teams, and the entries. Every set begins with both lineups and a `serve`.

| Line | Meaning |
|-|-|
| `team Hawks 1 2 3 4 5 6 7 9` | A one-word name and at least six shirt numbers, including any liberos |
| `lineup Hawks 1 2 3 4 5 6 libero 9` | The starters in positions 1 to 6, and then any liberos |
| `serve Hawks` | The set starts, and the Hawks serve first |
| `rally Owls` | The Owls won a rally |
| `timeout Hawks` | The Hawks took a timeout |
| `sub Hawks 7 for 3` | 7 comes in, and 3 goes out |
| `injury Hawks 8 for 3` | 3 is hurt, and 8 takes over where she stood. See below |
| `libero Hawks 9 for 5` | The libero 9 comes in for 5. If a libero was in for someone else, that player returns |
| `libero Hawks out` | The libero leaves, and the player she replaced returns |
| `# A comment` | This may also follow an entry, with a space on each side of the `#` |

Position 1 is the right back, where the server stands. 2, 3 and 4 are the front row from right to
left, 5 is the left back and 6 the middle back. The team that receives first rotates before it
serves, so its first server is the second number in its lineup.

When a rotation would take the libero to the front row, she leaves without an entry, and the player
she replaced returns. NOTES.md has the finer rules.

## Injuries
An injury isn't a substitution, and uses none up. It's accepted whatever the limit or strict pairs
would say, and even if a substitution was possible. The hurt player has to be on court, and neither
player may be a libero. Anyone else on the bench may come in, but a player who has already played in
the set returns only to her own place in the order.

The hurt player can't come in again until the next set. With open pairs, her replacement can be
substituted like anyone else. With strict pairs, that place has no more substitutions in the set,
though it may have another injury. A libero may stand in for the replacement as usual.

The report lists a team's injuries in this set, as in `Injuries: 8 for 3, 10 for 5`. "Changes allowed"
never lists one.

## The score sheet
`tmp/main --sheet examples/match.txt` prints the sheet instead of the report, at any point in a match.
A bad line and the exit codes work in the same way. After the report's opening lines, each set that
has had its `serve` has a block for each team, home first:

    Set 1, Hawks, served first
      I   1: #1 1 x
      II  2: (2)
      III 3/7:
      IV  4:
      V   5:
      VI  6:
      Sub 7 for 3 at 1-1
      Libero 9 for 6 from 0-0

Rows I to VI are the places, in the lineup's order. Each names its starter and then everyone who came
into it by a substitution or an injury, but never a libero. Its marks follow.

| Mark | Meaning |
|-|-|
| `#1`, or `#9L` for a libero | The server. She's marked at a turn's first rally, and whenever a different player serves within it |
| `3` | A point won on serve, as the team's new score |
| `x` | A rally lost on serve |
| `(2)` | A point that won back the serve. It's in the row that rotates to serve, even if it ends the set |

Under the rows come the substitutions, the injuries (`Injury 8 for 3 at 4-2`), the timeouts and the
libero spells, with this team's points first in every score. A spell is one libero standing in for one
player. It gets its `to` when she goes out, moves, gives way to another libero or rotates off, or when
the set ends.

The sheet ends with each team's whole roster, and its totals for the match:

    Players, Hawks
      1: sets 1, rallies 3, serves 2

A rally counts for the six on court, so for a libero and not for the player who waits. A set counts
for a player who played a rally in it.

## Limits
- A penalty point is entered and shown as a rally. So if a libero is about to serve, it fixes her
  serving place although she never served.
- The shirt numbers 0 and 00 are one player, shown as 0. A roster with both is refused.
- An injury can't be entered if the hurt player is a libero, or if everyone on the bench has played in
  another place in that set.
- A team's name is one word. `team Club 14 …` reads 14 as a shirt number, so write `Club14`.
- Accents and invisible characters count in a team's name, even in Greek capitals, so `ΟΛΥΜΠΙΑΚΟΣ`
  doesn't match `Ολυμπιακός`. Besides case, only the differences among I, i, İ and ı, and among ', ‘
  and ’, are ignored.
- If a scorebook's last line is cut short, it's read as it stands, so `sub Hawks 7 for 12` could become
  `sub Hawks 7 for 1`.

## The library
Add it to another Stet project with `stet add DIR club/volleyball`, where DIR is this folder and
`club` is any scope that you choose. volleyball.stet lists what it offers.

Start from `Scorebook`. Its `record` takes one entry, or fails with a `Refusal` that says why not.
`Reader` reads the text above, and `show` writes the report. `Sheet.of` gives the score sheet as
values, and `show_sheet` as text. Both play the whole match again from the book's `logs`.

```stet
import club/volleyball { Both, Injury, League, Lineup, Score, Scorebook, Sheet, Swap, Team }

test "keeping a scorebook from code" {
  hawks = Team { name: "Hawks", roster: Set.of([1, 2, 3, 4, 5, 6, 7]) }
  owls = Team { name: "Owls", roster: Set.of([11, 12, 13, 14, 15, 16]) }
  var book = Scorebook.new(League { substitutions: 12 }, Both { home: hawks, away: owls })
  book.record(:lineup(:home, Lineup { starters: [1, 2, 3, 4, 5, 6] }))
  book.record(:lineup(:away, Lineup { starters: [11, 12, 13, 14, 15, 16] }))
  book.record(:first_serve(:away))
  book.record(:play(:rally(:home)))
  book.record(:play(:substitution(:home, Swap { incoming: 7, outgoing: 3 })))

  game = book.set_in_play() else panic("the set has begun")
  expect game.courts.home.players() == [2, 7, 4, 5, 6, 1]
  expect game.next_server(:home) == 2
  expect game.allowed_substitutions(:home) == [Swap { incoming: 3, outgoing: 7 }]

  // 7 is hurt, and 3 takes over.
  swap = Swap { incoming: 3, outgoing: 7 }
  book.record(:play(:injury(:home, swap)))

  sheet = Sheet.of(book)
  expect sheet.sets[0].blocks.home.injuries == [Injury { swap, at: Score { ours: 1, theirs: 0 } }]
  expect sheet.sets[0].blocks.away.rows[0].marks == [:server(11), :lost_serve]
  expect sheet.players.home[3].rallies == 1
  expect volleyball.show_sheet(book).contains("Sub 7 for 3 at 1-0")
}
```

## What's proved, and what's only tested
The three rules in SPEC.md are proved of the library, for every league and every series of entries:
- Each team always has six different players on court, and rotates exactly when it wins back the serve.
- A returning player enters only in her original place in the order.
- A libero is never in the front row.

These are proved too:
- **Scoring.** Each set starts afresh from its lineups. A rally gives its winner one point and the
  serve, and sets and the match end exactly when the league's rules say so.
- **Changes.** A substitution, injury, libero swap or timeout is accepted exactly when it's legal, so no
  team breaks the league's limits or its rule on pairs. The library's lists of allowed substitutions and
  libero swaps hold exactly those that it would accept. A refused entry changes nothing.
- **Liberos and injuries.** A libero serves only if the league allows it, and from one place in each
  set. When the scorer is told that the libero has to go out first, doing so makes the entry acceptable.
  An injury uses no substitution, and a hurt player is never on court again in that set.
- **The sheet's values.** Each point, substitution, injury and timeout is counted exactly once. A team's
  players' rallies add up to six times those played, and each serve counts for the player who was named
  as next server. No entry changes a finished set's score, or the log that its sheet is made from.

These are only tested, by examples and by random matches against a separate, plain model:
- **Reading.** Each line is read as what it says, names the right team, and takes effect in the match.
- **Printing.** The report, the sheet, the messages and the exit codes are right, and a finished set's
  part of the sheet stays the same.
- **The rest of the sheet.** This includes who served first, each row's players and marks, the score
  beside each change, the libero spells, and each player's own sets and rallies.
- **Crashes.** The proofs cover every call that returns. That no call stops at a `panic` is only tested.

The proofs rely on `Court.player_at` to say who stands where, and on `Both.of` to pick a side. A caller
who builds a `Game` without a `Scorebook` has to give it unplayed courts, which is checked at run time.
One who changes a `Court` without a `Game` has to tell it the league, who served and who won, and nothing
checks those.

## Changing the program
A change has to pass `stet prove --thorough`, and then `stet test --thorough --scripts`. The code is in
src/, and a rule's tests are in the .tests file beside its code.

| Files | What they hold |
|-|-|
| scorebook, game, league | The match, one set, and the league's settings |
| court | One team's lineup and rotation. Its parts are the next two rows |
| substitution, injury, takeover | The two ways that a place changes hands, and what they share |
| libero | Libero swaps. Its tests also cover the waiting player, and `libero out` after a set |
| refusal | Why an entry is turned down, and in what words |
| notation, line, team_name | Reading entries, splitting a line into words, and matching names |
| sheet, set_sheet, playing_time | The score sheet as values |
| report, sheet_page, page | The two printed pages, and what they share |
| main | The command. test/run.sh tries the built one, on very long scorebooks too |
| model.tests, random_match.tests | The plain model, and the random matches that are compared with it |
| helpers.tests | The scorebooks and helpers that tests share. Whole pages to compare are in test/pages/ |
