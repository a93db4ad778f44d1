# Notes

## Rules that must always hold
1. Each team always has six different players on court.
2. A team rotates, by one position, exactly when it wins back the serve.
3. A returning player enters only in her original place in the order, even for a hurt player.
4. A libero is never in the front row.
5. No team gets more substitutions or timeouts than the league allows.
6. During a set, the changes shown as allowed are exactly those that would be accepted, apart from
   injuries, which are never shown.
7. Each rally gives one point to its winner, and a set ends exactly when the league's rules say so.
8. The score sheet has each of a team's points in a set exactly once in its rows, and lists every
   accepted substitution, injury and timeout exactly once.
9. A team's players' rallies add up to six times the rallies played, and each rally is one serve, by
   the player shown as next server before it.
10. An entry that's refused changes nothing, and leaves no trace on the sheet.
11. An injury never changes how many substitutions a team has left.
12. A hurt player is never on court again in that set.
13. Nothing entered after a set ends changes that set's score or its part of the sheet.
14. Whenever the scorer is told that the libero has to go out first, doing so makes her line acceptable.

## Other rules
These are the rules that neither SPEC.md nor README.md gives.

### Sets and the match
- Places, liberos, substitutions, injuries and timeouts all start afresh in each set.
- A second lineup before a set's first serve replaces the first.
- The first serve isn't checked against the previous set's, since leagues differ on when to toss.
- A match with an even number of sets can be drawn.

### Liberos
- A libero can't start, and can't be in a substitution. Starting liberos are entered after the `serve`
  line.
- No rally is needed between two libero swaps, and a swap never counts as a substitution.
- A team may name several liberos for a set, and one is on court at a time. One may replace another
  directly, and they share the one serving place, which the first libero to serve fixes.
- After a libero rotates off by herself, `libero TEAM out` is accepted once, and moves nobody. During a
  set it's accepted, and listed as allowed, until the next rally. After a set's last rally it's accepted
  until the next `serve`, isn't listed, and changes neither the report nor the sheet. No other entry is
  accepted once the match is over.
- The player who waits behind a libero can't be in a change. A `sub`, `injury` or `libero` entry that
  has her coming in is told to enter `libero TEAM out`, whatever else is wrong with it, with the word
  TEAM and not the team's name. A `sub` or `injury` that has her going out gets the reason that it would
  get after `libero TEAM out`, or if there's none, that the libero has to go out first.

### The scorebook's text
- Words and team names may be in any case. In names, I, i, İ and ı are one letter, and ', ‘ and ’ are
  one mark. A second team whose name matches the first is refused, and a name is printed as its `team`
  line has it.
- Both teams may use the same numbers.
- A setting may be given only once.
- Words are separated by tabs or any kind of space, including a no-break space.
- A line ends with LF or CR LF. One that has another kind of line break inside it is refused.
- Byte order marks at the start of any line are ignored, by the command and by the library.
