# Notes

## Open questions about the spec
- **What happens when a rotation would carry the libero to the front row?** The rally has been
  played, so it isn't refused. The libero leaves by herself, and the player she replaced returns.
- **How freely does the libero swap?** Rule books ask for a rally between two swaps. The spec says
  "freely", so none is asked for, and a swap never counts as a substitution.
- **Is a substitution pair just two players?** Leagues differ, so it's a setting. With open pairs,
  any number of players may share a place in the order. With strict pairs, a starter goes out once,
  for one substitute, and comes back once.
- **What about injuries?** Rule books allow an exceptional substitution that ignores the limit and
  the order. The spec allows no exception, so the scorebook refuses it.
- **Does a penalty point need an entry of its own?** It's entered as a rally. So if a libero is about
  to serve, it fixes her serving place although she never served.
- **May a team have both a 0 and a 00?** Shirt numbers are whole numbers, so those are the same
  player, shown as 0, and a roster with both is refused. The alternative is to keep them as written.

## Rules that must always hold
1. Each team always has six different players on court.
2. A team rotates, by one position, exactly when it wins back the serve.
3. A returning player enters only in her original place in the order.
4. A libero is never in the front row.
5. No team gets more substitutions or timeouts than the league allows.
6. The changes shown as allowed are exactly those that would be accepted, and an entry that's
   refused changes nothing.
7. Each rally gives one point to its winner, and a set ends exactly when the league's rules say so.

## Other rules
- A team may name several liberos for a set, and one is on court at a time. One may replace another
  directly, and they share the one serving place, which the first libero to serve fixes.
- A libero can't start, and can't be in a substitution. Neither can the player she has replaced,
  until the libero goes out. Starting liberos are entered after the `serve` line.
- After a libero rotates off by herself, `libero TEAM out` is accepted once before the next rally,
  and moves nobody. Until then it's listed among the changes allowed.
- Places, liberos, substitutions and timeouts all start afresh in each set.
- The first serve isn't checked against the previous set's, since leagues differ on when to toss.
- A second lineup before a set's first serve replaces the first.
- A match with an even number of sets can be drawn. Nothing is accepted after the match is over.
- Words and team names may be in any case. Both teams may use the same numbers.
- Words are separated by tabs or any kind of space, including a no-break space.
- A line ends with LF or CR LF. One that has another kind of line break inside it is refused.
- A setting may be given only once.
