# Reviews

## 2027-01-08, at 2a2c8d7 (after injuries)
**No bug found.**

### What was tried
- 20,000 random matches through the built command, against a model written for this review. They
  varied every setting, with rosters of 6 to 15 and up to two liberos, and had about 560,000 rallies,
  62,000 substitutions and 22,000 injuries. About 9,000 ended in a refused line. The report, the sheet
  and the exit code agreed every time.
- Odd text: a byte order mark, CR LF, CR alone, UTF-16, Latin-1, a NUL, a line cut short, an empty
  file, a scorebook or an injury given twice, and the report piped back in. Teams named `for`, `out`,
  `libero` and `#1`, or with accents, emoji or an escape code. Numbers such as `08`, `+8`, `#8` and
  2^63. Each was read rightly or refused with a message.
- A missing file, a folder, wrong arguments and a full disk. Each had the exit code in README.md.
- A million rallies, a million changes, 10,000 sets and 9,990 injuries. Each took under a second, with
  or without `--sheet`.
- The library from another project: README.md's example, carrying on after a refused line, and a `Game`
  and a `Court` without a `Scorebook`.

### For the owner to decide
These follow the rules as they're written, but could hurt a scorer. The worst is first. The examples
start from `lineup Hawks 1 2 3 4 5 6 libero 9` and `serve Hawks`.

1. **With a short bench, an injury may be impossible to enter.** With the roster 1 to 7 and 9, and
   `substitutions 1`, enter `sub Hawks 7 for 2` and `injury Hawks 2 for 3`. It's refused: "2 may only
   return to her original place in the order". Nobody else may come in, so scoring can go on only with
   3 still shown on court and credited with rallies. This is the open question in NOTES.md. The injury
   ticket says "any player on the bench", but SPEC.md and the score sheet's ticket (209535a: "an injury
   lets nobody change her place") support the refusal.
2. **A hurt libero can't be recorded,** as the ticket asks. She stays under "Changes allowed", and no
   other player can be named libero in that set: `libero Hawks 8 for 6` is refused.
3. **A penalty point counts as a serve.** After `libero Hawks 9 for 1`, a penalty entered as
   `rally Hawks` gives 9 a serve and fixes her serving place. When 2 is next to serve,
   `libero Hawks 9 for 2` is then refused. README.md gives this as a limit, along with the refusal of
   a roster that has both 0 and 00. The owner has accepted both.
4. **A wrong `serve` line gets no warning.** The Hawks may serve first in sets 1 and 2, as NOTES.md
   says. If that's a slip from copying set 1's lines, the servers shown in set 2 are wrong.
5. **Replacing a hurt player who waits behind the libero takes three lines.** After
   `libero Hawks 9 for 6`, `injury Hawks 8 for 6` is refused. Taking the libero out first and bringing
   her back works, but the sheet shows two spells though she never left.
6. **A bare `Court` trusts its caller,** as README.md says. Told that its team isn't serving, and then
   that it served, it lets a libero serve in a league that forbids it. A `Scorebook` isn't affected.

### What's called proved
In a scratch copy with these four slips, `stet prove` still proved all 145 claims. None is in the
program.
- An injury panics if the replacement has played before. README.md named panics as a gap only for the
  sheet.
- `Reader` records an injury in a copy of the book and drops the copy. README.md said that an entry
  "goes to the book just once".
- The report lists the other team's allowed substitutions.
- The sheet says that the home team served first in every set.
