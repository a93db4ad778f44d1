# Reviews

## 2027-01-08, at 2a2c8d7 (after injuries)
**No bug found.**

### What was tried
- 20,000 random matches through the built command, against a model written for this review. They
  varied every setting, with rosters of 6 to 15 and up to two liberos, and had about 560,000 rallies,
  62,000 substitutions and 22,000 injuries. About 9,000 ended in a refused line. The report, the sheet
  and the exit code agreed every time.
- Odd text: a byte order mark, CR LF, CR alone, UTF-16, Latin-1, a NUL, a line cut short, an empty
  file, a scorebook or an injury given twice, and the report piped back in. Teams named `for`, `out`,
  `libero` and `#1`, or with accents, emoji or an escape code. Numbers such as `08`, `+8`, `#8` and
  2^63. Each was read rightly or refused with a message.
- A missing file, a folder, wrong arguments and a full disk. Each had the exit code in README.md.
- A million rallies, a million changes, 10,000 sets and 9,990 injuries. Each took under a second, with
  or without `--sheet`.
- The library from another project: README.md's example, carrying on after a refused line, and a `Game`
  and a `Court` without a `Scorebook`.

### For the owner to decide
These follow the rules as they're written, but could hurt a scorer. The worst is first. The examples
start from `lineup Hawks 1 2 3 4 5 6 libero 9` and `serve Hawks`.

1. **With a short bench, an injury may be impossible to enter.** With the roster 1 to 7 and 9, and
   `substitutions 1`, enter `sub Hawks 7 for 2` and `injury Hawks 2 for 3`. It's refused: "2 may only
   return to her original place in the order". Nobody else may come in, so scoring can go on only with
   3 still shown on court and credited with rallies. This is the open question in NOTES.md. The injury
   ticket says "any player on the bench", but SPEC.md and the score sheet's ticket (209535a: "an injury
   lets nobody change her place") support the refusal.
2. **A hurt libero can't be recorded,** as the ticket asks. She stays under "Changes allowed", and no
   other player can be named libero in that set: `libero Hawks 8 for 6` is refused.
3. **A penalty point counts as a serve.** After `libero Hawks 9 for 1`, a penalty entered as
   `rally Hawks` gives 9 a serve and fixes her serving place. When 2 is next to serve,
   `libero Hawks 9 for 2` is then refused. README.md gives this as a limit, along with the refusal of
   a roster that has both 0 and 00. The owner has accepted both.
4. **A wrong `serve` line gets no warning.** The Hawks may serve first in sets 1 and 2, as NOTES.md
   says. If that's a slip from copying set 1's lines, the servers shown in set 2 are wrong.
5. **Replacing a hurt player who waits behind the libero takes three lines.** After
   `libero Hawks 9 for 6`, `injury Hawks 8 for 6` is refused. Taking the libero out first and bringing
   her back works, but the sheet shows two spells though she never left.
6. **A bare `Court` trusts its caller,** as README.md says. Told that its team isn't serving, and then
   that it served, it lets a libero serve in a league that forbids it. A `Scorebook` isn't affected.

### What's called proved
In a scratch copy with these four slips, `stet prove` still proved all 145 claims. None is in the
program.
- An injury panics if the replacement has played before. README.md named panics as a gap only for the
  sheet.
- `Reader` records an injury in a copy of the book and drops the copy. README.md said that an entry
  "goes to the book just once".
- The report lists the other team's allowed substitutions.
- The sheet says that the home team served first in every set.

## 2027-01-08, at 1172a01 (a second look, where the first didn't)
**One small bug found.** No wrong score, court or sheet was seen.

### Bug: a Turkish team name isn't recognised in another case

    team VakıfBank 1 2 3 4 5 6
    team Owls 1 2 3 4 5 6
    lineup VAKIFBANK 1 2 3 4 5 6

- **The right answer:** the lineup is accepted, with exit code 0. NOTES.md says "Words and team names
  may be in any case", and VAKIFBANK is VakıfBank in capitals.
- **What it did:** it exited with 1, and said "line 3: there's no team called VAKIFBANK". `İzmir` and
  `izmir` fail in the same way. It also accepts `VakıfBank` and `VAKIFBANK` as two different teams,
  though it refuses `Hawks` and `HAWKS`.
- The scorer is told, and can carry on by spelling the name as in its `team` line. `Fenerbahçe`,
  `Gießen`, `Peña` and `Зенит` all work in capitals.

### What was tried
- Whether a refusal's reason is true. In 600 random matches, about 69,000 changes were refused, for 16
  different reasons. Each reason was true of the court and named the right players, and each "Before
  line" page was exactly the report without that line. A substitution or a libero swap was accepted
  exactly when the printed page offered it.
- The tickets' promises that old scorebooks keep their answers. 2,700 scorebooks without an injury gave
  the same output and exit code as the programs from before the sheet (4054310, the report only) and
  before injuries (35331ff). Listing the teams the other way round changed no team's block.
- Team names in several alphabets, with combining accents, curly apostrophes and invisible characters.
  Malformed set lengths, a one-set match, and settings and shirt numbers of 2^63 - 1.
- A file reached through a link, a broken link and a loop of links. One replaced while it was being
  read, one cut at every byte, and one sent a byte at a time. A 50 MB comment, closed input and output,
  odd file names, and the report appended to its own scorebook.
- The library from another project, in 500 random matches. Copies kept for undo never changed, a
  roster's order changed neither page, and a book rebuilt from its `logs` had the same sheet.

### For the owner to decide
The six cases above still stand. These are new, and none is counted as a bug.

1. **A team name that ends in a number adds a player, with no warning.** README.md asks for one word,
   but `team Club 14 1 2 3 4 5 6 7` is read as the team Club, with a player 14. The report then offers
   `sub 14 for 1, 2, 3, 4, 5 or 6`.
2. **`libero out` is refused if she rotated off on a set's last rally.** With `sets 2/2 2 2` and the
   Hawks serving, enter `libero Hawks 9 for 5`, `rally Hawks`, `rally Owls`, `rally Hawks` and
   `libero Hawks out`. The answer is "no set is being played". NOTES.md says that the line is accepted
   "once before the next rally", and README.md says so only "during a set". The sheet is right without it.
3. **A last line that's cut short can be taken for another entry.** If `sub Hawks 7 for 12` loses its
   last digit and 1 is on court, 7 comes in for 1. A last line needs no line break, so nothing warns.
4. **Names that look the same can differ.** `Mary’s` doesn't match `Mary's`, and a zero-width space
   spoils a match too. The message is "there's no team called", with what looks like the right
   name. `ΟΛΥΜΠΙΑΚΟΣ` doesn't match `Ολυμπιακός` either, though Greek capitals drop their accents.
5. **The library's `Reader` refuses a byte order mark,** which the command skips. A caller who passes
   on such a file's first line, `# rules`, is told that a line can't begin with "#".
