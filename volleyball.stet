// Replays a volleyball scorebook into the score, the server and each player's place on court.
//
// This is what another program imports. Start from `Scorebook`, or from `Reader` for a scorebook
// that's written as text.
pub module

must only panic explicitly

import ./src/court
import ./src/game
import ./src/league
import ./src/notation
import ./src/playing_time
import ./src/refusal
import ./src/report
import ./src/scorebook
import ./src/set_sheet
import ./src/sheet
import ./src/sheet_page
import ./src/sides

// A match, and what's entered in it.
pub type Scorebook = scorebook.Scorebook
pub type Team = scorebook.Team
pub type Entry = scorebook.Entry
pub type SetLog = scorebook.SetLog
pub type Outcome = scorebook.Outcome
pub type Refusal = refusal.Refusal
pub type Side = sides.Side
pub type Both<T> = sides.Both<T>

// The league's rules.
pub type League = league.League
pub type SetLength = league.SetLength
pub type SetLengths = league.SetLengths
pub type Pairs = league.Pairs
pub type Points = league.Points
pub type Count = league.Count

// One set, and each team's half of the court.
pub type Game = game.Game
pub type Play = game.Play
pub type Court = court.Court
pub type Lineup = court.Lineup
pub type Swap = court.Swap
pub type Libero = court.Libero
pub type Player = court.Player
pub type Position = court.Position
pub type Place = court.Place

// The score sheet as values. Start from `Sheet.of(book)`.
pub type Sheet = sheet.Sheet
pub type SetSheet = set_sheet.SetSheet
pub type Block = set_sheet.Block
pub type Row = set_sheet.Row
pub type Mark = set_sheet.Mark
pub type Score = set_sheet.Score
pub type Substitution = set_sheet.Substitution
pub type Injury = set_sheet.Injury
pub type Spell = set_sheet.Spell
pub type PlayingTimes = playing_time.PlayingTimes
pub type PlayingTime = playing_time.PlayingTime

// A scorebook as text.
pub type Reader = notation.Reader
pub type Mistake = notation.Mistake
pub type Setting = notation.Setting

// The report that the command prints.
pub fn show(book: Scorebook) -> Text { report.show(book) }

// The score sheet as text.
pub fn show_sheet(book: Scorebook) -> Text { sheet_page.show(book) }
