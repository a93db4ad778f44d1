// Reads a scorebook that's written as text, a line at a time. README.md describes the lines.
import ./court { Lineup, Player, Swap }
import ./league { Count, League, Pairs, Points, SetLength, SetLengths }
import ./line { words_of }
import ./refusal { Refusal }
import ./scorebook { Entry, Scorebook, Team }
import ./sides { Both, Side }
import ./team_name { is_called }

pub table Setting | word: Str       | example: Str {
  sets            | "sets"          | "sets 25 25 15"
  play_all_sets   | "play-all-sets" | "play-all-sets yes"
  substitutions   | "substitutions" | "substitutions 12"
  pairs           | "pairs"         | "pairs strict"
  timeouts        | "timeouts"      | "timeouts 2"
  libero_serves   | "libero-serves" | "libero-serves no"
}

pub table Action | examples: [Str] {
  lineup         | ["lineup Hawks 1 2 3 4 5 6 libero 9"]
  serve          | ["serve Hawks"]
  rally          | ["rally Hawks"]
  timeout        | ["timeout Hawks"]
  sub            | ["sub Hawks 7 for 3"]
  injury         | ["injury Hawks 8 for 3"]
  libero         | ["libero Hawks 9 for 5", "libero Hawks out"]
}

// A line that can't be understood. One that's understood but breaks a rule is a Refusal.
pub type Mistake =
  | several_lines
  | unknown_word(Text)
  | malformed(example: Text)
  | not_a_number(Text)
  | bad_set_length(Text)
  | repeated_setting(Setting)
  | late_setting
  | repeated_team(Text)
  | too_few_players
  | third_team
  | teams_missing
  | unknown_team(Text)

pub Mistake is Shown {
  fn text(self) -> Text {
    match self {
      :several_lines => "this is several lines in one: end each with a plain line break"
      :unknown_word(word) => "a line can't begin with \"{word}\""
      :malformed(example) => "expected a line like \"{example}\""
      :not_a_number(word) => "expected a whole number, but found \"{word}\""
      :bad_set_length(word) =>
        "\"{word}\" isn't a set length such as 25, or 25/27 for a set that's capped at 27"
      :repeated_setting(setting) => "\"{setting.word}\" is already set"
      :late_setting => "the league's settings have to come before the teams"
      :repeated_team(name) => "there's already a team called {name}"
      :too_few_players => "a team needs at least six players"
      :third_team => "a match has only two teams"
      :teams_missing => "both teams have to be listed first, as in \"{team_example}\""
      :unknown_team(name) => "there's no team called {name}"
    }
  }
}

const team_example = "team Hawks 1 2 3 4 5 6 7 9"

pub type Reader {
  league: League = League {},
  settings_given: List<Setting> = [],
  home: Team? = none,
  pub readonly book: Scorebook? = none,  // This opens once both teams are listed.
}
  // No setting is accepted too late to count, and the team that's listed first is the home team.
  claim if @book is some(book) {
    book.league == @league and @home is some(home) and identical(book.teams.home, home)
  }

  // A name can't mean both teams.
  claim if @book is some(book) { not is_called(book.teams.home, book.teams.away.name) }

  // Every team that's been accepted has enough players for a lineup.
  claim if @home is some(home) { home.roster.size >= 6 }
  claim if @book is some(book) {
    every side: Side { book.teams.of(side).roster.size >= 6 }
  }

pub fn Reader.new() -> Reader { Reader {} }

// A line that fails changes nothing, so the caller may correct it and carry on.
pub fn Reader.read_line(edit self, line: Str) fails Mistake | Refusal {
  claim if fails { identical(self, old self) }

  // Once the book is open, no line changes its league or its teams, or undoes a finished set.
  claim if old @book is some(before) {
    @book is some(after)
      and after.league == before.league
      and identical(after.teams, before.teams)
      and before.finished_sets.is_prefix_of(after.finished_sets)
  }

  // An entry that's read goes to the book just once, and if the book refuses it, the line fails.
  claim after parse_entry returned entry { Scorebook.record(entry: entry) called }
  claim Scorebook.record.calls.size <= 1
  claim if succeeds { Scorebook.record never failed }

  words = words_of(line) else fail Mistake.several_lines
  first = (words.first() else return).lower_ascii()
  rest = words[1..]
  if first == "team" {
    @add_team(rest)
  } else if Setting.all.first_where(setting => setting.word == first) is some(setting) {
    @apply_setting(setting, rest)
  } else {
    action = Action.from_name(first) else fail Mistake.unknown_word(words[0])
    edit book = @book else fail Mistake.teams_missing
    entry = parse_entry(action, rest, book.teams)
    book.record(entry)
  }
}

fn Reader.apply_setting(edit self, setting: Setting, values: [Str]) fails Mistake {
  if @home is not none { fail :late_setting }
  if @settings_given.has(setting) { fail :repeated_setting(setting) }
  malformed = Mistake.malformed(setting.example)
  if values.is_empty() or (values.size > 1 and setting != :sets) { fail malformed }
  value = values[0].lower_ascii()
  match setting {
    :sets => @league.sets = values.map(word => parse_set_length(word))
    :play_all_sets => @league.plays_all_sets = yes_or_no(value) else fail malformed
    :substitutions => @league.substitutions = if value == "unlimited" {
      none
    } else {
      parse_number(values[0])
    }
    :pairs => @league.pairs = Pairs.from_name(value) else fail malformed
    :timeouts => @league.timeouts = parse_number(values[0])
    :libero_serves => @league.libero_may_serve = yes_or_no(value) else fail malformed
  }

  @settings_given.push(setting)
}

fn Reader.add_team(edit self, words: [Str]) fails Mistake | Refusal {
  if @book is not none { fail Mistake.third_team }
  if words.size < 2 { fail Mistake.malformed(team_example) }
  team = Team { name: words[0], roster: parse_players(words[1..]) }
  if @home is some(home) and is_called(home, team.name) { fail Mistake.repeated_team(team.name) }
  if team.roster.size < 6 { fail Mistake.too_few_players }
  if @home is some(home) {
    @book = Scorebook.new(@league, Both { home, away: team })
  } else {
    @home = team
  }
}

fn parse_entry(action: Action, words: [Str], teams: Both<Team>) -> Entry fails Mistake | Refusal {
  name = words.first() else fail action.malformed()
  side = Side.all.first_where(each => is_called(teams.of(each), name))
    else fail Mistake.unknown_team(name)
  rest = words[1..]
  if action is :serve | :rally | :timeout and not rest.is_empty() { fail action.malformed() }
  match action {
    :lineup => :lineup(side, parse_lineup(rest) else fail action.malformed())
    :serve => :first_serve(side)
    :rally => :play(:rally(side))
    :timeout => :play(:timeout(side))
    :sub => :play(:substitution(side, parse_swap(rest) else fail action.malformed()))
    :injury => :play(:injury(side, parse_swap(rest) else fail action.malformed()))
    :libero if rest is [word] and word.equals_no_case_ascii("out") => :play(:libero_out(side))
    :libero => :play(:libero_in(side, parse_swap(rest) else fail action.malformed()))
  }
}

// The library's users see `Mistake.malformed`, which holds one text. Its message puts quotes around
// that, so just the quotes between the examples are added here.
fn Action.malformed(self) -> Mistake { :malformed(@examples.join(`" or "`)) }

// Reads "1 2 3 4 5 6" or "1 2 3 4 5 6 libero 9". Returns none for words of another shape.
fn parse_lineup(words: [Str]) -> Lineup? fails Mistake | Refusal {
  has_liberos = words.size > 7 and words[6].equals_no_case_ascii("libero")
  if words.size != 6 and not has_liberos { return none }
  var starters: [Player; 6] = [0; 6]
  for at in 0..6 { starters[at] = parse_number(words[at]) }
  Lineup { starters, liberos: if has_liberos { parse_players(words[7..]) } else { Set() } }
}

// Reads "7 for 3". Returns none for words of another shape.
fn parse_swap(words: [Str]) -> Swap? fails Mistake {
  [incoming, between, outgoing] = words else return none
  if not between.equals_no_case_ascii("for") { return none }
  Swap { incoming: parse_number(incoming), outgoing: parse_number(outgoing) }
}

fn parse_players(words: [Str]) -> Set<Player> fails Mistake | Refusal {
  var players = Set<Player>()
  for word in words {
    player = parse_number(word)
    if not players.add(player) { fail Refusal.listed_twice(player) }
  }

  players
}

// Reads "25", or "25/27" with a cap.
fn parse_set_length(word: Str) -> SetLength fails Mistake {
  bad = Mistake.bad_set_length(word)
  (before, after) = word.cut('/')
  points = Points.of(digits(before) else fail bad) else fail bad
  cap = digits(after else return SetLength { points }) else fail bad
  if cap < points { fail bad }
  SetLength { points, cap }
}

fn parse_number(word: Str) -> Count fails Mistake { digits(word) else fail :not_a_number(word) }

fn digits(word: Str) -> Count? { Count.of(try word.parse_digits(10)) }

table yes_or_no(word: Str) -> Bool? {
  "yes" => true
  "no"  => false
  else  => none
}
