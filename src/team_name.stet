// Decides whether a name, as the scorer typed it, means a team.
import unicode
import ./scorebook { Team }

pub fn is_called(team: Team, name: Str) -> Bool {
  team.name == name or team_key(team.name) == team_key(name)
}

// This ignores case, and counts I, i, İ and ı as one letter, and ', ‘ and ’ as one mark.
fn team_key(name: Str) -> Text {
  key = unicode.name_key(name)
  if key.is_ascii() { return key }

  // Here İ is an i and a combining dot, and an accent is apart from whichever i it was typed on.
  unicode.nfd(key).replace("ı", "i").replace("i\u{307}", "i").replace("‘", "'").replace("’", "'")
}
