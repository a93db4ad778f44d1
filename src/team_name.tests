import server/scenarios
import ./helpers { complaint, printed, saved_page }

test "a name is known with any i or apostrophe, and printed as in its team line" with scenarios {
  text = "team VakıfBank 1 2 3 4 5 6, team Mary’s 11 12 13 14 15 16, "
    + "lineup VAKIFBANK 1 2 3 4 5 6, lineup Mary's 11 12 13 14 15 16, "
    + "serve vakifbank, rally VAKİFBANK, rally MARY'S"
  page = printed(text)
  expect page.contains("Set 1: VakıfBank 1, Mary’s 1")
  expect page == saved_page("names_with_i_and_apostrophe")
}

// Each has the ways to type one letter or mark. No two of them are the same in a name.
const spellings: List<Text> = [
  "i I ı İ I\u{307} i\u{307}",
  "' ‘ ’",
  "í Í i\u{301} ı\u{301}",
  "z Z",
  "ż Ż z\u{307}",
  "ο Ο",
  "ό Ό",
  "i\u{200b}",
  "i\u{feff}",
  "`",
  "ʼ",
]

test "two names are the same team exactly when they spell the same letters" {
  letters = spellings.map(ways => ways.words().map(way => "{way}k{way}"))
  for ours, names in letters {
    for theirs, others in letters {
      for name in names {
        for other in others { expect_same_team(name, other, ours == theirs) }
      }
    }
  }
}

fn expect_same_team(name: Str, other: Str, is_same: Bool) {
  home = "team {name} 1 2 3 4 5 6\n"
  expect complaint(home, "team {other} 1 2 3 4 5 6")
    == if is_same { "there's already a team called {other}" } else { "accepted" }
  expect complaint(home + "team Owls 1 2 3 4 5 6", "lineup {other} 1 2 3 4 5 6")
    == if is_same { "accepted" } else { "there's no team called {other}" }
}
