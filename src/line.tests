// Spaces, line breaks and byte order marks.
import server/scenarios
import ./helpers {
  complaint, lineups, printed, reader_after, run_on, saved_page, started, stopped_at, teams,
}
import ./notation { Action, Setting }

test "any kind of space separates words, as in text from a phone or a web page" {
  space = each("\u{a0}", "\u{2009}", "\u{202f}", "\u{3000}")
  expect reader_after("team Hawks{space}1 2 3 4 5 6 7") == reader_after("team Hawks 1 2 3 4 5 6 7")

  text = "sets 25 15\n{started()} \n #A comment\nsub Hawks 7 for 3 \nrally Hawks # Another one"
  expect reader_after(text.replace(" ", space)) == reader_after(text)
}

// Everything that Unicode says must end a line.
fn line_end() -> Str {
  each("\n", "\r\n", "\r", "\u{b}", "\u{c}", "\u{85}", "\u{2028}", "\u{2029}")
}

test "two lines are never read as one, whatever ends the first" {
  first = each("# A comment", "#", "rally Hawks # A comment", "rally Hawks", "rally")
  second = each("rally Owls", "  sub Hawks 7 for 3", "Owls")
  expect complaint(started(), "{first}{line_end()}{second}").starts_with("this is several lines")
}

test "a comment that ends with a lone CR doesn't swallow the next line" with scenarios {
  reason = "this is several lines in one: end each with a plain line break"
  expect run_on(teams() + "# Set 1\rlineup Hawks 1 2 3 4 5 6\n")
    == stopped_at(3, reason, saved_page("no_lineups"))
}

test "a line may have a line break before or after it" {
  line = each("", "# A comment", "rally Hawks", "rally Hawks # A comment")
  var reader = reader_after(started())
  reader.read_line("{line_end()}{line}{line_end()}")
  expect reader == reader_after(started() + line)
}

test "a malformed line in a CR LF file is numbered and explained" with scenarios {
  text = started() + "rally Owls\nlibero Hawks 9\n"
  reason = `expected a line like "libero Hawks 9 for 5" or "libero Hawks out"`
  expect run_on(text.replace("\n", "\r\n"))
    == stopped_at(7, reason, saved_page("before_malformed_line"))
}

test "a file from Notepad is read" with scenarios {
  expect printed("\u{feff}" + teams().replace("\n", "\r\n").trim_end()) == saved_page("no_lineups")
}

test "a caller may pass on a file's first line with its byte order mark" {
  expect complaint("", "\u{feff}# rules") == "accepted"
}

test "files that each begin with a byte order mark can be joined" with scenarios {
  rules = "\u{feff}# rules\nsets 21 21 15\n"
  rosters = "\u{feff}# rosters\n{teams()}"
  entries = "\u{feff}{lineups()}serve Hawks, rally Owls"
  page = printed(rules + rosters + entries)
  expect page.contains("Set 1: Hawks 0, Owls 1 (playing to 21)\n")
  expect page == saved_page("joined_files")
}

test "every kind of line, good or bad, is read the same after byte order marks" {
  var lines: List<Text> = ["", "#", " # A comment", "\nrally Owls", "#\nrally Owls", "point Owls"]
  lines.push("team Hawks 1 2 3 4 5 6 7 9")
  for setting in Setting.all { lines.push(setting.example) }
  for action in Action.all {
    for example in action.examples { lines.push(example) }
  }

  text = each("", teams(), teams() + lineups(), started())
  marks = each("\u{feff}", "\u{feff}\u{feff}", "\r\n\u{feff}")
  for line in lines {
    answer = complaint(text, line)
    expect complaint(text, marks + line) == answer
    if answer == "accepted" {
      expect reader_after(text + marks + line) == reader_after(text + line)
    }
  }
}

test "a byte order mark that doesn't start a line still counts" {
  expect complaint(started(), " \u{feff}rally Owls") == "a line can't begin with \"\u{feff}rally\""
  expect complaint(started(), "rally Owls\u{feff}") == "there's no team called Owls\u{feff}"
}
