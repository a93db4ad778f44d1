// What the tests share: the start of a scorebook, the ways to read one, and the saved pages.
//
// A test writes its scorebook as text in which ", " also ends a line, so that a few entries fit on
// one line of the test.
import server/scenarios { CommandResult, run_command }
import ./main
import ./notation { Reader }
import ./report
import ./scorebook { Scorebook }
import ./sheet_page

// The Hawks wear 1 to `hawks`, and the Owls 11 to 17.
pub fn teams(hawks: Size = 9) -> Text {
  shirts = List.filled_by(hawks, at => "{at + 1}").join(" ")
  "team Hawks {shirts}\nteam Owls 11 12 13 14 15 16 17\n"
}

// Only the Hawks have liberos.
pub fn lineups(liberos: Str = "9") -> Text {
  "lineup Hawks 1 2 3 4 5 6 libero {liberos}\nlineup Owls 11 12 13 14 15 16\n"
}

// The teams, their lineups and the first serve. Unless a test says otherwise, the Hawks serve, and
// have 7 and 8 on the bench and the libero 9.
pub fn started(hawks: Size = 9, liberos: Str = "9", serving: Str = "Hawks") -> Text {
  "{teams(hawks)}{lineups(liberos)}serve {serving}\n"
}

fn as_file(text: Str) -> Text { text.replace(", ", "\n") }

pub fn reader_after(text: Str) -> Reader {
  var reader = Reader.new()
  for line in as_file(text).lines() { reader.read_line(line) }
  reader
}

pub fn book_after(text: Str) -> Scorebook {
  reader_after(text).book else panic("both teams are listed")
}

pub fn report_after(text: Str) -> Text { report.show(book_after(text)) }
pub fn sheet_after(text: Str) -> Text { sheet_page.show(book_after(text)) }

// The message for a line that fails after this text, or "accepted". A line that fails must change
// nothing.
pub fn complaint(text: Str, line: Str) -> Text {
  var reader = reader_after(text)
  reader.read_line(line) catch e {
    expect reader == reader_after(text)
    return "{e}"
  }

  "accepted"
}

// Runs the real main on a simulated machine, so the test has to say `with scenarios`.
pub fn run_on(text: Str, args: Str = "") -> CommandResult {
  var run = CommandResult {}
  scenarios.run(main.main, autostart: false, () => {
    run = run_command(args, input: as_file(text))
  })

  run
}

// What the command prints for a scorebook that it has to accept.
pub fn printed(text: Str, args: Str = "") -> Text {
  run = run_on(text, args)
  expect run.exit_code == 0 and run.stderr == ""
  run.stdout
}

// How the command ends at a bad line. The page shows the match as it stood before that line.
pub fn stopped_at(line: Int, reason: Str, page: Str) -> CommandResult {
  CommandResult {
    exit_code: 1,
    stdout: "Before line {line}:\n{page}",
    stderr: "scorebook: line {line}: {reason}\n",
  }
}

const pages = embed "../test/pages/"

// A whole report or sheet, from test/pages/NAME.txt. A test first expects the lines that it's
// about, and then compares the whole page with this.
pub fn saved_page(name: Str) -> Text {
  (_, bytes) = pages.first_where(page => page.0 == "{name}.txt") else panic("the page is saved")
  bytes.utf8() else panic("a saved page is UTF-8")
}
