// scorebook [--sheet] [FILE]
//
// Replays a scorebook, and prints how the match stands.
must only panic explicitly

import cli
import io
import system
import ./notation { Mistake, Reader }
import ./report
import ./scorebook { Scorebook }
import ./sheet_page

// Replays a volleyball scorebook from FILE or standard input, and shows the score, the courts, the
// next server and the changes still allowed.
data Options {
  file: cli.FileOrDash?,
  sheet: Bool,  // print the score sheet instead
}

Options is cli.Cli { file as "FILE" }

const exit_bad_scorebook: u8 = 1
const exit_unreadable: u8 = 2
const exit_output_lost: u8 = 3

type BadLine { number: Int, reason: Text }

// This stops at the first bad line, since every later one would be judged against the wrong court.
fn replay(edit reader: Reader, file: cli.FileOrDash?) {
  var number = 0
  io.reader_or_stdin(file?.path()).each_line(line => {
    number += 1
    text = line.utf8() else fail BadLine { number, reason: "the line isn't UTF-8" }
    reader.read_line(text) catch e { fail BadLine { number, reason: "{e}" } }
  })
}

// Prints the message on standard error, with any control characters escaped, and returns the code.
fn complain(exit_code: u8, message: Str) -> u8 {
  io.report(exit_code, "scorebook: {system.unquoted_line(message)}")
}

// Prints the text, and returns the exit code.
fn print(text: Str) -> u8 {
  io.with_stdout(add => add(text)) catch e {
    return complain(exit_output_lost, "the output is incomplete: {e.text()}")
  }

  0
}

fn page(book: Scorebook, options: Options) -> Text {
  if options.sheet { sheet_page.show(book) } else { report.show(book) }
}

fn main() -> u8 {
  options = cli.read<Options>("scorebook") catch e { return cli.report(e) }
  var reader = Reader.new()
  replay(edit reader, options.file) catch e {
    match e {
      io.Error(reason) => return complain(exit_unreadable, "{reason}")
      BadLine(bad) => {
        // The scorer needs to see what was allowed instead. The run has failed either way.
        if reader.book is some(book) {
          _ = print("Before line {bad.number}:\n{page(book, options)}")
        }

        return complain(exit_bad_scorebook, "line {bad.number}: {bad.reason}")
      }
    }
  }

  book = reader.book else return complain(exit_bad_scorebook, "{Mistake.teams_missing}")
  print(page(book, options))
}
