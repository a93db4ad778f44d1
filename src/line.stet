// Turns one line of a scorebook into its words, leaving out all that isn't part of the entry.
import unicode

// This is none if there's a line break inside the line. The scorer may see several lines there, and
// a comment on one would hide all those after it.
pub fn words_of(line: Str) -> List<Str>? {
  text = without_leading_breaks_and_marks(line)
  if unicode.trim(text).chars.any(is_line_break) { return none }
  without_comment(text)
}

// A caller may pass on the break that ended the line before, and any line may begin with byte order
// marks, since files get joined.
fn without_leading_breaks_and_marks(line: Str) -> Str {
  (_, rest) =
    unicode.split_prefix_where(line, char => is_line_break(char) or char == byte_order_mark)
  rest
}

const byte_order_mark: Char = '\u{feff}'

fn is_line_break(char: Char) -> Bool {
  char is '\n' | '\u{b}' | '\u{c}' | '\r' | '\u{85}' | '\u{2028}' | '\u{2029}'
}

// After a line's first word, only a # by itself starts a comment. Otherwise a player who was
// written as #7 would be dropped in silence.
fn without_comment(line: Str) -> List<Str> {
  if unicode.trim(line).starts_with("#") { return [] }
  var words = unicode.words(line)
  if words.find("#") is some(at) { words.truncate(at) }
  words
}
