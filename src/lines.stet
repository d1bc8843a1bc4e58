// Splits the editor's file into lines, and a line into its parts.
import unicode
import ./appearance { visible }
import ./mistake { refuse }

// Spreadsheets and word processors end lines in more ways than the two that `Str.lines` knows.
// Where files were joined, any line may begin with a byte order mark.
pub fn lines_of(text: Str) -> List<Text> {
  plain = text.replace("\r\n", "\n")
  unicode
    .split_where(plain, c => c is '\n'..='\r' | '\u{85}' | '\u{2028}' | '\u{2029}')
    .map(line => unicode.split_prefix_where(line, c => c == '\u{feff}').1)
    .map(line => unicode.words(line).join(" "))
}

// True for a blank line or a comment. A line with only a stray accent does show something, so it's
// reported and not skipped, though `has_nothing_to_read` would be true of it.
pub fn is_skipped(line: Str) -> Bool {
  shown = visible(line)
  shown.is_empty() or shown.starts_with("#")
}

// Splits a line into its heading, any phrase, and its list. Parentheses hold a phrase if there's
// a * in them. Otherwise, as in "Best time (h:mm)", they and all that they hold are part of the
// heading.
pub fn split_line(line: Str) -> (Str, Str?, Str) {
  var depth = 0, opened: Size = 0
  for at, byte in line.bytes {
    match byte {
      ':' if depth == 0 => return (line[..at].trim(), none, line[at + 1..])
      '(' => {
        if depth == 0 { opened = at }
        depth += 1
      }
      ')' if depth == 1 and line[opened..at].contains("*") => {
        (between, rest) = line[at + 1..].cut(':')
        list = (if visible(between).is_empty() { rest } else { none })
          else refuse("a phrase has to come last, just before the colon")
        return (line[..opened].trim(), line[opened + 1..at].trim(), list)
      }
      ')' if depth > 0 => depth -= 1
      else => {}
    }
  }

  if depth > 0 { refuse("a ( has no ) before the colon") }
  refuse("expected a heading, a colon and a list, as in \"Runners: Ann, Bob, Cara\"")
}
