// Gaps, which are all the kinds of white space within a line, and characters that cannot be seen.
import scan
import unicode

// An unseen character is a byte-order mark, a zero-width space or a soft hyphen.
pub fn is_unseen(character: Char) -> Bool { character is '\u{feff}' | '\u{200b}' | '\u{ad}' }

pub fn without_unseen(text: Str) -> Text { unicode.split_where(text, c => is_unseen(c)).join("") }

// Puts a space for each gap or unseen character at the start.
pub fn with_plain_indent(line: Str) -> Text {
  (indent, rest) = unicode.split_prefix_where(line, c => c.is_space() or is_unseen(c))
  " ".repeat(indent.char_count()) + rest
}

// Puts a space for each gap but a tab, which may stand between two columns.
pub fn with_plain_gaps(line: Str) -> Text {
  unicode.split_where(line, c => c.is_space() and c is not ' ' | '\t').join(" ")
}

// Makes each gap one space, with none at either end.
pub fn tidy(text: Str) -> Text { unicode.words(text).join(" ") }

pub fn skip_gaps(edit input: scan.Scanner) { _ = input.eat_chars_while(c => c.is_space()) }

// Returns what stands between the next two gaps, or "" at the end of the line.
pub fn eat_word(edit input: scan.Scanner) -> Str {
  skip_gaps(edit input)
  input.eat_chars_while(c => not c.is_space())
}
