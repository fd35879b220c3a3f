// The characters that cannot be seen, or cannot be told from a space.
import unicode

// An unseen mark is a byte-order mark, a zero-width space or a soft hyphen.
pub fn is_unseen(character: Char) -> Bool { character is '\u{feff}' | '\u{200b}' | '\u{ad}' }

pub fn without_unseen(text: Str) -> Text { unicode.split_where(text, c => is_unseen(c)).join("") }

// Puts a space for each gap or unseen mark at the start, so that the rest keeps its columns.
pub fn with_plain_indent(line: Str) -> Text {
  (indent, rest) = unicode.split_prefix_where(line, c => c.is_space() or is_unseen(c))
  " ".repeat(indent.char_count()) + rest
}

// Puts a space for each gap but a tab, which may stand between two columns.
pub fn with_plain_gaps(line: Str) -> Text {
  unicode.split_where(line, c => c.is_space() and c is not ' ' | '\t').join(" ")
}
