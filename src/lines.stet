// Finds the ends of lines that `io` does not. A formula would skip them as spaces, and run on into
// the next one.

// Besides LF and CR LF, Unicode ends a line at CR, a vertical tab, a form feed, and its own signs
// for the next line, a line and a paragraph.
const endings: List<Text> = ["\r", "\u{b}", "\u{c}", "\u{85}", "\u{2028}", "\u{2029}"]

// This takes bytes, so that a line that is not UTF-8 does not spoil its neighbors.
pub fn split(bytes: [u8]) -> List<[u8]> {
  var lines = List<[u8]>(), start = 0
  for at in 0..bytes.size {
    ending = endings.first_where(text => bytes[at..].starts_with(text)) else continue
    lines.push(bytes[start..at])
    start = at + ending.size
  }

  lines.push(bytes[start..])
  lines
}
