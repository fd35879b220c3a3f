// Everything that happens to a line of input before it is parsed, in this order:
//
// 1. `split` finds where the line ends.
// 2. `prepare` checks that it is text, and makes its indent plain spaces.
// 3. The command takes it as a formula, a line of a worksheet or a script. Each of those gives the
//    text to parse, or none if the line is blank or a comment.
//
// The parsers do the rest. They pass over gaps, but may refuse a tab, which can part two columns.
import ./mistake { Mistake }
import ./spacing

// Besides LF and CR LF, Unicode ends a line at CR, a vertical tab, a form feed, and its own signs
// for the next line, a line and a paragraph.
const endings: List<Text> = ["\r", "\u{b}", "\u{c}", "\u{85}", "\u{2028}", "\u{2029}"]

// Finds the ends of lines that `io` does not, which a formula would skip as spaces. This takes
// bytes, so that a line that is not UTF-8 does not spoil its neighbors.
pub fn split(bytes: [u8]) -> List<[u8]> {
  var lines = List<[u8]>(), start = 0
  for at in 0..bytes.size {
    // Most of a line is printable ASCII, which begins no ending.
    if bytes[at] is ' '..='~' { continue }
    ending = endings.first_where(text => bytes[at..].starts_with(text)) else continue
    lines.push(bytes[start..at])
    start = at + ending.size
  }

  lines.push(bytes[start..])
  lines
}

// Each step puts one character in place of one, so the line keeps the columns that were typed.
pub type InputLine { text: Text }

// Returns none if the line is not UTF-8.
pub fn prepare(bytes: [u8]) -> InputLine? {
  InputLine { text: spacing.with_plain_indent(try bytes.utf8()) }
}

fn InputLine.is_skipped(self) -> Bool { @text.is_blank() or @text.trim_start().starts_with("#") }

// A formula keeps its gaps, since `speak` prints it.
pub fn InputLine.as_formula(self) -> Str? {
  if @is_skipped() { none } else { @text[..] }
}

// A line that begins "#1" may be a question, which must not be skipped as a comment.
pub fn InputLine.as_worksheet_line(self) -> Str? fails Mistake {
  rest = @text.trim_start()
  if rest.bytes is ['#', '0'..='9', ..] {
    fail Mistake {
      offset: @text.size - rest.size,
      message: "#1 can mean two things: type 1. for a question, or # 1 for a comment",
    }
  }

  if @is_skipped() { none } else { @text[..] }
}

// A script is split into words at plain spaces, so this changes its other gaps to those.
pub fn InputLine.as_script(edit self) -> edit Text? {
  if @is_skipped() { return none }
  @text = spacing.with_plain_gaps(@text)
  @text
}

// Returns the column, counting from 1, of a mistake that was found in the text to parse.
pub fn InputLine.column_of(self, mistake: Mistake) -> Int {
  @text[..mistake.offset].char_count() + 1
}
