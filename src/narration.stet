// The script for a line of a worksheet: its labels, its named parts, and then the teacher's words
// with each formula in its place.
import unicode
import ./formula { Formula, lone_base }
import ./outline { Depth }
import ./translate { Form }
import ./worksheet { Line }

// A formula needs no space before these.
const clinging = ascii_set(".,;:?!)-")

pub fn write(line: Line, form: Form, depth: Depth) -> Text {
  passage = translate.to_passage(line.formulas, form, depth)
  var script = ""
  if line.labels.question is some(question) { script.add("Question {question}. ") }
  if line.labels.item is some(item) { script.add("Item {item}. ") }
  script.add("{passage.explanation} {set_off(line, 0)}")
  for at, said in passage.formulas {
    next = set_off(line, at + 1)
    if is_bare(line.formulas[at]) {
      script.add("{said}{next}")
    } else if form is :short and ends_sentence(next) {
      script.add("begin maths {said}{next}")
    } else {
      script.add("begin maths {said} end maths{next}")
    }
  }

  worksheet.tidy(script)
}

// Returns some of the line's words, with what sets them off from the formulas on each side.
fn set_off(line: Line, at: Size) -> Text {
  words = line.words[at]
  (is_first, is_last) = (at == 0, at == line.formulas.size)
  if is_last and not is_first and unicode.trim(words).is_empty() { return "." }

  before = if is_first or (words.get(0) is some(first) and clinging.has(first)) { "" } else { " " }
  behind = if is_last or words.ends_with("(") { "" } else { " " }
  "{before}{words}{behind}"
}

// One number or letter alone cannot be joined to the words around it, so it needs no marks.
fn is_bare(formula: Formula) -> Bool {
  formula.rest.is_empty() and lone_base(formula.first) is some(:symbol(_))
}

// Whether the text begins with a ".", "?" or "!" that has white space or nothing after it.
fn ends_sentence(text: Str) -> Bool {
  var rest = text
  rest.next_char() is some('.' | '?' | '!')
    and (rest.next_char() is not some(next) or next.is_space())
}
