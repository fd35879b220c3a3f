// The script for a line of a worksheet: its labels, its named parts, and then the teacher's words
// with each formula in its place.
import scan
import unicode
import ./formula { Formula }
import ./labels
import ./marks { Mark }
import ./mistake { Mistake }
import ./outline { Depth }
import ./spacing
import ./translate { Excerpt, Form }
import ./worksheet { Line, is_bare }

// A formula needs no space before these.
const clinging = ascii_set(".,;:?!)-")

pub fn write(line: Line, form: Form, depth: Depth) -> Text {
  proved require every formula in line.formulas { formula.is_typable() }

  passage = translate.to_passage(line.formulas, form, depth)
  var script = line.labels.spoken()
  script.add("{passage.explanation} {set_off(line, 0)}")
  for at, said in passage.formulas {
    next = set_off(line, at + 1)
    if is_bare(line.formulas[at]) {
      script.add("{said}{next}")
    } else if form is :short and ends_sentence(next) {
      script.add("{marks.opening} {said}{next}")
    } else {
      script.add("{marks.opening} {said} {marks.closing}{next}")
    }
  }

  finished = spacing.tidy(script)
  check_meaning(finished, line)
  finished
}

// The spec asks for each script to be read back. Unlike `speak`'s check, this one is not proved to
// pass.
fn check_meaning(script: Str, line: Line) {
  heard = read(script) catch _ { panic("the script of a worksheet cannot be read back") }
  if heard.formulas != line.formulas.filter(formula => not is_bare(formula)) {
    panic("the script of a worksheet does not read back as its formulas")
  }
}

// Returns some of the line's words, with what sets them off from the formulas on each side.
fn set_off(line: Line, at: Size) -> Text {
  words = line.words[at]
  (is_first, is_last) = (at == 0, at == line.formulas.size)
  if is_last and not is_first and unicode.trim(words).is_empty() { return "." }

  before = if is_first or (words.get(0) is some(first) and clinging.has(first)) { "" } else { " " }
  behind = if is_last or words.ends_with("(") { "" } else { " " }
  "{before}{words}{behind}"
}

// Whether the text begins with a ".", "?" or "!" that has white space or nothing after it.
fn ends_sentence(text: Str) -> Bool {
  var rest = text
  rest.next_char() is some('.' | '?' | '!')
    and (rest.next_char() is not some(next) or next.is_space())
}

// ## Reading a script back

// A formula that was said bare comes back as words.
pub fn read(script: Str) -> Line fails Mistake {
  var input = scan.new(script)
  spoken_labels = labels.eat_spoken(edit input)
  explanation = eat_explanation(edit input)

  // Marks inside the explanation or a formula are passed over, and left for its reader to judge.
  found = marks.find_all(script)
  var words = List<Str>(), formulas = List<Excerpt>(), done = input.offset()
  for at, mark in found {
    if mark.start < done { continue }
    require_mark(script, mark, marks.opening)
    words.push(script[done..mark.start])
    (end, resume) =
      formula_end(script, mark, found[at + 1..].first_where(next => next.kind is not :part))
    formulas.push(formula_between(script, mark.end, end))
    done = resume
  }

  words.push(script[done..])
  Line { labels: spoken_labels, words, formulas: translate.from_passage(explanation, formulas) }
}

// Takes each sentence that begins with "Part" and a number.
fn eat_explanation(edit input: scan.Scanner) -> Excerpt {
  spacing.skip_gaps(edit input)
  start = input.offset()
  while begins_part(input.rest) {
    while not input.is_at_end() and not ends_sentence(input.rest) { _ = input.next() }
    _ = input.next()
  }

  Excerpt { start, text: input.text_since(start) }
}

fn begins_part(text: Str) -> Bool {
  var input = scan.new(text)
  spacing.eat_word(edit input) == "Part" and formula.is_digits(spacing.eat_word(edit input))
}

fn require_mark(script: Str, mark: Mark, expected: Str) fails Mistake {
  if spacing.tidy(spacing.without_unseen(script[mark.start..mark.end])) != expected {
    fail Mistake { offset: mark.start, message: "{mark.kind.description()} is out of place here" }
  }
}

// Returns where the formula that `opening` begins ends, and where the words after it begin.
fn formula_end(script: Str, opening: Mark, next: Mark?) -> (Size, Size) fails Mistake {
  for at in opening.end..(next?.start else script.size) {
    if script.is_boundary(at) and ends_sentence(script[at..]) { return (at, at) }
  }

  closing = next else fail missing_end(script.size)
  require_mark(script, closing, marks.closing)
  (closing.start, closing.end)
}

// Plain `read` takes a last full stop, but here it would not be the one that ends the formula.
fn formula_between(script: Str, start: Size, end: Size) -> Excerpt fails Mistake {
  text = script[start..end]
  if text.trim_end().strip_suffix(".") is some(before) { fail missing_end(start + before.size) }

  Excerpt { start, text }
}

fn missing_end(offset: Size) -> Mistake {
  Mistake { offset, message: "expected \"{marks.closing}\"" }
}
