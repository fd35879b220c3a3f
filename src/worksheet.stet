// A line of a worksheet as a teacher types it: labels, and then words with formulas between dollar
// signs.
import scan
import unicode
import ./formula { Formula, Numeral, lone_base, row_of }
import ./labels { Labels }
import ./marks
import ./mistake { Mistake }
import ./notation
import ./punctuation
import ./spacing
import ./tokens
import ./typing

// `words[i]` stands before `formulas[i]`, and the last of them ends the line. They keep their gaps,
// and any of them may be empty.
pub data Line { labels: Labels, words: List<Str>, formulas: List<Formula> }
  where words.size == formulas.size + 1

// The dash – is not among these, since it is punctuation in "Class 9 – algebra".
const maths_signs: List<Char> = "+*/^=<>−±×÷≠≤≥√∛".char_list() + tokens.raised_characters

// One number or letter alone has no grouping to lose, so it is said bare, without "begin maths". It
// can still run into its neighbors: `$20$ $3$` is said "20 3".
pub fn is_bare(formula: Formula) -> Bool {
  formula.rest.is_empty() and lone_base(formula.first) is some(:symbol(_))
}

pub fn parse(text: Str) -> Line fails Mistake {
  claim if succeeds {
    every formula in result.formulas { formula.is_typable() }
  }

  var input = scan.new(text)
  typed_labels = labels.eat_typed(edit input)
  var words = List<Str>(), formulas = List<Formula>()
  loop {
    start = input.offset()
    plain = input.eat_until('$')
    check_words(plain, not formulas.is_empty(), input.rest) catch mistake {
      fail mistake.moved_by(start)
    }

    words.push(plain)
    if input.is_at_end() { break }
    formulas.push(eat_formula(edit input))
  }

  Line { labels: typed_labels, words, formulas }
}

fn eat_formula(edit input: scan.Scanner) -> Formula fails Mistake {
  claim if succeeds { result.is_typable() }

  offset = input.offset()
  _ = input.eat("$")
  typed = input.eat_until('$')
  if not input.eat("$") {
    fail Mistake { offset, message: "this $ has no $ to end its formula" }
  }

  if typed.is_blank() { fail Mistake { offset, message: "this formula is empty" } }

  // This comes before parsing, so that "$5 and $8" is not told to mend its "and".
  if input.peek_byte() is some('0'..='9') {
    fail Mistake {
      offset: offset + 1 + typed.size,
      message: "this $ may begin a price: write a price in words, as in \"5 dollars\"",
    }
  }

  notation.parse(typed) catch mistake { fail mistake.moved_by(offset + 1) }
}

// Fails with the first mistake in the words. `rest` is the line from the next dollar sign on.
fn check_words(words: Str, follows_formula: Bool, rest: Str) fails Mistake {
  found = [stray_maths(words, follows_formula), stray_mark(words, rest)].filter_map(each => each)
  if found.min_by(mistake => mistake.offset) is some(first) { fail first }
}

// What is said bare is heard straight after the words, where a number would make a mark of "part".
fn stray_mark(words: Str, rest: Str) -> Mistake? {
  next = unicode.trim(rest.trim_prefix("$").cut('$').0)
  heard: Text = if is_bare_number(next) { "{words} {next}" } else { words }
  mark = try marks.find_all(heard).first()
  Mistake {
    offset: mark.start,
    message: "{mark.kind.description()} would be heard as the script's own words: say it another way",
  }
}

// This takes the typed text, since a mistake in the words is reported before the formula is parsed.
fn is_bare_number(typed: Str) -> Bool {
  Numeral.of(typed) is some(number) and is_bare(Formula { first: row_of(:symbol(:number(number))) })
}

// Finds the first sign of mathematics among words. A "-" is a hyphen only if it joins a letter on
// to a word or a formula. A quotation may open before a minus, as in “-x”, so only a quotation mark
// that cannot open one counts as part of a word.
fn stray_maths(words: Str, follows_formula: Bool) -> Mistake? {
  var input = scan.new(words), is_in_word = follows_formula
  loop {
    offset = input.offset()
    character = try input.next()
    is_hyphen =
      character == '-' and is_in_word and input.peek() is some(next) and unicode.is_letter(next)
    if maths_signs.has(character) or (character == '-' and not is_hyphen) {
      return Mistake {
        offset,
        message: "\"{character}\" is mathematics: put its formula between dollar signs",
      }
    }

    if character.is_space() or punctuation.is_opening_bracket(character) {
      is_in_word = false
    } else if not punctuation.can_open_quotation(character) {
      is_in_word = true
    }
  }
}

pub fn write(line: Line) -> Text {
  var text = line.labels.typed()
  text.add(line.words[0])
  for at, formula in line.formulas { text.add("${typing.write(formula)}${line.words[at + 1]}") }
  spacing.tidy(text)
}
