// A mark is two words that a listener takes as the script's own and not the teacher's. The search
// for them goes by what is heard, so capitals, unspoken signs and unseen characters make no
// difference.
import scan
import unicode
import ./punctuation { is_unspoken }
import ./spacing { is_unseen }

pub table Kind | first_word: Str {
  begin        | "begin"
  end          | "end"
  part         | "part"
}

// This is the second word of each mark but a part, which has a number there.
const maths = "maths"

// These stand before and after a formula.
pub const opening = Kind.begin.words()
pub const closing = Kind.end.words()

fn Kind.words(self) -> Text { "{@first_word} {maths}" }

// Returns what a message calls the mark.
pub fn Kind.description(self) -> Text {
  if self is :part { "\"{@first_word}\" before a number" } else { "\"{@words()}\"" }
}

pub data Mark { kind: Kind, start: Size, end: Size }

pub fn find_all(text: Str) -> List<Mark> {
  var input = scan.new(text), marks = List<Mark>(), previous: Str = "", previous_start: Size = 0
  loop {
    between = input.eat_chars_while(c => not unicode.is_letter(c) and not unicode.is_digit(c))
    start = input.offset()
    first = input.peek() else return marks
    is_number = unicode.is_digit(first)
    word = input.eat_chars_while(c => {
      is_unseen(c) or if is_number { unicode.is_digit(c) } else { unicode.is_letter(c) }
    })

    if kind_of(previous, word, is_number) is some(kind) and between.char_list().all(is_unspoken) {
      end = start + unicode.trim_where(word, c => is_unseen(c)).size
      marks.push(Mark { kind, start: previous_start, end })
    }

    previous = word
    previous_start = start
  }
}

fn kind_of(first: Str, second: Str, is_number: Bool) -> Kind? {
  if is_number and is_heard_as(first, Kind.part.first_word) { return :part }
  if not is_heard_as(second, maths) { return none }
  if is_heard_as(first, Kind.begin.first_word) { return :begin }
  if is_heard_as(first, Kind.end.first_word) { :end } else { none }
}

// `wanted` is in small letters.
fn is_heard_as(word: Str, wanted: Str) -> Bool {
  var rest = wanted
  for character in word.chars {
    if not is_unseen(character) and rest.next_char() != character.lower_ascii() { return false }
  }

  rest.is_empty()
}
