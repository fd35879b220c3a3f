// Finds the words that a listener takes as the script's own and not the teacher's. It goes by what
// is heard, so capitals, unspoken signs and unseen marks make no difference.
import scan
import unicode
import ./spacing { is_unseen }

pub table Kind | name: Str {
  begin        | "\"begin maths\""
  end          | "\"end maths\""
  part         | "\"part\" before a number"
}

pub data Mark { kind: Kind, start: Size, end: Size }

pub fn find_all(text: Str) -> List<Mark> {
  var input = scan.new(text), marks = List<Mark>(), previous: Str = "", previous_start: Size = 0
  loop {
    between = input.eat_chars_while(c => not unicode.is_letter(c) and not unicode.is_digit(c))
    start = input.offset()
    first = input.peek() else return marks
    is_number = unicode.is_digit(first)
    word = input.eat_chars_while(c => {
      is_unseen(c) or if is_number { unicode.is_digit(c) } else { unicode.is_letter(c) }
    })

    if kind_of(previous, word, is_number) is some(kind) and between.char_list().all(is_unspoken) {
      end = start + unicode.trim_where(word, c => is_unseen(c)).size
      marks.push(Mark { kind, start: previous_start, end })
    }

    previous = word
    previous_start = start
  }
}

fn kind_of(first: Str, second: Str, is_number: Bool) -> Kind? {
  if is_number and is_heard_as(first, "part") { return :part }
  if not is_heard_as(second, "maths") { return none }
  if is_heard_as(first, "begin") { return :begin }
  if is_heard_as(first, "end") { :end } else { none }
}

// `wanted` is in small letters.
fn is_heard_as(word: Str, wanted: Str) -> Bool {
  var rest = wanted
  for character in word.chars {
    if not is_unseen(character) and rest.next_char() != character.lower_ascii() { return false }
  }

  rest.is_empty()
}

// Whether the character is read aloud as neither a word nor a pause.
fn is_unspoken(character: Char) -> Bool {
  character.is_space()
    or unicode.is_default_ignorable(character)
    or character is '-' | '\u{2010}'..='\u{2015}'
    or character is '(' | ')' | '[' | ']' | '{' | '}'
    or character is '"' | '\'' | '‘' | '’' | '“' | '”' | '«' | '»'
}
