// Finds the words that a listener takes as the script's own and not the teacher's. It goes by what
// is heard, so capitals and unspoken signs make no difference.
import scan
import unicode

pub table Kind | name: Str {
  begin        | "\"begin maths\""
  end          | "\"end maths\""
  part         | "\"part\" before a number"
}

pub data Mark { kind: Kind, start: Size, end: Size }

pub fn find_all(text: Str) -> List<Mark> {
  var input = scan.new(text), marks = List<Mark>(), previous: Str = "", previous_start: Size = 0
  loop {
    between = input.eat_chars_while(c => not unicode.is_letter(c) and not unicode.is_digit(c))
    start = input.offset()
    first = input.peek() else return marks
    is_number = unicode.is_digit(first)
    word =
      input.eat_chars_while(c => if is_number { unicode.is_digit(c) } else { unicode.is_letter(c) })
    if kind_of(previous, word, is_number) is some(kind) and between.char_list().all(is_unspoken) {
      marks.push(Mark { kind, start: previous_start, end: input.offset() })
    }

    previous = word
    previous_start = start
  }
}

fn kind_of(first: Str, second: Str, is_number: Bool) -> Kind? {
  if is_number and first.equals_no_case_ascii("part") { return :part }
  if not second.equals_no_case_ascii("maths") { return none }
  if first.equals_no_case_ascii("begin") { return :begin }
  if first.equals_no_case_ascii("end") { :end } else { none }
}

// Whether the character is read aloud as neither a word nor a pause.
fn is_unspoken(character: Char) -> Bool {
  character.is_space()
    or unicode.is_default_ignorable(character)
    or character is '-' | '(' | ')' | '[' | ']' | '{' | '}' | '"' | '\'' | '‘' | '’' | '“' | '”'
}
