// The punctuation among a teacher's words that is not read aloud.
import unicode

pub fn is_opening_bracket(character: Char) -> Bool { character is '(' | '[' | '{' }

// Some languages open a quotation with », but ’ and ” are taken only to close one.
pub fn can_open_quotation(character: Char) -> Bool {
  character is '"' | '\'' | '‘' | '“' | '«' | '»'
}

fn is_bracket(character: Char) -> Bool {
  is_opening_bracket(character) or character is ')' | ']' | '}'
}

fn is_quotation_mark(character: Char) -> Bool {
  can_open_quotation(character) or character is '’' | '”'
}

// Whether the character is read aloud as neither a word nor a pause.
pub fn is_unspoken(character: Char) -> Bool {
  character.is_space()
    or unicode.is_default_ignorable(character)
    or character is '-' | '\u{2010}'..='\u{2015}'
    or is_bracket(character)
    or is_quotation_mark(character)
}
