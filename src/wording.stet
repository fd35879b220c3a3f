// The English words for each phrase. A group ends with "close" and not "end", since "end fraction"
// sounds like "n fraction", and a root's index is not an ordinal, since "20 fourth root" sounds
// like "twenty-fourth root".
import scan
import ./formula { Greek, Letter, Numeral, Operator, Relation, Symbol }
import ./mistake { Mistake }
import ./phrases { Group, Phrase }

// Full stops only help the person who reads a script aloud. Its meaning never depends on a pause.
pub fn write(phrases: [Phrase]) -> Text {
  var script = ""
  for phrase in phrases {
    if not script.is_empty() {
      script.add(if phrase is :part_means(_) | :formula_reads { ". " } else { " " })
    }

    script.add(words_for(phrase))
  }

  if phrases.has(:formula_reads) { script.add(".") }
  script
}

fn words_for(phrase: Phrase) -> Text {
  match phrase {
    :symbol(symbol) => symbol_words(symbol)
    :operator(operator) => operator.spoken
    :relation(relation) => relation.spoken
    :squared => "squared"
    :cubed => "cubed"
    :open_bracket => "open bracket"
    :open_fraction => "fraction"
    :open_root(:number("2")) => "square root of"
    :open_root(:number("3")) => "cube root of"
    :open_root(index) => "root with index {symbol_words(index)} of"
    :open_power => "to the power"
    :over => "over"
    :close(group) => "close {group.name}"
    :part_means(number) => "Part {number} means"
    :formula_reads => "The formula reads"
  }
}

fn symbol_words(symbol: Symbol) -> Text {
  match symbol {
    :number(numeral) => numeral
    :letter(letter) => if letter is 'A'..='Z' { "capital {letter}" } else { "{letter}" }
    :greek(greek) => greek.name
    :part(number) => "part {number}"
  }
}

// The phrases of a script, and the offset in its text at which each begins.
pub data Transcript { phrases: List<Phrase>, offsets: List<Size> }

// Longer wordings come first, so that "plus or minus" is not taken for "plus".
const fixed_wordings: List<(Text, Phrase)> =
  fixed_phrases().map(phrase => (words_for(phrase), phrase)).sorted_by(((words, _)) => -words.size)

const spaces = ascii_set(" \t")

fn fixed_phrases() -> List<Phrase> {
  var all: List<Phrase> = [:squared, :cubed, :over, :open_bracket, :open_fraction, :open_power]
  all.push(:formula_reads)
  all.push(:open_root(:number("2")))
  all.push(:open_root(:number("3")))
  for operator in Operator.all { all.push(:operator(operator)) }
  for relation in Relation.all { all.push(:relation(relation)) }
  for group in Group.all { all.push(:close(group)) }
  all
}

pub fn split(script: Str) -> Transcript {
  var input = scan.new(script), transcript = Transcript { phrases: [], offsets: [] }
  while input.skip_to_token() is not none {
    transcript.offsets.push(input.offset())
    transcript.phrases.push(next_phrase(edit input))
  }

  transcript
}

fn next_word(edit input: scan.Scanner) -> Str {
  input.skip_while(spaces)
  input.eat_until_one_of(spaces).trim_suffix(".")
}

// Consumes all of the words, or none of them.
fn eat_words(edit input: scan.Scanner, words: Str) -> Bool {
  var ahead = input
  for word in words.words() {
    if next_word(edit ahead) != word { return false }
  }

  input = ahead
  true
}

fn next_phrase(edit input: scan.Scanner) -> Phrase {
  for (words, phrase) in fixed_wordings {
    if eat_words(edit input, words) { return phrase }
  }

  if eat_words(edit input, "root with index") {
    index = next_symbol(edit input)
    require_word(edit input, "of")
    return :open_root(index)
  }

  if eat_words(edit input, "Part") {
    number = next_part_number(edit input)
    require_word(edit input, "means")
    return :part_means(number)
  }

  if eat_words(edit input, "part") { return :symbol(:part(next_part_number(edit input))) }
  :symbol(next_symbol(edit input))
}

fn require_word(edit input: scan.Scanner, word: Str) {
  if not eat_words(edit input, word) {
    fail Mistake { offset: input.offset(), message: "expected \"{word}\"" }
  }
}

fn next_part_number(edit input: scan.Scanner) -> Int {
  offset = input.offset()
  next_word(edit input).to_int() else fail Mistake { offset, message: "expected a part's number" }
}

fn next_symbol(edit input: scan.Scanner) -> Symbol {
  input.skip_while(spaces)
  offset = input.offset()
  is_capital = eat_words(edit input, "capital")
  word = next_word(edit input)
  if word.size == 1 and Letter.of(Char(word[0])) is some(letter) {
    if is_capital == (letter is 'A'..='Z') { return :letter(letter) }
  } else if not is_capital {
    if Numeral.of(word) is some(numeral) { return :number(numeral) }
    if Greek.from_name(word) is some(greek) { return :greek(greek) }
  }

  fail Mistake { offset, message: "\"{input.text_since(offset)}\" is not a phrase of a script" }
}
