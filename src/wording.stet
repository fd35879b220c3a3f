// The English words for each phrase. A group ends with "close" and not "end", since "end fraction"
// sounds like "n fraction", and a root's index is not an ordinal, since "20 fourth root" sounds
// like "twenty-fourth root".
import ./formula { Symbol }
import ./phrases { Phrase }

pub fn write(phrases: [Phrase]) -> Text { phrases.map(words_for).join(" ") }

fn words_for(phrase: Phrase) -> Text {
  match phrase {
    :symbol(symbol) => symbol_words(symbol)
    :operator(operator) => operator.spoken
    :relation(relation) => relation.spoken
    :squared => "squared"
    :cubed => "cubed"
    :open_bracket => "open bracket"
    :open_fraction => "fraction"
    :open_root(:number("2")) => "square root of"
    :open_root(:number("3")) => "cube root of"
    :open_root(index) => "root with index {symbol_words(index)} of"
    :open_power => "to the power"
    :over => "over"
    :close(group) => "close {group.name}"
  }
}

fn symbol_words(symbol: Symbol) -> Text {
  match symbol {
    :number(numeral) => numeral
    :letter(letter) => if letter is 'A'..='Z' { "capital {letter}" } else { "{letter}" }
    :greek(greek) => greek.name
  }
}
