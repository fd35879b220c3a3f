// Shows that a full stop changes no word, and that no phrase's words run on into the next one's.
part of wording

proof fn stop_is_ignored(script: [u8]) {
  require ends_in_word(script)
  decreases script.size
  claim words_in(script + ".") == words_in(script)
  claim every at in 1..script.word_list().size {
    (script + ".").word_list()[at - 1] == script.word_list()[at - 1]
  }

  spec whole = script + "."
  spec start = script.word_start(0)
  spec end = script.word_end(start + 1)
  if end < script.size {
    prove whole.word_end(start + 1) == end
    stop_is_ignored(script[end..])
  }
}

proof fn no_phrase_begins_with_or(phrase: Phrase) {
  claim phrase_words(phrase)[0] != "or"

  if phrase is :symbol(symbol) {
    match symbol {
      :number(numeral) => prove numeral[0].is_digit()
      :letter(_) => prove phrase_words(phrase)[0].size != 2
      else => prove phrase_words(phrase)[0][0] != 'o'
    }
  }
}

proof fn phrase_is_next(phrases: [Phrase], at: Int) {
  require 0 <= at < phrases.size
  claim is_next(phrases[at], phrase_words(phrases[at]) + words_from(phrases, at + 1))

  if at + 1 < phrases.size { no_phrase_begins_with_or(phrases[at + 1]) }
}
