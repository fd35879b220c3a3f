// Shows that a script's text splits into the words that were written, and that those words can only
// be read as the phrases that they were written for.
part of wording

proof fn word_list_joins(before: [u8], behind: [u8]) {
  decreases before.size
  claim (before + " " + behind).word_list() == before.word_list() + behind.word_list()

  spec whole = before + " " + behind
  spec start = before.word_start(0)
  if start < before.size {
    spec end = before.word_end(start + 1)
    prove whole.word_start(0) == start
    prove whole.word_end(start + 1) == end
    prove whole[end..] == before[end..] + " " + behind
    word_list_joins(before[end..], behind)
  } else {
    spec skipped = before.size + 1
    spec next = behind.word_start(0)
    prove whole.word_start(0) == skipped + next
    if next < behind.size {
      spec end = behind.word_end(next + 1)
      prove whole.word_end(skipped + next + 1) == skipped + end
      prove whole[skipped + end..] == behind[end..]
    }
  }
}

proof fn word_is_alone(word: [u8]) {
  require word.size > 0, every byte in word { not byte.is_space() }
  claim word.word_list() == [word]

  prove word.word_start(0) == 0
  prove word.word_end(1) == word.size
}

proof fn word_is_added(before: [u8], word: [u8]) {
  require is_word(word)
  claim words_in(before + " " + word) == words_in(before) + [word]
  claim words_in(word) == [word]

  word_list_joins(before, word)
  word_is_alone(word)
}

proof fn stop_is_ignored(script: [u8]) {
  require ends_in_word(script)
  decreases script.size
  claim words_in(script + ".") == words_in(script)

  spec whole = script + "."
  spec start = script.word_start(0)
  spec end = script.word_end(start + 1)
  prove whole.word_start(0) == start
  if end < script.size {
    prove whole.word_end(start + 1) == end
    prove whole[end..] == script[end..] + "."
    stop_is_ignored(script[end..])
  } else {
    prove whole.word_end(start + 1) == whole.size
    prove whole.word_list() == [whole[start..]]
    prove script.word_list() == [script[start..]]
  }
}

proof fn no_phrase_begins_with_or(phrase: Phrase) {
  claim phrase_words(phrase)[0] != "or"

  if phrase is :symbol(symbol) {
    match symbol {
      :number(numeral) => prove numeral[0].is_digit()
      :letter(_) => prove phrase_words(phrase)[0].size != 2
      else => prove phrase_words(phrase)[0][0] != 'o'
    }
  } else {
    prove phrase_words(phrase)[0] != "or" by { cases phrase }
  }
}

proof fn first_phrase_is_next(phrases: [Phrase]) {
  require phrases.size > 0
  claim is_next(phrases[0], all_words(phrases))
  claim all_words(phrases) == phrase_words(phrases[0]) + all_words(phrases[1..])

  prove all_words(phrases) == phrase_words(phrases[0]) + all_words(phrases[1..])

  if phrases.size > 1 {
    prove all_words(phrases[1..]) == phrase_words(phrases[1]) + all_words(phrases[2..])
    no_phrase_begins_with_or(phrases[1])
  }
}
