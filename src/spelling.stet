// What it means for a text to spell some phrases, for proofs.
part of wording

pub spec fn words_in(script: [u8]) -> [[u8]] { script.word_list().map(word => without_stop(word)) }

spec fn ends_in_stop(script: [u8]) -> Bool {
  script.word_list().last() is some(word) and has_stop(word)
}

spec fn has_stop(word: [u8]) -> Bool { word.size > 0 and word[word.size - 1] == '.' }

spec fn without_stop(word: [u8]) -> [u8] {
  if has_stop(word) { word[..word.size - 1] } else { word }
}

// Whether each full stop is followed by the first word of a sentence, or by nothing.
pub spec fn stops_end_sentences(script: [u8]) -> Bool {
  written = script.word_list()
  every at in 1..written.size {
    if has_stop(written[at - 1]) { begins_sentence(without_stop(written[at])) }
  }
}

spec fn begins_sentence(word: [u8]) -> Bool { word == "Part" or word == "The" }

// The words that are said from the phrase at `at` to the end of the script.
pub spec fn words_from(phrases: [Phrase], at: Int) -> [[u8]] {
  decreases phrases.size - at

  if not (0 <= at < phrases.size) { return [] }
  words = phrase_words(phrases[at]) + words_from(phrases, at + 1)
  if needs_the(phrases.get(at - 1), phrases[at]) { ["the".bytes] + words } else { words }
}

spec fn phrase_words(phrase: Phrase) -> [[u8]] { words_for(phrase) }

spec fn is_word(word: [u8]) -> Bool {
  ends_in_word(word) and every byte in word { not byte.is_space() }
}

spec fn ends_in_word(text: [u8]) -> Bool {
  text.last() is some(last) and last != '.' and not last.is_space()
}

pub spec fn has_inner_tab(script: [u8]) -> Bool { script.trim().has('\t') }

// Whether the script is these phrases' words, with any of its sentences' stops, and any spacing but
// a tab between words.
pub spec fn spells(script: [u8], phrases: [Phrase]) -> Bool {
  words_in(script) == words_from(phrases, 0)
    and stops_end_sentences(script)
    and not has_inner_tab(script)
    and every phrase in phrases { has_words(phrase) }
}

spec fn are_words_of(words: [[u8]], phrases: [Phrase]) -> Bool {
  words == words_from(phrases, 0) and every phrase in phrases { has_words(phrase) }
}

// A root's index is never named.
pub spec fn has_words(phrase: Phrase) -> Bool { phrase is not :open_root(:part(_)) }

spec fn opens_with(words: [[u8]], first: [[u8]]) -> Bool {
  first.size <= words.size and every at, word in first { words[at] == word }
}

// "or" is the only word that can make one phrase into another, and no phrase begins with it.
spec fn is_next(phrase: Phrase, words: [[u8]]) -> Bool {
  size = phrase_words(phrase).size
  opens_with(words, phrase_words(phrase)) and (words.size == size or words[size] != "or")
}

spec fn is_fixed(phrase: Phrase) -> Bool {
  match phrase {
    :open_root(index) => index == :number("2") or index == :number("3")
    :symbol(_) | :part_means(_) => false
    else => true
  }
}
