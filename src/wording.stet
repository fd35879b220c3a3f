// The English words for each phrase. A group ends with "close" and not "end", since "end fraction"
// sounds like "n fraction", and a root's index is not an ordinal, since "20 fourth root" sounds
// like "twenty-fourth root".
//
// This file writes scripts, transcript.stet reads them, and spelling.stet specifies both.
part spelling, transcript, proofs/words

import ./formula { Greek, Letter, Numeral, Operator, Relation, Symbol }
import ./mistake { Mistake }
import ./phrases { Group, Phrase }

// In a formula's own script, each full stop stands where the words end every group anyway.
pub fn write(phrases: [Phrase]) -> Text {
  claim words_in(result) == words_from(phrases, 0) and stops_end_sentences(result)
  claim not result.has('\t')

  if phrases.has(:formula_reads) { write_sentences(phrases) } else { write_open_ended(phrases) }
}

// Ends the last sentence with a full stop too. In a worksheet the teacher's words come next, so
// that stop is all that ends the last part, and the listener has to hear a pause there.
pub fn write_sentences(phrases: [Phrase]) -> Text {
  claim words_in(result) == words_from(phrases, 0) and stops_end_sentences(result)
  claim not result.has('\t')

  var script = write_open_ended(phrases)
  if not phrases.is_empty() { add_stop(edit script) }
  script
}

fn write_open_ended(phrases: [Phrase]) -> Text {
  claim words_in(result) == words_from(phrases, 0) and stops_end_sentences(result)
  claim not result.has('\t') and (phrases.is_empty() or ends_in_word(result))

  var script = ""
  for at, phrase in phrases {
    invariant words_in(script) + words_from(phrases, at) == words_from(phrases, 0)
    invariant stops_end_sentences(script) and not ends_in_stop(script)

    if at > 0 and phrase is :part_means(_) | :formula_reads { add_stop(edit script) }
    if needs_the(phrases.get(at - 1), phrase) { add_words(edit script, ["the"]) }
    add_words(edit script, words_for(phrase))
  }

  script
}

// Children say x² as "x square", so "x square root of y" could also be x² times a root.
fn needs_the(previous: Phrase?, phrase: Phrase) -> Bool {
  ends_factor(previous) and phrase is :open_root(:number("2" | "3"))
}

fn ends_factor(phrase: Phrase?) -> Bool {
  phrase is some(:symbol(_) | :squared | :cubed | :close(_))
}

fn add_stop(edit script: Text) {
  proved require ends_in_word(script)
  claim words_in(script) == words_in(old script)
  claim if stops_end_sentences(old script) { stops_end_sentences(script) }
  claim script.has('\t') == (old script).has('\t')

  proof stop_is_ignored(script)
  script.add(".")
}

fn add_words(edit script: Text, words: [Text]) {
  proved require words.size > 0, every word in words { is_word(word) }
  claim words_in(script) == words_in(old script) + words and ends_in_word(script)
  claim not ends_in_stop(script) and script.has('\t') == (old script).has('\t')
  claim if stops_end_sentences(old script)
      and (begins_sentence(words[0]) or not ends_in_stop(old script)) {
    stops_end_sentences(script)
  }

  for at, word in words {
    invariant script.bytes.word_list() == (old script).bytes.word_list() + words[..at]

    if not script.is_empty() { script.add(" ") }
    script.add(word)
  }
}

fn words_for(phrase: Phrase) -> List<Text> {
  claim never panics
  claim result.size > 0 and every word in result { is_word(word) }

  match phrase {
    :symbol(symbol) => symbol_words(symbol)
    :operator(:plus) => ["plus"]
    :operator(:minus) => ["minus"]
    :operator(:plus_or_minus) => ["plus", "or", "minus"]
    :operator(:times) => ["times"]
    :operator(:divided_by) => ["divided", "by"]
    :relation(:equal) => ["equals"]
    :relation(:unequal) => ["is", "not", "equal", "to"]
    :relation(:less) => ["is", "less", "than"]
    :relation(:at_most) => ["is", "less", "than", "or", "equal", "to"]
    :relation(:greater) => ["is", "greater", "than"]
    :relation(:at_least) => ["is", "greater", "than", "or", "equal", "to"]
    :squared => ["squared"]
    :cubed => ["cubed"]
    :open_bracket => ["open", "bracket"]
    :open_fraction => ["fraction"]
    :open_root(:number("2")) => ["square", "root", "of"]
    :open_root(:number("3")) => ["cube", "root", "of"]
    :open_root(index) => {
      var words: List<Text> = ["root", "with", "index"]
      words.append(symbol_words(index))
      words.push("of")
      words
    }
    :open_power => ["to", "the", "power"]
    :over => ["over"]
    :close(group) => ["close", group.name]
    :part_means(number) => ["Part", "{number}", "means"]
    :formula_reads => ["The", "formula", "reads"]
  }
}

fn symbol_words(symbol: Symbol) -> List<Text> {
  match symbol {
    :number(numeral) => [numeral]
    :letter(letter) => if letter is 'A'..='Z' { ["capital", "{letter}"] } else { ["{letter}"] }
    :greek(greek) => [greek.name]
    :part(number) => ["part", "{number}"]
  }
}
