// The English words for each phrase. A group ends with "close" and not "end", since "end fraction"
// sounds like "n fraction", and a root's index is not an ordinal, since "20 fourth root" sounds
// like "twenty-fourth root".
part proofs/words

import ./formula { Greek, Letter, Numeral, Operator, Relation, Symbol }
import ./mistake { Mistake }
import ./phrases { Group, Phrase }

// Full stops only help the person who reads a script aloud. They stand where the words end every
// group anyway, so its meaning never depends on a pause.
pub fn write(phrases: [Phrase]) -> Text {
  claim words_in(result) == words_from(phrases, 0) and stops_end_sentences(result)
  claim not result.has('\t')

  if phrases.has(:formula_reads) { write_sentences(phrases) } else { write_open_ended(phrases) }
}

// Ends the last sentence with a full stop too.
pub fn write_sentences(phrases: [Phrase]) -> Text {
  claim words_in(result) == words_from(phrases, 0) and stops_end_sentences(result)
  claim not result.has('\t')

  var script = write_open_ended(phrases)
  if not phrases.is_empty() { add_stop(edit script) }
  script
}

fn write_open_ended(phrases: [Phrase]) -> Text {
  claim words_in(result) == words_from(phrases, 0) and stops_end_sentences(result)
  claim not result.has('\t') and (phrases.is_empty() or ends_in_word(result))

  var script = ""
  for at, phrase in phrases {
    invariant words_in(script) + words_from(phrases, at) == words_from(phrases, 0)
    invariant stops_end_sentences(script) and not ends_in_stop(script)

    if at > 0 and phrase is :part_means(_) | :formula_reads { add_stop(edit script) }
    if needs_the(phrases.get(at - 1), phrase) { add_words(edit script, ["the"]) }
    add_words(edit script, words_for(phrase))
  }

  script
}

// Children say x² as "x square", so "x square root of y" could also be x² times a root.
fn needs_the(previous: Phrase?, phrase: Phrase) -> Bool {
  ends_factor(previous) and phrase is :open_root(:number("2" | "3"))
}

fn ends_factor(phrase: Phrase?) -> Bool {
  phrase is some(:symbol(_) | :squared | :cubed | :close(_))
}

fn add_stop(edit script: Text) {
  proved require ends_in_word(script)
  claim words_in(script) == words_in(old script)
  claim if stops_end_sentences(old script) { stops_end_sentences(script) }
  claim script.has('\t') == (old script).has('\t')

  proof stop_is_ignored(script)
  script.add(".")
}

fn add_words(edit script: Text, words: [Text]) {
  proved require words.size > 0, every word in words { is_word(word) }
  claim words_in(script) == words_in(old script) + words and ends_in_word(script)
  claim not ends_in_stop(script) and script.has('\t') == (old script).has('\t')
  claim if stops_end_sentences(old script)
      and (begins_sentence(words[0]) or not ends_in_stop(old script)) {
    stops_end_sentences(script)
  }

  for at, word in words {
    invariant script.bytes.word_list() == (old script).bytes.word_list() + words[..at]

    if not script.is_empty() { script.add(" ") }
    script.add(word)
  }
}

fn words_for(phrase: Phrase) -> List<Text> {
  claim never panics
  claim result.size > 0 and every word in result { is_word(word) }

  match phrase {
    :symbol(symbol) => symbol_words(symbol)
    :operator(:plus) => ["plus"]
    :operator(:minus) => ["minus"]
    :operator(:plus_or_minus) => ["plus", "or", "minus"]
    :operator(:times) => ["times"]
    :operator(:divided_by) => ["divided", "by"]
    :relation(:equal) => ["equals"]
    :relation(:unequal) => ["is", "not", "equal", "to"]
    :relation(:less) => ["is", "less", "than"]
    :relation(:at_most) => ["is", "less", "than", "or", "equal", "to"]
    :relation(:greater) => ["is", "greater", "than"]
    :relation(:at_least) => ["is", "greater", "than", "or", "equal", "to"]
    :squared => ["squared"]
    :cubed => ["cubed"]
    :open_bracket => ["open", "bracket"]
    :open_fraction => ["fraction"]
    :open_root(:number("2")) => ["square", "root", "of"]
    :open_root(:number("3")) => ["cube", "root", "of"]
    :open_root(index) => {
      var words: List<Text> = ["root", "with", "index"]
      words.append(symbol_words(index))
      words.push("of")
      words
    }
    :open_power => ["to", "the", "power"]
    :over => ["over"]
    :close(group) => ["close", group.name]
    :part_means(number) => ["Part", "{number}", "means"]
    :formula_reads => ["The", "formula", "reads"]
  }
}

fn symbol_words(symbol: Symbol) -> List<Text> {
  match symbol {
    :number(numeral) => [numeral]
    :letter(letter) => if letter is 'A'..='Z' { ["capital", "{letter}"] } else { ["{letter}"] }
    :greek(greek) => [greek.name]
    :part(number) => ["part", "{number}"]
  }
}

// The phrases of a script, and the offset in its text at which each begins.
pub data Transcript { phrases: List<Phrase>, offsets: List<Size> }

data Wording { phrase: Phrase, words: List<Text> }

// Longer wordings come first, so that "plus or minus" is not taken for "plus".
const fixed_wordings: List<Wording> = fixed_phrases()
  .map(phrase => Wording { phrase, words: words_for(phrase) })
  .sorted_by(wording => -wording.words.size)

fn fixed_phrases() -> List<Phrase> {
  var all: List<Phrase> = [:squared, :cubed, :over, :open_bracket, :open_fraction, :open_power]
  all.push(:formula_reads)
  all.push(:open_root(:number("2")))
  all.push(:open_root(:number("3")))
  for operator in Operator.all { all.push(:operator(operator)) }
  for relation in Relation.all { all.push(:relation(relation)) }
  for group in Group.all { all.push(:close(group)) }
  all
}

// Where a word stands in its script.
data Span { start: Size, end: Size }

// `rest` is the words that have not been read, without their full stops.
type Cursor { script: Str, spans: [Span], rest: [Str] }

pub fn split(script: Str) -> Transcript {
  claim every expected: List<Phrase> {
    if spells(script, expected) { succeeds and result.phrases == expected }
  }

  claim if succeeds { stops_end_sentences(script) and not has_inner_tab(script) }

  if script.trim().find('\t') is some(tab) {
    fail Mistake {
      offset: script.size - script.trim_start().size + tab,
      message: "a tab can mean two scripts: put each on its own line, or type a space",
    }
  }

  written = script.words().list()
  words = written.map(word => word.trim_suffix("."))
  spans = word_spans(script)
  var input = Cursor { script, spans, rest: words }
  var transcript = Transcript { phrases: [], offsets: [] }
  while not input.rest.is_empty() {
    invariant every expected: List<Phrase> {
      if spells(script, expected) {
        transcript.phrases.size <= expected.size
          and transcript.phrases == expected[..transcript.phrases.size]
          and input.rest == words_from(expected, transcript.phrases.size)
      }
    }

    transcript.offsets.push(input.next_start())
    input.skip_the(transcript.phrases.last())

    spec done = transcript.phrases.size
    prove every expected: List<Phrase> {
      if spells(script, expected) {
        done < expected.size
          and is_next(expected[done], input.rest)
          and input.rest[phrase_words(expected[done]).size..] == words_from(expected, done + 1)
      }
    } by {
      if done < expected.size { phrase_is_next(expected, done) }
    }

    transcript.phrases.push(input.phrase())
  }

  // A child ends every open group at a full stop, so one may stand only where a sentence ends.
  for at in 1..words.size {
    if written[at - 1].ends_with(".") and words[at] is not "Part" | "The" {
      fail Mistake {
        offset: spans[at - 1].end - 1,
        message: "a full stop here sounds like the end: take it out, and use a closing word to end a group",
      }
    }
  }

  transcript
}

fn word_spans(script: Str) -> List<Span> {
  var spans = List<Span>(), end = 0
  for word in script.words() {
    start = script.size - script[end..].trim_start().size
    end = start + word.size
    spans.push(Span { start, end })
  }

  spans
}

fn Cursor.next_start(self) -> Size {
  @spans.get(@spans.size - @rest.size)?.start else @script.size
}

fn Cursor.last_end(self) -> Size { @spans[@spans.size - @rest.size - 1].end }

// Returns "" at the end of the script.
fn Cursor.word(edit self) -> Str {
  word = @rest.first() else return ""
  @rest = @rest[1..]
  word
}

fn Cursor.eat(edit self, word: Str) -> Bool {
  if @rest.first() != word { return false }
  @rest = @rest[1..]
  true
}

fn begins_with(words: [Str], wanted: [Text]) -> Bool {
  wanted.size <= words.size and every at, word in wanted { words[at] == word }
}

fn fixed_wording_of(words: [Str]) -> read Wording? {
  claim if result is some(wording) { wording.words == phrase_words(wording.phrase) }
  claim every expected: Phrase {
    if is_next(expected, words) {
      if is_fixed(expected) {
        result is some(wording) and wording.phrase == expected
      } else {
        result is none
      }
    }
  }

  fixed_wordings.first_where(wording => begins_with(words, wording.words))
}

// A square or cube root may have a "the" anywhere, and must have one after a factor.
fn Cursor.skip_the(edit self, previous: Phrase?) {
  claim every said: List<Phrase>, at: Size {
    if at < said.size and previous == said.get(at - 1) and old @rest == words_from(said, at) {
      succeeds and @rest == phrase_words(said[at]) + words_from(said, at + 1)
    }
  }

  if @rest is ["the", "square" | "cube", "root", "of", ..] {
    @rest = @rest[1..]
  } else if @rest is ["square" | "cube", "root", "of", ..] and ends_factor(previous) {
    word = @rest[0]
    fail Mistake {
      offset: @next_start(),
      message: "this \"{word}\" can be heard as a power: say \"the {word} root of\"",
    }
  }
}

fn Cursor.phrase(edit self) -> Phrase {
  claim every expected: Phrase {
    if is_next(expected, old @rest) and has_words(expected) {
      succeeds and result == expected and @rest == (old @rest)[phrase_words(expected).size..]
    }
  }

  if fixed_wording_of(@rest) is some(wording) {
    @rest = @rest[wording.words.size..]
    return wording.phrase
  }

  if @rest is ["root", "with", "index", ..] {
    @rest = @rest[3..]
    index = @symbol()
    @require_word("of")
    return :open_root(index)
  }

  if @eat("Part") {
    number = @part_number()
    @require_word("means")
    return :part_means(number)
  }

  if @eat("part") { return :symbol(:part(@part_number())) }
  :symbol(@symbol())
}

fn Cursor.require_word(edit self, word: Str) {
  if not @eat(word) {
    fail Mistake { offset: @last_end(), message: "expected \"{word}\"" }
  }
}

fn Cursor.part_number(edit self) -> Int {
  offset = @last_end()
  @word().to_int() else fail Mistake { offset, message: "expected a part's number" }
}

fn Cursor.symbol(edit self) -> Symbol {
  claim every expected: Symbol {
    if expected is not :part(_) and opens_with(old @rest, symbol_words(expected)) {
      succeeds and result == expected and @rest == (old @rest)[symbol_words(expected).size..]
    }
  }

  offset = @next_start()
  is_capital = @eat("capital")
  word = @word()
  if word.size == 1 and Letter.of(Char(word[0])) is some(letter) {
    if is_capital == (letter is 'A'..='Z') { return :letter(letter) }
  } else if not is_capital {
    if Numeral.of(word) is some(numeral) { return :number(numeral) }
    if Greek.from_name(word) is some(greek) { return :greek(greek) }
  }

  // Nothing was read if the script had already ended.
  text = @script[offset..max(offset, @last_end())]
  fail Mistake { offset, message: "\"{text}\" is not a phrase of a script" }
}

// ## The words of a text and of its phrases, for proofs

pub spec fn words_in(script: [u8]) -> [[u8]] { script.word_list().map(word => without_stop(word)) }

spec fn ends_in_stop(script: [u8]) -> Bool {
  script.word_list().last() is some(word) and has_stop(word)
}

spec fn has_stop(word: [u8]) -> Bool { word.size > 0 and word[word.size - 1] == '.' }

spec fn without_stop(word: [u8]) -> [u8] {
  if has_stop(word) { word[..word.size - 1] } else { word }
}

// Whether each full stop is followed by the first word of a sentence, or by nothing.
pub spec fn stops_end_sentences(script: [u8]) -> Bool {
  written = script.word_list()
  every at in 1..written.size {
    if has_stop(written[at - 1]) { begins_sentence(without_stop(written[at])) }
  }
}

spec fn begins_sentence(word: [u8]) -> Bool { word == "Part" or word == "The" }

// The words that are said from the phrase at `at` to the end of the script.
pub spec fn words_from(phrases: [Phrase], at: Int) -> [[u8]] {
  decreases phrases.size - at

  if not (0 <= at < phrases.size) { return [] }
  words = phrase_words(phrases[at]) + words_from(phrases, at + 1)
  if needs_the(phrases.get(at - 1), phrases[at]) { ["the".bytes] + words } else { words }
}

spec fn phrase_words(phrase: Phrase) -> [[u8]] { words_for(phrase) }

spec fn is_word(word: [u8]) -> Bool {
  ends_in_word(word) and every byte in word { not byte.is_space() }
}

spec fn ends_in_word(text: [u8]) -> Bool {
  text.last() is some(last) and last != '.' and not last.is_space()
}

pub spec fn has_inner_tab(script: [u8]) -> Bool { script.trim().has('\t') }

// Whether the script is these phrases' words, with any of its sentences' stops, and any spacing but
// a tab between words.
pub spec fn spells(script: [u8], phrases: [Phrase]) -> Bool {
  words_in(script) == words_from(phrases, 0)
    and stops_end_sentences(script)
    and not has_inner_tab(script)
    and every phrase in phrases { has_words(phrase) }
}

// A root's index is never named.
pub spec fn has_words(phrase: Phrase) -> Bool { phrase is not :open_root(:part(_)) }

spec fn opens_with(words: [[u8]], first: [[u8]]) -> Bool {
  first.size <= words.size and every at, word in first { words[at] == word }
}

// "or" is the only word that can make one phrase into another, and no phrase begins with it.
spec fn is_next(phrase: Phrase, words: [[u8]]) -> Bool {
  size = phrase_words(phrase).size
  opens_with(words, phrase_words(phrase)) and (words.size == size or words[size] != "or")
}

spec fn is_fixed(phrase: Phrase) -> Bool {
  match phrase {
    :open_root(index) => index == :number("2") or index == :number("3")
    :symbol(_) | :part_means(_) => false
    else => true
  }
}
