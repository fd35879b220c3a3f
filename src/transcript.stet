// Splits a script's text back into its phrases.
part of wording

// The phrases of a script, and the offset in its text at which each begins.
pub data Transcript { phrases: List<Phrase>, offsets: List<Size> }

data Wording { phrase: Phrase, words: List<Text> }

// Longer wordings come first, so that "plus or minus" is not taken for "plus".
const fixed_wordings: List<Wording> = fixed_phrases()
  .map(phrase => Wording { phrase, words: words_for(phrase) })
  .sorted_by(wording => -wording.words.size)

fn fixed_phrases() -> List<Phrase> {
  var all: List<Phrase> = [:squared, :cubed, :over, :open_bracket, :open_fraction, :open_power]
  all.push(:formula_reads)
  all.push(:open_root(:number("2")))
  all.push(:open_root(:number("3")))
  for operator in Operator.all { all.push(:operator(operator)) }
  for relation in Relation.all { all.push(:relation(relation)) }
  for group in Group.all { all.push(:close(group)) }
  all
}

// Where a word stands in its script.
data Span { start: Size, end: Size }

// `rest` is the words that have not been read, without their full stops.
type Cursor { script: Str, spans: [Span], rest: [Str] }

pub fn split(script: Str) -> Transcript {
  claim every expected: List<Phrase> {
    if spells(script, expected) { succeeds and result.phrases == expected }
  }

  claim if succeeds { stops_end_sentences(script) and not has_inner_tab(script) }

  check_tabs(script)
  written = script.words().list()
  words = written.map(word => word.trim_suffix("."))
  spans = word_spans(script)
  transcript = find_phrases(script, words, spans)
  check_stops(written, words, spans)
  transcript
}

fn check_tabs(script: Str) {
  if script.trim().find('\t') is some(tab) {
    fail Mistake {
      offset: script.size - script.trim_start().size + tab,
      message: "a tab can mean two scripts: put each on its own line, or type a space",
    }
  }
}

// `words` are without their full stops.
fn find_phrases(script: Str, words: [Str], spans: [Span]) -> Transcript {
  claim every expected: List<Phrase> {
    if are_words_of(words, expected) { succeeds and result.phrases == expected }
  }

  var input = Cursor { script, spans, rest: words }
  var transcript = Transcript { phrases: [], offsets: [] }
  while not input.rest.is_empty() {
    invariant every expected: List<Phrase> {
      if are_words_of(words, expected) {
        transcript.phrases.size <= expected.size
          and transcript.phrases == expected[..transcript.phrases.size]
          and input.rest == words_from(expected, transcript.phrases.size)
      }
    }

    transcript.offsets.push(input.next_start())
    input.skip_the(transcript.phrases.last())

    spec done = transcript.phrases.size
    prove every expected: List<Phrase> {
      if are_words_of(words, expected) {
        done < expected.size
          and is_next(expected[done], input.rest)
          and input.rest[phrase_words(expected[done]).size..] == words_from(expected, done + 1)
      }
    } by {
      if done < expected.size { phrase_is_next(expected, done) }
    }

    transcript.phrases.push(input.phrase())
  }

  transcript
}

// A child ends every open group at a full stop, so one may stand only where a sentence ends.
// `written` has the same words as `words`, but with their full stops.
fn check_stops(written: [Str], words: [Str], spans: [Span]) {
  for at in 1..words.size {
    if written[at - 1].ends_with(".") and words[at] is not "Part" | "The" {
      fail Mistake {
        offset: spans[at - 1].end - 1,
        message: "a full stop here sounds like the end: take it out, and use a closing word to end a group",
      }
    }
  }
}

fn word_spans(script: Str) -> List<Span> {
  var spans = List<Span>(), end = 0
  for word in script.words() {
    start = script.size - script[end..].trim_start().size
    end = start + word.size
    spans.push(Span { start, end })
  }

  spans
}

fn Cursor.next_start(self) -> Size {
  @spans.get(@spans.size - @rest.size)?.start else @script.size
}

fn Cursor.last_end(self) -> Size { @spans[@spans.size - @rest.size - 1].end }

// Returns "" at the end of the script.
fn Cursor.word(edit self) -> Str {
  word = @rest.first() else return ""
  @rest = @rest[1..]
  word
}

fn Cursor.eat(edit self, word: Str) -> Bool {
  if @rest.first() != word { return false }
  @rest = @rest[1..]
  true
}

fn begins_with(words: [Str], wanted: [Text]) -> Bool {
  wanted.size <= words.size and every at, word in wanted { words[at] == word }
}

fn fixed_wording_of(words: [Str]) -> read Wording? {
  claim if result is some(wording) { wording.words == phrase_words(wording.phrase) }
  claim every expected: Phrase {
    if is_next(expected, words) {
      if is_fixed(expected) {
        result is some(wording) and wording.phrase == expected
      } else {
        result is none
      }
    }
  }

  fixed_wordings.first_where(wording => begins_with(words, wording.words))
}

// A square or cube root may have a "the" anywhere, and must have one after a factor.
fn Cursor.skip_the(edit self, previous: Phrase?) {
  claim every said: List<Phrase>, at: Size {
    if at < said.size and previous == said.get(at - 1) and old @rest == words_from(said, at) {
      succeeds and @rest == phrase_words(said[at]) + words_from(said, at + 1)
    }
  }

  if @rest is ["the", "square" | "cube", "root", "of", ..] {
    @rest = @rest[1..]
  } else if @rest is ["square" | "cube", "root", "of", ..] and ends_factor(previous) {
    word = @rest[0]
    fail Mistake {
      offset: @next_start(),
      message: "this \"{word}\" can be heard as a power: say \"the {word} root of\"",
    }
  }
}

fn Cursor.phrase(edit self) -> Phrase {
  claim every expected: Phrase {
    if is_next(expected, old @rest) and has_words(expected) {
      succeeds and result == expected and @rest == (old @rest)[phrase_words(expected).size..]
    }
  }

  if fixed_wording_of(@rest) is some(wording) {
    @rest = @rest[wording.words.size..]
    return wording.phrase
  }

  if @rest is ["root", "with", "index", ..] {
    @rest = @rest[3..]
    index = @symbol()
    @require_word("of")
    return :open_root(index)
  }

  if @eat("Part") {
    number = @part_number()
    @require_word("means")
    return :part_means(number)
  }

  if @eat("part") { return :symbol(:part(@part_number())) }
  :symbol(@symbol())
}

fn Cursor.require_word(edit self, word: Str) {
  if not @eat(word) {
    fail Mistake { offset: @last_end(), message: "expected \"{word}\"" }
  }
}

fn Cursor.part_number(edit self) -> Int {
  offset = @last_end()
  @word().to_int() else fail Mistake { offset, message: "expected a part's number" }
}

fn Cursor.symbol(edit self) -> Symbol {
  claim every expected: Symbol {
    if expected is not :part(_) and opens_with(old @rest, symbol_words(expected)) {
      succeeds and result == expected and @rest == (old @rest)[symbol_words(expected).size..]
    }
  }

  offset = @next_start()
  is_capital = @eat("capital")
  word = @word()
  if word.size == 1 and Letter.of(Char(word[0])) is some(letter) {
    if is_capital == (letter is 'A'..='Z') { return :letter(letter) }
  } else if not is_capital {
    if Numeral.of(word) is some(numeral) { return :number(numeral) }
    if Greek.from_name(word) is some(greek) { return :greek(greek) }
  }

  // Nothing was read if the script had already ended.
  text = @script[offset..max(offset, @last_end())]
  fail Mistake { offset, message: "\"{text}\" is not a phrase of a script" }
}
