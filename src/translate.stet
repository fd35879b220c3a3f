// Joins the steps that lead from a formula to the text of its script, and back.
part passage, proofs/hearing, proofs/open_groups, proofs/order, proofs/sharing, proofs/uses

import ./formula { Base, Comparison, Formula, Row, Term, lone_base, max_nesting }
import ./grammar
import ./groups { stays_within }
import ./listener
import ./mistake { Mistake }
import ./outline { Depth, Outline, SharedOutline }
import ./phrases { Group, Phrase, needs_no_grouping, power_word }
import ./reader
import ./shortening
import ./speaker
import ./wording

pub type Form = full | short

pub const default_depth: Depth = 3

// Whether the parts are explained in order, and each is used only after its own sentence has ended.
// `begun` counts the sentences that were opened before these phrases.
spec fn explains_before_use(said: [Phrase], begun: Int) -> Bool {
  decreases said.size

  first = said.first() else return true
  match first {
    :part_means(number) => number == begun + 1 and explains_before_use(said[1..], begun + 1)
    :formula_reads => fit_in_sentence(said[1..], begun + 1)
    else => is_explained(first, begun) and explains_before_use(said[1..], begun)
  }
}

// Whether these phrases can follow `begun` sentence openings, and begin no sentence themselves.
spec fn fit_in_sentence(said: [Phrase], begun: Int) -> Bool {
  every phrase in said {
    phrase is not :part_means(_) | :formula_reads and is_explained(phrase, begun)
  }
}

spec fn is_explained(phrase: Phrase, begun: Int) -> Bool {
  if phrase is :symbol(:part(number)) { 1 <= number < begun } else { wording.has_words(phrase) }
}

spec fn uses_each_part_once(said: [Phrase]) -> Bool {
  every number: Int {
    if explains(said, number) { uses(said, number) == 1 }
  }
}

spec fn explains(said: [Phrase], number: Int) -> Bool {
  any phrase in said { phrase is :part_means(explained) and explained == number }
}

spec fn uses(said: [Phrase], number: Int) -> Int {
  said.count(phrase => phrase is :symbol(:part(used)) and used == number)
}

spec fn in_form(form: Form, full: [Phrase]) -> [Phrase] {
  if form is :short { shortening.short_form(full) } else { full }
}

fn to_phrases(formula: Formula, form: Form, depth: Depth) -> List<Phrase> {
  claim if formula.names_only(0) {
    explains_before_use(result, 0) and uses_each_part_once(result)
  }

  claim any named: Outline {
    result == in_form(form, speaker.full_form(named))
      and grammar.is_heard_as(named, result)
      and listener.is_only_meaning(named, result)
      and stays_within(speaker.full_form(named), depth)
      and if formula.names_only(0) {
        outline.stands_for(named, formula) and named.needs_its_names(depth)
      }
      and if formula.nests_within(max_nesting) { named.is_shallow() }
  }

  named = outline.name_deep_parts(formula, depth)
  proof outline_is_heard(form, named)
  proof listener.hears_what_reader_does(named, in_form(form, speaker.full_form(named)))
  proof sentences_stay_within(named, 0, depth)
  full = speaker.speak(named)
  prove if formula.names_only(0) {
    explains_before_use(full, 0) and explains_before_use(shortening.short_form(full), 0)
  } by {
    sentences_are_in_order(named, 0)
    shortening_keeps_order(full, 0)
  }

  prove every number: Int {
    if formula.names_only(0) and explains(in_form(form, full), number) {
      uses(in_form(form, full), number) == 1
    }
  } by {
    part_is_used_once(form, named, number)
  }

  put_in_form(form, full)
}

fn put_in_form(form: Form, take full: List<Phrase>) -> List<Phrase> {
  claim result == in_form(form, old full)

  if form is :short { shortening.shorten(full) } else { full }
}

fn from_phrases(heard: [Phrase]) -> Formula {
  named = reader.read(heard)
  outline.assemble(named.formula, named.parts)
}

pub fn to_script(formula: Formula, form: Form, depth: Depth = default_depth) -> Text {
  proved require formula.is_typable()
  claim from_script(result) == formula
  claim wording.spells(result, to_phrases(formula, form, depth))

  said = to_phrases(formula, form, depth)
  proof phrases_have_words(said, 0)
  script = wording.write(said)
  heard: Formula? = from_script(script) catch _ { none }
  check_meaning(heard, formula)
  script
}

// The spec asks for each script to be read back. The caller has to prove that this check passes, so
// it never stops `speak`. A line of a worksheet has its own check, in narration.stet.
fn check_meaning(heard: Formula?, typed: Formula) {
  proved require heard == typed

  if heard != typed { panic("a script does not read back as its formula") }
}

pub fn from_script(script: Str) -> Formula fails Mistake {
  claim if succeeds {
    wording.stops_end_sentences(script) and not wording.has_inner_tab(script)
  }

  transcript = wording.split(script)
  check_parts_used_once(transcript)
  hear(Excerpt { start: 0, text: script }, transcript, heard => from_phrases(heard))
}

// A piece of a line's script, and the offset in the line at which it begins.
pub data Excerpt { start: Size, text: Str }

fn Excerpt.end(self) -> Size { @start + @text.size }

// Takes one step from the transcript's phrases toward a formula, and turns its failure into a
// mistake at the right place in the line.
fn hear<T>(
  excerpt: Excerpt,
  transcript: wording.Transcript,
  step: fn([Phrase]) -> T fails reader.Confusion | outline.MisusedPart | TooDeep,
) -> T fails Mistake {
  step(transcript.phrases) catch failure {
    fail match failure {
      reader.Confusion(confusion) => confusion_mistake(transcript, excerpt.end(), confusion)
      outline.MisusedPart(part) => misuse_mistake(transcript, part)
      TooDeep(_) => mistake.too_deep(excerpt.start)
    }
  }
}

// `end` is the offset at which the transcript's text ends.
fn confusion_mistake(
  transcript: wording.Transcript,
  end: Size,
  confusion: reader.Confusion,
) -> Mistake {
  Mistake {
    offset: transcript.offsets.get(transcript.offsets.size - confusion.unheard) else end,
    message: confusion.problem.message,
  }
}

fn misuse_mistake(transcript: wording.Transcript, part: outline.MisusedPart) -> Mistake {
  at = transcript.phrases.find(:symbol(:part(part.number))) else panic("the part was heard")
  part_mistake(transcript.offsets[at], part.number, part.misuse)
}

// An unused part would be lost without a word, and parts that each used the last one twice could
// make a few lines stand for a formula too large for any memory.
fn check_parts_used_once(transcript: wording.Transcript) {
  spec said = transcript.phrases
  claim if explains_before_use(said, 0) and uses_each_part_once(said) { succeeds }

  var counts = Map<Int, Int>(), explained = 0, current = 0
  for at, phrase in transcript.phrases {
    invariant every number: Int { (counts.get(number) else 0) == uses(said[..at], number) }
    invariant if explains_before_use(said, 0) {
      (explains_before_use(said[at..], current) and explained >= current - 1)
        or fit_in_sentence(said[at..], explained + 1)
    }

    if phrase is :part_means(_) | :formula_reads { explained = current }
    if phrase is :part_means(next) { current = next }
    :symbol(:part(number)) = phrase else continue

    // A part that only names itself would otherwise count as used.
    if number > explained {
      fail part_mistake(transcript.offsets[at], number, :unexplained)
    }

    counts.increment(number)
  }

  for at, phrase in transcript.phrases {
    if phrase is :part_means(number) and counts.get(number) != 1 {
      fail part_mistake(transcript.offsets[at], number, :not_used_once)
    }
  }
}

fn part_mistake(offset: Size, number: Int, misuse: outline.Misuse) -> Mistake {
  Mistake { offset, message: "part {number} {misuse.message}" }
}
