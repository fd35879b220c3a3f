// A passage is the mathematics on one line of a worksheet: several formulas that share their parts.
part of translate

// `explanation` has a sentence for each part, and is empty if there are none.
pub data Passage { explanation: Text, formulas: List<Text> }

// The same, as phrases. An explanation ends in `:formula_reads`, so that together with any one of
// the formulas it is an ordinary script.
data Phrasing { explanation: List<Phrase>, formulas: List<List<Phrase>> }

fn to_phrasing(formulas: [Formula], form: Form, depth: Depth) -> Phrasing {
  proved require every formula in formulas { formula.is_typable() }
  claim explains_before_use(result.whole(), 0) and uses_each_part_once(result.whole())
  claim any named: SharedOutline {
    named.is_outline_of(formulas)
      and result.says(named, form)
      and result.is_heard_as(named)
      and every at, formula in named.formulas {
        script = Outline { parts: named.parts, formula }
        result.explanation + result.formulas[at] == in_form(form, speaker.full_form(script))
          and listener.is_only_meaning(script, result.explanation + result.formulas[at])
          and stays_within(speaker.full_form(script), depth)
      }
  }

  named = outline.name_shared_parts(formulas, depth)
  var said = List<List<Phrase>>()
  for at, formula in named.formulas {
    invariant said.size == at and every i in 0..at {
      said[i] == in_form(form, speaker.formula_phrases(named.formulas[i]))
    }

    said.push(put_in_form(form, speaker.speak(Outline { parts: [], formula })))
  }

  phrasing = Phrasing {
    explanation: put_in_form(form, speaker.explain(named.parts)),
    formulas: said,
  }

  proof line_keeps_its_parts(form, phrasing, named, formulas)
  proof line_is_heard(form, phrasing, named)
  prove every at, formula in named.formulas {
    script = Outline { parts: named.parts, formula }
    phrasing.explanation + phrasing.formulas[at] == in_form(form, speaker.full_form(script))
      and listener.is_only_meaning(script, phrasing.explanation + phrasing.formulas[at])
      and stays_within(speaker.full_form(script), depth)
  } by {
    formula_is_a_script(form, Outline { parts: named.parts, formula }, depth)
  }

  phrasing
}

pub fn to_passage(formulas: [Formula], form: Form, depth: Depth) -> Passage {
  proved require every formula in formulas { formula.is_typable() }

  // `from_passage` claims to return the formulas of any such script.
  claim is_script_for(result.explanation, result.formulas, formulas)
  claim to_phrasing(formulas, form, depth).is_spelled_by(result.explanation, result.formulas)

  said = to_phrasing(formulas, form, depth)
  proof phrasing_has_words(said)

  // A full stop takes the place of "The formula reads", since the teacher's words follow.
  explained = said.explanation.first_items(max(said.explanation.size - 1, 0))
  Passage {
    explanation: wording.write_sentences(explained),
    formulas: said.formulas.map(phrases => wording.write(phrases)),
  }
}

// This has the steps of `from_script`, but cannot call it. The parts are read once for all the
// formulas, and their uses can be counted only when the last formula has been read.
pub fn from_passage(explanation: Excerpt, formulas: [Excerpt]) -> List<Formula> fails Mistake {
  claim every originals: List<Formula> {
    if is_script_for(explanation.text, texts_of(formulas), originals) {
      succeeds and result == originals
    }
  }

  var whole = transcribe(explanation)
  if not whole.phrases.is_empty() {
    whole.phrases.push(:formula_reads)
    whole.offsets.push(explanation.end())
  }

  parts = hear(explanation, whole, heard => reader.read_parts(heard))
  var named = List<Formula>()
  for at, excerpt in formulas {
    invariant every said: Phrasing, outlined: SharedOutline, originals: List<Formula> {
      if leads_back(explanation.text, texts_of(formulas), said, outlined, originals) {
        named == outlined.formulas[..at]
          and whole.phrases == said.explanation + joined(said.formulas[..at])
      }
    }

    transcript = transcribe(excerpt)
    named.push(hear(excerpt, transcript, heard => reader.read_formula(heard)))
    whole.phrases.append(transcript.phrases)
    whole.offsets.append(transcript.offsets)
  }

  check_parts_used_once(whole)
  var assembled = List<Formula>()
  for at, formula in named {
    invariant every said: Phrasing, outlined: SharedOutline, originals: List<Formula> {
      if leads_back(explanation.text, texts_of(formulas), said, outlined, originals) {
        assembled == originals[..at]
      }
    }

    assembled.push(hear(formulas[at], whole, _ => outline.assemble(formula, parts)))
  }

  assembled
}

// The offsets are counted in the whole line.
fn transcribe(excerpt: Excerpt) -> wording.Transcript fails Mistake {
  claim every expected: List<Phrase> {
    if wording.spells(excerpt.text, expected) { succeeds and result.phrases == expected }
  }

  var transcript = wording.split(excerpt.text) catch mistake {
    fail mistake.moved_by(excerpt.start)
  }

  for edit offset in transcript.offsets { offset += excerpt.start }
  transcript
}

// ## What a passage says, for proofs

spec fn Phrasing.whole(self) -> [Phrase] { @explanation + joined(@formulas) }

spec fn joined(formulas: [List<Phrase>]) -> [Phrase] {
  last = formulas.last() else return []
  joined(formulas[..formulas.size - 1]) + last
}

spec fn Phrasing.says(self, named: SharedOutline, form: Form) -> Bool {
  @explanation == in_form(form, speaker.parts_phrases(named.parts, 0))
    and say_formulas(@formulas, named.formulas, form)
}

spec fn say_formulas(said: [List<Phrase>], named: [Formula], form: Form) -> Bool {
  said.size == named.size
    and every at, formula in named { said[at] == in_form(form, speaker.formula_phrases(formula)) }
}

spec fn Phrasing.is_heard_as(self, named: SharedOutline) -> Bool {
  grammar.are_heard_as_parts(named.parts, @explanation)
    and (@explanation.size == 0
      or (@explanation.size > 1 and @explanation.last() == :formula_reads))
    and @formulas.size == named.formulas.size
    and every at, formula in named.formulas { grammar.is_heard_as_formula(formula, @formulas[at]) }
}

// "The formula reads" is not written.
spec fn Phrasing.explained(self) -> [Phrase] { @explanation[..max(@explanation.size - 1, 0)] }

spec fn Phrasing.is_spelled_by(self, explanation: [u8], formulas: [[u8]]) -> Bool {
  wording.spells(explanation, @explained())
    and formulas.size == @formulas.size
    and every at, text in formulas { wording.spells(text, @formulas[at]) }
}

spec fn texts_of(excerpts: [Excerpt]) -> [[u8]] { excerpts.map(excerpt => excerpt.text.bytes) }

spec fn is_script_for(explanation: [u8], formulas: [[u8]], originals: [Formula]) -> Bool {
  any said: Phrasing, named: SharedOutline {
    leads_back(explanation, formulas, said, named, originals)
  }
}

// Whether the texts spell `said`, which is heard as `named`, which stands for `originals`.
spec fn leads_back(
  explanation: [u8],
  formulas: [[u8]],
  said: Phrasing,
  named: SharedOutline,
  originals: [Formula],
) -> Bool {
  said.is_spelled_by(explanation, formulas)
    and explains_before_use(said.whole(), 0)
    and uses_each_part_once(said.whole())
    and said.is_heard_as(named)
    and named.is_outline_of(originals)
}
