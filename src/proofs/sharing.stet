// Shows that formulas that share their parts keep the rules of a single script.
part of translate

// What begins a sentence ends every group, so the words before it are shortened as if it were not
// there.
proof fn sentences_shorten_apart(form: Form, said: [Phrase], later: [Phrase]) {
  require later.size > 0, later[0] is :part_means(_) | :formula_reads
  claim in_form(form, said + later) == in_form(form, said) + in_form(form, later)

  if said.size > 0 { sentences_shorten_apart(form, said[1..], later) }
}

proof fn explanation_shortens_apart(form: Form, parts: List<Row>, done: Int, tail: [Phrase]) {
  require 0 <= done <= parts.size
  decreases parts.size - done

  spec said = speaker.parts_phrases(parts, done)
  claim in_form(form, said + tail) == in_form(form, said) + in_form(form, tail)

  if done < parts.size {
    spec sentence = [:part_means(done + 1)] + speaker.enclosed_phrases(parts[done])
    spec later = speaker.parts_phrases(parts, done + 1)
    explanation_shortens_apart(form, parts, done + 1, tail)
    sentences_shorten_apart(form, sentence, later)
    sentences_shorten_apart(form, sentence, later + tail)
  }
}

proof fn formula_is_a_script(form: Form, script: Outline, depth: Int) {
  require script.fits(depth)

  spec said = in_form(form, speaker.parts_phrases(script.parts, 0))
    + in_form(form, speaker.formula_phrases(script.formula))
  claim said == in_form(form, speaker.full_form(script))
  claim listener.is_only_meaning(script, said)
  claim stays_within(speaker.full_form(script), depth)

  explanation_shortens_apart(form, script.parts, 0, speaker.formula_phrases(script.formula))
  outline_is_heard(form, script)
  listener.hears_what_reader_does(script, said)
  sentences_stay_within(script, 0, depth)
}

proof fn formulas_fit(form: Form, said: [List<Phrase>], named: [Formula], begun: Int) {
  require say_formulas(said, named, form)
  require every formula in named { formula.names_only(max(begun - 1, 0)) }
  claim fit_in_sentence(joined(said), begun)

  if named.last() is some(last) {
    formulas_fit(form, said[..said.size - 1], named[..named.size - 1], begun)
    enclosed_fits(last.first, begun)
    comparisons_fit(last.rest, begun)
    shortening_keeps_sentence(speaker.formula_phrases(last), begun)
  }
}

proof fn formulas_use(form: Form, said: [List<Phrase>], named: [Formula], number: Int) {
  require say_formulas(said, named, form)
  claim uses(joined(said), number) == outline.formulas_uses(named, number)

  if named.last() is some(last) {
    formulas_use(form, said[..said.size - 1], named[..named.size - 1], number)
    enclosed_uses(last.first, number)
    comparisons_use(last.rest, number)
    shortening_keeps_parts(speaker.formula_phrases(last), number)
  }
}

// `tail` is all the formulas that follow the explanation.
proof fn explanation_is_in_order(form: Form, parts: List<Row>, done: Int, tail: [Phrase]) {
  require outline.are_in_order(parts), 0 <= done <= parts.size
  require fit_in_sentence(tail, if parts.size == 0 { 0 } else { parts.size + 1 })
  decreases parts.size - done

  spec said = in_form(form, speaker.parts_phrases(parts, done)) + tail
  claim explains_before_use(said, done)
  claim every number: Int {
    if explains(said, number) { 1 <= number <= parts.size }
  }

  if done < parts.size {
    spec inside = speaker.enclosed_phrases(parts[done])
    spec later = speaker.parts_phrases(parts, done + 1)
    explanation_is_in_order(form, parts, done + 1, tail)
    enclosed_fits(parts[done], done + 1)
    shortening_keeps_sentence(inside, done + 1)
    sentences_shorten_apart(form, inside, later)
  } else if parts.size == 0 {
    sentence_keeps_order(tail, [], 0)
  }
}

proof fn line_keeps_its_parts(
  form: Form,
  said: Phrasing,
  named: SharedOutline,
  originals: [Formula],
) {
  require named.is_outline_of(originals), said.says(named, form)
  claim explains_before_use(said.whole(), 0) and uses_each_part_once(said.whole())

  spec begun = if named.parts.size == 0 { 0 } else { named.parts.size + 1 }
  formulas_fit(form, said.formulas, named.formulas, begun)
  explanation_is_in_order(form, named.parts, 0, joined(said.formulas))
  prove every number: Int {
    if explains(said.whole(), number) { uses(said.whole(), number) == 1 }
  } by {
    formulas_use(form, said.formulas, named.formulas, number)
    parts_use(named.parts, 0, number)
    shortening_keeps_parts(speaker.parts_phrases(named.parts, 0), number)
  }
}

proof fn explanation_ends(form: Form, parts: List<Row>, done: Int) {
  require 0 <= done <= parts.size, parts.size > 0
  decreases parts.size - done

  spec said = in_form(form, speaker.parts_phrases(parts, done))
  claim said.size > parts.size - done and said.last() == :formula_reads

  if done < parts.size {
    spec inside = speaker.enclosed_phrases(parts[done])
    spec later = speaker.parts_phrases(parts, done + 1)
    explanation_ends(form, parts, done + 1)
    sentences_shorten_apart(form, inside, later)
  }
}

proof fn formula_is_heard(form: Form, formula: Formula) {
  claim grammar.is_heard_as_formula(formula, in_form(form, speaker.formula_phrases(formula)))

  comparisons_are_heard(form, formula.rest)
  enclosed_is_heard(form, formula.first, speaker.comparisons_phrases(formula.rest))
}

proof fn line_is_heard(form: Form, said: Phrasing, named: SharedOutline) {
  require said.says(named, form)
  claim said.is_heard_as(named)

  if named.parts.size > 0 {
    parts_are_heard(form, named.parts, 0, [])
    explanation_ends(form, named.parts, 0)
  }

  prove every at, formula in named.formulas {
    grammar.is_heard_as_formula(formula, said.formulas[at])
  } by {
    formula_is_heard(form, formula)
  }
}

proof fn phrasing_has_words(said: Phrasing) {
  require explains_before_use(said.whole(), 0)
  claim every phrase in said.explanation { wording.has_words(phrase) }
  claim every formula in said.formulas {
    every phrase in formula { wording.has_words(phrase) }
  }

  phrases_have_words(said.whole(), 0)
}
