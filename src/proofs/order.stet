// Shows that a script explains each part before it uses it.
part of translate

proof fn terms_fit(terms: [Term], begun: Int) {
  require formula.row_names_only(terms, max(begun - 1, 0))
  claim fit_in_sentence(speaker.terms_phrases(terms), begun)

  if terms.size > 0 {
    term_fits(terms[0], begun)
    terms_fit(terms[1..], begun)
  }
}

proof fn term_fits(term: Term, begun: Int) {
  require formula.term_names_only(term, max(begun - 1, 0))
  claim fit_in_sentence(speaker.term_phrases(term), begun)

  base_fits(term.base, begun)
}

proof fn base_fits(base: Base, begun: Int) {
  require formula.base_names_only(base, max(begun - 1, 0))
  claim fit_in_sentence(speaker.base_phrases(base), begun)

  match base {
    :symbol(_) => {}
    :bracket(inside) => enclosed_fits(inside, begun)
    :fraction(top, bottom) => {
      terms_fit(top, begun)
      terms_fit(bottom, begun)
    }
    :root(_, inside) => terms_fit(inside, begun)
  }
}

proof fn enclosed_fits(row: Row, begun: Int) {
  require formula.row_names_only(row, max(begun - 1, 0))
  claim fit_in_sentence(speaker.enclosed_phrases(row), begun)

  terms_fit(row, begun)
  if lone_base(row) is some(:fraction(top, bottom)) {
    terms_fit(top, begun)
    terms_fit(bottom, begun)
  }
}

proof fn comparisons_fit(comparisons: [Comparison], begun: Int) {
  require every comparison in comparisons {
    formula.row_names_only(comparison.side, max(begun - 1, 0))
  }

  claim fit_in_sentence(speaker.comparisons_phrases(comparisons), begun)

  if comparisons.size > 0 {
    enclosed_fits(comparisons[0].side, begun)
    comparisons_fit(comparisons[1..], begun)
  }
}

proof fn sentence_keeps_order(said: [Phrase], tail: [Phrase], begun: Int) {
  require fit_in_sentence(said, begun), explains_before_use(tail, begun)
  claim explains_before_use(said + tail, begun)

  if said.size > 0 { sentence_keeps_order(said[1..], tail, begun) }
}

proof fn sentences_are_in_order(named: Outline, done: Int) {
  require named.is_in_order(), 0 <= done <= named.parts.size
  decreases named.parts.size - done

  spec last = speaker.formula_phrases(named.formula)
  claim explains_before_use(speaker.parts_phrases(named.parts, done) + last, done)

  if done < named.parts.size {
    sentences_are_in_order(named, done + 1)
    enclosed_fits(named.parts[done], done + 1)
  } else {
    spec begun = if done == 0 { 0 } else { done + 1 }
    enclosed_fits(named.formula.first, begun)
    comparisons_fit(named.formula.rest, begun)
    sentence_keeps_order(last, [], begun)
  }
}

proof fn shortening_keeps_order(full: [Phrase], begun: Int) {
  require explains_before_use(full, begun)
  claim explains_before_use(shortening.short_form(full), begun)

  if full.size > 0 {
    match full[0] {
      :part_means(_) => shortening_keeps_order(full[1..], begun + 1)
      :formula_reads => shortening_keeps_sentence(full[1..], begun + 1)
      else => shortening_keeps_order(full[1..], begun)
    }
  }
}

proof fn shortening_keeps_sentence(full: [Phrase], begun: Int) {
  require fit_in_sentence(full, begun)
  claim fit_in_sentence(shortening.short_form(full), begun)

  if full.size > 0 { shortening_keeps_sentence(full[1..], begun) }
}

proof fn phrases_have_words(said: [Phrase], begun: Int) {
  require explains_before_use(said, begun)
  claim every phrase in said { wording.has_words(phrase) }

  if said.size > 0 and said[0] is not :formula_reads {
    phrases_have_words(said[1..], if said[0] is :part_means(_) { begun + 1 } else { begun })
  }
}
