// Shows that a script uses each part as often as its outline does, which is once.
part of translate

proof fn terms_use(terms: [Term], number: Int) {
  claim uses(speaker.terms_phrases(terms), number) == outline.row_uses(terms, number)

  if terms.size > 0 {
    term_uses(terms[0], number)
    terms_use(terms[1..], number)
  }
}

proof fn term_uses(term: Term, number: Int) {
  claim uses(speaker.term_phrases(term), number) == outline.term_uses(term, number)

  base_uses(term.base, number)
  if term.exponent is some(exponent) { terms_use(exponent, number) }
}

proof fn base_uses(base: Base, number: Int) {
  claim uses(speaker.base_phrases(base), number) == outline.base_uses(base, number)

  match base {
    :symbol(_) => {}
    :bracket(inside) => enclosed_uses(inside, number)
    :fraction(top, bottom) => {
      terms_use(top, number)
      terms_use(bottom, number)
    }
    :root(_, inside) => terms_use(inside, number)
  }
}

proof fn enclosed_uses(row: Row, number: Int) {
  claim uses(speaker.enclosed_phrases(row), number) == outline.row_uses(row, number)

  terms_use(row, number)
  if lone_base(row) is some(:fraction(top, bottom)) {
    terms_use(top, number)
    terms_use(bottom, number)
  }
}

proof fn comparisons_use(comparisons: [Comparison], number: Int) {
  claim uses(speaker.comparisons_phrases(comparisons), number)
    == outline.comparisons_uses(comparisons, number)

  if comparisons.size > 0 {
    enclosed_uses(comparisons[0].side, number)
    comparisons_use(comparisons[1..], number)
  }
}

proof fn parts_use(parts: List<Row>, done: Int, number: Int) {
  require 0 <= done <= parts.size
  decreases parts.size - done
  claim uses(speaker.parts_phrases(parts, done), number)
    == outline.parts_uses(parts[done..], number)

  if done < parts.size {
    enclosed_uses(parts[done], number)
    parts_use(parts, done + 1, number)
  }
}

proof fn only_its_parts_are_explained(named: Outline, done: Int, number: Int) {
  require named.is_in_order(), 0 <= done <= named.parts.size
  decreases named.parts.size - done

  spec said = speaker.parts_phrases(named.parts, done) + speaker.formula_phrases(named.formula)
  claim if explains(said, number) { 1 <= number <= named.parts.size }

  if done < named.parts.size {
    enclosed_fits(named.parts[done], done + 1)
    only_its_parts_are_explained(named, done + 1, number)
  } else {
    enclosed_fits(named.formula.first, done + 1)
    comparisons_fit(named.formula.rest, done + 1)
  }
}

proof fn shortening_keeps_parts(full: [Phrase], number: Int) {
  claim uses(shortening.short_form(full), number) == uses(full, number)
  claim if explains(shortening.short_form(full), number) { explains(full, number) }

  if full.size > 0 { shortening_keeps_parts(full[1..], number) }
}

proof fn part_is_used_once(form: Form, named: Outline, number: Int) {
  require named.is_in_order(), named.uses_each_part_once()

  spec said = in_form(form, speaker.full_form(named))
  claim if explains(said, number) { uses(said, number) == 1 }

  shortening_keeps_parts(speaker.full_form(named), number)
  only_its_parts_are_explained(named, 0, number)
  parts_use(named.parts, 0, number)
  enclosed_uses(named.formula.first, number)
  comparisons_use(named.formula.rest, number)
}
