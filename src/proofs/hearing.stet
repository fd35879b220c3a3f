// Shows that the listener's grammar takes in each piece of a formula from the phrases that the
// speaker says for it, in either form. `tail` is the rest of the full script, which decides whether
// the piece's last closing words are said.
part of translate

proof fn phrase_is_said(form: Form, phrase: Phrase, tail: [Phrase]) {
  require phrase is not :close(_)
  claim in_form(form, [phrase] + tail) == [phrase] + in_form(form, tail)
}

// Whether or not its closing word is said, the group ends there and takes nothing more.
proof fn close_is_heard(form: Form, group: Group, tail: [Phrase]) {
  claim grammar.after_close(group, in_form(form, [:close(group)] + tail)) == in_form(form, tail)
  claim not grammar.could_join_group(in_form(form, [:close(group)] + tail))
}

proof fn terms_are_heard(form: Form, terms: [Term], tail: [Phrase]) {
  require not grammar.begins_term(in_form(form, tail))
  require not grammar.begins_exponent(in_form(form, tail))

  spec heard = in_form(form, speaker.terms_phrases(terms) + tail)
  claim grammar.after_terms(terms, heard) == in_form(form, tail)
  claim if terms.size > 0 { grammar.begins_term(heard) }

  if terms.size > 0 {
    terms_are_heard(form, terms[1..], tail)
    term_is_heard(form, terms[0], speaker.terms_phrases(terms[1..]) + tail)
  }
}

proof fn term_is_heard(form: Form, term: Term, tail: [Phrase]) {
  require not grammar.begins_exponent(in_form(form, tail))

  spec heard = in_form(form, speaker.term_phrases(term) + tail)
  claim grammar.after_term(term, heard) == in_form(form, tail)
  claim grammar.begins_term(heard)

  spec at_exponent = if term.exponent is some(exponent) {
    speaker.exponent_phrases(exponent) + tail
  } else {
    tail
  }

  if term.exponent is some(exponent) { exponent_is_heard(form, exponent, tail) }
  base_is_heard(form, term.base, at_exponent)
  if term.operator is some(operator) {
    phrase_is_said(form, :operator(operator), speaker.base_phrases(term.base) + at_exponent)
  }
}

proof fn exponent_is_heard(form: Form, exponent: Row, tail: [Phrase]) {
  spec heard = in_form(form, speaker.exponent_phrases(exponent) + tail)
  claim grammar.after_exponent(exponent, heard) == in_form(form, tail)

  if power_word(exponent) is some(word) {
    // "squared" and "cubed" are said in both forms.
    phrase_is_said(form, word, tail)
  } else {
    spec at_close = [:close(:power)] + tail
    close_is_heard(form, :power, tail)
    terms_are_heard(form, exponent, at_close)
  }
}

proof fn base_is_heard(form: Form, base: Base, tail: [Phrase]) {
  spec heard = in_form(form, speaker.base_phrases(base) + tail)
  claim grammar.after_base(base, heard) == in_form(form, tail)
  claim grammar.begins_base(heard)

  match base {
    :symbol(symbol) => phrase_is_said(form, :symbol(symbol), tail)
    :bracket(inside) => {
      spec at_close = [:close(:bracket)] + tail
      close_is_heard(form, :bracket, tail)
      enclosed_is_heard(form, inside, at_close)
      phrase_is_said(form, :open_bracket, speaker.enclosed_phrases(inside) + at_close)
    }
    :fraction(top, bottom) => {
      spec at_close = [:close(:fraction)] + tail
      spec at_bottom = speaker.terms_phrases(bottom) + at_close
      close_is_heard(form, :fraction, tail)
      terms_are_heard(form, bottom, at_close)
      phrase_is_said(form, :over, at_bottom)
      terms_are_heard(form, top, [:over] + at_bottom)
      phrase_is_said(form, :open_fraction, speaker.terms_phrases(top) + [:over] + at_bottom)
    }
    :root(index, inside) => {
      spec at_close = [:close(:root)] + tail

      // As in the other groups, this is why the inside stops where it should.
      close_is_heard(form, :root, tail)
      terms_are_heard(form, inside, at_close)
    }
  }
}

proof fn enclosed_is_heard(form: Form, row: Row, tail: [Phrase]) {
  require not grammar.could_join_group(in_form(form, tail))

  spec heard = in_form(form, speaker.enclosed_phrases(row) + tail)
  claim grammar.after_enclosed(row, heard) == in_form(form, tail)
  claim grammar.begins_term(heard)

  if lone_base(row) is some(:fraction(top, bottom)) and needs_no_grouping(top, bottom) {
    spec at_bottom = speaker.terms_phrases(bottom) + tail
    terms_are_heard(form, bottom, tail)
    terms_are_heard(form, top, [:over] + at_bottom)
  } else {
    terms_are_heard(form, row, tail)
  }
}

proof fn comparisons_are_heard(form: Form, comparisons: [Comparison]) {
  spec heard = in_form(form, speaker.comparisons_phrases(comparisons))
  claim grammar.after_comparisons(comparisons, heard) is some(left) and left.size == 0
  claim not grammar.could_join_group(heard)

  if comparisons.first() is some(first) {
    spec tail = speaker.comparisons_phrases(comparisons[1..])
    comparisons_are_heard(form, comparisons[1..])
    enclosed_is_heard(form, first.side, tail)
  }
}

proof fn parts_are_heard(form: Form, parts: List<Row>, done: Int, tail: [Phrase]) {
  require 0 <= done <= parts.size, parts.size > 0 or grammar.begins_term(in_form(form, tail))
  decreases parts.size - done

  spec heard = in_form(form, speaker.parts_phrases(parts, done) + tail)
  claim grammar.after_parts(parts, done, heard) == in_form(form, tail)
  claim if parts.size > 0 { not grammar.could_join_group(heard) }

  if done < parts.size {
    spec later = speaker.parts_phrases(parts, done + 1) + tail
    parts_are_heard(form, parts, done + 1, tail)
    enclosed_is_heard(form, parts[done], later)
  }
}

proof fn outline_is_heard(form: Form, named: Outline) {
  claim grammar.is_heard_as(named, in_form(form, speaker.full_form(named)))

  comparisons_are_heard(form, named.formula.rest)
  enclosed_is_heard(form, named.formula.first, speaker.comparisons_phrases(named.formula.rest))
  parts_are_heard(form, named.parts, 0, speaker.formula_phrases(named.formula))
}
