// Shows that what the reader's grammar hears is one of the things that the listener could hear, and
// that it has no spare "over".
part of listener

// Where `left` begins, if it is the end of `said`.
spec fn start_of(left: [Phrase], said: [Phrase]) -> Int { said.size - left.size }

// Whether `left` is what comes after a piece that begins at `from`, and has at most `spare` "over"s
// to spare.
spec fn is_after(left: [Phrase], said: [Phrase], from: Int, spare: Int) -> Bool {
  to = start_of(left, said)
  0 <= from <= to and left == said[to..] and spare_between(said, from, to) <= spare
}

proof fn terms_are_possible(terms: [Term], said: [Phrase], from: Int) {
  require 0 <= from <= said.size
  claim if grammar.after_terms(terms, said[from..]) is some(left) {
    is_after(left, said, from, 0) and hears_terms(terms, said, from, start_of(left, said))
  }

  if terms.size > 0 and grammar.after_term(terms[0], said[from..]) is some(rest) {
    term_is_possible(terms[0], said, from)
    terms_are_possible(terms[1..], said, start_of(rest, said))
  }
}

proof fn term_is_possible(term: Term, said: [Phrase], from: Int) {
  require 0 <= from <= said.size
  claim if grammar.after_term(term, said[from..]) is some(left) {
    is_after(left, said, from, 0) and hears_term(term, said, from, start_of(left, said))
  }

  spec start = from + Int(term.operator is not none)
  if start <= said.size and grammar.after_base(term.base, said[start..]) is some(rest) {
    base_is_possible(term.base, said, start)
    if term.exponent is some(exponent) {
      exponent_is_possible(exponent, said, start_of(rest, said))
    }
  }
}

proof fn exponent_is_possible(exponent: Row, said: [Phrase], from: Int) {
  require 0 <= from <= said.size
  claim if grammar.after_exponent(exponent, said[from..]) is some(left) {
    is_after(left, said, from, 0) and hears_exponent(exponent, said, from, start_of(left, said))
  }

  if from < said.size { group_is_possible(exponent, :power, said, from + 1) }
}

proof fn group_is_possible(inside: Row, group: Group, said: [Phrase], from: Int) {
  require 0 <= from <= said.size
  claim if grammar.after_terms(inside, said[from..]) is some(rest)
      and grammar.after_close(group, rest) is some(left) {
    is_after(left, said, from, 0) and hears_group(inside, group, said, from, start_of(left, said))
  }

  terms_are_possible(inside, said, from)
}

proof fn base_is_possible(base: Base, said: [Phrase], from: Int) {
  require 0 <= from <= said.size
  claim if grammar.after_base(base, said[from..]) is some(left) {
    is_after(left, said, from, 0) and hears_base(base, said, from, start_of(left, said))
  }

  if from == said.size { return }
  match base {
    :symbol(_) => {}
    :bracket(inside) => enclosed_is_possible(inside, said, from + 1)
    :root(_, inside) => group_is_possible(inside, :root, said, from + 1)
    :fraction(top, bottom) => {
      terms_are_possible(top, said, from + 1)
      if grammar.after_terms(top, said[from + 1..]) is some(rest) and rest.size > 0 {
        group_is_possible(bottom, :fraction, said, start_of(rest, said) + 1)
      }
    }
  }
}

proof fn enclosed_is_possible(row: Row, said: [Phrase], from: Int) {
  require 0 <= from <= said.size
  claim if grammar.after_enclosed(row, said[from..]) is some(left)
      and not grammar.could_join_group(left) {
    is_after(left, said, from, Int(begins_plain(said, from)))
      and hears_terms(row, said, from, start_of(left, said))
  }

  if lone_base(row) is some(:fraction(top, bottom)) and needs_no_grouping(top, bottom) {
    if grammar.after_enclosed(row, said[from..]) is some(left)
        and not grammar.could_join_group(left) {
      plain_fraction_is_alone(top, bottom, said, from, left)
      terms_are_possible(top, said, from)
      terms_are_possible(bottom, said, plain_over(said, from) + 1)
      prove hears_base(row[0].base, said, from, start_of(left, said))
    }
  } else {
    terms_are_possible(row, said, from)
  }
}

// This is what would fail if the speaker's rule for a plain "a over b" were too loose.
proof fn plain_fraction_is_alone(top: Row, bottom: Row, said: [Phrase], from: Int, left: [Phrase]) {
  require 0 <= from <= said.size, needs_no_grouping(top, bottom), not grammar.could_join_group(left)
  require grammar.after_terms(top, said[from..]) is some(at_over)
    and grammar.after(:over, at_over) is some(at_bottom)
    and grammar.after_terms(bottom, at_bottom) == left

  claim begins_plain(said, from)
    and grammar.after_terms(top, said[from..]) == said[plain_over(said, from)..]
}

proof fn comparisons_are_possible(comparisons: [Comparison], said: [Phrase], from: Int) {
  require 0 <= from <= said.size
  claim if grammar.after_comparisons(comparisons, said[from..]) is some(left) and left.size == 0 {
    hears_comparisons(comparisons, said, from)
      and spare_between(said, from, said.size) <= 0
      and is_boundary(said, from)
  }

  if comparisons.size > 0
      and from < said.size
      and grammar.after_enclosed(comparisons[0].side, said[from + 1..]) is some(rest) {
    enclosed_is_possible(comparisons[0].side, said, from + 1)
    if not grammar.could_join_group(rest) {
      comparisons_are_possible(comparisons[1..], said, start_of(rest, said))
    }
  }
}

// Whether the grammar hears the formula, and then nothing more.
spec fn ends_with_formula(formula: Formula, heard: [Phrase]) -> Bool {
  grammar.after_formula(formula, heard) is some(left) and left.size == 0
}

spec fn ends_with_sentences(outline: Outline, done: Int, heard: [Phrase]) -> Bool {
  grammar.after_parts(outline.parts, done, heard) is some(rest)
    and ends_with_formula(outline.formula, rest)
}

proof fn formula_is_possible(formula: Formula, said: [Phrase], from: Int) {
  require 0 <= from <= said.size, ends_with_formula(formula, said[from..])
  claim hears_formula(formula, said, from)
    and spare_between(said, from, said.size) <= Int(begins_plain(said, from))

  enclosed_is_possible(formula.first, said, from)
  if grammar.after_enclosed(formula.first, said[from..]) is some(rest) {
    comparisons_are_possible(formula.rest, said, start_of(rest, said))
  }
}

proof fn sentences_are_possible(outline: Outline, done: Int, said: [Phrase], from: Int) {
  require 0 <= from <= said.size, 0 <= done <= outline.parts.size, outline.parts.size > 0
  require ends_with_sentences(outline, done, said[from..])
  decreases outline.parts.size - done
  claim hears_sentences(outline, done, said, from) and spare_between(said, from, said.size) <= 0

  if done == outline.parts.size {
    formula_is_possible(outline.formula, said, from + 1)
  } else if grammar.after_enclosed(outline.parts[done], said[from + 1..]) is some(rest) {
    enclosed_is_possible(outline.parts[done], said, from + 1)
    sentences_are_possible(outline, done + 1, said, start_of(rest, said))
  }
}
