// The grammar of scripts, for proofs. Each `after_` function says what is left to hear once a
// listener has taken in a given piece of a formula, or is none if they would not hear that piece.
import ./formula { Base, Comparison, Formula, Row, Term, lone_base }
import ./outline { Outline }
import ./phrases { Group, Phrase, needs_no_grouping, power_word }

pub spec fn after(phrase: Phrase, heard: [Phrase]) -> [Phrase]? {
  if heard.size > 0 and heard[0] == phrase { heard[1..] } else { none }
}

pub spec fn begins_base(heard: [Phrase]) -> Bool {
  heard.size > 0 and heard[0] is :symbol(_) | :open_bracket | :open_fraction | :open_root(_)
}

pub spec fn begins_term(heard: [Phrase]) -> Bool {
  begins_base(heard) or (heard.size > 0 and heard[0] is :operator(_))
}

pub spec fn begins_exponent(heard: [Phrase]) -> Bool {
  heard.size > 0 and heard[0] is :squared | :cubed | :open_power
}

// Whether the next words could be taken as part of a group that is still open.
pub spec fn could_join_group(heard: [Phrase]) -> Bool {
  begins_term(heard) or begins_exponent(heard) or after(:over, heard) is not none
}

pub spec fn after_close(group: Group, heard: [Phrase]) -> [Phrase]? {
  if after(:close(group), heard) is some(rest) { return rest }
  if could_join_group(heard) { none } else { heard }
}

pub spec fn after_terms(terms: [Term], heard: [Phrase]) -> [Phrase]? {
  if terms.size == 0 {
    return if begins_term(heard) { none } else { heard }
  }

  if not begins_term(heard) { return none }
  after_terms(terms[1..], try after_term(terms[0], heard))
}

pub spec fn after_term(term: Term, heard: [Phrase]) -> [Phrase]? {
  at_base = if term.operator is some(operator) {
    try after(:operator(operator), heard)
  } else {
    heard
  }

  if not begins_base(at_base) { return none }
  rest = try after_base(term.base, at_base)
  if term.exponent is some(exponent) { return after_exponent(exponent, rest) }
  if begins_exponent(rest) { none } else { rest }
}

pub spec fn after_base(base: Base, heard: [Phrase]) -> [Phrase]? {
  match base {
    :symbol(symbol) => after(:symbol(symbol), heard)
    :bracket(inside) => {
      after_close(:bracket, try after_enclosed(inside, try after(:open_bracket, heard)))
    }
    :fraction(top, bottom) => {
      at_over = try after_terms(top, try after(:open_fraction, heard))
      after_close(:fraction, try after_terms(bottom, try after(:over, at_over)))
    }
    :root(index, inside) => {
      after_close(:root, try after_terms(inside, try after(:open_root(index), heard)))
    }
  }
}

pub spec fn after_exponent(exponent: Row, heard: [Phrase]) -> [Phrase]? {
  if power_word(exponent) is some(word) { return after(word, heard) }
  after_close(:power, try after_terms(exponent, try after(:open_power, heard)))
}

pub spec fn after_enclosed(row: Row, heard: [Phrase]) -> [Phrase]? {
  if lone_base(row) is some(:fraction(top, bottom)) and needs_no_grouping(top, bottom) {
    return after_terms(bottom, try after(:over, try after_terms(top, heard)))
  }

  rest = try after_terms(row, heard)
  if after(:over, rest) is none { rest } else { none }
}

pub spec fn after_comparisons(comparisons: [Comparison], heard: [Phrase]) -> [Phrase]? {
  if comparisons.size == 0 {
    return if heard.size > 0 and heard[0] is :relation(_) { none } else { heard }
  }

  at_side = try after(:relation(comparisons[0].relation), heard)
  after_comparisons(comparisons[1..], try after_enclosed(comparisons[0].side, at_side))
}

pub spec fn after_formula(formula: Formula, heard: [Phrase]) -> [Phrase]? {
  after_comparisons(formula.rest, try after_enclosed(formula.first, heard))
}

// `done` is how many of the parts have been explained already.
pub spec fn after_parts(parts: [Row], done: Int, heard: [Phrase]) -> [Phrase]? {
  decreases parts.size - done

  if parts.size == 0 {
    return if begins_term(heard) { heard } else { none }
  }

  if not (0 <= done < parts.size) { return after(:formula_reads, heard) }
  if heard.size == 0 or heard[0] is not :part_means(number) or number != done + 1 { return none }
  after_parts(parts, done + 1, try after_enclosed(parts[done], heard[1..]))
}

pub spec fn is_heard_as(outline: Outline, heard: [Phrase]) -> Bool {
  after_parts(outline.parts, 0, heard) is some(at_formula)
    and after_formula(outline.formula, at_formula) is some(rest)
    and rest.size == 0
}

pub spec fn are_heard_as_parts(parts: [Row], heard: [Phrase]) -> Bool {
  if parts.size == 0 { return heard.size == 0 }
  after_parts(parts, 0, heard) is some(rest) and rest.size == 0
}

pub spec fn is_heard_as_formula(formula: Formula, heard: [Phrase]) -> Bool {
  after_formula(formula, heard) is some(rest) and rest.size == 0
}
