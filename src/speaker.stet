// Chooses the phrases that say a formula.
import ./formula { Base, Comparison, Formula, Row, Term, lone_base }
import ./outline { Outline }
import ./phrases { Phrase, needs_no_grouping, power_word }

pub fn speak(outline: Outline) -> List<Phrase> {
  claim result == full_form(outline)

  var out = explain(outline.parts)
  say_formula(edit out, outline.formula)
  out
}

// If there are any parts, this ends in `:formula_reads`.
pub fn explain(parts: List<Row>) -> List<Phrase> {
  claim result == parts_phrases(parts, 0)

  var out = List<Phrase>()
  for index, part in parts {
    out.push(:part_means(index + 1))
    say_enclosed(edit out, part)
  }

  if not parts.is_empty() { out.push(:formula_reads) }
  out
}

fn say_formula(edit out: List<Phrase>, formula: Formula) {
  claim out == old out + formula_phrases(formula)

  say_enclosed(edit out, formula.first)
  for at, comparison in formula.rest {
    invariant out + comparisons_phrases(formula.rest[at..]) == old out + formula_phrases(formula)

    out.push(:relation(comparison.relation))
    say_enclosed(edit out, comparison.side)
  }
}

// Says a row that fills a side or a bracket. Only there can a plain "a over b" not be joined to the
// words around it: "square root of a over b" has two meanings.
fn say_enclosed(edit out: List<Phrase>, row: Row) {
  claim out == old out + enclosed_phrases(row)

  if lone_base(row) is some(:fraction(top, bottom)) and needs_no_grouping(top, bottom) {
    say_division(edit out, top, bottom)
  } else {
    say_row(edit out, row)
  }
}

fn say_division(edit out: List<Phrase>, top: Row, bottom: Row) {
  claim out == old out + terms_phrases(top) + [:over] + terms_phrases(bottom)

  say_row(edit out, top)
  out.push(:over)
  say_row(edit out, bottom)
}

fn say_row(edit out: List<Phrase>, row: Row) {
  claim out == old out + terms_phrases(row)

  for at, term in row {
    invariant out + terms_phrases(row[at..]) == old out + terms_phrases(row)

    say_term(edit out, term)
  }
}

fn say_term(edit out: List<Phrase>, term: Term) {
  claim out == old out + term_phrases(term)

  if term.operator is some(operator) { out.push(:operator(operator)) }
  say_base(edit out, term.base)
  if term.exponent is some(exponent) { say_exponent(edit out, exponent) }
}

fn say_base(edit out: List<Phrase>, base: Base) {
  claim out == old out + base_phrases(base)

  match base {
    :symbol(symbol) => out.push(:symbol(symbol))
    :bracket(inside) => {
      out.push(:open_bracket)
      say_enclosed(edit out, inside)
      out.push(:close(:bracket))
    }
    :fraction(top, bottom) => {
      out.push(:open_fraction)
      say_division(edit out, top, bottom)
      out.push(:close(:fraction))
    }
    :root(index, inside) => {
      out.push(:open_root(index))
      say_row(edit out, inside)
      out.push(:close(:root))
    }
  }
}

fn say_exponent(edit out: List<Phrase>, exponent: Row) {
  claim out == old out + exponent_phrases(exponent)

  if power_word(exponent) is some(word) { return out.push(word) }
  out.push(:open_power)
  say_row(edit out, exponent)
  out.push(:close(:power))
}

// ## The same phrases, as values that proofs can take apart

pub spec fn full_form(outline: Outline) -> [Phrase] {
  parts_phrases(outline.parts, 0) + formula_phrases(outline.formula)
}

// `done` is how many of the parts have been explained already.
pub spec fn parts_phrases(parts: List<Row>, done: Int) -> [Phrase] {
  decreases parts.size - done

  if parts.size == 0 { return [] }
  if not (0 <= done < parts.size) { return [:formula_reads] }
  [:part_means(done + 1)] + enclosed_phrases(parts[done]) + parts_phrases(parts, done + 1)
}

pub spec fn formula_phrases(formula: Formula) -> [Phrase] {
  enclosed_phrases(formula.first) + comparisons_phrases(formula.rest)
}

pub spec fn comparisons_phrases(comparisons: [Comparison]) -> [Phrase] {
  first = comparisons.first() else return []
  [:relation(first.relation)] + enclosed_phrases(first.side) + comparisons_phrases(comparisons[1..])
}

pub spec fn enclosed_phrases(row: Row) -> [Phrase] {
  if lone_base(row) is some(:fraction(top, bottom)) and needs_no_grouping(top, bottom) {
    return terms_phrases(top) + [:over] + terms_phrases(bottom)
  }

  terms_phrases(row)
}

pub spec fn terms_phrases(terms: [Term]) -> [Phrase] {
  if terms.size == 0 { [] } else { term_phrases(terms[0]) + terms_phrases(terms[1..]) }
}

pub spec fn term_phrases(term: Term) -> [Phrase] {
  before: [Phrase] = if term.operator is some(operator) { [:operator(operator)] } else { [] }
  behind: [Phrase] = if term.exponent is some(exponent) { exponent_phrases(exponent) } else { [] }
  before + base_phrases(term.base) + behind
}

pub spec fn base_phrases(base: Base) -> [Phrase] {
  match base {
    :symbol(symbol) => [:symbol(symbol)]
    :bracket(inside) => [:open_bracket] + enclosed_phrases(inside) + [:close(:bracket)]
    :fraction(top, bottom) => {
      [:open_fraction] + terms_phrases(top) + [:over] + terms_phrases(bottom) + [:close(:fraction)]
    }
    :root(index, inside) => [:open_root(index)] + terms_phrases(inside) + [:close(:root)]
  }
}

pub spec fn exponent_phrases(exponent: Row) -> [Phrase] {
  if power_word(exponent) is some(word) { return [word] }
  [:open_power] + terms_phrases(exponent) + [:close(:power)]
}
