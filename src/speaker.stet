// Chooses the phrases that say a formula.
import ./formula { Base, Formula, Term, lone_base }
import ./outline { Outline }
import ./phrases { Phrase, needs_no_grouping, power_word }

pub fn speak(outline: Outline) -> List<Phrase> {
  var out = List<Phrase>()
  for index, part in outline.parts {
    out.push(:part_means(index + 1))
    say_enclosed(edit out, part)
  }

  if not outline.parts.is_empty() { out.push(:formula_reads) }
  say_formula(edit out, outline.formula)
  out
}

fn say_formula(edit out: List<Phrase>, formula: Formula) {
  say_enclosed(edit out, formula.first)
  for comparison in formula.rest {
    out.push(:relation(comparison.relation))
    say_enclosed(edit out, comparison.side)
  }
}

// Says a row that fills a side or a bracket. Only there can a plain "a over b" not be joined to the
// words around it: "square root of a over b" has two meanings.
fn say_enclosed(edit out: List<Phrase>, row: [Term]) {
  if lone_base(row) is some(:fraction(top, bottom)) and needs_no_grouping(top, bottom) {
    say_division(edit out, top, bottom)
  } else {
    say_row(edit out, row)
  }
}

fn say_division(edit out: List<Phrase>, top: [Term], bottom: [Term]) {
  say_row(edit out, top)
  out.push(:over)
  say_row(edit out, bottom)
}

fn say_row(edit out: List<Phrase>, row: [Term]) {
  for term in row { say_term(edit out, term) }
}

fn say_term(edit out: List<Phrase>, term: Term) {
  if term.operator is some(operator) { out.push(:operator(operator)) }
  say_base(edit out, term.base)
  if term.exponent is some(exponent) { say_exponent(edit out, exponent) }
}

fn say_base(edit out: List<Phrase>, base: Base) {
  match base {
    :symbol(symbol) => out.push(:symbol(symbol))
    :bracket(inside) => {
      out.push(:open_bracket)
      say_enclosed(edit out, inside)
      out.push(:close(:bracket))
    }
    :fraction(top, bottom) => {
      out.push(:open_fraction)
      say_division(edit out, top, bottom)
      out.push(:close(:fraction))
    }
    :root(index, inside) => {
      out.push(:open_root(index))
      say_row(edit out, inside)
      out.push(:close(:root))
    }
  }
}

fn say_exponent(edit out: List<Phrase>, exponent: [Term]) {
  if power_word(exponent) is some(word) { return out.push(word) }
  out.push(:open_power)
  say_row(edit out, exponent)
  out.push(:close(:power))
}
