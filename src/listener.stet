// Everything that a child might take a script to mean, for proofs. This listener knows only what
// README.md tells them about where a group ends. They have not been told when "fraction" is left
// unsaid, so they may take any "over" to divide any run of terms before it by any run after it.
//
// Each `hears_` function says whether `said[from..to]` could be heard as a given piece of a
// formula.
part proofs/overs, proofs/plain, proofs/possible, proofs/unique

import ./formula { Base, Comparison, Formula, Row, Term, lone_base }
import ./grammar
import ./outline { Outline }
import ./phrases { Group, Phrase, needs_no_grouping }

pub spec fn is_only_meaning(outline: Outline, said: [Phrase]) -> Bool {
  could_hear(outline, said) and every other: Outline {
    if could_hear(other, said) { other == outline }
  }
}

// Whatever script the reader's grammar takes in, the listener can hear it in that way and no other.
pub proof fn hears_what_reader_does(outline: Outline, said: [Phrase]) {
  require grammar.is_heard_as(outline, said)
  claim is_only_meaning(outline, said)

  if outline.parts.size == 0 {
    formula_is_possible(outline.formula, said, 0)
  } else {
    sentences_are_possible(outline, 0, said, 0)
  }

  prove every other: Outline {
    if could_hear(other, said) { other == outline }
  } by {
    if other.parts.size == 0 {
      formula_agrees(outline.formula, other.formula, said, 0)
    } else {
      sentences_agree(outline, other, 0, said, 0)
    }
  }
}

spec fn could_hear(outline: Outline, said: [Phrase]) -> Bool {
  if outline.parts.size == 0 { return hears_formula(outline.formula, said, 0) }
  hears_sentences(outline, 0, said, 0)
}

// `done` is how many of the parts have been explained already.
spec fn hears_sentences(outline: Outline, done: Int, said: [Phrase], from: Int) -> Bool {
  decreases outline.parts.size - done

  if not (0 <= done < outline.parts.size) {
    return is_at(said, from, :formula_reads) and hears_formula(outline.formula, said, from + 1)
  }

  said.get(from) is some(:part_means(number))
    and number == done + 1
    and any end in from..=said.size {
      hears_terms(outline.parts[done], said, from + 1, end)
        and hears_sentences(outline, done + 1, said, end)
    }
}

spec fn hears_formula(formula: Formula, said: [Phrase], from: Int) -> Bool {
  any end in from..=said.size {
    hears_terms(formula.first, said, from, end) and hears_comparisons(formula.rest, said, end)
  }
}

spec fn hears_comparisons(comparisons: [Comparison], said: [Phrase], from: Int) -> Bool {
  if comparisons.size == 0 { return from == said.size }
  is_at(said, from, :relation(comparisons[0].relation)) and any end in from..=said.size {
    hears_terms(comparisons[0].side, said, from + 1, end)
      and hears_comparisons(comparisons[1..], said, end)
  }
}

spec fn hears_terms(terms: [Term], said: [Phrase], from: Int, to: Int) -> Bool {
  if terms.size == 0 { return from == to }
  any end in from..=to {
    hears_term(terms[0], said, from, end) and hears_terms(terms[1..], said, end, to)
  }
}

spec fn hears_term(term: Term, said: [Phrase], from: Int, to: Int) -> Bool {
  if term.operator is some(operator) and not is_at(said, from, :operator(operator)) { return false }
  start = from + Int(term.operator is not none)
  exponent = term.exponent else return hears_base(term.base, said, start, to)
  any end in start..=to {
    hears_base(term.base, said, start, end) and hears_exponent(exponent, said, end, to)
  }
}

spec fn hears_exponent(exponent: Row, said: [Phrase], from: Int, to: Int) -> Bool {
  match said.get(from) {
    some(:squared) => to == from + 1 and lone_base(exponent) == :symbol(:number("2"))
    some(:cubed) => to == from + 1 and lone_base(exponent) == :symbol(:number("3"))
    some(:open_power) => hears_group(exponent, :power, said, from + 1, to)
    else => false
  }
}

spec fn hears_base(base: Base, said: [Phrase], from: Int, to: Int) -> Bool {
  match base {
    :symbol(symbol) => is_at(said, from, :symbol(symbol)) and to == from + 1
    :bracket(inside) =>
      is_at(said, from, :open_bracket) and hears_group(inside, :bracket, said, from + 1, to)
    :root(index, inside) =>
      is_at(said, from, :open_root(index)) and hears_group(inside, :root, said, from + 1, to)
    :fraction(top, bottom) => any over in from..to {
      is_at(said, over, :over)
        and ((hears_terms(top, said, from, over) and hears_terms(bottom, said, over + 1, to))
          or (is_at(said, from, :open_fraction)
            and hears_terms(top, said, from + 1, over)
            and hears_group(bottom, :fraction, said, over + 1, to)))
    }
  }
}

// The inside of a group, and its closing word unless that is left out.
spec fn hears_group(inside: Row, group: Group, said: [Phrase], from: Int, to: Int) -> Bool {
  (hears_terms(inside, said, from, to - 1) and is_at(said, to - 1, :close(group)))
    or (hears_terms(inside, said, from, to) and may_end_unclosed(group, said, to))
}

spec fn may_end_unclosed(group: Group, said: [Phrase], at: Int) -> Bool {
  match said.get(at) {
    none | some(:relation(_) | :part_means(_) | :formula_reads) => true
    some(:close(other)) => other != group
    else => false
  }
}

spec fn is_at(said: [Phrase], at: Int, phrase: Phrase) -> Bool { said.get(at) == phrase }
