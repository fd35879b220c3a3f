// Builds formulas of every shape for the tests.
import random
import ./formula { Base, Comparison, Formula, Operator, Relation, Row, Symbol, Term }

const symbols: List<Symbol> = [
  :number("2"),
  :number("3"),
  :number("20"),
  :number("1.50"),
  :letter('a'),
  :letter('p'),
  :letter('i'),
  :letter('X'),
  :greek(:pi),
]

pub fn formula_from(seed: Int) -> Formula {
  var rng = random.new(seed)
  first = any_row(edit rng, rng.below(7))
  var rest = List<Comparison>()
  while rng.below(3) == 0 {
    relation = Relation.all[rng.below(Relation.all.size)]
    rest.push(Comparison { relation, side: any_row(edit rng, rng.below(4)) })
  }

  Formula { first, rest }
}

fn any_symbol(edit rng: random.Rng) -> Symbol { symbols[rng.below(symbols.size)] }

fn any_operator(edit rng: random.Rng) -> Operator { Operator.all[rng.below(Operator.all.size)] }

// Rows are short, so that groups often end together, which is when closing words matter.
fn any_row(edit rng: random.Rng, depth: Int) -> Row {
  var terms = List<Term>()
  while terms.is_empty() or rng.below(3) == 0 {
    var term = Term { base: any_base(edit rng, depth) }
    if rng.below(3) == 0 { term.operator = any_operator(edit rng) }
    if depth > 0 and rng.below(4) == 0 { term.exponent = any_row(edit rng, rng.below(depth)) }
    fits = if terms.last() is some(last) { term.can_follow(last) } else { term.can_begin_row() }
    if fits { terms.push(term) }
  }

  terms
}

fn any_base(edit rng: random.Rng, depth: Int) -> Base {
  if depth == 0 { return :symbol(any_symbol(edit rng)) }
  match rng.below(4) {
    0 => :symbol(any_symbol(edit rng))
    1 => :bracket(any_row(edit rng, depth - 1))
    2 => :fraction(any_row(edit rng, rng.below(depth)), any_row(edit rng, rng.below(depth)))
    else => :root(any_symbol(edit rng), any_row(edit rng, depth - 1))
  }
}
