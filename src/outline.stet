// Gives names to the deep parts of a formula, and puts the parts back in place of their names.
import ./formula { Base, Comparison, Formula, Row, Term, lone_base, max_nesting, row_of }
import ./phrases { power_word }

// Part 1 is `parts[0]`. A name stands for the whole inside of a group, so it needs no brackets.
pub data Outline { parts: List<Row>, formula: Formula }

// How many groups a listener is asked to keep open at once.
pub type Depth = Int where it >= 1

pub table Misuse | message: Str {
  unexplained    | "is used before it is explained"
  not_alone      | "has to be all that is inside its group"
}

pub data MisusedPart { number: Int, misuse: Misuse }

type Namer { depth: Depth, parts: List<Row> = [] }

pub fn name_deep_parts(formula: Formula, depth: Depth) -> Outline {
  var namer = Namer { depth }
  first = namer.row(formula.first, depth)
  var rest = List<Comparison>()
  for comparison in formula.rest {
    rest.push(Comparison { relation: comparison.relation, side: namer.row(comparison.side, depth) })
  }

  Outline { parts: take namer.parts, formula: Formula { first, rest } }
}

fn opens_group(term: Term) -> Bool {
  term.base is not :symbol(_) or (term.exponent is some(exponent) and power_word(exponent) is none)
}

// `room` is how many more groups may be opened.
fn Namer.row(edit self, row: Row, room: Int) -> Row {
  var terms = List<Term>()
  for term in row { terms.push(@term(term, room)) }
  terms
}

fn Namer.term(edit self, term: Term, room: Int) -> Term {
  base: Base = match term.base {
    :symbol(symbol) => :symbol(symbol)
    :bracket(inside) => :bracket(@inside(inside, room - 1))
    :fraction(top, bottom) => :fraction(@inside(top, room - 1), @inside(bottom, room - 1))
    :root(index, inside) => :root(index, @inside(inside, room - 1))
  }

  exponent = term.exponent else return Term { operator: term.operator, base }
  Term { operator: term.operator, base, exponent: @inside(exponent, room - 1) }
}

fn Namer.inside(edit self, row: Row, room: Int) -> Row {
  if room > 0 or not row.any(opens_group) { return @row(row, room) }

  // The parts within this one get their numbers first, and so are explained first.
  part = @row(row, @depth)
  @parts.push(part)
  row_of(:symbol(:part(@parts.size)))
}

pub fn assemble(outline: Outline) -> Formula {
  first = fill_row(outline.formula.first, outline.parts)
  var rest = List<Comparison>()
  for comparison in outline.formula.rest {
    side = fill_row(comparison.side, outline.parts)
    rest.push(Comparison { relation: comparison.relation, side })
  }

  Formula { first, rest }
}

fn fill_row(row: Row, explained: [Row]) -> Row {
  max_depth max_nesting + 1

  var terms = List<Term>()
  for term in row { terms.push(fill_term(term, explained)) }
  terms
}

fn fill_term(term: Term, explained: [Row]) -> Term {
  base: Base = match term.base {
    :symbol(:part(number)) => fail MisusedPart { number, misuse: :not_alone }
    :symbol(symbol) => :symbol(symbol)
    :bracket(inside) => :bracket(fill_inside(inside, explained))
    :fraction(top, bottom) => :fraction(fill_inside(top, explained), fill_inside(bottom, explained))
    :root(index, inside) => :root(index, fill_inside(inside, explained))
  }

  exponent = term.exponent else return Term { operator: term.operator, base }
  Term { operator: term.operator, base, exponent: fill_inside(exponent, explained) }
}

fn fill_inside(row: Row, explained: [Row]) -> Row {
  some(:symbol(:part(number))) = lone_base(row) else return fill_row(row, explained)
  if not (1 <= number <= explained.size) { fail MisusedPart { number, misuse: :unexplained } }
  fill_row(explained[number - 1], explained[..number - 1])
}
