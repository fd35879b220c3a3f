// Puts an outline's parts back in place of their names.
part of outline

pub table Misuse | message: Str {
  unexplained    | "is used before it is explained"
  not_alone      | "has to be all that is inside its group"
  not_used_once  | "has to be used once"
  mixed_number   | "makes a mixed number, which can be heard in two ways: use the script for (2 + 1/2) or 2*frac(1, 2)"
}

pub data MisusedPart { number: Int, misuse: Misuse }

pub fn assemble(named: Formula, parts: [Row]) -> Formula {
  claim every original: Formula {
    if formula_outlined_as(original, named, parts) and original.nests_within(max_nesting) {
      succeeds and result == original
    }
  }

  first = fill_row(named.first, parts, max_nesting)
  var rest = List<Comparison>()
  for comparison in named.rest {
    side = fill_row(comparison.side, parts, max_nesting)
    rest.push(Comparison { relation: comparison.relation, side })
  }

  Formula { first, rest }
}

fn fill_row(row: Row, explained: [Row], room: Size) -> Row {
  claim every original: Row {
    if row_outlined_as(original, row, explained) and row_nests_within(original, room) {
      succeeds and result == original
    }
  }

  var terms = List<Term>()
  for at, term in row {
    invariant every original: Row {
      if row_outlined_as(original, row, explained) and row_nests_within(original, room) {
        terms == original[..at]
      }
    }

    invariant terms.size == at and every i in 0..at { has_same_place(terms[i], row[i]) }
    invariant every i in 1..at { not formula.is_mixed_number(terms[i - 1], terms[i]) }

    filled = fill_term(term, explained, room)
    if terms.last() is some(previous) and formula.is_mixed_number(previous, filled) {
      fail MisusedPart { number: first_part(term.base), misuse: :mixed_number }
    }

    terms.push(filled)
  }

  // So the Row's own test cannot stop the program here.
  prove formula.is_row(terms)
  terms
}

// A row holds no mixed number until its parts are put back, so such a fraction has a named side.
fn first_part(fraction: Base) -> Int {
  :fraction(top, bottom) = fraction else panic("a mixed number ends in a fraction")
  part_named(top) else part_named(bottom) else panic("a part made the mixed number")
}

fn part_named(row: [Term]) -> Int? {
  some(:symbol(:part(number))) = lone_base(row) else return none
  number
}

fn fill_term(term: Term, explained: [Row], room: Size) -> Term {
  claim if succeeds { has_same_place(result, term) }
  claim every original: Term {
    if term_outlined_as(original, term, explained) and term_nests_within(original, room) {
      succeeds and result == original
    }
  }

  base: Base = match term.base {
    :symbol(:part(number)) => fail MisusedPart { number, misuse: :not_alone }
    :symbol(symbol) => :symbol(symbol)
    :bracket(inside) => :bracket(fill_inside(inside, explained, room))
    :fraction(top, bottom) =>
      :fraction(fill_inside(top, explained, room), fill_inside(bottom, explained, room))
    :root(index, inside) => :root(index, fill_inside(inside, explained, room))
  }

  exponent = term.exponent else return Term { operator: term.operator, base }
  Term { operator: term.operator, base, exponent: fill_inside(exponent, explained, room) }
}

fn fill_inside(row: Row, explained: [Row], room: Size) -> Row {
  claim every original: Row {
    if inside_outlined_as(original, row, explained) and row_nests_within(original, room - 1) {
      succeeds and result == original
    }
  }

  left = room_inside(room)
  number = part_named(row) else return fill_row(row, explained, left)
  if not (1 <= number <= explained.size) { fail MisusedPart { number, misuse: :unexplained } }
  fill_row(explained[number - 1], explained[..number - 1], left)
}
