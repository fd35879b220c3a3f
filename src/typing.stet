// Writes a formula in the notation, so that a teacher can see what a script means.
import ./formula { Base, Formula, Symbol, Term, lone_base }

pub fn write(formula: Formula) -> Text {
  var text = row_text(formula.first)
  for comparison in formula.rest {
    text.add(" {comparison.relation.typed} {row_text(comparison.side)}")
  }

  text
}

// Factors are spaced, so that p beside i is not taken for pi.
fn row_text(row: [Term]) -> Text {
  var text = ""
  for at, term in row {
    if term.operator is some(operator) {
      text.add(if at == 0 { operator.typed } else { " {operator.typed} " })
    } else if at > 0 {
      text.add(" ")
    }

    if term.base is :fraction(top, bottom) and stands_apart(row, at) {
      text.add("{operand_text(top)}/{operand_text(bottom)}")
    } else {
      text.add(base_text(term.base))
    }

    if term.exponent is some(exponent) { text.add("^{operand_text(exponent)}") }
  }

  text
}

// Whether the term has no exponent and no factor beside it, which a slash would take in.
fn stands_apart(row: [Term], at: Size) -> Bool {
  row[at].exponent is none
    and (at == 0 or row[at].operator is not none)
    and (row.get(at + 1) is not some(next) or next.operator is not none)
}

fn operand_text(row: [Term]) -> Text {
  if lone_base(row) is some(:symbol(symbol)) { symbol_text(symbol) } else { "({row_text(row)})" }
}

fn base_text(base: Base) -> Text {
  match base {
    :symbol(symbol) => symbol_text(symbol)
    :bracket(inside) => "({row_text(inside)})"
    :fraction(top, bottom) => "frac({row_text(top)}, {row_text(bottom)})"
    :root(:number("2"), inside) => "sqrt({row_text(inside)})"
    :root(:number("3"), inside) => "cbrt({row_text(inside)})"
    :root(index, inside) => "root({symbol_text(index)}, {row_text(inside)})"
  }
}

fn symbol_text(symbol: Symbol) -> Text {
  match symbol {
    :number(numeral) => numeral
    :letter(letter) => "{letter}"
    :greek(greek) => greek.name
    :part(_) => panic("parts are put back before a formula is written")
  }
}
