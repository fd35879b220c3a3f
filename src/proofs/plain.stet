// Shows that a side or a bracket that holds just "a over b" can be heard in only one way.
part of listener

// Whether the terms are just the symbol at `from`, with the power that is said before `to`, if any.
spec fn is_factor(terms: [Term], said: [Phrase], from: Int, to: Int) -> Bool {
  terms.size == 1 and is_factor_term(terms[0], said, from, to)
}

spec fn is_factor_term(term: Term, said: [Phrase], from: Int, to: Int) -> Bool {
  if term.operator is not none or not is_symbol(term.base, said, from) { return false }
  exponent = term.exponent else return to == from + 1
  to == from + 2
    and ((is_at(said, from + 1, :squared) and lone_base(exponent) == :symbol(:number("2")))
      or (is_at(said, from + 1, :cubed) and lone_base(exponent) == :symbol(:number("3"))))
}

spec fn is_symbol(base: Base, said: [Phrase], at: Int) -> Bool {
  base is :symbol(symbol) and is_at(said, at, :symbol(symbol))
}

// Whether the base is the whole of the plain "a over b" at `from`.
spec fn is_whole(base: Base, said: [Phrase], from: Int, to: Int) -> Bool {
  over = plain_over(said, from)
  base is :fraction(top, bottom)
    and is_factor(top, said, from, over)
    and is_factor(bottom, said, over + 1, to)
    and to == over + 2
}

spec fn is_whole_row(terms: [Term], said: [Phrase], from: Int, to: Int) -> Bool {
  lone_base(terms) is some(base) and is_whole(base, said, from, to)
}

// ## What can be heard from the denominator on

proof fn denominator_terms(terms: [Term], said: [Phrase], from: Int, to: Int) {
  require terms.size > 0, is_last_symbol(said, from)
  claim if hears_terms(terms, said, from, to) {
    is_factor(terms, said, from, to) and to == from + 1
  }

  prove every end in from..=to {
    if hears_term(terms[0], said, from, end) {
      is_factor_term(terms[0], said, from, end) and end == from + 1
    }
  } by {
    denominator_term(terms[0], said, from, end)
  }

  terms_begin(terms[1..], said, from + 1, to)
}

proof fn denominator_term(term: Term, said: [Phrase], from: Int, to: Int) {
  require is_last_symbol(said, from)
  claim if hears_term(term, said, from, to) {
    is_factor_term(term, said, from, to) and to == from + 1
  }

  denominator_base(term.base, said, from, to)
  prove every end in from..=to {
    if hears_base(term.base, said, from, end) { end == from + 1 }
  }
}

proof fn denominator_base(base: Base, said: [Phrase], from: Int, to: Int) {
  require is_last_symbol(said, from)
  claim if hears_base(base, said, from, to) { is_symbol(base, said, from) and to == from + 1 }

  if base is :fraction(top, _) {
    prove every over in from..to {
      if hears_terms(top, said, from, over) { over == from + 1 }
    } by {
      denominator_terms(top, said, from, over)
    }
  }
}

// ## What can be heard from the numerator on

proof fn plain_terms(terms: [Term], said: [Phrase], from: Int, to: Int) {
  require terms.size > 0, begins_plain(said, from)
  claim if hears_terms(terms, said, from, to) {
    is_factor(terms, said, from, to) or is_whole_row(terms, said, from, to)
  }

  prove every end in from..=to {
    if hears_term(terms[0], said, from, end) and hears_terms(terms[1..], said, end, to) {
      is_factor(terms, said, from, to) or is_whole_row(terms, said, from, to)
    }
  } by {
    plain_term(terms[0], said, from, end)
    terms_begin(terms[1..], said, end, to)
  }
}

proof fn plain_term(term: Term, said: [Phrase], from: Int, to: Int) {
  require begins_plain(said, from)
  claim if hears_term(term, said, from, to) {
    is_factor_term(term, said, from, to)
      or (term.operator is none and term.exponent is none and is_whole(term.base, said, from, to))
  }

  plain_base(term.base, said, from, to)
  if term.exponent is some(exponent) and term.operator is none {
    prove every end in from..=to {
      if hears_base(term.base, said, from, end) and hears_exponent(exponent, said, end, to) {
        is_factor_term(term, said, from, to)
      }
    }
  }
}

proof fn plain_base(base: Base, said: [Phrase], from: Int, to: Int) {
  require begins_plain(said, from)
  claim if hears_base(base, said, from, to) {
    (is_symbol(base, said, from) and to == from + 1) or is_whole(base, said, from, to)
  }

  if base is :fraction(top, bottom) {
    denominator_terms(bottom, said, plain_over(said, from) + 1, to)
    prove every over in from..to {
      if hears_terms(top, said, from, over) and is_at(said, over, :over) {
        over == plain_over(said, from) and is_factor(top, said, from, over)
      }
    } by {
      plain_terms(top, said, from, over)
    }
  }
}
