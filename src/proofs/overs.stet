// Counts the "over"s that a listener takes as plain. Each "fraction" accounts for one "over", and
// so does each side or bracket that holds just "a over b". Any other is spare.
part of listener

// How many spare "over"s there are before `to`.
spec fn spare_overs(said: [Phrase], to: Int) -> Int {
  decreases to

  if not (0 < to <= said.size) { return 0 }
  spare_overs(said, to - 1) + match said[to - 1] {
    :over => 1
    :open_fraction => -1
    :open_bracket | :relation(_) | :part_means(_) | :formula_reads => -Int(begins_plain(said, to))
    else => 0
  }
}

spec fn spare_between(said: [Phrase], from: Int, to: Int) -> Int {
  spare_overs(said, to) - spare_overs(said, from)
}

// Whether what comes next is a symbol, perhaps squared or cubed, over a symbol, and nothing more.
spec fn begins_plain(said: [Phrase], at: Int) -> Bool {
  over = plain_over(said, at)
  said.get(at) is some(:symbol(_)) and is_at(said, over, :over) and is_last_symbol(said, over + 1)
}

spec fn plain_over(said: [Phrase], at: Int) -> Int {
  if said.get(at + 1) is some(:squared | :cubed) { at + 2 } else { at + 1 }
}

spec fn is_last_symbol(said: [Phrase], at: Int) -> Bool {
  said.get(at) is some(:symbol(_)) and is_boundary(said, at + 1)
}

spec fn is_boundary(said: [Phrase], at: Int) -> Bool {
  said.get(at) is none | some(:relation(_) | :part_means(_) | :formula_reads | :close(_))
}

spec fn begins_base(said: [Phrase], at: Int) -> Bool {
  said.get(at) is some(:symbol(_) | :open_bracket | :open_fraction | :open_root(_))
}

spec fn begins_term(said: [Phrase], at: Int) -> Bool {
  begins_base(said, at) or said.get(at) is some(:operator(_))
}

spec fn begins_exponent(said: [Phrase], at: Int) -> Bool {
  said.get(at) is some(:squared | :cubed | :open_power)
}

// ## A piece begins as a term does, and lies within the script

proof fn terms_begin(terms: [Term], said: [Phrase], from: Int, to: Int) {
  claim if terms.size > 0 and hears_terms(terms, said, from, to) {
    begins_term(said, from) and from < to <= said.size
  }

  if terms.size > 0 {
    prove every end in from..=to {
      if hears_term(terms[0], said, from, end) and hears_terms(terms[1..], said, end, to) {
        begins_term(said, from) and from < to <= said.size
      }
    } by {
      term_begins(terms[0], said, from, end)
      terms_begin(terms[1..], said, end, to)
    }
  }
}

proof fn term_begins(term: Term, said: [Phrase], from: Int, to: Int) {
  claim if hears_term(term, said, from, to) { begins_term(said, from) and from < to <= said.size }

  spec start = from + Int(term.operator is not none)
  base_begins(term.base, said, start, to)
  if term.exponent is some(exponent) {
    prove every end in start..=to {
      if hears_base(term.base, said, start, end) and hears_exponent(exponent, said, end, to) {
        begins_term(said, start) and start < to <= said.size
      }
    } by {
      terms_begin(exponent, said, end + 1, to)
    }
  }
}

proof fn base_begins(base: Base, said: [Phrase], from: Int, to: Int) {
  claim if hears_base(base, said, from, to) { begins_term(said, from) and from < to <= said.size }

  match base {
    :symbol(_) => {}
    :bracket(inside) | :root(_, inside) => terms_begin(inside, said, from + 1, to)
    :fraction(top, bottom) => {
      prove every over in from..to {
        if hears_terms(bottom, said, over + 1, to) { to <= said.size }
      } by {
        terms_begin(bottom, said, over + 1, to)
      }
    }
  }
}

// ## However a piece is heard, its count of spare "over"s is never negative

proof fn terms_spare(terms: [Term], said: [Phrase], from: Int, to: Int) {
  claim if hears_terms(terms, said, from, to) { spare_between(said, from, to) >= 0 }

  if terms.size > 0 {
    prove every end in from..=to {
      if hears_term(terms[0], said, from, end) and hears_terms(terms[1..], said, end, to) {
        spare_between(said, from, to) >= 0
      }
    } by {
      term_spare(terms[0], said, from, end)
      terms_spare(terms[1..], said, end, to)
    }
  }
}

proof fn term_spare(term: Term, said: [Phrase], from: Int, to: Int) {
  claim if hears_term(term, said, from, to) { spare_between(said, from, to) >= 0 }

  spec start = from + Int(term.operator is not none)
  base_spare(term.base, said, start, to)
  if term.exponent is some(exponent) {
    prove every end in start..=to {
      if hears_base(term.base, said, start, end) and hears_exponent(exponent, said, end, to) {
        spare_between(said, start, to) >= 0
      }
    } by {
      base_spare(term.base, said, start, end)
    }
  }
}

proof fn exponent_spare(exponent: Row, said: [Phrase], from: Int, to: Int) {
  claim if hears_exponent(exponent, said, from, to) { spare_between(said, from, to) >= 0 }

  group_spare(exponent, :power, said, from + 1, to)
}

proof fn group_spare(inside: Row, group: Group, said: [Phrase], from: Int, to: Int) {
  claim if hears_group(inside, group, said, from, to) {
    spare_between(said, from, to) >= Int(begins_plain(said, from))
  }

  // The inside ends before its closing word, or at `to` if that is left out.
  enclosed_spare(inside, said, from, to - 1)
  enclosed_spare(inside, said, from, to)
}

proof fn base_spare(base: Base, said: [Phrase], from: Int, to: Int) {
  claim if hears_base(base, said, from, to) { spare_between(said, from, to) >= 0 }

  match base {
    :symbol(_) => {}
    :bracket(inside) => group_spare(inside, :bracket, said, from + 1, to)
    :root(_, inside) => group_spare(inside, :root, said, from + 1, to)
    :fraction(top, bottom) => {
      prove every over in from..to {
        if is_at(said, over, :over)
            and hears_terms(top, said, from, over)
            and hears_terms(bottom, said, over + 1, to) {
          spare_between(said, from, to) >= 1
        }
      } by {
        terms_spare(top, said, from, over)
        terms_spare(bottom, said, over + 1, to)
      }

      prove every over in from..to {
        if is_at(said, over, :over)
            and is_at(said, from, :open_fraction)
            and hears_terms(top, said, from + 1, over)
            and hears_group(bottom, :fraction, said, over + 1, to) {
          spare_between(said, from, to) >= 0
        }
      } by {
        terms_spare(top, said, from + 1, over)
      }
    }
  }
}

proof fn enclosed_spare(row: Row, said: [Phrase], from: Int, to: Int) {
  claim if hears_terms(row, said, from, to) and is_boundary(said, to) {
    spare_between(said, from, to) >= Int(begins_plain(said, from))
  }

  terms_spare(row, said, from, to)
  if begins_plain(said, from) { plain_terms(row, said, from, to) }
}
