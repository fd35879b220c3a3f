// What --depth promises, for proofs. These count the groups that a listener hears begin, so unlike
// a formula's nesting they leave out "squared", "cubed" and a plain "a over b".
import ./formula { Base, Formula, Row, Term, lone_base }
import ./phrases { Phrase, is_plain_fraction, power_word }

// Whether the phrases of a full script never have more than `room` groups open at once.
pub spec fn stays_within(full: [Phrase], room: Int) -> Bool {
  decreases full.size

  first = full.first() else return true
  match first {
    :open_bracket | :open_fraction | :open_root(_) | :open_power => {
      room >= 1 and stays_within(full[1..], room - 1)
    }
    :close(_) => stays_within(full[1..], room + 1)
    else => stays_within(full[1..], room)
  }
}

// ## The same, of a tree. proofs/open_groups.stet shows that the two always agree.

pub spec fn formula_fits(formula: Formula, room: Int) -> Bool {
  enclosed_fits(formula.first, room)
    and every comparison in formula.rest { enclosed_fits(comparison.side, room) }
}

pub spec fn enclosed_fits(row: [Term], room: Int) -> Bool {
  is_plain_fraction(row) or row_fits(row, room)
}

pub spec fn row_fits(row: [Term], room: Int) -> Bool {
  every term in row { term_fits(term, room) }
}

pub spec fn term_fits(term: Term, room: Int) -> Bool {
  base_fits(term.base, room)
    and if term.exponent is some(exponent) and power_word(exponent) is none {
      room >= 1 and row_fits(exponent, room - 1)
    }
}

pub spec fn base_fits(base: Base, room: Int) -> Bool {
  match base {
    :symbol(_) => true
    :bracket(inside) => room >= 1 and enclosed_fits(inside, room - 1)
    :fraction(top, bottom) => room >= 1 and row_fits(top, room - 1) and row_fits(bottom, room - 1)
    :root(_, inside) => room >= 1 and row_fits(inside, room - 1)
  }
}

// ## Whether each name in a piece is needed
// A name is needed if no more groups may be opened where it stands, and its part would open one.

pub spec fn formula_needs_its_names(formula: Formula, room: Int, parts: [Row]) -> Bool {
  row_needs_its_names(formula.first, room, parts)
    and every comparison in formula.rest { row_needs_its_names(comparison.side, room, parts) }
}

pub spec fn row_needs_its_names(row: [Term], room: Int, parts: [Row]) -> Bool {
  every term in row { term_needs_its_names(term, room, parts) }
}

pub spec fn term_needs_its_names(term: Term, room: Int, parts: [Row]) -> Bool {
  in_base = match term.base {
    :symbol(symbol) => symbol is not :part(_)
    :bracket(inside) => inside_needs_its_names(inside, room - 1, parts, true)
    :fraction(top, bottom) => {
      inside_needs_its_names(top, room - 1, parts, false)
        and inside_needs_its_names(bottom, room - 1, parts, false)
    }
    :root(_, inside) => inside_needs_its_names(inside, room - 1, parts, false)
  }

  in_base
    and if term.exponent is some(exponent) {
      inside_needs_its_names(exponent, room - 1, parts, false)
    }
}

pub spec fn inside_needs_its_names(row: [Term], room: Int, parts: [Row], is_bracket: Bool) -> Bool {
  some(:symbol(:part(number))) = lone_base(row) else return row_needs_its_names(row, room, parts)
  if room > 0 or not (1 <= number <= parts.size) { return false }
  not if is_bracket { enclosed_fits(parts[number - 1], 0) } else { row_fits(parts[number - 1], 0) }
}
