// Gives names to the deep parts of a formula.
part of outline

type Namer { depth: Depth, parts: List<Row> = [] }
  claim every part in @parts { groups.row_fits(part, @depth) }

pub fn name_deep_parts(formula: Formula, depth: Depth) -> Outline {
  claim if formula.names_only(0) { stands_for(result, formula) and result.is_in_order() }
  claim if formula.nests_within(max_nesting) { result.is_shallow() }
  claim result.fits(depth)
  claim if formula.names_only(0) {
    result.needs_its_names(depth) and result.uses_each_part_once()
  }

  var namer = Namer { depth }
  named = namer.formula(formula)
  Outline { parts: take namer.parts, formula: named }
}

pub fn name_shared_parts(formulas: [Formula], depth: Depth) -> SharedOutline {
  spec are_typable = every formula in formulas { formula.is_typable() }
  claim if are_typable { result.is_outline_of(formulas) and result.fits(depth) }

  var namer = Namer { depth }, named = List<Formula>()
  for at, formula in formulas {
    invariant named.size == at and namer.depth == depth
    invariant if are_typable { are_in_order(namer.parts) and are_shallow(namer.parts) }
    invariant if are_typable {
      every done in named { done.nests_within(max_nesting) }
    }

    invariant every later: List<Row> {
      if are_typable and extends(later, namer.parts) {
        every i in 0..at {
          formula_outlined_as(formulas[i], named[i], later) and named[i].names_only(later.size)
        }
      }
    }

    invariant every number: Int {
      if are_typable {
        formulas_uses(named, number) == uses_owed(namer.parts, number)
      }
    }

    named.push(namer.formula(formula))
  }

  SharedOutline { parts: take namer.parts, formulas: named }
}

// This and the three functions below follow the tree down, and each has three kinds of claim:
// - `continues` or `has_named` is what they all keep true of the parts.
// - `fits` keeps the result within the depth. Its opposite shows that a part needed its name.
// - The claim on `later` says that putting the parts back gives what was typed, and that no name is
//   needless, whatever parts are added afterward.
// The last two cannot be shared, since each level of the tree has its own spec functions for them.
fn Namer.formula(edit self, formula: Formula) -> Formula {
  claim @continues(old self, formula.names_only(0), formula.nests_within(max_nesting))
  claim groups.formula_fits(result, @depth)
  claim if formula.nests_within(max_nesting) { result.nests_within(max_nesting) }
  claim every number: Int {
    if formula.names_only(0) { formula_uses(result, number) == @uses_due(old self, number) }
  }

  claim every later: List<Row> {
    if formula.names_only(0) and extends(later, @parts) {
      formula_outlined_as(formula, result, later)
        and result.names_only(later.size)
        and groups.formula_needs_its_names(result, @depth, later)
    }
  }

  first = @row(formula.first, @depth)
  var rest = List<Comparison>()
  for at, comparison in formula.rest {
    invariant rest.size == at
    invariant every later: List<Row> {
      if formula.names_only(0) and extends(later, @parts) {
        row_outlined_as(formula.first, first, later)
          and row_names_only(first, later.size)
          and (every done in rest { row_names_only(done.side, later.size) })
          and every i in 0..at { comparison_outlined_as(formula.rest[i], rest[i], later) }
      }
    }

    invariant every later: List<Row> {
      if formula.names_only(0) and extends(later, @parts) {
        groups.row_needs_its_names(first, @depth, later)
          and (every done in rest { groups.row_needs_its_names(done.side, @depth, later) })
      }
    }

    rest.push(Comparison { relation: comparison.relation, side: @row(comparison.side, @depth) })
  }

  Formula { first, rest }
}

fn opens_group(term: Term) -> Bool {
  term.base is not :symbol(_) or (term.exponent is some(exponent) and power_word(exponent) is none)
}

// `room` is how many more groups may be opened.
fn Namer.row(edit self, row: Row, room: Int) -> Row {
  claim @has_named(row, result, old self)
  claim if room > 0 { groups.row_fits(result, room) }
  claim if row.any(opens_group) { not groups.row_fits(result, 0) }
  claim every later: List<Row> {
    if row_names_only(row, 0) and extends(later, @parts) {
      row_outlined_as(row, result, later) and groups.row_needs_its_names(result, room, later)
    }
  }

  var terms = List<Term>()
  for at, term in row {
    invariant terms.size == at and @has_named(row[..at], terms, old self)
    invariant every later: List<Row> {
      if row_names_only(row, 0) and extends(later, @parts) {
        every i in 0..at { term_outlined_as(row[i], terms[i], later) }
          and groups.row_needs_its_names(terms, room, later)
      }
    }

    terms.push(@term(term, room))
  }

  // So the Row's own test cannot stop the program here.
  prove formula.is_row(terms)
  terms
}

fn Namer.term(edit self, term: Term, room: Int) -> Term {
  claim @has_named([term], [result], old self)
  claim if room > 0 { groups.term_fits(result, room) }
  claim if opens_group(term) { not groups.term_fits(result, 0) }
  claim every later: List<Row> {
    if term_names_only(term, 0) and extends(later, @parts) {
      term_outlined_as(term, result, later) and groups.term_needs_its_names(result, room, later)
    }
  }

  // So a row of named terms still keeps the rules of a Row.
  claim has_same_place(result, term) and gains_no_number(result, term)

  base: Base = match term.base {
    :symbol(symbol) => :symbol(symbol)
    :bracket(inside) => :bracket(@inside(inside, room - 1, is_bracket: true))
    :fraction(top, bottom) => :fraction(@inside(top, room - 1), @inside(bottom, room - 1))
    :root(index, inside) => :root(index, @inside(inside, room - 1))
  }

  exponent = term.exponent else return Term { operator: term.operator, base }
  Term { operator: term.operator, base, exponent: @inside(exponent, room - 1) }
}

// Names the inside of a group, which becomes a part if it would open a group and there is no room.
fn Namer.inside(edit self, row: Row, room: Int, is_bracket: Bool = false) -> Row {
  claim @has_named(row, result, old self)
  claim groups.row_fits(result, room) or (is_bracket and is_plain_fraction(result))
  claim every later: List<Row> {
    if row_names_only(row, 0) and extends(later, @parts) {
      inside_outlined_as(row, result, later)
        and groups.inside_needs_its_names(result, room, later, is_bracket)
    }
  }

  // So naming makes no "squared" or "cubed", and no half of a mixed number.
  claim if power_word(row) is none { power_word(result) is none }
  claim if lone_base(result) is some(:symbol(:number(_))) { result == row }

  // `term` knows only that this row is one level shallower than the term around it.
  claim if row_nests_within(row, max_nesting - 1) and are_shallow(old @parts) {
    are_shallow(@parts)
  }

  proof if row_nests_within(row, max_nesting - 1) {
    formula.row_needs_no_more_room(row, max_nesting)
  }

  if room > 0 or not row.any(opens_group) { return @row(row, room) }

  // The parts within this one get their numbers first, and so are explained first.
  part = @row(row, @depth)

  // In a bracket, a plain "a over b" opens no group.
  if is_bracket and is_plain_fraction(part) { return part }
  @parts.push(part)
  row_of(:symbol(:part(@parts.size)))
}

// ## What every step of naming keeps true, for proofs

// Whether this namer got from `earlier` to where it is by turning the terms `typed` into `named`.
spec fn Namer.has_named(self, typed: [Term], named: [Term], earlier: Namer) -> Bool {
  is_nameless = row_names_only(typed, 0)
  is_left_alone = if not typed.any(opens_group) { named == typed and @parts == earlier.parts }
  is_no_deeper = every limit: Size {
    if row_nests_within(typed, limit) { row_nests_within(named, limit) }
  }

  uses_new_parts_once = every number: Int { row_uses(named, number) == @uses_due(earlier, number) }
  names_known_parts = every later: List<Row> {
    if extends(later, @parts) { row_names_only(named, later.size) }
  }

  @continues(earlier, is_nameless, row_nests_within(typed, max_nesting))
    and is_left_alone
    and is_no_deeper
    and if is_nameless { uses_new_parts_once and names_known_parts }
}

// Whether parts were only added since `earlier`. If what was named had no names already, they are
// in order and use only names that are needed. If it was shallow enough to read, so are they.
spec fn Namer.continues(self, earlier: Namer, was_nameless: Bool, was_shallow: Bool) -> Bool {
  extends(@parts, earlier.parts)
    and (if was_nameless and are_in_order(earlier.parts) { are_in_order(@parts) })
    and (if was_shallow and are_shallow(earlier.parts) { are_shallow(@parts) })
    and every later: List<Row> {
      if was_nameless and extends(later, @parts) {
        parts_need_names(later, earlier.parts.size, @parts.size, @depth)
      }
    }
}

// How often the piece that was named since `earlier` has to use a part, for it to be used once.
spec fn Namer.uses_due(self, earlier: Namer, number: Int) -> Int {
  uses_owed(@parts, number) - uses_owed(earlier.parts, number)
}

// This is 1 for a part that has been named, until another part uses it.
spec fn uses_owed(parts: [Row], number: Int) -> Int {
  Int(1 <= number <= parts.size) - parts_uses(parts, number)
}

// Whether `named` can be half of a mixed number only if `original` can.
spec fn gains_no_number(named: Term, original: Term) -> Bool {
  (if named.is_number() { original.is_number() })
    and if named.base.is_fraction_of_numbers() { original.base.is_fraction_of_numbers() }
}

// A piece keeps its meaning as more parts are named, so the Namer claims it for every longer list.
spec fn extends(later: [Row], earlier: [Row]) -> Bool {
  earlier.size <= later.size and later[..earlier.size] == earlier
}
