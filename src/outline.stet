// Gives names to the deep parts of a formula, and puts the parts back in place of their names.
import ./formula {
  Base, Comparison, Formula, Row, Term, lone_base, max_nesting, room_inside, row_of, row_names_only,
  row_nests_within, term_nests_within, term_names_only,
}
import ./groups
import ./phrases { is_plain_fraction, power_word }

// Part 1 is `parts[0]`. A name stands for the whole inside of a group, so it needs no brackets.
pub data Outline { parts: List<Row>, formula: Formula }

// The formulas on one line of a worksheet, which share one list of parts.
pub data SharedOutline { parts: List<Row>, formulas: List<Formula> }

// How many groups a listener is asked to keep open at once.
pub type Depth = Int where it >= 1

pub table Misuse | message: Str {
  unexplained    | "is used before it is explained"
  not_alone      | "has to be all that is inside its group"
  not_used_once  | "has to be used once"
  mixed_number   | "makes a mixed number, which can be heard in two ways: use the script for (2 + 1/2) or 2*frac(1, 2)"
}

pub data MisusedPart { number: Int, misuse: Misuse }

type Namer { depth: Depth, parts: List<Row> = [] }
  claim every part in @parts { groups.row_fits(part, @depth) }

pub fn name_deep_parts(formula: Formula, depth: Depth) -> Outline {
  claim if formula.names_only(0) { stands_for(result, formula) and result.is_in_order() }
  claim if formula.nests_within(max_nesting) { result.is_shallow() }
  claim result.fits(depth)
  claim if formula.names_only(0) {
    result.needs_its_names(depth) and result.uses_each_part_once()
  }

  var namer = Namer { depth }
  named = namer.formula(formula)
  Outline { parts: take namer.parts, formula: named }
}

pub fn name_shared_parts(formulas: [Formula], depth: Depth) -> SharedOutline {
  spec are_typable = every formula in formulas { formula.is_typable() }
  claim if are_typable { result.is_outline_of(formulas) and result.fits(depth) }

  var namer = Namer { depth }, named = List<Formula>()
  for at, formula in formulas {
    invariant named.size == at and namer.depth == depth
    invariant if are_typable { are_in_order(namer.parts) and are_shallow(namer.parts) }
    invariant if are_typable {
      every done in named { done.nests_within(max_nesting) }
    }

    invariant every later: List<Row> {
      if are_typable and extends(later, namer.parts) {
        every i in 0..at {
          formula_outlined_as(formulas[i], named[i], later) and named[i].names_only(later.size)
        }
      }
    }

    invariant every number: Int {
      if are_typable {
        formulas_uses(named, number) == uses_owed(namer.parts, number)
      }
    }

    named.push(namer.formula(formula))
  }

  SharedOutline { parts: take namer.parts, formulas: named }
}

fn Namer.formula(edit self, formula: Formula) -> Formula {
  claim extends(@parts, old @parts)
  claim groups.formula_fits(result, @depth)
  claim if formula.names_only(0) and are_in_order(old @parts) { are_in_order(@parts) }
  claim if formula.nests_within(max_nesting) and are_shallow(old @parts) {
    result.nests_within(max_nesting) and are_shallow(@parts)
  }

  claim every number: Int {
    if formula.names_only(0) {
      formula_uses(result, number) == uses_owed(@parts, number) - uses_owed(old @parts, number)
    }
  }

  claim every later: List<Row> {
    if formula.names_only(0) and extends(later, @parts) {
      formula_outlined_as(formula, result, later)
        and result.names_only(later.size)
        and groups.formula_needs_its_names(result, @depth, later)
        and parts_need_names(later, old @parts.size, @parts.size, @depth)
    }
  }

  first = @row(formula.first, @depth)
  var rest = List<Comparison>()
  for at, comparison in formula.rest {
    invariant rest.size == at and extends(@parts, old @parts)
    invariant every later: List<Row> {
      if formula.names_only(0) and extends(later, @parts) {
        row_outlined_as(formula.first, first, later)
          and row_names_only(first, later.size)
          and (every done in rest { row_names_only(done.side, later.size) })
          and every i in 0..at { comparison_outlined_as(formula.rest[i], rest[i], later) }
      }
    }

    invariant every later: List<Row> {
      if formula.names_only(0) and extends(later, @parts) {
        groups.row_needs_its_names(first, @depth, later)
          and (every done in rest { groups.row_needs_its_names(done.side, @depth, later) })
          and parts_need_names(later, old @parts.size, @parts.size, @depth)
      }
    }

    rest.push(Comparison { relation: comparison.relation, side: @row(comparison.side, @depth) })
  }

  Formula { first, rest }
}

fn opens_group(term: Term) -> Bool {
  term.base is not :symbol(_) or (term.exponent is some(exponent) and power_word(exponent) is none)
}

// `room` is how many more groups may be opened.
fn Namer.row(edit self, row: Row, room: Int) -> Row {
  claim extends(@parts, old @parts)
  claim if room > 0 { groups.row_fits(result, room) }
  claim if row.any(opens_group) { not groups.row_fits(result, 0) }
  claim if not row.any(opens_group) { result == row and @parts == old @parts }
  claim if row_names_only(row, 0) and are_in_order(old @parts) { are_in_order(@parts) }
  claim every limit: Size {
    if row_nests_within(row, limit) { row_nests_within(result, limit) }
  }

  claim if row_nests_within(row, max_nesting) and are_shallow(old @parts) { are_shallow(@parts) }
  claim every number: Int {
    if row_names_only(row, 0) {
      row_uses(result, number) == uses_owed(@parts, number) - uses_owed(old @parts, number)
    }
  }

  claim every later: List<Row> {
    if row_names_only(row, 0) and extends(later, @parts) {
      row_outlined_as(row, result, later)
        and row_names_only(result, later.size)
        and groups.row_needs_its_names(result, room, later)
        and parts_need_names(later, old @parts.size, @parts.size, @depth)
    }
  }

  var terms = List<Term>()
  for at, term in row {
    invariant terms.size == at and extends(@parts, old @parts)

    invariant every later: List<Row> {
      if row_names_only(row, 0) and extends(later, @parts) {
        every i in 0..at { term_outlined_as(row[i], terms[i], later) }
          and row_names_only(terms, later.size)
          and groups.row_needs_its_names(terms, room, later)
          and parts_need_names(later, old @parts.size, @parts.size, @depth)
      }
    }

    terms.push(@term(term, room))
  }

  // So the Row's own test cannot stop the program here.
  prove formula.is_row(terms)
  terms
}

fn Namer.term(edit self, term: Term, room: Int) -> Term {
  claim has_same_place(result, term) and gains_no_number(result, term)
  claim extends(@parts, old @parts)
  claim if room > 0 { groups.term_fits(result, room) }
  claim if opens_group(term) { not groups.term_fits(result, 0) }
  claim if not opens_group(term) { result == term and @parts == old @parts }
  claim if term_names_only(term, 0) and are_in_order(old @parts) { are_in_order(@parts) }
  claim every limit: Size {
    if term_nests_within(term, limit) { term_nests_within(result, limit) }
  }

  claim if term_nests_within(term, max_nesting) and are_shallow(old @parts) { are_shallow(@parts) }
  claim every number: Int {
    if term_names_only(term, 0) {
      term_uses(result, number) == uses_owed(@parts, number) - uses_owed(old @parts, number)
    }
  }

  claim every later: List<Row> {
    if term_names_only(term, 0) and extends(later, @parts) {
      term_outlined_as(term, result, later)
        and term_names_only(result, later.size)
        and groups.term_needs_its_names(result, room, later)
        and parts_need_names(later, old @parts.size, @parts.size, @depth)
    }
  }

  base: Base = match term.base {
    :symbol(symbol) => :symbol(symbol)
    :bracket(inside) => :bracket(@inside(inside, room - 1, is_bracket: true))
    :fraction(top, bottom) => :fraction(@inside(top, room - 1), @inside(bottom, room - 1))
    :root(index, inside) => :root(index, @inside(inside, room - 1))
  }

  exponent = term.exponent else return Term { operator: term.operator, base }
  Term { operator: term.operator, base, exponent: @inside(exponent, room - 1) }
}

fn Namer.inside(edit self, row: Row, room: Int, is_bracket: Bool = false) -> Row {
  claim extends(@parts, old @parts)
  claim if power_word(row) is none { power_word(result) is none }
  claim if lone_base(result) is some(:symbol(:number(_))) { result == row }
  claim groups.row_fits(result, room) or (is_bracket and is_plain_fraction(result))
  claim if not row.any(opens_group) { result == row and @parts == old @parts }
  claim if row_names_only(row, 0) and are_in_order(old @parts) { are_in_order(@parts) }
  claim every limit: Size {
    if row_nests_within(row, limit) { row_nests_within(result, limit) }
  }

  claim if row_nests_within(row, max_nesting - 1) and are_shallow(old @parts) {
    are_shallow(@parts)
  }

  claim every number: Int {
    if row_names_only(row, 0) {
      row_uses(result, number) == uses_owed(@parts, number) - uses_owed(old @parts, number)
    }
  }

  claim every later: List<Row> {
    if row_names_only(row, 0) and extends(later, @parts) {
      inside_outlined_as(row, result, later)
        and row_names_only(result, later.size)
        and groups.inside_needs_its_names(result, room, later, is_bracket)
        and parts_need_names(later, old @parts.size, @parts.size, @depth)
    }
  }

  proof if row_nests_within(row, max_nesting - 1) {
    formula.row_needs_no_more_room(row, max_nesting)
  }

  if room > 0 or not row.any(opens_group) { return @row(row, room) }

  // The parts within this one get their numbers first, and so are explained first.
  part = @row(row, @depth)

  // In a bracket, a plain "a over b" opens no group.
  if is_bracket and is_plain_fraction(part) { return part }
  @parts.push(part)
  row_of(:symbol(:part(@parts.size)))
}

pub fn assemble(named: Formula, parts: [Row]) -> Formula {
  claim every original: Formula {
    if formula_outlined_as(original, named, parts) and original.nests_within(max_nesting) {
      succeeds and result == original
    }
  }

  first = fill_row(named.first, parts, max_nesting)
  var rest = List<Comparison>()
  for comparison in named.rest {
    side = fill_row(comparison.side, parts, max_nesting)
    rest.push(Comparison { relation: comparison.relation, side })
  }

  Formula { first, rest }
}

fn fill_row(row: Row, explained: [Row], room: Size) -> Row {
  claim every original: Row {
    if row_outlined_as(original, row, explained) and row_nests_within(original, room) {
      succeeds and result == original
    }
  }

  var terms = List<Term>()
  for at, term in row {
    invariant every original: Row {
      if row_outlined_as(original, row, explained) and row_nests_within(original, room) {
        terms == original[..at]
      }
    }

    invariant terms.size == at and every i in 0..at { has_same_place(terms[i], row[i]) }
    invariant every i in 1..at { not formula.is_mixed_number(terms[i - 1], terms[i]) }

    filled = fill_term(term, explained, room)
    if terms.last() is some(previous) and formula.is_mixed_number(previous, filled) {
      fail MisusedPart { number: first_part(term.base), misuse: :mixed_number }
    }

    terms.push(filled)
  }

  // So the Row's own test cannot stop the program here.
  prove formula.is_row(terms)
  terms
}

// A row holds no mixed number until its parts are put back, so such a fraction has a named side.
fn first_part(fraction: Base) -> Int {
  :fraction(top, bottom) = fraction else panic("a mixed number ends in a fraction")
  part_named(top) else part_named(bottom) else panic("a part made the mixed number")
}

fn part_named(row: [Term]) -> Int? {
  some(:symbol(:part(number))) = lone_base(row) else return none
  number
}

fn fill_term(term: Term, explained: [Row], room: Size) -> Term {
  claim if succeeds { has_same_place(result, term) }
  claim every original: Term {
    if term_outlined_as(original, term, explained) and term_nests_within(original, room) {
      succeeds and result == original
    }
  }

  base: Base = match term.base {
    :symbol(:part(number)) => fail MisusedPart { number, misuse: :not_alone }
    :symbol(symbol) => :symbol(symbol)
    :bracket(inside) => :bracket(fill_inside(inside, explained, room))
    :fraction(top, bottom) =>
      :fraction(fill_inside(top, explained, room), fill_inside(bottom, explained, room))
    :root(index, inside) => :root(index, fill_inside(inside, explained, room))
  }

  exponent = term.exponent else return Term { operator: term.operator, base }
  Term { operator: term.operator, base, exponent: fill_inside(exponent, explained, room) }
}

fn fill_inside(row: Row, explained: [Row], room: Size) -> Row {
  claim every original: Row {
    if inside_outlined_as(original, row, explained) and row_nests_within(original, room - 1) {
      succeeds and result == original
    }
  }

  left = room_inside(room)
  number = part_named(row) else return fill_row(row, explained, left)
  if not (1 <= number <= explained.size) { fail MisusedPart { number, misuse: :unexplained } }
  fill_row(explained[number - 1], explained[..number - 1], left)
}

// ## What an outline means

// Each part names only the ones before it, and the formula names only parts that there are.
pub spec fn Outline.is_in_order(self) -> Bool {
  are_in_order(@parts) and @formula.names_only(@parts.size)
}

// No sentence has more than `depth` groups open at once.
pub spec fn Outline.fits(self, depth: Int) -> Bool {
  groups.formula_fits(@formula, depth)
    and every part in @parts { groups.enclosed_fits(part, depth) }
}

// No part could be said in place of its name without opening more than `depth` groups.
pub spec fn Outline.needs_its_names(self, depth: Int) -> Bool {
  groups.formula_needs_its_names(@formula, depth, @parts)
    and parts_need_names(@parts, 0, @parts.size, depth)
}

spec fn parts_need_names(parts: [Row], from: Int, to: Int, depth: Int) -> Bool {
  every i, part in parts {
    if from <= i < to { groups.row_needs_its_names(part, depth, parts) }
  }
}

// No sentence is nested more deeply than the reader allows.
pub spec fn Outline.is_shallow(self) -> Bool {
  are_shallow(@parts) and @formula.nests_within(max_nesting)
}

pub spec fn are_shallow(parts: [Row]) -> Bool {
  every part in parts { row_nests_within(part, max_nesting) }
}

pub spec fn are_in_order(parts: [Row]) -> Bool {
  every i, part in parts { row_names_only(part, i) }
}

pub spec fn Outline.uses_each_part_once(self) -> Bool {
  every number in 1..=@parts.size {
    parts_uses(@parts, number) + formula_uses(@formula, number) == 1
  }
}

// Whether putting the parts back gives the originals. Each part names only the ones before it, and
// is used once among all the formulas, and no sentence is nested more deeply than the reader
// allows.
pub spec fn SharedOutline.is_outline_of(self, originals: [Formula]) -> Bool {
  @formulas.size == originals.size
    and are_in_order(@parts)
    and are_shallow(@parts)
    and (every i, named in @formulas {
      formula_outlined_as(originals[i], named, @parts)
        and originals[i].nests_within(max_nesting)
        and named.names_only(@parts.size)
        and named.nests_within(max_nesting)
    })
    and every number in 1..=@parts.size {
      parts_uses(@parts, number) + formulas_uses(@formulas, number) == 1
    }
}

pub spec fn SharedOutline.fits(self, depth: Int) -> Bool {
  (every formula in @formulas { groups.formula_fits(formula, depth) })
    and every part in @parts { groups.enclosed_fits(part, depth) }
}

// This is 1 for a part that has been named, until another part uses it.
spec fn uses_owed(parts: [Row], number: Int) -> Int {
  Int(1 <= number <= parts.size) - parts_uses(parts, number)
}

pub spec fn parts_uses(parts: [Row], number: Int) -> Int {
  parts.sum(part => row_uses(part, number))
}

pub spec fn formulas_uses(formulas: [Formula], number: Int) -> Int {
  formulas.sum(formula => formula_uses(formula, number))
}

pub spec fn formula_uses(formula: Formula, number: Int) -> Int {
  row_uses(formula.first, number) + comparisons_uses(formula.rest, number)
}

pub spec fn comparisons_uses(comparisons: [Comparison], number: Int) -> Int {
  comparisons.sum(comparison => row_uses(comparison.side, number))
}

pub spec fn row_uses(row: [Term], number: Int) -> Int { row.sum(term => term_uses(term, number)) }

pub spec fn term_uses(term: Term, number: Int) -> Int {
  base_uses(term.base, number)
    + if term.exponent is some(exponent) { row_uses(exponent, number) } else { 0 }
}

pub spec fn base_uses(base: Base, number: Int) -> Int {
  match base {
    :symbol(symbol) => Int(symbol is :part(used) and used == number)
    :bracket(inside) | :root(_, inside) => row_uses(inside, number)
    :fraction(top, bottom) => row_uses(top, number) + row_uses(bottom, number)
  }
}

pub spec fn stands_for(outline: Outline, original: Formula) -> Bool {
  formula_outlined_as(original, outline.formula, outline.parts)
}

pub spec fn formula_outlined_as(original: Formula, named: Formula, parts: [Row]) -> Bool {
  row_outlined_as(original.first, named.first, parts)
    and named.rest.size == original.rest.size
    and every i in 0..original.rest.size {
      comparison_outlined_as(original.rest[i], named.rest[i], parts)
    }
}

spec fn comparison_outlined_as(original: Comparison, named: Comparison, parts: [Row]) -> Bool {
  named.relation == original.relation and row_outlined_as(original.side, named.side, parts)
}

spec fn row_outlined_as(original: Row, named: Row, parts: [Row]) -> Bool {
  decreases (row_weight(original), 0)

  named.size == original.size
    and every i, term in original { term_outlined_as(term, named[i], parts) }
}

spec fn term_outlined_as(original: Term, named: Term, parts: [Row]) -> Bool {
  decreases term_weight(original)

  if named.operator != original.operator { return false }
  if not base_outlined_as(original.base, named.base, parts) { return false }
  exponent = original.exponent else return named.exponent is none
  named.exponent is some(row) and inside_outlined_as(exponent, row, parts)
}

spec fn base_outlined_as(original: Base, named: Base, parts: [Row]) -> Bool {
  decreases base_weight(original)

  match original {
    :symbol(symbol) => symbol is not :part(_) and named == original
    :bracket(inside) => named is :bracket(row) and inside_outlined_as(inside, row, parts)
    :fraction(top, bottom) => {
      named is :fraction(above, below)
        and inside_outlined_as(top, above, parts)
        and inside_outlined_as(bottom, below, parts)
    }
    :root(index, inside) => {
      named is :root(same, row) and same == index and inside_outlined_as(inside, row, parts)
    }
  }
}

spec fn inside_outlined_as(original: Row, named: Row, parts: [Row]) -> Bool {
  decreases (row_weight(original), 1)

  if lone_base(named) is some(:symbol(:part(number))) {
    1 <= number <= parts.size and row_outlined_as(original, parts[number - 1], parts[..number - 1])
  } else {
    row_outlined_as(original, named, parts)
  }
}

// Whether two terms can stand in the same places of a row.
spec fn has_same_place(one: Term, other: Term) -> Bool {
  one.operator == other.operator
    and (one.base is :symbol(:number(_))) == (other.base is :symbol(:number(_)))
}

// Whether `named` can be half of a mixed number only if `original` can.
spec fn gains_no_number(named: Term, original: Term) -> Bool {
  (if named.is_number() { original.is_number() })
    and if named.base.is_fraction_of_numbers() { original.base.is_fraction_of_numbers() }
}

// A piece keeps its meaning as more parts are named, so the Namer claims it for every longer list.
spec fn extends(later: [Row], earlier: [Row]) -> Bool {
  earlier.size <= later.size and later[..earlier.size] == earlier
}

// The weights count a tree's nodes, and only serve to show that the recursion above ends.
spec fn row_weight(row: [Term]) -> Int {
  claim result >= 1

  1 + row.sum(term => term_weight(term))
}

spec fn term_weight(term: Term) -> Int {
  claim result >= 1

  1
    + base_weight(term.base)
    + if term.exponent is some(exponent) { row_weight(exponent) } else { 0 }
}

spec fn base_weight(base: Base) -> Int {
  claim result >= 1

  match base {
    :symbol(_) => 1
    :bracket(inside) | :root(_, inside) => 1 + row_weight(inside)
    :fraction(top, bottom) => 1 + row_weight(top) + row_weight(bottom)
  }
}
