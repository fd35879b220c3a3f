// What an outline means, for proofs.
part of outline

// ## The rules of an outline
// Each is stated for a SharedOutline, and an Outline keeps it as one with a single formula does.

spec fn Outline.as_shared(self) -> SharedOutline {
  SharedOutline { parts: @parts, formulas: [@formula] }
}

pub spec fn Outline.is_in_order(self) -> Bool { @as_shared().is_in_order() }
pub spec fn Outline.is_shallow(self) -> Bool { @as_shared().is_shallow() }
pub spec fn Outline.fits(self, depth: Int) -> Bool { @as_shared().fits(depth) }
pub spec fn Outline.uses_each_part_once(self) -> Bool { @as_shared().uses_each_part_once() }

// Each part names only the ones before it, and the formulas name only parts that there are.
spec fn SharedOutline.is_in_order(self) -> Bool {
  are_in_order(@parts) and every formula in @formulas { formula.names_only(@parts.size) }
}

pub spec fn are_in_order(parts: [Row]) -> Bool {
  every i, part in parts { row_names_only(part, i) }
}

// No sentence is nested more deeply than the reader allows.
spec fn SharedOutline.is_shallow(self) -> Bool {
  are_shallow(@parts) and every formula in @formulas { formula.nests_within(max_nesting) }
}

pub spec fn are_shallow(parts: [Row]) -> Bool {
  every part in parts { row_nests_within(part, max_nesting) }
}

// No sentence has more than `depth` groups open at once.
pub spec fn SharedOutline.fits(self, depth: Int) -> Bool {
  (every formula in @formulas { groups.formula_fits(formula, depth) })
    and every part in @parts { groups.enclosed_fits(part, depth) }
}

spec fn SharedOutline.uses_each_part_once(self) -> Bool {
  every number in 1..=@parts.size {
    parts_uses(@parts, number) + formulas_uses(@formulas, number) == 1
  }
}

// Whether putting the parts back gives the originals, and the reader would accept the outline.
pub spec fn SharedOutline.is_outline_of(self, originals: [Formula]) -> Bool {
  @formulas.size == originals.size
    and @is_in_order()
    and @is_shallow()
    and @uses_each_part_once()
    and every i, named in @formulas {
      formula_outlined_as(originals[i], named, @parts) and originals[i].nests_within(max_nesting)
    }
}

// No part could be said in place of its name without opening more than `depth` groups. For a
// SharedOutline, this is only tested.
pub spec fn Outline.needs_its_names(self, depth: Int) -> Bool {
  groups.formula_needs_its_names(@formula, depth, @parts)
    and parts_need_names(@parts, 0, @parts.size, depth)
}

spec fn parts_need_names(parts: [Row], from: Int, to: Int, depth: Int) -> Bool {
  every i, part in parts {
    if from <= i < to { groups.row_needs_its_names(part, depth, parts) }
  }
}

// ## How often a part is used

pub spec fn parts_uses(parts: [Row], number: Int) -> Int {
  parts.sum(part => row_uses(part, number))
}

pub spec fn formulas_uses(formulas: [Formula], number: Int) -> Int {
  formulas.sum(formula => formula_uses(formula, number))
}

pub spec fn formula_uses(formula: Formula, number: Int) -> Int {
  row_uses(formula.first, number) + comparisons_uses(formula.rest, number)
}

pub spec fn comparisons_uses(comparisons: [Comparison], number: Int) -> Int {
  comparisons.sum(comparison => row_uses(comparison.side, number))
}

pub spec fn row_uses(row: [Term], number: Int) -> Int { row.sum(term => term_uses(term, number)) }

pub spec fn term_uses(term: Term, number: Int) -> Int {
  base_uses(term.base, number)
    + if term.exponent is some(exponent) { row_uses(exponent, number) } else { 0 }
}

pub spec fn base_uses(base: Base, number: Int) -> Int {
  match base {
    :symbol(symbol) => Int(symbol is :part(used) and used == number)
    :bracket(inside) | :root(_, inside) => row_uses(inside, number)
    :fraction(top, bottom) => row_uses(top, number) + row_uses(bottom, number)
  }
}

// ## Whether putting the parts back gives the original

pub spec fn stands_for(outline: Outline, original: Formula) -> Bool {
  formula_outlined_as(original, outline.formula, outline.parts)
}

pub spec fn formula_outlined_as(original: Formula, named: Formula, parts: [Row]) -> Bool {
  row_outlined_as(original.first, named.first, parts)
    and named.rest.size == original.rest.size
    and every i in 0..original.rest.size {
      comparison_outlined_as(original.rest[i], named.rest[i], parts)
    }
}

spec fn comparison_outlined_as(original: Comparison, named: Comparison, parts: [Row]) -> Bool {
  named.relation == original.relation and row_outlined_as(original.side, named.side, parts)
}

spec fn row_outlined_as(original: Row, named: Row, parts: [Row]) -> Bool {
  decreases (row_weight(original), 0)

  named.size == original.size
    and every i, term in original { term_outlined_as(term, named[i], parts) }
}

spec fn term_outlined_as(original: Term, named: Term, parts: [Row]) -> Bool {
  decreases term_weight(original)

  if named.operator != original.operator { return false }
  if not base_outlined_as(original.base, named.base, parts) { return false }
  exponent = original.exponent else return named.exponent is none
  named.exponent is some(row) and inside_outlined_as(exponent, row, parts)
}

spec fn base_outlined_as(original: Base, named: Base, parts: [Row]) -> Bool {
  decreases base_weight(original)

  match original {
    :symbol(symbol) => symbol is not :part(_) and named == original
    :bracket(inside) => named is :bracket(row) and inside_outlined_as(inside, row, parts)
    :fraction(top, bottom) => {
      named is :fraction(above, below)
        and inside_outlined_as(top, above, parts)
        and inside_outlined_as(bottom, below, parts)
    }
    :root(index, inside) => {
      named is :root(same, row) and same == index and inside_outlined_as(inside, row, parts)
    }
  }
}

spec fn inside_outlined_as(original: Row, named: Row, parts: [Row]) -> Bool {
  decreases (row_weight(original), 1)

  if lone_base(named) is some(:symbol(:part(number))) {
    1 <= number <= parts.size and row_outlined_as(original, parts[number - 1], parts[..number - 1])
  } else {
    row_outlined_as(original, named, parts)
  }
}

// The weights count a tree's nodes, and only serve to show that the recursion above ends.
spec fn row_weight(row: [Term]) -> Int {
  claim result >= 1

  1 + row.sum(term => term_weight(term))
}

spec fn term_weight(term: Term) -> Int {
  claim result >= 1

  1
    + base_weight(term.base)
    + if term.exponent is some(exponent) { row_weight(exponent) } else { 0 }
}

spec fn base_weight(base: Base) -> Int {
  claim result >= 1

  match base {
    :symbol(_) => 1
    :bracket(inside) | :root(_, inside) => 1 + row_weight(inside)
    :fraction(top, bottom) => 1 + row_weight(top) + row_weight(bottom)
  }
}

// ## What naming and assembling both keep

// Whether two terms can stand in the same places of a row.
spec fn has_same_place(one: Term, other: Term) -> Bool {
  one.operator == other.operator
    and (one.base is :symbol(:number(_))) == (other.base is :symbol(:number(_)))
}
