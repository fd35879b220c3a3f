// The formula tree. It records what a sighted child would see on the page, so `ab`, `a*b` and
// `(a)b` are three different formulas, and nothing is ever simplified.

// The code that walks a tree is recursive, so input that would exhaust the stack is refused.
pub const max_nesting = 1000

// Returns the levels that are left inside a group. Proofs can follow this count, unlike
// `max_depth`.
pub fn room_inside(room: Size) -> Size {
  if room == 0 { fail TooDeep {} }
  room - 1
}

pub table Greek | sign: Str {
  alpha         | "α"
  beta          | "β"
  gamma         | "γ"
  theta         | "θ"
  pi            | "π"
}

// A number is kept as it was typed, so that it can have any length and 1.50 keeps its zero.
pub type Numeral = Text where is_numeral(it)
pub type Letter = Char where it is 'a'..='z' | 'A'..='Z'

// A part is a name that a script gives to a deep piece of a formula. It cannot be typed.
pub type Symbol = number(Numeral) | letter(Letter) | greek(Greek) | part(Int)

// A sign is an operator that may also begin a row, as in -x.
pub table Operator | typed: Str | is_sign: Bool {
  plus             | "+"        | true
  minus            | "-"        | true
  plus_or_minus    | "+/-"      | true
  times            | "*"        | false
  divided_by       | "div"      | false
}

pub table Relation | typed: Str {
  equal            | "="
  unequal          | "!="
  less             | "<"
  at_most          | "<="
  greater          | ">"
  at_least         | ">="
}

pub type Base =
  | symbol(Symbol)
  | bracket(Row)
  | fraction(top: Row, bottom: Row)
  | root(index: Symbol, inside: Row)

// A term with no operator begins its row, or stands beside the one before it, like the x of 2x.
pub data Term { operator: Operator? = none, base: Base, exponent: Row? = none }

// The terms on one line of the page, from left to right.
pub type Row = List<Term> where is_row(it)

pub data Comparison { relation: Relation, side: Row }

// An expression, or a chain of them such as 0 < x <= 1.
pub data Formula { first: Row, rest: List<Comparison> = [] }

pub fn is_digits(text: Str) -> Bool { not text.is_empty() and text.bytes.all(b => b.is_digit()) }

pub fn is_numeral(text: Str) -> Bool {
  (whole, decimals) = text.cut('.')
  is_digits(whole) and (decimals is not some(digits) or is_digits(digits))
}

pub fn Term.can_begin_row(self) -> Bool { @operator is not some(operator) or operator.is_sign }

// A number needs an operator before it, since 20 beside 3 would be heard as 23. So does whatever
// follows a divisor, since "a divided by b c" may or may not divide by c, and so does the fraction
// of a mixed number, since "2 fraction 1 over 2" may add or multiply.
pub fn Term.can_follow(self, previous: Term) -> Bool {
  @operator is not none
    or (@base is not :symbol(:number(_))
      and previous.operator != :divided_by
      and not is_mixed_number(previous, self))
}

pub fn is_mixed_number(whole: Term, next: Term) -> Bool {
  whole.is_number() and next.operator is none and next.base.is_fraction_of_numbers()
}

pub fn Term.is_number(self) -> Bool { @base is :symbol(:number(_)) and @exponent is none }

pub fn Base.is_fraction_of_numbers(self) -> Bool {
  self is :fraction(top, bottom)
    and lone_base(top) is some(:symbol(:number(_)))
    and lone_base(bottom) is some(:symbol(:number(_)))
}

pub fn is_row(terms: [Term]) -> Bool {
  terms.size > 0
    and terms[0].can_begin_row()
    and every at in 1..terms.size { terms[at].can_follow(terms[at - 1]) }
}

pub fn row_of(take base: Base) -> Row { [Term { base }] }

// Returns the base of a row that has one term, with no sign and no exponent.
pub fn lone_base(row: [Term]) -> read Base? {
  if row.size != 1 or row[0].operator is not none or row[0].exponent is not none { return none }
  row[0].base
}

// Returns the greatest number of groups that are inside one another.
pub fn Formula.nesting(self) -> Int {
  claim every room: Size { (result <= room) == @nests_within(room) }

  var deepest = row_nesting(@first)
  for comparison in @rest { deepest = max(deepest, row_nesting(comparison.side)) }
  deepest
}

fn row_nesting(row: [Term]) -> Int {
  claim result >= 0
  claim every room: Size { (result <= room) == row_nests_within(row, room) }

  var deepest = 0
  for term in row {
    in_base = match term.base {
      :symbol(_) => 0
      :bracket(inside) | :root(_, inside) => 1 + row_nesting(inside)
      :fraction(top, bottom) => 1 + max(row_nesting(top), row_nesting(bottom))
    }

    in_exponent = if term.exponent is some(exponent) { 1 + row_nesting(exponent) } else { 0 }
    deepest = max(deepest, max(in_base, in_exponent))
  }

  deepest
}

// Whether no more than `room` brackets, fractions, roots and exponents are inside one another.
pub spec fn Formula.nests_within(self, room: Int) -> Bool {
  row_nests_within(@first, room)
    and every comparison in @rest { row_nests_within(comparison.side, room) }
}

pub spec fn row_nests_within(row: [Term], room: Int) -> Bool {
  room >= 0 and every term in row { term_nests_within(term, room) }
}

pub spec fn term_nests_within(term: Term, room: Int) -> Bool {
  base_nests_within(term.base, room)
    and (term.exponent is not some(exponent) or row_nests_within(exponent, room - 1))
}

pub spec fn base_nests_within(base: Base, room: Int) -> Bool {
  match base {
    :symbol(_) => true
    :bracket(inside) | :root(_, inside) => row_nests_within(inside, room - 1)
    :fraction(top, bottom) => row_nests_within(top, room - 1) and row_nests_within(bottom, room - 1)
  }
}

pub proof fn row_needs_no_more_room(row: [Term], room: Int) {
  require row_nests_within(row, room - 1)
  claim row_nests_within(row, room)

  prove every term in row { term_nests_within(term, room) } by {
    term_needs_no_more_room(term, room)
  }
}

proof fn term_needs_no_more_room(term: Term, room: Int) {
  require term_nests_within(term, room - 1)
  claim term_nests_within(term, room)

  if term.exponent is some(exponent) { row_needs_no_more_room(exponent, room - 1) }
  match term.base {
    :symbol(_) => {}
    :bracket(inside) | :root(_, inside) => row_needs_no_more_room(inside, room - 1)
    :fraction(top, bottom) => {
      // The top and the bottom are each one level further in.
      row_needs_no_more_room(top, room - 1)
      row_needs_no_more_room(bottom, room - 1)
    }
  }
}

// What the notation's parser guarantees of each formula that it accepts.
pub spec fn Formula.is_typable(self) -> Bool { @names_only(0) and @nests_within(max_nesting) }

// Whether the formula names no parts but the first `count`. A typed formula names none.
pub spec fn Formula.names_only(self, count: Int) -> Bool {
  row_names_only(@first, count)
    and every comparison in @rest { row_names_only(comparison.side, count) }
}

pub spec fn row_names_only(row: [Term], count: Int) -> Bool {
  every term in row { term_names_only(term, count) }
}

pub spec fn term_names_only(term: Term, count: Int) -> Bool {
  base_names_only(term.base, count)
    and (term.exponent is not some(exponent) or row_names_only(exponent, count))
}

pub spec fn base_names_only(base: Base, count: Int) -> Bool {
  match base {
    :symbol(symbol) => symbol_names_only(symbol, count)
    :bracket(inside) => row_names_only(inside, count)
    :fraction(top, bottom) => row_names_only(top, count) and row_names_only(bottom, count)
    :root(index, inside) => index is not :part(_) and row_names_only(inside, count)
  }
}

pub spec fn symbol_names_only(symbol: Symbol, count: Int) -> Bool {
  symbol is not :part(number) or 1 <= number <= count
}
