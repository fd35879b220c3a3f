// Reads the notation that teachers type. It refuses whatever people read in different ways, such
// as 1/2x, and says what to type instead.
must only panic explicitly

import ./doubts { Doubt }
import ./formula {
  Base, Comparison, Formula, Operator, Row, Term, is_mixed_number, lone_base, max_nesting, row_of,
}
import ./mistake { Mistake }
import ./tokens { Bracket, Function, Kind, Raised, Token, TypedSymbol }

type Parser { tokens: List<Token>, at: Size = 0 }
  claim @at < @tokens.size and @tokens[@tokens.size - 1].kind is :end

pub fn parse(line: Str) -> Formula fails Mistake {
  claim if succeeds { result.is_typable() }

  var parser = Parser { tokens: tokens.split(line) }
  parsed = parser.formula() catch TooDeep(_) { fail mistake.too_deep(parser.offset()) }

  // The parser only counts brackets, and a fraction or a power can add a level without any.
  if parsed.nesting() > max_nesting { fail mistake.too_deep(0) }
  parsed
}

fn Parser.peek(self) -> Kind { @tokens[@at].kind }

fn Parser.offset(self) -> Size { @tokens[@at].offset }

fn Parser.eat(edit self, kind: Kind) -> Bool {
  proved require kind is not :end

  if @peek() != kind { return false }
  @at += 1
  true
}

fn Parser.mistake(self, message: Str) -> Mistake { Mistake { offset: @offset(), message } }

fn Parser.doubt(self, doubt: Doubt) -> Mistake { doubt.mistake_at(@offset()) }

fn Parser.require_next(edit self, kind: Kind, typed: Str) {
  proved require kind is not :end

  if not @eat(kind) { fail @mistake("expected \"{typed}\"") }
}

fn Parser.is_at_factor(self) -> Bool {
  @peek() is :symbol(_) | :open(_) | :function(_) | :radical(_) or @raised_role() is some(:index)
}

// A run that could be either is taken for an exponent, which `exponent` then refuses.
fn Parser.is_at_exponent(self) -> Bool {
  @peek() is :caret or @raised_role() is some(:exponent | :either)
}

fn Parser.formula(edit self) -> Formula {
  claim if succeeds { result.names_only(0) }

  first = @row()
  var rest = List<Comparison>()
  while @peek() is :relation(relation) {
    @at += 1
    rest.push(Comparison { relation, side: @row() })
  }

  if @peek() is :close(bracket) { fail @mistake("\"{bracket.closing}\" closes nothing") }
  if @peek() is not :end { fail @mistake("expected an operator") }
  Formula { first, rest }
}

// allow(deep-input): test/large.sh runs the full depth through the built program.
fn Parser.row(edit self) -> Row {
  max_depth max_nesting + 1
  claim if succeeds { formula.row_names_only(result, 0) }

  var terms = @product(@sign())
  while @peek() is :operator(operator) {
    @at += 1
    terms.append(@product(operator))
  }

  terms
}

fn Parser.sign(edit self) -> Operator? {
  :operator(operator) = @peek() else return none
  if not operator.is_sign { return none }
  @at += 1
  operator
}

// Reads the factors that stand side by side. If a slash follows, they are all its numerator.
fn Parser.product(edit self, operator: Operator?) -> List<Term> {
  claim if succeeds { formula.row_names_only(result, 0) }
  claim if succeeds { result.size > 0 and result[0].operator == operator }
  claim if succeeds {
    every at in 1..result.size { result[at].can_follow(result[at - 1]) }
  }

  first = @factor()
  var may_run_on = first.may_run_on, terms: List<Term> = [take first.term]
  while @is_at_factor() {
    invariant formula.is_row(terms) and every term in terms { term.operator is none }

    if @peek() is :symbol(:number(_)) {
      fail @mistake("a number needs an operator before it, as in x*2, x^2 or 2 + 1/2")
    }

    if operator is some(:divided_by) { fail @doubt(:beside_divisor) }

    offset = @offset()
    next = @factor()
    if runs_into(may_run_on, next.term) { fail Doubt.beside_exponent.mistake_at(offset) }
    if is_mixed_number(terms[terms.size - 1], next.term) {
      fail Doubt.mixed_number.mistake_at(offset)
    }

    may_run_on = next.may_run_on
    terms.push(take next.term)
  }

  if @peek() is :slash {
    bottom = @denominator(may_run_on)
    terms = row_of(:fraction(without_bracket(terms), bottom))
  }

  terms[0].operator = operator
  terms
}

// Reads a slash and the factor after it. `may_run_on` is that of the factor before the slash.
fn Parser.denominator(edit self, may_run_on: Bool) -> Row {
  claim if succeeds { formula.row_names_only(result, 0) }

  offset = @offset()
  @require_next(:slash, "/")
  bottom = @factor()
  if runs_into(may_run_on, bottom.term) { fail Doubt.slash_after_exponent.mistake_at(offset) }
  if @peek() is :slash { fail @doubt(:second_slash) }
  if @is_at_factor() { fail @doubt(:beside_denominator) }

  // allow(slow-guard): the row has one term.
  without_bracket([take bottom.term])
}

// `may_run_on` is whether the exponent may have been meant to take in what comes next, as in a^mn.
data Factor { term: Term, may_run_on: Bool = false }

// If the next factor has an exponent too, as in a^mb^n and 2^5/2^3, it was not meant as part of the
// one before.
fn runs_into(may_run_on: Bool, next: Term) -> Bool { may_run_on and next.exponent is none }

fn Parser.factor(edit self) -> Factor {
  claim if succeeds {
    formula.term_names_only(result.term, 0) and result.term.operator is none
  }

  claim if succeeds and result.term.base is :symbol(:number(_)) {
    (old self).peek() is :symbol(:number(_))
  }

  base = @base()
  if not @is_at_exponent() { return Factor { term: Term { base } } }

  exponent = @exponent()
  if @is_at_exponent() { fail @doubt(:second_exponent) }

  may_run_on = exponent.is_open_ended
    and not @tokens[@at].follows_gap
    and not is_common_power(base, exponent.row)
  Factor { term: Term { base, exponent: take exponent.row }, may_run_on }
}

// Worksheets are full of x^2y and x^2/4, where the exponent is just the number.
fn is_common_power(base: Base, exponent: Row) -> Bool {
  lone_base(exponent) is some(:symbol(:number(numeral)))
    and numeral != "1"
    and base is not :symbol(:number(_))
}

// An exponent is open-ended if it is not raised, and no bracket shows where it ends.
data Exponent { row: Row, is_open_ended: Bool }

fn Parser.exponent(edit self) -> Exponent {
  claim if succeeds { formula.row_names_only(result.row, 0) }

  if @peek() is :raised(raised) {
    if @raised_role() is some(:either) { fail @doubt(:exponent_or_index) }
    @at += 1
    operator: Operator? = if raised.is_negative { :minus } else { none }
    row: Row = [Term { operator, base: :symbol(raised.symbol) }]
    return Exponent { row, is_open_ended: false }
  }

  @require_next(:caret, "^")
  operator = @sign()
  is_open_ended = @is_at_base_without_brackets()

  // allow(slow-guard): the row has one term.
  Exponent { row: without_bracket([Term { operator, base: @base() }]), is_open_ended }
}

// Such a base is a number or a letter, perhaps under radicals, as in x^2 and x^³√2.
fn Parser.is_at_base_without_brackets(self) -> Bool {
  operand = @tokens[@at..].first_where(token => token.kind is not :radical(_) | :raised(_))
  operand?.kind is some(:symbol(_))
}

fn Parser.base(edit self) -> Base {
  claim if succeeds { formula.base_names_only(result, 0) }
  claim if succeeds and result is :symbol(:number(_)) { (old self).peek() is :symbol(:number(_)) }

  match @peek() {
    :symbol(symbol) => {
      @at += 1
      :symbol(symbol)
    }
    :function(function) => {
      @at += 1
      bracket = @opening()
      base = @arguments(function)
      @closing(bracket)
      if function is :sqrt { @check_holds_no_index(bracket) }
      base
    }
    :radical(radical) => {
      @at += 1
      @printed_root(radical.index)
    }
    :raised(raised) if @is_index_at(@at) => {
      if raised.is_negative { fail @mistake("expected a number or a letter, as in ⁴√x") }
      @at += 1
      @require_next(:radical(:square), "√")
      @printed_root(raised.symbol)
    }
    :open(_) => {
      bracket = @opening()
      inside = @row()
      @closing(bracket)
      :bracket(inside)
    }
    :operator(operator) if operator.is_sign => {
      fail @mistake("a sign here needs brackets, as in 2*(-3), and plus or minus is typed +/-")
    }
    else => fail @mistake("expected a number, a letter or a bracket")
  }
}

// In LaTeX, sqrt[3]{x} is a cube root.
fn Parser.check_holds_no_index(self, bracket: Bracket) {
  if bracket is :square and @is_at_factor() { fail @doubt(:latex_index) }
}

// Reads what follows a radical. Radicals can nest without any row between them, as in √√x.
fn Parser.printed_root(edit self, index: TypedSymbol) -> Base {
  max_depth max_nesting
  claim if succeeds {
    formula.base_names_only(result, 0) and result is not :symbol(_)
  }

  bracket: Bracket? = if @peek() is :open(opening) { opening } else { none }
  inside = without_bracket(row_of(@base()))
  if index == :number("2") and bracket is some(shape) { @check_holds_no_index(shape) }
  @check_root_ends(bracket is not none)
  :root(index, inside)
}

// Pasting loses the bar that shows how far a root reaches, so this refuses whatever comes next if
// the bar may have covered it. Another root has a bar of its own, as in √2√3 and √2/√3.
fn Parser.check_root_ends(self, has_brackets: Bool) {
  if @is_at_exponent() { fail @doubt(:exponent_after_root) }

  if @tokens[@at].follows_gap { return }

  if has_brackets {
    if @peek() is :open(_) { fail @doubt(:bracket_after_root) }
  } else if @peek() is :slash and not @is_root_at(@at + 1) {
    fail @doubt(:slash_after_root)
  } else if @is_at_factor() and not @is_root_at(@at) {
    fail @doubt(:beside_root)
  }
}

fn Parser.is_root_at(self, at: Size) -> Bool {
  @tokens.get(at)?.kind is some(:radical(_) | :function(:sqrt | :cbrt | :root)) or @is_index_at(at)
}

fn Parser.opening(edit self) -> Bracket {
  :open(bracket) = @peek() else fail @mistake("expected \"(\"")
  @at += 1
  bracket
}

fn Parser.closing(edit self, bracket: Bracket) { @require_next(:close(bracket), bracket.closing) }

fn Parser.arguments(edit self, function: Function) -> Base {
  claim if succeeds {
    formula.base_names_only(result, 0) and result is not :symbol(_)
  }

  match function {
    :sqrt => :root(:number("2"), @row())
    :cbrt => :root(:number("3"), @row())
    :root => {
      :symbol(index) = @peek() else fail @mistake("expected a number or a letter, as in root(4, x)")
      @at += 1
      @require_next(:comma, ",")
      :root(index, @row())
    }
    :frac => {
      top = @row()
      @require_next(:comma, ",")
      :fraction(top, @row())
    }
  }
}

// Brackets around a whole numerator, denominator or exponent are only there for typing, and the
// page does not show them.
fn without_bracket(take row: Row) -> Row {
  if lone_base(row) is some(:bracket(inside)) { inside } else { row }
}

// ## Whether a raised run is an exponent or a root's index

// Where a factor has to begin, a raised run is an index if a √ comes next. ∛ has its own.
fn Parser.is_index_at(self, at: Size) -> Bool {
  @tokens.get(at)?.kind is some(:raised(_)) and @tokens.get(at + 1)?.kind is some(:radical(:square))
}

type Role = exponent | index | either

// Returns what the next token is, if it is a raised run and a factor has just ended.
fn Parser.raised_role(self) -> Role? {
  :raised(raised) = @peek() else return none
  if not @is_index_at(@at) { return :exponent }
  role_between(
    touches_factor: not @tokens[@at].follows_gap,
    touches_radical: not @tokens[@at + 1].follows_gap,
    may_hold_index: may_end_in_index(raised),
  )
}

// Between a factor and a √, the run belongs to the one that it touches.
table role_between(touches_factor: Bool, touches_radical: Bool, may_hold_index: Bool) -> Role {
  true  | false | _     => :exponent  // 2³ √8
  false | true  | _     => :index     // 2 ³√8
  _     | _     | false => :exponent  // x⁻¹√y
  _     | _     | true  => :either    // 2³√8 and 2 ³ √8
}

// An index has no minus, but x⁻²³√y may still be x⁻² beside ³√y.
fn may_end_in_index(raised: Raised) -> Bool {
  not raised.is_negative or (raised.symbol is :number(digits) and digits.size > 1)
}
