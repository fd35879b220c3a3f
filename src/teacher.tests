// Types a formula as a teacher might: with few brackets and spaces, any shape of bracket, and
// either spelling of a sign. It follows the rules in NOTES.md, and shares no code with typing.stet.
import random
import ./formula { Base, Formula, Operator, Relation, Symbol, Term }

pub type Shortcut =
  | factors_over           // 2x/3
  | power_over             // x^2/4
  | over_power             // a/b^2
  | signed_exponent        // x^-1
  | factor_after_exponent  // x^2y
  | raised_exponent        // x²
  | bare_root              // √x
  | bracketed_root         // √(x + 1)
  | raised_index           // ⁴√x

type Teacher { rng: random.Rng, shortcuts: List<Shortcut> = [] }

// Returns the line, and the shortcuts that it takes.
pub fn type_out(formula: Formula, seed: Int) -> (Text, List<Shortcut>) {
  var teacher = Teacher { rng: random.new(seed) }
  var line = teacher.row(formula.first)
  for comparison in formula.rest {
    line.add(teacher.spaced(teacher.relation(comparison.relation)))
    line.add(teacher.row(comparison.side))
  }

  (line, teacher.shortcuts)
}

fn Teacher.either(edit self, one: Str, other: Str) -> Text {
  if @rng.below(2) == 0 { one } else { other }
}

fn Teacher.is_brief(edit self) -> Bool { @rng.below(4) > 0 }

fn Teacher.spaced(edit self, sign: Text) -> Text { @either(sign, " {sign} ") }

fn Teacher.bracketed(edit self, inside: Text) -> Text {
  match @rng.below(4) {
    0 => "[{inside}]"
    1 => "\{{inside}}"
    else => "({inside})"
  }
}

fn Teacher.relation(edit self, relation: Relation) -> Text {
  match relation {
    :equal => "="
    :unequal => @either("!=", "≠")
    :less => "<"
    :at_most => @either("<=", "≤")
    :greater => ">"
    :at_least => @either(">=", "≥")
  }
}

fn Teacher.operator(edit self, operator: Operator?) -> Text {
  match operator else return "" {
    :plus => "+"
    :minus => @either("-", @either("−", "–"))
    :plus_or_minus => @either("+/-", "±")
    :times => @either("*", "×")
    :divided_by => @either("div", "÷")
  }
}

fn Teacher.row(edit self, row: [Term]) -> Text {
  var text = ""
  for at, term in row {
    if term.operator is not none { text.add(@spaced(@operator(term.operator))) }

    is_followed = row.get(at + 1) is some(next) and next.operator is none
    is_alone = (at == 0 or term.operator is not none) and not is_followed
    if term.base is :fraction(top, bottom) and term.exponent is none and is_alone and @is_brief() {
      text.add(@numerator(top, term.operator == :divided_by))
      (below, is_power) = @denominator(bottom)
      if needs_space(text, top[top.size - 1]) and not is_power { text.add(" ") }
      text.add(@spaced("/") + below)
      continue
    }

    if at > 0 and term.operator is none and ends_in_bare_exponent(text, row[at - 1]) {
      @shortcuts.push(:factor_after_exponent)
      if needs_space(text, row[at - 1]) and term.exponent is none { text.add(" ") }
    }

    factor = @factor(term, is_followed)
    if text.ends_with("p") and factor.starts_with("i") { text.add(" ") }
    if ends_raised(text) and factor.starts_with("√") { text.add(" ") }
    text.add(factor)
  }

  text
}

fn ends_raised(text: Str) -> Bool { "⁰²³".char_list().any(ending => text.ends_with("{ending}")) }

fn ends_in_bare_exponent(text: Str, last: Term) -> Bool {
  last.exponent is not none and not ")]}".has(text[text.size - 1]) and not ends_raised(text)
}

// Whether the text needs a space before a slash or a factor, unless a power comes next.
fn needs_space(text: Str, last: Term) -> Bool {
  if not ends_in_bare_exponent(text, last) { return false }
  some([Term { operator: none, base: :symbol(:number(numeral)), .. }]) =
    last.exponent else return true
  numeral == "1" or last.base is :symbol(:number(_))
}

// A bare bracket would be taken as only for typing, so it needs a second one around it.
fn is_bare_bracket(row: [Term]) -> Bool {
  row is [Term { operator: none, base: :bracket(_), exponent: none }]
}

fn Teacher.numerator(edit self, top: [Term], is_divisor: Bool) -> Text {
  may_be_bare = top.all(term => term.operator is none) and not (is_divisor and top.size > 1)
  if not may_be_bare or is_bare_bracket(top) or not @is_brief() { return @bracketed(@row(top)) }
  if top.size == 1 and top[0].exponent is none { return @factor(top[0]) }

  @shortcuts.push(if top.size > 1 { :factors_over } else { :power_over })
  @row(top)
}

// Returns the text, and whether it is a power with no brackets around it.
fn Teacher.denominator(edit self, bottom: [Term]) -> (Text, Bool) {
  may_be_bare = bottom is [Term { operator: none, .. }] and not is_bare_bracket(bottom)
  if not may_be_bare or not @is_brief() { return (@bracketed(@row(bottom)), false) }
  is_power = bottom[0].exponent is not none
  if is_power { @shortcuts.push(:over_power) }
  (@factor(bottom[0]), is_power)
}

// Covers the symbols of samples.tests that can be printed raised.
fn raised(symbol: Symbol) -> Text? {
  match symbol {
    :number("2") => "²"
    :number("3") => "³"
    :number("20") => "²⁰"
    else => none
  }
}

fn raised_row(row: [Term]) -> Text? {
  [Term { operator, base: :symbol(symbol), exponent: none }] = row else return none
  printed = try raised(symbol)
  if operator is none { printed } else if operator == :minus { "⁻{printed}" } else { none }
}

// `is_followed` says whether another factor comes straight after this one.
fn Teacher.factor(edit self, term: Term, is_followed: Bool = false) -> Text {
  if term.exponent is none and @printed_root(term.base) is some(printed) { return printed }

  base = @base(term.base, is_followed and term.exponent is none)
  exponent = term.exponent else return base
  if raised_row(exponent) is some(printed) and @is_brief() {
    @shortcuts.push(:raised_exponent)
    return base + printed
  }

  may_be_bare = exponent is [Term { exponent: none, .. }] and not is_bare_bracket(exponent)
  if not may_be_bare or not @is_brief() { return "{base}^{@bracketed(@row(exponent))}" }
  if exponent[0].operator is not none { @shortcuts.push(:signed_exponent) }
  "{base}^{@operator(exponent[0].operator)}{@base(exponent[0].base, is_followed)}"
}

// Sometimes returns the root as it is printed, with a space to show where it ends.
fn Teacher.printed_root(edit self, base: Base) -> Text? {
  :root(index, inside) = base else return none
  raised_index = try raised(index)
  if @rng.below(2) == 0 { return none }

  sign: Text = match index {
    :number("2") if @is_brief() => "√"
    :number("3") if @is_brief() => "∛"
    else => {
      @shortcuts.push(:raised_index)
      " {raised_index}√"
    }
  }

  if inside is [Term { operator: none, base: :symbol(symbol), exponent: none }] and @is_brief() {
    @shortcuts.push(:bare_root)
    return "{sign}{@symbol(symbol)} "
  }

  @shortcuts.push(:bracketed_root)
  "{sign}({@row(inside)}) "
}

fn Teacher.base(edit self, base: Base, is_followed: Bool) -> Text {
  match base {
    :symbol(symbol) => @symbol(symbol)
    :bracket(inside) => @bracketed(@row(inside))
    :fraction(top, bottom) => "frac" + @bracketed("{@row(top)},{@row(bottom)}")
    :root(:number("2"), inside) if @is_brief() => {
      typed = @bracketed(@row(inside))
      would_be_index = is_followed and typed.starts_with("[")
      if would_be_index { "sqrt({typed[1..typed.size - 1]})" } else { "sqrt{typed}" }
    }
    :root(:number("3"), inside) if @is_brief() => "cbrt" + @bracketed(@row(inside))
    :root(index, inside) => "root" + @bracketed("{@symbol(index)}, {@row(inside)}")
  }
}

fn Teacher.symbol(edit self, symbol: Symbol) -> Text {
  match symbol {
    :number(numeral) => numeral
    :letter(letter) => "{letter}"
    :greek(greek) => @either(greek.name, greek.sign)
    :part(_) => panic("a part cannot be typed")
  }
}
