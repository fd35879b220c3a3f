// Splits a typed formula into tokens.
import scan
import ./formula { Greek, Letter, Numeral, Operator, Relation, Symbol }
import ./mistake { Mistake }

pub table Bracket | opening: Str | closing: Str {
  round           | "("          | ")"
  square          | "["          | "]"
  curly           | "\{"         | "}"
}

pub type Function = sqrt | cbrt | root | frac

// NOTES.md calls these root signs. In the parser, a sign is only ever +, - or +/-.
pub table Radical | typed: Str | index: TypedSymbol {
  square          | "√"        | :number("2")
  cube            | "∛"        | :number("3")
}

pub type TypedSymbol = Symbol where it is not :part(_)

// A run of raised characters, such as the ⁻¹² of x⁻¹².
pub data Raised { is_negative: Bool, symbol: TypedSymbol }

pub type Kind =
  | symbol(Symbol)
  | raised(Raised)
  | operator(Operator)
  | relation(Relation)
  | function(Function)
  | radical(Radical)
  | open(Bracket)
  | close(Bracket)
  | slash
  | caret
  | comma
  | end

pub data Token { kind: Kind, offset: Size, follows_gap: Bool } where kind is not :symbol(:part(_))

// Longer spellings come first, so that <= is not taken for <.
const spellings: List<(Text, Kind)> = all_spellings().sorted_by(((text, _)) => -text.size)

const known_words: List<Text> =
  spellings.map(((text, _)) => text).filter(text => text[0].is_letter())

// These are refused, since sin x would otherwise be spoken as the product "s i n x". The Greek xi
// is not among them, since it is an ordinary product in the vector xi + yj.
const unknown_words: List<Text> = [
  "sin", "cos", "tan", "cot", "sec", "csc", "log", "ln", "exp", "abs",
  "mod", "lim", "max", "min", "gcd", "hcf", "lcm", "det", "sum", "inf",
  "or", "and", "of",
  "delta", "epsilon", "zeta", "eta", "iota", "kappa", "lambda", "mu", "nu",
  "omicron", "rho", "sigma", "tau", "upsilon", "phi", "chi", "psi", "omega",
]

const number_characters = ascii_set("0123456789.")

const raised_digits: List<Char> = "⁰¹²³⁴⁵⁶⁷⁸⁹".char_list()

pub const raised_characters: List<Char> = raised_digits + "ⁿ⁻".char_list()

fn all_spellings() -> List<(Text, Kind)> {
  var all: List<(Text, Kind)> = [
    ("/", :slash),
    ("^", :caret),
    (",", :comma),
    ("−", :operator(:minus)),
    ("–", :operator(:minus)),  // This is the dash U+2013, which textbooks print for a minus.
    ("+/–", :operator(:plus_or_minus)),
    ("±", :operator(:plus_or_minus)),
    ("×", :operator(:times)),
    ("÷", :operator(:divided_by)),
    ("≠", :relation(:unequal)),
    ("≤", :relation(:at_most)),
    ("≥", :relation(:at_least)),
  ]
  for operator in Operator.all { all.push((operator.typed, :operator(operator))) }
  for relation in Relation.all { all.push((relation.typed, :relation(relation))) }
  for function in Function.all { all.push((function.name, :function(function))) }
  for greek in Greek.all {
    all.push((greek.name, :symbol(:greek(greek))))
    all.push((greek.sign, :symbol(:greek(greek))))
  }

  for bracket in Bracket.all {
    all.push((bracket.opening, :open(bracket)))
    all.push((bracket.closing, :close(bracket)))
  }

  for radical in Radical.all { all.push((radical.typed, :radical(radical))) }

  all
}

fn lower(run: Str) -> Raised? {
  is_negative = run.starts_with("⁻")
  unsigned = run.strip_prefix("⁻") else run
  if unsigned == "ⁿ" { return Raised { is_negative, symbol: :letter('n') } }

  var digits = ""
  for character in unsigned.chars { digits.add_int(try raised_digits.find(character)) }
  Raised { is_negative, symbol: :number(try Numeral.of(digits)) }
}

fn next_kind(edit input: scan.Scanner) -> Kind {
  offset = input.offset()
  character = input.peek() else return :end
  if character.is_digit() {
    digits = input.eat_while(number_characters)
    numeral = Numeral.of(digits) else fail Mistake { offset, message: "{digits} is not a number" }
    return :symbol(:number(numeral))
  }

  for (text, kind) in spellings {
    if input.eat(text) { return kind }
  }

  if raised_characters.has(character) {
    run = input.eat_chars_while(next => raised_characters.has(next))
    raised = lower(run)
      else fail Mistake { offset, message: "{run} is not a number or n: use ^, as in x^(2n - 1)" }

    return :raised(raised)
  }

  // A keyboard may add the capital of Sqrt by itself, but PI may really be P times I.
  for word in known_words {
    if input.rest.bytes.starts_with_no_case_ascii(word) {
      typed = input.rest.first_bytes(word.size)
      fail Mistake {
        offset,
        message: "{typed} can mean two things: type {word}, or space its letters",
      }
    }
  }

  for word in unknown_words {
    if input.rest.bytes.starts_with_no_case_ascii(word) {
      typed = input.rest.first_bytes(word.size)
      fail Mistake {
        offset,
        message: "{typed} is not part of the notation: for a product, space its letters",
      }
    }
  }

  letter = Letter.of(character)
    else fail Mistake { offset, message: "\"{character}\" is not part of the notation" }

  _ = input.next()
  :symbol(:letter(letter))
}

pub fn split(line: Str) -> List<Token> {
  claim if succeeds { result.last() is some(last) and last.kind is :end }

  var input = scan.new(line), tokens = List<Token>()
  loop {
    gap = input.eat_chars_while(character => character.is_space())
    offset = input.offset()
    kind = next_kind(edit input)
    if gap.find('\t') is some(tab) and not tokens.is_empty() and kind is not :end {
      fail Mistake {
        offset: offset - gap.size + tab,
        message: "a tab can mean two formulas: put each on its own line, or type a space",
      }
    }

    tokens.push(Token { kind, offset, follows_gap: not gap.is_empty() })
    if kind is :end { return tokens }
  }
}
