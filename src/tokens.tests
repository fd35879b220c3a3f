fn kinds(line: Str) -> List<Kind> { split(line).map(token => token.kind) }

test "the longest spelling wins, and spaces keep letters apart" {
  expect kinds("<=") == [:relation(:at_most), :end]
  expect kinds("+/-") == [:operator(:plus_or_minus), :end]
  expect kinds("2pir") == [:symbol(:number("2")), :symbol(:greek(:pi)), :symbol(:letter('r')), :end]
  expect kinds("p i") == [:symbol(:letter('p')), :symbol(:letter('i')), :end]
}

test "printed signs mean the same as typed ones" {
  expect kinds("− ± × ÷ ≠ ≤ ≥ π θ") == kinds("- +/- * div != <= >= pi theta")
}

test "a dash is a minus sign" { expect kinds("\u{2013}x +/\u{2013} 1") == kinds("-x +/- 1") }

test "a number keeps all of its digits" {
  digits = each("1.50", "007", "123456789012345678901234567890")
  expect kinds(digits) == [:symbol(:number(digits)), :end]
}

test "what is not in the notation is refused where it stands" {
  expect split("x + 1.2.3") fails Mistake { offset: 4, message: "1.2.3 is not a number" }
  expect split("2.") fails Mistake { offset: 0, message: "2. is not a number" }
  expect split("2sin x") fails Mistake {
    offset: 1,
    message: "sin is not part of the notation: for a product, space its letters",
  }

  expect split("5%") fails Mistake { offset: 1, message: "\"%\" is not part of the notation" }
}

// Returns the word in every mix of small and capital letters, beginning with the word itself.
fn capitalizations(word: Str) -> List<Text> {
  if word.is_empty() { return [""] }
  capitalizations(word[1..])
    .flat_map(rest => ["{word[..1]}{rest}", "{word[..1].upper_ascii()}{rest}"].list())
}

test "a word of the notation with a capital in it is refused, and not spelled out" {
  word = each("sqrt", "cbrt", "root", "frac", "div", "pi", "theta", "alpha", "beta", "gamma")
  for typed in capitalizations(word)[1..] {
    expect split("2x{typed}(x)") fails Mistake {
      offset: 2,
      message: "{typed} can mean two things: type {word}, or space its letters",
    }
  }
}

test "a function that the notation lacks is refused, with or without capitals" {
  word = each("sin", "cos", "tan", "cot", "sec", "csc", "log", "ln", "exp", "abs")
  for typed in capitalizations(word) {
    expect split("2x{typed}(x)") fails Mistake {
      offset: 2,
      message: "{typed} is not part of the notation: for a product, space its letters",
    }
  }
}

test "spaced capitals are letters" {
  expect kinds("P I") == [:symbol(:letter('P')), :symbol(:letter('I')), :end]
  expect kinds("L N") == [:symbol(:letter('L')), :symbol(:letter('N')), :end]
}

// Whether the letters of the name become a product when they stand between the two other texts.
fn is_spelled_out(before: Str, name: Str, after: Str) -> Bool {
  found = kinds("{before}{name}{after}") catch _ { return false }
  found == kinds("{before} {spaced(name)} {after}")
}

fn spaced(name: Str) -> Text { name.char_list().map(letter => "{letter}").join(" ") }

const greek_alphabet = "alpha beta gamma delta epsilon zeta eta theta iota kappa lambda mu nu xi "
  + "omicron pi rho sigma tau upsilon phi chi psi omega"

const worksheet_words =
  "or and of mod lim max min gcd hcf lcm det sum inf infinity " + "cosec sinh arctan antilog"

// xi is the exception, since it is an ordinary product in the vector xi + yj.
test "no name that a worksheet uses is spelled out, whatever stands beside it" {
  (before, after) = each(("", ""), ("2", "x"), ("a", "(b)"), ("x = 2 ", " x = 3"))
  for name in "{greek_alphabet} {worksheet_words}".words() {
    for typed in capitalizations(name) {
      expect (typed, is_spelled_out(before, typed, after)) == (typed, name == "xi")
    }
  }
}

test "the letters of any name are a product once they are spaced" {
  for name in "{greek_alphabet} {worksheet_words}".words() {
    expect kinds(spaced(name)).count(kind => kind is :symbol(:letter(_))) == name.size
  }
}

test "the products in well-known formulas are not taken for names" {
  product = each("abc", "xyz", "mgh", "lbh", "PRT", "nRT", "mx", "ut", "at", "nd", "ar", "yi", "uv")
  expect is_spelled_out("2", product, "")
}

// Returns every text of `count` characters that are drawn from these.
fn texts_of(characters: Str, count: Int) -> List<Text> {
  if count == 0 { return [""] }
  texts_of(characters, count - 1).flat_map(text => characters.char_list().map(c => "{text}{c}"))
}

test "a raised run is digits or n, perhaps after a minus, and any other is refused whole" {
  (raised, level) = ("⁰¹²³⁴⁵⁶⁷⁸⁹ⁿ⁻", "0123456789n-")
  count = each(1..=3)
  plain_runs = texts_of(level, count)
  for at, run in texts_of(raised, count) {
    is_negative = plain_runs[at].starts_with("-")
    unsigned = if is_negative { plain_runs[at][1..] } else { plain_runs[at][..] }
    if unsigned == "n" or formula.is_digits(unsigned) {
      [:symbol(symbol), :end] = kinds(unsigned) else panic("{unsigned} is one symbol")
      expect (run, kinds(run)) == (run, [:raised(Raised { is_negative, symbol }), :end])
    } else {
      message = "{run} is not a number or n: use ^, as in x^(2n - 1)"
      expect split("x{run}y") fails Mistake { offset: 1, message }
    }
  }
}
