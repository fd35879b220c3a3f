fn kinds(line: Str) -> List<Kind> { split(line).map(token => token.kind) }

test "the longest spelling wins, and spaces keep letters apart" {
  expect kinds("<=") == [:relation(:at_most), :end]
  expect kinds("+/-") == [:operator(:plus_or_minus), :end]
  expect kinds("2pir") == [:symbol(:number("2")), :symbol(:greek(:pi)), :symbol(:letter('r')), :end]
  expect kinds("p i") == [:symbol(:letter('p')), :symbol(:letter('i')), :end]
}

test "printed signs mean the same as typed ones" {
  expect kinds("− ± × ÷ ≠ ≤ ≥ π θ") == kinds("- +/- * div != <= >= pi theta")
}

test "a number keeps all of its digits" {
  digits = each("1.50", "007", "123456789012345678901234567890")
  expect kinds(digits) == [:symbol(:number(digits)), :end]
}

test "what is not in the notation is refused where it stands" {
  expect split("x + 1.2.3") fails Mistake { offset: 4, message: "1.2.3 is not a number" }
  expect split("2.") fails Mistake { offset: 0, message: "2. is not a number" }
  expect split("2sin x") fails Mistake { offset: 1, message: "sin is not part of the notation" }
  expect split("5%") fails Mistake { offset: 1, message: "\"%\" is not part of the notation" }
}

// Returns the word in every mix of small and capital letters, beginning with the word itself.
fn capitalizations(word: Str) -> List<Text> {
  if word.is_empty() { return [""] }
  capitalizations(word[1..])
    .flat_map(rest => ["{word[..1]}{rest}", "{word[..1].upper_ascii()}{rest}"].list())
}

test "a word of the notation with a capital in it is refused, and not spelled out" {
  word = each("sqrt", "cbrt", "root", "frac", "div", "pi", "theta", "alpha", "beta", "gamma")
  for typed in capitalizations(word)[1..] {
    expect split("2x{typed}(x)") fails Mistake {
      offset: 2,
      message: "{typed} can mean two things: type {word}, or space its letters",
    }
  }
}

test "a function that the notation lacks is refused, with or without capitals" {
  word = each("sin", "cos", "tan", "cot", "sec", "csc", "log", "ln", "exp", "abs")
  for typed in capitalizations(word) {
    expect split("2x{typed}(x)") fails Mistake {
      offset: 2,
      message: "{typed} is not part of the notation",
    }
  }
}

test "spaced capitals are letters" {
  expect kinds("P I") == [:symbol(:letter('P')), :symbol(:letter('I')), :end]
  expect kinds("L N") == [:symbol(:letter('L')), :symbol(:letter('N')), :end]
}
