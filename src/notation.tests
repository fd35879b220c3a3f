import ./habits
import ./refusals { refusal }
import ./samples
import ./teacher

fn letter(name: formula.Letter) -> Base { :symbol(:letter(name)) }

test "brackets decide what a fraction covers" {
  (a, b, c) = (letter('a'), letter('b'), letter('c'))
  expect parse("a + b/c").first
    == [Term { base: a }, Term { operator: :plus, base: :fraction(row_of(b), row_of(c)) }]
  expect parse("(a + b)/c").first
    == row_of(:fraction([Term { base: a }, Term { operator: :plus, base: b }], row_of(c)))
}

test "an exponent belongs to the nearest factor" {
  (a, b, c) = (letter('a'), letter('b'), letter('c'))
  expect parse("-ab^c").first
    == [Term { operator: :minus, base: a }, Term { base: b, exponent: row_of(c) }]
}

test "relations make a chain" {
  expect parse("a < b") == Formula {
    first: row_of(letter('a')),
    rest: [Comparison { relation: :less, side: row_of(letter('b')) }],
  }
}

test "these pairs are the same formula" {
  (one, other) = each(
    ("2x/3", "frac(2x, 3)"),
    ("-a/b", "-frac(a, b)"),
    ("a/b * c/d", "frac(a, b) * frac(c, d)"),
    ("a/b^2", "frac(a, b^2)"),
    ("x^2/2", "frac(x^2, 2)"),
    ("(a+b)^2/(c)", "frac((a+b)^2, c)"),
    ("((a))/b", "frac((a), b)"),
    ("x^-1", "x^(-1)"),
    ("x^2y", "x^(2) y"),
    ("sqrt(x)", "root(2, x)"),
    ("cbrt(x)", "root(3, x)"),
    ("2[a - \{b}]", "2(a - (b))"),
  )
  expect parse(one) == parse(other)
}

test "a formula is the same however a teacher types it" {
  var taken = List<teacher.Shortcut>()
  for seed in 0..8000 {
    drawn = samples.formula_from(seed)
    (line, shortcuts) = teacher.type_out(drawn, seed)
    expect (line, parse(line)) == (line, drawn)
    taken.extend(shortcuts)
  }

  for shortcut in teacher.Shortcut.all { expect taken.count(other => other == shortcut) > 100 }
}

test "a tab is refused between any two tokens, and is fine before and after them all" {
  gap = each("\t", " \t ", "\t\t", "\u{a0}\t")
  for seed in 0..100 {
    drawn = samples.formula_from(seed)
    (line, _) = teacher.type_out(drawn, seed)
    expect parse("{gap}{line}{gap}") == drawn

    starts = tokens.split(line).map(token => token.offset)
    for start in starts[1..starts.size - 1] {
      columns = "{line[..start]}{gap}{line[start..]}"
      expect (columns, refusal(parse, columns).0)
        == (columns, columns.find('\t') else panic("no tab"))
    }
  }
}

test "these pairs look different on the page" {
  (one, other) = each(("ab", "a*b"), ("a + (b)", "a + b"), ("(-a)/b", "-a/b"), ("1.5", "1.50"))
  expect parse(one) != parse(other)
}

test "what can mean two things is refused" {
  expect refusal(parse, "1/2x") == (3, "a/bc can mean two things: type a/(bc) or frac(a, b)c")
  expect refusal(parse, "a/b/c") == (3, "a/b/c can mean two things: type (a/b)/c or a/(b/c)")
  expect refusal(parse, "2^3^4") == (3, "a^b^c can mean two things: type (a^b)^c or a^(b^c)")
  expect refusal(parse, each("2 1/2", "x 2", "20 3")).1
    == "a number needs an operator before it, as in x*2, x^2 or 2 + 1/2"
  expect refusal(parse, "a+-b")
    == (2, "a sign here needs brackets, as in 2*(-3), and plus or minus is typed +/-")
}

test "a factor beside a divisor is refused" {
  (line, offset) = each(
    ("a div bc", 7),
    ("6 div 2(1+2)", 7),
    ("6÷2(1+2)", 4),
    ("a div b^2 c", 10),
    ("a div 2x/3", 7),
    ("sqrt(a div frac(1, 2)x)", 21),
  )
  expect refusal(parse, line)
    == (offset, "a div bc can mean two things: type a div (bc) or (a div b)c")
}

// Returns the formula, or else where the line is refused for having two meanings.
fn meaning(line: Str) -> (Formula?, Int?) {
  parsed = parse(line) catch mistake {
    expect (line, mistake.message.contains("can mean two things")) == (line, true)
    return (none, mistake.offset)
  }

  (parsed, none)
}

// Returns the formula, or else why the line is refused.
fn outcome(line: Str) -> (Formula?, Text?) {
  parsed = parse(line) catch mistake { return (none, mistake.message) }
  (parsed, none)
}

// Places where a product can stand, as the text before it and the text after it.
const places: List<(Text, Text)> = [
  ("", ""),
  ("1 - y*", " = z"),
  ("sqrt(", ")"),
  ("y^(", ")"),
  ("frac(y, ", ")"),
]

test "an exponent is refused exactly when it may have been meant to take in what follows" {
  numbers: List<Text> = ["1", "2", "10", "1.5"]
  letters: List<Text> = ["n", "X", "pi", "θ"]
  groups: List<Text> = ["(2)", "[n]", "sqrt(n)"]
  factors: List<Text> = ["y", "π", "(y + 1)", "\{y^2}", "sqrt(y)", "frac(1, y)", "y z^2"]
  slashes: List<Text> = ["/3", "/ y", "/(y^2)", "/sqrt(y)"]
  powers: List<Text> = ["y^2", "y ^n", "(y + 1)^-1", "sqrt(y)^(n)", "/2^3", "/ y^n", "/(y)^2"]
  others: List<Text> = ["", "+y", "+/-y", "*y", "div y"]

  base = each("8", "1.5", "x", "pi", "(8)", "sqrt(8)")
  sign = each("", " ", "-", "+", "± ")
  (before, after) = each(places)
  for exponent in numbers + letters + groups {
    is_common =
      sign.is_blank() and numbers.has(exponent) and exponent != "1" and not base[0].is_digit()
    power = "{before}{base}^{sign}{exponent}"
    inside = if sign.is_blank() and exponent is "(2)" | "[n]" { exponent[1..2] } else { exponent }
    for next in factors + slashes + powers + others {
      short = parse("{before}{base}^({sign}{inside}){next}{after}")
      expect meaning("{power} {next}{after}") == (short, none)

      line = "{power}{next}{after}"
      if (factors.has(next) or slashes.has(next)) and not groups.has(exponent) and not is_common {
        expect (line, meaning(line)) == (line, (none, power.size))
      } else {
        expect (line, meaning(line)) == (line, (short, none))
      }
    }
  }
}

test "a raised exponent is the same as a typed one in brackets, whatever follows it" {
  base = each("8", "1.5", "x", "x ", "pi", "(8)", "sqrt[8]", "frac(1, 2)", "a^mb", "2^5/2")
  (raised, typed) =
    each(("¹", "1"), ("²", "2"), ("⁰¹²", "012"), ("ⁿ", "n"), ("⁻¹", "-1"), ("⁻ⁿ", "-n"))
  (before, after) = each(places)
  for next in "|y| y|(y)|y²|y^2|sqrt(y)|frac(1, 2)|/3|/y|/2³|+y|*y|div y|3".split('|') {
    pasted = "{before}{base}{raised}{next}{after}"
    plain = "{before}{base}^({typed}){next}{after}"
    expect (pasted, outcome(pasted)) == (pasted, outcome(plain))
  }
}

test "a second exponent is refused, however the two are written" {
  first = each("x²", "x⁻ⁿ", "x^2", "x^(2)", "x^-n")
  expect refusal(parse, first + each("^3", " ³", " ⁻¹")).1
    == "a^b^c can mean two things: type (a^b)^c or a^(b^c)"
  expect refusal(parse, "x^2³").0 == 3
}

test "a raised exponent needs a base" {
  (before, after) = each(("", "x"), ("1 + ", ""), ("(", ")"), ("x^", ""), ("x¹/", ""))
  expect refusal(parse, "{before}²{after}")
    == (before.size, "expected a number, a letter or a bracket")
}

test "a fraction is refused exactly when it would make a mixed number" {
  numbers: List<Text> = ["2", "10", "1.5"]
  others: List<Text> = ["x", "pi", "(2)", "2^2", "x^2", "2x", "sqrt(2)"]
  first = each(numbers + others + ["x - 2", "x*2", "x + 2"])
  is_number = first[first.size - 1].is_digit() and not first.has('^')
  (before, after) = each(places)
  for top in numbers + others + ["-1", "1 + 2", "1/2"] {
    for (bottom, next) in [
      ("4", ""),
      ("4", "y"),
      ("0.5", "^2"),
      ("4", "/3"),
      ("y", ""),
      ("4y", ""),
    ] {
      fraction = "frac({top}, {bottom}){next}{after}"
      _ = parse("{before}{first}*{fraction}")

      line = "{before}{first} {fraction}"
      is_mixed = is_number and numbers.has(top) and not bottom.has('y')
      offset: Int? = if is_mixed { line.size - fraction.size } else { none }
      expect (line, meaning(line).1) == (line, offset)
    }
  }
}

test "LaTeX's cube root is not taken for a square root" {
  expect refusal(parse, "sqrt[3]\{8}")
    == (7, "sqrt[n]x can mean two things: type root(n, x) or sqrt(n)x")
}

// In LaTeX, square brackets after sqrt hold the index, and the next factor is under the root.
test "a root is refused exactly when LaTeX would take its inside for an index" {
  function = each("sqrt", "sqrt ", "cbrt")
  bracket = each(Bracket.all)
  inside = each("3", "n", "n + 1")
  factors: List<Text> = ["x", " pi", "(x)", "[x]", "\{x + 1}", "sqrt(x)", "frac(1, 2)"]
  others: List<Text> = ["", " + x", "*x", "^2 x", " div x"]
  for (before, after) in [("", ""), ("2", " = y"), ("1 + (", ")/2"), ("2^", ""), ("y/(", ")")] {
    for next in factors + others {
      if before == "2^" and next.starts_with("^") { continue }  // This would be a^b^c.
      line = "{before}{function}{bracket.opening}{inside}{bracket.closing}{next}{after}"
      parsed: Formula? = parse(line) catch _ { none }
      if function.trim() == "sqrt" and bracket is :square and factors.has(next) {
        expect (line, parsed) == (line, none)
      } else {
        expect (line, parsed) == (line, parse("{before}{function}({inside}){next}{after}"))
      }
    }
  }
}

// Each way to print a root, and how the same root begins in the plain notation.
const radicals: List<(Text, Text)> = [
  ("√", "sqrt("),
  ("√ ", "sqrt("),
  ("∛", "cbrt("),
  (" ²√", "sqrt("),
  (" ³√", "cbrt("),
  (" ¹²√", "root(12, "),
  (" ⁿ√", "root(n, "),
]

test "a radical is refused exactly when its bar may have covered what follows" {
  bare: List<Text> = ["2", "1.5", "x", "pi", "θ", "√2", "sqrt(x)", "frac(1, 2)"]
  bracketed: List<Text> = ["(x + 1)", "\{2}", "((x))"]
  factors: List<Text> = ["y", "π", "y²", "frac(1, y)", "/3", "/ y", "/(√3)", "/y²"]
  brackets: List<Text> = ["(y + 1)", "[y]²"]
  exponents: List<Text> = ["²", "⁻ⁿ", "^2", "^(n)"]
  roots: List<Text> = ["√3", "∛(y)", "sqrt(y)", "root(4, y)", "/√3", "/⁴√y", "/ cbrt(y)"]
  others: List<Text> = ["", "+√y", "–y", "*y", "÷y"]

  (radical, opening) = each(radicals)
  (before, after) = each(places + [("2", ""), ("y² ", ""), ("y^2 ", "")])
  gap = each("", " ")
  for operand in bare + bracketed {
    is_bare = bare.has(operand)
    inside = if is_bare { operand[..] } else { operand[1..operand.size - 1] }
    root = "{before}{radical}{operand}{gap}"
    for next in factors + brackets + exponents + roots + others {
      line = "{root}{next}{after}"
      runs_on = gap.is_empty() and (brackets.has(next) or (is_bare and factors.has(next)))
      if runs_on or exponents.has(next) {
        expect (line, meaning(line)) == (line, (none, root.size))
      } else {
        plain = parse("{before}{opening}{inside}){next}{after}")
        expect (line, meaning(line)) == (line, (plain, none))
      }
    }
  }
}

test "a raised run between a factor and √ belongs to the one that it touches" {
  base = each("2", "x", "pi", "(x + 1)", "sqrt(x)")
  (raised, typed) = each(("²", "2"), ("³", "3"), ("¹²", "12"), ("ⁿ", "n"))
  (before, after) = each(places)
  first = "{before}{base}"
  power = parse("{first}^({typed})sqrt(8){after}")
  expect parse("{first}{raised} √8{after}") == power
  expect parse("{first} {raised}√8{after}") == parse("{first} root({typed}, 8){after}")
  expect meaning("{first}{raised}√8{after}") == (none, first.size)
  expect meaning("{first} {raised} √8{after}") == (none, first.size + 1)
}

test "a raised run that can be only an exponent or only an index needs no space" {
  (pasted, plain) = each(
    ("x²∛y", "x^2 cbrt(y)"),
    ("x²sqrt(y)", "x^2 sqrt(y)"),
    ("x⁻¹√y", "x^-1 sqrt(y)"),
    ("x⁻ⁿ√y", "x^-n sqrt(y)"),
    ("³ √8", "cbrt(8)"),
    ("x–³√8=⁴√y", "x - cbrt(8) = root(4, y)"),
    ("1/³√8", "1/cbrt(8)"),
    ("x^³√8", "x^cbrt(8)"),
    ("√³√8", "sqrt(cbrt(8))"),
    ("√2 ³√8", "sqrt(2) cbrt(8)"),
  )
  expect parse(pasted) == parse(plain)
}

test "a raised run that may hold both an exponent and an index is refused" {
  expect refusal(parse, each("2³√8", "x²³√y", "x⁻²³√y"))
    == (1, "2³√8 can mean two things: type 2³ √8 or 2 ³√8")
  expect meaning(each("x^2³√y", "(x)³√y")) == (none, 3)
  expect meaning("√2³√8") == (none, 4)
}

test "an index has no minus, and ∛ takes no other" {
  expect refusal(parse, "⁻²√x") == (0, "expected a number or a letter, as in ⁴√x")
  expect refusal(parse, "2 ⁻²√x") == (2, "expected a number or a letter, as in ⁴√x")
  expect refusal(parse, "²∛x") == (0, "expected a number, a letter or a bracket")
}

test "a root whose end is lost gets a hint" {
  expect refusal(parse, "√2x") == (4, "√ab can mean two things: type √(ab) or √a b")
  expect refusal(parse, "√9/16") == (4, "√a/b can mean two things: type √(a/b) or √a / b")
  expect refusal(parse, "√b² – 4ac") == (4, "√a² can mean two things: type √(a²) or sqrt(a)²")
  expect refusal(parse, "√(x-1)(x-2)")
    == (8, "√(a)(b) can mean two things: type √((a)(b)) or √(a) (b)")
}

test "a radical is refused wherever the plain root is" {
  (pasted, plain) = each(
    ("1/2√3", "1/2sqrt(3)"),
    ("1/√2 x", "1/sqrt(2) x"),
    ("6÷2√3", "6÷2sqrt(3)"),
    ("2^n√3", "2^nsqrt(3)"),
    ("√2 3", "sqrt(2) 3"),
    ("√[3]\{8}", "sqrt[3]\{8}"),
    ("√[3] x", "sqrt[3] x"),
    ("√(x", "sqrt(x"),
    ("1 + √", "1 + sqrt()"),
  )
  expect refusal(parse, pasted).1 == refusal(parse, plain).1
  expect refusal(parse, "√–1") == (3, refusal(parse, "2*-1").1)
}

test "a radical after ^ needs a space to end the exponent" {
  next = each("y", "/3", "√3", "/√3")
  expect meaning("x^√2{next}") == (none, 6)
  expect parse("x^√2 {next}") == parse("x^(sqrt(2)){next}")
}

test "a radical after ^ needs no space before a root that has its own exponent" {
  next = each("sqrt(3)²", "/sqrt(3)²")
  expect parse("x^√2{next}") == parse("x^(sqrt(2)){next}")
}

// Returns every way to join the first `count` letters.
fn lines_of(count: Int) -> List<List<Text>> {
  if count == 1 { return [["a"]] }
  last = "abcde"[count - 1..count]
  lines_of(count - 1).flat_map(line => habits.joins.map(join => line + [join, last]))
}

fn expect_one_value_or_refusal(pieces: [Text]) {
  line = pieces.join(" ")
  values = Set.of(habits.all.map(habit => habits.line_value(pieces, habit))).keys()
  parsed = parse(line) catch mistake {
    expect (line, values.size > 1, mistake.message.contains("can mean two things"))
      == (line, true, true)
    return
  }

  expect (line, values) == (line, [habits.row_value(parsed.first)])
}

test "a line is refused exactly when people would work it out differently" {
  minus: List<Text> = ["-"]
  for line in lines_of(each(1..=5)) {
    expect_one_value_or_refusal(line)
    expect_one_value_or_refusal(minus + line)
  }
}

test "the same holds with a bracket around any of its letters" {
  first = each(0..4)
  last = each(first..4)
  for line in lines_of(4) {
    var pieces = copy line
    pieces.insert(2 * last + 1, ")")
    pieces.insert(2 * first, "(")
    expect_one_value_or_refusal(pieces)
  }
}

test "a slip is reported where it is" {
  expect refusal(parse, "a +") == (3, "expected a number, a letter or a bracket")
  expect refusal(parse, "*a") == (0, "expected a number, a letter or a bracket")
  expect refusal(parse, "()") == (1, "expected a number, a letter or a bracket")
  expect refusal(parse, "[a)") == (2, "expected \"]\"")
  expect refusal(parse, "(a = b)") == (3, "expected \")\"")
  expect refusal(parse, "a)") == (1, "\")\" closes nothing")
  expect refusal(parse, "1,000") == (1, "expected an operator")
  expect refusal(parse, "sqrt 2") == (5, "expected \"(\"")
  expect refusal(parse, "frac(1)") == (6, "expected \",\"")
  expect refusal(parse, "root(-2, x)") == (5, "expected a number or a letter, as in root(4, x)")
}

test "nesting is limited" {
  _ = parse("(".repeat(1000) + "x" + ")".repeat(1000))
  expect refusal(parse, "(".repeat(1001) + "x" + ")".repeat(1001))
    == (1001, "more than 1000 groups are inside one another")
  expect refusal(parse, "1/x^sqrt(".repeat(334) + "x" + ")".repeat(334))
    == (0, "more than 1000 groups are inside one another")
}

test "radicals count toward the nesting" {
  (opening, closing) = each(("√", ""), ("∛(", ")"), ("⁴√", ""))
  expect parse(opening.repeat(1000) + "x" + closing.repeat(1000)).nesting() == 1000
  count = each(1001, 100_000)
  expect refusal(parse, opening.repeat(count) + "x" + closing.repeat(count)).1
    == "more than 1000 groups are inside one another"
}
