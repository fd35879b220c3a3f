import ./refusals { refusal }

test "a line may begin with a number, an item or both" {
  expect parse(each("3.", "3)", " 3.\tAdd", "3)\u{a0}(A)", "3. (a)b", "3. 4.")).labels
    == Labels { question: "3", item: none }
  expect parse(each("(a)", " (a) 3.", "(a) (b)")).labels == Labels { question: none, item: "a" }
  expect parse("012)\t(xiv) Add").labels == Labels { question: "012", item: "xiv" }
}

test "what is not quite a label stays as words" {
  text = each("3.5 m", "3.(a)", "3", "3.)", ". a", "(3)", "a)", "()", "(ab)", "(A)", "(é)", "(a).")
  expect parse(text)
    == Line { labels: Labels { question: none, item: none }, words: [text], formulas: [] }
}

test "a mistake in a formula is placed in the whole line" {
  expect refusal(parse, "8. Simplify $1/2x$.")
    == (16, "a/bc can mean two things: type a/(bc) or frac(a, b)c")
  expect refusal(parse, "$x$ or $y +$") == (11, "expected a number, a letter or a bracket")
  expect refusal(parse, "Add $x\ty$").0 == 6
  expect refusal(parse, each("Add $$.", "Add $ $", "Add $$x$$")) == (4, "this formula is empty")
  expect refusal(parse, each("$x$ $", "$x$ $y + 1")) == (4, "this $ has no $ to end its formula")
}

test "a sign of mathematics is refused outside the dollar signs" {
  for sign in "+ * / ^ = < > − ± × ÷ ≠ ≤ ≥ √ ∛ ⁰ ¹ ² ³ ⁴ ⁵ ⁶ ⁷ ⁸ ⁹ ⁿ ⁻".words() {
    message = "\"{sign}\" is mathematics: put its formula between dollar signs"
    expect refusal(parse, "1. a{sign}b $x$") == (4, message)
    expect refusal(parse, "$x$ {sign} $y$") == (4, message)
  }
}

test "a dash outside the dollar signs stays among the words" {
  text = each("Class 9 – algebra", "pages 3–5", "–x", "–")
  expect parse(text).words == [text]
}

test "a hyphen has to join a letter on to a word or a formula" {
  good = each("2-digit", "$x$-axis", "($x$)-axis", "\"x\"-axis", "«x»-axis", "one-to-one", "दो-दो")
  expect parse(good).labels == Labels { question: none, item: none }

  bad = each(
    "-x",
    "1. -x",
    "a -b",
    "a\u{a0}-b",
    "$a$ -b",
    "f(-x)",
    "\"-x\"",
    "“-x”",
    "«-x»",
    "a »-x«",
    "a - b",
    "a- b",
    "x-1",
    "x-",
    "a--b",
    "$x$-$y$",
    "x-$y$",
    "$x$-1",
  )
  expect refusal(parse, bad)
    == (
      bad.find('-') else panic("no hyphen"),
      "\"-\" is mathematics: put its formula between dollar signs",
    )
}

test "a closing quotation mark counts as a word before a hyphen" {
  text = each("Say ”-x", "Say ’-y")
  expect parse(text).words == [text]
}

test "words that would be heard as the script's own are refused" {
  (words, name) = each(
    ("begin maths", "\"begin maths\""),
    ("BEGIN \t Maths,", "\"begin maths\""),
    ("End\u{a0}maths", "\"end maths\""),
    ("end-maths", "\"end maths\""),
    ("end \u{200b}“maths”", "\"end maths\""),
    ("Part 2", "\"part\" before a number"),
    ("part2", "\"part\" before a number"),
    ("PART (12)", "\"part\" before a number"),
    ("part २", "\"part\" before a number"),
    ("part $2$", "\"part\" before a number"),
    ("part($ 2.5 $)", "\"part\" before a number"),
  )
  before = each("", "1. Do ", "(", "$x$", "$x$-", "2")
  expect refusal(parse, "{before}{words}{each("", ".", " $y$")}")
    == (before.size, "{name} would be heard as the script's own words: say it another way")
}

test "words that only look like the script's own are fine" {
  text = each(
    "weekend maths",
    "begin mathsheets",
    "The end. Maths is over",
    "end $x$ maths",
    "3 apart 2 parts 1",
    "Shade one part. 2 are left",
    "part (a), part $x$ and part $2x$",
  )
  expect parse(text).words.size == text.count("$") / 2 + 1
}

test "the first mistake of a line is the one that is reported" {
  expect refusal(parse, each("a part $2", "a part $2$3", "a part - $2$")).0 == 2
  expect refusal(parse, each("a part 2 + $1/2x$ $", "a + part 2 $1/2x$ $", "a $$ + part 2 $")).0
    == 2
}

// What stands between two prices may or may not be a good formula.
test "a line with two prices is refused with the hint for a price, whatever is between them" {
  between = each(" to ", " and ", ", ", "-", " + ", "", " each, but a book is ", " से ")
  before = each("", "1. From US", "If $x$ is ", "$x + 1$ ")
  (cents, after) = each(("", ""), ("0", "."), (".50", " or $2"), ("", " for $y$"))
  for digit in 0..=9 {
    start = "{before}${digit}{cents}{between}"
    expect refusal(parse, "{start}${9 - digit}{after}")
      == (start.size, "this $ may begin a price: write a price in words, as in \"5 dollars\"")
  }
}

test "only a digit straight after it keeps a $ from ending a formula" {
  text = each("$ x + 1 $", "₹$p$", "2$x$", "$2$ 3", "$x$.5", "$n$th", "$x$२", "$ 5 to $ 8")
  expect parse(text).formulas.size == 1
}
