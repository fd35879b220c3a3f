fn full(typed: Str) -> Text { write(worksheet.parse(typed), :full, 3) }
fn short(typed: Str) -> Text { write(worksheet.parse(typed), :short, 3) }

test "only one number or letter alone is said bare" {
  expect full("$1.50$ $x$ $ X $ $π$ and so on") == "1.50 x capital X pi and so on"
  (typed, said) = each(
    ("-1", "minus 1"),
    ("2x", "2 x"),
    ("x^2", "x squared"),
    ("(x)", "open bracket x close bracket"),
    ("x = 1", "x equals 1"),
  )
  expect full("${typed}$") == "begin maths {said} end maths."
}

test "a formula is set off by spaces, except from a bracket before it and punctuation after it" {
  expect full("a$x$b$2$$3$[$y$]'$z$'") == "a x b 2 3 [ y ]' z '"
  expect full("f($x$)($2y$)") == "f(x)(begin maths 2 y end maths)"
  sign = each(".", ",", ";", ":", "?", "!", ")", "-")
  expect full("$2x${sign}a") == "begin maths 2 x end maths{sign}a"
}

test "each gap becomes one space, even beside a formula" {
  expect full("\u{a0} 1.\t a\u{2003}\tb  (  $x$  ) \u{a0}") == "Question 1. a b ( x )"
  expect short("$2x$ . $2$ .5") == "begin maths 2 x end maths . 2 .5"
}

test "a line gains a full stop only if it ends in a formula" {
  expect full(each("Find $x$", "Find $x$ \u{a0}", "Find $x$.")) == "Find x."
  expect full("Find $x$ now") == "Find x now"
}

test "end maths is left out only before a sign that has white space or nothing after it" {
  sign = each(".", "?", "!")
  expect short("$2x${sign}") == "begin maths 2 x{sign}"
  expect short("$2x${sign}\u{a0}Go") == "begin maths 2 x{sign} Go"
  expect short("$2x${sign}$y$") == "begin maths 2 x{sign} y."
  expect full("$2x${sign}") == "begin maths 2 x end maths{sign}"
  next = each("5", ")", "!", "Go")
  expect short("$2x${sign}{next}") == "begin maths 2 x end maths{sign}{next}"
}
