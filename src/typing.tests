import ./notation
import ./samples

test "a formula is written as a teacher would type it" {
  typed = each(
    "x = (-b +/- sqrt(b^2 - 4 a c))/(2 a)",
    "frac(1, 2) p i div pi",
    "(a/b)^(-n) <= root(4, x) * cbrt(y)",
  )
  expect write(notation.parse(typed)) == typed
}

test "every formula can be typed, and parses back to itself" {
  for seed in 0..2000 {
    formula = samples.formula_from(seed)
    expect notation.parse(write(formula)) == formula
  }
}
