import ./notation
import ./samples
import ./translate

test "a formula is written as a teacher would type it" {
  typed = each(
    "x = (-b +/- sqrt(b^2 - 4 a c))/(2 a)",
    "frac(1, 2) p i div pi",
    "(a/b)^(-n) <= root(4, x) * cbrt(y)",
  )
  expect write(notation.parse(typed)) == typed
}

test "every formula can be typed, and parses back to itself" {
  for seed in 0..2000 {
    formula = samples.formula_from(seed)
    expect notation.parse(write(formula)) == formula
  }
}

// `speak` would name none of these parts, but a teacher may.
test "whatever read prints is accepted as the same formula, and it prints no mixed number" {
  pieces: List<Text> = ["1", "x", "minus 1", "2 squared", "2 x", "open bracket 1 close bracket"]
  first = each("2", "x minus 2", "2 times", "2 squared", "x", "x to the power n close power")
  next = each("", " y", " close fraction y", " close fraction squared")
  for top in pieces {
    for bottom in pieces {
      is_mixed = first.ends_with("2") and top == "1" and bottom == "1" and next != " y"
      plain = "{first} fraction {top} over {bottom}{next}"
      var scripts = [plain, "Part 1 means {plain}. The formula reads cube root of part 1."].list()
      scripts.push(
        "Part 1 means {top}. The formula reads {first} fraction part 1 over {bottom}{next}."
      )
      if next != " y" {
        scripts.push(
          "Part 1 means {bottom}. The formula reads {first} fraction {top} over part 1{next}."
        )
        scripts.push(
          "Part 1 means {top}. Part 2 means {bottom}. "
            + "The formula reads {first} fraction part 1 over part 2{next}."
        )
      }

      for script in scripts {
        heard = translate.from_script(script) catch mistake {
          expect (script, is_mixed, mistake.message.contains("mixed number"))
            == (script, true, true)
          continue
        }

        expect (script, is_mixed, notation.parse(write(heard))) == (script, false, heard)
      }
    }
  }
}
