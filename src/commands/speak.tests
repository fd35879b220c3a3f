// What `speak` says for a formula, and what it refuses.
import server/scenarios { CommandResult, run_command }
import ../main { with_tool }

// ## Lines that can mean two things

test "nothing is spoken for a line that can mean two things" with scenarios {
  with_tool(() => {
    expect run_command("speak --form short", input: "6÷2(1+2)\nSqrt(x)\n6÷2×(1+2)")
      == CommandResult {
        exit_code: 1,
        stdout: "6 divided by 2 times open bracket 1 plus 2\n",
        stderr: "aloud: line 1, column 4: a div bc can mean two things: type a div (bc) or (a div b)c\n"
          + "aloud: line 2, column 1: Sqrt can mean two things: type sqrt, or space its letters\n",
      }
  })
}

test "a word or a Greek letter that the notation lacks is not spelled out" with scenarios {
  with_tool(() => {
    expect run_command("speak", input: "x = 2 or x = 3\nv = f lambda") == CommandResult {
      exit_code: 1,
      stderr: "aloud: line 1, column 7: or is not part of the notation: for a product, space its letters\n"
        + "aloud: line 2, column 7: lambda is not part of the notation: for a product, space its letters\n",
    }
  })
}

test "a mixed number is not spoken as a product" with scenarios {
  hint = "2 frac(1, 2) can mean two things: type (2 + 1/2) or 2*frac(1, 2)\n"
  typed = "2 frac(1, 2)\nx - 3frac(1, 4)y\n2*frac(1, 2)\n2 frac(x, 3)\nx^2 frac(1, 2)\n"
  with_tool(() => {
    expect run_command("speak --form full", input: typed) == CommandResult {
      exit_code: 1,
      stdout: "2 times fraction 1 over 2 close fraction\n"
        + "2 fraction x over 3 close fraction\n"
        + "x squared fraction 1 over 2 close fraction\n",
      stderr: "aloud: line 1, column 3: {hint}aloud: line 2, column 6: {hint}",
    }
  })
}

// ## Exponents

test "an exponent that may have been meant to run on is refused" with scenarios {
  beside = "a^mn can mean two things: type a^(mn) or a^m n\n"
  over = "a^m/n can mean two things: type a^(m/n) or a^m / n\n"
  typed = "(a^m)^n = a^mn\na^m/n\nx^1/2\nx^-2/3\n8^2/3\n2^2x\nx^n(x + 1)\nx + 1\n"
  with_tool(() => {
    expect run_command("speak --form short", input: typed) == CommandResult {
      exit_code: 1,
      stdout: "x plus 1\n",
      stderr: "aloud: line 1, column 14: {beside}"
        + "aloud: line 2, column 4: {over}"
        + "aloud: line 3, column 4: {over}"
        + "aloud: line 4, column 5: {over}"
        + "aloud: line 5, column 4: {over}"
        + "aloud: line 6, column 4: {beside}"
        + "aloud: line 7, column 4: {beside}",
    }
  })
}

test "an exponent is spoken if it is a common one, or if it is plain where it ends" with scenarios {
  (line, script) = each(
    ("x^2y", "x squared y"),
    ("x^2/4", "x squared over 4"),
    ("(x + 1)^2/4", "fraction open bracket x plus 1 close bracket squared over 4"),
    ("a^mb^n", "a to the power m close power b to the power n"),
    ("2^5/2^3", "fraction 2 to the power 5 close power over 2 cubed"),
    ("x^-1y^-1", "x to the power minus 1 close power y to the power minus 1"),
    ("a^m n", "a to the power m close power n"),
    ("8^2 / 3", "8 squared over 3"),
    ("8^(2/3)", "8 to the power fraction 2 over 3"),
    ("2^(2)x", "2 squared x"),
    ("a^2n", "a squared n"),
    (
      "x^√2sqrt(3)²",
      "x to the power square root of 2 close power the square root of 3 close root squared",
    ),
  )
  with_tool(() => {
    expect run_command("speak --form short", input: line) == CommandResult { stdout: "{script}\n" }
  })
}

test "raised exponents and dashes are spoken as the plain ones are" with scenarios {
  (line, script) = each(
    ("x² – 5x + 6 = 0", "x squared minus 5 x plus 6 equals 0"),
    ("10¹² + x⁻¹", "10 to the power 12 close power plus x to the power minus 1 close power"),
    ("(a + b)⁻ⁿ", "open bracket a plus b close bracket to the power minus n close power"),
    ("2²x", "2 squared x"),
    ("8²/4", "8 squared over 4"),
    ("–a²b³ + c^4", "minus a squared b cubed plus c to the power 4 close power"),
    ("x⁰ = 1", "x to the power 0 close power equals 1"),
  )
  with_tool(() => {
    expect run_command("speak --form full", input: line) == CommandResult { stdout: "{script}\n" }
  })
}

// ## Roots

test "a square or cube root beside a factor is said with its the" with scenarios {
  (line, full, short) = each(
    ("x sqrt(y)", "x the square root of y close root", "x the square root of y"),
    (
      "(a + b)cbrt(2) + 1",
      "open bracket a plus b close bracket the cube root of 2 close root plus 1",
      "open bracket a plus b close bracket the cube root of 2 close root plus 1",
    ),
    (
      "2*sqrt(3) = sqrt(2)sqrt(6)",
      "2 times square root of 3 close root equals square root of 2 close root the square root of 6 close root",
      "2 times square root of 3 equals square root of 2 close root the square root of 6",
    ),
    (
      "x root(4, y) + x root(3, y)",
      "x root with index 4 of y close root plus x the cube root of y close root",
      "x root with index 4 of y close root plus x the cube root of y",
    ),
  )
  with_tool(() => {
    expect run_command("speak", input: line)
      == CommandResult { stdout: "{line}\n  full:  {full}\n  short: {short}\n" }
  })
}

test "root signs are spoken as the plain roots are" with scenarios {
  with_tool(() => {
    expect run_command("speak --form short", input: "1/(√3 + √2)\n√(x² + 1) – sqrt(y)\n1/√x\n")
      == CommandResult {
        stdout: "fraction 1 over square root of 3 close root plus square root of 2\n"
          + "square root of x squared plus 1 close root minus square root of y\n"
          + "fraction 1 over square root of x\n",
      }

    expect run_command("speak --form short --depth 2", input: "√(1 + 1/(x + 2ⁿ))\n")
      == CommandResult {
        stdout: "Part 1 means x plus 2 to the power n. "
          + "The formula reads square root of 1 plus fraction 1 over part 1.\n",
      }
  })
}

test "a raised index is spoken as the plain one is" with scenarios {
  with_tool(() => {
    expect run_command("speak --form short", input: "∛8 = ³√8\n⁴√16 + ⁿ√a\n") == CommandResult {
      stdout: "cube root of 8 equals cube root of 8\n"
        + "root with index 4 of 16 close root plus root with index n of a\n",
    }
  })
}

// ## Pasted formulas

test "a pasted formula is shown above its scripts as it was pasted" with scenarios {
  with_tool(() => {
    expect run_command("speak", input: "x² – 5x + 6 = 0\n2√3\n") == CommandResult {
      stdout: "x² – 5x + 6 = 0\n  full:  x squared minus 5 x plus 6 equals 0\n"
        + "  short: x squared minus 5 x plus 6 equals 0\n"
        + "2√3\n  full:  2 the square root of 3 close root\n  short: 2 the square root of 3\n",
    }
  })
}

test "a pasted sign that makes no formula is reported at its column" with scenarios {
  with_tool(() => {
    expect run_command("speak --form full", input: "x⁻\nx²ⁿ\n²x\n1 + √\nx³\n") == CommandResult {
      exit_code: 1,
      stdout: "x cubed\n",
      stderr: "aloud: line 1, column 2: ⁻ is not a number or n: use ^, as in x^(2n - 1)\n"
        + "aloud: line 2, column 2: ²ⁿ is not a number or n: use ^, as in x^(2n - 1)\n"
        + "aloud: line 3, column 1: expected a number, a letter or a bracket\n"
        + "aloud: line 4, column 6: expected a number, a letter or a bracket\n",
    }
  })
}
