// These tests run the real main on a simulated machine.
import random
import unicode
import server/scenarios { CommandResult, run_command, start_command, write_file }
import ./samples

fn with_tool(scene: fn()) {
  scenarios.run(main, autostart: false, files: [("sheet", "# Sheet 1\r\n\r\n a + b/c \r\n")], scene)
}

test "a worksheet is spoken, without its comments and blank lines" with scenarios {
  with_tool(() => {
    expect run_command("speak sheet") == CommandResult {
      stdout: "a + b/c\n  full:  a plus fraction b over c close fraction\n"
        + "  short: a plus fraction b over c\n",
    }

    expect run_command("speak", input: "") == CommandResult {}
  })
}

test "a worksheet whose lines end in a bare CR keeps its formulas apart" with scenarios {
  with_tool(() => {
    expect run_command("speak --form short", input: each("", "# Sheet 1\r") + "x + 1\ry + 2\r")
      == CommandResult { stdout: "x plus 1\ny plus 2\n" }
  })
}

test "two columns are not run together" with scenarios {
  with_tool(() => {
    expect run_command("speak --form short", input: "\tx + 1\t\nx + 1\ty + 2\n") == CommandResult {
      exit_code: 1,
      stdout: "x plus 1\n",
      stderr: "aloud: line 2, column 6: a tab can mean two formulas: put each on its own line, or type a space\n",
    }
  })
}

test "two columns of scripts are not run together" with scenarios {
  with_tool(() => {
    expect run_command("read", input: "\tx plus 1\t\nx plus 1\ty plus 2\n") == CommandResult {
      exit_code: 1,
      stdout: "x + 1\n",
      stderr: "aloud: line 2, column 9: a tab can mean two scripts: put each on its own line, or type a space\n",
    }
  })
}

// Every character that Unicode counts as white space, all of which lie below U+10000.
const white_space: List<Char> = List
  .filled_by(0x10000, code => u32(code))
  .filter_map(code => Char.of(code))
  .filter(c => c.is_space())

// Whether the character moves along a line. Any other white space moves down the page.
fn is_gap(space: Char) -> Bool { space == '\t' or unicode.category(space) is :space_separator }

test "white space is a gap in a formula, the end of its line, or a tab that is refused"
    with scenarios {
  with_tool(() => {
    for space in white_space {
      spoken = run_command("speak --form short", input: "a{space}-b")
      if space == '\t' {
        expect (spoken.exit_code, spoken.stdout) == (1, "")
        continue
      }

      stdout: Text = if is_gap(space) { "a minus b\n" } else { "a\nminus b\n" }
      expect (space, spoken) == (space, CommandResult { stdout })
    }
  })
}

// Both commands meet an answer, a mistake, a comment, a blank line and bytes that are not text.
const sheet_lines: List<List<u8>> = [
  copy "x".bytes,
  copy "π − 1".bytes,
  copy "y plus 2".bytes,
  copy "# Sheet 1".bytes,
  copy " ".bytes,
  [0xc2],
]

test "a sheet has the same answers however its lines end" (picks: [(u8, u8); 8]) with scenarios {
  endings = white_space.filter(space => not is_gap(space)).map(space => "{space}") + ["\r\n"]
  var plain = List<u8>(), mixed = List<u8>()
  for (line_pick, ending_pick) in picks {
    line = sheet_lines[Int(line_pick) % sheet_lines.size]
    plain.append(concat([line, "\n"]))
    mixed.append(concat([line, endings[Int(ending_pick) % endings.size]]))
  }

  with_tool(() => {
    for command in ["speak", "read"] {
      expect run_command(command, input: mixed) == run_command(command, input: plain)
    }
  })
}

test "--form prints just the scripts" with scenarios {
  with_tool(() => {
    expect run_command("speak --form short sheet")
      == CommandResult { stdout: "a plus fraction b over c\n" }
    expect run_command("speak --form full sheet")
      == CommandResult { stdout: "a plus fraction b over c close fraction\n" }
    expect run_command("speak --form long sheet").exit_code == 2
  })
}

test "--depth says when parts are named" with scenarios {
  with_tool(() => {
    expect run_command("speak --form short --depth 1", input: "sqrt(1/x)") == CommandResult {
      stdout: "Part 1 means 1 over x. The formula reads square root of part 1.\n",
    }

    expect run_command("speak --depth 1", input: "sqrt(1/x)") == CommandResult {
      stdout: "sqrt(1/x)\n"
        + "  full:  Part 1 means 1 over x. The formula reads square root of part 1 close root.\n"
        + "  short: Part 1 means 1 over x. The formula reads square root of part 1.\n",
    }

    expect run_command("speak --depth 0 sheet").exit_code == 2
  })
}

test "a mistake is reported with its place, and the other lines are spoken" with scenarios {
  with_tool(() => {
    expect run_command("speak", input: "\nπ × ?\nx") == CommandResult {
      exit_code: 1,
      stdout: "x\n  full:  x\n  short: x\n",
      stderr: "aloud: line 2, column 5: \"?\" is not part of the notation\n",
    }
  })
}

test "nothing is spoken for a line that can mean two things" with scenarios {
  with_tool(() => {
    expect run_command("speak --form short", input: "6÷2(1+2)\nSqrt(x)\n6÷2×(1+2)")
      == CommandResult {
        exit_code: 1,
        stdout: "6 divided by 2 times open bracket 1 plus 2\n",
        stderr: "aloud: line 1, column 4: a div bc can mean two things: type a div (bc) or (a div b)c\n"
          + "aloud: line 2, column 1: Sqrt can mean two things: type sqrt, or space its letters\n",
      }
  })
}

test "an exponent that may have been meant to run on is refused" with scenarios {
  beside = "a^mn can mean two things: type a^(mn) or a^m n\n"
  over = "a^m/n can mean two things: type a^(m/n) or a^m / n\n"
  sheet = "(a^m)^n = a^mn\na^m/n\nx^1/2\nx^-2/3\n8^2/3\n2^2x\nx^n(x + 1)\nx + 1\n"
  with_tool(() => {
    expect run_command("speak --form short", input: sheet) == CommandResult {
      exit_code: 1,
      stdout: "x plus 1\n",
      stderr: "aloud: line 1, column 14: {beside}"
        + "aloud: line 2, column 4: {over}"
        + "aloud: line 3, column 4: {over}"
        + "aloud: line 4, column 5: {over}"
        + "aloud: line 5, column 4: {over}"
        + "aloud: line 6, column 4: {beside}"
        + "aloud: line 7, column 4: {beside}",
    }
  })
}

test "the common forms keep their short exponent, and so does one before a space" with scenarios {
  (line, script) = each(
    ("x^2y", "x squared y"),
    ("x^2/4", "x squared over 4"),
    ("(x + 1)^2/4", "fraction open bracket x plus 1 close bracket squared over 4"),
    ("a^mb^n", "a to the power m close power b to the power n"),
    ("2^5/2^3", "fraction 2 to the power 5 close power over 2 cubed"),
    ("x^-1y^-1", "x to the power minus 1 close power y to the power minus 1"),
    ("a^m n", "a to the power m close power n"),
    ("8^2 / 3", "8 squared over 3"),
    ("8^(2/3)", "8 to the power fraction 2 over 3"),
    ("2^(2)x", "2 squared x"),
    ("a^2n", "a squared n"),
  )
  with_tool(() => {
    expect run_command("speak --form short", input: line) == CommandResult { stdout: "{script}\n" }
  })
}

test "a word or a Greek letter that the notation lacks is not spelled out" with scenarios {
  with_tool(() => {
    expect run_command("speak", input: "x = 2 or x = 3\nv = f lambda") == CommandResult {
      exit_code: 1,
      stderr: "aloud: line 1, column 7: or is not part of the notation: for a product, space its letters\n"
        + "aloud: line 2, column 7: lambda is not part of the notation: for a product, space its letters\n",
    }
  })
}

test "read shows what a script means, and refuses one with two meanings" with scenarios {
  with_tool(() => {
    expect run_command("read", input: "a plus b over c\nfraction a plus b over c\n")
      == CommandResult {
        exit_code: 1,
        stdout: "(a + b)/c\n",
        stderr: "aloud: line 1, column 10: this \"over\" can be heard in two ways\n",
      }
  })
}

test "a square or cube root beside a factor is said with its the" with scenarios {
  (line, full, short) = each(
    ("x sqrt(y)", "x the square root of y close root", "x the square root of y"),
    (
      "(a + b)cbrt(2) + 1",
      "open bracket a plus b close bracket the cube root of 2 close root plus 1",
      "open bracket a plus b close bracket the cube root of 2 close root plus 1",
    ),
    (
      "2*sqrt(3) = sqrt(2)sqrt(6)",
      "2 times square root of 3 close root equals square root of 2 close root the square root of 6 close root",
      "2 times square root of 3 equals square root of 2 close root the square root of 6",
    ),
    (
      "x root(4, y) + x root(3, y)",
      "x root with index 4 of y close root plus x the cube root of y close root",
      "x root with index 4 of y close root plus x the cube root of y",
    ),
  )
  with_tool(() => {
    expect run_command("speak", input: line)
      == CommandResult { stdout: "{line}\n  full:  {full}\n  short: {short}\n" }
  })
}

test "read refuses a root that sounds like a power" with scenarios {
  scripts = "x the square root of y\nx square root of y\nx cube root of y\nsquare root of y\n"
  with_tool(() => {
    expect run_command("read", input: scripts) == CommandResult {
      exit_code: 1,
      stdout: "x sqrt(y)\nsqrt(y)\n",
      stderr: "aloud: line 2, column 3: this \"square\" can be heard as a power: say \"the square root of\"\n"
        + "aloud: line 3, column 3: this \"cube\" can be heard as a power: say \"the cube root of\"\n",
    }
  })
}

test "a mixed number is not spoken as a product" with scenarios {
  hint = "2 frac(1, 2) can mean two things: type (2 + 1/2) or 2*frac(1, 2)\n"
  sheet = "2 frac(1, 2)\nx - 3frac(1, 4)y\n2*frac(1, 2)\n2 frac(x, 3)\nx^2 frac(1, 2)\n"
  with_tool(() => {
    expect run_command("speak --form full", input: sheet) == CommandResult {
      exit_code: 1,
      stdout: "2 times fraction 1 over 2 close fraction\n"
        + "2 fraction x over 3 close fraction\n"
        + "x squared fraction 1 over 2 close fraction\n",
      stderr: "aloud: line 1, column 3: {hint}aloud: line 2, column 6: {hint}",
    }
  })
}

test "read refuses a mixed number, even one that is made of parts" with scenarios {
  hint = "can be heard in two ways: use the script for (2 + 1/2) or 2*frac(1, 2)\n"
  scripts = "2 fraction 1 over 2\nPart 1 means 1. The formula reads 2 fraction part 1 over 2.\n"
  with_tool(() => {
    expect run_command("read", input: scripts) == CommandResult {
      exit_code: 1,
      stderr: "aloud: line 1, column 3: a mixed number {hint}"
        + "aloud: line 2, column 46: part 1 makes a mixed number, which {hint}",
    }
  })
}

test "read refuses a full stop inside a sentence" with scenarios {
  scripts = "square root of x. plus 1\n2 fraction 1 over 2\n1.5 plus x.\n"
    + "Part 1 means x plus 1. The formula reads square root of part 1.\n"
  with_tool(() => {
    expect run_command("read", input: scripts) == CommandResult {
      exit_code: 1,
      stdout: "1.5 + x\nsqrt(x + 1)\n",
      stderr: "aloud: line 1, column 17: a full stop here sounds like the end: take it out, and use a closing word to end a group\n"
        + "aloud: line 2, column 3: a mixed number can be heard in two ways: use the script for (2 + 1/2) or 2*frac(1, 2)\n",
    }
  })
}

test "input that cannot be read is reported" with scenarios {
  with_tool(() => {
    expect run_command("speak missing")
      == CommandResult { exit_code: 2, stderr: "aloud: \"missing\": no such file or folder\n" }

    write_file("binary", [u8(255), 10])
    expect run_command("speak binary") == CommandResult {
      exit_code: 1,
      stderr: "aloud: line 1, column 1: the line is not UTF-8 text\n",
    }
  })
}

test "a reader that goes away ends the tool with 141" with scenarios {
  with_tool(() => {
    process = start_command("speak sheet")
    process.close_output()
    expect process.wait_for_exit(1m) == 141
  })
}

fn damaged(line: Str, position: u16, insertion: Str) -> List<u8> {
  at = Int(position) % line.size
  concat([line.bytes[..at], insertion, line.bytes[at + 1..]])
}

test "a damaged line is answered or refused, and never panics" (seed: u16, at: u16, junk: Text) {
  formula = samples.formula_from(seed)
  options = Speak { file: none, form: none, depth: 2 }
  _ = try_line(
    damaged(typing.write(formula), at, junk),
    :formulas,
    line => speak_line(line, options),
  )
  _ = try_line(damaged(translate.to_script(formula, :short, 2), at, junk), :scripts, read_line)
}

test "a worksheet is spoken with its labels and its words" with scenarios {
  sheet = """
    # for Monday
    Class 9:  algebra

    1. Simplify:
    (i)\t$x/2 + x/3$
    (ii) $(a + b)/c$
    2) (a) Multiply $x + 1$ by $y$.
    3.

    """
  stdout = """
    Class 9: algebra
    Question 1. Simplify:
    Item i. begin maths fraction x over 2 close fraction plus fraction x over 3 close fraction end maths.
    Item ii. begin maths fraction a plus b over c close fraction end maths.
    Question 2. Item a. Multiply begin maths x plus 1 end maths by y.
    Question 3.

    """
  with_tool(() => {
    write_file("monday.txt", sheet)
    expect run_command("sheet monday.txt") == CommandResult { stdout }
  })
}

test "the short form leaves out end maths only where a sentence ends" with scenarios {
  sheet = """
    4. If $x = sqrt(2)$, find $1/(x + 1)$
    5. Is $x - 1$ a factor of $x^n - 1$? Say why.
    6. Add $sqrt(x)$ to $2^n$. Then halve it!
    7. Go on: $1$, $2^n$...

    """
  stdout = """
    Question 4. If begin maths x equals square root of 2 end maths, find begin maths fraction 1 over x plus 1.
    Question 5. Is begin maths x minus 1 end maths a factor of begin maths x to the power n close power minus 1? Say why.
    Question 6. Add begin maths square root of x end maths to begin maths 2 to the power n. Then halve it!
    Question 7. Go on: 1, begin maths 2 to the power n end maths...

    """
  with_tool(() => {
    expect run_command("sheet --form short", input: sheet) == CommandResult { stdout }
  })
}

test "a lone number or letter is said bare, and a formula is set off by spaces" with scenarios {
  sheet = """
    (b) Find the $n$th term ($n > 1$) and $A$.
    Where does $y = 2x$ meet the $x$-axis?
    A 2-digit number is $pi$ or $2.50$
    3.5 is not a label, nor is (a).
    9. हल कीजिए: $2x = 6$

    """
  stdout = """
    Item b. Find the n th term (begin maths n is greater than 1 end maths) and capital A.
    Where does begin maths y equals 2 x end maths meet the x-axis?
    A 2-digit number is pi or 2.50.
    3.5 is not a label, nor is (a).
    Question 9. हल कीजिए: begin maths 2 x equals 6.

    """
  with_tool(() => {
    expect run_command("sheet --form short", input: sheet) == CommandResult { stdout }
  })
}

test "a line's parts are explained after its labels, and numbered on through its formulas"
    with scenarios {
  sheet = """
    8. (a) Add $sqrt(1 + 2^n)$ to $1/(1 + sqrt(y))$.
    (b) Find $(1 + sqrt(z))^2$

    """
  stdout = """
    Question 8. Item a. Part 1 means 1 plus 2 to the power n. Part 2 means 1 plus square root of y. Add begin maths square root of part 1 end maths to begin maths 1 over part 2.
    Item b. Part 1 means 1 plus square root of z. Find begin maths open bracket part 1 close bracket squared.

    """
  with_tool(() => {
    expect run_command("sheet --form short --depth 1", input: sheet) == CommandResult { stdout }
  })
}

// Whether a line of a worksheet is good, skipped, wrong or not text, and its script if it has one.
const worksheet_lines: List<(List<u8>, Text?)> = [
  (copy "1. Find $x$".bytes, "Question 1. Find x.\n"),
  (copy "Say why.".bytes, "Say why.\n"),
  (copy "# $".bytes, ""),
  (copy " ".bytes, ""),
  (copy "$1/2x$".bytes, none),
  ([0xc2], none),
]

test "a worksheet is printed whole and in order, or every mistake is reported" (picks: [u8; 4])
    with scenarios {
  var sheet = List<u8>(), whole = "", wrong_lines = List<Text>()
  for at, pick in picks {
    (line, script) = worksheet_lines[Int(pick) % worksheet_lines.size]
    sheet.append(concat([line, "\n"]))
    if script is some(text) { whole.add(text) } else { wrong_lines.push("aloud: line {at + 1}") }
  }

  with_tool(() => {
    spoken = run_command("sheet", input: sheet)
    expect spoken.stderr.lines().map(line => "{line.cut(',').0}") == wrong_lines
    expect spoken.exit_code == if wrong_lines.is_empty() { 0 } else { 1 }
    expect spoken.stdout == if wrong_lines.is_empty() { whole } else { "" }
  })
}

test "sheet refuses a wrong option or a missing file" with scenarios {
  with_tool(() => {
    spoken = run_command(each("sheet --form long", "sheet --depth 0", "sheet missing"), input: "x")
    expect (spoken.exit_code, spoken.stdout) == (2, "")
  })
}

test "every line of a worksheet that has a mistake is reported" with scenarios {
  sheet = """
    1. Solve $x + 1 = 3$.
    2. Solve x + 1 = 3.
    3. Find $x + 1
    4. Find $$.
    5. Do Part 2 first.
    6. Find a - b.
    7. Begin maths now.
    8. Simplify $1/2x$.
    9. हल कीजिए: $π ?$

    """
  stderr = """
    aloud: line 2, column 12: "+" is mathematics: put its formula between dollar signs
    aloud: line 3, column 9: this $ has no $ to end its formula
    aloud: line 4, column 9: this formula is empty
    aloud: line 5, column 7: "part" before a number would be heard as the script's own words: say it another way
    aloud: line 6, column 11: "-" is mathematics: put its formula between dollar signs
    aloud: line 7, column 4: "begin maths" would be heard as the script's own words: say it another way
    aloud: line 8, column 17: a/bc can mean two things: type a/(bc) or frac(a, b)c
    aloud: line 9, column 17: "?" is not part of the notation

    """
  with_tool(() => {
    expect run_command("sheet", input: sheet) == CommandResult { exit_code: 1, stderr }
  })
}

test "read --sheet turns a script back into a worksheet" with scenarios {
  script = """
    Question 2. Item a. Multiply begin maths x plus 1 end maths by y.
    Question 8. Part 1 means 1 plus 2 to the power n. Part 2 means 1 plus square root of y. Add begin maths square root of part 1 end maths to begin maths 1 over part 2.
    Item ii. Is begin maths square root of x plus 1? Say why.
    Class 9: algebra

    """
  stdout = """
    2. (a) Multiply $x + 1$ by y.
    8. Add $sqrt(1 + 2^n)$ to $1/(1 + sqrt(y))$.
    (ii) Is $sqrt(x + 1)$? Say why.
    Class 9: algebra

    """
  with_tool(() => {
    expect run_command("read --sheet", input: script) == CommandResult { stdout }
  })
}

test "read --sheet refuses a line with a mistake, and answers the others" with scenarios {
  script = """
    Find begin maths a plus b over c end maths.
    Add begin maths x plus 1 to y.
    Find x plus 1 end maths.
    Find begin maths square root of part 1.
    Find begin maths x plus 1 end maths.
    Part 1 means x plus 1. Find y.

    """
  stderr = """
    aloud: line 1, column 27: this "over" can be heard in two ways
    aloud: line 2, column 26: "to" is not a phrase of a script
    aloud: line 3, column 15: "end maths" is out of place here
    aloud: line 4, column 33: part 1 is used before it is explained
    aloud: line 6, column 1: part 1 has to be used once

    """
  with_tool(() => {
    expect run_command("read --sheet", input: script)
      == CommandResult { exit_code: 1, stdout: "Find $x + 1$.\n", stderr }
  })
}

test "a damaged line of a worksheet or its script never panics" (seed: u16, at: u16, junk: Text) {
  (one, other) = (samples.formula_from(seed), samples.formula_from(Int(seed) + 1))
  typed = "1. (a) Is ${typing.write(one)}$ part of ($x$-axis) ${typing.write(other)}$? हल"
  _ = try_line(damaged(typed, at, junk), :worksheet, line => {
    _ = narration.write(worksheet.parse(line), :short, 2)
  })

  _ = try_line(
    damaged(narration.write(worksheet.parse(typed), :short, 2), at, junk),
    :scripts,
    read_sheet_line,
  )
}

test "raised exponents and dashes are spoken as the plain ones are" with scenarios {
  (line, script) = each(
    ("x² – 5x + 6 = 0", "x squared minus 5 x plus 6 equals 0"),
    ("10¹² + x⁻¹", "10 to the power 12 close power plus x to the power minus 1 close power"),
    ("(a + b)⁻ⁿ", "open bracket a plus b close bracket to the power minus n close power"),
    ("2²x", "2 squared x"),
    ("8²/4", "8 squared over 4"),
    ("–a²b³ + c^4", "minus a squared b cubed plus c to the power 4 close power"),
    ("x⁰ = 1", "x to the power 0 close power equals 1"),
  )
  with_tool(() => {
    expect run_command("speak --form full", input: line) == CommandResult { stdout: "{script}\n" }
  })
}

test "root signs are spoken as the plain roots are" with scenarios {
  with_tool(() => {
    expect run_command("speak", input: "x² – 5x + 6 = 0\n2√3\n") == CommandResult {
      stdout: "x² – 5x + 6 = 0\n  full:  x squared minus 5 x plus 6 equals 0\n"
        + "  short: x squared minus 5 x plus 6 equals 0\n"
        + "2√3\n  full:  2 the square root of 3 close root\n  short: 2 the square root of 3\n",
    }

    expect run_command("speak --form short", input: "1/(√3 + √2)\n√(x² + 1) – sqrt(y)\n1/√x\n")
      == CommandResult {
        stdout: "fraction 1 over square root of 3 close root plus square root of 2\n"
          + "square root of x squared plus 1 close root minus square root of y\n"
          + "fraction 1 over square root of x\n",
      }

    expect run_command("speak --form short --depth 2", input: "√(1 + 1/(x + 2ⁿ))\n")
      == CommandResult {
        stdout: "Part 1 means x plus 2 to the power n. "
          + "The formula reads square root of 1 plus fraction 1 over part 1.\n",
      }
  })
}

test "a pasted sign that makes no formula is reported at its column" with scenarios {
  with_tool(() => {
    expect run_command("speak --form full", input: "x⁻\nx²ⁿ\n²x\n1 + √\nx³\n") == CommandResult {
      exit_code: 1,
      stdout: "x cubed\n",
      stderr: "aloud: line 1, column 2: ⁻ is not a number or n: use ^, as in x^(2n - 1)\n"
        + "aloud: line 2, column 2: ²ⁿ is not a number or n: use ^, as in x^(2n - 1)\n"
        + "aloud: line 3, column 1: expected a number, a letter or a bracket\n"
        + "aloud: line 4, column 6: expected a number, a letter or a bracket\n",
    }
  })
}

test "read prints the plain notation" with scenarios {
  with_tool(() => {
    expect run_command("read", input: "x squared minus 2 the square root of 3\n")
      == CommandResult { stdout: "x^2 - 2 sqrt(3)\n" }
  })
}

test "a raised index is spoken as the plain one is" with scenarios {
  with_tool(() => {
    expect run_command("speak --form short", input: "∛8 = ³√8\n⁴√16 + ⁿ√a\n") == CommandResult {
      stdout: "cube root of 8 equals cube root of 8\n"
        + "root with index 4 of 16 close root plus root with index n of a\n",
    }
  })
}

test "a worksheet takes pasted formulas, and keeps a dash among its words" with scenarios {
  sheet = """
    Class 9 – algebra
    1. Factorise $x³ – 8$.
    (a) Is $√2$ less than $2⁻¹$?

    """
  stdout = """
    Class 9 – algebra
    Question 1. Factorise begin maths x cubed minus 8 end maths.
    Item a. Is begin maths square root of 2 close root end maths less than begin maths 2 to the power minus 1 close power end maths?

    """
  with_tool(() => {
    write_file("monday.txt", sheet)
    expect run_command("sheet monday.txt") == CommandResult { stdout }
  })
}

test "a raised exponent outside the dollar signs holds back the worksheet" with scenarios {
  with_tool(() => {
    expect run_command("sheet", input: "1. Expand $(x + 1)²$.\n2. Factorise x⁴.\n")
      == CommandResult {
        exit_code: 1,
        stderr: "aloud: line 2, column 15: \"⁴\" is mathematics: put its formula between dollar signs\n",
      }
  })
}

test "a question that is numbered #2 holds back the worksheet" with scenarios {
  sheet = "# for Monday\n1. Solve $x = 3$.\n#2 Solve $x + 1 = 3$\n"
  with_tool(() => {
    expect run_command("sheet", input: sheet) == CommandResult {
      exit_code: 1,
      stderr: "aloud: line 3, column 1: #1 can mean two things: type 1. for a question, or # 1 for a comment\n",
    }
  })
}

// Returns the numbers of the lines that a command reported.
fn reported_lines(answer: CommandResult) -> List<Int> {
  answer.stderr.lines().map(line => {
    line.cut(',').0.trim_prefix("aloud: line ").to_int() else panic("{line} has no line number")
  })
}

test "however a line begins, sheet speaks it or reports it, unless it is a comment" with scenarios {
  signs = "#0123456789.()aQ-:$२ ".char_list()
  indent = each("", " \t")
  starts = signs.flat_map(first => signs.map(second => "{first}{second}"))
  typed = List.filled_by(starts.size, at => "{indent}{starts[at]} Solve $x + 1$, row {at}")
  with_tool(() => {
    reported = reported_lines(run_command("sheet", input: typed.join("\n")))
    var mended = ""
    for at, line in typed {
      if not reported.has(at + 1) { mended.add("{line}\n") }
    }

    spoken = run_command("sheet", input: mended).stdout
    for at, start in starts {
      is_comment = start.trim().starts_with("#") and not start.bytes.any(byte => byte.is_digit())
      is_noticed = reported.has(at + 1) or spoken.contains("row {at}\n")
      expect (start, is_noticed) == (start, not is_comment)
    }
  })
}

test "only sheet refuses #1, and it does so at the #" with scenarios {
  with_tool(() => {
    expect run_command("sheet", input: " \t#1").stderr.starts_with("aloud: line 1, column 3: #1")
    expect run_command(each("speak", "read", "read --sheet"), input: "#1 x") == CommandResult {}
  })
}

test "two joined files keep their comments and their labels" with scenarios {
  joined = "\u{feff}# answer is 2\n1. Solve $x + 1 = 3$.\n"
    + "\u{feff}# answer is 4\n\u{feff}2. Solve $y = 4$.\n"
    + "\u{a0}# note $x+1$\n\u{200b} \u{ad}# 3 is too hard\n\u{200b}(a) Try box #2.\n"
  stdout = """
    Question 1. Solve begin maths x plus 1 equals 3 end maths.
    Question 2. Solve begin maths y equals 4 end maths.
    Item a. Try box #2.

    """
  with_tool(() => {
    write_file("joined.txt", joined)
    expect run_command("sheet joined.txt") == CommandResult { stdout }
  })
}

test "speak passes over what cannot be seen before a formula or a comment" with scenarios {
  typed = "x + 1\n\u{feff}x + 2\n\u{a0}# note\n#1 x + 3\nx^√2sqrt(3)²\n"
  with_tool(() => {
    expect run_command("speak --form short", input: typed) == CommandResult {
      stdout: "x plus 1\nx plus 2\n"
        + "x to the power square root of 2 close power the square root of 3 close root squared\n",
    }
  })
}

const unseen_marks: List<Char> = ['\u{feff}', '\u{200b}', '\u{ad}']

// Each command meets a blank line, comments, labels, parts and mistakes.
const line_starts: List<Text> = [
  "",
  "# note $x$",
  "#1 x",
  "x + 1",
  "x plus 1",
  "-x",
  "2. (a) Find $2x$",
  "Question 2. Find begin maths 2 x.",
  "Part 1 means x. The formula reads cube root of part 1.",
  "Part 1 means x. Find begin maths cube root of part 1.",
]

test "whatever cannot be seen at the start of a line, it is answered as if that were spaces"
    with scenarios {
  command = each("speak", "sheet", "read", "read --sheet")
  line = line_starts[each(0..line_starts.size)]
  blanks = white_space.filter(space => is_gap(space)) + unseen_marks
  indents = blanks.flat_map(first => blanks.map(second => "{first}{second}"))

  // The first line is empty, since a byte-order mark there is dropped with its column.
  with_tool(() => {
    expect run_command(command, input: indents.map(indent => "\n{indent}{line}").join(""))
      == run_command(command, input: "\n  {line}".repeat(indents.size))
  })
}

test "read --sheet gives back a line for each one that sheet prints" with scenarios {
  starts = [' ', '\u{a0}', '\u{3000}', '\u{200c}', '\u{200e}', '\u{2060}'] + unseen_marks
  line = each("", "#", "# note $x + 1$", "1. # of pens", "$x$")
  typed = starts.flat_map(first => starts.map(second => "{first}{second}{line}\n"))
  with_tool(() => {
    spoken = run_command("sheet", input: typed.join(""))
    heard = run_command("read --sheet", input: spoken.stdout)
    expect (spoken.exit_code, heard.exit_code) == (0, 0)
    expect heard.stdout.count("\n") == spoken.stdout.count("\n")
  })
}

test "two prices are not taken for a formula" with scenarios {
  sheet = "1. A pen costs ₹$p$. Find $ p + 1 $.\nThe price rose from $5 to $8.\n"
  with_tool(() => {
    expect run_command("sheet", input: sheet) == CommandResult {
      exit_code: 1,
      stderr: "aloud: line 2, column 27: this $ may begin a price: write a price in words, as in \"5 dollars\"\n",
    }
  })
}

test "a soft hyphen neither hides a mark nor makes one" with scenarios {
  with_tool(() => {
    expect run_command("sheet", input: "1. Solve $x = 3$.\nNow be\u{ad}gin maths with $x + 1$.\n")
      == CommandResult {
        exit_code: 1,
        stderr: "aloud: line 2, column 5: \"begin maths\" would be heard as the script's own words: say it another way\n",
      }

    sheet = "Class 9 – week\u{ad}end maths\n"
      + "1. A 2\u{2011}digit «lucky» number costs ₹$p$. Find $ p + 1 $.\n"
    expect run_command("sheet", input: sheet) == CommandResult {
      stdout: "Class 9 – week\u{ad}end maths\n"
        + "Question 1. A 2\u{2011}digit «lucky» number costs ₹ p. Find begin maths p plus 1 end maths.\n",
    }
  })
}

test "a printed dash or « » does not hide a part or a minus" with scenarios {
  with_tool(() => {
    sheet = "Do part\u{2011}1.\nPart – 1\nDo part «1».\nTry «-x».\n"
    expect reported_lines(run_command("sheet", input: sheet)) == [1, 2, 3, 4]
    expect run_command("read --sheet", input: "Do part\u{2011}1.\nDo part «1».\nPart – 1\n")
      == CommandResult {
        exit_code: 1,
        stderr: "aloud: line 1, column 4: \"part\" before a number is out of place here\n"
          + "aloud: line 2, column 4: \"part\" before a number is out of place here\n"
          + "aloud: line 3, column 1: \"part\" before a number is out of place here\n",
      }
  })
}

test "read takes a no-break space or a thin space between words" with scenarios {
  scripts = "x\u{a0}plus 1\n\u{a0}# note\n\u{feff}square\u{2009}root\u{202f}of y\n"
    + "Part\u{a0}1 means x plus 1.\u{a0}The formula reads square root of part\u{a0}1.\n"
  sheet = "Question 2. Find begin maths x\u{a0}plus\u{2009}1 end maths.\n"
    + "Do part\u{2011}1.\nDo part «1».\n\u{a0}# note\nPart – 1\n"
  with_tool(() => {
    expect run_command("read", input: scripts)
      == CommandResult { stdout: "x + 1\nsqrt(y)\nsqrt(x + 1)\n" }

    heard = run_command("read --sheet", input: sheet)
    expect (heard.exit_code, heard.stdout) == (1, "2. Find $x + 1$.\n")
    expect reported_lines(heard) == [2, 3, 5]
  })
}

// These have mistakes, or tabs that are allowed only because nothing but a gap is beside them.
const odd_scripts: List<Text> = [
  "x plus capital x",
  "square root of x. plus 1",
  "x \t plus 1",
  " \t x plus 1 \t ",
  "Do begin maths \t x plus 1 \t end maths",
  "Part 1 means x. \t Do begin maths cube root of part 1. Then stop.",
]

test "a script reads back the same, whichever gaps stand between its words" (seed: u16)
    with scenarios {
  formula = samples.formula_from(seed)
  (form, depth) = (Form.all[seed % 2], 1 + Int(seed) % 3)
  line = worksheet.parse("1. (a) Is ${typing.write(formula)}$ odd? Say why.")
  scripts = [translate.to_script(formula, form, depth), narration.write(line, form, depth)]
  plain = (odd_scripts + scripts).join("\n")

  gaps = white_space.filter(space => is_gap(space) and space != '\t')
  var rng = random.new(seed), mixed = ""
  for character in plain.chars {
    mixed.push_char(if character == ' ' { gaps[rng.below(gaps.size)] } else { character })
  }

  with_tool(() => {
    for command in ["read", "read --sheet"] {
      expect run_command(command, input: mixed) == run_command(command, input: plain)
    }
  })
}
