// What `sheet` says for a worksheet, and what it refuses.
import server/scenarios { CommandResult, run_command, write_file }
import ../main { reported_lines, with_tool }

// ## The script

test "a worksheet is spoken with its labels and its words" with scenarios {
  typed = """
    # for Monday
    Class 9:  algebra

    1. Simplify:
    (i)\t$x/2 + x/3$
    (ii) $(a + b)/c$
    2) (a) Multiply $x + 1$ by $y$.
    3.

    """
  stdout = """
    Class 9: algebra
    Question 1. Simplify:
    Item i. begin maths fraction x over 2 close fraction plus fraction x over 3 close fraction end maths.
    Item ii. begin maths fraction a plus b over c close fraction end maths.
    Question 2. Item a. Multiply begin maths x plus 1 end maths by y.
    Question 3.

    """
  with_tool(() => {
    write_file("monday.txt", typed)
    expect run_command("sheet monday.txt") == CommandResult { stdout }
  })
}

test "the short form leaves out end maths only where a sentence ends" with scenarios {
  typed = """
    4. If $x = sqrt(2)$, find $1/(x + 1)$
    5. Is $x - 1$ a factor of $x^n - 1$? Say why.
    6. Add $sqrt(x)$ to $2^n$. Then halve it!
    7. Go on: $1$, $2^n$...

    """
  stdout = """
    Question 4. If begin maths x equals square root of 2 end maths, find begin maths fraction 1 over x plus 1.
    Question 5. Is begin maths x minus 1 end maths a factor of begin maths x to the power n close power minus 1? Say why.
    Question 6. Add begin maths square root of x end maths to begin maths 2 to the power n. Then halve it!
    Question 7. Go on: 1, begin maths 2 to the power n end maths...

    """
  with_tool(() => {
    expect run_command("sheet --form short", input: typed) == CommandResult { stdout }
  })
}

test "a lone number or letter is said bare, and a formula is set off by spaces" with scenarios {
  typed = """
    (b) Find the $n$th term ($n > 1$) and $A$.
    Where does $y = 2x$ meet the $x$-axis?
    A 2-digit number is $pi$ or $2.50$

    """
  stdout = """
    Item b. Find the n th term (begin maths n is greater than 1 end maths) and capital A.
    Where does begin maths y equals 2 x end maths meet the x-axis?
    A 2-digit number is pi or 2.50.

    """
  with_tool(() => {
    expect run_command("sheet --form short", input: typed) == CommandResult { stdout }
  })
}

test "the teacher's words stay as typed, in any language, even where they look like a label"
    with scenarios {
  typed = """
    3.5 is not a label, nor is (a).
    9. हल कीजिए: $2x = 6$

    """
  stdout = """
    3.5 is not a label, nor is (a).
    Question 9. हल कीजिए: begin maths 2 x equals 6.

    """
  with_tool(() => {
    expect run_command("sheet --form short", input: typed) == CommandResult { stdout }
  })
}

test "a printed hyphen, « » and a rupee sign stay among the words" with scenarios {
  typed = "1. A 2\u{2011}digit «lucky» number costs ₹$p$. Find $ p + 1 $.\n"
  with_tool(() => {
    expect run_command("sheet", input: typed) == CommandResult {
      stdout: "Question 1. A 2\u{2011}digit «lucky» number costs ₹ p. Find begin maths p plus 1 end maths.\n",
    }
  })
}

test "a line's parts are explained after its labels, and numbered on through its formulas"
    with scenarios {
  typed = """
    8. (a) Add $sqrt(1 + 2^n)$ to $1/(1 + sqrt(y))$.
    (b) Find $(1 + sqrt(z))^2$

    """
  stdout = """
    Question 8. Item a. Part 1 means 1 plus 2 to the power n. Part 2 means 1 plus square root of y. Add begin maths square root of part 1 end maths to begin maths 1 over part 2.
    Item b. Part 1 means 1 plus square root of z. Find begin maths open bracket part 1 close bracket squared.

    """
  with_tool(() => {
    expect run_command("sheet --form short --depth 1", input: typed) == CommandResult { stdout }
  })
}

test "a worksheet takes pasted formulas, and keeps a dash among its words" with scenarios {
  typed = """
    Class 9 – algebra
    1. Factorise $x³ – 8$.
    (a) Is $√2$ less than $2⁻¹$?

    """
  stdout = """
    Class 9 – algebra
    Question 1. Factorise begin maths x cubed minus 8 end maths.
    Item a. Is begin maths square root of 2 close root end maths less than begin maths 2 to the power minus 1 close power end maths?

    """
  with_tool(() => {
    write_file("monday.txt", typed)
    expect run_command("sheet monday.txt") == CommandResult { stdout }
  })
}

// ## Mistakes

// Whether a line of a worksheet is good, skipped, wrong or not text, and its script if it has one.
const worksheet_lines: List<(List<u8>, Text?)> = [
  (copy "1. Find $x$".bytes, "Question 1. Find x.\n"),
  (copy "Say why.".bytes, "Say why.\n"),
  (copy "# $".bytes, ""),
  (copy " ".bytes, ""),
  (copy "$1/2x$".bytes, none),
  ([0xc2], none),
]

test "a worksheet is printed whole and in order, or every mistake is reported" (picks: [u8; 4])
    with scenarios {
  var typed = List<u8>(), whole = "", wrong_lines = List<Text>()
  for at, pick in picks {
    (line, script) = worksheet_lines[Int(pick) % worksheet_lines.size]
    typed.append(concat([line, "\n"]))
    if script is some(text) { whole.add(text) } else { wrong_lines.push("aloud: line {at + 1}") }
  }

  with_tool(() => {
    spoken = run_command("sheet", input: typed)
    expect spoken.stderr.lines().map(line => "{line.cut(',').0}") == wrong_lines
    expect spoken.exit_code == if wrong_lines.is_empty() { 0 } else { 1 }
    expect spoken.stdout == if wrong_lines.is_empty() { whole } else { "" }
  })
}

test "every line of a worksheet that has a mistake is reported" with scenarios {
  typed = """
    1. Solve $x + 1 = 3$.
    2. Solve x + 1 = 3.
    3. Find $x + 1
    4. Find $$.
    5. Do Part 2 first.
    6. Find a - b.
    7. Begin maths now.
    8. Simplify $1/2x$.
    9. हल कीजिए: $π ?$

    """
  stderr = """
    aloud: line 2, column 12: "+" is mathematics: put its formula between dollar signs
    aloud: line 3, column 9: this $ has no $ to end its formula
    aloud: line 4, column 9: this formula is empty
    aloud: line 5, column 7: "part" before a number would be heard as the script's own words: say it another way
    aloud: line 6, column 11: "-" is mathematics: put its formula between dollar signs
    aloud: line 7, column 4: "begin maths" would be heard as the script's own words: say it another way
    aloud: line 8, column 17: a/bc can mean two things: type a/(bc) or frac(a, b)c
    aloud: line 9, column 17: "?" is not part of the notation

    """
  with_tool(() => {
    expect run_command("sheet", input: typed) == CommandResult { exit_code: 1, stderr }
  })
}

test "a raised exponent outside the dollar signs holds back the worksheet" with scenarios {
  with_tool(() => {
    expect run_command("sheet", input: "1. Expand $(x + 1)²$.\n2. Factorise x⁴.\n")
      == CommandResult {
        exit_code: 1,
        stderr: "aloud: line 2, column 15: \"⁴\" is mathematics: put its formula between dollar signs\n",
      }
  })
}

test "two prices are not taken for a formula" with scenarios {
  typed = "1. A pen costs ₹$p$. Find $ p + 1 $.\nThe price rose from $5 to $8.\n"
  with_tool(() => {
    expect run_command("sheet", input: typed) == CommandResult {
      exit_code: 1,
      stderr: "aloud: line 2, column 27: this $ may begin a price: write a price in words, as in \"5 dollars\"\n",
    }
  })
}

// ## The script's own words among the teacher's

test "a soft hyphen neither hides a mark nor makes one" with scenarios {
  with_tool(() => {
    expect run_command("sheet", input: "1. Solve $x = 3$.\nNow be\u{ad}gin maths with $x + 1$.\n")
      == CommandResult {
        exit_code: 1,
        stderr: "aloud: line 2, column 5: \"begin maths\" would be heard as the script's own words: say it another way\n",
      }

    heading = "Class 9 – week\u{ad}end maths\n"
    expect run_command("sheet", input: heading) == CommandResult { stdout: heading }
  })
}

test "a printed dash or « » does not hide a part or a minus" with scenarios {
  with_tool(() => {
    typed = "Do part\u{2011}1.\nPart – 1\nDo part «1».\nTry «-x».\n"
    expect reported_lines(run_command("sheet", input: typed)) == [1, 2, 3, 4]
    expect run_command("read --sheet", input: "Do part\u{2011}1.\nDo part «1».\nPart – 1\n")
      == CommandResult {
        exit_code: 1,
        stderr: "aloud: line 1, column 4: \"part\" before a number is out of place here\n"
          + "aloud: line 2, column 4: \"part\" before a number is out of place here\n"
          + "aloud: line 3, column 1: \"part\" before a number is out of place here\n",
      }
  })
}
