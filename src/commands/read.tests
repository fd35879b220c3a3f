// What `read` and `read --sheet` make of a script, and what they refuse.
import server/scenarios { CommandResult, run_command }
import ../main { with_tool }

// ## A formula's script

test "read shows what a script means, and refuses one with two meanings" with scenarios {
  with_tool(() => {
    expect run_command("read", input: "a plus b over c\nfraction a plus b over c\n")
      == CommandResult {
        exit_code: 1,
        stdout: "(a + b)/c\n",
        stderr: "aloud: line 1, column 10: this \"over\" can be heard in two ways\n",
      }
  })
}

test "read prints the plain notation" with scenarios {
  with_tool(() => {
    expect run_command("read", input: "x squared minus 2 the square root of 3\n")
      == CommandResult { stdout: "x^2 - 2 sqrt(3)\n" }
  })
}

test "read refuses a root that sounds like a power" with scenarios {
  scripts = "x the square root of y\nx square root of y\nx cube root of y\nsquare root of y\n"
  with_tool(() => {
    expect run_command("read", input: scripts) == CommandResult {
      exit_code: 1,
      stdout: "x sqrt(y)\nsqrt(y)\n",
      stderr: "aloud: line 2, column 3: this \"square\" can be heard as a power: say \"the square root of\"\n"
        + "aloud: line 3, column 3: this \"cube\" can be heard as a power: say \"the cube root of\"\n",
    }
  })
}

test "read refuses a mixed number, even one that is made of parts" with scenarios {
  hint = "can be heard in two ways: use the script for (2 + 1/2) or 2*frac(1, 2)\n"
  scripts = "2 fraction 1 over 2\nPart 1 means 1. The formula reads 2 fraction part 1 over 2.\n"
  with_tool(() => {
    expect run_command("read", input: scripts) == CommandResult {
      exit_code: 1,
      stderr: "aloud: line 1, column 3: a mixed number {hint}"
        + "aloud: line 2, column 46: part 1 makes a mixed number, which {hint}",
    }
  })
}

test "read refuses a full stop inside a sentence" with scenarios {
  scripts = "square root of x. plus 1\n1.5 plus x.\n"
    + "Part 1 means x plus 1. The formula reads square root of part 1.\n"
  with_tool(() => {
    expect run_command("read", input: scripts) == CommandResult {
      exit_code: 1,
      stdout: "1.5 + x\nsqrt(x + 1)\n",
      stderr: "aloud: line 1, column 17: a full stop here sounds like the end: take it out, and use a closing word to end a group\n",
    }
  })
}

// ## A worksheet's script

test "read --sheet turns a script back into a worksheet" with scenarios {
  script = """
    Question 2. Item a. Multiply begin maths x plus 1 end maths by y.
    Question 8. Part 1 means 1 plus 2 to the power n. Part 2 means 1 plus square root of y. Add begin maths square root of part 1 end maths to begin maths 1 over part 2.
    Item ii. Is begin maths square root of x plus 1? Say why.
    Class 9: algebra

    """
  stdout = """
    2. (a) Multiply $x + 1$ by y.
    8. Add $sqrt(1 + 2^n)$ to $1/(1 + sqrt(y))$.
    (ii) Is $sqrt(x + 1)$? Say why.
    Class 9: algebra

    """
  with_tool(() => {
    expect run_command("read --sheet", input: script) == CommandResult { stdout }
  })
}

test "read --sheet refuses a line with a mistake, and answers the others" with scenarios {
  script = """
    Find begin maths a plus b over c end maths.
    Add begin maths x plus 1 to y.
    Find x plus 1 end maths.
    Find begin maths square root of part 1.
    Find begin maths x plus 1 end maths.
    Part 1 means x plus 1. Find y.

    """
  stderr = """
    aloud: line 1, column 27: this "over" can be heard in two ways
    aloud: line 2, column 26: "to" is not a phrase of a script
    aloud: line 3, column 15: "end maths" is out of place here
    aloud: line 4, column 33: part 1 is used before it is explained
    aloud: line 6, column 1: part 1 has to be used once

    """
  with_tool(() => {
    expect run_command("read --sheet", input: script)
      == CommandResult { exit_code: 1, stdout: "Find $x + 1$.\n", stderr }
  })
}
