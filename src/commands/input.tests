// What every command does with a line before it parses it.
import random
import unicode
import server/scenarios { CommandResult, run_command, write_file }
import ../main { reported_lines, with_tool }
import ../narration
import ../samples
import ../translate { Form }
import ../typing
import ../worksheet

// Every character that Unicode counts as white space, all of which lie below U+10000.
const white_space: List<Char> = List
  .filled_by(0x10000, code => u32(code))
  .filter_map(code => Char.of(code))
  .filter(c => c.is_space())

// Whether the character moves along a line. Any other white space moves down the page.
fn is_gap(space: Char) -> Bool { space == '\t' or unicode.category(space) is :space_separator }

const unseen_characters: List<Char> = ['\u{feff}', '\u{200b}', '\u{ad}']

// ## Line ends

test "formulas whose lines end in a bare CR are kept apart" with scenarios {
  with_tool(() => {
    expect run_command("speak --form short", input: each("", "# Monday\r") + "x + 1\ry + 2\r")
      == CommandResult { stdout: "x plus 1\ny plus 2\n" }
  })
}

test "white space is a gap in a formula, the end of its line, or a tab that is refused"
    with scenarios {
  with_tool(() => {
    for space in white_space {
      spoken = run_command("speak --form short", input: "a{space}-b")
      if space == '\t' {
        expect (spoken.exit_code, spoken.stdout) == (1, "")
        continue
      }

      stdout: Text = if is_gap(space) { "a minus b\n" } else { "a\nminus b\n" }
      expect (space, spoken) == (space, CommandResult { stdout })
    }
  })
}

// Both commands meet an answer, a mistake, a comment, a blank line and bytes that are not text.
const sample_lines: List<List<u8>> = [
  copy "x".bytes,
  copy "π − 1".bytes,
  copy "y plus 2".bytes,
  copy "# Monday".bytes,
  copy " ".bytes,
  [0xc2],
]

test "a file has the same answers however its lines end" (picks: [(u8, u8); 8]) with scenarios {
  endings = white_space.filter(space => not is_gap(space)).map(space => "{space}") + ["\r\n"]
  var plain = List<u8>(), mixed = List<u8>()
  for (line_pick, ending_pick) in picks {
    line = sample_lines[Int(line_pick) % sample_lines.size]
    plain.append(concat([line, "\n"]))
    mixed.append(concat([line, endings[Int(ending_pick) % endings.size]]))
  }

  with_tool(() => {
    for command in ["speak", "read"] {
      expect run_command(command, input: mixed) == run_command(command, input: plain)
    }
  })
}

// ## Gaps and tabs

test "two columns are not run together" with scenarios {
  with_tool(() => {
    expect run_command("speak --form short", input: "\tx + 1\t\nx + 1\ty + 2\n") == CommandResult {
      exit_code: 1,
      stdout: "x plus 1\n",
      stderr: "aloud: line 2, column 6: a tab can mean two formulas: put each on its own line, or type a space\n",
    }
  })
}

test "two columns of scripts are not run together" with scenarios {
  with_tool(() => {
    expect run_command("read", input: "\tx plus 1\t\nx plus 1\ty plus 2\n") == CommandResult {
      exit_code: 1,
      stdout: "x + 1\n",
      stderr: "aloud: line 2, column 9: a tab can mean two scripts: put each on its own line, or type a space\n",
    }
  })
}

test "read takes a no-break space or a thin space between words" with scenarios {
  scripts = "x\u{a0}plus 1\n\u{a0}# note\n\u{feff}square\u{2009}root\u{202f}of y\n"
    + "Part\u{a0}1 means x plus 1.\u{a0}The formula reads square root of part\u{a0}1.\n"
  question = "Question 2. Find begin maths x\u{a0}plus\u{2009}1 end maths.\n"
  with_tool(() => {
    expect run_command("read", input: scripts)
      == CommandResult { stdout: "x + 1\nsqrt(y)\nsqrt(x + 1)\n" }
    expect run_command("read --sheet", input: question)
      == CommandResult { stdout: "2. Find $x + 1$.\n" }
  })
}

// These have mistakes, or tabs that are allowed only because nothing but a gap is beside them.
const odd_scripts: List<Text> = [
  "x plus capital x",
  "square root of x. plus 1",
  "x \t plus 1",
  " \t x plus 1 \t ",
  "Do begin maths \t x plus 1 \t end maths",
  "Part 1 means x. \t Do begin maths cube root of part 1. Then stop.",
]

test "a script reads back the same, whichever gaps stand between its words" (seed: u16)
    with scenarios {
  formula = samples.formula_from(seed)
  (form, depth) = (Form.all[seed % 2], 1 + Int(seed) % 3)
  line = worksheet.parse("1. (a) Is ${typing.write(formula)}$ odd? Say why.")
  scripts = [translate.to_script(formula, form, depth), narration.write(line, form, depth)]
  plain = (odd_scripts + scripts).join("\n")

  gaps = white_space.filter(space => is_gap(space) and space != '\t')
  var rng = random.new(seed), mixed = ""
  for character in plain.chars {
    mixed.push_char(if character == ' ' { gaps[rng.below(gaps.size)] } else { character })
  }

  with_tool(() => {
    for command in ["read", "read --sheet"] {
      expect run_command(command, input: mixed) == run_command(command, input: plain)
    }
  })
}

// ## The start of a line

test "two joined files keep their comments and their labels" with scenarios {
  joined = "\u{feff}# answer is 2\n1. Solve $x + 1 = 3$.\n"
    + "\u{feff}# answer is 4\n\u{feff}2. Solve $y = 4$.\n"
    + "\u{a0}# note $x+1$\n\u{200b} \u{ad}# 3 is too hard\n\u{200b}(a) Try box #2.\n"
  stdout = """
    Question 1. Solve begin maths x plus 1 equals 3 end maths.
    Question 2. Solve begin maths y equals 4 end maths.
    Item a. Try box #2.

    """
  with_tool(() => {
    write_file("joined.txt", joined)
    expect run_command("sheet joined.txt") == CommandResult { stdout }
  })
}

test "speak passes over what cannot be seen before a formula or a comment" with scenarios {
  typed = "x + 1\n\u{feff}x + 2\n\u{a0}# note\n#1 x + 3\n"
  with_tool(() => {
    expect run_command("speak --form short", input: typed)
      == CommandResult { stdout: "x plus 1\nx plus 2\n" }
  })
}

// Each command meets a blank line, comments, labels, parts and mistakes.
const line_starts: List<Text> = [
  "",
  "# note $x$",
  "#1 x",
  "x + 1",
  "x plus 1",
  "-x",
  "2. (a) Find $2x$",
  "Question 2. Find begin maths 2 x.",
  "Part 1 means x. The formula reads cube root of part 1.",
  "Part 1 means x. Find begin maths cube root of part 1.",
]

test "whatever cannot be seen at the start of a line, it is answered as if that were spaces"
    with scenarios {
  command = each("speak", "sheet", "read", "read --sheet")
  line = line_starts[each(0..line_starts.size)]
  blanks = white_space.filter(space => is_gap(space)) + unseen_characters
  indents = blanks.flat_map(first => blanks.map(second => "{first}{second}"))

  // The first line is empty, since a byte-order mark there is dropped with its column.
  with_tool(() => {
    expect run_command(command, input: indents.map(indent => "\n{indent}{line}").join(""))
      == run_command(command, input: "\n  {line}".repeat(indents.size))
  })
}

// ## Comments and blank lines

test "speak skips comments and blank lines, and says nothing for an empty file" with scenarios {
  with_tool(() => {
    expect run_command("speak formulas.txt") == CommandResult {
      stdout: "a + b/c\n  full:  a plus fraction b over c close fraction\n"
        + "  short: a plus fraction b over c\n",
    }

    expect run_command("speak", input: "") == CommandResult {}
  })
}

test "read --sheet skips a comment, but counts it when it numbers a mistake's line" with scenarios {
  script = "Question 2. Find begin maths x plus 1 end maths.\n"
    + "Do part\u{2011}1.\nDo part «1».\n\u{a0}# note\nPart – 1\n"
  with_tool(() => {
    heard = run_command("read --sheet", input: script)
    expect (heard.exit_code, heard.stdout) == (1, "2. Find $x + 1$.\n")
    expect reported_lines(heard) == [2, 3, 5]
  })
}

test "a question that is numbered #2 holds back the worksheet" with scenarios {
  typed = "# for Monday\n1. Solve $x = 3$.\n#2 Solve $x + 1 = 3$\n"
  with_tool(() => {
    expect run_command("sheet", input: typed) == CommandResult {
      exit_code: 1,
      stderr: "aloud: line 3, column 1: #1 can mean two things: type 1. for a question, or # 1 for a comment\n",
    }
  })
}

test "only sheet refuses #1, and it does so at the #" with scenarios {
  with_tool(() => {
    expect run_command("sheet", input: " \t#1").stderr.starts_with("aloud: line 1, column 3: #1")
    expect run_command(each("speak", "read", "read --sheet"), input: "#1 x") == CommandResult {}
  })
}

test "however a line begins, sheet speaks it or reports it, unless it is a comment" with scenarios {
  signs = "#0123456789.()aQ-:$२ ".char_list()
  indent = each("", " \t")
  starts = signs.flat_map(first => signs.map(second => "{first}{second}"))
  typed = List.filled_by(starts.size, at => "{indent}{starts[at]} Solve $x + 1$, row {at}")
  with_tool(() => {
    reported = reported_lines(run_command("sheet", input: typed.join("\n")))
    var mended = ""
    for at, line in typed {
      if not reported.has(at + 1) { mended.add("{line}\n") }
    }

    spoken = run_command("sheet", input: mended).stdout
    for at, start in starts {
      is_comment = start.trim().starts_with("#") and not start.bytes.any(byte => byte.is_digit())
      is_noticed = reported.has(at + 1) or spoken.contains("row {at}\n")
      expect (start, is_noticed) == (start, not is_comment)
    }
  })
}

test "read --sheet gives back a line for each one that sheet prints" with scenarios {
  starts = [' ', '\u{a0}', '\u{3000}', '\u{200c}', '\u{200e}', '\u{2060}'] + unseen_characters
  line = each("", "#", "# note $x + 1$", "1. # of pens", "$x$")
  typed = starts.flat_map(first => starts.map(second => "{first}{second}{line}\n"))
  with_tool(() => {
    spoken = run_command("sheet", input: typed.join(""))
    heard = run_command("read --sheet", input: spoken.stdout)
    expect (spoken.exit_code, heard.exit_code) == (0, 0)
    expect heard.stdout.count("\n") == spoken.stdout.count("\n")
  })
}
