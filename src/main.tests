// Runs the real main on a simulated machine. These tests are of its options and exit codes, and
// those in commands/ are of what each command makes of its input.
import server/scenarios { CommandResult, run_command, start_command, write_file }
import ./samples

pub fn with_tool(scene: fn()) {
  formulas = "# Monday\r\n\r\n a + b/c \r\n"
  scenarios.run(main, autostart: false, files: [("formulas.txt", formulas)], scene)
}

// Returns the numbers of the lines that a command reported.
pub fn reported_lines(answer: CommandResult) -> List<Int> {
  answer.stderr.lines().map(line => {
    line.cut(',').0.trim_prefix("aloud: line ").to_int() else panic("{line} has no line number")
  })
}

// ## Options

test "--form prints just the scripts" with scenarios {
  with_tool(() => {
    expect run_command("speak --form short formulas.txt")
      == CommandResult { stdout: "a plus fraction b over c\n" }
    expect run_command("speak --form full formulas.txt")
      == CommandResult { stdout: "a plus fraction b over c close fraction\n" }
  })
}

test "--depth says when parts are named" with scenarios {
  with_tool(() => {
    expect run_command("speak --form short --depth 1", input: "sqrt(1/x)") == CommandResult {
      stdout: "Part 1 means 1 over x. The formula reads square root of part 1.\n",
    }

    expect run_command("speak --depth 1", input: "sqrt(1/x)") == CommandResult {
      stdout: "sqrt(1/x)\n"
        + "  full:  Part 1 means 1 over x. The formula reads square root of part 1 close root.\n"
        + "  short: Part 1 means 1 over x. The formula reads square root of part 1.\n",
    }
  })
}

test "speak refuses a wrong option" with scenarios {
  option = each("--form long", "--depth 0")
  with_tool(() => {
    expect run_command("speak {option} formulas.txt").exit_code == 2
  })
}

test "sheet refuses a wrong option or a missing file" with scenarios {
  with_tool(() => {
    spoken = run_command(each("sheet --form long", "sheet --depth 0", "sheet missing"), input: "x")
    expect (spoken.exit_code, spoken.stdout) == (2, "")
  })
}

// ## Mistakes and failures

test "a mistake is reported with its place, and the other lines are spoken" with scenarios {
  with_tool(() => {
    expect run_command("speak", input: "\nπ × ?\nx") == CommandResult {
      exit_code: 1,
      stdout: "x\n  full:  x\n  short: x\n",
      stderr: "aloud: line 2, column 5: \"?\" is not part of the notation\n",
    }
  })
}

test "input that cannot be read is reported" with scenarios {
  with_tool(() => {
    expect run_command("speak missing")
      == CommandResult { exit_code: 2, stderr: "aloud: \"missing\": no such file or folder\n" }

    write_file("binary", [u8(255), 10])
    expect run_command("speak binary") == CommandResult {
      exit_code: 1,
      stderr: "aloud: line 1, column 1: the line is not UTF-8 text\n",
    }
  })
}

test "a reader that goes away ends the tool with 141" with scenarios {
  with_tool(() => {
    process = start_command("speak formulas.txt")
    process.close_output()
    expect process.wait_for_exit(1m) == 141
  })
}

fn damaged(line: Str, position: u16, insertion: Str) -> List<u8> {
  at = Int(position) % line.size
  concat([line.bytes[..at], insertion, line.bytes[at + 1..]])
}

test "a damaged line is answered or refused, and never panics" (seed: u16, at: u16, junk: Text) {
  formula = samples.formula_from(seed)
  options = Speak { file: none, form: none, depth: 2 }
  _ = try_line(damaged(typing.write(formula), at, junk), line => speak_line(line, options))
  _ = try_line(damaged(translate.to_script(formula, :short, 2), at, junk), read_line)
}

test "a damaged line of a worksheet or its script never panics" (seed: u16, at: u16, junk: Text) {
  (one, other) = (samples.formula_from(seed), samples.formula_from(Int(seed) + 1))
  typed = "1. (a) Is ${typing.write(one)}$ part of ($x$-axis) ${typing.write(other)}$? हल"
  options = Sheet { file: none, form: :short, depth: 2 }
  _ = try_line(damaged(typed, at, junk), line => { _ = narrate_line(line, options) })

  _ = try_line(
    damaged(narration.write(worksheet.parse(typed), :short, 2), at, junk),
    read_sheet_line,
  )
}
