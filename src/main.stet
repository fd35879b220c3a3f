// The command line. It answers each line as it arrives, and carries on after a line with a mistake,
// except that a worksheet is held back until all of it is known to be good.
import cli
import io
import system
import ./lines { InputLine }
import ./mistake { Mistake }
import ./narration
import ./notation
import ./outline { Depth }
import ./translate { Form }
import ./typing
import ./worksheet

// Turns typed formulas into scripts for reading aloud.
data Options { command: Command }

type Command =
  | speak(Speak)  // write the script for each typed formula
  | sheet(Sheet)  // write the script for a worksheet, whose formulas are between dollar signs
  | read(Read)    // write the formula that each script means

data Speak {
  file: cli.File?,                         // one formula on each line; standard input if left out
  form: Form?,                             // print just this form, with one script on each line
  depth: Depth = translate.default_depth,  // name a part when more than N groups would be open
}

data Sheet {
  file: cli.File?,                         // the worksheet; standard input if left out
  form: Form = :full,                      // print this form of the script
  depth: Depth = translate.default_depth,  // name a part when more than N groups would be open
}

data Read {
  file: cli.File?,  // one script on each line; standard input if left out
  sheet: Bool,      // take the script of a worksheet, and write the worksheet
}

Options is cli.Cli { command as "COMMAND" }
Speak is cli.Cli { file as "FILE", form as "--form" }
Sheet is cli.Cli { file as "FILE", form as "--form" }
Read is cli.Cli { file as "FILE" }

const exit_mistake: u8 = 1
const exit_unreadable: u8 = 2

fn speak_line(line: InputLine, options: Speak) {
  typed = line.as_formula() else return
  formula = notation.parse(typed)
  if options.form is some(form) {
    return Console.print(translate.to_script(formula, form, options.depth))
  }

  Console.print(typed.trim())
  Console.print("  full:  {translate.to_script(formula, :full, options.depth)}")
  Console.print("  short: {translate.to_script(formula, :short, options.depth)}")
}

// Returns none for a line that is skipped.
fn narrate_line(line: InputLine, options: Sheet) -> Text? {
  narration.write(worksheet.parse(try line.as_worksheet_line()), options.form, options.depth)
}

fn read_line(edit line: InputLine) {
  script = line.as_script() else return
  Console.print(typing.write(translate.from_script(script)))
}

fn read_sheet_line(edit line: InputLine) {
  script = line.as_script() else return
  Console.print(worksheet.write(narration.read(script)))
}

// Returns what to tell the user if the line has a mistake.
fn try_line(bytes: [u8], answer: fn(edit InputLine) fails Mistake) -> Text? {
  var line = lines.prepare(bytes) else return "column 1: the line is not UTF-8 text"
  answer(edit line) catch mistake { return "column {line.column_of(mistake)}: {mistake.message}" }
  none
}

// Returns the exit code.
fn answer_each_line(file: cli.File?, answer: fn(edit InputLine) fails Mistake) -> u8 {
  var line_number = 0, exit_code: u8 = 0
  io.reader_or_stdin(file?.path()).each_line(bytes => {
    for line in lines.split(bytes) {
      line_number += 1
      problem = try_line(line, answer) else continue
      exit_code =
        io.report(exit_mistake, "aloud: line {line_number}, {system.unquoted_line(problem)}")
    }
  }) catch e {
    return io.report(exit_unreadable, "aloud: {e}")
  }

  exit_code
}

// A recording must not miss a question, so nothing is printed unless every line is good.
fn speak_sheet(options: Sheet) -> u8 {
  claim before Console.print(_) { answer_each_line returned 0 }
  claim if result != 0 { Console.print never called }

  var scripts = List<Text>()
  exit_code = answer_each_line(options.file, line => {
    if narrate_line(line, options) is some(script) { scripts.push(script) }
  })

  if exit_code != 0 { return exit_code }

  for script in scripts { Console.print(script) }
  0
}

fn main() -> u8 {
  options = cli.read<Options>("aloud") catch e { return cli.report(e) }
  match options.command {
    :speak(speak) => answer_each_line(speak.file, line => speak_line(line, speak))
    :sheet(sheet) => speak_sheet(sheet)
    :read(Read { file, sheet: false }) => answer_each_line(file, read_line)
    :read(Read { file, sheet: true }) => answer_each_line(file, read_sheet_line)
  }
}
