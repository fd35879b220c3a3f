import random
import ./notation
import ./refusals { refusal }
import ./samples
import ./typing

fn full(typed: Str) -> Text { write(worksheet.parse(typed), :full, 3) }
fn short(typed: Str) -> Text { write(worksheet.parse(typed), :short, 3) }

test "only one number or letter alone is said bare" {
  expect full("$1.50$ $x$ $ X $ $π$ and so on") == "1.50 x capital X pi and so on"
  (typed, said) = each(
    ("-1", "minus 1"),
    ("2x", "2 x"),
    ("x^2", "x squared"),
    ("(x)", "open bracket x close bracket"),
    ("x = 1", "x equals 1"),
  )
  expect full("${typed}$") == "begin maths {said} end maths."
}

test "a formula is set off by spaces, except from a bracket before it and punctuation after it" {
  expect full("a$x$b$2$$3$[$y$]'$z$'") == "a x b 2 3 [ y ]' z '"
  expect full("f($x$)($2y$)") == "f(x)(begin maths 2 y end maths)"
  sign = each(".", ",", ";", ":", "?", "!", ")", "-")
  expect full("$2x${sign}a") == "begin maths 2 x end maths{sign}a"
}

test "each gap becomes one space, even beside a formula" {
  expect full("\u{a0} 1.\t a\u{2003}\tb  (  $x$  ) \u{a0}") == "Question 1. a b ( x )"
  expect short("$2x$ . $2$ .5") == "begin maths 2 x end maths . 2 .5"
}

test "a line gains a full stop only if it ends in a formula" {
  expect full(each("Find $x$", "Find $x$ \u{a0}", "Find $x$.")) == "Find x."
  expect full("Find $x$ now") == "Find x now"
}

test "end maths is left out only before a sign that has white space or nothing after it" {
  sign = each(".", "?", "!")
  expect short("$2x${sign}") == "begin maths 2 x{sign}"
  expect short("$2x${sign}\u{a0}Go") == "begin maths 2 x{sign} Go"
  expect short("$2x${sign}$y$") == "begin maths 2 x{sign} y."
  expect full("$2x${sign}") == "begin maths 2 x end maths{sign}"
  next = each("5", ")", "!", "Go")
  expect short("$2x${sign}{next}") == "begin maths 2 x end maths{sign}{next}"
}

fn read_back(script: Str) -> Text { worksheet.write(read(script)) }

test "labels are read only at the start of a line, and in their order" {
  expect read_back(" Question  03.\tItem xiv.") == "03. (xiv)"
  expect read_back("Item a. Question 3.") == "(a) Question 3."
  words = each("Question 3.5", "Question 3", "Question x.", "Item ab.", "question 3.", "Do Item a.")
  expect read_back(words) == words
}

test "whatever is not a label, a part or a marked formula stays as words" {
  words = each("x plus 1 over 2.", "Part of it + $5", "Part A means weekend maths", "हल कीजिए:")
  expect read_back(words) == words
  expect read_back("Part 1 means x plus 1. {words}\t(begin maths cube root of part 1 end maths)-th")
    == "{words} ($cbrt(x + 1)$)-th"
}

test "a formula ends at end maths, or where its sentence does" {
  sign = each(".", "?", "!")
  expect read_back("begin maths 2.5 x{sign} plus begin maths y{sign}")
    == "$2.5 x${sign} plus $y${sign}"
  expect refusal(read, "begin maths 2 x{sign} plus 1 end maths")
    == (24, "\"end maths\" is out of place here")
  expect refusal(read, "begin maths 2 x.{sign}") == (15, "expected \"end maths\"")
  expect refusal(read, each("begin maths 2 x", "begin maths 2.)")) == (15, "expected \"end maths\"")
  expect refusal(read, "begin maths end maths.") == (12, "expected a number, a letter or a group")
}

test "a mark is refused unless it is in its place, and written as sheet writes it" {
  expect refusal(read, "begin maths x begin maths y.")
    == (14, "\"begin maths\" is out of place here")
  expect refusal(read, each("Do Begin maths x.", "Do begin-maths x."))
    == (3, "\"begin maths\" is out of place here")
  expect refusal(read, "begin maths x End maths.") == (14, "\"end maths\" is out of place here")
  expect refusal(read, each("Do part 1.", "Do Part 1 means x. begin maths cube root of part 1."))
    == (3, "\"part\" before a number is out of place here")
  expect refusal(read, "Part 1 means x begin maths cube root of part 1.")
    == (15, "\"begin\" is not a phrase of a script")
}

test "a tab is refused inside a formula or among its parts" {
  script = each(
    "Do begin maths x\tplus 1.",
    "Part 1 means\tx. begin maths cube root of part 1.",
    "Part 1 means x.\tPart 2 means y. begin maths part 1 over part 2.",
  )
  expect refusal(read, script).0 == (script.find('\t') else panic("no tab"))
}

// These are run together at random, to look like marks, labels, and the words of a formula.
const scraps: List<Text> = (
  " | | | |\t|\u{a0}|.|. |? |!|,|(|)|-a|\"|2|हल|begin|End |maths| maths|Part |part| means |"
    + "The formula reads |Question 1. |Item a. |plus |over|squared|close root"
).split('|').map(scrap => "{scrap}")

fn any_words(edit rng: random.Rng) -> Text {
  var words = ""
  for _ in 0..rng.below(4) { words.add(scraps[rng.below(scraps.size)]) }
  words
}

// Returns a line, and those of its formulas that are more than one number or letter.
fn line_from(seed: Int) -> (Text, List<Formula>) {
  var rng = random.new(seed), marked = List<Formula>()
  var typed = "{["", "7) ", "(iv) "][rng.below(3)]}{any_words(edit rng)}"
  for _ in 0..rng.below(4) {
    text: Text = if rng.below(4) == 0 {
      "2"
    } else {
      typing.write(samples.formula_from(rng.below(100_000)))
    }

    if text is not "2" | "3" | "20" | "1.50" | "a" | "p" | "i" | "X" | "pi" {
      marked.push(notation.parse(text))
    }

    typed.add("${text}${any_words(edit rng)}")
  }

  (typed, marked)
}

test "each marked formula reads back as it was typed, whatever words are around it" {
  var accepted = 0
  for seed in 0..3000 {
    (typed, marked) = line_from(seed)
    line = worksheet.parse(typed) catch _ { continue }
    accepted += 1
    for form in Form.all {
      heard = read_back(write(line, form, 1 + seed % 3))
      between = heard.split('$').list().chunks(2).filter_map(pair => pair.get(1))
      expect (typed, between.map(text => notation.parse(text))) == (typed, marked)
    }
  }

  expect accepted > 2000
}

// A pause counts as a word, and a bracket, a quotation mark or a hyphen is not heard.
fn heard_words(script: Str) -> List<Text> {
  var spaced = "{script}"
  for pause in [".", ",", "?", "!"] { spaced = spaced.replace(pause, " {pause} ") }
  for unheard in ["(", ")", "\"", "-"] { spaced = spaced.replace(unheard, " ") }
  spaced.words().map(word => "{word}")
}

// `write` and `read` share the search for marks, so this looks at the words alone.
test "a listener hears a mark only for a formula, and each part explained once before its one use" {
  var later_parts = 0
  for seed in 0..3000 {
    (typed, marked) = line_from(seed)
    line = worksheet.parse(typed) catch _ { continue }
    script = write(line, :full, 1 + seed % 3)
    heard = heard_words(script)
    var said = "", explained = 0, used = List<Int>()
    for at in 1..heard.size {
      (word, next) = (heard[at - 1].lower_ascii(), heard[at])
      if word is "begin" | "end" and next == "maths" { said.add("{word} ") }
      number = next.to_int() else continue
      if heard[at - 1] == "Part" {
        explained += 1
        expect (typed, number, said) == (typed, explained, "")
      } else if word == "part" {
        // Before the first formula, the latest part is still being explained.
        expect number <= if said.is_empty() { explained - 1 } else { explained }
        used.push(number)
        later_parts += Int(said.count("begin") > 1)
      }
    }

    expect (typed, said) == (typed, "begin end ".repeat(marked.size))
    expect (typed, used.sorted()) == (typed, List.filled_by(explained, at => at + 1))
  }

  expect later_parts > 200
}

// Returns what `sheet` and `read --sheet` make of a line: its answer, or the mistake's message.
fn answers(line: Str) -> List<Text> {
  spoken = full(line) catch mistake { mistake.message }
  heard = read_back(line) catch mistake { mistake.message }
  [spoken, heard]
}

fn inserted(text: Str, at: Size, extra: Str) -> Text { "{text[..at]}{extra}{text[at..]}" }

const marks_and_lookalikes: List<Text> = [
  "Do begin maths",
  "End maths",
  "Do part 12",
  "part2",
  "part $2$",
  "weekend maths",
  "end mathsheets",
  "beginmaths",
  "apart 2 parts 1",
  "end. Maths",
]

test "an unseen character anywhere in the words changes nothing but itself" {
  words = marks_and_lookalikes[each(0..marks_and_lookalikes.size)]
  unseen = each("\u{feff}", "\u{200b}", "\u{ad}", "\u{ad}\u{200b}")
  for at in 0..=(words.find('$') else words.size) {
    line = inserted(words, at, unseen)
    expect (line, answers(line).map(answer => answer.replace(unseen, ""))) == (line, answers(words))
  }
}

test "a mark in its place is read back with an unseen character inside it" {
  unseen = each("\u{feff}", "\u{200b}", "\u{ad}")
  for at in 1.."end maths".size {
    (opening, closing) = (inserted("begin maths", at, unseen), inserted("end maths", at, unseen))
    expect read_back("Add {opening} 2 x {closing}{unseen}.") == "Add $2 x${unseen}."
  }
}

test "no hyphen, dash or quotation mark is heard between the two words of a mark" {
  (first, second) = each(("begin", "maths"), ("End", "maths"), ("Part", "1"), ("part", "$1$"))
  gap = each("", " ")
  for sign in "\u{2010}\u{2011}\u{2012}\u{2013}\u{2014}\u{2015}\"'‘’“”«»".chars {
    line = "Do {first}{gap}{sign}{gap}{second}"
    expect (line, answers(line)[0]) == (line, answers("Do {first} {second}")[0])
    if second != "$1$" { expect refusal(read, line).0 == 3 }
  }
}
