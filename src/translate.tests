import ./notation
import ./refusals { refusal }
import ./samples

fn full(typed: Str) -> Text { to_script(notation.parse(typed), :full) }
fn short(typed: Str) -> Text { to_script(notation.parse(typed), :short) }

test "the two meanings of a plus b over c sound different" {
  expect full("a + b/c") == "a plus fraction b over c close fraction"
  expect full("(a + b)/c") == "fraction a plus b over c close fraction"
}

test "there are no grouping words where only one formula can be heard" {
  expect full("3x^2 - 2y^3 = 0") == "3 x squared minus 2 y cubed equals 0"
  expect full("a/b = x^2/4") == "a over b equals x squared over 4"
  expect full("(1/2)^2") == "open bracket 1 over 2 close bracket squared"
}

test "a fraction is announced wherever its ends could be misheard" {
  expect full("1/x^2") == "fraction 1 over x squared close fraction"
  expect full("2x/3") == "fraction 2 x over 3 close fraction"
  expect full("-1/2") == "minus fraction 1 over 2 close fraction"
  expect full("x^n / 2") == "fraction x to the power n close power over 2 close fraction"
  expect full("sqrt(a/b)") == "square root of fraction a over b close fraction close root"
  expect full("x^(1/2)") == "x to the power fraction 1 over 2 close fraction close power"
}

test "every symbol, operator, relation and root has its words" {
  expect full("A = pi r^2") == "capital A equals pi r squared"
  expect full("+/-1.50 * a div b") == "plus or minus 1.50 times a divided by b"
  expect full("a < b <= c != d") == "a is less than b is less than or equal to c is not equal to d"
  expect full("a > b >= c") == "a is greater than b is greater than or equal to c"
  expect full("cbrt(8)") == "cube root of 8 close root"
  expect full("root(n, x)") == "root with index n of x close root"
}

test "each Greek letter is said by its own name" {
  expect full(each("α β γ θ π", "alpha beta gamma theta pi")) == "alpha beta gamma theta pi"
}

// The claims let a sentence go without its full stop.
test "a full stop ends each sentence of a script with parts, and stands nowhere else" {
  var with_parts = 0
  for seed in 0..1000 {
    for form in Form.all {
      words = words_of(to_script(samples.formula_from(seed), form, 1 + seed % 4))
      has_parts = words[0] == "Part"
      with_parts += Int(has_parts)
      for at, word in words {
        ends_sentence = if words.get(at + 1) is some(next) {
          next is "Part" | "The"
        } else {
          has_parts
        }

        expect word.ends_with(".") == ends_sentence
      }
    }
  }

  expect with_parts > 200
}

test "every script reads back to its formula" {
  for seed in 0..2000 {
    formula = samples.formula_from(seed)
    depth = 1 + seed % 6
    for form in Form.all {
      expect from_script(to_script(formula, form, depth)) == formula
    }
  }
}

// For each square or cube root in the order that they are said, whether it stands beside a factor.
fn roots_in(row: [Term]) -> List<Bool> {
  var roots = List<Bool>()
  for at, term in row {
    if term.base is :root(:number("2" | "3"), _) { roots.push(at > 0 and term.operator is none) }
    match term.base {
      :symbol(_) => {}
      :bracket(inside) | :root(_, inside) => roots.append(roots_in(inside))
      :fraction(top, bottom) => roots.append(roots_in(top) + roots_in(bottom))
    }

    if term.exponent is some(exponent) { roots.append(roots_in(exponent)) }
  }

  roots
}

fn sentence_rows(named: Outline) -> List<Row> {
  named.parts + [named.formula.first] + named.formula.rest.map(comparison => comparison.side)
}

fn words_of(script: Str) -> List<Text> { script.words().map(word => "{word}") }

// A child who says x² as "x square" would take "square" or "cube" for a power of the factor before.
test "a root has its the exactly when it stands beside a factor, and read insists on it" {
  var beside_factors = 0
  for seed in 0..500 {
    (formula, depth) = (samples.formula_from(seed), 1 + seed % 4)
    roots = sentence_rows(outline.name_deep_parts(formula, depth)).flat_map(row => roots_in(row))
    for form in Form.all {
      words = words_of(to_script(formula, form, depth))
      var with_the = List<Bool>()
      for at, word in words {
        if word is not "square" | "cube" { continue }
        with_the.push(at > 0 and words[at - 1] == "the")
        if with_the.last() == true {
          beside_factors += 1
          start = words[..at - 1].join(" ")
          expect refusal(from_script, "{start} {words[at..].join(" ")}").0 == start.size + 1
        }
      }

      expect (seed, with_the) == (seed, roots)
    }
  }

  expect beside_factors > 100
}

test "read takes a the before any square or cube root, and nowhere else" {
  expect from_script("the square root of x to the power the cube root of y")
    == notation.parse("sqrt(x^cbrt(y))")
  expect from_script("x root with index 2 of y") == notation.parse("x sqrt(y)")
  expect refusal(
    from_script,
    each("x the y", "x the root with index 4 of y", "x the the square root of y"),
  ) == (2, "\"the\" is not a phrase of a script")
}

test "the reader refuses an over that has two meanings" {
  expect refusal(from_script, "a plus b over c") == (9, "this \"over\" can be heard in two ways")
  script = each(
    "a over b plus c",
    "1 over x squared",
    "minus 1 over 2",
    "a over b over c",
    "square root of a over b",
    "x to the power 1 over 2",
  )
  expect refusal(from_script, script).1 == "this \"over\" can be heard in two ways"
}

test "divided by covers one factor or fraction" {
  expect full("a div (bc)") == "a divided by open bracket b c close bracket"
  expect full("2a div b^2 * c") == "2 a divided by b squared times c"
  expect short("3/4 div 1/2") == "fraction 3 over 4 close fraction divided by fraction 1 over 2"
  expect refusal(from_script, each("a divided by b c", "6 divided by 2 open bracket 1 plus 2"))
    == (15, "\"divided by\" may or may not cover this")
}

test "the reader says where a script goes wrong" {
  expect refusal(from_script, "a plus") == (6, "expected a number, a letter or a group")
  expect refusal(from_script, "fraction a close fraction") == (11, "expected \"over\"")
  expect refusal(from_script, "x squared cubed") == (10, "these words do not fit here")
  expect refusal(from_script, "x close root") == (2, "these words do not fit here")
  expect refusal(from_script, "x  and y") == (3, "\"and\" is not a phrase of a script")
  expect refusal(from_script, "capital x") == (0, "\"capital x\" is not a phrase of a script")
  expect refusal(from_script, "root with index 4 x") == (17, "expected \"of\"")
  expect refusal(from_script, "20 3") == (3, reader.Problem.misplaced_term.message)
  expect refusal(from_script, "times 3") == (0, reader.Problem.misplaced_term.message)
  expect refusal(from_script, "open bracket ".repeat(1001) + "x")
    == (0, "more than 1000 groups are inside one another")
}

test "a script that breaks off is reported at its end" {
  expect refusal(from_script, "x plus capital") == (7, "\"capital\" is not a phrase of a script")
  expect refusal(from_script, "root with index ") == (16, "\"\" is not a phrase of a script")
  expect refusal(from_script, "root with index 4") == (17, "expected \"of\"")
  expect refusal(from_script, "  Part") == (6, "expected a part's number")
  expect refusal(from_script, "Part 1") == (6, "expected \"means\"")
}

test "read ignores spacing and a last full stop, but not one inside a phrase" {
  expect from_script("\ta plus  or minus 1.5.\t") == notation.parse("a +/- 1.5")
  expect refusal(from_script, " a plus.  or minus 1.5. ").0 == 7
}

test "read refuses a tab between any two words" {
  gap = each("\t", " \t ")
  for seed in 0..50 {
    words = words_of(to_script(samples.formula_from(seed), Form.all[seed % 2], 1 + seed % 3))
    for at in 1..words.size {
      columns = " {words[..at].join(" ")}{gap}{words[at..].join(" ")}"
      expect (columns, refusal(from_script, columns).0)
        == (columns, columns.find('\t') else panic("no tab"))
    }
  }
}

test "read takes a full stop after a word exactly when a sentence ends there" {
  var inner_stops = 0
  for seed in 0..100 {
    formula = samples.formula_from(seed)
    written = words_of(to_script(formula, Form.all[seed % 2], 1 + seed % 3))
    words = written.map(word => "{word.trim_suffix(".")}")
    expect from_script(words.join(" ")) == formula

    for at in 1..=words.size {
      start = words[..at].join(" ")
      script = "{start}. {words[at..].join(" ")}"
      if at == words.size or written[at - 1].ends_with(".") {
        inner_stops += Int(at < words.size)
        expect from_script(script) == formula
      } else {
        expect (script, refusal(from_script, script).0) == (script, start.size)
      }
    }
  }

  expect inner_stops > 50
}

test "a closing word is left out where its side or another kind of group ends" {
  expect short("a + b/c") == "a plus fraction b over c"
  expect short("(a + b)/c") == "fraction a plus b over c"
  expect short("2^(n+1) = 2(x + 1)") == "2 to the power n plus 1 equals 2 open bracket x plus 1"
  expect short("sqrt(x^n) + 1") == "square root of x to the power n close root plus 1"
}

test "a closing word stays where the next words could join its group" {
  expect short("sqrt(x) + 1") == "square root of x close root plus 1"
  expect short("x^n y") == "x to the power n close power y"
  expect short("(x + 1)^2") == "open bracket x plus 1 close bracket squared"
  expect short("sqrt(x)/2") == "fraction square root of x close root over 2"
  expect short("sqrt(sqrt(x)) + 1")
    == "square root of square root of x close root close root plus 1"
}

test "leaving out a closing word does not hand an outer one to an inner group" {
  expect short("sqrt(1/sqrt(x)) + 1")
    == "square root of fraction 1 over square root of x close root close root plus 1"
}

test "the short form has no closing word to spare" {
  for seed in 0..500 {
    formula = samples.formula_from(seed)
    said = wording.split(to_script(formula, :short)).phrases
    for at, phrase in said {
      if phrase is not :close(_) { continue }
      heard = from_phrases(said[..at] + said[at + 1..]) catch _ { continue }
      expect heard != formula
    }
  }
}

test "a part is named only when it would open a fourth group" {
  expect short("sqrt(sqrt(sqrt(x^2 + 1)))")
    == "square root of square root of square root of x squared plus 1"
  expect short("1/(1 + 1/(1 + 1/(1 + 1/x)))")
    == "Part 1 means 1 plus fraction 1 over x. The formula reads fraction 1 over 1 plus "
      + "fraction 1 over 1 plus fraction 1 over part 1."
}

test "a part within a part is explained first" {
  expect to_script(notation.parse("2^sqrt(1/x) < 3(y^n)"), :full, depth: 1)
    == "Part 1 means 1 over x. Part 2 means square root of part 1 close root. "
      + "Part 3 means y to the power n close power. The formula reads 2 to the power part 2 "
      + "close power is less than 3 open bracket part 3 close bracket."
}

test "no sentence has more groups open at once than the depth allows" {
  for seed in 0..1000 {
    depth = 1 + seed % 4
    said = wording.split(to_script(samples.formula_from(seed), :full, depth)).phrases
    expect most_open(said) <= depth
  }
}

test "a plain over opens no group, so it needs no name" {
  expect short("sqrt(sqrt((1/2)^2))")
    == "square root of square root of open bracket 1 over 2 close bracket squared"
  expect to_script(notation.parse("2(sqrt(a)/b)"), :short, depth: 1)
    == "Part 1 means square root of a. The formula reads 2 open bracket part 1 over b."
}

fn most_open(said: [Phrase]) -> Int {
  var open = 0, most = 0
  for phrase in said {
    if phrase is :open_bracket | :open_fraction | :open_root(_) | :open_power { open += 1 }
    if phrase is :close(_) { open -= 1 }
    most = max(most, open)
  }

  most
}

// Returns the row with one part in place of its name.
fn put_back(row: Row, parts: [Row], number: Int) -> Row {
  if lone_base(row) == :symbol(:part(number)) { return parts[number - 1] }
  row.map(term => Term {
    operator: term.operator,
    base: match term.base {
      :symbol(symbol) => :symbol(symbol)
      :bracket(inside) => :bracket(put_back(inside, parts, number))
      :fraction(top, bottom) =>
        :fraction(put_back(top, parts, number), put_back(bottom, parts, number))
      :root(index, inside) => :root(index, put_back(inside, parts, number))
    },
    exponent: term.exponent.map(exponent => put_back(exponent, parts, number)),
  })
}

test "no part could be said in place of its name without going too deep" {
  var parts_tried = 0
  for seed in 0..1000 {
    depth = 1 + seed % 4
    named = outline.name_deep_parts(samples.formula_from(seed), depth)
    rows = sentence_rows(named)
    for number in 1..=named.parts.size {
      parts_tried += 1
      sentences = rows.map(row => Formula { first: put_back(row, named.parts, number) })
      expect sentences.any(
        formula => most_open(speaker.speak(Outline { parts: [], formula })) > depth
      )
    }
  }

  expect parts_tried > 500
}

test "the deepest formula that can be typed is spoken" {
  (before, after, count) = each(("(", ")", 1000), ("sqrt(", ")", 1000), ("1/x^sqrt(", ")", 333))
  formula = notation.parse(before.repeat(count) + "x" + after.repeat(count))
  expect from_script(to_script(formula, each(Form.all), each(1, 5000))) == formula
}

test "the reader accepts 1000 groups and no more, in one sentence or across two" {
  inner = each("", "Part 1 means square root of x. The formula reads ")
  (outer, last) = if inner.is_empty() { (1000, "x") } else { (999, "part 1") }
  opening = each("open bracket ", "cube root of ", "2 to the power ", "fraction 1 over ")
  expect from_script("{inner}{opening.repeat(outer)}{last}").nesting() == 1000
  expect refusal(from_script, "{inner}{opening.repeat(outer + 1)}{last}")
    == (0, "more than 1000 groups are inside one another")
}

test "the reader refuses a misused part" {
  expect refusal(from_script, "square root of part 1")
    == (15, "part 1 is used before it is explained")
  expect refusal(
    from_script,
    "Part 1 means cube root of part 2. Part 2 means x. The formula reads cube root of part 1.",
  ) == (26, "part 2 is used before it is explained")
  expect refusal(from_script, "Part 1 means a plus b. The formula reads 2 part 1.")
    == (43, "part 1 has to be all that is inside its group")
  expect refusal(
    from_script,
    "Part 1 means x. Part 3 means cube root of part 1. The formula reads part 3.",
  ) == (16, "expected the next part, or \"The formula reads\"")
  expect refusal(
    from_script,
    each("Part 1 means x.", "Part 1 means x. The formula reads part 1 over part 1."),
  ) == (0, "part 1 has to be used once")
  expect refusal(from_script, "Part 1 means cube root of part 1. The formula reads x.")
    == (26, "part 1 is used before it is explained")
  expect refusal(from_script, "cube root of part -1")
    == (13, "part -1 is used before it is explained")
  expect refusal(from_script, "Part one means x.") == (4, "expected a part's number")
}

// The speaker and the reader share their rule for a plain "over", so this looks at the words alone.
test "a plain over has one symbol on each side, and nothing around it that could join in" {
  var plain_overs = 0
  for seed in 0..3000 {
    said = wording.split(to_script(samples.formula_from(seed), :full, 1 + seed % 4)).phrases

    // For each open group, whether it is a fraction that is still waiting for its "over".
    var waiting = List<Bool>()
    for at, phrase in said {
      match phrase {
        :open_fraction => waiting.push(true)
        :open_bracket | :open_root(_) | :open_power => waiting.push(false)
        :close(_) => _ = waiting.pop()
        :over if waiting.last() == true => waiting[waiting.size - 1] = false
        :over => {
          plain_overs += 1
          start = if said[at - 1] is :squared | :cubed { at - 2 } else { at - 1 }
          expect said[start] is :symbol(_) and said[at + 1] is :symbol(_)
          expect is_boundary(said.get(start - 1), :open_bracket)
          expect is_boundary(said.get(at + 2), :close(:bracket))
        }
        else => {}
      }
    }
  }

  expect plain_overs > 100
}

fn is_boundary(phrase: Phrase?, bracket: Phrase) -> Bool {
  phrase == bracket or phrase is none | some(:relation(_) | :part_means(_) | :formula_reads)
}

fn passage_of(typed: [Str], form: Form, depth: Depth) -> Passage {
  to_passage(typed.map(line => notation.parse(line)), form, depth)
}

test "parts are numbered on through the formulas of a passage" {
  expect passage_of(["sqrt(1 + 2^n)", "x", "1/(1 + sqrt(y))"], :short, 1) == Passage {
    explanation: "Part 1 means 1 plus 2 to the power n. Part 2 means 1 plus square root of y.",
    formulas: ["square root of part 1", "x", "1 over part 2"],
  }

  expect passage_of(["sqrt(x)"], :full, 1)
    == Passage { explanation: "", formulas: ["square root of x close root"] }
}

test "a formula alone in a passage has the words that speak gives it" {
  for seed in 0..500 {
    (formula, form, depth) = (samples.formula_from(seed), Form.all[seed % 2], 1 + seed % 3)
    passage = to_passage([formula], form, depth)
    script: Text = if passage.explanation.is_empty() {
      passage.formulas[0]
    } else {
      "{passage.explanation} The formula reads {passage.formulas[0]}."
    }

    expect script == to_script(formula, form, depth)
  }
}

// Formula 1 is taken to begin at offset 100, formula 2 at 200, and so on.
fn read_passage(passage: Passage) -> List<Formula> {
  var excerpts = List<Excerpt>()
  for at, text in passage.formulas { excerpts.push(Excerpt { start: 100 * (at + 1), text }) }
  from_passage(Excerpt { start: 10, text: passage.explanation }, excerpts)
}

test "every passage reads back to its formulas" {
  for seed in 0..500 {
    formulas = List.filled_by(seed % 5, at => samples.formula_from(5 * seed + at))
    for form in Form.all {
      expect read_passage(to_passage(formulas, form, 1 + seed % 3)) == formulas
    }
  }
}

fn passage_refusal(explanation: Str, formulas: List<Text>) -> (Int, Text) {
  refusal(read_passage, Passage { explanation, formulas })
}

test "a passage is refused for what a script would be, with the place in its line" {
  one = "Part 1 means 1."
  expect passage_refusal("", ["x", "a plus b over c"]) == (209, reader.Problem.unclear_over.message)
  expect passage_refusal("", ["x", "x and y"]) == (202, "\"and\" is not a phrase of a script")
  expect passage_refusal("", ["x plus"]) == (106, reader.Problem.no_term.message)
  expect passage_refusal("Part 1 means x plus.", []) == (30, reader.Problem.no_term.message)
  expect passage_refusal("", ["x", "cube root of part 1"])
    == (213, "part 1 is used before it is explained")
  expect passage_refusal(one, ["x"]) == (10, "part 1 has to be used once")
  expect passage_refusal(one, ["cube root of part 1", "cube root of part 1"])
    == (10, "part 1 has to be used once")
  expect passage_refusal(one, ["x", "x part 1"])
    == (202, "part 1 has to be all that is inside its group")
  expect passage_refusal(one, ["2 fraction part 1 over 2"])
    == (111, "part 1 {outline.Misuse.mixed_number.message}")

  deep = "open bracket ".repeat(1000)
  too_deep = (200, "more than 1000 groups are inside one another")
  expect passage_refusal("", ["x", "{deep}open bracket x"]) == too_deep
  expect passage_refusal("Part 1 means x squared.", ["x", "{deep}part 1"]) == too_deep
}

test "a passage has its parts only in its explanation, and nothing else there" {
  expect passage_refusal("", ["Part 1 means x. The formula reads cube root of part 1"]).0 == 100
  expect passage_refusal("Part 1 means x {each("equals y", "Part 3 means y")}.", [])
    == (25, reader.Problem.unexpected.message)
  expect passage_refusal("Part 1 means x The formula reads y.", ["cube root of part 1"])
    == (43, reader.Problem.unexpected.message)
}
