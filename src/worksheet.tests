fn refusal(text: Str) -> (Int, Text) {
  _ = parse(text) catch mistake { return (mistake.offset, mistake.message) }
  panic("{text} was accepted")
}

test "a line may begin with a number, an item or both" {
  expect parse(each("3.", "3)", " 3.\tAdd", "3)\u{a0}(A)", "3. (a)b", "3. 4.")).labels
    == Labels { question: "3", item: none }
  expect parse(each("(a)", " (a) 3.", "(a) (b)")).labels == Labels { question: none, item: "a" }
  expect parse("012)\t(xiv) Add").labels == Labels { question: "012", item: "xiv" }
}

test "what is not quite a label stays as words" {
  text = each("3.5 m", "3.(a)", "3", "3.)", ". a", "(3)", "a)", "()", "(ab)", "(A)", "(é)", "(a).")
  expect parse(text)
    == Line { labels: Labels { question: none, item: none }, words: [text], formulas: [] }
}

test "a mistake in a formula is placed in the whole line" {
  expect refusal("8. Simplify $1/2x$.")
    == (16, "a/bc can mean two things: type a/(bc) or frac(a, b)c")
  expect refusal("$x$ or $y +$") == (11, "expected a number, a letter or a bracket")
  expect refusal("Add $x\ty$").0 == 6
  expect refusal(each("Add $$.", "Add $ $", "Add $$x$$")) == (4, "this formula is empty")
  expect refusal(each("$x$ $", "$x$ $y + 1")) == (4, "this $ has no $ to end its formula")
}
