// The labels that may begin a line of a worksheet. They are typed as "3. (a)" and said as
// "Question 3. Item a."
import scan
import ./formula
import ./spacing

pub data Labels { question: Str?, item: Str? }

const question_title = "Question"
const item_title = "Item"

pub fn Labels.typed(self) -> Text {
  var text = ""
  if @question is some(question) { text.add("{question}. ") }
  if @item is some(item) { text.add("({item}) ") }
  text
}

pub fn Labels.spoken(self) -> Text {
  var text = ""
  if @question is some(question) { text.add("{question_title} {question}. ") }
  if @item is some(item) { text.add("{item_title} {item}. ") }
  text
}

pub fn eat_typed(edit input: scan.Scanner) -> Labels {
  question = eat_label(edit input, is_question, closing: ".")
    else eat_label(edit input, is_question, closing: ")")
  Labels { question, item: eat_label(edit input, is_item, opening: "(", closing: ")") }
}

pub fn eat_spoken(edit input: scan.Scanner) -> Labels {
  question = eat_label(edit input, is_question, title: question_title, closing: ".")
  Labels { question, item: eat_label(edit input, is_item, title: item_title, closing: ".") }
}

fn is_question(name: Str) -> Bool { formula.is_digits(name) }

fn is_item(name: Str) -> Bool {
  if name.size == 1 { return name[0] is 'a'..='z' }
  name.size > 1 and name.bytes.all(letter => letter is 'i' | 'v' | 'x')
}

// Takes the title, if there is one, and then a word that is a name between `opening` and `closing`.
// Returns that name. If the next words are anything else, it takes none of them.
fn eat_label(
  edit input: scan.Scanner,
  is_name: fn(Str) -> Bool,
  title: Str? = none,
  opening: Str = "",
  closing: Str,
) -> Str? {
  var ahead = input
  if title is some(word) and spacing.eat_word(edit ahead) != word { return none }
  name = try spacing.eat_word(edit ahead).strip_prefix(opening)?.strip_suffix(closing)
  if not is_name(name) { return none }
  input = ahead
  name
}
