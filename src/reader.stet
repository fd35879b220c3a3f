// Hears a script's phrases as a careful listener would. It takes as many words as it can into each
// group, and refuses to guess.
import ./formula { Base, Comparison, Formula, Operator, Row, Term, max_nesting, row_of }
import ./outline { Outline }
import ./phrases { Group, Phrase, needs_no_grouping }

pub table Problem | message: Str {
  no_term         | "expected a number, a letter or a group"
  misplaced_term  | "a row cannot begin with this operator, or have a number with none before it"
  no_over         | "expected \"over\""
  no_sentence     | "expected the next part, or \"The formula reads\""
  unclear_over    | "this \"over\" can be heard in two ways"
  unexpected      | "these words do not fit here"
}

// `at` is the position of the phrase that the listener could not make sense of.
pub data Confusion { at: Size, problem: Problem }

type Listener { heard: [Phrase], at: Size = 0 }

pub fn read(heard: [Phrase]) -> Outline {
  var listener = Listener { heard }
  parts = listener.parts()
  formula = listener.formula()
  if listener.at < heard.size { fail listener.surprise() }
  Outline { parts, formula }
}

fn Listener.eat(edit self, phrase: Phrase) -> Bool {
  if @heard.get(@at) is not some(next) or next != phrase { return false }
  @at += 1
  true
}

fn Listener.confusion(self, problem: Problem) -> Confusion { Confusion { at: @at, problem } }

fn Listener.surprise(self) -> Confusion {
  @confusion(if @heard.get(@at) is some(:over) { :unclear_over } else { :unexpected })
}

fn Listener.is_at_term(self) -> Bool {
  @heard.get(@at)
    is some(:operator(_) | :symbol(_) | :open_bracket | :open_fraction | :open_root(_))
}

fn Listener.parts(edit self) -> List<Row> {
  var parts = List<Row>()
  while @eat(:part_means(parts.size + 1)) { parts.push(@enclosed()) }
  if not parts.is_empty() and not @eat(:formula_reads) { fail @confusion(:no_sentence) }
  parts
}

fn Listener.formula(edit self) -> Formula {
  first = @enclosed()
  var rest = List<Comparison>()
  while @heard.get(@at) is some(:relation(relation)) {
    @at += 1
    rest.push(Comparison { relation, side: @enclosed() })
  }

  Formula { first, rest }
}

// Reads a side or the inside of a bracket, which may be a plain "a over b".
fn Listener.enclosed(edit self) -> Row {
  top = @row()
  unclear = @confusion(:unclear_over)
  if not @eat(:over) { return top }

  bottom = @row()
  if not needs_no_grouping(top, bottom) { fail unclear }
  row_of(:fraction(top, bottom))
}

fn Listener.row(edit self) -> Row {
  max_depth max_nesting + 1

  var terms = List<Term>()
  while terms.is_empty() or @is_at_term() {
    misplaced = @confusion(:misplaced_term)
    term = @term()
    fits = if terms.is_empty() { term.can_begin_row() } else { term.can_follow_term() }
    if not fits { fail misplaced }
    terms.push(term)
  }

  terms
}

fn Listener.term(edit self) -> Term {
  operator = @operator()
  base = @base()
  Term { operator, base, exponent: @exponent() }
}

fn Listener.operator(edit self) -> Operator? {
  some(:operator(operator)) = @heard.get(@at) else return none
  @at += 1
  operator
}

fn Listener.base(edit self) -> Base {
  no_term = @confusion(:no_term)
  opening = @heard.get(@at) else fail no_term
  @at += 1
  match opening {
    :symbol(symbol) => :symbol(symbol)
    :open_bracket => {
      inside = @enclosed()
      @close(:bracket)
      :bracket(inside)
    }
    :open_fraction => {
      top = @row()
      if not @eat(:over) { fail @confusion(:no_over) }
      bottom = @row()
      @close(:fraction)
      :fraction(top, bottom)
    }
    :open_root(index) => {
      inside = @row()
      @close(:root)
      :root(index, inside)
    }
    else => fail no_term
  }
}

fn Listener.exponent(edit self) -> Row? {
  if @eat(:squared) { return row_of(:symbol(:number("2"))) }
  if @eat(:cubed) { return row_of(:symbol(:number("3"))) }
  if not @eat(:open_power) { return none }

  exponent = @row()
  @close(:power)
  exponent
}

// A group ends at its closing word, or else where its side or a group around it does.
fn Listener.close(edit self, group: Group) {
  if @eat(:close(group)) { return }
  next = @heard.get(@at) else return
  if next is not :close(_) | :relation(_) | :part_means(_) | :formula_reads { fail @surprise() }
}
