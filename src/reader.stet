// Reads a script's phrases back into a tree. It takes as many words as it can into each group, and
// refuses to guess. What a child might hear instead is in listener.stet.
must only panic explicitly

import ./formula {
  Base, Comparison, Formula, Operator, Row, Term, max_nesting, room_inside, row_of,
  base_nests_within, row_nests_within, term_nests_within,
}
import ./grammar
import ./outline { Outline }
import ./phrases { Group, Phrase, needs_no_grouping }

pub table Problem | message: Str {
  no_term         | "expected a number, a letter or a group"
  misplaced_term  | "a row cannot begin with this operator, or have a number with none before it"
  no_over         | "expected \"over\""
  no_sentence     | "expected the next part, or \"The formula reads\""
  unclear_over    | "this \"over\" can be heard in two ways"
  unclear_divisor | "\"divided by\" may or may not cover this"
  mixed_number    | "a mixed number can be heard in two ways: use the script for (2 + 1/2) or 2*frac(1, 2)"
  unexpected      | "these words do not fit here"
}

// `unheard` counts the phrases from the one that made no sense to the end of the script.
pub data Confusion { unheard: Size, problem: Problem }

type Reader { rest: [Phrase] }

pub fn read(heard: [Phrase]) -> Outline {
  claim every expected: Outline {
    if grammar.is_heard_as(expected, heard) and expected.is_shallow() {
      succeeds and result == expected
    }
  }

  var reader = Reader { rest: heard }
  parts = reader.parts()
  formula = reader.formula()
  if not reader.rest.is_empty() { fail reader.surprise() }
  Outline { parts, formula }
}

// Reads just the parts of a script, up to and including its "The formula reads".
pub fn read_parts(heard: [Phrase]) -> List<Row> {
  claim every expected: List<Row> {
    if grammar.are_heard_as_parts(expected, heard) and outline.are_shallow(expected) {
      succeeds and result == expected
    }
  }

  if heard.is_empty() { return [] }
  var reader = Reader { rest: heard }
  parts = reader.parts() catch Confusion { problem: :no_sentence, .. } { fail reader.surprise() }

  if not reader.rest.is_empty() { fail reader.surprise() }
  parts
}

// Reads a formula whose parts are explained elsewhere.
pub fn read_formula(heard: [Phrase]) -> Formula {
  claim every expected: Formula {
    if grammar.is_heard_as_formula(expected, heard) and expected.nests_within(max_nesting) {
      succeeds and result == expected
    }
  }

  var reader = Reader { rest: heard }
  formula = reader.formula()
  if not reader.rest.is_empty() { fail reader.surprise() }
  formula
}

fn Reader.skip(edit self) {
  require not @rest.is_empty()

  @rest = @rest[1..]
}

fn Reader.eat(edit self, phrase: Phrase) -> Bool {
  if @rest.first() is not some(next) or next != phrase { return false }
  @skip()
  true
}

fn Reader.confusion(self, problem: Problem) -> Confusion {
  Confusion { unheard: @rest.size, problem }
}

fn Reader.surprise(self) -> Confusion {
  @confusion(if @rest.first() is some(:over) { :unclear_over } else { :unexpected })
}

fn Reader.is_at_term(self) -> Bool {
  @rest.first() is some(:operator(_) | :symbol(_) | :open_bracket | :open_fraction | :open_root(_))
}

fn Reader.parts(edit self) -> List<Row> {
  claim every expected: List<Row> {
    if grammar.after_parts(expected, 0, old @rest) is some(left) and outline.are_shallow(expected) {
      succeeds and result == expected and @rest == left
    }
  }

  var parts = List<Row>()
  while @eat(:part_means(parts.size + 1)) {
    invariant every expected: List<Row> {
      if grammar.after_parts(expected, 0, old @rest) is some(left)
          and outline.are_shallow(expected) {
        parts.size <= expected.size
          and parts == expected[..parts.size]
          and grammar.after_parts(expected, parts.size, @rest) == left
      }
    }

    parts.push(@enclosed(max_nesting))
  }

  if not parts.is_empty() and not @eat(:formula_reads) { fail @confusion(:no_sentence) }
  parts
}

fn Reader.formula(edit self) -> Formula {
  claim every expected: Formula {
    if grammar.after_formula(expected, old @rest) is some(left)
        and expected.nests_within(max_nesting) {
      succeeds and result == expected and @rest == left
    }
  }

  first = @enclosed(max_nesting)
  var rest = List<Comparison>()
  while @rest.first() is some(:relation(relation)) {
    invariant every expected: Formula {
      if grammar.after_formula(expected, old @rest) is some(left)
          and expected.nests_within(max_nesting) {
        rest.size <= expected.rest.size
          and rest == expected.rest[..rest.size]
          and grammar.after_comparisons(expected.rest[rest.size..], @rest) == left
      }
    }

    @skip()
    rest.push(Comparison { relation, side: @enclosed(max_nesting) })
  }

  Formula { first, rest }
}

// Reads a side or the inside of a bracket, which may be a plain "a over b". `room` is how many more
// groups may be inside one another.
fn Reader.enclosed(edit self, room: Size) -> Row {
  claim every expected: Row {
    if grammar.after_enclosed(expected, old @rest) is some(left)
        and row_nests_within(expected, room) {
      succeeds and result == expected and @rest == left
    }
  }

  // The two rows of a plain "a over b" are read at the fraction's own level, which has more room.
  prove every expected: Row {
    if formula.lone_base(expected) is some(:fraction(above, below))
        and row_nests_within(expected, room) {
      row_nests_within(above, room) and row_nests_within(below, room)
    }
  } by {
    if formula.lone_base(expected) is some(:fraction(above, below))
        and row_nests_within(expected, room) {
      // The same holds of each of the two rows.
      formula.row_needs_no_more_room(above, room)
      formula.row_needs_no_more_room(below, room)
    }
  }

  top = @row(room)
  unclear = @confusion(:unclear_over)
  if not @eat(:over) { return top }

  bottom = @row(room)
  if not needs_no_grouping(top, bottom) { fail unclear }
  row_of(:fraction(top, bottom))
}

fn Reader.row(edit self, room: Size) -> Row {
  claim every expected: Row {
    if grammar.after_terms(expected, old @rest) is some(left) and row_nests_within(expected, room) {
      succeeds and result == expected and @rest == left
    }
  }

  var terms = List<Term>()
  while terms.is_empty() or @is_at_term() {
    invariant every expected: Row {
      if grammar.after_terms(expected, old @rest) is some(left)
          and row_nests_within(expected, room) {
        terms.size <= expected.size
          and terms == expected[..terms.size]
          and grammar.after_terms(expected[terms.size..], @rest) == left
      }
    }

    invariant terms.is_empty() or formula.is_row(terms)

    unheard = @rest.size
    term = @term(room)
    if misfit(terms, term) is some(problem) { fail Confusion { unheard, problem } }
    terms.push(term)
  }

  terms
}

// Returns why the term cannot come after these others in a row, or none if it can.
fn misfit(earlier: [Term], term: Term) -> Problem? {
  previous = earlier.last() else return if term.can_begin_row() { none } else { :misplaced_term }
  if term.can_follow(previous) { return none }
  if previous.operator == :divided_by { return :unclear_divisor }
  if formula.is_mixed_number(previous, term) { :mixed_number } else { :misplaced_term }
}

fn Reader.term(edit self, room: Size) -> Term {
  claim every expected: Term {
    if grammar.after_term(expected, old @rest) is some(left) and term_nests_within(expected, room) {
      succeeds and result == expected and @rest == left
    }
  }

  operator = @operator()
  base = @base(room)
  Term { operator, base, exponent: @exponent(room) }
}

fn Reader.operator(edit self) -> Operator? {
  some(:operator(operator)) = @rest.first() else return none
  @skip()
  operator
}

fn Reader.base(edit self, room: Size) -> Base {
  claim every expected: Base {
    if grammar.after_base(expected, old @rest) is some(left) and base_nests_within(expected, room) {
      succeeds and result == expected and @rest == left
    }
  }

  no_term = @confusion(:no_term)
  opening = @rest.first() else fail no_term
  @skip()
  match opening {
    :symbol(symbol) => :symbol(symbol)
    :open_bracket => {
      inside = @enclosed(room_inside(room))
      @close(:bracket)
      :bracket(inside)
    }
    :open_fraction => {
      top = @row(room_inside(room))
      if not @eat(:over) { fail @confusion(:no_over) }
      bottom = @row(room_inside(room))
      @close(:fraction)
      :fraction(top, bottom)
    }
    :open_root(index) => {
      inside = @row(room_inside(room))
      @close(:root)
      :root(index, inside)
    }
    else => fail no_term
  }
}

fn Reader.exponent(edit self, room: Size) -> Row? {
  claim if not grammar.begins_exponent(old @rest) {
    succeeds and result is none and @rest == old @rest
  }

  claim every expected: Row {
    if grammar.after_exponent(expected, old @rest) is some(left)
        and row_nests_within(expected, room - 1) {
      succeeds and result == expected and @rest == left
    }
  }

  if @eat(:squared) { return row_of(:symbol(:number("2"))) }
  if @eat(:cubed) { return row_of(:symbol(:number("3"))) }
  if not @eat(:open_power) { return none }

  exponent = @row(room_inside(room))
  @close(:power)
  exponent
}

// A group ends at its closing word, or else where its side or a group around it does.
fn Reader.close(edit self, group: Group) {
  if @eat(:close(group)) { return }
  next = @rest.first() else return
  if next is not :close(_) | :relation(_) | :part_means(_) | :formula_reads { fail @surprise() }
}
