// Shows that any other way to hear a piece of a script would need a spare "over". `mine` is what
// the reader's grammar hears, and `other` is what the listener does.
part of listener

proof fn terms_agree(mine: [Term], other: [Term], said: [Phrase], from: Int, to: Int) {
  require 0 <= from <= said.size
  claim if hears_terms(other, said, from, to)
      and spare_between(said, from, to) <= 0
      and not begins_term(said, to)
      and not begins_exponent(said, to)
      and grammar.after_terms(mine, said[from..]) is some(left) {
    other == mine and left == said[to..]
  }

  terms_begin(other, said, from, to)
  if other.size > 0
      and mine.size > 0
      and grammar.after_terms(mine, said[from..]) is some(left)
      and spare_between(said, from, to) <= 0
      and not begins_term(said, to)
      and not begins_exponent(said, to)
      and to <= said.size {
    prove every end in from..=to {
      if hears_term(other[0], said, from, end) and hears_terms(other[1..], said, end, to) {
        other == mine and left == said[to..]
      }
    } by {
      term_spare(other[0], said, from, end)
      terms_spare(other[1..], said, end, to)
      terms_begin(other[1..], said, end, to)
      term_agrees(mine[0], other[0], said, from, end)
      terms_agree(mine[1..], other[1..], said, end, to)
    }
  }
}

proof fn term_agrees(mine: Term, other: Term, said: [Phrase], from: Int, to: Int) {
  require 0 <= from <= to <= said.size
  claim if hears_term(other, said, from, to)
      and spare_between(said, from, to) <= 0
      and not begins_exponent(said, to)
      and grammar.after_term(mine, said[from..]) is some(left) {
    other == mine and left == said[to..]
  }

  if not hears_term(other, said, from, to)
      or spare_between(said, from, to) > 0
      or begins_exponent(said, to) {
    return
  }

  spec start = from + Int(other.operator is not none)
  if grammar.after_term(mine, said[from..]) is some(left) {
    if other.exponent is some(exponent) {
      prove every end in start..=to {
        if hears_base(other.base, said, start, end) and hears_exponent(exponent, said, end, to) {
          other == mine and left == said[to..]
        }
      } by {
        base_spare(other.base, said, start, end)
        exponent_spare(exponent, said, end, to)
        base_agrees(mine.base, other.base, said, start, end)
        if mine.exponent is some(my_exponent) {
          exponent_agrees(my_exponent, exponent, said, end, to)
        }
      }
    } else {
      base_agrees(mine.base, other.base, said, start, to)
    }
  }
}

proof fn exponent_agrees(mine: Row, other: Row, said: [Phrase], from: Int, to: Int) {
  require 0 <= from <= to <= said.size
  claim if hears_exponent(other, said, from, to)
      and spare_between(said, from, to) <= 0
      and grammar.after_exponent(mine, said[from..]) is some(left) {
    other == mine and left == said[to..]
  }

  if from < said.size { group_agrees(mine, other, :power, said, from + 1, to) }
}

proof fn group_agrees(mine: Row, other: Row, group: Group, said: [Phrase], from: Int, to: Int) {
  require 0 <= from <= said.size
  claim if hears_group(other, group, said, from, to)
      and spare_between(said, from, to) <= 0
      and grammar.after_terms(mine, said[from..]) is some(rest)
      and grammar.after_close(group, rest) is some(left) {
    other == mine and left == said[to..]
  }

  terms_agree(mine, other, said, from, to - 1)
  terms_agree(mine, other, said, from, to)
}

proof fn base_agrees(mine: Base, other: Base, said: [Phrase], from: Int, to: Int) {
  require 0 <= from <= to <= said.size
  claim if hears_base(other, said, from, to) and spare_between(said, from, to) <= 0 {
    begins_base(said, from)
      and if grammar.after_base(mine, said[from..]) is some(left) {
        other == mine and left == said[to..]
      }
  }

  if from == said.size or spare_between(said, from, to) > 0 { return }
  match other {
    :symbol(_) => {}
    :bracket(inside) => if mine is :bracket(my_inside) {
      enclosed_agrees(my_inside, inside, said, from + 1, to - 1)
      enclosed_agrees(my_inside, inside, said, from + 1, to)
    }
    :root(_, inside) => if mine is :root(_, my_inside) {
      group_agrees(my_inside, inside, :root, said, from + 1, to)
    }
    :fraction(top, bottom) => {
      // Here is the point: an "over" that is taken as plain would be spare.
      prove every over in from..to {
        if is_at(said, over, :over) {
          not (hears_terms(top, said, from, over) and hears_terms(bottom, said, over + 1, to))
        }
      } by {
        terms_spare(top, said, from, over)
        terms_spare(bottom, said, over + 1, to)
      }

      if mine is :fraction(my_top, my_bottom)
          and grammar.after_base(mine, said[from..]) is some(left) {
        prove every over in from..to {
          if is_at(said, over, :over)
              and hears_terms(top, said, from + 1, over)
              and hears_group(bottom, :fraction, said, over + 1, to) {
            other == mine and left == said[to..]
          }
        } by {
          terms_spare(top, said, from + 1, over)
          group_spare(bottom, :fraction, said, over + 1, to)
          terms_agree(my_top, top, said, from + 1, over)
          group_agrees(my_bottom, bottom, :fraction, said, over + 1, to)
        }
      }
    }
  }
}

proof fn enclosed_agrees(mine: Row, other: Row, said: [Phrase], from: Int, to: Int) {
  require 0 <= from <= said.size
  claim if hears_terms(other, said, from, to)
      and is_boundary(said, to)
      and spare_between(said, from, to) <= Int(begins_plain(said, from))
      and grammar.after_enclosed(mine, said[from..]) is some(left)
      and not grammar.could_join_group(left) {
    other == mine and left == said[to..]
  }

  if not hears_terms(other, said, from, to) or not is_boundary(said, to) { return }
  if grammar.after_enclosed(mine, said[from..]) is some(left)
      and not grammar.could_join_group(left) {
    if begins_plain(said, from) {
      enclosed_is_possible(mine, said, from)
      plain_terms(mine, said, from, start_of(left, said))
      plain_terms(other, said, from, to)
    } else if lone_base(mine) is some(:fraction(top, bottom)) and needs_no_grouping(top, bottom) {
      plain_fraction_is_alone(top, bottom, said, from, left)
    } else {
      terms_agree(mine, other, said, from, to)
    }
  }
}

proof fn comparisons_spare(comparisons: [Comparison], said: [Phrase], from: Int) {
  claim if hears_comparisons(comparisons, said, from) {
    is_boundary(said, from) and spare_between(said, from, said.size) >= 0
  }

  if comparisons.size > 0 and is_at(said, from, :relation(comparisons[0].relation)) {
    prove every end in from..=said.size {
      if hears_terms(comparisons[0].side, said, from + 1, end)
          and hears_comparisons(comparisons[1..], said, end) {
        spare_between(said, from, said.size) >= 0
      }
    } by {
      comparisons_spare(comparisons[1..], said, end)
      enclosed_spare(comparisons[0].side, said, from + 1, end)
    }
  }
}

proof fn comparisons_agree(mine: [Comparison], other: [Comparison], said: [Phrase], from: Int) {
  require 0 <= from <= said.size
  claim if hears_comparisons(other, said, from)
      and spare_between(said, from, said.size) <= 0
      and grammar.after_comparisons(mine, said[from..]) is some(left)
      and left.size == 0 {
    other == mine
  }

  if other.size > 0
      and mine.size > 0
      and is_at(said, from, :relation(other[0].relation))
      and spare_between(said, from, said.size) <= 0
      and grammar.after_comparisons(mine, said[from..]) is some(left)
      and left.size == 0 {
    prove every end in from..=said.size {
      if hears_terms(other[0].side, said, from + 1, end)
          and hears_comparisons(other[1..], said, end) {
        other == mine
      }
    } by {
      comparisons_spare(other[1..], said, end)
      enclosed_spare(other[0].side, said, from + 1, end)
      enclosed_agrees(mine[0].side, other[0].side, said, from + 1, end)
      comparisons_agree(mine[1..], other[1..], said, end)
    }
  }
}

proof fn formula_agrees(mine: Formula, other: Formula, said: [Phrase], from: Int) {
  require 0 <= from <= said.size, hears_formula(other, said, from)

  spec spare = spare_between(said, from, said.size) - Int(begins_plain(said, from))
  claim spare >= 0 and begins_term(said, from)
  claim if spare == 0 and ends_with_formula(mine, said[from..]) { other == mine }

  prove every end in from..=said.size {
    if hears_terms(other.first, said, from, end) and hears_comparisons(other.rest, said, end) {
      spare >= 0
        and begins_term(said, from)
        and if spare == 0 and ends_with_formula(mine, said[from..]) { other == mine }
    }
  } by {
    terms_begin(other.first, said, from, end)
    comparisons_spare(other.rest, said, end)
    enclosed_spare(other.first, said, from, end)
    enclosed_agrees(mine.first, other.first, said, from, end)
    comparisons_agree(mine.rest, other.rest, said, end)
  }
}

proof fn sentences_agree(mine: Outline, other: Outline, done: Int, said: [Phrase], from: Int) {
  require 0 <= from <= said.size, 0 <= done <= other.parts.size
  decreases other.parts.size - done

  spec spare = spare_between(said, from, said.size)
  spec is_mine = spare == 0
    and done <= mine.parts.size
    and mine.parts.size > 0
    and ends_with_sentences(mine, done, said[from..])
  spec agree = other.formula == mine.formula and other.parts[done..] == mine.parts[done..]
  claim if hears_sentences(other, done, said, from) {
    spare >= 0 and if is_mine { agree }
  }

  if not hears_sentences(other, done, said, from) { return }
  if done == other.parts.size {
    formula_agrees(mine.formula, other.formula, said, from + 1)
  } else {
    prove every end in from..=said.size {
      if hears_terms(other.parts[done], said, from + 1, end)
          and hears_sentences(other, done + 1, said, end) {
        spare >= 0 and if is_mine { agree }
      }
    } by {
      sentences_agree(mine, other, done + 1, said, end)
      enclosed_spare(other.parts[done], said, from + 1, end)
      if done < mine.parts.size {
        enclosed_agrees(mine.parts[done], other.parts[done], said, from + 1, end)
      }
    }
  }
}
