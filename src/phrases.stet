// A script is a list of phrases, each of which is a few words that are always said together.
import ./formula { Operator, Relation, Symbol, Term, lone_base }

pub type Group = bracket | fraction | root | power

pub type Phrase =
  | symbol(Symbol)
  | operator(Operator)
  | relation(Relation)
  | squared
  | cubed
  | open_bracket
  | open_fraction
  | open_root(index: Symbol)
  | open_power
  | over
  | close(Group)
  | part_means(number: Int)  // These two begin the sentences of a script that has named parts.
  | formula_reads

// Returns the single word for an exponent of 2 or 3. It opens no group, so none has to be closed.
pub fn power_word(exponent: [Term]) -> Phrase? {
  some(:symbol(:number(numeral))) = lone_base(exponent) else return none
  if numeral == "2" { :squared } else if numeral == "3" { :cubed } else { none }
}

// Whether the row is said as a plain "a over b" when it fills a side or a bracket.
pub fn is_plain_fraction(row: [Term]) -> Bool {
  lone_base(row) is some(:fraction(top, bottom)) and needs_no_grouping(top, bottom)
}

// Whether "top over bottom" has just one meaning when nothing stands beside it. "x squared over 2"
// has, but "1 over x squared" and "2 x over 3" have two.
pub fn needs_no_grouping(top: [Term], bottom: [Term]) -> Bool {
  top.size == 1
    and top[0].operator is none
    and top[0].base is :symbol(_)
    and (top[0].exponent is not some(exponent) or power_word(exponent) is not none)
    and lone_base(bottom) is some(:symbol(_))
}
