// An outline is a formula whose deep parts have names. naming.stet makes one, assembly.stet turns
// it back into its formula, and outline_meaning.stet specifies both.
part assembly, naming, outline_meaning

import ./formula {
  Base, Comparison, Formula, Row, Term, lone_base, max_nesting, room_inside, row_of, row_names_only,
  row_nests_within, term_nests_within, term_names_only,
}
import ./groups
import ./phrases { is_plain_fraction, power_word }

// Part 1 is `parts[0]`. A name stands for the whole inside of a group, so it needs no brackets.
pub data Outline { parts: List<Row>, formula: Formula }

// The formulas on one line of a worksheet, which share one list of parts. They keep the rules of an
// Outline, and are named and assembled by the same code. The types stay apart because a script has
// exactly one formula, which the speaker, the reader and the listener's proofs rely on, while a
// line may have none. Nor is this a list of Outlines, since each of those has to use all of its
// parts.
pub data SharedOutline { parts: List<Row>, formulas: List<Formula> }

// How many groups a listener is asked to keep open at once.
pub type Depth = Int where it >= 1
