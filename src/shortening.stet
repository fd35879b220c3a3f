// Makes the short form of a script, by leaving out the closing words that are safe to leave out.
import ./phrases { Group, Phrase }

// Whether a listener who hears `next` knows that the group has ended. A closing word of the same
// kind would be taken as this group's own, and "over" could begin a fraction inside it.
fn shows_end(group: Group, next: Phrase?) -> Bool {
  match next {
    none | some(:relation(_) | :part_means(_) | :formula_reads) => true
    some(:close(outer)) => outer != group
    else => false
  }
}

// This works backward, since what counts is the next phrase that is really said.
pub fn shorten(full: [Phrase]) -> List<Phrase> {
  var kept = List<Phrase>()
  for phrase in reverse full {
    if phrase is :close(group) and shows_end(group, kept.last()) { continue }
    kept.push(phrase)
  }

  kept.reverse()
  kept
}
