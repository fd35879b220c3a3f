// Makes the short form of a script, by leaving out the closing words that are safe to leave out.
import ./grammar
import ./phrases { Group, Phrase }

// Whether a listener who hears `next` knows that the group has ended. A closing word of the same
// kind would be taken as this group's own, and "over" could begin a fraction inside it.
fn shows_end(group: Group, next: Phrase?) -> Bool {
  match next {
    none | some(:relation(_) | :part_means(_) | :formula_reads) => true
    some(:close(outer)) => outer != group
    else => false
  }
}

// This works backward, since what counts is the next phrase that is really said.
pub fn shorten(full: [Phrase]) -> List<Phrase> {
  claim result == short_form(full)

  var kept = List<Phrase>()
  for at, phrase in reverse full {
    // What is kept so far is the short form of the script's end, backward.
    invariant kept.reversed() == short_form(full[at..])

    if phrase is :close(group) and shows_end(group, kept.last()) { continue }
    kept.push(phrase)
  }

  kept.reverse()
  kept
}

// The short form leaves out nothing but closing words, and it leaves one out exactly when the words
// that are said next could neither join its group nor be taken as that closing word.
pub spec fn short_form(full: [Phrase]) -> [Phrase] {
  if full.size == 0 { return [] }
  said_next = short_form(full[1..])
  is_safe = full[0] is :close(_)
    and not grammar.could_join_group(said_next)
    and grammar.after(full[0], said_next) is none
  if is_safe { said_next } else { [full[0]] + said_next }
}
