// Shows that a piece of a formula fits in some room exactly when the phrases that say it do.
part of translate

proof fn terms_open_groups(terms: [Term], tail: [Phrase], room: Int) {
  claim stays_within(speaker.terms_phrases(terms) + tail, room)
    == (groups.row_fits(terms, room) and stays_within(tail, room))

  if terms.size > 0 {
    terms_open_groups(terms[1..], tail, room)
    term_opens_groups(terms[0], speaker.terms_phrases(terms[1..]) + tail, room)
  }
}

proof fn term_opens_groups(term: Term, tail: [Phrase], room: Int) {
  claim stays_within(speaker.term_phrases(term) + tail, room)
    == (groups.term_fits(term, room) and stays_within(tail, room))

  if term.exponent is some(exponent) {
    terms_open_groups(exponent, [:close(:power)] + tail, room - 1)
    base_opens_groups(term.base, speaker.exponent_phrases(exponent) + tail, room)
  } else {
    // Only the base can open a group.
    base_opens_groups(term.base, tail, room)
  }
}

proof fn base_opens_groups(base: Base, tail: [Phrase], room: Int) {
  claim stays_within(speaker.base_phrases(base) + tail, room)
    == (groups.base_fits(base, room) and stays_within(tail, room))

  match base {
    :symbol(_) => {}
    :bracket(inside) => enclosed_opens_groups(inside, [:close(:bracket)] + tail, room - 1)
    :fraction(top, bottom) => {
      spec at_close = [:close(:fraction)] + tail
      terms_open_groups(bottom, at_close, room - 1)
      terms_open_groups(top, [:over] + speaker.terms_phrases(bottom) + at_close, room - 1)
    }
    :root(_, inside) => terms_open_groups(inside, [:close(:root)] + tail, room - 1)
  }
}

proof fn enclosed_opens_groups(row: Row, tail: [Phrase], room: Int) {
  claim stays_within(speaker.enclosed_phrases(row) + tail, room)
    == (groups.enclosed_fits(row, room) and stays_within(tail, room))

  if lone_base(row) is some(:fraction(top, bottom)) and needs_no_grouping(top, bottom) {
    terms_open_groups(bottom, tail, room)
    terms_open_groups(top, [:over] + speaker.terms_phrases(bottom) + tail, room)
  } else {
    terms_open_groups(row, tail, room)
  }
}

proof fn comparisons_stay_within(comparisons: [Comparison], room: Int) {
  require every comparison in comparisons { groups.enclosed_fits(comparison.side, room) }
  claim stays_within(speaker.comparisons_phrases(comparisons), room)

  if comparisons.size > 0 {
    comparisons_stay_within(comparisons[1..], room)
    enclosed_opens_groups(comparisons[0].side, speaker.comparisons_phrases(comparisons[1..]), room)
  }
}

proof fn sentences_stay_within(named: Outline, done: Int, room: Int) {
  require named.fits(room), 0 <= done <= named.parts.size
  decreases named.parts.size - done

  spec last = speaker.formula_phrases(named.formula)
  claim stays_within(speaker.parts_phrases(named.parts, done) + last, room)

  if done < named.parts.size {
    sentences_stay_within(named, done + 1, room)
    enclosed_opens_groups(
      named.parts[done],
      speaker.parts_phrases(named.parts, done + 1) + last,
      room,
    )
  } else {
    comparisons_stay_within(named.formula.rest, room)
    enclosed_opens_groups(
      named.formula.first,
      speaker.comparisons_phrases(named.formula.rest),
      room,
    )
  }
}
