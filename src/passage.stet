// A passage is the mathematics on one line of a worksheet: several formulas that share their parts.
part of translate

// `explanation` has a sentence for each part, and is empty if there are none.
pub data Passage { explanation: Text, formulas: List<Text> }

pub fn to_passage(formulas: [Formula], form: Form, depth: Depth) -> Passage {
  named = outline.name_shared_parts(formulas, depth)
  Passage {
    explanation: write_explanation(put_in_form(form, speaker.explain(named.parts))),
    formulas: named.formulas.map(formula => {
      wording.write(put_in_form(form, speaker.speak(Outline { parts: [], formula })))
    }),
  }
}

// A full stop takes the place of the closing "The formula reads", since the teacher's words follow.
fn write_explanation(said: [Phrase]) -> Text {
  if said.is_empty() { return "" }
  var script = wording.write(said[..said.size - 1])
  script.add(".")
  script
}
