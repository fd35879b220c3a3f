// A passage is the mathematics on one line of a worksheet: several formulas that share their parts.
part of translate

// `explanation` has a sentence for each part, and is empty if there are none.
pub data Passage { explanation: Text, formulas: List<Text> }

pub fn to_passage(formulas: [Formula], form: Form, depth: Depth) -> Passage {
  named = outline.name_shared_parts(formulas, depth)
  Passage {
    explanation: write_explanation(put_in_form(form, speaker.explain(named.parts))),
    formulas: named.formulas.map(formula => {
      wording.write(put_in_form(form, speaker.speak(Outline { parts: [], formula })))
    }),
  }
}

// A full stop takes the place of the closing "The formula reads", since the teacher's words follow.
fn write_explanation(said: [Phrase]) -> Text {
  if said.is_empty() { return "" }
  var script = wording.write(said[..said.size - 1])
  script.add(".")
  script
}

// A piece of a line's script, and the offset in the line at which it begins.
pub data Excerpt { start: Size, text: Str }

fn Excerpt.end(self) -> Size { @start + @text.size }

pub fn from_passage(explanation: Excerpt, formulas: [Excerpt]) -> List<Formula> fails Mistake {
  var whole = transcribe(explanation)
  if not whole.phrases.is_empty() {
    whole.phrases.push(:formula_reads)
    whole.offsets.push(explanation.end())
  }

  parts = hear(explanation, whole, heard => reader.read_parts(heard))
  var named = List<Formula>()
  for excerpt in formulas {
    transcript = transcribe(excerpt)
    named.push(hear(excerpt, transcript, heard => reader.read_formula(heard)))
    whole.phrases.append(transcript.phrases)
    whole.offsets.append(transcript.offsets)
  }

  check_parts_used_once(whole)
  var assembled = List<Formula>()
  for at, formula in named {
    filled = outline.assemble(formula, parts) catch failure {
      fail match failure {
        outline.MisusedPart(part) => misuse_mistake(whole, part)
        TooDeep(_) => depth_mistake(formulas[at].start)
      }
    }

    assembled.push(filled)
  }

  assembled
}

// The offsets are counted in the whole line.
fn transcribe(excerpt: Excerpt) -> wording.Transcript fails Mistake {
  var transcript = wording.split(excerpt.text) catch mistake {
    fail mistake.moved_by(excerpt.start)
  }

  for edit offset in transcript.offsets { offset += excerpt.start }
  transcript
}

fn hear<T>(
  excerpt: Excerpt,
  transcript: wording.Transcript,
  read_phrases: fn([Phrase]) -> T fails reader.Confusion | TooDeep,
) -> T fails Mistake {
  read_phrases(transcript.phrases) catch failure {
    fail match failure {
      reader.Confusion(confusion) => confusion_mistake(transcript, excerpt.end(), confusion)
      TooDeep(_) => depth_mistake(excerpt.start)
    }
  }
}
