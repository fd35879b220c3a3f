// Joins the steps that lead from a formula to the text of its script, and back.
import ./formula { Formula, max_nesting }
import ./mistake { Mistake }
import ./outline { Depth }
import ./reader
import ./shortening
import ./speaker
import ./wording

pub type Form = full | short

pub const default_depth: Depth = 3

// Reads the finished text back, so that no fault in any step can reach a recording.
pub fn to_script(formula: Formula, form: Form, depth: Depth = default_depth) -> Text {
  claim from_script(result) == formula

  full = speaker.speak(outline.name_deep_parts(formula, depth))
  script = wording.write(if form is :short { shortening.shorten(full) } else { full })
  heard = from_script(script) catch mistake { panic("a script is unreadable: {mistake.message}") }
  if heard != formula { panic("a script reads back as a different formula") }
  script
}

pub fn from_script(script: Str) -> Formula fails Mistake {
  transcript = wording.split(script)
  check_parts_used_once(transcript)
  outline.assemble(reader.read(transcript.phrases)) catch failure {
    fail match failure {
      reader.Confusion(confusion) => Mistake {
        offset: transcript.offsets.get(transcript.offsets.size - confusion.unheard)
          else script.size,
        message: confusion.problem.message,
      }
      outline.MisusedPart(part) => {
        at = transcript.phrases.find(:symbol(:part(part.number))) else panic("the part was heard")
        Mistake {
          offset: transcript.offsets[at],
          message: "part {part.number} {part.misuse.message}",
        }
      }
      TooDeep(_) => {
        Mistake { offset: 0, message: "more than {max_nesting} groups are inside one another" }
      }
    }
  }
}

// An unused part would be lost without a word, and parts that each used the last one twice could
// make a few lines stand for a formula too large for any memory.
fn check_parts_used_once(transcript: wording.Transcript) {
  var uses = Map<Int, Int>()
  for phrase in transcript.phrases {
    if phrase is :symbol(:part(number)) { uses.increment(number) }
  }

  for at, phrase in transcript.phrases {
    if phrase is :part_means(number) and uses.get(number) != 1 {
      fail Mistake { offset: transcript.offsets[at], message: "part {number} has to be used once" }
    }
  }
}
