// Joins the steps that lead from a formula to the text of its script.
import ./formula { Formula }
import ./speaker
import ./wording

pub fn to_script(formula: Formula) -> Text { wording.write(speaker.speak(formula)) }
