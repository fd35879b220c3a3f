// Helps the tests of everything that can fail with a Mistake.
import ./mistake { Mistake }

// Returns the offset and the message with which `read` refuses the input, and fails the test if it
// accepts it.
pub fn refusal<Input: Shown, T>(read: fn(Input) -> T fails Mistake, input: Input) -> (Int, Text) {
  _ = read(input) catch mistake { return (mistake.offset, mistake.message) }
  panic("{input} was accepted")
}
