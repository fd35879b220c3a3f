// What is wrong with a line that a person typed. `offset` counts the bytes before the mistake.
pub data Mistake { offset: Size, message: Text }
