import ./formula { max_nesting }

// What is wrong with a line that a person typed. `offset` counts the bytes before the mistake.
pub data Mistake { offset: Size, message: Text }

// Places a mistake that was found in a piece of a line, given the offset at which that begins.
pub fn Mistake.moved_by(self, start: Size) -> Mistake {
  Mistake { offset: start + @offset, message: @message }
}

pub fn too_deep(offset: Size) -> Mistake {
  Mistake { offset, message: "more than {max_nesting} groups are inside one another" }
}
