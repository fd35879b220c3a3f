# Notes

## Open questions about the spec

- **Which form names deep parts?** The spec's sentence can mean the short form alone, or both.
  Here both do, so that the short form is always the full one with some closing words left out.
- **How deep is "very deep"?** Here it is more than three groups inside one another, and `--depth`
  changes that. No listener has been asked.
- **Is a needless typed bracket part of the formula?** Here it is, and it is spoken, because a
  worksheet may ask a child to remove the brackets from `a + (b + c)`.

## Rules that must always hold

1. Every script reads back to exactly the formula that the teacher typed.
2. A closing word is left out only when the words after it cannot be taken as part of its group.
3. A named part is always explained before it is used.
4. A child never hears a phrase such as "a plus b over c", which can mean two things.
5. A typed formula that can mean two things is refused, and never guessed at.
