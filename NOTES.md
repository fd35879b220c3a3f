# Notes

## Open questions about the spec

- **Which form names deep parts?** The spec's sentence can mean the short form alone, or both.
  Here both do, so that the short form is always the full one with some closing words left out.
- **How deep is "very deep"?** Here it is more than three groups inside one another, and `--depth`
  changes that. No listener has been asked. The innermost pieces get the names, so
  `2(1 + sqrt(a^4/b^4 + c^4/d^5))` has four parts, where naming the root's inside would need one.
- **Must every needless "fraction" go?** The spec adds grouping words only where they are needed.
  Here `1/sqrt(2)` and `(a + b)^2/2` begin with "fraction" in both forms, though each has one meaning
  without it. Leaving it out would save a word, but a child would have more cases to learn.
- **Is a needless typed bracket part of the formula?** Here it is, and it is spoken, because a
  worksheet may ask a child to remove the brackets from `a + (b + c)`.
- **Can `a div b/c` mean two things?** Here it has the one meaning that the rules below give it, since
  worksheets are full of `3/4 div 1/2`. A calculator would read it differently.
- **Should `5!=120` or `2.5e-3` be refused?** The notation has no factorials and no `e` for powers of
  ten, so these are spoken "5 is not equal to 120" and "2.5 e minus 3". Asking for a space would
  catch them, but would refuse `x!=0` and `2e-3` where they mean what they say.
- **Can a line hold a label?** Here it is always one formula, so `(a) x + 2` is a product. A label
  looks just like a bracket.
- **Which other names should be refused?** Only those listed below are. Any other word is spelled out
  as a product, so a heading such as `Simplify` needs its `#`. A limit on the letters in a row would
  catch more words, but would refuse `abcde` too. The list already costs a space in real products and
  in the names of lines, such as `mv - m u` and `O R`.

## Rules that must always hold

1. Every script reads back to exactly the formula that the teacher typed.
2. A closing word is left out only when the words after it cannot be taken as part of its group.
3. A named part is always explained before it is used.
4. A child never hears a phrase such as "a plus b over c", which can mean two things.
5. A typed formula that can mean two things is refused, and never guessed at.

## Other rules that a user would notice

- A line ends at LF, CR LF, CR, a vertical tab, a form feed, U+0085, U+2028 or U+2029, and each of
  those counts toward the line numbers in messages. All other white space is a gap, but `speak`
  refuses a tab inside a formula.
- A formula is spoken as it stands on the page. Nothing is simplified or reordered, `ab` is "a b",
  `a*b` is "a times b", and a number keeps the digits that were typed.
- Brackets around a whole numerator, denominator or exponent are only for typing, and are not spoken.
  In `frac`, its own brackets are those, so `frac((a + b), c)` does speak the inner pair.
- All three shapes of bracket are spoken as "bracket", and each has to be closed by its own shape.
- A slash takes as its numerator all the factors that stand side by side before it, and stops at any
  operator. So `2x/3` is `(2x)/3`, and `-a/b` and `c*a/b` have the numerator `a`.
- `div` covers one factor or fraction, and goes from left to right with `*`. So `3/4 div 1/2` divides
  by a half. A factor beside the divisor is refused, even in `a div 2x/3`, and `read` refuses
  "a divided by b c".
- An exponent without brackets is one factor, perhaps with a sign. In README.md's rule for refusing
  one, a Greek letter is a letter, the number 1 is just `1` and not `1.0`, and only a space straight
  after the exponent counts. So `e^pix` and `8^2/ 3` are refused, and so is `2^5/(2^3)`, whose bracket
  has no exponent of its own.
- A number with no exponent is refused beside a `frac` whose top and bottom are each just a number,
  even if the `frac` has an exponent. `2 frac(x, 3)` and `2(1/2)` are products. `read` refuses the same
  formulas, even where a named part holds the top or the bottom.
- A sign after another operator or a slash needs brackets, as in `2*(-3)`.
- A root's index is one number or letter. A factor straight after `sqrt[…]` is refused, since in LaTeX
  square brackets there hold an index.
- Letters that spell a word of the notation are that word, so p times i is typed `p i`. With a capital
  among them, as in `Sqrt` or `PI`, they are refused.
- These names are refused, with or without capitals and even among other letters: sin, cos, tan, cot,
  sec, csc, log, ln, exp, abs, mod, lim, max, min, gcd, hcf, lcm, det, sum, inf, or, and, of, and the
  Greek letters that the notation lacks. The exception is `xi`, which is x times i, as in `xi + yj`.
- "fraction" is left unsaid only for one symbol, perhaps squared or cubed, over one symbol, where
  that is a whole side, bracket or named part.
- A closing word is always kept before "over", since "over" could begin a fraction in its group.
- "squared", "cubed" and a plain "a over b" open no group, and do not count toward `--depth`.
- A named part is the whole inside of a group. It is used once, so a piece that occurs twice gets two
  names, and each formula's parts are numbered from 1. `read` refuses any other use of a part.
- `read` refuses "square root of" or "cube root of" straight after a factor without its "the". It
  takes a needless "the" before either, and takes "x root with index 2 of y", which sounds like no
  power.
- `read` expects the words and capitals that `speak` writes. A full stop at the end of a part's
  explanation or of the script may be left out, and one that ends any other word is refused.
- A formula with more than 1,000 groups inside one another is refused, to keep within the stack.
