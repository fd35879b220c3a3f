# Notes

## Open questions about the spec

None.

## Rules that must always hold

1. Every script reads back to exactly the formula that the teacher typed.
2. A closing word is left out only when the words after it cannot be taken as part of its group.
3. A named part is always explained before it is used. This and rule 2 hold across a whole line of a
   worksheet.
4. No formula is said with a phrase such as "a plus b over c", which can mean two things.
5. A typed formula that can mean two things is refused, and never guessed at.
6. A listener can always tell where each marked formula of a worksheet begins and ends, and it reads
   back to exactly what was typed, whatever words are around it.
7. A worksheet is printed whole and in order, or not at all.
8. A pasted formula gets exactly the scripts of the same formula typed in the plain notation.
9. A comment is never spoken, and `read --sheet` gives back a line for every line that `sheet` prints.
10. Whatever kind of space stands between a script's words, it reads back the same. Tabs and line ends
    have their own rules, below.

## Other rules that a user would notice

- A line ends at LF, CR LF, CR, a vertical tab, a form feed, U+0085, U+2028 or U+2029, and each of
  those counts toward the line numbers in messages. All other white space is a gap, but a tab is
  refused inside a formula, inside its script, and among a line's named parts.
- A column in a message counts every character before it, even white space and unseen marks at the
  start of the line. Only a byte-order mark that begins the file is left out.
- A formula is spoken as it stands on the page. Nothing is simplified or reordered, `ab` is "a b",
  `a*b` is "a times b", and a number keeps the digits that were typed.
- Brackets around a whole numerator, denominator or exponent are only for typing, and are not spoken.
  In `frac`, its own brackets are those, so `frac((a + b), c)` does speak the inner pair.
- Any other typed bracket is spoken, even a needless one, because a worksheet may ask a child to
  remove the brackets from `a + (b + c)`.
- All three shapes of bracket are spoken as "bracket", and each has to be closed by its own shape.
- A slash takes as its numerator all the factors that stand side by side before it, and stops at any
  operator. So `2x/3` is `(2x)/3`, and `-a/b` and `c*a/b` have the numerator `a`.
- `div` covers one factor or fraction, and goes from left to right with `*`. So `3/4 div 1/2` divides
  by a half. A factor beside the divisor is refused, even in `a div 2x/3`, and `read` refuses
  "a divided by b c".
- An exponent without brackets is one factor, perhaps with a sign. In README.md's rule for refusing
  one, a Greek letter is a letter, the number 1 is just `1` and not `1.0`, and only a space straight
  after the exponent counts. So `e^pix` and `8^2/ 3` are refused, and so is `2^5/(2^3)`, whose bracket
  has no exponent of its own.
- A number with no exponent is refused beside a `frac` whose top and bottom are each just a number,
  even if the `frac` has an exponent. `2 frac(x, 3)` and `2(1/2)` are products. `read` refuses the same
  formulas, even where a named part holds the top or the bottom.
- A sign after another operator or a slash needs brackets, as in `2*(-3)`.
- A root's index is one number or letter. A factor straight after `sqrt[…]` is refused, since in LaTeX
  square brackets there hold an index. So is one after `√[…]`.
- A raised exponent may have a gap before it, as `^` may. A second exponent is refused however the two
  are written, as in `x²^3` and `x^2³`. The dash `–` is also the minus of `+/–`.
- A root sign covers one number, letter, bracket, root or `frac`, even after a gap. So `√√x` is
  `sqrt(sqrt(x))`, and `√-1` needs brackets.
- Pasting loses the bar over a root, so rule 5 refuses `√2x`, `√3/2`, `√x²`, `√(x + 1)²` and
  `√(x + 1)(x - 1)`. `√3/2` mostly means `sqrt(3)/2`, but `√9/16` looks just the same.
- A root sign's root cannot have an exponent, even after a gap. Unless the root has its own brackets, a
  factor or a slash after it needs a space, except where another root comes next, as in `√2√3` and
  `√2/√3`. If it has them, only another bracket needs the space. As an exponent after `^`, a root
  that ends in a number or a letter needs it before another root too, unless that one has an exponent
  of its own. So `x^√2√3` is refused, but `x^√2sqrt(3)²` is `x^(sqrt(2)) sqrt(3)^2`.
- A raised run between a factor and `√` belongs to the one that it touches, and is refused if it touches
  both or neither. So `2³√8` and `x²√3` are refused, and a space settles them, as in `2³ √8` and
  `2 ³√8`. An index has no `⁻`, so `x⁻¹√y` needs no space, but `x⁻²³√y` does. `∛` takes no other
  index, so `x²∛y` needs none.
- Letters that spell a word of the notation are that word, so p times i is typed `p i`. With a capital
  among them, as in `Sqrt` or `PI`, they are refused.
- These names are refused, with or without capitals and even among other letters: sin, cos, tan, cot,
  sec, csc, log, ln, exp, abs, mod, lim, max, min, gcd, hcf, lcm, det, sum, inf, or, and, of, and the
  Greek letters that the notation lacks. The exception is `xi`, which is x times i, as in `xi + yj`.
  Any other word is spelled out as a product, and a label such as `(a)` is a bracket.
- There are no factorials or powers of ten: `!=` is always "is not equal to", even in `5!=120`, and
  `e` is always a letter, even in `2.5e-3`.
- "fraction" is left unsaid only for one symbol, perhaps squared or cubed, over one symbol, where
  that is a whole side, bracket or named part. So `1/sqrt(2)` keeps its "fraction", though it would
  have one meaning without it.
- A closing word is always kept before "over", since "over" could begin a fraction in its group.
- Both forms name the same parts, wherever more than three groups, or `--depth`, would be open. The
  innermost pieces get the names, even where naming an outer one would need fewer.
- "squared", "cubed" and a plain "a over b" open no group, and do not count toward `--depth`.
- A named part is the whole inside of a group. It is used once, so a piece that occurs twice gets two
  names, and each line's parts are numbered from 1. `read` refuses any other use of a part.
- `read` refuses "square root of" or "cube root of" straight after a factor without its "the". It
  takes a needless "the" before either, and takes "x root with index 2 of y", which sounds like no
  power.
- `read` expects the words and capitals that `speak` writes. A full stop at the end of a part's
  explanation or of the script may be left out, and one that ends any other word is refused.
- A formula with more than 1,000 groups inside one another is refused, to keep within the stack.
- A label's number is in the digits 0 to 9, which are kept as typed, and an item's letter is from a to
  z. What is not quite a label, such as `3.(a)` or `(A)`, stays as words.
- A gap that the teacher typed beside a formula is kept, so `$x + 1$ .` keeps its space and its "end
  maths". The space that sets a formula off counts as white space after a `.`, `?` or `!` before it.
- A `-` begins a word after a gap or an opening bracket, even with any of `" ' ‘ “ « »` between. So
  `(-x)` and `«-x»` are refused outside the dollar signs. The letter after a `-` may be in any alphabet.
- "begin maths", "end maths" and "part" are looked for as whole words, so "weekend maths" is fine.
  `-`, the hyphens and dashes U+2010 to U+2015, brackets and quotation marks are not heard, so
  `end-maths`, `part (2)` and `part $2$` are refused, but "the end. Maths" is not. The number after
  "part" may be in any script's digits.
- In that search an unseen mark is no gap. So "begin" and "maths" with only a zero-width space between
  them are the one word "beginmaths", which passes.
- A sentence's end closes every group, whatever words come next, so only a full stop ends the last part
  before the teacher's words.
- `sheet` reports the first mistake of each line. An empty formula is reported at its first `$`. Two
  prices are reported at the second `$`, in place of any mistake in the words between them.
- `read --sheet` refuses any words that `sheet` would refuse as ours, unless they are a mark in its
  place, with the capitals that `sheet` writes. A formula needs its "end maths" or the `.`, `?` or `!`
  that stands for it, even at the end of the line, and the last part needs its full stop.
- `read --sheet` takes an unseen mark inside "begin maths" or "end maths". Both kinds of `read` refuse
  one among the words of a formula or a part.
- `read --sheet` makes each gap one space, and leaves other words alone, even a `+` or a `$`. Words
  such as "Question 3." at the start of a line come back as a label, however they were typed.
