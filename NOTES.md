# Notes

## Open questions about the spec

None.

## Rules that must always hold

1. Every script reads back to exactly the formula that the teacher typed.
2. A closing word is left out only when the words after it cannot be taken as part of its group.
3. A named part is always explained before it is used. This and rule 2 hold across a whole line of a
   worksheet.
4. No formula is said with a phrase such as "a plus b over c", which can mean two things.
5. A typed formula that can mean two things is refused, and never guessed at.
6. A listener can always tell where each marked formula of a worksheet begins and ends, and it reads
   back to exactly what was typed, whatever words are around it.
7. A worksheet is printed whole and in order, or not at all.
8. A pasted formula gets exactly the scripts of the same formula typed in the plain notation.
9. A comment is never spoken, and `read --sheet` gives back a line for every line that `sheet` prints.
10. Whatever kind of space stands between a script's words, it reads back the same. Tabs and line ends
    have their own rules, below.

## Other rules that a user would notice

### Lines

- A line ends at LF, CR LF, CR, a vertical tab, a form feed, U+0085, U+2028 or U+2029, and each of
  those counts toward the line numbers in messages. All other white space is a gap, but a tab is
  refused inside a formula, inside its script, and among a line's named parts.
- The *unseen characters* are U+FEFF, U+200B and U+00AD. They are passed over at the start of a line
  and in the search for marks, where they make no gap, so "begin" and "maths" with only one of them
  between are the harmless word "beginmaths". `read --sheet` takes one inside "begin maths" or "end
  maths", but one among the words of a formula or a part is refused.
- A column in a message counts every character before it but a byte-order mark that begins the file.

### Typed formulas

- A formula is spoken as it stands on the page. Nothing is simplified or reordered, `ab` is "a b",
  `a*b` is "a times b", and a number keeps the digits that were typed.
- Every typed bracket is spoken as "bracket", even a needless one, and has to be closed by its own
  shape. The exception is a pair around a whole numerator, denominator or exponent, which is only for
  typing. In `frac`, its own brackets are that pair, so `frac((a + b), c)` does speak the inner one.
- A slash takes as its numerator all the factors that stand side by side before it, and stops at any
  operator. So `2x/3` is `(2x)/3`, and `-a/b` and `c*a/b` have the numerator `a`.
- `div` covers one factor or fraction, and goes from left to right with `*`. A factor beside the
  divisor is refused, even in `a div 2x/3`, and `read` refuses "a divided by b c".
- A sign after another operator or a slash needs brackets, as in `2*(-3)`. The dash `–` is a minus,
  even in `+/–`.
- A number with no exponent is refused beside a `frac` whose top and bottom are each just a number,
  even if the `frac` has an exponent. `2 frac(x, 3)` and `2(1/2)` are products. `read` refuses the same
  formulas, even where a named part holds the top or the bottom.
- Letters that spell a word of the notation are that word, so p times i is typed `p i`. With a capital
  among them, as in `Sqrt` or `PI`, they are refused.
- These names are refused, with or without capitals and even among other letters: sin, cos, tan, cot,
  sec, csc, log, ln, exp, abs, mod, lim, max, min, gcd, hcf, lcm, det, sum, inf, or, and, of, and the
  Greek letters that the notation lacks. The exception is `xi`, which is x times i, as in `xi + yj`.
- A formula with more than 1,000 groups inside one another is refused, to keep within the stack.

### Exponents and roots

- An exponent without brackets is one factor, perhaps with a sign. In README.md's rule for refusing
  one, a Greek letter is a letter, the number 1 is just `1` and not `1.0`, and only a space straight
  after the exponent counts. So `e^pix`, `8^2/ 3` and `2^5/(2^3)` are refused. That rule also covers a
  root sign after `^` whose root ends in a number or a letter. So `x^√2√3` is refused, but
  `x^√2sqrt(3)²` is not.
- A raised exponent may have a gap before it, as `^` may. A second exponent is refused however the two
  are written, as in `x²^3` and `x^2³`.
- A root's index is one number or letter. A factor straight after `sqrt[…]` or `√[…]` is refused, since
  in LaTeX square brackets there hold an index.
- A root sign covers one number, letter, bracket, root or `frac`, even after a gap, so `√√x` is
  `sqrt(sqrt(x))` and `√-1` needs brackets. Its root cannot have an exponent, even after a gap. A factor
  or a slash after it needs a space, except where another root comes next, as in `√2√3` and `√2/√3`.
  After a root with its own brackets, only another bracket needs the space.
- A raised run between a factor and `√` belongs to the one that it touches, and is refused if it touches
  both or neither. An index has no `⁻`, so `x⁻¹√y` needs no space, but `x⁻²³√y` does. `∛` takes no other
  index, so `x²∛y` needs none.

### Scripts

- "fraction" is left unsaid only for one symbol, perhaps squared or cubed, over one symbol, where
  that is a whole side, bracket or named part.
- A closing word is always kept before "over", since "over" could begin a fraction in its group.
- Both forms name the same parts. The innermost pieces get the names, even where naming an outer one
  would need fewer. "squared", "cubed" and a plain "a over b" do not count toward `--depth`.
- A named part is the whole inside of a group. It is used once, so a piece that occurs twice gets two
  names. `read` refuses any other use of a part.
- `read` expects the words and capitals that `speak` writes, and refuses "square root of" or "cube
  root of" straight after a factor without its "the". It also takes a needless "the" before either,
  and "x root with index 2 of y".
- In plain `read`, a full stop at the end of a part's explanation or of the script may be left out, and
  one that ends any other word is refused.

### Worksheets

- A label's number is in the digits 0 to 9, which are kept as typed, and an item's letter is from a to
  z. What is not quite a label, such as `3.(a)` or `(A)`, stays as words.
- A gap that the teacher typed beside a formula is kept, so `$x + 1$ .` keeps its space and its "end
  maths". The space that sets a formula off counts as white space after a `.`, `?` or `!` before it.
- A `-` begins a word after a gap or an opening bracket, even with any of `" ' ‘ “ « »` between. So
  `(-x)` and `«-x»` are refused outside the dollar signs. The letter after a `-` may be in any alphabet.
- The script's own words, or *marks*, are looked for as whole words, so "weekend maths" is fine. `-`,
  the hyphens and dashes U+2010 to U+2015, brackets and quotation marks are not heard, so `end-maths`,
  `part (2)` and `part $2$` are refused, but "the end. Maths" is not. The number after "part" may be in
  any script's digits.
- `sheet` reports the first mistake of each line. An empty formula is reported at its first `$`. Two
  prices are reported at the second `$`, in place of any mistake in the words between them.
- `read --sheet` refuses any mark that is out of its place, or lacks the capitals that `sheet` writes. A
  formula needs its "end maths" or the `.`, `?` or `!` that stands for it, even at the end of the line.
  The last part needs its full stop, since nothing else ends it.
- `read --sheet` makes each gap one space, and leaves other words alone, even a `+` or a `$`. Words
  such as "Question 3." at the start of a line come back as a label, however they were typed.
