# Notes

## Open questions about the spec

None.

## Rules that must always hold

1. Every script reads back to exactly the formula that the teacher typed.
2. A closing word is left out only when the words after it cannot be taken as part of its group.
3. A named part is always explained before it is used. This and rule 2 hold across a whole line of a
   worksheet.
4. No formula is said with a phrase such as "a plus b over c", which can mean two things.
5. A typed formula that can mean two things is refused, and never guessed at.
6. A listener can always tell where each marked formula of a worksheet begins and ends, and it reads
   back to exactly what was typed, whatever words are around it.
7. A worksheet is printed whole and in order, or not at all.
8. A pasted formula gets exactly the scripts of the same formula typed in the plain notation.
9. A comment is never spoken, and `read --sheet` gives back a line for every line that `sheet` prints.
10. Whatever kind of space stands between a script's words, it reads back the same. Tabs and line ends
    have their own rules, below.

## Other rules that a user would notice

### Lines

- A line ends at LF, CR LF, CR, a vertical tab, a form feed, U+0085, U+2028 or U+2029, and each of
  those counts toward the line numbers in messages. All other white space is a gap, but a tab is
  refused inside a formula, inside its script, and among a line's named parts.
- The *unseen characters* are U+FEFF, U+200B and U+00AD. They are passed over at the start of a line
  and in the search for marks, where they make no gap, so "begin" and "maths" with only one of them
  between are the harmless word "beginmaths". `read --sheet` takes one inside "begin maths" or "end
  maths", but one among the words of a formula or a part is refused.
- A comment's `#` has only white space and unseen characters before it. `sheet` alone refuses a line
  that begins with `#` and a digit, as in `#1 Solve …`.
- With `--form`, `speak` prints just that script. `read` prints only the plain notation. Both have the
  exit codes of `sheet`.
- A column in a message counts every character before it but a byte-order mark that begins the file.

### Typed formulas

- A formula is spoken as it stands on the page. Nothing is simplified or reordered, `ab` is "a b",
  `a*b` is "a times b", and a number keeps the digits that were typed.
- Every typed bracket is spoken as "bracket", even a needless one, and has to be closed by its own
  shape. The exception is a pair around a whole numerator, denominator or exponent, which is only for
  typing. In `frac`, its own brackets are that pair, so `frac((a + b), c)` does speak the inner one.
- A slash takes as its numerator all the factors that stand side by side before it, and stops at any
  operator. So `2x/3` is `(2x)/3`, and `-a/b` and `c*a/b` have the numerator `a`.
- `div` covers one factor or fraction, and goes from left to right with `*`. A factor beside the
  divisor is refused, even in `6 div 2(1 + 2)` and `a div 2x/3`, and `read` refuses "a divided by b
  c".
- A factor beside a denominator is refused, as in `1/2x`, and so is a second slash, as in `a/b/c`.
- A number straight after a factor is refused, as in `x2` and `2 1/2`.
- A sign after another operator or a slash needs brackets, as in `2*(-3)`. The dash `–` is a minus,
  even in `+/–`.
- A number with no exponent is refused beside a `frac` whose top and bottom are each just a number,
  even if the `frac` has an exponent. `2 frac(x, 3)` and `2(1/2)` are products. `read` refuses the
  same formulas, even where a named part holds the top or the bottom.
- Letters that spell a word of the notation are that word, so p times i is typed `p i`. With a capital
  among them, as in `Sqrt` or `PI`, they are refused.
- These names are refused, with or without capitals and even among other letters: sin, cos, tan, cot,
  sec, csc, log, ln, exp, abs, mod, lim, max, min, gcd, hcf, lcm, det, sum, inf, or, and, of, and the
  Greek letters that the notation lacks. The exception is `xi`, which is x times i, as in `xi + yj`.
- A formula with more than 1,000 groups inside one another is refused, to keep within the stack.

### Exponents and roots

- An exponent without brackets is one factor, perhaps with a sign. If it is or ends in a number or a
  letter, a slash or a factor needs a space straight after it. So `a^mn`, `e^pix`, `8^2/ 3` and `x^√2√3`
  are refused. No space is needed where:
  - that factor, or the one after the slash, has its own exponent, as in `a^mb^n`, `2^5/2^3` and
    `x^√2sqrt(3)²`, but not `2^5/(2^3)`
  - the exponent is an unsigned number other than just `1`, and its base is not a number, as in `x^2y`
    and `(x + 1)^2/4`
- A raised exponent is a run of the digits `⁰¹²³⁴⁵⁶⁷⁸⁹`, or `ⁿ` alone, perhaps after `⁻`. Any other
  run, such as `x²ⁿ`, is refused. It may have a gap before it, as `^` may, and needs none after it.
- A second exponent is refused however the two are written, as in `2^3^4`, `x²^3` and `x^2³`.
- A root's index is one number or letter. A factor straight after `sqrt[…]` or `√[…]` is refused,
  since in LaTeX square brackets there hold an index.
- A root sign covers one number, letter, bracket, root or `frac`, even after a gap, so `√√x` is
  `sqrt(sqrt(x))` and `√-1` needs brackets. Its root cannot have an exponent, even after a gap. A
  factor or a slash after it needs a space, except where another root comes next, as in `√2√3` and
  `√2/√3`. After a root with its own brackets, only another bracket needs the space.
- A raised run between a factor and `√` belongs to the one that it touches, and is refused if it
  touches both or neither. An index has no `⁻`, so `x⁻¹√y` needs no space, but `x⁻²³√y` does. `∛`
  takes no other index, so `x²∛y` needs none.

### Scripts

- "fraction" is left unsaid only for one symbol, perhaps squared or cubed, over one symbol, where that
  is a whole side, bracket or named part.
- A closing word is always kept before "over", since "over" could begin a fraction in its group.
- Both forms name the same parts. The innermost pieces get the names, even where naming an outer one
  would need fewer. "squared", "cubed" and a plain "a over b" do not count toward `--depth`.
- A named part is the whole inside of a group. It is used once, so a piece that occurs twice gets two
  names. `read` refuses any other use of a part.
- `read` expects the words and capitals that `speak` writes. It refuses an "over" that can be heard in
  two ways, and "square root of" or "cube root of" straight after a factor without its "the". It also
  takes a needless "the" before either, and "x root with index 2 of y".
- In plain `read`, a full stop at the end of a part's explanation or of the script may be left out,
  and one that ends any other word is refused.

### Worksheets

- A line may begin with a number, then an item, or with either one, and each needs a gap or the line's
  end after it. The number is in the digits 0 to 9, which are kept as typed. The item is one letter
  from a to z, or a run of i, v and x. What is not quite a label, such as `3.(a)` or `(A)`, stays as
  words.
- Named parts are explained after the labels, and are numbered from 1 on each line.
- One number or letter alone is said bare, and any other formula between "begin maths" and "end
  maths". The short form leaves out "end maths" just before a `.`, `?` or `!` that ends a sentence.
- The teacher's words may be in any language, and each gap among them becomes one space. A gap that
  was typed beside a formula is kept, so `$x + 1$ .` keeps its space and its "end maths". The space
  that sets a formula off counts as white space after a `.`, `?` or `!` before it.
- Outside the dollar signs, any of `+ * / ^ = < > − ± × ÷ ≠ ≤ ≥ √ ∛ ⁰ ¹ ² ³ ⁴ ⁵ ⁶ ⁷ ⁸ ⁹ ⁿ ⁻` is
  refused. So is a `-` that begins a word or has no letter after it, in any alphabet. It begins a word
  after a gap or an opening bracket, even with any of `" ' ‘ “ « »` between. So `(-x)` and `«-x»` are
  refused, but `2-digit` and `$x$-axis` are fine.
- The *marks* "begin maths", "end maths" and "part" before a number are refused among the teacher's
  words, with or without capitals. They are looked for as whole words, so "weekend maths" is fine.
  `-`, the hyphens and dashes U+2010 to U+2015, brackets and quotation marks are not heard, so
  `end-maths`, `part (2)` and `part $2$` are refused, but "the end. Maths" is not. The number after
  "part" may be in any script's digits.
- `sheet` reports the first mistake of each line. An unpaired `$` is a mistake, and so is an empty
  formula, which is reported at its first `$`. A `$` that would end a formula and has a digit straight
  after it is reported as a price, in place of any mistake in the formula.
- `read --sheet` refuses any mark that is out of its place, or lacks the capitals that `sheet` writes.
  A formula needs its "end maths" or the `.`, `?` or `!` that stands for it, even at the end of the
  line. The last part needs its full stop, since nothing else ends it.
- `read --sheet` makes each gap one space, and leaves other words alone, even a `+`, a `$` or a
  formula that was said bare. Words such as "Question 3." at the start of a line come back as a label,
  however they were typed.
