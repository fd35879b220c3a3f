# Mathematics for Reading Aloud

`aloud` turns typed formulas into scripts for a teacher to read to blind children. "a plus b over c"
can mean two things, so it adds grouping words wherever a listener could hear a different formula.
The full script closes every group. The short one leaves out the closing words that are safe to
leave out. Each script is read back and compared with its formula before it is printed.

## Running it

Build it with `stet build -o tmp/aloud`. Then give it a file, or standard input, with one formula on
each line. Blank lines are skipped, and so are comments, which begin with `#`. A tab inside a formula
or a script is refused, since it may stand between two columns.

    $ printf '%s\n' 'a + b/c' '(a + b)/c' 'x^2/4 = sqrt(y) + 1' | tmp/aloud speak
    a + b/c
      full:  a plus fraction b over c close fraction
      short: a plus fraction b over c
    (a + b)/c
      full:  fraction a plus b over c close fraction
      short: fraction a plus b over c
    x^2/4 = sqrt(y) + 1
      full:  x squared over 4 equals square root of y close root plus 1
      short: x squared over 4 equals square root of y close root plus 1

`--form full` or `--form short` prints just those scripts. A part is named when more than three
groups would be open at once, and `--depth` changes that number.

    $ echo 'sqrt(1 + 1/(x + 2^n))' | tmp/aloud speak --form short --depth 2
    Part 1 means x plus 2 to the power n. The formula reads square root of 1 plus fraction 1 over part 1.

`read` shows what a script means, which helps if you have changed one by hand. Any kind of space
may stand between its words, such as a no-break one from a word processor.

    $ echo 'fraction a plus b over c' | tmp/aloud read
    (a + b)/c
    $ echo 'a plus b over c' | tmp/aloud read
    aloud: line 1, column 10: this "over" can be heard in two ways

In every command, white space and *unseen marks* at the start of a line count for nothing. The unseen
marks are the byte-order mark U+FEFF, the zero-width space U+200B and the soft hyphen U+00AD. A `#`
after anything else begins no comment, even if that is another invisible character. So end a file's last
line before you join another file to it.

A line with a mistake is reported, the others are still answered, and the exit code is 1. It is 2
for a wrong option or a file that cannot be read.

## A whole worksheet

`sheet` takes lines of words, with formulas between dollar signs, and prints one line of script for
each. It skips blank lines and comments, and takes `--form` (full by default) and `--depth`.

    $ cat monday.txt
    Class 9: algebra
    1. (a) Multiply $x + 1$ by $y$.
    (b) Simplify $(a + b)/c$
    $ tmp/aloud sheet monday.txt
    Class 9: algebra
    Question 1. Item a. Multiply begin maths x plus 1 end maths by y.
    Item b. Simplify begin maths fraction a plus b over c close fraction end maths.

- A line may begin with a number, `3.` or `3)`, then an item such as `(a)` or `(ii)`, or with either
  one. Each needs a space or the end of the line after it.
- One number or letter alone is said bare, and any other formula between "begin maths" and "end
  maths". The short form leaves out "end maths" just before a `.`, `?` or `!` that ends a sentence.
- Named parts are explained after the labels, and are numbered from 1 on each line. **Pause at the full
  stop that ends a part** as you record, since nothing else tells a listener that the part is over.

If any line has a mistake, every such line is reported, no script is printed, and the exit code is 1.
These are mistakes:

- a `#` that begins a line and has a digit straight after it, as in `#1 Solve …`. Type `1.` for a
  question. **`# 1 Solve …` is still a comment**, and is skipped with no warning.
- a formula that `speak` refuses, an empty formula, or an unpaired `$`
- a `$` that would end a formula and has a digit straight after it, as in `from $5 to $8`. A dollar
  sign cannot be typed as itself, so write "5 dollars". **`$ 5 to $ 8` still passes**, as a formula.
- any of `+ * / ^ = < > − ± × ÷ ≠ ≤ ≥ √ ∛ ⁰ ¹ ² ³ ⁴ ⁵ ⁶ ⁷ ⁸ ⁹ ⁿ ⁻` outside the dollar signs, or a `-`
  there that begins a word or has no letter after it. `2-digit` and `$x$-axis` are fine, and so is the
  dash in `Class 9 – algebra`.
- the words "begin maths", "end maths", or "part" before a number, with or without capitals. Hyphens,
  dashes, brackets, quotation marks and unseen marks do not hide them, so `Part – 1` is refused.

**The teacher's words are not otherwise checked.** They may be in any language, and stay as typed but
for their spacing. So "a plus b over c", "2x" and "part two" are all passed on as they are.

`read --sheet` turns such a script back into a worksheet. A formula that was said bare stays as words.
Like plain `read`, it reports a line with a mistake and answers the others.

    $ echo 'Question 2. Is begin maths square root of x plus 1? Try y.' | tmp/aloud read --sheet
    2. Is $sqrt(x + 1)$? Try y.

## The notation

| Type | To get |
|-|-|
| `12`, `1.50`, `x`, `A`, `pi`, `theta`, `alpha`, `beta`, `gamma` | numbers and letters |
| `+`, `-`, `+/-`, `*`, `div`, and `2ab` for factors side by side | operators |
| `=`, `!=`, `<`, `<=`, `>`, `>=` | relations |
| `a/b`, `2x/3`, `(a + b)/(c + d)`, `frac(1, 2)x` | fractions |
| `x^2`, `x^-1`, `2^(n + 1)` | powers |
| `sqrt(x)`, `cbrt(x)`, `root(4, x)` | roots |
| `( )`, `[ ]`, `{ }` | brackets |

You can also type − ± × ÷ ≠ ≤ ≥ π θ α β γ.

Lines such as these can be read in different ways, and are refused with a hint: `1/2x`, `a div bc`,
`6 div 2(1 + 2)`, `a/b/c`, `2^3^4`, `2 1/2`, `2 frac(1, 2)`, `x2`, `a+-b`, `Sqrt(x)` and `sqrt[3]{x}`.
So are common names that the notation lacks, such as `sin`, `lambda` and `or`. Type a mixed number as
`(2 + 1/2)`.

An exponent typed without brackets as one number or letter, signed or not, is refused if a slash or a
factor follows it with no space between, as in `a^mn`, `2^2x`, `8^2/3` and `x^1/2`. Type `a^(mn)` and
`8^(2/3)` for the longer exponent, or `a^m n` and `8^2 / 3` for the short one. You need no space:

- where that factor, or the one after the slash, has its own exponent, as in `a^mb^n` and `2^5/2^3`
- where the exponent is an unsigned number other than 1, and its base is not a number, as in `x^2y`,
  `x^2/4` and `(x + 1)^2/4`

A few slips cannot be told from a formula, so look over each script before you record it:

- `a^2n`, `x^3/2` and `a^m+n` take the short exponent: a² times n, x³ over 2, and aᵐ plus n.
- A fraction after `div` is the divisor. So `12 div 6/2` is 4.
- `!=` always means "is not equal to", even in `5!=120`, and `e` is always a letter, even in `2.5e-3`.
- Any other word, or a label such as `(a)`, is taken for a product. Use `sheet` for those.

## Pasting from a textbook

These signs can be mixed with the plain notation, and get the same scripts. `read` prints only the
plain notation.

| Paste | For |
|-|-|
| `x²`, `10¹²`, `(a + b)⁻ⁿ` | `x^2`, `10^12`, `(a + b)^-n` |
| `√2`, `2√x`, `√(x + 1)` | `sqrt(2)`, `2 sqrt(x)`, `sqrt(x + 1)` |
| `∛8`, `³√8`, `⁴√16`, `ⁿ√a` | `cbrt(8)`, `cbrt(8)`, `root(4, 16)`, `root(n, a)` |
| the dash `–` | `-` |

A raised exponent is a run of the digits `⁰¹²³⁴⁵⁶⁷⁸⁹`, or `ⁿ` alone, and may have `⁻` before it. It needs
no space after it, as in `2²x` and `8²/4`. Any other run, such as `x⁻` or `x²ⁿ`, is refused.

Pasting loses the bar over a root, so these can mean two things, and are refused with a hint:

| Refused | Type | Or |
|-|-|-|
| `√2x` | `√(2x)` | `√2 x` |
| `√3/2` | `√(3/2)` | `√3 / 2` |
| `√x²` | `√(x²)` | `sqrt(x)²` |
| `√(x + 1)²` | `√((x + 1)²)` | `sqrt(x + 1)²` |
| `√(x + 1)(x – 1)` | `√((x + 1)(x – 1))` | `√(x + 1) (x – 1)` |
| `2³√8` | `2 ³√8` | `2³ √8` |

A root still ends at an operator, a space or another root, as in `√3 + √2`, `√2√3` and `√2/√3`. So if
the book's bar covered all of `√x + 1`, add the brackets yourself. Look out too for an index that was
pasted on the line, since `3√8` is 3 times a square root.

## What to tell a listener

- Brackets are always spoken. So "a b squared" squares only b, and "a plus b times c" multiplies
  only b.
- "divided by" covers just the next number, letter or group, with its power. So "a divided by b times
  c" divides only by b, and "a divided by b c" is never said.
- A square or cube root beside a factor is "the square root of" or "the cube root of". So `x sqrt(y)`
  is "x the square root of y", which cannot be taken for "x square" and a root.
- "fraction", "root", "to the power" and "open bracket" each begin a group. It runs until its
  closing word, such as "close root".
- If that is left out, the group runs until a relation such as "equals", the end of its sentence, or
  the closing word of another kind of group around it.
- In a worksheet, a formula runs from "begin maths" until "end maths" or the end of its sentence, and
  all its groups end with it. A part's explanation runs until the end of its sentence.

## What is proved, and what is not

The program first works out a formula's *tree*: its symbols in order, and what each bracket, fraction,
root and power covers. The proofs begin at that tree, and end at the text that is ready to print.
**That the tree is the formula that the teacher meant is only tested.**

These are proved for every formula that `speak` accepts, in both forms and at any `--depth`:

- Its script reads back to exactly the same tree.
- A listener who follows the rules above can hear only one place for each group to begin and end, and
  it is the right one. That holds even for a listener who would let "over" divide any terms before it
  by any terms after it.
- The short form leaves out only closing words. It leaves one out exactly when the next words could
  neither join its group nor be taken for that closing word.
- A named part is used once, and only after the sentence that explains it has ended.
- No sentence has more than `--depth` groups open at once. A part is named only where saying it in
  place would open one too many, though that does not always give the fewest parts.
- A full stop comes only at the end of the script, or before "Part" or "The", which begin its sentences.
  Plain `read` refuses a script with one anywhere else, or with a tab between its words. It first
  makes every other kind of space a plain one, and that step is only tested.
- No script has a factor beside a divisor ("a divided by b c"), a number straight after a factor
  ("x 2"), or a mixed number ("2 fraction 1 over 2").

These are proved for every line that `sheet` accepts, in both forms and at any `--depth`:

- The words for its formulas and named parts read back to exactly the formulas' trees.
- Each part is used once in the whole line, and only after it is explained.
- Each formula can be grouped in only one way, leaves out only the closing words that are safe, and
  keeps within `--depth`, as above.

Putting those formulas among the teacher's words is not proved, so neither is that a listener can tell
where a formula or the last part ends. Instead each finished line is read back before anything is
printed, and the program stops unless the formulas after "begin maths" are the ones that were typed.
That check leaves out a number or letter that is said bare, and two of those can run together:
`$20$ $3$` is said "20 3". Put a comma or a word between them.

It is proved that `sheet` prints no script when it returns an exit code other than 0. That a mistake
gives such a code, and that a good worksheet is printed whole and in order, is only tested. Output that
fails partway, as on a full disk, cannot be taken back.

The proofs do not cover:

- The choice of English words. Scripts are written and read back with the same list of words, so only
  the tests would notice if "less than" and "greater than" were swapped.
- Mishearing, or words that sound alike. The scripts have not been tried with real listeners.
- The order of working inside a group. A listener has to know that "a plus b times c" multiplies only b.
- Whether every grouping word is needed. Some are not, such as the "fraction" that begins `1/sqrt(2)`.
- Crashes, such as running out of stack.

These are only tested:

- That a line gets the tree that the teacher meant. 8,000 drawn formulas are typed with teachers'
  shortcuts, such as `2x/3`, `x^-1`, `x²` and `√x`, and have to parse back.
- That a pasted formula gets the tree of the plain one, and so its scripts, or is refused if it can mean
  two things. Every raised run of up to three characters is tried, and each kind of root with each
  thing that can follow it, with and without a space.
- That the lines of a file are kept apart, whichever line ends it has, and that a tab inside a formula
  is refused. `sheet` takes a tab outside the dollar signs as a space, so it runs two columns together.
- That a comment is never spoken, that `sheet` speaks or reports every other line that is not blank, and
  that `read --sheet` loses none of them. Each command is tried with every pair of spaces and unseen
  marks at the start of a line.
- That a script reads back the same with any kind of space between its words.
- That a line with two meanings is refused. Every way to join up to five letters with `+`, `-`, `*`,
  `div`, `/`, `^` or nothing is worked out under four habits of reading, and has to be refused exactly
  when they disagree. Those lines are spaced, and all four habits agree on `a div b/c`, though people
  may not. Each kind of exponent is tried with each thing that can follow it, with and without a
  space, and each kind of factor before a `frac`. The names are tried with every mix of capitals, and
  roots with every shape of bracket. The other refusals have examples.
- That a root has its "the" exactly where it stands beside a factor.
- That each sentence of a script with parts ends in a full stop.
- A worksheet's labels, spacing, marks and mistakes, and that `sheet` names no more parts than `speak`
  would. Up to 3,000 drawn lines put formulas among words that look like marks, labels and scripts.
  Pairs of prices are tried too, and marks with each dash, quotation mark and unseen mark in them.
- That `speak` accepts whatever `read` prints, as the same formula.
- The English wording, the options, what the command prints, and what else `read` and
  `read --sheet` refuse.
- That the deepest formula fits on the stack, and that a damaged line causes no crash.
