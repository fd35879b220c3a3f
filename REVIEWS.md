# Reviews

## 2027-01-07, at commit 2a29c98

Three small bugs were found, all with characters that cannot be seen or told apart on screen. No
formula was given a script with the wrong meaning, and nothing crashed or was slow.

### What was tried

- About 300 lines by hand: each rule for pasted signs where it meets slashes, `div`, `^` and gaps, and
  words that look like labels, marks and parts.
- 480,000 random lines of pasted and plain notation. The 57,000 that were accepted read back in both
  forms at depths 1 to 3, and a separate evaluator gave each the same absolute value before and after,
  but for 20 that overflowed or divided by zero.
- 430,000 worksheet lines, with every character below U+3100 put beside a mark or a formula, and
  560,000 random or damaged scripts. `speak` accepted all that `read` printed.
- Lines of 80,000 terms, parts or formulas, and nesting far past the limit. Each took under a second.
- Wrong options, a link, a folder, a file cut short, files joined together, a full disk, and the
  program's output as its own input.

### Bugs, worst first

1. **When two files saved as "UTF-8 with BOM" are joined, `sheet` speaks a comment and gives no warning.**

       printf '\357\273\277# answer is 2\n1. Solve $x + 1 = 3$.\n' > a
       cat a a | aloud sheet

   It should print the question twice, or report line 3. README.md says that comments are skipped, and
   `aloud sheet a` does skip this one. It printed `# answer is 2` between the two questions, behind an
   unseen U+FEFF, and the exit code was 0. If the second file begins with `1. Solve …`, that line comes
   out as `1. Solve …` and not `Question 1. Solve …`.

2. **`read` refuses a script with a no-break space between its words.**

       printf 'x\302\240plus 1\n' | aloud read

   It should print `x + 1`, since NOTES.md says that all white space but a line end or a tab is a gap,
   and `speak` and `sheet` take it so. It gave `"x plus" is not a phrase of a script`, which does not
   show what to mend, and exit code 1. So does a thin space, U+2009, and so does a no-break space inside
   a formula for `read --sheet`. A script that was changed in a word processor can easily have one.

3. **`sheet` passes "part" before a number if a printed hyphen joins them.**

       printf 'Do part\342\200\2211 with $√(1 + √(2 + √x))$.\n' | aloud sheet --depth 2

   It should be refused, as `part-1` is, since NOTES.md says that hyphens are not heard. With the
   non-breaking hyphen U+2011 it printed `Part 1 means 2 plus square root of x close root. Do part‑1
   with begin maths … part 1 …`, so a child hears "part 1" for two different things. `end‑maths`
   passes too, and so does `part‐1` with the hyphen U+2010.

### For the owner to decide

Each of these is as README.md, NOTES.md or a ticket says. But each was seen to pass with no warning, and
could put the wrong question on a recording.

In `sheet`:

| Typed | What comes out |
|-|-|
| `#1 Solve $x + 1 = 3$` | Nothing. The question is taken for a comment. |
| `# answer is 2`, after a no-break space | The comment is spoken. |
| `Order $20$ $3$ $100$ $5$` | `Order 20 3 100 5.`, which can be heard as 23 and 105. |
| `Simplify –$x²$`, `$x + 1$ – $y$` | The pasted minus stays a dash, which may be read as a pause. `-` and `−` are refused there. |
| `Find $n$! and …` | `Find n! and …`, so the factorial is an exclamation mark. |
| `x-y`, `∜16`, `2ˣ`, `½`, `a plus b over c`, outside the dollar signs | They stay as typed, with no script. |
| `1. Solve $x = 3$`, a tab, `2. Solve $y = 4$` | One question, with `… end maths 2. Solve …` in it. `speak` refuses two columns. |
| `part one`, on a line with a named part | It sounds the same as that part. The owner has chosen to keep this. |

In any formula:

| Typed | Spoken as | May have meant |
|-|-|-|
| `√(x + 1)/(x – 1)` | a root over `x – 1` | the root of the fraction. `√(x + 1)(x – 1)` and `√3/2` are refused for this doubt. |
| `√x + 1`, `√a b`, `√2√2√2` | roots of one symbol each | a longer bar, or roots inside one another |
| `3√8` | 3 times a square root | a cube root |
| `x^3/2`, `a^2n`, `a^m+n`, `a^1/n^2` | the short exponent | the long one |
| `12 div 6/2` | 12 divided by a fraction, which is 4 | 1 |
| `5!=120`, `2.5e-3` | "5 is not equal to 120", "2.5 e minus 3" | a factorial, a power of ten |
| `x by y`, `(a) x + 1` | products, such as "x b y y" | a word, a label |

The two open questions in NOTES.md still stand. `√3/2` and `x²√3` are refused with a hint, and both are
common in textbooks.

## 2027-01-07, second review, at commit 1432f16

Three more small bugs were found, all on unusual input. No formula was given a script with the wrong
meaning, and nothing crashed or was slow. The code has not changed, so the review above still stands.

### What was tried

- 30,000 drawn trees, typed in a mix of pasted and plain notation, in both forms at depths 1 and 3. A
  separate listener, written from README.md, got the exact tree back from each script's English. So this
  checks the signs and the words for relations, which a comparison of absolute values cannot.
- 590,000 random lines of plain notation, against the program as it was before the last ticket. The
  same 45,000 were accepted, with the same full scripts. Every case in the two `.jsonl` files passes.
- 360,000 worksheet lines, with each character from U+3100 to U+1FFFF beside a mark or a formula.
- About 150 lines by hand: scripts with moved stops, parts and marks, for both kinds of `read`, and
  worksheets with prices, wrapped lines, other styles of label and numbered equations.
- UTF-16 and Latin-1 files, control characters, lines that only look blank, 300,000 lines ended by CR
  alone, a slow pipe, closed input and output, and output added to the file that is being read.

### Bugs, worst first

1. **`sheet` misjudges words that have a soft hyphen in them, or « » around them.**

       printf 'Now be\302\255gin maths with $x + 1$.\n' | aloud sheet

   It should be refused, as it is without the soft hyphen U+00AD, which is neither seen nor heard. It
   printed `Now begin maths with begin maths x plus 1 end maths.`, with exit code 0, so a listener
   cannot tell where the formula begins (rule 6 of NOTES.md). `part 1` passes with one inside "part".
   The other way round, `week\302\255end maths` is refused, though NOTES.md says that "weekend maths" is
   fine. `Do part «1» with «-x».` passes too, though NOTES.md says that quotation marks change neither
   rule, and both are refused with “ ”.

2. **`+/−` is refused if its minus is the printed sign U+2212.**

       printf 'x = 1 +/\342\210\222 2\n' | aloud speak

   It should say "x equals 1 plus or minus 2", as it does for `+/-` and `+/–`, since README.md says that
   `−` can be typed too. It gave `column 8: expected a number, a letter or a bracket`, and exit code 1.
   The three look alike on screen, and the message does not say what to mend. `sheet` refuses it too.

3. **A root as an exponent needs no space, if the next root has an exponent.**

       echo 'x^√2sqrt(3)²' | aloud speak

   It should be refused, as `x^√2sqrt(3)` is, since NOTES.md says that such an exponent "always needs"
   the space. It was spoken as `x^(sqrt(2)) sqrt(3)^2`, with exit code 0. That is the likely meaning, so
   it may be NOTES.md that should change.

### For the owner to decide

These are as README.md, NOTES.md or a ticket says, and are not in the list above. Each passed with no
warning, and could put the wrong question on a recording. The first three are the likeliest.

| Command | Typed | What comes out |
|-|-|-|
| `sheet` | `The price rose from $5 to $8.` | `The price rose from begin maths 5 t o end maths 8.` Two prices are taken for a formula, and there is no way to type a dollar sign as itself. |
| `sheet` | `1. The sum of two numbers is`, and on the next line `15. Find them.` | `Question 15. Find them.` A line that was wrapped in pasting turns its number into a label. |
| `speak` | `x + y = 5    x - y = 1`, with spaces between the columns | One formula, "x plus y equals 5 x minus y equals 1". Only a tab is refused. |
| `speak` | `x + y = 5   (1)`, with the equation's number | "… equals 5 open bracket 1 close bracket", a product. |
| `sheet` | `Q2. Find $√(1+√(2+√(5+√y)))$.` | `Part 1 means … Q2. Find …`. `Q2.` and `Question 2.` are not labels, so the part is heard at the end of the question before, which may have its own part 1. |
| `sheet` | `Solve \|$x - 1$\|` | The bars stay as typed, with no words for them. The notation has no absolute value. |
| `sheet` | `Add 3$frac(1, 2)$` | `Add 3 begin maths 1 over 2 end maths.`, though `$3 frac(1, 2)$` is refused for having two meanings. |
| `sheet` | `Simplify:-x`, `Order 2,-x` | The `-` is taken for a hyphen, and stays as typed. |
| `speak` | `(32)^2/5`, `(8/27)^2/3` | A square over 5 or over 3, though `32^2/5` is refused. Exercises on indices often bracket the base. |

`Solve:- $x = 1$` is refused, since its `-` has no letter after it. That is as the ticket on worksheets
says, but a teacher who ends each instruction with `:-` will have to change them all.
