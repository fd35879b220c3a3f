# Mathematics for Reading Aloud

`aloud` turns an algebra worksheet into a script for a teacher to read to blind children. The words
"a plus b over c" can mean two things, so it adds grouping words wherever a listener could hear a
different formula.

## Speaking a worksheet

Type the worksheet as lines of words, with each formula between dollar signs. Then give `sheet` the
file's name, or the lines themselves, as here.

    $ stet build -o tmp/aloud
    $ tmp/aloud sheet <<'END'
    # for Monday
    Class 9: algebra
    1. (a) Multiply $x + 1$ by $y$.
    (b) Simplify $(a + b)/c$
    END
    Class 9: algebra
    Question 1. Item a. Multiply begin maths x plus 1 end maths by y.
    Item b. Simplify begin maths fraction a plus b over c close fraction end maths.

A line may begin with a number, such as `3.` or `3)`, and an item, such as `(a)` or `(ii)`. Blank lines
are skipped, and so are comments, which begin with `#`.

The full script closes every group, and `--form short` leaves out the closing words that are safe to
leave out. When more than three groups would be open at once, the deep part is given a name and
explained first. `--depth` changes that number.

If any line has a mistake, such as a `+` outside the dollar signs, `sheet` reports every such line,
prints no script and exits with 1. It exits with 2 for a wrong option or a file that cannot be read.

## Trying a formula, and checking a script

`speak` takes one formula on each line, with no dollar signs, and has the same options. `read` shows
what a script means, which helps if you have changed one by hand, and `read --sheet` does so for a
worksheet's script. These commands report a line with a mistake, and still answer the others.

    $ echo 'a + b/c' | tmp/aloud speak
    a + b/c
      full:  a plus fraction b over c close fraction
      short: a plus fraction b over c
    $ echo 'fraction a plus b over c' | tmp/aloud read
    (a + b)/c

## Typing a formula

You can type a formula, paste it from a textbook, or mix the two.

| For | Type | Or paste |
|-|-|-|
| numbers and letters | `12`, `1.50`, `x`, `A`, `pi`, `theta`, `alpha`, `beta`, `gamma` | `π θ α β γ` |
| operators | `+`, `-`, `+/-`, `*`, `div`, and `2ab` for a product | `− – ± × ÷` |
| relations | `=`, `!=`, `<`, `<=`, `>`, `>=` | `≠ ≤ ≥` |
| fractions | `a/b`, `2x/3`, `(a + b)/(c + d)`, `frac(1, 2)x` | |
| powers | `x^2`, `x^-1`, `2^(n + 1)` | `x²`, `10¹²`, `(a + b)⁻ⁿ` |
| roots | `sqrt(x)`, `cbrt(x)`, `root(4, x)` | `√2`, `√(x + 1)`, `∛8`, `⁴√16` |
| brackets | `( )`, `[ ]`, `{ }` | |

A formula that people read in different ways, such as `1/2x`, `a^mn`, `2 1/2` or `√3/2`, is refused with
a hint on what to type instead. Names that the notation lacks, such as `sin`, are refused too.
[NOTES.md](NOTES.md) has the exact rules.

## What to check before recording

Some slips cannot be told from what was meant, so look over the script for these.

- **Exponents are short.** `a^2n` is a² times n, `a^m+n` is aᵐ plus n, `x^3/2` is a cube over 2, and
  `(8/27)^2/3` is a square over 3. Put brackets around a longer exponent.
- **Pasting loses a root's bar.** `√x + 1` is the root of x alone, and `√(x + 1)/(x – 1)` is a root over
  `x – 1`. `3√8` is 3 times a square root.
- **Some signs have just one meaning.** `12 div 6/2` divides by the fraction, `5!=120` says "is not
  equal to", and the `e` of `2.5e-3` is a letter. Most words inside a formula are spelled out as
  products.
- **Neighbors run together.** Columns set apart by spaces, and an equation's number, run into the
  formula. A tab outside the dollar signs joins two columns, and `$20$ $3$` is said "20 3".
- **Labels go by their look.** A wrapped line that begins `15.` becomes a question, and `Q2.` is no
  label.
- **A `#` can mislead.** `# 1 Solve …` is skipped with no warning. A comment is spoken if it is joined on
  to the end of another line, or has a rare invisible character before its `#`.
- **Your own words stay as typed.** Outside the dollar signs, that includes bars, `!`, a dash, "2x",
  "a plus b over c" and "part two".
- **Prices need words,** as in "5 dollars". `$5 to $8` is refused, but `$ 5 to $ 8` passes as a formula.
- **Two harmless things are refused.** They are `+/−` with the printed minus U+2212, and `Solve:-`.

As you record, **pause at the full stop that ends a named part**, since nothing else tells a listener
that the part is over.

## What to tell a listener

- Brackets are always spoken. So "a b squared" squares only b, and "a plus b times c" multiplies
  only b.
- "divided by" covers just the next number, letter or group, with its power. So "a divided by b times
  c" divides only by b, and "a divided by b c" is never said.
- A square or cube root beside a factor is "the square root of" or "the cube root of". So `x sqrt(y)`
  is "x the square root of y", which cannot be taken for "x square" and a root.
- "fraction", "root", "to the power" and "open bracket" each begin a group. It runs until its
  closing word, such as "close root".
- If that is left out, the group runs until a relation such as "equals", the end of its sentence, or
  the closing word of another kind of group around it.
- In a worksheet, a formula runs from "begin maths" until "end maths" or the end of its sentence, and
  all its groups end with it. A part's explanation runs until the end of its sentence.

## What is proved, and what is only tested

The program first works out a formula's *tree*, which is its symbols in order, and what each bracket,
fraction, root and power covers. The proofs begin at that tree, and hold in both forms and at any
`--depth`.

These things are proved for every formula that `speak` or `sheet` accepts:

- The words for the formula and its named parts read back to exactly the same tree.
- A listener who follows the rules above can hear only one place for each group to begin and end, and
  it is the right one.
- The short form leaves out only closing words. It leaves one out exactly when the next words could
  neither join its group nor be taken for that closing word.
- Each named part is used once in its line, and only after it has been explained.
- No formula or part has more than `--depth` groups open at once.
- No formula has a factor beside a divisor ("a divided by b c"), a number straight after a factor
  ("x 2"), or a mixed number ("2 fraction 1 over 2").

It is also proved that `speak` names a part only where saying it in place would open too many groups,
and that it writes a full stop only where a sentence ends. Plain `read` is proved to refuse a full stop
anywhere else, and a tab between words, though the step that first makes its spaces plain is only
tested. `sheet` is proved to print no script when it returns an exit code other than 0.

Putting the formulas among the teacher's words is not proved, so neither is that a listener can tell
where a formula or the last part ends. Instead, `sheet` reads back each line before it prints anything,
and stops unless the formulas after "begin maths" are the ones that were typed. That check leaves out a
lone number or letter, which is said without "begin maths".

Everything else is only tested, on examples and on thousands of generated lines:

- The tests check that **the tree is the formula that the teacher meant**, whether typed or pasted, and
  that a formula with two meanings is refused.
- They check how lines, spaces, comments, labels and mistakes are handled, that a good worksheet is
  printed whole and in order, and that `sheet` names no more parts than `speak` would.
- They check the choice of English words. Scripts are written and read with the same list, so no proof
  would notice if "less than" and "greater than" were swapped.
- They check that the deepest formula fits on the stack, and that a damaged line causes no crash.

The scripts have not been tried with real listeners, so nothing here covers words that sound alike. Nor
is every grouping word or named part strictly needed.

To run the proofs and the tests, use `stet prove --thorough` and `stet test --thorough --scripts`.
