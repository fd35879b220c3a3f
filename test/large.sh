#!/bin/sh
# Runs a long worksheet, a very long formula and the deepest formulas through the built program.
set -eu

# The formulas are typed just as `read` writes them, so they have to come back unchanged.
awk 'function repeat(text, count,  i) { for (i = 0; i < count; i++) printf "%s", text }
BEGIN {
  for (n = 1; n <= 5000; n++) print "x = (-b +/- sqrt(b^2 - " n " a c))/(2 a)"
  printf "x"; repeat(" + 1/(1 + sqrt(2^(n/(y + sqrt(z)))))", 10000); print ""
  repeat("sqrt(", 1000); printf "x"; repeat(")", 1000); print ""
  repeat("a^m sqrt(2) frac(1, 2) ", 10000); print "x"
  repeat("2 cbrt(", 1000); printf "x"; repeat(")", 1000); print ""
  repeat("(", 1000); printf "x"; repeat(")", 1000); print ""
  repeat("1/(1 + ", 1000); printf "x"; repeat(")", 1000); print ""
}' > sheet

for options in '--form full --depth 5000' '--form short' '--form short --depth 1'; do
  "$PROGRAM" speak $options sheet > scripts
  "$PROGRAM" read scripts > heard
  cmp sheet heard
done

# A chain of parts can stand for a formula that is deeper than any of its sentences.
awk 'BEGIN {
  printf "Part 1 means x. "
  for (n = 2; n <= 50000; n++) printf "Part %d means square root of part %d. ", n, n - 1
  print "The formula reads square root of part 50000."
}' > chain
code=0
"$PROGRAM" read chain 2> err || code=$?
test "$code" = 1
grep -q 'more than 1000 groups' err
