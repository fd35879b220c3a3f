#!/bin/sh
# Runs long files, very long lines and the deepest formulas through the built program.
set -eu
. "$(dirname "$0")/expect.sh"

repeat='function repeat(text, count,  i) { for (i = 0; i < count; i++) printf "%s", text }'

# The formulas are typed just as `read` writes them, so they have to come back unchanged.
awk "$repeat"'
BEGIN {
  for (n = 1; n <= 5000; n++) print "x = (-b +/- sqrt(b^2 - " n " a c))/(2 a)"
  printf "x"; repeat(" + 1/(1 + sqrt(2^(n/(y + sqrt(z)))))", 10000); print ""
  repeat("sqrt(", 1000); printf "x"; repeat(")", 1000); print ""
  repeat("a^m sqrt(2) frac(1, 2) ", 10000); print "x"
  repeat("2 cbrt(", 1000); printf "x"; repeat(")", 1000); print ""
  repeat("(", 1000); printf "x"; repeat(")", 1000); print ""
  repeat("1/(1 + ", 1000); printf "x"; repeat(")", 1000); print ""
}' > formulas

for options in '--form full --depth 5000' '--form short' '--form short --depth 1'; do
  "$PROGRAM" speak $options formulas > scripts
  "$PROGRAM" read scripts > heard
  cmp formulas heard
done

# Long and deep pasted formulas get the scripts of the plain ones.
awk "$repeat"'
BEGIN {
  printf "x"; repeat(" – 2√3 a²b⁻ⁿ + ⁴√(x¹² + 1)/∛y", 10000); print ""
  printf "10"; repeat("⁹", 100000); print ""
  repeat("√", 1000); print "x"
  repeat("2 ⁿ√(", 1000); printf "x"; repeat(")", 1000); print ""
}' > pasted
awk "$repeat"'
BEGIN {
  printf "x"; repeat(" - 2sqrt(3) a^2b^-n + root(4, x^12 + 1)/cbrt(y)", 10000); print ""
  printf "10^"; repeat("9", 100000); print ""
  repeat("sqrt(", 1000); printf "x"; repeat(")", 1000); print ""
  repeat("2 root(n, ", 1000); printf "x"; repeat(")", 1000); print ""
}' > plain
"$PROGRAM" speak --form full pasted > scripts
"$PROGRAM" speak --form full plain > expected
cmp expected scripts

# Root signs and brackets are counted apart, so together they take the parser deepest.
awk "$repeat"' BEGIN { repeat("1/x^√(", 100000); print "x" }' > deep
expect_exit 1 "$PROGRAM" speak deep
expect_text err 'more than 1000 groups'

# A chain of parts can stand for a formula that is deeper than any of its sentences.
awk 'BEGIN {
  printf "Part 1 means x. "
  for (n = 2; n <= 50000; n++) printf "Part %d means square root of part %d. ", n, n - 1
  print "The formula reads square root of part 50000."
}' > chain
expect_exit 1 "$PROGRAM" read chain
expect_text err 'more than 1000 groups'

# The same formulas as a worksheet, with a line of many formulas, and a line of many words.
awk '{ print NR ". (a) Is $" $0 "$ more than $2 x$? Say why." }
END {
  printf "Add"; for (n = 1; n <= 20000; n++) printf " $sqrt(1 + 2^(n + %d))$,", n; print " and stop."
  for (n = 1; n <= 100000; n++) printf "Part of a 2-digit end. "; print "$x + 1$."
}' formulas > worksheet

for options in '--depth 5000' '--form short' '--form short --depth 1'; do
  "$PROGRAM" sheet $options worksheet > scripts
  "$PROGRAM" read --sheet scripts > heard
  cmp worksheet heard
done

# Long runs of unseen characters and odd spaces count for nothing, or for one gap.
awk "$repeat"'
BEGIN {
  repeat("\357\273\277\302\240", 200000); print "# note"
  repeat("\342\200\213", 200000); printf "Question 1. Add be"; repeat("\302\255", 200000)
  printf "gin maths x"; repeat("\302\240plus\342\200\2111", 200000); print " end maths."
}' > edited
awk "$repeat"' BEGIN { printf "1. Add $x"; repeat(" + 1", 200000); print "$." }' > expected
"$PROGRAM" read --sheet edited > heard
cmp expected heard

# A mistake on the last line holds back all the others.
echo 'Find x + 1.' >> worksheet
expect_exit 1 "$PROGRAM" sheet worksheet
test ! -s out
expect_text err 'line 5009, column 8'
