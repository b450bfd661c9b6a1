#!/bin/sh
# Plays an evening far longer than any family would sit through, and some absurd lines, with the
# built program, $PROGRAM. It runs in an empty folder.
set -eu

# Each of 200 strangers is a relative of an earlier one, in a way that can always be arranged.
awk 'function name(n) { return n == 0 ? "Edna" : sprintf("N%c%cx", 97 + int(n / 26), 97 + n % 26) }
BEGIN {
  kinds = split("son,niece,half brother,cousin twice over,second cousin,aunt,spouse,stepsister", word, ",")
  for (n = 1; n <= 200; n++) printf "%s is %s\047s %s\n", name(n), name(int(n * 0.7)), word[n % kinds + 1]
}' > in
"$PROGRAM" Ann Ben --seed 1 < in > out
accepted=$(grep -c "^Oh, that's N" out)
[ "$accepted" = 200 ] || { echo "only $accepted of 200 were accepted"; exit 1; }
pictured=$(sed -n '/^WHO ELSE IS PICTURED/,$p' out | tr '\n' ' ' | grep -o 'N[a-z][a-z]x (' | wc -l)
[ "$pictured" -eq 200 ] || { echo "the caption has $pictured of 200"; exit 1; }

# The same evening, with an early and a late statement taken back, and then with all undone.
{
  cat in
  printf 'take back 3\ntake back 150\nundo\nstatements\n'
} | "$PROGRAM" Ann Ben --seed 1 > out
grep -q '^  203\. Vi: "that is Nabx"' out
[ "$(grep -c "^Very well, dear" out)" = 3 ] || { echo "expected three to be taken back"; exit 1; }
{
  cat in
  awk 'BEGIN { for (n = 0; n < 200; n++) print "undo" }'
} | "$PROGRAM" Ann Ben --seed 1 > out
grep -q '^Pictured, all alone: Edna' out

# The same evening, with every name put right, to a woman's or a man's, and an undo.
{
  cat in
  awk '{ print $1 " is called " (NR % 3 % 2 ? "Gladys " : "Walter ") $1 "y" }' in
  printf 'undo\nstatements\n'
} | "$PROGRAM" Ann Ben --seed 1 > out
[ "$(grep -c "of course. I can't think why" out)" = 200 ] || { echo "expected 200 new names"; exit 1; }
noted=$(tr -s '\n ' ' ' < out | grep -o '" (N[a-z][a-z]x is now [A-Za-z]* N[a-z][a-z]xy' | wc -l)
[ "$noted" -eq 200 ] || { echo "only $noted of 200 statements have a note"; exit 1; }
sed -n '/^WHO ELSE IS PICTURED/,$p' out | tr '\n' ' ' > caption
pictured=$(grep -o 'N[a-z][a-z]xy (' caption | wc -l)
[ "$pictured" -eq 199 ] || { echo "the caption has $pictured of 199 new names"; exit 1; }
if grep -q 'N[a-z][a-z]x[^y]' caption; then echo "the caption has an old name"; exit 1; fi

awk 'BEGIN {
  printf "Tom is my "; for (n = 0; n < 100000; n++) printf "great-"; print "grandfather"
  print "Tom is my 24th cousin"
}' > in
"$PROGRAM" Ann < in > out
grep -q 'further than the tablecloth goes' out
grep -q "^Oh, that's Tom" out

# Vi looks ahead at every comma of a description, to see whether it ends there.
awk 'BEGIN { printf "the man"; for (n = 0; n < 50000; n++) printf ", tall"; print ", Joe, is my uncle" }' > in
"$PROGRAM" Ann < in > out
grep -q "^Oh, that's Joe" out
