#!/bin/sh
# Gives the built program, $PROGRAM, a remark that uses up all of Vi's patience. It runs in an empty
# folder.
set -eu

"$PROGRAM" Ann Ben --seed 1 > out <<'END'
Tom is my second cousin nine times over
statements
who is Tom?
END
grep -q "^I can't see how that could be true, nor why it couldn't" out
grep -q '^Who else is pictured, Ben?' out
grep -q "^I don't believe we've had any Tom" out
[ "$(grep -c '^  [0-9]*\. ' out)" = 2 ] || { echo "expected only Vi's statements: $(cat out)"; exit 1; }
