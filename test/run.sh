#!/bin/sh
# Plays a short evening with the built program, $PROGRAM. It runs in an empty folder.
set -eu

expect_text() {
  grep -qF -- "$1" out || { echo "expected '$1', but got: $(cat out)"; exit 1; }
}

"$PROGRAM" Ann Ben > out <<'END'
that is Edna's half brother
she is my cousin twice over
Tom is Edna's father
Edna is Tom's mother
goodnight
END
expect_text 'somebody would be their own ancestor'
expect_text "  5. Ann: \"Tom is Edna's father\""
expect_text 'WHO ELSE IS PICTURED'
