#!/bin/sh
# Runs the built program, $PROGRAM, on the sample scenario, on bad input and on a full disk.
set -eu
project=$(dirname "$0")/..
sample=$project/scenarios/bookmobile.txt

# Checks the exit code and the message of `run FILE`.
expect_failure() {
  code=0
  "$PROGRAM" run "$1" 2> err || code=$?
  test "$code" = "$2"
  grep -qF "$3" err
}

"$PROGRAM" run - < "$sample" > out
diff "$project/test/bookmobile.out" out

expect_failure missing 2 'no such file or folder'

printf 'desks \377\n' > latin
expect_failure latin 1 "isn't UTF-8"

if [ -w /dev/full ]; then
  cp "$sample" in
  expect_failure in 3 'output was lost' > /dev/full
fi
