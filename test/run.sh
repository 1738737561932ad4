#!/bin/sh
# Runs the built program, $PROGRAM, on the sample scenario and on a missing file.
set -eu
project=$(dirname "$0")/..

"$PROGRAM" run - < "$project/scenarios/bookmobile.txt" > out
diff "$project/test/bookmobile.out" out

code=0
"$PROGRAM" run missing 2> err || code=$?
test "$code" = 2
grep -q 'no such file or folder' err
