#!/bin/sh
# Tests the output and exit codes of the built program, $PROGRAM. It runs in an empty folder.
set -eu
examples=$(dirname "$0")/../examples

"$PROGRAM" "$examples/station.plan" "$examples/lesson.script" > out
diff "$examples/lesson.out" out
"$PROGRAM" "$examples/station.plan" < "$examples/lesson.script" > out
diff "$examples/lesson.out" out

code=0
"$PROGRAM" missing 2> err || code=$?
[ "$code" = 2 ]
grep -q 'no such file or folder' err
