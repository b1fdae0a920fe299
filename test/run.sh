#!/bin/sh
# Tests the output and exit codes of the built program, $PROGRAM. It runs in an empty folder.
set -eu
examples=$(dirname "$0")/../examples

"$PROGRAM" "$examples/station.plan" "$examples/lesson.script" > out
diff "$examples/lesson.out" out
"$PROGRAM" "$examples/station.plan" < "$examples/lesson.script" > out
diff "$examples/lesson.out" out
"$PROGRAM" "$examples/overlaps.plan" "$examples/overlaps.script" > out
diff "$examples/overlaps.out" out

# README.md's first example runs as shown.
shown() { sed -n "/^\`\`\`$1\$/,/^\`\`\`\$/p" "$examples/../README.md" | grep -v '^```'; }
mkdir -p readme/out
ln -s "$PROGRAM" readme/out/interlock
cp -R "$examples" readme/examples
shown sh > example.sh
(cd readme && sh ../example.sh) > out
shown text | diff - out
[ -s out ]

code=0
{ cat "$examples/station.plan"; echo "overlap MainEast J2 J3 East Beyond"; } > wrong.plan
"$PROGRAM" wrong.plan < /dev/null 2> err || code=$?
[ "$code" = 1 ]
[ "$(cat err)" = "interlock: plan: line 32: the overlap passes signal Away" ]

code=0
{ cat "$examples/station.plan"; echo "overlpa MainEast J2"; } > wrong.plan
"$PROGRAM" wrong.plan < /dev/null 2> err || code=$?
[ "$code" = 1 ]
[ "$(cat err)" = "interlock: plan: line 32: expected delay, track, switch, signal or overlap" ]

code=0
"$PROGRAM" missing 2> err || code=$?
[ "$code" = 2 ]
grep -q 'no such file or folder' err

code=0
"$PROGRAM" "$examples/station.plan" "$examples/lesson.script" > /dev/full 2> err || code=$?
[ "$code" = 101 ]

# This prints more than a pipe holds.
yes show | head -n 20000 > shows
{ "$PROGRAM" "$examples/station.plan" shows || echo $? > code; } | head -n 1 > out
[ "$(cat code)" = 141 ]
