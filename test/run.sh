#!/bin/sh
# Tries the built program, $PROGRAM, on real files and pipes. It runs in an empty folder.
set -eu
here=$(dirname "$0")

"$PROGRAM" "$here/data/two-actors.json" -o saved.svg
"$PROGRAM" < "$here/data/two-actors.json" > printed.svg
cmp saved.svg printed.svg
grep -qF '$2,010.10' saved.svg

code=0
"$PROGRAM" missing.json 2> err || code=$?
[ "$code" = 2 ]
grep -qF 'no such file or folder' err

# A schedule on standard input isn't replaced by its own chart.
cp "$here/data/two-actors.json" schedule.json
code=0
"$PROGRAM" -o schedule.json < schedule.json 2> err || code=$?
cmp schedule.json "$here/data/two-actors.json"
[ "$code" = 2 ]
