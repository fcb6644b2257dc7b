#!/bin/sh
# Tries the built program, $PROGRAM, on real standard streams and pipes. It runs in an empty folder.
# Which files an output may replace is left to files.sh.
set -eu
cp "$(dirname "$0")/data/two-actors.json" schedule.json

"$PROGRAM" < schedule.json > printed.svg
grep -qF '$2,010.10' printed.svg

code=0
"$PROGRAM" missing.json 2> err || code=$?
[ "$code" = 2 ]
grep -qF 'no such file or folder' err

# Either output may be a pipe while the other is a new file.
"$PROGRAM" schedule.json -o new.svg --revised /dev/fd/3 3>&1 2> err | cat > piped.json
"$PROGRAM" piped.json -o /dev/fd/3 --revised new.json 3>&1 2> err | cmp - new.svg
cmp piped.json new.json
cmp printed.svg new.svg
