#!/bin/sh
# Tries the built program, $PROGRAM, on real files and pipes. It runs in an empty folder.
set -eu
here=$(dirname "$0")

"$PROGRAM" "$here/data/two-actors.json" -o saved.svg
"$PROGRAM" < "$here/data/two-actors.json" > printed.svg
cmp saved.svg printed.svg
grep -qF '$2,010.10' saved.svg

code=0
"$PROGRAM" missing.json 2> err || code=$?
[ "$code" = 2 ]
grep -qF 'no such file or folder' err

# A schedule on standard input isn't replaced by its own chart.
cp "$here/data/two-actors.json" schedule.json
code=0
"$PROGRAM" -o schedule.json < schedule.json 2> err || code=$?
cmp schedule.json "$here/data/two-actors.json"
[ "$code" = 2 ]

# A chart whose name can't even be looked up is unwritten, and the schedule isn't to blame.
ln -s loop loop
code=0
"$PROGRAM" schedule.json -o loop 2> err || code=$?
[ "$code" = 3 ]
grep -qF "the chart wasn't written" err

# Either output may be a pipe while the other is a new file.
"$PROGRAM" schedule.json -o new.svg --revised /dev/fd/3 3>&1 2> err | cat > piped.json
"$PROGRAM" piped.json -o /dev/fd/3 --revised new.json 3>&1 2> err | cmp - new.svg
cmp piped.json new.json
