#!/bin/sh
# Pairs each way of giving the command a schedule with each kind of place for the chart or the revised
# schedule. Where that goes decides how the run ends, and the schedule is never changed.
set -eu
original=$(dirname "$0")/data/two-actors.json
"$PROGRAM" "$original" --revised wanted--revised > wanted-o 2> /dev/null

reset() {
  rm -rf files
  mkdir files
  cp "$original" files/plan.json
  cp "$original" files/copy.json
  ln files/plan.json files/hard
  ln -s plan.json files/soft
  ln -s loop files/loop
  ln files/copy.json files/twin
  ln -s new files/ahead
  ln -s . files/here
}

# Its arguments are the exit code that's due, and the places to try.
try() {
  wanted=$1
  shift
  for out in "$@"; do
    for input in plan.json soft hard '< plan.json' '< soft' '< hard' '/dev/stdin < plan.json'; do
      reset
      code=0
      (cd files && eval '"$PROGRAM" "$option" "$out"' "$input") > printed 2> err || code=$?
      cmp -s files/plan.json "$original" || complain "changed the schedule"
      [ "$code" = "$wanted" ] || complain "exited with $code, and not $wanted"
      [ "$code" != 0 ] || cmp -s "files/$out" "wanted$option" || complain "didn't save it"
      [ "$code" != 3 ] || grep -qF "the $noun wasn't written" err || complain "blamed another file"
    done
  done
}

failed=0
complain() {
  echo "$option $out $input: $1" >&2
  failed=1
}

for output in "-o chart" "--revised revised schedule"; do
  option=${output%% *} noun=${output#* }
  try 0 new.svg
  try 2 plan.json ../files/plan.json "$PWD/files/plan.json" soft hard
  try 3 . nowhere/new.svg plan.json/new.svg loop loop/new.svg "$(printf %0300d 0)"
done
option=--revised
try 0 copy.json
option=-o
try 2 copy.json twin

# A pipe hides which file the schedule came from, so only the chart can be kept off it.
input='from a pipe'
for out in plan.json ../files/plan.json soft hard copy.json; do
  reset
  code=0
  (cd files && cat plan.json | "$PROGRAM" --revised new -o "$out") 2> err || code=$?
  [ "$code" = 2 ] && [ ! -e files/new ] && cmp -s "files/$out" "$original" || complain "wasn't refused"
done
(cd files && cat plan.json | "$PROGRAM" --revised plan.json) > printed 2> err
cmp files/plan.json wanted--revised

# Nothing is read from a named pipe that the chart is to go to.
mkfifo files/pipe
timeout 20 cat files/pipe > printed &
timeout 20 "$PROGRAM" "$original" -o files/pipe 2> err
wait $!
cmp printed wanted-o

# Two names for one file are refused, either way round, whether or not it exists yet.
refuse() {
  reset
  code=0
  (cd files && "$PROGRAM" plan.json -o "$1" --revised "$2") 2> err || code=$?
  [ "$code" = 2 ] && [ ! -e files/new ] && cmp -s files/copy.json "$original" && return
  echo "-o $1 --revised $2: exited with $code, and had to refuse with 2 before writing" >&2
  failed=1
}

for pair in "new new" "new ../files/new" "new here/new" "new ahead" "copy.json twin"; do
  refuse "${pair% *}" "${pair#* }"
  refuse "${pair#* }" "${pair% *}"
done
exit $failed
