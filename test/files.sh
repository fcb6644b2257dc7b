#!/bin/sh
# Pairs each way of giving the command a schedule with each kind of place for the chart. Where the
# chart goes decides how the run ends, and the schedule is never changed.
set -eu
original=$(dirname "$0")/data/two-actors.json
"$PROGRAM" "$original" > wanted.svg 2> /dev/null

reset() {
  rm -rf files
  mkdir files
  cp "$original" files/plan.json
  cp "$original" files/copy.json
  ln files/plan.json files/hard
  ln -s plan.json files/soft
  ln -s loop files/loop
}

# Its arguments are the exit code that's due, and the places to try.
try() {
  wanted=$1
  shift
  for out in "$@"; do
    for input in plan.json soft hard '< plan.json' '< soft' '< hard' '/dev/stdin < plan.json'; do
      reset
      code=0
      (cd files && eval '"$PROGRAM" -o "$out"' "$input") 2> err || code=$?
      cmp -s files/plan.json "$original" || complain "changed the schedule"
      [ "$code" = "$wanted" ] || complain "exited with $code, and not $wanted"
      [ "$code" != 0 ] || cmp -s "files/$out" wanted.svg || complain "didn't save the chart"
    done
  done
}

failed=0
complain() {
  echo "-o $out $input: $1" >&2
  failed=1
}

try 0 new.svg copy.json
try 2 plan.json ../files/plan.json "$PWD/files/plan.json" soft hard
try 3 . nowhere/new.svg plan.json/new.svg loop loop/new.svg "$(printf %0300d 0)"
exit $failed
