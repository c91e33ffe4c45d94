#!/bin/bash
# Thousands of small photos can wait for one volume. Each mustn't cost more for those before it, so
# no command on them may take much longer than adding them does when volumes are small. This counts
# the program's own processor time, which a slow disk or a busy machine hardly changes.
set -eu
TIMEFORMAT=%3U

milliseconds() {
  seconds=$({ time "$PROGRAM" "$@" > log 2>&1; } 2>&1) || { cat log >&2; exit 1; }
  echo $((10#${seconds//[.,]/}))
}

is_quick() {
  taken=$(milliseconds one_volume "$@")
  if [ "$taken" -gt "$limit" ]; then
    echo "$*: took $taken ms, and the limit is $limit ms"
    exit 1
  fi
}

mkdir -p card {small_volumes,one_volume}/{a,b,c,d,e,f}
head -c 400000 /dev/urandom | split -b 100 -a 3 - card/
"$PROGRAM" small_volumes init --volume-size 20K a b c d e f > log
"$PROGRAM" one_volume init a b c d e f > log
usual=$(milliseconds small_volumes add lee card)
limit=$((2 * usual + 500))

is_quick add lee card
is_quick add lee card
is_quick report
is_quick list lee
is_quick scrub
is_quick repair
is_quick rebalance
is_quick restore lee --to out
is_quick seal
diff -r card out

# Every photo is in both weddings, once sealed and once mirrored.
is_quick add leee card
is_quick rename leee lee
is_quick rename lee kim
is_quick restore kim --to renamed
diff -r card renamed
