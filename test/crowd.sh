#!/bin/sh
# Has real processes save at the same time, and kills real saves in the middle of their commits.
set -eu

"$PROGRAM" init vault
{
  echo 'assembly frame'
  seq 8 | awk '{ print "use m" $1 " p" $1 " at 0 0" }'
  seq 8 | awk '{ print "part p" $1 }'
  seq 500 | awk '{ print "assembly chair" $1 "\nuse f frame at 0 0" }'
} > range
"$PROGRAM" save vault range > out

# Eight designers each revise a different part of one frame, and nobody's edit is lost.
for n in $(seq 8); do printf 'part p%s@1\nnote by %s\n' "$n" "$n" > "work$n"; done
pids=
for n in $(seq 8); do
  "$PROGRAM" save vault "work$n" > "out$n" &
  pids="$pids $!"
done
for pid in $pids; do wait "$pid"; done
test "$("$PROGRAM" checkout vault chair1@9 | grep -c 'note by')" = 8

# Each save is killed once its journal appears, which commits it. All 500 chairs then have it.
for revision in 10 11 12 13 14; do
  { "$PROGRAM" checkout vault p1; echo "note $revision"; } > work
  "$PROGRAM" save vault work > "saved$revision" &
  pid=$!
  tries=0
  until [ -e vault/journal ] || [ -s "saved$revision" ]; do
    tries=$((tries + 1))
    test "$tries" -lt 20000000
  done
  kill -9 "$pid" 2> err || true
  wait "$pid" || true

  test "$("$PROGRAM" list vault | grep -c "chair.*@$revision ")" = 500
  "$PROGRAM" recover vault > out
  test ! -e vault/journal
  test "$("$PROGRAM" list vault | grep -c "chair.*@$revision ")" = 500
done
