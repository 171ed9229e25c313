#!/bin/sh
# Gives save and preview work files that aren't regular files, which a simulated disk can't do.
set -eu

"$PROGRAM" init vault
echo 'part nut' > work
"$PROGRAM" list vault > before

# The save has to be refused before it saves anything, or waits for input.
refuses() {
  code=0
  timeout 20 "$PROGRAM" save vault "$1" > out 2> err || code=$?
  test "$code" = 2
  test ! -s out
  grep -q 'must be a regular file' err
  "$PROGRAM" list vault | diff before -
}

cat work | refuses /dev/stdin
cat work | "$PROGRAM" preview vault /dev/stdin | grep -q 'added  nut@1'

ln -s work link
"$PROGRAM" save vault link > out
test -L link
test "$(cat work)" = 'part nut@1'
