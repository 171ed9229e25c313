#!/bin/sh
# Gives save and preview work files that aren't regular files, which a simulated disk can't do.
set -eu

"$PROGRAM" init vault
echo 'part nut' > work
"$PROGRAM" list vault > before

# The save has to be refused before it saves anything, or waits for input.
refuses() {
  code=0
  timeout 20 "$PROGRAM" save vault "$1" > out 2> err || code=$?
  test "$code" = 2
  test ! -s out
  grep -q 'must be a regular file' err
  "$PROGRAM" list vault | diff before -
}

# A descriptor can't be rewritten, even if it was opened from a regular file.
for name in /dev/stdin /dev/fd/0 /proc/self/fd/0; do
  cat work | refuses "$name"
  refuses "$name" < work
  cat work | "$PROGRAM" preview vault "$name" > out
  grep -q 'added  nut@1' out
done

mkfifo pipe
ln -s pipe link_to_pipe
ln -s /dev/stdin link_to_input
for name in pipe link_to_pipe link_to_input /dev/null; do cat work | refuses "$name"; done

ln -s work link
"$PROGRAM" save vault link > out
test -L link
test "$(cat work)" = 'part nut@1'
