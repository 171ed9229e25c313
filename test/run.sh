#!/bin/sh
# Follows README.md's example with the built program, $PROGRAM, in an empty folder.
set -eu

cp "$(dirname "$0")/../examples/recliners.txt" range.txt
"$PROGRAM" init vault
"$PROGRAM" save vault range.txt > out
"$PROGRAM" release vault rocker spring > out
"$PROGRAM" checkout vault rocker > rocker.txt
cp rocker.txt released.txt
"$PROGRAM" checkout vault glider lift > others.txt

sed -i 's/tip at 100 /tip at 100.3 /' rocker.txt
"$PROGRAM" preview vault rocker.txt > out
grep -q 'new part  *link@1 -> link-alt1@1' out
"$PROGRAM" save vault rocker.txt > out
"$PROGRAM" checkout vault rocker | diff rocker.txt -
"$PROGRAM" checkout vault glider lift | diff others.txt -
"$PROGRAM" checkout vault release:spring | diff released.txt -
"$PROGRAM" parts vault release:spring | grep -q '1  link@1  *part'

# Revisions are read-only, and a link that's planted in place of one isn't followed.
test "$(stat -c %A vault/items/link@1 | tr -cd w)" = ""
mv vault/items/link@1 elsewhere
ln -s ../../elsewhere vault/items/link@1
code=0
"$PROGRAM" list vault > out 2> err || code=$?
test "$code" = 2
grep -q 'items/link@1' err
