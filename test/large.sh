#!/bin/sh
# Saves a link that 5,000 mechanisms share, and one that's nested 10,000 deep.
set -eu

link='part link
hole tip at 100 0 diameter 8
part pin
hole eye at 100 0 diameter 8'

# Moves the link's hole from $2 to $3, without checking out any assembly but $1.
move_tip() {
  "$PROGRAM" checkout vault "$1" | sed "s/tip at $2 /tip at $3 /" > work
  "$PROGRAM" save vault work > out
}

{
  echo "$link"
  seq 5000 | awk '{
    print "assembly m" $1 "\nuse l link at 0 0\nuse p pin at 0 0"
    print "mate l.tip p.eye within 0.5 diameter 8 to 8"
  }'
  seq 10000 | awk '{
    print "assembly n" $1 "\nuse x " ($1 == 1 ? "link" : "n" ($1 - 1)) " at 0 0\nexpose x.tip as tip"
  }'
  printf 'assembly mine\nuse x n10000 at 0 0\nassembly theirs\nuse x n10000 at 0 0\n'
} > range
"$PROGRAM" init vault
"$PROGRAM" save vault range > out

move_tip link 100 100.1
test "$(grep -c '^  updated' out)" = 15002
move_tip mine 100.1 120
test "$(grep -c '^  new assembly' out)" = 10000
"$PROGRAM" parts vault theirs | grep -q ' link@2 '
"$PROGRAM" parts vault mine | grep -q ' link-alt1@1 '

# Another mechanism gets the same link, and so reuses the whole chain. Then it asks for its own.
printf 'assembly yours\nuse x n10000 at 0 0\n' > work
"$PROGRAM" save vault work > out
move_tip yours 100.1 120
test "$(grep -c '^  reused' out)" = 10001
"$PROGRAM" checkout vault yours | sed -E 's/^(part|assembly) (.*)@.*/& as own-\2/' > work
"$PROGRAM" save vault work > out
test "$(grep -c 'you asked for it' out)" = 10002
test "$("$PROGRAM" list vault | grep -c '  from ')" = 20003

# Every assembly of a shared chain is edited along with its link, and each is a replacement.
"$PROGRAM" checkout vault n10000 > work
sed -i -e 's/tip at 100.1 /tip at 100.2 /' -e '/^assembly/a note painted' work
"$PROGRAM" save vault work > out
test "$(grep -c '^  revised' out)" = 10001

# A refusal names every user of the pin. Dropping a mechanism leaves its chain, to be removed next.
code=0
"$PROGRAM" remove vault pin 2> err || code=$?
test "$code" = 1
test "$(tr ' ' '\n' < err | grep -c '^m[0-9]')" = 5000
"$PROGRAM" list vault | tr -s ' ' > before
for item in own-yours own-n10000-alt1 own-n9999-alt1; do "$PROGRAM" remove vault "$item" > out; done
"$PROGRAM" list vault | tr -s ' ' > after  # The columns are narrower without the longest name.
test "$(diff before after | grep -c '^<')" = 7
test "$(diff before after | grep -c '^>')" = 1

# Each of 2,000 arms clashes with its pin, and holds the pin before. So every other pin is split.
# If the first arm holds the last pin, they make a circle, and only the arms are.
rigs() {
  echo "part still$1
hole a at 0 0 diameter 8"
  seq 0 1999 | awk -v base="$1" -v move="$2" -v first="$3" '{
    print "part pin" $1 base "\nhole a at " (0 - move) " 0 diameter 8"
    print "assembly arm" $1 base "\nuse x still at " move " 0\nexpose x.a as a"
    print "use held " ($1 == 0 ? first : "pin" ($1 - 1)) " at 0 0"
    if (base != "") next
    print "assembly theirs" $1 "\nuse x arm" $1 " at 0 0\nuse y pin" $1 " at 0 0"
    print "mate x.a y.a within 1 diameter 8 to 8"
  }'
}

"$PROGRAM" init rigs
rigs '' 0 still > work
"$PROGRAM" save rigs work > out
rigs @1 1 still > work
test "$("$PROGRAM" preview rigs work | grep -c '^  new part')" = 1000
rigs @1 1 pin1999 > work
test "$("$PROGRAM" preview rigs work | grep -c '^  revised  *pin')" = 2000
