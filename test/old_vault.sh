#!/bin/sh
# Reads a vault that an earlier build wrote. A load works out every hole again, and this one's lies
# halfway between two micrometers, so even a change in rounding would make such a vault unusable.
set -eu

here=$(dirname "$0")
cp -R "$here/old_vault" vault
"$PROGRAM" recover vault > out
"$PROGRAM" checkout vault release:spring | diff "$here/old_vault.txt" -
"$PROGRAM" remove vault s > out
"$PROGRAM" remove vault p > out
"$PROGRAM" checkout vault release:spring | diff "$here/old_vault.txt" -

# In this one, the same file was saved twice, and split p each time.
cp -R "$here/old_splits" splits
test "$("$PROGRAM" list splits | sed '1,/^Origins$/d')" = '  p-alt1  from p@1
  p-alt2  from p@1'
printf 'part p@1\nnote painted\n' > work
"$PROGRAM" save splits work | grep -q 'reused  p@1 -> p-alt1@2'
printf 'part p@1 as q\nnote plated\n' > work
"$PROGRAM" save splits work | grep -q 'new part  p@1 -> q@1'
"$PROGRAM" recover splits | grep -q 'has 6 revisions'
