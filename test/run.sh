#!/bin/sh
# Saves a part and an assembly with the built program, $PROGRAM, in an empty folder.
set -eu

"$PROGRAM" init vault
printf 'part link\nhole a at 0 0 diameter 8\nassembly arm\nuse x link at 0 0\n' > work
"$PROGRAM" save vault work > out
"$PROGRAM" checkout vault arm | diff work -
"$PROGRAM" parts vault arm | grep -qx '  1  link@1  part'
