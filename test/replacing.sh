#!/bin/sh
# `-o` mustn't replace a file that's redirected to standard input, which a simulated machine can't
# show.
set -eu

"$PROGRAM" simulate --size 1000 -o night
cp night original

code=0
"$PROGRAM" pack -o night < night || code=$?
cmp original night
test "$code" = 2
