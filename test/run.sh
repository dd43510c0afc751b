#!/bin/sh
# Runs the built program on real files and pipes. It starts in an empty folder.
set -eu

printf 'frame  007 \r\n\000\377\n99999999999999999999999 and no newline' > log
"$PROGRAM" pack log -o archive
"$PROGRAM" unpack archive -o restored
cmp log restored
cat log | "$PROGRAM" pack | "$PROGRAM" unpack | cmp - log

code=0
head -c 30 archive | "$PROGRAM" unpack -o partial 2> error || code=$?
test "$code" = 1
grep -q truncated error
test ! -e partial
