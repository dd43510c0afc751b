#!/bin/sh
# Runs the built program on real files and pipes. It starts in an empty folder.
set -eu

printf 'frame  007 \r\n\000\377\n99999999999999999999999 and no newline' > log
"$PROGRAM" pack log -o archive
"$PROGRAM" unpack archive -o restored
cmp log restored
cat log | "$PROGRAM" pack | "$PROGRAM" unpack | cmp - log

# An output that isn't a plain file is written through.
ln -s restored link
: > restored
"$PROGRAM" unpack archive -o link
test -L link
cmp log restored
"$PROGRAM" unpack archive -o /dev/stdout | cmp - log
"$PROGRAM" unpack archive -o /dev/null

# This only looks like the name of a device.
"$PROGRAM" unpack archive -o "/dev/..$PWD/roundabout"
cmp log roundabout

code=0
head -c 30 archive | "$PROGRAM" unpack -o partial 2> error || code=$?
test "$code" = 1
grep -q truncated error
test ! -e partial
