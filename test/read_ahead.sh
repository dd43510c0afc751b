#!/bin/sh
# A command whose output isn't being read has to stop reading too, or it would hold the whole log in
# memory. A slow machine only makes it read less.
set -eu

# Takes a file, and the arguments of a command that mustn't get to its end.
check() {
  input=$1
  shift
  rm -f all_read too_soon
  { cat "$input"; : > all_read; } | "$PROGRAM" "$@" | {
    sleep 4
    if [ -e all_read ]; then : > too_soon; fi
    cat > output
  }

  if [ -e too_soon ]; then
    echo "$1 read all of its input before any of its output was taken"
    exit 1
  fi
}

"$PROGRAM" simulate --size 100000000 -o log
check log pack --block-size 1000000
mv output archive
check archive unpack
cmp log output
