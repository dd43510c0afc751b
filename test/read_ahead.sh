#!/bin/sh
# A command whose output isn't being read has to stop reading too, or it would hold the whole log in
# memory. A slow machine only makes it read less.
set -eu

# Takes a file, and the arguments of a command that mustn't get to its end.
check() {
  input=$1
  shift
  rm -f all_read too_soon
  { cat "$input"; : > all_read; } | "$PROGRAM" "$@" | {
    sleep 4
    if [ -e all_read ]; then : > too_soon; fi
    cat > output
  }

  if [ -e too_soon ]; then
    echo "$1 read all of its input before any of its output was taken"
    exit 1
  fi
}

"$PROGRAM" simulate --size 100000000 -o log
check log pack --block-size 1000000
mv output archive
check archive unpack
cmp log output

# `unpack -o` has a loop of its own. Given half of the archive, it has to have written a fifth of
# the log, under whatever name.
mkdir saved
half=$(($(wc -c < archive) / 2))
{
  head -c "$half" archive
  for _ in $(seq 60); do
    sleep 1
    if [ "$(du -sb saved | cut -f 1)" -gt 20000000 ]; then
      : > was_written
      break
    fi
  done

  tail -c "+$((half + 1))" archive
} | "$PROGRAM" unpack -o saved/log

if [ ! -e was_written ]; then
  echo "unpack -o held its blocks in memory while it waited for more"
  exit 1
fi

cmp log saved/log
