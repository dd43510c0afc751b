#!/bin/sh
# Checks that peak memory doesn't grow with the log. Run it by hand, with GNU time installed:
#
#   PROGRAM=$PWD/farmlog slow/memory.sh
#
# The peak creeps up as freed memory is scattered, so a log that's twenty times as long may take
# half as much again. A leak of 1% of the log would be over that.
set -eu
export STET_CORES=4
folder=$(mktemp -d)
trap 'rm -r "$folder"' EXIT
cd "$folder"

copies() { for _ in $(seq "$2"); do cat "$1"; done; }

measure() {
  peak=$1
  shift
  env time -f %M -o "$peak" "$PROGRAM" "$@"
}

# Takes a log of 50 MB, and pipes in 500 MB and then 10 GB of it.
check() {
  for count in 10 200; do
    copies "$1" $count | measure pack.$count pack > archive
    test "$(measure unpack.$count unpack archive | cksum)" = "$(copies "$1" $count | cksum)"
    measure report.$count report archive > /dev/null
    measure search.$count search ERROR archive > /dev/null
  done

  compare "$1" pack unpack report search
}

compare() {
  name=$1
  shift
  for command in "$@"; do
    short=$(cat $command.10) long=$(cat $command.200)
    echo "$name, $command: $((short / 1000)) MB, and then $((long / 1000)) MB"
    test "$long" -le $((short * 3 / 2))
  done
}

"$PROGRAM" simulate -o farm
check farm

# A folder of two logs, one of which is 500 MB and then 10 GB.
mkdir night
cp farm night/small
for count in 10 200; do
  copies farm $count > night/large
  measure pack.$count pack night -o archive
  measure list.$count list archive > /dev/null
  measure restore.$count unpack archive -o back
  cmp night/large back/large
  rm -r night/large back
done

compare folder pack list restore

# A log that's all one line, with the text at its very end. It comes from a pipe.
yes '50% done' | tr '\n' '\r' | head -c 50000000 > bar
for count in 10 200; do
  { copies bar $count; echo ERROR; } | "$PROGRAM" pack > archive
  expected=$({ printf 1:; copies bar $count; echo ERROR; } | cksum)
  test "$(cat archive | measure search.$count search ERROR | cksum)" = "$expected"
done

compare "one line" search

# This is in the style of Blender's Cycles, and its blocks are packed twice.
awk 'BEGIN {
  for (i = 0; i < 500000; i++) {
    sample = i % 1024
    noise = (noise * 75 + 74) % 65537
    time = sample == 0 ? 0 : time + 0.04 + 0.01 * (noise % 4 == 0)
    printf "Fra:%d Mem:%.2fM (Peak 1200.50M)", 1 + i / 1024, 900 + int(i / 300) % 70 * 1.37
    printf " | Time:00:%05.2f | Remaining:00:%05.2f", time, 55 - time
    printf " | Scene, ViewLayer | Sample %d/1024\n", sample + 1
  }
}' | head -c 50000000 > cycles
check cycles
