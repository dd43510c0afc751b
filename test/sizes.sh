#!/bin/sh
# Packs large logs that the first release did well on. Each archive may be at most 1.25 times that
# release's, plus 1,000 bytes.
set -eu

# Takes a name, the size of the first release's archive, and awk statements that print the log.
check() {
  awk "BEGIN { $3 }" > log
  "$PROGRAM" pack log -o archive
  "$PROGRAM" unpack archive | cmp - log
  size=$(wc -c < archive)
  if [ "$size" -gt $(($2 * 5 / 4 + 1000)) ]; then
    echo "$1: $size bytes, where the first release took $2"
    exit 1
  fi
}

check "a slow counter" 2665 '
  for (i = 0; i < 200000; i++) printf "frame %d bucket done\n", 1001 + int(i / 100)'
"$PROGRAM" report archive | grep -q ' 200,000 .* counters$'

check "a slow clock" 2657 '
  for (i = 0; i < 200000; i++) {
    printf "2027-01-05T18:%02d:%02d bucket done\n", int(i / 6000), int(i / 100) % 60
  }'

check "a start with no numbers" 18181 '
  for (i = 0; i < 150000; i++) printf "frame %d memory %s MB\n", i, i < 300 ? "n/a" : 1000 + int(i / 3)'

check "a start in another format" 917 '
  for (i = 0; i < 150000; i++) printf "frame %d took " (i < 300 ? "0" : "%.2f") " s\n", i, i / 50'

check "tasks joined end to end" 157373 '
  for (k = 0; k < 1000; k++) {
    for (j = 1; j <= 240; j++) printf "node%d sh%d bucket %d/240 done\n", 37 * k % 200, 7 * k % 300, j
  }'

check "a counter that holds still for long" 565 '
  for (i = 0; i < 160000; i++) printf "frame %d bucket done\n", 1001 + int(i / 10000)'

check "a start that's most of the log" 40049 '
  for (i = 0; i < 150000; i++) printf "frame %d took " (i < 120000 ? "0" : "%.2f") " s\n", i, i / 50'

check "a long start that keeps changing" 120153 '
  for (i = 0; i < 150000; i++) {
    printf "frame %d took " (i < 70000 ? "%d" : "%.2f") " s\n", i, i < 70000 ? i : i / 50
  }'

check "messages that change their order" 837 '
  split("is loading,has a bucket done,was saved to the disk", said, ",")
  for (i = 0; i < 150000; i++) {
    printf "frame %d %s\n", 1001 + int(i / 1000), said[1 + (i < 70000 ? i : 2 * i) % 3]
  }'

check "tasks that overlap" 138549 '
  for (i = 0; i < 240000; i++) {
    noise = (noise * 75 + 74) % 65537
    k = int(i / 1000) + noise % 4
    printf "node%d sh%d bucket %d/1000 done\n", 37 * k % 200, 7 * k % 300, i % 1000 + 1
  }'

check "tasks that overlap, with their timings" 465433 '
  for (i = 0; i < 200000; i++) {
    noise = (noise * 75 + 74) % 65537
    k = int(i / 1000) + noise % 4
    printf "node%d sh%d took %d ms\n", 37 * k % 200, 7 * k % 300, noise / 4
  }'

check "a start with a plain number where a pair comes later" 441 '
  for (i = 0; i < 73976; i++) {
    sample = i < 9000 ? i : i % 1024 "/1024"
    printf "the renderer is now at its sample %s of the frame\n", sample
  }'

check "a start with thousands of kinds of line" 83529 '
  for (i = 0; i < 66000; i++) {
    noise = (noise * 75 + 74) % 65537
    if (i > 0 && i <= 6000) {
      for (k = 0; k < 6; k++) printf "%c", 65 + (noise = (noise * 75 + 74) % 65537) % 26
      print ""
    } else if (i > 0 && i % 10 == 0) {
      printf "frame %d bucket %d of %d, ray %d of %d\n", i, 3 * i, 7 * i, 11 * i, 13 * i
    } else {
      printf "the renderer has finished one more of its buckets and it took %d ms\n", noise % 100
    }
  }'

check "ids that hold still from one message to the next" 65313 '
  split("job ,frame=,asset: ,lease #,tile @", label, ",")
  split("queued,was sent,is now loading,has got under way,is now very nearly done", said, ",")
  for (i = 0; i < 160000; i++) {
    if (i % 5 == 0) noise = (noise * 75 + 74) % 65537
    printf "%s%d %s\n", label[1 + int(i / 5) % 5], noise, said[1 + i % 5]
  }'

check "twenty tasks that overlap" 118109 '
  for (i = 0; i < 200000; i++) {
    noise = (noise * 75 + 74) % 65537
    printf "node%d bucket done\n", int(i / 200) + noise % 20
  }'

# Takes a line's number, the value that it has, and the size of the first release's archive.
check_stray() {
  check "$2 among small numbers, on line $1" "$3" '
    for (i = 0; i < 200000; i++) {
      noise = (noise * 75 + 74) % 65537
      printf "bucket took %s ms\n", i == '"$1"' ? "'"$2"'" : 10 + int(noise / 16385)
    }'
}

check_stray 0 1799172000000 50645
check_stray 0 3500000000 50641
check_stray 100000 1799172000000 50613
