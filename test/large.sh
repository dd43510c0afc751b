#!/bin/sh
# Runs fifty megabytes from the farm through the built program, and then several full blocks of
# each kind of input that's hard on it.
set -eu

round_trip() {
  timeout 60 "$PROGRAM" pack log -o archive
  timeout 60 "$PROGRAM" unpack archive | cmp - log
}

size_of() { wc -c < "$1"; }

"$PROGRAM" simulate --size 50000000 -o log
round_trip
test "$(size_of archive)" -lt 2900000
"$PROGRAM" report archive | grep -q '^50,000,000 bytes of log in'

# An archive is as good as noise, so it's stored, and grows only by its headers.
head -c 2000000 archive > log
round_trip
test "$(size_of archive)" -eq 2000045

head -c 9000000 /dev/zero > log
round_trip

head -c 9000000 /dev/zero | tr '\000' '\n' > log
round_trip

# These have thousands of templates, with as many slots as a line can have.
awk 'BEGIN {
  srand(1)
  for (shape = 0; shape < 9000; shape++) {
    for (i = 0; i < 70; i++) gap[i] = substr(" ,;:", 1 + int(rand() * 4), 1)
    for (line = 0; line < 7; line++) {
      for (i = 0; i < 70; i++) printf "%d%s", rand() * 10, gap[i]
      print ""
    }
  }
}' > log
round_trip

# Nearly every one of these lines is new.
awk 'BEGIN { for (i = 0; i < 1200000; i++) print i }' | tr 0-9 a-j > log
round_trip
