#!/bin/sh
# Runs fifty megabytes from the farm through the built program, and then several full blocks of
# each kind of input that's hard on it.
set -eu

round_trip() {
  timeout 60 "$PROGRAM" pack log -o archive
  timeout 60 "$PROGRAM" unpack archive | cmp - log
}

size_of() { wc -c < "$1"; }

"$PROGRAM" simulate --size 50000000 -o log
round_trip
test "$(size_of archive)" -lt 2900000
"$PROGRAM" report archive | grep -q '^50,000,000 bytes of log in'

# The archive is the same from a pipe on one core, and comes back through a file too.
cat log | STET_CORES=1 "$PROGRAM" pack | cmp - archive
"$PROGRAM" unpack archive -o restored
cmp log restored

# An archive is as good as noise, so it's stored, and grows only by its headers.
head -c 2000000 archive > log
round_trip
test "$(size_of archive)" -eq 2000045

head -c 9000000 /dev/zero > log
round_trip

head -c 9000000 /dev/zero | tr '\000' '\n' > log
round_trip

# These have thousands of templates, with as many slots as a line can have.
awk 'BEGIN {
  srand(1)
  for (shape = 0; shape < 9000; shape++) {
    for (i = 0; i < 70; i++) gap[i] = substr(" ,;:", 1 + int(rand() * 4), 1)
    for (line = 0; line < 7; line++) {
      for (i = 0; i < 70; i++) printf "%d%s", rand() * 10, gap[i]
      print ""
    }
  }
}' > log
round_trip

# Nearly every one of these lines is new.
awk 'BEGIN { for (i = 0; i < 1200000; i++) print i }' | tr 0-9 a-j > log
round_trip

# These go in bulk, but with values that its quick loops leave: negative, long, or on another day.
awk 'BEGIN {
  srand(1)
  for (i = 0; i < 100000; i++) {
    printf "2027-01-%02d 18:00:00.%09d render-node-%d", 1 + rand() * 28, rand() * 1e9, rand() * 300
    printf " at %.2f of %.0f\n", rand() * 200 - 100, rand() * 1e12
  }
}' > log
round_trip
