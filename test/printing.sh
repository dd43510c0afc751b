#!/bin/sh
# No command may print onto the file that it's reading. A simulated machine has no redirections.
set -eu
. "$(dirname "$0")/helpers.sh"

mkdir night
farmlog simulate --size 1000 -o q.log
farmlog pack q.log -o x.flog
cp q.log night
: > night/x.flog

check_refused input x.flog "farmlog search INFO x.flog >> x.flog"
check_refused input q.log "farmlog pack q.log >> q.log"
check_refused inside night/x.flog "farmlog pack night > night/x.flog"

# The rest tries each command with each way of reaching the file. They'd all accept this one.
farmlog pack night -o original
cp original input
ln -s input symbolic
ln input hard

# Takes an exit code, a file, and a command whose messages go to that file too.
check_silent() {
  cp "$2" before
  code=0
  (eval "$3") > /dev/null || code=$?
  if [ "$code" != "$1" ] || ! cmp before "$2"; then
    echo "$3 exited with $code"
    exit 1
  fi
}

for command in pack unpack "unpack --only q.log" list "search INFO" report; do
  for from in input symbolic hard "< input" "<> input" "/dev/stdin < input"; do
    for to in ">> input" ">> symbolic" ">> hard" "1<> input"; do
      check_refused input input "farmlog $command $from $to"
      check_silent 2 input "farmlog $command $from $to 2>&1"
    done

    # It has nothing to say, so where its messages would go doesn't matter.
    check_silent 0 input "farmlog $command $from 2>> input"
  done

  check_refused input input "{ read -r _; farmlog $command; } < input >> input"
  check_refused input input "farmlog $command <> input >&0"

  # Another file, a pipe and a device are printed to as usual.
  farmlog $command input > printed
  farmlog $command input | cmp - printed
  farmlog $command input < printed >> printed
done

for to in "-o /dev/stdout >> input" "-o /dev/fd/3 3>> input"; do
  check_refused input input "farmlog pack input $to"
  check_refused input input "farmlog unpack --only q.log input $to"
done

# With `-o`, nothing is printed.
for command in pack unpack; do
  check_silent 0 input "farmlog $command input -o new.$command >> input 2>&1"
done

farmlog pack < /dev/null > /dev/null
farmlog simulate --size 9 < printed >> printed

# A message is no more welcome there, whatever it's about.
check_silent 2 q.log "farmlog unpack q.log 2>> q.log"
check_silent 2 input "farmlog unpack input --only absent 2>> input"
check_silent 2 input "farmlog unpack input -o night 2>> input"
check_silent 2 input "farmlog pack input -o /dev/stderr 2>> input"

mkdir night/shot
cp q.log night/shot/log
ln night/shot/log outside
for to in night/shot/log outside; do
  check_refused inside "$to" "farmlog pack night >> $to"
  check_refused inside "$to" "farmlog pack night -o /dev/stdout >> $to"
  check_silent 2 "$to" "farmlog pack night >> $to 2>&1"
  check_silent 0 "$to" "farmlog pack night -o new.pack >> $to 2>&1"
  ln -s nowhere night/skipped
  check_silent 2 "$to" "farmlog pack night -o unsaved 2>> $to"
  test ! -e unsaved
  rm night/skipped
done
