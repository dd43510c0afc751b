#!/bin/sh
# `-o` mustn't replace the file that's being read, however either is reached. A simulated machine
# has no redirections.
set -eu

farmlog() { "$PROGRAM" "$@"; }

# Both commands would accept this as their input.
farmlog simulate --size 1000 | farmlog pack -o original
mkdir files
cp original files/night
ln -s night files/symbolic
ln files/night files/hard
ls -Ali files > listing

check_refused() {
  code=0
  (cd files; eval "$1") 2> error || code=$?
  if [ "$code" != 2 ] || ! grep -qx 'farmlog: the output would replace the input' error; then
    echo "$1 wasn't refused, and exited with $code"
    exit 1
  fi

  cmp original files/night
  ls -Ali files | cmp - listing
}

for command in pack unpack; do
  for from in night symbolic hard; do
    for to in night ../files/night symbolic hard; do
      check_refused "farmlog $command $from -o $to"
      check_refused "farmlog $command -o $to < $from"
      check_refused "farmlog $command -o $to <> $from"
      check_refused "farmlog $command /dev/stdin -o $to < $from"
      check_refused "{ read -r _; farmlog $command -o $to; } < $from"
    done
  done
done

# A device that's named as the input is refused too.
check_refused "farmlog pack /dev/null -o /dev/null"

# Another file may be replaced, and so may the source of a pipe. A device is never replaced.
cp original copy
farmlog pack -o copy < original
cat copy | farmlog unpack -o copy
cmp original copy
farmlog pack -o /dev/null < /dev/null

# Standard input is nothing to a command that doesn't read it.
farmlog pack original -o copy < copy
farmlog simulate --size 9 -o copy < copy
