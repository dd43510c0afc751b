#!/bin/sh
# `-o` mustn't replace the file that's being read, however either is reached. A simulated machine
# has no redirections.
set -eu
. "$(dirname "$0")/helpers.sh"

# Both commands would accept this as their input.
farmlog simulate --size 1000 | farmlog pack -o original
mkdir files
cp original files/night
ln -s night files/symbolic
ln files/night files/hard
ls -Ali files > listing

# Runs a command in that folder, where nothing may change.
check_kept() {
  check_refused '^farmlog: the output would replace the input$' files/night "cd files; $1"
  ls -Ali files | cmp - listing
}

for command in pack unpack; do
  for from in night symbolic hard; do
    for to in night ../files/night symbolic hard; do
      check_kept "farmlog $command $from -o $to"
      check_kept "farmlog $command -o $to < $from"
      check_kept "farmlog $command -o $to <> $from"
      check_kept "farmlog $command /dev/stdin -o $to < $from"
      check_kept "{ read -r _; farmlog $command -o $to; } < $from"
    done
  done
done

# A device that's named as the input is refused too.
check_kept "farmlog pack /dev/null -o /dev/null"

# Another file may be replaced, and so may the source of a pipe. A device is never replaced.
cp original copy
farmlog pack -o copy < original
cat copy | farmlog unpack -o copy
cmp original copy
farmlog pack -o /dev/null < /dev/null

# Standard input is nothing to a command that doesn't read it.
farmlog pack original -o copy < copy
farmlog simulate --size 9 -o copy < copy
