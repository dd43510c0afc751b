#!/bin/sh
# A new output has to be as private as its input, however the two are reached. A simulated machine
# has no redirections.
set -eu
. "$(dirname "$0")/helpers.sh"
umask 022

# Takes a mode, and a command that has to give it to the file `new`.
check() {
  rm -rf new
  eval "$2"
  if [ "$(stat -c %a new)" != "$1" ]; then
    echo "$2 gave mode $(stat -c %a new), and not $1"
    exit 1
  fi
}

farmlog simulate --size 1000 -o pack.in
farmlog pack pack.in -o unpack.in
ln -s new to_new
mkfifo -m 600 pipe

for command in pack unpack; do
  cp "$command.in" input
  chmod 640 input
  ln -sf input to_input
  check 640 "farmlog $command input -o new"
  check 640 "farmlog $command to_input -o new"
  check 640 "farmlog $command input -o to_new"
  check 640 "farmlog $command -o new < input"
  check 640 "farmlog $command -o new <> input"
  check 640 "farmlog $command /dev/stdin -o new < input"
  check 600 "(umask 077; farmlog $command input -o new)"

  # A pipe's own mode says nothing about what's in it.
  check 644 "cat input | farmlog $command -o new"
  check 644 "cat input > pipe & farmlog $command pipe -o new"

  # A script has read the first line itself.
  { echo heading; cat input; } > headed
  chmod 600 headed
  check 600 "{ read -r _; farmlog $command -o new; } < headed"
  farmlog "$command" input | cmp - new
done

# A restored folder is as private as its archive, and can be searched by whoever may read it.
mkdir logs
cp pack.in logs
chmod 750 logs
check 640 "farmlog pack logs -o new"
mv new logs.in
check 750 "farmlog unpack -o new < logs.in"
check 640 "farmlog unpack logs.in -o whole; mv whole/pack.in new; rmdir whole"
check 755 "cat logs.in | farmlog unpack -o new"
check 755 "(umask 033; cat logs.in | farmlog unpack -o new)"

# A folder can give its own group to new files. Only root can be sure of having a second group.
if [ "$(id -u)" = 0 ]; then
  chmod 640 pack.in
  mkdir team
  chgrp 7 team
  chmod g+s team
  check 600 "farmlog pack pack.in -o team/new; mv team/new new"
  check 2700 "farmlog unpack logs.in -o team/new; mv team/new new"
  chgrp 7 pack.in logs.in
  check 2750 "farmlog unpack logs.in -o team/new; mv team/new new"
  check 700 "farmlog unpack logs.in -o new"
  check 640 "farmlog pack pack.in -o team/new; mv team/new new"
  check 600 "farmlog pack -o new < pack.in"
fi

# A drop folder may be written but not listed. Root has to give up its right to list it anyway.
if [ "$(id -u)" = 0 ]; then
  farmlog() { setpriv --bounding-set -dac_override,-dac_read_search "$PROGRAM" "$@"; }
fi

if farmlog simulate --size 0; then
  mkdir -m 300 drop
  trap 'chmod 700 drop' EXIT
  farmlog unpack logs.in -o drop/back
  cmp pack.in drop/back/pack.in
fi
