#!/bin/sh
# No command may print onto the file that it's reading. A simulated machine has no redirections.
set -eu

farmlog() { "$PROGRAM" "$@"; }

# Takes a word that the refusal has to say, a file that mustn't change, and a command.
check_refused() {
  cp "$2" before
  code=0
  (eval "$3") 2> error || code=$?
  if [ "$code" != 2 ] || ! grep -q "$1" error || ! cmp before "$2"; then
    echo "$3 wasn't refused, and exited with $code"
    exit 1
  fi
}

mkdir night
farmlog simulate --size 1000 -o q.log
farmlog pack q.log -o x.flog
cp q.log night
: > night/x.flog

check_refused input x.flog "farmlog search INFO x.flog >> x.flog"
check_refused input q.log "farmlog pack q.log >> q.log"
check_refused inside night/x.flog "farmlog pack night > night/x.flog"
