# What the shell scripts share. This has no #! line, so it isn't run as a test.

farmlog() { "$PROGRAM" "$@"; }

# Takes a pattern that the refusal has to match, a file that mustn't change, and a command.
check_refused() {
  cp "$2" before
  code=0
  (eval "$3") 2> error || code=$?
  if [ "$code" != 2 ] || ! grep -q "$1" error || ! cmp before "$2"; then
    echo "$3 wasn't refused, and exited with $code"
    exit 1
  fi
}
