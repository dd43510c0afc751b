#!/bin/sh
# Runs the example in README.md as it's shown, and compares what it prints with what's shown there.
set -eu

# Prints the block that's marked with this language.
block() { sed -n "/^\`\`\`$1\$/,/^\`\`\`\$/p" "$(dirname "$0")/../README.md" | grep -v '^```'; }

block sh > example
block text > expected
mkdir bin empty
ln -s "$PROGRAM" bin/farmlog
(PATH=$PWD/bin:$PATH; cd empty; sh -e ../example) > printed
cmp expected printed
