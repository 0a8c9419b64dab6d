#!/bin/sh
# Runs the example in README.md as it's shown, and compares what it prints.
set -eu
. "$(dirname "$0")/helpers.sh"

sed -n '/^## Running it/,/^## Jobs/s/^    //p' "$(dirname "$0")/../README.md" > example
report='^\(permits\|set aside\|recall\) '
grep -v "$report" example > commands

mkdir programs empty
ln -s "$PROGRAM" programs/consent
PATH=$PWD/programs:$PATH

# The trap stops the daemon if a command fails first.
(cd empty && timeout 60 sh -ec 'trap "kill \$! 2> /dev/null || true; wait" EXIT; . ../commands') > printed

# Times and users differ, and README.md lines its columns up with spaces.
plain() { sed 's/[[:space:]]\+/ /g; s/ [^ ]* user [0-9]*$//'; }
grep "$report" example | plain > expected
test -s expected
plain < printed | grep -Fxf expected | cmp - expected || fail "it printed: $(cat printed)"
