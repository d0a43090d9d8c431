#!/bin/sh
# Tries the built program, $PROGRAM, on the examples.
set -eu
examples=$(dirname "$0")/../examples

code=0
"$PROGRAM" review "$examples/playbook.json" "$examples/deal.json" > report || code=$?
test "$code" = 1
grep -qx 'Verdict: negotiate' report

"$PROGRAM" counter "$examples/playbook.json" "$examples/deal.json" > proposed.json
"$PROGRAM" review "$examples/playbook.json" proposed.json > report
grep -qx 'Verdict: sign' report

# A deal that couldn't be written out mustn't pass for one that can be signed.
if [ -w /dev/full ]; then
  code=0
  "$PROGRAM" counter "$examples/playbook.json" "$examples/deal.json" > /dev/full 2> error || code=$?
  test "$code" = 2
  grep -q 'the output is incomplete' error
fi
