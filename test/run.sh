#!/bin/sh
# Tries the built program, $PROGRAM, on the examples.
set -eu
examples=$(dirname "$0")/../examples

code=0
"$PROGRAM" review "$examples/playbook.json" "$examples/deal.json" > report || code=$?
test "$code" = 1
grep -qx 'Verdict: negotiate' report
