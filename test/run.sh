#!/bin/sh
# Tries the built program, $PROGRAM, on the examples.
set -eu
examples=$(dirname "$0")/../examples

code=0
"$PROGRAM" review "$examples/playbook.json" "$examples/deal.json" > report || code=$?
test "$code" = 1
grep -qx 'Verdict: negotiate' report

# README.md shows that whole report.
sed -n '/^```report$/,/^```$/p' "$examples/../README.md" | sed '1d;$d' | diff - report

"$PROGRAM" counter "$examples/playbook.json" "$examples/deal.json" > proposed.json
"$PROGRAM" review "$examples/playbook.json" proposed.json > report
grep -qx 'Verdict: sign' report

# README.md's second round, and its deadlock.
"$PROGRAM" counter "$examples/playbook.json" "$examples/deal.json" --stance "$examples/stance.json" > proposed.json
"$PROGRAM" review "$examples/playbook.json" proposed.json > report
grep -qx '    Counterproposal: USD 1,000,000.00' report

sed 's/"firm",/"firm", "termination_notice": "firm",/' "$examples/stance.json" > firmer.json
code=0
"$PROGRAM" review "$examples/playbook.json" "$examples/deal.json" --stance firmer.json > report || code=$?
test "$code" = 3
grep -qx '  termination_notice: the other side would have to move' report
tail -n 4 report > ending
diff - ending <<END
If they moved:
  data_breach_cap: USD 1,000,000.00
  breach_notice: 48 hours
  termination_notice: 30 days
END

# README.md's round figures.
code=0
"$PROGRAM" review "$examples/playbook.json" "$examples/deal.json" --stance "$examples/stance.json" --round-to 300000 > report || code=$?
test "$code" = 1
grep -qx '  data_breach_cap: USD 1,200,000.00' report

# A deal that couldn't be written out mustn't pass for one that can be signed.
if [ -w /dev/full ]; then
  code=0
  "$PROGRAM" counter "$examples/playbook.json" "$examples/deal.json" > /dev/full 2> error || code=$?
  test "$code" = 2
  grep -q 'the output is incomplete' error
fi
