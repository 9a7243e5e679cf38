#!/bin/sh
# Runs the built program, $PROGRAM, on the files in example/.
set -eu
example=$(dirname "$0")/../example

# README.md leads with this run, and shows all that it prints, from `To:` to the next paragraph.
"$PROGRAM" preview --signals "$example/signals.txt" --fleet "$example/fleet.txt" \
  "$example/truck-12.log" > out 2>&1
sed -n '/^    To: /,/^[^ ]/p' "$example/../README.md" | sed '$d; s/^    //' | diff - out

"$PROGRAM" decode --signals "$example/signals.txt" "$example/truck-12.log" > out
grep -qx '2027-01-05T08:00:25.000Z battery_current -102.5 A' out
[ "$(wc -l < out)" -eq 10 ]

"$PROGRAM" --help | grep -q usage
