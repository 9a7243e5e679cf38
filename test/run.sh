#!/bin/sh
# Runs the built program, $PROGRAM, on the files in example/.
set -eu
example=$(dirname "$0")/../example

"$PROGRAM" decode --signals "$example/signals.txt" "$example/truck-12.log" > out
grep -qx '2027-01-05T08:00:25.000Z battery_current -102.5 A' out
[ "$(wc -l < out)" -eq 10 ]

"$PROGRAM" --help | grep -q usage
