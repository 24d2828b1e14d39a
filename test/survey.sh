#!/bin/sh
# Runs the built program on surveys that are too large for the other tests.
set -eu

"$PROGRAM" --help | grep -q 'elect --survey [0-9]'

# The largest size.
"$PROGRAM" --survey 1000 --samples 0 --brief > largest
diff - largest <<'END'
Survey of messages, sizes: 1000
Faults: loss 10%, repeat 10%, crash 2%, seed 1

== Size 1000: 3 fixed rings, 0 shuffled ==
                     fewest  mean    most  cheapest on  mean retries
Chang-Roberts          2999     -  501500            -             -
Hirschberg-Sinclair   10088     -   33192            -             -
Peterson               4000     -   20000            -             -
END

# On every ring of eight, and with the most samples, heavy faults change only the retries.
without_retries() { sed -E '2d; s/\+[0-9]+//g; s/ +[0-9]+\.[0-9]$//' "$1"; }
"$PROGRAM" --survey 8 9 --samples 10000 --list --loss 0 --repeat 0 --crash 0 > calm
"$PROGRAM" --survey 8 9 --samples 10000 --list --loss 30 --repeat 30 --crash 20 > stormy
test "$(grep -c '^ring ' stormy)" = $((5040 + 3 + 10000))
test "$(without_retries calm)" = "$(without_retries stormy)"

# A plain run of a listed ring reports the listed costs.
grep '^ring ' stormy | awk 'NR % 500 == 1' | while IFS=: read -r ring listed; do
  "$PROGRAM" ${ring#ring } --brief --loss 30 --repeat 30 --crash 20 > plain
  test "$(tail -n 3 plain | awk '{ printf " %s+%s", $3, $4 }')" = "$listed"
done

# --textbook takes each listed ring's size off its totals, and changes no retry and no named ring.
"$PROGRAM" --survey 8 9 --samples 10000 --list --loss 30 --repeat 30 --crash 20 --textbook > textbook
grep '^ring ' stormy | awk '{
  for (at = NF - 2; at <= NF; at++) { split($at, cost, "+"); $at = cost[1] - (NF - 4) "+" cost[2] }
  print
}' > lowered
grep '^ring ' textbook | diff lowered -
test "$(grep -E ' (fewest|most): ' textbook)" = "$(grep -E ' (fewest|most): ' stormy)"
