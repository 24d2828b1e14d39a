#!/bin/sh
# Runs the built program on rings that are far larger than a classroom's.
set -eu

# Prints each algorithm's leader and message total, from the table at the end of a report.
leaders_and_messages() { tail -n 3 | awk '{ printf "%s %s, ", $2, $3 }'; }

# This is Chang-Roberts's worst case: n(n + 1) / 2 messages, and n for the announcement.
"$PROGRAM" $(seq 1000 -1 1) --brief > falling
test "$(leaders_and_messages < falling)" = '1000 501500, 1000 10088, 1000 4000, '
"$PROGRAM" $(seq 1000 -1 1) --brief --textbook > textbook
test "$(leaders_and_messages < textbook)" = '1000 500500, 1000 9088, 1000 3000, '

# Heavy faults change none of the drawings or explanations, and the trace still has every message.
ring=$(seq 1 300 | awk '{ print $1 * 113 % 307 }')
"$PROGRAM" $ring --loss 0 --repeat 0 --crash 0 > calm
"$PROGRAM" $ring --loss 50 --repeat 50 --crash 30 --trace > stormy
test "$(grep -c ' is out: ' calm)" = $((3 * 299))
test "$(grep '^  .*[:>]' calm)" = "$(grep '^  .*[:>]' stormy)"
test "$(leaders_and_messages < calm)" = "$(leaders_and_messages < stormy)"
test "$(grep -c '^message ' stormy)" = "$(tail -n 3 stormy | awk '{ sum += $3 } END { print sum }')"

# The highest loss, with 28 million retries in all.
"$PROGRAM" $(seq 64 -1 1) --brief --loss 99 | tail -n 4 > lossy
diff - lossy <<'END'
                     leader  messages   retries    acks      lost  repeated  ignored  crashes
Chang-Roberts            64      2144  20053606  216544  20069271     20293   215925     4567
Hirschberg-Sinclair      64       632   6016503   65371   6021521      6118    65166     1333
Peterson                 64       256   2364332   25902   2366367      2434    25822      527
END

# A count in a sentence has commas. A node's number doesn't, and nor does a figure in a table.
"$PROGRAM" $(seq 1000) -a peterson > thousand
test "$(grep '^Leader: ' thousand)" = 'Leader: node 1000, known to 1,000 of 1,000 nodes'
grep -q '^Total: 4,000 messages' thousand
grep -q '^Peterson  *1000  *4000 ' thousand
