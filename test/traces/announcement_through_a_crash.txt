Ring, clockwise: 2 7
Faults: loss 10%, repeat 10%, crash 20%, seed 27
Counting: the announcement is left out

In the drawings, clockwise is to the right, and the two ends of a row are joined.
  o  the candidate starts here    +  it reaches this node    .  it doesn't
  x  it's eliminated here         @  this node carries it into the next phase

== Peterson ==
Each candidate goes clockwise to the next two active nodes. So each of those sees three
candidates in a row, counting the one it carried, and keeps the middle one if it's highest.

Phase 1: 2 candidates, 4 messages
       2   7
  2  ->o-->x--  2 messages
  7  ->@-->o--  2 messages

  2 is out: it's lower than 7 (the only other candidate), so node 7 drops it and only relays.
  7 goes on: no candidate beside it is higher, so node 2 takes it over.

Phase 2: 1 candidate, 2 messages
       2   7
  7  ->o-->+--  2 messages

  7 wins: it goes all the way around.

Announcement: 2 messages, not counted
Leader: node 7, known to 2 of 2 nodes
Total: 6 messages, plus 4 retries

== Peterson: trace ==
decision t=0    node 2 starts phase 1 for candidate 2
message  t=0    node 2 sends cw#0 first(2, phase 1) to node 7
decision t=0    node 7 starts phase 1 for candidate 7
message  t=0    node 7 sends cw#0 first(7, phase 1) to node 2
received t=2    node 2 gets cw#0 first(7, phase 1) from node 7
ack      t=2    node 2 sends the ack of cw#0 to node 7 [lost]
message  t=2    node 2 sends cw#1 second(7, phase 1) to node 7
received t=3    node 7 gets cw#0 first(2, phase 1) from node 2
ack      t=3    node 7 sends the ack of cw#0 to node 2
message  t=3    node 7 sends cw#1 second(2, phase 1) to node 2
received t=3    node 7 gets cw#1 second(7, phase 1) from node 2
decision t=3    node 7 rejects the lower candidate 2 in phase 1, as 7 is next to it
ack      t=3    node 7 sends the ack of cw#1 to node 2
received t=4    node 2 gets cw#1 second(2, phase 1) from node 7
decision t=4    node 2 starts phase 2 for candidate 7
ack      t=4    node 2 sends the ack of cw#1 to node 7
message  t=4    node 2 sends cw#2 first(7, phase 2) to node 7
retry    t=7    node 7 resends cw#0 first(7, phase 1) to node 2 [lost]
received t=7    node 7 gets cw#2 first(7, phase 2) from node 2
ack      t=7    node 7 sends the ack of cw#2 to node 2
message  t=7    node 7 sends cw#2 first(7, phase 2) to node 2
received t=8    node 2 gets cw#2 first(7, phase 2) from node 7
decision t=8    node 2 sees 7 come all the way around, and announces that 7 is the leader
announce t=8    node 2 sends cw#3 announcement(7) to node 7 [held up by the crash]
crash    t=8    node 2 crashes after saving, but before sending
restart  t=12   node 2 restarts from what it saved
retry    t=12   node 2 resends cw#3 announcement(7) to node 7
retry    t=14   node 7 resends cw#0 first(7, phase 1) to node 2
retry    t=14   node 7 resends cw#2 first(7, phase 2) to node 2
received t=15   node 7 gets cw#3 announcement(7) from node 2
decision t=15   node 7 learns that 7 is the leader
ack      t=15   node 7 sends the ack of cw#3 to node 2
announce t=15   node 7 sends cw#3 announcement(7) to node 2
ignored  t=15   node 2 already has cw#0 first(7, phase 1) from node 7
ack      t=15   node 2 sends the ack of cw#0 to node 7
ignored  t=16   node 2 already has cw#2 first(7, phase 2) from node 7
ack      t=16   node 2 sends the ack of cw#2 to node 7
received t=18   node 2 gets cw#3 announcement(7) from node 7
ack      t=18   node 2 sends the ack of cw#3 to node 7

== Costs ==
          leader  messages  retries  acks  lost  repeated  ignored  crashes
Peterson       7         6        4     9     2         0        2        1
