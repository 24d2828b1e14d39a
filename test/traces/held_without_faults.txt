Ring, clockwise: 3 1 2
Faults: loss 0%, repeat 0%, crash 0%, seed 5
Counting: the announcement is left out

== Peterson: trace ==
decision t=0    node 3 starts phase 1 for candidate 3
message  t=0    node 3 sends cw#0 first(3, phase 1) to node 1
decision t=0    node 1 starts phase 1 for candidate 1
message  t=0    node 1 sends cw#0 first(1, phase 1) to node 2
decision t=0    node 2 starts phase 1 for candidate 2
message  t=0    node 2 sends cw#0 first(2, phase 1) to node 3
received t=1    node 3 gets cw#0 first(2, phase 1) from node 2
ack      t=1    node 3 sends the ack of cw#0 to node 2
message  t=1    node 3 sends cw#1 second(2, phase 1) to node 1
received t=3    node 1 gets cw#0 first(3, phase 1) from node 3
ack      t=3    node 1 sends the ack of cw#0 to node 3
message  t=3    node 1 sends cw#1 second(3, phase 1) to node 2
received t=3    node 2 gets cw#0 first(1, phase 1) from node 1
ack      t=3    node 2 sends the ack of cw#0 to node 1
message  t=3    node 2 sends cw#1 second(1, phase 1) to node 3
received t=3    node 1 gets cw#1 second(2, phase 1) from node 3
decision t=3    node 1 starts phase 2 for candidate 3
ack      t=3    node 1 sends the ack of cw#1 to node 3
message  t=3    node 1 sends cw#2 first(3, phase 2) to node 2
received t=5    node 2 gets cw#2 first(3, phase 2) from node 1, and holds it, as cw#1 hasn't come
ack      t=5    node 2 sends the ack of cw#2 to node 1
received t=6    node 2 gets cw#1 second(3, phase 1) from node 1
released t=6    node 2 takes up cw#2 first(3, phase 2) from node 1
decision t=6    node 2 rejects the lower candidate 1 in phase 1, as 3 is next to it
ack      t=6    node 2 sends the ack of cw#1 to node 1
message  t=6    node 2 sends cw#2 first(3, phase 2) to node 3
received t=6    node 3 gets cw#1 second(1, phase 1) from node 2
decision t=6    node 3 rejects the lower candidate 2 in phase 1, as 3 is next to it
ack      t=6    node 3 sends the ack of cw#1 to node 2
received t=8    node 3 gets cw#2 first(3, phase 2) from node 2
ack      t=8    node 3 sends the ack of cw#2 to node 2
message  t=8    node 3 sends cw#2 first(3, phase 2) to node 1
received t=10   node 1 gets cw#2 first(3, phase 2) from node 3
decision t=10   node 1 sees 3 come all the way around, and announces that 3 is the leader
ack      t=10   node 1 sends the ack of cw#2 to node 3
announce t=10   node 1 sends cw#3 announcement(3) to node 2
received t=12   node 2 gets cw#3 announcement(3) from node 1
decision t=12   node 2 learns that 3 is the leader
ack      t=12   node 2 sends the ack of cw#3 to node 1
announce t=12   node 2 sends cw#3 announcement(3) to node 3
received t=14   node 3 gets cw#3 announcement(3) from node 2
decision t=14   node 3 learns that 3 is the leader
ack      t=14   node 3 sends the ack of cw#3 to node 2
announce t=14   node 3 sends cw#3 announcement(3) to node 1
received t=17   node 1 gets cw#3 announcement(3) from node 3
ack      t=17   node 1 sends the ack of cw#3 to node 3

== Costs ==
          leader  messages  retries  acks  lost  repeated  ignored  crashes
Peterson       3         9        0    12     0         0        0        0
