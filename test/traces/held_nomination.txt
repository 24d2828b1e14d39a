Ring, clockwise: 3 7 1 8 2
Faults: loss 10%, repeat 10%, crash 2%, seed 1

== Chang-Roberts: trace ==
decision t=0    node 3 starts phase 1 for candidate 3
message  t=0    node 3 sends cw#0 nomination(3) to node 7
decision t=0    node 7 starts phase 1 for candidate 7
message  t=0    node 7 sends cw#0 nomination(7) to node 1 [repeated]
decision t=0    node 1 starts phase 1 for candidate 1
message  t=0    node 1 sends cw#0 nomination(1) to node 8
decision t=0    node 8 starts phase 1 for candidate 8
message  t=0    node 8 sends cw#0 nomination(8) to node 2
decision t=0    node 2 starts phase 1 for candidate 2
message  t=0    node 2 sends cw#0 nomination(2) to node 3 [lost]
received t=1    node 2 gets cw#0 nomination(8) from node 8
ack      t=1    node 2 sends the ack of cw#0 to node 8
message  t=1    node 2 sends cw#1 nomination(8) to node 3
received t=2    node 7 gets cw#0 nomination(3) from node 3
decision t=2    node 7 stops the lower candidate 3 going clockwise in phase 1
ack      t=2    node 7 sends the ack of cw#0 to node 3
received t=2    node 1 gets cw#0 nomination(7) from node 7
ack      t=2    node 1 sends the ack of cw#0 to node 7
message  t=2    node 1 sends cw#1 nomination(7) to node 8
crash    t=2    node 1 crashes after saving and sending
received t=2    node 3 gets cw#1 nomination(8) from node 2, and holds it, as cw#0 hasn't come
ack      t=2    node 3 sends the ack of cw#1 to node 2 [lost]
received t=3    node 8 gets cw#0 nomination(1) from node 1
decision t=3    node 8 stops the lower candidate 1 going clockwise in phase 1
crash    t=3    node 8 crashes after saving, but before sending
missed   t=3    node 8 misses the ack of cw#0 from node 2
missed   t=5    node 8 misses cw#1 nomination(7) from node 1
retry    t=7    node 2 resends cw#0 nomination(2) to node 3
retry    t=8    node 2 resends cw#1 nomination(8) to node 3
restart  t=10   node 1 restarts from what it saved
retry    t=10   node 1 resends cw#0 nomination(1) to node 8
retry    t=10   node 1 resends cw#1 nomination(7) to node 8
received t=10   node 3 gets cw#0 nomination(2) from node 2
released t=10   node 3 takes up cw#1 nomination(8) from node 2
decision t=10   node 3 stops the lower candidate 2 going clockwise in phase 1
ack      t=10   node 3 sends the ack of cw#0 to node 2
message  t=10   node 3 sends cw#1 nomination(8) to node 7
ignored  t=10   node 3 already has cw#1 nomination(8) from node 2
ack      t=10   node 3 sends the ack of cw#1 to node 2
missed   t=11   node 8 misses cw#1 nomination(7) from node 1
received t=12   node 7 gets cw#1 nomination(8) from node 3
ack      t=12   node 7 sends the ack of cw#1 to node 3
message  t=12   node 7 sends cw#1 nomination(8) to node 1 [repeated]
missed   t=13   node 8 misses cw#0 nomination(1) from node 1
received t=15   node 1 gets cw#1 nomination(8) from node 7
ack      t=15   node 1 sends the ack of cw#1 to node 7 [repeated]
message  t=15   node 1 sends cw#2 nomination(8) to node 8
restart  t=16   node 8 restarts from what it saved
retry    t=16   node 8 resends cw#0 nomination(8) to node 2
retry    t=17   node 1 resends cw#0 nomination(1) to node 8
retry    t=17   node 1 resends cw#1 nomination(7) to node 8
received t=17   node 8 gets cw#2 nomination(8) from node 1, and holds it, as cw#1 hasn't come
ack      t=17   node 8 sends the ack of cw#2 to node 1
ignored  t=17   node 2 already has cw#0 nomination(8) from node 8
ack      t=17   node 2 sends the ack of cw#0 to node 8
received t=19   node 8 gets cw#1 nomination(7) from node 1
released t=19   node 8 takes up cw#2 nomination(8) from node 1
decision t=19   node 8 stops the lower candidate 7 going clockwise in phase 1
decision t=19   node 8 sees 8 come all the way around, and announces that 8 is the leader
ack      t=19   node 8 sends the ack of cw#1 to node 1
message  t=19   node 8 sends cw#1 announcement(8) to node 2
ignored  t=20   node 8 already has cw#0 nomination(1) from node 1
ack      t=20   node 8 sends the ack of cw#0 to node 1
ignored  t=21   node 1 already has cw#1 nomination(8) from node 7
ack      t=21   node 1 sends the ack of cw#1 to node 7 [lost]
received t=22   node 2 gets cw#1 announcement(8) from node 8
decision t=22   node 2 learns that 8 is the leader
ack      t=22   node 2 sends the ack of cw#1 to node 8
message  t=22   node 2 sends cw#2 announcement(8) to node 3 [repeated]
received t=24   node 3 gets cw#2 announcement(8) from node 2
decision t=24   node 3 learns that 8 is the leader
ack      t=24   node 3 sends the ack of cw#2 to node 2
message  t=24   node 3 sends cw#2 announcement(8) to node 7 [repeated]
ignored  t=25   node 3 already has cw#2 announcement(8) from node 2
ack      t=25   node 3 sends the ack of cw#2 to node 2 [lost]
received t=26   node 7 gets cw#2 announcement(8) from node 3
decision t=26   node 7 learns that 8 is the leader
ack      t=26   node 7 sends the ack of cw#2 to node 3
message  t=26   node 7 sends cw#2 announcement(8) to node 1
ignored  t=27   node 1 already has cw#0 nomination(7) from node 7
ack      t=27   node 1 sends the ack of cw#0 to node 7
received t=27   node 1 gets cw#2 announcement(8) from node 7
decision t=27   node 1 learns that 8 is the leader
ack      t=27   node 1 sends the ack of cw#2 to node 7
message  t=27   node 1 sends cw#3 announcement(8) to node 8
received t=30   node 8 gets cw#3 announcement(8) from node 1
ack      t=30   node 8 sends the ack of cw#3 to node 1
ignored  t=47   node 7 already has cw#2 announcement(8) from node 3
ack      t=47   node 7 sends the ack of cw#2 to node 3

== Costs ==
               leader  messages  retries  acks  lost  repeated  ignored  crashes
Chang-Roberts       8        15        7    21     4         5        7        2
