Ring, clockwise: 4 3 2 1
Faults: loss 20%, repeat 30%, crash 15%, seed 220

== Chang-Roberts: trace ==
crash    t=0    node 4 crashes before saving
decision t=0    node 3 starts phase 1 for candidate 3
message  t=0    node 3 sends cw#0 nomination(3) to node 2 [lost]
decision t=0    node 2 starts phase 1 for candidate 2
message  t=0    node 2 sends cw#0 nomination(2) to node 1
decision t=0    node 1 starts phase 1 for candidate 1
message  t=0    node 1 sends cw#0 nomination(1) to node 4
received t=1    node 1 gets cw#0 nomination(2) from node 2
ack      t=1    node 1 sends the ack of cw#0 to node 2
message  t=1    node 1 sends cw#1 nomination(2) to node 4 [lost]
missed   t=3    node 4 misses cw#0 nomination(1) from node 1
retry    t=7    node 3 resends cw#0 nomination(3) to node 2
retry    t=7    node 1 resends cw#0 nomination(1) to node 4 [lost]
retry    t=8    node 1 resends cw#1 nomination(2) to node 4 [repeated]
received t=10   node 2 gets cw#0 nomination(3) from node 3
ack      t=10   node 2 sends the ack of cw#0 to node 3
message  t=10   node 2 sends cw#1 nomination(3) to node 1
missed   t=11   node 4 misses cw#1 nomination(2) from node 1
received t=13   node 1 gets cw#1 nomination(3) from node 2
ack      t=13   node 1 sends the ack of cw#1 to node 2 [repeated]
message  t=13   node 1 sends cw#2 nomination(3) to node 4 [lost]
retry    t=14   node 1 resends cw#0 nomination(1) to node 4
retry    t=15   node 1 resends cw#1 nomination(2) to node 4 [lost]
missed   t=15   node 4 misses cw#0 nomination(1) from node 1
restart  t=17   node 4 restarts from what it saved
decision t=17   node 4 starts phase 1 for candidate 4
message  t=17   node 4 sends cw#0 nomination(4) to node 3
retry    t=20   node 1 resends cw#2 nomination(3) to node 4
received t=20   node 3 gets cw#0 nomination(4) from node 4
ack      t=20   node 3 sends the ack of cw#0 to node 4
message  t=20   node 3 sends cw#1 nomination(4) to node 2 [repeated]
retry    t=21   node 1 resends cw#0 nomination(1) to node 4
received t=21   node 4 gets cw#2 nomination(3) from node 1, and holds it, as cw#0 hasn't come
ack      t=21   node 4 sends the ack of cw#2 to node 1 [repeated]
received t=21   node 2 gets cw#1 nomination(4) from node 3
ack      t=21   node 2 sends the ack of cw#1 to node 3
message  t=21   node 2 sends cw#2 nomination(4) to node 1
retry    t=22   node 1 resends cw#1 nomination(2) to node 4
crash    t=22   node 4 crashes after saving, but before sending
received t=22   node 1 gets cw#2 nomination(4) from node 2
ack      t=22   node 1 sends the ack of cw#2 to node 2 [repeated]
message  t=22   node 1 sends cw#3 nomination(4) to node 4 [repeated]
missed   t=23   node 4 misses cw#0 nomination(1) from node 1
missed   t=24   node 4 misses cw#3 nomination(4) from node 1
missed   t=25   node 4 misses cw#1 nomination(2) from node 1
restart  t=26   node 4 restarts from what it saved
retry    t=28   node 1 resends cw#0 nomination(1) to node 4 [lost]
retry    t=29   node 1 resends cw#1 nomination(2) to node 4
retry    t=29   node 1 resends cw#3 nomination(4) to node 4
received t=30   node 4 gets cw#1 nomination(2) from node 1, and holds it, as cw#0 hasn't come
ack      t=30   node 4 sends the ack of cw#1 to node 1 [repeated]
ignored  t=32   node 2 already has cw#1 nomination(4) from node 3
ack      t=32   node 2 sends the ack of cw#1 to node 3 [repeated]
missed   t=32   node 2 misses the ack of cw#2 from node 1
crash    t=32   node 2 crashes before saving
received t=32   node 4 gets cw#3 nomination(4) from node 1, and holds it, as cw#0 hasn't come
ack      t=32   node 4 sends the ack of cw#3 to node 1
ignored  t=32   node 4 already has cw#3 nomination(4) from node 1
ack      t=32   node 4 sends the ack of cw#3 to node 1 [lost]
retry    t=35   node 1 resends cw#0 nomination(1) to node 4
missed   t=36   node 3 misses the ack of cw#1 from node 2
crash    t=36   node 3 crashes before saving
received t=36   node 4 gets cw#0 nomination(1) from node 1
released t=36   node 4 takes up cw#1 nomination(2) from node 1
released t=36   node 4 takes up cw#2 nomination(3) from node 1
released t=36   node 4 takes up cw#3 nomination(4) from node 1
decision t=36   node 4 stops the lower candidate 1 going clockwise in phase 1
decision t=36   node 4 stops the lower candidate 2 going clockwise in phase 1
decision t=36   node 4 stops the lower candidate 3 going clockwise in phase 1
decision t=36   node 4 sees 4 come all the way around, and announces that 4 is the leader
ack      t=36   node 4 sends the ack of cw#0 to node 1
message  t=36   node 4 sends cw#1 announcement(4) to node 3
crash    t=36   node 4 crashes after saving and sending
missed   t=38   node 4 misses cw#1 nomination(2) from node 1
crash    t=38   node 1 crashes after saving and sending
restart  t=39   node 2 restarts from what it saved
missed   t=39   node 3 misses cw#1 announcement(4) from node 4
restart  t=43   node 3 restarts from what it saved
missed   t=44   node 1 misses the ack of cw#2 from node 4
restart  t=47   node 4 restarts from what it saved
retry    t=47   node 4 resends cw#1 announcement(4) to node 3
received t=48   node 3 gets cw#1 announcement(4) from node 4
decision t=48   node 3 learns that 4 is the leader
ack      t=48   node 3 sends the ack of cw#1 to node 4
message  t=48   node 3 sends cw#2 announcement(4) to node 2
received t=51   node 2 gets cw#2 announcement(4) from node 3
decision t=51   node 2 learns that 4 is the leader
ack      t=51   node 2 sends the ack of cw#2 to node 3 [repeated]
message  t=51   node 2 sends cw#3 announcement(4) to node 1
missed   t=52   node 1 misses the ack of cw#1 from node 4
missed   t=54   node 1 misses cw#3 announcement(4) from node 2
restart  t=56   node 1 restarts from what it saved
retry    t=58   node 2 resends cw#3 announcement(4) to node 1
received t=60   node 1 gets cw#3 announcement(4) from node 2
decision t=60   node 1 learns that 4 is the leader
ack      t=60   node 1 sends the ack of cw#3 to node 2 [repeated]
message  t=60   node 1 sends cw#4 announcement(4) to node 4
received t=62   node 4 gets cw#4 announcement(4) from node 1
ack      t=62   node 4 sends the ack of cw#4 to node 1 [repeated]

== Costs ==
               leader  messages  retries  acks  lost  repeated  ignored  crashes
Chang-Roberts       4        14       14    16     7        11        2        6
