Ring, clockwise: 2 3 1
Faults: loss 20%, repeat 10%, crash 0%, seed 432

== Hirschberg-Sinclair: trace ==
decision t=0    node 2 starts phase 1 for candidate 2
message  t=0    node 2 sends cw#0 probe(2, phase 1, 1 hop left) to node 3
message  t=0    node 2 sends ccw#0 probe(2, phase 1, 1 hop left) to node 1
decision t=0    node 3 starts phase 1 for candidate 3
message  t=0    node 3 sends cw#0 probe(3, phase 1, 1 hop left) to node 1 [lost]
message  t=0    node 3 sends ccw#0 probe(3, phase 1, 1 hop left) to node 2
decision t=0    node 1 starts phase 1 for candidate 1
message  t=0    node 1 sends cw#0 probe(1, phase 1, 1 hop left) to node 2
message  t=0    node 1 sends ccw#0 probe(1, phase 1, 1 hop left) to node 3
received t=1    node 3 gets cw#0 probe(2, phase 1, 1 hop left) from node 2
decision t=1    node 3 stops the lower candidate 2 going clockwise in phase 1
ack      t=1    node 3 sends the ack of cw#0 to node 2
received t=1    node 1 gets ccw#0 probe(2, phase 1, 1 hop left) from node 2
ack      t=1    node 1 sends the ack of ccw#0 to node 2
message  t=1    node 1 sends cw#1 reply(2, phase 1) to node 2 [lost]
received t=1    node 2 gets ccw#0 probe(3, phase 1, 1 hop left) from node 3
ack      t=1    node 2 sends the ack of ccw#0 to node 3 [repeated]
message  t=1    node 2 sends cw#1 reply(3, phase 1) to node 3 [lost]
received t=2    node 3 gets ccw#0 probe(1, phase 1, 1 hop left) from node 1
decision t=2    node 3 stops the lower candidate 1 going counterclockwise in phase 1
ack      t=2    node 3 sends the ack of ccw#0 to node 1
received t=3    node 2 gets cw#0 probe(1, phase 1, 1 hop left) from node 1
decision t=3    node 2 stops the lower candidate 1 going clockwise in phase 1
ack      t=3    node 2 sends the ack of cw#0 to node 1
retry    t=7    node 3 resends cw#0 probe(3, phase 1, 1 hop left) to node 1
retry    t=8    node 1 resends cw#1 reply(2, phase 1) to node 2 [lost]
retry    t=8    node 2 resends cw#1 reply(3, phase 1) to node 3
received t=8    node 1 gets cw#0 probe(3, phase 1, 1 hop left) from node 3
ack      t=8    node 1 sends the ack of cw#0 to node 3
message  t=8    node 1 sends ccw#1 reply(3, phase 1) to node 3
received t=11   node 3 gets cw#1 reply(3, phase 1) from node 2
ack      t=11   node 3 sends the ack of cw#1 to node 2
received t=11   node 3 gets ccw#1 reply(3, phase 1) from node 1
decision t=11   node 3 starts phase 2 for candidate 3
ack      t=11   node 3 sends the ack of ccw#1 to node 1
message  t=11   node 3 sends cw#1 probe(3, phase 2, 2 hops left) to node 1
message  t=11   node 3 sends ccw#1 probe(3, phase 2, 2 hops left) to node 2
received t=12   node 2 gets ccw#1 probe(3, phase 2, 2 hops left) from node 3
ack      t=12   node 2 sends the ack of ccw#1 to node 3
message  t=12   node 2 sends ccw#1 probe(3, phase 2, 1 hop left) to node 1 [lost]
received t=13   node 1 gets cw#1 probe(3, phase 2, 2 hops left) from node 3
ack      t=13   node 1 sends the ack of cw#1 to node 3
message  t=13   node 1 sends cw#2 probe(3, phase 2, 1 hop left) to node 2
retry    t=15   node 1 resends cw#1 reply(2, phase 1) to node 2
received t=15   node 2 gets cw#2 probe(3, phase 2, 1 hop left) from node 1, and holds it, as cw#1 hasn't come
ack      t=15   node 2 sends the ack of cw#2 to node 1
received t=17   node 2 gets cw#1 reply(2, phase 1) from node 1
released t=17   node 2 takes up cw#2 probe(3, phase 2, 1 hop left) from node 1
ack      t=17   node 2 sends the ack of cw#1 to node 1
message  t=17   node 2 sends ccw#2 reply(3, phase 2) to node 1
retry    t=19   node 2 resends ccw#1 probe(3, phase 2, 1 hop left) to node 1
received t=19   node 1 gets ccw#2 reply(3, phase 2) from node 2, and holds it, as ccw#1 hasn't come
ack      t=19   node 1 sends the ack of ccw#2 to node 2
received t=20   node 1 gets ccw#1 probe(3, phase 2, 1 hop left) from node 2
released t=20   node 1 takes up ccw#2 reply(3, phase 2) from node 2
ack      t=20   node 1 sends the ack of ccw#1 to node 2
message  t=20   node 1 sends cw#3 reply(3, phase 2) to node 2
message  t=20   node 1 sends ccw#2 reply(3, phase 2) to node 3
received t=22   node 2 gets cw#3 reply(3, phase 2) from node 1
ack      t=22   node 2 sends the ack of cw#3 to node 1
message  t=22   node 2 sends cw#2 reply(3, phase 2) to node 3 [lost]
received t=22   node 3 gets ccw#2 reply(3, phase 2) from node 1
ack      t=22   node 3 sends the ack of ccw#2 to node 1
retry    t=29   node 2 resends cw#2 reply(3, phase 2) to node 3
received t=31   node 3 gets cw#2 reply(3, phase 2) from node 2
decision t=31   node 3 starts phase 3 for candidate 3
ack      t=31   node 3 sends the ack of cw#2 to node 2
message  t=31   node 3 sends cw#2 probe(3, phase 3, 4 hops left) to node 1
message  t=31   node 3 sends ccw#2 probe(3, phase 3, 4 hops left) to node 2 [repeated]
received t=33   node 2 gets ccw#2 probe(3, phase 3, 4 hops left) from node 3
ack      t=33   node 2 sends the ack of ccw#2 to node 3
message  t=33   node 2 sends ccw#3 probe(3, phase 3, 3 hops left) to node 1
received t=34   node 1 gets cw#2 probe(3, phase 3, 4 hops left) from node 3
ack      t=34   node 1 sends the ack of cw#2 to node 3
message  t=34   node 1 sends cw#4 probe(3, phase 3, 3 hops left) to node 2 [lost]
received t=34   node 1 gets ccw#3 probe(3, phase 3, 3 hops left) from node 2
ack      t=34   node 1 sends the ack of ccw#3 to node 2
message  t=34   node 1 sends ccw#3 probe(3, phase 3, 2 hops left) to node 3
received t=37   node 3 gets ccw#3 probe(3, phase 3, 2 hops left) from node 1
decision t=37   node 3 sees 3 come all the way around, and announces that 3 is the leader
ack      t=37   node 3 sends the ack of ccw#3 to node 1
message  t=37   node 3 sends cw#3 announcement(3) to node 1 [repeated]
received t=38   node 1 gets cw#3 announcement(3) from node 3
decision t=38   node 1 learns that 3 is the leader
ack      t=38   node 1 sends the ack of cw#3 to node 3
message  t=38   node 1 sends cw#5 announcement(3) to node 2
retry    t=41   node 1 resends cw#4 probe(3, phase 3, 3 hops left) to node 2
received t=41   node 2 gets cw#5 announcement(3) from node 1, and holds it, as cw#4 hasn't come
ack      t=41   node 2 sends the ack of cw#5 to node 1
received t=42   node 2 gets cw#4 probe(3, phase 3, 3 hops left) from node 1
released t=42   node 2 takes up cw#5 announcement(3) from node 1
decision t=42   node 2 learns that 3 is the leader
ack      t=42   node 2 sends the ack of cw#4 to node 1
message  t=42   node 2 sends cw#3 probe(3, phase 3, 2 hops left) to node 3
message  t=42   node 2 sends cw#4 announcement(3) to node 3
received t=44   node 3 gets cw#4 announcement(3) from node 2, and holds it, as cw#3 hasn't come
ack      t=44   node 3 sends the ack of cw#4 to node 2
received t=45   node 3 gets cw#3 probe(3, phase 3, 2 hops left) from node 2
released t=45   node 3 takes up cw#4 announcement(3) from node 2
ack      t=45   node 3 sends the ack of cw#3 to node 2 [repeated]
ignored  t=54   node 1 already has cw#3 announcement(3) from node 3
ack      t=54   node 1 sends the ack of cw#3 to node 3 [repeated]
ignored  t=56   node 2 already has ccw#2 probe(3, phase 3, 4 hops left) from node 3
ack      t=56   node 2 sends the ack of ccw#2 to node 3

== Costs ==
                     leader  messages  retries  acks  lost  repeated  ignored  crashes
Hirschberg-Sinclair       3        26        7    28     7         5        2        0
