Ring, clockwise: 3 7 1 8 2
Faults: loss 0%, repeat 0%, crash 0%, seed 1

In the drawings, clockwise is to the right, and the two ends of a row are joined.
  o  the candidate starts here    +  it reaches this node    .  it doesn't
  x  it's eliminated here         @  this node carries it into the next phase

== Chang-Roberts ==
Each number goes clockwise until it meets a higher node.

Phase 1: 5 candidates, 10 messages
       3   7   1   8   2
  3    o-->x   .   .   .    1 message
  7    .   o-->+-->x   .    2 messages
  1    .   .   o-->x   .    1 message
  8  ->+-->+-->+-->o-->+--  5 messages
  2  ->x   .   .   .   o--  1 message

  3 is out: it's lower than node 7 (1 hop clockwise).
  7 is out: it's lower than node 8 (2 hops clockwise).
  1 is out: it's lower than node 8 (1 hop clockwise).
  8 wins: it goes all the way around.
  2 is out: it's lower than node 3 (1 hop clockwise).

Announcement: 5 messages
Leader: node 8, known to 5 of 5 nodes
Total: 15 messages, plus 0 retries

== Hirschberg-Sinclair ==
Each candidate sends a probe both ways, twice as far in each phase. A higher node stops a
probe. The candidate goes on only if both probes go their whole distance and get replies.

Phase 1: 5 candidates, 15 messages, probes of up to 1 hop
       3   7   1   8   2
  3  --o-->x   .   .   +<-  3 messages
  7    +<--o-->+   .   .    4 messages
  1    .   x<--o-->x   .    2 messages
  8    .   .   +<--o-->+    4 messages
  2  ->x   .   .   x<--o--  2 messages

  3 is out: it's lower than node 7 (1 hop clockwise).
  7 goes on: both replies come back.
  1 is out: it's lower than node 8 (1 hop clockwise) and node 7 (1 hop counterclockwise).
  8 goes on: both replies come back.
  2 is out: it's lower than node 3 (1 hop clockwise) and node 8 (1 hop counterclockwise).

Phase 2: 2 candidates, 14 messages, probes of up to 2 hops
       3   7   1   8   2
  7  --+<--o-->+-->x   +<-  6 messages
  8  ->+   +<--+<--o-->+--  8 messages

  7 is out: it's lower than node 8 (2 hops clockwise).
  8 goes on: both replies come back.

Phase 3: 1 candidate, 16 messages, probes of up to 4 hops
       3   7   1   8   2
  8  ->+<->+<->+<--o-->+<-  16 messages

  8 goes on: both replies come back.

Phase 4: 1 candidate, 10 messages, probes of up to 8 hops
       3   7   1   8   2
  8  ->+<->+<->+<->o<->+<-  10 messages

  8 wins: it goes all the way around.

Announcement: 5 messages
Leader: node 8, known to 5 of 5 nodes
Total: 60 messages, plus 0 retries

== Peterson ==
Each candidate goes clockwise to the next two active nodes. So each of those sees three
candidates in a row, counting the one it carried, and keeps the middle one if it's highest.

Phase 1: 5 candidates, 10 messages
       3   7   1   8   2
  3    o-->x-->+   .   .    2 messages
  7    .   o-->@-->+   .    2 messages
  1    .   .   o-->x-->+    2 messages
  8  ->+   .   .   o-->@--  2 messages
  2  ->x-->+   .   .   o--  2 messages

  3 is out: it's lower than 7 (ahead of it), so node 7 drops it and only relays.
  7 goes on: no candidate beside it is higher, so node 1 takes it over.
  1 is out: it's lower than 7 (behind it) and 8 (ahead of it), so node 8 drops it and only relays.
  8 goes on: no candidate beside it is higher, so node 2 takes it over.
  2 is out: it's lower than 8 (behind it) and 3 (ahead of it), so node 3 drops it and only relays.

Phase 2: 2 candidates, 10 messages
       3   7   1   8   2
  7  ->+-->+-->o-->+-->x--  5 messages
  8  ->+-->+-->@-->+-->o--  5 messages

  7 is out: it's lower than 8 (the only other candidate), so node 2 drops it and only relays.
  8 goes on: no candidate beside it is higher, so node 1 takes it over.

Phase 3: 1 candidate, 5 messages
       3   7   1   8   2
  8  ->+-->+-->o-->+-->+--  5 messages

  8 wins: it goes all the way around.

Announcement: 5 messages
Leader: node 8, known to 5 of 5 nodes
Total: 30 messages, plus 0 retries

== Costs ==
                     leader  messages  retries  acks  lost  repeated  ignored  crashes
Chang-Roberts             8        15        0    15     0         0        0        0
Hirschberg-Sinclair       8        60        0    60     0         0        0        0
Peterson                  8        30        0    30     0         0        0        0
