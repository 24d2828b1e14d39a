Ring, clockwise: 4 -12 30 9 5 17
Faults: loss 10%, repeat 10%, crash 2%, seed 1

In the drawings, clockwise is to the right, and the two ends of a row are joined.
  o  the candidate starts here    +  it reaches this node    .  it doesn't
  x  it's eliminated here         @  this node carries it into the next phase

== Hirschberg-Sinclair ==
Each candidate sends a probe both ways, twice as far in each phase. A higher node stops a
probe. The candidate goes on only if both probes go their whole distance and get replies.

Phase 1: 6 candidates, 18 messages, probes of up to 1 hop
         4     -12   30    9     5     17
    4  --o---->+     .     .     .     x<-  3 messages
  -12    x<----o---->x     .     .     .    2 messages
   30    .     +<----o---->+     .     .    4 messages
    9    .     .     x<----o---->+     .    3 messages
    5    .     .     .     x<----o---->x    2 messages
   17  ->+     .     .     .     +<----o--  4 messages

  4 is out: it's lower than node 17 (1 hop counterclockwise).
  -12 is out: it's lower than node 30 (1 hop clockwise) and node 4 (1 hop counterclockwise).
  30 goes on: both replies come back.
  9 is out: it's lower than node 30 (1 hop counterclockwise).
  5 is out: it's lower than node 17 (1 hop clockwise) and node 9 (1 hop counterclockwise).
  17 goes on: both replies come back.

Phase 2: 2 candidates, 16 messages, probes of up to 2 hops
         4     -12   30    9     5     17
   30    +<----+<----o---->+---->+     .    8 messages
   17  ->+---->+     .     +<----+<----o--  8 messages

  30 goes on: both replies come back.
  17 goes on: both replies come back.

Phase 3: 2 candidates, 22 messages, probes of up to 4 hops
         4     -12   30    9     5     17
   30  ->+<----+<----o---->+---->+<--->+<-  16 messages
   17  ->+---->+---->x<----+<----+<----o--  6 messages

  30 goes on: both replies come back.
  17 is out: it's lower than node 30 (3 hops clockwise) and node 30 (3 hops counterclockwise).

Phase 4: 1 candidate, 12 messages, probes of up to 8 hops
         4     -12   30    9     5     17
   30  ->+<--->+<--->o<--->+<--->+<--->+<-  12 messages

  30 wins: it goes all the way around.

Announcement: 6 messages
Leader: node 30, known to 6 of 6 nodes
Total: 74 messages, plus 35 retries

== Costs ==
                     leader  messages  retries  acks  lost  repeated  ignored  crashes
Hirschberg-Sinclair      30        74       35    92    21        18       19        3
