# Notes

## Open questions about the spec
- **Whom does Peterson's algorithm elect?** Its numbers move from node to node, and textbooks differ
  on whether the last node to carry one leads, or the node that it names. Here a candidate is a
  number and the node that it names leads, so all three algorithms elect the highest node.
- **Is telling everyone the result part of the cost?** Here it is: the announcement takes one
  message for each node. It's in the message total, and is also shown by itself.
- **Do nodes save to real files?** Here their disks are simulated, as their links are. A crash is a
  node's and not the command's, and every crashed node comes back with its disk intact.
- **Does a run have to fit in a laptop's memory at any rate of faults?** Here it keeps its whole trace,
  even with `--brief`, so memory grows with the retries. Chang-Roberts's worst case takes 150 MB on
  1,000 nodes at the default rates, but with `--loss 99` it takes 1.3 GB on 64 nodes and 4.9 GB on 128.
  Without `--trace` it could just count retries and acks, but those totals would no longer be worked
  out from the trace.

## Rules that must always hold
1. Every completed election has exactly one leader, and all the nodes know who it is.
2. A repeated packet never eliminates a candidate or advances a phase twice.
3. Each reported message total equals the messages shown in its trace.
4. A node that crashes carries on from what it saved, and never tells a neighbor anything that it
   could still forget.
5. Lost packets, repeats and crashes cost retries and time. They never change the leader, the
   eliminations or the number of protocol messages.
6. Every candidate but the leader is eliminated once, by a higher number, and the report says which.

## Other rules
- A ring has one node or more. Its numbers are any integers, all different. A lone node elects itself.
- A bad command line exits with 2, and runs no election. A rate of 100% is refused.
- Every node is a candidate, and they all start at once. No node knows the ring's size.
- Phases count from 1, so a Hirschberg-Sinclair probe goes up to 2^(phase - 1) hops. Chang-Roberts
  has one phase.
- In Hirschberg-Sinclair, both of a candidate's probes may be stopped. That's two decisions in the
  trace, and one elimination. Both of the winner's last probes go all the way around, and both count.
- In Peterson, a node's second message is the candidate that it has just heard. Some texts send the
  higher of that and its own, which costs the same.
- A message counts when its node saves it. If a crash keeps it from leaving, the packet that's sent
  after the restart is a retry.
- A node's step is starting up, or handling one packet. It can crash before it saves, between saving
  and sending, or after sending. It's then down for 1 to 20 ticks, and misses what comes meanwhile.
- A packet takes 1 to 3 ticks, and its repeat up to 30, so packets overtake each other. A node retries
  every 7 ticks, so it never does unless something was lost or a node crashed.
- A run goes on until every message is acknowledged, and its totals include all of that.
- The algorithms always run in the same order, each from the same seed. So one's report is the same
  whether or not the others run.
- An ack that arrives has no line in the trace, so a crash while handling one may seem to have no cause.
