# Notes

## Open questions about the spec
None.

## Rules that must always hold
1. Every completed election has exactly one leader, and all the nodes know who it is.
2. A repeated packet never eliminates a candidate or advances a phase twice.
3. Each reported message total, and each count in the costs, equals its lines in the trace. `--trace`
   changes no figure in a report.
4. A node that crashes carries on from what it saved, and never tells a neighbor anything that it
   could still forget.
5. Lost packets, repeats and crashes cost retries and time. They never change the leader, the
   eliminations or the number of protocol messages. So their rates change nothing in a survey but its
   retries and the line that states the rates.
6. Every candidate but the leader is eliminated once, by a higher number, and the report says which.
7. Every figure in a survey comes from what plain runs of its rings report, with the same rates, seed
   and way of counting.
8. Up to size 8, no ring of that size, whatever its numbers, costs less than a survey's `fewest` or
   more than its `most`.
9. `--textbook` lowers an election's message total by exactly the number of nodes in its ring. It
   changes no leader, no elimination and no count of retries.
10. Without `--trace`, memory may grow with the ring and its protocol messages, but not with the retries,
    acks, repeats or crashes. That goes for surveys and for plain runs.
11. Every held message is released exactly once, after all the earlier messages on its link have come.

## Other rules

### The command line
- A ring has one node or more, and a lone node elects itself.
- A bad command line exits with 2, and runs no election. The refusal names the size or option at fault,
  or the first word that can't be a node's number.
- A survey refuses a missing, repeated or out-of-range size, `--samples` outside 0 to 10000, and
  `--trace`. A plain run refuses `--samples` and `--list`. Both refuse a rate of 100%.

### The elections
- Every node is a candidate, and they all start at once. No node knows the ring's size.
- The algorithms always run in the same order, each from the same seed. So one's report is the same
  whether or not the others run.
- Phases count from 1, so a Hirschberg-Sinclair probe goes up to 2^(phase - 1) hops. Chang-Roberts
  has one phase.
- In Hirschberg-Sinclair, both of a candidate's probes may be stopped. That's two decisions in the
  trace, and one elimination. Both of the winner's last probes go all the way around, and both count.
- In Peterson, a candidate is a number, and the node that it names leads. A node's second message is the
  candidate that it has just heard. Some texts send the higher of that and its own, which costs the same.

### Faults and the trace
- A node's step is starting up, or handling one packet. It can crash before it saves, between saving
  and sending, or after sending. It's then down for 1 to 20 ticks, and misses what comes meanwhile.
- The nodes' disks are simulated. A crash is a node's and not the command's, and every crashed node
  comes back with its disk intact.
- A packet takes 1 to 3 ticks, and its repeat up to 30. A node retries every 7 ticks, so it never does
  unless something was lost or a node crashed.
- A message counts when its node saves it. If a crash keeps it from leaving, the packet that's sent
  after the restart is a retry.
- A run goes on until every message is acknowledged, and its totals include all of that.
- A message that's `missed` hasn't come, so it's not held and ends no wait.
- An ack that arrives has no line in the trace, so a crash while handling one may seem to have no cause.

### Surveys
- Sizes are reported in the order given.
- Up to size 8, the rings come in dictionary order, and `--samples` has no effect.
- To interleave, first interleave the higher half of the numbers, rounded down. Then put one of the
  rest after each, lowest first, and any left over at the end.
- Shuffles are drawn evenly, and may repeat. They depend only on the seed and the size, and more samples
  only append rings.
- Means have one decimal, with exact halves rounded up. The means and `cheapest on` are `-` if there are
  only the fixed rings.

### Numbers in a report
- A count in a plain run's sentences has commas, as in `1,000 of 1,000 nodes`. Nodes' numbers, tables and
  surveys have none.
