# Notes

## Open questions about the spec
None.

## Rules that must always hold
1. Every completed election has exactly one leader, and all the nodes know who it is.
2. A repeated packet never eliminates a candidate or advances a phase twice.
3. Each reported message total equals the messages shown in its trace.
4. A node that crashes carries on from what it saved, and never tells a neighbor anything that it
   could still forget.
5. Lost packets, repeats and crashes cost retries and time. They never change the leader, the
   eliminations or the number of protocol messages.
6. Every candidate but the leader is eliminated once, by a higher number, and the report says which.
7. Every figure in a survey comes from what plain runs of its rings report, with the same rates, seed
   and way of counting.
8. Up to size 8, no ring of that size, whatever its numbers, costs less than a survey's `fewest` or
   more than its `most`.
9. The rates of faults change nothing in a survey but its retries and the line that states the rates.
10. `--textbook` lowers an election's message total by exactly the number of nodes in its ring.
11. `--textbook` changes no leader, no elimination and no count of retries.
12. `--trace` changes no figure in a report, and each figure in the costs equals its lines in the trace.
13. Without `--trace`, memory may grow with the ring and its protocol messages, but not with the retries,
    acks, repeats or crashes. That goes for surveys and for plain runs.
14. Every held message is released exactly once, after all the earlier messages on its link have come.

## Other rules
- A ring has one node or more. Its numbers are integers from -9223372036854775808 to
  9223372036854775807, all different. A lone node elects itself.
- A bad command line exits with 2, and runs no election. A rate of 100% is refused. If a node's number
  isn't an integer in that range, the refusal names the first such word.
- Every node is a candidate, and they all start at once. No node knows the ring's size.
- In Peterson, a candidate is a number, and the node that it names leads. So all three algorithms
  elect the highest node.
- The announcement takes one message for each node. It's shown by itself, and is in the message total
  unless `--textbook` is given.
- With `--textbook`, a report's third line is `Counting: the announcement is left out`, and the
  announcement's own line ends with `, not counted`. It's left out of each `Total:` line, the `messages`
  column, and a survey's `fewest`, `mean`, `most` and `--list`. Retries, acks and the other columns
  still cover the whole run. With `--trace` too, its first tries start with `announce`.
- A count in a plain run's sentences has commas, as in `1,000 of 1,000 nodes`. Nodes' numbers, tables and
  surveys have none.
- The nodes' disks are simulated. A crash is a node's and not the command's, and every crashed node
  comes back with its disk intact.
- Phases count from 1, so a Hirschberg-Sinclair probe goes up to 2^(phase - 1) hops. Chang-Roberts
  has one phase.
- In Hirschberg-Sinclair, both of a candidate's probes may be stopped. That's two decisions in the
  trace, and one elimination. Both of the winner's last probes go all the way around, and both count.
- In Peterson, a node's second message is the candidate that it has just heard. Some texts send the
  higher of that and its own, which costs the same.
- A message counts when its node saves it. If a crash keeps it from leaving, the packet that's sent
  after the restart is a retry.
- A node's step is starting up, or handling one packet. It can crash before it saves, between saving
  and sending, or after sending. It's then down for 1 to 20 ticks, and misses what comes meanwhile.
- A packet takes 1 to 3 ticks, and its repeat up to 30, so packets overtake each other. A node retries
  every 7 ticks, so it never does unless something was lost or a node crashed.
- A run goes on until every message is acknowledged, and its totals include all of that.
- The algorithms always run in the same order, each from the same seed. So one's report is the same
  whether or not the others run. Every ring of a survey runs from that seed too.
- Heavy loss is slow, with no warning. Rings of every size are drawn unless `--brief` is given.
- `released` lines come straight after the `received` line that ends the wait. A message that's `missed`
  hasn't come, so it's not held and ends no wait.
- An ack that arrives has no line in the trace, so a crash while handling one may seem to have no cause.
- A survey's sizes are 1 to 1000, all different, and reported in the order given. Size n uses the
  numbers 1 to n, with n first.
- Up to size 8, a survey tries every such ring once, in dictionary order, and `--samples` has no effect.
  Above 8 it tries the rising, falling and interleaved rings, and then `--samples` shuffled ones (0 to
  10000, 100 by default).
- To interleave, first interleave the higher half of the numbers, rounded down. Then put one of the
  rest after each, lowest first, and any left over at the end.
- Shuffles are drawn evenly, and may repeat. They depend only on the seed and the size, and more samples
  only append rings.
- `fewest` and `most` cover all the rings tried, and name the first ring that gives each. `mean`,
  `cheapest on` and `mean retries` leave out the three fixed rings, and are `-` if that leaves none.
- Means have one decimal, with exact halves rounded up. In `cheapest on`, only the chosen algorithms
  compete, and a tie counts for each.
- A survey refuses a missing, repeated or out-of-range size, a bad `--samples` and `--trace`. A plain run
  refuses `--samples` and `--list`. Each refusal names the size or option at fault.
